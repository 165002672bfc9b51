# Ringi

An HTTP service that circulates a trading house's proposals (*ringi*) for their seals. It derives
each route from the deal's type, size and departments, and collects the seals from junior staff
upward. When people are transferred or departments merge, it gives every open proposal a revised
route, and says which seals still stand. A proposal can also be sent back (*sashimodoshi*) for its
drafter to amend.

## Running it

    stet build
    ADMIN_NAME=office ADMIN_PASSWORD='a long password' tmp/main

Those two settings make the secretariat's account, which invites people and keeps the chart. The
server listens on `HOST` and `PORT` (127.0.0.1:8080), and keeps its data in the folder `DATA`
(data/).

If that account is lost or stolen, start with a new `ADMIN_NAME`. That shuts the earlier ones, and
ends every unused code of an invitation or a reset. If the name is taken or shut, or the account
can't be added, as with too short a password, the server says why and exits with an error. It has
then changed no account. After a theft, this is left to do:

1. Reset anyone whose code the thief may have used. `GET /people` shows when each person was reset.
2. Vacate any posts that the shut account holds.
3. Look over the people, the chart and the schedule, for accounts, appointments and orders that the
   thief made.

Every proposal stays in memory. `STET_MEMORY` sets how much the server may use, as in
`STET_MEMORY=1G`, and is otherwise all that the machine or its container has. **Give it twice the
size of its data, plus 600 MB.** The 600 MB is for an order, which saves every open route at once.
It's enough for one that gives 2,000 proposals the longest routes, with new people for every check.

With a `STET_MEMORY` under 2G, each start logs the data's size, as "Data and code now use 84 MB".
Count what's still to come as well. As measured:

- 10,000 ordinary proposals take about 30 MB, each with a description of 1 KB and five seals. 2,000
  on the longest routes take 84 MB with no descriptions, and so call for 768 MB.
- Each order, scheduled ones too, leaves an explanation with every open proposal for good. With
  2,000 open, that's 0.2 MB an order if they have few seals and keep their posts, 4 MB if they have
  27 seals each, and 9 MB more if every post of the longest routes is replaced.
- A drafter may make 300 submissions and amendments in any 24 hours, which add about 15 MB if each
  has the longest texts.

With too little memory, an order changes nothing. One that's scheduled then holds up submitting and
sealing, which get 503 `reorganization_overdue` from a minute after its time. Cancel it, or start
the server with more.

With curl and jq, this takes a proposal through a merger:

```sh
call() { curl -sS "127.0.0.1:8080$2" -H "Authorization: Bearer $1" --json "$3"; }
send() { curl -sS "127.0.0.1:8080$1" --json "$2"; }
log_in() { send /login '{"name": "'$1'", "password": "a long password"}' | jq -r .token; }
hire() {
  invitation=$(call $office /people '{"name": "'$1'"}')
  send /join "$(echo "$invitation" | jq '{code, password: "a long password"}')"
  echo "$invitation" | jq .id
}

office=$(log_in office)
call $office /reorganizations '{"title": "Founding", "changes": [
  {"type": "set_department", "department": "head-office", "name": "本社", "head": "president"},
  {"type": "set_department", "department": "steel", "name": "鉄鋼部", "parent": "head-office", "head": "steel-manager"},
  {"type": "set_department", "department": "metals", "name": "金属部", "parent": "head-office", "head": "metals-manager"},
  {"type": "set_post", "post": "president", "title": "社長", "department": "head-office", "rank": "president"},
  {"type": "set_post", "post": "steel-manager", "title": "鉄鋼部長", "department": "steel", "rank": "general_manager"},
  {"type": "set_post", "post": "metals-manager", "title": "金属部長", "department": "metals", "rank": "general_manager"},
  {"type": "set_post", "post": "steel-clerk", "title": "担当", "department": "steel", "rank": "staff"},
  {"type": "appoint", "post": "president", "holder": '$(hire mori)'},
  {"type": "appoint", "post": "steel-manager", "holder": '$(hire ito)'},
  {"type": "appoint", "post": "metals-manager", "holder": '$(hire kato)'},
  {"type": "appoint", "post": "steel-clerk", "holder": '$(hire sato)'},
  {"type": "set_deal_type", "deal_type": "sale", "name": "販売", "tiers": [
    {"from_yen": 0, "decided_by": "general_manager", "proxies": "allowed"},
    {"from_yen": 100000000, "decided_by": "president", "proxies": "except_decision"}]}]}' | jq .stage

id=$(call $(log_in sato) /proposals '{"title": "厚板の輸出",
  "deal": {"deal_type": "sale", "amount_yen": 250000000, "department": "steel"}}' | jq -r .id)
call $(log_in ito) /proposals/$id/seals '{"post": "steel-manager", "kind": "approval"}' | jq .status

call $office /reorganizations '{"title": "Merger",
  "changes": [{"type": "merge", "department": "steel", "into": "metals"}]}' | jq .stage
curl -sS 127.0.0.1:8080/proposals/$id -H "Authorization: Bearer $office" | jq .last_revision

call $(log_in kato) /proposals/$id/seals '{"post": "metals-manager", "kind": "approval"}' | jq .status
call $(log_in mori) /proposals/$id/seals '{"post": "president", "kind": "approval"}' | jq .status
```

## How a route works

- **The line** is the head of the proposing department, and each head above, up to the first whose
  rank the deal's tier calls for. That post decides. A head who drafts for their own department
  starts with their superior.
- **Consultations** are with the head of each department that the deal `involves`, or that its type
  names at that amount. A post is on a route only once.
- **Order.** A check waits for those of a lower rank, and goes side by side with those of its own.
  The decision waits for them all.
- **Who seals.** A post's holder does, or one of its proxies if the tier permits. If the post is
  vacant, or its holder is the drafter or has another check, it goes to a proxy, or else to the
  nearest senior who has no check yet. A stand-in is moved to another check if that gets more
  staffed, and so is someone who holds two posts of one rank. If nobody is left, a new proposal is
  refused, and an open one `is_stalled` until a seal frees someone or the secretariat changes the
  chart.
- **In an emergency,** the decider or a head above them approves early, and gives a reason. The
  proposal is then `under_review` until each check that was skipped has concurred or objected.
- **A reorganization** derives each open proposal's route again. Each seal that stood then `stands`,
  or lapses as `post_abolished`, `not_required`, `post_changed`, `now_decides` or
  `owner_needed_later`, which means that its owner has to take another check. A seal that lapses
  stays on record.
- **Sending back** is open to whoever could reject, and uses up nobody's check. The proposal is then
  `returned`, and waits on its drafter alone. It also `is_stalled` while they hold no post.
- **An amendment** makes the next edition, up to 10, which circulates on the route that its deal
  calls for today. Every seal lapses as `amended` if the amount changed, or if the title or the
  description did and it was last sent back without `keep_seals`. Otherwise the seals stand or lapse
  as after a reorganization.

## The API

Bodies are JSON, and `?` marks an optional field. Send the token from `/login` as a bearer token. A
person is named by their account's id. An error is `{"error": code, "message": …}`. A write may be
retried with an `idempotency-key` header. A list that has a `next` goes on at `?from=NEXT`, and
`limit` is up to 200.

| Request | Who | Body or query |
|-|-|-|
| `POST /people` | secretariat | `name`. Replies with a `code` to hand over |
| `POST /people/:id/reset` | secretariat | Replies as an invitation does, with a new `code` |
| `POST /join` | anyone | `code`, `password` |
| `POST /login` | anyone | `name`, `password` |
| `POST /logout`, `POST /password` | signed in | For the second, `old_password`, `new_password` |
| `GET /people`, `GET /chart` | any post's holder, secretariat | |
| `POST /reorganizations` | secretariat | `title`, `changes`, `effective_at`? (RFC 3339, or else at once) |
| `GET /reorganizations`, `GET /reorganizations/:id` | secretariat | |
| `POST /reorganizations/:id/cancellation` | secretariat | |
| `POST /proposals` | a member of its department | `title`, `description`?, and `deal`: `deal_type`, `amount_yen`, `department`, `involves`? |
| `GET /proposals` | its readers | `status`?, `is_stalled`? |
| `GET /proposals/:id`, `GET /proposals/:id/revisions` | its readers | |
| `GET /proposals/:id/editions` | its readers | Lists them all, oldest first |
| `GET /inbox` | any post's holder | Lists what the caller can seal or amend now |
| `GET /seals` | any post's holder, secretariat | `stands`?. Lists the seals that the caller has given |
| `POST /proposals/:id/seals` | a step's candidates | `post` (the step's), `kind`, `comment`?, `edition`? |
| `POST /proposals/:id/early-approval` | the decider or above | `post` (the caller's), `reason`, `edition`? |
| `POST /proposals/:id/return` | a step's candidates | `post` (the step's), `comment`, `keep_seals`?, `edition`? |
| `POST /proposals/:id/amendments` | its drafter | `note`, `title`?, `description`?, `amount_yen`?, `also_involves`? |
| `POST /proposals/:id/withdrawal` | its drafter, secretariat | |

A reset is for a lost or stolen password. The secretariat could use its code itself, and then seal
as that person. So `GET /people` gives each person's `resets`, the time of every one, oldest first.
That records the risk, and doesn't remove it.

A proposal's readers are the secretariat and, while they hold any post: its drafter, the people and
proxies that its route names, whoever holds one of the route's posts today or held one when it
closed, and today's head of its department and every head above, up to the president.

A proposal's `status` is `circulating`, `returned`, `under_review`, `approved`, `rejected` or
`withdrawn`. A seal's `kind` is `approval` or `rejection`, or in a review `concurrence` or
`objection`. A rejection or an objection needs a comment.

A proposal shows its current `edition`, and a seal the one that it was given on. A request's is 1 if
it's left out, and any but the current one gets 409 `stale_edition`. In the list, an edition has its
`number`, `title`, `description`, `deal`, `note`, `made_at` and any `sent_back`. That has `owner`,
`held`, `capacity`, `for_post`, `comment`, `keep_seals` and `sent_at`, and the proposal shows it too
while it's `returned`.

`GET /seals` is the register of the caller's own seal (*natsuinbo*). Each of its `seals` has the
`seal` as its proposal shows it, and the `proposal` as `GET /proposals` does. If the caller is no
longer one of its readers, there's just a `proposal_id` in place of that. A proxy's or a senior's
seal is listed for whoever gave it. The newest `sealed_at` comes first, and in a tie the newer
proposal, and then the higher `number`. `stands=true` or `stands=false` lists only those that stand,
or that have lapsed.

| A change's `type` | Fields | What it does |
|-|-|-|
| `set_department` | `department`, `name`, `parent`?, `head` | Adds or redefines a department |
| `set_post` | `post`, `title`, `department`, `rank`, `proxies`? | Adds or redefines a post, which keeps its holder. Proxies are posts |
| `appoint` | `post`, `holder` | Replaces the holder. For a transfer, vacate their old post too |
| `vacate`, `abolish_post` | `post` | |
| `merge` | `department`, `into` | Abolishes a department and its head's post, and moves the rest |
| `set_deal_type` | `deal_type`, `name`, `tiers`, `consultations`? | A tier has `from_yen`, `decided_by` and `proxies` (`forbidden`, `except_decision` or `allowed`). A consultation has `department` and `from_yen`? |

The ranks are `staff`, `supervisor`, `section_chief`, `deputy_manager`, `general_manager`,
`director`, `managing_director` and `president`.

## What's proved, and what isn't

The proofs take the store and the rest of the server library on trust. They're about changes that
finish: one that panics or runs out of memory saves nothing, and it's only tested that none panics.
So it's only tested that an order takes effect, with the least memory that's asked for above.

**Proved of the saved data,** whichever route or job changes it:

- No seal is rewritten or removed, no closed proposal changes, and nobody edits a proposal's drafter,
  time, type of deal or proposing department.
- No edition or record of sending back is rewritten or removed. A title, a description or a deal
  changes only as a `returned` proposal gets its next edition, which removes no department from
  `involves`. A lower amount can still drop a consultation that only the type of deal called for.
- A new seal is for its proposal's current edition. A new amount makes every seal lapse, and so does
  new wording unless the proposal was last sent back with `keep_seals`. A seal that has lapsed never
  counts again.
- A seal records who gave it and when, the post that they held and the post that they answered for,
  as the chart had them at that moment. It says truly whether they acted as that post's holder, as
  its proxy, or as a department's head of higher rank. So does a record of sending back. †
- Each new seal goes on its proposal's route, and each sealed step has a saved seal with that
  number, owner, posts and capacity. †
- No account answers for two checks of a route, and the drafter's answers for none. The same goes
  for the saved seals that stand. Giving each person just one account is up to the secretariat. †
- After a reorganization, no open proposal waits on a post that isn't in the chart, or on someone
  who is no longer that post's holder, proxy or senior. A check may be left with nobody, though.
- A reorganization adds an explanation to each open proposal, and none is rewritten or removed.
- The record of a reset is never rewritten or removed, and the change that clears a password adds
  one.

† These rest on what earlier changes saved, so they're proved of data that began empty under this
code. With data from an earlier version, new seals and changed routes are still checked as they're
saved.

**Proved of the functions that decide.** That the handlers call them is only tested.

- A deal's deciding post is that of its department's head or a head above them, and has at least the
  rank that the amount calls for. A proxy who seals for that post may rank lower.
- A route has each head on the way up to the deciding post, unless they're the drafter, and the head
  of every department that has to be consulted.
- Nobody is listed twice among a step's candidates.
- A seal has the kind, the comment, the post and the edition that its owner asked for. A record of
  sending back has the comment, the post and the `keep_seals` that its owner asked for.
- Sealing a check makes no other seal lapse, and adds no revision.
- Sending back changes only the status, and a `returned` proposal takes no seal.
- An amendment has the title, description, amount and departments that were asked for. Its route is
  the one derived from the new deal and today's chart, with someone for every check.
- Unless it's approved early, a proposal is approved only by an approval for the deciding post, once
  every other check is sealed. One that's `approved` has a seal on every step, though after an early
  approval some may be objections.
- Only the deciding post's holder or a head above them approves early, and their seal says that it
  was early. It seals no other step, and takes no check off an up-to-date route.
- After an early approval, the route has every consultation, and each post of the line that ranks
  below the approver. The line ends at the usual decider, so a head between them and the approver
  owes no review, unless they're consulted.
- A reorganization takes no post off a route if the deal still calls for it. That goes by the new
  chart and tiers, so a reorganization can end a review that was never given (see NOTES.md).
- A reorganization doesn't decide a circulating proposal, undo an early approval or put a `returned`
  proposal back into circulation.
- Until a proposal is decided, a seal stands after a reorganization only if its post is still on the
  route, at the same rank and in the same department. During a review that's only tested, and the
  early approval itself stands whatever becomes of its post.
- The explanation of a reorganization or an amendment has each seal that stood, and says `stands` of
  just those that are still on the route.
- A seal, an early approval, a withdrawal or a reorganization that closes a proposal records just
  those who then hold its route's posts.
- Looking a proposal up by its id succeeds for its readers, and for nobody else. Anyone else gets
  the very refusal that they'd get if it didn't exist. Looking it up to amend it succeeds only for
  its drafter. A write that's repeated with its `idempotency-key` isn't looked up again, and gets
  its first reply even if the caller is no longer a reader.
- An entry in a list of seals has the seal that it was made from, and says that it `stands` just if
  it's on the proposal's route. It has a summary for the proposal's readers, and for nobody else.
  Finding the seals and their proposals is only tested.

**Checked on every change,** which isn't saved if it fails: only the secretariat changes the chart,
except as a scheduled order falls due; only a reorganization or a new amount takes a check off a
route; and a proposal that closes other than by a reorganization records who holds its posts.

**Checked on every request** for a list of seals: each one that's shown is the caller's own.

**Only tested,** by examples, generated histories, simulated crashes and the built server at its
limits:

- What each change does to the chart, and the schedule.
- That a route has no post that it doesn't need, and that lower ranks go first.
- Who is chosen as a proxy or a senior: that the tier permits the proxy, and that the senior is in
  the line above.
- That a new or revised route has as many checks staffed as the rules allow, in whatever order
  they're listed. Routes of up to six checks are compared with a search of every way. Nor is one
  stalled if each of its posts has a different holder, none of whom drafted it or approved it early
  in another post.
- That no check is left with nobody while its holder or a stand-in is free, and that after a seal a
  stalled route is staffed as a reorganization would staff it.
- That a seal isn't lost needlessly, and the reason that's given when it lapses.
- That a drafter belongs to the proposing department and keeps to the daily limit, and who may
  withdraw a proposal.
- That just those who could reject a proposal can send it back, that it has at most 10 editions, and
  when a `returned` one is stalled. That data from before there were editions still works.
- That a reset is shown with its time, and ends the old password, sessions and codes. That an
  invitation can't open an account that has a password, and that a new account for the secretariat
  shuts the earlier ones and ends every unused code. That a start which can't add one exits.
- That a person's list has all of their seals, old ones too, in order and as `stands` asks, and that
  paging gives none twice while they go on sealing.
- That a valid request is accepted, and that a route which isn't stalled can be finished.
- That a reply shows what was saved, and that an acknowledged write outlasts a crash.
- That no reply to an outsider depends on a proposal that they have no part in. Each scene is played
  with it and without it, and all their replies are compared, including lists, pages, the inbox,
  seals, revisions, editions and refusals. That leaves out how long a reply takes, and the house's
  limit on open proposals (see NOTES.md). Someone who sealed it and is now an outsider still sees
  that seal, and nothing of what happens to the proposal.
