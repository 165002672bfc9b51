# Ringi

Ringi is an HTTP service for a Japanese trading house. A clerk submits a written proposal (*ringi*)
for a deal, and the service works out who has to approve it, and collects their seals from junior
staff upward. When people are transferred or departments merge, it gives every open proposal a
revised route, and says which seals still stand.

This page and the code use a few words in a fixed sense:

- The **chart** has the house's departments, their **posts**, who holds each post, and the rules for
  each type of deal. Those rules have a **tier** for each range of amounts, which says what rank
  decides the deal, and whether a **proxy** may seal in place of a post's holder.
- The **secretariat** invites people and keeps the chart. It changes the chart by giving an
  **order**, which takes effect at once or at a set time. That is a **reorganization**.
- A **check** is a post that has to pass a deal. A proposal's **route** has a **step** for each
  check, which names the **candidates** who may seal it, or else the seal that it has been given.
- A seal **stands** while it counts for a step. Otherwise it has **lapsed**, but it stays on record.
- A proposal can be **sent back** (*sashimodoshi*) to its **drafter**, whose amendment makes its
  next **edition**.

## Trying it

Build the server and start it. The two settings make the secretariat's account.

    stet build
    ADMIN_NAME=office ADMIN_PASSWORD='a long password' tmp/main

Then run this in a second terminal. It needs curl and jq, and a server that has no data yet. It
founds a small house, in which Sato submits a sale and Ito approves it. Ito's department then merges
into Kato's, and Kato and Mori finish the revised route.

```sh
call() { curl -sS "127.0.0.1:8080$2" -H "Authorization: Bearer $1" --json "$3"; }
send() { curl -sS "127.0.0.1:8080$1" --json "$2"; }
log_in() { send /login '{"name": "'$1'", "password": "a long password"}' | jq -r .token; }
hire() {
  invitation=$(call $office /people '{"name": "'$1'"}')
  send /join "$(echo "$invitation" | jq '{code, password: "a long password"}')"
  echo "$invitation" | jq .id
}

office=$(log_in office)
call $office /reorganizations '{"title": "Founding", "changes": [
  {"type": "set_department", "department": "head-office", "name": "本社", "head": "president"},
  {"type": "set_department", "department": "steel", "name": "鉄鋼部", "parent": "head-office", "head": "steel-manager"},
  {"type": "set_department", "department": "metals", "name": "金属部", "parent": "head-office", "head": "metals-manager"},
  {"type": "set_post", "post": "president", "title": "社長", "department": "head-office", "rank": "president"},
  {"type": "set_post", "post": "steel-manager", "title": "鉄鋼部長", "department": "steel", "rank": "general_manager"},
  {"type": "set_post", "post": "metals-manager", "title": "金属部長", "department": "metals", "rank": "general_manager"},
  {"type": "set_post", "post": "steel-clerk", "title": "担当", "department": "steel", "rank": "staff"},
  {"type": "appoint", "post": "president", "holder": '$(hire mori)'},
  {"type": "appoint", "post": "steel-manager", "holder": '$(hire ito)'},
  {"type": "appoint", "post": "metals-manager", "holder": '$(hire kato)'},
  {"type": "appoint", "post": "steel-clerk", "holder": '$(hire sato)'},
  {"type": "set_deal_type", "deal_type": "sale", "name": "販売", "tiers": [
    {"from_yen": 0, "decided_by": "general_manager", "proxies": "allowed"},
    {"from_yen": 100000000, "decided_by": "president", "proxies": "except_decision"}]}]}' | jq .stage

id=$(call $(log_in sato) /proposals '{"title": "厚板の輸出",
  "deal": {"deal_type": "sale", "amount_yen": 250000000, "department": "steel"}}' | jq -r .id)
call $(log_in ito) /proposals/$id/seals '{"post": "steel-manager", "kind": "approval"}' | jq .status

call $office /reorganizations '{"title": "Merger",
  "changes": [{"type": "merge", "department": "steel", "into": "metals"}]}' | jq .stage
curl -sS 127.0.0.1:8080/proposals/$id -H "Authorization: Bearer $office" | jq .last_revision

call $(log_in kato) /proposals/$id/seals '{"post": "metals-manager", "kind": "approval"}' | jq .status
call $(log_in mori) /proposals/$id/seals '{"post": "president", "kind": "approval"}' | jq .status
```

The revision that it prints says that Ito's seal has lapsed as `post_abolished`, and that
`metals-manager` has joined the route. The last line is `"approved"`.

## How a route works

- **The line** is the head of the proposing department, and each head above, up to the first whose
  rank the deal's tier calls for. That post decides. A head who drafts for their own department
  starts with their superior.
- **Consultations** are with the head of each department that the deal `involves`, or that its type
  names at that amount. A post is on a route only once.
- **A check waits its turn** behind those of a lower rank, and goes side by side with those of its
  own. The decision waits for them all.
- **A post's holder seals for it,** or one of its proxies if the tier permits. A proxy may rank
  below the post. If the post is vacant, or its holder is the drafter or has another check, it goes
  to a proxy, or else to the nearest senior who has no check yet. A stand-in is moved to another
  check if that gets more staffed, and so is someone who holds two posts of one rank.
- **If nobody is left for a check,** a new proposal is refused. An open one `is_stalled` until a
  seal frees someone or the secretariat changes the chart.
- **In an emergency,** the decider or a head above them approves early, and gives a reason. The
  proposal is then `under_review` until each check that was skipped has concurred or objected.
- **A reorganization** derives each open proposal's route again. Each seal that stood then `stands`,
  or lapses as `post_abolished`, `not_required`, `post_changed`, `now_decides` or
  `owner_needed_later`, which means that its owner has to take another check.
- **Sending back** is open to whoever could reject, and uses up nobody's check. The proposal is then
  `returned`, and waits on its drafter alone. It also `is_stalled` while they hold no post.
- **An amendment** makes the next edition, up to 10, which circulates on the route that its deal
  calls for today. Every seal lapses as `amended` if the amount changed, or if the title or the
  description did and it was last sent back without `keep_seals`. Otherwise the seals stand or lapse
  as after a reorganization.
- **A proposal's readers** are the secretariat and those who have a part in it, while they hold any
  post. They are its drafter, the people and proxies that its route names, whoever holds one of the
  route's posts today or held one when it closed, and today's head of its department and every head
  above, up to the president.

NOTES.md has the finer rules, and the limits.

## The API

Bodies are JSON, and `?` marks an optional field. Send the token from `/login` as a bearer token. A
person is named by their account's id. An error is `{"error": code, "message": …}`. A write may be
retried with an `idempotency-key` header. A list that has a `next` goes on at `?from=NEXT`, and
`limit` is up to 200.

| Request | Who | Body or query |
|-|-|-|
| `POST /people` | secretariat | `name`. Replies with a `code` to hand over |
| `POST /people/:id/reset` | secretariat | Replies as an invitation does, with a new `code` |
| `POST /join` | anyone | `code`, `password` |
| `POST /login` | anyone | `name`, `password` |
| `POST /logout`, `POST /password` | signed in | For the second, `old_password`, `new_password` |
| `GET /people`, `GET /chart` | any post's holder, secretariat | |
| `POST /reorganizations` | secretariat | `title`, `changes`, `effective_at`? (RFC 3339, or else at once) |
| `GET /reorganizations`, `GET /reorganizations/:id` | secretariat | |
| `POST /reorganizations/:id/cancellation` | secretariat | |
| `POST /proposals` | a member of its department | `title`, `description`?, and `deal`: `deal_type`, `amount_yen`, `department`, `involves`? |
| `GET /proposals` | its readers | `status`?, `is_stalled`?. Lists the newest first |
| `GET /proposals/:id`, `GET /proposals/:id/revisions` | its readers | |
| `GET /proposals/:id/editions` | its readers | Lists them all, oldest first |
| `GET /inbox` | any post's holder | Lists what the caller can seal or amend now, oldest first |
| `GET /seals` | any post's holder, secretariat | `stands`?. Lists the seals that the caller has given |
| `POST /proposals/:id/seals` | a step's candidates | `post` (the step's), `kind`, `comment`?, `edition`? |
| `POST /proposals/:id/early-approval` | the decider or above | `post` (the caller's), `reason`, `edition`? |
| `POST /proposals/:id/return` | a step's candidates | `post` (the step's), `comment`, `keep_seals`?, `edition`? |
| `POST /proposals/:id/amendments` | its drafter | `note`, `title`?, `description`?, `amount_yen`?, `also_involves`? |
| `POST /proposals/:id/withdrawal` | its drafter, secretariat | |

A proposal's `status` is `circulating`, `returned`, `under_review`, `approved`, `rejected` or
`withdrawn`. A seal's `kind` is `approval` or `rejection`, or in a review `concurrence` or
`objection`. A rejection or an objection needs a comment.

A proposal shows its current `edition`, and a seal the one that it was given on. A request's is 1 if
it's left out, and any but the current one gets 409 `stale_edition`. In the list, an edition has its
`number`, `title`, `description`, `deal`, `note`, `made_at` and any `sent_back`. That has `owner`,
`held`, `capacity`, `for_post`, `comment`, `keep_seals` and `sent_at`, and the proposal shows it too
while it's `returned`.

`GET /seals` is the register of the caller's own seal (*natsuinbo*). Each of its `seals` has the
`seal` as its proposal shows it, and the `proposal` as `GET /proposals` does. If the caller is no
longer one of its readers, there's just a `proposal_id` in place of that. A proxy's or a senior's
seal is listed for whoever gave it. The newest `sealed_at` comes first, and in a tie the newer
proposal, and then the higher `number`. `stands=true` or `stands=false` lists only those that stand,
or that have lapsed.

An order's `changes` are of these types:

| A change's `type` | Fields | What it does |
|-|-|-|
| `set_department` | `department`, `name`, `parent`?, `head` | Adds or redefines a department |
| `set_post` | `post`, `title`, `department`, `rank`, `proxies`? | Adds or redefines a post, which keeps its holder. Proxies are posts |
| `appoint` | `post`, `holder` | Replaces the holder. For a transfer, vacate their old post too |
| `vacate`, `abolish_post` | `post` | |
| `merge` | `department`, `into` | Abolishes a department and its head's post, and moves the rest |
| `set_deal_type` | `deal_type`, `name`, `tiers`, `consultations`? | A tier has `from_yen`, `decided_by` and `proxies` (`forbidden`, `except_decision` or `allowed`). A consultation has `department` and `from_yen`? |

The ranks are `staff`, `supervisor`, `section_chief`, `deputy_manager`, `general_manager`,
`director`, `managing_director` and `president`.

## Running it for a house

The server listens on `HOST` and `PORT` (127.0.0.1:8080), and keeps its data in the folder `DATA`
(data/).

### Memory

Every proposal stays in memory. `STET_MEMORY` sets how much the server may use, as in
`STET_MEMORY=1G`, and is otherwise all that the machine or its container has. **Give it twice the
size of its data, plus 600 MB.** The 600 MB is for an order, which saves every open route at once.
It's enough for one that gives 2,000 proposals the longest routes, with new people for every check.

With a `STET_MEMORY` under 2G, each start logs the data's size, as "Data and code now use 84 MB".
Count what's still to come as well. As measured:

- 10,000 ordinary proposals take about 30 MB, each with a description of 1 KB and five seals. 2,000
  on the longest routes take 84 MB with no descriptions, and so call for 768 MB.
- Each order, scheduled ones too, leaves an explanation with every open proposal for good. With
  2,000 open, that's 0.2 MB an order if they have few seals and keep their posts, 4 MB if they have
  27 seals each, and 9 MB more if every post of the longest routes is replaced.
- A drafter may make 300 submissions and amendments in any 24 hours, which add about 15 MB if each
  has the longest texts.

With too little memory, an order changes nothing. One that's scheduled then holds up submitting and
sealing, which get 503 `reorganization_overdue` from a minute after its time. Cancel it, or start
the server with more.

### A lost or stolen account

If someone's password is lost or stolen, the secretariat resets their account. It could use the new
code itself, and then seal as that person. So `GET /people` gives each person's `resets`, the time
of every one, oldest first. That records the risk, and doesn't remove it.

If the secretariat's own account is lost or stolen, start with a new `ADMIN_NAME`. That shuts the
earlier ones, and ends every unused code of an invitation or a reset. If the name is taken or shut,
or the account can't be added, as with too short a password, the server says why and exits with an
error. It has then changed no account. After a theft, this is left to do:

1. Reset anyone whose code the thief may have used. `GET /people` shows when each person was reset.
2. Vacate any posts that the shut account holds.
3. Look over the people, the chart and the schedule, for accounts, appointments and orders that the
   thief made.

## What's proved, and what's only tested

`stet prove --thorough` runs the proofs, and `stet test --thorough --scripts` runs the tests. The
table has a row for each rule that must always hold, numbered as in NOTES.md.

| Rule | Proved | Not proved |
|-|-|-|
| 1. A seal is true | A saved seal or record of sending back has its owner, its time, both posts and the capacity, as the chart had them. † | It's tested that the tier permits a proxy, and that a senior is in the line above. |
| 2. Records stay | No change rewrites or removes a seal, an edition, a record of sending back or a revision. | |
| 3. One check each | No account has two steps of a route, or two saved seals that stand, and the drafter's has none. † | Giving each person just one account is up to the secretariat. |
| 4. No abolished post | After a reorganization, no open proposal waits on a post that's gone, or on someone who has lost the right to seal for it. A check may be left with nobody. | |
| 5. Approval | A new or amended route has the line, the consultations and a deciding post of high enough rank. Only that post's approval decides it, once every other check is sealed, unless its holder or a head above approves early. The consultations and the line below the approver then stay on the route. | It's tested that a route has no post that it doesn't need, and that lower ranks go first. Every change is checked for dropping a check, which only an order or a new amount may do. |
| 6. Reorganizations | One never decides a circulating proposal or undoes an early approval. Each open proposal gets a revision, which says truly which seals stand. | The reason for a lapse is tested, and that no seal is lost needlessly. |
| 7. A seal's terms | A new amount makes every seal lapse, and so does new wording without `keep_seals`. A lapsed seal never counts again. | |
| 8. No needless stall | | It's tested by generated histories, and against a search of every way to staff up to six checks. |
| 9. Who changes the chart | | Every change is checked, and isn't saved if it fails. |
| 10. Who reads | Looking a proposal up by its id succeeds just for its readers. Others get the refusal that they'd get if it didn't exist. | Lists and whole replies are tested, by playing scenes with and without a secret proposal. That leaves out how long a reply takes, and the two exceptions in NOTES.md. |
| 11. The list of seals | An entry shows its seal as it is, says truly whether it stands, and has a summary just for the proposal's readers. | Every request checks that each seal is the caller's own. Finding them, their order and paging are tested. |
| 12. Resets | The change that clears a password records a reset, and no change rewrites or removes one. | It's tested that a reset is shown, that it ends the old ways in, and that an invitation can't open a joined account. |
| 13. A new secretariat | | It's tested by examples, and by generated histories of codes and starts. |

† These rest on what earlier changes saved, so they're proved of data that began empty under this
code. With data from an earlier version, new seals and changed routes are still checked as they're
saved.

It's also proved that a closed proposal never changes, and that an open one's wording and deal
change only by an amendment. A seal, a record of sending back and an amendment are each proved to
say what was asked for. `stet prove --list-claims` lists every claim.

The proofs for rules 1 to 4 and 7 cover every change to the saved data, whichever handler or job
makes it. Most of those for rules 5, 6, 10 and 11 are about the functions that decide, and it's only
tested that the handlers call them. They all take the store and the rest of the server library on
trust, and they're about changes that finish. One that panics or runs out of memory saves nothing.

Everything else is only tested, by examples, generated histories, simulated crashes and the built
server at its limits. That includes what an order does to the chart, the schedule and the quotas. It
also includes that nothing panics, that a valid request is accepted, that a route which isn't
stalled can be finished, that an acknowledged write outlasts a crash, and that an order takes effect
with the memory that's asked for above.
