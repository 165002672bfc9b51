# Notes

## Open questions for the owner

None.

## Rules that must always hold

1. A seal records the post that its owner held at that moment, and is never rewritten or removed.
2. One person never satisfies two checks of a proposal, before or after a reset, and its drafter
   satisfies none.
3. After a reorganization, no open proposal waits on a post that has been abolished.
4. A proposal is approved only by the seal for its deciding post, after every other check, unless a
   senior approves it early. Then everyone who was skipped owes a review, for as long as the deal
   calls for their post.
5. A reorganization never makes or undoes a decision. Every open proposal gets its revised route in
   the same moment, and is told which seals stand and why the others don't.
6. Only the secretariat changes the chart, and nobody reads a proposal that they have no part in.
7. The secretariat can't get into an account that has been joined without a reset that every
   colleague can see. Nothing removes the record of a reset.
8. Given the same chart and seals, the order in which a deal lists its departments never decides
   whether it's refused or stalled.
9. A seal never counts for an amount other than the one that it was given on, nor for other wording
   unless whoever sent the proposal back allowed that each time.
10. No edition, and no record of sending back, is ever rewritten or removed.
11. However it's amended, a proposal is approved only on the route that its latest deal calls for.
12. A person's list of seals never has someone else's, and never disagrees with the proposal about a
    seal or whether it stands.
13. Paging through that list never gives a seal twice, even if its owner seals something meanwhile.
14. A proposal is never stalled for want of someone whom a seal has freed.
15. Once the server is serving under a new `ADMIN_NAME`, no earlier secretariat's session, password
    or unused code works.

## Other rules that a user would notice

- The secretariat is trusted to give each person one account. An invitation lasts a week, and
  inviting the same name again replaces it.
- A reset ends the person's password, sessions and earlier codes at once. Its own code works once,
  for a week, and `has_joined` is false until then. They keep their id, posts, seals and proposals,
  and no route changes. A secretariat's account can't be reset.
- Inviting a name again while its reset is unused replaces the code, and is recorded as a reset too.
- A start that adds a secretariat's account shuts all the earlier ones for good: their sessions end,
  and they can't log in. Every unused code, of an invitation or a reset, then gets 403 `bad_code`.
  Its person keeps their id and `resets`, and can be given a new one. Scheduled orders stand, as
  does any post that a shut account holds. A start that adds none shuts none, and ends no code, even
  one from an account that an earlier version shut.
- A check still goes to a shut account that holds its post, and isn't `is_stalled`. `GET /people`
  shows that account like any other.
- An `ADMIN_NAME` that's empty counts as not set. One that names a working secretariat's account, in
  any case of letters, serves whatever `ADMIN_PASSWORD` is, and doesn't change that password.
- Someone who holds no post can't read or do anything with a proposal, even one that they drafted.
  It stays with its department, and the secretariat can withdraw it.
- A write that's repeated with its `idempotency-key` within a day gets its first reply, even if the
  caller has since lost their last post, or can no longer read the proposal.
- Giving a seal doesn't let its owner read the proposal for good. Once it has lapsed and they're off
  the route and the line, they get 404, and its entry in `GET /seals` has a `proposal_id` alone.
- A closed proposal can be read by everyone who was on its route when it closed, while they hold any
  post. That includes a proxy who never sealed, and whoever then held one of its posts, whoever
  sealed for it. If a reorganization closed it, that goes by the new chart. A proposal that closed
  before holders were recorded keeps the readers that it had, which leave out a holder for whom
  someone else sealed, once they've left the post.
- A proposal is edited only by an amendment, after it's sent back. A rejection is final. One that
  has been approved early can't be withdrawn or sent back.
- A `returned` proposal is open, so it counts toward the limits and is revised by reorganizations.
  It still shows its candidates, and `is_stalled` if a check has nobody or its drafter has no post.
- `stale_edition` comes after a seal's other refusals, and `too_many_editions` after that.
- An amendment never changes the type or the proposing department, or removes a department. Only
  those that it adds have to exist today. An eleventh, or a null, gets 400, as at submission. A note
  that's blank or missing gets 422 `needs_comment`.
- A drafter who has moved to another department may still amend. A lower amount may drop the very
  consultation that sent the proposal back, whose head is then no longer a reader for it.
- `keep_seals` keeps everyone's seals through any rewording, on the word of whoever sent it back.
- A comment is blank only if it's all white space, which a zero-width space isn't.
- Only an amendment's revision has an `edition`.
- In `GET /seals`, `stands` is exactly `true` or `false`, so `1` or an empty value gets 400. A
  `from` out of someone else's list gives the caller's own first page.
- Someone who holds several posts on a route keeps the decision, or else a check of the highest
  rank, in a review too. Of the unsealed ones of that rank they keep the last listed, unless keeping
  another gets more checks staffed. The rest go to a permitted proxy, or else to the nearest senior
  who has no check yet. None is dropped.
- After each seal, a stalled route's unsealed checks are staffed again as a reorganization would
  staff them, so one may change hands. But no seal lapses, even if that would staff another, and no
  revision is added. A route that isn't stalled keeps its stand-ins. One that an earlier version
  left stalled is put right at its next seal or reorganization.
- Checks of one rank are listed in this order: the line, the type's consultations, and the deal's
  `involves` as the drafter gave them.
- A post that the drafter holds has no proxy, and someone who holds a post on a route isn't a proxy
  on it, unless that post has approved early. A decider who was skipped has a proxy for the review
  only if they'd have had one for the decision.
- A head's own proposal is `unstaffed` if it has to consult their department, and no senior is
  left, as when they report to the president who decides it.
- A seal survives its owner's transfer, while the post that it answered for is still on the route.
  It lapses if that post is abolished, even when the same person heads the merged department.
- A seal also lapses if its owner holds the post of the decision, or of an unsealed check of higher
  rank. It lapses for another of their posts only if that gets more checks staffed: one of the same
  rank, or a lower one if they don't hold the post that they sealed for. Moving a holder who hasn't
  sealed is tried first. An open proposal is put right at the next reorganization.
- New rules of authority apply to proposals that are already open. But a proxy's seal stands even if
  the new rules forbid proxies.
- A seal that has lapsed never stands again, even if its check, amount or wording is restored.
- Only the holder of the deciding post, or of a post above it in the proposal's own line, approves
  early. A proxy never does. An objection in the review is recorded, and doesn't undo the approval.
- An early approval is taken even if it leaves a review with nobody, as when the approver had sealed
  that check as a senior.
- An early approval stands whatever becomes of its post. The reviews that are owed follow the chart:
  they're the consultations, even one whose post has since joined the line, and the line below the
  rank that approved. A skipped post that's regraded to that rank or above still owes its review. If
  a reorganization leaves none, the proposal is `approved`.
- A skipped post owes no review once the deal no longer calls for it, so a proposal may become
  `approved` with none at all. That happens if the tier is eased, if the drafter is promoted to that
  post, or if it merges into a department whose head ranks with the approver.
- A chart has one head office, headed by a president. A department's head is one of its own posts,
  which none of the others outranks, and is outranked by the head above.
- The id of an abolished post or a merged department is never used again. A type of deal can be
  redefined, but not removed. A new proposal can't name a department that has merged.
- A reorganization can't be backdated. Those for the same time take effect as they were ordered. An
  order or a cancellation is refused if a scheduled one would no longer fit the chart.
- Between a reorganization's time and its taking effect, which is usually under a second, submitting,
  sealing, sending back and amending get 503 `reorganizing`. From a minute after its time, the code
  is `reorganization_overdue`. The server keeps trying, and the order can still be canceled.
- A drafter may make 300 submissions and amendments in any 24 hours, however they ended. The next
  gets 409 `too_many_today`, unless there's another reason to refuse it. Refused ones don't count,
  and a restart doesn't clear the count.
- A drafter who is refused because the house is full is told so. They can thus tell when a proposal
  that they can't read is closed, but not which.
- The house may have 2,000 proposals open, and each drafter 200. A chart has up to 5,000 posts and
  200 types of deal, a post 3 proxies, and a type 20 tiers and 10 consultations. A deal involves up
  to 10 other departments, and is worth up to 10^15 yen. An order has up to 2,000 changes, and 50
  may be scheduled.
- In bytes, an id takes up to 40, a name or a title in the chart or of an order 120, a proposal's
  title 300, a comment or a note 3,000 and a description 30,000.
- A person's name takes up to 64 bytes, and no full-width space.
