# Notes

## Rules that must always hold

README.md says how each is checked, by these numbers.

1. A seal records the post that its owner held at that moment.
2. No seal, edition or record of sending back is ever rewritten or removed.
3. One person never satisfies two checks of a proposal, before or after a reset, and its drafter
   satisfies none.
4. After a reorganization, no open proposal waits on a post that has been abolished.
5. However it's amended, a proposal is approved only on the route that its latest deal calls for.
   That takes the seal for its deciding post, after every other check, unless a senior approves it
   early. Then everyone who was skipped owes a review, for as long as the deal calls for their post.
6. A reorganization never makes or undoes a decision. Every open proposal gets its revised route in
   the same moment, and is told which seals stand and why the others don't.
7. A seal never counts for an amount other than the one that it was given on, nor for other wording
   unless whoever sent the proposal back allowed that each time. One that has lapsed never stands
   again, even if its check, amount or wording is restored.
8. A proposal is never stalled for want of someone whom a seal has freed. Given the same chart and
   seals, the order in which a deal lists its departments never decides whether it's refused or
   stalled.
9. Only the secretariat changes the chart.
10. Nobody reads a proposal that they have no part in.
11. A person's list of seals never has someone else's, and never disagrees with the proposal about a
    seal or whether it stands. Paging through it never gives a seal twice, even if its owner seals
    something meanwhile.
12. The secretariat can't get into an account that has been joined without a reset that every
    colleague can see. Nothing removes the record of a reset.
13. Once the server is serving under a new `ADMIN_NAME`, no earlier secretariat's session, password
    or unused code works.

## Other rules that a user would notice

### Accounts

- The code of an invitation or a reset works once, for a week, and `has_joined` is false until then.
  Inviting the name again replaces the code, and if that was a reset's, it's recorded as a reset
  too.
- A reset ends the person's password, sessions and earlier codes at once. They keep their id, posts,
  seals and proposals, and no route changes. A secretariat's account can't be reset.
- A secretariat's account that's shut can never log in again, but its scheduled orders and its posts
  stand. It's given those posts' checks, which don't count as stalled, and `GET /people` shows it
  like any other.
- Only a start that adds an account shuts any, or ends any code. Such a code gets 403 `bad_code`.
  Its person keeps their id and `resets`, and can be given a new one.
- An `ADMIN_NAME` that's empty counts as not set. One that names a working secretariat's account, in
  any case of letters, serves whatever `ADMIN_PASSWORD` is, and doesn't change that password.

### Who reads a proposal

- Someone who holds no post can't read or do anything with a proposal, even one that they drafted.
  It stays with its department.
- A lapsed seal doesn't make its owner a reader, nor does having sent the proposal back. Someone
  with no other part in it gets 404. A closed proposal keeps a proxy who never sealed, and a holder
  for whom someone else did. If a reorganization closed it, its holders are those of the new chart.
- There are two exceptions. A write that's repeated with its `idempotency-key` within a day gets its
  first reply, even if the caller has since lost their part or their last post. And a drafter who is
  refused because the house is full is told so. They can thus tell when a proposal that they can't
  read is closed, but not which.

### Who gets a check

- Checks of one rank are listed in this order: the line, the type's consultations, and the deal's
  `involves` as the drafter gave them.
- Someone who holds several posts on a route keeps the decision, or else a check of the highest
  rank, in a review too. If that one is unsealed, a seal that they gave for a lower one lapses.
  Within a rank they keep the one that they've sealed, or else the last listed. They leave that only
  if more checks are then staffed, and moving a holder who hasn't sealed is tried first. A seal is
  given up that way for a post of the same rank, or a lower one if its owner doesn't hold the post
  that they sealed for. None of their other checks is dropped.
- A post that the drafter holds has no proxy, and someone who holds a post on a route isn't a proxy
  on it, unless that post has approved early.
- A head's own proposal is `unstaffed` if it has to consult their department, and no senior is left,
  as when they report to the president who decides it.
- After each seal, a stalled route's unsealed checks are staffed again as a reorganization would
  staff them, so one may change hands. But no seal lapses, even if that would staff another, and no
  revision is added. Only a stalled route is staffed again.

### Early approval

- Only a post's holder approves early, and never a proxy. It's taken even if it leaves a review with
  nobody, as when the approver had sealed that check as a senior.
- It stands whatever becomes of its post. The proposal can't then be withdrawn or sent back, and an
  objection is recorded without undoing it.
- The reviews that are owed follow the chart. They're the consultations, even one whose post has
  since joined the line, and the line below the rank that approved. The line ends at the usual
  decider, who has a proxy for the review only if they'd have had one for the decision. A skipped
  post that's regraded to the approver's rank or above still owes its review. It owes none once the
  deal no longer calls for it, as when the tier is eased, the drafter is promoted to it, or it
  merges into a department whose head ranks with the approver. If that leaves none, the proposal is
  `approved`, perhaps with no review at all.

### Submitting and amending

- A drafter with several posts in the department is `drafted_as` the highest. A new proposal can't
  name a department that has merged.
- A proposal is edited only by an amendment, after it's sent back. A rejection is final.
- A `returned` proposal is open, so it counts toward the limits and is revised by reorganizations.
  It shows its candidates, and `is_stalled` if a check has nobody.
- Its drafter may amend it from a post in any department. An amendment never changes the type or the
  proposing department, or removes one from `involves`, and only those that it adds have to exist
  today. But a lower amount may drop the very consultation that sent the proposal back.
- In an amendment, an eleventh department or a null gets 400, and a note that's blank or missing
  gets 422 `needs_comment`. Only an amendment's revision has an `edition`.
- A comment, a note or a reason is blank only if it's all white space, which a zero-width space
  isn't. A title of zero-width spaces is blank.
- `stale_edition` comes after a seal's other refusals, and `too_many_editions` after that.

### The chart and its orders

- A chart has one head office, headed by a president. A department's head is one of its own posts,
  which none of the others outranks, and is outranked by the head above.
- The id of an abolished post or a merged department is never used again. A type of deal can be
  redefined, but not removed.
- A seal survives its owner's transfer, while the post that it answered for is still on the route,
  at the same rank and in the same department. It lapses if that post is abolished, even when the
  same person heads the merged department.
- New rules of authority apply to proposals that are already open. But a proxy's seal stands even if
  the new rules forbid proxies.
- A reorganization can't be backdated. Those for the same time take effect as they were ordered. An
  order or a cancellation is refused if a scheduled one would no longer fit the chart.
- Between a reorganization's time and its taking effect, which is usually under a second,
  submitting, sealing, sending back and amending get 503 `reorganizing`, until it's a minute
  overdue. The server keeps trying.

### Limits

- A drafter's 300 submissions and amendments in 24 hours count however they ended. The next gets 409
  `too_many_today`, unless there's another reason to refuse it. Refused ones don't count, and a
  restart doesn't clear the count.
- The house may have 2,000 proposals open, and each drafter 200. A chart has up to 5,000 posts and
  200 types of deal, a post 3 proxies, and a type 20 tiers and 10 consultations. A deal involves up
  to 10 other departments, and is worth up to 10^15 yen. An order has 1 to 2,000 changes, and 50 may
  be scheduled.
- In bytes, an id takes up to 40, a name or a title in the chart or of an order 120, a proposal's
  title 300, a comment or a note 3,000 and a description 30,000. A person's name takes up to 64, and
  no full-width space.

### Data from earlier versions

- A proposal that closed before holders were recorded isn't read by a holder for whom someone else
  sealed, once they've left the post.
- An open proposal that was staffed under earlier rules is put right at the next reorganization, or
  at its next seal if it's stalled.
