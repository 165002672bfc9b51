# Notes

## Open questions for the owner

The spec is a brief, so these were decided here. Each says what the service does today.

- **Does a seal survive its owner's transfer?** Yes, while the post that it answered for is still on
  the route. It lapses if that post is abolished, even when the same person heads the merged
  department, since they sealed with another authority. It also lapses if its owner is promoted to a
  later check on the same route, so that they can take that one, or moves to the post of any other
  check that would otherwise have nobody.
- **Which of two checks of one rank is the later?** The one that's listed later: the line, then the
  type's consultations, then the deal's `involves` as the drafter gave them. So that order can
  decide whether a sideways transfer costs a seal. If one person holds both posts, it can decide
  whether a proposal is `unstaffed`. The alternative is to try both orders.
- **Who takes the second check when one person holds two posts on a route?** They keep the later
  check. The other goes to a permitted proxy, or else to the nearest senior who has no check yet. It
  is never dropped.
- **Who is senior enough to approve early?** The holder of the deciding post, or of a post above it
  in the proposal's own line. A proxy never is. An objection in the later review is recorded, and
  doesn't undo the approval.
- **Does a skipped post still owe its review once the deal no longer calls for it?** No, and the
  proposal may then become `approved` with no review at all. That happens if the tier is eased, if
  the drafter is promoted to that post, or if it merges into a department whose head ranks with the
  approver. The alternative is that every skipped check passes to a successor or a senior.
- **Do new rules of authority apply to proposals that are already open?** Yes. They change in a
  reorganization, which revises every open route. But a proxy's seal stands even if the new rules
  forbid proxies.
- **What if someone forgets their password, or has it stolen?** There's no reset, since the service
  sends no mail and a secretariat that could set a password could forge a seal. It can only invite
  them under a new name and move their posts. The service takes each account for one person, so
  they could then seal again on a proposal that they'd sealed or drafted before. Nor can a
  secretariat's account be shut. Starting with another `ADMIN_NAME` adds one, and keeps the old.
- **Who may read a closed proposal after a transfer?** Everyone who was on its route when it closed,
  while they hold any post. That includes a proxy or a holder who never sealed. The alternative is
  only those who sealed it.
- **How much may one drafter store?** Only open proposals are limited, and closed ones are kept in
  memory for good. By submitting and withdrawing, one clerk can fill it: about 5,400 of the longest
  for 256 MB. Then nobody can submit or seal (507) until the server is given more. The alternatives
  are a daily quota, or keeping old proposals on disk.
- **May a drafter learn that the house is at its limit of open proposals?** They do, by being
  refused, and so they can tell when one that they can't read is closed. They aren't told which.

## Rules that must always hold

1. A seal records the post that its owner held at that moment, and is never rewritten or removed.
2. One person never satisfies two checks of a proposal, and its drafter satisfies none.
3. After a reorganization, no open proposal waits on a post that has been abolished.
4. A proposal is approved only by the seal for its deciding post, after every other check, unless a
   senior approves it early. Then everyone who was skipped owes a review, for as long as the deal
   calls for their post.
5. A reorganization never makes or undoes a decision. Every open proposal gets its revised route in
   the same moment, and is told which seals stand and why the others don't.
6. Only the secretariat changes the chart, and nobody reads a proposal that they have no part in.

## Other rules that a user would notice

- The secretariat is trusted to give each person one account. An invitation lasts a week, and
  inviting the same name again replaces it.
- Someone who holds no post can't read or do anything with a proposal, even one that they drafted.
  It stays with its department, and the secretariat can withdraw it.
- A proposal can't be edited, and a rejection is final. Submit a new one instead. One that has been
  approved early can't be withdrawn.
- A post that the drafter holds has no proxy, and someone who holds a post on a route isn't a proxy
  on it, unless that post has approved early. A decider who was skipped has a proxy for the review
  only if they'd have had one for the decision.
- A head's own proposal is `unstaffed` if it has to consult their department, and no senior is
  left, as when they report to the president who decides it.
- A seal that has lapsed never stands again, even if a later reorganization restores its check.
- An early approval stands whatever becomes of its post. The reviews that are owed follow the chart:
  they're the consultations, even one whose post has since joined the line, and the line below the
  rank that approved. A skipped post that's regraded to that rank or above still owes its review. If
  a reorganization leaves none, the proposal is `approved`.
- A chart has one head office, headed by a president. A department's head is one of its own posts,
  which none of the others outranks, and is outranked by the head above.
- The id of an abolished post or a merged department is never used again. A type of deal can be
  redefined, but not removed. A new proposal can't name a department that has merged.
- A reorganization can't be backdated. Those for the same time take effect as they were ordered. An
  order or a cancellation is refused if a scheduled one would no longer fit the chart.
- Between a reorganization's time and its taking effect, which is usually under a second, submitting
  and sealing get 503 `reorganizing`.
- The house may have 2,000 proposals open, and each drafter 200. A chart has up to 5,000 posts and
  200 types of deal, a post 3 proxies, and a type 20 tiers and 10 consultations. A deal involves up
  to 10 other departments, and is worth up to 10^15 yen. An order has up to 2,000 changes, and 50
  may be scheduled.
- In bytes, an id takes up to 40, a name 120, a proposal's title 300, a comment 3,000 and a
  description 30,000.
