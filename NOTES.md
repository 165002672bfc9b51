# Notes

## Open questions for the owner

The spec is a brief, so these were decided here. Each says what the service does today.

- **Does a seal survive its owner's transfer?** Yes, while the post that it answered for is still on
  the route. It lapses if that post is abolished, even when the same person heads the merged
  department, since they sealed with another authority.
- **Who takes the second check when one person holds two posts on a route?** They keep the later
  check. The other goes to a permitted proxy, or else to the nearest senior who has no check yet. It
  is never dropped.
- **Who is senior enough to approve early?** The holder of the deciding post, or of a post above it
  in the proposal's own line. A proxy never is. An objection in the later review is recorded, and
  doesn't undo the approval.
- **Do new rules of authority apply to proposals that are already open?** Yes. They change in a
  reorganization, which revises every open route.

## Rules that must always hold

1. A seal records the post that its owner held at that moment, and is never rewritten or removed.
2. One person never satisfies two checks of a proposal, and its drafter satisfies none.
3. After a reorganization, no open proposal waits on a post that has been abolished.
4. A proposal is approved only by the seal for its deciding post, after every other check, unless a
   senior approves it early. Then everyone who was skipped still owes a review.
5. A reorganization never makes or undoes a decision. Every open proposal gets its revised route in
   the same moment, and is told which seals stand and why the others don't.
6. Only the secretariat changes the chart, and nobody reads a proposal that they have no part in.
