// A proposal, from its submission to its end.
import server/store
import ./chart { Chart, PostRecord }
import ./checks { Deal, Signer }
import ./edition { Amendment, Description, Edition, Return, SentBack }
import ./refusal { Refusal }
import ./revision { Cause, Revision }
import ./route { Route }
import ./seal { Emergency, Seal, Stamp, check_reason }

pub type Title = Text where not it.is_blank() and it.size <= 300, "must be 1 to 300 bytes of text"

// A proposal that's `under_review` was approved early, and is waiting for those who were skipped.
// One that's `returned` was sent back, and is waiting for its drafter.
pub type Status = circulating | returned | under_review | approved | rejected | withdrawn

// The ways to end without approval.
type Ending = rejected | withdrawn

// The title and the deal are those of its latest edition, and only `amend` changes them.
pub type Proposal {
  pub readonly title: Title,
  pub readonly deal: Deal,
  pub readonly drafted_as: PostRecord,
  pub readonly submitted_at: Moment,
  pub readonly route: Route,
  pub readonly edition: Int = 1,
  pub readonly seal_count: Int = 0,
  pub readonly revision_count: Int = 0,
  pub readonly has_objection: Bool = false,
  pub readonly closing_holders: List<Text> = [],  // who held its route's posts as it closed
  is_returned: Bool = false,
  ending: Ending? = none,
}

pub Proposal is store.Row
pub Proposal is Equal

pub fn submit(chart: Chart, drafter: Str, title: Title, deal: Deal, now: Moment) -> Proposal {
  claim if succeeds {
    result.deal == deal
      and result.route.drafter == drafter
      and result.route.follows(checks.derive(chart, deal, drafter))
  }

  claim if succeeds and chart.is_sound() { result.route.is_current(chart) }

  if not chart.deal_types.has(deal.deal_type) { fail Refusal.no_such_deal_type }
  if not chart.departments.has(deal.department)
      or not deal.involves.all(id => chart.departments.has(id)) {
    fail Refusal.no_such_department
  }

  post = chart.highest_post(drafter, deal.department) else fail Refusal.not_in_department
  route = Route(drafter, checks.derive(chart, deal, drafter))
  if route.is_stalled() { fail Refusal.unstaffed }
  Proposal { title, deal, drafted_as: chart.record_of(post), submitted_at: now, route }
}

// Approval isn't stored, so it can't disagree with the seals.
pub fn Proposal.status(self) -> Status {
  claim if result is :approved {
    every step in @route.steps { step.progress is :sealed(_, _) }
  }

  match @ending {
    some(:rejected) => :rejected
    some(:withdrawn) => :withdrawn
    none if not @route.is_decided() => if @is_returned { :returned } else { :circulating }
    none => if @route.is_complete() { :approved } else { :under_review }
  }
}

pub fn Proposal.is_open(self) -> Bool { @status() is :circulating | :returned | :under_review }

pub fn Proposal.is_stalled(self, chart: Chart) -> Bool {
  (@is_open() and @route.is_stalled())
    or (@status() is :returned and not chart.employs(@route.drafter))
}

// Whether the chart has each post that it waits on, and entitles each holder, proxy and senior.
pub fn Proposal.is_current(self, chart: Chart) -> Bool {
  not @is_open() or @route.is_current(chart)
}

// Whatever may close a proposal ends with this, since a sealed step names only the seal's owner.
fn Proposal.record_holders_if_closed(edit self, chart: Chart) {
  claim @knows_holders(chart)
  claim identical(self, Proposal { ..old self, closing_holders: @closing_holders })

  if @is_open() { return }
  @closing_holders = @route.steps.filter_map(step => chart.posts.get(step.post.id)?.holder)
}

// Whether it's open, or else has on record just those who hold its route's posts in this chart.
pub fn Proposal.knows_holders(self, chart: Chart) -> Bool {
  @is_open()
    or (@closing_holders.all(person => @route.steps.any(step => chart.holds(person, step.post.id)))
      and @route.steps.all(step => {
        @closing_holders.has(chart.posts.get(step.post.id)?.holder else return true)
      }))
}

// Whether these are the same edition of the same proposal.
pub fn Proposal.has_terms_of(self, other: Proposal) -> Bool {
  @edition == other.edition
    and @title == other.title
    and @deal == other.deal
    and @has_origin_of(other)
}

// Whether this could be the next edition of the other.
pub fn Proposal.amends(self, other: Proposal) -> Bool {
  other.status() is :returned
    and @edition - 1 == other.edition
    and @deal.extends(other.deal)
    and @has_origin_of(other)
}

// Whether they were proposed by the same person in the same post at the same time.
fn Proposal.has_origin_of(self, other: Proposal) -> Bool {
  @route.drafter == other.route.drafter
    and @drafted_as == other.drafted_as
    and @submitted_at == other.submitted_at
}

// Everyone who could seal it right now, or else its drafter if it has been sent back.
pub fn Proposal.waiting_on(self) -> List<Text> {
  if @status() is :returned { return [@route.drafter] }

  var people = List<Text>()
  for index, step in @route.steps {
    if @is_open() and @route.is_due(index) {
      for signer in @route.candidates(step) { people.push_unique(signer.person) }
    }
  }

  people
}

// Returns the seal to record, whose number is the new `seal_count`.
pub fn Proposal.seal(edit self, chart: Chart, person: Str, stamp: Stamp, now: Moment) -> Seal {
  // A circulating proposal is approved only by a seal of approval that leaves no check unsealed.
  claim if (old self).status() is :circulating and @status() is :approved | :under_review {
    succeeds
      and result.kind is :approval
      and result.duty is :decision
      and every step in @route.steps { step.progress is :sealed(_, _) }
  }

  // A review can't undo an approval, and a proposal that's closed or returned takes no seal.
  claim if (old self).status() is :under_review { @status() is :under_review | :approved }
  claim if not (old self).is_open() or (old self).status() is :returned { fails }

  // The seal says what its owner asked it to, and an objection is never lost from the summary.
  claim if succeeds {
    result.kind == stamp.kind
      and result.comment == stamp.comment
      and result.for_post.id == stamp.post
      and result.edition == stamp.edition
      and result.edition == @edition
      and not result.is_early
      and @has_objection == (old @has_objection or stamp.kind is :objection)
  }

  // The route credits the seal to its owner, and gains no other.
  claim if succeeds {
    result.owner == person and any step in @route.steps {
      step.post == result.for_post
        and step.seal_number() == some(@seal_count)
        and result.is_for(step)
    }
  }

  claim if succeeds { @adds_only(result, old @route) and @knows_holders(chart) }
  claim if succeeds { (result.kind is :rejection) == (@status() is :rejected) }

  // The seal has the post that its owner holds, the one that they answer for, and their capacity.
  claim if succeeds and (old @route).is_current(chart) {
    result.act().is_true_to(chart) and result.sealed_at == now
  }

  claim if succeeds and chart.is_sound() and (old @route).is_current(chart) {
    @route.is_current(chart)
  }

  // No other seal lapses for it, and it adds no revision.
  claim @revision_count == old @revision_count
  claim every was in (old @route).steps {
    if was.is_sealed() { @route.steps.has(was) }
  }

  if stamp.kind.is_review and @status() is not :under_review { fail Refusal.not_under_review }
  if not stamp.kind.is_review and @status() is not :circulating { fail Refusal.not_circulating }
  if stamp.kind.needs_comment { check_reason(stamp.comment) }

  (index, _) = @find_turn(person, stamp.post, stamp.edition)
  signer = @route.seal(index, person, @seal_count + 1)
  @seal_count += 1
  if stamp.kind is :rejection { @ending = :rejected }
  if stamp.kind is :objection { @has_objection = true }

  // A proxy's seal frees the person whom the step was waiting on.
  if @is_open() and @route.is_stalled() { @route.restaff(chart) }
  @record_holders_if_closed(chart)

  Seal {
    kind: stamp.kind,
    is_early: false,
    owner: person,
    held: chart.record_of(signer.post),
    capacity: signer.capacity,
    for_post: @route.steps[index].post,
    duty: @route.steps[index].duty,
    comment: stamp.comment,
    sealed_at: now,
    edition: @edition,
  }
}

// Fails unless it's this person's turn to answer for the post, on this edition. Returns its step,
// and how they're entitled to.
fn Proposal.find_turn(self, person: Str, post: Str, edition: Int) -> (Int, Signer) {
  index = @route.position(post) else fail Refusal.not_on_route
  signer = @route.signer_at(index, person)
  if edition != @edition { fail Refusal.stale_edition }
  (index, signer)
}

// Whether each step that's sealed has the latest seal, or else one that stood on the earlier route.
pub spec fn Proposal.adds_only(self, latest: Seal, earlier: Route) -> Bool {
  every step in @route.steps {
    if step.progress is :sealed(_, number) {
      (number == @seal_count and latest.is_for(step)) or step.has_a_seal_of(earlier.steps)
    }
  }
}

const max_editions = 10

// Returns the record to save, whose number is the proposal's `edition`.
pub fn Proposal.send_back(
  edit self,
  chart: Chart,
  person: Str,
  sent: Return,
  now: Moment,
) -> SentBack {
  // It's no seal, so it changes only the status.
  claim if succeeds {
    (old self).status() is :circulating
      and @status() is :returned
      and identical(self, Proposal { ..old self, is_returned: true })
  }

  claim if fails { identical(self, old self) }

  // The record says what its owner asked it to, about the edition that they named.
  claim if succeeds {
    result.owner == person
      and result.for_post.id == sent.post
      and result.comment == sent.comment
      and result.keep_seals == sent.keep_seals
      and result.sent_at == now
      and sent.edition == @edition
  }

  claim if succeeds and @route.is_current(chart) { result.act().is_true_to(chart) }

  // It's open to whoever could reject, so it has a rejection's refusals first, in the same order.
  if @status() is not :circulating { fail Refusal.not_circulating }
  check_reason(sent.comment)
  (index, signer) = @find_turn(person, sent.post, sent.edition)
  if @edition >= max_editions { fail Refusal.too_many_editions }

  @is_returned = true
  SentBack {
    owner: person,
    held: chart.record_of(signer.post),
    capacity: signer.capacity,
    for_post: @route.steps[index].post,
    comment: sent.comment,
    keep_seals: sent.keep_seals,
    sent_at: now,
  }
}

// Makes the next edition. `description` is the latest one's, and `keep_seals` is as it was last
// sent back. Returns the edition and the explanation to record.
pub fn Proposal.amend(
  edit self,
  chart: Chart,
  description: Description,
  keep_seals: Bool,
  amendment: Amendment,
  now: Moment,
) -> (Edition, Revision) {
  proved require @status() is :returned

  claim if fails { identical(self, old self) }
  claim if succeeds { @amends(old self) and @status() is :circulating }

  // The edition has what was asked for, and the rest as it was.
  claim if succeeds {
    @title == (amendment.title else old @title)
      and @deal.amount_yen == (amendment.amount_yen else (old @deal).amount_yen)
      and result.0 == Edition {
        title: @title,
        description: amendment.description else description,
        deal: @deal,
        note: amendment.note,
        made_by: @route.drafter,
        made_at: now,
      }
  }

  claim if succeeds {
    every id in amendment.also_involves { @deal.involves.has(id) }
  }

  // Its route is the one that the new deal calls for today, and has someone for every check.
  claim if succeeds {
    @route.follows(checks.derive(chart, @deal, @route.drafter)) and not @route.is_stalled()
  }

  claim if succeeds and chart.is_sound() { @route.is_current(chart) }

  // No seal is made up, or outlasts a new amount, or new wording that it wasn't to be kept for.
  claim @route.has_only_seals_of((old @route).steps)
  claim if succeeds and any step in @route.steps { step.progress is :sealed(_, _) } {
    @deal.amount_yen == (old @deal).amount_yen
      and (keep_seals or (@title == old @title and result.0.description == description))
  }

  claim if succeeds {
    result.1.reorganization is none and result.1.edition == some(@edition)
  }

  claim if succeeds { result.1.accounts_for_seals(old @route, @route) }

  check_reason(amendment.note)
  made = Edition {
    title: amendment.title else @title,
    description: amendment.description else description,
    deal: amendment.applied_to(@deal),
    note: amendment.note,
    made_by: @route.drafter,
    made_at: now,
  }

  // The departments that it had already may have merged since.
  if not made.deal.involves.all(id => @deal.involves.has(id) or chart.departments.has(id)) {
    fail Refusal.no_such_department
  }

  is_reworded = made.title != @title or made.description != description
  voids_seals = made.deal.amount_yen != @deal.amount_yen or (is_reworded and not keep_seals)
  needed = checks.derive(chart, made.deal, @route.drafter)
  route = if voids_seals { Route(@route.drafter, needed) } else { @route.revised(needed) }
  if route.is_stalled() { fail Refusal.unstaffed }

  @title = made.title
  @deal = made.deal
  @edition += 1
  @is_returned = false
  (made, @reroute(chart, route, :amendment(@edition, voids_seals), now))
}

pub fn Proposal.withdraw(edit self, chart: Chart) {
  claim if succeeds { @knows_holders(chart) }

  if @status() is not :circulating | :returned { fail Refusal.not_circulating }
  @ending = :withdrawn
  @record_holders_if_closed(chart)
}

// Gives an open proposal the route that it would get under this chart. Returns the explanation to
// record, whose number is the new `revision_count`.
pub fn Proposal.revise(edit self, chart: Chart, reorganization: Str, now: Moment) -> Revision {
  require @is_open()

  claim if @status() is :circulating | :returned {
    @route.follows(checks.derive(chart, @deal, @route.drafter))
  }

  // After an early approval, the consultations and the line below the approver are still on it.
  claim if (old self).status() is :under_review {
    @route.decision().post == (old @route).decision().post
      and @route.has_reviews(checks.derive(chart, @deal, @route.drafter))
  }

  // Whatever becomes of its rank, no post leaves the route while the deal still calls for it.
  claim every needed in checks.derive(chart, @deal, @route.drafter) {
    if (old @route).has_post(needed.post.id) { @route.has_post(needed.post.id) }
  }

  // Whether or not it's approved, no reorganization spares it a department that the deal involves.
  claim every id in @deal.involves { @route.has_post(chart.head_of(id).id) }

  // It doesn't wait on a post that the chart lacks.
  claim every step in @route.steps {
    step.progress is :sealed(_, _) or chart.posts.has(step.post.id)
  }

  // Nor on a holder, a proxy or a senior who has lost their post, or its right to answer.
  claim if chart.is_sound() { @route.is_current(chart) }

  // No decision is made or undone, and no seal is made up or moved to another post.
  claim (@status() is :circulating) == ((old self).status() is :circulating)
  claim (@status() is :returned) == ((old self).status() is :returned)
  claim @status() is not :rejected | :withdrawn
  claim @route.has_only_seals_of((old @route).steps)
  claim result.accounts_for_seals(old @route, @route)

  // If that ends its review, it closes under the new chart.
  claim @knows_holders(chart)

  revised = @route.revised(checks.derive(chart, @deal, @route.drafter))
  explanation = @reroute(chart, revised, :reorganization(reorganization), now)
  @record_holders_if_closed(chart)
  explanation
}

// Replaces the route, and returns the explanation.
fn Proposal.reroute(
  edit self,
  chart: Chart,
  take revised: Route,
  cause: Cause,
  now: Moment,
) -> Revision {
  explanation = revision.explain(chart, @route, revised, cause, now)
  @route = revised
  @revision_count += 1
  explanation
}

// Returns the seal and the explanation to record, which are numbered as any others are.
pub fn Proposal.approve_early(
  edit self,
  chart: Chart,
  person: Str,
  emergency: Emergency,
  now: Moment,
) -> (Seal, Revision) {
  // It takes the holder of a post that ranks at least as high as the deciding one.
  claim if succeeds {
    chart.posts[emergency.post].holder == some(person)
      and chart.posts[emergency.post].rank.level >= (old @route).decision().post.rank.level
      and person != (old @route).drafter
      and @route.decision().progress is :sealed(signer, _)
      and signer.person == person
  }

  // That post is in the deal's own line.
  claim if succeeds {
    any head in chart.line(@deal.department) { head.id == emergency.post }
  }

  // The seal is an early approval by that person, in that post.
  claim if succeeds {
    made = result.0
    made.kind is :approval
      and made.is_early
      and made.duty is :decision
      and made.capacity is :holder
      and made.owner == person
      and made.held.id == emergency.post
      and made.comment == emergency.reason
      and made.edition == emergency.edition
      and made.edition == @edition
      and made.sealed_at == now
      and made.act().is_true_to(chart)
  }

  claim if succeeds {
    @route.decision().seal_number() == some(@seal_count) and result.0.is_for(@route.decision())
  }

  claim if succeeds {
    (old self).status() is :circulating and @adds_only(result.0, old @route)
  }

  claim if succeeds { @knows_holders(chart) }

  claim if succeeds and chart.is_sound() { @route.is_current(chart) }

  claim if succeeds {
    @route.has_reviews(checks.derive(chart, @deal, @route.drafter))
  }

  // Nobody who is skipped loses their check.
  claim if succeeds
      and chart.is_sound()
      and (old @route).follows(checks.derive(chart, @deal, @route.drafter)) {
    every was in (old @route).steps { @route.has_post(was.post.id) }
  }

  if @status() is not :circulating { fail Refusal.not_circulating }
  check_reason(emergency.reason)
  if not @may_approve_early(chart, person, emergency.post) { fail Refusal.not_senior_enough }

  post = chart.record_of(emergency.post)
  needed = checks.derive(chart, @deal, @route.drafter)
  prove if chart.is_sound() and @route.follows(needed) {
    every it in needed { it.post.id == post.id or it.owes_review_of(post) }
  } by {
    prove chart.line(@deal.department).has(post)
    prove needed[needed.size - 1].post.id == post.id
      or needed[needed.size - 1].post.rank.level < post.rank.level
  }

  decided = @route.decided_early(needed, person, post, @seal_count + 1)
  if emergency.edition != @edition { fail Refusal.stale_edition }

  @seal_count += 1
  made = Seal {
    kind: :approval,
    is_early: true,
    owner: person,
    held: post,
    capacity: :holder,
    for_post: post,
    duty: :decision,
    comment: emergency.reason,
    sealed_at: now,
    edition: @edition,
  }

  explanation = @reroute(chart, decided, :early_approval, now)
  @record_holders_if_closed(chart)  // It closes at once if nobody was skipped.
  (made, explanation)
}

fn Proposal.may_approve_early(self, chart: Chart, person: Str, post: Str) -> Bool {
  lowest = @route.decision().post.rank
  chart.holds(person, post)
    and chart.line(@deal.department)
      .any(head => head.id == post and head.rank.level >= lowest.level)
}
