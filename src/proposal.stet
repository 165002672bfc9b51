// A proposal, from its submission to its end.
import unicode
import server/store
import ./chart { Chart, PostRecord }
import ./checks { Deal }
import ./refusal { Refusal }
import ./revision { Revision }
import ./route { Route }
import ./seal { Seal, Stamp }

pub type Title = Text where not it.is_blank() and it.size <= 300, "must be 1 to 300 bytes of text"

pub type Status = circulating | approved | rejected | withdrawn

// The ways to end without approval.
type Ending = rejected | withdrawn

// What was proposed can't be edited, since each seal is for exactly that.
pub type Proposal {
  pub readonly title: Title,
  pub readonly deal: Deal,
  pub readonly drafted_as: PostRecord,
  pub readonly submitted_at: Moment,
  pub readonly route: Route,
  pub readonly seal_count: Int = 0,
  pub readonly revision_count: Int = 0,
  ending: Ending? = none,
}

pub Proposal is store.Row
pub Proposal is Equal

pub fn submit(chart: Chart, drafter: Str, title: Title, deal: Deal, now: Moment) -> Proposal {
  if not chart.deal_types.has(deal.deal_type) { fail Refusal.no_such_deal_type }
  if not chart.departments.has(deal.department)
      or not deal.involves.all(id => chart.departments.has(id)) {
    fail Refusal.no_such_department
  }

  post = chart.highest_post(drafter, deal.department) else fail Refusal.not_in_department
  route = Route(drafter, checks.derive(chart, deal, drafter))
  if route.is_stalled() { fail Refusal.unstaffed }
  Proposal { title, deal, drafted_as: chart.record_of(post), submitted_at: now, route }
}

// Approval isn't stored, so it can't disagree with the seals.
pub fn Proposal.status(self) -> Status {
  match @ending {
    some(:rejected) => :rejected
    some(:withdrawn) => :withdrawn
    none => if @route.is_decided() { :approved } else { :circulating }
  }
}

pub fn Proposal.is_open(self) -> Bool { @status() is :circulating }

pub fn Proposal.is_stalled(self) -> Bool { @is_open() and @route.is_stalled() }

// Everyone who could seal it right now.
pub fn Proposal.waiting_on(self) -> List<Text> {
  var people = List<Text>()
  for index, step in @route.steps {
    if @is_open() and @route.is_due(index) {
      for signer in @route.candidates(step) { people.push_unique(signer.person) }
    }
  }

  people
}

// Returns the seal to record, whose number is the new `seal_count`.
pub fn Proposal.seal(edit self, chart: Chart, person: Str, stamp: Stamp, now: Moment) -> Seal {
  if @status() is not :circulating { fail Refusal.not_circulating }
  if stamp.kind.needs_comment and unicode.trim(stamp.comment).is_empty() {
    fail Refusal.needs_comment
  }

  index = @route.position(stamp.post) else fail Refusal.not_on_route
  signer = @route.seal(index, person, @seal_count + 1)
  @seal_count += 1
  if stamp.kind is :rejection { @ending = :rejected }

  Seal {
    kind: stamp.kind,
    owner: person,
    held: chart.record_of(signer.post),
    capacity: signer.capacity,
    for_post: @route.steps[index].post,
    duty: @route.steps[index].duty,
    comment: stamp.comment,
    sealed_at: now,
  }
}

pub fn Proposal.withdraw(edit self) {
  if @status() is not :circulating { fail Refusal.not_circulating }
  @ending = :withdrawn
}

// Gives an open proposal the route that it would get under this chart. Returns the explanation to
// record, whose number is the new `revision_count`.
pub fn Proposal.revise(edit self, chart: Chart, reorganization: Str, now: Moment) -> Revision {
  require @is_open()

  revised = @route.revised(checks.derive(chart, @deal, @route.drafter))
  explanation = revision.explain(chart, @route, revised, reorganization, now)
  @route = revised
  @revision_count += 1
  explanation
}
