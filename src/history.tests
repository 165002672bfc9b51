// Takes one proposal through histories of seals, amendments and reorganizations, some generated and
// some fixed. After each event, a model works out from the chart and the seals what README.md and
// NOTES.md call for. It has its own idea of the line, the tier and who may answer for a post, so
// keep it apart from the code's.
//
// A few checks compare the code with itself instead. Sending back has to be refused as a rejection
// is, and a route has to be staffed as fully as `revise` would staff it. It's staffing.tests that
// checks `revise`'s choice of people.
import ./authority { Consultation, ProxyRule, Tier, Yen }
import ./changes { Change }
import ./chart { Chart, Id, PostRecord, Rank }
import ./checks { Deal, Duty, Signer }
import ./edition { Amendment, Description, Return }
import ./house { million }
import ./proposal { Proposal }
import ./refusal { Refusal }
import ./revision { Outcome }
import ./route { Step }
import ./seal { Emergency, Kind, Seal, Stamp }

// A generated event picks an item of a list by its position, counting round the list.
type Pick = Int where 0 <= it < 11

// One item of an order, which may take several changes.
type Measure =
  | appoint(post: Pick, person: Pick)
  | give_second_post(from_step: Pick, to_step: Pick)
  | swap_holders(step: Pick, other_step: Pick)
  | vacate(post: Pick)
  | regrade(post: Pick, Rank)
  | move_post(post: Pick, department: Pick)
  | set_proxies(step: Pick, first: Pick, second: Pick?)
  | abolish(post: Pick)
  | abolish_stand_in(step: Pick)
  | replace_head(department: Pick, abolishes_post: Bool)
  | move_department(department: Pick, parent: Pick)
  | merge(department: Pick, into: Pick)
  | consult(department: Pick, from: Pick)
  | set_tier(from: Pick, Rank, ProxyRule)

type Measures = List<Measure> where it.size <= 3

// Each part may be what the proposal has already.
data Edit { title: Pick?, description: Pick?, amount: Pick?, department: Pick? }

type Event =
  | seal_in_turn(step: Pick, candidate: Pick)
  | any_seal(person: Pick, step: Pick, Kind)
  | approve_early(post: Pick)
  | send_back(step: Pick, keep_seals: Bool, meanwhile: Measure?, Edit)
  | amend(Edit)
  | reorganize(Measure)
  | reorganize_widely(Measure, Measures)

type Events = List<Event> where it.size <= 24

const departments: List<Id> = ["plate", "pipe", "steel", "credit", "legal", "metals", "head-office"]
const amounts: List<Yen> = [0, 10 * million, 50 * million, 100 * million, 1_000 * million]
const wordings: List<Text> = ["Plate", "Thick plate"]
const now = Moment.epoch()

fn pick<T: Copy>(items: [T], at: Pick) -> T { items[at % items.size] }

fn pick_post(chart: Chart, at: Pick) -> Id { pick(chart.posts.keys(), at) }

// The changes that carry out a measure. They may not suit the chart.
fn changes_for(chart: Chart, steps: [Step], measure: Measure) -> List<Change> {
  match measure {
    :appoint(post, person) => [house.appoint(pick_post(chart, post), pick(house.staff, person).0)]
    :give_second_post(from, to) => {
      person = chart.posts.get(pick(steps, from).post.id)?.holder else return []
      [house.appoint(pick(steps, to).post.id, person)]
    }
    :swap_holders(step, other) =>
      swap_holders(chart, pick(steps, step).post.id, pick(steps, other).post.id)
    :vacate(post) => [house.vacate(pick_post(chart, post))]
    :regrade(post, rank) => {
      id = pick_post(chart, post)
      [house.post(id, chart.posts[id].department, rank, chart.posts[id].proxies)]
    }
    :move_post(post, department) => {
      id = pick_post(chart, post)
      [house.post(id, pick(departments, department), chart.posts[id].rank, chart.posts[id].proxies)]
    }
    :set_proxies(step, first, second) => {
      id = pick(steps, step).post.id
      post = chart.posts.get(id) else return []
      var proxies: List<Id> = [pick_post(chart, first)]
      if second is some(at) { proxies.push(pick_post(chart, at)) }
      [house.post(id, post.department, post.rank, proxies)]
    }
    :abolish(post) => [house.abolish(pick_post(chart, post))]
    :abolish_stand_in(step) => pick(steps, step).proxies.map(proxy => house.abolish(proxy.post))
    :replace_head(department, abolishes_post) =>
      replace_head(chart, pick(departments, department), abolishes_post)
    :move_department(department, parent) => {
      id = pick(departments, department)
      moved = chart.departments.get(id) else return []
      [house.department(id, pick(departments, parent), moved.head)]
    }
    :merge(from, into) => [house.merge(pick(departments, from), pick(departments, into))]
    :consult(id, from) => {
      rule = Consultation { department: pick(departments, id), from_yen: pick(amounts, from) }
      [house.sales_rules([rule], chart.deal_types["sale"].tiers)]
    }
    :set_tier(from, decided_by, proxies) => [
      set_tier(chart, Tier { from_yen: pick(amounts, from), decided_by, proxies }),
    ]
  }
}

// The other tiers give way, so that the ranks still rise.
fn set_tier(chart: Chart, set: Tier) -> Change {
  rules = chart.deal_types["sale"]
  level = set.decided_by.level
  lower = rules.tiers.filter(it => it.from_yen < set.from_yen).map(it => {
    if it.decided_by.level > level { Tier { ..it, decided_by: set.decided_by } } else { it }
  })

  higher = rules.tiers.filter(it => it.from_yen > set.from_yen and it.decided_by.level >= level)
  house.sales_rules(rules.consultations, lower + [set] + higher)
}

// There's nothing to change unless both posts have a holder.
fn swap_holders(chart: Chart, first: Id, second: Id) -> List<Change> {
  first_holder = chart.posts.get(first)?.holder else return []
  second_holder = chart.posts.get(second)?.holder else return []
  [house.appoint(first, second_holder), house.appoint(second, first_holder)]
}

// Moves a department's head to a new post. The chart isn't valid until the last of these changes.
fn replace_head(chart: Chart, id: Id, abolishes_post: Bool) -> List<Change> {
  department = chart.departments.get(id) else return []
  former = chart.posts[department.head]
  head: Id = "head-{chart.posts.size + chart.abolished_posts.size}"
  var made: List<Change> = [house.department(id, department.parent, head)]
  if abolishes_post { made.push(house.abolish(department.head)) }
  made.push(house.post(head, id, former.rank, former.proxies))
  if former.holder is some(person) { made.push(house.appoint(head, person)) }
  made
}

const note = Amendment { note: "Mended" }

fn Edit.amendment(self) -> Amendment {
  Amendment {
    ..note,
    title: @title.map(at => pick(wordings, at)),
    description: @description.map(at => pick(wordings, at)),
    amount_yen: @amount.map(at => pick(amounts, at)),
    also_involves: if @department is some(at) { [pick(departments, at)] } else { [] },
  }
}

// What the proposal said in one edition, and whether it was sent back with `keep_seals`.
data Terms { title: Text, description: Description, amount: Yen, keep_seals: Bool = false }

data History { chart: Chart, proposal: Proposal, editions: List<Terms>, seals: List<Seal> = [] }

fn History.new(amount: Yen, involved: Id) -> History {
  chart = house.after([])
  deal = Deal { ..house.sale(amount), involves: [involved] }
  history = History {
    chart,
    proposal: proposal.submit(chart, "sato", "Plate", deal, now),
    editions: [Terms { title: "Plate", description: "Plate", amount }],
  }

  history.check_rules()
  history
}

fn History.happen(edit self, event: Event) {
  steps = copy @proposal.route.steps
  match event {
    :seal_in_turn(step, candidate) => _ = @seal_in_turn(step, candidate)
    :any_seal(person, step, kind) =>
      _ = @stamp(pick(house.staff, person).0, pick(steps, step).post.id, kind)
    :approve_early(post) => @approve_early(pick_post(@chart, post))
    :send_back(step, keep_seals, meanwhile, asked) => {
      @send_back(keep_seals, step)
      if meanwhile is some(measure) { @take_measures([measure]) }
      @amend(asked.amendment())
    }
    :amend(asked) => @amend(asked.amendment())
    :reorganize(measure) => @take_measures([measure])
    :reorganize_widely(first, rest) => @take_measures([first] + rest)
  }
}

// Positions among a step's candidates. Where there's no proxy, both are the same person.
const assigned = 0
const first_proxy = 1

// Tries each step, going round the route from `from_step`. Returns false if none would take a seal.
fn History.seal_in_turn(edit self, from_step: Pick = 0, candidate: Pick = assigned) -> Bool {
  route = copy @proposal.route
  kind: Kind = if @proposal.status() is :under_review { :concurrence } else { :approval }
  for offset in 0..route.steps.size {
    step = route.steps[(from_step + offset) % route.steps.size]
    candidates = route.candidates(step)
    if not candidates.is_empty()
        and @stamp(pick(candidates, candidate).person, step.post.id, kind) {
      return true
    }
  }

  false
}

fn History.stamp(edit self, person: Str, post: Id, kind: Kind) -> Bool {
  (before, stood) = (copy @proposal, @standing())
  made = @proposal.seal(
    @chart,
    person,
    Stamp { post, kind, comment: "Seen", edition: @editions.size },
    now,
  ) catch _ {
    expect @proposal == before
    return false
  }

  // No seal lapses for it, and on a route that wasn't stalled no other check changes hands.
  expect @standing() == stood + [@seals.size + 1]
  expect @proposal.revision_count == before.revision_count
  expect @proposal.route.posts() == before.route.posts()
  if not before.route.is_stalled() {
    expect @proposal.route.steps.all(it => it.post.id == post or before.route.steps.has(it))
  }

  expect before.waiting_on().has(person)
  if before.status() is :circulating {
    for step in before.route.steps {
      is_junior_check =
        step.duty is not :decision and step.post.rank.level < made.for_post.rank.level
      goes_first = is_junior_check or made.duty is :decision
      if goes_first and step.post.id != post { expect step.progress is :sealed(_, _) }
    }
  }

  // One that was stalled is staffed as a reorganization would staff it, unless that costs a seal.
  if before.route.is_stalled() and @proposal.is_open() {
    var revised = copy @proposal
    if revised.revise(@chart, "r", now).findings.all(it => it.outcome is :stands) {
      expect @proposal.route == revised.route
    }
  }

  @record(person, made)
  true
}

fn History.approve_early(edit self, post: Id) {
  person = copy (@chart.posts.get(post)?.holder else return)
  before = copy @proposal
  (made, _) = @proposal.approve_early(
    @chart,
    person,
    Emergency { post, reason: "Urgent", edition: @editions.size },
    now,
  ) catch _ {
    expect @proposal == before
    return
  }

  // Nobody's check disappears.
  expect before.route.steps.all(step => @proposal.route.steps.any(it => it.post.id == step.post.id))
  @record(person, made)
}

// The first who could reject it sends it back, and those who couldn't are refused alike.
fn History.send_back(edit self, keep_seals: Bool, from_step: Pick = 0) {
  before = copy @proposal
  (steps, edition) = (before.route.steps, @editions.size)
  for offset in 0..steps.size {
    step = steps[(from_step + offset) % steps.size]
    person = before.route.candidates(step).last()?.person else "mori"
    var rejected = copy before, objection: Refusal? = none
    rejection = Stamp { post: step.post.id, kind: :rejection, comment: "Why?", edition }
    _ = rejected.seal(@chart, person, rejection, now) catch why { objection = why }

    sent = Return { post: step.post.id, comment: "Why?", keep_seals, edition }
    made = @proposal.send_back(@chart, person, sent, now) catch why {
      expect @proposal == before
      expect some(why) == objection
        or (objection is none and edition == 10 and why is :too_many_editions)
      continue
    }

    expect objection is none and edition < 10
    expect @is_as_charted(made.held) and @is_as_charted(made.for_post)
    expect @may_answer(
      Signer { person, post: made.held.id, capacity: made.capacity },
      step.post.id,
      step.duty,
    )
    expect @proposal.status() == :returned and @proposal.route == before.route
    @editions[edition - 1].keep_seals = keep_seals
    @check_rules()
    return
  }
}

fn History.amend(edit self, amendment: Amendment) {
  if @proposal.status() is not :returned { return }

  (before, stood) = (copy @proposal, @standing())
  was = copy @editions[@editions.size - 1]
  added = amendment.also_involves.filter(id => not before.deal.involves.has(id))
  (_, explanation) = @proposal.amend(
    @chart, was.description, was.keep_seals, amendment, now,
  ) catch e {
    expect @proposal == before
    has_merged = added.any(id => @chart.merged_into.has(id))
    expect e is Refusal(why) and why == if has_merged { :no_such_department } else { :unstaffed }
    return
  }

  terms = Terms {
    title: amendment.title else was.title,
    description: amendment.description else was.description,
    amount: amendment.amount_yen else was.amount,
  }

  @editions.push(terms)
  expect @proposal.title == terms.title and @proposal.edition == @editions.size
  expect @proposal.deal
    == Deal { ..house.sale(terms.amount), involves: before.deal.involves + added }
  expect @proposal.status() == :circulating and not @proposal.is_stalled(@chart)

  findings = explanation.findings
  expect findings.map(it => it.seal).sorted() == stood
  expect findings.filter(it => it.outcome is :stands).map(it => it.seal).sorted() == @standing()
  expect findings.all(it => it.outcome == @fate_of(@seals[it.seal - 1]))
  @check_rules()
}

// Whether the amount has stayed as it was since this seal was given, and the wording too, except
// when whoever sent it back allowed otherwise.
fn History.is_unamended(self, seal: Seal) -> Bool {
  for next in seal.edition..@editions.size {
    (was, became) = (@editions[next - 1], @editions[next])
    if became.amount != was.amount { return false }
    if (became.title, became.description) != (was.title, was.description) and not was.keep_seals {
      return false
    }
  }

  true
}

fn History.record(edit self, person: Str, made: Seal) {
  expect made.owner == person and made.sealed_at == now and made.edition == @editions.size
  expect @is_as_charted(made.held) and @is_as_charted(made.for_post)
  signer = Signer { person, post: made.held.id, capacity: made.capacity }
  expect @may_answer(signer, made.for_post.id, made.duty)
  if made.duty is :decision { expect made.for_post.rank.level >= @tier().decided_by.level }
  @seals.push(made)
  @check_rules()
}

fn History.is_as_charted(self, record: PostRecord) -> Bool {
  post = @chart.posts.get(record.id) else return false
  (record.title, record.rank, record.department) == (post.title, post.rank, post.department)
}

fn History.may_answer(self, signer: Signer, post: Id, duty: Duty) -> Bool {
  if @chart.posts.get(signer.post)?.holder != signer.person { return false }
  match signer.capacity {
    :holder => signer.post == post
    :senior => @heads_from(@chart.posts[post].department)[1..].has(signer.post)
    :proxy => {
      rule = @tier().proxies
      @chart.posts[post].proxies.has(signer.post)
        and @chart.posts[post].holder != "sato"
        and (rule is :allowed or (rule is :except_decision and duty is not :decision))
    }
  }
}

fn History.tier(self) -> Tier {
  reached = @chart.deal_types["sale"].tiers.filter(it => it.from_yen <= @proposal.deal.amount_yen)
  reached[reached.size - 1]
}

fn History.standing(self) -> List<Int> {
  @proposal.route.steps
    .filter_map(step => if step.progress is :sealed(_, n) { n } else { none })
    .sorted()
}

// Orders those of these measures that the chart can take, all at once.
fn History.take_measures(edit self, measures: [Measure]) {
  var order = List<Change>(), next = copy @chart
  for measure in measures {
    longer = order + changes_for(next, @proposal.route.steps, measure)
    next = changes.applied(@chart, longer) catch _ { continue }
    order = longer
  }

  @adopt(next)
}

// Orders those of these changes that the chart can take, all at once.
fn History.reorganize(edit self, wanted: [Change]) {
  var next = copy @chart
  for change in wanted {
    next = changes.applied(next, [change]) catch _ { continue }
  }

  @adopt(next)
}

fn History.adopt(edit self, take chart: Chart) {
  @chart = chart
  if @proposal.is_open() { @revise() }
  @check_rules()
}

fn History.revise(edit self) {
  before = copy @proposal
  stood = @standing()
  findings = @proposal.revise(@chart, "r", now).findings
  expect findings.map(it => it.seal).sorted() == stood
  expect findings.filter(it => it.outcome is :stands).map(it => it.seal).sorted() == @standing()
  expect findings.all(it => it.outcome == @fate_of(@seals[it.seal - 1]))
  expect (@proposal.status() is :circulating) == (before.status() is :circulating)
  expect (@proposal.status() is :returned) == (before.status() is :returned)
  @check_posts(before.route.steps)
}

// What should have become of a seal that stood until the route was last revised.
fn History.fate_of(self, seal: Seal) -> Outcome {
  if not @is_unamended(seal) { return :amended }
  if seal.is_early { return :stands }
  post = @chart.posts.get(seal.for_post.id) else return :post_abolished
  steps = @proposal.route.steps
  at = steps.find_where(step => step.post.id == seal.for_post.id) else return :not_required
  if (post.rank, post.department) != (seal.for_post.rank, seal.for_post.department) {
    return :post_changed
  }

  if at == steps.size - 1 { return :now_decides }
  is_needed = steps.any(step => {
    (step.duty is :decision or step.post.rank.level > post.rank.level)
      and step.progress is :waiting(it) | :sealed(it, _)
      and it.person == seal.owner
  })

  // They may also hold the post of a check that's no higher, which no proxy is left to take.
  has_moved = steps.any(step => {
    @proposal.route.candidates(step)
      == [Signer { person: seal.owner, post: step.post.id, capacity: :holder }]
  })

  if is_needed or has_moved { :owner_needed_later } else { :stands }
}

// The head of this department, or of the one that took it over, and each head above.
fn History.heads_from(self, department: Id) -> List<Id> {
  var heads = List<Id>(), at: Id? = @chart.merged_into.get(department) else department
  while at is some(id) {
    heads.push(@chart.departments[id].head)
    at = @chart.departments[id].parent
  }

  heads
}

// The proposal's line as the README describes it, which ends with the deciding post.
fn History.line(self) -> List<Id> {
  heads = @heads_from(@proposal.deal.department)
  is_own_draft = heads.size > 1 and @chart.posts[heads[0]].holder == "sato"
  var line = List<Id>()
  for head in heads[(if is_own_draft { 1 } else { 0 })..] {
    line.push(head)
    if @chart.posts[head].rank.level >= @tier().decided_by.level { break }
  }

  line
}

fn History.consulted(self) -> List<Id> {
  deal = @proposal.deal
  required = @chart.deal_types["sale"].consultations.filter(it => it.from_yen <= deal.amount_yen)
  (required.map(it => it.department) + deal.involves).map(id => @heads_from(id)[0])
}

// Checks that the route has just the posts that today's chart calls for, once each. After an early
// approval, a post that's no longer junior to the approver stays if it was among the earlier steps.
fn History.check_posts(self, earlier: [Step]) {
  var line = @line()
  if @seals.first_where(it => it.is_early) is some(early) {
    line.retain(id => {
      @chart.posts[id].rank.level < early.held.rank.level or earlier.any(it => it.post.id == id)
    })

    line.push(early.held.id)
  }

  posts = @proposal.route.steps.map(it => it.post.id)
  expect posts.sorted() == Set.of(line + @consulted()).keys().sorted()
  expect posts.last() == line.last()
}

// Whether the route's posts have different holders, none of whom drafted it or approved it early.
fn History.has_a_holder_for_each_check(self) -> Bool {
  approver = @seals.first_where(it => it.is_early)?.owner
  people = @proposal.route.steps.map(step => {
    holder = if step.duty is :decision and approver is not none {
      approver
    } else {
      @chart.posts.get(step.post.id)?.holder
    }

    holder else "sato"
  })

  Set.of(people).size == people.size and not people.has("sato")
}

fn gaps(steps: [Step]) -> Int { steps.count(step => step.progress is :unstaffed) }

// Whether someone who could answer for this step didn't draft the proposal, and has no check.
fn History.has_someone_free_for(self, step: Step) -> Bool {
  busy = @proposal.route.steps.filter_map(it => {
    if it.progress is :waiting(signer) | :sealed(signer, _) { signer.person } else { none }
  })

  posts = [step.post.id] + step.proxies.map(it => it.post) + @heads_from(step.post.department)[1..]
  posts.any(id => @chart.posts[id].holder is some(it) and it != "sato" and not busy.has(it))
}

fn History.check_rules(self) {
  route = @proposal.route
  owners = @standing().map(number => @seals[number - 1].owner)
  expect Set.of(owners).size == owners.size and not owners.has("sato")

  for step in route.steps {
    if step.progress is :sealed(signer, number) {
      seal = @seals[number - 1]
      expect signer == Signer { person: seal.owner, post: seal.held.id, capacity: seal.capacity }
      expect seal.for_post.id == step.post.id and @is_unamended(seal)
      expect (seal.duty is :decision) == (step.duty is :decision)
    } else if @proposal.is_open() {
      expect @is_as_charted(step.post)
      if step.progress is :unstaffed { expect not @has_someone_free_for(step) }
      expect route.candidates(step).all(it => @may_answer(it, step.post.id, step.duty))
    }
  }

  status = @proposal.status()
  if status is :approved { expect owners.size == route.steps.size }
  if status is :under_review { expect @seals.any(it => it.is_early) }

  if status is :returned { expect @proposal.waiting_on() == ["sato"] }
  if status is :returned and @chart.posts.all((_, post) => post.holder != "sato") {
    expect @proposal.is_stalled(@chart)
  } else if @has_a_holder_for_each_check() {
    expect not @proposal.is_stalled(@chart)
  }

  // A reorganization that changes nothing costs no seal unless that staffs a check, and staffs no
  // check unless that costs a seal.
  if @proposal.is_open() {
    @check_posts(route.steps)
    var untouched = copy @proposal
    findings = untouched.revise(@chart, "r", now).findings
    expect (gaps(untouched.route.steps) >= gaps(route.steps))
      == findings.all(it => it.outcome is :stands)
  }
}

// Whoever seals first, a route that isn't stalled can be finished.
fn History.finish(edit self, from_step: Pick = 0, candidate: Pick = assigned) {
  if not @proposal.is_open() or @proposal.is_stalled(@chart) { return }

  @amend(note)
  while @seal_in_turn(from_step, candidate) {}
  expect @proposal.status() == :approved
}

test "no history breaks a rule" (first: Pick, candidate: Pick, events: Events) {
  for amount in amounts {
    for involved in departments {
      var history = History(amount, involved)
      for event in events { history.happen(event) }
      history.finish(first, candidate)
    }
  }
}

const plate_line: List<Id> = ["plate-chief", "steel-manager", "metals-director", "president"]

// Generated histories seldom have an early approval and then just the change that matters to it.
test "no merger or move after an early approval loses a review" {
  var approved = History(each(amounts), each(departments))
  approved.approve_early(each(plate_line))

  // The departments' positions only vary who seals first.
  for from_step, moved in departments {
    head = approved.chart.departments[moved].head
    for candidate, target in departments {
      for change in [house.merge(moved, target), house.department(moved, target, head)] {
        var history = copy approved
        history.reorganize([change])
        history.finish(from_step, candidate)
      }
    }
  }
}

test "no regrading after an early approval loses a review" {
  var approved = History(each(amounts), "pipe")
  approved.approve_early(each(plate_line))
  for department in departments {
    head = approved.chart.departments[department].head
    for rank in Rank.all {
      var history = copy approved
      history.reorganize([
        house.department(department, "head-office", head),
        house.post(head, department, rank, approved.chart.posts[head].proxies),
      ])

      history.finish()
    }
  }
}

// This history, once the holders of two posts have changed places.
fn History.after_swap(self, post: Id, other: Id) -> History {
  var history = copy self
  history.reorganize(swap_holders(@chart, post, other))
  history
}

test "no swap of holders stalls a proposal, however far it has gone" {
  var begun = History(each(amounts), each(departments))
  for _ in 0..each(0..4) { _ = begun.seal_in_turn(from_step: each(0, 3)) }
  if each(true, false) { begun.approve_early("president") }

  posts = begun.proposal.route.posts()
  for at, post in posts {
    for other in posts[..at] {
      var history = begun.after_swap(post, other)
      history.finish()
    }
  }
}

// Generated histories seldom have a stall, and then a proxy's seal.
test "no second post and vacancy leave a proposal stalled for want of someone who is free" {
  var begun = History(100 * million, "legal")
  if each(true, false) { begun.approve_early("president") }
  ((_, second_post), from_step) = (each(house.staff), each(0..3))
  for (person, _) in house.staff {
    for (_, vacant) in house.staff {
      var history = copy begun
      history.reorganize([house.appoint(second_post, person), house.vacate(vacant)])
      while history.seal_in_turn(from_step, first_proxy) {}
    }
  }
}

test "a consultation is still owed when a merger and a new tier put its post in the line" {
  var history = History(50 * million, "plate")
  history.reorganize([house.merge("credit", "head-office")])
  history.approve_early("metals-director")
  stricter = Tier { from_yen: 0, decided_by: :managing_director, proxies: :except_decision }
  history.reorganize([set_tier(history.chart, stricter)])
  expect history.proposal.waiting_on().has("mori")
}

fn History.most_junior_post(self) -> Id { @proposal.route.steps[0].post.id }

test "a seal that's given up for a swap leaves nothing for the next reorganization to lapse" {
  var approved = History(each(amounts), each(departments))
  for _ in 0..2 { _ = approved.seal_in_turn() }
  approved.approve_early("president")

  eased = Tier { from_yen: 10 * million, decided_by: :staff, proxies: :allowed }
  for post in approved.proposal.route.posts() {
    var swapped = approved.after_swap(approved.most_junior_post(), post)
    swapped.reorganize([set_tier(swapped.chart, eased)])
    for other in swapped.proposal.route.posts() {
      var history = swapped.after_swap(swapped.most_junior_post(), other)
      history.finish()
    }
  }
}

// Generated histories seldom have seals that last through more than one amendment.
test "no three amendments break a rule" {
  var history = History(100 * million, "plate")
  amendments = [
    note,
    Amendment { ..note, title: "Plate" },
    Amendment { ..note, title: "Thick plate" },
    Amendment { ..note, description: "Thick plate" },
    Amendment { ..note, amount_yen: 50 * million },
    Amendment { ..note, amount_yen: 100 * million, also_involves: ["legal"] },
  ]

  for _ in 0..3 {
    _ = history.seal_in_turn()
    history.send_back(keep_seals: each(true, false))
    history.amend(each(amendments))
  }

  history.finish()
}
