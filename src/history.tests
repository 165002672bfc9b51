// Takes one proposal through generated histories of seals and reorganizations. After each event it
// checks the rules in NOTES.md from the chart and the seals, with none of the code's own helpers.
import ./authority { Consultation, Yen }
import ./changes { Change }
import ./chart { Chart, Id, Rank }
import ./checks { Deal }
import ./house { million }
import ./proposal { Proposal }
import ./seal { Emergency, Kind, Seal, Stamp }

// Each of these picks an item of a list, counting round it.
type Pick = Int where 0 <= it < 11

type Event =
  | seal_in_turn(step: Pick, candidate: Pick)
  | any_seal(person: Pick, step: Pick, Kind)
  | approve_early(post: Pick)
  | appoint(post: Pick, person: Pick)
  | give_second_post(from_step: Pick, to_step: Pick)
  | vacate(post: Pick)
  | regrade(post: Pick, Rank)
  | merge(department: Pick, into: Pick)
  | consult(department: Pick)

type Events = List<Event> where it.size <= 24

const departments: List<Id> = ["plate", "pipe", "steel", "credit", "legal", "metals"]
const amounts: List<Yen> = [0, 10 * million, 50 * million, 100 * million, 1_000 * million]
const now = Moment.epoch()

fn pick<T: Copy>(items: [T], at: Pick) -> T { items[at % items.size] }

data History { chart: Chart, proposal: Proposal, seals: List<Seal> = [] }

fn History.happen(edit self, event: Event) {
  steps = copy @proposal.route.steps
  match event {
    :seal_in_turn(step, candidate) => _ = @seal_in_turn(step, candidate)
    :any_seal(person, step, kind) =>
      _ = @stamp(pick(house.staff, person).0, pick(steps, step).post.id, kind)
    :approve_early(post) => @approve_early(pick(house.staff, post).1)
    :appoint(post, person) =>
      @reorganize(house.appoint(pick(house.staff, post).1, pick(house.staff, person).0))
    :give_second_post(from, to) => if @chart.posts.get(pick(steps, from).post.id)?.holder
        is some(person) {
      @reorganize(house.appoint(pick(steps, to).post.id, person))
    }
    :vacate(post) => @reorganize(house.vacate(pick(house.staff, post).1))
    :regrade(post, rank) => {
      id = pick(house.staff, post).1
      if @chart.posts.get(id) is some(it) {
        @reorganize(house.post(id, it.department, rank, it.proxies))
      }
    }
    :merge(from, into) => @reorganize(house.merge(pick(departments, from), pick(departments, into)))
    :consult(id) =>
      @reorganize(house.sales_rules([Consultation { department: pick(departments, id) }]))
  }
}

// Returns false if no step would take a seal.
fn History.seal_in_turn(edit self, first: Pick, candidate: Pick) -> Bool {
  route = copy @proposal.route
  kind: Kind = if @proposal.status() is :under_review { :concurrence } else { :approval }
  for offset in 0..route.steps.size {
    step = route.steps[(first + offset) % route.steps.size]
    candidates = route.candidates(step)
    if not candidates.is_empty()
        and @stamp(pick(candidates, candidate).person, step.post.id, kind) {
      return true
    }
  }

  false
}

fn History.stamp(edit self, person: Str, post: Id, kind: Kind) -> Bool {
  before = copy @proposal
  made = @proposal.seal(@chart, person, Stamp { post, kind, comment: "Seen" }, now) catch _ {
    expect @proposal == before
    return false
  }

  expect before.waiting_on().has(person)
  if before.status() is :circulating {
    for step in before.route.steps {
      is_junior_check =
        step.duty is not :decision and step.post.rank.level < made.for_post.rank.level
      goes_first = is_junior_check or made.duty is :decision
      if goes_first and step.post.id != post { expect step.progress is :sealed(_, _) }
    }
  }

  @record(person, made)
  true
}

fn History.approve_early(edit self, post: Id) {
  person = copy (@chart.posts.get(post)?.holder else return)
  before = copy @proposal
  (made, _) = @proposal.approve_early(
    @chart,
    person,
    Emergency { post, reason: "Urgent" },
    now,
  ) catch _ {
    expect @proposal == before
    return
  }

  // Nobody's check disappears.
  expect before.route.steps.all(step => @proposal.route.steps.any(it => it.post.id == step.post.id))
  @record(person, made)
}

fn History.record(edit self, person: Str, made: Seal) {
  held = @chart.posts[made.held.id]
  expect made.owner == person and held.holder == person
  expect made.held.rank == held.rank and made.held.department == held.department
  if made.capacity is :proxy {
    expect @chart.posts[made.for_post.id].proxies.has(made.held.id)
    expect @proposal.deal.amount_yen < (if made.duty is :decision { 10 } else { 1_000 }) * million
  } else {
    expect made.held.rank.level >= made.for_post.rank.level
  }

  if made.duty is :decision {
    expect made.for_post.rank.level >= level_to_decide(@proposal.deal.amount_yen)
  }

  @seals.push(made)
}

fn level_to_decide(amount: Yen) -> Int {
  if amount >= 1_000 * million {
    8
  } else if amount >= 100 * million {
    6
  } else if amount >= 10 * million {
    5
  } else {
    3
  }
}

fn History.standing(self) -> List<Int> {
  @proposal.route.steps
    .filter_map(step => if step.progress is :sealed(_, n) { n } else { none })
    .sorted()
}

fn History.reorganize(edit self, change: Change) {
  @chart = changes.applied(@chart, [change]) catch _ { return }
  if not @proposal.is_open() { return }

  (stood, was_circulating) = (@standing(), @proposal.status() is :circulating)
  findings = @proposal.revise(@chart, "r", now).findings
  expect findings.map(it => it.seal).sorted() == stood
  expect findings.filter(it => it.outcome is :stands).map(it => it.seal).sorted() == @standing()
  expect (@proposal.status() is :circulating) == was_circulating
}

// The posts that the README says a circulating proposal needs.
fn History.needed_posts(self) -> Set<Text> {
  deal = @proposal.deal
  own = @chart.merged_into.get(deal.department) else deal.department
  var posts = Set<Text>(), at: Id? = own
  while at is some(id) {
    department = @chart.departments[id]
    head = @chart.posts[department.head]
    is_own_draft = id == own and head.holder == "sato" and department.parent is not none
    if not is_own_draft { posts.add(department.head) }
    if not is_own_draft and head.rank.level >= level_to_decide(deal.amount_yen) { break }
    at = department.parent
  }

  required = @chart.deal_types["sale"].consultations.filter(it => it.from_yen <= deal.amount_yen)
  for id in required.map(it => it.department) + deal.involves {
    posts.add(@chart.departments[@chart.merged_into.get(id) else id].head)
  }

  posts
}

fn History.check_rules(self) {
  route = @proposal.route
  owners = @standing().map(number => @seals[number - 1].owner)
  expect Set.of(owners).size == owners.size and not owners.has("sato")

  for step in route.steps {
    if step.progress is :sealed(_, number) {
      expect @seals[number - 1].for_post.id == step.post.id
      expect (@seals[number - 1].duty is :decision) == (step.duty is :decision)
    } else if @proposal.is_open() {
      expect @chart.posts.has(step.post.id)
      expect route.candidates(step).all(it => @chart.posts[it.post].holder == it.person)
    }
  }

  status = @proposal.status()
  if status is :approved { expect owners.size == route.steps.size }
  if status is :under_review { expect @seals.any(it => it.is_early) }
  if status is :circulating {
    expect Set.of(route.steps.map(it => Text(it.post.id))) == @needed_posts()
  }

  // A reorganization that changes nothing costs no seal.
  if @proposal.is_open() {
    var untouched = copy @proposal
    expect untouched.revise(@chart, "r", now).findings.all(it => it.outcome is :stands)
  }
}

test "no history breaks a rule" (amount: Pick, involved: Pick, events: Events) {
  chart = house.after([])
  deal = Deal { ..house.sale(pick(amounts, amount)), involves: [pick(departments, involved)] }
  var history = History { chart, proposal: proposal.submit(chart, "sato", "Plate", deal, now) }
  for event in events {
    history.happen(event)
    history.check_rules()
  }

  // Whoever seals first, a route that isn't stalled can be finished.
  if history.proposal.is_open() and not history.proposal.is_stalled() {
    while history.seal_in_turn(amount, involved) { history.check_rules() }
    expect history.proposal.status() == :approved
  }
}
