// Compares who is put on a route with a search of every way to staff it. The checks are drawn from
// a few people, so that they often compete for the same one.
import random
import ./chart { PostRecord, Rank }
import ./checks { Capacity, Check, Signer }
import ./route { Route, Step }

type Someone = Int where 0 <= it < 7
type People = List<Someone> where it.size <= 2

// Who could answer for one check.
data Cast { holder: Someone?, proxies: People, seniors: People }

type Casts = List<Cast> where 1 <= it.size <= 5

const drafter = "0"

fn signers(people: [Someone], capacity: Capacity) -> List<Signer> {
  people.map(person => Signer { person: "{person}", post: "post-of-{person}", capacity })
}

// All but the decision go side by side.
fn checks_for(casts: [Cast]) -> List<Check> {
  List.filled_by(casts.size, at => Check {
    post: PostRecord {
      id: "post-{at}",
      title: "Manager",
      rank: :general_manager,
      department: "department-{at}",
      department_name: "A department",
    },
    duty: if at == casts.size - 1 { :decision } else { :consultation },
    is_consulted: true,
    holder: casts[at].holder.map(person => "{person}"),
    proxies: signers(casts[at].proxies, :proxy),
    seniors: signers(casts[at].seniors, :senior),
  })
}

fn stand_ins(check: Check, needed: [Check]) -> List<Text> {
  proxies = check.proxies.filter(proxy => needed.all(it => it.holder != proxy.person))
  (proxies + check.seniors).map(it => it.person)
}

// The person for each check, if it has one.
type Way = List<Text?>

fn gaps(way: Way) -> Int { way.count(person => person is none) }

// The checks to staff, and the owner of the seal that each had before.
data Puzzle { needed: List<Check>, owners: List<Text?> }

// Every way that begins like this one, and that the rules allow.
fn Puzzle.ways(self, begun: Way = []) -> List<Way> {
  at = begun.size
  if at == @needed.size {
    return if @allows(begun) { [begun] } else { [] }
  }

  var people = Set.of(stand_ins(@needed[at], @needed))
  if @needed[at].holder is some(holder) { people.add(holder) }
  if @owners[at] is some(owner) { people.add(owner) }

  var found = @ways(begun + [none])
  for person in people {
    if person != drafter and not begun.has(person) { found.append(@ways(begun + [some(person)])) }
  }

  found
}

fn Puzzle.stands(self, way: Way, at: Int) -> Bool { way[at] is not none and way[at] == @owners[at] }

fn Puzzle.has_holder(self, way: Way, at: Int) -> Bool { way[at] == @needed[at].holder }

fn Puzzle.outranks(self, at: Int, other: Int) -> Bool {
  (@needed[at].duty is :decision, @needed[at].post.rank.level)
    > (@needed[other].duty is :decision, @needed[other].post.rank.level)
}

// A seal lapses only for a check whose post its owner holds. A holder leaves an unsealed check only
// for a seal or a post of their own, which that one doesn't outrank.
fn Puzzle.allows(self, way: Way) -> Bool {
  for at, check in @needed {
    if @stands(way, at) { continue }
    if @owners[at] is some(owner) {
      moved_to = way.find(some(owner)) else return false
      if not @has_holder(way, moved_to) { return false }
    }

    if check.holder is some(holder) and holder != drafter {
      kept = way.find(some(holder)) else return false
      if not (@stands(way, kept) or @has_holder(way, kept)) or @outranks(at, kept) { return false }
    }
  }

  true
}

fn Puzzle.standing(self, way: Way) -> Set<Int> {
  Set.of(List.filled_by(way.size, at => at).filter(at => @stands(way, at)))
}

// Whether one way puts some holder on a later check than the other does, and none on an earlier.
fn Puzzle.has_later_holders(self, way: Way, other: Way) -> Bool {
  var shifts = List<Int>()
  for at, person in other {
    if person is not none and @has_holder(other, at) {
      shifts.push((way.find(person) else panic("a holder has a check in every way")) - at)
    }
  }

  shifts.any(it => it > 0) and shifts.all(it => it >= 0)
}

// No way staffs more checks than this route. None that staffs as many could have spared a seal, or
// left a holder on a later check.
fn Puzzle.expect_best(self, route: Route) {
  chosen = route.steps.map(person_on)
  standing = @standing(chosen)
  for at, step in route.steps { expect step.is_sealed() == standing.has(at) }

  ways = @ways()
  expect ways.has(chosen)
  for way in ways {
    expect gaps(way) >= gaps(chosen)
    if gaps(way) == gaps(chosen) and @standing(way).has_all(standing) {
      expect @standing(way) == standing
      expect not @has_later_holders(way, chosen)
    }
  }
}

fn person_on(step: Step) -> Text? {
  if step.progress is :waiting(it) | :sealed(it, _) { it.person } else { none }
}

fn checked_revision(sealed: Route, needed: [Check]) -> Route {
  owners = needed.map(check => {
    step = sealed.steps[try sealed.position(check.post.id)]
    if step.is_sealed() { person_on(step) } else { none }
  })

  revised = sealed.revised(needed)
  Puzzle { needed, owners }.expect_best(revised)
  expect revised.revised(needed) == revised
  revised
}

// A route on which some of the checks before the decision are sealed.
fn partly_sealed(needed: [Check], is_sealed: [Bool]) -> Route {
  var route = Route(drafter, needed)
  for at in 0..needed.size - 1 {
    if is_sealed[at] and route.candidates(route.steps[at]).last() is some(signer) {
      _ = route.seal(at, signer.person, at + 1)
    }
  }

  route
}

test "a new route is stalled only if there's no way to staff it" (casts: Casts) {
  // Posts are vacated one after another, since few drawn routes have vacancies enough.
  var needed = checks_for(casts)
  for at in 0..=needed.size {
    Puzzle { needed, owners: List.filled(needed.size, none) }.expect_best(Route(drafter, needed))
    if at < needed.size { needed[at].holder = none }
  }
}

test "a revised route is stalled only if there's no way to staff it" (
  casts: Casts,
  is_sealed: [Bool; 5],
) {
  // Each post starts with its own holder. They rotate, and then give way to the drawn holders.
  var needed = checks_for(casts)
  for at in 0..needed.size { needed[at].holder = "{at + 1}" }
  sealed = partly_sealed(needed, is_sealed)
  for shift in 0..needed.size {
    for at in 0..needed.size { needed[at].holder = "{(at + shift) % needed.size + 1}" }
    expect not checked_revision(sealed, needed).is_stalled()
  }

  _ = checked_revision(sealed, checks_for(casts))
}

// Checks of up to three ranks, in any order, whose posts are held by a few people.
fn crowded_checks(edit rng: random.Rng) -> List<Check> {
  var needed = checks_for(List.filled_by(3 + rng.below(4), _ => Cast {
    holder: 1 + rng.below(4),
    proxies: List.filled_by(rng.below(2), _ => 5 + rng.below(2)),
    seniors: List.filled_by(rng.below(2), _ => rng.below(7)),
  }))

  rank_count = 1 + rng.below(3)
  for edit check in needed { check.post.rank = Rank.all[rng.below(rank_count)] }
  needed
}

// A route with just the decision and the checks that these people have sealed, each in turn. Anyone
// who comes up again is left out.
fn sealed_by(owners: [Someone?], needed: [Check]) -> Route {
  var earlier = List<Check>()
  for at, check in needed[..needed.size - 1] {
    owner = "{owners[at] else continue}"
    if earlier.all(it => it.holder != owner) {
      earlier.push(Check { ..check, holder: owner, proxies: [] })
    }
  }

  earlier.push(Check { ..needed[needed.size - 1], holder: none })
  partly_sealed(earlier, List.filled(earlier.size, true))
}

test "the order of the checks never decides how many are staffed" (seed: u64) {
  var rng = random.new(seed)
  for _ in 0..10 {
    var needed = crowded_checks(edit rng)
    owners: List<Someone?> = List.filled_by(needed.size, _ => if rng.below(3) > 0 {
      Someone.of(1 + rng.below(6))
    } else {
      none
    })

    for earlier in [Route(drafter, needed), sealed_by(owners, needed)] {
      as_listed = checked_revision(earlier, needed).steps.map(person_on)
      rng.shuffle(edit needed[..needed.size - 1])
      expect gaps(earlier.revised(needed).steps.map(person_on)) == gaps(as_listed)
    }
  }
}

// Either seal can lapse to fill a gap. But if both did, 2 would have to take the check that 1 had
// sealed, and couldn't go to the lower one.
test "a second seal stands if giving it up too would staff no more" {
  var needed = checks_for([
    Cast { holder: 2, proxies: [], seniors: [] },
    Cast { holder: none, proxies: [6], seniors: [] },
    Cast { holder: 2, proxies: [5], seniors: [] },
    Cast { holder: 1, proxies: [], seniors: [] },
    Cast { holder: 3, proxies: [], seniors: [] },
  ])

  needed[0].post.rank = :section_chief
  revised = checked_revision(sealed_by([none, 2, 1, none], needed), needed)
  expect gaps(revised.steps.map(person_on)) == 1 and revised.steps.count(it => it.is_sealed()) == 1
}
