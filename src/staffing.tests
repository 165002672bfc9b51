// Compares who is put on a route with a search of every way to staff it. The checks are drawn from
// a few people, so that they often compete for the same one.
import ./chart { PostRecord }
import ./checks { Capacity, Check, Signer }
import ./route { Route, Step }

type Person = Int where 0 <= it < 7
type People = List<Person> where it.size <= 2

// Who could answer for one check.
data Cast { holder: Person?, proxies: People, seniors: People }

type Casts = List<Cast> where 1 <= it.size <= 5

const drafter = "0"

fn signers(people: [Person], capacity: Capacity) -> List<Signer> {
  people.map(person => Signer { person: "{person}", post: "post-of-{person}", capacity })
}

// All but the decision go side by side.
fn checks_for(casts: [Cast]) -> List<Check> {
  List.filled_by(casts.size, at => Check {
    post: PostRecord {
      id: "post-{at}",
      title: "Manager",
      rank: :general_manager,
      department: "department-{at}",
      department_name: "A department",
    },
    duty: if at == casts.size - 1 { :decision } else { :consultation },
    is_consulted: true,
    holder: casts[at].holder.map(person => "{person}"),
    proxies: signers(casts[at].proxies, :proxy),
    seniors: signers(casts[at].seniors, :senior),
  })
}

// Whether a different person can be picked from each of these lists, and none of the `taken`.
fn can_staff(options: [List<Text>], taken: List<Text> = [drafter]) -> Bool {
  first = options.first() else return true
  first.any(person => not taken.has(person) and can_staff(options[1..], taken + [person]))
}

fn stand_ins(check: Check, needed: [Check]) -> List<Text> {
  proxies = check.proxies.filter(proxy => needed.all(it => it.holder != proxy.person))
  (proxies + check.seniors).map(it => it.person)
}

// Who may take each check of a new route. A holder keeps the last of their posts.
fn options_for(needed: [Check]) -> List<List<Text>> {
  List.filled_by(needed.size, at => match needed[at].holder {
    some(person) if person != drafter and needed[at + 1..].all(it => it.holder != person) => [
      person,
    ]
    else => stand_ins(needed[at], needed)
  })
}

// Who may take each check of a revised route, if the seals with these owners stand.
fn options_after(owners: [Text?], needed: [Check]) -> List<List<Text>> {
  List.filled_by(needed.size, at => {
    if owners[at] is some(owner) { return [owner] }
    holder = needed[at].holder else drafter
    has_later_post = any later in at + 1..needed.size {
      owners[later] is none and needed[later].holder == holder
    }

    if holder == drafter or owners.has(holder) or has_later_post {
      stand_ins(needed[at], needed)
    } else {
      [holder]
    }
  })
}

fn owners_on(route: Route) -> List<Text?> {
  route.steps.map(step => if step.is_sealed() { person_on(step) } else { none })
}

fn person_on(step: Step) -> Text? {
  if step.progress is :waiting(it) | :sealed(it, _) { it.person } else { none }
}

// A route on which some of the checks before the decision are sealed.
fn partly_sealed(needed: [Check], is_sealed: [Bool]) -> Route {
  var route = Route(drafter, needed)
  for at in 0..needed.size - 1 {
    if is_sealed[at] and route.candidates(route.steps[at]).last() is some(signer) {
      _ = route.seal(at, signer.person, at + 1)
    }
  }

  route
}

test "a new route is stalled only if there's no way to staff it" (casts: Casts) {
  // Posts are vacated one after another, since few drawn routes have vacancies enough.
  var needed = checks_for(casts)
  for at in 0..=needed.size {
    expect Route(drafter, needed).is_stalled() == not can_staff(options_for(needed))
    if at < needed.size { needed[at].holder = none }
  }
}

// The owners of the seals, leaving out each who now holds the post of a later, unsealed check.
fn unpromoted(sealed: Route, needed: [Check]) -> List<Text?> {
  var owners = owners_on(sealed)
  for at in reverse 0..owners.size {
    is_promoted = any later in at + 1..owners.size {
      owners[later] is none and needed[later].holder == owners[at]
    }

    if is_promoted { owners[at] = none }
  }

  owners
}

fn checked_revision(sealed: Route, needed: [Check]) -> Route {
  revised = sealed.revised(needed)
  expect revised.is_stalled() == not can_staff(options_after(owners_on(revised), needed))
  expect revised.revised(needed) == revised

  // A seal lapses for a check whose post its owner holds. If that isn't a later one, it's because
  // the route couldn't be staffed with all the seals.
  for at, owner in owners_on(sealed) {
    if owner is none or revised.steps[at].is_sealed() { continue }
    moved_to = revised.steps.find_where(step => person_on(step) == owner)
      else panic("a seal lapsed, and its owner has no other check")

    expect needed[moved_to].holder == owner
    if moved_to < at {
      expect not can_staff(options_after(unpromoted(sealed, needed), needed))
    }
  }

  revised
}

test "a revised route is stalled only if there's no way to staff it" (
  casts: Casts,
  is_sealed: [Bool; 5],
) {
  // Each post starts with its own holder. They rotate, and then give way to the drawn holders.
  var needed = checks_for(casts)
  for at in 0..needed.size { needed[at].holder = "{at + 1}" }
  sealed = partly_sealed(needed, is_sealed)
  for shift in 0..needed.size {
    for at in 0..needed.size { needed[at].holder = "{(at + shift) % needed.size + 1}" }
    expect not checked_revision(sealed, needed).is_stalled()
  }

  _ = checked_revision(sealed, checks_for(casts))
}
