// Compares who is put on a route with a search of every way to staff it. The checks are drawn from
// a few people, so that they often compete for the same one.
import ./chart { PostRecord }
import ./checks { Capacity, Check, Signer }
import ./route { Route, Step }

type Person = Int where 0 <= it < 7
type People = List<Person> where it.size <= 2

// Who could answer for one check.
data Cast { holder: Person?, proxies: People, seniors: People }

type Casts = List<Cast> where 1 <= it.size <= 5

const drafter = "0"

fn signers(people: [Person], capacity: Capacity) -> List<Signer> {
  people.map(person => Signer { person: "{person}", post: "post-of-{person}", capacity })
}

// All but the decision go side by side.
fn checks_for(casts: [Cast]) -> List<Check> {
  List.filled_by(casts.size, at => Check {
    post: PostRecord {
      id: "post-{at}",
      title: "Manager",
      rank: :general_manager,
      department: "department-{at}",
      department_name: "A department",
    },
    duty: if at == casts.size - 1 { :decision } else { :consultation },
    is_consulted: true,
    holder: casts[at].holder.map(person => "{person}"),
    proxies: signers(casts[at].proxies, :proxy),
    seniors: signers(casts[at].seniors, :senior),
  })
}

// Whether a different person can be picked from each of these lists, and none of the `taken`.
fn can_staff(options: [List<Text>], taken: List<Text> = [drafter]) -> Bool {
  first = options.first() else return true
  first.any(person => not taken.has(person) and can_staff(options[1..], taken + [person]))
}

fn stand_ins(check: Check, needed: [Check]) -> List<Text> {
  proxies = check.proxies.filter(proxy => needed.all(it => it.holder != proxy.person))
  (proxies + check.seniors).map(it => it.person)
}

// Who may take each check of a new route. A holder keeps the last of their posts.
fn options_for(needed: [Check]) -> List<List<Text>> {
  List.filled_by(needed.size, at => match needed[at].holder {
    some(person) if person != drafter and needed[at + 1..].all(it => it.holder != person) => [
      person,
    ]
    else => stand_ins(needed[at], needed)
  })
}

// Who may take each check once `sealed` is revised. Someone who was left at their own post stays
// there. Anyone else who has sealed either keeps that check, or takes one for a post that they
// hold.
fn options_after(sealed: Route, needed: [Check], revised: Route) -> List<List<Text>> {
  owners = sealed.steps.map(step => if step.is_sealed() { person_on(step) } else { none })
  List.filled_by(needed.size, at => {
    holder = needed[at].holder
    if holder is some(person) and person_on(revised.steps[at]) == person { return [person] }
    unsealed = stand_ins(needed[at], needed).filter(person => not owners.has(person))
    [owners[at], holder].filter_map(it => it) + unsealed
  })
}

fn person_on(step: Step) -> Text? {
  if step.progress is :waiting(it) | :sealed(it, _) { it.person } else { none }
}

// A route on which some of the checks before the decision are sealed.
fn partly_sealed(needed: [Check], is_sealed: [Bool]) -> Route {
  var route = Route(drafter, needed)
  for at in 0..needed.size - 1 {
    if is_sealed[at] and route.candidates(route.steps[at]).last() is some(signer) {
      _ = route.seal(at, signer.person, at + 1)
    }
  }

  route
}

test "a new route is stalled only if there's no way to staff it" (casts: Casts) {
  // Posts are vacated one after another, since few drawn routes have vacancies enough.
  var needed = checks_for(casts)
  for at in 0..=needed.size {
    expect Route(drafter, needed).is_stalled() == not can_staff(options_for(needed))
    if at < needed.size { needed[at].holder = none }
  }
}

test "a revised route is stalled only if there's no way to staff it" (
  casts: Casts,
  is_sealed: [Bool; 5],
) {
  // Each post starts with its own holder, who then moves to every other in turn.
  var needed = checks_for(casts)
  for at in 0..needed.size { needed[at].holder = "{at + 1}" }
  sealed = partly_sealed(needed, is_sealed)
  drawn = checks_for(casts)
  for shift in 0..needed.size {
    for at in 0..needed.size { needed[at].holder = "{(at + shift) % needed.size + 1}" }
    expect not sealed.revised(needed).is_stalled()
  }

  revised = sealed.revised(drawn)
  expect revised.is_stalled() == not can_staff(options_after(sealed, drawn, revised))
}
