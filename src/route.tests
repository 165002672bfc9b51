import ./changes { Change }
import ./checks { Deal }
import ./house { million }

fn route_for(deal: Deal, later: [Change] = []) -> Route {
  Route("sato", checks.derive(house.after(later), deal, "sato"))
}

// Lists each step's candidates, with their capacities unless they're its holder.
fn Route.outline(self) -> Text {
  @steps
    .map(step => match step.progress {
      :unstaffed => "nobody"
      :sealed(signer, number) => "{describe(signer)} #{number}"
      :waiting(_) => @candidates(step).map(describe).join(" or ")
    })
    .join(", ")
}

fn describe(signer: Signer) -> Text {
  if signer.capacity is :holder { signer.person } else { "{signer.capacity.name} {signer.person}" }
}

test "each step goes to its post's holder, or a permitted proxy" {
  expect route_for(house.sale(100 * million)).outline()
    == "suzuki or proxy ono, ito or proxy abe, noda, kato"
}

test "someone who holds two posts keeps the later check" {
  concurrent = [house.appoint("plate-chief", "ito")]
  expect route_for(house.sale(10 * million), concurrent).outline() == "proxy ono, ito"
}

test "with no proxy, a check goes to the nearest senior who has none" {
  concurrent = [house.appoint("credit-manager", "ito")]
  expect route_for(house.sale(50 * million), concurrent).outline()
    == "suzuki or proxy ono, senior mori, ito"
  expect route_for(house.sale(10 * million), [house.vacate("steel-manager")]).outline()
    == "suzuki or proxy ono, senior kato"
}

test "the drafter takes no step, as a holder or as a proxy" {
  expect route_for(house.sale(10 * million), [house.appoint("steel-manager", "sato")]).outline()
    == "suzuki or proxy ono, senior kato"
  expect route_for(house.sale(1), [house.appoint("plate-supervisor", "sato")]).outline() == "suzuki"
}

test "someone who has a check of their own isn't a proxy for another" {
  concurrent = [house.appoint("plate-supervisor", "noda")]
  expect route_for(house.sale(50 * million), concurrent).outline() == "suzuki, noda, ito"
}

test "a check is left unstaffed, and not dropped, when nobody independent is left" {
  route = route_for(house.sale(1_000 * million), [house.appoint("credit-manager", "mori")])
  expect route.outline() == "suzuki, ito, nobody, kato, mori"
  expect route.is_stalled()
}

test "checks of one rank go side by side, between their juniors and their seniors" {
  var route = route_for(house.sale(100 * million))
  expect route.seal(2, "noda", 1) fails :out_of_turn
  _ = route.seal(0, "suzuki", 1)
  _ = route.seal(2, "noda", 2)
  expect route.seal(3, "kato", 3) fails :out_of_turn
  _ = route.seal(1, "abe", 3)
  expect route.outline() == "suzuki #1, proxy abe #3, noda #2, kato" and not route.is_decided()
  _ = route.seal(3, "kato", 4)
  expect route.is_decided()
}

test "the decision waits even for a consultation with someone who outranks it" {
  var route = route_for(Deal { ..house.sale(1), involves: ["legal"] })
  expect route.seal(1, "suzuki", 1) fails :out_of_turn
  _ = route.seal(0, "hara", 1)
  expect route.seal(1, "suzuki", 2).capacity == :holder
}

test "a step takes one seal, from one of its candidates" {
  var route = route_for(house.sale(10 * million))
  expect route.seal(0, "endo", 1) fails :not_your_check
  expect route.seal(0, each("sato", "ito"), 1) fails :not_independent
  _ = route.seal(0, "ono", 1)
  expect route.seal(0, "suzuki", 2) fails :already_sealed
  expect route.seal(1, "abe", 2) fails :not_your_check
}

test "a proxy for two posts seals for only one" {
  var route = route_for(house.sale(100 * million), [house.appoint("steel-deputy", "ono")])
  _ = route.seal(0, "ono", 1)
  expect route.seal(1, "ono", 2) fails :not_independent
  expect route.outline() == "proxy ono #1, ito, noda, kato"
}

test "a proxy whom two vacant posts share goes to the one that has no other" {
  vacancies = [
    house.vacate("credit-manager"),
    house.vacate("legal-manager"),
    house.vacate("president"),
    house.post("credit-manager", "credit", :general_manager, ["pipe-chief"]),
    house.post("legal-manager", "legal", :general_manager, ["pipe-chief", "pipe-clerk"]),
  ]

  (involves, outline) = each<(checks.Departments, Text)>(
    (["legal", "credit"], "proxy ueda, proxy endo, suzuki or proxy ono"),
    (["credit", "legal"], "proxy endo, proxy ueda, suzuki or proxy ono"),
  )

  expect route_for(Deal { ..house.sale(1), involves }, vacancies).outline() == outline
}

test "someone who holds two of a post's proxies is listed once" {
  both = [
    house.post("plate-chief", "plate", :section_chief, ["plate-supervisor", "pipe-clerk"]),
    house.appoint("pipe-clerk", "ono"),
  ]

  expect route_for(house.sale(1), both).outline() == "suzuki or proxy ono"
}
