import ./changes { Change }
import ./checks { Deal }
import ./house { million }

fn route_for(deal: Deal, later: [Change] = []) -> Route {
  Route("sato", checks.derive(house.after(later), deal, "sato"))
}

// Lists each step's candidates, with their capacities unless they're its holder.
fn Route.outline(self) -> Text {
  @steps
    .map(step => match step.progress {
      :unstaffed => "nobody"
      :waiting(_) => @candidates(step).map(describe).join(" or ")
    })
    .join(", ")
}

fn describe(signer: Signer) -> Text {
  if signer.capacity is :holder { signer.person } else { "{signer.capacity.name} {signer.person}" }
}

test "each step goes to its post's holder, or a permitted proxy" {
  expect route_for(house.sale(100 * million)).outline()
    == "suzuki or proxy ono, ito or proxy abe, noda, kato"
}

test "someone who holds two posts keeps the later check" {
  concurrent = [house.appoint("plate-chief", "ito")]
  expect route_for(house.sale(10 * million), concurrent).outline() == "proxy ono, ito"
}

test "with no proxy, a check goes to the nearest senior who has none" {
  concurrent = [house.appoint("credit-manager", "ito")]
  expect route_for(house.sale(50 * million), concurrent).outline()
    == "suzuki or proxy ono, senior mori, ito"
  expect route_for(house.sale(10 * million), [house.vacate("steel-manager")]).outline()
    == "suzuki or proxy ono, senior kato"
}

test "the drafter takes no step, as a holder or as a proxy" {
  expect route_for(house.sale(10 * million), [house.appoint("steel-manager", "sato")]).outline()
    == "suzuki or proxy ono, senior kato"
  expect route_for(house.sale(1), [house.appoint("plate-supervisor", "sato")]).outline() == "suzuki"
}

test "someone who has a check of their own isn't a proxy for another" {
  concurrent = [house.appoint("plate-supervisor", "noda")]
  expect route_for(house.sale(50 * million), concurrent).outline() == "suzuki, noda, ito"
}

test "a check is left unstaffed, and not dropped, when nobody independent is left" {
  route = route_for(house.sale(1_000 * million), [house.appoint("credit-manager", "mori")])
  expect route.outline() == "suzuki, ito, nobody, kato, mori"
  expect route.is_stalled()
}
