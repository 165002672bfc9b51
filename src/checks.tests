import ./changes { Change }
import ./house { million }

fn outline(deal: Deal, drafter: Str = "sato", later: [Change] = []) -> Text {
  derive(house.after(later), deal, drafter).map(it => "{it.post.id} {it.duty.name}").join(", ")
}

test "a larger deal goes higher up the line, and may have to be shown to Credit" {
  expect outline(house.sale(each(0, 10 * million - 1))) == "plate-chief decision"
  expect outline(house.sale(10 * million)) == "plate-chief line, steel-manager decision"
  expect outline(house.sale(50 * million))
    == "plate-chief line, credit-manager consultation, steel-manager decision"
  expect outline(house.sale(1_000_000_000_000_000))
    == "plate-chief line, steel-manager line, credit-manager consultation, metals-director line, president decision"
}

test "each department that's involved is consulted once, unless its head is already on the line" {
  deal = Deal {
    ..house.sale(50 * million),
    involves: ["legal", "pipe", "credit", "pipe", "steel", "plate"],
  }

  expect outline(deal)
    == "plate-chief line, pipe-chief consultation, credit-manager consultation, legal-manager consultation, steel-manager decision"
}

test "a section chief's own proposal starts with their superior" {
  expect outline(house.sale(1), "suzuki") == "steel-manager decision"
}

test "where the line has no post of the rank that decides, the next higher one does" {
  expect outline(Deal { ..house.sale(100 * million), department: "credit" })
    == "credit-manager line, president decision"
}

test "a department that has merged is stood for by its successor" {
  mergers = [house.merge("plate", "pipe"), house.merge("credit", "legal")]
  expect outline(house.sale(50 * million), later: mergers)
    == "pipe-chief line, legal-manager consultation, steel-manager decision"
}

fn proxies(deal: Deal, later: [Change] = []) -> List<Text> {
  derive(house.after(later), deal, "sato").flat_map(it => it.proxies.map(proxy => proxy.person))
}

test "the tier says where proxies are permitted" {
  expect proxies(house.sale(1)) == ["ono"]
  expect proxies(house.sale(10 * million)) == ["ono"]
  expect proxies(house.sale(100 * million)) == ["ono", "abe"]
  expect proxies(house.sale(1_000 * million)).is_empty()
}

test "a post that the drafter holds has no proxy" {
  expect proxies(house.sale(100 * million), [house.appoint("steel-manager", "sato")]) == ["ono"]
}
