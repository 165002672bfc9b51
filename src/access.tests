// Who may read a proposal, and then that nobody else can learn anything of it.
import server/scenarios { anonymous, start }
import server/two_worlds
import ./chart { Id }
import ./checks { Deal }
import ./edition { Amendment }
import ./house { million }
import ./scene { House, answer, found_house, refusal, with_house, with_sale, with_server }

with scenarios

fn House.status_for(self, name: Str, id: Str) -> Int { @by(name).get("/proposals/{id}").status() }

test "a proposal is read only by its drafter, its route, the line above it and the secretariat" {
  with_house(firm => {
    id = firm.submit(house.sale(50 * million))
    for (name, _) in house.staff {
      has_part = name is "sato" | "suzuki" | "ono" | "noda" | "ito" | "kato" | "mori"
      expect firm.status_for(name, id) == if has_part { 200 } else { 404 }
      expect firm.by(name).get("/proposals").contains(id) == has_part
    }
  })
}

test "a holder whose proxy sealed for them keeps the closed proposal, while they hold any post" {
  with_house(firm => {
    id = firm.submit(house.sale(20 * million))
    _ = firm.seal("ono", id, "plate-chief")
    _ = firm.seal("ito", id, "steel-manager")
    _ = firm.reorganize([house.vacate("plate-chief"), house.appoint("pipe-chief", "suzuki")])
    for _ in 0..2 {
      expect firm.status_for("suzuki", id) == 200 and firm.status_for("ueda", id) == 404
      expect firm.by("suzuki").get("/proposals").text_at("proposals.0.id") == id
      start([])
    }

    _ = firm.reorganize([house.vacate("pipe-chief")])
    expect refusal(firm.by("suzuki").get("/proposals/{id}")) == "403 no_post"
  })
}

fn House.swap_chief(self, to_plate: Str, to_other: Str, other: Id) {
  swap = [house.appoint("plate-chief", to_plate), house.appoint(other, to_other)]
  expect @reorganize(swap).status() == 201
}

test "a holder keeps a closed proposal only if they held the post as it closed" {
  with_house(firm => {
    id = firm.submit(house.sale(20 * million))
    _ = firm.seal("ono", id, "plate-chief")
    firm.swap_chief("endo", "suzuki", "pipe-chief")
    _ = firm.seal("ito", id, "steel-manager")
    firm.swap_chief("ueda", "endo", "pipe-clerk")
    expect ["endo", "ueda", "suzuki"].map(name => firm.status_for(name, id)) == [200, 200, 404]

    _ = firm.reorganize([house.vacate("plate-chief"), house.appoint("legal-manager", "ueda")])
    expect firm.status_for("ueda", id) == 404
  })
}

type Closing = approval | rejection | withdrawal | early_approval | last_review | reorganization

// Closes a sale that still needs the seals of Noda and Ito.
fn House.close(self, id: Str, how: Closing) {
  if how is :approval | :early_approval { _ = @seal("noda", id, "credit-manager") }
  if how is :last_review | :reorganization { _ = @approve_early("ito", id, "steel-manager") }
  _ = match how {
    :approval => @seal("ito", id, "steel-manager")
    :rejection => @seal("noda", id, "credit-manager", :rejection)
    :withdrawal => @withdraw("sato", id)
    :early_approval => @approve_early("ito", id, "steel-manager")
    :last_review => @seal("noda", id, "credit-manager", :concurrence)
    :reorganization => @reorganize([house.sales_rules([])])
  }

  expect @show(id).text_at("status") is "approved" | "rejected" | "withdrawn"
}

test "however a proposal closed, just those who then had a part in it keep it after a transfer" {
  (how, sealer, is_replaced) = (each(Closing.all), each("suzuki", "ono"), each(true, false))
  with_house(firm => {
    id = firm.submit(house.sale(50 * million))
    _ = firm.seal(sealer, id, "plate-chief")
    if is_replaced { firm.swap_chief("endo", "suzuki", "pipe-chief") }
    firm.close(id, how)

    // Ueda holds one of its posts for a while, and then everyone leaves for a desk in Legal.
    _ = firm.reorganize([house.appoint("plate-chief", "ueda")])
    _ = firm.reorganize(house.staff.flat_map(((name, post)) => {
      [house.vacate(post), house.post(name, "legal", :staff), house.appoint(name, name)]
    }))

    var kept =
      Set.of<Text>(["sato", "ono", "ito", sealer, if is_replaced { "endo" } else { "suzuki" }])
    if how is not :reorganization { kept.add("noda") }
    for (name, _) in house.staff {
      expect firm.status_for(name, id) == if kept.has(name) { 200 } else { 404 }
      expect firm.by(name).get("/proposals").contains(id) == kept.has(name)
    }
  })
}

test "a repeated write gets its first reply, even once the caller holds no post" {
  with_sale((firm, id) => {
    suzuki = firm.by("suzuki").with_header("idempotency-key", "seal")
    stamp = `{"post":"plate-chief","kind":"approval"}`
    first = suzuki.post("/proposals/{id}/seals", stamp)
    _ = firm.reorganize([house.vacate("plate-chief")])

    repeated = suzuki.post("/proposals/{id}/seals", stamp)
    expect repeated.status() == 201 and repeated.body == first.body
    expect refusal(firm.by("suzuki").get("/proposals/{id}")) == "403 no_post"
    expect firm.show(id).int_at("seals.size") == 1
  })
}

// The tests from here on play each scene twice, with a secret and without it, and compare all that
// outsiders are sent. After the scene the outsiders also try every route by themselves, with the
// ids and words that were in it. The usual house would give them more to try than a test can hold.
fn small_house() -> House {
  found_house([
    house.department("top", none, "president"),
    house.post("president", "top", :president),
    house.department("plate", "top", "plate-chief"),
    house.post("plate-chief", "plate", :section_chief),
    house.post("plate-clerk", "plate", :staff),
    house.department("pipe", "top", "pipe-chief"),
    house.post("pipe-chief", "pipe", :section_chief),
    house.post("pipe-clerk", "pipe", :staff),
    house.sales_rules([]),
    house.appoint("president", "mori"),
    house.appoint("plate-chief", "suzuki"),
    house.appoint("plate-clerk", "sato"),
    house.appoint("pipe-chief", "endo"),
    house.appoint("pipe-clerk", "ueda"),
  ])
}

fn House.propose_pipe(self) {
  expect @propose("ueda", Deal { ..house.sale(1), department: "pipe" }).status() == 201
}

// Reads every page of a list. It starts with a page of one, so that it follows each cursor.
fn House.page_through(self, name: Str, path: Str) {
  var page = @by(name).get("{path}?limit=1")
  while page.contains(`"next"`) {
    page = @by(name).get("{path}?limit=1&from={page.text_at("next")}")
  }
}

// Asks for what made-up requests wouldn't: later pages, and seals that name the route's own posts.
fn House.pry(self, name: Str, id: Str) {
  for path in ["/proposals", "/inbox", "/seals", "/proposals/{id}/revisions"] {
    @page_through(name, path)
  }

  for post in ["plate-chief", "president", "pipe-chief"] {
    _ = @seal(name, id, post)
    _ = @seal(name, id, post, :concurrence)
    _ = @approve_early(name, id, post)
    _ = @send_back(name, id, post)
  }

  _ = @withdraw(name, id)
  _ = @amend(name, id)
  _ = @by(name).get("/proposals/{id}/editions")
}

test "an outsider can't tell that a proposal exists" {
  set_time_limit(5m)

  // The list goes from the newest and the inbox from the oldest, so each may end at the secret.
  (older, newer) = each((0, 2), (1, 1), (2, 0))
  two_worlds.run(with_server, worlds => {
    firm = small_house()
    for _ in 0..older { firm.propose_pipe() }
    hidden = worlds.secretly(
      owner: firm.by("sato"),
      outsiders: [firm.by("endo"), anonymous()],
      () => firm.propose("sato", house.sale(10 * million)),
    )

    for _ in 0..newer { firm.propose_pipe() }
    expect firm.reorganize([house.vacate("plate-chief")]).status() == 201
    firm.pry("endo", hidden.text_at("id"))
  })
}

test "someone who is transferred away can't tell what becomes of a proposal" {
  set_time_limit(5m)
  two_worlds.run(with_server, worlds => {
    firm = small_house()
    id = firm.submit(house.sale(10 * million))
    firm.propose_pipe()
    expect firm.by("suzuki").get("/proposals/{id}").status() == 200

    swap = [house.appoint("plate-chief", "endo"), house.appoint("pipe-chief", "suzuki")]
    expect firm.reorganize(swap).status() == 201
    _ = worlds.secretly_either(
      owner: firm.by("sato"),
      outsiders: [firm.by("suzuki"), firm.by("ueda")],
      () => firm.approve_early("mori", id, "president"),
      () => firm.seal("endo", id, "plate-chief", :rejection),
    )

    for name in ["suzuki", "ueda"] { firm.pry(name, id) }
  })
}

test "someone whose seal lapsed after their transfer can't tell what becomes of the proposal" {
  set_time_limit(5m)
  two_worlds.run(with_server, worlds => {
    firm = small_house()
    id = firm.submit(house.sale(10 * million))
    expect firm.seal("suzuki", id, "plate-chief").status() == 201

    swap = [house.appoint("plate-chief", "endo"), house.appoint("pipe-chief", "suzuki")]
    expect firm.reorganize(swap).status() == 201
    expect firm.send_back("mori", id, "president").status() == 201
    expect firm.amend("sato", id, Amendment { ..answer, amount_yen: 20 * million }).status() == 201
    _ = worlds.secretly_either(
      owner: firm.by("sato"),
      outsiders: [firm.by("suzuki")],
      () => firm.approve_early("mori", id, "president", edition: 2),
      () => firm.seal("endo", id, "plate-chief", :rejection, edition: 2),
    )

    firm.pry("suzuki", id)
  })
}
