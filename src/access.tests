// Plays each scene twice, with a secret and without it, and compares all that outsiders are sent.
// After the scene they also try every route by themselves, with the ids and words that were in it.
import server/scenarios { anonymous }
import server/two_worlds
import ./checks { Deal }
import ./edition { Amendment }
import ./house { million }
import ./scene { House, answer, found_house, refusal, with_sale, with_server }

with scenarios

// The usual house gives the outsiders more to try than one test can hold.
fn small_house() -> House {
  found_house([
    house.department("top", none, "president"),
    house.post("president", "top", :president),
    house.department("plate", "top", "plate-chief"),
    house.post("plate-chief", "plate", :section_chief),
    house.post("plate-clerk", "plate", :staff),
    house.department("pipe", "top", "pipe-chief"),
    house.post("pipe-chief", "pipe", :section_chief),
    house.post("pipe-clerk", "pipe", :staff),
    house.sales_rules([]),
    house.appoint("president", "mori"),
    house.appoint("plate-chief", "suzuki"),
    house.appoint("plate-clerk", "sato"),
    house.appoint("pipe-chief", "endo"),
    house.appoint("pipe-clerk", "ueda"),
  ])
}

fn House.propose_pipe(self) {
  expect @propose("ueda", Deal { ..house.sale(1), department: "pipe" }).status() == 201
}

// Reads every page of a list. It starts with a page of one, so that it follows each cursor.
fn House.page_through(self, name: Str, path: Str) {
  var page = @by(name).get("{path}?limit=1")
  while page.contains(`"next"`) {
    page = @by(name).get("{path}?limit=1&from={page.text_at("next")}")
  }
}

// Asks for what made-up requests wouldn't: later pages, and seals that name the route's own posts.
fn House.pry(self, name: Str, id: Str) {
  for path in ["/proposals", "/inbox", "/seals", "/proposals/{id}/revisions"] {
    @page_through(name, path)
  }

  for post in ["plate-chief", "president", "pipe-chief"] {
    _ = @seal(name, id, post)
    _ = @seal(name, id, post, :concurrence)
    _ = @approve_early(name, id, post)
    _ = @send_back(name, id, post)
  }

  _ = @withdraw(name, id)
  _ = @amend(name, id)
  _ = @by(name).get("/proposals/{id}/editions")
}

test "an outsider can't tell that a proposal exists" {
  set_time_limit(5m)

  // The list goes from the newest and the inbox from the oldest, so each may end at the secret.
  (older, newer) = each((0, 2), (1, 1), (2, 0))
  two_worlds.run(with_server, worlds => {
    firm = small_house()
    for _ in 0..older { firm.propose_pipe() }
    hidden = worlds.secretly(
      owner: firm.by("sato"),
      outsiders: [firm.by("endo"), anonymous()],
      () => firm.propose("sato", house.sale(10 * million)),
    )

    for _ in 0..newer { firm.propose_pipe() }
    expect firm.reorganize([house.vacate("plate-chief")]).status() == 201
    firm.pry("endo", hidden.text_at("id"))
  })
}

test "someone who is transferred away can't tell what becomes of a proposal" {
  set_time_limit(5m)
  two_worlds.run(with_server, worlds => {
    firm = small_house()
    id = firm.submit(house.sale(10 * million))
    firm.propose_pipe()
    expect firm.by("suzuki").get("/proposals/{id}").status() == 200

    swap = [house.appoint("plate-chief", "endo"), house.appoint("pipe-chief", "suzuki")]
    expect firm.reorganize(swap).status() == 201
    _ = worlds.secretly_either(
      owner: firm.by("sato"),
      outsiders: [firm.by("suzuki"), firm.by("ueda")],
      () => firm.approve_early("mori", id, "president"),
      () => firm.seal("endo", id, "plate-chief", :rejection),
    )

    for name in ["suzuki", "ueda"] { firm.pry(name, id) }
  })
}

test "someone whose seal lapsed after their transfer can't tell what becomes of the proposal" {
  set_time_limit(5m)
  two_worlds.run(with_server, worlds => {
    firm = small_house()
    id = firm.submit(house.sale(10 * million))
    expect firm.seal("suzuki", id, "plate-chief").status() == 201

    swap = [house.appoint("plate-chief", "endo"), house.appoint("pipe-chief", "suzuki")]
    expect firm.reorganize(swap).status() == 201
    expect firm.send_back("mori", id, "president").status() == 201
    expect firm.amend("sato", id, Amendment { ..answer, amount_yen: 20 * million }).status() == 201
    _ = worlds.secretly_either(
      owner: firm.by("sato"),
      outsiders: [firm.by("suzuki")],
      () => firm.approve_early("mori", id, "president", edition: 2),
      () => firm.seal("endo", id, "plate-chief", :rejection, edition: 2),
    )

    firm.pry("suzuki", id)
  })
}

test "a repeated write gets its first reply, even once the caller holds no post" {
  with_sale((firm, id) => {
    suzuki = firm.by("suzuki").with_header("idempotency-key", "seal")
    stamp = `{"post":"plate-chief","kind":"approval"}`
    first = suzuki.post("/proposals/{id}/seals", stamp)
    _ = firm.reorganize([house.vacate("plate-chief")])

    repeated = suzuki.post("/proposals/{id}/seals", stamp)
    expect repeated.status() == 201 and repeated.body == first.body
    expect refusal(firm.by("suzuki").get("/proposals/{id}")) == "403 no_post"
    expect firm.show(id).int_at("seals.size") == 1
  })
}
