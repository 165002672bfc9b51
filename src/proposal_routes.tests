import tasks
import server/scenarios { kill, start }
import ./chart { Id }
import ./checks { Deal, Departments }
import ./house { million }
import ./scene { House, refusal, with_house, with_loans }

with scenarios

test "a submitted proposal has its route, and outlasts a crash" {
  with_house(firm => {
    id = firm.submit(house.sale(50 * million))
    kill()
    start([])

    shown = firm.show(id)
    expect shown.text_at("description") == "鋼板の販売"
      and shown.int_at("deal.amount_yen") == 50 * million
    expect shown.text_at("drafted_as.id") == "plate-clerk"
    expect shown.text_at("route.0.candidates.1.person") == firm.ids["ono"]
    expect shown.text_at("route.1.post.id") == "credit-manager"
    expect shown.text_at("route.2.duty") == "decision"
  })
}

test "a proposal is refused unless it can go all the way" {
  with_house(firm => {
    sale = house.sale(1_000 * million)
    expect refusal(firm.propose("ueda", sale)) == "403 not_in_department"
    expect refusal(firm.propose("sato", Deal { ..sale, deal_type: "loan" }))
      == "422 no_such_deal_type"
    expect refusal(firm.propose("sato", Deal { ..sale, involves: ["tax"] }))
      == "422 no_such_department"
    expect refusal(firm.propose("mori", Deal { ..sale, department: "head-office" }))
      == "409 unstaffed"

    amount = each("-1", "1.5", "1000000000000001")
    body = `{"title":"Plate","deal":{"deal_type":"sale","department":"plate","amount_yen":N}}`
    expect firm.by("sato").post("/proposals", body.replace("N", amount)).status() == 400
    expect firm.office.get("/proposals").int_at("proposals.size") == 0
  })
}

test "a proposal is read only by its drafter, its route, the line above it and the secretariat" {
  with_house(firm => {
    id = firm.submit(house.sale(50 * million))
    for (name, _) in house.staff {
      has_part = name is "sato" | "suzuki" | "ono" | "noda" | "ito" | "kato" | "mori"
      expect firm.by(name).get("/proposals/{id}").status() == if has_part { 200 } else { 404 }
      expect firm.by(name).get("/proposals").contains(id) == has_part
    }
  })
}

test "a proposal goes from inbox to inbox until it's approved" {
  with_house(firm => {
    id = firm.submit(house.sale(50 * million))
    expect firm.inboxes(id) == ["suzuki", "ono"]
    expect refusal(firm.seal("ito", id, "steel-manager")) == "409 out_of_turn"

    by_proxy = firm.seal("ono", id, "plate-chief")
    expect by_proxy.text_at("seals.0.held.id") == "plate-supervisor"
    expect by_proxy.text_at("seals.0.for_post.id") == "plate-chief"
    expect by_proxy.text_at("seals.0.capacity") == "proxy" and by_proxy.int_at("route.0.seal") == 1
    expect firm.inboxes(id) == ["noda"]

    expect firm.seal("noda", id, "credit-manager").text_at("status") == "circulating"
    expect firm.seal("ito", id, "steel-manager").text_at("status") == "approved"
    expect firm.inboxes(id).is_empty()
    expect refusal(firm.withdraw("sato", id)) == "409 not_circulating"
  })
}

fn listed(page: scenarios.Reply) -> List<Text> {
  List.filled_by(page.int_at("proposals.size"), at => page.text_at("proposals.{at}.id"))
}

test "a drafter drafts in their highest post, and an inbox lists the oldest first, unlike the list" {
  with_house(firm => {
    _ = firm.reorganize([house.appoint("plate-supervisor", "sato")])
    ids = List.filled_by(3, _ => firm.submit(house.sale(million)))
    for id in ids {
      expect firm.show(id).text_at("drafted_as.id") == "plate-supervisor"
    }

    expect listed(firm.by("suzuki").get("/inbox")) == ids
    expect listed(firm.by("suzuki").get("/proposals")) == ids.reversed()
  })
}

test "a rejection needs a reason, and ends the proposal" {
  with_house(firm => {
    id = firm.submit(house.sale(10 * million))
    unexplained = `{"post":"plate-chief","kind":"rejection","comment":"\u3000"}`
    expect refusal(firm.by("suzuki").post("/proposals/{id}/seals", unexplained))
      == "422 needs_comment"
    expect firm.seal("suzuki", id, "plate-chief", :rejection).text_at("status") == "rejected"
    expect refusal(firm.seal("ito", id, "steel-manager")) == "409 not_circulating"
    expect firm.inboxes(id).is_empty()
  })
}

test "the drafter or the secretariat can withdraw a proposal" {
  with_house(firm => {
    id = firm.submit(house.sale(1))
    expect refusal(firm.withdraw("suzuki", id)) == "403 not_drafter"
    expect firm.withdraw(each("sato", "office"), id).text_at("status") == "withdrawn"
    expect refusal(firm.seal("suzuki", id, "plate-chief")) == "409 not_circulating"
  })
}

test "when a holder and their proxy seal at once, only one succeeds" {
  with_house(firm => {
    id = firm.submit(house.sale(10 * million))
    statuses = simulate(
      only: [],
      () => tasks.map(["suzuki", "ono"], name => firm.seal(name, id, "plate-chief").status()),
    )
    expect statuses.sorted() == [201, 409] and firm.show(id).int_at("seals.size") == 1
  })
}

test "a senior approves early, and those who were skipped find it in their inboxes" {
  with_house(firm => {
    id = firm.submit(house.sale(10 * million))
    expect refusal(firm.approve_early("kato", id, "metals-director", " ")) == "422 needs_comment"
    expect refusal(firm.approve_early("suzuki", id, "plate-chief")) == "403 not_senior_enough"

    early = firm.approve_early("kato", id, "metals-director")
    expect early.text_at("status") == "under_review" and early.json_at("seals.0.is_early") == "true"
    expect early.text_at("seals.0.held.id") == "metals-director"
    expect firm.inboxes(id) == ["ito", "suzuki", "ono"]

    _ = firm.seal("ito", id, "steel-manager", :objection)
    reviewed = firm.seal("suzuki", id, "plate-chief", :concurrence)
    expect reviewed.text_at("status") == "approved" and reviewed.json_at("has_objection") == "true"
  })
}

test "the longest description fits in a request, however it's escaped" {
  with_house(firm => {
    body = `{"title":"Plate","description":"TEXT","deal":{"deal_type":"sale","department":"plate","amount_yen":1}}`
    expect firm.by("sato")
        .post("/proposals", body.replace("TEXT", `\u0041`.repeat(30_000)))
        .status()
      == 201
    expect firm.by("sato").post("/proposals", body.replace("TEXT", "A".repeat(30_001))).status()
      == 400
  })
}

// Suzuki and Noda seal a loan, and Noda is then made head of Legal as well as Credit. Endo is the
// proxy for these departments. The scene is played with the two listed in each order.
fn with_second_post(proxy_for: [Id], scene: fn(House, Deal, Text)) {
  loan = house.loan(each<Departments>(["credit", "legal"], ["legal", "credit"]))
  with_loans(firm => {
    for it in proxy_for {
      post = house.post("{it}-manager", it, :general_manager, ["pipe-chief"])
      expect firm.reorganize([post]).status() == 201
    }

    id = firm.submit(loan)
    expect firm.seal("suzuki", id, "plate-chief").status() == 201
    expect firm.seal("noda", id, "credit-manager").status() == 201
    expect firm.reorganize([house.appoint("legal-manager", "noda")]).status() == 201
    expect firm.show(id).text_at("last_revision.seals.0.outcome") == "stands"
    scene(firm, loan, id)
  })
}

test "a seal stands when its owner's second post has a proxy" {
  with_second_post(["legal"], (firm, loan, id) => {
    shown = firm.show(id)
    expect shown.text_at("last_revision.seals.1.outcome") == "stands"
    expect firm.candidates(shown, "legal-manager") == ["endo"]
    expect shown.json_at("is_stalled") == "false"

    _ = firm.seal("ito", id, "steel-manager")
    _ = firm.seal("endo", id, "legal-manager")
    _ = firm.seal("kato", id, "metals-director")
    expect firm.seal("mori", id, "president").text_at("status") == "approved"

    new = firm.propose("sato", loan)
    expect new.status() == 201
    expect firm.candidates(new, "credit-manager") == ["noda"]
    expect firm.candidates(new, "legal-manager") == ["endo"]
  })
}

test "a seal lapses for its owner's second post when only the first has a proxy" {
  with_second_post(["credit"], (firm, loan, id) => {
    (shown, new) = (firm.show(id), firm.propose("sato", loan))
    expect shown.text_at("last_revision.seals.1.outcome") == "owner_needed_later"
    expect new.status() == 201
    for it in [shown, new] {
      expect firm.candidates(it, "legal-manager") == ["noda"]
      expect firm.candidates(it, "credit-manager") == ["endo"]
      expect it.json_at("is_stalled") == "false"
    }
  })
}

test "a seal stands when neither of its owner's posts has a proxy" {
  with_second_post([], (firm, loan, id) => {
    shown = firm.show(id)
    expect shown.text_at("last_revision.seals.1.outcome") == "stands"
    expect firm.candidates(shown, "legal-manager").is_empty()
    expect shown.json_at("is_stalled") == "true"
    expect refusal(firm.propose("sato", loan)) == "409 unstaffed"
  })
}

test "when both of their posts have a proxy, someone keeps their seal, or else the last listed" {
  with_second_post(["credit", "legal"], (firm, loan, id) => {
    shown = firm.show(id)
    expect shown.text_at("last_revision.seals.1.outcome") == "stands"
    expect firm.candidates(shown, "legal-manager") == ["endo"]

    new = firm.propose("sato", loan)
    expect firm.candidates(new, "{loan.involves[0]}-manager") == ["endo"]
    expect firm.candidates(new, "{loan.involves[1]}-manager") == ["noda"]
  })
}

test "a proxy who is named twice is listed once" {
  with_loans(firm => {
    twice = house.post("steel-manager", "steel", :general_manager, ["steel-deputy", "steel-deputy"])
    expect firm.reorganize([twice]).status() == 201
    expect firm.candidates(firm.propose("sato", house.loan()), "steel-manager") == ["ito", "abe"]
  })
}

// Ito holds two of the posts that owe a review, and nobody is left for the lower.
fn House.stall_review(self) -> Text {
  _ = @reorganize([house.appoint("plate-chief", "ito"), house.vacate("plate-supervisor")])
  id = @submit_sale()
  expect @approve_early("mori", id, "president").json_at("is_stalled") == "true"
  id
}

test "a holder whom a proxy's seal has freed gets their other post's check" {
  with_house(firm => {
    id = firm.stall_review()
    freed = firm.seal("abe", id, "steel-manager", :concurrence)
    expect freed.json_at("is_stalled") == "false" and freed.int_at("last_revision.number") == 1
    expect firm.inboxes(id) == ["noda", "kato", "ito"]

    _ = firm.seal("noda", id, "credit-manager", :concurrence)
    _ = firm.seal("kato", id, "metals-director", :concurrence)
    expect firm.seal("ito", id, "plate-chief", :concurrence).text_at("status") == "approved"
  })
}

test "a holder who seals their own check isn't freed for another" {
  with_house(firm => {
    id = firm.stall_review()
    expect firm.seal("ito", id, "steel-manager", :concurrence).json_at("is_stalled") == "true"
    expect refusal(firm.seal("ito", id, "plate-chief", :concurrence)) == "403 not_independent"
  })
}

test "a senior whom a proxy's seal has freed stands in for a vacant post" {
  with_house(firm => {
    id = firm.submit(Deal { ..house.sale(200 * million), involves: ["legal"] })
    _ = firm.reorganize([house.appoint("plate-chief", "mori"), house.vacate("legal-manager")])
    expect firm.show(id).json_at("is_stalled") == "true"

    freed = firm.seal("ono", id, "plate-chief")
    expect freed.json_at("is_stalled") == "false" and freed.int_at("last_revision.number") == 1
    expect firm.inboxes(id) == ["mori", "noda", "ito", "abe"]
    expect firm.seal("mori", id, "legal-manager").text_at("seals.1.capacity") == "senior"

    _ = firm.seal("ito", id, "steel-manager")
    _ = firm.seal("noda", id, "credit-manager")
    expect firm.seal("kato", id, "metals-director").text_at("status") == "approved"
  })
}

test "a senior whom a proxy's seal has freed takes over a check, so that another can be staffed" {
  with_house(firm => {
    id = firm.submit(Deal { ..house.sale(million), involves: ["pipe", "legal", "steel"] })
    _ = firm.reorganize([
      house.post("pipe-chief", "pipe", :section_chief, ["pipe-clerk"]),
      house.appoint("pipe-chief", "kato"),
      house.vacate("legal-manager"),
      house.vacate("steel-manager"),
      house.vacate("steel-deputy"),
    ])

    stalled = firm.show(id)
    expect firm.candidates(stalled, "legal-manager").is_empty()
    expect firm.candidates(stalled, "steel-manager") == ["mori"]
    expect scene.capacity(stalled, "steel-manager") == "senior"
    for yes in ["true", "1"] {
      expect firm.office.get("/proposals?is_stalled={yes}").text_at("proposals.0.id") == id
    }

    freed = firm.seal("ueda", id, "pipe-chief")
    expect freed.json_at("is_stalled") == "false" and freed.int_at("last_revision.number") == 1
    for (post, name) in [("steel-manager", "kato"), ("legal-manager", "mori")] {
      expect firm.candidates(freed, post) == [name] and scene.capacity(freed, post) == "senior"
    }
  })
}

fn House.status_for(self, name: Str, id: Str) -> Int { @by(name).get("/proposals/{id}").status() }

test "a holder whose proxy sealed for them keeps the closed proposal, while they hold any post" {
  with_house(firm => {
    id = firm.submit(house.sale(20 * million))
    _ = firm.seal("ono", id, "plate-chief")
    _ = firm.seal("ito", id, "steel-manager")
    _ = firm.reorganize([house.vacate("plate-chief"), house.appoint("pipe-chief", "suzuki")])
    for _ in 0..2 {
      expect firm.status_for("suzuki", id) == 200 and firm.status_for("ueda", id) == 404
      expect firm.by("suzuki").get("/proposals").text_at("proposals.0.id") == id
      start([])
    }

    _ = firm.reorganize([house.vacate("pipe-chief")])
    expect refusal(firm.by("suzuki").get("/proposals/{id}")) == "403 no_post"
  })
}

fn House.swap_chief(self, to_plate: Str, to_other: Str, other: Id) {
  swap = [house.appoint("plate-chief", to_plate), house.appoint(other, to_other)]
  expect @reorganize(swap).status() == 201
}

test "a holder keeps a closed proposal only if they held the post as it closed" {
  with_house(firm => {
    id = firm.submit(house.sale(20 * million))
    _ = firm.seal("ono", id, "plate-chief")
    firm.swap_chief("endo", "suzuki", "pipe-chief")
    _ = firm.seal("ito", id, "steel-manager")
    firm.swap_chief("ueda", "endo", "pipe-clerk")
    expect ["endo", "ueda", "suzuki"].map(name => firm.status_for(name, id)) == [200, 200, 404]

    _ = firm.reorganize([house.vacate("plate-chief"), house.appoint("legal-manager", "ueda")])
    expect firm.status_for("ueda", id) == 404
  })
}

type Closing = approval | rejection | withdrawal | early_approval | last_review | reorganization

// Closes a sale that still needs the seals of Noda and Ito.
fn House.close(self, id: Str, how: Closing) {
  if how is :approval | :early_approval { _ = @seal("noda", id, "credit-manager") }
  if how is :last_review | :reorganization { _ = @approve_early("ito", id, "steel-manager") }
  _ = match how {
    :approval => @seal("ito", id, "steel-manager")
    :rejection => @seal("noda", id, "credit-manager", :rejection)
    :withdrawal => @withdraw("sato", id)
    :early_approval => @approve_early("ito", id, "steel-manager")
    :last_review => @seal("noda", id, "credit-manager", :concurrence)
    :reorganization => @reorganize([house.sales_rules([])])
  }

  expect @show(id).text_at("status") is "approved" | "rejected" | "withdrawn"
}

test "however a proposal closed, just those who then had a part in it keep it after a transfer" {
  (how, sealer, is_replaced) = (each(Closing.all), each("suzuki", "ono"), each(true, false))
  with_house(firm => {
    id = firm.submit(house.sale(50 * million))
    _ = firm.seal(sealer, id, "plate-chief")
    if is_replaced { firm.swap_chief("endo", "suzuki", "pipe-chief") }
    firm.close(id, how)

    // Ueda holds one of its posts for a while, and then everyone leaves for a desk in Legal.
    _ = firm.reorganize([house.appoint("plate-chief", "ueda")])
    _ = firm.reorganize(house.staff.flat_map(((name, post)) => {
      [house.vacate(post), house.post(name, "legal", :staff), house.appoint(name, name)]
    }))

    var kept =
      Set.of<Text>(["sato", "ono", "ito", sealer, if is_replaced { "endo" } else { "suzuki" }])
    if how is not :reorganization { kept.add("noda") }
    for (name, _) in house.staff {
      expect firm.status_for(name, id) == if kept.has(name) { 200 } else { 404 }
      expect firm.by(name).get("/proposals").contains(id) == kept.has(name)
    }
  })
}
