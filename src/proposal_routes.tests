// Scenes in which a proposal is submitted, sealed, approved early or withdrawn.
import tasks
import server/scenarios { kill, start }
import ./checks { Deal }
import ./house { million }
import ./scene { refusal, with_house, with_loans }

with scenarios

test "a submitted proposal has its route, and outlasts a crash" {
  with_house(firm => {
    id = firm.submit(house.sale(50 * million))
    kill()
    start([])

    shown = firm.show(id)
    expect shown.text_at("description") == "鋼板の販売"
      and shown.int_at("deal.amount_yen") == 50 * million
    expect shown.text_at("drafted_as.id") == "plate-clerk"
    expect shown.text_at("route.0.candidates.1.person") == firm.ids["ono"]
    expect shown.text_at("route.1.post.id") == "credit-manager"
    expect shown.text_at("route.2.duty") == "decision"
  })
}

test "a proposal is refused unless it can go all the way" {
  with_house(firm => {
    sale = house.sale(1_000 * million)
    expect refusal(firm.propose("ueda", sale)) == "403 not_in_department"
    expect refusal(firm.propose("sato", Deal { ..sale, deal_type: "loan" }))
      == "422 no_such_deal_type"
    expect refusal(firm.propose("sato", Deal { ..sale, involves: ["tax"] }))
      == "422 no_such_department"
    expect refusal(firm.propose("mori", Deal { ..sale, department: "head-office" }))
      == "409 unstaffed"

    amount = each("-1", "1.5", "1000000000000001")
    body = `{"title":"Plate","deal":{"deal_type":"sale","department":"plate","amount_yen":N}}`
    expect firm.by("sato").post("/proposals", body.replace("N", amount)).status() == 400
    expect firm.office.get("/proposals").int_at("proposals.size") == 0
  })
}

test "a proposal goes from inbox to inbox until it's approved" {
  with_house(firm => {
    id = firm.submit(house.sale(50 * million))
    expect firm.inboxes(id) == ["suzuki", "ono"]
    expect refusal(firm.seal("ito", id, "steel-manager")) == "409 out_of_turn"

    by_proxy = firm.seal("ono", id, "plate-chief")
    expect by_proxy.text_at("seals.0.held.id") == "plate-supervisor"
    expect by_proxy.text_at("seals.0.for_post.id") == "plate-chief"
    expect by_proxy.text_at("seals.0.capacity") == "proxy" and by_proxy.int_at("route.0.seal") == 1
    expect firm.inboxes(id) == ["noda"]

    expect firm.seal("noda", id, "credit-manager").text_at("status") == "circulating"
    expect firm.seal("ito", id, "steel-manager").text_at("status") == "approved"
    expect firm.inboxes(id).is_empty()
    expect refusal(firm.withdraw("sato", id)) == "409 not_circulating"
  })
}

fn listed(page: scenarios.Reply) -> List<Text> {
  List.filled_by(page.int_at("proposals.size"), at => page.text_at("proposals.{at}.id"))
}

test "a drafter drafts in their highest post, and an inbox lists the oldest first, unlike the list" {
  with_house(firm => {
    _ = firm.reorganize([house.appoint("plate-supervisor", "sato")])
    ids = List.filled_by(3, _ => firm.submit(house.sale(million)))
    for id in ids {
      expect firm.show(id).text_at("drafted_as.id") == "plate-supervisor"
    }

    expect listed(firm.by("suzuki").get("/inbox")) == ids
    expect listed(firm.by("suzuki").get("/proposals")) == ids.reversed()
  })
}

test "a rejection needs a reason, and ends the proposal" {
  with_house(firm => {
    id = firm.submit(house.sale(10 * million))
    unexplained = `{"post":"plate-chief","kind":"rejection","comment":"\u3000"}`
    expect refusal(firm.by("suzuki").post("/proposals/{id}/seals", unexplained))
      == "422 needs_comment"
    expect firm.seal("suzuki", id, "plate-chief", :rejection).text_at("status") == "rejected"
    expect refusal(firm.seal("ito", id, "steel-manager")) == "409 not_circulating"
    expect firm.inboxes(id).is_empty()
  })
}

test "the drafter or the secretariat can withdraw a proposal" {
  with_house(firm => {
    id = firm.submit(house.sale(1))
    expect refusal(firm.withdraw("suzuki", id)) == "403 not_drafter"
    expect firm.withdraw(each("sato", "office"), id).text_at("status") == "withdrawn"
    expect refusal(firm.seal("suzuki", id, "plate-chief")) == "409 not_circulating"
  })
}

test "when a holder and their proxy seal at once, only one succeeds" {
  with_house(firm => {
    id = firm.submit(house.sale(10 * million))
    statuses = simulate(
      only: [],
      () => tasks.map(["suzuki", "ono"], name => firm.seal(name, id, "plate-chief").status()),
    )
    expect statuses.sorted() == [201, 409] and firm.show(id).int_at("seals.size") == 1
  })
}

test "a senior approves early, and those who were skipped find it in their inboxes" {
  with_house(firm => {
    id = firm.submit(house.sale(10 * million))
    expect refusal(firm.approve_early("kato", id, "metals-director", " ")) == "422 needs_comment"
    expect refusal(firm.approve_early("suzuki", id, "plate-chief")) == "403 not_senior_enough"

    early = firm.approve_early("kato", id, "metals-director")
    expect early.text_at("status") == "under_review" and early.json_at("seals.0.is_early") == "true"
    expect early.text_at("seals.0.held.id") == "metals-director"
    expect firm.inboxes(id) == ["ito", "suzuki", "ono"]

    _ = firm.seal("ito", id, "steel-manager", :objection)
    reviewed = firm.seal("suzuki", id, "plate-chief", :concurrence)
    expect reviewed.text_at("status") == "approved" and reviewed.json_at("has_objection") == "true"
  })
}

test "the longest description fits in a request, however it's escaped" {
  with_house(firm => {
    body = `{"title":"Plate","description":"TEXT","deal":{"deal_type":"sale","department":"plate","amount_yen":1}}`
    expect firm.by("sato")
        .post("/proposals", body.replace("TEXT", `\u0041`.repeat(30_000)))
        .status()
      == 201
    expect firm.by("sato").post("/proposals", body.replace("TEXT", "A".repeat(30_001))).status()
      == 400
  })
}

test "a proxy who is named twice is listed once" {
  with_loans(firm => {
    twice = house.post("steel-manager", "steel", :general_manager, ["steel-deputy", "steel-deputy"])
    expect firm.reorganize([twice]).status() == 201
    expect firm.candidates(firm.propose("sato", house.loan()), "steel-manager") == ["ito", "abe"]
  })
}
