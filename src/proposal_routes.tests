import server/scenarios { kill, start }
import ./house { million }
import ./scene { refusal, with_house }

with scenarios

test "a submitted proposal has its route, and outlasts a crash" {
  with_house(firm => {
    id = firm.submit(house.sale(50 * million))
    kill()
    start([])

    shown = firm.show(id)
    expect shown.text_at("description") == "鋼板の販売"
      and shown.int_at("deal.amount_yen") == 50 * million
    expect shown.text_at("drafted_as.id") == "plate-clerk"
    expect shown.text_at("route.0.candidates.1.person") == firm.ids["ono"]
    expect shown.text_at("route.1.post.id") == "credit-manager"
    expect shown.text_at("route.2.duty") == "decision"
  })
}

test "a proposal is refused unless it can go all the way" {
  with_house(firm => {
    sale = house.sale(1_000 * million)
    expect refusal(firm.propose("ueda", sale)) == "403 not_in_department"
    expect refusal(firm.propose("sato", Deal { ..sale, deal_type: "loan" }))
      == "422 no_such_deal_type"
    expect refusal(firm.propose("sato", Deal { ..sale, involves: ["tax"] }))
      == "422 no_such_department"
    expect refusal(firm.propose("mori", Deal { ..sale, department: "head-office" }))
      == "409 unstaffed"

    amount = each("-1", "1.5", "1000000000000001")
    body = `{"title":"Plate","deal":{"deal_type":"sale","department":"plate","amount_yen":N}}`
    expect firm.by("sato").post("/proposals", body.replace("N", amount)).status() == 400
    expect firm.office.get("/proposals").int_at("proposals.size") == 0
  })
}

test "a proposal is read only by its drafter, its route, the line above it and the secretariat" {
  with_house(firm => {
    id = firm.submit(house.sale(50 * million))
    for (name, _) in house.staff {
      has_part = name is "sato" | "suzuki" | "ono" | "noda" | "ito" | "kato" | "mori"
      expect firm.by(name).get("/proposals/{id}").status() == if has_part { 200 } else { 404 }
      expect firm.by(name).get("/proposals").contains(id) == has_part
    }
  })
}
