import server/scenarios { kill, start }
import ./changes { SetDealType }
import ./house
import ./scene { refusal, with_house }

with scenarios

test "a transfer shows in the chart, and outlasts a crash" {
  with_house(firm => {
    id = firm.reorganize([house.vacate("pipe-clerk"), house.appoint("plate-clerk", "ueda")])
      .text_at("id")
    kill()
    start([])

    expect firm.by("ueda").get("/chart").text_at("posts.plate-clerk.holder") == firm.ids["ueda"]
    expect refusal(firm.by("sato").get("/chart")) == "403 no_post"
    expect firm.office.get("/reorganizations/{id}").text_at("changes.0.type") == "vacate"

    newest = firm.office.get("/reorganizations?limit=1")
    expect newest.text_at("reorganizations.0.id") == id
    expect firm.office.get("/reorganizations?from={newest.text_at("next")}")
        .int_at("reorganizations.size")
      == 1
  })
}

test "a reorganization with a mistake changes nothing, and says where the mistake is" {
  with_house(firm => {
    before = firm.office.get("/chart").body
    headless = firm.reorganize([house.vacate("plate-clerk"), house.abolish("plate-chief")])
    expect refusal(headless) == "422 no_such_post"
      and headless.text_at("field") == "departments.plate"
    expect refusal(firm.reorganize([house.appoint("plate-clerk", "nobody")]))
      == "422 no_such_person"
    expect firm.office.get("/chart").body == before
  })
}

test "not even the president can reorganize, or read the orders" {
  with_house(firm => {
    sent = `{"title":"Coup","changes":[{"type":"vacate","post":"legal-manager"}]}`
    expect firm.by("mori").post("/reorganizations", sent).status() == 403
    expect firm.by("mori").get("/reorganizations").status() == 403
  })
}

test "an order has 1 to 2,000 changes" {
  with_house(firm => {
    for (count, status) in [(2_000, 201), (2_001, 400), (0, 400)] {
      expect firm.reorganize(List.filled(count, house.vacate("pipe-clerk"))).status() == status
    }
  })
}

fn new_deal_type(number: Int) -> Change {
  :set_deal_type(SetDealType { deal_type: "type-{number}", name: "More", tiers: house.sales_tiers })
}

test "a chart has up to 200 types of deal, which can still be redefined" {
  with_house(firm => {
    expect firm.reorganize(List.filled_by(199, new_deal_type)).status() == 201
    one_more = firm.reorganize([new_deal_type(199)])
    expect refusal(one_more) == "422 too_many" and one_more.text_at("field") == "deal_types"
    expect firm.reorganize([house.sales_rules([])]).status() == 201
  })
}
