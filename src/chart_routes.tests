import server/scenarios { kill, start }
import ./house
import ./scene { refusal, with_house }

with scenarios

test "a transfer shows in the chart, and outlasts a crash" {
  with_house(firm => {
    id = firm.reorganize([house.vacate("pipe-clerk"), house.appoint("plate-clerk", "ueda")])
      .text_at("id")
    kill()
    start([])

    expect firm.by("ueda").get("/chart").text_at("posts.plate-clerk.holder") == firm.ids["ueda"]
    expect refusal(firm.by("sato").get("/chart")) == "403 no_post"
    expect firm.office.get("/reorganizations/{id}").text_at("changes.0.type") == "vacate"

    newest = firm.office.get("/reorganizations?limit=1")
    expect newest.text_at("reorganizations.0.id") == id
    expect firm.office.get("/reorganizations?from={newest.text_at("next")}")
        .int_at("reorganizations.size")
      == 1
  })
}

test "a reorganization with a mistake changes nothing, and says where the mistake is" {
  with_house(firm => {
    before = firm.office.get("/chart").body
    headless = firm.reorganize([house.vacate("plate-clerk"), house.abolish("plate-chief")])
    expect refusal(headless) == "422 no_such_post"
      and headless.text_at("field") == "departments.plate"
    expect refusal(firm.reorganize([house.appoint("plate-clerk", "nobody")]))
      == "422 no_such_person"
    expect firm.office.get("/chart").body == before
  })
}

test "not even the president can reorganize, or read the orders" {
  with_house(firm => {
    sent = `{"title":"Coup","changes":[{"type":"vacate","post":"legal-manager"}]}`
    expect firm.by("mori").post("/reorganizations", sent).status() == 403
    expect firm.by("mori").get("/reorganizations").status() == 403
  })
}
