import tasks
import server/scenarios
import ./house { million }
import ./scene { refusal, with_house }

with scenarios

test "a merger reroutes an open proposal and explains its seals, which stay as they were" {
  with_house(firm => {
    (id, closed) = (firm.submit(house.sale(100 * million)), firm.submit(house.sale(1)))
    _ = firm.seal("suzuki", id, "plate-chief")
    sealed = firm.seal("ito", id, "steel-manager")
    approved = firm.seal("suzuki", closed, "plate-chief")

    merger = firm.reorganize([house.merge("plate", "pipe"), house.merge("credit", "legal")])
    shown = firm.show(id)
    expect firm.inboxes(id) == ["endo"]
    expect shown.json_at("seals.0")
      == sealed.json_at("seals.0").replace(`"stands":true`, `"stands":false`)
    expect shown.json_at("seals.1") == sealed.json_at("seals.1")
    expect firm.show(closed).body == approved.body

    revisions = firm.by("sato").get("/proposals/{id}/revisions")
    expect revisions.json_at("revisions.0") == shown.json_at("last_revision")
    expect shown.text_at("last_revision.reorganization") == merger.text_at("id")
    expect shown.text_at("last_revision.seals.0.outcome") == "post_abolished"
    expect shown.text_at("last_revision.seals.1.explanation").contains("still on the route")
    expect shown.json_at("last_revision.added_posts") == `["pipe-chief","legal-manager"]`
    expect shown.json_at("last_revision.removed_posts") == `["plate-chief","credit-manager"]`
    expect firm.by("ueda").get("/proposals/{id}/revisions").status() == 404

    _ = firm.seal("endo", id, "pipe-chief")
    _ = firm.seal("hara", id, "legal-manager")
    expect firm.seal("kato", id, "metals-director").text_at("status") == "approved"
    expect refusal(firm.propose("sato", house.sale(1))) == "422 no_such_department"
  })
}

test "a proposal that loses its decider is listed as stalled until the post is filled" {
  with_house(firm => {
    id = firm.submit(house.sale(1_000 * million))
    _ = firm.submit(house.sale(1))
    _ = firm.reorganize([house.vacate("president")])
    stalled = firm.office.get("/proposals?is_stalled=true")
    expect stalled.int_at("proposals.size") == 1 and stalled.text_at("proposals.0.id") == id

    _ = firm.reorganize([house.appoint("president", "hara")])
    expect firm.office.get("/proposals?is_stalled=true").int_at("proposals.size") == 0
    expect firm.office.get("/proposals?status=circulating").int_at("proposals.size") == 2
    expect firm.office.get("/proposals?status=approved").int_at("proposals.size") == 0
  })
}

test "a seal that races a merger is either explained or refused" {
  with_house(firm => {
    id = firm.submit(house.sale(10 * million))
    statuses = simulate(only: [], () => tasks.map_index(2, turn => {
      if turn == 0 {
        firm.seal("ono", id, "plate-chief").status()
      } else {
        firm.reorganize([house.merge("plate", "pipe")]).status()
      }
    }))

    expect statuses == [201, 201] or statuses == [404, 201]
    expect firm.show(id).int_at("last_revision.seals.size")
      == if statuses[0] == 201 { 1 } else { 0 }
    expect firm.inboxes(id) == ["endo"]
  })
}
