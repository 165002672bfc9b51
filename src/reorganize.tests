import tasks
import server/scenarios { day, kill, start, wait }
import ./authority { Tier }
import ./house { million }
import ./scene { refusal, with_house }

with scenarios

test "a merger reroutes an open proposal and explains its seals, which stay as they were" {
  with_house(firm => {
    (id, closed) = (firm.submit(house.sale(100 * million)), firm.submit(house.sale(1)))
    _ = firm.seal("suzuki", id, "plate-chief")
    sealed = firm.seal("ito", id, "steel-manager")
    approved = firm.seal("suzuki", closed, "plate-chief")

    merger = firm.reorganize([house.merge("plate", "pipe"), house.merge("credit", "legal")])
    shown = firm.show(id)
    expect firm.inboxes(id) == ["endo"]
    expect shown.json_at("seals.0")
      == sealed.json_at("seals.0").replace(`"stands":true`, `"stands":false`)
    expect shown.json_at("seals.1") == sealed.json_at("seals.1")
    expect firm.show(closed).body == approved.body

    revisions = firm.by("sato").get("/proposals/{id}/revisions")
    expect revisions.json_at("revisions.0") == shown.json_at("last_revision")
    expect shown.text_at("last_revision.reorganization") == merger.text_at("id")
    expect shown.text_at("last_revision.seals.0.outcome") == "post_abolished"
    expect shown.text_at("last_revision.seals.1.explanation").contains("still on the route")
    expect shown.json_at("last_revision.added_posts") == `["pipe-chief","legal-manager"]`
    expect shown.json_at("last_revision.removed_posts") == `["plate-chief","credit-manager"]`
    expect firm.by("ueda").get("/proposals/{id}/revisions").status() == 404

    _ = firm.seal("endo", id, "pipe-chief")
    _ = firm.seal("hara", id, "legal-manager")
    expect firm.seal("kato", id, "metals-director").text_at("status") == "approved"
    expect refusal(firm.propose("sato", house.sale(1))) == "422 no_such_department"
  })
}

test "a proxy's seal outlasts a ban on proxies, and a lapsed seal doesn't come back with its check" {
  with_house(firm => {
    id = firm.submit(house.sale(50 * million))
    _ = firm.seal("ono", id, "plate-chief")
    _ = firm.seal("noda", id, "credit-manager")

    no_proxies = house.sales_tiers.map(tier => Tier { ..tier, proxies: :forbidden })
    _ = firm.reorganize([house.sales_rules([], no_proxies)])
    changed = firm.show(id)
    expect changed.text_at("last_revision.seals.0.outcome") == "stands"
    expect changed.text_at("last_revision.seals.1.outcome") == "not_required"
    expect firm.inboxes(id) == ["ito"]

    _ = firm.reorganize([house.sales_rules([house.credit_check])])
    restored = firm.show(id)
    expect firm.inboxes(id) == ["noda"] and restored.json_at("seals.1.stands") == "false"
    expect restored.int_at("last_revision.seals.size") == 1
    expect restored.int_at("last_revision.seals.0.seal") == 1

    again = firm.seal("noda", id, "credit-manager")
    expect List.filled_by(3, at => again.json_at("seals.{at}.stands")) == ["true", "false", "true"]
  })
}

test "a seal that races a merger is either explained or refused" {
  with_house(firm => {
    id = firm.submit(house.sale(10 * million))
    statuses = simulate(only: [], () => tasks.map_index(2, turn => {
      if turn == 0 {
        firm.seal("ono", id, "plate-chief").status()
      } else {
        firm.reorganize([house.merge("plate", "pipe")]).status()
      }
    }))

    expect statuses == [201, 201] or statuses == [404, 201]
    expect firm.show(id).int_at("last_revision.seals.size")
      == if statuses[0] == 201 { 1 } else { 0 }
    expect firm.inboxes(id) == ["endo"]
  })
}

test "a scheduled transfer takes effect at its time, and not before" {
  with_house(firm => {
    id = firm.submit(house.sale(1))
    transfer = firm.reorganize([house.appoint("plate-chief", "ueda")], Clock.now() + day)
    expect transfer.text_at("stage") == "scheduled"
    wait(day - 10s)
    expect firm.inboxes(id) == ["suzuki", "ono"]

    wait(11s)
    expect firm.inboxes(id) == ["ono", "ueda"]
    expect refusal(firm.seal("suzuki", id, "plate-chief")) == "403 no_post"
    expect refusal(firm.cancel(transfer)) == "409 not_scheduled"
  })
}

test "reorganizations that fell due while the server was down take effect in order" {
  with_house(firm => {
    (id, tomorrow) = (firm.submit(house.sale(1)), Clock.now() + day)
    _ = firm.reorganize([house.appoint("pipe-chief", "abe")], tomorrow + 1h)
    _ = firm.reorganize([house.appoint("pipe-chief", "hara")], tomorrow + 1h)
    _ = firm.reorganize([house.merge("plate", "pipe"), house.vacate("pipe-chief")], tomorrow)
    kill()
    wait(2 * day)
    start([])

    wait(1s)
    expect firm.inboxes(id) == ["hara"] and firm.show(id).int_at("last_revision.number") == 3
  })
}

test "nothing may be ordered or canceled that would break a scheduled reorganization" {
  with_house(firm => {
    tomorrow = Clock.now() + day
    addition = firm.reorganize([house.post("adviser", "plate", :staff)], tomorrow)
    expect refusal(firm.reorganize([house.appoint("adviser", "ueda")])) == "422 no_such_post"

    appointment = firm.reorganize([house.appoint("adviser", "ueda")], tomorrow + day)
    expect refusal(firm.cancel(addition)) == "409 breaks_schedule"
    expect refusal(firm.reorganize([house.merge("plate", "pipe")])) == "409 breaks_schedule"

    expect firm.cancel(appointment).text_at("stage") == "canceled"
    expect firm.cancel(addition).status() == 200
    wait(3 * day)
    expect not firm.office.get("/chart").contains("adviser")
  })
}

test "a reorganization can't be backdated, and a full schedule still takes one for today" {
  with_house(firm => {
    leaving = [house.vacate("pipe-clerk")]
    expect refusal(firm.reorganize(leaving, Clock.now() - 1s)) == "422 backdated"

    distant = Clock.now() + 365_000 * day
    for _ in 0..50 { expect firm.reorganize(leaving, distant).status() == 201 }
    expect refusal(firm.reorganize(leaving, distant)) == "409 schedule_full"
    expect firm.reorganize(leaving).text_at("stage") == "in_effect"
  })
}
