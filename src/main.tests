// Tests of the server as a whole. Each feature's scenes are beside its routes.
import tasks
import server/access_test { Customer }
import server/request_search
import server/scenarios { TestClient, anonymous, becomes_true, wait }
import ./edition { Amendment }
import ./house { million }
import ./scene { House, log_in, with_house, with_server }

with scenarios

test "a new house has an empty chart, which a stranger can't read" {
  with_server(() => {
    expect log_in("office").get("/chart").json_at("posts") == `{}`
    expect anonymous().get("/chart").status() == 401
  })
}

fn keyed(client: TestClient, key: Str) -> TestClient { client.with_header("idempotency-key", key) }

// This runs many times, with a crash, a power loss or a disk fault at each write in turn.
test "whatever fails, a merger is all or nothing, and a seal is saved once" {
  set_time_limit(5m)
  with_house(firm => {
    ids = [firm.submit(house.sale(10 * million)), firm.submit(house.sale(50 * million))]
    retrying = House {
      ..firm,
      office: keyed(firm.office, "merger"),
      clients: Map.of_pairs([("suzuki", keyed(firm.by("suzuki"), "seal"))]),
    }

    merger = [house.merge("credit", "legal")]
    replies = simulate(() => tasks.map_index(2, turn => {
      if turn == 0 {
        retrying.reorganize(merger)
      } else {
        retrying.seal("suzuki", ids[1], "plate-chief")
      }
    }))

    has_merged = not firm.office.get("/chart").json_at("posts").contains("credit-manager")
    if replies[0].end is :status(201) { expect has_merged }
    if replies[1].end is :status(201) { expect firm.show(ids[1]).int_at("seals.size") == 1 }
    expect firm.show(ids[1]).json_at("route").contains("credit-manager") == not has_merged
    for id in ids { expect firm.show(id).contains("last_revision") == has_merged }

    expect retrying.reorganize(merger).status() == 201
    expect retrying.seal("suzuki", ids[1], "plate-chief").status() == 201
    expect firm.show(ids[1]).int_at("seals.size") == 1
    expect firm.show(ids[1]).int_at("last_revision.number") == 1
  })
}

test "whatever fails, an amendment is all or nothing, and is made once" {
  set_time_limit(5m)
  with_house(firm => {
    id = firm.submit(house.sale(10 * million))
    _ = firm.seal("suzuki", id, "plate-chief")
    _ = firm.send_back("ito", id, "steel-manager")
    retrying = House { ..firm, clients: Map.of_pairs([("sato", keyed(firm.by("sato"), "amend"))]) }
    rewording = Amendment { note: "Mended", description: "More" }
    reply = simulate(() => retrying.amend("sato", id, rewording))

    shown = firm.show(id)
    is_amended = shown.int_at("edition") == 2
    if reply.end is :status(201) { expect is_amended }
    expect (shown.text_at("description") == "More") == is_amended
    expect (shown.json_at("seals.0.stands") == "false") == is_amended
    expect shown.contains("last_revision") == is_amended

    expect retrying.amend("sato", id, rewording).status() == 201
    expect firm.office.get("/proposals/{id}/editions").int_at("editions.size") == 2
  })
}

test "whatever fails, a scheduled merger takes effect once" {
  set_time_limit(5m)
  with_house(firm => {
    id = firm.submit(house.sale(1))
    _ = firm.reorganize([house.merge("plate", "pipe")], Clock.now() + 10s)
    simulate(() => wait(20s))
    expect becomes_true(5m, () => firm.show(id).text_at("route.0.post.id") == "pipe-chief")
    expect firm.show(id).int_at("last_revision.number") == 1
  })
}

// Takes proposals through each kind of step, for the search below to replay in other ways.
fn busy_house(_name: Str) -> Customer {
  // The search may set up a second customer, but a server has only one house.
  if log_in("office").get("/chart").contains("president") {
    return Customer { people: [log_in("ueda")] }
  }

  firm = scene.found_house()
  (first, second) = (firm.submit(house.sale(50 * million)), firm.submit(house.sale(10 * million)))
  _ = firm.seal("ono", first, "plate-chief")
  third = firm.submit(house.sale(10 * million))
  _ = firm.send_back("ono", third, "plate-chief")
  _ = firm.amend("sato", third)
  _ = firm.approve_early("kato", second, "metals-director")
  _ = firm.seal("ito", second, "steel-manager", :objection)
  _ = firm.withdraw("sato", firm.submit(house.sale(1)))
  _ = firm.by("endo")
    .post("/password", `{"old_password":"endo password","new_password":"a longer one"}`)
  _ = scene.join(firm.reset("abe"))
  _ = firm.cancel(firm.reorganize([house.vacate("president")], Clock.now() + 1h))
  _ = firm.reorganize([house.merge("credit", "legal")], Clock.now() + 1h)
  _ = firm.reorganize([house.appoint("plate-chief", "ito")])
  Customer {
    people: [firm.office] + ["sato", "ono", "noda", "ito", "kato"].map(name => firm.by(name)),
  }
}

// This fails if a generated request breaks a rule in state/rules.stet, panics or gets a 500.
test "no sequence of requests breaks a rule" (seed: request_search.Seed) {
  set_time_limit(5m)
  request_search.run(with_server, seed, busy_house, requests: 400)
}
