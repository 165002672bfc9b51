// Scenes in which people list the seals that they've given.
import tasks
import server/scenarios { Reply, anonymous, kill, move_clock, start, wait }
import ./edition { Amendment }
import ./house { million }
import ./scene { House, answer, refusal, with_house, with_sale }

with scenarios

// Approves it later than any seal so far.
fn House.approve(self, name: Str, id: Str, post: Str, edition: Int = 1) {
  wait(1s)
  expect @seal(name, id, post, :approval, edition).status() == 201
}

fn House.seals_of(self, name: Str, query: Str = "") -> Reply { @by(name).get("/seals{query}") }

// The proposal's id and the seal's number, for each entry of a page.
fn listed(reply: Reply) -> List<(Text, Int)> {
  List.filled_by(reply.int_at("seals.size"), at => {
    (reply.text_at("seals.{at}.proposal.id"), reply.int_at("seals.{at}.seal.number"))
  })
}

const no_seals = `{"seals":[]}`

test "each person's list has their own seals, and what has become of the proposal" {
  with_sale((firm, id) => {
    firm.approve("suzuki", id, "plate-chief")
    firm.approve("ito", id, "steel-manager")

    own = firm.seals_of("suzuki")
    expect listed(own) == [(id, 1)] and own.json_at("seals.0.seal.stands") == "true"
    expect own.text_at("seals.0.seal.held.id") == "plate-chief"
    expect own.text_at("seals.0.proposal.title") == "Plate"
    expect own.text_at("seals.0.proposal.status") == "circulating"
    expect own.json_at("seals.0.seal") == firm.show(id).json_at("seals.0")
    expect own.json_at("seals.0.proposal") == firm.office.get("/proposals").json_at("proposals.0")
    expect not own.contains("proposal_id")

    expect listed(firm.seals_of("ito")) == [(id, 2)]
    expect firm.seals_of("kato").body == no_seals and firm.office.get("/seals").body == no_seals
    expect anonymous().get("/seals").status() == 401

    firm.approve("noda", id, "credit-manager")
    firm.approve("kato", id, "metals-director")
    expect firm.seals_of("suzuki").text_at("seals.0.proposal.status") == "approved"
  })
}

test "a proxy's seal is in their own list, and sending back is in nobody's" {
  with_sale((firm, id) => {
    firm.approve("ono", id, "plate-chief")
    expect firm.send_back("noda", id, "credit-manager").status() == 201

    own = firm.seals_of("ono")
    expect listed(own) == [(id, 1)] and own.text_at("seals.0.proposal.status") == "returned"
    expect own.text_at("seals.0.seal.held.id") == "plate-supervisor"
    expect own.text_at("seals.0.seal.capacity") == "proxy"
    expect own.text_at("seals.0.seal.for_post.id") == "plate-chief"
    expect firm.seals_of("suzuki").body == no_seals and firm.seals_of("noda").body == no_seals
  })
}

test "a lapsed seal is listed with the latest edition, and `stands` picks those that stand or not" {
  with_sale((firm, id) => {
    firm.approve("suzuki", id, "plate-chief")
    expect firm.send_back("ito", id, "steel-manager").status() == 201
    raise = Amendment { ..answer, title: "Thick plate", amount_yen: 300 * million }
    expect firm.amend("sato", id, raise).status() == 201
    firm.approve("suzuki", id, "plate-chief", edition: 2)

    own = firm.seals_of("suzuki")
    expect listed(own) == [(id, 2), (id, 1)]
    expect own.int_at("seals.0.seal.edition") == 2 and own.json_at("seals.0.seal.stands") == "true"
    expect own.int_at("seals.1.seal.edition") == 1 and own.json_at("seals.1.seal.stands") == "false"
    for at in 0..2 {
      expect own.text_at("seals.{at}.proposal.title") == "Thick plate"
      expect own.int_at("seals.{at}.proposal.deal.amount_yen") == 300 * million
    }

    expect listed(firm.seals_of("suzuki", "?stands=true")) == [(id, 2)]
    expect listed(firm.seals_of("suzuki", "?stands=false")) == [(id, 1)]
    expect not firm.seals_of("suzuki", "?stands=true&limit=1").contains(`"next"`)
  })
}

test "`stands` is just true or false" {
  with_house(firm => {
    others: List<Text> = ["maybe", "", "1", "0", "on", "off", "yes", "TRUE", "null", "true%20"]
    expect others.filter(it => firm.seals_of("suzuki", "?stands={it}").status() != 400) == []
  })
}

test "early approvals, objections and rejections are listed" {
  with_sale((firm, id) => {
    expect firm.approve_early("mori", id, "president", "It sails today").status() == 201
    wait(1s)
    expect firm.seal("noda", id, "credit-manager", :objection).status() == 201

    early = firm.seals_of("mori")
    expect listed(early) == [(id, 1)] and early.json_at("seals.0.seal.is_early") == "true"
    expect early.text_at("seals.0.seal.comment") == "It sails today"

    objected = firm.seals_of("noda")
    expect objected.text_at("seals.0.seal.kind") == "objection"
    expect objected.text_at("seals.0.proposal.status") == "under_review"
    expect objected.json_at("seals.0.proposal.has_objection") == "true"

    second = firm.submit_sale()
    firm.approve("suzuki", second, "plate-chief")
    expect firm.seal("noda", second, "credit-manager", :rejection).status() == 201
    both = firm.seals_of("noda")
    expect listed(both) == [(second, 2), (id, 2)]
    expect both.text_at("seals.0.seal.kind") == "rejection"
    expect both.text_at("seals.1.seal.kind") == "objection"
  })
}

test "the newest seal comes first, and a new one doesn't disturb the next page" {
  with_house(firm => {
    (a, b, c, d) = (firm.submit_sale(), firm.submit_sale(), firm.submit_sale(), firm.submit_sale())
    for id in [b, c, a] { firm.approve("suzuki", id, "plate-chief") }
    first = firm.seals_of("suzuki", "?limit=2")
    expect listed(first) == [(a, 1), (c, 1)]

    firm.approve("suzuki", d, "plate-chief")
    second = firm.seals_of("suzuki", "?limit=2&from={first.text_at("next")}")
    expect listed(second) == [(b, 1)] and not second.contains(`"next"`)

    kill()
    start([])
    expect listed(firm.seals_of("suzuki")) == [(d, 1), (a, 1), (c, 1), (b, 1)]
    expect firm.seals_of("suzuki", "?limit=0").status() == 400
  })
}

test "the list follows its owner to another post, and is refused to someone with none" {
  with_sale((firm, id) => {
    firm.approve("suzuki", id, "plate-chief")
    transfer = [house.vacate("plate-chief"), house.appoint("pipe-chief", "suzuki")]
    expect firm.reorganize(transfer).status() == 201

    own = firm.seals_of("suzuki")
    expect listed(own) == [(id, 1)] and own.json_at("seals.0.seal.stands") == "true"
    expect own.text_at("seals.0.seal.held.id") == "plate-chief"
    expect refusal(firm.seals_of("endo")) == "403 no_post"
  })
}

test "someone who can no longer read a proposal is shown their seal, and only the proposal's id" {
  with_sale((firm, id) => {
    firm.approve("suzuki", id, "plate-chief")
    transfer = [house.appoint("plate-chief", "endo"), house.appoint("pipe-chief", "suzuki")]
    expect firm.reorganize(transfer).status() == 201
    expect firm.send_back("ito", id, "steel-manager").status() == 201
    expect firm.amend("sato", id, Amendment { ..answer, title: "Secret" }).status() == 201
    expect firm.by("suzuki").get("/proposals/{id}").status() == 404

    own = firm.seals_of("suzuki")
    expect own.int_at("seals.size") == 1 and own.json_at("seals.0.seal.stands") == "false"
    expect own.json_at("seals.0")
      == "\{\"seal\":{firm.show(id).json_at("seals.0")},\"proposal_id\":\"{id}\"}"

    expect firm.reorganize([house.appoint("plate-chief", "suzuki")]).status() == 201
    expect firm.seals_of("suzuki").text_at("seals.0.proposal.title") == "Secret"
  })
}

test "a senior's seal is in their own list, and not in the holder's" {
  with_house(firm => {
    expect firm.reorganize([house.appoint("credit-manager", "sato")]).status() == 201
    id = firm.submit_sale()
    firm.approve("suzuki", id, "plate-chief")
    firm.approve("mori", id, "credit-manager")

    own = firm.seals_of("mori")
    expect listed(own) == [(id, 2)] and own.text_at("seals.0.seal.capacity") == "senior"
    expect firm.seals_of("sato").body == no_seals
  })
}

// Follows `next` from this page to the last, one entry at a time.
fn House.read_on(self, name: Str, first: Reply) -> List<(Text, Int)> {
  var page = first, entries = listed(first)
  while page.contains(`"next"`) {
    page = @seals_of(name, "?limit=1&from={page.text_at("next")}")
    entries += listed(page)
  }

  entries
}

test "in a tie, the newer proposal comes first, and then the higher number" {
  with_house(firm => {
    (a, b, c, d) = (firm.submit_sale(), firm.submit_sale(), firm.submit_sale(), firm.submit_sale())
    move_clock(-50s)  // The store's time stands still until the clock has caught up.
    for id in [b, d, a] { firm.approve("suzuki", id, "plate-chief") }
    expect firm.send_back("ito", b, "steel-manager").status() == 201
    expect firm.amend("sato", b, Amendment { ..answer, title: "Thick plate" }).status() == 201
    firm.approve("suzuki", b, "plate-chief", edition: 2)

    whole = firm.seals_of("suzuki")
    expect listed(whole) == [(d, 1), (b, 2), (b, 1), (a, 1)]
    expect whole.text_at("seals.0.seal.sealed_at") == whole.text_at("seals.3.seal.sealed_at")

    // A seal that's given between two pages may be the newest, tie with the rest or be the oldest.
    first = firm.seals_of("suzuki", "?limit=2")
    jump = each(1h, 0s, -1h)
    move_clock(jump)
    firm.approve("suzuki", c, "plate-chief")
    expect firm.read_on("suzuki", first) == listed(whole) + if jump < 0s { [(c, 1)] } else { [] }
  })
}

test "paging gives each seal once while its owner and others are sealing" {
  with_house(firm => {
    ids = List.filled_by(4, _ => firm.submit_sale())
    for id in ids[..3] { firm.approve("suzuki", id, "plate-chief") }
    earlier = listed(firm.seals_of("suzuki"))

    wait(1s)
    lists = simulate(only: [], () => tasks.map_index(3, turn => {
      if turn == 1 {
        expect firm.seal("suzuki", ids[3], "plate-chief").status() == 201
      }

      if turn == 2 {
        expect firm.seal("ito", ids[0], "steel-manager").status() == 201
      }

      firm.read_on("suzuki", firm.seals_of("suzuki", "?limit=1"))
    }))

    later = [(ids[3], 1)] + earlier
    expect lists[1] == later and lists.all(it => it == earlier or it == later)
  })
}

test "a cursor from someone else's list, or a made-up one, gives the caller's own first page" {
  with_house(firm => {
    (a, b) = (firm.submit_sale(), firm.submit_sale())
    for id in [a, b] {
      firm.approve("suzuki", id, "plate-chief")
      firm.approve("ito", id, "steel-manager")
    }

    for (name, other) in [("suzuki", "ito"), ("ito", "suzuki"), ("kato", "ito")] {
      for from in [firm.seals_of(other, "?limit=1").text_at("next"), "nonsense"] {
        expect firm.seals_of(name, "?from={from}").body == firm.seals_of(name).body
      }
    }
  })
}
