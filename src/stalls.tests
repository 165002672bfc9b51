// Scenes in which a check has nobody, until an order or a seal frees someone.
import server/scenarios
import ./checks { Deal }
import ./house { million }
import ./scene { House, refusal, with_house }

with scenarios

test "a proposal that loses its decider is listed as stalled until the post is filled" {
  with_house(firm => {
    id = firm.submit(house.sale(1_000 * million))
    _ = firm.submit(house.sale(1))
    _ = firm.reorganize([house.vacate("president")])
    stalled = firm.office.get("/proposals?is_stalled=true")
    expect stalled.int_at("proposals.size") == 1 and stalled.text_at("proposals.0.id") == id

    _ = firm.reorganize([house.appoint("president", "hara")])
    expect firm.office.get("/proposals?is_stalled=true").int_at("proposals.size") == 0
    expect firm.office.get("/proposals?status=circulating").int_at("proposals.size") == 2
    expect firm.office.get("/proposals?status=approved").int_at("proposals.size") == 0
  })
}

// Ito holds two of the posts that owe a review, and nobody is left for the lower.
fn House.stall_review(self) -> Text {
  _ = @reorganize([house.appoint("plate-chief", "ito"), house.vacate("plate-supervisor")])
  id = @submit_sale()
  expect @approve_early("mori", id, "president").json_at("is_stalled") == "true"
  id
}

test "a holder whom a proxy's seal has freed gets their other post's check" {
  with_house(firm => {
    id = firm.stall_review()
    freed = firm.seal("abe", id, "steel-manager", :concurrence)
    expect freed.json_at("is_stalled") == "false" and freed.int_at("last_revision.number") == 1
    expect firm.inboxes(id) == ["noda", "kato", "ito"]

    _ = firm.seal("noda", id, "credit-manager", :concurrence)
    _ = firm.seal("kato", id, "metals-director", :concurrence)
    expect firm.seal("ito", id, "plate-chief", :concurrence).text_at("status") == "approved"
  })
}

test "a holder who seals their own check isn't freed for another" {
  with_house(firm => {
    id = firm.stall_review()
    expect firm.seal("ito", id, "steel-manager", :concurrence).json_at("is_stalled") == "true"
    expect refusal(firm.seal("ito", id, "plate-chief", :concurrence)) == "403 not_independent"
  })
}

test "a senior whom a proxy's seal has freed stands in for a vacant post" {
  with_house(firm => {
    id = firm.submit(Deal { ..house.sale(200 * million), involves: ["legal"] })
    _ = firm.reorganize([house.appoint("plate-chief", "mori"), house.vacate("legal-manager")])
    expect firm.show(id).json_at("is_stalled") == "true"

    freed = firm.seal("ono", id, "plate-chief")
    expect freed.json_at("is_stalled") == "false" and freed.int_at("last_revision.number") == 1
    expect firm.inboxes(id) == ["mori", "noda", "ito", "abe"]
    expect firm.seal("mori", id, "legal-manager").text_at("seals.1.capacity") == "senior"

    _ = firm.seal("ito", id, "steel-manager")
    _ = firm.seal("noda", id, "credit-manager")
    expect firm.seal("kato", id, "metals-director").text_at("status") == "approved"
  })
}

test "a senior whom a proxy's seal has freed takes over a check, so that another can be staffed" {
  with_house(firm => {
    id = firm.submit(Deal { ..house.sale(million), involves: ["pipe", "legal", "steel"] })
    _ = firm.reorganize([
      house.post("pipe-chief", "pipe", :section_chief, ["pipe-clerk"]),
      house.appoint("pipe-chief", "kato"),
      house.vacate("legal-manager"),
      house.vacate("steel-manager"),
      house.vacate("steel-deputy"),
    ])

    stalled = firm.show(id)
    expect firm.candidates(stalled, "legal-manager").is_empty()
    expect firm.candidates(stalled, "steel-manager") == ["mori"]
    expect scene.capacity(stalled, "steel-manager") == "senior"
    for yes in ["true", "1"] {
      expect firm.office.get("/proposals?is_stalled={yes}").text_at("proposals.0.id") == id
    }

    freed = firm.seal("ueda", id, "pipe-chief")
    expect freed.json_at("is_stalled") == "false" and freed.int_at("last_revision.number") == 1
    for (post, name) in [("steel-manager", "kato"), ("legal-manager", "mori")] {
      expect firm.candidates(freed, post) == [name] and scene.capacity(freed, post) == "senior"
    }
  })
}
