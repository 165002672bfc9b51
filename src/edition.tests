// Scenes in which a proposal is sent back and amended.
import tasks
import server/scenarios { Reply, kill, move_clock, start, wait }
import ./chart { Id }
import ./checks { Deal }
import ./house { million }
import ./scene { House, answer, refusal, with_house, with_sale }

with scenarios

// Suzuki, Ito and Noda approve the sale, and Kato sends it back.
fn with_returned_sale(keep_seals: Bool, scene: fn(House, Text)) {
  with_sale((firm, id) => {
    expect firm.seal("suzuki", id, "plate-chief").status() == 201
    expect firm.seal("ito", id, "steel-manager").status() == 201
    expect firm.seal("noda", id, "credit-manager").status() == 201
    expect firm.send_back("kato", id, "metals-director", keep_seals).status() == 201
    scene(firm, id)
  })
}

// What the latest revision says of each seal.
fn outcomes(shown: Reply) -> List<Text> {
  List.filled_by(
    shown.int_at("last_revision.seals.size"),
    at => shown.text_at("last_revision.seals.{at}.outcome"),
  )
}

test "a proposal that's sent back waits on its drafter alone, and can be withdrawn" {
  with_returned_sale(true, (firm, id) => {
    kill()
    start([])
    shown = firm.show(id)
    expect shown.text_at("status") == "returned" and shown.int_at("seals.size") == 3
    expect shown.text_at("sent_back.owner") == firm.ids["kato"]
    expect shown.text_at("sent_back.comment") == "要再考"
    expect shown.json_at("sent_back.keep_seals") == "true"
    expect shown.is_time_near("sent_back.sent_at", 0s)
    expect firm.inboxes(id) == ["sato"] and shown.int_at("waiting_on.size") == 1
    expect firm.office.get("/proposals?status=returned").text_at("proposals.0.id") == id

    expect refusal(firm.seal("kato", id, "metals-director")) == "409 not_circulating"
    expect refusal(firm.seal("kato", id, "metals-director", :rejection)) == "409 not_circulating"
    expect refusal(firm.approve_early("mori", id, "president")) == "409 not_circulating"
    expect refusal(firm.send_back("kato", id, "metals-director")) == "409 not_circulating"

    withdrawn = firm.withdraw("sato", id)
    expect withdrawn.text_at("status") == "withdrawn" and not withdrawn.contains("sent_back")
    expect firm.inboxes(id).is_empty()
  })
}

test "sending back is refused as a rejection would be" {
  with_sale((firm, id) => {
    _ = firm.seal("suzuki", id, "plate-chief")
    for (name, post, why) in [
      ("kato", "metals-director", "409 out_of_turn"),
      ("suzuki", "plate-chief", "409 already_sealed"),
      ("mori", "president", "409 not_on_route"),
      ("mori", "credit-manager", "403 not_your_check"),
      ("sato", "credit-manager", "403 not_independent"),
      ("ueda", "credit-manager", "404 not_found"),
      ("noda", "credit-manager", "409 stale_edition"),
    ] {
      expect refusal(firm.send_back(name, id, post, edition: 2)) == why
      expect refusal(firm.seal(name, id, post, :rejection, edition: 2)) == why
    }

    path = "/proposals/{id}/return"
    for body in [`{"post":"credit-manager"}`, `{"post":"credit-manager","comment":" \u3000"}`] {
      expect refusal(firm.by("noda").post(path, body)) == "422 needs_comment"
    }

    returned = firm.by("noda").post(path, `{"post":"credit-manager","comment":"Why?"}`)
    expect returned.status() == 201 and returned.json_at("sent_back.keep_seals") == "false"
  })
}

test "a reorganization leaves it returned, and stalled while its drafter holds no post" {
  with_returned_sale(true, (firm, id) => {
    _ = firm.reorganize([house.merge("credit", "legal")])
    shown = firm.show(id)
    expect shown.text_at("status") == "returned" and shown.json_at("is_stalled") == "false"
    expect shown.text_at("last_revision.seals.2.outcome") == "post_abolished"

    _ = firm.reorganize([house.vacate("plate-clerk")])
    expect firm.show(id).json_at("is_stalled") == "true"
    expect firm.office.get("/proposals?is_stalled=true").text_at("proposals.0.id") == id

    _ = firm.reorganize([house.appoint("pipe-clerk", "sato")])
    expect firm.show(id).json_at("is_stalled") == "false"

    amended = firm.amend("sato", id, Amendment { ..answer, description: "厚板の販売" })
    expect outcomes(amended) == ["stands", "stands"] and firm.inboxes(id) == ["hara"]
    expect amended.text_at("drafted_as.id") == "plate-clerk"
  })
}

test "when a holder seals as their proxy sends it back, only one succeeds" {
  with_sale((firm, id) => {
    statuses = simulate(only: [], () => tasks.map_index(2, turn => {
      if turn == 0 {
        firm.seal("suzuki", id, "plate-chief").status()
      } else {
        firm.send_back("ono", id, "plate-chief").status()
      }
    }))

    shown = firm.show(id)
    expect statuses.sorted() == [201, 409]
    expect (shown.text_at("status"), shown.int_at("seals.size"))
      == if statuses[0] == 201 { ("circulating", 1) } else { ("returned", 0) }
  })
}

test "seals that were to be kept stand through a new title" {
  with_returned_sale(true, (firm, id) => {
    retitling = Amendment { ..answer, title: "Thick plate" }
    expect refusal(firm.amend("ito", id, retitling)) == "403 not_drafter"
    expect refusal(firm.amend("ueda", id, retitling)) == "404 not_found"
    expect refusal(firm.office.post("/proposals/{id}/amendments", `{"note":"So"}`))
      == "403 not_drafter"

    amended = firm.amend("sato", id, retitling)
    expect amended.status() == 201 and amended.text_at("status") == "circulating"
    expect amended.int_at("edition") == 2 and not amended.contains("sent_back")
    expect amended.text_at("title") == "Thick plate"
      and amended.text_at("description") == "鋼板の販売"
    expect amended.int_at("last_revision.edition") == 2 and not amended.contains("reorganization")
    for at in 0..3 {
      expect amended.json_at("seals.{at}.stands") == "true"
        and amended.int_at("seals.{at}.edition") == 1
    }

    expect refusal(firm.seal("kato", id, "metals-director")) == "409 stale_edition"
    approved = firm.seal("kato", id, "metals-director", edition: 2)
    expect approved.text_at("status") == "approved" and approved.int_at("seals.3.edition") == 2
  })
}

test "other seals lapse for new wording, and stay on record" {
  with_returned_sale(false, (firm, id) => {
    amended = firm.amend(
      "sato",
      id,
      each(Amendment { ..answer, description: "" }, Amendment { ..answer, title: "Pipe" }),
    )
    expect outcomes(amended) == ["amended", "amended", "amended"]
    for at in 0..3 { expect amended.json_at("seals.{at}.stands") == "false" }
    expect firm.inboxes(id) == ["suzuki", "ono"]
  })
}

test "giving a field its present value isn't a change" {
  with_returned_sale(false, (firm, id) => {
    same = Amendment { ..answer, title: "Plate" }
    amended = firm.amend("sato", id, each(same, Amendment {
      ..same,
      description: "鋼板の販売",
      amount_yen: 200 * million,
    }))

    expect outcomes(amended) == ["stands", "stands", "stands"] and firm.inboxes(id) == ["kato"]
  })
}

test "a larger amount costs every seal, and goes to the post that it calls for" {
  with_returned_sale(true, (firm, id) => {
    amended = firm.amend("sato", id, Amendment { ..answer, amount_yen: 1_000 * million })
    expect outcomes(amended) == ["amended", "amended", "amended"]
    expect amended.json_at("last_revision.added_posts") == `["president"]`
    expect amended.text_at("route.4.post.id") == "president"
      and amended.text_at("route.4.duty") == "decision"
    expect firm.inboxes(id) == ["suzuki"]
  })
}

test "a smaller amount costs every seal too" {
  with_returned_sale(true, (firm, id) => {
    amended = firm.amend("sato", id, Amendment { ..answer, amount_yen: 40 * million })
    expect outcomes(amended) == ["amended", "amended", "amended"]
    expect amended.json_at("last_revision.removed_posts") == `["credit-manager","metals-director"]`
    expect firm.seal("suzuki", id, "plate-chief", edition: 2).text_at("status") == "circulating"
    expect firm.seal("ito", id, "steel-manager", edition: 2).text_at("status") == "approved"
  })
}

test "a zero-width space is a comment but no title, and a yen less drops whoever sent it back" {
  with_house(firm => {
    id = firm.submit(house.sale(50 * million))
    path = "/proposals/{id}"
    _ = firm.seal("suzuki", id, "plate-chief")
    returned = firm.by("noda").post("{path}/return", `{"post":"credit-manager","comment":"\u200b"}`)
    expect returned.text_at("status") == "returned"
    untitled = `{"note":"So","title":"\u200b"}`
    expect firm.by("sato").post("{path}/amendments", untitled).status() == 400

    amended = firm.amend("sato", id, Amendment { ..answer, amount_yen: 49_999_999 })
    expect outcomes(amended) == ["amended"]
    expect amended.json_at("last_revision.removed_posts") == `["credit-manager"]`
    expect firm.by("noda").get(path).status() == 404
    expect firm.by("noda").get("{path}/editions").status() == 404

    editions = firm.by("sato").get("{path}/editions")
    expect editions.text_at("editions.0.sent_back.owner") == firm.ids["noda"]
  })
}

test "adding a department costs no seal" {
  with_returned_sale(false, (firm, id) => {
    expect refusal(firm.amend("sato", id, Amendment { ..answer, also_involves: ["nowhere"] }))
      == "422 no_such_department"
    amended = firm.amend("sato", id, Amendment { ..answer, also_involves: ["legal"] })
    expect outcomes(amended) == ["stands", "stands", "stands"] and firm.inboxes(id) == ["hara"]
    expect refusal(firm.seal("kato", id, "metals-director", edition: 2)) == "409 out_of_turn"
    expect firm.seal("hara", id, "legal-manager", edition: 2).status() == 201
    expect firm.seal("kato", id, "metals-director", edition: 2).text_at("status") == "approved"
  })
}

test "an amendment that would be stalled is refused, and changes nothing" {
  with_returned_sale(false, (firm, id) => {
    _ = firm.reorganize([house.vacate("legal-manager"), house.vacate("president")])
    before = firm.show(id)
    expect refusal(firm.amend("sato", id, Amendment { ..answer, also_involves: ["legal"] }))
      == "409 unstaffed"
    expect before.text_at("status") == "returned" and before.int_at("edition") == 1
    expect firm.show(id).body == before.body
  })
}

test "an early approval names its edition, and then nothing is sent back or amended" {
  with_sale((firm, id) => {
    _ = firm.seal("suzuki", id, "plate-chief")
    expect refusal(firm.amend("sato", id)) == "409 not_returned"
    expect firm.send_back("noda", id, "credit-manager").status() == 201
    expect firm.amend("sato", id, Amendment { ..answer, amount_yen: 300 * million }).status() == 201
    expect firm.seal("suzuki", id, "plate-chief", edition: 2).status() == 201

    expect refusal(firm.seal("ito", id, "steel-manager", edition: 1)) == "409 stale_edition"
    expect refusal(firm.approve_early("mori", id, "president", edition: 1)) == "409 stale_edition"
    early = firm.approve_early("mori", id, "president", edition: 2)
    expect early.text_at("status") == "under_review" and early.int_at("seals.2.edition") == 2
    expect refusal(firm.send_back("ito", id, "steel-manager", edition: 2)) == "409 not_circulating"
    expect refusal(firm.amend("sato", id)) == "409 not_returned"
    expect refusal(firm.seal("ito", id, "steel-manager", :concurrence)) == "409 stale_edition"
  })
}

test "a proxy can send it back until edition 10, and still approve it" {
  with_sale((firm, id) => {
    for edition in 1..10 {
      returned = firm.send_back("ono", id, "plate-chief", edition: edition)
      expect returned.text_at("sent_back.held.id") == "plate-supervisor"
      expect returned.text_at("sent_back.for_post.id") == "plate-chief"
      expect returned.text_at("sent_back.capacity") == "proxy"
      expect firm.candidates(firm.amend("sato", id), "plate-chief") == ["suzuki", "ono"]
    }

    expect firm.show(id).int_at("edition") == 10
    expect refusal(firm.send_back("ono", id, "plate-chief", edition: 9)) == "409 stale_edition"
    expect refusal(firm.send_back("ono", id, "plate-chief", edition: 10)) == "409 too_many_editions"
    expect firm.seal("ono", id, "plate-chief", edition: 10).status() == 201
  })
}

test "its readers see each edition, and how it was sent back" {
  with_returned_sale(true, (firm, id) => {
    path = "/proposals/{id}/editions"
    (returned, first) = (firm.show(id), firm.by("noda").get(path))
    expect first.int_at("editions.size") == 1 and first.text_at("editions.0.note") == ""
    expect first.json_at("editions.0.made_at") == returned.json_at("submitted_at")
    expect first.json_at("editions.0.sent_back") == returned.json_at("sent_back")

    wait(1m)
    amended = firm.amend("sato", id, Amendment { ..answer, title: "Thick plate" })
    expect firm.seal("kato", id, "metals-director", edition: 2).text_at("status") == "approved"
    kill()
    start([])

    both = firm.by("noda").get(path)
    expect both.int_at("editions.size") == 2
      and both.json_at("editions.0") == first.json_at("editions.0")
    expect both.text_at("editions.0.title") == "Plate"
      and both.text_at("editions.0.sent_back.comment") == "要再考"
    expect both.int_at("editions.1.number") == 2
      and both.text_at("editions.1.title") == "Thick plate"
    expect both.text_at("editions.1.description") == "鋼板の販売"
      and both.text_at("editions.1.note") == "修正済み"
    expect both.json_at("editions.1.deal") == amended.json_at("deal")
    expect both.json_at("editions.1.made_at") == amended.json_at("last_revision.revised_at")
    expect not both.json_at("editions.1").contains("sent_back")
    expect amended.json_at("submitted_at") == returned.json_at("submitted_at")
    expect firm.by("ueda").get(path).status() == 404
  })
}

test "each amendment builds on the last, and goes by how it was last sent back" {
  with_returned_sale(true, (firm, id) => {
    rewording = Amendment { ..answer, description: "厚板の販売" }
    expect outcomes(firm.amend("sato", id, rewording)) == ["stands", "stands", "stands"]
    _ = firm.send_back("kato", id, "metals-director", edition: 2)
    expect outcomes(firm.amend("sato", id, each(answer, rewording)))
      == ["stands", "stands", "stands"]

    // Going back to the wording that they were given on is a change like any other.
    _ = firm.send_back("kato", id, "metals-director", edition: 3)
    restored = firm.amend("sato", id, Amendment { ..answer, description: "鋼板の販売" })
    expect outcomes(restored) == ["amended", "amended", "amended"]

    _ = firm.send_back("suzuki", id, "plate-chief", edition: 4)
    _ = firm.withdraw("sato", id)
    listed = firm.office.get("/proposals/{id}/editions")
    expect List.filled_by(4, at => listed.text_at("editions.{at}.description"))
      == ["鋼板の販売", "厚板の販売", "厚板の販売", "鋼板の販売"]
    expect listed.text_at("editions.3.sent_back.owner") == firm.ids["suzuki"]
  })
}

test "an amendment is checked as a submission is, and needs a note" {
  with_returned_sale(true, (firm, id) => {
    (path, before) = ("/proposals/{id}/amendments", firm.show(id))
    for body in [`{"title":"Pipe"}`, `{"note":"\u3000"}`] {
      expect refusal(firm.by("sato").post(path, body)) == "422 needs_comment"
    }

    expect firm.by("sato").post(path, `{"note":"N"}`.replace("N", "A".repeat(3_001))).status()
      == 400
    for field in [
      `"title":" "`,
      `"description":null`,
      `"description":"D"`.replace("D", "A".repeat(30_001)),
      `"amount_yen":-1`,
      `"amount_yen":1000000000000001`,
      `"also_involves":["Legal"]`,
    ] {
      expect refusal(firm.by("sato").post(path, `{"note":"So",F}`.replace("F", field)))
        == "400 bad_request"
    }

    for field in [`"involves":[]`, `"department":"pipe"`, `"deal_type":"loan"`] {
      expect refusal(firm.by("sato").post(path, `{"note":"So",F}`.replace("F", field)))
        == "400 unknown_name"
    }

    expect firm.show(id).body == before.body
  })
}

test "the longest amendment fits in a request, however it's escaped" {
  with_returned_sale(true, (firm, id) => {
    body = `{"note":"N","title":"T","description":"D"}`
      .replace("N", `\u0041`.repeat(3_000))
      .replace("T", `\u0041`.repeat(300))
      .replace("D", `\u0041`.repeat(30_000))
    expect firm.by("sato").post("/proposals/{id}/amendments", body.pad_end(205_000)).status() == 201
  })
}

test "departments are added at the end, once each, up to ten" {
  with_house(firm => {
    nine: List<Id> = ["pipe"] + List.filled<Id>(8, "plate")
    id = firm.submit(Deal { ..house.sale(200 * million), involves: nine })
    _ = firm.send_back("suzuki", id, "plate-chief")
    two_more = Amendment { ..answer, also_involves: ["legal", "credit"] }
    expect refusal(firm.amend("sato", id, two_more)) == "400 bad_request"

    one_more = Amendment { ..answer, also_involves: nine + ["legal", "pipe", "legal"] }
    expect firm.amend("sato", id, one_more).json_at("deal.involves")
      == json.encode(nine + ["legal"])
  })
}

test "a proposal can be amended after its departments have merged, but can't add one that has" {
  with_house(firm => {
    id = firm.submit(Deal { ..house.sale(200 * million), involves: ["credit"] })
    _ = firm.send_back("suzuki", id, "plate-chief")
    _ = firm.reorganize([house.merge("plate", "pipe"), house.merge("credit", "legal")])
    expect refusal(firm.amend("sato", id, Amendment { ..answer, also_involves: ["plate"] }))
      == "422 no_such_department"

    amended = firm.amend("sato", id, Amendment { ..answer, also_involves: ["credit"] })
    expect amended.json_at("deal.involves") == `["credit"]`
      and amended.text_at("deal.department") == "plate"
    expect firm.inboxes(id) == ["endo"]
  })
}

test "a drafter who holds no post can't amend, even from the secretariat" {
  with_house(firm => {
    name = each("sato", "office")
    _ = firm.reorganize([house.appoint("plate-clerk", scene.look_up(firm.office, name).id)])
    id = firm.propose(name, house.sale(1)).text_at("id")
    _ = firm.reorganize([house.vacate("plate-clerk")])
    expect firm.send_back("suzuki", id, "plate-chief").json_at("is_stalled") == "true"
    expect refusal(firm.amend(name, id)) == "403 no_post"
  })
}

test "nothing is sent back or amended while a reorganization is overdue" {
  with_returned_sale(true, (firm, id) => {
    other = firm.submit(house.sale(1))
    _ = firm.reorganize([house.vacate("pipe-clerk")], Clock.now() + 1h)
    wait(1s)
    move_clock(1h)
    reply = if each(true, false) {
      firm.amend("sato", id)
    } else {
      firm.send_back("ono", other, "plate-chief")
    }

    expect refusal(reply) == "503 reorganizing"
  })
}

test "a seal that races two amendments never lands on the new edition, and only one is made" {
  with_returned_sale(true, (firm, id) => {
    statuses = simulate(only: [], () => tasks.map_index(3, turn => {
      if turn == 0 {
        firm.seal("kato", id, "metals-director").status()
      } else {
        firm.amend("sato", id, Amendment { ..answer, title: "Plate {turn}" }).status()
      }
    }))

    expect statuses == [409, 201, 409] or statuses == [409, 409, 201]
    expect firm.show(id).text_at("title") == if statuses[1] == 201 { "Plate 1" } else { "Plate 2" }
    expect firm.office.get("/proposals/{id}/editions").int_at("editions.size") == 2
  })
}
