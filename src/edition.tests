// Scenes in which a proposal is sent back.
import tasks
import server/scenarios { kill, start }
import ./house { million }
import ./scene { House, refusal, with_house }

with scenarios

// Sato's sale goes to Suzuki, then Ito and Noda, and then Kato.
fn with_sale(scene: fn(House, Text)) {
  with_house(firm => scene(firm, firm.submit(house.sale(200 * million))))
}

// Suzuki, Ito and Noda approve the sale, and Kato sends it back.
fn with_returned_sale(keep_seals: Bool, scene: fn(House, Text)) {
  with_sale((firm, id) => {
    expect firm.seal("suzuki", id, "plate-chief").status() == 201
    expect firm.seal("ito", id, "steel-manager").status() == 201
    expect firm.seal("noda", id, "credit-manager").status() == 201
    expect firm.send_back("kato", id, "metals-director", keep_seals).status() == 201
    scene(firm, id)
  })
}

test "a proposal that's sent back waits on its drafter alone, and can be withdrawn" {
  with_returned_sale(true, (firm, id) => {
    kill()
    start([])
    shown = firm.show(id)
    expect shown.text_at("status") == "returned" and shown.int_at("seals.size") == 3
    expect shown.text_at("sent_back.owner") == firm.ids["kato"]
    expect shown.text_at("sent_back.comment") == "要再考"
    expect shown.json_at("sent_back.keep_seals") == "true"
    expect shown.is_time_near("sent_back.sent_at", 0s)
    expect firm.inboxes(id) == ["sato"] and shown.int_at("waiting_on.size") == 1
    expect firm.office.get("/proposals?status=returned").text_at("proposals.0.id") == id

    expect refusal(firm.seal("kato", id, "metals-director")) == "409 not_circulating"
    expect refusal(firm.seal("kato", id, "metals-director", :rejection)) == "409 not_circulating"
    expect refusal(firm.approve_early("mori", id, "president")) == "409 not_circulating"
    expect refusal(firm.send_back("kato", id, "metals-director")) == "409 not_circulating"

    withdrawn = firm.by("sato").post("/proposals/{id}/withdrawal", "")
    expect withdrawn.text_at("status") == "withdrawn" and not withdrawn.contains("sent_back")
    expect firm.inboxes(id).is_empty()
  })
}

test "sending back is refused as a rejection would be" {
  with_sale((firm, id) => {
    _ = firm.seal("suzuki", id, "plate-chief")
    for (name, post, why) in [
      ("kato", "metals-director", "409 out_of_turn"),
      ("suzuki", "plate-chief", "409 already_sealed"),
      ("mori", "president", "409 not_on_route"),
      ("mori", "credit-manager", "403 not_your_check"),
      ("sato", "credit-manager", "403 not_independent"),
      ("ueda", "credit-manager", "404 not_found"),
      ("noda", "credit-manager", "409 stale_edition"),
    ] {
      expect refusal(firm.send_back(name, id, post, edition: 2)) == why
      expect refusal(firm.seal(name, id, post, :rejection, edition: 2)) == why
    }

    path = "/proposals/{id}/return"
    for body in [`{"post":"credit-manager"}`, `{"post":"credit-manager","comment":" \u3000"}`] {
      expect refusal(firm.by("noda").post(path, body)) == "422 needs_comment"
    }

    returned = firm.by("noda").post(path, `{"post":"credit-manager","comment":"Why?"}`)
    expect returned.status() == 201 and returned.json_at("sent_back.keep_seals") == "false"
  })
}

test "a reorganization leaves it returned, and stalled while its drafter holds no post" {
  with_returned_sale(true, (firm, id) => {
    _ = firm.reorganize([house.merge("credit", "legal")])
    shown = firm.show(id)
    expect shown.text_at("status") == "returned" and shown.json_at("is_stalled") == "false"
    expect shown.text_at("last_revision.seals.2.outcome") == "post_abolished"

    _ = firm.reorganize([house.vacate("plate-clerk")])
    expect firm.show(id).json_at("is_stalled") == "true"
    expect firm.office.get("/proposals?is_stalled=true").text_at("proposals.0.id") == id

    _ = firm.reorganize([house.appoint("pipe-clerk", "sato")])
    expect firm.show(id).json_at("is_stalled") == "false"
  })
}

test "when a holder seals as their proxy sends it back, only one succeeds" {
  with_sale((firm, id) => {
    statuses = simulate(only: [], () => tasks.map_index(2, turn => {
      if turn == 0 {
        firm.seal("suzuki", id, "plate-chief").status()
      } else {
        firm.send_back("ono", id, "plate-chief").status()
      }
    }))

    shown = firm.show(id)
    expect statuses.sorted() == [201, 409]
    expect (shown.text_at("status"), shown.int_at("seals.size"))
      == if statuses[0] == 201 { ("circulating", 1) } else { ("returned", 0) }
  })
}
