// Scenes in which someone holds two of a route's posts.
import server/scenarios
import ./chart { Id }
import ./checks { Deal, Departments }
import ./house
import ./scene { House, refusal, with_loans }

with scenarios

// Suzuki and Noda seal a loan, and Noda is then made head of Legal as well as Credit. Endo is the
// proxy for these departments. The scene is played with the two listed in each order.
fn with_second_post(proxy_for: [Id], scene: fn(House, Deal, Text)) {
  loan = house.loan(each<Departments>(["credit", "legal"], ["legal", "credit"]))
  with_loans(firm => {
    for it in proxy_for {
      post = house.post("{it}-manager", it, :general_manager, ["pipe-chief"])
      expect firm.reorganize([post]).status() == 201
    }

    id = firm.submit(loan)
    expect firm.seal("suzuki", id, "plate-chief").status() == 201
    expect firm.seal("noda", id, "credit-manager").status() == 201
    expect firm.reorganize([house.appoint("legal-manager", "noda")]).status() == 201
    expect firm.show(id).text_at("last_revision.seals.0.outcome") == "stands"
    scene(firm, loan, id)
  })
}

test "a seal stands when its owner's second post has a proxy" {
  with_second_post(["legal"], (firm, loan, id) => {
    shown = firm.show(id)
    expect shown.text_at("last_revision.seals.1.outcome") == "stands"
    expect firm.candidates(shown, "legal-manager") == ["endo"]
    expect shown.json_at("is_stalled") == "false"

    _ = firm.seal("ito", id, "steel-manager")
    _ = firm.seal("endo", id, "legal-manager")
    _ = firm.seal("kato", id, "metals-director")
    expect firm.seal("mori", id, "president").text_at("status") == "approved"

    new = firm.propose("sato", loan)
    expect new.status() == 201
    expect firm.candidates(new, "credit-manager") == ["noda"]
    expect firm.candidates(new, "legal-manager") == ["endo"]
  })
}

test "a seal lapses for its owner's second post when only the first has a proxy" {
  with_second_post(["credit"], (firm, loan, id) => {
    (shown, new) = (firm.show(id), firm.propose("sato", loan))
    expect shown.text_at("last_revision.seals.1.outcome") == "owner_needed_later"
    expect new.status() == 201
    for it in [shown, new] {
      expect firm.candidates(it, "legal-manager") == ["noda"]
      expect firm.candidates(it, "credit-manager") == ["endo"]
      expect it.json_at("is_stalled") == "false"
    }
  })
}

test "a seal stands when neither of its owner's posts has a proxy" {
  with_second_post([], (firm, loan, id) => {
    shown = firm.show(id)
    expect shown.text_at("last_revision.seals.1.outcome") == "stands"
    expect firm.candidates(shown, "legal-manager").is_empty()
    expect shown.json_at("is_stalled") == "true"
    expect refusal(firm.propose("sato", loan)) == "409 unstaffed"
  })
}

test "when both of their posts have a proxy, someone keeps their seal, or else the last listed" {
  with_second_post(["credit", "legal"], (firm, loan, id) => {
    shown = firm.show(id)
    expect shown.text_at("last_revision.seals.1.outcome") == "stands"
    expect firm.candidates(shown, "legal-manager") == ["endo"]

    new = firm.propose("sato", loan)
    expect firm.candidates(new, "{loan.involves[0]}-manager") == ["endo"]
    expect firm.candidates(new, "{loan.involves[1]}-manager") == ["noda"]
  })
}
