import server/scenarios
import ./authority
import ./changes { Change }
import ./checks
import ./house { million }
import ./proposal
import ./scene { with_sale }
import ./seal { Stamp }

// Suzuki and Noda have sealed a sale that Ito is to decide, and then these changes are made.
// Returns what became of the two seals, and who can seal next.
fn fate(later: [Change]) -> Text {
  (chart, now) = (house.after([]), Moment.epoch())
  var sale = proposal.submit(chart, "sato", "Plate", house.sale(50 * million), now)
  _ = sale.seal(chart, "suzuki", Stamp { post: "plate-chief", kind: :approval }, now)
  _ = sale.seal(chart, "noda", Stamp { post: "credit-manager", kind: :approval }, now)
  outcomes = sale.revise(house.after(later), "r", now).findings.map(it => it.outcome.name)
  "{outcomes.join(", ")}; next {sale.waiting_on().join(" or ")}"
}

test "a seal stands when its owner is transferred, or its post is renamed" {
  expect fate([]) == "stands, stands; next ito"
  expect fate([house.appoint("plate-chief", "ueda"), house.appoint("steel-manager", "endo")])
    == "stands, stands; next endo"

  renamed = changes.SetPost {
    post: "plate-chief",
    title: "厚板課長",
    department: "plate",
    rank: :section_chief,
  }

  expect fate([:set_post(renamed)]) == "stands, stands; next ito"
}

test "a seal lapses with its post, even if its owner heads the merged department" {
  expect fate([house.merge("plate", "pipe")]) == "post_abolished, stands; next endo"
  expect fate([house.merge("plate", "pipe"), house.appoint("pipe-chief", "suzuki")])
    == "post_abolished, stands; next suzuki"
}

test "a seal stands when its department takes over another" {
  expect fate([house.merge("pipe", "plate")]) == "stands, stands; next ito"
}

test "a consultation that merges into the line is no longer a check of its own" {
  expect fate([house.merge("credit", "steel")]) == "stands, post_abolished; next ito"
}

test "a seal lapses when its check is dropped, or its post is regraded" {
  expect fate([house.sales_rules([])]) == "stands, not_required; next ito"
  expect fate([house.post("plate-chief", "plate", :deputy_manager)])
    == "post_changed, stands; next suzuki"
}

test "someone who is promoted to decide gives up their earlier check" {
  promotion = [house.appoint("steel-manager", "suzuki"), house.appoint("plate-chief", "ueda")]
  expect fate(promotion) == "owner_needed_later, stands; next ueda or ono"
}

test "a seal for a check doesn't become the decision when the rules are eased" {
  tier = authority.Tier { from_yen: 0, decided_by: :section_chief, proxies: :forbidden }
  eased = changes.SetDealType { deal_type: "sale", name: "Sales", tiers: [tier] }
  expect fate([:set_deal_type(eased)]) == "now_decides, not_required; next suzuki"
}

test "a proposal can be finished after two of its general managers swap posts" {
  (chart, now) = (house.after([]), Moment.epoch())
  var sale = proposal.submit(chart, "sato", "Plate", house.sale(1_000 * million), now)
  _ = sale.seal(chart, "suzuki", Stamp { post: "plate-chief", kind: :approval }, now)
  (sealer, stamp) = each(
    ("ito", Stamp { post: "steel-manager", kind: :approval }),
    ("noda", Stamp { post: "credit-manager", kind: :approval }),
  )

  _ = sale.seal(chart, sealer, stamp, now)
  swap = [house.appoint("steel-manager", "noda"), house.appoint("credit-manager", "ito")]
  outcomes = sale.revise(house.after(swap), "r", now).findings.map(it => it.outcome)
  expect not sale.is_stalled(house.after(swap)) and sale.waiting_on() == ["noda", "ito"]
  expect outcomes == [:stands, :owner_needed_later]
}

test "a seal survives a sideways transfer if a proxy can take its owner's new check" {
  proxy = house.post("legal-manager", "legal", :general_manager, ["pipe-chief"])
  (chart, now) = (house.after([house.loan_rules(), proxy]), Moment.epoch())
  deal = house.loan(each<checks.Departments>(["credit", "legal"], ["legal", "credit"]))
  var loan = proposal.submit(chart, "sato", "Plate", deal, now)
  _ = loan.seal(chart, "suzuki", Stamp { post: "plate-chief", kind: :approval }, now)
  _ = loan.seal(chart, "noda", Stamp { post: "credit-manager", kind: :approval }, now)

  swap = [house.appoint("legal-manager", "noda"), house.appoint("credit-manager", "hara")]
  outcomes = loan.revise(changes.applied(chart, swap), "r", now).findings.map(it => it.outcome)
  expect outcomes == [:stands, :stands] and loan.waiting_on() == ["ito", "abe", "endo"]
}

test "a proposal's revisions are listed in order, and each says what caused it" with scenarios {
  with_sale((firm, id) => {
    _ = firm.seal("suzuki", id, "plate-chief")
    _ = firm.reorganize([house.merge("credit", "legal")])
    _ = firm.send_back("ito", id, "steel-manager")
    _ = firm.amend("sato", id)
    expect firm.approve_early("mori", id, "president", edition: 2).status() == 201

    path = "/proposals/{id}/revisions?limit=2"
    first = firm.by("sato").get(path)
    second = firm.by("sato").get("{path}&from={first.text_at("next")}")
    expect first.int_at("revisions.size") == 2 and second.int_at("revisions.size") == 1
    expect not second.contains(`"next"`) and first.int_at("revisions.1.edition") == 2

    for (page, at, number, added) in [
      (first, "revisions.0", 1, `["legal-manager"]`),
      (first, "revisions.1", 2, `[]`),
      (second, "revisions.0", 3, `["president"]`),
    ] {
      expect page.int_at("{at}.number") == number and page.json_at("{at}.added_posts") == added
      expect page.json_at(at).contains(`"reorganization"`) == (number == 1)
      expect page.json_at(at).contains(`"edition"`) == (number == 2)
      expect page.int_at("{at}.seals.0.seal") == 1
      expect page.text_at("{at}.seals.0.outcome") == "stands"
    }
  })
}
