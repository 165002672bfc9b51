import ./changes { Change }
import ./chart { Id }
import ./house { million }
import ./seal { Kind }

const now = Moment.epoch()

// A sale for Suzuki and Noda to check and Ito to decide, unless `later` changes who that is.
fn sale(later: [Change] = []) -> Proposal {
  submit(house.after(later), "sato", "Plate", house.sale(50 * million), now)
}

fn Proposal.stamp(edit self, person: Str, post: Id, kind: Kind, later: [Change] = []) {
  _ = @seal(house.after(later), person, Stamp { post, kind, comment: "Seen" }, now)
}

fn Proposal.hurry(edit self, person: Str, post: Id, later: [Change] = []) -> Revision {
  @approve_early(house.after(later), person, Emergency { post, reason: "The ship sails" }, now).1
}

test "those who were skipped review afterward, in any order" {
  var it = sale()
  expect it.stamp("suzuki", "plate-chief", :concurrence) fails :not_under_review
  _ = it.hurry("ito", "steel-manager")
  expect it.status() == :under_review and it.waiting_on() == ["suzuki", "ono", "noda"]
  expect it.stamp("noda", "credit-manager", each(Kind.approval, :rejection)) fails :not_circulating
  expect it.withdraw(house.after([])) fails :not_circulating
  expect it.hurry("mori", "president") fails :not_circulating

  it.stamp("noda", "credit-manager", :objection)
  expect it.status() == :under_review and it.has_objection
  it.stamp("suzuki", "plate-chief", :concurrence)
  expect it.status() == :approved
}

test "a senior above the decider leaves the decider to review too" {
  var it = sale()
  it.stamp("suzuki", "plate-chief", :approval)
  revised = it.hurry("mori", "president")
  expect revised.added_posts == ["president"] and revised.findings[0].outcome == :stands
  expect it.waiting_on() == ["noda", "ito"]
}

test "only the deciding post, or one above it in the line, approves early" {
  var it = sale()
  expect it.hurry("suzuki", "plate-chief") fails :not_senior_enough
  expect it.hurry("noda", "credit-manager") fails :not_senior_enough
  expect it.hurry("abe", each<Id>("steel-manager", "steel-deputy")) fails :not_senior_enough
  expect it.hurry("ito", "president") fails :not_senior_enough
  expect it == sale()
}

test "a drafter can't approve their own proposal early" {
  concurrent = [house.appoint("president", "sato")]
  var it = sale(concurrent)
  expect it.hurry("sato", "president", concurrent) fails :not_independent
}

test "a senior who approves early gives up a check that they sealed in another post" {
  concurrent = [house.appoint("plate-chief", "kato")]
  var it = sale(concurrent)
  it.stamp("kato", "plate-chief", :approval, concurrent)
  expect it.hurry("kato", "metals-director", concurrent).findings[0].outcome == :owner_needed_later
  expect it.waiting_on() == ["ono", "noda", "ito"]
}

test "an early approval outlasts its post, and its reviews pass to the successors" {
  var it = sale()
  _ = it.hurry("ito", "steel-manager")
  mergers = [house.merge("steel", "metals"), house.merge("plate", "pipe")]
  expect it.revise(house.after(mergers), "r", now).findings[0].outcome == :stands
  expect it.status() == :under_review and it.waiting_on() == ["endo", "noda"]
}

test "a proposal is finished when a reorganization leaves no review to make" {
  var it = sale()
  it.stamp("suzuki", "plate-chief", :approval)
  _ = it.hurry("ito", "steel-manager")
  _ = it.revise(house.after([house.merge("credit", "steel")]), "r", now)
  expect it.status() == :approved
}

test "a consultation that was skipped still owes its review once its post is in the line" {
  var it = sale()
  _ = it.hurry("ito", "steel-manager")
  it.stamp("suzuki", "plate-chief", :concurrence)
  moved = [each(house.merge("steel", "credit"), house.department("plate", "credit", "plate-chief"))]
  _ = it.revise(house.after(moved), "r", now)
  expect it.status() == :under_review and it.waiting_on() == ["noda"]

  it.stamp("noda", "credit-manager", :objection, moved)
  expect it.status() == :approved and it.has_objection
}

test "a skipped post still owes its review once it's regraded to the rank that approved" {
  var it = sale()
  _ = it.hurry("ito", "steel-manager")
  it.stamp("noda", "credit-manager", :concurrence)
  promotion = [
    house.department("plate", "metals", "plate-chief"),
    house.post("plate-chief", "plate", :general_manager),
  ]

  _ = it.revise(house.after(promotion), "r", now)
  expect it.status() == :under_review and it.waiting_on() == ["suzuki"]

  it.stamp("suzuki", "plate-chief", :objection, promotion)
  expect it.status() == :approved and it.has_objection
}

test "another edition is refused after all else, and changes nothing" {
  (chart, edition) = (house.after([]), each(-1, 0, 2))
  var it = sale()
  stamp = Stamp { post: "plate-chief", kind: :approval, edition }
  expect it.seal(chart, "suzuki", stamp, now) fails :stale_edition
  expect it.seal(chart, "ueda", stamp, now) fails :not_your_check
  expect it.seal(chart, "noda", Stamp { ..stamp, post: "credit-manager" }, now) fails :out_of_turn

  emergency = Emergency { post: "president", reason: "The ship sails", edition }
  expect it.approve_early(chart, "mori", emergency, now) fails :stale_edition
  expect it.approve_early(
    house.after([house.appoint("president", "sato")]),
    "sato",
    emergency,
    now,
  ) fails :not_independent
  expect it == sale()
}
