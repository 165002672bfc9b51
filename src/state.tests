// These tests break each rule in `State.rules` on purpose. The routes never do, so nothing else
// would notice if a rule were weakened or removed.
import ./house { million }
import ./proposal

fn sale(millions: u8) -> Proposal {
  proposal.submit(
    house.after([]),
    "sato",
    "Plate",
    house.sale(Int(millions) * million),
    Moment.epoch(),
  )
}

// The house with one proposal, "a".
fn sample() -> State {
  var state = State {}
  state.set_chart(Frozen.of(house.after([])))
  state.proposals.insert("a", sale(50))
  state.descriptions.insert("a", "")
  state
}

// Returns the name of the rule that this edit breaks, or "none". "office" is the secretariat.
fn broken_rule(person: Str, make_edit: fn(edit State)) -> Text {
  before = sample()
  var after = copy before
  var tx = saved_state.fake_tx(person, Moment.epoch(), if person == "office" { 1 } else { 0 })
  make_edit(edit after)
  saved_state.run_rules(before, after, edit tx)
  if tx.broken_rule is some(rule) { "{rule.text()}" } else { "none" }
}

test "only the secretariat reorganizes" {
  next = Frozen.of(house.after([house.appoint("president", "sato")]))
  expect broken_rule("office", state => state.set_chart(next)) == "none"
  expect broken_rule("sato", state => state.set_chart(next)) == "only the secretariat reorganizes"
}

test "what was proposed is never edited or removed" {
  rule = "what was proposed is never edited or removed"
  expect broken_rule("sato", state => state.proposals.insert("b", sale(60))) == "none"
  expect broken_rule("sato", state => state.proposals.put("a", sale(60))) == rule
  expect broken_rule("sato", state => state.proposals.remove("a")) == rule
  expect broken_rule("sato", state => state.descriptions.put("a", "More")) == rule
}
