// These tests break each rule in `State.rules` on purpose. The routes never do, so nothing else
// would notice if a rule were weakened or removed.
import error
import ./chart { Id }
import ./checks
import ./edition { Amendment, Return }
import ./house { million }
import ./proposal
import ./reorganize
import ./seal { Emergency, Stamp }

fn sale(millions: u8) -> Proposal {
  proposal.submit(
    house.after([]),
    "sato",
    "Plate",
    house.sale(Int(millions) * million),
    Moment.epoch(),
  )
}

// Stamps the proposal "a", and returns the seal without recording it.
fn stamp(edit state: State, person: Str, post: Id, kind: seal.Kind = :approval) -> Seal {
  var sealed = state.proposals.get("a") else panic("the sample has it")
  made =
    sealed.seal(state.chart().value, person, Stamp { post, kind, comment: "So" }, Moment.epoch())
  state.proposals.put("a", sealed)
  made
}

// The house with the proposal "a", which Suzuki has sealed, and "w", which was withdrawn.
fn sample() -> State {
  var state = State {}
  state.set_chart(Frozen.of(house.after([])))
  state.proposals.insert("a", sale(50))
  state.descriptions.insert("a", "")
  first = stamp(edit state, "suzuki", "plate-chief")
  state.seals.insert(("a", 1), first)

  var withdrawn = sale(50)
  withdrawn.withdraw(state.chart())
  state.proposals.insert("w", withdrawn)
  state
}

// Returns the name of the rule that this edit breaks, or "none". "office" is the secretariat.
fn broken_rule(person: Str, before: State = sample(), make_edit: fn(edit State)) -> Text {
  var after = copy before
  var tx = saved_state.fake_tx(person, Moment.epoch(), if person == "office" { 1 } else { 0 })
  make_edit(edit after)
  saved_state.run_rules(before, after, edit tx)
  if tx.broken_rule is some(rule) { "{rule.text()}" } else { "none" }
}

fn order_of(change: Change, effective_at: Moment) -> Reorganization {
  Reorganization { title: "Spring", changes: [change], ordered_by: "office", effective_at }
}

fn make(edit state: State, change: Change) {
  var tx = saved_state.fake_tx("office", Moment.epoch(), 1)
  reorganize.order(edit state, edit tx, "r", order_of(change, Moment.epoch()))
}

test "only the secretariat reorganizes" {
  coup = house.appoint("president", "sato")
  expect broken_rule("office", state => make(edit state, coup)) == "none"
  expect broken_rule("sato", state => make(edit state, coup)) == "only the secretariat reorganizes"
}

const terms_rule =
  "a proposal keeps its terms, unless it was returned and both editions are on record"

test "what was proposed is never rewritten or removed" {
  expect broken_rule("sato", state => state.proposals.insert("b", sale(60))) == "none"
  expect broken_rule("sato", state => state.proposals.put("a", sale(60))) == terms_rule
  expect broken_rule("sato", state => state.proposals.remove("a")) == terms_rule
  later = proposal.submit(house.after([]), "sato", "Plate", sale(50).deal, Moment.epoch() + 1h)
  expect broken_rule("sato", state => state.proposals.put("a", later)) == terms_rule
  expect broken_rule("sato", state => state.descriptions.put("a", "More"))
    == "an edition is never rewritten or removed"
}

test "a closed proposal never changes" {
  expect broken_rule("sato", state => state.proposals.put("w", sale(50)))
    == "a closed proposal never changes"
}

test "a proposal that closes records who holds its posts" {
  rule = "a proposal that closes records who holds its posts"
  for (later, broken) in [
    (house.vacate("pipe-chief"), "none"),
    (house.vacate("plate-chief"), rule),
    (house.appoint("plate-chief", "ueda"), rule),
  ] {
    expect broken == broken_rule("sato", state => {
      _ = state.proposals.update("a", it => it.withdraw(house.after([later])))
    })
  }
}

test "a seal is never rewritten or removed" {
  rule = "a seal is never rewritten or removed"
  expect broken_rule("office", state => state.seals.remove(("a", 1))) == rule
  expect broken_rule("suzuki", state => _ =
      state.seals.update(("a", 1), it => { it.comment = "No" }))
    == rule
}

test "a reset is never rewritten or removed" {
  rule = "a reset is never rewritten or removed"
  (now, later) = (Moment.epoch(), Moment.epoch() + 1h)
  var before = sample()
  before.record_reset("suzuki", now)
  expect broken_rule("office", before, state => state.record_reset("suzuki", later)) == "none"
  expect broken_rule("office", before, state => state.resets.put(("suzuki", 0), later)) == rule
  expect broken_rule("office", before, state => state.resets.remove(("suzuki", 0))) == rule
}

test "a revision is never rewritten or removed" {
  rule = "a revision is never rewritten or removed"
  var before = sample()
  make(edit before, house.vacate("pipe-clerk"))
  expect broken_rule("office", before, state => state.revisions.remove(("a", 1))) == rule
  expect rule == broken_rule("office", before, state => {
    _ = state.revisions.update(("a", 1), it => it.findings.clear())
  })
}

// Records Noda's seal as `person`, after `forge` has edited it.
fn rule_against_seal(person: Str, forge: fn(edit Seal)) -> Text {
  broken_rule(person, state => {
    var made = stamp(edit state, "noda", "credit-manager")
    forge(edit made)
    state.seals.insert(("a", 2), made)
  })
}

test "a seal records its owner, and the post that they hold" {
  rule = "a seal records its owner, and the post that they hold"
  expect rule_against_seal("noda", _ => {}) == "none"
  expect rule_against_seal("office", _ => {}) == rule
  expect rule_against_seal("noda", it => it.held = house.after([]).record_of("president")) == rule
  expect rule_against_seal("noda", it => it.held.rank = :president) == rule
  expect rule_against_seal("noda", it => it.sealed_at += 1h) == rule
}

test "a seal records the post that it answers for, and its owner's capacity" {
  rule = "a seal records its owner, and the post that they hold"
  other = house.after([]).record_of("legal-manager")
  expect rule_against_seal("noda", it => it.for_post = other) == rule
  expect rule_against_seal("noda", it => it.for_post.rank = :president) == rule
  expect rule_against_seal("noda", it => it.for_post.title = "Treasurer") == rule
  expect rule_against_seal("noda", it => it.held.department_name = "Treasury") == rule
  for capacity in [checks.Capacity.proxy, :senior] {
    expect rule_against_seal("noda", it => it.capacity = capacity) == rule
    expect rule_against_seal("noda", it => {
      it.capacity = capacity
      it.for_post = other
    }) == rule
  }
}

test "a sealed step has its seal on record" {
  rule = "a sealed step has its seal on record"
  expect broken_rule("noda", state => _ = stamp(edit state, "noda", "credit-manager")) == rule
  expect rule_against_seal("noda", it => it.duty = :decision) == rule
  expect rule_against_seal("noda", it => it.kind = :rejection) == rule

  // Each of these records a seal that would be true of another step, or of another candidate.
  president = house.after([]).record_of("president")
  expect rule_against_seal("mori", it => {
    it.owner = "mori"
    it.held = president
    it.capacity = :senior
  }) == rule

  var before = sample()
  make(edit before, house.appoint("legal-manager", "noda"))
  legal = before.chart().record_of("legal-manager")
  expect broken_rule("noda", before, state => {
    made = stamp(edit state, "noda", "credit-manager")
    state.seals.insert(("a", 2), Seal { ..made, held: legal, for_post: legal })
  }) == rule
}

test "a new seal goes on its proposal's route" {
  key = each<(Text, Int)>(("a", 3), ("w", 1), ("none", 1))
  rule = broken_rule("noda", state => {
    made = stamp(edit state, "noda", "credit-manager")
    state.seals.insert(("a", 2), made)
    state.seals.insert(key, made)
  })

  expect rule == "a new seal goes on its proposal's route, and is for its current edition"
}

test "a new seal is for its proposal's current edition" {
  expect rule_against_seal("noda", it => it.edition = 2)
    == "a new seal goes on its proposal's route, and is for its current edition"
}

test "only a reorganization or a new amount takes a check off a route" {
  eased = house.sales_rules([])
  expect broken_rule("office", state => make(edit state, eased)) == "none"

  // An early approval under the wrong rules would spare it Noda's review.
  (chart, rule) = each(
    (house.after([]), "none"),
    (house.after([eased]), "only a reorganization or a new amount takes a check off a route"),
  )

  emergency = Emergency { post: "steel-manager", reason: "Urgent" }
  expect rule == broken_rule("ito", state => {
    var hurried = state.proposals.get("a") else panic("the sample has it")
    (made, _) = hurried.approve_early(chart, "ito", emergency, Moment.epoch())
    state.seals.insert(("a", 2), made)
    state.proposals.put("a", hurried)
  })
}

test "no open proposal waits on an abolished post" {
  rule = "a new chart has every post that an open proposal waits on, and entitles every person"
  merger = house.merge("credit", "legal")
  expect broken_rule("office", state => make(edit state, merger)) == "none"
  expect broken_rule("office", state => state.set_chart(Frozen.of(house.after([merger])))) == rule

  other_chart = house.after([
    house.post("boss", "plate", :section_chief),
    house.department("plate", "steel", "boss"),
  ])
  stray = proposal.submit(other_chart, "sato", "Plate", house.sale(1), Moment.epoch())
  expect broken_rule("sato", state => state.proposals.insert("b", stray))
    == "a saved route waits only on posts that exist, and on people whom the chart entitles"
}

test "no open proposal waits on a proxy, a senior or a holder who has lost their right to seal" {
  var before = sample()
  make(edit before, house.vacate("credit-manager"))  // Mori stands in for it, as a senior.
  before.proposals.insert(
    "b",
    proposal.submit(before.chart(), "sato", "Plate", house.sale(1), Moment.epoch()),
  )

  lost: List<Change> = each<List<Change>>(
    [house.abolish("plate-supervisor")],
    [house.appoint("plate-supervisor", "ueda")],
    [house.post("plate-chief", "plate", :section_chief)],
    [house.appoint("steel-manager", "abe")],
    [house.post("steel-manager", "steel", :deputy_manager)],
    [house.post("ceo", "head-office", :president), house.department("head-office", none, "ceo")],
    [
      house.post("ceo", "head-office", :president),
      house.department("head-office", none, "ceo"),
      house.abolish("president"),
    ],
  )

  unrevised = Frozen.of(changes.applied(before.chart(), lost))
  expect broken_rule("office", before, state => state.set_chart(unrevised))
    == "a new chart has every post that an open proposal waits on, and entitles every person"
}

test "each open proposal gets an explanation of each reorganization" {
  transferred = Frozen.of(house.after([house.vacate("pipe-clerk")]))
  expect broken_rule("office", state => state.set_chart(transferred))
    == "each open proposal gets an explanation of each reorganization"
}

test "a reorganization is explained even if it leaves the chart as it was" {
  idle = order_of(house.appoint("president", "mori"), Moment.epoch())
  expect broken_rule("office", state => make(edit state, idle.changes[0])) == "none"
  expect broken_rule("office", state => state.reorganizations.insert("r", Reorganization {
    ..idle,
    stage: :in_effect,
  })) == "each open proposal gets an explanation of each reorganization"
}

// The sample, in which Noda's post is to be vacated at this time.
fn with_schedule(effective_at: Moment) -> State {
  var state = sample()
  state.reorganizations.insert("r", order_of(house.vacate("credit-manager"), effective_at))
  state
}

fn run_job(edit state: State) {
  var tx = saved_state.fake_tx("", Moment.epoch())
  reorganize.take_effect(edit state, edit tx, "r")
}

test "the job can carry out a reorganization only once it's due" {
  expect broken_rule("", with_schedule(Moment.epoch()), run_job) == "none"
  expect broken_rule("", with_schedule(Moment.epoch() + 1ms), run_job)
    == "only the secretariat reorganizes"
}

test "an order that's due lets nobody else change the chart, or revive one that was canceled" {
  rule = "only the secretariat reorganizes"
  var before = State {}
  before.set_chart(Frozen.of(house.after([])))
  vacancy = order_of(house.vacate("credit-manager"), Moment.epoch())
  before.reorganizations.insert("r", vacancy)
  before.reorganizations.insert("c", Reorganization { ..vacancy, stage: :canceled })

  coup = Frozen.of(house.after([house.appoint("president", "sato")]))
  expect broken_rule("sato", before, state => state.set_chart(coup)) == rule
  revived = Reorganization { ..vacancy, stage: :in_effect }
  expect broken_rule("", before, state => state.reorganizations.put("c", revived)) == rule
}

test "orders that undo each other can take effect in one change, though the first ends a review" {
  var before = sample()
  var hurried = before.proposals.get("a") else panic("the sample has it")
  emergency = Emergency { post: "steel-manager", reason: "Urgent" }
  (made, _) = hurried.approve_early(before.chart(), "ito", emergency, Moment.epoch())
  before.save_sealed("a", hurried, made)

  rules = before.chart().deal_types["sale"].consultations
  before.reorganizations.insert("q", order_of(house.sales_rules([]), Moment.epoch()))
  before.reorganizations.insert("r", order_of(house.sales_rules(rules), Moment.epoch()))
  expect broken_rule("", before, run_job) == "none"
}

test "nobody seals while a reorganization is overdue" {
  overdue = with_schedule(Moment.epoch())
  expect reorganize.settled_chart(overdue, Moment.epoch()) fails error.Error { status: 503, .. }

  rule = broken_rule("noda", overdue, state => {
    made = stamp(edit state, "noda", "credit-manager")
    state.seals.insert(("a", 2), made)
  })

  expect rule == "a seal records its owner, and the post that they hold"
}

test "the refusal changes once the first order that's waiting is a minute overdue" {
  (late, code) = each(
    (0s, "reorganizing"),
    (1m - 1ms, "reorganizing"),
    (1m, "reorganization_overdue"),
    (24h, "reorganization_overdue"),
  )

  now = Moment.epoch() + late
  var state = with_schedule(Moment.epoch())
  state.reorganizations.insert("a", order_of(house.vacate("pipe-clerk"), now))
  _ = reorganize.settled_chart(state, now) catch refusal {
    expect refusal.status == 503 and refusal.code == code
    return
  }

  panic("it wasn't refused")
}

// Noda sends "a" back, and the record is saved after `forge` has edited it.
fn send_back(edit state: State, forge: fn(edit SentBack)) {
  var returned = state.proposals.get("a") else panic("the sample has it")
  sent = Return { post: "credit-manager", comment: "Why?" }
  var made = returned.send_back(state.chart(), "noda", sent, Moment.epoch())
  forge(edit made)
  state.returns.insert(("a", 1), made)
  state.proposals.put("a", returned)
}

fn returned_sample() -> State {
  var state = sample()
  send_back(edit state, _ => {})
  state
}

test "sending back records its owner, and the post that they hold" {
  rule = "sending back records its owner, and the post that they hold"
  expect broken_rule("noda", state => send_back(edit state, _ => {})) == "none"
  expect broken_rule("sato", state => send_back(edit state, _ => {})) == rule
  expect broken_rule("noda", state => send_back(edit state, it => it.held.rank = :president))
    == rule
  expect broken_rule("noda", state => send_back(edit state, it => it.capacity = :proxy)) == rule
  expect broken_rule("noda", state => send_back(edit state, it => it.sent_at += 1h)) == rule
  expect broken_rule("noda", with_schedule(Moment.epoch()), state => send_back(edit state, _ => {}))
    == rule
}

test "a record of sending back is never rewritten or removed" {
  rule = "a record of sending back is never rewritten or removed"
  expect broken_rule("noda", returned_sample(), state => state.returns.remove(("a", 1))) == rule
  expect rule == broken_rule("noda", returned_sample(), state => {
    _ = state.returns.update(("a", 1), it => { it.keep_seals = true })
  })
}

// Sato amends "a". `keep_seals` needn't be as it was sent back.
fn amend(edit state: State, amendment: Amendment, keep_seals: Bool = false, later: [Change] = []) {
  var amended = state.proposals.get("a") else panic("the sample has it")
  first = state.latest_edition("a", amended)
  (made, _) =
    amended.amend(house.after(later), first.description, keep_seals, amendment, Moment.epoch())
  state.editions.insert(("a", 1), first)
  state.editions.insert(("a", 2), made)
  state.proposals.put("a", amended)
}

const retitling = Amendment { note: "Mended", title: "Thick plate" }

test "an amendment leaves both editions on record as they are" {
  expect broken_rule("sato", returned_sample(), state => amend(edit state, retitling)) == "none"

  // An edition is tampered with, either in the amendment's own change or in a later one.
  key: (Text, Int) = ("a", each(1, 2))
  (is_later, is_removed) = (each(true, false), each(true, false))
  var before = returned_sample()
  if is_later { amend(edit before, retitling) }
  rule = broken_rule("sato", before, state => {
    if not is_later { amend(edit state, retitling) }
    _ = state.editions.update(key, it => { it.title = "Pipe" })
    if is_removed { state.editions.remove(key) }
  })

  expect rule == if is_later { "an edition is never rewritten or removed" } else { terms_rule }
}

test "a proposal is amended only once it has been sent back" {
  expect terms_rule == broken_rule("noda", state => {
    send_back(edit state, _ => {})
    amend(edit state, retitling)
  })
}

test "a seal counts only for what it was given on, or was to be kept for" {
  rule = "a seal counts only for what it was given on, or was to be kept for"
  rewording = each(retitling, Amendment { note: "Mended", description: "More" })
  var kept = sample()
  send_back(edit kept, it => it.keep_seals = true)
  expect broken_rule("sato", kept, state => amend(edit state, rewording, true)) == "none"
  expect broken_rule("sato", returned_sample(), state => amend(edit state, rewording, true)) == rule

  // Suzuki's seal has lapsed, but is put back on the route.
  var lapsed = returned_sample()
  amend(edit lapsed, rewording)
  amend(edit kept, rewording, true)
  revived = kept.proposals.get("a") else panic("the sample has it")
  expect broken_rule("sato", lapsed, state => state.proposals.put("a", revived)) == rule
}

test "an amendment takes a check off the route only by its amount" {
  lowering = Amendment { note: "Less", amount_yen: 40 * million }
  expect broken_rule("sato", returned_sample(), state => amend(edit state, lowering)) == "none"
  expect broken_rule("sato", returned_sample(), state => amend(edit state, retitling, later: [
    house.sales_rules([]),
  ])) == "only a reorganization or a new amount takes a check off a route"
}
