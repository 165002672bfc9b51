// The stored data, and the rules that every change to it has to pass.
import server/saved_state { Tx }
import server/store
import ./changes { Change }
import ./chart { Chart, Name }
import ./edition { Description, Edition, SentBack }
import ./proposal { Proposal }
import ./revision { Revision }
import ./seal { Seal }

// The lowest role of the secretariat's accounts. Everyone else has role 0.
pub const secretariat_role = 1

// The chart is one row, so that a change that leaves it alone doesn't copy or save it.
const chart_key = "current"

pub type Stage = scheduled | in_effect | canceled

pub data Reorganization {
  title: Name,
  changes: List<Change>,
  ordered_by: Text,
  effective_at: Moment,
  stage: Stage = :scheduled,
}

pub data ReorganizationIndexes { due: store.Due }

pub ReorganizationIndexes is store.Indexes<Text, Reorganization> {
  fn add_keys(edit self, _id: Text, reorganization: Reorganization) {
    if reorganization.stage is :scheduled { @due.add(reorganization.effective_at) }
  }
}

pub data ProposalIndexes {
  is_open: store.Index<Bool>,
  open_by_drafter: store.Index<Text>,
  submitted: store.Index<(Text, Moment)>,  // by drafter and time
  waiting_on: store.Index<Text>,
}

pub ProposalIndexes is store.Indexes<Text, Proposal> {
  fn add_keys(edit self, _id: Text, proposal: Proposal) {
    claim @is_open.has(proposal.is_open())
    claim @is_open.has(true) == ((old @is_open).has(true) or proposal.is_open())

    @is_open.add(proposal.is_open())
    if proposal.is_open() { @open_by_drafter.add(proposal.route.drafter) }
    @submitted.add((proposal.route.drafter, proposal.submitted_at))
    for person in proposal.waiting_on() { @waiting_on.add(person) }
  }
}

pub data SealIndexes { given: store.Index<(Text, Moment)> }  // by owner and time

pub SealIndexes is store.Indexes<(Text, Int), Seal> {
  fn add_keys(edit self, _key: (Text, Int), seal: Seal) { @given.add((seal.owner, seal.sealed_at)) }
}

pub data EditionIndexes { amended: store.Index<(Text, Moment)> }  // by drafter and time

pub EditionIndexes is store.Indexes<(Text, Int), Edition> {
  fn add_keys(edit self, key: (Text, Int), edition: Edition) {
    // The first was counted as a submission.
    if key.1 > 1 { @amended.add((edition.made_by, edition.made_at)) }
  }
}

pub type State {
  charts: store.Table<Text, Frozen<Chart>> = store.Table(),
  pub reorganizations: store.Table<Text, Reorganization, store.InMemory, ReorganizationIndexes> =
    store.Table(),
  pub proposals: store.Table<Text, Proposal, store.InMemory, ProposalIndexes> = store.Table(),

  // These are apart from their proposals, whose rows are saved again whenever they change.
  pub descriptions: store.Table<Text, Description> = store.Table(),   // as they were submitted
  pub revisions: store.Table<(Text, Int), Revision> = store.Table(),  // by proposal and number
  pub returns: store.Table<(Text, Int), SentBack> = store.Table(),    // by proposal and edition

  // By proposal and number.
  pub seals: store.Table<(Text, Int), Seal, store.InMemory, SealIndexes> = store.Table(),

  // By proposal and number. One that has never been amended has no row here.
  pub editions: store.Table<(Text, Int), Edition, store.InMemory, EditionIndexes> = store.Table(),

  // When each account was reset, by its id and a number that counts from 0.
  resets: store.Table<(Text, Int), Moment> = store.Table(),
}

pub State is store.Tables

pub const database = saved_state.Database<State>.new()

// The chart that's in effect, which is empty until the first reorganization.
pub fn State.chart(self) -> Frozen<Chart> { @charts.get(chart_key) else Frozen.of(Chart {}) }

pub fn State.set_chart(edit self, chart: Frozen<Chart>) { @charts.put(chart_key, chart) }

// The ids of the reorganizations still to come, by their times and then as they were ordered.
pub fn State.schedule(self) -> List<Text> { @reorganizations.all_by(it => it.due.index).keys() }

pub fn State.has_reorganization_due(self, now: Moment) -> Bool {
  @reorganizations.all_by(it => it.due.index).through(now).count() > 0
}

pub fn State.open_proposals(self) -> List<Text> {
  claim every key: Text {
    if @proposals.row(key) is some(row) and row.is_open() { result.has(key) }
  }

  claim every key in result { @proposals.row(key) is some(row) and row.is_open() }

  @proposals.all_with_key(it => it.is_open, true).keys()
}

// Saves a proposal, and the seal that it has just been given.
pub fn State.save_sealed(edit self, id: Str, proposal: Proposal, seal: Seal) {
  proved require @proposals.row(id) is some(was)
    and was.is_open()
    and proposal.adds_only(seal, was.route)
  proved require if seal.kind is :rejection { proposal.status() is :rejected }

  claim if (old self).is_valid() {
    every key: Text {
      if @proposals.row(key) is some(row) { @has_seals_of(key, row) }
    }
  }

  claim identical(self, State { ..old self, seals: @seals, proposals: @proposals })

  @seals.insert((id, proposal.seal_count), seal)
  @proposals.put(id, proposal)
}

// Saves a proposal, and the edition that has just replaced `latest`.
pub fn State.save_amended(edit self, id: Str, proposal: Proposal, latest: Edition, made: Edition) {
  proved require @proposals.row(id) is some(was)
    and was.is_open()
    and proposal.route.has_only_seals_of(was.route.steps)

  claim if (old self).is_valid() {
    every key: Text {
      if @proposals.row(key) is some(row) { @has_seals_of(key, row) }
    }
  }

  claim identical(self, State { ..old self, editions: @editions, proposals: @proposals })

  if proposal.edition == 2 { @editions.insert((id, 1), latest) }
  @editions.insert((id, proposal.edition), made)
  @proposals.put(id, proposal)
}

pub fn State.latest_edition(self, id: Str, proposal: Proposal) -> Edition {
  if proposal.edition != 1 {
    return @editions.get((id, proposal.edition)) else panic("it's saved with its amendment")
  }

  Edition {
    title: proposal.title,
    description: @descriptions.get(id) else panic("it's saved with its proposal"),
    deal: proposal.deal,
    note: "",
    made_by: proposal.route.drafter,
    made_at: proposal.submitted_at,
  }
}

// Lists the oldest first.
pub fn State.editions_of(self, id: Str, proposal: Proposal) -> List<Edition> {
  if proposal.edition == 1 {
    [@latest_edition(id, proposal)]
  } else {
    @editions.all().under(id).values()
  }
}

// Returns none unless the proposal is `returned` now.
pub fn State.sent_back(self, id: Str, proposal: Proposal) -> SentBack? {
  if proposal.status() is not :returned { return none }
  @returns.get((id, proposal.edition)) else panic("it's saved as the proposal is sent back")
}

// Lists the oldest first.
pub fn State.resets_of(self, person: Str) -> List<Moment> { @resets.all().under(person).values() }

pub fn State.record_reset(edit self, person: Str, now: Moment) {
  claim any number: Int {
    (old @resets).row((person, number)) is none and @resets.row((person, number)) == some(now)
  }

  @resets.insert((person, @resets.count_under(person)), now)
}

pub State is saved_state.Stored {
  keeps_members = true

  // This runs after every change, whichever route or job made it. If a rule is broken, nothing is
  // saved.
  fn rules(before: State, after: State, edit tx: Tx) {
    // A new table won't compile until it's listed here, so that it isn't left without a rule.
    State {
      charts: _,
      reorganizations: _,
      proposals,
      descriptions: _,
      seals,
      revisions: _,
      returns,
      editions: _,
      resets,
    } = after

    keeps_seals = tx.keeps_rule(
      "a seal is never rewritten or removed",
      seals.all_old_rows(before.seals, _ => false),
    )
    proved require keeps_seals

    keeps_resets = tx.keeps_rule(
      "a reset is never rewritten or removed",
      resets.all_old_rows(before.resets, _ => false),
    )
    proved require keeps_resets

    keeps_returns = tx.keeps_rule(
      "a record of sending back is never rewritten or removed",
      returns.all_old_rows(before.returns, _ => false),
    )
    proved require keeps_returns

    keeps_terms =
      tx.keeps_rule("an edition is never rewritten or removed", after.is_as_proposed(before))
    proved require keeps_terms

    stays_closed = tx.keeps_rule(
      "a closed proposal never changes",
      proposals.all_old_rows(before.proposals, was => was.is_open()),
    )
    proved require stays_closed

    is_current = tx.keeps_rule(
      "a new chart leaves no open proposal waiting on an abolished post",
      after.has_current_routes(before),
    )
    proved require is_current

    is_explained = tx.keeps_rule(
      "each open proposal keeps an explanation of each reorganization",
      after.explains_reorganization(before),
    )
    proved require is_explained

    saves_current_routes = after.saves_current_routes(before)
    tx.guard_rule("a route is saved only with posts that exist", saves_current_routes)

    has_true_seals = after.has_true_seals(before, tx)
    tx.guard_rule("a seal records its owner, and the post that they hold", has_true_seals)

    has_true_returns = after.has_true_returns(before, tx)
    tx.guard_rule("sending back records its owner, and the post that they hold", has_true_returns)

    backs_routes = after.backs_saved_routes(before)
    tx.guard_rule("a sealed step has its seal on record", backs_routes)

    // Those depend on what earlier changes saved, so they're proved of a valid state.
    if not tx.skips_proof {
      proved require if before.is_valid() { saves_current_routes }
      proved require if before.is_valid() { has_true_seals }
      proved require if before.is_valid() { has_true_returns }
      proved require if before.is_valid() { backs_routes }
      proved require if before.is_valid() { after.is_valid() }
    }

    are_counted =
      tx.keeps_rule("a new seal goes on its proposal's route", after.counts_new_seals(before))
    proved require are_counted

    are_in_force = tx.keeps_rule(
      "a seal counts only for what it was given on, or was to be kept for",
      after.keeps_seals_to_their_terms(before),
    )
    proved require are_in_force

    tx.guard_rule(
      "a proposal that closes records who holds its posts",
      after.records_closing_holders(before),
    )
    tx.guard_rule(
      "only a reorganization or a new amount takes a check off a route",
      after.keeps_checks(before),
    )
    tx.guard_rule(
      "only the secretariat reorganizes",
      tx.role >= secretariat_role or after.follows_schedule(before, tx.now),
    )
  }
}

// What's true of a new server, and stays true through every change.
pub spec fn State.is_valid(self) -> Bool {
  @chart().is_sound() and every id: Text {
    if @proposals.row(id) is some(row) {
      waits_on_posts_of(@chart(), row) and @has_seals_of(id, row)
    }
  }
}

pub proof fn new_state_is_valid() { claim State {}.is_valid() }

// Of the saved seals that a reader is told still stand, no two have one owner, and none is the
// drafter's. Only a rejected proposal has a rejection among them.
pub proof fn standing_seals_are_independent(state: State, id: Str, first: Int, second: Int) {
  require state.is_valid()

  claim if state.proposals.row(id) is some(row) and row.route.counts(first) {
    state.seals.row((id, first)) is some(seal)
      and seal.owner != row.route.drafter
      and (seal.kind is not :rejection or row.status() is :rejected)
      and if second != first and row.route.counts(second) {
        state.seals.row((id, second)) is some(other) and other.owner != seal.owner
      }
  }
}

fn State.has_same_chart(self, before: State) -> Bool {
  @charts.all_changes(before.charts, (_, _, _) => false)
}

// Whether a reorganization takes effect in this change. It may leave the chart as it was.
fn State.carries_out_order(self, before: State) -> Bool {
  not @reorganizations.all_changes(
    before.reorganizations,
    (_, _, later) => later?.stage != some(:in_effect),
  )
}

fn State.is_as_proposed(self, before: State) -> Bool {
  @descriptions.all_old_rows(before.descriptions, _ => false)
    and @editions.all_old_rows(before.editions, _ => false)
    and @proposals.all_changes(before.proposals, (id, earlier, later) => {
      was = earlier else return true
      now = later else return false
      now.has_terms_of(was)
        or (now.amends(was)
          and @editions.get((id, was.edition)) == some(before.latest_edition(id, was))
          and @editions.get((id, now.edition)) is some(made)
          and made.title == now.title
          and made.deal == now.deal)
    })
}

// Each seal that counts is a new one, or else counted before and may outlast this change.
fn State.keeps_seals_to_their_terms(self, before: State) -> Bool {
  @proposals.all_changes(before.proposals, (id, earlier, later) => {
    was = earlier else return true
    now = later else return true
    may_outlast = now.edition == was.edition or @spares_seals(before, id, was, now)
    now.route.steps.all(step => {
      number = step.seal_number() else return true
      (may_outlast and was.route.counts(number)) or not before.seals.has((id, number))
    })
  })
}

// Whether an amendment keeps the amount, and the wording too unless it was allowed not to.
fn State.spares_seals(self, before: State, id: Str, was: Proposal, now: Proposal) -> Bool {
  has_same_wording = now.title == was.title
    and @editions.get((id, now.edition)) is some(made)
    and made.description == before.latest_edition(id, was).description

  now.deal.amount_yen == was.deal.amount_yen
    and (has_same_wording or before.returns.get((id, was.edition))?.keep_seals == some(true))
}

// A new chart has to suit every open proposal, and not just those that the change touched. They're
// read one at a time, since a list of them all can take 100 MB.
fn State.has_current_routes(self, before: State) -> Bool {
  chart = @chart()
  @has_same_chart(before)
    or @open_proposals()
      .all(id => @proposals.get(id) is some(row) and waits_on_posts_of(chart, row))
}

fn State.saves_current_routes(self, before: State) -> Bool {
  // `has_current_routes` reads them all in that case, and other writers are waiting.
  if not @has_same_chart(before) { return true }

  chart = @chart()
  @proposals.all_changes(
    before.proposals,
    (_, _, row) => waits_on_posts_of(chart, row else return true),
  )
}

// This covers the posts of the holders, proxies and seniors that it waits on, as well as the
// steps'.
pub fn waits_on_posts_of(chart: Chart, proposal: Proposal) -> Bool {
  not proposal.is_open() or proposal.route.is_current(chart)
}

// Whether the change does no more to the chart than carry out an order whose time has come.
fn State.follows_schedule(self, before: State, now: Moment) -> Bool {
  (@has_same_chart(before) or @carries_out_order(before))
    and @reorganizations.all_changes(before.reorganizations, (_, earlier, later) => {
      earlier is some(order)
        and order.stage is :scheduled
        and order.effective_at <= now
        and later == Reorganization { ..order, stage: :in_effect }
    })
}

// While a reorganization is overdue, the chart doesn't say truly who holds a post.
fn State.has_true_seals(self, before: State, tx: Tx) -> Bool {
  chart = @chart()
  @seals.all_changes(before.seals, (_, _, added) => {
    seal = added else return true
    not @has_reorganization_due(tx.now)
      and seal.owner == tx.user_id
      and seal.sealed_at == tx.now
      and seal.is_true_to(chart)
  })
}

fn State.has_true_returns(self, before: State, tx: Tx) -> Bool {
  chart = @chart()
  @returns.all_changes(before.returns, (_, _, added) => {
    record = added else return true
    not @has_reorganization_due(tx.now)
      and record.owner == tx.user_id
      and record.sent_at == tx.now
      and record.is_true_to(chart)
  })
}

fn State.backs_saved_routes(self, before: State) -> Bool {
  @proposals.all_changes(before.proposals, (id, _, row) => @has_seals_of(id, row else return true))
}

pub fn State.has_seals_of(self, id: Str, proposal: Proposal) -> Bool {
  proposal.route.steps.all(step => {
    number = step.seal_number() else return true
    @seals.get((id, number)) is some(seal)
      and seal.is_for(step)
      and (seal.kind is not :rejection or proposal.status() is :rejected)
  })
}

fn State.counts_new_seals(self, before: State) -> Bool {
  @seals.all_changes(before.seals, ((id, number), _, seal) => {
    @proposals.get(id) is some(proposal)
      and proposal.route.counts(number)
      and seal?.edition == some(proposal.edition)
  })
}

// So an early approval leaves each check that it skips on the route, as a review, and a drafter
// can't amend one away except by changing the amount.
fn State.keeps_checks(self, before: State) -> Bool {
  @carries_out_order(before) or @proposals.all_changes(before.proposals, (_, earlier, later) => {
    was = earlier else return true
    now = later else return false
    now.deal.amount_yen != was.deal.amount_yen
      or was.route.steps.all(step => now.route.has_post(step.post.id))
  })
}

// One change may carry out several orders, so the chart that a proposal closed under may be gone by
// its end. `Proposal.revise` claims this instead.
fn State.records_closing_holders(self, before: State) -> Bool {
  chart = @chart()
  @carries_out_order(before)
    or @proposals.all_changes(
      before.proposals,
      (_, _, row) => (row else return true).knows_holders(chart),
    )
}

fn State.explains_reorganization(self, before: State) -> Bool {
  @revisions.all_old_rows(before.revisions, _ => false)
    and ((@has_same_chart(before) and not @carries_out_order(before))
      or before.open_proposals()
        .all(id => @revisions.count_under(id) > before.revisions.count_under(id)))
}
