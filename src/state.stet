// The stored data: its tables and their indexes.
part state/rules, state/validity

import server/saved_state { Tx }
import server/store
import ./act { Act }
import ./changes { Change }
import ./chart { Chart, Name }
import ./edition { Description, Edition, SentBack }
import ./proposal { Proposal }
import ./revision { Revision }
import ./seal { Seal }

// The lowest role of the secretariat's accounts. Everyone else has role 0.
pub const secretariat_role = 1

// The chart is one row, so that a change that leaves it alone doesn't copy or save it.
const chart_key = "current"

pub type Stage = scheduled | in_effect | canceled

pub data Reorganization {
  title: Name,
  changes: List<Change>,
  ordered_by: Text,
  effective_at: Moment,
  stage: Stage = :scheduled,
}

pub data ReorganizationIndexes { due: store.Due }

pub ReorganizationIndexes is store.Indexes<Text, Reorganization> {
  fn add_keys(edit self, _id: Text, reorganization: Reorganization) {
    if reorganization.stage is :scheduled { @due.add(reorganization.effective_at) }
  }
}

pub data ProposalIndexes {
  is_open: store.Index<Bool>,
  open_by_drafter: store.Index<Text>,
  submitted: store.Index<(Text, Moment)>,  // by drafter and time
  waiting_on: store.Index<Text>,
}

pub ProposalIndexes is store.Indexes<Text, Proposal> {
  fn add_keys(edit self, _id: Text, proposal: Proposal) {
    claim @is_open.has(proposal.is_open())
    claim @is_open.has(true) == ((old @is_open).has(true) or proposal.is_open())

    @is_open.add(proposal.is_open())
    if proposal.is_open() { @open_by_drafter.add(proposal.route.drafter) }
    @submitted.add((proposal.route.drafter, proposal.submitted_at))
    for person in proposal.waiting_on() { @waiting_on.add(person) }
  }
}

pub data SealIndexes { given: store.Index<(Text, Moment)> }  // by owner and time

pub SealIndexes is store.Indexes<(Text, Int), Seal> {
  fn add_keys(edit self, _key: (Text, Int), seal: Seal) { @given.add((seal.owner, seal.sealed_at)) }
}

pub data EditionIndexes { amended: store.Index<(Text, Moment)> }  // by drafter and time

pub EditionIndexes is store.Indexes<(Text, Int), Edition> {
  fn add_keys(edit self, key: (Text, Int), edition: Edition) {
    // The first was counted as a submission.
    if key.1 > 1 { @amended.add((edition.made_by, edition.made_at)) }
  }
}

pub type State {
  charts: store.Table<Text, Frozen<Chart>> = store.Table(),
  pub reorganizations: store.Table<Text, Reorganization, store.InMemory, ReorganizationIndexes> =
    store.Table(),
  pub proposals: store.Table<Text, Proposal, store.InMemory, ProposalIndexes> = store.Table(),

  // These are apart from their proposals, whose rows are saved again whenever they change.
  pub descriptions: store.Table<Text, Description> = store.Table(),   // as they were submitted
  pub revisions: store.Table<(Text, Int), Revision> = store.Table(),  // by proposal and number
  pub returns: store.Table<(Text, Int), SentBack> = store.Table(),    // by proposal and edition

  // By proposal and number.
  pub seals: store.Table<(Text, Int), Seal, store.InMemory, SealIndexes> = store.Table(),

  // By proposal and number. One that has never been amended has no row here.
  pub editions: store.Table<(Text, Int), Edition, store.InMemory, EditionIndexes> = store.Table(),

  // When each account was reset, by its id and a number that counts from 0.
  resets: store.Table<(Text, Int), Moment> = store.Table(),
}

pub State is store.Tables

pub const database = saved_state.Database<State>.new()

// The chart that's in effect, which is empty until the first reorganization.
pub fn State.chart(self) -> Frozen<Chart> { @charts.get(chart_key) else Frozen.of(Chart {}) }

pub fn State.set_chart(edit self, chart: Frozen<Chart>) { @charts.put(chart_key, chart) }

// The ids of the reorganizations still to come, by their times and then as they were ordered.
pub fn State.schedule(self) -> List<Text> { @reorganizations.all_by(it => it.due.index).keys() }

pub fn State.has_reorganization_due(self, now: Moment) -> Bool {
  @reorganizations.all_by(it => it.due.index).through(now).count() > 0
}

pub fn State.open_proposals(self) -> List<Text> {
  claim every key: Text {
    if @proposals.row(key) is some(row) and row.is_open() { result.has(key) }
  }

  claim every key in result { @proposals.row(key) is some(row) and row.is_open() }

  @proposals.all_with_key(it => it.is_open, true).keys()
}

// Saves a proposal, and the seal that it has just been given.
pub fn State.save_sealed(edit self, id: Str, proposal: Proposal, seal: Seal) {
  proved require @proposals.row(id) is some(was)
    and was.is_open()
    and proposal.adds_only(seal, was.route)
  proved require if seal.kind is :rejection { proposal.status() is :rejected }

  claim if (old self).is_valid() {
    every key: Text {
      if @proposals.row(key) is some(row) { @has_seals_of(key, row) }
    }
  }

  claim identical(self, State { ..old self, seals: @seals, proposals: @proposals })

  @seals.insert((id, proposal.seal_count), seal)
  @proposals.put(id, proposal)
}

// Saves a proposal, and the edition that has just replaced `latest`.
pub fn State.save_amended(edit self, id: Str, proposal: Proposal, latest: Edition, made: Edition) {
  proved require @proposals.row(id) is some(was)
    and was.is_open()
    and proposal.route.has_only_seals_of(was.route.steps)

  claim if (old self).is_valid() {
    every key: Text {
      if @proposals.row(key) is some(row) { @has_seals_of(key, row) }
    }
  }

  claim identical(self, State { ..old self, editions: @editions, proposals: @proposals })

  if proposal.edition == 2 { @editions.insert((id, 1), latest) }
  @editions.insert((id, proposal.edition), made)
  @proposals.put(id, proposal)
}

pub fn State.latest_edition(self, id: Str, proposal: Proposal) -> Edition {
  if proposal.edition != 1 {
    return @editions.get((id, proposal.edition)) else panic("it's saved with its amendment")
  }

  Edition {
    title: proposal.title,
    description: @descriptions.get(id) else panic("it's saved with its proposal"),
    deal: proposal.deal,
    note: "",
    made_by: proposal.route.drafter,
    made_at: proposal.submitted_at,
  }
}

// Lists the oldest first.
pub fn State.editions_of(self, id: Str, proposal: Proposal) -> List<Edition> {
  if proposal.edition == 1 {
    [@latest_edition(id, proposal)]
  } else {
    @editions.all().under(id).values()
  }
}

// Returns none unless the proposal is `returned` now.
pub fn State.sent_back(self, id: Str, proposal: Proposal) -> SentBack? {
  if proposal.status() is not :returned { return none }
  @returns.get((id, proposal.edition)) else panic("it's saved as the proposal is sent back")
}

// Lists the oldest first.
pub fn State.resets_of(self, person: Str) -> List<Moment> { @resets.all().under(person).values() }

pub fn State.record_reset(edit self, person: Str, now: Moment) {
  claim any number: Int {
    (old @resets).row((person, number)) is none and @resets.row((person, number)) == some(now)
  }

  @resets.insert((person, @resets.count_under(person)), now)
}
