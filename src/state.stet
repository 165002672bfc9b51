// The stored data: its tables, and how the chart, its orders and resets are kept in them.
part state/proposals, state/rules, state/validity

import server/saved_state { Tx }
import server/store
import ./act { Act }
import ./changes { Change }
import ./chart { Chart, Name }
import ./edition { Description, Edition, SentBack }
import ./proposal { Proposal }
import ./revision { Revision }
import ./seal { Seal }

// The lowest role of the secretariat's accounts. Everyone else has role 0.
pub const secretariat_role = 1

// The chart is one row, so that a change that leaves it alone doesn't copy or save it.
const chart_key = "current"

pub type Stage = scheduled | in_effect | canceled

pub data Reorganization {
  title: Name,
  changes: List<Change>,
  ordered_by: Text,
  effective_at: Moment,
  stage: Stage = :scheduled,
}

pub data ReorganizationIndexes { due: store.Due }

pub ReorganizationIndexes is store.Indexes<Text, Reorganization> {
  fn add_keys(edit self, _id: Text, reorganization: Reorganization) {
    if reorganization.stage is :scheduled { @due.add(reorganization.effective_at) }
  }
}

pub type State {
  charts: store.Table<Text, Frozen<Chart>> = store.Table(),
  pub reorganizations: store.Table<Text, Reorganization, store.InMemory, ReorganizationIndexes> =
    store.Table(),

  // Only state/proposals.stet writes these.
  pub readonly proposals: store.Table<Text, Proposal, store.InMemory, ProposalIndexes> =
    store.Table(),
  pub readonly descriptions: store.Table<Text, Description> = store.Table(),

  // And these, whose keys are a proposal's id and a number. For `returns`, that's the edition's.
  pub readonly revisions: store.Table<(Text, Int), Revision> = store.Table(),
  pub readonly returns: store.Table<(Text, Int), SentBack> = store.Table(),
  pub readonly seals: store.Table<(Text, Int), Seal, store.InMemory, SealIndexes> = store.Table(),
  editions: store.Table<(Text, Int), Edition, store.InMemory, EditionIndexes> = store.Table(),

  // When each account was reset, by its id and a number that counts from 0.
  resets: store.Table<(Text, Int), Moment> = store.Table(),
}

pub State is store.Tables

pub const database = saved_state.Database<State>.new()

// The chart that's in effect, which is empty until the first reorganization.
pub fn State.chart(self) -> Frozen<Chart> { @charts.get(chart_key) else Frozen.of(Chart {}) }

pub fn State.set_chart(edit self, chart: Frozen<Chart>) { @charts.put(chart_key, chart) }

// The ids of the reorganizations still to come, by their times and then as they were ordered.
pub fn State.schedule(self) -> List<Text> { @reorganizations.all_by(it => it.due.index).keys() }

pub fn State.has_reorganization_due(self, now: Moment) -> Bool {
  @reorganizations.all_by(it => it.due.index).through(now).count() > 0
}

// Lists the oldest first.
pub fn State.resets_of(self, person: Str) -> List<Moment> { @resets.all().under(person).values() }

pub fn State.record_reset(edit self, person: Str, now: Moment) {
  claim any number: Int {
    (old @resets).row((person, number)) is none and @resets.row((person, number)) == some(now)
  }

  @resets.insert((person, @resets.count_under(person)), now)
}
