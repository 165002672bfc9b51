// The stored data, and the rules that every change to it has to pass.
import server/saved_state { Tx }
import server/store
import ./changes { Change }
import ./chart { Chart, Name }

// The lowest role of the secretariat's accounts. Everyone else has role 0.
pub const secretariat_role = 1

// The chart is one row, so that a change that leaves it alone doesn't copy or save it.
const chart_key = "current"

pub data Reorganization {
  title: Name,
  changes: List<Change>,
  ordered_by: Text,
  effective_at: Moment,
}

pub type State {
  charts: store.Table<Text, Frozen<Chart>> = store.Table(),
  pub reorganizations: store.Table<Text, Reorganization> = store.Table(),
}

pub State is store.Tables

pub const database = saved_state.Database<State>.new()

// The chart that's in effect, which is empty until the first reorganization.
pub fn State.chart(self) -> Frozen<Chart> { @charts.get(chart_key) else Frozen.of(Chart {}) }

pub fn State.set_chart(edit self, chart: Frozen<Chart>) { @charts.put(chart_key, chart) }

pub State is saved_state.Stored {
  keeps_members = true

  // This runs after every change, whichever route or job made it. If a rule is broken, nothing is
  // saved.
  fn rules(before: State, after: State, edit tx: Tx) {
    // A new table won't compile until it's listed here.
    State { charts, reorganizations } = after

    is_secretariat = tx.role >= secretariat_role
    by_secretariat = charts.all_changes(before.charts, (_, _, _) => is_secretariat)
      and reorganizations.all_changes(before.reorganizations, (_, _, _) => is_secretariat)
    tx.guard_rule("only the secretariat reorganizes", by_secretariat)
  }
}
