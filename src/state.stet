// The stored data, and the rules that every change to it has to pass.
import server/saved_state { Tx }
import server/store
import ./chart { Chart }

// The lowest role of the secretariat's accounts. Everyone else has role 0.
pub const secretariat_role = 1

// The chart is one row, so that a change that leaves it alone doesn't copy or save it.
const chart_key = "current"

pub type State { charts: store.Table<Text, Frozen<Chart>> = store.Table() }
pub State is store.Tables

pub const database = saved_state.Database<State>.new()

// The chart that's in effect, which is empty until the first reorganization.
pub fn State.chart(self) -> Frozen<Chart> { @charts.get(chart_key) else Frozen.of(Chart {}) }

pub State is saved_state.Stored {
  keeps_members = true

  fn rules(_before: State, _after: State, edit _tx: Tx) {}
}
