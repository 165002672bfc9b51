// Putting a reorganization into effect.
import ./changes
import ./state { Reorganization, State }

// Fails if the changes don't fit the chart.
pub fn take_effect(edit state: State, id: Str, take reorganization: Reorganization) {
  state.set_chart(Frozen.of(changes.applied(state.chart().value, reorganization.changes)))
  state.reorganizations.insert(id, reorganization)
}
