// Putting a reorganization into effect.
import ./changes
import ./state { Reorganization, State }

// Changes the chart and revises every open proposal, all in one change, so that nobody ever sees or
// seals a route that's out of date. Fails if the changes don't fit the chart.
pub fn take_effect(edit state: State, id: Str, take reorganization: Reorganization, now: Moment) {
  chart = Frozen.of(changes.applied(state.chart(), reorganization.changes))
  state.set_chart(chart)

  for key in state.open_proposals() {
    var proposal = state.proposals.get(key) else panic("a row that's in an index is there")
    explanation = proposal.revise(chart, id, now)
    state.revisions.insert((key, proposal.revision_count), explanation)
    state.proposals.put(key, proposal)
  }

  state.reorganizations.insert(id, reorganization)
}
