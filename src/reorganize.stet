// Scheduling reorganizations, and putting them into effect.
import error
import server/saved_state { Tx }
import ./changes
import ./chart { Chart, Invalid }
import ./state { Reorganization, State, waits_on_posts_of }

// A reorganization that wouldn't fit the chart when its time came.
pub data Misfit { id: Text, invalid: Invalid }

// Every order and cancellation is tried against the whole schedule, so that none can fail on the
// day, when nobody is there to mend it.
fn rehearse(state: State) {
  var chart = copy state.chart().value
  for id in state.schedule() {
    planned = state.reorganizations.get(id) else panic("it's in the schedule")
    chart = changes.applied(chart, planned.changes) catch invalid { fail Misfit { id, invalid } }
  }
}

// Adds a reorganization to the schedule, and puts it into effect if its time has come.
pub fn order(edit state: State, edit tx: Tx, id: Str, take reorganization: Reorganization) {
  is_immediate = reorganization.effective_at <= tx.now
  state.reorganizations.insert(id, reorganization)
  rehearse(state)
  if is_immediate { take_effect(edit state, edit tx, id) }
}

pub fn cancel(edit state: State, id: Str) {
  _ = state.reorganizations.update(id, it => { it.stage = :canceled })
  rehearse(state)
}

// Puts a scheduled reorganization into effect, after any that are ahead of it.
pub fn take_effect(edit state: State, edit tx: Tx, id: Str) {
  schedule = state.schedule()
  last = schedule.find_where(it => it == id) else panic("only a scheduled one takes effect")
  for earlier in schedule[..last] { carry_out(edit state, earlier, tx.now) }
  carry_out(edit state, id, tx.now)
}

// Changes the chart and revises every open proposal, all in one change, so that nobody ever sees or
// seals a route that's out of date.
fn carry_out(edit state: State, id: Str, now: Moment) {
  claim is_rerouted(state) and state.chart().is_sound()
  claim if (old state).is_valid() { state.is_valid() }

  reorganization = state.reorganizations.get(id) else panic("it's in the schedule")
  chart = Frozen.of(changes.applied(state.chart(), reorganization.changes) catch _ {
    panic("it was rehearsed")
  })

  state.set_chart(chart)
  state.reorganizations.put(id, Reorganization { ..reorganization, stage: :in_effect })

  open = state.open_proposals()
  for done, key in open {
    invariant every other: Text {
      if state.proposals.row(other) is some(row) {
        open[done..].has(other) or waits_on_posts_of(chart, row)
      }
    }

    invariant if (old state).is_valid() {
      every other: Text {
        if state.proposals.row(other) is some(row) { state.has_seals_of(other, row) }
      }
    }

    var proposal = state.proposals.get(key) else panic("a row that's in an index is there")

    // allow(slow-guard): the test that it is open reads one route, of at most 28 steps
    explanation = proposal.revise(chart, id, now)
    state.revisions.insert((key, proposal.revision_count), explanation)
    state.proposals.put(key, proposal)
  }
}

spec fn is_rerouted(state: State) -> Bool {
  every key: Text {
    if state.proposals.row(key) is some(row) { waits_on_posts_of(state.chart(), row) }
  }
}

// The chart to submit or seal under. The job that carries out a reorganization may run a little
// late, and until it has, nobody may act in a post that they should have lost.
pub fn settled_chart(state: State, now: Moment) -> Frozen<Chart> {
  claim if succeeds {
    identical(result, state.chart()) and not state.has_reorganization_due(now)
  }

  if state.has_reorganization_due(now) {
    busy = error.unavailable("a reorganization is taking effect", code: "reorganizing")
    fail error.with_retry_after(busy, 1s)
  }

  state.chart()
}
