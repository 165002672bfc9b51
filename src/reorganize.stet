// Scheduling reorganizations, and putting them into effect.
import error
import server/saved_state { Tx }
import ./changes
import ./chart { Chart, Invalid }
import ./state { Reorganization, State }

// A reorganization that wouldn't fit the chart when its time came.
pub data Misfit { id: Text, invalid: Invalid }

// Every order and cancellation is tried against the whole schedule, so that none can fail on the
// day, when nobody is there to mend it.
fn rehearse(state: State) {
  var chart = copy state.chart().value
  for id in state.schedule() {
    planned = state.reorganizations.get(id) else panic("it's in the schedule")
    chart = changes.applied(chart, planned.changes) catch invalid { fail Misfit { id, invalid } }
  }
}

// Adds a reorganization to the schedule, and puts it into effect if its time has come.
pub fn order(edit state: State, edit tx: Tx, id: Str, take reorganization: Reorganization) {
  is_immediate = reorganization.effective_at <= tx.now
  state.reorganizations.insert(id, reorganization)
  rehearse(state)
  if is_immediate { take_effect(edit state, edit tx, id) }
}

pub fn cancel(edit state: State, id: Str) {
  _ = state.reorganizations.update(id, it => { it.stage = :canceled })
  rehearse(state)
}

// Puts a scheduled reorganization into effect, after any that are ahead of it.
pub fn take_effect(edit state: State, edit tx: Tx, id: Str) {
  claim is_rerouted(state) and only_revises(old state, state) and explains(old state, state)
  claim if (old state).is_valid() { state.is_valid() }

  schedule = state.schedule()
  last = schedule.find_where(it => it == id) else panic("only a scheduled one takes effect")
  for earlier in schedule[..last] {
    invariant only_revises(old state, state)
    invariant explains(old state, state) or identical(state.proposals, (old state).proposals)

    carry_out(edit state, earlier, tx.now)
  }

  carry_out(edit state, id, tx.now)
}

// Changes the chart and revises every open proposal, all in one change, so that nobody ever sees or
// seals a route that's out of date.
fn carry_out(edit state: State, id: Str, now: Moment) {
  claim is_rerouted(state) and state.chart().is_sound()
  claim if (old state).is_valid() { state.is_valid() }
  claim only_revises(old state, state) and explains(old state, state)

  reorganization = state.reorganizations.get(id) else panic("it's in the schedule")
  chart = Frozen.of(changes.applied(state.chart(), reorganization.changes) catch _ {
    panic("it was rehearsed")
  })

  state.set_chart(chart)
  state.reorganizations.put(id, Reorganization { ..reorganization, stage: :in_effect })

  open = state.open_proposals()
  for done, key in open {
    invariant every other: Text {
      if state.proposals.row(other) is some(row) {
        open[done..].has(other) or row.is_current(chart)
      }
    }

    invariant if (old state).is_valid() {
      every other: Text {
        if state.proposals.row(other) is some(row) { state.has_seals_of(other, row) }
      }
    }

    invariant only_revises(old state, state)
    invariant every other in open[..done] {
      explanations(state, other) > explanations(old state, other)
    }

    var proposal = state.proposals.get(key) else panic("a row that's in an index is there")

    // allow(slow-guard): the test that it is open reads one route, of at most 28 steps
    explanation = proposal.revise(chart, id, now)
    state.save_revised(key, proposal, explanation)
  }
}

// Whether all that has happened to the proposals is that open ones were revised.
spec fn only_revises(before: State, after: State) -> Bool {
  identical(after.seals, before.seals)
    and identical(after.descriptions, before.descriptions)
    and (every key: Text {
      explanations(after, key) >= explanations(before, key)
        and match (before.proposals.row(key), after.proposals.row(key)) {
          (some(was), some(now)) => if was.is_open() {
            now.has_terms_of(was) and now.route.has_only_seals_of(was.route.steps)
          } else {
            identical(now, was)
          }
          (none, none) => true
          else => false
        }
    })
    and every key: (Text, Int) {
      if before.revisions.row(key) is some(was) { identical(after.revisions.row(key), some(was)) }
    }
}

// Whether each proposal that was open has gained an explanation.
spec fn explains(before: State, after: State) -> Bool {
  every key: Text {
    if before.proposals.row(key) is some(row) and row.is_open() {
      explanations(after, key) > explanations(before, key)
    }
  }
}

spec fn explanations(state: State, id: Text) -> Int { state.revisions.count_in(:under(id)) }

spec fn is_rerouted(state: State) -> Bool {
  every key: Text {
    if state.proposals.row(key) is some(row) { row.is_current(state.chart()) }
  }
}

// The chart to submit or seal under. The job that carries out a reorganization may run a little
// late, and until it has, nobody may act in a post that they should have lost.
pub fn settled_chart(state: State, now: Moment) -> Frozen<Chart> {
  claim if succeeds {
    identical(result, state.chart()) and not state.has_reorganization_due(now)
  }

  if state.has_reorganization_due(now) {
    busy = if state.has_reorganization_due(now - 1m) {
      overdue()
    } else {
      error.unavailable("a reorganization is taking effect", code: "reorganizing")
    }

    fail error.with_retry_after(busy, 1s)
  }

  state.chart()
}

fn overdue() -> error.Error {
  error.with_client_message(
    error.unavailable("a reorganization is overdue", code: "reorganization_overdue"),
    "a reorganization is overdue. If this lasts, the secretariat must cancel the order, or the server needs more memory",
  )
}
