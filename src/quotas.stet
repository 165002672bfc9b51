// The limits on how many proposals may be open, and on how fast a drafter may write them.
import error
import ./state { State }

// A reorganization saves every open proposal in one change, which may write 64 MiB. This many take
// two thirds of that on the longest routes, as test/largest.stet tries.
const max_open = 2_000
const max_open_per_drafter = 200

// Closed proposals and old editions stay in memory, so this limits how fast a drafter can fill it.
const max_daily_per_drafter = 300

// Fails unless this drafter may submit another proposal.
pub fn check_submission(state: State, drafter: Str, now: Moment) {
  if state.proposals.count_by(it => it.open_by_drafter, drafter) >= max_open_per_drafter {
    fail error.conflict("you have {max_open_per_drafter} proposals open", code: "too_many_open")
  }

  if state.proposals.count_by(it => it.is_open, true) >= max_open {
    fail error.conflict("the house has {max_open} proposals open", code: "too_many_open")
  }

  check_daily(state, drafter, now)
}

// Fails if they've used up the last 24 hours' submissions and amendments.
pub fn check_daily(state: State, drafter: Str, now: Moment) {
  if state.editions_made_since(drafter, now - 24h) >= max_daily_per_drafter {
    fail error.conflict(
      "you have made {max_daily_per_drafter} submissions and amendments in 24 hours",
      code: "too_many_today",
    )
  }
}
