// Who may see what. Handlers leave every test of the caller to these functions.
import error
import server/http { SignedIn }
import ./chart { Chart }
import ./proposal { Proposal }
import ./state { State, secretariat_role }

// Someone who works at the house.
pub check Viewer { pub readonly id: Text, is_secretariat: Bool }

// An account gives no rights by itself, so someone who has left their last post sees nothing.
pub fn viewer_for(chart: Chart, caller: SignedIn<Text>) -> Viewer {
  is_secretariat = caller.role >= secretariat_role
  if not is_secretariat and not chart.employs(caller.id) {
    fail error.forbidden("you hold no post", code: "no_post")
  }

  Viewer { id: caller.id, is_secretariat }
}

// Those who hold a post on the route or above it today can read it, so that a new head inherits the
// department's files.
pub fn Viewer.may_read(self, chart: Chart, proposal: Proposal) -> Bool {
  @is_secretariat
    or proposal.route.names(@id)
    or proposal.route.steps.any(step => chart.holds(@id, step.post.id))
    or chart.line(proposal.deal.department).any(post => chart.holds(@id, post.id))
}

// A proposal that the caller has no part in gets 404, as if it didn't exist.
pub fn find(state: State, caller: SignedIn<Text>, id: Str) -> Proposal {
  chart = state.chart()
  viewer = viewer_for(chart, caller)
  found = error.found(state.proposals.get(id))
  if not viewer.may_read(chart, found) { fail error.not_found() }
  found
}

// The secretariat may withdraw a proposal too, since its drafter may have left.
pub fn find_to_withdraw(state: State, caller: SignedIn<Text>, id: Str) -> Proposal {
  found = find(state, caller, id)
  if caller.id != found.route.drafter and caller.role < secretariat_role {
    fail error.forbidden("only its drafter or the secretariat can withdraw it", code: "not_drafter")
  }

  found
}
