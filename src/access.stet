// Who may see what. Handlers leave every test of the caller to these functions.
import error
import server/http { SignedIn }
import ./chart { Chart }
import ./proposal { Proposal }
import ./state { State, secretariat_role }

// Someone who works at the house.
pub check Viewer { pub readonly id: Text, is_secretariat: Bool }

// An account gives no rights by itself, so someone who has left their last post sees nothing.
pub fn viewer_for(chart: Chart, caller: SignedIn<Text>) -> Viewer {
  is_secretariat = caller.role >= secretariat_role
  if not is_secretariat and not chart.employs(caller.id) { fail no_post() }

  Viewer { id: caller.id, is_secretariat }
}

// Those who hold a post on the route or above it today can read it, so that a new head inherits the
// department's files.
pub fn Viewer.may_read(self, chart: Chart, proposal: Proposal) -> Bool {
  claim result == (@is_secretariat or has_part(chart, proposal, @id))

  @is_secretariat
    or proposal.route.names(@id)
    or (not proposal.is_open() and proposal.closing_holders.has(@id))
    or proposal.route.steps.any(step => chart.holds(@id, step.post.id))
    or chart.line(proposal.deal.department).any(post => chart.holds(@id, post.id))
}

// Whether they drafted it, are on its route, were as it closed, or head its line. This is for the
// proofs, and doesn't use the route's own helpers, so that a slip in those is caught.
fn has_part(chart: Chart, proposal: Proposal, person: Str) -> Bool {
  is_on_route = proposal.route.steps.any(step => {
    (step.progress is :waiting(it) | :sealed(it, _) and it.person == person)
      or step.proxies.any(proxy => proxy.person == person)
      or chart.holds(person, step.post.id)
  })

  proposal.route.drafter == person
    or is_on_route
    or (not proposal.is_open() and proposal.closing_holders.any(holder => holder == person))
    or chart.line(proposal.deal.department).any(head => chart.holds(person, head.id))
}

// A proposal that the caller has no part in gets 404, as if it didn't exist.
pub fn find(state: State, caller: SignedIn<Text>, id: Str) -> Proposal {
  claim succeeds == (state.proposals.row(id) is some(row) and is_reader(state.chart(), row, caller))
  claim if succeeds {
    state.proposals.row(id) is some(row) and identical(row, result)
  }

  chart = state.chart()
  viewer = viewer_for(chart, caller)
  found = error.found(state.proposals.get(id))
  if not viewer.may_read(chart, found) { fail error.not_found() }
  found
}

// The secretariat may withdraw a proposal too, since its drafter may have left.
pub fn find_to_withdraw(state: State, caller: SignedIn<Text>, id: Str) -> Proposal {
  found = find(state, caller, id)
  if caller.id != found.route.drafter and caller.role < secretariat_role {
    fail error.forbidden("only its drafter or the secretariat can withdraw it", code: "not_drafter")
  }

  found
}

// A secretariat's account can read with no post, but has to hold one to amend, as any drafter does.
pub fn find_to_amend(state: State, caller: SignedIn<Text>, id: Str) -> Proposal {
  claim if succeeds { result.route.drafter == caller.id }

  found = find(state, caller, id)
  if caller.id != found.route.drafter {
    fail error.forbidden("only its drafter can amend it", code: "not_drafter")
  }

  if not state.chart().employs(caller.id) { fail no_post() }
  found
}

fn no_post() -> error.Error { error.forbidden("you hold no post", code: "no_post") }

fn is_reader(chart: Chart, proposal: Proposal, caller: SignedIn<Text>) -> Bool {
  caller.role >= secretariat_role
    or (chart.employs(caller.id) and has_part(chart, proposal, caller.id))
}

type Lookup = found(Proposal) | refused(error.Error)

fn look_up(state: State, caller: SignedIn<Text>, id: Str) -> Lookup {
  :found(find(state, caller, id) catch refusal { return :refused(refusal) })
}

// Whatever id someone asks for, `find` gives the same answer or the same refusal as it would if a
// proposal that they can't read didn't exist. Nothing calls this, but `stet prove` proves it.
pub fn hidden_proposal_changes_no_lookup(
  edit state: State,
  caller: SignedIn<Text>,
  asked: Str,
  hidden: Str,
) -> ProofOnly<Bool> fails nothing {
  claim result

  proposal = state.proposals.get(hidden) else return proof_only(true)
  if is_reader(state.chart(), proposal, caller) { return proof_only(true) }

  before = look_up(state, caller, asked)
  state.imagine_without(hidden)
  proof_only(identical(before, look_up(state, caller, asked)))
}
