// The register of a person's seal (natsuinbo), which lists every use that they've made of it.
import json { Json }
import server/http { SignedIn }
import ./access { Viewer }
import ./chart { Chart }
import ./paging { Paging }
import ./proposal { Proposal }
import ./seal { Seal }
import ./state { State }
import ./views { SealView, Summary }

// It has a `proposal` if the caller may read that today, and otherwise just a `proposal_id`.
pub data Entry { seal: SealView, proposal: Summary? = none, proposal_id: Text? = none }

pub data Register { seals: List<Entry>, next: Text? }
pub Register is Json

// A query's Bool would also take 1, on and yes.
pub type TrueOrFalse = Text where it is "true" | "false", "must be true or false"

pub data SealFilter { stands: TrueOrFalse? }
pub SealFilter is http.Query { null_is_none = false }

// Lists the newest first. Ties go by the seals' keys, so the newer proposal and then the higher
// number comes first. Nothing in that order ever changes, so no seal can move past a cursor.
pub fn page(state: State, caller: SignedIn<Text>, filter: SealFilter, paging: Paging) -> Register {
  chart = state.chart()
  viewer = access.viewer_for(chart, caller)
  rows = state.seals.all_by(it => it.given).under(viewer.id).reversed()
  found = rows.page(paging.from, paging.limit, ((id, number), seal) => {
    proposal = state.proposals.get(id) else panic("a proposal is never removed")
    stands = proposal.route.counts(number)
    if filter.stands is some(wanted) and stands != (wanted == "true") { return none }
    entry_for(chart, viewer, id, proposal, number, seal)
  })

  Register { seals: found.items, next: found.next }
}

fn entry_for(
  chart: Chart,
  viewer: Viewer,
  id: Str,
  proposal: Proposal,
  number: Int,
  seal: Seal,
) -> Entry {
  // A proof can't see which rows a page of an index has, so this is checked on every call.
  require seal.owner == viewer.id

  // The seal is shown as it is, and stands just if it's on the route.
  claim result.seal.number == number and result.seal.seal.value == seal
  claim result.seal.stands
    == any step in proposal.route.steps { step.progress is :sealed(_, it) and it == number }

  // A reader is shown the proposal, and anyone else only its id.
  claim if viewer.may_read(chart, proposal) {
    result.proposal is some(summary) and summary.id == id
  } else {
    result.proposal is none and result.proposal_id is some(it) and it == id
  }

  shown = views.seal_view(proposal, number, seal)
  if not viewer.may_read(chart, proposal) { return Entry { seal: shown, proposal_id: id } }
  Entry { seal: shown, proposal: views.summary(chart, id, proposal) }
}
