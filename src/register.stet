// The register of a person's seal (natsuinbo), which lists every use that they've made of it.
import json { Json }
import server/http { SignedIn }
import ./access
import ./paging { Paging }
import ./state { State }
import ./views { SealView, Summary }

// It has a `proposal` if the caller may read that today, and otherwise just a `proposal_id`.
pub data Entry { seal: SealView, proposal: Summary? = none, proposal_id: Text? = none }

pub data Register { seals: List<Entry>, next: Text? }
pub Register is Json

// A query's Bool would also take 1, on and yes.
pub type TrueOrFalse = Text where it is "true" | "false", "must be true or false"

pub data SealFilter { stands: TrueOrFalse? }
pub SealFilter is http.Query { null_is_none = false }

// Lists the newest first. Ties go by the seals' keys, so the newer proposal and then the higher
// number comes first. Nothing in that order ever changes, so no seal can move past a cursor.
pub fn page(state: State, caller: SignedIn<Text>, filter: SealFilter, paging: Paging) -> Register {
  chart = state.chart()
  viewer = access.viewer_for(chart, caller)
  rows = state.seals.all_by(it => it.given).under(viewer.id).reversed()
  found = rows.page(paging.from, paging.limit, ((id, number), seal) => {
    proposal = state.proposals.get(id) else panic("a proposal is never removed")
    shown = views.seal_view(proposal, number, seal)
    if filter.stands is some(wanted) and shown.stands != (wanted == "true") { return none }
    if viewer.may_read(chart, proposal) {
      Entry { seal: shown, proposal: views.summary(chart, id, proposal) }
    } else {
      Entry { seal: shown, proposal_id: id }
    }
  })

  Register { seals: found.items, next: found.next }
}
