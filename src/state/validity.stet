// What the proofs know about the saved data, from one change to the next.
part of state

// What's true of a new server, and stays true through every change.
pub spec fn State.is_valid(self) -> Bool {
  @chart().is_sound() and every id: Text {
    if @proposals.row(id) is some(row) { row.is_current(@chart()) and @has_seals_of(id, row) }
  }
}

// Whether each sealed step has its seal on record, and only a rejected proposal counts a rejection.
pub fn State.has_seals_of(self, id: Str, proposal: Proposal) -> Bool {
  proposal.route.steps.all(step => {
    number = step.seal_number() else return true
    @seals.get((id, number)) is some(seal)
      and seal.is_for(step)
      and (seal.kind is not :rejection or proposal.status() is :rejected)
  })
}

pub proof fn new_state_is_valid() { claim State {}.is_valid() }

// Of the saved seals that a reader is told still stand, no two have one owner, and none is the
// drafter's. Only a rejected proposal has a rejection among them.
pub proof fn standing_seals_are_independent(state: State, id: Str, first: Int, second: Int) {
  require state.is_valid()

  claim if state.proposals.row(id) is some(row) and row.route.counts(first) {
    state.seals.row((id, first)) is some(seal)
      and seal.owner != row.route.drafter
      and (seal.kind is not :rejection or row.status() is :rejected)
      and if second != first and row.route.counts(second) {
        state.seals.row((id, second)) is some(other) and other.owner != seal.owner
      }
  }
}
