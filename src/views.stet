// How proposals are shown to callers.
import format
import json { Json }
import ./chart { PostRecord }
import ./checks { Deal, Duty, Signer }
import ./proposal { Proposal, Status }
import ./route { Step }
import ./seal { Seal }
import ./state { State }

pub data Summary {
  id: Text,
  title: Text,
  deal: Deal,
  drafter: Text,
  submitted_at: Moment,
  status: Status,
  waiting_on: List<Text>,
}

pub Summary is Json

pub fn summary(id: Str, proposal: Proposal) -> Summary {
  Summary {
    id,
    title: proposal.title,
    deal: proposal.deal,
    drafter: proposal.route.drafter,
    submitted_at: proposal.submitted_at,
    status: proposal.status(),
    waiting_on: proposal.waiting_on(),
  }
}

pub data StepView { post: PostRecord, duty: Duty, candidates: List<Signer>, seal: Int? }

fn step_view(proposal: Proposal, step: Step) -> StepView {
  candidates = if proposal.is_open() { proposal.route.candidates(step) } else { [] }
  StepView { post: step.post, duty: step.duty, candidates, seal: step.seal_number() }
}

pub data SealView { number: Int, seal: format.Flat<Seal> }

pub data Details {
  summary: format.Flat<Summary>,
  description: Text,
  drafted_as: PostRecord,
  route: List<StepView>,
  seals: List<SealView>,
}

pub Details is Json

pub fn details(state: State, id: Str, proposal: Proposal) -> Details {
  Details {
    summary: format.Flat(summary(id, proposal)),
    description: state.descriptions.get(id) else panic("it's saved with its proposal"),
    drafted_as: proposal.drafted_as,
    route: proposal.route.steps.map(step => step_view(proposal, step)),
    seals: state.seals.all()
      .under(id)
      .map(row => SealView { number: row.key().1, seal: format.Flat(row.value()) }),
  }
}
