// How proposals are shown to callers.
import format
import json { Json }
import ./chart { PostRecord }
import ./checks { Deal, Duty, Signer }
import ./proposal { Proposal }
import ./route { Step }
import ./state { State }

pub data Summary { id: Text, title: Text, deal: Deal, drafter: Text, submitted_at: Moment }
pub Summary is Json

pub fn summary(id: Str, proposal: Proposal) -> Summary {
  Summary {
    id,
    title: proposal.title,
    deal: proposal.deal,
    drafter: proposal.route.drafter,
    submitted_at: proposal.submitted_at,
  }
}

pub data StepView { post: PostRecord, duty: Duty, candidates: List<Signer> }

fn step_view(proposal: Proposal, step: Step) -> StepView {
  StepView { post: step.post, duty: step.duty, candidates: proposal.route.candidates(step) }
}

pub data Details {
  summary: format.Flat<Summary>,
  description: Text,
  drafted_as: PostRecord,
  route: List<StepView>,
}

pub Details is Json

pub fn details(state: State, id: Str, proposal: Proposal) -> Details {
  Details {
    summary: format.Flat(summary(id, proposal)),
    description: state.descriptions.get(id) else panic("it's saved with its proposal"),
    drafted_as: proposal.drafted_as,
    route: proposal.route.steps.map(step => step_view(proposal, step)),
  }
}
