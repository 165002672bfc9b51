// How proposals are shown to callers.
import format
import json { Json }
import ./chart { Chart, Id, PostRecord }
import ./checks { Deal, Duty, Signer }
import ./edition { Edition, SentBack }
import ./proposal { Proposal, Status }
import ./revision { Outcome, Revision }
import ./route { Step }
import ./seal { Seal }
import ./state { State }

pub data Summary {
  id: Text,
  edition: Int,
  title: Text,
  deal: Deal,
  drafter: Text,
  submitted_at: Moment,
  status: Status,
  is_stalled: Bool,
  has_objection: Bool,
  waiting_on: List<Text>,
}

pub Summary is Json

pub fn summary(chart: Chart, id: Str, proposal: Proposal) -> Summary {
  Summary {
    id,
    edition: proposal.edition,
    title: proposal.title,
    deal: proposal.deal,
    drafter: proposal.route.drafter,
    submitted_at: proposal.submitted_at,
    status: proposal.status(),
    is_stalled: proposal.is_stalled(chart),
    has_objection: proposal.has_objection,
    waiting_on: proposal.waiting_on(),
  }
}

pub data StepView { post: PostRecord, duty: Duty, candidates: List<Signer>, seal: Int? }

fn step_view(proposal: Proposal, step: Step) -> StepView {
  candidates = if proposal.is_open() { proposal.route.candidates(step) } else { [] }
  StepView { post: step.post, duty: step.duty, candidates, seal: step.seal_number() }
}

pub data SealView { number: Int, stands: Bool, seal: format.Flat<Seal> }

pub fn seal_view(proposal: Proposal, number: Int, seal: Seal) -> SealView {
  SealView { number, stands: proposal.route.counts(number), seal: format.Flat(seal) }
}

pub data FindingView { seal: Int, post: Text, outcome: Outcome, explanation: Text }

pub data RevisionView {
  number: Int,
  reorganization: Text?,
  edition: Int?,
  revised_at: Moment,
  seals: List<FindingView>,
  added_posts: List<Id>,
  removed_posts: List<Id>,
}

pub fn revision_view(number: Int, revision: Revision) -> RevisionView {
  Revision { reorganization, revised_at, findings, added_posts, removed_posts, edition } = revision
  seals = findings.map(it => {
    FindingView {
      seal: it.seal,
      post: it.post,
      outcome: it.outcome,
      explanation: "{it.outcome.explanation}",
    }
  })

  RevisionView { number, reorganization, edition, revised_at, seals, added_posts, removed_posts }
}

pub data Details {
  summary: format.Flat<Summary>,
  description: Text,
  drafted_as: PostRecord,
  route: List<StepView>,
  seals: List<SealView>,
  last_revision: RevisionView?,
  sent_back: SentBack?,
}

pub Details is Json

pub fn details(state: State, id: Str, proposal: Proposal) -> Details {
  last = proposal.revision_count
  Details {
    summary: format.Flat(summary(state.chart(), id, proposal)),
    description: state.latest_edition(id, proposal).description,
    drafted_as: proposal.drafted_as,
    route: proposal.route.steps.map(step => step_view(proposal, step)),
    seals: state.seals.all().under(id).map(row => seal_view(proposal, row.key().1, row.value())),
    last_revision: state.revisions.get((id, last)).map(it => revision_view(last, it)),
    sent_back: state.sent_back(id, proposal),
  }
}

pub data EditionView {
  number: Int,
  title: Text,
  description: Text,
  deal: Deal,
  note: Text,
  made_at: Moment,
  sent_back: SentBack?,
}

pub fn editions(state: State, id: Str, proposal: Proposal) -> List<EditionView> {
  List.filled_by(proposal.edition, index => {
    number = index + 1
    Edition { title, description, deal, note, made_at, .. } = state.edition(id, proposal, number)
    sent_back = state.returns.get((id, number))
    EditionView { number, title, description, deal, note, made_at, sent_back }
  })
}
