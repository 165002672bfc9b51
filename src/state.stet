// The stored data, and the rules that every change to it has to pass.
import server/saved_state { Tx }
import server/store
import ./changes { Change }
import ./chart { Chart, Name }
import ./proposal { Proposal }
import ./revision { Revision }
import ./seal { Seal }

// The lowest role of the secretariat's accounts. Everyone else has role 0.
pub const secretariat_role = 1

// The chart is one row, so that a change that leaves it alone doesn't copy or save it.
const chart_key = "current"

pub type Stage = scheduled | in_effect | canceled

pub data Reorganization {
  title: Name,
  changes: List<Change>,
  ordered_by: Text,
  effective_at: Moment,
  stage: Stage = :scheduled,
}

pub data ReorganizationIndexes { due: store.Due }

pub ReorganizationIndexes is store.Indexes<Text, Reorganization> {
  fn add_keys(edit self, _id: Text, reorganization: Reorganization) {
    if reorganization.stage is :scheduled { @due.add(reorganization.effective_at) }
  }
}

pub type Description = Text where it.size <= 30_000

pub data ProposalIndexes {
  is_open: store.Index<Bool>,
  open_by_drafter: store.Index<Text>,
  waiting_on: store.Index<Text>,
}

pub ProposalIndexes is store.Indexes<Text, Proposal> {
  fn add_keys(edit self, _id: Text, proposal: Proposal) {
    @is_open.add(proposal.is_open())
    if proposal.is_open() { @open_by_drafter.add(proposal.route.drafter) }
    for person in proposal.waiting_on() { @waiting_on.add(person) }
  }
}

pub type State {
  charts: store.Table<Text, Frozen<Chart>> = store.Table(),
  pub reorganizations: store.Table<Text, Reorganization, store.InMemory, ReorganizationIndexes> =
    store.Table(),
  pub proposals: store.Table<Text, Proposal, store.InMemory, ProposalIndexes> = store.Table(),

  // These are apart from their proposals, whose rows are saved again whenever they change.
  pub descriptions: store.Table<Text, Description> = store.Table(),
  pub seals: store.Table<(Text, Int), Seal> = store.Table(),          // by proposal and number
  pub revisions: store.Table<(Text, Int), Revision> = store.Table(),  // the same
}

pub State is store.Tables

pub const database = saved_state.Database<State>.new()

// The chart that's in effect, which is empty until the first reorganization.
pub fn State.chart(self) -> Frozen<Chart> { @charts.get(chart_key) else Frozen.of(Chart {}) }

pub fn State.set_chart(edit self, chart: Frozen<Chart>) { @charts.put(chart_key, chart) }

// The ids of the reorganizations still to come, by their times and then as they were ordered.
pub fn State.schedule(self) -> List<Text> { @reorganizations.all_by(it => it.due.index).keys() }

pub fn State.has_reorganization_due(self, now: Moment) -> Bool {
  @reorganizations.all_by(it => it.due.index).through(now).count() > 0
}

pub fn State.open_proposals(self) -> List<Text> {
  @proposals.all_with_key(it => it.is_open, true).keys()
}

pub State is saved_state.Stored {
  keeps_members = true

  // This runs after every change, whichever route or job made it. If a rule is broken, nothing is
  // saved.
  fn rules(before: State, after: State, edit tx: Tx) {
    // A new table won't compile until it's listed here.
    State { charts, reorganizations, proposals, descriptions, seals, revisions } = after

    is_secretariat = tx.role >= secretariat_role
    is_due = before.has_reorganization_due(tx.now)
    by_secretariat = charts.all_changes(before.charts, (_, _, _) => is_secretariat or is_due)
      and reorganizations.all_changes(before.reorganizations, (_, earlier, later) => {
        is_secretariat
          or (earlier is some(order)
            and order.effective_at <= tx.now
            and later == Reorganization { ..order, stage: :in_effect })
      })

    tx.guard_rule("only the secretariat reorganizes", by_secretariat)

    is_as_proposed = descriptions.all_old_rows(before.descriptions, _ => false)
      and proposals.all_changes(before.proposals, (_, earlier, later) => {
        was = earlier else return true
        later is some(now)
          and now.title == was.title
          and now.deal == was.deal
          and now.route.drafter == was.route.drafter
      })

    tx.guard_rule("what was proposed is never edited or removed", is_as_proposed)

    stays_closed = proposals.all_old_rows(before.proposals, was => was.is_open())
    tx.guard_rule("a closed proposal never changes", stays_closed)

    tx.guard_rule(
      "a seal is never rewritten or removed",
      seals.all_old_rows(before.seals, _ => false),
    )

    chart = after.chart()
    is_truthful = seals.all_changes(before.seals, (_, _, added) => {
      seal = added else return true
      not is_due
        and seal.owner == tx.user_id
        and seal.sealed_at == tx.now
        and chart.holds(seal.owner, seal.held.id)
        and chart.record_of(seal.held.id) == seal.held
    })

    tx.guard_rule("a seal records its owner, and the post that they hold", is_truthful)

    // A new chart has to suit every open proposal, and not just those that the change touched.
    is_same_chart = charts.all_changes(before.charts, (_, _, _) => false)
    is_current = proposals.all_changes(
      before.proposals,
      (_, _, row) => waits_on_posts_of(chart, row else return true),
    )
      and (is_same_chart
        or proposals
          .all_with_key(it => it.is_open, true)
          .values()
          .all(row => waits_on_posts_of(chart, row)))
    tx.guard_rule("no open proposal waits on an abolished post", is_current)

    is_explained = revisions.all_old_rows(before.revisions, _ => false)
      and (is_same_chart
        or before.open_proposals()
          .all(id => revisions.count_under(id) > before.revisions.count_under(id)))
    tx.guard_rule("each open proposal keeps an explanation of each reorganization", is_explained)
  }
}

fn waits_on_posts_of(chart: Chart, proposal: Proposal) -> Bool {
  not proposal.is_open()
    or proposal.route.steps.all(step => step.is_sealed() or chart.posts.has(step.post.id))
}
