// The explanation that comes with a revised route.
import ./chart { Chart, Id }
import ./route { Route, Step }

// What became of a seal. It stays on record whatever happens, but only one that stands counts.
pub table Outcome    | explanation: Literal {
  stands             | "The post that it was given for is still on the route."
  post_abolished     | "The post that it was given for has been abolished."
  not_required       | "The revised route doesn't call for the post that it was given for."
  post_changed       | "Its post now has another rank or department, so it has to seal again."
  now_decides        | "It was given as a check, and its post now makes the decision."
  owner_needed_later | "Its owner now answers for another check, and nobody may satisfy two."
  amended            | "It was given on an amount or a wording that has since been amended."
}

pub data Finding { seal: Int, post: Id, outcome: Outcome }

// `findings` has each seal that stood before the revision. There's no `reorganization` if an early
// approval or an amendment was its cause, and `edition` is the one that an amendment made.
pub data Revision {
  reorganization: Text?,
  revised_at: Moment,
  findings: List<Finding>,
  added_posts: List<Id>,
  removed_posts: List<Id>,
  edition: Int? = none,
}

// Why a route is revised. An amendment that `voids_seals` leaves none standing, whatever the route.
pub type Cause = reorganization(Str) | early_approval | amendment(edition: Int, voids_seals: Bool)

pub fn explain(chart: Chart, before: Route, after: Route, cause: Cause, now: Moment) -> Revision {
  Revision {
    reorganization: if cause is :reorganization(id) { id } else { none },
    revised_at: now,
    findings: findings(chart, before, after, cause),
    added_posts: posts_only_in(after, before),
    removed_posts: posts_only_in(before, after),
    edition: if cause is :amendment(edition, _) { edition } else { none },
  }
}

// Whether it has each seal that stood, and says that one stands just if it's still on the route.
pub spec fn Revision.accounts_for_seals(self, before: Route, after: Route) -> Bool {
  (every was in before.steps {
    if was.progress is :sealed(_, number) {
      any finding in @findings { finding.seal == number }
    }
  })
    and every finding in @findings {
      (finding.outcome is :stands) == any step in after.steps {
        step.progress is :sealed(_, number) and number == finding.seal
      }
    }
}

fn findings(chart: Chart, before: Route, after: Route, cause: Cause) -> List<Finding> {
  before.steps.filter_map(step => {
    seal = try step.seal_number()
    Finding { seal, post: step.post.id, outcome: outcome(chart, step, seal, after, cause) }
  })
}

fn outcome(chart: Chart, sealed: Step, seal: Int, after: Route, cause: Cause) -> Outcome {
  if after.counts(seal) { return :stands }
  if cause is :amendment(_, voids_seals) and voids_seals { return :amended }
  if not chart.posts.has(sealed.post.id) { return :post_abolished }
  index = after.position(sealed.post.id) else return :not_required
  if not after.steps[index].post.has_authority_of(sealed.post) { return :post_changed }
  if after.steps[index].duty is :decision { :now_decides } else { :owner_needed_later }
}

fn posts_only_in(route: Route, other: Route) -> List<Id> {
  route.posts().filter(id => other.position(id) is none)
}
