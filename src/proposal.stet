// A proposal, from its submission to its end.
import server/store
import ./chart { Chart, PostRecord }
import ./checks { Deal }
import ./route { Route }

pub type Title = Text where not it.is_blank() and it.size <= 300, "must be 1 to 300 bytes of text"

// What was proposed can't be edited, since each seal is for exactly that.
pub type Proposal {
  pub readonly title: Title,
  pub readonly deal: Deal,
  pub readonly drafted_as: PostRecord,
  pub readonly submitted_at: Moment,
  pub readonly route: Route,
}

pub Proposal is store.Row
pub Proposal is Equal

pub table Refusal    | status: u16 | message: Literal {
  no_such_deal_type  | 422         | "there are no rules for that type of deal"
  no_such_department | 422         | "a department of the deal doesn't exist, or has merged"
  not_in_department  | 403         | "you hold no post in the department that proposes this"
  unstaffed          | 409         | "nobody independent is left for one of this deal's checks"
}

pub fn submit(chart: Chart, drafter: Str, title: Title, deal: Deal, now: Moment) -> Proposal {
  if not chart.deal_types.has(deal.deal_type) { fail Refusal.no_such_deal_type }
  if not chart.departments.has(deal.department)
      or not deal.involves.all(id => chart.departments.has(id)) {
    fail Refusal.no_such_department
  }

  post = chart.highest_post(drafter, deal.department) else fail Refusal.not_in_department
  route = Route(drafter, checks.derive(chart, deal, drafter))
  if route.is_stalled() { fail Refusal.unstaffed }
  Proposal { title, deal, drafted_as: chart.record_of(post), submitted_at: now, route }
}
