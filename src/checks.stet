// Derives the checks that a deal has to pass, from the chart and the rules of authority.
import json { Json }
import ./authority { ProxyRule, Yen }
import ./chart { Chart, Id, PostRecord }

pub type Departments = List<Id> where it.size <= 10

// `department` is the one that proposes the deal, and `involves` are the others that it affects.
pub data Deal { deal_type: Id, amount_yen: Yen, department: Id, involves: Departments = [] }
pub Deal is Json

// Whether it differs from the earlier deal only by its amount, and by departments added at the end.
pub fn Deal.extends(self, earlier: Deal) -> Bool {
  @deal_type == earlier.deal_type
    and @department == earlier.department
    and @involves.size >= earlier.involves.size
    and @involves[..earlier.involves.size] == earlier.involves
}

pub type Duty = line | consultation | decision

// In which capacity someone answers for a post.
pub type Capacity = holder | proxy | senior

// `post` is the one that the person holds, and so the one that their seal will record.
pub data Signer { person: Text, post: Id, capacity: Capacity }

// Whether they hold their post today, and it gives them that capacity for the other.
pub fn Signer.may_answer_for(self, chart: Chart, post: PostRecord) -> Bool {
  chart.holds(@person, @post) and match @capacity {
    :holder => @post == post.id
    :proxy => chart.posts.get(post.id) is some(principal) and principal.proxies.has(@post)
    :senior => chart.is_senior_to(@post, post)
  }
}

// A post that has to pass the deal. Its stand-ins are in order of preference. A post is on a route
// only once, so one that `is_consulted` has another duty if it's also in the line.
pub data Check {
  post: PostRecord,
  duty: Duty,
  is_consulted: Bool,
  holder: Text?,
  proxies: List<Signer>,
  seniors: List<Signer>,
}

// Whether the chart has this check's post, and entitles everyone whom it names.
pub spec fn Check.is_current(self, chart: Chart) -> Bool {
  chart.agrees_with(@post)
    and (if @holder is some(person) { chart.holds(person, @post.id) })
    and (every proxy in @proxies { proxy.may_answer_for(chart, @post) })
    and (every senior in @seniors { senior.may_answer_for(chart, @post) })
}

pub fn ends_in_decision(checks: [Check]) -> Bool {
  checks.size >= 1
    and every i in 0..checks.size { (checks[i].duty is :decision) == (i == checks.size - 1) }
}

// Returns the checks from the most junior upward, with the decision last. The chart has to know the
// deal's type and departments, which may since have merged.
pub fn derive(chart: Chart, deal: Deal, drafter: Str) -> List<Check> {
  claim ends_in_decision(result)
  claim every it in result { chart.posts.has(it.post.id) }
  claim if chart.is_sound() {
    every it in result { it.is_current(chart) }
  }

  // No tier that the deal has reached calls for a higher rank than the one that decides it.
  claim every tier in chart.deal_types[deal.deal_type].tiers {
    if tier.from_yen <= deal.amount_yen {
      tier.decided_by.level <= result[result.size - 1].post.rank.level
    }
  }

  // The decider is in the deal's own line, and no head between them and the drafter is left out.
  claim chart.line(deal.department).has(result[result.size - 1].post)
  claim if chart.is_sound() {
    every head in chart.line(deal.department) {
      if head.rank.level < result[result.size - 1].post.rank.level
          and not chart.holds(drafter, head.id) {
        any it in result { it.post == head }
      }
    }
  }

  // So every other check would owe a review if the decider approved early.
  claim if chart.is_sound() {
    every it in result {
      it.duty is :decision or it.owes_review_of(result[result.size - 1].post)
    }
  }

  // No department that has to be consulted is left out.
  claim every id in deal.involves {
    any it in result { it.post.id == chart.head_of(id).id and it.is_consulted }
  }

  claim every rule in chart.deal_types[deal.deal_type].consultations {
    if rule.from_yen <= deal.amount_yen {
      any it in result {
        it.post.id == chart.head_of(rule.department).id and it.is_consulted
      }
    }
  }

  rules = chart.deal_types.get(deal.deal_type) else panic("a deal's type is never removed")
  tier = rules.tier(deal.amount_yen)
  line = line_above(chart, deal.department, drafter)
  top = line.find_where(post => post.rank.level >= tier.decided_by.level)
    else panic("every line ends at the president")

  consulted = (rules.consulted(deal.amount_yen) + deal.involves).map(id => chart.head_of(id))
  terms = Terms { drafter, proxies: tier.proxies, consulted: consulted.map(head => head.id) }

  // Without this, the claim about the type's consultations takes a long search.
  prove every rule in rules.consultations {
    if rule.from_yen <= deal.amount_yen { terms.consulted.has(chart.head_of(rule.department).id) }
  }

  var checks = line[..top].map(post => check(chart, post, :line, terms))
  for done, head in consulted {
    invariant every it in checks { it.duty is not :decision and chart.posts.has(it.post.id) }
    invariant if chart.is_sound() {
      every it in checks { it.is_current(chart) }
    }

    invariant every it in checks { it.is_consulted == terms.consulted.has(it.post.id) }
    invariant every it in checks {
      it.is_consulted or (it.duty is :line and line[..top].has(it.post))
    }

    invariant every junior in line[..top] {
      any it in checks { it.post == junior }
    }

    invariant every earlier in consulted[..done] {
      earlier.id == line[top].id or any it in checks { it.post.id == earlier.id }
    }

    is_new = head.id != line[top].id and checks.all(it => it.post.id != head.id)
    if is_new { checks.push(check(chart, head, :consultation, terms)) }
  }

  checks.sort_by(it => it.post.rank.level)
  checks.push(check(chart, line[top], :decision, terms))
  checks
}

// The checks of a deal that `decider` has approved already. Those that are left to review it are
// the consultations, the line below the decider, and any whose posts are `on_route` already.
pub fn after_decision(checks: [Check], decider: PostRecord, on_route: [Id]) -> List<Check> {
  claim ends_in_decision(result) and result[result.size - 1].post == decider
  claim every review in result[..result.size - 1] {
    any it in checks { review == Check { ..it, duty: review.duty } }
  }

  claim every it in checks {
    if it.owes_review_of(decider) or on_route.has(it.post.id) {
      any kept in result { kept.post.id == it.post.id }
    }
  }

  reviews = checks.filter_map(it => Check { ..it, duty: try it.duty_after(decider, on_route) })
  decision = Check {
    post: decider,
    duty: :decision,
    is_consulted: false,
    holder: none,
    proxies: [],
    seniors: [],
  }

  reviews + [decision]
}

// Whether it's a consultation, or in the line below the rank that approved.
pub spec fn Check.owes_review_of(self, decider: PostRecord) -> Bool {
  @is_consulted or (@duty is not :consultation and @post.rank.level < decider.rank.level)
}

// Returns none if this check owes no review of the decider's approval.
fn Check.duty_after(self, decider: PostRecord, on_route: [Id]) -> Duty? {
  if @post.id == decider.id { return none }
  if @duty is not :consultation and @post.rank.level < decider.rank.level { return :line }
  if @is_consulted { return :consultation }
  if on_route.has(@post.id) { :line } else { none }
}

// A head who drafts for their own department starts with their superior, if they have one.
fn line_above(chart: Chart, department: Id, drafter: Str) -> List<PostRecord> {
  claim every head in result { chart.agrees_with(head) }
  claim if chart.is_sound() { chart.rises(result) }
  claim every head in result { chart.line(department).has(head) }
  claim every head in chart.line(department) { result.has(head) or chart.holds(drafter, head.id) }

  var line = chart.line(department)
  if line.size > 1 and chart.holds(drafter, line[0].id) { _ = line.remove(0) }
  line
}

table permits(rule: ProxyRule, duty: Duty) -> Bool {
  :allowed         | _                      => true
  :except_decision | :line or :consultation => true
  _                | _                      => false
}

// What all the checks of one deal have in common. `consulted` are posts.
data Terms { drafter: Str, proxies: ProxyRule, consulted: List<Id> }

fn check(chart: Chart, post: PostRecord, duty: Duty, terms: Terms) -> Check {
  claim result.post == post and result.duty == duty
  claim result.is_consulted == terms.consulted.has(post.id)
  claim if chart.is_sound() and chart.agrees_with(post) { result.is_current(chart) }

  // A proxy acts in the holder's name, so the drafter's proxy wouldn't be an independent check.
  takes_proxies = permits(terms.proxies, duty) and not chart.holds(terms.drafter, post.id)
  proxies = if takes_proxies { signers(chart, chart.posts[post.id].proxies, :proxy) } else { [] }
  seniors = seniors_of(chart, post)
  is_consulted = terms.consulted.has(post.id)
  Check { post, duty, is_consulted, holder: chart.posts[post.id].holder, proxies, seniors }
}

// Those who could stand in for this post as its seniors, nearest first.
pub fn seniors_of(chart: Chart, post: PostRecord) -> List<Signer> {
  claim if chart.is_sound() and chart.agrees_with(post) {
    every it in result { it.may_answer_for(chart, post) }
  }

  signers(chart, chart.line(post.department)[1..].map(it => it.id), :senior)
}

// The holders of those of these posts that aren't vacant.
fn signers(chart: Chart, posts: [Id], capacity: Capacity) -> List<Signer> {
  claim every it in result {
    posts.has(it.post) and chart.holds(it.person, it.post) and it.capacity == capacity
  }

  posts.filter_map(post => Signer { person: try chart.posts[post].holder, post, capacity })
}
