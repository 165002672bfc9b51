// The terms that claims about routes use. None of this runs.
part of route

// Whether this route has exactly these checks, in this order.
pub spec fn Route.follows(self, needed: [Check]) -> Bool {
  @steps.size == needed.size and every i in 0..needed.size {
    @steps[i].post == needed[i].post and @steps[i].duty == needed[i].duty
  }
}

// Whether it has a step for each of these checks that owes a review of its decision.
pub spec fn Route.has_reviews(self, needed: [Check]) -> Bool {
  every check in needed {
    if check.owes_review_of(@decision().post) { @has_post(check.post.id) }
  }
}

pub spec fn Route.has_only_seals_of(self, earlier: [Step]) -> Bool {
  every step in @steps {
    if step.progress is :sealed(_, _) { step.has_a_seal_of(earlier) }
  }
}

// Whether its seal was given for the same post, at the same rank and in the same department, and
// isn't one for a check that has become the decision. This checks `satisfies`, so it mustn't use
// it.
pub spec fn Step.has_a_seal_of(self, earlier: [Step]) -> Bool {
  any was in earlier {
    was.progress == @progress
      and was.post.id == @post.id
      and was.post.rank == @post.rank
      and was.post.department == @post.department
      and (was.duty is :decision) == (@duty is :decision)
  }
}

// Whether a decision that had been made is still there.
spec fn Route.keeps_decision(self, needed: [Check], earlier: [Step]) -> Bool {
  last = needed.size - 1
  made = earlier.first_where(step => step.satisfies(needed[last])) else return true
  made.belongs_to(@drafter) or @steps[last].progress == made.progress
}

// Whether it differs from the earlier steps only in whom it's waiting on.
spec fn Route.has_checks_and_seals_of(self, earlier: [Step]) -> Bool {
  @steps.size == earlier.size
    and every i in 0..earlier.size { @steps[i].vacated() == earlier[i].vacated() }
}

// Whether it differs from the earlier steps only where one had nobody, and now has someone from its
// pool.
spec fn Route.is_staffed_from(self, earlier: [Step], pools: [Pool]) -> Bool {
  @steps.size == earlier.size and pools.size == earlier.size and every i in 0..earlier.size {
    @steps[i] == Step { ..earlier[i], progress: @steps[i].progress }
      and (@steps[i].progress == earlier[i].progress
        or (earlier[i].progress is :unstaffed and pools[i].offers(@steps[i].progress, earlier[i])))
  }
}

spec fn Pool.offers(self, progress: Progress, step: Step) -> Bool {
  @sealed == some(progress)
    or (progress is :waiting(it)
      and ((it.capacity is :holder and it.post == step.post.id and @holder == some(it.person))
        or step.proxies.has(it)
        or @seniors.has(it)))
}

// Whether this route suits any chart that these checks do.
pub spec fn Route.is_current_if(self, needed: [Check]) -> Bool {
  every chart: Chart {
    if every check in needed { check.is_current(chart) } { @is_current(chart) }
  }
}

// Whether each step waits only on people whom its check names.
spec fn Route.has_only_people_of(self, needed: [Check]) -> Bool {
  @steps.size == needed.size
    and every i in 0..needed.size { @steps[i].has_only_people_of(needed[i]) }
}

spec fn Step.has_only_people_of(self, check: Check) -> Bool {
  (every proxy in @proxies { check.proxies.has(proxy) })
    and if @progress is :waiting(it) {
      (it.capacity is :holder and it.post == check.post.id and check.holder == some(it.person))
        or check.proxies.has(it)
        or check.seniors.has(it)
    }
}
