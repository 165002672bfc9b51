// Puts people on a route, when it's made or revised and when a seal has freed someone.
part of route

pub fn Route.new(drafter: Str, needed: [Check]) -> Route { staff(drafter, needed, []) }

// Returns the route for these checks, with those of this one's seals that still stand. A decision
// that has been made stands whatever became of its post, since the deal has gone ahead on it.
pub fn Route.revised(self, needed: [Check]) -> Route {
  claim result.is_current_if(needed)
  claim if @is_decided() {
    result.decision().post == @decision().post and result.has_reviews(needed)
  }

  claim every check in needed {
    if @has_post(check.post.id) { result.has_post(check.post.id) }
  }

  if not @is_decided() { return staff(@drafter, needed, @steps) }
  staff(@drafter, checks.after_decision(needed, @decision().post, @posts()), @steps)
}

// Returns the route on which this person's seal, in their own post, is the decision.
pub fn Route.decided_early(
  self,
  needed: [Check],
  person: Str,
  post: PostRecord,
  number: Int,
) -> Route {
  claim if succeeds { person != @drafter and result.drafter == @drafter }
  claim if succeeds { result.is_current_if(needed) and result.has_reviews(needed) }
  claim if succeeds {
    result.decision().post == post
      and result.decision().progress
        == :sealed(Signer { person, post: post.id, capacity: :holder }, number)
  }

  claim if succeeds {
    every step in result.steps {
      if step.is_sealed() and step.duty is not :decision { step.has_a_seal_of(@steps) }
    }
  }

  if person == @drafter { fail Refusal.not_independent }
  signer = Signer { person, post: post.id, capacity: :holder }
  decision = Step { post, duty: :decision, progress: :sealed(signer, number), proxies: [] }
  staff(@drafter, checks.after_decision(needed, post, @posts()), [decision] + @steps)
}

// Chooses people for the unsealed steps again, as a revision would if no seal could lapse.
pub fn Route.restaff(edit self, chart: Chart) {
  claim @drafter == old @drafter and @has_checks_and_seals_of(old @steps)
  claim if chart.is_sound() and (old self).is_current(chart) { @is_current(chart) }

  needed = @steps.map(step => step.check(chart))
  people = @choose_people(needed, @steps, keeps_seals: true)
  self = Route { drafter: @drafter, steps: @steps.map(step => step.vacated()) }
  for index, check in needed {
    invariant @drafter == old @drafter and @has_checks_and_seals_of(old @steps)
    invariant if chart.is_sound() and (old self).is_current(chart) { @is_current(chart) }

    signer = @steps[index].signer_for(check, people[index] else continue) else continue
    @offer(index, :waiting(signer))
  }
}

// Returns the route for these checks, with the earlier seals that stand.
fn staff(drafter: Str, needed: [Check], earlier: [Step]) -> Route {
  require checks.ends_in_decision(needed)
  claim result.drafter == drafter and result.follows(needed)
  claim result.has_only_seals_of(earlier)
  claim result.keeps_decision(needed, earlier)
  claim result.has_only_people_of(needed)

  var route = Route { drafter, steps: needed.map(check => unstaffed_step(check, needed)) }
  people = route.choose_people(needed, earlier)
  for index, check in reverse needed {
    invariant if index == needed.size {
      every step in route.steps { step.progress is :unstaffed }
    } else {
      route.keeps_decision(needed, earlier)
    }

    invariant route.has_only_people_of(needed)

    if earlier.first_where(step => step.satisfies(check)) is some(sealed)
        and (check.duty is :decision or (people[index] is some(it) and sealed.belongs_to(it))) {
      route.offer(index, sealed.progress)
    }

    signer = route.steps[index].signer_for(check, people[index] else continue) else continue
    route.offer(index, :waiting(signer))
  }

  route
}

// Someone with a post of their own on the route isn't a proxy on it.
fn unstaffed_step(check: Check, all: [Check]) -> Step {
  proxies = check.proxies.filter(proxy => all.all(other => other.holder != some(proxy.person)))
  Step { post: check.post, duty: check.duty, progress: :unstaffed, proxies }
}

// Whether this step has a seal that's good for a check of a revised route.
fn Step.satisfies(self, check: Check) -> Bool {
  @is_sealed()
    and @post.has_authority_of(check.post)
    and (@duty is :decision) == (check.duty is :decision)
}

// How this person would answer for the step, in the first capacity that its check gives them.
fn Step.signer_for(self, check: Check, person: Str) -> Signer? {
  if check.holder == person {
    return Signer { person, post: check.post.id, capacity: :holder }
  }

  (@proxies + check.seniors).first_where(it => it.person == person)
}

fn Step.vacated(self) -> Step {
  if @is_sealed() { self } else { Step { ..self, progress: :unstaffed } }
}

// Who could answer for this step today. A sealed one needs nobody, and its post may be abolished.
fn Step.check(self, chart: Chart) -> Check {
  Check {
    post: @post,
    duty: @duty,
    is_consulted: @duty is :consultation,
    holder: if @is_sealed() { none } else { chart.posts[@post.id].holder },
    proxies: @proxies,
    seniors: if @is_sealed() { [] } else { checks.seniors_of(chart, @post) },
  }
}

// The decision comes before a check of any rank, and so does a seal that can't be given up.
const top_level = Rank.president.level + 1

// Returns the person for each of this route's steps, which are for these checks. The decision's
// seal is never given up, and with `keeps_seals` nor is any other.
fn Route.choose_people(
  self,
  needed: [Check],
  earlier: [Step],
  keeps_seals: Bool = false,
) -> List<Text?> {
  var numbers = Map<Text, Person>()
  var seats = List<Seat>()
  for at, check in needed {
    sealed = earlier.first_where(step => step.satisfies(check))
    owner = if sealed?.progress is some(:sealed(it, _)) {
      @number_of(it.person, edit numbers)
    } else {
      none
    }

    is_settled = owner is not none and (keeps_seals or check.duty is :decision)
    seats.push(Seat {
      level: if is_settled or check.duty is :decision { top_level } else { check.post.rank.level },
      owner,
      holder: if check.holder is some(it) { @number_of(it, edit numbers) } else { none },
      stand_ins: (@steps[at].proxies + check.seniors).filter_map(
        it => @number_of(it.person, edit numbers)
      ),
      is_settled,
    })
  }

  people = numbers.keys()
  staffing.choose(seats, people.size).map(chosen => chosen.map(number => people[number]))
}

// Numbers people as they're met. The drafter gets no number, and so no step.
fn Route.number_of(self, person: Str, edit numbers: Map<Text, Person>) -> Person? {
  if person == @drafter { none } else { numbers.get_or_insert(person, numbers.size) }
}

// Gives an unstaffed step to someone, unless they have one already.
fn Route.offer(edit self, index: Int, take progress: Progress) {
  if @steps[index].progress is :unstaffed
      and progress.signer() is some(signer)
      and @is_free(signer.person) {
    @steps[index].progress = progress
  }
}
