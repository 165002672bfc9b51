// Puts people on a route, when it's made or revised and when a seal has freed someone.
part of route

pub fn Route.new(drafter: Str, needed: [Check]) -> Route { from_checks(drafter, needed, []) }

// Returns the route for these checks, with those of this one's seals that still stand. A decision
// that has been made stands whatever became of its post, since the deal has gone ahead on it.
pub fn Route.revised(self, needed: [Check]) -> Route {
  claim result.is_current_if(needed)
  claim if @is_decided() {
    result.decision().post == @decision().post and result.has_reviews(needed)
  }

  claim every check in needed {
    if @has_post(check.post.id) { result.has_post(check.post.id) }
  }

  if not @is_decided() { return from_checks(@drafter, needed, @steps) }
  from_checks(@drafter, checks.after_decision(needed, @decision().post, @posts()), @steps)
}

// Returns the route on which this person's seal, in their own post, is the decision.
pub fn Route.decided_early(
  self,
  needed: [Check],
  person: Str,
  post: PostRecord,
  number: Int,
) -> Route {
  claim if succeeds { person != @drafter and result.drafter == @drafter }
  claim if succeeds { result.is_current_if(needed) and result.has_reviews(needed) }
  claim if succeeds {
    result.decision().post == post
      and result.decision().progress
        == :sealed(Signer { person, post: post.id, capacity: :holder }, number)
  }

  claim if succeeds {
    every step in result.steps {
      if step.is_sealed() and step.duty is not :decision { step.has_a_seal_of(@steps) }
    }
  }

  if person == @drafter { fail Refusal.not_independent }
  signer = Signer { person, post: post.id, capacity: :holder }
  decision = Step { post, duty: :decision, progress: :sealed(signer, number), proxies: [] }
  from_checks(@drafter, checks.after_decision(needed, post, @posts()), [decision] + @steps)
}

// Returns the route for these checks, with the earlier seals that stand.
fn from_checks(drafter: Str, needed: [Check], earlier: [Step]) -> Route {
  require checks.ends_in_decision(needed)
  claim result.drafter == drafter and result.follows(needed)
  claim result.has_only_seals_of(earlier)
  claim result.keeps_decision(needed, earlier)
  claim result.has_only_people_of(needed) and result.is_current_if(needed)

  var route = Route { drafter, steps: needed.map(check => unstaffed_step(check, needed)) }
  pools = needed.map(check => Pool {
    sealed: earlier.first_where(step => step.satisfies(check))?.progress,
    holder: check.holder,
    seniors: check.seniors,
  })

  // Any other seal may be given up to staff more checks, but a decision never is.
  last = needed.size - 1
  if pools[last].sealed is some(decision) { route.offer(last, decision) }
  route.staff(pools)
  route
}

// Someone with a post of their own on the route isn't a proxy on it.
fn unstaffed_step(check: Check, all: [Check]) -> Step {
  proxies = check.proxies.filter(proxy => all.all(other => other.holder != some(proxy.person)))
  Step { post: check.post, duty: check.duty, progress: :unstaffed, proxies }
}

// Whether this step has a seal that's good for a check of a revised route.
fn Step.satisfies(self, check: Check) -> Bool {
  @is_sealed()
    and @post.has_authority_of(check.post)
    and (@duty is :decision) == (check.duty is :decision)
}

// Chooses people for the unsealed steps again, as a revision would if no seal could lapse.
pub fn Route.restaff(edit self, chart: Chart) {
  claim @drafter == old @drafter and @has_checks_and_seals_of(old @steps)
  claim if chart.is_sound() and (old self).is_current(chart) { @is_current(chart) }

  self = Route { drafter: @drafter, steps: @steps.map(step => step.vacated()) }
  @staff(@steps.map(step => step.pool(chart)))
}

fn Step.vacated(self) -> Step {
  if @is_sealed() { self } else { Step { ..self, progress: :unstaffed } }
}

// Who could answer for this step today. A sealed one needs nobody, and its post may be abolished.
fn Step.pool(self, chart: Chart) -> Pool {
  if @is_sealed() { return Pool {} }
  Pool { holder: chart.posts[@post.id].holder, seniors: checks.seniors_of(chart, @post) }
}

// Who could answer for a step, besides its own proxies. `sealed` is an earlier seal that's good for
// it, and stands if its owner is chosen.
data Pool { sealed: Progress? = none, holder: Text? = none, seniors: List<Signer> = [] }

// Gives as many as possible of the unstaffed steps someone from their pools. A step that has
// someone already keeps them.
fn Route.staff(edit self, pools: [Pool]) {
  require pools.size == @steps.size
  claim @drafter == old @drafter and @is_staffed_from(old @steps, pools)

  people = @choose_people(pools)
  for index, pool in pools {
    invariant @drafter == old @drafter and @is_staffed_from(old @steps, pools)

    person = people[index] else continue
    @offer(index, pool.progress_with(person, @steps[index]))
  }
}

// What the step becomes with this person, in the first capacity that they have for it.
fn Pool.progress_with(self, person: Str, step: Step) -> Progress {
  claim @offers(result, step)

  if @sealed is some(seal) and seal.signer()?.person == person { return seal }
  if @holder == person {
    return :waiting(Signer { person, post: step.post.id, capacity: :holder })
  }

  if step.proxies.first_where(it => it.person == person) is some(proxy) { return :waiting(proxy) }
  :waiting(@seniors.first_where(it => it.person == person) else panic("they came from this pool"))
}

// The decision comes before a check of any rank.
const decision_level = Rank.president.level + 1

// Returns the person for each step that's unstaffed, if one can be found.
fn Route.choose_people(self, pools: [Pool]) -> List<Text?> {
  var roll = Roll { busy: [@drafter] + @steps.filter_map(step => step.progress.signer()?.person) }
  var seats = List<Seat>()
  for at, step in @steps {
    var seat = Seat {
      level: if step.duty is :decision { decision_level } else { step.post.rank.level },
    }

    if step.progress is :unstaffed {
      if pools[at].sealed is some(:sealed(owner, _)) { seat.owner = roll.number_of(owner.person) }
      if pools[at].holder is some(holder) { seat.holder = roll.number_of(holder) }
      seat.stand_ins = step.proxies.filter_map(it => roll.number_of(it.person))
        + pools[at].seniors.filter_map(it => roll.number_of(it.person))
    }

    seats.push(seat)
  }

  people = roll.numbers.keys()
  staffing.choose(seats, people.size).map(chosen => chosen.map(number => people[number]))
}

// Numbers people as they're met. Those who are `busy` get no number, and so no step.
data Roll { busy: List<Text>, numbers: Map<Text, Person> = Map() }

fn Roll.number_of(edit self, person: Str) -> Person? {
  if @busy.has(person) { none } else { @numbers.get_or_insert(person, @numbers.size) }
}

// Gives an unstaffed step to someone, unless they have one already.
fn Route.offer(edit self, index: Int, take progress: Progress) {
  if @steps[index].progress is :unstaffed
      and progress.signer() is some(signer)
      and @is_free(signer.person) {
    @steps[index].progress = progress
  }
}
