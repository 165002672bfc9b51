// A proposal's route: its checks, and the person who answers for each.
import server/store
import ./chart { Chart, Id, PostRecord, Rank }
import ./checks { Check, Duty, Signer }
import ./refusal { Refusal }
import ./staffing { Person, Seat }

pub type Progress = unstaffed | waiting(Signer) | sealed(Signer, number: Int)

// `proxies` may seal in place of the person whom the step is waiting on.
pub data Step { post: PostRecord, duty: Duty, progress: Progress, proxies: List<Signer> }

fn Progress.signer(self) -> read Signer? {
  match self {
    :unstaffed => none
    :waiting(signer) | :sealed(signer, _) => signer
  }
}

pub fn Step.seal_number(self) -> Int? {
  if @progress is :sealed(_, number) { number } else { none }
}

pub fn Step.is_sealed(self) -> Bool { @progress is :sealed(_, _) }

fn Step.belongs_to(self, person: Str) -> Bool {
  @progress.signer() is some(it) and it.person == person
}

// Whether the chart has this step's post, and entitles everyone who could seal it.
fn Step.is_current(self, chart: Chart) -> Bool {
  chart.agrees_with(@post)
    and @proxies.all(proxy => proxy.may_answer_for(chart, @post))
    and if @progress is :waiting(signer) { signer.may_answer_for(chart, @post) } else { true }
}

// The steps are in the order of `checks.derive`, so the decision is last.
//
// Each step is given its own person in advance. Otherwise someone could use up their one seal on a
// step that had other candidates, and leave a later one with none.
pub type Route { pub readonly drafter: Text, pub readonly steps: List<Step> }
  claim @steps.size >= 1
  claim every i in 0..@steps.size { (@steps[i].duty is :decision) == (i == @steps.size - 1) }

  // Nobody answers for two checks, whether they've sealed them or are still to, and the drafter
  // answers for none.
  // allow(slow-guard): a route has at most 8 steps in its line, and 20 consultations
  claim every i in 0..@steps.size {
    if @steps[i].progress is :waiting(one) | :sealed(one, _) {
      one.person != @drafter and every j in 0..i {
        if @steps[j].progress is :waiting(other) | :sealed(other, _) { one.person != other.person }
      }
    }
  }

pub Route is store.Row
pub Route is Equal

// Whether this person could take a step.
fn Route.is_free(self, person: Str) -> Bool {
  person != @drafter and not @steps.any(step => step.belongs_to(person))
}

// Gives an unstaffed step to someone, unless they have one already.
fn Route.offer(edit self, index: Int, take progress: Progress) {
  if @steps[index].progress is :unstaffed
      and progress.signer() is some(signer)
      and @is_free(signer.person) {
    @steps[index].progress = progress
  }
}

pub fn Route.new(drafter: Str, needed: [Check]) -> Route { staff(drafter, needed, []) }

// Returns the route for these checks, with those of this one's seals that still stand. A decision
// that has been made stands whatever became of its post, since the deal has gone ahead on it.
pub fn Route.revised(self, needed: [Check]) -> Route {
  claim result.is_current_if(needed)
  claim if @is_decided() {
    result.decision().post == @decision().post and result.has_reviews(needed)
  }

  claim every check in needed {
    if @has_post(check.post.id) { result.has_post(check.post.id) }
  }

  if not @is_decided() { return staff(@drafter, needed, @steps) }
  staff(@drafter, checks.after_decision(needed, @decision().post, @posts()), @steps)
}

// Returns the route on which this person's seal, in their own post, is the decision.
pub fn Route.decided_early(
  self,
  needed: [Check],
  person: Str,
  post: PostRecord,
  number: Int,
) -> Route {
  claim if succeeds { person != @drafter and result.drafter == @drafter }
  claim if succeeds { result.is_current_if(needed) and result.has_reviews(needed) }
  claim if succeeds {
    result.decision().post == post
      and result.decision().progress
        == :sealed(Signer { person, post: post.id, capacity: :holder }, number)
  }

  claim if succeeds {
    every step in result.steps {
      if step.is_sealed() and step.duty is not :decision { step.has_a_seal_of(@steps) }
    }
  }

  if person == @drafter { fail Refusal.not_independent }
  signer = Signer { person, post: post.id, capacity: :holder }
  decision = Step { post, duty: :decision, progress: :sealed(signer, number), proxies: [] }
  staff(@drafter, checks.after_decision(needed, post, @posts()), [decision] + @steps)
}

// Returns the route for these checks, with the earlier seals that stand.
fn staff(drafter: Str, needed: [Check], earlier: [Step]) -> Route {
  require checks.ends_in_decision(needed)
  claim result.drafter == drafter and result.follows(needed)
  claim result.has_only_seals_of(earlier)
  claim result.keeps_decision(needed, earlier)
  claim result.has_only_people_of(needed)

  var route = Route { drafter, steps: needed.map(check => unstaffed_step(check, needed)) }
  people = route.choose_people(needed, earlier)
  for index, check in reverse needed {
    invariant if index == needed.size {
      every step in route.steps { step.progress is :unstaffed }
    } else {
      route.keeps_decision(needed, earlier)
    }

    invariant route.has_only_people_of(needed)

    if earlier.first_where(step => step.satisfies(check)) is some(sealed)
        and (check.duty is :decision or (people[index] is some(it) and sealed.belongs_to(it))) {
      route.offer(index, sealed.progress)
    }

    signer = route.steps[index].signer_for(check, people[index] else continue) else continue
    route.offer(index, :waiting(signer))
  }

  route
}

// How this person would answer for the step, in the first capacity that its check gives them.
fn Step.signer_for(self, check: Check, person: Str) -> Signer? {
  if check.holder == person {
    return Signer { person, post: check.post.id, capacity: :holder }
  }

  (@proxies + check.seniors).first_where(it => it.person == person)
}

// Chooses people for the unsealed steps again, as a revision would if no seal could lapse.
pub fn Route.restaff(edit self, chart: Chart) {
  claim @drafter == old @drafter and @has_checks_and_seals_of(old @steps)
  claim if chart.is_sound() and (old self).is_current(chart) { @is_current(chart) }

  needed = @steps.map(step => step.check(chart))
  people = @choose_people(needed, @steps, keeps_seals: true)
  self = Route { drafter: @drafter, steps: @steps.map(step => step.vacated()) }
  for index, check in needed {
    invariant @drafter == old @drafter and @has_checks_and_seals_of(old @steps)
    invariant if chart.is_sound() and (old self).is_current(chart) { @is_current(chart) }

    signer = @steps[index].signer_for(check, people[index] else continue) else continue
    @offer(index, :waiting(signer))
  }
}

// Whether it differs from the earlier steps only in whom it's waiting on.
spec fn Route.has_checks_and_seals_of(self, earlier: [Step]) -> Bool {
  @steps.size == earlier.size
    and every i in 0..earlier.size { @steps[i].vacated() == earlier[i].vacated() }
}

fn Step.vacated(self) -> Step {
  if @is_sealed() { self } else { Step { ..self, progress: :unstaffed } }
}

// Who could answer for this step today. A sealed one needs nobody, and its post may be abolished.
fn Step.check(self, chart: Chart) -> Check {
  Check {
    post: @post,
    duty: @duty,
    is_consulted: @duty is :consultation,
    holder: if @is_sealed() { none } else { chart.posts[@post.id].holder },
    proxies: @proxies,
    seniors: if @is_sealed() { [] } else { checks.seniors_of(chart, @post) },
  }
}

// The decision comes before a check of any rank, and so does a seal that can't be given up.
const top_level = Rank.president.level + 1

// Returns the person for each of this route's steps, which are for these checks. The decision's
// seal is never given up, and with `keeps_seals` nor is any other.
fn Route.choose_people(
  self,
  needed: [Check],
  earlier: [Step],
  keeps_seals: Bool = false,
) -> List<Text?> {
  var numbers = Map<Text, Person>()
  var seats = List<Seat>()
  for at, check in needed {
    sealed = earlier.first_where(step => step.satisfies(check))
    owner = if sealed?.progress is some(:sealed(it, _)) {
      @number_of(it.person, edit numbers)
    } else {
      none
    }

    is_settled = owner is not none and (keeps_seals or check.duty is :decision)
    seats.push(Seat {
      level: if is_settled or check.duty is :decision { top_level } else { check.post.rank.level },
      owner,
      holder: if check.holder is some(it) { @number_of(it, edit numbers) } else { none },
      stand_ins: (@steps[at].proxies + check.seniors).filter_map(
        it => @number_of(it.person, edit numbers)
      ),
      is_settled,
    })
  }

  people = numbers.keys()
  staffing.choose(seats, people.size).map(chosen => chosen.map(number => people[number]))
}

// Numbers people as they're met. The drafter gets no number, and so no step.
fn Route.number_of(self, person: Str, edit numbers: Map<Text, Person>) -> Person? {
  if person == @drafter { none } else { numbers.get_or_insert(person, numbers.size) }
}

// Whether a decision that had been made is still there.
spec fn Route.keeps_decision(self, needed: [Check], earlier: [Step]) -> Bool {
  last = needed.size - 1
  made = earlier.first_where(step => step.satisfies(needed[last])) else return true
  made.belongs_to(@drafter) or @steps[last].progress == made.progress
}

// Whether this route suits any chart that these checks do.
pub spec fn Route.is_current_if(self, needed: [Check]) -> Bool {
  every chart: Chart {
    if every check in needed { check.is_current(chart) } { @is_current(chart) }
  }
}

// Whether each step waits only on people whom its check names.
spec fn Route.has_only_people_of(self, needed: [Check]) -> Bool {
  @steps.size == needed.size
    and every i in 0..needed.size { @steps[i].has_only_people_of(needed[i]) }
}

spec fn Step.has_only_people_of(self, check: Check) -> Bool {
  (every proxy in @proxies { check.proxies.has(proxy) })
    and if @progress is :waiting(it) {
      (it.capacity is :holder and it.post == check.post.id and check.holder == some(it.person))
        or check.proxies.has(it)
        or check.seniors.has(it)
    }
}

// Whether it has a step for each of these checks that owes a review of its decision.
pub spec fn Route.has_reviews(self, needed: [Check]) -> Bool {
  every check in needed {
    if check.owes_review_of(@decision().post) { @has_post(check.post.id) }
  }
}

// Whether this route has exactly these checks, in this order.
pub spec fn Route.follows(self, needed: [Check]) -> Bool {
  @steps.size == needed.size and every i in 0..needed.size {
    @steps[i].post == needed[i].post and @steps[i].duty == needed[i].duty
  }
}

pub spec fn Route.has_only_seals_of(self, earlier: [Step]) -> Bool {
  every step in @steps {
    if step.progress is :sealed(_, _) { step.has_a_seal_of(earlier) }
  }
}

// Whether its seal was given for the same post, at the same rank and in the same department, and
// isn't one for a check that has become the decision.
pub spec fn Step.has_a_seal_of(self, earlier: [Step]) -> Bool {
  any was in earlier {
    was.progress == @progress
      and was.post.id == @post.id
      and was.post.rank == @post.rank
      and was.post.department == @post.department
      and (was.duty is :decision) == (@duty is :decision)
  }
}

// Whether this step has a seal that's good for a check of a revised route.
fn Step.satisfies(self, check: Check) -> Bool {
  @is_sealed()
    and @post.has_authority_of(check.post)
    and (@duty is :decision) == (check.duty is :decision)
}

// Someone with a post of their own on the route isn't a proxy on it.
fn unstaffed_step(check: Check, all: [Check]) -> Step {
  proxies = check.proxies.filter(proxy => all.all(other => other.holder != some(proxy.person)))
  Step { post: check.post, duty: check.duty, progress: :unstaffed, proxies }
}

// Everyone who may seal this step when its turn comes.
pub fn Route.candidates(self, step: Step) -> List<Signer> {
  // Nobody is listed twice.
  claim every i in 0..result.size {
    every j in 0..i { result[i].person != result[j].person }
  }

  claim every it in result {
    step.progress is :waiting(assigned) and (it == assigned or step.proxies.has(it))
  }

  :waiting(assigned) = step.progress else return []
  var listed: List<Signer> = [assigned]
  for proxy in step.proxies {
    if @is_free(proxy.person) and listed.all(it => it.person != proxy.person) { listed.push(proxy) }
  }

  listed
}

pub fn Route.posts(self) -> List<Id> { @steps.map(step => step.post.id) }

pub fn Route.has_post(self, post: Str) -> Bool { @steps.any(step => step.post.id == post) }

pub fn Route.position(self, post: Str) -> Int? { @steps.find_where(step => step.post.id == post) }

// Whether the seal with this number satisfies one of the checks.
pub fn Route.counts(self, seal: Int) -> Bool {
  @steps.any(step => step.seal_number() == some(seal))
}

pub fn Route.decision(self) -> read Step { @steps[@steps.size - 1] }

pub fn Route.is_decided(self) -> Bool { @decision().is_sealed() }

pub fn Route.is_complete(self) -> Bool { @steps.all(step => step.is_sealed()) }

// Whether it's this step's turn. A check waits for those of a lower rank, and goes side by side
// with those of its own. The decision waits for them all, and the reviews after an early one for
// nothing.
pub fn Route.is_due(self, index: Int) -> Bool {
  if @is_decided() { return true }

  step = @steps[index]
  @steps[..index].all(earlier => {
    earlier.is_sealed() or (step.duty is not :decision and earlier.post.rank == step.post.rank)
  })
}

// Puts the seal with this number on a step, and returns how the person was entitled to.
pub fn Route.seal(edit self, index: Int, person: Str, number: Int) -> Signer {
  require 0 <= index < @steps.size

  // It's sealed by the person who was assigned to it, or by one of its proxies.
  claim if succeeds {
    result.person == person
      and @steps[index].progress == :sealed(result, number)
      and (old @steps)[index].progress is :waiting(assigned)
      and (result == assigned or (old @steps)[index].proxies.has(result))
  }

  // Until the decision, no check is passed over by a higher rank, or by the decision itself.
  claim if succeeds and not (old self).is_decided() {
    every i in 0..index {
      @steps[i].is_sealed()
        or (index < @steps.size - 1 and @steps[i].post.rank == @steps[index].post.rank)
    }
  }

  claim @drafter == old @drafter and @steps.size == (old @steps).size
  claim every i in 0..@steps.size {
    @steps[i].post == (old @steps)[i].post
      and @steps[i].duty == (old @steps)[i].duty
      and (@steps[i] == (old @steps)[i] or (succeeds and i == index))
  }

  signer = @signer_at(index, person)
  @steps[index].progress = :sealed(signer, number)
  signer
}

// How this person is entitled to seal a step right now. Fails with the reason if they aren't.
pub fn Route.signer_at(self, index: Int, person: Str) -> Signer {
  require 0 <= index < @steps.size

  if @steps[index].is_sealed() { fail Refusal.already_sealed }
  if not @is_free(person) and not @steps[index].belongs_to(person) { fail Refusal.not_independent }
  signer = copy (@candidates(@steps[index]).first_where(it => it.person == person)
    else fail Refusal.not_your_check)
  if not @is_due(index) { fail Refusal.out_of_turn }
  signer
}

// Whether all that's still to be sealed suits this chart.
pub fn Route.is_current(self, chart: Chart) -> Bool {
  @steps.all(step => step.is_sealed() or step.is_current(chart))
}

// Whether there's a step that nobody independent is left to take.
pub fn Route.is_stalled(self) -> Bool { @steps.any(step => step.progress is :unstaffed) }

pub fn Route.names(self, person: Str) -> Bool {
  not @is_free(person) or @steps.any(step => step.proxies.any(proxy => proxy.person == person))
}
