// A proposal's route: its checks, and the person who answers for each.
part route/people, route/turns, route/specs

import server/store
import ./chart { Chart, Id, PostRecord, Rank }
import ./checks { Check, Duty, Signer }
import ./refusal { Refusal }
import ./staffing { Person, Seat }

pub type Progress = unstaffed | waiting(Signer) | sealed(Signer, number: Int)

// `proxies` may seal in place of the person whom the step is waiting on.
pub data Step { post: PostRecord, duty: Duty, progress: Progress, proxies: List<Signer> }

fn Progress.signer(self) -> read Signer? {
  match self {
    :unstaffed => none
    :waiting(signer) | :sealed(signer, _) => signer
  }
}

pub fn Step.seal_number(self) -> Int? {
  if @progress is :sealed(_, number) { number } else { none }
}

pub fn Step.is_sealed(self) -> Bool { @progress is :sealed(_, _) }

fn Step.belongs_to(self, person: Str) -> Bool {
  @progress.signer() is some(it) and it.person == person
}

// Whether the chart has this step's post, and entitles everyone who could seal it.
fn Step.is_current(self, chart: Chart) -> Bool {
  chart.agrees_with(@post)
    and @proxies.all(proxy => proxy.may_answer_for(chart, @post))
    and if @progress is :waiting(signer) { signer.may_answer_for(chart, @post) } else { true }
}

// The steps are in the order of `checks.derive`, so the decision is last.
//
// Each step is given its own person in advance. Otherwise someone could use up their one seal on a
// step that had other candidates, and leave a later one with none.
pub type Route { pub readonly drafter: Text, pub readonly steps: List<Step> }
  claim @steps.size >= 1
  claim every i in 0..@steps.size { (@steps[i].duty is :decision) == (i == @steps.size - 1) }

  // Nobody answers for two checks, whether they've sealed them or are still to, and the drafter
  // answers for none.
  // allow(slow-guard): a route has at most 8 steps in its line, and 20 consultations
  claim every i in 0..@steps.size {
    if @steps[i].progress is :waiting(one) | :sealed(one, _) {
      one.person != @drafter and every j in 0..i {
        if @steps[j].progress is :waiting(other) | :sealed(other, _) { one.person != other.person }
      }
    }
  }

pub Route is store.Row
pub Route is Equal

// Whether this person could take a step.
fn Route.is_free(self, person: Str) -> Bool {
  person != @drafter and not @steps.any(step => step.belongs_to(person))
}

pub fn Route.posts(self) -> List<Id> { @steps.map(step => step.post.id) }

pub fn Route.has_post(self, post: Str) -> Bool { @steps.any(step => step.post.id == post) }

pub fn Route.position(self, post: Str) -> Int? { @steps.find_where(step => step.post.id == post) }

// Whether the seal with this number satisfies one of the checks.
pub fn Route.counts(self, seal: Int) -> Bool {
  @steps.any(step => step.seal_number() == some(seal))
}

pub fn Route.decision(self) -> read Step { @steps[@steps.size - 1] }

pub fn Route.is_decided(self) -> Bool { @decision().is_sealed() }

pub fn Route.is_complete(self) -> Bool { @steps.all(step => step.is_sealed()) }

// Whether all that's still to be sealed suits this chart.
pub fn Route.is_current(self, chart: Chart) -> Bool {
  @steps.all(step => step.is_sealed() or step.is_current(chart))
}

// Whether there's a step that nobody independent is left to take.
pub fn Route.is_stalled(self) -> Bool { @steps.any(step => step.progress is :unstaffed) }

pub fn Route.names(self, person: Str) -> Bool {
  not @is_free(person) or @steps.any(step => step.proxies.any(proxy => proxy.person == person))
}
