// Who may seal each step of a route, and when.
part of route

// Everyone who may seal this step when its turn comes.
pub fn Route.candidates(self, step: Step) -> List<Signer> {
  // Nobody is listed twice.
  claim every i in 0..result.size {
    every j in 0..i { result[i].person != result[j].person }
  }

  claim every it in result {
    step.progress is :waiting(assigned) and (it == assigned or step.proxies.has(it))
  }

  :waiting(assigned) = step.progress else return []
  var listed: List<Signer> = [assigned]
  for proxy in step.proxies {
    if @is_free(proxy.person) and listed.all(it => it.person != proxy.person) { listed.push(proxy) }
  }

  listed
}

// Whether it's this step's turn. A check waits for those of a lower rank, and goes side by side
// with those of its own. The decision waits for them all, and the reviews after an early one for
// nothing.
pub fn Route.is_due(self, index: Int) -> Bool {
  if @is_decided() { return true }

  step = @steps[index]
  @steps[..index].all(earlier => {
    earlier.is_sealed() or (step.duty is not :decision and earlier.post.rank == step.post.rank)
  })
}

// How this person is entitled to seal a step right now. Fails with the reason if they aren't.
pub fn Route.signer_at(self, index: Int, person: Str) -> Signer {
  require 0 <= index < @steps.size

  if @steps[index].is_sealed() { fail Refusal.already_sealed }
  if not @is_free(person) and not @steps[index].belongs_to(person) { fail Refusal.not_independent }
  signer = copy (@candidates(@steps[index]).first_where(it => it.person == person)
    else fail Refusal.not_your_check)
  if not @is_due(index) { fail Refusal.out_of_turn }
  signer
}

// Puts the seal with this number on a step, and returns how the person was entitled to.
pub fn Route.seal(edit self, index: Int, person: Str, number: Int) -> Signer {
  require 0 <= index < @steps.size

  // It's sealed by the person who was assigned to it, or by one of its proxies.
  claim if succeeds {
    result.person == person
      and @steps[index].progress == :sealed(result, number)
      and (old @steps)[index].progress is :waiting(assigned)
      and (result == assigned or (old @steps)[index].proxies.has(result))
  }

  // Until the decision, no check is passed over by a higher rank, or by the decision itself.
  claim if succeeds and not (old self).is_decided() {
    every i in 0..index {
      @steps[i].is_sealed()
        or (index < @steps.size - 1 and @steps[i].post.rank == @steps[index].post.rank)
    }
  }

  claim @drafter == old @drafter and @steps.size == (old @steps).size
  claim every i in 0..@steps.size {
    @steps[i].post == (old @steps)[i].post
      and @steps[i].duty == (old @steps)[i].duty
      and (@steps[i] == (old @steps)[i] or (succeeds and i == index))
  }

  signer = @signer_at(index, person)
  @steps[index].progress = :sealed(signer, number)
  signer
}
