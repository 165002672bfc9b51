// Chooses who answers for each check of a route, so that as many as possible are staffed.
//
// A person's first choice is their highest check. Within a level it's the one that they've sealed,
// or else the last that they hold. They leave it only if more checks are then staffed, so the order
// of the checks never decides how many are.

// People are numbered from 0.
pub type Person = Size

// Who could answer for one check. Its holder never passes it over for one of a lower `level`.
// `owner` has sealed it, and `stand_ins` are in order of preference. The search marks a seat as
// `is_settled` to keep it with the person whose first choice it is.
pub data Seat {
  level: Size,
  owner: Person? = none,
  holder: Person? = none,
  stand_ins: List<Person> = [],
  is_settled: Bool = false,
}

// Returns the person for each seat, if it has one. A seal stands if that's its owner.
pub fn choose(take seats: List<Seat>, head_count: Size) -> List<Person?> {
  var gaps = Plan(seats, head_count).gap_count()
  while not settle_seals(edit seats, head_count, gaps) { gaps += 1 }
  settle_holders(seats, head_count, gaps)
}

// Settles the seals that stand, and drops the rest. A seal is given up only once keeping it has
// failed. Returns false, with the seats as they were, if there have to be more gaps than this.
fn settle_seals(edit seats: List<Seat>, head_count: Size, gaps: Int) -> Bool {
  plan = Plan(seats, head_count)
  if plan.gap_count() > gaps { return false }
  for at, seat in seats {
    if seat.is_settled and not plan.had_seal[at] { return false }
  }

  in_the_way = plan.seal_in_the_way() else {
    for at, edit seat in seats {
      seat.is_settled = plan.had_seal[at]
      if not seat.is_settled { seat.owner = none }
    }

    return true
  }

  seats[in_the_way].is_settled = true

  // allow(may-not-terminate): each call settles or drops a seal, and a route has at most 28
  if settle_seals(edit seats, head_count, gaps) { return true }

  seats[in_the_way].is_settled = false
  owner = seats[in_the_way].owner.take()
  if settle_seals(edit seats, head_count, gaps) { return true }

  seats[in_the_way].owner = owner
  false
}

// Moves a holder from their first choice only if leaving them there takes more gaps than this.
fn settle_holders(take seats: List<Seat>, head_count: Size, gaps: Int) -> List<Person?> {
  loop {
    plan = Plan(seats, head_count)
    at = plan.moved_holder() else return plan.chosen
    seats[at].is_settled = true
    if Plan(seats, head_count).gap_count() > gaps {
      seats[at].is_settled = false
      seats[at].holder = none
    }
  }
}

// `first` is a person's first choice, and `now` is where they've been moved to. As a holder, they
// take no seat below the level `lowest`.
data Place { first: Int? = none, now: Int? = none, lowest: Size = 0 }

// A way to staff as many seats as possible. Until the seals are settled it may be too hopeful,
// since it lets a stand-in have a seat whose seal lapses, though its holder should then take it.
data Plan { chosen: List<Person?>, had_seal: List<Bool>, places: List<Place> }

fn Plan.new(seats: [Seat], head_count: Size) -> Plan {
  var plan = Plan {
    chosen: List.filled(seats.size, none),
    had_seal: List.filled(seats.size, false),
    places: List.filled(head_count, Place {}),
  }

  for level in reverse 0..=(seats.map(seat => seat.level).max() else 0) {
    plan.give_first_choices(seats, level)
  }

  // A seat that couldn't spare its person still can't, until something has changed.
  var tried = Set<Int>()
  for at in reverse 0..seats.size {
    if plan.chosen[at] is none and plan.reassign(at, seats, edit tried) { tried.clear() }
  }

  plan
}

fn Plan.give_first_choices(edit self, seats: [Seat], level: Int) {
  for at, seat in seats {
    if seat.level == level and seat.owner is some(owner) { @had_seal[at] = @offer(at, owner) }
  }

  for at, seat in reverse seats {
    holder = seat.holder else continue
    if seat.level != level or (@had_seal[at] and seat.owner != holder) { continue }
    @places[holder].lowest = max(@places[holder].lowest, seat.level)
    _ = @offer(at, holder)
  }
}

// Returns false if they have a first choice already.
fn Plan.offer(edit self, at: Int, person: Person) -> Bool {
  if @places[person].first is not none { return false }
  @places[person].first = at
  @hand_over(at, person)
  true
}

fn Plan.hand_over(edit self, at: Int, person: Person) {
  if @chosen[at] is some(former) { @places[former].now = none }
  @chosen[at] = person
  @places[person].now = at
}

// Gives a seat to someone new, and returns whether it could. If nobody is free, it takes someone
// from another seat, as long as that one can be reassigned in turn.
fn Plan.reassign(edit self, at: Int, seats: [Seat], edit tried: Set<Int>) -> Bool {
  if tried.has(at) or seats[at].is_settled { return false }
  tried.add(at)

  people = @options(at, seats)
  if people.first_where(person => @places[person].now is none) is some(free) {
    @hand_over(at, free)
    return true
  }

  for person in people {
    // allow(may-not-terminate): each call adds a seat to `tried`, and a route has at most 28
    if @places[person].now is some(other) and @reassign(other, seats, edit tried) {
      @hand_over(at, person)
      return true
    }
  }

  false
}

// Nobody leaves their own seal or post to stand in elsewhere.
fn Plan.options(self, at: Int, seats: [Seat]) -> List<Person> {
  seat = seats[at]
  var people = seat.stand_ins.filter(person => @places[person].first is none)

  // `settle_seals` would find this out, but could take hundreds of tries.
  if @had_seal[at] and falls_to_holder(seat, seats) { people.clear() }
  if @had_seal[at] and seat.owner is some(owner) { people.push(owner) }
  if seat.holder is some(holder) and seat.level >= @places[holder].lowest { people.push(holder) }
  people
}

// Whether its holder has to take it if its seal lapses, as they have no other seat that's as high.
fn falls_to_holder(seat: Seat, seats: [Seat]) -> Bool {
  holder = seat.holder else return false
  seats.count(it => it.level >= seat.level and (it.holder == holder or it.owner == holder)) == 1
}

fn Plan.gap_count(self) -> Int { @chosen.count(person => person is none) }

// A seat whose seal's owner has been moved to one with no seal. If there's none, any owners who
// were moved have only traded places, so every seal can stand.
fn Plan.seal_in_the_way(self) -> Int? {
  moved = @places.first_where(it => {
    it.first is some(from) and @had_seal[from] and it.now is some(to) and not @had_seal[to]
  })

  moved?.first
}

// A seat whose holder has been moved from it, though it's their first choice.
fn Plan.moved_holder(self) -> Int? {
  @places.first_where(it => it.first is not none and it.now != it.first)?.first
}
