// How a proposal is stored. Its row in `proposals` is saved again at every change, so whatever is
// written just once, such as a description or a seal, has a row of its own.
part of state

pub fn State.save_submitted(edit self, id: Str, proposal: Proposal, description: Description) {
  @proposals.insert(id, proposal)
  @descriptions.insert(id, description)
}

// Saves a proposal, and the seal that it has just been given.
pub fn State.save_sealed(edit self, id: Str, proposal: Proposal, seal: Seal) {
  proved require @proposals.row(id) is some(was)
    and was.is_open()
    and proposal.adds_only(seal, was.route)
  proved require if seal.kind is :rejection { proposal.status() is :rejected }

  claim if (old self).is_valid() {
    every key: Text {
      if @proposals.row(key) is some(row) { @has_seals_of(key, row) }
    }
  }

  claim identical(self, State { ..old self, seals: @seals, proposals: @proposals })

  @seals.insert((id, proposal.seal_count), seal)
  @proposals.put(id, proposal)
}

pub fn State.save_approved_early(
  edit self,
  id: Str,
  proposal: Proposal,
  seal: Seal,
  take revision: Revision,
) {
  proved require @proposals.row(id) is some(was)
    and was.is_open()
    and proposal.adds_only(seal, was.route)
  proved require seal.kind is :approval

  @revisions.insert((id, proposal.revision_count), revision)
  @save_sealed(id, proposal, seal)
}

pub fn State.save_sent_back(edit self, id: Str, proposal: Proposal, take sent_back: SentBack) {
  @returns.insert((id, proposal.edition), sent_back)
  @proposals.put(id, proposal)
}

// Saves a proposal, and the edition that has just replaced `latest`.
pub fn State.save_amended(
  edit self,
  id: Str,
  proposal: Proposal,
  latest: Edition,
  made: Edition,
  take revision: Revision,
) {
  proved require @proposals.row(id) is some(was)
    and was.is_open()
    and proposal.route.has_only_seals_of(was.route.steps)

  claim if (old self).is_valid() {
    every key: Text {
      if @proposals.row(key) is some(row) { @has_seals_of(key, row) }
    }
  }

  claim identical(self, State {
    ..old self,
    editions: @editions,
    revisions: @revisions,
    proposals: @proposals,
  })

  if is_submission(proposal.edition - 1) { @editions.insert((id, 1), latest) }
  @editions.insert((id, proposal.edition), made)
  @revisions.insert((id, proposal.revision_count), revision)
  @proposals.put(id, proposal)
}

pub fn State.save_revised(edit self, id: Str, take proposal: Proposal, take revision: Revision) {
  @revisions.insert((id, proposal.revision_count), revision)
  @proposals.put(id, proposal)
}

pub fn State.save_withdrawn(edit self, id: Str, proposal: Proposal) { @proposals.put(id, proposal) }

// This lets a proof in access.stet imagine a house without the proposal. The rules refuse any
// change that really calls it.
pub fn State.imagine_without(edit self, id: Str) { @proposals.remove(id) }

// Edition 1 has two shapes. As it's submitted, it's just the proposal's own row and one in
// `descriptions`. The first amendment changes the proposal's row, so it copies edition 1 to
// `editions`, which has every edition from then on.
fn is_submission(edition: Int) -> Bool { edition == 1 }

// Editions are numbered from 1 to the proposal's `edition`.
pub fn State.edition(self, id: Str, proposal: Proposal, number: Int) -> Edition {
  if not is_submission(proposal.edition) {
    return @editions.get((id, number)) else panic("it's saved with its amendment")
  }

  Edition {
    title: proposal.title,
    description: @descriptions.get(id) else panic("it's saved with its proposal"),
    deal: proposal.deal,
    note: "",
    made_by: proposal.route.drafter,
    made_at: proposal.submitted_at,
  }
}

pub fn State.latest_edition(self, id: Str, proposal: Proposal) -> Edition {
  @edition(id, proposal, proposal.edition)
}

// Returns none unless the proposal is `returned` now.
pub fn State.sent_back(self, id: Str, proposal: Proposal) -> SentBack? {
  if proposal.status() is not :returned { return none }
  @returns.get((id, proposal.edition)) else panic("it's saved as the proposal is sent back")
}

pub fn State.open_proposals(self) -> List<Text> {
  claim every key: Text {
    if @proposals.row(key) is some(row) and row.is_open() { result.has(key) }
  }

  claim every key in result { @proposals.row(key) is some(row) and row.is_open() }

  @proposals.all_with_key(it => it.is_open, true).keys()
}

// How many submissions and amendments this drafter has made after that time.
pub fn State.editions_made_since(self, drafter: Str, since: Moment) -> Int {
  submitted = @proposals.all_by(it => it.submitted).under(drafter).after((drafter, since))
  amended = @editions.all_by(it => it.amended).under(drafter).after((drafter, since))
  submitted.count() + amended.count()
}

pub data ProposalIndexes {
  is_open: store.Index<Bool>,
  open_by_drafter: store.Index<Text>,
  submitted: store.Index<(Text, Moment)>,  // by drafter and time
  waiting_on: store.Index<Text>,
}

pub ProposalIndexes is store.Indexes<Text, Proposal> {
  fn add_keys(edit self, _id: Text, proposal: Proposal) {
    claim @is_open.has(proposal.is_open())
    claim @is_open.has(true) == ((old @is_open).has(true) or proposal.is_open())

    @is_open.add(proposal.is_open())
    if proposal.is_open() { @open_by_drafter.add(proposal.route.drafter) }
    @submitted.add((proposal.route.drafter, proposal.submitted_at))
    for person in proposal.waiting_on() { @waiting_on.add(person) }
  }
}

pub data SealIndexes { given: store.Index<(Text, Moment)> }  // by owner and time

pub SealIndexes is store.Indexes<(Text, Int), Seal> {
  fn add_keys(edit self, _key: (Text, Int), seal: Seal) { @given.add((seal.owner, seal.sealed_at)) }
}

pub data EditionIndexes { amended: store.Index<(Text, Moment)> }  // by drafter and time

pub EditionIndexes is store.Indexes<(Text, Int), Edition> {
  fn add_keys(edit self, key: (Text, Int), edition: Edition) {
    if not is_submission(key.1) { @amended.add((edition.made_by, edition.made_at)) }
  }
}
