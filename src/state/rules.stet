// The rules that every change to the tables has to pass. They come in five groups, and each group
// is followed by its predicates, in the same order.
//
// Every rule is checked on every change. A `keeps_rule` is also proved. A `guard_rule` that rests
// on what earlier changes saved is proved of a valid state, and one with no `proved require` isn't
// proved.
part of state

pub State is saved_state.Stored {
  keeps_members = true

  // This runs after every change, whichever route or job made it. If a rule is broken, nothing is
  // saved.
  fn rules(before: State, after: State, edit tx: Tx) {
    // A new table won't compile until it's listed here, so that it isn't left without a rule.
    State {
      charts: _,
      reorganizations: _,
      proposals: _,
      descriptions: _,
      seals: _,
      revisions: _,
      returns: _,
      editions: _,
      resets: _,
    } = after

    record_rules(before, after, edit tx)
    proposal_rules(before, after, edit tx)
    route_rules(before, after, edit tx)
    seal_rules(before, after, edit tx)
    reorganization_rules(before, after, edit tx)
    if not tx.skips_proof {
      proved require if before.is_valid() { after.is_valid() }
    }
  }
}

// What's on record stays as it is.
inline fn record_rules(before: State, after: State, edit tx: Tx) {
  seals_stay = tx.keeps_rule(
    "a seal is never rewritten or removed",
    after.seals.all_old_rows(before.seals, _ => false),
  )
  proved require seals_stay

  resets_stay = tx.keeps_rule(
    "a reset is never rewritten or removed",
    after.resets.all_old_rows(before.resets, _ => false),
  )
  proved require resets_stay

  returns_stay = tx.keeps_rule(
    "a record of sending back is never rewritten or removed",
    after.returns.all_old_rows(before.returns, _ => false),
  )
  proved require returns_stay

  editions_stay = tx.keeps_rule(
    "an edition is never rewritten or removed",
    after.editions.all_old_rows(before.editions, _ => false)
      and after.descriptions.all_old_rows(before.descriptions, _ => false),
  )
  proved require editions_stay

  revisions_stay = tx.keeps_rule(
    "a revision is never rewritten or removed",
    after.revisions.all_old_rows(before.revisions, _ => false),
  )
  proved require revisions_stay
}

// How a proposal may change.
inline fn proposal_rules(before: State, after: State, edit tx: Tx) {
  keeps_terms = tx.keeps_rule(
    "a proposal keeps its terms, unless it was returned and both editions are on record",
    after.keeps_terms(before),
  )
  proved require keeps_terms

  stays_closed = tx.keeps_rule(
    "a closed proposal never changes",
    after.proposals.all_old_rows(before.proposals, was => was.is_open()),
  )
  proved require stays_closed

  tx.guard_rule(
    "a proposal that closes records who holds its posts",
    after.records_closing_holders(before),
  )
}

// This is one rule, since each pass over the changed proposals slows a large order down.
fn State.keeps_terms(self, before: State) -> Bool {
  @proposals.all_changes(before.proposals, (id, earlier, later) => {
    was = earlier else return true
    now = later else return false
    now.has_terms_of(was) or (now.amends(was) and @has_both_editions(before, id, was, now))
  })
}

// Whether the edition that an amendment replaces is on record, and the one that it makes.
fn State.has_both_editions(self, before: State, id: Str, was: Proposal, now: Proposal) -> Bool {
  @editions.get((id, was.edition)) == some(before.latest_edition(id, was))
    and @editions.get((id, now.edition)) is some(made)
    and made.title == now.title
    and made.deal == now.deal
}

// One change may carry out several orders, so the chart that a proposal closed under may be gone by
// its end. `Proposal.revise` claims this instead.
fn State.records_closing_holders(self, before: State) -> Bool {
  chart = @chart()
  @carries_out_order(before)
    or @proposals.all_changes(
      before.proposals,
      (_, _, row) => (row else return true).knows_holders(chart),
    )
}

// What a saved route has to have.
inline fn route_rules(before: State, after: State, edit tx: Tx) {
  suits_new_chart = tx.keeps_rule(
    "a new chart has every post that an open proposal waits on, and entitles every person",
    after.suits_new_chart(before),
  )
  proved require suits_new_chart

  saves_current_routes = after.saves_current_routes(before)
  tx.guard_rule(
    "a saved route waits only on posts that exist, and on people whom the chart entitles",
    saves_current_routes,
  )
  if not tx.skips_proof {
    proved require if before.is_valid() { saves_current_routes }
  }

  tx.guard_rule(
    "only a reorganization or a new amount takes a check off a route",
    after.keeps_checks(before),
  )
}

// A new chart has to suit every open proposal, and not just those that the change touched. They're
// read one at a time, since a list of them all can take 100 MB.
fn State.suits_new_chart(self, before: State) -> Bool {
  chart = @chart()
  @has_same_chart(before)
    or @open_proposals().all(id => @proposals.get(id) is some(row) and row.is_current(chart))
}

fn State.saves_current_routes(self, before: State) -> Bool {
  // `suits_new_chart` reads them all in that case, and other writers are waiting.
  if not @has_same_chart(before) { return true }

  chart = @chart()
  @proposals.all_changes(before.proposals, (_, _, row) => (row else return true).is_current(chart))
}

// So an early approval leaves each check that it skips on the route, as a review, and a drafter
// can't amend one away except by changing the amount.
fn State.keeps_checks(self, before: State) -> Bool {
  @carries_out_order(before) or @proposals.all_changes(before.proposals, (_, earlier, later) => {
    was = earlier else return true
    now = later else return false
    now.deal.amount_yen != was.deal.amount_yen
      or was.route.steps.all(step => now.route.has_post(step.post.id))
  })
}

// What a new seal or record of sending back has to say, and when a seal counts.
inline fn seal_rules(before: State, after: State, edit tx: Tx) {
  has_genuine_seals = after.seals.all_changes(before.seals, (_, _, seal) => {
    after.is_genuine((seal else return true).act(), tx)
  })

  has_genuine_returns = after.returns.all_changes(before.returns, (_, _, sent_back) => {
    after.is_genuine((sent_back else return true).act(), tx)
  })

  backs_sealed_steps = after.backs_sealed_steps(before)
  tx.guard_rule("a seal records its owner, and the post that they hold", has_genuine_seals)
  tx.guard_rule("sending back records its owner, and the post that they hold", has_genuine_returns)
  tx.guard_rule("a sealed step has its seal on record", backs_sealed_steps)
  if not tx.skips_proof {
    proved require if before.is_valid() { has_genuine_seals }
    proved require if before.is_valid() { has_genuine_returns }
    proved require if before.is_valid() { backs_sealed_steps }
  }

  counts_new_seals = tx.keeps_rule(
    "a new seal goes on its proposal's route, and is for its current edition",
    after.counts_new_seals(before),
  )
  proved require counts_new_seals

  binds_seals_to_terms = tx.keeps_rule(
    "a seal counts only for what it was given on, or was to be kept for",
    after.binds_seals_to_terms(before),
  )
  proved require binds_seals_to_terms
}

// Whether it's the caller's own act, done now and as the chart entitles them. While a
// reorganization is overdue, the chart doesn't say truly who holds a post.
fn State.is_genuine(self, act: Act, tx: Tx) -> Bool {
  not @has_reorganization_due(tx.now)
    and act.owner == tx.user_id
    and act.at == tx.now
    and act.is_true_to(@chart())
}

fn State.backs_sealed_steps(self, before: State) -> Bool {
  @proposals.all_changes(before.proposals, (id, _, row) => @has_seals_of(id, row else return true))
}

fn State.counts_new_seals(self, before: State) -> Bool {
  @seals.all_changes(before.seals, ((id, number), _, seal) => {
    @proposals.get(id) is some(proposal)
      and proposal.route.counts(number)
      and seal?.edition == some(proposal.edition)
  })
}

// Each seal that counts is a new one, or else counted before and may outlast this change.
fn State.binds_seals_to_terms(self, before: State) -> Bool {
  @proposals.all_changes(before.proposals, (id, earlier, later) => {
    was = earlier else return true
    now = later else return true
    may_outlast = now.edition == was.edition or @spares_seals(before, id, was, now)
    now.route.steps.all(step => {
      number = step.seal_number() else return true
      (may_outlast and was.route.counts(number)) or not before.seals.has((id, number))
    })
  })
}

// Whether an amendment keeps the amount, and the wording too unless it was allowed not to.
fn State.spares_seals(self, before: State, id: Str, was: Proposal, now: Proposal) -> Bool {
  has_same_wording = now.title == was.title
    and @editions.get((id, now.edition)) is some(made)
    and made.description == before.latest_edition(id, was).description

  now.deal.amount_yen == was.deal.amount_yen
    and (has_same_wording or before.returns.get((id, was.edition))?.keep_seals == some(true))
}

// Who may change the chart, and what has to come with that.
inline fn reorganization_rules(before: State, after: State, edit tx: Tx) {
  explains_reorganization = tx.keeps_rule(
    "each open proposal gets an explanation of each reorganization",
    after.explains_reorganization(before),
  )
  proved require explains_reorganization

  tx.guard_rule(
    "only the secretariat reorganizes",
    tx.role >= secretariat_role or after.follows_schedule(before, tx.now),
  )
}

fn State.explains_reorganization(self, before: State) -> Bool {
  (@has_same_chart(before) and not @carries_out_order(before))
    or before.open_proposals()
      .all(id => @revisions.count_under(id) > before.revisions.count_under(id))
}

// Whether the change does no more to the chart than carry out an order whose time has come.
fn State.follows_schedule(self, before: State, now: Moment) -> Bool {
  (@has_same_chart(before) or @carries_out_order(before))
    and @reorganizations.all_changes(before.reorganizations, (_, earlier, later) => {
      earlier is some(order)
        and order.stage is :scheduled
        and order.effective_at <= now
        and later == Reorganization { ..order, stage: :in_effect }
    })
}

fn State.has_same_chart(self, before: State) -> Bool {
  @charts.all_changes(before.charts, (_, _, _) => false)
}

// Whether a reorganization takes effect in this change. It may leave the chart as it was.
fn State.carries_out_order(self, before: State) -> Bool {
  not @reorganizations.all_changes(
    before.reorganizations,
    (_, _, later) => later?.stage != some(:in_effect),
  )
}
