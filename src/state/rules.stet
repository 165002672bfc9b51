// The rules that every change to the tables has to pass.
part of state

pub State is saved_state.Stored {
  keeps_members = true

  // This runs after every change, whichever route or job made it. If a rule is broken, nothing is
  // saved.
  fn rules(before: State, after: State, edit tx: Tx) {
    // A new table won't compile until it's listed here, so that it isn't left without a rule.
    State {
      charts: _,
      reorganizations: _,
      proposals,
      descriptions: _,
      seals,
      revisions: _,
      returns,
      editions: _,
      resets,
    } = after

    keeps_seals = tx.keeps_rule(
      "a seal is never rewritten or removed",
      seals.all_old_rows(before.seals, _ => false),
    )
    proved require keeps_seals

    keeps_resets = tx.keeps_rule(
      "a reset is never rewritten or removed",
      resets.all_old_rows(before.resets, _ => false),
    )
    proved require keeps_resets

    keeps_returns = tx.keeps_rule(
      "a record of sending back is never rewritten or removed",
      returns.all_old_rows(before.returns, _ => false),
    )
    proved require keeps_returns

    keeps_terms =
      tx.keeps_rule("an edition is never rewritten or removed", after.is_as_proposed(before))
    proved require keeps_terms

    stays_closed = tx.keeps_rule(
      "a closed proposal never changes",
      proposals.all_old_rows(before.proposals, was => was.is_open()),
    )
    proved require stays_closed

    is_current = tx.keeps_rule(
      "a new chart leaves no open proposal waiting on an abolished post",
      after.has_current_routes(before),
    )
    proved require is_current

    is_explained = tx.keeps_rule(
      "each open proposal keeps an explanation of each reorganization",
      after.explains_reorganization(before),
    )
    proved require is_explained

    saves_current_routes = after.saves_current_routes(before)
    tx.guard_rule("a route is saved only with posts that exist", saves_current_routes)

    has_true_seals = seals.all_changes(
      before.seals,
      (_, _, added) => after.is_genuine((added else return true).act(), tx),
    )
    tx.guard_rule("a seal records its owner, and the post that they hold", has_true_seals)

    has_true_returns = returns.all_changes(
      before.returns,
      (_, _, added) => after.is_genuine((added else return true).act(), tx),
    )
    tx.guard_rule("sending back records its owner, and the post that they hold", has_true_returns)

    backs_routes = after.backs_saved_routes(before)
    tx.guard_rule("a sealed step has its seal on record", backs_routes)

    // Those depend on what earlier changes saved, so they're proved of a valid state.
    if not tx.skips_proof {
      proved require if before.is_valid() { saves_current_routes }
      proved require if before.is_valid() { has_true_seals }
      proved require if before.is_valid() { has_true_returns }
      proved require if before.is_valid() { backs_routes }
      proved require if before.is_valid() { after.is_valid() }
    }

    are_counted =
      tx.keeps_rule("a new seal goes on its proposal's route", after.counts_new_seals(before))
    proved require are_counted

    are_in_force = tx.keeps_rule(
      "a seal counts only for what it was given on, or was to be kept for",
      after.keeps_seals_to_their_terms(before),
    )
    proved require are_in_force

    tx.guard_rule(
      "a proposal that closes records who holds its posts",
      after.records_closing_holders(before),
    )
    tx.guard_rule(
      "only a reorganization or a new amount takes a check off a route",
      after.keeps_checks(before),
    )
    tx.guard_rule(
      "only the secretariat reorganizes",
      tx.role >= secretariat_role or after.follows_schedule(before, tx.now),
    )
  }
}

fn State.has_same_chart(self, before: State) -> Bool {
  @charts.all_changes(before.charts, (_, _, _) => false)
}

// Whether a reorganization takes effect in this change. It may leave the chart as it was.
fn State.carries_out_order(self, before: State) -> Bool {
  not @reorganizations.all_changes(
    before.reorganizations,
    (_, _, later) => later?.stage != some(:in_effect),
  )
}

fn State.is_as_proposed(self, before: State) -> Bool {
  @descriptions.all_old_rows(before.descriptions, _ => false)
    and @editions.all_old_rows(before.editions, _ => false)
    and @proposals.all_changes(before.proposals, (id, earlier, later) => {
      was = earlier else return true
      now = later else return false
      now.has_terms_of(was)
        or (now.amends(was)
          and @editions.get((id, was.edition)) == some(before.latest_edition(id, was))
          and @editions.get((id, now.edition)) is some(made)
          and made.title == now.title
          and made.deal == now.deal)
    })
}

// Each seal that counts is a new one, or else counted before and may outlast this change.
fn State.keeps_seals_to_their_terms(self, before: State) -> Bool {
  @proposals.all_changes(before.proposals, (id, earlier, later) => {
    was = earlier else return true
    now = later else return true
    may_outlast = now.edition == was.edition or @spares_seals(before, id, was, now)
    now.route.steps.all(step => {
      number = step.seal_number() else return true
      (may_outlast and was.route.counts(number)) or not before.seals.has((id, number))
    })
  })
}

// Whether an amendment keeps the amount, and the wording too unless it was allowed not to.
fn State.spares_seals(self, before: State, id: Str, was: Proposal, now: Proposal) -> Bool {
  has_same_wording = now.title == was.title
    and @editions.get((id, now.edition)) is some(made)
    and made.description == before.latest_edition(id, was).description

  now.deal.amount_yen == was.deal.amount_yen
    and (has_same_wording or before.returns.get((id, was.edition))?.keep_seals == some(true))
}

// A new chart has to suit every open proposal, and not just those that the change touched. They're
// read one at a time, since a list of them all can take 100 MB.
fn State.has_current_routes(self, before: State) -> Bool {
  chart = @chart()
  @has_same_chart(before)
    or @open_proposals()
      .all(id => @proposals.get(id) is some(row) and waits_on_posts_of(chart, row))
}

fn State.saves_current_routes(self, before: State) -> Bool {
  // `has_current_routes` reads them all in that case, and other writers are waiting.
  if not @has_same_chart(before) { return true }

  chart = @chart()
  @proposals.all_changes(
    before.proposals,
    (_, _, row) => waits_on_posts_of(chart, row else return true),
  )
}

// This covers the posts of the holders, proxies and seniors that it waits on, as well as the
// steps'.
pub fn waits_on_posts_of(chart: Chart, proposal: Proposal) -> Bool {
  not proposal.is_open() or proposal.route.is_current(chart)
}

// Whether the change does no more to the chart than carry out an order whose time has come.
fn State.follows_schedule(self, before: State, now: Moment) -> Bool {
  (@has_same_chart(before) or @carries_out_order(before))
    and @reorganizations.all_changes(before.reorganizations, (_, earlier, later) => {
      earlier is some(order)
        and order.stage is :scheduled
        and order.effective_at <= now
        and later == Reorganization { ..order, stage: :in_effect }
    })
}

// Whether it's the caller's own act, done now and as the chart entitles them. While a
// reorganization is overdue, the chart doesn't say truly who holds a post.
fn State.is_genuine(self, act: Act, tx: Tx) -> Bool {
  not @has_reorganization_due(tx.now)
    and act.owner == tx.user_id
    and act.at == tx.now
    and act.is_true_to(@chart())
}

fn State.backs_saved_routes(self, before: State) -> Bool {
  @proposals.all_changes(before.proposals, (id, _, row) => @has_seals_of(id, row else return true))
}

pub fn State.has_seals_of(self, id: Str, proposal: Proposal) -> Bool {
  proposal.route.steps.all(step => {
    number = step.seal_number() else return true
    @seals.get((id, number)) is some(seal)
      and seal.is_for(step)
      and (seal.kind is not :rejection or proposal.status() is :rejected)
  })
}

fn State.counts_new_seals(self, before: State) -> Bool {
  @seals.all_changes(before.seals, ((id, number), _, seal) => {
    @proposals.get(id) is some(proposal)
      and proposal.route.counts(number)
      and seal?.edition == some(proposal.edition)
  })
}

// So an early approval leaves each check that it skips on the route, as a review, and a drafter
// can't amend one away except by changing the amount.
fn State.keeps_checks(self, before: State) -> Bool {
  @carries_out_order(before) or @proposals.all_changes(before.proposals, (_, earlier, later) => {
    was = earlier else return true
    now = later else return false
    now.deal.amount_yen != was.deal.amount_yen
      or was.route.steps.all(step => now.route.has_post(step.post.id))
  })
}

// One change may carry out several orders, so the chart that a proposal closed under may be gone by
// its end. `Proposal.revise` claims this instead.
fn State.records_closing_holders(self, before: State) -> Bool {
  chart = @chart()
  @carries_out_order(before)
    or @proposals.all_changes(
      before.proposals,
      (_, _, row) => (row else return true).knows_holders(chart),
    )
}

fn State.explains_reorganization(self, before: State) -> Bool {
  @revisions.all_old_rows(before.revisions, _ => false)
    and ((@has_same_chart(before) and not @carries_out_order(before))
      or before.open_proposals()
        .all(id => @revisions.count_under(id) > before.revisions.count_under(id)))
}
