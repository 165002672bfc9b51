// The routes that submit, show, seal, send back and amend proposals.
import error
import json { Json }
import server/http { Created, Reply, Request, Response, SignedIn }
import server/verbs { Verbs }
import ./access
import ./chart { Chart }
import ./checks { Deal }
import ./edition { Amendment, Description, Return, TooManyDepartments }
import ./paging { Paging }
import ./proposal { Proposal, Status, Title }
import ./quotas
import ./refusal { Refusal }
import ./register { Register, SealFilter }
import ./reorganize
import ./seal { Emergency, Stamp }
import ./state { State, database }
import ./views { Details, EditionView, RevisionView, Summary }

pub fn add_routes(edit router: http.Router<Text>) {
  router.write("POST /proposals", submit)
  router.read("GET /proposals", list)
  router.read("GET /proposals/:id", show)
  router.read("GET /proposals/:id/revisions", list_revisions)
  router.read("GET /proposals/:id/editions", list_editions)
  router.write("POST /proposals/:id/seals", add_seal)
  router.write("POST /proposals/:id/early-approval", approve_early)
  router.write("POST /proposals/:id/return", send_back)
  router.write("POST /proposals/:id/withdrawal", withdraw)
  router.read("GET /inbox", inbox)
  router.read("GET /seals", list_seals)

  // This is enough for the longest description and note, with every character escaped.
  router.with(
    http.Options { max_body: 220_000 },
    group => group.write("POST /proposals/:id/amendments", amend),
  )
}

fn refused(why: Refusal) -> error.Error { error.new(why.status, "{why.message}", code: "{why}") }

data Submission is Json { title: Title, description: Description = "", deal: Deal }

fn submit(caller: SignedIn<Text>, request: Request, sent: Submission) -> Response {
  database.write(request, caller, (state, tx) => {
    chart = reorganize.settled_chart(state, tx.now)
    _ = access.viewer_for(chart, caller)
    submitted = proposal.submit(chart, tx.user_id, sent.title, sent.deal, tx.now) catch why {
      fail refused(why)
    }

    quotas.check_submission(state, tx.user_id, tx.now)
    id = tx.new_id()
    state.save_submitted(id, submitted, sent.description)
    Created(views.details(state, id, submitted)).respond()
  })
}

data Proposals is Json { proposals: List<Summary>, next: Text? }

data Filter is http.Query { status: Status?, is_stalled: Bool? }

fn Filter.admits(self, chart: Chart, row: Proposal) -> Bool {
  (@status is none or @status == row.status())
    and (@is_stalled is none or @is_stalled == row.is_stalled(chart))
}

// Lists the newest first.
fn list(caller: SignedIn<Text>, request: Request, filter: Filter, paging: Paging) -> Proposals {
  database.read(request, state => {
    chart = state.chart()
    viewer = access.viewer_for(chart, caller)
    page = state.proposals.all().reversed().page(paging.from, paging.limit, (id, row) => {
      if filter.admits(chart, row) and viewer.may_read(chart, row) {
        views.summary(chart, id, row)
      } else {
        none
      }
    })

    Proposals { proposals: page.items, next: page.next }
  })
}

fn show(caller: SignedIn<Text>, request: Request, id: Str) -> Details {
  database.read(request, state => views.details(state, id, access.find(state, caller, id)))
}

data Revisions is Json { revisions: List<RevisionView>, next: Text? }

fn list_revisions(caller: SignedIn<Text>, request: Request, id: Str, paging: Paging) -> Revisions {
  database.read(request, state => {
    _ = access.find(state, caller, id)
    rows = state.revisions.all().under(id)
    page =
      rows.page(paging.from, paging.limit, ((_, number), row) => views.revision_view(number, row))
    Revisions { revisions: page.items, next: page.next }
  })
}

data Editions is Json { editions: List<EditionView> }

// There are too few to need pages.
fn list_editions(caller: SignedIn<Text>, request: Request, id: Str) -> Editions {
  database.read(request, state => {
    Editions { editions: views.editions(state, id, access.find(state, caller, id)) }
  })
}

// Lists what the caller could seal or amend right now, oldest first.
fn inbox(caller: SignedIn<Text>, request: Request, paging: Paging) -> Proposals {
  database.read(request, state => {
    chart = state.chart()
    viewer = access.viewer_for(chart, caller)
    rows = state.proposals.all_with_key(it => it.waiting_on, viewer.id)
    page = rows.page(paging.from, paging.limit, (id, row) => views.summary(chart, id, row))
    Proposals { proposals: page.items, next: page.next }
  })
}

fn list_seals(
  caller: SignedIn<Text>,
  request: Request,
  filter: SealFilter,
  paging: Paging,
) -> Register {
  database.read(request, state => register.page(state, caller, filter, paging))
}

fn add_seal(caller: SignedIn<Text>, request: Request, id: Str, stamp: Stamp) -> Response {
  database.write(request, caller, (state, tx) => {
    chart = reorganize.settled_chart(state, tx.now)
    var found = access.find(state, caller, id)
    made = found.seal(chart, tx.user_id, stamp, tx.now) catch why { fail refused(why) }
    state.save_sealed(id, found, made)
    Created(views.details(state, id, found)).respond()
  })
}

fn approve_early(
  caller: SignedIn<Text>,
  request: Request,
  id: Str,
  emergency: Emergency,
) -> Response {
  database.write(request, caller, (state, tx) => {
    chart = reorganize.settled_chart(state, tx.now)
    var found = access.find(state, caller, id)
    (made, explanation) = found.approve_early(chart, tx.user_id, emergency, tx.now) catch why {
      fail refused(why)
    }

    state.save_approved_early(id, found, made, explanation)
    Created(views.details(state, id, found)).respond()
  })
}

fn send_back(caller: SignedIn<Text>, request: Request, id: Str, sent: Return) -> Response {
  database.write(request, caller, (state, tx) => {
    chart = reorganize.settled_chart(state, tx.now)
    var found = access.find(state, caller, id)
    made = found.send_back(chart, tx.user_id, sent, tx.now) catch why { fail refused(why) }
    state.save_sent_back(id, found, made)
    Created(views.details(state, id, found)).respond()
  })
}

fn amend(caller: SignedIn<Text>, request: Request, id: Str, sent: Amendment) -> Response {
  database.write(request, caller, (state, tx) => {
    chart = reorganize.settled_chart(state, tx.now)
    var found = access.find_to_amend(state, caller, id)
    sent_back = state.sent_back(id, found) else fail refused(:not_returned)
    latest = state.latest_edition(id, found)
    (made, explanation) = found.amend(
      chart, latest.description, sent_back.keep_seals, sent, tx.now,
    ) catch e {
      fail match e {
        Refusal(why) => refused(why)
        TooManyDepartments(_) => error.with_field(
          error.bad_request("must leave the deal with at most 10 in `involves`"),
          "also_involves",
        )
      }
    }

    quotas.check_daily(state, tx.user_id, tx.now)
    state.save_amended(id, found, latest, made, explanation)
    Created(views.details(state, id, found)).respond()
  })
}

fn withdraw(caller: SignedIn<Text>, request: Request, id: Str) -> Response {
  database.write(request, caller, (state, _) => {
    var found = access.find_to_withdraw(state, caller, id)
    found.withdraw(state.chart()) catch why { fail refused(why) }
    state.save_withdrawn(id, found)
    http.json_of(200, views.details(state, id, found))
  })
}
