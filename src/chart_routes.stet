// The routes that show and change the organization chart.
import error
import json { Json }
import server/http { Created, Reply, Request, Response, SignedIn, Staff }
import server/jobs
import server/members
import server/verbs { Verbs }
import ./access
import ./changes { Change }
import ./chart { Chart, Invalid, Name }
import ./paging { Paging }
import ./reorganize { Misfit }
import ./state { Reorganization, Stage, State, database }

pub fn add_routes(edit router: http.Router<Text>) {
  router.read("GET /chart", show_chart)
  router.read("GET /reorganizations", list)
  router.read("GET /reorganizations/:id", show)
  router.write("POST /reorganizations/:id/cancellation", cancel)

  // An order can bring a whole chart, and revises every open proposal.
  router.with(
    http.Options { max_body: 1 << 20, cpu: 10s },
    group => group.write("POST /reorganizations", order),
  )

  router.background(() => {
    jobs.when_due(
      database,
      state => state.reorganizations.times(it => it.due),
      reorganize.take_effect,
    )
  })
}

fn show_chart(caller: SignedIn<Text>, request: Request) -> Chart {
  database.read(request, state => {
    chart = state.chart()
    _ = access.viewer_for(chart, caller)
    chart.value
  })
}

data ReorganizationView is Json {
  id: Text,
  title: Text,
  ordered_by: Text,
  effective_at: Moment,
  stage: Stage,
  changes: List<Change>,
}

fn view(id: Str, reorganization: Reorganization) -> ReorganizationView {
  Reorganization { title, changes, ordered_by, effective_at, stage } = reorganization
  ReorganizationView { id, title, ordered_by, effective_at, stage, changes }
}

fn find(state: State, id: Str) -> ReorganizationView {
  view(id, error.found(state.reorganizations.get(id)))
}

data Reorganizations is Json { reorganizations: List<ReorganizationView>, next: Text? }

fn list(_: Staff<Text>, request: Request, paging: Paging) -> Reorganizations {
  database.read(request, state => {
    page = state.reorganizations.all()
      .reversed()
      .page(paging.from, paging.limit, (id, row) => view(id, row))
    Reorganizations { reorganizations: page.items, next: page.next }
  })
}

fn show(_: Staff<Text>, request: Request, id: Str) -> ReorganizationView {
  database.read(request, state => find(state, id))
}

type Changes = List<Change> where 1 <= it.size <= 2_000

// With no `effective_at`, it takes effect at once.
data Order is Json { title: Name, changes: Changes, effective_at: Moment? }

const max_scheduled = 50

fn order(caller: Staff<Text>, request: Request, sent: Order) -> Response {
  database.write(request, caller, (state, tx) => {
    check_holders(tx.members, sent.changes)
    effective_at = sent.effective_at else tx.now
    if effective_at < tx.now {
      fail error.new(422, "a reorganization can't be backdated", code: "backdated")
    }

    if effective_at > tx.now and state.schedule().size >= max_scheduled {
      fail error.conflict(
        "{max_scheduled} reorganizations are scheduled already",
        code: "schedule_full",
      )
    }

    id = tx.new_id()
    ordered = Reorganization {
      title: sent.title,
      changes: sent.changes,
      ordered_by: tx.user_id,
      effective_at,
    }

    reorganize.order(edit state, edit tx, id, ordered) catch misfit {
      fail if misfit.id == id { chart_error(misfit.invalid) } else { schedule_error(misfit) }
    }

    Created(find(state, id)).respond()
  })
}

fn cancel(caller: Staff<Text>, request: Request, id: Str) -> Response {
  database.write(request, caller, (state, _) => {
    if find(state, id).stage is not :scheduled {
      fail error.conflict("it has taken effect, or was canceled", code: "not_scheduled")
    }

    reorganize.cancel(edit state, id) catch misfit { fail schedule_error(misfit) }
    http.json_of(200, find(state, id))
  })
}

fn check_holders(accounts: members.Members, changes: [Change]) {
  for index, change in changes {
    if change is :appoint(appointment) and accounts.get(appointment.holder) is none {
      unknown = error.new(422, "isn't the id of an account", code: "no_such_person")
      fail error.with_field(unknown, "changes[{index}].holder")
    }
  }
}

fn chart_error(invalid: Invalid) -> error.Error {
  error.with_field(error.new(422, "{invalid.flaw.message}", code: "{invalid.flaw}"), invalid.path)
}

fn schedule_error(misfit: Misfit) -> error.Error {
  broken =
    error.conflict("would no longer fit the chart when its time came", code: "breaks_schedule")
  error.with_field(broken, "reorganizations.{misfit.id}.{misfit.invalid.path}")
}
