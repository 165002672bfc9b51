// The routes that show and change the organization chart.
import error
import json { Json }
import server/http { Created, Reply, Request, Response, SignedIn, Staff }
import server/members
import server/verbs { Verbs }
import ./access
import ./changes { Change }
import ./chart { Chart, Invalid, Name }
import ./paging { Paging }
import ./reorganize
import ./state { Reorganization, database }

pub fn add_routes(edit router: http.Router<Text>) {
  router.read("GET /chart", show_chart)
  router.read("GET /reorganizations", list)
  router.read("GET /reorganizations/:id", show)
  router.with(
    http.Options { max_body: 1 << 20 },
    group => group.write("POST /reorganizations", order),
  )
}

fn show_chart(caller: SignedIn<Text>, request: Request) -> Chart {
  database.read(request, state => {
    chart = state.chart()
    _ = access.viewer_for(chart, caller)
    chart.value
  })
}

data ReorganizationView is Json {
  id: Text,
  title: Text,
  ordered_by: Text,
  effective_at: Moment,
  changes: List<Change>,
}

fn view(id: Str, reorganization: Reorganization) -> ReorganizationView {
  Reorganization { title, changes, ordered_by, effective_at } = reorganization
  ReorganizationView { id, title, ordered_by, effective_at, changes }
}

data Reorganizations is Json { reorganizations: List<ReorganizationView>, next: Text? }

fn list(_: Staff<Text>, request: Request, paging: Paging) -> Reorganizations {
  database.read(request, state => {
    page = state.reorganizations.all()
      .reversed()
      .page(paging.from, paging.limit, (id, row) => view(id, row))
    Reorganizations { reorganizations: page.items, next: page.next }
  })
}

fn show(_: Staff<Text>, request: Request, id: Str) -> ReorganizationView {
  database.read(request, state => view(id, error.found(state.reorganizations.get(id))))
}

type Changes = List<Change> where 1 <= it.size <= 2_000
data Order is Json { title: Name, changes: Changes }

fn order(caller: Staff<Text>, request: Request, sent: Order) -> Response {
  database.write(request, caller, (state, tx) => {
    check_holders(tx.members, sent.changes)
    id = tx.new_id()
    reorganization = Reorganization {
      title: sent.title,
      changes: sent.changes,
      ordered_by: tx.user_id,
      effective_at: tx.now,
    }

    reorganize.take_effect(edit state, id, reorganization, tx.now) catch invalid {
      fail chart_error(invalid)
    }

    Created(view(id, reorganization)).respond()
  })
}

fn check_holders(accounts: members.Members, changes: [Change]) {
  for index, change in changes {
    if change is :appoint(appointment) and accounts.get(appointment.holder) is none {
      unknown = error.new(422, "isn't the id of an account", code: "no_such_person")
      fail error.with_field(unknown, "changes[{index}].holder")
    }
  }
}

fn chart_error(invalid: Invalid) -> error.Error {
  error.with_field(error.new(422, "{invalid.flaw.message}", code: "{invalid.flaw}"), invalid.path)
}
