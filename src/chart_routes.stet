// The routes that show and change the organization chart.
import server/http { Request, SignedIn }
import server/verbs { Verbs }
import ./access
import ./chart { Chart }
import ./state { database }

pub fn add_routes(edit router: http.Router<Text>) { router.read("GET /chart", show_chart) }

fn show_chart(caller: SignedIn<Text>, request: Request) -> Chart {
  database.read(request, state => {
    chart = state.chart()
    _ = access.viewer_for(chart, caller)
    chart.value
  })
}
