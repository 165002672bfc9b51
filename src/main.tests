// Tests of the server as a whole. Each feature's scenes are beside its routes.
import server/scenarios { anonymous }
import ./scene { log_in, with_server }

with scenarios

test "a new house has an empty chart, which a stranger can't read" {
  with_server(() => {
    expect log_in("office").get("/chart").json_at("posts") == `{}`
    expect anonymous().get("/chart").status() == 401
  })
}
