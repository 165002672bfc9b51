// These tests run the real server on a simulated network, disk and clock.
import server/scenarios { TestClient, anonymous, as_user }

fn with_server(scene: fn()) {
  scenarios.run(main, settings: ["ADMIN_NAME=office", "ADMIN_PASSWORD=office password"], scene)
}

fn log_in(name: Str) -> TestClient {
  as_user(name)
    .with_login(anonymous().post("/login", "name={name}&password={name}+password", :form))
}

test "a new house has an empty chart, which a stranger can't read" with scenarios {
  with_server(() => {
    expect log_in("office").get("/chart").json_at("posts") == `{}`
    expect anonymous().get("/chart").status() == 401
  })
}
