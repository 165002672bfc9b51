// Helpers for the tests that run the real server on a simulated network, disk and clock.
import json
import server/scenarios { Reply, TestClient, anonymous, as_user }
import ./main

// The secretariat's account is called "office".
pub fn with_server(scene: fn()) {
  scenarios.run(main.main, settings: ["ADMIN_NAME=office", "ADMIN_PASSWORD=office password"], scene)
}

pub fn log_in(name: Str) -> TestClient {
  as_user(name)
    .with_login(anonymous().post("/login", "name={name}&password={name}+password", :form))
}

pub fn invite(by: TestClient, name: Str) -> Reply {
  by.post("/people", json.object().put("name", name).finish())
}

pub fn join(invitation: Reply) -> Reply {
  form = json.object()
    .put("code", invitation.text_at("code"))
    .put("password", "{invitation.text_at("name")} password")
  anonymous().post("/join", form.finish())
}

// A refusal's status and code, as in "403 no_post".
pub fn refusal(reply: Reply) -> Text { "{reply.status()} {reply.text_at("error")}" }
