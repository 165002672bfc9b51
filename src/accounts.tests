import server/scenarios { anonymous, as_user }
import ./scene { refusal, with_server }

with scenarios

test "an invitation works once, and can't take over an account" {
  with_server(() => {
    office = scene.log_in("office")
    invitation = scene.invite(office, "sato")
    expect office.get("/people").json_at("people.1.has_joined") == "false"
    expect scene.join(invitation).status() == 204
    expect office.get("/people").json_at("people.1.has_joined") == "true"

    expect refusal(scene.join(invitation)) == "403 bad_code"
    expect scene.invite(office, "sato").status() == 409
  })
}

test "a lost invitation can be replaced" {
  with_server(() => {
    office = scene.log_in("office")
    (lost, second) = (scene.invite(office, "sato"), scene.invite(office, "sato"))
    expect second.text_at("id") == lost.text_at("id")
    expect refusal(scene.join(lost)) == "403 bad_code"
    expect scene.join(second).status() == 204
  })
}

test "an account without a post gives no rights" {
  with_server(() => {
    _ = scene.join(scene.invite(scene.log_in("office"), "sato"))
    sato = scene.log_in("sato")
    expect refusal(sato.get("/chart")) == "403 no_post"
    expect refusal(sato.get("/people")) == "403 no_post"
    expect scene.invite(sato, "sato2").status() == 403
  })
}

test "a new password ends the old sessions" {
  with_server(() => {
    (first, second) = (scene.log_in("office"), scene.log_in("office"))
    changed =
      first.post("/password", `{"old_password":"office password","new_password":"a longer one"}`)
    expect second.get("/chart").status() == 401

    renewed = as_user("office").with_login(changed)
    expect renewed.post("/logout", "").status() == 204
    expect renewed.get("/chart").status() == 401
  })
}
