import json
import tasks
import server/scenarios { anonymous, as_user, kill, start, wait }
import ./house
import ./scene { House, refusal, try_login, with_house, with_loans, with_server }

with scenarios

test "an invitation works once, and can't take over an account" {
  with_server(() => {
    office = scene.log_in("office")
    invitation = scene.invite(office, "sato")
    expect office.get("/people").json_at("people.1.has_joined") == "false"
    expect scene.join(invitation).status() == 204
    expect office.get("/people").json_at("people.1.has_joined") == "true"

    expect refusal(scene.join(invitation)) == "403 bad_code"
    expect scene.invite(office, "sato").status() == 409
  })
}

test "a lost invitation can be replaced" {
  with_server(() => {
    office = scene.log_in("office")
    (lost, second) = (scene.invite(office, "sato"), scene.invite(office, "sato"))
    expect second.text_at("id") == lost.text_at("id")
    expect refusal(scene.join(lost)) == "403 bad_code"
    expect scene.join(second).status() == 204
  })
}

test "a name takes up to 64 bytes, and no full-width space" {
  with_server(() => {
    office = scene.log_in("office")
    longest = "鋼".repeat(21) + "a"
    expect scene.invite(office, longest).status() == 201
    expect scene.invite(office, "{longest}a").status() == 400
    expect scene.invite(office, "佐藤\u{3000}太郎").status() == 400
  })
}

test "an account without a post gives no rights" {
  with_server(() => {
    _ = scene.join(scene.invite(scene.log_in("office"), "sato"))
    sato = scene.log_in("sato")
    expect refusal(sato.get("/chart")) == "403 no_post"
    expect refusal(sato.get("/people")) == "403 no_post"
    expect scene.invite(sato, "sato2").status() == 403
  })
}

test "a new password ends the old sessions" {
  with_server(() => {
    (first, second) = (scene.log_in("office"), scene.log_in("office"))
    changed =
      first.post("/password", `{"old_password":"office password","new_password":"a longer one"}`)
    expect second.get("/chart").status() == 401

    renewed = as_user("office").with_login(changed)
    expect renewed.post("/logout", "").status() == 204
    expect renewed.get("/chart").status() == 401
  })
}

// Someone's entry in the list of people, as Sato reads it.
fn House.listing(self, name: Str) -> scene.Person { scene.look_up(@by("sato"), name) }

test "a reset ends every way into an account but its own code, and leaves a trace" {
  with_loans(firm => {
    id = firm.submit(house.loan())
    sealed = firm.seal("suzuki", id, "plate-chief")
    began = Clock.now()
    first = firm.reset("suzuki")
    wait(1h)
    second = firm.reset("suzuki")
    expect second.status() == 201 and second.text_at("id") == firm.ids["suzuki"]
    expect second.json_at("has_joined") == "false" and not firm.listing("suzuki").has_joined
    expect firm.by("suzuki").get("/inbox").status() == 401
    expect refusal(try_login("suzuki")) == "401 bad_password"
    expect refusal(scene.join(first)) == "403 bad_code"

    kill()
    start([])
    expect scene.join(second).status() == 204
    expect refusal(scene.join(second)) == "403 bad_code"
    expect try_login("suzuki").text_at("id") == firm.ids["suzuki"]
    expect scene.log_in("suzuki").get("/proposals/{id}").body == sealed.body
    expect firm.by("suzuki").get("/inbox").status() == 401

    scene.Person { has_joined, resets, .. } = firm.listing("suzuki")
    expect has_joined and resets.map(it => (it - began + 1s).seconds() / 60) == [0, 60]
    expect firm.listing("ito").resets.is_empty()
  })
}

test "only the secretariat resets, and never an account of its own" {
  with_house(firm => {
    expect firm.by("ito").post("/people/{firm.ids["sato"]}/reset", "").status() == 403
    expect anonymous().post("/people/{firm.ids["sato"]}/reset", "").status() == 401
    expect firm.office.post("/people/{try_login("office").text_at("id")}/reset", "").status() == 403
    expect firm.office.post("/people/nobody/reset", "").status() == 404
    for name in ["sato", "office"] {
      listed = firm.listing(name)
      expect listed.has_joined and listed.resets.is_empty()
    }
  })
}

test "a reset's code lasts a week" {
  with_house(firm => {
    (early, late) = (firm.reset("ito"), firm.reset("abe"))
    wait(7 * 24h - 1m)
    expect scene.join(early).status() == 204
    wait(2m)
    expect refusal(scene.join(late)) == "403 bad_code"
  })
}

test "a reset replaces an invitation, and an invitation that replaces a reset is recorded" {
  with_house(firm => {
    invited = scene.invite(firm.office, "kudo")
    reset = firm.office.post("/people/{invited.text_at("id")}/reset", "")
    expect refusal(scene.join(invited)) == "403 bad_code"

    again = scene.invite(firm.office, "kudo")
    expect refusal(scene.join(reset)) == "403 bad_code"
    expect scene.join(again).status() == 204
    expect scene.invite(firm.office, "kudo").status() == 409
    expect firm.listing("kudo").resets.size == 2
  })
}

test "someone who has been reset can't seal a second check" {
  with_loans(firm => {
    id = firm.submit(house.loan())
    _ = firm.seal("suzuki", id, "plate-chief")
    _ = scene.join(firm.reset("suzuki"))
    _ = firm.reorganize([house.appoint("steel-deputy", "suzuki")])
    stamp = `{"post":"steel-manager","kind":"approval"}`
    expect refusal(scene.log_in("suzuki").post("/proposals/{id}/seals", stamp))
      == "403 not_independent"
  })
}

test "no session or password that races with a reset outlasts it" {
  with_house(firm => {
    change = `{"old_password":"ito password","new_password":"a longer one"}`
    replies = simulate(only: [], () => tasks.map_index(4, turn => match turn {
      0 => try_login("ito")
      1 => firm.by("ito").post("/password", change)
      else => firm.reset("ito")
    }))

    for reply in replies[..2] {
      if reply.status() == 200 {
        expect as_user("ito").with_login(reply).get("/inbox").status() == 401
      }
    }

    expect anonymous().post("/login", "name=ito&password=a+longer+one", :form).status() == 401
    expect firm.listing("ito").resets.size == 2
    expect replies[2..].map(reply => scene.join(reply).status()).sorted() == [204, 403]
  })
}

fn restart_with_admin(name: Str) {
  start(["ADMIN_NAME={name}", "ADMIN_PASSWORD={name} password"])
}

test "a new account for the secretariat shuts the earlier ones, and leaves their orders" {
  with_house(firm => {
    order = firm.reorganize([house.vacate("pipe-clerk")], Clock.now() + 1h).text_at("id")
    restart_with_admin("office")
    expect firm.office.get("/chart").status() == 200

    restart_with_admin("office2")
    second = scene.log_in("office2")
    for name in ["office2", ""] {
      restart_with_admin(name)
      expect firm.office.get("/chart").status() == 401
      expect refusal(try_login("office")) == "403 shut_out"
      expect second.get("/reorganizations/{order}").text_at("stage") == "scheduled"
      expect firm.by("sato").get("/chart").status() == 200
    }

    wait(61m)
    expect second.get("/reorganizations/{order}").text_at("stage") == "in_effect"
    expect scene.invite(second, "office").status() == 409

    restart_with_admin("office3")
    for name in ["office", "office2"] { expect refusal(try_login(name)) == "403 shut_out" }
  })
}

test "a check goes to a shut account until its post is vacated" {
  with_house(firm => {
    var renewed = copy firm
    renewed.ids["office"] = try_login("office").text_at("id")
    _ = renewed.reorganize([house.appoint("credit-manager", "office")])
    restart_with_admin("office2")
    renewed.office = scene.log_in("office2")

    submitted = renewed.propose("sato", house.sale(200 * house.million))
    expect submitted.status() == 201 and submitted.json_at("is_stalled") == "false"
    expect renewed.candidates(submitted, "credit-manager") == ["office"]

    _ = renewed.reorganize([house.vacate("credit-manager")])
    shown = renewed.show(submitted.text_at("id"))
    expect renewed.candidates(shown, "credit-manager") == ["mori"]
    expect scene.capacity(shown, "credit-manager") == "senior"
  })
}

test "a start that shuts an account ends its unused codes, and new ones can be given" {
  with_house(firm => {
    reset = firm.reset("mori")
    (kimura, mita) = (scene.invite(firm.office, "kimura"), scene.invite(firm.office, "mita"))
    restart_with_admin("office")
    expect scene.join(mita).status() == 204

    restart_with_admin("office2")
    for unused in [reset, kimura] { expect refusal(scene.join(unused)) == "403 bad_code" }
    expect firm.by("sato").get("/chart").status() == 200

    renewed = House { ..firm, office: scene.log_in("office2") }
    again = scene.invite(renewed.office, "kimura")
    expect again.text_at("id") == kimura.text_at("id")
    for given in [again, renewed.reset("mori")] { expect scene.join(given).status() == 204 }
    expect firm.listing("mori").resets.size == 2
  })
}

type Newcomer = kimura | mita
type Act = invite(Newcomer) | reset(Newcomer) | join(Newcomer) | restart | replace_secretariat
type Acts = List<Act> where it.size <= 8

// A code works just if it's its person's latest, is unused and came from today's secretariat.
test "no way in that a secretariat made outlasts its account" (acts: Acts) {
  with_server(() => {
    var names: List<Text> = ["office"]
    var offices: List<scenarios.TestClient> = [scene.log_in("office")]
    var given = List<scenarios.Reply>(), ids = Map<Text, Text>(), working = Map<Text, Text>()
    for act in acts + [:replace_secretariat, :invite(:mita)] {
      office = copy offices[offices.size - 1]
      match act {
        :invite(who) | :reset(who) => {
          reply = if act is :reset(_) and ids.get(who.name) is some(id) {
            office.post("/people/{id}/reset", "")
          } else {
            scene.invite(office, who.name)
          }

          if reply.status() == 409 { continue }  // They've joined.
          expect ids.get_or_insert(who.name, reply.text_at("id")) == reply.text_at("id")
          working[who.name] = reply.text_at("code")
          given.push(reply)
        }
        :join(who) => {
          latest = given.last_where(it => it.text_at("name") == who.name) else continue
          expect (scene.join(latest).status() == 204) == (working.swap_remove(who.name) is not none)
        }
        :restart => start([])
        :replace_secretariat => {
          name = "office{names.size + 1}"
          restart_with_admin(name)
          offices.push(scene.log_in(name))
          names.push(name)
          working = Map()
        }
      }
    }

    for reply in given {
      works = working.values().has(reply.text_at("code"))
      expect scene.join(reply).status() == if works { 204 } else { 403 }
    }

    for at in 0..names.size - 1 {
      expect offices[at].get("/chart").status() == 401
      expect refusal(try_login(names[at])) == "403 shut_out"
    }
  })
}

// Stops the server, and tries a start that has to fail. Returns what it says.
fn refused_start(name: Str, password: Str = "a longer one") -> Text {
  if scenarios.program_is_running() { scenarios.send_sigterm() }
  attempt = scenarios.start_command("ADMIN_NAME='{name}' ADMIN_PASSWORD='{password}'")
  expect attempt.wait_for_exit(10s) == 2
  expect not attempt.stdout().contains("listening") and not attempt.stderr().contains("listening")
  attempt.stderr()
}

test "a start that can't add an account exits, and shuts none and takes none over" {
  with_house(firm => {
    invitation = scene.invite(firm.office, "office2")
    for name in ["office2", "sato"] { expect refused_start(name).contains("isn't a secretariat's") }
    expect refused_start("office3", "short").contains("ADMIN_PASSWORD: it has to be 8")

    restart_with_admin("office")
    expect firm.office.get("/reorganizations").status() == 200
    expect scene.log_in("sato").get("/reorganizations").status() == 403
    expect scene.join(invitation).status() == 204

    restart_with_admin("office3")
    expect firm.office.get("/chart").status() == 401
    expect refused_start("office", "office password").contains("has been shut")
    for name in ["office3", ""] {
      restart_with_admin(name)
      expect scene.log_in("office3").get("/reorganizations").status() == 200
      expect refusal(try_login("office")) == "403 shut_out"
    }
  })
}

test "a start either serves with the named account as the only secretariat, or changes nothing" {
  set_time_limit(2m)
  too_long = "x".repeat(65)
  name = each<Text>(
    "office",
    "office2",
    "OFFICE2",
    "office3",
    "sato",
    "Sato",
    "kimura",
    "mita@example.jp",
    "office@example.jp",
    " office3",
    too_long,
  )

  password = each("a longer one", "short", "password", "")
  with_server(() => {
    restart_with_admin("office2")
    office = scene.log_in("office2")
    _ = scene.join(scene.invite(office, "sato"))
    invitations = ["kimura", "mita@example.jp"].map(it => scene.invite(office, it))
    people = office.get("/people").body
    scenarios.send_sigterm()

    attempt = scenarios.start_command("ADMIN_NAME='{name}' ADMIN_PASSWORD='{password}'")
    is_current = name.lower_ascii() == "office2"
    if attempt.wait_for_exit(10s) is some(code) {
      expect code != 0 and not is_current and attempt.stderr().contains("ADMIN_NAME")
      start([])
    } else if not is_current {
      login = anonymous()
        .post("/login", json.object().put("name", name).put("password", password).finish())
      expect login.status() == 200
      expect as_user("new").with_login(login).get("/reorganizations").status() == 200
      expect office.get("/chart").status() == 401
      return
    }

    expect office.get("/people").body == people
    for it in invitations { expect scene.join(it).status() == 204 }
  })
}
