// Helpers for the tests that run the real server on a simulated network, disk and clock.
import json { Json }
import server/scenarios { Reply, TestClient, anonymous, as_user }
import ./changes { Appoint, Change }
import ./checks { Deal }
import ./edition { Amendment }
import ./house
import ./main
import ./seal { Kind }

// The secretariat's account is called "office".
pub fn with_server(scene: fn()) {
  scenarios.run(main.main, settings: ["ADMIN_NAME=office", "ADMIN_PASSWORD=office password"], scene)
}

// Everyone's password is their name, followed by " password".
pub fn try_login(name: Str) -> Reply {
  anonymous().post("/login", "name={name}&password={name}+password", :form)
}

pub fn log_in(name: Str) -> TestClient { as_user(name).with_login(try_login(name)) }

pub fn invite(by: TestClient, name: Str) -> Reply {
  by.post("/people", json.object().put("name", name).finish())
}

pub fn join(invitation: Reply) -> Reply {
  form = json.object()
    .put("code", invitation.text_at("code"))
    .put("password", "{invitation.text_at("name")} password")
  anonymous().post("/join", form.finish())
}

pub data Person { id: Text, name: Text, has_joined: Bool, resets: List<Moment> }
Person is Json

// Someone's entry in `GET /people`, as this client reads it.
pub fn look_up(by: TestClient, name: Str) -> Person {
  people = json.decode<List<Person>>(by.get("/people").json_at("people"))
  people.first_where(it => it.name == name) else panic("nobody of that name is listed")
}

// A refusal's status and code, as in "403 no_post".
pub fn refusal(reply: Reply) -> Text { "{reply.status()} {reply.text_at("error")}" }

// The house of house.tests, on the running server.
pub data House {
  office: TestClient,
  ids: Map<Text, Text> = Map(),
  clients: Map<Text, TestClient> = Map(),
}

pub fn found_house(founding: [Change] = house.founding()) -> House {
  var founded = House { office: log_in("office") }
  for change in founding {
    :appoint(Appoint { holder: name, .. }) = change else continue
    invitation = invite(founded.office, name)
    expect join(invitation).status() == 204
    founded.ids[name] = invitation.text_at("id")
    founded.clients[name] = log_in(name)
  }

  expect founded.reorganize(founding).status() == 201
  founded
}

pub fn with_house(scene: fn(House)) { with_server(() => scene(found_house())) }

pub fn with_loans(scene: fn(House)) {
  with_server(() => scene(found_house(house.founding() + [house.loan_rules()])))
}

pub fn with_sale(scene: fn(House, Text)) { with_house(firm => scene(firm, firm.submit_sale())) }

pub fn House.by(self, name: Str) -> TestClient {
  if name == "office" { @office } else { @clients[name] }
}

// Sends these changes, with account ids in place of people's names.
pub fn House.reorganize(self, changes: [Change], at: Moment? = none) -> Reply {
  sent = changes.map(change => match change {
    :appoint(it) => house.appoint(it.post, @ids.get(it.holder) else it.holder)
    else => change
  })

  var order = json.object().put("title", "Spring").put("changes", sent)
  if at is some(time) { order = order.put("effective_at", time) }
  @office.post("/reorganizations", order.finish())
}

pub fn House.reset(self, name: Str) -> Reply { @office.post("/people/{@ids[name]}/reset", "") }

pub fn House.cancel(self, ordered: Reply) -> Reply {
  @office.post("/reorganizations/{ordered.text_at("id")}/cancellation", "")
}

pub fn House.propose(self, name: Str, deal: Deal) -> Reply {
  body = json.object().put("title", "Plate").put("description", "鋼板の販売").put("deal", deal)
  @by(name).post("/proposals", body.finish())
}

// Sato submits this deal. Returns the proposal's id.
pub fn House.submit(self, deal: Deal) -> Text { @propose("sato", deal).text_at("id") }

// This sale goes to Suzuki, then Ito and Noda, and then Kato.
pub fn House.submit_sale(self) -> Text { @submit(house.sale(200 * house.million)) }

pub fn House.show(self, id: Str) -> Reply { @office.get("/proposals/{id}") }

pub fn House.seal(
  self,
  name: Str,
  id: Str,
  post: Str,
  kind: Kind = :approval,
  edition: Int? = none,
) -> Reply {
  var body = json.object().put("post", post).put("kind", kind.name).put("comment", "確認済み")
  if edition is some(number) { body = body.put("edition", number) }
  @by(name).post("/proposals/{id}/seals", body.finish())
}

// The names of those whose inbox has this proposal.
pub fn House.inboxes(self, id: Str) -> List<Text> {
  house.staff.map(((name, _)) => name).filter(name => @by(name).get("/inbox").contains(id))
}

// The path of this post's step, in a reply that shows a proposal.
fn step_for(shown: Reply, post: Str) -> Text {
  steps = List.filled_by(shown.int_at("route.size"), at => "route.{at}")
  steps.first_where(it => shown.text_at("{it}.post.id") == post)
    else panic("that post isn't on the route")
}

// The capacity of the first candidate for this post's step.
pub fn capacity(shown: Reply, post: Str) -> Text {
  shown.text_at("{step_for(shown, post)}.candidates.0.capacity")
}

// The names of the candidates for this post's step.
pub fn House.candidates(self, shown: Reply, post: Str) -> List<Text> {
  step = step_for(shown, post)
  List.filled_by(shown.int_at("{step}.candidates.size"), at => {
    person = shown.text_at("{step}.candidates.{at}.person")
    @ids.keys().first_where(name => @ids[name] == person) else panic("they aren't in the house")
  })
}

pub fn House.approve_early(
  self,
  name: Str,
  id: Str,
  post: Str,
  reason: Str = "本日出航",
  edition: Int? = none,
) -> Reply {
  var body = json.object().put("post", post).put("reason", reason)
  if edition is some(number) { body = body.put("edition", number) }
  @by(name).post("/proposals/{id}/early-approval", body.finish())
}

pub fn House.send_back(
  self,
  name: Str,
  id: Str,
  post: Str,
  keep_seals: Bool = false,
  edition: Int = 1,
) -> Reply {
  body = json.object()
    .put("post", post)
    .put("comment", "要再考")
    .put("keep_seals", keep_seals)
    .put("edition", edition)
  @by(name).post("/proposals/{id}/return", body.finish())
}

pub const answer = Amendment { note: "修正済み" }

pub fn House.amend(self, name: Str, id: Str, amendment: Amendment = answer) -> Reply {
  @by(name).post("/proposals/{id}/amendments", json.encode(amendment))
}

pub fn House.withdraw(self, name: Str, id: Str) -> Reply {
  @by(name).post("/proposals/{id}/withdrawal", "")
}
