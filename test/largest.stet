// Runs the built server at its limits: the largest chart, with as many open proposals as it takes,
// each on the longest route and with the longest names. It then reorganizes them all, at once and
// on a schedule, and checks that the result outlasts a kill. Last, one head seals them all, one is
// taken to edition 10 and the rest are sent back, and that head lists their seals.
//
// PROGRAM is the server, and URL is the address that it will listen on.
import exec
import json { Json }
import settings
import tasks
import web
import /src/authority { Consultation, Tier }
import /src/changes { Appoint, Change, Merge, OnePost, SetDealType, SetDepartment, SetPost }
import /src/chart { Id, Name, Proxies, Rank }
import /src/checks { Deal }
import /src/edition { Amendment, Return }
import /src/seal { Stamp }

const password = "a long password"
const clerk_count = 11  // Ten of them fill the house's quota.

data Login is Json { name: Text, password: Text = password }
data Session is Json { token: Text }
data Invitation is Json { id: Text, name: Text, code: Text }
data Saved is Json { id: Text, stage: Text = "" }
data Page is Json { proposals: List<Saved>, next: Text? }
data Entry is Json { proposal: Saved }
data Register is Json { seals: List<Entry>, next: Text? }

fn start() -> exec.Child {
  program = settings.program("PROGRAM") else panic("PROGRAM isn't set")
  admin: List<exec.EnvVar> = [
    exec.EnvVar { name: "ADMIN_NAME", value: "office" },
    exec.EnvVar { name: "ADMIN_PASSWORD", value: "a long password" },
  ]

  options = exec.Start {
    output: :pipe,
    error: :discard,
    settings: admin,
    overrides: exec.any_environment(),
  }

  :started(server) = exec.start(program, options) else panic("the server didn't start")
  if Exec.stream(server, :output)?.next() is none { panic("the server didn't start") }
  server
}

fn log_in(name: Str) -> web.Client {
  url = settings.url("URL") else panic("URL isn't set")
  var api = web.Client { site: web.site(url), timeout: 60s }
  session = api.post_json<Session>("/login", json.encode(Login { name }))
  api.auth = web.bearer_from_secret(copy session.token, url)
  api
}

fn join(office: web.Client, invitation: Invitation) -> web.Client {
  _ = office.post(
    "/join",
    :json(json.object().put("code", invitation.code).put("password", password).finish()),
  )
  log_in(invitation.name)
}

fn long_id(stem: Str) -> Id { stem.pad_end(40, '-') }

fn long_name() -> Name { "鋼".repeat(40) }

fn post(stem: Str, department: Str, rank: Rank, proxies: Proxies = []) -> Change {
  :set_post(SetPost {
    post: long_id(stem),
    title: long_name(),
    department: long_id(department),
    rank,
    proxies,
  })
}

// Invites someone to a post of the same name.
fn hire(office: web.Client, edit changes: List<Change>, stem: Str) -> Invitation {
  invitation = office.post_json<Invitation>("/people", json.object().put("name", stem).finish())
  changes.push(:appoint(Appoint { post: long_id(stem), holder: invitation.id }))
  invitation
}

// Adds a department, with a head who has three proxies.
fn add_department(
  office: web.Client,
  edit changes: List<Change>,
  stem: Str,
  parent: Str?,
  rank: Rank,
) {
  id = long_id(stem)
  changes.push(:set_department(SetDepartment {
    department: id,
    name: long_name(),
    parent: parent.map(long_id),
    head: id,
  }))

  proxies = List.filled_by(3, n => "{stem}-proxy{n}")
  for proxy in proxies { changes.push(post(proxy, stem, :staff)) }
  changes.push(post(stem, stem, rank, proxies.map(proxy => long_id(proxy))))
  for person in proxies + [stem] { _ = hire(office, edit changes, person) }
}

fn reorganize(office: web.Client, changes: [Change], at: Moment? = none) -> Saved {
  var order = json.object().put("title", "Spring").put("changes", changes)
  if at is some(time) { order = order.put("effective_at", time) }
  office.post_json<Saved>("/reorganizations", order.finish())
}

// Makes a chart of 5,000 posts, with a line of eight ranks and 21 departments to consult. Returns
// the clerks.
fn found_house(office: web.Client) -> List<web.Client> {
  var changes = List<Change>(), clerks = List<web.Client>()
  for rank in Rank.all {
    parent = "line{rank.level + 1}"
    add_department(
      office,
      edit changes,
      "line{rank.level}",
      if rank is :president { none } else { parent },
      rank,
    )
  }

  for n in 0..21 {
    add_department(office, edit changes, "side{n}", "line2", :staff)
  }

  for n in 0..clerk_count {
    changes.push(post("clerk{n}", "line1", :staff))
    invitation = hire(office, edit changes, "clerk{n}")
    clerks.push(join(office, invitation))
  }

  changes.push(:set_deal_type(SetDealType {
    deal_type: "sale",
    name: long_name(),
    tiers: [Tier { from_yen: 0, decided_by: :president, proxies: :allowed }],
    consultations: List.filled_by(10, n => Consultation { department: long_id("side{n}") }),
  }))

  _ = reorganize(office, changes)
  spare = List.filled_by(
    5_000 - changes.count(it => it is :set_post(_)),
    n => post("spare{n}", "line1", :staff),
  )
  for some_posts in spare.chunks(2_000) { _ = reorganize(office, some_posts) }
  clerks
}

fn submit(clerk: web.Client) -> web.SendResult {
  involves = List.filled_by(10, n => long_id("side{10 + n}"))
  deal = Deal {
    deal_type: "sale",
    amount_yen: 1_000_000_000_000_000,
    department: long_id("line1"),
    involves,
  }

  body = json.object()
    .put("title", "鋼".repeat(100))
    .put("description", "鋼".repeat(10_000))
    .put("deal", deal)
  clerk.send("/proposals", web.Request { method: "POST", body: :json(body.finish()) })
}

fn fill_quotas(clerks: [web.Client]) {
  for clerk in clerks[1..] {
    for _ in 0..200 {
      if submit(clerk).status() != some(201) { panic("a proposal within the quotas was refused") }
    }

    if submit(clerk).status() != some(409) { panic("a clerk went over their quota") }
  }

  if submit(clerks[0]).status() != some(409) { panic("the house went over its quota") }
}

// Has the head of a consulted department approve every proposal, and returns that head.
fn seal_all(office: web.Client) -> web.Client {
  head = join(office, office.post_json<Invitation>("/people", `{"name":"side2"}`))
  stamp = Stamp { post: long_id("side2"), kind: :approval, comment: "鋼".repeat(1_000) }
  loop {
    page = head.get_json<Page>("/inbox?limit=200")
    for it in page.proposals {
      _ = head.post("/proposals/{it.id}/seals", :json(json.encode(stamp)))
    }

    if page.next is none { return head }
  }
}

// Each of the 2,000 seals is listed once, and only the one on the amended proposal has lapsed.
fn check_register(head: web.Client, amended: Str) {
  var ids = Set<Text>(), from = ""
  loop {
    page = head.get_json<Register>("/seals?limit=200&from={from}")
    for it in page.seals {
      if ids.has(it.proposal.id) { panic("a seal is listed twice") }
      ids.add(it.proposal.id)
    }

    from = page.next else break
  }

  if ids.size != 2_000 { panic("a seal isn't listed") }
  [lapsed] = head.get_json<Register>("/seals?stands=false").seals else panic("one seal has lapsed")
  if lapsed.proposal.id != amended { panic("the wrong seal is listed as lapsed") }
}

fn send_back(head: web.Client, id: Str, edition: Int) {
  sent = Return { post: long_id("line1"), comment: "鋼".repeat(1_000), edition }
  _ = head.post("/proposals/{id}/return", :json(json.encode(sent)))
}

// Takes the newest proposal to edition 10, and sends the rest back.
fn send_all_back(office: web.Client, drafter: web.Client, newest: Str) {
  head = join(office, office.post_json<Invitation>("/people", `{"name":"line1"}`))
  for edition in 1..10 {
    send_back(head, newest, edition)
    amendment = Amendment {
      note: "鋼".repeat(1_000),
      description: "{edition}".repeat(30_000),
      amount_yen: 1_000_000_000_000_000 - edition,
    }

    _ = drafter.post("/proposals/{newest}/amendments", :json(json.encode(amendment)))
  }

  var from = ""
  loop {
    page = head.get_json<Page>("/inbox?limit=200&from={from}")
    for it in page.proposals {
      if it.id != newest { send_back(head, it.id, 1) }
    }

    from = page.next else return
  }
}

// Once their drafters have left, only the newest isn't stalled.
fn vacate_clerks(office: web.Client) {
  _ = reorganize(office, List.filled_by(clerk_count, n => Change.vacate(OnePost {
    post: long_id("clerk{n}"),
  })))

  if office.get_json<Page>("/proposals?is_stalled=false").proposals.size != 1 {
    panic("a proposal with no drafter isn't stalled")
  }
}

fn merger(from: Str, into: Str) -> List<Change> {
  [:merge(Merge { department: long_id(from), into: long_id(into) })]
}

fn main() {
  var server = start()
  office = log_in("office")
  clerks = found_house(office)
  fill_quotas(clerks)

  _ = reorganize(office, merger("side0", "side20"))
  scheduled = reorganize(office, merger("side20", "side1"), Clock.now() + 3s)
  deadline = Clock.now() + 60s
  while office.get_json<Saved>("/reorganizations/{scheduled.id}").stage != "in_effect" {
    if Clock.now() > deadline { panic("the scheduled merger didn't take effect") }
    _ = tasks.sleep(200ms)
  }

  _ = exec.stop(server, :kill, 0s)
  server = start()
  newest = json.parse(office.get("/proposals?limit=1").body).at("proposals").item(0).at("id").text()
  shown = json.parse(office.get("/proposals/{newest}").body)
  if shown.at("last_revision").at("number").int() != 2 or shown.at("route").items().count() != 27 {
    panic("a revision is lost")
  }

  sealer = seal_all(office)
  send_all_back(office, clerks[clerk_count - 1], newest)
  vacate_clerks(office)
  check_register(sealer, newest)
  editions = json.parse(office.get("/proposals/{newest}/editions").body).at("editions")
  if editions.items().count() != 10 { panic("an edition is lost") }

  if exec.stop(server, :term, 30s) is not :exited(0) { panic("the server didn't stop cleanly") }
}
