// What the scripts share: the built server, and a house that's as large as it allows.
//
// PROGRAM is the server, and URL is the address that it will listen on.
import exec
import io
import json { Json }
import settings
import tasks
import web
import /src/authority { Consultation, Tier }
import /src/changes { Appoint, Change, OnePost, SetDealType, SetDepartment, SetPost }
import /src/chart { Id, Name, Proxies, Rank }
import /src/checks { Deal }
import /src/seal { Stamp }

const password = "a long password"
pub const clerk_count = 11  // Ten of them fill the house's quota.

// What makes a sale's route as long as it is. Its line has a check for each rank up to
// `decided_by`. Its type has it shown to `consulted` departments, and its drafter names `involved`
// more.
pub data RouteShape { decided_by: Rank, consulted: Size, involved: Size }

pub const longest_routes = RouteShape { decided_by: :president, consulted: 10, involved: 10 }

data Login is Json { name: Text, password: Text = password }
data Session is Json { token: Text }
data Invitation is Json { id: Text, name: Text, code: Text }

pub data Saved { id: Text, stage: Text = "" }
pub Saved is Json

pub data Page { proposals: List<Saved>, next: Text? }
pub Page is Json

pub fn start(folder: Str = "data", megabytes: Int? = none) -> exec.Child {
  program = settings.program("PROGRAM") else panic("PROGRAM isn't set")
  admin: List<exec.EnvVar> = [
    exec.EnvVar { name: "ADMIN_NAME", value: "office" },
    exec.EnvVar { name: "ADMIN_PASSWORD", value: password },
  ]

  var env: List<exec.Variable> = [exec.Variable { name: "DATA", value: folder }]
  if megabytes is some(limit) {
    env.push(exec.Variable { name: "STET_MEMORY", value: "{limit}M" })
  }

  options = exec.Start {
    output: :pipe,
    error: :file("server.log", :truncate),
    env,
    settings: admin,
    overrides: exec.any_environment(),
  }

  :started(server) = exec.start(program, options) else panic("the server didn't start")
  if Exec.stream(server, :output)?.next() is none { panic("the server didn't start") }
  server
}

pub fn stop(server: exec.Child) {
  if exec.stop(server, :term, 30s) is not :exited(0) { panic("the server didn't stop cleanly") }
}

// The least memory that README.md asks for with this folder's data, in megabytes.
pub fn advised_memory(folder: Str) -> Int {
  stop(start(folder, 2_000))  // With a much larger limit, it doesn't log what it uses.
  logged = io.read_text("server.log")
  used = logged.cut_text("Data and code now use ").1?.cut(' ').0.to_int()
    else panic("the server didn't log how much it uses")

  2 * used + 600
}

pub fn log_in(name: Str) -> web.Client {
  url = settings.url("URL") else panic("URL isn't set")
  var api = web.Client { site: web.site(url), timeout: 60s }
  session = api.post_json<Session>("/login", json.encode(Login { name }))
  api.auth = web.bearer_from_secret(copy session.token, url)
  api
}

fn join(office: web.Client, invitation: Invitation) -> web.Client {
  _ = office.post(
    "/join",
    :json(json.object().put("code", invitation.code).put("password", password).finish()),
  )
  log_in(invitation.name)
}

// Lets in someone who has been hired and hasn't joined yet.
pub fn let_in(office: web.Client, name: Str) -> web.Client {
  join(office, office.post_json<Invitation>("/people", json.object().put("name", name).finish()))
}

pub fn long_id(stem: Str) -> Id { stem.pad_end(40, '-') }

fn long_name() -> Name { "鋼".repeat(40) }

fn post(stem: Str, department: Str, rank: Rank, proxies: Proxies = []) -> Change {
  :set_post(SetPost {
    post: long_id(stem),
    title: long_name(),
    department: long_id(department),
    rank,
    proxies,
  })
}

// Invites someone to a post of the same name.
fn hire(office: web.Client, edit changes: List<Change>, stem: Str) -> Invitation {
  invitation = office.post_json<Invitation>("/people", json.object().put("name", stem).finish())
  changes.push(:appoint(Appoint { post: long_id(stem), holder: invitation.id }))
  invitation
}

// Adds or redefines a department, with a new head who has three new proxies.
fn set_department(
  office: web.Client,
  edit changes: List<Change>,
  prefix: Str,
  stem: Str,
  parent: Str?,
  rank: Rank,
) {
  head = "{prefix}{stem}"
  changes.push(:set_department(SetDepartment {
    department: long_id(stem),
    name: long_name(),
    parent: parent.map(long_id),
    head: long_id(head),
  }))

  proxies = List.filled_by(3, n => "{head}-proxy{n}")
  for proxy in proxies { changes.push(post(proxy, stem, :staff)) }
  changes.push(post(head, stem, rank, proxies.map(proxy => long_id(proxy))))
  for person in proxies + [head] { _ = hire(office, edit changes, person) }
}

// Gives a line of eight ranks, and 21 departments to consult, new heads and proxies in new posts.
// Their names begin with the prefix.
fn new_heads(office: web.Client, prefix: Str) -> List<Change> {
  var changes = List<Change>()
  for rank in Rank.all {
    above = "line{rank.level + 1}"
    parent: Str? = if rank is :president { none } else { above }
    set_department(office, edit changes, prefix, "line{rank.level}", parent, rank)
  }

  for n in 0..21 {
    set_department(office, edit changes, prefix, "side{n}", "line2", :staff)
  }

  changes
}

// Abolishes the posts of every head and proxy, which have the former prefix, and makes new ones.
pub fn replace_everyone(office: web.Client, prefix: Str, former: Str = "") -> List<Change> {
  added = new_heads(office, prefix)
  added + added.filter_map(change => {
    :set_post(it) = change else return none
    stem = it.post.trim_prefix(prefix).trim_chars("-")
    Change.abolish_post(OnePost { post: long_id("{former}{stem}") })
  })
}

pub fn sales_rules(shape: RouteShape) -> Change {
  :set_deal_type(SetDealType {
    deal_type: "sale",
    name: long_name(),
    tiers: [Tier { from_yen: 0, decided_by: shape.decided_by, proxies: :allowed }],
    consultations: List.filled_by(shape.consulted, n => Consultation {
      department: long_id("side{n}"),
    }),
  })
}

// Gives an order for that time. With none, it has to take effect at once.
pub fn reorganize(office: web.Client, changes: [Change], at: Moment? = none) -> Saved {
  var body = json.object().put("title", "Spring").put("changes", changes)
  if at is some(time) { body = body.put("effective_at", time) }
  order = office.post_json<Saved>("/reorganizations", body.finish())
  if at is none and order.stage != "in_effect" { panic("an order didn't take effect") }
  order
}

pub fn wait_for_effect(office: web.Client, order: Saved) {
  deadline = Clock.now() + 60s
  while office.get_json<Saved>("/reorganizations/{order.id}").stage != "in_effect" {
    if Clock.now() > deadline { panic("a scheduled order didn't take effect") }
    _ = tasks.sleep(200ms)
  }
}

pub fn vacate(stem: Str) -> Change { :vacate(OnePost { post: long_id(stem) }) }

// Makes a chart of 5,000 posts, and returns the clerks.
pub fn found_house(office: web.Client, shape: RouteShape) -> List<web.Client> {
  var changes = new_heads(office, "") + [sales_rules(shape)], clerks = List<web.Client>()
  for n in 0..clerk_count {
    changes.push(post("clerk{n}", "line1", :staff))
    invitation = hire(office, edit changes, "clerk{n}")
    clerks.push(join(office, invitation))
  }

  _ = reorganize(office, changes)
  spare = List.filled_by(
    5_000 - changes.count(it => it is :set_post(_)),
    n => post("spare{n}", "line1", :staff),
  )
  for some_posts in spare.chunks(2_000) { _ = reorganize(office, some_posts) }
  clerks
}

fn submit(clerk: web.Client, shape: RouteShape, description: Str) -> web.SendResult {
  involves = List.filled_by(shape.involved, n => long_id("side{10 + n}"))
  deal = Deal {
    deal_type: "sale",
    amount_yen: 1_000_000_000_000_000,
    department: long_id("line1"),
    involves,
  }

  body =
    json.object().put("title", "鋼".repeat(100)).put("description", description).put("deal", deal)
  clerk.send("/proposals", web.Request { method: "POST", body: :json(body.finish()) })
}

// Opens 2,000 proposals, and checks that no more are taken.
pub fn fill_quotas(clerks: [web.Client], shape: RouteShape, description: Str = "") {
  for clerk in clerks[1..] {
    for _ in 0..200 {
      if submit(clerk, shape, description).status() != some(201) {
        panic("a proposal within the quotas was refused")
      }
    }

    if submit(clerk, shape, description).status() != some(409) {
      panic("a clerk went over their quota")
    }
  }

  if submit(clerks[0], shape, description).status() != some(409) {
    panic("the house went over its quota")
  }
}

pub fn newest_proposal(office: web.Client) -> Text {
  office.get_json<Page>("/proposals?limit=1").proposals[0].id
}

pub fn approve(head: web.Client, id: Str, stem: Str) -> web.Response {
  stamp = json.encode(Stamp { post: long_id(stem), kind: :approval })
  sent = head.send("/proposals/{id}/seals", web.Request { method: "POST", body: :json(stamp) })
  :response(reply) = sent else panic("a seal got no reply")
  reply
}

// Opens 2,000 proposals, and then starts the server again with the memory that they call for.
pub fn start_full(folder: Str, shape: RouteShape) -> exec.Child {
  server = start(folder)
  fill_quotas(found_house(log_in("office"), shape), shape)
  stop(server)
  start(folder, advised_memory(folder))
}
