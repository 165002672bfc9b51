// Runs the built server at its limits: the largest chart, with as many open proposals as it takes,
// each on the longest route and with the longest names. It then reorganizes them all, at once and
// on a schedule, and checks that the result outlasts a kill. Last, one head seals them all, one is
// taken to edition 10 and the rest are sent back, and that head lists their seals.
import exec
import json { Json }
import web
import /src/changes { Change, Merge }
import /src/edition { Amendment, Return }
import /src/seal { Stamp }
import ./large_house {
  Page, Saved, clerk_count, let_in, long_id, longest_routes, reorganize, start,
}

data Entry is Json { proposal: Saved }
data Register is Json { seals: List<Entry>, next: Text? }

// Has the head of a consulted department approve every proposal, and returns that head.
fn seal_all(office: web.Client) -> web.Client {
  head = let_in(office, "side2")
  stamp = Stamp { post: long_id("side2"), kind: :approval, comment: "鋼".repeat(1_000) }
  loop {
    page = head.get_json<Page>("/inbox?limit=200")
    for it in page.proposals {
      _ = head.post("/proposals/{it.id}/seals", :json(json.encode(stamp)))
    }

    if page.next is none { return head }
  }
}

// Each of the 2,000 seals is listed once, and only the one on the amended proposal has lapsed.
fn check_register(head: web.Client, amended: Str) {
  var ids = Set<Text>(), from = ""
  loop {
    page = head.get_json<Register>("/seals?limit=200&from={from}")
    for it in page.seals {
      if ids.has(it.proposal.id) { panic("a seal is listed twice") }
      ids.add(it.proposal.id)
    }

    from = page.next else break
  }

  if ids.size != 2_000 { panic("a seal isn't listed") }
  [lapsed] = head.get_json<Register>("/seals?stands=false").seals else panic("one seal has lapsed")
  if lapsed.proposal.id != amended { panic("the wrong seal is listed as lapsed") }
}

fn send_back(head: web.Client, id: Str, edition: Int) {
  sent = Return { post: long_id("line1"), comment: "鋼".repeat(1_000), edition }
  _ = head.post("/proposals/{id}/return", :json(json.encode(sent)))
}

// Takes the newest proposal to edition 10, and sends the rest back.
fn send_all_back(office: web.Client, drafter: web.Client, newest: Str) {
  head = let_in(office, "line1")
  for edition in 1..10 {
    send_back(head, newest, edition)
    amendment = Amendment {
      note: "鋼".repeat(1_000),
      description: "{edition}".repeat(30_000),
      amount_yen: 1_000_000_000_000_000 - edition,
    }

    _ = drafter.post("/proposals/{newest}/amendments", :json(json.encode(amendment)))
  }

  var from = ""
  loop {
    page = head.get_json<Page>("/inbox?limit=200&from={from}")
    for it in page.proposals {
      if it.id != newest { send_back(head, it.id, 1) }
    }

    from = page.next else return
  }
}

// Once their drafters have left, only the newest isn't stalled.
fn vacate_clerks(office: web.Client) {
  _ = reorganize(office, List.filled_by(clerk_count, n => large_house.vacate("clerk{n}")))
  if office.get_json<Page>("/proposals?is_stalled=false").proposals.size != 1 {
    panic("a proposal with no drafter isn't stalled")
  }
}

fn merger(from: Str, into: Str) -> List<Change> {
  [:merge(Merge { department: long_id(from), into: long_id(into) })]
}

fn main() {
  var server = start()
  office = large_house.log_in("office")
  clerks = large_house.found_house(office, longest_routes)
  large_house.fill_quotas(clerks, longest_routes, description: "鋼".repeat(10_000))

  _ = reorganize(office, merger("side0", "side20"))
  scheduled = reorganize(office, merger("side20", "side1"), Clock.now() + 3s)
  large_house.wait_for_effect(office, scheduled)

  _ = exec.stop(server, :kill, 0s)
  server = start()
  newest = large_house.newest_proposal(office)
  shown = json.parse(office.get("/proposals/{newest}").body)
  if shown.at("last_revision").at("number").int() != 2 or shown.at("route").items().count() != 27 {
    panic("a revision is lost")
  }

  sealer = seal_all(office)
  send_all_back(office, clerks[clerk_count - 1], newest)
  vacate_clerks(office)
  check_register(sealer, newest)
  editions = json.parse(office.get("/proposals/{newest}/editions").body).at("editions")
  if editions.items().count() != 10 { panic("an edition is lost") }

  large_house.stop(server)
}
