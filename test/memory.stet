// Gives the built server the orders that take the most memory, with the least that README.md asks
// for. Each house has 2,000 open proposals.
import json
import web
import /src/seal { Emergency }
import ./large_house {
  Page, RouteShape, log_in, long_id, longest_routes, newest_proposal, reorganize, replace_everyone,
  sales_rules, start, start_full, stop, wait_for_effect,
}

// With four checks each, the data is small, and so is the memory that's advised.
const short_routes = RouteShape { decided_by: :deputy_manager, consulted: 0, involved: 0 }

// These are the shortest that an order can make the longest, since it can't change a deal.
const routes_that_can_grow = RouteShape { ..longest_routes, decided_by: :staff, consulted: 0 }

fn main() {
  replace_heads("longest", longest_routes)
  replace_heads("short", short_routes)
  lengthen_routes()
  replace_reviewers()
}

// A small order and a large one both take effect, and then a new head can seal.
fn replace_heads(folder: Str, shape: RouteShape) {
  server = start_full(folder, shape)
  office = log_in("office")
  _ = reorganize(office, [large_house.vacate("clerk0")])
  replacement = replace_everyone(office, "new-")
  wait_for_effect(office, reorganize(office, replacement, at: Clock.now() + 2s))

  head = large_house.let_in(office, "new-line1")
  if large_house.approve(head, newest_proposal(office), "new-line1").status != 201 {
    panic("a seal was refused")
  }

  stop(server)
}

// An order needs memory for the routes that it makes, however short they were. So this one makes
// them the longest, with a new post and four new people for every check.
fn lengthen_routes() {
  server = start_full("growing", routes_that_can_grow)
  office = log_in("office")
  _ = reorganize(office, replace_everyone(office, "new-") + [sales_rules(longest_routes)])
  expect_longest_route(office)
  stop(server)
}

// In a review every check is in someone's inbox, so there's the most to change. The later order
// runs while the store is still tidying up after the earlier one.
fn replace_reviewers() {
  var server = start_full("reviews", longest_routes)
  president = large_house.let_in(log_in("office"), "line8")
  emergency = json.encode(Emergency { post: long_id("line8"), reason: "Urgent" })
  loop {
    page = president.get_json<Page>("/proposals?status=circulating&limit=200")
    for it in page.proposals {
      _ = president.post("/proposals/{it.id}/early-approval", :json(emergency))
    }

    if page.next is none { break }
  }

  stop(server)
  server = start("reviews", large_house.advised_memory("reviews"))
  office = log_in("office")
  first = replace_everyone(office, "first-")
  second = replace_everyone(office, "second-", former: "first-")
  _ = reorganize(office, first)
  wait_for_effect(office, reorganize(office, second, at: Clock.now() + 2s))
  expect_longest_route(office)
  stop(server)
}

fn expect_longest_route(office: web.Client) {
  shown = json.parse(office.get("/proposals/{newest_proposal(office)}").body)
  if shown.at("route").items().count() != 28 { panic("a route isn't as long as it should be") }
}
