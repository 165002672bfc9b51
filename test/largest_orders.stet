// Gives the built server the orders that take the most memory, with the least that README.md asks
// for.
import json
import web
import /src/seal { Emergency }
import ./large_house {
  Page, log_in, long_id, replace_everyone, order_now, sales_rules, schedule, start, start_full,
  stop,
}

// An order needs memory for the routes that it makes, however short they were. So this gives the
// shortest that can become the longest a new post and four new people for every check.
fn lengthen_routes() {
  server = start_full("11-checks", sales_rules(:staff, 0), 10)
  office = log_in("office")
  order_now(office, replace_everyone(office, "new-") + [sales_rules(:president, 10)])
  expect_longest_route(office)
  stop(server)
}

// In a review every check is in someone's inbox, so there's the most to change. The later orders
// run while the store is still tidying up after the earlier ones.
fn replace_reviewers() {
  var server = start_full("reviews", sales_rules(:president, 10), 10)
  president = large_house.let_in(log_in("office"), "line8")
  emergency = json.encode(Emergency { post: long_id("line8"), reason: "Urgent" })
  for _ in 0..10 {
    for it in president.get_json<Page>("/proposals?status=circulating&limit=200").proposals {
      _ = president.post("/proposals/{it.id}/early-approval", :json(emergency))
    }
  }

  stop(server)
  server = start("reviews", large_house.advised_memory("reviews"))
  office = log_in("office")
  (first, second) =
    (replace_everyone(office, "first-"), replace_everyone(office, "second-", "first-"))
  order_now(office, first)
  schedule(office, second)
  expect_longest_route(office)
  stop(server)
}

fn expect_longest_route(office: web.Client) {
  shown = json.parse(office.get("/proposals/{large_house.newest_proposal(office)}").body)
  if shown.at("route").items().count() != 28 { panic("a route isn't as long as it should be") }
}

fn main() {
  lengthen_routes()
  replace_reviewers()
}
