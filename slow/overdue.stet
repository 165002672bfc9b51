// Gives the built server too little memory for two scheduled orders. One is canceled, and the other
// takes effect once there's enough. After `stet build`, run it from an empty folder:
//
//     PROGRAM=PROJECT/tmp/main PORT=8091 URL=http://127.0.0.1:8091 stet run PROJECT/slow/overdue.stet
import json
import tasks
import web
import /test/large_house { approve, log_in, reorganize, start, stop }

const too_little = 256  // megabytes

// Returns the refusal's message.
fn expect_refusal(head: web.Client, id: Str, code: Str) -> Text {
  reply = approve(head, id, "line1")
  refusal = json.parse(reply.body)
  if reply.status != 503 or refusal.at("error").text() != code {
    panic("a seal got the wrong reply")
  }

  refusal.at("message").text()
}

fn sleep_until(time: Moment) { _ = tasks.sleep(time - Clock.now()) }

fn main() {
  var server = large_house.start_full("data", large_house.longest_routes)
  office = log_in("office")
  head = large_house.let_in(office, "line1")
  id = large_house.newest_proposal(office)
  shown = office.get("/proposals/{id}").body
  replacement = large_house.replace_everyone(office, "new-")
  stop(server)
  enough = large_house.advised_memory("data")

  server = start("data", too_little)
  due = Clock.now() + 2s
  order = reorganize(office, replacement, due)
  for late in [1s, 50s] {
    sleep_until(due + late)
    _ = expect_refusal(head, id, "reorganizing")
  }

  sleep_until(due + 1m)
  message = expect_refusal(head, id, "reorganization_overdue")
  if not message.contains("cancel the order") or not message.contains("more memory") {
    panic("the refusal doesn't say what to do")
  }

  stop(server)
  server = start("data", too_little)
  _ = expect_refusal(head, id, "reorganization_overdue")
  if office.get("/proposals/{id}").body != shown { panic("a route has changed") }

  _ = office.post("/reorganizations/{order.id}/cancellation", :json(`{}`))
  if approve(head, id, "line1").status != 201 { panic("a canceled order holds up a seal") }

  again = reorganize(office, replacement, Clock.now() + 2s)
  _ = tasks.sleep(5s)
  _ = expect_refusal(head, id, "reorganizing")
  stop(server)
  server = start("data", enough)
  large_house.wait_for_effect(office, again)
  stop(server)
}
