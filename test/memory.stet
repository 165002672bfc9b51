// Reorganizes a full house on the built server, with the least memory that README.md asks for.
import exec
import web
import /src/changes { Change }
import ./large_house { log_in, new_heads, reorganize, sales_rules, start, stop }

// Opens 2,000 proposals, and then starts the server again with the memory that they call for.
fn start_full(folder: Str, rules: Change, involved: Size) -> exec.Child {
  server = start(folder)
  large_house.fill_quotas(large_house.found_house(log_in("office"), rules), involved)
  stop(server)
  start(folder, large_house.advised_memory(folder))
}

fn order_now(office: web.Client, changes: [Change]) {
  if reorganize(office, changes).stage != "in_effect" { panic("an order didn't take effect") }
}

fn schedule(office: web.Client, changes: [Change]) {
  large_house.wait_for_effect(office, reorganize(office, changes, Clock.now() + 2s))
}

fn replace_heads(folder: Str, rules: Change, involved: Size) {
  server = start_full(folder, rules, involved)
  office = log_in("office")
  order_now(office, [large_house.vacate("clerk0")])
  schedule(office, new_heads(office, "new-"))

  head = large_house.let_in(office, "new-line1")
  if large_house.approve(head, large_house.newest_proposal(office), "new-line1").status != 201 {
    panic("a seal was refused")
  }

  stop(server)
}

fn main() {
  replace_heads("28-checks", sales_rules(:president, 10), 10)
  replace_heads("4-checks", sales_rules(:deputy_manager, 0), 0)
}
