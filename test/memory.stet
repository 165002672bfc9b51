// Reorganizes a full house on the built server, with the least memory that README.md asks for.
import /src/changes { Change }
import ./large_house {
  log_in, replace_everyone, order_now, sales_rules, schedule, start_full, stop,
}

fn replace_heads(folder: Str, rules: Change, involved: Size) {
  server = start_full(folder, rules, involved)
  office = log_in("office")
  order_now(office, [large_house.vacate("clerk0")])
  schedule(office, replace_everyone(office, "new-"))

  head = large_house.let_in(office, "new-line1")
  if large_house.approve(head, large_house.newest_proposal(office), "new-line1").status != 201 {
    panic("a seal was refused")
  }

  stop(server)
}

fn main() {
  replace_heads("28-checks", sales_rules(:president, 10), 10)
  replace_heads("4-checks", sales_rules(:deputy_manager, 0), 0)
}
