import tasks
import server/scenarios { kill, start, wait }
import ./checks { Deal }
import ./edition { Amendment }
import ./house
import ./scene { House, refusal, with_loans }

with scenarios

fn House.submit_and_withdraw(self, count: Int) {
  for _ in 0..count {
    expect @withdraw("sato", @submit(house.loan())).status() == 200
  }
}

test "a drafter may submit 300 proposals in any 24 hours" {
  set_time_limit(2m)
  with_loans(firm => {
    firm.submit_and_withdraw(1)
    frees_at = Clock.now() + 24h
    wait(20h)
    firm.submit_and_withdraw(299)
    expect refusal(firm.propose("sato", house.loan())) == "409 too_many_today"

    kill()
    start([])
    expect refusal(firm.propose("sato", house.loan())) == "409 too_many_today"
    expect refusal(firm.propose("sato", Deal { ..house.loan(), deal_type: "lease" }))
      == "422 no_such_deal_type"

    other = firm.propose("ueda", Deal { ..house.loan(), department: "pipe" })
    expect firm.seal("endo", other.text_at("id"), "pipe-chief").status() == 201

    wait(frees_at - Clock.now() - 1s)
    expect refusal(firm.propose("sato", house.loan())) == "409 too_many_today"

    // Only the first has left the count, so of several that come at once, one is accepted.
    wait(1s)
    statuses =
      simulate(only: [], () => tasks.map_index(3, _ => firm.propose("sato", house.loan()).status()))
    expect statuses.sorted() == [201, 409, 409]
  })
}

test "a drafter who is at both of their limits is told of the open proposals" {
  set_time_limit(2m)
  with_loans(firm => {
    firm.submit_and_withdraw(100)
    ids = List.filled_by(200, _ => firm.submit(house.loan()))
    expect refusal(firm.propose("sato", house.loan())) == "409 too_many_open"
    expect firm.seal("suzuki", ids[0], "plate-chief", :rejection).status() == 201
    expect refusal(firm.propose("sato", house.loan())) == "409 too_many_today"
  })
}

test "an amendment counts as one of the 300, and a returned proposal as open" {
  set_time_limit(2m)
  with_loans(firm => {
    firm.submit_and_withdraw(99)
    for _ in 0..199 { _ = firm.submit(house.loan()) }
    id = firm.submit(house.loan())
    expect firm.send_back("suzuki", id, "plate-chief").status() == 201
    expect refusal(firm.propose("sato", house.loan())) == "409 too_many_open"
    expect refusal(firm.amend("sato", id, Amendment {})) == "422 needs_comment"
    expect firm.amend("sato", id).status() == 201

    expect firm.send_back("suzuki", id, "plate-chief", edition: 2).status() == 201
    kill()
    start([])
    expect refusal(firm.amend("sato", id)) == "409 too_many_today"
    expect refusal(firm.amend("sato", id, Amendment {})) == "422 needs_comment"
    expect firm.show(id).int_at("edition") == 2

    expect firm.withdraw("sato", id).status() == 200
    expect refusal(firm.propose("sato", house.loan())) == "409 too_many_today"
  })
}

test "an amendment counts once, against its own drafter, for 24 hours from when it's made" {
  set_time_limit(2m)
  with_loans(firm => {
    (first, second) = (firm.submit(house.loan()), firm.submit(house.loan()))
    wait(10h)
    _ = firm.send_back("suzuki", first, "plate-chief")
    expect firm.amend("sato", first).status() == 201
    frees_at = Clock.now() + 24h

    wait(1h)
    firm.submit_and_withdraw(297)
    expect firm.propose("ueda", Deal { ..house.loan(), department: "pipe" }).status() == 201
    _ = firm.send_back("suzuki", first, "plate-chief", edition: 2)
    _ = firm.send_back("suzuki", second, "plate-chief")
    expect refusal(firm.amend("sato", second)) == "409 too_many_today"

    wait(frees_at - Clock.now() - 1s)
    firm.submit_and_withdraw(2)
    expect refusal(firm.amend("sato", second)) == "409 too_many_today"

    wait(1s)
    statuses =
      simulate(only: [], () => tasks.map([first, second], id => firm.amend("sato", id).status()))
    expect statuses.sorted() == [201, 409]
  })
}
