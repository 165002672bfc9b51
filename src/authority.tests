import json

fn is_accepted(tiers: [(Int, Str)]) -> Bool {
  rows = tiers.map(
    ((from, rank)) => "\{\"from_yen\":{from},\"decided_by\":\"{rank}\",\"proxies\":\"allowed\"}"
  )
  json.try_decode<DealType>("\{\"name\":\"Sales\",\"tiers\":[{rows.join(",")}]}") is not none
}

test "tiers have to cover every amount, and never let a lower rank decide a larger deal" {
  expect is_accepted([(0, "director"), (5, "director"), (9, "president")])
  expect not is_accepted([])
  expect not is_accepted([(1, "director")])
  expect not is_accepted([(0, "director"), (0, "president")])
  expect not is_accepted([(0, "staff"), (9, "director"), (5, "president")])
  expect not is_accepted([(0, "president"), (5, "director")])
}
