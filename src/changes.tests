import ./authority { Consultation }
import ./house

fn complaint(later: [Change]) -> Text {
  _ = house.after(later) catch e { return "{e.path}: {e.flaw.name}" }
  "none"
}

test "a transfer moves a person, and redefining a post keeps its holder" {
  chart = house.after([
    house.vacate("pipe-clerk"),
    house.appoint("plate-clerk", "ueda"),
    house.post("plate-clerk", "plate", :supervisor),
  ])

  expect chart.posts["plate-clerk"].holder == "ueda" and chart.posts["pipe-clerk"].holder is none
  expect chart.employs("ueda") and not chart.employs("sato")
}

test "an abolished post is no longer anyone's proxy" {
  expect house.after([house.abolish("steel-deputy")]).posts["steel-manager"].proxies.is_empty()
}

test "a merger abolishes the head's post and moves the rest" {
  chart = house.after([house.merge("plate", "pipe"), house.merge("pipe", "steel")])
  expect not chart.posts.has("plate-chief") and not chart.departments.has("plate")
  expect chart.posts["plate-clerk"].department == "steel"
  expect chart.merged_into["plate"] == "steel" and chart.merged_into["pipe"] == "steel"
}

test "a department can take over its own parent" {
  chart = house.after([
    house.merge("steel", "plate"),
    house.post("plate-chief", "plate", :general_manager),
  ])
  expect chart.departments["plate"].parent == "metals"
  expect chart.departments["pipe"].parent == "plate"
}

test "a change has to name what exists, and can't bring back what was abolished" {
  expect complaint([house.vacate("nobody")]) == "changes[0]: no_such_post"
  expect complaint([house.abolish("nobody")]) == "changes[0]: no_such_post"
  expect complaint([house.merge("plate", "plate")]) == "changes[0]: no_such_department"
  expect complaint([house.merge("plate", "nowhere")]) == "changes[0]: no_such_department"

  merged = house.merge("plate", "pipe")
  expect complaint([merged, house.post("plate-chief", "pipe", :staff)]) == "changes[1]: id_retired"
  expect complaint([merged, house.department("plate", "steel", "plate-clerk")])
    == "changes[1]: id_retired"
}

test "every department's line has to rise to one president" {
  expect complaint([house.abolish("plate-chief")]) == "departments.plate: no_such_post"
  expect complaint([house.department("plate", "steel", "pipe-clerk")])
    == "departments.plate: head_elsewhere"
  expect complaint([house.department("plate", "nowhere", "plate-chief")])
    == "departments.plate: no_such_department"
  expect complaint([house.department("plate", "pipe", "plate-chief")])
    == "departments.plate: parent_not_senior"
  expect complaint([house.department("metals", "plate", "metals-director")])
    == "departments.metals: parent_not_senior"
  expect complaint([house.post("president", "head-office", :managing_director)])
    == "departments.head-office: needs_one_head_office"
  expect complaint([
    house.department("rival", none, "rival"),
    house.post("rival", "rival", :president),
  ]) == "departments: needs_one_head_office"
}

test "a post has to fit its department, and its proxies have to exist" {
  expect complaint([house.post("adviser", "nowhere", :staff)])
    == "posts.adviser: no_such_department"
  expect complaint([house.post("adviser", "plate", :director)]) == "posts.adviser: outranks_head"
  expect complaint([house.post("adviser", "plate", :staff, ["adviser"])])
    == "posts.adviser: own_proxy"
  expect complaint([house.post("adviser", "plate", :staff, ["nobody"])])
    == "posts.adviser: no_such_post"
}

test "a type of deal can only consult a department that the house has had" {
  rules = house.sales_rules([Consultation { department: "tax" }])
  expect complaint([rules]) == "deal_types.sale: no_such_department"
}

test "a chart has at most 5,000 posts" {
  clerks = List.filled_by(4_990, n => house.post("clerk-{n}", "plate", :staff))
  expect complaint(clerks[1..]) == "none"
  expect complaint(clerks) == "posts: too_many"
}
