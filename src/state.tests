// These tests break each rule in rules.stet on purpose. The mutations never do, so nothing else
// would notice if a rule were weakened or removed.

fn sample() -> State {
  var db = State {}
  db.departments.put("health", "Health")
  db.departments.put("justice", "Justice")
  db.buyers.put("ann", "health")
  db.buyers.put("bo", "justice")
  db.categories.put("paper", "Paper")
  db
}

table role_of(user_id: Str) -> Role {
  "admin" => :admin
  "pat"   => :planner
  else    => :buyer
}

// Returns the name of the rule that stops `user_id` from making this edit, if any does.
fn broken_by(user_id: Str, before: State = sample(), make_edit: fn(edit State)) -> Text? {
  var after = copy before
  var tx = saved_state.fake_tx(user_id, Moment.epoch(), role_of(user_id).rank())
  make_edit(edit after)
  saved_state.run_rules(before, after, edit tx)
  tx.broken_rule.map(rule => "{rule.text()}")
}

test "only an admin sets someone else's name" {
  expect broken_by(each("ann", "admin"), db => db.names.put("ann", "Ann")) is none
  expect broken_by(each("bo", "pat"), db => db.names.put("ann", "Ann"))
    == "only an admin sets someone else's name"
}

test "only an admin keeps the departments and their buyers" {
  rule = "only an admin keeps the departments and their buyers"
  expect broken_by("admin", db => db.departments.put("parks", "Parks")) is none
  expect broken_by("admin", db => db.buyers.put("ann", "justice")) is none

  user_id = each("ann", "pat")
  expect broken_by(user_id, db => db.departments.put("parks", "Parks")) == rule
  expect broken_by(user_id, db => db.buyers.put(user_id, "justice")) == rule
}

test "only a planner keeps the categories and plans" {
  rule = "only a planner keeps the categories and plans"
  expect broken_by(each("pat", "admin"), db => db.categories.put("fuel", "Fuel")) is none
  expect broken_by("ann", db => db.categories.put("fuel", "Fuel")) == rule
}
