// These tests break each rule on purpose. The mutations never do, so nothing else would notice if a
// rule were weakened or removed.

fn is_allowed(user_id: Str, role: Role, make_edit: fn(edit State)) -> Bool {
  before = State {}
  var after = copy before, tx = saved_state.fake_tx(user_id, Moment.epoch(), role.rank())
  make_edit(edit after)
  saved_state.run_rules(before, after, edit tx)
  tx.broken_rule is none
}

test "only a director can set someone else's name" {
  expect is_allowed("ann", :presenter, db => db.names.put("ann", "Ann"))
  expect not is_allowed("bo", :scheduler, db => db.names.put("ann", "Ann"))
  expect is_allowed("bo", :director, db => db.names.put("ann", "Ann"))
}

test "only a director changes the station or a category" {
  expect not is_allowed("bo", :scheduler, db => db.station.zone = "Europe/Oslo")
  expect is_allowed("di", :director, db => db.categories.put("gold", Category { name: "Gold" }))
  expect not is_allowed("bo", :scheduler, db => db.categories.put("gold", Category {
    name: "Gold",
  }))
}
