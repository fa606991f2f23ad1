// These tests break each rule on purpose. The mutations never do, so nothing else would notice if
// one were weakened.

fn is_allowed(user_id: Str, make_edit: fn(edit State)) -> Bool {
  before = State {}
  var after = copy before, tx = saved_state.fake_tx(user_id, Moment.epoch())
  make_edit(edit after)
  saved_state.run_rules(before, after, edit tx)
  tx.broken_rule is none
}

test "nobody sets someone else's name" {
  expect is_allowed("ann", db => db.names.put("ann", "Ann"))
  expect not is_allowed("bo", db => db.names.put("ann", "Ann"))
}

test "nobody makes someone else a host" {
  anns = Gig { host_id: "ann", created: Moment.epoch(), line: [] }
  expect is_allowed("ann", db => db.gigs.put("NEW", anns))
  expect not is_allowed("bo", db => db.gigs.put("NEW", anns))
}
