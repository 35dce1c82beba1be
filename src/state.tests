// These tests break each rule in `State.rules` on purpose. The mutations never do, so nothing else
// would notice if a rule were weakened or removed. The same works for a rule that you add.

// Returns whether the rules let `user_id` make this edit.
fn is_allowed(user_id: Str, role: Int = 0, make_edit: fn(edit State)) -> Bool {
  before = State {}
  var after = copy before, tx = saved_state.fake_tx(user_id, Moment.epoch(), role)
  make_edit(edit after)
  saved_state.run_rules(before, after, edit tx)
  tx.broken_rule is none  // It's an Error, whose text() is the rule's message, or else its name.
}

test "only a secretary changes the board's lists and rules" {
  rank = each(roles.member_rank, roles.secretary_rank)
  may = rank == roles.secretary_rank
  expect is_allowed("bo", rank, db => { db.quorum = 1 }) == may
  expect is_allowed("bo", rank, db => { db.first_month = 4 }) == may
  bank = Organization { profile: Profile { name: "Bank" } }
  expect is_allowed("bo", rank, db => db.organizations.put("bank", bank)) == may
  expect is_allowed("bo", rank, db => db.people.put("bo", Person { name: "Bob", has_seat: true }))
    == may
}
