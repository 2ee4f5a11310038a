// These tests break each rule in `State.rules` on purpose. The mutations never do, so nothing else
// would notice if a rule were weakened or removed.

// Returns the rule that stops this person from making the edit, or none if it's allowed.
fn broken_rule(user_id: Str, make_edit: fn(edit State)) -> Text? {
  role = if user_id == "author" { Role.author } else { Role.reader }
  before = State {}
  var after = copy before, tx = saved_state.fake_tx(user_id, Moment.epoch(), role.rank())
  make_edit(edit after)
  saved_state.run_rules(before, after, edit tx)
  tx.broken_rule.map(rule => "{rule.text()}")
}

test "only an author can set someone else's name" {
  expect broken_rule(each("ann", "author"), db => db.names.put("ann", "Ann")) is none
  expect broken_rule("bo", db => db.names.put("ann", "Ann"))
    == "only an author can set someone else's name"
}

test "only an author can change the serial" {
  expect broken_rule("author", db => db.book.title = "Mine") is none
  rule = "only an author can change the serial"
  expect broken_rule("ann", db => db.book.title = "Mine") == rule

  body = Private(chapter_owner, Body { text: "Mine.", note: "" })
  expect broken_rule("ann", db => db.bodies.put("c1", body)) == rule
}
