// These tests break each rule in `State.rules` on purpose. The mutations never do, so nothing else
// would notice if a rule were weakened or removed.

import ./calendar { moment }
import ./schedule { plan_with, started }

// Two releases have happened, so free readers have 2 of the 14 chapters, and the top tier has 12.
fn under_way() -> State {
  var db = State { schedule: started(plan_with(14)) }
  for id in plan_with(14).chapter_ids {
    db.headings.put(id, Private(chapter_owner, Heading { title: "Title", words: 1, revision: 1 }))
    db.bodies.put(id, Private(chapter_owner, Body { text: "Text.", note: "" }))
  }

  db
}

// Returns the rule that stops this person from making the edit, or none if it's allowed.
fn broken_rule(user_id: Str, make_edit: fn(edit State)) -> Text? {
  role = if user_id == "author" { Role.author } else { Role.reader }
  before = under_way()
  var after = copy before
  var tx = saved_state.fake_tx(user_id, moment("2027-03-06T00:00"), role.rank())
  make_edit(edit after)
  saved_state.run_rules(before, after, edit tx)
  tx.broken_rule.map(rule => "{rule.text()}")
}

test "only an author can set someone else's name" {
  expect broken_rule(each("ann", "author"), db => db.names.put("ann", "Ann")) is none
  expect broken_rule("bo", db => db.names.put("ann", "Ann"))
    == "only an author can set someone else's name"
}

test "only an author can change the serial" {
  expect broken_rule("author", db => db.book.title = "Mine") is none
  rule = "only an author can change the serial"
  expect broken_rule("ann", db => db.book.title = "Mine") == rule

  body = Private(chapter_owner, Body { text: "Mine.", note: "" })
  expect broken_rule("ann", db => db.bodies.put("c1", body)) == rule
  expect broken_rule("ann", db => db.schedule.plan.is_finished = true) == rule
}

test "the past is never rescheduled" {
  rule = "the past is never rescheduled"
  expect broken_rule("author", db => db.schedule.releases[2].at += 1h) is none
  expect broken_rule("author", db => db.schedule.releases[1].at += 1h) == rule
  expect broken_rule("author", db => db.schedule.releases[2].at = moment("2027-03-05T12:00"))
    == rule
}

test "a chapter that's out keeps its number" {
  expect broken_rule("author", db => db.schedule.plan.chapter_ids.swap(12, 13)) is none
  expect broken_rule("author", db => db.schedule.plan.chapter_ids.swap(11, 12))
    == "a chapter that's out keeps its number"
}

test "every tier keeps its lead" {
  rule = "every tier keeps its lead"
  expect broken_rule("author", db => db.schedule.plan.tiers[0].lead = 11) == rule
  expect broken_rule("author", db => db.schedule.plan.chapter_ids.truncate(13)) == rule
}

test "each chapter is in the book once, with its text" {
  expect broken_rule("author", db => db.schedule.plan.chapter_ids.push("c1"))
    == "no chapter is in the book twice"
  expect broken_rule("author", db => db.bodies.remove("c14"))
    == "every chapter in the book has its text"
}
