// These tests break each rule in rules.stet on purpose. The mutations never do, so nothing else
// would notice if a rule were weakened or removed.

import ./calendar { Break, Release }
import ./helpers { clock, date, moment, plan_with, started }

fn saturday() -> Moment { moment("2027-03-06T00:00") }

// Free readers have 2 of the 14 chapters, and the Patron tier, which Pat is in, has 12.
pub fn after_two_releases() -> State {
  var db = State { schedule: started(plan_with(14)) }
  for id in plan_with(14).chapter_ids {
    db.headings.put(id, Private(chapter_owner, Heading { title: "Title", words: 1, revision: 1 }))
    db.bodies.put(id, Private(chapter_owner, Body { text: "Text.", note: "" }))
  }

  db.names.put("pat", "Pat")
  db.memberships.put("pat", Membership { tier_id: "patron" })
  db
}

// Returns the rule that stops this person from making the edit, or none if it's allowed.
fn broken_rule(user_id: Str, make_edit: fn(edit State)) -> Text? {
  role = if user_id == "author" { Role.author } else { Role.reader }
  before = after_two_releases()
  var after = copy before
  var tx = saved_state.fake_tx(user_id, saturday(), role.rank())
  make_edit(edit after)
  saved_state.run_rules(before, after, edit tx)
  tx.broken_rule.map(rule => "{rule.text()}")
}

test "only an author can set someone else's name" {
  expect broken_rule(each("ann", "author"), db => db.names.put("ann", "Ann")) is none
  expect broken_rule("bo", db => db.names.put("ann", "Ann"))
    == "only an author can set someone else's name"
}

test "only an author can begin an invitation's week" {
  invited = Invited { at: saturday(), last_link_at: saturday() }
  expect broken_rule("author", db => db.invitations.put("flo", invited)) is none
  expect broken_rule("", db => db.invitations.put("flo", Invited { ..invited, at: none })) is none
  expect broken_rule(each("", "flo"), db => db.invitations.put("flo", invited))
    == "only an author can begin an invitation's week"
}

test "only its reader can move a bookmark" {
  expect broken_rule("ann", db => db.bookmarks.put("ann", 1)) is none
  expect broken_rule(each("bo", "author"), db => db.bookmarks.put("ann", 1))
    == "only its reader can move a bookmark"
}

test "only an author can change the serial" {
  expect broken_rule("author", db => db.book.title = "Mine") is none
  rule = "only an author can change the serial"
  expect broken_rule("ann", db => db.book.title = "Mine") == rule

  body = Private(chapter_owner, Body { text: "Mine.", note: "" })
  expect broken_rule("ann", db => db.bodies.put("c1", body)) == rule
  expect broken_rule("ann", db => db.schedule.plan.is_finished = true) == rule
  expect broken_rule("ann", db => db.schedule.plan.calendar.extra_days.push(date("2027-04-04")))
    == rule
  expect broken_rule("ann", db => db.memberships.put("ann", Membership { tier_id: "patron" }))
    == rule
}

test "the past is never rescheduled" {
  rule = "the past is never rescheduled"
  var an_hour_later = plan_with(14)
  an_hour_later.calendar.time = clock("10:00")
  expect broken_rule("author", db => db.reschedule(an_hour_later, saturday())) is none
  expect broken_rule("author", db => db.schedule.releases[1].at += 1h) == rule
  expect broken_rule("author", db => db.schedule.releases[2].at = moment("2027-03-05T12:00"))
    == rule
}

test "a chapter that's out keeps its number" {
  expect broken_rule("author", db => db.schedule.plan.chapter_ids.swap(12, 13)) is none
  expect broken_rule("author", db => db.schedule.plan.chapter_ids.swap(11, 12))
    == "a chapter that's out keeps its number"
}

test "every tier keeps its lead" {
  rule = "every tier keeps its lead"
  expect broken_rule("author", db => db.schedule.plan.tiers[0].lead = 11) == rule
  expect broken_rule("author", db => db.schedule.plan.chapter_ids.truncate(13)) == rule
}

test "releases are in order" {
  expect broken_rule("author", db => db.schedule.releases.swap(2, 3)) == "releases are in order"
}

test "there's one release a day at most" {
  // The second release was on Friday morning, and this would add one that evening.
  var evenings = after_two_releases()
  evenings.schedule.plan.calendar.time = clock("18:00")
  evenings.schedule.releases[2] = Release {
    day: date("2027-03-05"),
    at: moment("2027-03-05T18:00"),
  }

  evenings.schedule.releases[3].at += 9h
  var tx = saved_state.fake_tx("author", moment("2027-03-05T12:00"), Role.author.rank())
  saved_state.run_rules(after_two_releases(), evenings, edit tx)
  expect tx.broken_rule.map(rule => "{rule.text()}") == "releases are in order"
}

test "a release is on a chosen day, at the chosen time" {
  rule = "a release is on a chosen day, at the chosen time"
  expect broken_rule("author", db => db.schedule.plan.calendar.days.push(:sunday)) is none
  expect broken_rule("author", db => db.schedule.plan.calendar.days = [:tuesday]) == rule
  expect broken_rule("author", db => db.schedule.plan.calendar.zone_name = "Asia/Tokyo") == rule
  expect broken_rule("author", db => db.schedule.releases[2].at += each(1h, 24h)) == rule
  expect broken_rule("author", db => db.schedule.releases[3].day = date("2027-03-16")) == rule
}

test "a release on another weekday takes an extra day for that very date" {
  (extra_day, is_allowed) = each(("2027-03-07", true), ("2027-03-14", false))
  rule = broken_rule("author", db => {
    db.schedule.plan.calendar.extra_days.push(date(extra_day))
    db.schedule.releases[2] = Release { day: date("2027-03-07"), at: moment("2027-03-07T09:00") }
  })

  expect rule == if is_allowed { none } else { "a release is on a chosen day, at the chosen time" }
}

fn add_break(edit db: State, first: Str, last: Str) {
  db.schedule.plan.calendar.breaks.push(Break { id: "1", first: date(first), last: date(last) })
}

// The releases are on March 2 and 5, which have happened, and then on March 9 and 12.
test "nothing is released in a break, even one that's entered afterward" {
  rule = "nothing is released in a break"
  expect broken_rule("author", db => add_break(edit db, "2027-03-06", "2027-03-08")) is none
  expect broken_rule("author", db => add_break(edit db, "2027-03-06", "2027-03-09")) == rule
  expect broken_rule("author", db => add_break(edit db, "2027-03-12", "2027-03-20")) == rule
  expect broken_rule("author", db => add_break(edit db, "2027-03-02", "2027-03-02")) == rule
}

test "nothing is released before the start" {
  expect broken_rule("author", db => db.schedule.plan.calendar.starts_on = date("2027-03-02"))
    is none
  start = each(some(date("2027-03-03")), none)
  expect broken_rule("author", db => db.schedule.plan.calendar.starts_on = start)
    == "nothing is released before the start"
}

test "no chapter waits without need" {
  rule = "no chapter waits without need"
  expect broken_rule("author", db => db.schedule.releases.truncate(3)) == rule
  expect broken_rule("author", db => db.schedule.plan.is_finished = true) == rule
}

test "each chapter is in the book once, with its text" {
  expect broken_rule("author", db => db.schedule.plan.chapter_ids.push("c1"))
    == "no chapter is in the book twice"
  expect broken_rule("author", db => db.bodies.remove("c14")) == "every chapter has its text"
  expect broken_rule("author", db => db.headings.remove("c14")) == "every chapter has its text"
}

test "a draft has its text too, and no chapter is saved where nobody could unlock it" {
  heading = Heading { title: "Title", words: 1, revision: 1 }
  expect broken_rule("author", db => db.headings.put("draft", Private(chapter_owner, heading)))
    == "every chapter has its text"

  rule = "every chapter belongs to the book"
  expect broken_rule("author", db => db.headings.put("c1", Private("author", heading))) == rule
  body = Private("author", Body { text: "Text.", note: "" })
  expect broken_rule("author", db => db.bodies.put("c1", body)) == rule
}

test "data in which a reader has kept a chapter that doesn't exist is refused" {
  var db = State {}, tx = saved_state.fake_tx("author", saturday(), Role.author.rank())
  db.memberships.put("pat", Membership { kept: 1 })
  saved_state.run_rules(db, db, edit tx)
  expect tx.broken_rule.map(rule => "{rule.text()}") == "the data is valid"
}

test "nobody loses a chapter that they had, or keeps one that they never had" {
  rule = "nobody loses a chapter that they had"
  expect broken_rule("author", db => db.memberships.put("pat", Membership { kept: 12 })) is none
  expect broken_rule("author", db => db.memberships.put("pat", Membership { kept: 11 })) == rule
  expect broken_rule("author", db => db.memberships.remove("pat")) == rule
  expect broken_rule("author", db => db.schedule.plan.tiers[0].lead = 9) == rule
  expect broken_rule("author", db => db.memberships.put("pat", Membership { kept: 13 }))
    == "nobody keeps a chapter that they never had"
}

test "a reader with no name can't lose a chapter either" {
  expect broken_rule("author", db => {
    db.names.remove("pat")
    db.memberships.put("pat", Membership {})
  }) == "nobody loses a chapter that they had"
}

test "a reader is only forgotten with their account" {
  var tx = saved_state.fake_tx("author", saturday(), Role.author.rank())
  var before = after_two_releases()
  id = copy members.add_account(edit tx, "sam@example.com", members.no_password(), database).id
  before.memberships.put(id, Membership { tier_id: "patron" })
  way = each("both rows", "their name", "the tier of one with no name")
  if way != "the tier of one with no name" { before.names.put(id, "Sam") }

  var after = copy before
  if way == "their name" { after.names.remove(id) } else { after.forget_reader(id) }
  saved_state.run_rules(before, after, edit tx)
  expect tx.broken_rule.map(rule => "{rule.text()}")
    == "a reader is only forgotten with their account"

  // Pat has no account here, as after a withdrawn invitation.
  expect broken_rule("author", db => db.forget_reader("pat")) is none
}

test "a reader who is moved down keeps their chapters, and waits for their new tier to catch up" {
  var db = after_two_releases(), plan = plan_with(30)
  match each("moved", "lowered") {
    "moved" => db.move_readers(["pat"], "friend", none, saturday())
    else => plan.tiers[0].lead = 3
  }

  db.reschedule(plan, saturday())
  expect db.reach_of("pat", saturday()) == 12

  // The ninth release gives a lead of three chapter 12, and the tenth is on April 2.
  expect db.reach_of("pat", moment("2027-04-02T08:59")) == 12
  expect db.reach_of("pat", moment("2027-04-02T09:00")) == 13
}

test "chapters that were kept from a removed tier stay in place" {
  var db = after_two_releases(), plan = Plan { ..plan_with(14), tiers: [] }
  db.reschedule(plan, saturday())
  expect db.membership("pat") == Membership { tier_id: none, kept: 12 }
  plan.chapter_ids.swap(11, 12)
  expect db.reschedule(plan, saturday()) fails _
}

// ## Last days

// Pat has 12 chapters when their support ends, and two more releases follow.
fn lapsed() -> (State, Moment) {
  var db = after_two_releases()
  db.move_readers(["pat"], "patron", date("2027-03-08"), saturday())
  (db, moment("2027-03-13T00:00"))
}

test "a tier gives nothing to someone whose support has ended" {
  (before, now) = lapsed()
  var after = copy before, tx = saved_state.fake_tx("author", now, Role.author.rank())
  after.schedule.plan.tiers[1].lead = 4
  match each("left in it", "no last day") {
    "left in it" => {}
    else => after.memberships.put("pat", Membership { tier_id: "patron", kept: 12 })
  }

  saved_state.run_rules(before, after, edit tx)
  expect tx.broken_rule.map(rule => "{rule.text()}")
    == "a tier gives nothing to someone whose support has ended"
}

test "nothing that happens to their old tier reaches someone whose support has ended" {
  (before, now) = lapsed()
  var db = copy before, plan = plan_with(30)
  match each("raised", "lowered", "renamed", "removed") {
    "raised" => plan.tiers[0].lead = 12
    "lowered" => plan.tiers[0].lead = 1
    "renamed" => plan.tiers[0].name = "Muse"
    else => _ = plan.tiers.remove(0)
  }

  db.reschedule(plan, now, agreed: ["patron"])
  lapse = schedule.Lapse { tier_name: "Patron", last_day: date("2027-03-08") }
  expect db.membership_at("pat", now) == Membership { kept: 12, lapse }

  // Free readers get chapter 13 at the thirteenth release.
  expect db.reach_of("pat", moment("2027-04-13T08:59")) == 12
  expect db.reach_of("pat", moment("2027-04-13T09:00")) == 13
}

test "a last day outlasts a shorter lead, and goes with a tier that's removed" {
  var db = lapsed().0, plan = plan_with(14)
  plan.tiers[0].lead = 5
  db.reschedule(plan, saturday())
  expect db.membership("pat").ends?.day == date("2027-03-08")
  db.reschedule(Plan { ..plan, tiers: [] }, saturday())
  expect db.membership("pat") == Membership { kept: 12 }
}

test "a last day ends in the zone that it was set in, even if it's saved again" {
  var db = lapsed().0, plan = plan_with(14)
  plan.calendar.zone_name = "Pacific/Honolulu"
  db.reschedule(plan, saturday())
  (day, midnight) = each(("2027-03-08", "2027-03-09T00:00"), ("2027-03-09", "2027-03-10T10:00"))
  db.move_readers(["pat"], "patron", date(day), saturday())
  expect db.membership_at("pat", moment(midnight) - 1us).tier_id == "patron"
  expect db.membership_at("pat", moment(midnight)).tier_id is none
}
