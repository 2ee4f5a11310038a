// Release days that the author adds by date, as for a holiday.
import calls
import time { Date }
import server/backend { Now, Staff, Tx }
import ./calendar { Calendar, earlier_releases_agree, lists_agree, no_release_is_later }
import ./date_limits { check_within_five_years }
import ./schedule { Plan, Schedule }
import ./state { State }

// What will come of an extra day as things stand. Her later changes may take its release away.
pub type Outcome = extra_release | usual_release | no_chapter | in_break | before_start | no_start

pub data ExtraDay { key day: Date, outcome: Outcome }

// Those that are still to come, soonest first.
export query coming(_: Staff, db: State, now: Now) -> List<ExtraDay> {
  days = db.schedule.plan.calendar.extra_days.filter(day => db.schedule.is_to_come(day, now))
  days.sorted().map(day => ExtraDay { day, outcome: outcome_of(db.schedule, day) })
}

fn outcome_of(schedule: Schedule, day: Date) -> Outcome {
  calendar = schedule.plan.calendar
  if calendar.is_in_break(day) { return :in_break }
  start = calendar.starts_on else return :no_start
  if day < start { return :before_start }
  if not schedule.has_release_on(day) { return :no_chapter }
  if calendar.is_usual_day(day) { :usual_release } else { :extra_release }
}

export mutation add(_: Staff, edit db: State, edit tx: Tx, day: Date) {
  claim if succeeds { is_added(day, old db.schedule, db.schedule, tx.now) }
  claim if succeeds and is_current(old db.schedule, tx.now) {
    every id: Text {
      every later: Moment {
        if later >= tx.now { db.reach_of(id, later) >= (old db).reach_of(id, later) }
      }
    }
  }

  spec before = db.schedule
  var plan = copy db.schedule.plan
  check_within_five_years(day, plan.calendar.date_at(tx.now), "day")
  if reason_to_refuse(db.schedule, day, tx.now) is some(reason) {
    fail calls.invalid(reason, field: "day")
  }

  plan.calendar.extra_days.push(day)
  db.reschedule(plan, tx.now)
  proof if is_current(before, tx.now) { adding_delays_nothing(before, db.schedule, day, tx.now) }
}

fn reason_to_refuse(schedule: Schedule, day: Date, now: Moment) -> Text? {
  calendar = schedule.plan.calendar
  if calendar.is_usual_day(day) { return "That's already one of your usual release days." }
  if calendar.extra_days.has(day) { return "You've already added that day." }
  if schedule.has_released_by(day, now) { return "That day's chapter is already out." }
  if not schedule.is_to_come(day, now) { return "Your usual time has already passed today." }
  if calendar.is_in_break(day) {
    return "That day is in a planned break, when nothing goes out."
  }

  if calendar.starts_on is some(start) and day < start {
    return "That day is before your start, when nothing goes out."
  }

  none
}

export mutation remove(_: Staff, edit db: State, edit tx: Tx, day: Date) {
  claim if succeeds and old db.schedule.plan.calendar.extra_days.has(day) {
    is_removed(day, old db.schedule, db.schedule, tx.now)
  }

  var plan = copy db.schedule.plan
  if not plan.calendar.extra_days.has(day) { return }
  if not db.schedule.is_to_come(day, tx.now) {
    fail calls.invalid("It's too late to remove that day, since its time has come.")
  }

  spec before = db.schedule
  plan.calendar.extra_days.retain(other => other != day)
  db.reschedule(plan, tx.now)
  prove is_redated(before, db.schedule, tx.now)
}

// ## What she and her readers can rely on

spec fn is_added(day: Date, before: Schedule, after: Schedule, now: Moment) -> Bool {
  not before.plan.calendar.extra_days.has(day)
    and after.plan.calendar.adds_to(before.plan.calendar, day)
    and is_redated(before, after, now)
}

spec fn is_removed(day: Date, before: Schedule, after: Schedule, now: Moment) -> Bool {
  (was, calendar) = (before.plan.calendar, after.plan.calendar)
  not before.has_released_by(day, now)
    and calendar == Calendar { ..was, extra_days: calendar.extra_days }
    and calendar.extra_days == was.extra_days.filter(other => other != day)
    and is_redated(before, after, now)
}

// Whether only the calendar is new, the past is the same, and the rest is dated by that calendar.
spec fn is_redated(before: Schedule, after: Schedule, now: Moment) -> Bool {
  past = before.released(now)
  after.plan == Plan { ..before.plan, calendar: after.plan.calendar }
    and after.released(now) == past
    and after.releases[..past] == before.releases[..past]
    and after.follows_calendar(now)
    and if before.is_sound() { after.is_sound() }
}

// Whether the dates to come are still those that the scheduler would give, in an ordinary zone.
spec fn is_current(schedule: Schedule, now: Moment) -> Bool {
  schedule.is_sound()
    and schedule.follows_calendar(now)
    and schedule.plan.calendar.has_days_in_order(now)
}

proof fn adding_delays_nothing(before: Schedule, after: Schedule, day: Date, now: Moment) {
  require is_current(before, now) and is_added(day, before, after, now)

  claim after.releases.size == before.releases.size
  claim every i, release in before.releases { after.releases[i].at <= release.at }
  claim every moment: Moment { after.released(moment) >= before.released(moment) }

  spec past = before.released(now)
  prove every i in past..before.releases.size { after.releases[i].at <= before.releases[i].at } by {
    no_release_is_later(
      before.plan.calendar,
      after.plan.calendar,
      day,
      now,
      before.releases[..past].last(),
      before.releases[past..],
      after.releases[past..],
      i - past,
    )
  }
}

// She adds a day, and removes it later, perhaps after other releases have gone out.
pub proof fn removing_undoes_adding(
  first: Schedule,
  added: Schedule,
  removed: Schedule,
  day: Date,
  then: Moment,
  now: Moment,
) {
  require then <= now and is_current(first, then) and first.follows_calendar(now)
  require is_added(day, first, added, then) and is_removed(day, added, removed, now)

  claim removed == first

  spec (old_past, past) = (first.released(then), added.released(now))
  adding_delays_nothing(first, added, day, then)
  prove removed.plan == first.plan
  earlier_releases_agree(
    first.plan.calendar,
    added.plan.calendar,
    day,
    then,
    first.releases[..old_past].last(),
    first.releases[old_past..],
    added.releases[old_past..],
    past - old_past,
  )

  // So the same releases have gone out as if she had never added it.
  prove first.released(now) == past
  lists_agree(
    first.plan.calendar,
    now,
    first.releases[..past].last(),
    first.releases[past..],
    removed.releases[past..],
    first.releases.size - past,
  )
}
