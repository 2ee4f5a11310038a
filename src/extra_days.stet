// Release days that the author adds by date, as for a holiday.
import calls
import time { Date }
import server/backend { Now, Staff, Tx }
import ./planning { check_day_ahead }
import ./schedule { Schedule }
import ./state { State }

// What will come of an extra day as things stand. Her later changes may take its release away.
pub type Outcome = extra_release | usual_release | no_chapter | in_break | before_start | no_start

pub data ExtraDay { key day: Date, outcome: Outcome }

// Those that are still to come, soonest first.
export query coming(_: Staff, db: State, now: Now) -> List<ExtraDay> {
  days = db.schedule.plan.calendar.extra_days.filter(day => db.schedule.is_to_come(day, now))
  days.sorted().map(day => ExtraDay { day, outcome: outcome_of(db.schedule, day) })
}

fn outcome_of(schedule: Schedule, day: Date) -> Outcome {
  calendar = schedule.plan.calendar
  if calendar.is_in_break(day) { return :in_break }
  start = calendar.starts_on else return :no_start
  if day < start { return :before_start }
  if not schedule.has_release_on(day) { return :no_chapter }
  if calendar.is_usual_day(day) { :usual_release } else { :extra_release }
}

export mutation add(_: Staff, edit db: State, edit tx: Tx, day: Date) {
  var plan = copy db.schedule.plan
  check_day_ahead(day, plan.calendar.date_at(tx.now), "day")
  if reason_to_refuse(db.schedule, day, tx.now) is some(reason) {
    fail calls.invalid(reason, field: "day")
  }

  plan.calendar.extra_days.push(day)
  db.reschedule(plan, tx.now)
}

fn reason_to_refuse(schedule: Schedule, day: Date, now: Moment) -> Text? {
  calendar = schedule.plan.calendar
  if calendar.is_usual_day(day) { return "That's already one of your usual release days." }
  if calendar.extra_days.has(day) { return "You've already added that day." }
  if schedule.has_released_by(day, now) { return "That day's chapter is already out." }
  if not schedule.is_to_come(day, now) { return "Your usual time has already passed today." }
  if calendar.is_in_break(day) {
    return "That day is in a planned break, when nothing goes out."
  }

  if calendar.starts_on is some(start) and day < start {
    return "That day is before your start, when nothing goes out."
  }

  none
}

export mutation remove(_: Staff, edit db: State, edit tx: Tx, day: Date) {
  var plan = copy db.schedule.plan
  if not plan.calendar.extra_days.has(day) { return }
  if not db.schedule.is_to_come(day, tx.now) {
    fail calls.invalid("It's too late to remove that day, since its time has come.")
  }

  plan.calendar.extra_days.retain(other => other != day)
  db.reschedule(plan, tx.now)
}
