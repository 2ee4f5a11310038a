// When chapters go out: the weekly rhythm, planned breaks, and the end of the book.
import calls { Edit }
import time { Date, TimeOfDay }
import tzdata
import server/backend { Now, Staff, Tx }
import ./calendar { Break, BreakNote, Calendar, ReleaseDays }
import ./date_limits { check_within_1830_days }
import ./state { State }

// A saved rhythm always has a zone. It's optional here since the form's combobox can only be tied
// to an optional, and `set_rhythm` refuses none.
pub data Rhythm { days: ReleaseDays, time: TimeOfDay, zone: Text?, starts_on: Date? }

pub data Planning { rhythm: Rhythm, breaks: List<Break>, has_begun: Bool, is_finished: Bool }

fn Rhythm.new(calendar: Calendar) -> Rhythm {
  Rhythm {
    days: calendar.days,
    time: calendar.time,
    zone: calendar.zone_name,
    starts_on: calendar.starts_on,
  }
}

export query current(_: Staff, db: State, now: Now) -> Planning {
  plan = db.schedule.plan
  Planning {
    rhythm: Rhythm(plan.calendar),
    breaks: plan.calendar.coming_breaks(now),
    has_begun: db.schedule.released(now) > 0,
    is_finished: plan.is_finished,
  }
}

export query zone_names(_: Staff, _db: State) -> List<Text> { tzdata.names() }

export mutation set_rhythm(_: Staff, edit db: State, edit tx: Tx, change: Edit<Rhythm>) -> Rhythm {
  var plan = copy db.schedule.plan
  saved = Rhythm(plan.calendar)
  rhythm = change.over(saved)
  zone_name = rhythm.zone else ""
  if tzdata.load(zone_name) is none {
    fail calls.invalid("Choose a time zone from the list.", field: "zone")
  }

  Rhythm { days, time, starts_on, .. } = rhythm
  plan.calendar = Calendar { ..plan.calendar, days, time, zone_name, starts_on }
  if starts_on != saved.starts_on {
    if db.schedule.released(tx.now) > 0 {
      fail calls.invalid("The serial has already begun. To pause it, plan a break.")
    }

    if starts_on is some(day) {
      check_within_1830_days(day, plan.calendar.date_at(tx.now), "starts_on")
    }
  }

  db.reschedule(plan, tx.now)
  rhythm
}

export mutation add_break(
  _: Staff,
  edit db: State,
  edit tx: Tx,
  first: Date,
  last: Date,
  note: BreakNote,
) {
  var plan = copy db.schedule.plan
  today = plan.calendar.date_at(tx.now)
  check_within_1830_days(first, today, "first")
  if last < first {
    fail calls.invalid("A break can't end before it begins.", field: "last")
  }

  check_within_1830_days(last, today, "last")
  if db.schedule.has_released_by(first, tx.now) {
    fail calls.invalid("That day's chapter is already out. Begin the day after.", field: "first")
  }

  if plan.calendar.breaks.any(other => other.first <= last and first <= other.last) {
    fail calls.invalid("That overlaps a break that you've already planned.")
  }

  plan.calendar.breaks.push(Break { id: tx.new_id(), first, last, note })
  db.reschedule(plan, tx.now)
}

export mutation cancel_break(_: Staff, edit db: State, edit tx: Tx, id: Text) {
  var plan = copy db.schedule.plan
  plan.calendar.breaks.retain(pause => pause.id != id)
  db.reschedule(plan, tx.now)
}

export mutation set_finished(_: Staff, edit db: State, edit tx: Tx, is_finished: Bool) {
  var plan = copy db.schedule.plan
  plan.is_finished = is_finished
  db.reschedule(plan, tx.now)
}
