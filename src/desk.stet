// What the author sees at a glance: how long her finished work will last.
import time { Date }
import server/backend { Now, Staff }
import ./schedule { Schedule, the_rest_are_to_come }
import ./state { State }

// `day` is the first release day that has no chapter for it.
pub data DrySpell { day: Date, days_away: Int, releases_left: Int, next_release: Date? }

// For a finished book, `to_reopen` is how many more chapters that would take.
pub type Runway =
  | not_scheduled
  | runs_dry(DrySpell)
  | ends(day: Date, to_reopen: Int)  // Free readers get the last chapter on this day.
  | ended(to_reopen: Int)

export query runway(_: Staff, db: State, now: Now) -> Runway {
  claim if db.schedule.is_sound() { succeeds and describes(result, db.schedule, now) }

  proof the_rest_are_to_come(db.schedule, now)
  runway_of(db.schedule, now)
}

// What each figure on the desk means.
spec fn describes(runway: Runway, schedule: Schedule, now: Moment) -> Bool {
  Schedule { plan, releases } = schedule
  last = releases.last() else return runway is :not_scheduled
  match runway {
    :not_scheduled => false
    :ends(day, to_reopen) => plan.is_finished
      and last.at > now
      and day == last.day
      and to_reopen == schedule.chapters_to_reopen(now)
    :ended(to_reopen) =>
      plan.is_finished and last.at <= now and to_reopen == schedule.chapters_to_reopen(now)
    :runs_dry(dry) => not plan.is_finished
      and dry.day == schedule.first_missed_release(now)?.day
      and dry.days_away == dry.day.day_number() - plan.calendar.date_at(now).day_number()
      and dry.releases_left == releases.count(release => release.at > now)
      and dry.next_release == releases.first_where(release => release.at > now)?.day
  }
}

fn runway_of(schedule: Schedule, now: Moment) -> Runway {
  last = schedule.releases.last() else return :not_scheduled
  released = schedule.released(now)
  releases_left = schedule.releases.size - released
  dry = schedule.first_missed_release(now) else {
    to_reopen = schedule.chapters_to_reopen(now)
    return if releases_left > 0 { :ends(last.day, to_reopen) } else { :ended(to_reopen) }
  }

  :runs_dry(DrySpell {
    day: dry.day,
    days_away: time.days_between(schedule.plan.calendar.date_at(now), dry.day),
    releases_left,
    next_release: schedule.releases.get(released)?.day,
  })
}

// How far the author is with what she has to do before the serial can start.
pub data Preparations { has_title: Bool, tiers: Int, chapters: Int, chapters_needed: Int }

export query preparations(_: Staff, db: State) -> Preparations {
  plan = db.schedule.plan
  Preparations {
    has_title: db.book.title != state.Book {}.title,
    tiers: plan.tiers.size,
    chapters: plan.chapter_ids.size,
    chapters_needed: plan.held_back() + 1,
  }
}
