// Every tier's release dates, for the author's desk.
import fields
import time { Date }
import server/backend { Now, Staff }
import ./calendar { Break }
import ./chapters
import ./schedule { Schedule }
import ./state { State }
import ./tiers { Rung }

// `dated` is the last chapter that has a date for this tier.
pub data Lane { rung: Rung, dated: Int }

// A chapter that free readers don't have yet, with an entry in `dates` for each lane.
pub data Row { number: Int, title: Text, dates: List<ReleaseDate> }
pub data ReleaseDate { is_out: Bool, day: Date? }

pub Row is fields.Fields

pub data Forecast {
  today: Date,
  zone: Text,
  written: Int,
  lanes: List<Lane>,
  rows: List<Row>,
  release_days: List<Date>,  // from the start of this month
  extra_days: List<Date>,
  breaks: List<Break>,
}

export query current(author: Staff, db: State, now: Now) -> Forecast {
  (schedule, plan) = (db.schedule, db.schedule.plan)
  (today, rungs) = (plan.calendar.date_at(now), tiers.rungs(db, now))
  Forecast {
    today,
    zone: plan.calendar.zone_name,
    written: plan.chapter_ids.size,
    lanes: rungs.map(rung => Lane { rung, dated: schedule.last_dated(rung.lead) }),
    rows: rows(db, author, rungs, schedule.reach(0, now) + 1),
    release_days: schedule.releases.map(it => it.day).filter(day => day >= today.with_day(1)),
    extra_days: plan.calendar.extra_days.filter(day => is_worth_marking(schedule, day, now)),
    breaks: plan.calendar.breaks,
  }
}

// An extra day is marked if it had a release, or may yet have one.
fn is_worth_marking(schedule: Schedule, day: Date, now: Moment) -> Bool {
  schedule.has_release_on(day)
    or (schedule.is_to_come(day, now) and schedule.plan.calendar.is_release_day(day))
}

fn rows(db: State, author: Staff, rungs: [Rung], first_number: Int) -> List<Row> {
  ids = db.schedule.plan.chapter_ids
  var found = List<Row>()
  for number in first_number..=ids.size {
    title = chapters.entry(db, author, ids[number - 1]).title
    found.push(Row {
      number,
      title,
      dates: rungs.map(rung => release_date(db.schedule, number, rung)),
    })
  }

  found
}

fn release_date(schedule: Schedule, number: Int, rung: Rung) -> ReleaseDate {
  if number <= rung.reach { return ReleaseDate { is_out: true, day: none } }
  ReleaseDate { is_out: false, day: schedule.release_of(number, rung.lead)?.day }
}
