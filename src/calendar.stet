// The days and times at which chapters may go out. This knows nothing of chapters or tiers.
import time { Date, TimeOfDay }
import tzdata
import zone { LocalTime, Zone }

pub type Weekday = monday | tuesday | wednesday | thursday | friday | saturday | sunday

pub type ReleaseDays = List<Weekday> where 1 <= it.size <= 7, "Choose at least one day of the week."
pub type BreakNote = Text where it.char_count() <= 200, "Keep the note to 200 characters."

// Both days are part of the break.
pub data Break { key id: Text, first: Date, last: Date, note: BreakNote = "" } where first <= last

// Its dates and its time of day are those of the author's time zone.
pub data Calendar {
  days: ReleaseDays = [:tuesday, :friday],
  time: TimeOfDay = TimeOfDay { hour: 9, minute: 0, second: 0, ms: 0 },
  zone_name: Text = "UTC",
  starts_on: Date? = none,  // Nothing is released until the author has chosen this.
  breaks: List<Break> = [],
}

// One step of the serial, at which every tier moves on by a chapter.
pub data Release { day: Date, at: Moment }

pub spec fn is_in_order(releases: [Release]) -> Bool {
  every later in 0..releases.size {
    every earlier in 0..later { releases[earlier].at < releases[later].at }
  }
}

fn Break.covers(self, day: Date) -> Bool { @first <= day <= @last }

pub fn Calendar.date_at(self, moment: Moment) -> Date { @zone().to_local(moment).date }

// The breaks that haven't ended, soonest first.
pub fn Calendar.coming_breaks(self, now: Moment) -> List<Break> {
  today = @date_at(now)
  @breaks.filter(pause => pause.last >= today).sorted_by(pause => pause.first)
}

fn Calendar.zone(self) -> Zone {
  tzdata.load(@zone_name) else panic("a time zone is checked before it's saved")
}

fn Calendar.is_usual_day(self, day: Date) -> Bool {
  @days.any(weekday => Int(weekday) + 1 == day.weekday())
}

fn Calendar.is_release_day(self, day: Date) -> Bool {
  @starts_on is some(start)
    and day >= start
    and @is_usual_day(day)
    and not @breaks.any(pause => pause.covers(day))
}

// Returns the next `count` releases after `now`. They begin on a later day than `previous`, so that
// moving the time from morning to evening doesn't give one day two chapters.
pub fn Calendar.releases_after(
  self,
  now: Moment,
  previous: Release?,
  count: Size,
) -> List<Release> {
  require @starts_on is not none
  claim result.size == count
  claim every release in result { release.at > now }
  claim is_in_order(result)
  claim every release in result {
    every pause in @breaks { release.day < pause.first or release.day > pause.last }
  }

  place = @zone()
  var day = place.to_local(now).date, latest = now, releases = List<Release>()
  if previous is some(last) and last.day >= day { day = day_after(last.day) }
  while releases.size < count {
    invariant latest >= now and every release in releases { now < release.at <= latest }
    invariant is_in_order(releases)

    if @is_release_day(day) and moment_on(day, @time, place) is some(at) and at > latest {
      releases.push(Release { day, at })
      latest = at
    }

    day = day_after(day)
  }

  releases
}

// When the clocks change, a time may come twice or not at all. This takes the first of two, and
// otherwise the nearest that's still on that day. It's none only if the zone skips the whole day.
fn moment_on(day: Date, time_of_day: TimeOfDay, place: Zone) -> Moment? {
  match place.to_moment(LocalTime { date: day, time: time_of_day }) {
    :unique(at) | :ambiguous(at, _) => at
    :skipped(earlier, later) => [later, earlier].first_where(at => place.to_local(at).date == day)
  }
}

fn day_after(day: Date) -> Date {
  day.plus_days(1) else panic("plans end long before year 9999")
}
