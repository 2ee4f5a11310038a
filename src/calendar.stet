// The days and times at which chapters may go out. This knows nothing of chapters or tiers.
import time { Date, TimeOfDay }
import tzdata
import zone { LocalTime, Zone }

pub type Weekday = monday | tuesday | wednesday | thursday | friday | saturday | sunday

pub type ReleaseDays = List<Weekday> where 1 <= it.size <= 7, "Choose at least one day of the week."
pub type BreakNote = Text where it.char_count() <= 200, "Keep the note to 200 characters."

// Both days are part of the break.
pub data Break { key id: Text, first: Date, last: Date, note: BreakNote = "" } where first <= last

// Its dates and its time of day are those of the author's time zone.
pub data Calendar {
  days: ReleaseDays = [:tuesday, :friday],
  time: TimeOfDay = TimeOfDay { hour: 9, minute: 0, second: 0, ms: 0 },
  zone_name: Text = "UTC",
  starts_on: Date? = none,  // Nothing is released until the author has chosen this.
  breaks: List<Break> = [],
  extra_days: List<Date> = [],  // release days besides the weekly ones, including those gone by
}

// One step of the serial, at which every tier moves on by a chapter.
pub data Release { day: Date, at: Moment }

// Each release is on a later day than the one before, so there's one a day at most.
pub spec fn is_in_order(releases: [Release]) -> Bool {
  every later in 0..releases.size {
    every earlier in 0..later {
      releases[earlier].at < releases[later].at and releases[earlier].day < releases[later].day
    }
  }
}

// The same, for a rule to check as the server runs.
pub fn are_in_order(releases: [Release]) -> Bool {
  claim result == is_in_order(releases)

  for i in 1..releases.size {
    invariant is_in_order(releases[..min(i, releases.size)])

    (earlier, later) = (releases[i - 1], releases[i])
    if earlier.at >= later.at or earlier.day >= later.day { return false }
  }

  true
}

fn Break.covers(self, day: Date) -> Bool { @first <= day <= @last }

pub fn Calendar.date_at(self, moment: Moment) -> Date { @zone().to_local(moment).date }

// The instant before the next day begins.
pub fn Calendar.last_moment_of(self, day: Date) -> Moment {
  // The zone library makes no promises about the years 0 and 9999.
  claim if 0 < day.year < 9998 {
    @date_at(result + 1us) > day and every moment: Moment {
      if moment <= result { @date_at(moment) <= day }
    }
  }

  @zone().start_of_day(day_after(day)) - 1us
}

// The breaks that haven't ended, soonest first.
pub fn Calendar.coming_breaks(self, now: Moment) -> List<Break> {
  today = @date_at(now)
  @breaks.filter(pause => pause.last >= today).sorted_by(pause => pause.first)
}

fn Calendar.zone(self) -> Zone {
  tzdata.load(@zone_name) else panic("a time zone is checked before it's saved")
}

pub fn Calendar.is_usual_day(self, day: Date) -> Bool {
  @days.any(weekday => Int(weekday) + 1 == day.weekday())
}

pub fn Calendar.is_in_break(self, day: Date) -> Bool { @breaks.any(pause => pause.covers(day)) }

// Her time of day on this date, or none if the zone skips the whole day.
pub fn Calendar.time_on(self, day: Date) -> Moment? { moment_on(day, @time, @zone()) }

fn Calendar.is_chosen_day(self, day: Date) -> Bool { @is_usual_day(day) or @extra_days.has(day) }

pub fn Calendar.is_release_day(self, day: Date) -> Bool {
  claim result == @allows(day)

  @starts_on is some(start) and day >= start and @is_chosen_day(day) and not @is_in_break(day)
}

// Whether each of these is on a usual weekday or an extra day, at her time of day on that day.
pub fn Calendar.is_rhythm_of(self, releases: [Release]) -> Bool {
  if releases.is_empty() { return true }
  place = @zone()
  releases.all(it => @is_chosen_day(it.day) and moment_on(it.day, @time, place) == it.at)
}

// Returns the next `count` releases after both `now` and `previous`. They begin on a later day than
// `previous`, so that moving the time from morning to evening doesn't give one day two chapters.
pub fn Calendar.releases_after(
  self,
  now: Moment,
  previous: Release?,
  count: Size,
) -> List<Release> {
  require @starts_on is not none
  claim result.size == count
  claim every release in result { release.at > now }
  claim is_in_order(result)
  claim every release in result {
    every pause in @breaks { release.day < pause.first or release.day > pause.last }
  }

  claim @lists_in_turn(now, previous, result)

  place = @zone()
  var day = place.to_local(now).date, releases = List<Release>()
  var latest = max(now, previous?.at else now)
  if previous is some(last) and last.day >= day { day = day_after(last.day) }
  while releases.size < count {
    invariant latest >= now and every release in releases { now < release.at <= latest }

    spec before = if releases.is_empty() { previous } else { releases.last() }

    invariant is_in_order(releases) and @lists_in_turn(now, previous, releases)
    invariant latest == max(now, before?.at else now)
    invariant day >= @date_at(now) and (before is not some(last) or last.day < day)
    invariant every release in releases { release.day < day }
    invariant every passed: Date {
      if passed < day { not @has_room(now, before, passed) }
    }

    if @is_release_day(day) and moment_on(day, @time, place) is some(at) and at > latest {
      releases.push(Release { day, at })
      latest = at
    }

    day = day_after(day)
  }

  releases
}

// When the clocks change, a time may come twice or not at all. This takes the first of two, and
// otherwise the nearest that's still on that day. It's none only if the zone skips the whole day.
fn moment_on(day: Date, time_of_day: TimeOfDay, place: Zone) -> Moment? {
  // The zone library makes no promises about the years 0 and 9999.
  spec is_covered = 0 < day.year < 9999
  spec wall = LocalTime { date: day, time: time_of_day }
  claim if is_covered and result is some(at) { place.to_local(at).date == day }
  claim every shown: Moment {
    if is_covered and place.shows(shown, wall) {
      result is some(at) and at <= shown and place.shows(at, wall)
    }
  }

  match place.to_moment(LocalTime { date: day, time: time_of_day }) {
    :unique(at) | :ambiguous(at, _) => at
    :skipped(earlier, later) => [later, earlier].first_where(at => place.to_local(at).date == day)
  }
}

fn day_after(day: Date) -> Date {
  day.plus_days(1) else panic("plans end long before year 9999")
}

// ## What the author can rely on
// These don't call the code that picks the days, so that a slip there would be caught.

// Whether a day is from the start on, is a usual weekday or an extra day, and isn't in a break.
pub spec fn Calendar.allows(self, day: Date) -> Bool {
  @starts_on is some(start)
    and start <= day
    and (@days.has(Weekday.all[day.weekday() - 1]) or @extra_days.has(day))
    and every pause in @breaks { day < pause.first or pause.last < day }
}

// Whether a release could go out on this day, after both `now` and the previous one.
spec fn Calendar.has_room(self, now: Moment, previous: Release?, day: Date) -> Bool {
  @allows(day)
    and day >= @date_at(now)
    and moment_on(day, @time, @zone()) is some(at)
    and at > now
    and (previous is not some(last) or (day > last.day and at > last.at))
}

// Whether a release is at her chosen time, on the very first day that has room for it.
pub spec fn Calendar.is_next(self, now: Moment, previous: Release?, release: Release) -> Bool {
  @has_room(now, previous, release.day)
    and moment_on(release.day, @time, @zone()) == release.at
    and every day: Date {
      if day < release.day { not @has_room(now, previous, day) }
    }
}

// Whether each of these releases is the next, so that no release day is passed over.
pub spec fn Calendar.lists_in_turn(
  self,
  now: Moment,
  previous: Release?,
  releases: [Release],
) -> Bool {
  every i, release in releases {
    @is_next(now, if i == 0 { previous } else { releases[i - 1] }, release)
  }
}

// A calendar leaves no choice, so two lists of its releases agree as far as they both go.
pub proof fn lists_agree(
  calendar: Calendar,
  now: Moment,
  previous: Release?,
  these: [Release],
  those: [Release],
  count: Size,
) {
  require count <= these.size and count <= those.size
  require calendar.lists_in_turn(now, previous, these)
    and calendar.lists_in_turn(now, previous, those)

  claim these[..count] == those[..count]

  if count > 0 {
    lists_agree(calendar, now, previous, these, those, count - 1)
    only_one_is_next(
      calendar,
      now,
      if count == 1 { previous } else { those[count - 2] },
      these[count - 1],
      those[count - 1],
    )
  }
}

pub proof fn only_one_is_next(
  calendar: Calendar,
  now: Moment,
  previous: Release?,
  one: Release,
  other: Release,
) {
  require calendar.is_next(now, previous, one) and calendar.is_next(now, previous, other)

  claim one == other
}

// ## Adding an extra day

// Whether this is the other calendar, with one more extra day.
pub spec fn Calendar.adds_to(self, other: Calendar, extra: Date) -> Bool {
  self == Calendar { ..other, extra_days: @extra_days }
    and @extra_days == other.extra_days + [extra]
}

// Whether, from today on, her time of day comes later on a later date. The zone library allows for
// stranger clocks than that, so calendar.tests tries each zone that she can choose.
pub spec fn Calendar.has_days_in_order(self, now: Moment) -> Bool {
  every earlier: Date {
    every later: Date {
      if @date_at(now) <= earlier < later
          and moment_on(earlier, @time, @zone()) is some(first)
          and moment_on(later, @time, @zone()) is some(second) {
        first < second
      }
    }
  }
}

pub proof fn no_release_is_later(
  fewer: Calendar,
  more: Calendar,
  extra: Date,
  now: Moment,
  previous: Release?,
  were: [Release],
  are: [Release],
  index: Size,
) {
  require more.adds_to(fewer, extra) and fewer.has_days_in_order(now)
  require fewer.lists_in_turn(now, previous, were) and more.lists_in_turn(now, previous, are)
  require index < were.size and index < are.size

  claim are[index].day <= were[index].day and are[index].at <= were[index].at

  if index > 0 {
    no_release_is_later(fewer, more, extra, now, previous, were, are, index - 1)
  }

  // Its old day still has room for it, and a release takes the first day that has.
  prove more.has_room(now, if index == 0 { previous } else { are[index - 1] }, were[index].day)
}

// The releases that come before an extra day are the same with it or without it.
pub proof fn earlier_releases_agree(
  fewer: Calendar,
  more: Calendar,
  extra: Date,
  now: Moment,
  previous: Release?,
  were: [Release],
  are: [Release],
  count: Size,
) {
  require more.adds_to(fewer, extra) and count <= were.size and count <= are.size
  require fewer.lists_in_turn(now, previous, were) and more.lists_in_turn(now, previous, are)
  require every release in are[..count] { release.day < extra }

  claim were[..count] == are[..count]

  prove fewer.lists_in_turn(now, previous, are[..count])

  lists_agree(fewer, now, previous, were, are[..count], count)
}
