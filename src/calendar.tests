// March 1, 2027 is a Monday.
import ./helpers { clock, date, moment }

fn from_march() -> Calendar { Calendar { starts_on: date("2027-03-01") } }

fn times(calendar: Calendar, now: Str, count: Size, previous: Release? = none) -> List<Moment> {
  calendar.releases_after(moment(now), previous, count).map(release => release.at)
}

test "there are two releases a week, from the first day on" {
  expect times(from_march(), "2027-01-01T00:00", 3)
    == ["2027-03-02T09:00", "2027-03-05T09:00", "2027-03-09T09:00"].map(moment)
}

test "today's release counts until its time comes" {
  expect times(from_march(), "2027-03-02T08:59", 1) == [moment("2027-03-02T09:00")]
  expect times(from_march(), "2027-03-02T09:00", 1) == [moment("2027-03-05T09:00")]
}

test "a break takes in both its first day and its last" {
  pause = Break { id: "1", first: date("2027-03-05"), last: date("2027-03-09") }
  expect times(Calendar { ..from_march(), breaks: [pause] }, "2027-03-01T00:00", 2)
    == ["2027-03-02T09:00", "2027-03-12T09:00"].map(moment)
}

test "an extra day has one release, even on a usual weekday or if it's listed out of order" {
  calendar = Calendar { ..from_march(), extra_days: ["2027-03-05", "2027-03-03"].map(date) }
  expect times(calendar, "2027-03-01T00:00", 4)
    == ["2027-03-02T09:00", "2027-03-03T09:00", "2027-03-05T09:00", "2027-03-09T09:00"].map(moment)
}

test "an extra day has no release before the start, or in a break" {
  pause = Break { id: "1", first: date("2027-03-03"), last: date("2027-03-03") }
  extra_days = ["2027-02-28", "2027-03-03"].map(date)
  expect times(Calendar { ..from_march(), breaks: [pause], extra_days }, "2027-02-01T00:00", 2)
    == ["2027-03-02T09:00", "2027-03-05T09:00"].map(moment)
}

test "moving the time to the evening doesn't give today a second release" {
  morning = Release { day: date("2027-03-02"), at: moment("2027-03-02T09:00") }
  evenings = Calendar { ..from_march(), time: clock("18:00") }
  expect times(evenings, "2027-03-02T12:00", 1, morning) == [moment("2027-03-05T18:00")]
}

test "releases follow on from one that's still to come" {
  coming = Release { day: date("2027-03-09"), at: moment("2027-03-09T09:00") }
  expect times(from_march(), "2027-03-01T12:00", 1, coming) == [moment("2027-03-12T09:00")]
}

test "days are the author's own, even when it's another day in UTC" {
  auckland = Calendar { ..from_march(), zone_name: "Pacific/Auckland" }
  expect times(auckland, "2027-03-01T09:00", 1) == [moment("2027-03-01T20:00")]
}

test "releases keep to the author's clock when it changes" {
  new_york = Calendar { ..from_march(), zone_name: "America/New_York" }
  expect times(new_york, "2027-03-11T00:00", 2)
    == ["2027-03-12T14:00", "2027-03-16T13:00"].map(moment)

  skipped = Calendar { ..new_york, days: [:sunday], time: clock("02:30") }
  expect times(skipped, "2027-03-11T00:00", 1) == [moment("2027-03-14T07:30")]
  repeated = Calendar { ..skipped, time: clock("01:30") }
  expect times(repeated, "2027-11-05T00:00", 2)
    == ["2027-11-07T05:30", "2027-11-14T06:30"].map(moment)
}

test "a release doesn't slip into the next day when the clocks skip midnight" {
  nuuk = Calendar {
    ..from_march(),
    zone_name: "America/Nuuk",
    days: [:saturday],
    time: clock("23:30"),
  }

  expect times(nuuk, "2027-03-25T00:00", 1).map(at => nuuk.date_at(at)) == [date("2027-03-27")]
}

test "a day ends when the next begins, even if the clocks change then" {
  (zone_name, day, next_begins) = each(
    ("UTC", "2027-03-31", "2027-04-01T00:00"),
    ("America/New_York", "2027-03-14", "2027-03-15T04:00"),
    ("America/Santiago", "2027-04-03", "2027-04-04T04:00"),  // Its last hour comes twice.
    ("America/Santiago", "2027-09-04", "2027-09-05T04:00"),  // Midnight is skipped.
  )

  expect Calendar { zone_name }.last_moment_of(date(day)) + 1us == moment(next_begins)
}

test "no free day is passed over, however breaks overlap" (
  days: ReleaseDays,
  spans: List<(u8, u8)>,
  extras: List<u8>,
) {
  day_of = date("2027-03-01").through(date("2028-12-31"))
  breaks = spans.map(((from, length)) => Break {
    id: "",
    first: day_of[from],
    last: day_of[Int(from) + length % 20],
  })

  // Day 0 is a Monday, so the weekday is the remainder.
  var expected = List<Date>()
  for n, day in day_of {
    is_off = spans.any(((from, length)) => Int(from) <= n <= Int(from) + length % 20)
    is_chosen = days.has(Weekday.all[n % 7]) or extras.any(extra => Int(extra) == n)
    if is_chosen and not is_off { expected.push(day) }
  }

  calendar = Calendar { ..from_march(), days, breaks, extra_days: extras.map(n => day_of[n]) }
  releases = calendar.releases_after(moment("2027-02-01T00:00"), none, 40)
  expect releases.map(release => release.day) == expected[..40]
}

test "a break is listed until its last day is over" {
  pause = Break { id: "1", first: date("2027-03-05"), last: date("2027-03-09") }
  calendar = Calendar { ..from_march(), breaks: [pause] }
  expect calendar.coming_breaks(moment("2027-03-09T23:59")).size == 1
  expect calendar.coming_breaks(moment("2027-03-10T00:00")).is_empty()
}

// The proofs about extra days take this for granted. Only a change of the clocks could upset it.
test "in every zone, her time of day comes later on a later date" {
  set_time_limit(2m)
  times_of_day = ["00:00", "00:30", "02:30", "23:30"].map(clock)
  for name in tzdata.names() {
    place = Calendar { zone_name: name }.zone()
    var after = moment("2027-01-01T00:00"), days = [date("9999-12-30")].list()
    while place.next_change(after) is some(change) and change < moment("2037-01-01T00:00") {
      days += time.date(change - 48h).through(time.date(change + 24h))
      after = change
    }

    for day in days {
      for time_of_day in times_of_day {
        expect moment_on(day, time_of_day, place) is some(first)
          and moment_on(day_after(day), time_of_day, place) is some(second)
          and first < second
      }
    }
  }
}
