// A slow, plain model of the serial, written from SPEC.md and NOTES.md. It keeps no schedule. It
// wakes every hour, ends any support that has run out, releases a chapter if it should, and hands
// the chapters to each reader.
import time { Date }
import ./calendar { Weekday }
import ./helpers { date, moment }

pub table Place | zone_name: Str {
  greenwich     | "UTC"
  honolulu      | "Pacific/Honolulu"
  kiritimati    | "Pacific/Kiritimati"
  new_york      | "America/New_York"
}

pub data Reader {
  name: Text,
  tier: Text = "Free",
  has: Int = 0,
  last_day: Date? = none,  // This stays once it has passed.
  set_in: Place = :greenwich,
}

pub data ByHand {
  now: Moment = moment("2027-03-01T09:00"),
  days: List<Weekday> = [:tuesday, :friday],
  hour: Int = 9,
  place: Place = :greenwich,
  starts_on: Date? = none,
  breaks: List<(Date, Date)> = [],
  extra_days: List<Date> = [],
  written: Int = 0,  // including those that were taken out
  titles: List<Text> = [],
  leads: Map<Text, Int> = Map(),
  is_finished: Bool = false,
  readers: List<Reader> = [],
  free: Int = 0,           // how many chapters free readers have
  last_day: Date? = none,  // of the latest release
}

fn ByHand.wall_clock(self, place: Place) -> Moment {
  is_summer = moment("2027-03-14T07:00") <= @now < moment("2027-11-07T06:00")
    or moment("2028-03-12T07:00") <= @now < moment("2028-11-05T06:00")
  match place {
    :greenwich => @now
    :honolulu => @now - 10h
    :kiritimati => @now + 14h
    :new_york => @now - if is_summer { 4h } else { 5h }
  }
}

pub fn ByHand.today(self) -> Date { time.date(@wall_clock(@place)) }

pub fn ByHand.reach(self, tier: Str) -> Int {
  if @free == 0 { 0 } else { min(@free + (@leads.get(tier) else 0), @titles.size) }
}

fn ByHand.has_enough(self, free: Int) -> Bool {
  free <= @titles.size and (@is_finished or @leads.all((_, lead) => free + lead <= @titles.size))
}

fn ByHand.is_due(self) -> Bool {
  time.time_of_day(@wall_clock(@place)).hour == @hour and @owes_release_on(@today())
}

fn ByHand.owes_release_on(self, day: Date) -> Bool {
  @starts_on is some(start)
    and day >= start
    and (@last_day is not some(last) or day > last)
    and (@is_usual(day) or @extra_days.has(day))
    and not @is_off(day)
}

fn ByHand.is_usual(self, day: Date) -> Bool { @days.has(Weekday.all[day.weekday() - 1]) }

fn ByHand.is_off(self, day: Date) -> Bool { @breaks.any(((first, last)) => first <= day <= last) }

pub fn ByHand.is_to_come(self, day: Date) -> Bool {
  (day, @hour) > (@today(), time.time_of_day(@wall_clock(@place)).hour)
    and (@last_day is not some(last) or day > last)
}

pub fn ByHand.has_room_for_extra(self, day: Date) -> Bool {
  @is_to_come(day)
    and not (@is_usual(day) or @extra_days.has(day) or @is_off(day))
    and (@starts_on is not some(start) or day >= start)
}

// Nothing is ever taken back.
pub fn ByHand.hand_out(edit self) {
  for i in 0..@readers.size {
    @readers[i].has = max(@readers[i].has, @reach(@readers[i].tier))
  }
}

pub fn ByHand.move(edit self, index: Int, tier: Str, last_day: Date?) {
  was = copy @readers[index]
  set_in = if was.tier != "Free" and was.last_day == last_day { was.set_in } else { @place }
  @readers[index] = Reader { ..was, tier, last_day, set_in }
}

pub fn ByHand.wait_an_hour(edit self) {
  @now += 1h
  for i in 0..@readers.size {
    if @readers[i].last_day is some(day) and time.date(@wall_clock(@readers[i].set_in)) > day {
      @readers[i].tier = "Free"
    }
  }

  if not @is_due() or not @has_enough(@free + 1) { return }
  @free += 1
  @last_day = @today()
  @hand_out()
}

// Whether the author may change the serial from this to that.
pub fn ByHand.accepts(self, changed: ByHand) -> Bool {
  reaches = @leads.keys().map(tier => @reach(tier)) + @readers.map(reader => reader.has)
  out = max(@free, reaches.max() else 0)
  changed.titles.size >= out
    and changed.titles[..out] == @titles[..out]
    and (not changed.is_finished or @titles.all(title => changed.titles.has(title)))
    and (@free == 0 or changed.starts_on == @starts_on)
    and (changed.starts_on is none or changed.has_enough(max(@free, 1)))
    and not @loses_a_day_in(changed)
}

// Adds chapters one at a time, until reopening the book would be accepted.
pub fn ByHand.chapters_to_reopen(self) -> Int {
  var reopened = ByHand { ..self, is_finished: false }
  while not @accepts(reopened) { reopened.titles.push("Another") }
  reopened.titles.size - @titles.size
}

fn ByHand.loses_a_day_in(self, changed: ByHand) -> Bool {
  (were, are) = (@future().0.map(it => it.today()), changed.future().0.map(it => it.today()))
  last = are.last() else return false
  were.any(day => day < last and changed.owes_release_on(day) and not are.has(day))
}

pub fn ByHand.has_room_for_break(self, first: Date, last: Date) -> Bool {
  (@last_day is not some(day) or first > day)
    and @breaks.all(((from, to)) => to < first or last < from)
}

// What happens if the author does nothing more: the serial after each release, and the first day
// that has no chapter.
pub fn ByHand.future(self) -> (List<ByHand>, Date?) {
  var later = copy self, releases = List<ByHand>()
  if @starts_on is none { return (releases, none) }
  loop {
    free = later.free
    later.wait_an_hour()
    if later.free > free {
      releases.push(later)
    } else if later.is_due() {
      return (releases, later.today())
    }
  }
}

test "the model gives the dates that were worked out on paper" {
  serial = ByHand {
    starts_on: date("2027-03-01"),
    breaks: [(date("2027-03-05"), date("2027-03-09"))],
    titles: ["1", "2", "3", "4", "5", "6"],
    leads: Map.of(["Friend"], name => (Text(name), 3)),
  }

  (releases, dry_day) = serial.future()
  expect releases.map(it => it.now)
    == ["2027-03-02T09:00", "2027-03-12T09:00", "2027-03-16T09:00"].map(moment)
  expect releases.map(it => it.reach("Friend")) == [4, 5, 6] and dry_day == date("2027-03-19")
}
