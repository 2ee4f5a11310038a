import time
import ./calendar { Break }
import ./helpers { date, moment, plan_with, started }

fn reaches(schedule: Schedule, now: Str) -> (Int, Int, Int) {
  at = moment(now)
  (schedule.reach(0, at), schedule.reach(3, at), schedule.reach(10, at))
}

test "nobody has a chapter until the first release, which gives each tier its lead" {
  schedule = started(plan_with(14))
  expect reaches(schedule, "2027-03-02T08:59") == (0, 0, 0)
  expect reaches(schedule, "2027-03-02T09:00") == (1, 4, 11)
  expect reaches(schedule, "2027-03-05T09:00") == (2, 5, 12)
}

test "each tier has its own date for a chapter" {
  schedule = started(plan_with(14))
  expect schedule.release_of(4, 0)?.day == date("2027-03-12")
  expect schedule.release_of(6, 3)?.day == date("2027-03-09")
  expect schedule.release_of(6, 10)?.day == date("2027-03-02")
  expect schedule.release_of(5, 0) is none and schedule.release_of(each(0, 15), 10) is none
}

test "a serial can't start until the longest lead is written" {
  expect started(plan_with(10)) fails Shortfall { needed: 11 }
  expect started(plan_with(11)).releases.size == 1
  expect started(Plan { ..plan_with(0), tiers: [] }) fails Shortfall { needed: 1 }
  expect started(Plan { ..plan_with(0), calendar: Calendar {} }).releases.is_empty()
}

test "when the queue runs dry everyone waits, and missed days aren't made up" {
  dry = started(plan_with(12))
  expect reaches(dry, "2027-06-01T00:00") == (2, 5, 12)

  refilled = dry.revised(plan_with(15), moment("2027-04-01T00:00"))
  expect reaches(refilled, "2027-04-01T00:00") == (2, 5, 12)
  expect reaches(refilled, "2027-04-02T09:00") == (3, 6, 13)
}

test "a lead can't be raised beyond the finished chapters" {
  var plan = plan_with(14)
  (schedule, now) = (started(plan), moment("2027-03-05T10:00"))
  plan.tiers[0].lead = 13
  expect schedule.revised(plan, now) fails Shortfall { needed: 15 }
  plan.tiers[0].lead = 12
  expect schedule.revised(plan, now).reach(12, now) == 14
}

test "free readers catch up with a finished book, which then can't just carry on" {
  schedule = started(Plan { ..plan_with(12), is_finished: true })
  expect reaches(schedule, "2027-03-12T09:00") == (4, 7, 12)
  expect reaches(schedule, "2027-04-09T09:00") == (12, 12, 12)
  expect schedule.revised(plan_with(12), moment("2027-03-12T09:00")) fails Shortfall { needed: 14 }
}

type Step = wait_a_week | wait_a_day | queue_one | set_lead(u8) | take_break(u8) | toggle_finished

// The model keeps no dates. It wakes each morning, and releases a chapter if it can.
test "a schedule agrees with releasing by hand, day by day" (steps: List<Step>) {
  var schedule = started(plan_with(12)), today = date("2027-03-01"), free = 0
  for step in steps {
    var plan = copy schedule.plan
    for _ in 0..days_taken(step) {
      today = today.plus_days(1) else panic("too late")
      if is_release_day(plan, today) and has_enough(plan, free + 1) { free += 1 }
    }

    noon = today.start_of_day() + 12h
    expect schedule.reach(0, noon) == free
    apply(edit plan, step, today)
    schedule = schedule.revised(plan, noon) catch _ {
      expect not has_enough(plan, max(free, 1))
      continue
    }

    expect has_enough(plan, max(free, 1))
    if not plan.is_finished {
      expect schedule.first_missed_release(noon)?.day == dry_day_by_hand(plan, today, free)
    }
  }
}

table days_taken(step: Step) -> Int {
  :wait_a_week => 7
  :wait_a_day  => 1
  else         => 0
}

fn apply(edit plan: Plan, step: Step, today: time.Date) {
  match step {
    :wait_a_week | :wait_a_day => {}
    :queue_one => plan.chapter_ids.push("c{plan.chapter_ids.size + 1}")
    :set_lead(n) => plan.tiers[0].lead = Int(n) % 14 + 1
    :toggle_finished => plan.is_finished = not plan.is_finished
    :take_break(days) => {
      last = today.plus_days(days % 10) else panic("too late")
      plan.calendar.breaks.push(Break { id: "", first: today, last })
    }
  }
}

fn has_enough(plan: Plan, free: Int) -> Bool {
  furthest = if plan.is_finished { free } else { free + max(plan.tiers[0].lead, 3) }
  furthest <= plan.chapter_ids.size
}

fn is_release_day(plan: Plan, day: time.Date) -> Bool {
  day.weekday() is 2 | 5
    and plan.calendar.breaks.all(pause => day < pause.first or day > pause.last)
}

fn dry_day_by_hand(plan: Plan, today: time.Date, free_today: Int) -> time.Date {
  var day = today, free = free_today
  loop {
    day = day.plus_days(1) else panic("too late")
    if not is_release_day(plan, day) { continue }
    if not has_enough(plan, free + 1) { return day }
    free += 1
  }
}
