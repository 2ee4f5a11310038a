// Takes generated steps on both the real server and the model in by_hand.tests. They have to accept
// the same steps, and after each one agree on every reader's chapters and on every date.
import calls { Seen }
import time { Date }
import server/scenarios { TestClient, anonymous }
import ./by_hand { ByHand, Place, Reader }
import ./calendar { Weekday }
import ./chapters { Manuscript }
import ./desk { DrySpell, Runway }
import ./helpers {
  change_rhythm, clock, joined, move_to, set_lead, signed_in, tier_named, wait_for_moment,
}
import ./extra_days
import ./forecast
import ./main { play }
import ./planning
import ./queue
import ./reading { Wait }
import ./tiers { Terms }

with scenarios

type Few = Int where 0 <= it <= 4
type Person = ann | bo

table Level | label: Str {
  friend    | "Friend"
  patron    | "Patron"
}

table Span  | hours: Int {
  hour      | 1
  morning   | 9
  day       | 24
  half_week | 87
  week      | 168
}

table Hour        | number: Int {
  midnight        | 0
  nine            | 9
  eleven_at_night | 23
}

// A chapter is picked by how far it is from the end, and a date by how far it is from today.
type Step =
  | write
  | write_two
  | take_out(Few)
  | move_last_ahead_of(Few)
  | set_lead(Level, Few)
  | remove_tier(Level)
  | move_reader(Person, Level)
  | move_until(Person, Level, Few)
  | move_to_free(Person)
  | set_days(Weekday, Weekday)
  | set_every_day
  | set_hour(Hour)
  | set_place(Place)
  | set_start(Few?)
  | add_break(Few, Few)
  | cancel_break(Few)
  | add_extra_day(Few)
  | remove_extra_day(Few)
  | toggle_finished

// Time passes before half of the steps or so.
data Turn { pause: Span?, step: Step }
type Turns = List<Turn> where 12 <= it.size <= 24

test "the server agrees with running the serial by hand" (turns: Turns) {
  set_time_limit(5m)
  compare(turns)
}

// Generated steps seldom line these up.
test "they agree when a release day comes round again, or the clocks move across the date line" {
  compare([
    Turn { pause: none, step: :set_every_day },
    Turn { pause: :day, step: :set_hour(:eleven_at_night) },
    Turn { pause: none, step: :set_place(:kiritimati) },
    Turn { pause: :day, step: :set_place(:honolulu) },
    Turn { pause: :morning, step: :add_break(0, 0) },
    Turn { pause: :hour, step: :add_break(1, 0) },
    Turn { pause: none, step: :cancel_break(0) },
    Turn { pause: :week, step: :write_two },
    Turn { pause: :day, step: :set_place(:new_york) },
    Turn { pause: :week, step: :remove_tier(:patron) },
    Turn { pause: none, step: :toggle_finished },
    Turn { pause: :week, step: :write },
  ])
}

test "they agree when a new time or zone has already passed on a release day" {
  compare([
    Turn { pause: none, step: :set_hour(:eleven_at_night) },
    Turn { pause: :day, step: :set_hour(:nine) },
    Turn { pause: none, step: :set_place(:kiritimati) },
    Turn { pause: none, step: :set_place(:honolulu) },
    Turn { pause: :morning, step: :set_hour(:midnight) },
    Turn { pause: none, step: :add_break(0, 0) },
    Turn { pause: none, step: :set_hour(:midnight) },
  ])
}

test "they agree as chapters are added to a finished book, until it can be reopened" {
  compare([
    Turn { pause: none, step: :toggle_finished },
    Turn { pause: :week, step: :write },
    Turn { pause: :week, step: :write },
    Turn { pause: :week, step: :add_break(0, 4) },
    Turn { pause: :day, step: :cancel_break(0) },
    Turn { pause: :week, step: :write_two },
    Turn { pause: none, step: :toggle_finished },
    Turn { pause: none, step: :write },
    Turn { pause: none, step: :toggle_finished },
  ])
}

test "they agree as support runs out, around a midnight release and changes of zone and tier" {
  compare([
    Turn { pause: none, step: :write_two },
    Turn { pause: none, step: :set_every_day },
    Turn { pause: :hour, step: :set_hour(:midnight) },
    Turn { pause: none, step: :move_until(:bo, :patron, 1) },
    Turn { pause: none, step: :move_until(:ann, :friend, 2) },
    Turn { pause: :day, step: :set_place(:honolulu) },
    Turn { pause: none, step: :move_until(:ann, :patron, 1) },
    Turn { pause: :day, step: :set_lead(:patron, 3) },
    Turn { pause: :day, step: :write_two },
    Turn { pause: none, step: :move_until(:bo, :friend, 0) },
    Turn { pause: :morning, step: :remove_tier(:friend) },
    Turn { pause: :week, step: :remove_tier(:patron) },
    Turn { pause: none, step: :move_to_free(:ann) },
  ])
}

test "they agree on extra days, as the zone, the breaks and the usual days change around them" {
  compare([
    Turn { pause: none, step: :write_two },
    Turn { pause: none, step: :add_extra_day(0) },
    Turn { pause: none, step: :set_hour(:eleven_at_night) },
    Turn { pause: none, step: :add_extra_day(0) },
    Turn { pause: none, step: :add_extra_day(2) },
    Turn { pause: none, step: :add_extra_day(3) },
    Turn { pause: none, step: :move_until(:bo, :patron, 2) },
    Turn { pause: :hour, step: :set_place(:kiritimati) },
    Turn { pause: :day, step: :set_place(:kiritimati) },
    Turn { pause: :day, step: :set_place(:honolulu) },
    Turn { pause: none, step: :remove_extra_day(1) },
    Turn { pause: none, step: :add_break(2, 0) },
    Turn { pause: none, step: :add_extra_day(4) },
    Turn { pause: :morning, step: :cancel_break(0) },
    Turn { pause: none, step: :set_every_day },
    Turn { pause: none, step: :remove_extra_day(0) },
    Turn { pause: :week, step: :remove_extra_day(0) },
  ])
}

fn compare(turns: [Turn]) {
  play(() => {
    (author, clients) = (signed_in("author"), [anonymous(), joined("ann"), joined("bo")])
    var model = ByHand { readers: ["visitor", "ann", "bo"].map(name => Reader { name }) }
    for step in launch() { expect take_step(author, edit model, step) }
    for turn in turns {
      if turn.pause is some(span) {
        for _ in 0..span.hours { model.wait_an_hour() }
        wait_for_moment(model.now + 30m)
        expect_agreement(author, clients, model)
      }

      if take_step(author, edit model, turn.step) { expect_agreement(author, clients, model) }
    }
  })
}

// There are six chapters. Ann is a Friend, one ahead, and Bo is a Patron, three ahead.
fn launch() -> List<Step> {
  [
    :write_two, :write_two, :write_two, :set_lead(:friend, 0), :set_lead(:patron, 2),
    :move_reader(:ann, :friend), :move_reader(:bo, :patron), :set_start(0),
  ]
}

// Returns whether the step was accepted.
fn take_step(author: TestClient, edit model: ByHand, step: Step) -> Bool {
  var changed = copy model, makes_sense = true, is_accepted = true
  send_step(author, edit changed, step, edit makes_sense) catch refusal {
    expect refusal.kind is :invalid
    is_accepted = false
  }

  expect is_accepted == (makes_sense and model.accepts(changed))
  if is_accepted {
    model = changed
    model.hand_out()
  }

  is_accepted
}

// Changes the model, and then asks the server for the same change.
fn send_step(author: TestClient, edit model: ByHand, step: Step, edit makes_sense: Bool) {
  match step {
    :write => write(author, edit model)
    :write_two => for _ in 0..2 { write(author, edit model) }
    :take_out(back) => if back < model.titles.size {
      title = model.titles.remove(model.titles.size - 1 - back)
      author.send(Server.queue.take_out(chapter_id(author, title)))
    }
    :move_last_ahead_of(back) => if back < model.titles.size - 1 {
      last = model.titles.remove(model.titles.size - 1)
      place = model.titles.size - 1 - back
      model.titles.insert(place, last)
      author.send(
        Server.queue.move(chapter_id(author, last), chapter_id(author, model.titles[place + 1]))
      )
    }
    :set_lead(level, less_one) => {
      (is_new, terms) =
        (not model.leads.has(level.label), Terms { name: level.label, lead: less_one + 1 })
      model.leads[level.label] = terms.lead
      if is_new {
        author.send(Server.tiers.add(terms))
      } else {
        set_lead(author, level.label, terms.lead)
      }
    }
    :remove_tier(level) => if model.leads.swap_remove(level.label) is not none {
      for edit reader in model.readers {
        if reader.tier == level.label { reader = Reader { ..reader, tier: "Free", last_day: none } }
      }

      author.send(Server.tiers.remove(Seen.of(tier_named(author, level.label))))
    }
    :move_reader(person, level) => if model.leads.has(level.label) {
      model.move(Int(person) + 1, level.label, none)
      move_to(author, person.name, level.label)
    }
    :move_until(person, level, away) => if model.leads.has(level.label) {
      model.move(Int(person) + 1, level.label, days_on(model, away))
      move_to(author, person.name, level.label, through: "{days_on(model, away)}")
    }
    :move_to_free(person) => {
      model.move(Int(person) + 1, "Free", none)
      move_to(author, person.name, "Free")
    }
    :set_days(one, other) => {
      model.days = [one, other]
      change_rhythm(author, it => it.days = model.days)
    }
    :set_every_day => {
      model.days = Weekday.all
      change_rhythm(author, it => it.days = model.days)
    }
    :set_hour(hour) => {
      model.hour = hour.number
      change_rhythm(author, it => it.time = clock("{model.hour.zero_pad(2)}:00"))
    }
    :set_place(place) => {
      model.place = place
      change_rhythm(author, it => it.zone = place.zone_name)
    }
    :set_start(away) => {
      model.starts_on = away.map(days => days_on(model, days))
      change_rhythm(author, it => it.starts_on = model.starts_on)
    }
    :add_break(away, length) => {
      (first, last) = (days_on(model, away), days_on(model, away + 2 * length))
      makes_sense = model.has_room_for_break(first, last)
      model.breaks.push((first, last))
      author.send(Server.planning.add_break(first, last, ""))
    }
    :cancel_break(pick) => {
      coming = author.send(Server.planning.current()).breaks
      if coming.is_empty() { return }
      pause = coming[pick % coming.size]
      model.breaks.retain(((first, _)) => first != pause.first)
      author.send(Server.planning.cancel_break(pause.id))
    }
    :add_extra_day(away) => {
      day = days_on(model, away)
      makes_sense = model.has_room_for_extra(day)
      model.extra_days.push(day)
      author.send(Server.extra_days.add(day))
    }
    :remove_extra_day(back) => if not model.extra_days.is_empty() {
      day = model.extra_days.remove(model.extra_days.size - 1 - back % model.extra_days.size)
      makes_sense = model.is_to_come(day)
      author.send(Server.extra_days.remove(day))
    }
    :toggle_finished => {
      model.is_finished = not model.is_finished
      author.send(Server.planning.set_finished(model.is_finished))
    }
  }
}

fn days_on(model: ByHand, days: Int) -> Date {
  model.today().plus_days(days) else panic("too late")
}

fn write(author: TestClient, edit model: ByHand) {
  model.written += 1
  title: Text = "Part {model.written}"
  model.titles.push(title)
  written = Manuscript { title, text: "The text of {title}." }

  // She's asked about just the tiers that get it at once, and has to agree to each of them.
  owed = author.send(Server.queue.tiers_owed())
  expect owed.map(tier => tier.name).sorted()
    == model.leads.keys().filter(tier => model.reach(tier) == model.titles.size).sorted()
  agreed = owed.map(tier => tier.id)
  for left_out in agreed {
    others = agreed.filter(id => id != left_out)
    expect author.send(Server.chapters.add(written, true, agreed: others)) fails e
      and e.code == "needs_a_yes"
  }

  author.send(Server.chapters.add(written, true, agreed: agreed))
}

fn chapter_id(author: TestClient, title: Str) -> Text {
  shelves = author.send(Server.queue.shelves())
  placed = (shelves.out + shelves.queued).first_where(it => it.entry.title == title)
  copy (placed else panic("it isn't in the book")).entry.id
}

fn expect_agreement(author: TestClient, clients: [TestClient], model: ByHand) {
  (releases, dry_day) = model.future()
  for i, reader in model.readers {
    expect clients[i].send(Server.reading.contents()).map(it => it.title)
      == model.titles[..reader.has]

    has_ended = model.is_finished and reader.has == model.titles.size and model.free > 0
    next: Wait = match releases.first_where(later => later.readers[i].has > reader.has) {
      some(later) => :until(later.now)
      none if model.starts_on is none => :no_start
      none => if has_ended { :book_ended } else { :no_date }
    }

    standing = clients[i].send(Server.reading.standing())
    expect standing.support.tier_name == reader.tier and standing.next == next
    expect standing.support.last_day == reader.last_day
    expect standing.on_renewal == sooner_on_renewal(model, i, next)
    expect standing.breaks.map(it => (it.first, it.last))
      == model.breaks.filter(((_, last)) => last >= model.today()).sorted()
    expect standing.support.has_kept == (reader.has > model.reach(reader.tier))
  }

  expect author.send(Server.desk.runway()) == runway_by_hand(model, releases, dry_day)
  expect author.send(Server.extra_days.coming()).map(it => it.day)
    == model.extra_days.filter(day => model.is_to_come(day)).sorted()

  forecast = author.send(Server.forecast.current())
  expect forecast.rows.map(row => row.title) == model.titles[model.free..]
  expect forecast.lanes.size == model.leads.size + 1
  for i, lane in forecast.lanes {
    tier = lane.rung.name
    expect lane.rung.reach == model.reach(tier)
      and lane.dated == (releases.last() else model).reach(tier)
    for row in forecast.rows {
      is_out = row.number <= model.reach(tier)
      day = if is_out {
        none
      } else {
        releases.first_where(later => later.reach(tier) >= row.number)?.today()
      }

      expect row.dates[i].is_out == is_out and row.dates[i].day == day
    }
  }
}

fn sooner_on_renewal(model: ByHand, index: Int, next: Wait) -> Moment? {
  if model.readers[index].last_day is none { return none }
  var renewed = copy model
  renewed.readers[index].last_day = none
  opening =
    try renewed.future().0.first_where(it => it.readers[index].has > model.readers[index].has)
  if next is :until(at) and at <= opening.now { none } else { opening.now }
}

fn runway_by_hand(model: ByHand, releases: [ByHand], dry_day: Date?) -> Runway {
  day = dry_day else return :not_scheduled
  if model.is_finished {
    to_reopen = model.chapters_to_reopen()
    return if releases.last() is some(last) {
      :ends(last.today(), to_reopen)
    } else {
      :ended(to_reopen)
    }
  }

  :runs_dry(DrySpell {
    day,
    days_away: time.days_between(model.today(), day),
    releases_left: releases.size,
    next_release: releases.first()?.today(),
  })
}
