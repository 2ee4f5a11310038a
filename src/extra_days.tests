// There are 40 chapters, on Tuesdays and Fridays at 09:00 UTC from March 2. With no extra day,
// chapter 5 is free on March 16, and the queue runs dry on June 15.
import test_tabs { css }
import server/scenarios { TestClient, anonymous, becomes_true, kill, start, wait }
import ./helpers {
  add_day, change_rhythm, clock, date, joined, last_open, moment, nine, noon, serial_of, signed_in,
  start_on, supporter, take_break, told, wait_until, with_cy, write_chapters,
}
import ./desk
import ./forecast
import ./main { play }
import ./planning { Rhythm }
import ./reading { Wait }

with scenarios, test_tabs

fn remove_day(author: TestClient, day: Str) { author.send(Server.extra_days.remove(date(day))) }

fn listed(author: TestClient) -> List<Text> {
  author.send(Server.extra_days.coming()).map(it => "{it.day} {it.outcome.name}")
}

fn dry_day(author: TestClient) -> Date {
  :runs_dry(dry) = author.send(Server.desk.runway()) else panic("it doesn't run dry")
  dry.day
}

fn free_wait(number: Int) -> Wait {
  :shut(wait, _) = anonymous().send(Server.reading.chapter(number)) else panic("it's open")
  wait
}

// Returns the author, and then a free reader, a Friend and a Patron.
fn on_march_10() -> (TestClient, List<TestClient>) {
  author = serial_of(40)
  readers = [anonymous(), supporter(author, "bo", "Friend"), supporter(author, "cy", "Patron")]
  noon("03-10")
  (author, readers)
}

test "every tier gets a chapter on an extra day, and each later one a release sooner" {
  play(() => {
    (author, readers) = on_march_10()
    expect dry_day(author) == date("2027-06-15")
    add_day(author, "2027-03-14")
    expect dry_day(author) == date("2027-06-11")
    noon("03-13")
    expect told(readers[0]) == ("Free", 4, :until(nine("03-14")), none)
    expect listed(author) == ["2027-03-14 extra_release"]
    noon("03-14")
    expect readers.map(last_open) == [5, 8, 15] and listed(author).is_empty()
    noon("03-16")
    expect readers.map(last_open) == [6, 9, 16]
  })
}

test "removing an extra day puts every date back" {
  play(() => {
    (author, _) = on_march_10()
    noon("03-13")
    never_added = author.send(Server.forecast.current())
    add_day(author, "2027-03-14")
    remove_day(author, "2027-03-14")
    expect author.send(Server.forecast.current()) == never_added
  })
}

test "an extra day can be removed until its time comes" {
  play(() => {
    (author, _) = on_march_10()
    add_day(author, "2027-03-14")
    wait_until(each("2027-03-13T12:00", "2027-03-14T08:59"))
    remove_day(author, "2027-03-14")
    remove_day(author, "2027-03-14")  // It's already gone, so this does nothing.
    expect free_wait(5) == :until(nine("03-16")) and dry_day(author) == date("2027-06-15")
  })
}

test "after that it's too late, even if she moves her time to the evening" {
  play(() => {
    (author, readers) = on_march_10()
    add_day(author, "2027-03-14")
    noon("03-14")
    if each(true, false) { change_rhythm(author, it => it.time = clock("18:00")) }
    expect remove_day(author, "2027-03-14") fails e and e.message.starts_with("It's too late")
    expect dry_day(author) == date("2027-06-11") and listed(author).is_empty()
    noon("03-15")
    expect last_open(readers[0]) == 5
  })
}

test "today can be added before her usual time" {
  play(() => {
    author = serial_of(40)
    wait_until("2027-03-10T08:00")
    add_day(author, "2027-03-10")
    wait_until("2027-03-10T08:59")
    expect last_open(anonymous()) == 3
    wait_until("2027-03-10T09:00")
    expect last_open(anonymous()) == 4
  })
}

test "a day that can't be extra is refused, with the reason" {
  play(() => {
    (author, _) = on_march_10()
    add_day(author, "2027-03-14")
    take_break(author, "2027-03-20", "2027-03-21")
    for (day, reason) in [
      ("2027-03-10", "Your usual time has already passed today."),
      ("2027-03-08", "That day has already passed."),
      ("2027-03-12", "That's already one of your usual release days."),
      ("2027-03-14", "You've already added that day."),
      ("2027-03-21", "That day is in a planned break, when nothing goes out."),
      ("2032-03-11", "Choose a day in the next 5 years."),
      ("2033-03-17", "Choose a day in the next 5 years."),
      ("9999-12-31", "Choose a day in the next 5 years."),
    ] {
      expect add_day(author, day) fails e and e.message == reason
    }

    add_day(author, "2032-03-10")
    expect listed(author) == ["2027-03-14 extra_release", "2032-03-10 no_chapter"]
  })
}

test "a day that has had its chapter can't be given another" {
  play(() => {
    author = serial_of(40)
    noon("03-09")
    change_rhythm(author, it => it = Rhythm { ..it, days: [:friday], time: clock("18:00") })
    expect add_day(author, "2027-03-09") fails e
      and e.message == "That day's chapter is already out."
  })
}

test "only an author can add or remove one" {
  play(() => {
    (author, readers) = on_march_10()
    add_day(author, "2027-03-14")
    for reader in readers[1..].list() + [joined("ann")] {
      expect add_day(reader, "2027-03-15") fails e and e.kind is :forbidden
      expect remove_day(reader, "2027-03-14") fails e and e.kind is :forbidden
    }

    expect add_day(anonymous(), "2027-03-15") fails _
    expect remove_day(anonymous(), "2027-03-14") fails _
    expect listed(author) == ["2027-03-14 extra_release"]
  })
}

test "a supporter gets an extra day's chapter through their last day, and not after it" {
  play(() => {
    (author, cy) = with_cy()
    noon("03-26")
    is_in_time = each(true, false)
    add_day(author, if is_in_time { "2027-03-31" } else { "2027-04-01" })
    noon("03-31")
    expect told(cy)
      == if is_in_time {
        ("Patron", 20, :until(nine("05-07")), nine("04-02"))
      } else {
        ("Patron", 19, :until(nine("05-04")), nine("04-01"))
      }
  })
}

test "an extra day whose weekday becomes usual has one release, and counts again afterward" {
  play(() => {
    (author, readers) = on_march_10()
    for day in ["2027-03-14", "2027-03-21"] { add_day(author, day) }
    change_rhythm(author, it => it.days = [:tuesday, :friday, :sunday])
    noon("03-15")
    expect last_open(readers[0]) == 5 and listed(author) == ["2027-03-21 usual_release"]
    change_rhythm(author, it => it.days = [:tuesday, :friday])
    expect free_wait(8) == :until(nine("03-21"))
  })
}

test "an extra day follows a new time and zone" {
  play(() => {
    (author, _) = on_march_10()
    add_day(author, "2027-03-14")
    change_rhythm(author, it => it = Rhythm {
      ..it,
      time: clock("18:00"),
      zone: "America/New_York",
    })

    expect free_wait(4) == :until(moment("2027-03-12T23:00"))
    expect free_wait(5) == :until(moment("2027-03-14T22:00"))

    wait_until("2027-03-14T21:00")
    expect change_rhythm(author, it => it.time = clock("09:00")) fails e
      and e.message.starts_with("That would skip the release on 2027-03-14")
  })
}

test "several are listed soonest first, and go out while the server is off" {
  play(() => {
    (author, readers) = on_march_10()
    for day in ["2027-03-15", "2027-03-14"] { add_day(author, day) }
    expect listed(author) == ["2027-03-14 extra_release", "2027-03-15 extra_release"]
    expect dry_day(author) == date("2027-06-08")
    noon("03-13")
    kill()
    noon("03-17")
    start([])
    expect readers.map(last_open) == [7, 10, 17]
  })
}

test "a break that's planned over an extra day silences it, until it's canceled" {
  play(() => {
    (author, _) = on_march_10()
    add_day(author, "2027-03-14")
    take_break(author, "2027-03-13", "2027-03-15")
    expect listed(author) == ["2027-03-14 in_break"] and free_wait(5) == :until(nine("03-16"))
    author.send(Server.planning.cancel_break(author.send(Server.planning.current()).breaks[0].id))
    expect free_wait(5) == :until(nine("03-14"))
  })
}

test "a bonus goes out between two breaks that are planned around it" {
  play(() => {
    (author, _) = on_march_10()
    take_break(author, "2027-03-11", "2027-03-13")
    take_break(author, "2027-03-15", "2027-03-20")
    add_day(author, "2027-03-14")
    expect [4, 5].map(free_wait) == [Wait.until(nine("03-14")), Wait.until(nine("03-23"))]
  })
}

test "an extra day waits for the start, and can be the first release" {
  play(() => {
    author = signed_in("author")
    write_chapters(author, 1, 3)
    add_day(author, "2027-03-14")
    expect listed(author) == ["2027-03-14 no_start"] and free_wait(1) == :no_start
    start_on(author, "2027-03-15")
    expect listed(author) == ["2027-03-14 before_start"] and free_wait(1) == :until(nine("03-16"))
    expect add_day(author, "2027-03-13") fails e
      and e.message == "That day is before your start, when nothing goes out."
    start_on(author, "2027-03-14")
    expect free_wait(1) == :until(nine("03-14"))
  })
}

test "the queue can run dry on an extra day, which isn't made up" {
  play(() => {
    author = serial_of(14)
    add_day(author, "2027-03-14")
    expect dry_day(author) == date("2027-03-14") and listed(author) == ["2027-03-14 no_chapter"]
    noon("03-14")
    expect remove_day(author, "2027-03-14") fails e and e.message.starts_with("It's too late")
    write_chapters(author, 15, 15)
    expect told(anonymous()) == ("Free", 4, :until(nine("03-16")), none)
  })
}

// ## On the screens

test "she adds and removes extra days on Schedule, and sees the dry day move" {
  play(() => {
    tab = on_march_10().0.open_tab("/desk/schedule")
    expect tab.is_visible("No extra days are planned.")
    for day in ["2027-03-15", "2027-03-14", "2027-03-12"] {
      tab.type("Extra day", day)
      tab.click("Add extra day")
    }

    expect tab.is_visible("That's already one of your usual release days.")
    expect tab.texts(css("#extra-days li div")) == ["Sun, Mar 14, 2027", "Mon, Mar 15, 2027"]
    expect tab.texts(css(".runway-note")) == ["Your queue runs dry on Tue, Jun 8, 2027."]
    tab.click("Remove the extra day of Mon, Mar 15, 2027")
    expect tab.texts(css("#extra-days li div")) == ["Sun, Mar 14, 2027"]
    expect tab.texts(css(".runway-note")) == ["Your queue runs dry on Fri, Jun 11, 2027."]
  })
}

test "a screen that's out of date is told that it's too late" {
  play(() => {
    (author, _) = on_march_10()
    add_day(author, "2027-03-14")
    wait_until("2027-03-14T08:59")
    tab = author.open_tab("/desk/schedule")
    wait(55s)

    // The screen would catch up by itself, so she presses while it's offline.
    tab.set_network(:offline)
    wait(10s)
    tab.click("Remove the extra day of Sun, Mar 14, 2027")
    tab.set_network(:ok)
    too_late = "It's too late to remove that day, since its time has come."
    expect becomes_true(30s, () => tab.is_visible(too_late))
    expect becomes_true(2m, () => tab.is_visible("No extra days are planned."))
    expect dry_day(author) == date("2027-06-11")
  })
}

test "Schedule says which extra days would add no release" {
  play(() => {
    author = signed_in("author")
    write_chapters(author, 1, 3)
    for day in ["03", "07", "08", "20"] { add_day(author, "2027-03-{day}") }
    tab = author.open_tab("/desk/schedule")
    expect tab.texts(css("#extra-days small"))
      == List.filled(4, Text("Nothing goes out until you choose a day to start."))

    start_on(author, "2027-03-04")
    take_break(author, "2027-03-07", "2027-03-07")
    change_rhythm(author, it => it.days = [:monday, :friday])
    tab.reload()
    expect tab.texts(css("#extra-days small")) == [
      "It's before your start, so nothing goes out.",
      "It's in a break, so nothing goes out.",
      "It's now a usual day too, and has just one release.",
      "No chapter is queued for it.",
    ]
  })
}
