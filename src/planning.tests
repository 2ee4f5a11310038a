import test_tabs { css, open_blank_tab }
import server/scenarios { TestClient, anonymous, wait }
import ./helpers {
  add_day, change_rhythm, clock, date, last_open, moment, move_to, queued, serial_of,
  sign_in_by_form, signed_in, start_on, supporter, take_break, wait_until, write_chapters,
}
import ./main { play }
import ./queue
import ./reading

with scenarios, test_tabs

fn serial_without_tiers(chapters: Int) -> TestClient {
  author = signed_in("author")
  write_chapters(author, 1, chapters)
  start_on(author, "2027-03-01")
  author
}

test "the author chooses her days and her zone, and each queued chapter gets a date" {
  play(() => {
    author = signed_in("author")
    tab = author.open_tab("/desk/schedule")
    tab.click("Tue")
    tab.click("Wed")
    tab.type("Time", "18:30")
    tab.type("Time zone", "new york")
    tab.click("America/New York")
    tab.type("Start on", "2027-03-04")
    tab.click("Save schedule")
    expect tab.is_visible("The first release needs a chapter, and the queue would be empty.")

    write_chapters(author, 1, 2)
    tab.click("Save schedule")
    saved = author.send(Server.planning.current()).rhythm
    expect saved.time == clock("18:30") and saved.zone == "America/New_York"
    tab.click("Chapters")
    expect tab.texts(css(".first-day")) == ["Fri, Mar 5, 2027", "Wed, Mar 10, 2027"]
  })
}

test "the time zone starts out as that of the author's device" {
  play(() => {
    tab = open_blank_tab()
    tab.set_time_zone("Europe/Lisbon")
    tab.visit("/desk/schedule")
    sign_in_by_form(tab, "author", "a-password")
    tab.click("Save schedule")
    expect signed_in("author").send(Server.planning.current()).rhythm.zone == "Europe/Lisbon"
  })
}

test "a break puts off the chapters, and canceling it brings them back" {
  play(() => {
    author = serial_without_tiers(3)
    tab = author.open_tab("/desk/schedule")
    tab.type("First day off", "2027-03-05")
    tab.type("Last day off", "2027-03-09")
    tab.click("Add break")
    expect tab.texts(css("#breaks li span")) == ["Mar 5 – Mar 9, 2027"]
    tab.click("Chapters")
    expect tab.texts(css(".first-day"))
      == ["Tue, Mar 2, 2027", "Fri, Mar 12, 2027", "Tue, Mar 16, 2027"]

    tab.click("Schedule")
    tab.click("Cancel the break of Mar 5 – Mar 9, 2027")
    tab.click("Chapters")
    expect tab.texts(css(".first-day"))
      == ["Tue, Mar 2, 2027", "Fri, Mar 5, 2027", "Tue, Mar 9, 2027"]
  })
}

test "a break that makes no sense is refused, with the reason" {
  play(() => {
    author = serial_without_tiers(3)
    take_break(author, "2027-04-01", "2027-04-10")
    wait(25h)
    for (first, last, reason) in [
      ("2027-03-01", "2027-03-05", "That day has already passed."),
      ("2027-03-02", "2027-03-05", "That day's chapter is already out. Begin the day after."),
      ("2027-03-09", "2027-03-08", "A break can't end before it begins."),
      ("2027-05-01", "9999-12-31", "Choose a day in the next 5 years."),
      ("2027-04-10", "2027-04-12", "That overlaps a break that you've already planned."),
      ("2027-03-20", "2027-04-01", "That overlaps a break that you've already planned."),
    ] {
      expect take_break(author, first, last) fails e and e.message == reason
    }
  })
}

test "a start or a break can be up to 1,830 days away" {
  play(() => {
    (author, too_far) = (serial_without_tiers(3), "Choose a day in the next 5 years.")
    expect time.days_between(date("2027-03-01"), date("2032-03-04")) == 1_830
    expect start_on(author, "2032-03-05") fails e and e.message == too_far
    expect take_break(author, "2032-03-04", "2032-03-05") fails e and e.message == too_far
    start_on(author, "2032-03-04")
    take_break(author, "2032-03-04", "2032-03-04")
  })
}

test "on a leap day, five years end on February 28, and 1,830 days on March 4" {
  play(() => {
    _ = supporter(serial_of(40), "cy", "Patron")
    wait_until("2028-02-29T12:00")
    (author, too_far) = (signed_in("author"), "Choose a day in the next 5 years.")
    expect move_to(author, "cy", "Patron", through: "2033-03-01") fails e and e.message == too_far
    expect add_day(author, "2033-03-01") fails e and e.message == too_far
    expect take_break(author, "2033-03-05", "2033-03-05") fails e and e.message == too_far
    move_to(author, "cy", "Patron", through: "2033-02-28")
    add_day(author, "2033-02-28")
    take_break(author, "2033-03-04", "2033-03-04")
  })
}

test "a serial can't start in the past, in no known zone, or a second time" {
  play(() => {
    author = serial_without_tiers(3)
    expect start_on(author, "2027-02-28") fails e and e.message == "That day has already passed."
    expect change_rhythm(author, it => it.zone = "Mars/Olympus") fails e
      and e.message == "Choose a time zone from the list."

    wait(25h)
    expect not author.open_tab("/desk/schedule").is_visible("Start on")
    expect start_on(author, "2027-04-01") fails e
      and e.message == "The serial has already begun. To pause it, plan a break."
  })
}

test "a new time or zone that would skip today's chapter has to wait until that's out" {
  play(() => {
    author = serial_without_tiers(3)
    was = author.send(Server.planning.current()).rhythm
    earlier = each(Rhythm { ..was, time: clock("08:00") }, Rhythm { ..was, zone: "Europe/Paris" })
    wait_until("2027-03-05T08:30")
    expect change_rhythm(author, it => it = earlier) fails e
      and e.message.starts_with("That would skip the release on 2027-03-05")

    wait_until("2027-03-05T09:30")
    change_rhythm(author, it => it = earlier)
    expect last_open(anonymous()) == 2
    expect anonymous().send(Server.reading.standing()).next == :until(moment("2027-03-09T08:00"))
  })
}

test "today's release can still be brought forward, or be called off on purpose" {
  play(() => {
    author = serial_without_tiers(3)
    was = author.send(Server.planning.current()).rhythm
    wait_until("2027-03-05T08:30")
    (rhythm, next) = match each("sooner", "other days", "break") {
      "sooner" => (Rhythm { ..was, time: clock("08:45") }, "2027-03-05T08:45")
      "other days" => (Rhythm { ..was, time: clock("08:00"), days: [:monday] }, "2027-03-08T08:00")
      else => {
        take_break(author, "2027-03-05", "2027-03-05")
        (Rhythm { ..was, time: clock("08:00") }, "2027-03-09T08:00")
      }
    }

    change_rhythm(author, it => it = rhythm)
    expect anonymous().send(Server.reading.standing()).next == :until(moment(next))
  })
}

test "a day that has had no release can still have one, if she moves her time to later that day" {
  play(() => {
    author = serial_without_tiers(1)
    wait_until("2027-03-05T12:00")  // The queue was dry at 09:00.
    write_chapters(author, 2, 2)
    expect anonymous().send(Server.reading.standing()).next == :until(moment("2027-03-09T09:00"))
    change_rhythm(author, it => it.time = clock("18:00"))
    expect anonymous().send(Server.reading.standing()).next == :until(moment("2027-03-05T18:00"))
  })
}

test "a chapter that went out while the queue was on screen can't be moved or withdrawn" {
  play(() => {
    author = serial_without_tiers(3)
    seen = queued(author)
    wait(25h)
    for call in [
      Server.queue.take_out(seen[0].id),
      Server.queue.move(seen[0].id, none),
      Server.queue.move(seen[2].id, seen[0].id),
    ] {
      expect author.send(call) fails e
        and e.message == "Readers already have that chapter, so it has to stay where it is."
    }

    tab = author.open_tab("/desk/chapters")
    expect tab.texts(css("#out a")) == ["Part 1"]
      and tab.texts(css("#queue a")) == ["Part 2", "Part 3"]
  })
}
