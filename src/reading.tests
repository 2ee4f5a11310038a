// The releases are on Tuesdays and Fridays at 09:00 UTC: March 2, 5, 9, 12, 16, 19 and so on.
import test_tabs { css, open_blank_tab, open_tab }
import server/scenarios { anonymous, becomes_true, wait }
import ./chapters { Manuscript }
import ./helpers {
  id_of, joined, last_open, moment, move_to, noon, save_elsewhere, serial_of, set_lead,
  sign_in_by_form, signed_in, start_on, supporter, take_break, wait_until, write_chapters,
}
import ./main { play }
import ./people
import ./planning
import ./queue

with scenarios, test_tabs

test "each tier can open just its own chapters, and sees the date of its next one" {
  play(() => {
    author = serial_of(14)
    (ann, bo, cy) =
      (joined("ann"), supporter(author, "bo", "Friend"), supporter(author, "cy", "Patron"))
    everyone = [anonymous(), ann, bo, cy]
    expect everyone.map(last_open) == [0, 0, 0, 0]
    wait_until("2027-03-05T10:00")
    expect everyone.map(last_open) == [2, 2, 5, 12]

    tab = everyone[2].open_tab("/")
    expect tab.texts(css("#contents .title")) == ["Part 1", "Part 2", "Part 3", "Part 4", "Part 5"]
    expect tab.texts(css(".waiting .eyebrow, .when"))
      == ["Chapter 6 opens for you", "Tuesday, March 9, 2027"]
    expect tab.texts(css(".ladder li > span"))
      == ["Up to chapter 2", "Up to chapter 5", "Up to chapter 12"]
    expect tab.texts(css(".ladder small")) == ["3 chapters ahead", "10 chapters ahead"]
    expect tab.texts(css(".ladder span:has(.badge)")) == ["Friend You"]
  })
}

test "a reader turns the pages until they reach one that isn't theirs yet" {
  play(() => {
    _ = serial_of(14)
    wait_until("2027-03-05T10:00")
    tab = open_tab("/")
    tab.click("Start reading")
    tab.click("Next chapter")
    expect tab.texts(css("h1, .prose p")) == ["Part 2", "The text of part 2."]
    expect not tab.is_visible("Next chapter") and tab.is_visible("Tuesday, March 9, 2027")
    tab.click("Previous chapter")
    expect tab.is_visible("Part 1") and not tab.is_visible("Previous chapter")

    tab.visit("/read/4")
    expect tab.is_visible("Friday, March 12, 2027") and not tab.received_text().contains("Part 4")
    tab.visit("/read/{each(5, Int.max_value())}")
    expect tab.is_visible("No date yet")
    tab.visit("/read/0")
    expect tab.is_visible("There's no such chapter.")
  })
}

test "a chapter opens by the clock, on a screen that's already showing, in the reader's zone" {
  play(() => {
    _ = serial_of(14)
    wait_until("2027-03-02T08:59")
    tab = open_blank_tab()
    tab.set_time_zone("Pacific/Honolulu")
    tab.visit("/read/1")
    expect tab.is_visible("Monday, March 1, 2027") and tab.has_text(css(".waiting"), "11:00")
    wait(50s)
    expect not tab.is_visible("Part 1")
    expect becomes_true(15s, () => tab.is_visible("The text of part 1."))
  })
}

test "a reader who moves down keeps their chapters, and is told when more will come" {
  play(() => {
    author = serial_of(22)
    cy = supporter(author, "cy", "Patron")
    wait_until("2027-03-02T10:00")
    if each(true, false) { move_to(author, "cy", "Friend") } else { set_lead(author, "Patron", 3) }
    expect last_open(cy) == 11
    expect last_open(supporter(author, "di", "Friend")) == 4

    // A lead of three reaches chapter 12 at the ninth release.
    tab = cy.open_tab("/")
    expect tab.is_visible("Tuesday, March 30, 2027")
      and tab.has_text(css("aside.card"), "You keep chapters 1–11")
    tab.close()
    wait_until("2027-03-30T08:00")
    expect last_open(cy) == 11
    wait_until("2027-03-30T10:00")
    expect last_open(cy) == 12
  })
}

test "readers are told of a break, a dry queue and the end of the book" {
  play(() => {
    author = serial_of(11)
    cy = supporter(author, "cy", "Patron")
    take_break(author, "2027-03-04", "2027-03-10")
    wait_until("2027-03-03T10:00")
    tab = cy.open_tab("/")
    expect tab.is_visible("No date yet") and tab.is_visible("Moving house")
    expect tab.has_text(css(".break"), "Planned break: Mar 4 – Mar 10, 2027")

    write_chapters(author, 12, 12)
    expect becomes_true(5s, () => tab.is_visible("Friday, March 12, 2027"))
    author.send(Server.planning.set_finished(true))
    tab.close()
    wait_until("2027-03-12T10:00")
    expect cy.open_tab("/").texts(css(".when, .break")) == ["The end"]
    expect anonymous().send(Server.reading.standing()).next == :until(moment("2027-03-16T09:00"))
  })
}

test "each of a break's dates stays on one line, however wide the window is" {
  play(() => {
    author = serial_of(11)
    take_break(author, "2027-12-21", "2028-01-21")
    tab = author.open_tab(each("/", "/desk/schedule"))
    expect tab.texts(css("time")) == ["Dec 21, 2027", "Jan 21, 2028"]
    for width in [240, 280, 320, 360, 1280] {
      tab.resize(width, 800)
      expect tab.bounding_boxes(css("time")).all(box => box.height < 25.0)
    }
  })
}

test "before there's a start, readers are told that, however much she has written" {
  play(() => {
    author = signed_in("author")
    write_chapters(author, 1, each(0, 14))
    if each(true, false) { author.send(Server.planning.set_finished(true)) }
    (address, number) = each(("/", 1), ("/read/3", 3), ("/read/15", 15))
    expect open_tab(address).texts(css(".waiting p"))
      == ["Chapter {number}", "No date yet", "The author hasn't chosen a start date yet."]
  })
}

test "once there's a start, a chapter with no date waits for her to write" {
  play(() => {
    cy = supporter(serial_of(11), "cy", "Patron")
    wait_until("2027-03-03T10:00")
    expect cy.open_tab(each("/", "/read/11", "/read/12")).texts(css(".waiting p")) == [
      "Chapter 12",
      "No date yet",
      "It'll have one as soon as the author has written far enough ahead.",
    ]
  })
}

test "a reader's place is kept for them, on any device" {
  play(() => {
    (author, ann) = (serial_of(14), joined("ann"))
    bo = supporter(author, "bo", "Friend")
    wait_until("2027-03-02T10:00")
    tab = bo.open_tab("/read/2")
    tab.click("Next chapter")
    tab.visit("/read/5")
    phone = bo.open_tab("/", browser: "phone")
    expect phone.texts(css(".ways-in a")) == ["Back to chapter 3", "On to chapter 4"]
    expect phone.texts(css("#contents a:has(.badge) .title")) == ["Part 3"]

    phone.click("On to chapter 4")
    phone.visit("/")
    expect phone.texts(css(".ways-in a")) == ["Back to chapter 4"]
    expect ann.open_tab("/").texts(css(".ways-in a")) == ["Start reading"]
    expect ann.send(Server.reading.set_bookmark(each(0, 2))) fails e
      and e.message == "That chapter isn't open to you yet."
  })
}

test "readers see a correction to a chapter that they already have" {
  play(() => {
    author = serial_of(11)
    wait_until("2027-03-02T10:00")
    id = author.send(Server.queue.shelves()).out[0].entry.id
    save_elsewhere(author, id, it => it = Manuscript { title: "Ebb", text: "Mended." })
    expect open_tab("/read/1").texts(css("h1, .prose p")) == ["Ebb", "Mended."]
  })
}

test "a disabled supporter reads as a visitor, and has their chapters again once enabled" {
  play(() => {
    author = serial_of(14)
    cy = supporter(author, "cy", "Patron")
    wait_until("2027-03-02T10:00")
    author.send(Server.people.set_disabled(id_of(author, "cy"), true))
    expect last_open(cy) == 1

    // They keep what their tier had, even if it's lowered while they're away.
    set_lead(author, "Patron", 5)
    author.send(Server.people.set_disabled(id_of(author, "cy"), false))
    expect last_open(signed_in("cy")) == 11
  })
}

test "the size of the text is remembered" {
  play(() => {
    _ = serial_of(11)
    wait_until("2027-03-02T10:00")
    tab = open_tab("/read/1")
    tab.click("Smaller text")
    tab.click("Smaller text")
    tab.reload()
    expect tab.is_disabled("Smaller text") and tab.is_enabled("Larger text")
  })
}

test "five presses make the text as large as it goes" {
  play(() => {
    _ = serial_of(40)
    noon("03-02")
    tab = open_tab("/read/1")
    for _ in 0..5 { tab.click("Larger text") }
    tab.reload()
    expect tab.is_disabled("Larger text") and tab.is_enabled("Smaller text")
  })
}

test "a supporter who follows a link to a chapter signs in, and is brought back to it" {
  play(() => {
    _ = supporter(serial_of(11), "bo", "Friend")
    wait_until("2027-03-02T10:00")
    tab = open_tab("/read/4")
    tab.click("Supporters can sign in to read ahead")
    sign_in_by_form(tab, "bo", "a-password")
    expect tab.address() == "/read/4" and tab.is_visible("The text of part 4.")
  })
}

test "a chapter comes with its reading time and the author's note" {
  play(() => {
    author = signed_in("author")
    written = Manuscript { title: "Ebb", text: "word ".repeat(1_000), note: "Thanks for reading." }
    author.send(Server.chapters.add(written, true))
    start_on(author, "2027-03-01")
    wait_until("2027-03-02T10:00")
    tab = open_tab("/")
    expect tab.texts(css("#contents small")) == ["5 min"]
    tab.click("Start reading")
    expect tab.is_visible("5 min read") and tab.is_visible("Thanks for reading.")
  })
}
