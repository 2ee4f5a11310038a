// The releases are on Tuesdays and Fridays at 09:00 UTC: March 2, 5, 9, 12, 16, 19 and so on.
import test_tabs { css, open_tab }
import server/scenarios { TestClient, becomes_true }
import ./helpers {
  draft, finished_book, joined, serial_of, sign_in_by_form, signed_in, take_break, wait_until,
  write_chapters,
}
import ./main { play }
import ./planning
import ./tiers { Terms }

with scenarios, test_tabs

fn headline(author: TestClient) -> List<Text> {
  tab = author.open_tab("/desk")
  lines = tab.texts(css(".headline > *"))
  tab.close()
  lines
}

test "a new author signs in, and is shown what's left to do" {
  play(() => {
    tab = open_tab("/sign-in")
    sign_in_by_form(tab, "author", "a-password")
    expect tab.is_visible("Get ready to launch") and tab.count(css(".done")) == 0

    author = signed_in("author")
    author.send(Server.tiers.add(Terms { name: "Friend", lead: 3 }))
    write_chapters(author, 1, 3)
    expect becomes_true(
      5s,
      () => tab.is_visible("The first release takes 4 chapters, and you've queued 3."),
    )
    expect tab.texts(css(".done a")) == ["Set up your tiers"]
    write_chapters(author, 4, 4)
    expect becomes_true(5s, () => tab.count(css(".done")) == 2)
  })
}

test "the desk counts down to the day that the queue runs dry" {
  play(() => {
    author = serial_of(14)
    wait_until("2027-03-03T12:00")
    expect headline(author) == [
      "Your queue runs dry on Tuesday, March 16, 2027",
      "That's 13 days away. You have enough for 3 more releases, beginning on Fri, Mar 5, 2027.",
    ]

    wait_until("2027-03-17T12:00")
    expect headline(author) == [
      "Your queue is empty",
      "Queue a chapter in time for Friday, March 19, 2027, or every tier will wait, with its lead intact.",
    ]

    // Four releases have happened, and the other ten take five weeks.
    author.send(Server.planning.set_finished(true))
    expect headline(author)[1] == "Free readers reach the end on Tuesday, April 20, 2027."
    wait_until("2027-04-20T12:00")
    expect headline(author)[1] == "Every reader has every chapter."
  })
}

test "a break or another chapter moves the date, on the screen where it's added" {
  play(() => {
    author = serial_of(14)
    tab = author.open_tab("/desk/schedule")
    expect tab.texts(css(".runway-note")) == ["Your queue runs dry on Tue, Mar 16, 2027."]
    expect tab.count(css(".runway-note.warning")) == 0
    take_break(author, "2027-03-15", "2027-03-21")
    expect becomes_true(5s, () => tab.is_visible("Your queue runs dry on Tue, Mar 23, 2027."))
    write_chapters(author, 15, 15)
    tab.click("Chapters")
    expect tab.texts(css(".runway-note")) == ["Your queue runs dry on Fri, Mar 26, 2027."]
  })
}

test "a reader has no links to the author's screens, and is refused at each" {
  play(() => {
    tab = joined("ann").open_tab("/")
    expect not tab.is_visible("Desk")
    for screen in ["", "/chapters", "/chapters/new", "/schedule", "/readers", "/readers/list"] {
      tab.visit("/desk{screen}")
      expect tab.texts(css("h1")) == ["That page is only for the author."]
    }
  })
}

test "the date turns into a warning when it's under two weeks away" {
  play(() => {
    tab = serial_of(13).open_tab("/desk/chapters")
    expect tab.texts(css(".runway-note.warning")) == ["Your queue runs dry on Fri, Mar 12, 2027."]
  })
}

// What her notice says on each screen that has one.
fn notice(author: TestClient) -> Text {
  notes = ["/desk/chapters", "/desk/chapters/new", "/desk/schedule"].flat_map(address => {
    tab = author.open_tab(address)
    shown = tab.texts(css(".runway-note"))
    tab.close()
    shown
  })

  expect notes == List.filled(3, notes[0])
  copy notes[0]
}

fn reopening_takes(more: Str) -> Text {
  " As of now, reopening the book takes {more}. You can keep new ones as drafts until you have enough."
}

const still_going = "The book is marked as finished, and ends on Fri, Apr 16, 2027. A chapter that you add may open to supporters at once."

test "her notice says how many more chapters reopening takes, once it takes any" {
  play(() => {
    author = finished_book()
    for day in ["03", "15"] {
      wait_until("2027-03-{day}T12:00")
      expect notice(author) == still_going
    }

    wait_until("2027-03-16T12:00")
    expect notice(author) == still_going + reopening_takes("1 more chapter")
    wait_until("2027-05-01T12:00")
    expect notice(author)
      == "The book has ended. A chapter that you add opens to supporters at once."
        + reopening_takes("10 more chapters")
  })
}

test "a draft counts toward reopening once it's queued" {
  play(() => {
    author = finished_book()
    wait_until("2027-03-24T12:00")
    _ = draft(author, "Ebb")
    expect notice(author) == still_going + reopening_takes("3 more chapters")
    tab = author.open_tab("/desk/chapters")
    tab.click("Queue Ebb")
    tab.click("Yes, put it out")
    expect tab.has_text(css(".runway-note"), reopening_takes("2 more chapters"))
  })
}
