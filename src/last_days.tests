// Support that runs out. The releases are on Tuesdays and Fridays at 09:00 UTC from March 2, so the
// ninth is on March 30, and the tenth on April 2.
import calls { Seen }
import test_tabs { css, role }
import time
import server/scenarios { TestClient, kill, start, wait }
import ./chapters { Manuscript }
import ./helpers {
  change_rhythm, clock, date, finished_book, last_open, moment, move_basis, move_to, nine, noon,
  serial_of, set_lead, supporter, take_break, tier_named, told, wait_for_moment, wait_until,
  with_cy,
}
import ./main { play }
import ./people
import ./reading
import ./tiers

with scenarios, test_tabs

fn patron_reach(author: TestClient) -> Int { author.send(Server.tiers.ladder())[2].reach }

test "support ends by itself while the server is off, and the dates allowed for it" {
  play(() => {
    (author, cy) = with_cy()
    noon("03-26")
    expect told(cy) == ("Patron", 18, :until(nine("03-30")), none)
    expect cy.send(Server.reading.chapter(21)) == :shut(:until(nine("05-11")), nine("04-06"))
    noon("03-31")
    expect told(cy) == ("Patron", 19, :until(nine("05-07")), nine("04-02"))
    kill()
    noon("04-10")
    start([])
    expect patron_reach(author) == 22 and told(cy) == ("Free", 19, :until(nine("05-07")), none)
    expect cy.send(Server.reading.standing()).support.last_day == date("2027-03-31")

    wait_until("2027-05-07T08:59")
    expect last_open(cy) == 19
    wait_until("2027-05-07T09:01")
    expect last_open(cy) == 20
  })
}

test "a last day can be put off or cleared until it has passed" {
  play(() => {
    (author, cy) = with_cy()
    noon("03-31")
    is_cleared = each(true, false)
    move_to(author, "cy", "Patron", through: if is_cleared { "" } else { "2027-04-30" })
    expect told(cy) == ("Patron", 19, :until(nine("04-02")), none)
    noon("05-05")
    expect told(cy)
      == if is_cleared {
        ("Patron", 29, :until(nine("05-07")), none)
      } else {
        ("Free", 28, :until(nine("06-08")), none)
      }
  })
}

test "a last day is from today to five years away, and only for someone in a tier" {
  play(() => {
    (author, cy) = with_cy()
    noon("04-10")
    for (tier, day, reason) in [
      ("Patron", "2027-04-09", "That day has already passed."),
      ("Patron", "2032-04-11", "Choose a day in the next 5 years."),
      ("Patron", "9999-12-31", "Choose a day in the next 5 years."),
      ("Free", "2027-04-30", "A free reader has no last day."),
    ] {
      expect move_to(author, "cy", tier, through: day) fails e and e.message == reason
    }

    expect last_open(cy) == 19
    move_to(author, "cy", "Patron", through: each("2027-04-10", "2032-04-10"))
    expect last_open(cy) == 22
  })
}

test "a release at the very midnight is too late, and a new zone doesn't bring support back" {
  play(() => {
    author = serial_of(40)
    change_rhythm(author, it => {
      it.time = clock("00:00")
      it.zone = "Pacific/Auckland"
    })

    ann = supporter(author, "ann", "Patron", through: "2027-04-01")
    bo = supporter(author, "bo", "Patron", through: "2027-04-02")
    wait_until("2027-04-02T23:00")  // This is noon on April 3 in Auckland.
    expect [ann, bo].map(last_open) == [19, 20]

    change_rhythm(author, it => it.zone = "Pacific/Honolulu")
    expect [ann, bo].map(reader => (told(reader).0, last_open(reader)))
      == [("Free", 19), ("Free", 20)]
  })
}

test "once it has ended, neither a longer lead nor the tier's removal reaches them" {
  play(() => {
    (author, cy) = with_cy()
    noon("04-10")
    set_lead(author, "Patron", 12)
    expect patron_reach(author) == 24 and last_open(cy) == 19
    author.send(Server.tiers.remove(Seen.of(tier_named(author, "Patron"))))
    expect told(cy) == ("Free", 19, :until(nine("05-07")), none)
    expect cy.send(Server.reading.standing()).support.last_day == date("2027-03-31")
  })
}

test "nor does a chapter that their old tier is owed in a finished book" {
  play(() => {
    author = finished_book()
    cy = supporter(author, "cy", "Patron", through: "2027-03-24")
    noon("03-26")
    written = Manuscript { title: "Part 15", text: "The text of part 15." }
    author.send(Server.chapters.add(written, true, agreed: [tier_named(author, "Patron").id]))
    expect patron_reach(author) == 15 and told(cy) == ("Free", 14, :until(nine("04-20")), none)
  })
}

test "a break doesn't extend support" {
  play(() => {
    (author, cy) = with_cy()
    take_break(author, "2027-03-22", "2027-03-28")
    noon("04-10")
    expect told(cy) == ("Free", 17, :until(nine("05-07")), none)
  })
}

test "with a short queue, a chapter's only date may be the one on renewing" {
  play(() => {
    (_, cy) = with_cy(chapters: 20)
    noon("03-31")
    expect told(cy) == ("Patron", 19, :no_date, nine("04-02"))
  })
}

test "a move is refused if the last day has changed, or has passed, since it was shown" {
  play(() => {
    (author, cy) = with_cy()
    noon("03-31")
    seen = move_basis(author, "cy")
    match each("changed", "cleared", "passed") {
      "changed" => move_to(author, "cy", "Patron", through: "2027-04-01")
      "cleared" => move_to(author, "cy", "Patron")
      else => noon("04-03")
    }

    had = last_open(cy)
    expect author.send(
      Server.tiers.move_reader(seen, seen.value.reader.tier_id, last_day: date("2027-04-30"))
    ) fails e and e.code == "changed_elsewhere"
    expect last_open(cy) == had
  })
}

test "a last day can't be given just before a release that it would take away" {
  play(() => {
    author = serial_of(40)
    change_rhythm(author, it => it.time = clock("00:00"))
    _ = supporter(author, "cy", "Patron")
    wait_for_moment(moment("2027-03-05T00:00") - 5s)
    expect move_to(author, "cy", "Patron", through: "2027-03-04") fails e
      and e.message.starts_with("A chapter is just going out.")
  })
}

// ## What readers see

// What a page says of the wait and of their support. Its times are left out.
fn shown(reader: TestClient, address: Str) -> List<Text> {
  tab = reader.open_tab(address)
  lines = tab.texts(css(".waiting .eyebrow, .when, .renewal, .support"))
  tab.close()
  lines.map(line => Text(line.cut_text(" at 9:00").0))
}

const through_march = "Your tier is Patron. Your last day is Wednesday, March 31, 2027."
const renewing = "If you renew your support, it opens on Friday, April 2, 2027"

test "the front page has their tier and last day, and then when it ended, until they're moved" {
  play(() => {
    (author, cy) = with_cy()
    noon("03-26")
    expect shown(cy, "/") == ["Chapter 19 opens for you", "Tuesday, March 30, 2027", through_march]
    noon("03-31")
    wait_for_20: List<Text> = ["Chapter 20 opens for you", "Friday, May 7, 2027"]
    expect shown(cy, "/") == wait_for_20 + [renewing, through_march]
    for address in ["/read/19", "/read/20"] {
      expect shown(cy, address) == wait_for_20 + [renewing]
    }

    noon("04-10")
    expect shown(cy, "/") == wait_for_20 + ["Your support ended on Wednesday, March 31, 2027."]
    expect shown(cy, "/read/20") == wait_for_20
    move_to(author, "cy", "Free")
    expect shown(cy, "/") == wait_for_20
    move_to(author, "cy", "Friend")
    expect shown(cy, "/").last() == "Your tier is Friend."
  })
}

test "a chapter with no date says why, and gives the one on renewing" {
  play(() => {
    (_, cy) = with_cy(chapters: 20)
    noon("03-31")
    address = each("/", "/read/19", "/read/20")
    expect shown(cy, address)[..3] == ["Chapter 20", "No date yet", renewing]
    expect cy.open_tab(address)
      .is_visible("It'll have one as soon as the author has written far enough ahead.")
  })
}

test "someone who has kept chapters isn't promised their tier's next one past their last day" {
  play(() => {
    (author, cy) = with_cy()
    noon("03-26")
    move_to(author, "cy", "Friend", through: "2027-03-31")
    expect cy.open_tab("/").has_text(
      css("aside.card"),
      "New ones follow when Friend readers catch up, or Free readers once your support has ended.",
    )
  })
}

test "support ends on a page that's already open" {
  play(() => {
    (_, cy) = with_cy()
    wait_until("2027-03-31T23:59")
    tab = cy.open_tab("/")
    wait(50s)
    expect tab.texts(css(".ladder span:has(.badge)")) == ["Patron You"]
    wait(15s)
    expect tab.texts(css(".ladder span:has(.badge)")) == ["Free You"]
    expect tab.count(css(".renewal")) == 0 and tab.count(css("#contents li")) == 19
  })
}

// ## What she sees

const last_day_field = "Last day of support"

test "she gives a last day with a move, and can change it, clear it or end it" {
  play(() => {
    author = serial_of(40)
    _ = supporter(author, "cy", "Free")
    tab = author.open_tab("/desk/readers")
    tab.click("Change the tier of cy@example.com")
    expect not tab.is_visible(last_day_field)
    tab.click(role(:radio, "Patron"))
    tab.type(last_day_field, "2027-02-28")
    tab.click("Move")
    expect tab.is_visible("That day has already passed.")
    tab.type(last_day_field, "2027-03-31")
    tab.click("Move")
    expect tab.texts(css(".last-day")) == ["Wed, Mar 31, 2027"]

    tab.click("Change the tier of cy@example.com")
    expect tab.value(last_day_field) == "2027-03-31"
    (tier, day) =
      each(("Patron", "2027-04-30"), ("Patron", ""), ("Friend", "2027-03-31"), ("Free", ""))
    if tier == "Patron" { tab.type(last_day_field, day) } else { tab.click(role(:radio, tier)) }
    tab.click(if tier == "Patron" { "Save" } else { "Move" })
    cy = author.send(Server.people.list())[1].support
    expect cy.tier_name == tier and cy.last_day == time.Date.parse(day)
  })
}

test "someone whose support has ended shows as Free, and she's told what moving them back opens" {
  play(() => {
    (author, cy) = with_cy()
    _ = supporter(author, "di", "Patron")
    noon("04-10")
    tab = author.open_tab("/desk/readers")
    expect tab.texts(css("td button.small")) == ["Free", "Free", "Patron"]
    expect tab.texts(css(".last-day")) == ["Wed, Mar 31, 2027 Ended, was Patron"]
    expect tab.texts(css(".tier-cards h3 + p"))[1] == "10 chapters ahead · 1 reader"

    tab.click("Change the tier of cy@example.com")
    expect tab.texts(css(".effect"))[2] == "Opens chapters 20–22 at once, and for good."
    tab.click(role(:radio, "Patron"))
    expect tab.value(last_day_field) == ""
    tab.type(last_day_field, "2027-04-30")
    tab.click("Move")
    expect last_open(cy) == 22 and tab.texts(css(".last-day")) == ["Fri, Apr 30, 2027"]
  })
}

test "both screens say that chapters are kept, until the day that free readers catch up" {
  play(() => {
    (author, cy) = with_cy()
    (day, reach, has_kept) =
      each(("05-03", "Chapter 19 (kept)", true), ("05-04", "Chapter 19", false))
    noon(day)
    tab = author.open_tab("/desk/readers")
    expect tab.texts(css("tbody tr:last-child :is(button.small, .last-day, .reach)"))
      == ["Free", "Wed, Mar 31, 2027 Ended, was Patron", reach]
    expect cy.open_tab("/", browser: "cy").screen().contains("You keep chapters 1–19 from before.")
      == has_kept
    expect shown(cy, "/")[..2] == ["Chapter 20 opens for you", "Friday, May 7, 2027"]
  })
}

test "the Readers table sorts by last day" {
  play(() => {
    (author, _) = with_cy()
    for (name, day) in [("ann", "2027-12-01"), ("bo", "2028-01-02"), ("di", "2027-04-30")] {
      _ = supporter(author, name, "Friend", through: day)
    }

    tab = author.open_tab("/desk/readers")
    tab.click("Last day")
    expect tab.texts(css("tbody tr > :nth-child(2)")).map(email => Text(email.cut('@').0))
      == ["cy", "di", "ann", "bo", "author"]
  })
}

test "her save is stopped if support ends while the dialog is open" {
  play(() => {
    (author, cy) = with_cy()
    wait_until("2027-03-31T23:59")
    tab = author.open_tab("/desk/readers")
    tab.click("Change the tier of cy@example.com")
    tab.type(last_day_field, "2027-04-30")
    wait(2m)
    tab.click("Save")
    expect tab.has_text(css("dialog"), "changed since")
    expect cy.send(Server.reading.standing()).support.last_day == date("2027-03-31")
  })
}

test "the desk names a supporter from six days before their last day until it's over" {
  play(() => {
    (author, _) = with_cy()
    _ = supporter(author, "ann", "Friend", through: "2027-04-06")
    _ = supporter(author, "bo", "Friend")
    cy = "cy | cy@example.com | Patron | Wed, Mar 31, 2027"
    ann = "ann | ann@example.com | Friend | Tue, Apr 6, 2027"
    for (day, rows) in [("03-24", ""), ("03-25", cy), ("03-31", "{cy} | {ann}"), ("04-01", ann)] {
      noon(day)
      tab = author.open_tab("/desk")
      expect tab.texts(css("#ending tbody tr > *")).join(" | ") == rows
      tab.close()
    }
  })
}
