import test_tabs { open_tab }
import server/scenarios { TestClient, anonymous, checkpoint, kill, power_loss, start, wait }
import ./helpers {
  joined, last_open, mailed_code, post_join, serial_of, sign_in_by_form, signed_in, supporter,
  wait_until,
}
import ./main { play }
import ./reading

test "signing in takes the right password, which its owner can change" with scenarios, test_tabs {
  play(() => {
    (_, tab) = (joined("ann"), open_tab("/sign-in"))
    sign_in_by_form(tab, "ann", "a-wrong-one")
    expect tab.is_visible("Those details don't match an account.")
    sign_in_by_form(tab, "ann", "a-password")
    tab.visit("/account")
    tab.type("Current password", "a-password")
    tab.type("New password", "another-password")
    tab.click("Change password")
    expect tab.is_visible("Your password has been changed.")
  })
}

test "nobody joins without the code that was mailed to their address" with scenarios {
  play(() => {
    since = checkpoint()
    _ = post_join("ann", none)
    expect post_join("bo", mailed_code("ann", since)).contains("That code is wrong")
    expect anonymous().send(Server.account.sign_in("bo@example.com", "a-password")) fails _
  })
}

fn is_signed_in(reader: TestClient) -> Bool { reader.send(Server.account.me()) is not none }

test "a supporter who visits every week stays signed in for a year" with scenarios {
  play(() => {
    cy = supporter(serial_of(30), "cy", "Patron")
    visit_weekly(cy, 4)
    wait_until("2027-04-01T12:00")
    expect last_open(cy) == 19
    visit_weekly(cy, 43)
    wait_until("2028-02-01T12:00")
    expect is_signed_in(cy)
    visit_weekly(cy, 5)
    wait_until("2028-03-08T12:00")
    expect not is_signed_in(cy)
  })
}

fn visit_weekly(reader: TestClient, weeks: Int) {
  for _ in 0..weeks {
    wait(168h)
    _ = reader.send(Server.reading.standing())
  }
}

test "a reader is signed in after 80 days away, and loses nothing else after 100" with scenarios {
  play(() => {
    author = serial_of(30)
    (bo, cy) = (supporter(author, "bo", "Friend"), supporter(author, "cy", "Patron"))
    wait_until("2027-03-02T10:00")
    cy.send(Server.reading.set_bookmark(7))
    wait_until("2027-05-20T10:00")
    expect is_signed_in(bo)
    wait_until("2027-06-09T10:00")
    expect not is_signed_in(cy)
    standing = signed_in("cy").send(Server.reading.standing())
    expect standing.support.tier_name == "Patron" and standing.bookmark == 7
  })
}

table Absence | days: Int {
  day         | 1
  month       | 31
  just_short  | 89
  just_over   | 91
}

type Outage = crash | power_cut
data Visit { after: Absence, outage: Outage? }
type Visits = List<Visit> where it.size <= 8

test "a sign-in ends at a year, or after 90 days unused, and no sooner" (visits: Visits)
    with scenarios {
  set_time_limit(2m)
  expect_sign_in_to_last(visits)
}

// Generated visits seldom keep one going for so long.
test "a sign-in outlasts restarts, up to the last day of its year" with scenarios {
  outage = each(none, some(Outage.crash), some(Outage.power_cut))
  absences = List.filled(4, Absence.just_short) + List.filled(10, Absence.day)
  expect_sign_in_to_last(absences.map(after => Visit { after, outage }))
}

fn expect_sign_in_to_last(visits: [Visit]) {
  play(() => {
    ann = joined("ann")
    var age = 0, has_ended = false
    wait(1h)
    for visit in visits {
      if visit.outage is some(outage) {
        wait(2m)  // The store saves the time of a visit a little after it.
        if outage is :crash { kill() } else { power_loss() }
        start([])
      }

      wait(24h * visit.after.days)
      age += visit.after.days
      has_ended = has_ended or age >= 365 or visit.after.days > 90
      expect is_signed_in(ann) == not has_ended
    }
  })
}
