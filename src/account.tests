// Scenes get their users from `joined`, `signed_in` and `join_by_form`, and from people.tests.
import test_tabs { BrowserTab, open_tab }
import server/scenarios {
  Checkpoint, Reply, TestClient, anonymous, as_user, becomes_true, checkpoint, last_as_reply, kill,
  power_loss, start, wait,
}
import ./main { play }
import ./people { invited }
import ./reading { last_open, supporter, wait_until }
import ./tiers { serial_of }

// `Server.FILE.NAME(…)` makes the call that the page would. A client's `send` sends it and returns
// the result, or fails as it would on the page. `post_call` returns the whole reply.
pub fn joined(name: Str) -> TestClient {
  if not anyone_may_join { return invited(name).0 }
  since = checkpoint()
  _ = post_join(name, none)
  as_user(name).with_login(post_join(name, mailed_code(name, since)))
}

fn post_join(name: Str, code: Text?) -> Reply {
  anonymous().post_call(Server.account.join(name, "{name}@example.com", "a-password", code))
}

// Returns the code in the newest mail to them, which starts with that or with a link that ends in
// it.
pub fn mailed_code(name: Str, since: Checkpoint) -> Text {
  to_them: Text = "MAIL {name.lower_ascii()}@example.com"
  expect becomes_true(20s, () => not since.outgoing_calls(to_them).is_empty())
  line = copy last_as_reply(since.outgoing_calls(to_them)).body.lines()[0]
  Text(line.cut('#').1 else line)
}

// The settings in `play` add an author, who is `signed_in("author")`.
pub fn signed_in(name: Str) -> TestClient {
  signing_in = Server.account.sign_in("{name}@example.com", "a-password")
  as_user(name).with_login(anonymous().post_call(signing_in))
}

pub fn join_by_form(tab: BrowserTab, name: Str) {
  if not anyone_may_join {
    _ = invited(name)
    return sign_in_by_form(tab, name, "a-password")
  }

  tab.click("Create an account")
  tab.type("Email", "{name}@example.com")
  tab.type("Name", name)
  tab.type("Password", "a-password")
  since = checkpoint()
  tab.click("Join")
  tab.type("Code", mailed_code(name, since))
  tab.click("Join")
}

pub fn sign_in_by_form(tab: BrowserTab, name: Str, password: Str) {
  tab.type("Email", "{name}@example.com")
  tab.type("Password", password)
  tab.click("Sign in")
}

test "signing in takes the right password, which its owner can change" with scenarios, test_tabs {
  play(() => {
    (_, tab) = (joined("ann"), open_tab("/sign-in"))
    sign_in_by_form(tab, "ann", "a-wrong-one")
    expect tab.is_visible("Those details don't match an account.")
    sign_in_by_form(tab, "ann", "a-password")
    tab.visit("/account")
    tab.type("Current password", "a-password")
    tab.type("New password", "another-password")
    tab.click("Change password")
    expect tab.is_visible("Your password has been changed.")
  })
}

test "nobody joins without the code that was mailed to their address" with scenarios {
  play(() => {
    since = checkpoint()
    _ = post_join("ann", none)
    code = if anyone_may_join { mailed_code("ann", since) } else { "" }
    refusal = if anyone_may_join { "That code is wrong" } else { "You need an invitation" }
    expect post_join("bo", code).contains(refusal)
    expect anonymous().send(Server.account.sign_in("bo@example.com", "a-password")) fails _
  })
}

fn is_signed_in(reader: TestClient) -> Bool { reader.send(Server.account.me()) is not none }

test "a supporter who visits every week stays signed in for a year" with scenarios {
  play(() => {
    cy = supporter(serial_of(30), "cy", "Patron")
    visit_weekly(cy, 4)
    wait_until("2027-04-01T12:00")
    expect last_open(cy) == 19
    visit_weekly(cy, 43)
    wait_until("2028-02-01T12:00")
    expect is_signed_in(cy)
    visit_weekly(cy, 5)
    wait_until("2028-03-08T12:00")
    expect not is_signed_in(cy)
  })
}

fn visit_weekly(reader: TestClient, weeks: Int) {
  for _ in 0..weeks {
    wait(168h)
    _ = reader.send(Server.reading.standing())
  }
}

test "a reader is signed in after 80 days away, and loses nothing else after 100" with scenarios {
  play(() => {
    author = serial_of(30)
    (bo, cy) = (supporter(author, "bo", "Friend"), supporter(author, "cy", "Patron"))
    wait_until("2027-03-02T10:00")
    cy.send(Server.reading.set_bookmark(7))
    wait_until("2027-05-20T10:00")
    expect is_signed_in(bo)
    wait_until("2027-06-09T10:00")
    expect not is_signed_in(cy)
    standing = signed_in("cy").send(Server.reading.standing())
    expect standing.tier_name == "Patron" and standing.bookmark == 7
  })
}

table Absence | days: Int {
  day         | 1
  month       | 31
  just_short  | 89
  just_over   | 91
}

type Outage = crash | power_cut
data Visit { after: Absence, outage: Outage? }
type Visits = List<Visit> where it.size <= 8

test "a sign-in ends at a year, or after 90 days unused, and no sooner" (visits: Visits)
    with scenarios {
  set_time_limit(2m)
  expect_sign_in_to_last(visits)
}

// Generated visits seldom keep one going for so long.
test "a sign-in outlasts restarts, up to the last day of its year" with scenarios {
  outage = each(none, some(Outage.crash), some(Outage.power_cut))
  absences = List.filled(4, Absence.just_short) + List.filled(10, Absence.day)
  expect_sign_in_to_last(absences.map(after => Visit { after, outage }))
}

fn expect_sign_in_to_last(visits: [Visit]) {
  play(() => {
    ann = joined("ann")
    var age = 0, has_ended = false
    wait(1h)
    for visit in visits {
      if visit.outage is some(outage) {
        wait(2m)  // The store saves the time of a visit a little after it.
        if outage is :crash { kill() } else { power_loss() }
        start([])
      }

      wait(24h * visit.after.days)
      age += visit.after.days
      has_ended = has_ended or age >= 365 or visit.after.days > 90
      expect is_signed_in(ann) == not has_ended
    }
  })
}
