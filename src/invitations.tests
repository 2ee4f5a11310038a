// Getting in by an invitation, and by a new link once that has expired.
import tasks
import test_tabs { BrowserTab, css, open_tab }
import server/jobs { Queue }
import server/saved_state
import server/scenarios { TestClient, anonymous, checkpoint, kill, start, wait }
import ./helpers {
  date, id_of, invite, join_by_form, joined, last_open, list_of, mailed, mailed_code, moment, noon,
  save_list, serial_of, signed_in, told, use_link,
}
import ./account
import ./main { play }
import ./people
import ./reading
import ./reset
import ./roles { Role }
import ./state { after_two_releases }

with scenarios, test_tabs

// Returns what the page then says.
fn ask_by_form(tab: BrowserTab, name: Str) -> List<Text> {
  tab.type("Email", "{name}@example.com")
  tab.click("Send a link")
  tab.texts(css("main [role=status], main [role=alert]"))
}

// Returns the page's refusal, if there is one.
fn use_link_by_form(tab: BrowserTab, code: Str) -> List<Text> {
  tab.visit("/reset#{code}")
  tab.type("Password", "a-password")
  tab.click("Set password")
  tab.texts(css(".form-error"))
}

// A list invites her as a Patron. This returns the code in her link.
fn list_flo(author: TestClient) -> Text {
  since = checkpoint()
  save_list(author, list_of(author, "flo@example.com", through: "2027-05-10"))
  mailed_code("flo", since)
}

test "an expired link and joining both point an invited reader to “Forgot your password?”" {
  play(() => {
    first_code = list_flo(serial_of(11))
    noon("04-10")
    tab = open_tab("/sign-in")
    if each(true, false) { join_by_form(tab, "flo") } else { _ = use_link_by_form(tab, first_code) }

    expect tab.has_text(css(".form-error"), "“Forgot your password?”")
    tab.click("Forgot your password?")
    expect tab.address() == "/forgot-password"
  })
}

test "long after her invitation, a supporter gets one new link, and has her tier when she's in" {
  play(() => {
    first_code = list_flo(serial_of(40))
    (day, tier, chapters) = each(("04-10", "Patron", 22), ("05-12", "Free", 30))
    noon(day)
    expect not use_link(first_code)
    (tab, since) = (open_tab("/forgot-password"), checkpoint())
    _ = ask_by_form(tab, "flo")
    wait(5m)
    _ = ask_by_form(tab, "flo")
    expect mailed(since) == ["flo@example.com"]

    expect use_link(mailed_code("flo", since))
    flo = signed_in("flo")
    standing = flo.send(Server.reading.standing())
    expect standing.support.tier_name == tier and standing.support.last_day == date("2027-05-10")
    expect last_open(flo) == chapters
  })
}

test "nobody else is mailed after the week, and the page says the same to everyone" {
  play(() => {
    author = signed_in("author")
    (pams_code, idas_code) = (invite(author, "pam", :author), invite(author, "ida", :reader))
    for name in ["flo", "gus", "hal"] { _ = invite(author, name, :reader) }
    author.send(Server.people.withdraw(id_of(author, "gus")))
    author.send(Server.people.set_disabled(id_of(author, "hal"), true))
    author.send(Server.people.set_role(id_of(author, "ida"), :author))
    noon("03-10")
    (tab, since) = (open_tab("/forgot-password"), checkpoint())
    said_to_flo = ask_by_form(tab, "flo")
    expect said_to_flo[0].starts_with("If that address has an account")
    for name in ["pam", "gus", "hal", "ida", "nobody"] {
      tab.reload()
      expect ask_by_form(tab, name) == said_to_flo
    }

    expect mailed(since) == ["flo@example.com"]
    expect not use_link(pams_code) and not use_link(idas_code)
  })
}

fn ask_for_link(name: Str) {
  anonymous().send(Server.reset.send_link("{name}@example.com"))
}

test "an author's new link ends with her week, and she's told to ask to be invited again" {
  play(() => {
    author = serial_of(40)
    _ = invite(author, "pam", :author)
    noon("03-07")
    (tab, since) = (open_tab("/forgot-password"), checkpoint())
    _ = ask_by_form(tab, "pam")
    code = mailed_code("pam", since)
    noon("03-09")
    expect use_link_by_form(tab, code)
      == ["Your invitation has expired. To be an author, ask to be invited again."]
    expect use_link_by_form(tab, invite(author, "pam", :author)).is_empty()
    expect signed_in("pam").send(Server.account.me())?.is_author == true
  })
}

test "a withdrawn invitation takes its row, its tier and its link, and frees the address" {
  play(() => {
    author = serial_of(40)
    code = list_flo(author)
    desk = author.open_tab("/desk/readers", browser: "author's")
    expect desk.texts(css(".tier-cards h3 + p"))[1] == "10 chapters ahead · 1 reader"
    desk.click("Account of flo@example.com")
    desk.click("Withdraw invitation")
    expect desk.texts(css("tbody tr > :nth-child(2)")) == ["author@example.com"]
    expect desk.texts(css(".tier-cards h3 + p"))[1] == "10 chapters ahead · 0 readers"

    expect use_link_by_form(open_tab("/"), code)
      == ["This link has been used or has expired. For a new one, use “Forgot your password?”."]
    expect told(joined("flo")).0 == "Free"
  })
}

test "several requests at once mail one link, and a restart doesn't cut the ten minutes short" {
  play(() => {
    _ = invite(signed_in("author"), "flo", :reader)
    noon("04-10")
    since = checkpoint()
    requests =
      List.filled_by(3, _ => anonymous().new_call(Server.reset.send_link("flo@example.com")))
    simulate(only: [], () => {
      expect tasks.map_index(3, i => requests[i].send()).all(reply => reply.status() == 200)
      expect mailed(since) == ["flo@example.com"]
      kill()
      start([])
      ask_for_link("flo")
      expect mailed(since) == ["flo@example.com"] and use_link(mailed_code("flo", since))
    })
  })
}

test "the hourly limit on requests is the same for an invitee's address as for a stranger's" {
  play(() => {
    _ = invite(signed_in("author"), "flo", :reader)
    noon("04-10")
    (name, since) = (each("flo", "nobody"), checkpoint())
    for _ in 0..60 { ask_for_link(name) }
    expect ask_for_link(name) fails e and e.message.starts_with("There have been too many")
    expect mailed(since).size == if name == "flo" { 1 } else { 0 }
  })
}

test "once they're in, an author can reset their password however old their invitation is" {
  play(() => {
    expect use_link(invite(signed_in("author"), "pam", :author))
    noon("04-10")
    since = checkpoint()
    ask_for_link("pam")
    expect use_link(mailed_code("pam", since))
  })
}

test "someone who was invited before the times were saved is only renewed as a reader" {
  var db = after_two_releases(), tx = saved_state.fake_tx("", moment("2027-04-10T12:00"))
  flo = members.add_account(edit tx, "flo@example.com", members.no_password(), database).to_member()
  as_author = Member { ..flo, role: Role.author.rank() }
  renew(edit db, edit tx, as_author)
  expect members.ResetMails {}.count_for(tx, flo.id) == 0 and not is_renewed_here(db, as_author)

  renew(edit db, edit tx, flo)
  expect members.ResetMails {}.count_for(tx, flo.id) == 1
  expect accept(edit db, as_author, tx.now) fails _
  accept(edit db, flo, tx.now)
}

test "until they renew, it's left to the accounts whether such a person's link works" {
  var db = after_two_releases(), tx = saved_state.fake_tx("", moment("2027-04-10T12:00"))
  flo = members.add_account(edit tx, "flo@example.com", members.no_password(), database).to_member()
  expect accept(edit db, Member { ..flo, role: each(Role.all).rank() }, tx.now) succeeds
}

test "someone who accepts just before their request is answered isn't invited again" {
  var db = after_two_releases(), tx = saved_state.fake_tx("", moment("2027-04-10T12:00"))
  flo = members.add_account(edit tx, "flo@example.com", members.no_password(), database).to_member()
  renew(edit db, edit tx, Member { ..flo, invited: false })
  expect members.ResetMails {}.count_for(tx, flo.id) == 0 and not db.invitations.has(flo.id)
}

// ## Whatever happens between the invitation and its use

table Pause | length: Duration {
  minutes   | 4m
  days      | 72h
  week      | 169h
  years     | 24h * 800
}

type Event =
  | passes(Pause)
  | asks
  | given_role(Role)
  | disabled
  | enabled
  | invited_again(Role)
  | withdrawn

type Events = List<Event> where it.size <= 10

// What the rules go by. Its times count the pauses, and leave out the seconds that a call takes.
data Invitee {
  role: Role,
  is_disabled: Bool = false,
  is_withdrawn: Bool = false,
  since_invited: Duration = 0s,
  since_mailed: Duration = 0s,
}

fn Invitee.may_come_in(self) -> Bool {
  not (@is_disabled or @is_withdrawn) and (@role is :reader or @since_invited < 168h)
}

// Returns how many mails that sends.
fn Invitee.go_through(edit self, event: Event) -> Int {
  author = signed_in("author")
  match event {
    :passes(pause) => {
      wait(pause.length)
      @since_invited += pause.length
      @since_mailed += pause.length
    }
    :asks => {
      anonymous().send(Server.reset.send_link("FLO@example.com"))
      if @may_come_in() and @since_mailed >= 10m {
        @since_mailed = 0s
        return 1
      }
    }
    :invited_again(role) if @is_withdrawn or not @is_disabled => {
      author.send(Server.people.invite("flo", "flo@example.com", role))
      self = Invitee { role }
      return 1
    }
    :invited_again(_) => {}
    _ if @is_withdrawn => {}
    :given_role(role) => {
      author.send(Server.people.set_role(id_of(author, "flo"), role))
      @role = role
    }
    :disabled | :enabled => {
      @is_disabled = event is :disabled
      author.send(Server.people.set_disabled(id_of(author, "flo"), @is_disabled))
    }
    :withdrawn => {
      author.send(Server.people.withdraw(id_of(author, "flo")))
      @is_withdrawn = true
    }
  }

  0
}

// Checks each event's mail, and returns the code in every link that Flo has been sent.
fn live_through(edit flo: Invitee, events: [Event]) -> List<Text> {
  var codes = List<Text>()
  for event in events {
    since = checkpoint()
    mails = flo.go_through(event)
    wait(2s)
    expect since.outgoing_calls("MAIL").size == mails
    if mails > 0 { codes.push(mailed_code("flo", since)) }
  }

  codes
}

fn expect_just_the_right_way_in(role: Role, events: [Event]) {
  play(() => {
    var flo = Invitee { role }
    codes = live_through(edit flo, [Event.invited_again(role)] + events)
    if not flo.may_come_in() {
      expect not codes.any(use_link)
      return
    }

    for _ in 0..3 { _ = flo.go_through(:passes(:minutes)) }
    expect use_link(live_through(edit flo, [:asks])[0])
    expect signed_in("flo").send(Server.account.me())?.is_author == (flo.role is :author)
  })
}

test "an invited reader can always get in, and no link lets an author in after the week" (
  role: Role,
  events: Events,
) {
  set_time_limit(2m)
  expect_just_the_right_way_in(role, events)
}

// Generated events seldom line up so well.
test "nor does a link that they asked for as a reader, or late in the week" {
  (week, days) = (Event.passes(:week), Event.passes(:days))
  (role, events) = each<(Role, List<Event>)>(
    (:reader, [week, :asks, :given_role(:author), :passes(:days), :asks]),
    (:author, [week, :given_role(:reader), :asks, :given_role(:author)]),
    (:author, [days, days, :asks, days, :asks]),
    (:reader, [days, :asks, :given_role(:author)]),
    (:reader, [week, :asks, :given_role(:author), :invited_again(:author)]),
  )

  expect_just_the_right_way_in(role, events)
}
