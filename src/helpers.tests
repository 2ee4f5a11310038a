// The helpers that more than one .tests file uses. Two need their module's private names, and so
// are elsewhere: `play` in main.tests, and `after_two_releases` in state.tests.
//
// A scene begins on Monday, March 1, 2027, just after 09:00 UTC. `Server.FILE.NAME(…)` makes the
// call that the page would. A client's `send` sends it and returns the result, or fails as it would
// on the page. `post_call` returns the whole reply.
import calls { Edit, Seen }
import test_tabs { BrowserTab }
import time { Date, TimeOfDay }
import server/scenarios {
  Checkpoint, Reply, TestClient, anonymous, as_user, becomes_true, checkpoint, last_as_reply, wait,
}
import ./account
import ./calendar { Calendar }
import ./chapters { Entry, Manuscript }
import ./extra_days
import ./lists { Basis, PastedList }
import ./people
import ./planning { Rhythm }
import ./queue
import ./reading { Wait }
import ./reset
import ./roles { Role }
import ./schedule { Lead, Plan, Schedule, Tier }
import ./state { Title }
import ./tiers { ListedTier, MoveBasis, Placement, Terms }

// ## Plain values, which need no scene

pub fn date(text: Str) -> Date { Date.parse(text) else panic("{text} isn't a date") }

pub fn moment(text: Str) -> Moment { time.parse("{text}:00Z") else panic("{text} isn't a time") }

pub fn clock(text: Str) -> TimeOfDay { TimeOfDay.parse(text) else panic("{text} isn't a time") }

pub fn nine(day: Str) -> Moment { moment("2027-{day}T09:00") }

pub fn addresses(count: Int) -> Text { List.filled_by(count, i => "r{i}@example.com").join("\n") }

// The serial in the brief: leads of three and ten, on Tuesdays and Fridays from March 2.
pub fn plan_with(chapters: Int) -> Plan {
  Plan {
    chapter_ids: List.filled_by(chapters, i => "c{i + 1}"),
    tiers: [
      Tier { id: "patron", name: "Patron", lead: 10 },
      Tier { id: "friend", name: "Friend", lead: 3 },
    ],
    calendar: Calendar { starts_on: date("2027-03-01") },
  }
}

pub fn started(plan: Plan) -> Schedule { Schedule {}.revised(plan, moment("2027-03-01T09:00")) }

// ## Letting time pass

pub fn wait_until(time: Str) { wait_for_moment(moment(time)) }

pub fn noon(day: Str) { wait_until("2027-{day}T12:00") }

pub fn wait_for_moment(at: Moment) {
  wait(at - Moment.epoch() - Duration.from_ms(checkpoint().at))
}

// ## A serial to begin from

// The serial in the brief, with a Friend 3 chapters ahead and a Patron 10. Its first release is on
// Tuesday, March 2, which is a day after the scene begins. Returns its author.
pub fn serial_of(chapters: Int) -> TestClient {
  author = signed_in("author")
  write_chapters(author, 1, chapters)
  author.send(Server.tiers.add(Terms { name: "Patron", lead: 10 }))
  author.send(Server.tiers.add(Terms { name: "Friend", lead: 3 }))
  start_on(author, "2027-03-01")
  author
}

pub fn finished_book() -> TestClient {
  author = serial_of(14)
  author.send(Server.planning.set_finished(true))
  author
}

// Returns the author and Cy, a Patron whose last day is March 31.
pub fn with_cy(chapters: Int = 40) -> (TestClient, TestClient) {
  author = serial_of(chapters)
  (author, supporter(author, "cy", "Patron", through: "2027-03-31"))
}

// ## People and their mail

// The settings in `play` add an author, who is `signed_in("author")`.
pub fn signed_in(name: Str) -> TestClient {
  signing_in = Server.account.sign_in("{name}@example.com", "a-password")
  as_user(name).with_login(anonymous().post_call(signing_in))
}

pub fn joined(name: Str) -> TestClient {
  since = checkpoint()
  _ = post_join(name, none)
  as_user(name).with_login(post_join(name, mailed_code(name, since)))
}

pub fn post_join(name: Str, code: Text?) -> Reply {
  anonymous().post_call(Server.account.join(name, "{name}@example.com", "a-password", code))
}

// Returns someone who has been invited and has accepted, and their account's id.
pub fn invited(name: Str, role: Role = :reader) -> (TestClient, Text) {
  author = signed_in("author")
  expect use_link(invite(author, name, role))
  (signed_in(name), id_of(author, name))
}

// Returns the code in their link.
pub fn invite(author: TestClient, name: Str, role: Role) -> Text {
  since = checkpoint()
  author.send(Server.people.invite(name, "{name}@example.com", role))
  mailed_code(name, since)
}

// Chooses the password that `signed_in` uses, and returns whether the link worked.
pub fn use_link(code: Str) -> Bool {
  anonymous().send(Server.reset.set_password(code, "a-password")) catch refusal {
    expect refusal.code == "bad-link"
    return false
  }

  true
}

pub fn id_of(staff: TestClient, name: Str) -> Text {
  everyone = staff.send(Server.people.list())
  copy (everyone.first_where(it => it.email == "{name}@example.com") else panic("not listed")).id
}

pub fn join_by_form(tab: BrowserTab, name: Str) {
  tab.click("Create an account")
  tab.type("Email", "{name}@example.com")
  tab.type("Name", name)
  tab.type("Password", "a-password")
  since = checkpoint()
  tab.click("Join")
  tab.type("Code", mailed_code(name, since))
  tab.click("Join")
}

pub fn sign_in_by_form(tab: BrowserTab, name: Str, password: Str) {
  tab.type("Email", "{name}@example.com")
  tab.type("Password", password)
  tab.click("Sign in")
}

// Returns the code in the newest mail to them, which starts with that or with a link that ends in
// it.
pub fn mailed_code(name: Str, since: Checkpoint) -> Text {
  to_them: Text = "MAIL {name.lower_ascii()}@example.com"
  expect becomes_true(20s, () => not since.outgoing_calls(to_them).is_empty())
  line = copy last_as_reply(since.outgoing_calls(to_them)).body.lines()[0]
  Text(line.cut('#').1 else line)
}

// Waits for any mail to go out, and returns who it went to.
pub fn mailed(since: Checkpoint) -> List<Text> {
  wait(1m)
  since.outgoing_calls("MAIL").map(mail => Text(mail.text.words().list()[1]))
}

// ## Chapters

pub const note_field = "A note to your readers (optional)"

pub fn draft(author: TestClient, title: Title) -> Entry {
  author.send(Server.chapters.add(Manuscript { title, text: "The text of {title}." }, false))
  copy (author.send(Server.queue.shelves()).drafts.last() else panic("it wasn't saved"))
}

// Queues chapters called "Part 1" and so on.
pub fn write_chapters(author: TestClient, from: Int, to: Int) {
  for n in from..=to {
    written = Manuscript { title: "Part {n}", text: "The text of part {n}." }
    author.send(Server.chapters.add(written, true))
  }
}

pub fn queued(author: TestClient) -> List<Entry> {
  author.send(Server.queue.shelves()).queued.map(placed => placed.entry)
}

// Saves a change to a chapter, as another author or her other device would.
pub fn save_elsewhere(author: TestClient, id: Text, change: fn(edit Manuscript)) {
  was = author.send(Server.chapters.manuscript(id))
  var changed = copy was
  change(edit changed)
  _ = author.send(Server.chapters.update(id, Edit.of(was, changed)))
}

// ## The schedule

// Until this changes them, releases are on Tuesdays and Fridays at 09:00 UTC.
pub fn change_rhythm(author: TestClient, change: fn(edit Rhythm)) {
  was = author.send(Server.planning.current()).rhythm
  var rhythm = copy was
  change(edit rhythm)
  _ = author.send(Server.planning.set_rhythm(Edit.of(was, rhythm)))
}

pub fn start_on(author: TestClient, day: Str) {
  change_rhythm(author, it => it.starts_on = date(day))
}

pub fn take_break(author: TestClient, first: Str, last: Str) {
  author.send(Server.planning.add_break(date(first), date(last), "Moving house"))
}

pub fn add_day(author: TestClient, day: Str) { author.send(Server.extra_days.add(date(day))) }

// ## Tiers, and who is in them

pub fn tier_named(author: TestClient, name: Str) -> ListedTier {
  all = author.send(Server.tiers.list())
  copy (all.first_where(tier => tier.terms.name == name) else panic("there's no such tier"))
}

pub fn set_lead(author: TestClient, name: Str, lead: Lead) {
  ListedTier { id, terms, .. } = tier_named(author, name)
  _ = author.send(Server.tiers.update(id, Edit.of(terms, Terms { ..terms, lead })))
}

pub fn supporter(author: TestClient, name: Str, tier: Str, through: Str = "") -> TestClient {
  reader = joined(name)
  move_to(author, name, tier, through: through)
  reader
}

pub fn move_to(author: TestClient, reader: Str, tier: Str, through: Str = "") {
  tier_id = if tier == "Free" { none } else { some(tier_named(author, tier).id) }
  author.send(
    Server.tiers.move_reader(move_basis(author, reader), tier_id, last_day: Date.parse(through))
  )
}

pub fn move_basis(author: TestClient, reader: Str) -> Seen<MoveBasis> {
  reader_id = id_of(author, reader)
  person =
    author.send(Server.people.list()).first_where(it => it.id == reader_id) else panic("not listed")
  Seen.of(MoveBasis {
    tiers: author.send(Server.tiers.list()),
    reader: Placement {
      reader_id,
      tier_id: person.support.tier_id,
      last_day: person.support.last_day,
    },
  })
}

pub fn list_of(
  author: TestClient,
  text: Str,
  tier: Str = "Patron",
  through: Str = "2027-05-10",
) -> PastedList {
  PastedList { text, tier_id: tier_named(author, tier).id, last_day: Date.parse(through) }
}

pub fn previewed(author: TestClient, list: PastedList) -> Seen<Basis> {
  Seen.of(author.send(Server.lists.preview(list)).basis)
}

pub fn save_list(author: TestClient, list: PastedList) {
  author.send(Server.lists.confirm(previewed(author, list), list))
}

// ## What a reader has

// The last chapter that this reader can open, which is found by trying each.
pub fn last_open(reader: TestClient) -> Int {
  var number = 0
  while reader.send(Server.reading.chapter(number + 1)) is :open(chapter) {
    number += 1
    expect chapter.text == "The text of part {number}."
  }

  expect reader.send(Server.reading.contents()).size == number
  number
}

// Their tier, how many chapters they can open, and the next one's date without and with renewing.
pub fn told(reader: TestClient) -> (Text, Int, Wait, Moment?) {
  standing = reader.send(Server.reading.standing())
  expect last_open(reader) == standing.support.reach
  expect reader.send(Server.reading.chapter(standing.support.reach + 1))
    == :shut(standing.next, standing.on_renewal)
  (standing.support.tier_name, standing.support.reach, standing.next, standing.on_renewal)
}
