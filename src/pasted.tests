import server/members
import server/saved_state
import ./helpers { addresses }
import ./state

fn people(text: Str) -> List<Text> { read(text).map(it => "{it.name_or_default()}: {it.email}") }

test "a line is an address, or a name and an address" {
  for (line, person) in [
    ("flo.m+salt@example.com", "flo.m+salt: flo.m+salt@example.com"),
    ("Flo Marsh <flo@example.com>", "Flo Marsh: flo@example.com"),
    ("\t Flo<flo@example.com>\u{a0}", "Flo: flo@example.com"),
    (`"Marsh, Flo" < flo@example.com >`, "Marsh, Flo: flo@example.com"),
    ("<flo@example.com>", "flo: flo@example.com"),
    ("@flo <flo@example.com>", "@flo: flo@example.com"),
    ("“flo@example.com” <flo@example.com>", "“flo@example.com”: flo@example.com"),
    ("FLO@example.com <flo@example.com>", "FLO@example.com: flo@example.com"),
  ] {
    expect people(line) == [person]
  }
}

test "blank lines, letter case and repeats are ignored" {
  expect people(
    "zoë@example.com\r\n \r\nbo@example.com\r\nZoë <ZOË@EXAMPLE.COM>\nZ <zoë@example.com>\n"
  ) == ["Zoë: zoë@example.com", "bo: bo@example.com"]
  expect read(each("", " \n\n")) fails BadList.nobody
}

test "any other line refuses the list, by its number" {
  line = each(
    "bo at example.com",
    "bo@example",
    "bo@example.com,",
    "Bo bo@example.com",
    "Bo <>",
    "Bo <bo@example.com",
    "Bo <bo@example.com> paid",
    "al@example.com bo@example.com",
    "Al <al@example.com>, Bo <bo@example.com>",
  )

  expect read("flo@example.com\n\n{line}\nnor this") fails BadList.not_an_address(3)
}

test "so does a good address whose name has an @ inside" {
  line = each(
    "al@example.com,Bo <bo@example.com>",
    "Flo @ home <flo@example.com>",
    "@flo@social.example <flo@example.com>",
    "Flo (flo@example.com) <flo@example.com>",
  )

  expect read("flo@example.com\n\n{line}\nnor this") fails BadList.at_sign_in_name(3)
}

test "a name may be as long as an account's" {
  expect read("{"é".repeat(100)} <bo@example.com>").size == 1
  expect read("{"é".repeat(101)} <bo@example.com>") fails BadList.name_too_long(1)
}

test "the limit is on people, and not on lines" {
  expect read("{addresses(1_000)}\n\n{addresses(1_000).upper_ascii()}").size == 1_000
  expect read(addresses(1_001)) fails BadList.too_many
}

type Who = ann | bo | cy
type Style = bare | capitals | padded | named | blank

test "a list has just the people on its lines, once each and in order" (lines: List<(Who, Style)>) {
  var text = "di@example.com", expected: List<Text> = ["di@example.com"]
  for (who, style) in lines {
    email: Text = "{who.name}@example.com"
    text += match style {
      :bare => "\n{email}"
      :capitals => "\n{email.upper_ascii()}"
      :padded => "\r\n  {email}\t"
      :named => "\nSome One <{email}>"
      :blank => "\n "
    }

    if style is not :blank and not expected.has(email) { expected.push(email) }
  }

  expect read(text).map(it => it.email.lower_ascii()) == expected
}

test "whatever is pasted, each person who's read from it has a name" (name: Text, local: Text) {
  found = read(each("{name} <{local}@example.com>", "{local}@example.com", name)) catch _ { return }
  expect found.all(it => is_email(it.email) and not it.name_or_default().is_blank())
}

table Scrap      | text: Str {
  ann            | "ann@example.com"
  bo             | "BO@example.com"
  word           | "Bö"
  at             | "@"
  space          | " "
  no_break_space | "\u{a0}"
  comma          | ","
  slash          | "/"
  opening        | "("
  closing        | ")"
  quote          | `"`
  apostrophe     | "'"
}

type Scraps = List<Scrap> where it.size <= 6

test "whatever is round an address in a name, its owner is on the list or the line is refused" (
  before: Scraps,
  after: Scraps,
  other_sign: Char?,
) {
  sign: Text = if other_sign is some(c) and c != '\n' { "{c}" } else { "" }
  (start, end) = (before.map(it => it.text).join(""), after.map(it => it.text).join(""))
  line = "{start}{sign}ann@example.com{sign}{end} <bo@example.com>"

  // The first < ends the name, so all that follows it is taken for the address.
  reason = if sign == "<" { BadList.not_an_address(2) } else { BadList.at_sign_in_name(2) }
  expect read("cy@example.com\n{line}") fails e and e == reason
}

test "a name with no @ after its start is accepted" (scraps: Scraps) {
  name = scraps.filter(it => not it.text.has('@')).map(it => it.text).join("")
  expect read("{each("", "@")}{name} <bo@example.com>").map(it => it.email) == ["bo@example.com"]
}

// Among these are letters that look alike, and that differ in case or in how they're encoded.
const letters: List<Text> = [
  "s",
  "S",
  "ſ",
  "ß",
  "ẞ",
  "k",
  "\u{212a}",
  "`",
  "\u{1fef}",
  "\u{37e}",
  "e",
  "ë",
  "Ë",
  "å",
  "\u{212b}",
  "i",
  "I",
  "İ",
  "ı",
  "J",
  "ǰ",
  "σ",
  "ς",
  "Σ",
  "α",
  "ι",
  "ᾳ",
  "ᾼ",
  "ﬁ",
  "\u{301}",
  "\u{307}",
  "\u{308}",
  "\u{30c}",
  "\u{345}",
]

// Expects the list to have one person for each account that inviting them all would make.
fn expect_one_for_each_account(spellings: [Text]) {
  // The server's accounts allow a slash in an address, but a fake's don't, so lists.tests has that.
  emails = spellings
    .map(local => Text("{local}@example.com"))
    .filter(email => is_email(email) and not email.has('/'))
  if emails.is_empty() { return }
  var tx = saved_state.fake_tx("author", Moment.epoch())
  for email in emails {
    if tx.members.by_name(email) is none {
      _ = members.add_account(edit tx, email, members.no_password(), state.database)
    }
  }

  listed = read(emails.join("\n")).map(it => tx.members.by_name(it.email)?.id else "")
  expect listed.sorted() == tx.members.list().items.map(it => it.id).sorted()
}

fn spellings_of(word: Str) -> List<Text> {
  cased: List<Text> = [word, unicode.upper(word), unicode.lower(word), unicode.fold_simple(word)]
  cased.flat_map(it => [copy it, unicode.nfc(it), unicode.nfd(it), unicode.nfkc(it)].list())
}

test "a list tells people apart just as the accounts do" (picks: [u8; 3], other: Char) {
  word = picks.map(n => letters[Int(n) % letters.size]).join("")
  expect_one_for_each_account(spellings_of(word) + spellings_of("a{other}ë"))
}
