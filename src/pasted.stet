// Reads a pasted list of people, one to a line, each as an address or as `Name <address>`.
import unicode
import server/account { is_email }
import ./state { UserName }

pub const max_people = 1_000

pub data Addressee { email: Text, name: UserName? }

// Lines count from 1, and blank ones count too.
pub type BadList =
  | not_an_address(line: Int)
  | at_sign_in_name(line: Int)
  | name_too_long(line: Int)
  | nobody
  | too_many

// Returns each person once, where they first appear, with the first name that they're given.
pub fn read(text: Str) -> List<Addressee> fails BadList {
  var people = Map<Text, Addressee>()
  for index, untrimmed in text.lines() {
    line = unicode.trim(untrimmed)
    if line.is_empty() { continue }
    found = read_line(line, index + 1)
    edit person = people.get_or_insert(account_key(found.email), found)
    if person.name is none { person.name = found.name }
    if people.size > max_people { fail BadList.too_many }
  }

  if people.is_empty() { fail BadList.nobody }
  people.values()
}

// Two addresses have the same key just if they'd be one account. The accounts ignore case and how
// an accent is encoded, but never let a look-alike stand for an ASCII character.
fn account_key(email: Str) -> Text {
  if email.chars.any(is_ascii_look_alike) {
    email.lower_ascii()
  } else {
    unicode.nfc(unicode.fold_simple(unicode.nfc(email)))
  }
}

// Normalizing an address, or folding its case, would turn these into ASCII.
table is_ascii_look_alike(char: Char) -> Bool {
  '\u{17f}'  => true  // The long s would become s.
  '\u{37e}'  => true  // The Greek question mark would become a semicolon.
  '\u{1fef}' => true  // The Greek varia would become a backtick.
  '\u{212a}' => true  // The Kelvin sign would become k.
  else       => false
}

pub fn Addressee.name_or_default(self) -> UserName {
  @name else UserName.of(@email.cut('@').0) else panic("an address has 1 to 64 bytes before its @")
}

fn read_line(line: Str, number: Int) -> Addressee fails BadList {
  (name, email) = name_and_address(line) else fail BadList.not_an_address(number)
  if not is_email(email) { fail BadList.not_an_address(number) }
  if may_hide_another(name, email) { fail BadList.at_sign_in_name(number) }
  if name.is_blank() { return Addressee { email, name: none } }
  Addressee { email, name: some(UserName.of(name) else fail BadList.name_too_long(number)) }
}

fn name_and_address(line: Str) -> (Str, Str)? {
  (before, some(rest)) = line.cut('<') else return ("", line)
  name = unicode.trim(before)
  unquoted = name.strip_prefix("\"")?.strip_suffix("\"") else name
  (unicode.trim(unquoted), unicode.trim(try rest.strip_suffix(">")))
}

// In "Ann (ann@example.com), Bo <bo@example.com>", Ann would be left out with nothing said.
// Anything may stand round an address, so any @ counts, unless it begins a handle such as
// "@annreads".
fn may_hide_another(name: Str, email: Str) -> Bool {
  // Double quotes are already gone.
  own: List<Text> = [email, "'{email}'", "“{email}”", "‘{email}’"]
  name.bytes.find_last('@') is some(at)
    and at > 0
    and not own.any(it => account_key(it) == account_key(name))
}
