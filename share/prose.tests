// Writes each block out with tags, which are easier to compare.
fn marked(text: Str) -> List<Text> {
  blocks(text).map(block => match block {
    :scene_break => "<hr>"
    :paragraph(parts) =>
      parts.map(span => if span.is_italic { "<{span.text}>" } else { copy span.text }).join("")
  })
}

expect marked("One.\r\n\r\n  Two.\n* * *\nThree.") == ["One.", "Two.", "<hr>", "Three."]
expect marked("*No*, she said, *not yet*.") == ["<No>, she said, <not yet>."]
expect marked("3 * 4 * 5, d**n it, *oh") == ["3 * 4 * 5, d**n it, *oh"]
expect marked("").is_empty()

test "a star inside a word, or beside another, is shown as typed" {
  line = each("What the f*ck is this sh*t?", "5*3*2", "She said **no**.", "un*believ*able")
  expect marked(line) == [line]
}

expect marked("*What the f*ck*, she thought.") == ["<What the f*ck>, she thought."]
expect marked("the *Titanic*'s deck") == ["the <Titanic>'s deck"]
expect marked("***\n* * *") == ["<hr>", "<hr>"]

expect word_count("One two.\n\n* * *\nThree  four five.") == 5
expect [0, 240, 241].map(minutes_to_read) == [1, 1, 2]

test "nothing but the stars around italics is dropped" (pieces: List<u8>) {
  line = "a" + pieces.map(n => ["*", " ", "é", "b"][n % 4]).join("") + "z"
  rebuilt = spans(line).map(span => if span.is_italic { "*{span.text}*" } else { copy span.text })
  expect rebuilt.join("") == line
}

// Each is one character as a reader sees it.
table Sign     | text: Str   | is_letter_or_digit: Bool {
  star         | "*"         | false
  space        | " "         | false
  comma        | ","         | false
  dash         | "—"         | false
  heart        | "❤\u{fe0f}" | false
  letter       | "b"         | true
  accented     | "é"         | true
  accent_apart | "e\u{301}"  | true
  cyrillic     | "ж"         | true
  chinese      | "𠮷"        | true
  digit        | "5"         | true
  arabic_digit | "٣"         | true
}

// None stands for a star, so that about half of them are.
test "a star within a word or beside another is like any other sign, such as %" (
  drawn: List<Sign?>,
) {
  signs = drawn.map(sign => sign else :star)
  var line = "", disguised = ""
  for i, sign in signs {
    sides = [signs.get(i - 1), signs.get(i + 1)]
    stays = sign is :star
      and (sides.has(some(:star)) or sides.all(side => side?.is_letter_or_digit == true))
    line += sign.text
    disguised += if stays { "%" } else { sign.text }
  }

  if signs.all(sign => sign is :star | :space) { return }  // That's a scene break.
  expect marked(line) == marked(disguised).map(shown => shown.replace("%", "*"))
}

test "whatever else is there, stars round a phrase put just that in italics" (phrase: List<Sign>) {
  words = phrase.filter(sign => sign is not :star).map(sign => sign.text).join("")
  (before, after) = (each("", "So ", "—", "❤\u{fe0f}"), each("", " so", "’s", "."))
  expect marked("{before}*a{words}z*{after}") == ["{before}<a{words}z>{after}"]
}
