// Writes each block out with tags, which are easier to compare.
fn marked(text: Str) -> List<Text> {
  blocks(text).map(block => match block {
    :scene_break => "<hr>"
    :paragraph(parts) =>
      parts.map(span => if span.is_italic { "<{span.text}>" } else { copy span.text }).join("")
  })
}

expect marked("One.\r\n\r\n  Two.\n* * *\nThree.") == ["One.", "Two.", "<hr>", "Three."]
expect marked("*No*, she said, *not yet*.") == ["<No>, she said, <not yet>."]
expect marked("3 * 4 * 5, d**n it, *oh") == ["3 * 4 * 5, d**n it, *oh"]
expect marked("").is_empty()

test "a star inside a word, or beside another, is shown as typed" {
  line = each("What the f*ck is this sh*t?", "5*3*2", "She said **no**.", "un*believ*able")
  expect marked(line) == [line]
}

expect marked("*What the f*ck*, she thought.") == ["<What the f*ck>, she thought."]
expect marked("the *Titanic*'s deck") == ["the <Titanic>'s deck"]
expect marked("***\n* * *") == ["<hr>", "<hr>"]

expect word_count("One two.\n\n* * *\nThree  four five.") == 5
expect [0, 240, 241].map(minutes_to_read) == [1, 1, 2]

test "nothing but the stars around italics is dropped" (pieces: List<u8>) {
  line = "a" + pieces.map(n => ["*", " ", "é", "b"][n % 4]).join("") + "z"
  rebuilt = spans(line).map(span => if span.is_italic { "*{span.text}*" } else { copy span.text })
  expect rebuilt.join("") == line
}
