// A chapter's text, as it's laid out for reading. Each line is a paragraph, *stars* make italics,
// and a line of nothing but stars, dashes or hashes is a break between scenes.
import unicode

pub data Span { text: Text, is_italic: Bool = false }
pub type Block = paragraph(List<Span>) | scene_break

const words_a_minute = 240

pub fn blocks(text: Str) -> List<Block> {
  text.lines()
    .filter(line => not line.is_blank())
    .map(line => if is_scene_break(line) { :scene_break } else { :paragraph(spans(line.trim())) })
}

pub fn word_count(text: Str) -> Int {
  text.lines().sum(line => if is_scene_break(line) { 0 } else { line.words().list().size })
}

pub fn minutes_to_read(words: Int) -> Int { max(1, words.ceil_div(words_a_minute)) }

fn is_scene_break(line: Str) -> Bool { line.bytes.all(c => c is '*' | '-' | '#' | ' ' | '\t') }

// A star that doesn't hug a phrase, as in "3 * 4", is left as it is.
fn spans(line: Str) -> List<Span> {
  parts = split_at_markers(line)
  var found = [Span { text: parts[0] }].list(), at = 1
  while at < parts.size {
    part = parts[at]
    if at + 1 < parts.size and not part.is_empty() and part.trim() == part {
      found.push(Span { text: part, is_italic: true })
      found.push(Span { text: parts[at + 1] })
      at += 2
    } else {
      found.push(Span { text: "*{part}" })
      at += 1
    }
  }

  found.filter(span => not span.text.is_empty())
}

// Splits a line at the stars that may begin or end italics. One that's between two letters or
// digits, as in "f*ck", or beside another star, stays in its part.
fn split_at_markers(line: Str) -> List<Text> {
  pieces = line.split('*').list()
  var parts: List<Text> = [pieces[0]]
  for at in 1..pieces.size {
    (before, after) = (pieces[at - 1], pieces[at])
    is_beside_star = (before.is_empty() and at > 1) or (after.is_empty() and at + 1 < pieces.size)
    if is_beside_star
        or (ends_in_letter_or_digit(before) and is_letter_or_digit(after.chars.first())) {
      parts[parts.size - 1] += "*{after}"
    } else {
      parts.push(after)
    }
  }

  parts
}

// An accent may be a character of its own, which follows its letter.
fn ends_in_letter_or_digit(text: Str) -> Bool {
  is_letter_or_digit(text.chars.list().last_where(c => unicode.mark_category(c) is none))
}

fn is_letter_or_digit(char: Char?) -> Bool {
  char is some(c) and (unicode.is_letter(c) or unicode.is_digit(c))
}
