// A chapter's text, as it's laid out for reading. Each line is a paragraph, *stars* make italics,
// and a line of nothing but stars, dashes or hashes is a break between scenes.

pub data Span { text: Text, is_italic: Bool = false }
pub type Block = paragraph(List<Span>) | scene_break

const words_a_minute = 240

pub fn blocks(text: Str) -> List<Block> {
  text.lines()
    .filter(line => not line.is_blank())
    .map(line => if is_scene_break(line) { :scene_break } else { :paragraph(spans(line.trim())) })
}

pub fn word_count(text: Str) -> Int {
  text.lines().sum(line => if is_scene_break(line) { 0 } else { line.words().list().size })
}

pub fn minutes_to_read(words: Int) -> Int { max(1, words.ceil_div(words_a_minute)) }

fn is_scene_break(line: Str) -> Bool { line.bytes.all(c => c is '*' | '-' | '#' | ' ' | '\t') }

// A star that doesn't hug a phrase, as in "3 * 4" or "d**n", is left as it is.
fn spans(line: Str) -> List<Span> {
  parts = line.split('*').list()
  var found = [Span { text: parts[0] }].list(), at = 1
  while at < parts.size {
    part = parts[at]
    if at + 1 < parts.size and not part.is_empty() and part.trim() == part {
      found.push(Span { text: part, is_italic: true })
      found.push(Span { text: parts[at + 1] })
      at += 2
    } else {
      found.push(Span { text: "*{part}" })
      at += 1
    }
  }

  found.filter(span => not span.text.is_empty())
}
