// Writing that the author hasn't saved. The server never sees it, so only the page can point it
// out.
import drafts { Summary }
import icons { Icon }
import ../../src/chapters { Entry }

// A chapter has a piece for each tab that she has changed it in.
data Piece { key id: Text, chapter_id: Text, link: Href, typed_title: Text? }

fn pieces() -> List<Piece> { drafts.on_other_screens().filter_map(piece_of) }

pub fn has_unsaved_changes(chapter_id: Str) -> Bool {
  pieces().any(piece => piece.chapter_id == chapter_id)
}

// This is none for what was typed in any form but the chapter editor.
fn piece_of(typing: Summary) -> Piece? {
  ["desk", "chapters", chapter_id] =
    typing.path.split('/').filter(part => part != "") else return none
  typed_title = typing.unshown.first_where(field => field.label == "Title")?.text
  Piece { id: typing.id, chapter_id, link: try safe_href(typing.path), typed_title }
}

pub view UnsavedWriting(entries: List<Entry>) {
  live unsaved = pieces()

  if not @unsaved.is_empty() {
    <div id="unsaved" class="alert warning">
      <Icon name={icons.pencil_line}/>
      <div>
        <p>"You have unsaved writing on this device. Readers only get what's saved."</p>
        <ul>
          for piece in @unsaved {
            <li><a href={piece.link}>{describe(piece, entries)}</a></li>
          }
        </ul>
      </div>
    </div>
  }
}

fn describe(piece: Piece, entries: [Entry]) -> Text {
  if piece.chapter_id == "new" {
    title = piece.typed_title else return "An unsaved new chapter"
    return "An unsaved new chapter, “{title}”"
  }

  saved = entries.first_where(entry => entry.id == piece.chapter_id)
    else return "Unsaved changes to a chapter that has been deleted"
  "Unsaved changes to “{saved.title}”"
}
