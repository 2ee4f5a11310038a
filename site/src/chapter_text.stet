// A chapter set for reading, which is the same in the author's preview and on the reader's screen.
import ../../share/prose

pub view ChapterText(text: Str, note: Str) {
  live blocks = prose.blocks(text)

  <div class="prose">
    for i, block in @blocks key i {
      match block {
        :scene_break => <hr/>
        :paragraph(spans) => <Paragraph spans={spans}/>
      }
    }
  </div>
  if not note.is_blank() {
    <aside class="authors-note">
      <p class="eyebrow">"From the author"</p>
      <p>{note}</p>
    </aside>
  }
}

view Paragraph(spans: [prose.Span]) {
  <p>
    for i, span in spans key i {
      if span.is_italic { <em>{span.text}</em> } else { {span.text} }
    }
  </p>
}
