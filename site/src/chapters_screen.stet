// The author's chapters.
import calls
import icons { Icon }
import widgets/dialog
import ../../src/chapters { Entry }
import ./layout { Layout }

view ChaptersScreen() at "/desk/chapters" in Layout {
  live shelves = await Server.chapters.shelves()

  <title>"Chapters"</title>
  <header>
    <h1>"Chapters"</h1>
    <a class="button primary" href="/desk/chapters/new"><Icon name={icons.plus}/>"New chapter"</a>
  </header>
  <section id="drafts">
    <h2>"Drafts"</h2>
    if @shelves.drafts.is_empty() {
      <p class="empty">"No drafts. A draft stays private, and has no date until you queue it."</p>
    }
    <ul class="list">
      for entry in @shelves.drafts { <DraftRow entry={entry}/> }
    </ul>
  </section>
}

view DraftRow(entry: Entry) {
  live decision = calls.deciding_on(entry)

  <li>
    <ChapterLink entry={entry}/>
    <button
      class="ghost icon"
      aria-label="Delete {entry.title}"
      on.click={
        question = "Delete “{entry.title}”?"
        if await dialog.confirm(
          question,
          detail: "Its text will be gone for good.",
          accept: "Delete",
          is_destructive: true,
        ) {
          await Server.chapters.delete(@decision.seen)
        }
      }
    >
      <Icon name={icons.trash}/>
    </button>
  </li>
}

view ChapterLink(entry: Entry) {
  <div class="chapter">
    <a href="/desk/chapters/{entry.id}">{entry.title}</a>
    <small class="muted">{entry.words.with_noun("word", "words")}</small>
  </div>
}
