// Where the author writes or pastes a chapter.
import drafts
import editing { Draft }
import router
import widgets/tabs
import widgets/toasts
import ../../share/prose
import ../../src/chapters { Manuscript }
import ../../src/desk
import ../../src/queue
import ./chapter_text { ChapterText }
import ./discarding { confirm_discard }
import ./layout { Field, Layout, TextArea }
import ./queuing { Tries }
import ./runway { RunwayNote }

view NewChapter() at "/desk/chapters/new" in Layout {
  live shelves = await Server.queue.shelves()
  live runway = await Server.desk.runway()
  var draft = Draft<Manuscript>.blank()

  <title>"New chapter"</title>
  <form
    class="editor"
    edits={edit @draft}
    key={1}
    on.submit={
      var tries = Tries()
      while tries.next() is some(agreed) {
        await Server.chapters.add(form, agreed: agreed) catch refusal {
          await tries.ask_after(refusal)
        }
      }

      if tries.is_declined { return }
      form.reset()
      leave("Your chapter is saved.")
    }
  >
    <h1>"New chapter"</h1>
    <RunwayNote runway={@runway}/>
    <drafts.Autosave name="new chapter"/>
    <ManuscriptFields manuscript={edit @draft}/>
    <footer>
      <button name="is_finished" value="false">"Save as a draft"</button>
      <button name="is_finished" value="true" class="primary">
        "Queue as chapter {@shelves.out.size + @shelves.queued.size + 1}"
      </button>
    </footer>
  </form>
}

view EditChapter(id: Text) at "/desk/chapters/{id}" in Layout {
  live saved = await Server.chapters.manuscript(id)
  var draft = Draft.of(@saved)

  <title>"Edit {@saved.title}"</title>
  <form
    class="editor"
    edits={edit @draft}
    key={id}
    on.submit={
      await Server.chapters.update(id, form)
      leave("Your changes are saved.")
    }
  >
    <h1>"Edit chapter"</h1>
    <drafts.Autosave name="chapter"/>
    <ManuscriptFields manuscript={edit @draft}/>
    <footer>
      <button class="primary">"Save"</button>
      <button
        type="button"
        on.click={
          if @draft.value() != @saved and not await confirm_discard() { return }
          form.reset()
          router.push("/desk/chapters")
        }
      >
        "Discard changes"
      </button>
    </footer>
  </form>
}

fn leave(news: Str) {
  toasts.show(news, kind: :success)
  router.push("/desk/chapters")
}

table Mode | label: Str {
  write    | "Write"
  preview  | "Preview"
}

view ManuscriptFields(edit manuscript: Draft<Manuscript>) {
  var mode = Mode.write
  live words = prose.word_count(@manuscript.text.text())

  <Field label="Title" value={edit @manuscript.title} required autocomplete="off"/>
  <div class="row">
    <tabs.Tabs
      id="mode"
      aria-label="View"
      items={Mode.all}
      selected={@mode}
      on.select={@mode = value}
    >
      view label(tab) { {tab.label} }
    </tabs.Tabs>
    <output class="end muted">{@words.with_noun("word", "words")}</output>
  </div>
  <tabs.Panel id="mode" class="stack">
    match @mode {
      :write => {
        <div>
          <textarea
            class="manuscript"
            aria-label="Text"
            value={edit @manuscript.text}
            required
          ></textarea>
          <small class="muted">
            "Each line is a paragraph. Put *stars* around italics, and * * * between scenes."
          </small>
        </div>
        <TextArea label="A note to your readers (optional)" value={edit @manuscript.note} rows="2"/>
      }
      :preview => <ChapterText text={@manuscript.text.text()} note={@manuscript.note.text()}/>
    }
  </tabs.Panel>
}
