// The author's chapters.
import calls
import icons { Icon }
import extra/sortable { Sortable }
import widgets/dialog
import ../../src/chapters { Entry }
import ../../src/desk
import ../../src/queue { Placed }
import ./layout { Layout }
import ./queuing { queue_draft }
import ./runway { RunwayNote }
import ./unsaved_writing { UnsavedWriting }
import ./words

view ChaptersScreen() at "/desk/chapters" in Layout {
  live shelves = await Server.queue.shelves()
  live runway = await Server.desk.runway()

  <title>"Chapters"</title>
  <header>
    <h1>"Chapters"</h1>
    <a class="button primary" href="/desk/chapters/new"><Icon name={icons.plus}/>"New chapter"</a>
  </header>
  <UnsavedWriting entries={@shelves.drafts + (@shelves.queued + @shelves.out).map(it => it.entry)}/>
  <RunwayNote runway={@runway}/>
  <div class="columns">
    <section id="queue">
      <hgroup>
        <h2>"Queue"</h2>
        <p>
          "Finished chapters that nobody has yet, and when each first goes out. Drag to reorder."
        </p>
      </hgroup>
      <Queue queued={@shelves.queued}/>
    </section>
    <Drafts drafts={@shelves.drafts}/>
  </div>
  if not @shelves.out.is_empty() { <ChaptersOut out={@shelves.out}/> }
}

view Drafts(drafts: List<Entry>) {
  <section id="drafts">
    <hgroup>
      <h2>"Drafts"</h2>
      <p>"These have no date until you queue them."</p>
    </hgroup>
    if drafts.is_empty() { <p class="empty">"You have no drafts."</p> }
    <ul class="list">
      for entry in drafts { <DraftRow entry={entry}/> }
    </ul>
  </section>
}

view ChaptersOut(out: List<Placed>) {
  <section id="out">
    <hgroup>
      <h2>"Out"</h2>
      <p>"Readers have these. You can still correct them, but not move or withdraw them."</p>
    </hgroup>
    <ul class="chapters-out">
      for placed in out.reversed() key placed.entry.id {
        <li>
          <span class="chapter-number">{placed.number}</span>
          <ChapterLink entry={placed.entry}/>
        </li>
      }
    </ul>
  </section>
}

view Queue(queued: List<Placed>) {
  live moves = Server.queue.move.pending.map(call => (call.args.id, call.args.before))
  live shown = after_moves(queued, @moves)

  if queued.is_empty() { <p class="empty">"Nothing is queued."</p> }
  <Sortable
    items={@shown}
    id={placed => placed.entry.id}
    name={placed => placed.entry.title}
    label="Queue"
    by_handle_only
    on.move={Server.queue.move(value.id, value.before)}
  >
    view row(placed) { <QueuedRow placed={placed}/> }
  </Sortable>
}

// This shows the moves that the server hasn't answered yet, so that a row doesn't jump back.
fn after_moves(take rows: List<Placed>, moves: [(Text, Text?)]) -> List<Placed> {
  for (id, before) in moves {
    from = rows.find_where(row => row.entry.id == id) else continue
    placed = rows.remove(from)
    to = rows.find_where(row => row.entry.id == before) else rows.size
    rows.insert(to, placed)
  }

  rows
}

view QueuedRow(placed: Placed) {
  <span class="chapter-number">{placed.number}</span>
  <div class="dated">
    <ChapterLink entry={placed.entry}/>
    <span class="first-day">
      if placed.first_day is some(day) { {words.day(day)} } else { "No date yet" }
    </span>
  </div>
  <button
    class="ghost icon"
    data-tip="Move to drafts"
    aria-label="Move {placed.entry.title} to drafts"
    on.click={await Server.queue.take_out(placed.entry.id)}
  >
    <Icon name={icons.undo_2}/>
  </button>
}

view DraftRow(entry: Entry) {
  live decision = calls.deciding_on(entry)

  <li>
    <ChapterLink entry={entry}/>
    <button
      class="small"
      aria-label="Queue {entry.title}"
      on.click={await queue_draft(entry, @decision)}
    >
      "Queue"
    </button>
    <button
      class="ghost icon"
      data-tip="Delete"
      aria-label="Delete {entry.title}"
      on.click={
        question = "Delete “{entry.title}”?"
        if await dialog.confirm(
          question,
          detail: "Its text will be gone for good.",
          accept: "Delete",
          is_destructive: true,
        ) {
          await Server.chapters.delete(@decision.seen)
        }
      }
    >
      <Icon name={icons.trash}/>
    </button>
  </li>
}

view ChapterLink(entry: Entry) {
  <div class="chapter">
    <a href="/desk/chapters/{entry.id}">{entry.title}</a>
    <small class="muted">{entry.words.with_noun("word", "words")}</small>
  </div>
}
