// The author's manuscripts.
import calls { Edit, Seen }
import server/backend { Staff, Tx }
import server/private_rows { Private }
import ../share/prose
import ./access
import ./queue
import ./state { Body, ChapterText, Heading, Note, State, Title }

pub data Manuscript { title: Title, text: ChapterText, note: Note = "" }

// A chapter as it's listed. `revision` goes up with each edit.
pub data Entry { key id: Text, title: Text, words: Int, revision: Int }

export query manuscript(author: Staff, db: State, id: Text) -> Manuscript {
  read_manuscript(db, author, id)
}

export mutation add(
  _: Staff,
  edit db: State,
  edit tx: Tx,
  written: Manuscript,
  is_finished: Bool,
  agreed: List<Text> = [],
) {
  claim if succeeds and (old db).is_valid() { queue.opens_only_to(agreed, old db, db, tx.now) }

  id = tx.new_id()
  save(edit db, id, written, 1)
  if is_finished { queue.append(edit db, id, agreed, tx.now) }
}

export mutation update(
  author: Staff,
  edit db: State,
  id: Text,
  change: Edit<Manuscript>,
) -> Manuscript {
  written = change.over(read_manuscript(db, author, id))
  save(edit db, id, written, entry(db, author, id).revision + 1)
  written
}

export mutation delete(author: Staff, edit db: State, seen: Seen<Entry>) {
  id = seen.value.id
  if not db.headings.has(id) { return }
  if db.schedule.plan.chapter_ids.has(id) {
    fail calls.invalid("Only a draft can be deleted, and that chapter has been queued.")
  }

  seen.check_unchanged(entry(db, author, id))
  db.headings.remove(id)
  db.bodies.remove(id)
}

pub fn entry(db: State, author: Staff, id: Str) -> Entry {
  heading = access.for_author(author, db.headings, id)
  Entry { id, title: heading.title, words: heading.words, revision: heading.revision }
}

fn read_manuscript(db: State, author: Staff, id: Str) -> Manuscript {
  Body { text, note } = access.for_author(author, db.bodies, id)
  Manuscript { title: access.for_author(author, db.headings, id).title, text, note }
}

fn save(edit db: State, id: Str, written: Manuscript, revision: Int) {
  heading = Heading { title: written.title, words: prose.word_count(written.text), revision }
  db.headings.put(id, Private(state.chapter_owner, heading))
  db.bodies.put(id, Private(state.chapter_owner, Body { text: written.text, note: written.note }))
}
