// The order in which finished chapters will go out.
import calls { Seen }
import time { Date }
import server/backend { Now, Staff, Tx }
import ./chapters { Entry }
import ./state { State }

// `first_day` is when the tier that's furthest ahead gets it.
pub data Placed { entry: Entry, number: Int, first_day: Date? }

pub data Shelves { out: List<Placed>, queued: List<Placed>, drafts: List<Entry> }

export query shelves(author: Staff, db: State, now: Now) -> Shelves {
  plan = db.schedule.plan
  (out, top_lead, placed_ids) = (db.chapters_out(now), plan.top_lead(), Set.of(plan.chapter_ids))
  placed = List.filled_by(plan.chapter_ids.size, i => Placed {
    entry: chapters.entry(db, author, plan.chapter_ids[i]),
    number: i + 1,
    first_day: db.schedule.release_of(i + 1, top_lead)?.day,
  })

  draft_ids = db.headings.all().keys().filter(id => not placed_ids.has(id))
  Shelves {
    out: placed[..out],
    queued: placed[out..],
    drafts: draft_ids.map(id => chapters.entry(db, author, id)),
  }
}

export mutation add(author: Staff, edit db: State, edit tx: Tx, seen: Seen<Entry>) {
  seen.check_unchanged(chapters.entry(db, author, seen.value.id))
  append(edit db, seen.value.id, tx.now)
}

pub fn append(edit db: State, id: Str, now: Moment) {
  var plan = copy db.schedule.plan
  if plan.chapter_ids.has(id) { return }
  plan.chapter_ids.push(id)
  db.reschedule(plan, now)
}

// Makes a queued chapter a draft again.
export mutation take_out(_: Staff, edit db: State, edit tx: Tx, id: Text) {
  var plan = copy db.schedule.plan
  if plan.is_finished and plan.chapter_ids.has(id) {
    fail calls.invalid("The book is marked as finished. Reopen it first, under Schedule.")
  }

  plan.chapter_ids.retain(other => other != id)
  db.reschedule(plan, tx.now)
}

// Puts a chapter just ahead of another, or last if `before` is none.
export mutation move(_: Staff, edit db: State, edit tx: Tx, id: Text, before: Text?) {
  var plan = copy db.schedule.plan
  _ = plan.chapter_ids.remove(position(plan.chapter_ids, id))
  place = if before is some(next) {
    position(plan.chapter_ids, next)
  } else {
    plan.chapter_ids.size
  }

  plan.chapter_ids.insert(place, id)
  db.reschedule(plan, tx.now)
}

fn position(ids: [Text], id: Str) -> Int {
  ids.find(id) else fail calls.invalid("The queue has changed since you saw it. Try that again.")
}
