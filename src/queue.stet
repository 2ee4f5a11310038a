// The order in which finished chapters will go out.
import calls { Seen }
import time { Date }
import server/backend { Now, Staff, Tx }
import ./chapters { Entry }
import ./schedule { Tier }
import ./state { State }

// `first_day` is when the tier that's furthest ahead gets it.
pub data Placed { entry: Entry, number: Int, first_day: Date? }

pub data Shelves { out: List<Placed>, queued: List<Placed>, drafts: List<Entry> }

export query shelves(author: Staff, db: State, now: Now) -> Shelves {
  plan = db.schedule.plan
  (out, top_lead, placed_ids) = (db.chapters_out(now), plan.top_lead(), Set.of(plan.chapter_ids))
  placed = List.filled_by(plan.chapter_ids.size, i => Placed {
    entry: chapters.entry(db, author, plan.chapter_ids[i]),
    number: i + 1,
    first_day: db.schedule.release_of(i + 1, top_lead)?.day,
  })

  draft_ids = db.headings.all().keys().filter(id => not placed_ids.has(id))
  Shelves {
    out: placed[..out],
    queued: placed[out..],
    drafts: draft_ids.map(id => chapters.entry(db, author, id)),
  }
}

// The tiers that would get a chapter at once, if one were queued now.
export query tiers_owed(_: Staff, db: State, now: Now) -> List<Tier> {
  db.schedule.tiers_owed(db.schedule.plan.chapter_ids.size + 1, now)
}

// This is refused unless `agreed` has the id of each of those tiers.
export mutation add(
  author: Staff,
  edit db: State,
  edit tx: Tx,
  seen: Seen<Entry>,
  agreed: List<Text> = [],
) {
  claim if succeeds and (old db).is_valid() { opens_only_to(agreed, old db, db, tx.now) }

  seen.check_unchanged(chapters.entry(db, author, seen.value.id))
  append(edit db, seen.value.id, agreed, tx.now)
}

pub fn append(edit db: State, id: Str, agreed: [Text], now: Moment) {
  var plan = copy db.schedule.plan
  if plan.chapter_ids.has(id) { return }
  plan.chapter_ids.push(id)
  db.reschedule(plan, now, agreed: agreed)
}

// Nobody can read any more than before, unless the author said yes to their tier.
pub spec fn opens_only_to(agreed: [Text], before: State, after: State, now: Moment) -> Bool {
  every id: Text {
    after.reach_of(id, now) == before.reach_of(id, now)
      or (before.membership_at(id, now).tier_id is some(tier_id) and agreed.has(tier_id))
  }
}

// Makes a queued chapter a draft again.
export mutation take_out(_: Staff, edit db: State, edit tx: Tx, id: Text) {
  var plan = copy db.schedule.plan
  if plan.is_finished and plan.chapter_ids.has(id) {
    fail calls.invalid("The book is marked as finished. Reopen it first, under Schedule.")
  }

  plan.chapter_ids.retain(other => other != id)
  db.reschedule(plan, tx.now)
}

// Puts a chapter just ahead of another, or last if `before` is none.
export mutation move(_: Staff, edit db: State, edit tx: Tx, id: Text, before: Text?) {
  var plan = copy db.schedule.plan
  _ = plan.chapter_ids.remove(position(plan.chapter_ids, id))
  place = if before is some(next) {
    position(plan.chapter_ids, next)
  } else {
    plan.chapter_ids.size
  }

  plan.chapter_ids.insert(place, id)
  db.reschedule(plan, tx.now)
}

fn position(ids: [Text], id: Str) -> Int {
  ids.find(id) else fail calls.invalid("The queue has changed since you saw it. Try that again.")
}
