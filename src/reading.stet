// The book as one reader sees it, at this moment. A visitor sees what a free reader does.
import calls
import server/backend { Now, Tx, User }
import ./access
import ./calendar { Break }
import ./state { State }

// When a reader gets a chapter that they don't have. There's no date while the queue is dry.
pub type Wait = until(Moment) | no_date | book_ended

pub data Standing {
  tier_id: Text?,
  tier_name: Text,
  reach: Int,
  has_kept: Bool,  // whether they have more than their tier does, from a higher one
  bookmark: Int?,
  next: Wait,
  breaks: List<Break>,
}

pub data Listed { key number: Int, title: Text, words: Int }

// `next` is none if the following chapter is open too.
pub data Chapter { title: Text, words: Int, text: Text, note: Text, next: Wait? }
pub type Opening = open(Chapter) | shut(Wait)

export query standing(user: User?, db: State, now: Now) -> Standing by anyone {
  (plan, tier_id) = (db.schedule.plan, access.membership(db, user).tier_id)
  reach = access.reach(db, user, now)
  Standing {
    tier_id,
    tier_name: plan.name_of(tier_id),
    reach,
    has_kept: reach > db.schedule.reach(plan.lead_of(tier_id), now),
    bookmark: access.bookmark(db, user),
    next: wait_for(db, user, reach + 1),
    breaks: plan.calendar.coming_breaks(now),
  }
}

export query contents(user: User?, db: State, now: Now) -> List<Listed> by anyone {
  headings = access.open_headings(db, user, now)
  List.filled_by(headings.size, i => Listed {
    number: i + 1,
    title: headings[i].title,
    words: headings[i].words,
  })
}

export query chapter(user: User?, db: State, now: Now, number: Int) -> Opening by anyone {
  if number < 1 { fail calls.not_found("There's no such chapter.") }
  (heading, body) =
    access.open_chapter(db, user, number, now) else return :shut(wait_for(db, user, number))

  is_latest = number == access.reach(db, user, now)
  :open(Chapter {
    title: heading.title,
    words: heading.words,
    text: body.text,
    note: body.note,
    next: if is_latest { wait_for(db, user, number + 1) } else { none },
  })
}

export mutation set_bookmark(user: User, edit db: State, edit tx: Tx, number: Int) {
  if not (1 <= number <= access.reach(db, user, tx.now)) {
    fail calls.invalid("That chapter isn't open to you yet.")
  }

  db.bookmarks.put(tx.user_id, number)
}

fn wait_for(db: State, user: User?, number: Int) -> Wait {
  plan = db.schedule.plan
  lead = plan.lead_of(access.membership(db, user).tier_id)
  if db.schedule.release_of(number, lead) is some(release) { return :until(release.at) }
  has_ended = plan.is_finished and number > plan.chapter_ids.size and db.schedule.releases.size > 0
  if has_ended { :book_ended } else { :no_date }
}
