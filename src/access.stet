// Who may see what. Whatever is only for an author takes `Staff`, which nobody else can get.
import calls
import server/backend { Staff, User }
import server/private_rows
import ./roles { Role }
import ./schedule { Membership }
import ./state { Body, ChapterTable, Heading, State, chapter_owner }

pub fn is_author(user: User?) -> Bool { user is some(known) and known.role >= Role.author.rank() }

pub fn membership(db: State, user: User?) -> Membership {
  if user is some(reader) { db.membership(reader.id) } else { Membership {} }
}

pub fn bookmark(db: State, user: User?) -> Int? { db.bookmarks.get((try user).id) }

// The number of the last chapter that this person may open.
pub fn reach(db: State, user: User?, now: Moment) -> Size {
  db.schedule.reach_of(membership(db, user), now)
}

// Nobody reads ahead of their tier, apart from what they've kept. This says so from the saved rows,
// and not by `reach`, so that a slip there would be caught.
spec fn may_read(db: State, user: User?, number: Int, now: Moment) -> Bool {
  is_free = number <= db.schedule.reach(0, now)
  is_free
    or (user is some(reader)
      and db.memberships.row(reader.id) is some(theirs)
      and (number <= theirs.kept or any tier in db.schedule.plan.tiers {
        tier.id == theirs.tier_id and number <= db.schedule.reach(tier.lead, now)
      }))
}

// The headings of the chapters that this person may open, in order.
pub fn open_headings(db: State, user: User?, now: Moment) -> List<Heading> {
  claim may_read(db, user, result.size, now)

  ids = db.schedule.plan.chapter_ids[..reach(db, user, now)]
  ids.map(id => unlocked(db.headings, id) else panic("every chapter in the book has its text"))
}

pub fn open_chapter(db: State, user: User?, number: Int, now: Moment) -> (Heading, Body)? {
  claim if result is not none { may_read(db, user, number, now) }

  if number < 1 or number > reach(db, user, now) { return none }
  id = db.schedule.plan.chapter_ids[number - 1]
  (try unlocked(db.headings, id), try unlocked(db.bodies, id))
}

// An author may see any chapter, whether or not it's out.
pub fn for_author<T: Owned + Copy>(_: Staff, chapters: ChapterTable<T>, id: Str) -> T {
  unlocked(chapters, id) else fail calls.not_found("That chapter has been deleted.")
}

fn unlocked<T: Owned + Copy>(chapters: ChapterTable<T>, id: Str) -> T? {
  row = try chapters.get(id)
  copy row.read(private_rows.read_as(chapter_owner))
}
