// Who may see what. Whatever is only for an author takes `Staff`, which nobody else can get.
import calls
import server/backend { Staff, User }
import server/private_rows { Private }
import ./roles { Role }
import ./schedule { Membership }
import ./state { Body, ChapterTable, Heading, State, chapter_owner }

pub fn is_author(user: User?) -> Bool { user is some(known) and known.role >= Role.author.rank() }

pub fn membership(db: State, user: User?) -> Membership {
  if user is some(reader) { db.membership(reader.id) } else { Membership {} }
}

pub fn bookmark(db: State, user: User?) -> Int? { db.bookmarks.get((try user).id) }

// The number of the last chapter that this person may open.
pub fn reach(db: State, user: User?, now: Moment) -> Size {
  db.schedule.reach_of(membership(db, user), now)
}

// Nobody reads ahead of their tier, or of where it was when their support ended, apart from what
// they've kept. This says so from the saved rows, and not by `reach`, so that a slip there would be
// caught.
pub spec fn may_read(db: State, user: User?, number: Int, now: Moment) -> Bool {
  if number <= db.schedule.reach(0, now) { return true }
  reader = user else return false
  theirs = db.memberships.row(reader.id) else return false
  if number <= theirs.kept { return true }
  tier = db.schedule.plan.tiers.first_where(it => it.id == theirs.tier_id) else return false
  number <= db.schedule.reach(tier.lead, now)
    and (theirs.ends is not some(end) or number <= db.schedule.reach(tier.lead, end.last_moment))
}

// Whether this is what's saved for the chapter with that number.
pub spec fn is_saved_as<T: Owned + Copy>(
  db: State,
  chapters: ChapterTable<T>,
  number: Int,
  part: T,
) -> Bool {
  db.schedule.plan.chapter_ids.get(number - 1) is some(id)
    and chapters.row(id) is some(row)
    and identical(row, Private(chapter_owner, part))
}

// The headings of the chapters that this person may open, in order.
pub fn open_headings(db: State, user: User?, now: Moment) -> List<Heading> {
  claim may_read(db, user, result.size, now)
  claim if db.is_valid() { not may_read(db, user, result.size + 1, now) }
  claim every i, heading in result { is_saved_as(db, db.headings, i + 1, heading) }

  ids = db.schedule.plan.chapter_ids[..reach(db, user, now)]
  ids.map(id => unlocked(db.headings, id) else panic("every chapter has its text"))
}

pub fn open_chapter(db: State, user: User?, number: Int, now: Moment) -> (Heading, Body)? {
  claim if result is not none { may_read(db, user, number, now) }
  claim if db.is_valid() and number >= 1 and may_read(db, user, number, now) { result is not none }
  claim if result is some((heading, body)) {
    is_saved_as(db, db.headings, number, heading) and is_saved_as(db, db.bodies, number, body)
  }

  if number < 1 or number > reach(db, user, now) { return none }
  id = db.schedule.plan.chapter_ids[number - 1]
  (try unlocked(db.headings, id), try unlocked(db.bodies, id))
}

// An author may see any chapter, whether or not it's out.
pub fn for_author<T: Owned + Copy>(_: Staff, chapters: ChapterTable<T>, id: Str) -> T {
  unlocked(chapters, id) else fail calls.not_found("That chapter has been deleted.")
}

fn unlocked<T: Owned + Copy>(chapters: ChapterTable<T>, id: Str) -> T? {
  row = try chapters.get(id)
  copy row.read(private_rows.read_as(chapter_owner))
}
