// Proves that what's hidden from someone makes no difference to anything that they can ask, not
// even to a count or a refusal. Nothing calls this code.
import calls
import error
import time { Date }
import server/backend { Now, User }
import server/private_rows { Private }
import ./access { may_read }
import ./account { Me }
import ./book { TitlePage }
import ./reading { Listed, Opening, Standing }
import ./state { Body, Heading, State, UserName }
import ./tiers { Rung }

// Every query that doesn't take `Staff`. Add a case for each new one.
pub type Question = standing | contents | chapter(Int) | ladder | title_page | me | my_name

type Answer =
  | standing(Standing)
  | contents(List<Listed>)
  | chapter(Opening)
  | ladder(List<Rung>)
  | title_page(TitlePage)
  | me(Me?)
  | my_name(Text)
  | signed_out
  | refused(calls.CallError)
  | failed(error.Error)

fn answer(db: State, user: User?, now: Now, question: Question) -> Answer {
  match question {
    :standing => Answer.standing(reading.standing(user, db, now))
    :contents => :contents(reading.contents(user, db, now))
    :chapter(number) => :chapter(reading.chapter(user, db, now, number))
    :ladder => :ladder(tiers.ladder(db, now))
    :title_page => :title_page(book.title_page(db))
    :me => :me(account.me(user, db))
    :my_name => if user is some(known) { :my_name(account.my_name(known, db)) } else { :signed_out }
  } catch refusal {
    match refusal {
      calls.CallError(e) => :refused(e)
      error.Error(e) => :failed(e)
    }
  }
}

// This covers a draft, a chapter that's still queued, and one that only a higher tier has. It may
// be written for the first time, changed or deleted.
pub fn locked_chapter_changes_no_answer(
  edit db: State,
  user: User?,
  now: Now,
  question: Question,
  chapter_id: Str,
  rows: (Private<Heading>, Private<Body>)?,
) -> ProofOnly<Bool> fails nothing {
  claim result

  spec is_locked = every i, id in db.schedule.plan.chapter_ids {
    id != chapter_id or not may_read(db, user, i + 1, now)
  }

  before = answer(db, user, now, question)
  if rows is some((heading, body)) {
    db.headings.put(chapter_id, heading)
    db.bodies.put(chapter_id, body)
  } else {
    db.headings.remove(chapter_id)
    db.bodies.remove(chapter_id)
  }

  after = answer(db, user, now, question)
  proof_only(not is_locked or identical(before, after))
}

pub type ReaderChange =
  | named(UserName)
  | moved(tier_id: Text?, last_day: Date?)
  | bookmarked(Int)
  | forgotten

pub fn other_reader_changes_no_answer(
  edit db: State,
  user: User?,
  now: Now,
  question: Question,
  other_id: Str,
  change: ReaderChange,
) -> ProofOnly<Bool> fails nothing {
  claim result

  if user is some(reader) and reader.id == other_id { return proof_only(true) }
  before = answer(db, user, now, question)
  spec (theirs, reach) = (access.membership(db, user), access.reach(db, user, now))
  match change {
    :named(name) => db.names.put(other_id, name)
    :moved(tier_id, last_day) => db.move_readers([other_id], tier_id, last_day, now)
    :bookmarked(number) => db.bookmarks.put(other_id, number)
    :forgotten => db.forget_reader(other_id)
  }

  prove identical(access.membership(db, user), theirs)
  prove access.reach(db, user, now) == reach
  after = answer(db, user, now, question)
  proof_only(identical(before, after))
}
