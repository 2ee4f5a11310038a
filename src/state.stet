// What the server saves, and the rules that it follows. Rows are held in memory, and each change is
// synced to a log on disk before the reply is sent.
part serial

import calls
import server/members
import server/private_rows { Private }
import server/saved_state
import server/store
import ./roles { Role }
import ./schedule { Membership, Plan, Schedule, Shortfall }

// A form shows the message that follows each `where`.
pub type UserName = Text
  where not it.is_blank() and it.char_count() <= 100, "Enter a name of up to 100 characters."

pub type Title = Text
  where not it.is_blank() and it.char_count() <= 120, "Enter a title of up to 120 characters."

pub type PenName = Text where it.char_count() <= 100, "Keep the name to 100 characters."
pub type Note = Text where it.char_count() <= 2_000, "Keep this to 2,000 characters."

pub type ChapterText = Text
  where not it.is_blank() and it.char_count() <= 120_000,
    "Enter the chapter's text, of up to 120,000 characters."

pub data Book { title: Title = "An untitled serial", pen_name: PenName = "", blurb: Note = "" }

// A chapter is kept in two rows, so that a list of chapters doesn't have to read their text.
pub data Heading { title: Title, words: Int, revision: Int }
pub data Body { text: ChapterText, note: Note }

// Chapters belong to the book, and not to one account. Only access.stet can look inside them.
pub const chapter_owner = "book"

pub type ChapterTable<T: Owned + Copy> = store.Table<Text, Private<T>>

pub type State {
  pub names: store.Table<Text, UserName> = store.Table(),  // by account id
  pub bookmarks: store.Table<Text, Int> = store.Table(),   // the last chapter opened, by account id
  pub book: Book = Book {},
  pub headings: ChapterTable<Heading> = store.Table(),  // by chapter id
  pub bodies: ChapterTable<Body> = store.Table(),

  // Only serial.stet changes these.
  pub readonly schedule: Schedule = Schedule {},
  pub readonly memberships: store.Table<Text, Membership> = store.Table(),  // by account id
}

pub State is store.Tables

pub const database = saved_state.Database<State>.new()

// Users sign in with an email address that they've shown is theirs. Their session is in a cookie.
pub const store_options: saved_state.Options = saved_state.Options {
  members: members.Options {
    token_transport: :cookie,
    names: :confirmed_emails,
    top_role: Role.author.rank(),  // so that an author who leaves can be removed by another
  },
}

pub State is saved_state.Stored {
  keeps_members = true
  keeps_jobs = true
  staff_role = Role.author.rank()

  // This runs after every change, whichever mutation or sign-up made it. If a rule is broken,
  // nothing is saved.
  fn rules(before: State, after: State, edit tx: saved_state.Tx) {
    State { names, bookmarks, book, headings, bodies, schedule, memberships } = after
    is_author = tx.role >= Role.author.rank()

    only_own_name = names.all_changes(before.names, (member_id, _, _) => member_id == tx.user_id)
    tx.guard_rule("only an author can set someone else's name", is_author or only_own_name)

    only_own_bookmark = bookmarks.all_changes(before.bookmarks, (id, _, _) => id == tx.user_id)
    tx.guard_rule("only its reader can move a bookmark", only_own_bookmark)

    is_same_serial = book == before.book
      and schedule == before.schedule
      and memberships.all_changes(before.memberships, (_, _, _) => false)
      and headings.all_changes(before.headings, (_, _, _) => false)
      and bodies.all_changes(before.bodies, (_, _, _) => false)
    kept_serial = tx.keeps_rule("only an author can change the serial", is_author or is_same_serial)
    proved require kept_serial

    past = before.schedule.released(tx.now)
    is_same_past = schedule.released(tx.now) == past
      and schedule.releases[..past] == before.schedule.releases[..past]
    tx.guard_rule("the past is never rescheduled", is_same_past)

    stay_in_place = schedule == before.schedule or before.keeps_chapters_out(schedule.plan, tx.now)
    tx.guard_rule("a chapter that's out keeps its number", stay_in_place)

    // A move affects one reader, and a new schedule may affect them all.
    nobody_loses = memberships.all_changes(before.memberships, (id, _, _) => {
      loses_nothing(before, after, id, tx.now)
    })
      and (schedule == before.schedule
        or before.memberships.all().keys().all(id => loses_nothing(before, after, id, tx.now)))
    tx.guard_rule("nobody loses a chapter that they had", nobody_loses)

    kept_what_they_had = memberships.all_changes(before.memberships, (id, _, membership) => {
      (membership?.kept else 0) <= before.reach_of(id, tx.now)
    })

    tx.guard_rule("nobody keeps a chapter that they never had", kept_what_they_had)
  }

  // A release also tests these on the data that it starts with.
  fn invariants(before: State, after: State, edit checks: saved_state.Checks) {
    State { headings, bodies, schedule, .. } = after
    is_unchanged = schedule == before.schedule
    checks.guard_rule("every tier keeps its lead", is_unchanged or schedule.keeps_leads())

    ids = schedule.plan.chapter_ids
    is_each_once = is_unchanged or Set.of(ids).size == ids.size
    checks.guard_rule("no chapter is in the book twice", is_each_once)

    are_all_written = ids.all(id => headings.has(id) and bodies.has(id))
    checks.guard_rule("every chapter in the book has its text", are_all_written)
  }
}

// Someone whose invitation is withdrawn loses their account, and they never signed in to it.
fn loses_nothing(before: State, after: State, reader_id: Str, now: Moment) -> Bool {
  not after.names.has(reader_id)
    or after.reach_of(reader_id, now) >= before.reach_of(reader_id, now)
}
