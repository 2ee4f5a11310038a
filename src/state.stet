// What the server saves. Rows are held in memory, and each change is synced to a log on disk before
// the reply is sent.
part rules
part serial

import calls
import time { Date }
import server/members
import server/private_rows { Private }
import server/saved_state
import server/store
import ../share/queuing
import ./calendar { are_in_order }
import ./roles { Role }
import ./schedule { Membership, Plan, Schedule, Shortfall }

// A form shows the message that follows each `where`.
pub type UserName = Text
  where not it.is_blank() and it.char_count() <= 100, "Enter a name of up to 100 characters."

pub type Title = Text
  where not it.is_blank() and it.char_count() <= 120, "Enter a title of up to 120 characters."

pub type PenName = Text where it.char_count() <= 100, "Keep the name to 100 characters."
pub type Note = Text where it.char_count() <= 2_000, "Keep this to 2,000 characters."

pub type ChapterText = Text
  where not it.is_blank() and it.char_count() <= 120_000,
    "Enter the chapter's text, of up to 120,000 characters."

pub data Book {
  title: Title = "An untitled serial",
  pen_name: PenName = "",
  blurb: Note = "",
  pay_link: Text? = none,
}

// Someone who hasn't accepted their invitation. `at` is when an author last invited them, or none
// if that was before these were saved.
pub data Invited { at: Moment?, last_link_at: Moment }

// A chapter is kept in two rows, so that a list of chapters doesn't have to read their text.
pub data Heading { title: Title, words: Int, revision: Int }
pub data Body { text: ChapterText, note: Note }

// Chapters belong to the book, and not to one account. Only access.stet can look inside them.
pub const chapter_owner = "book"

pub type ChapterTable<T: Owned + Copy> = store.Table<Text, Private<T>>

pub type State {
  pub names: store.Table<Text, UserName> = store.Table(),  // by account id
  pub bookmarks: store.Table<Text, Int> = store.Table(),  // the last chapter opened, by account id
  pub invitations: store.Table<Text, Invited> = store.Table(),  // by account id
  pub book: Book = Book {},
  pub headings: ChapterTable<Heading> = store.Table(),  // by chapter id
  pub bodies: ChapterTable<Body> = store.Table(),

  // Only serial.stet changes these.
  pub readonly schedule: Schedule = Schedule {},
  pub readonly memberships: store.Table<Text, Membership> = store.Table(),  // by account id
}

pub State is store.Tables

pub const database = saved_state.Database<State>.new()

// Users sign in with an email address that they've shown is theirs. Their session is in a cookie.
pub const store_options: saved_state.Options = saved_state.Options {
  members: members.Options {
    token_transport: :cookie,
    names: :confirmed_emails,
    lifetime: 24h * 365,
    idle_timeout: 24h * 90,
    top_role: Role.author.rank(),  // so that an author who leaves can be removed by another
  },
}
