// Who gets a link to accept an invitation, and who may come in by one.
//
// The accounts give up on an invitation after a week, whoever it's for. Here a reader may have a
// new link at any time, so this file renews the links itself, and keeps the week for would-be
// authors.
import error
import server/backend { Staff, Tx }
import server/members { Member }
import server/password_reset
import ./roles
import ./roles { Role }
import ./state { database, Invited, State }

// How long a link works, from when it's mailed.
pub const link_lifetime = 168h

// How long someone has to come in as an author, from when they were last invited.
const authors_week = 168h

// This keeps a stranger from filling someone's inbox.
pub const time_between_links = 10m

// How long someone has left to accept.
type Deadline = no_deadline | week_from(Moment) | passed | left_to_accounts

// This goes by the role that they have now, and not the one that they were invited with.
fn deadline(db: State, member: Member) -> Deadline {
  if roles.with_rank(member.role) is :reader { return :no_deadline }

  // Someone who was invited before the times were saved has no row. The accounts know when their
  // week ends, and no link of theirs outlasts it.
  row = db.invitations.get(member.id) else return :left_to_accounts

  // If they've renewed as a reader since, that link may outlast a week that nobody has a record of.
  invited_at = row.at else return :passed
  :week_from(invited_at)
}

fn Deadline.has_passed(self, now: Moment) -> Bool {
  self is :passed or (self is :week_from(at) and now - at >= authors_week)
}

// Adds a reader, or invites someone again who hasn't accepted, and mails them a link.
pub fn send(staff: Staff, edit db: State, edit tx: Tx, email: Str) -> Member {
  member = password_reset.invite(edit tx, email, members.as_staff(staff), database)
  db.invitations.put(member.id, Invited { at: some(tx.now), last_link_at: tx.now })
  member
}

// Whether "Forgot your password?" is answered for this person by `renew`, and not by the accounts.
pub fn is_renewed_here(db: State, member: Member) -> Bool {
  member.invited and deadline(db, member) is not :left_to_accounts
}

// Mails a new link, which ends their last, unless it's too late for one or too soon.
pub fn renew(edit db: State, edit tx: Tx, member: Member) {
  // They may have accepted, or been given another role, since the caller looked.
  if not is_renewed_here(db, member) { return }
  if member.disabled or deadline(db, member).has_passed(tx.now) { return }
  row = db.invitations.get(member.id)
  if row is some(earlier) and tx.now - earlier.last_link_at < time_between_links { return }
  password_reset.queue_code(edit tx, member.id, database)
  db.invitations.put(member.id, Invited { at: row?.at, last_link_at: tx.now })
}

// This runs whenever the accounts have found a link good, and refuses an author whose week is over.
// The accounts only know the link's own age, and it may have been renewed late in the week, or
// mailed to a reader who has been made an author since.
pub fn accept(edit db: State, member: Member, now: Moment) {
  claim if (old db).invitations.row(member.id) is some(invited) {
    succeeds == (member.role < Role.author.rank() or (invited.at is some(at) and now - at < 168h))
  }

  if deadline(db, member).has_passed(now) {
    fail error.bad_request(
      "Your invitation has expired. To be an author, ask to be invited again.",
      code: "bad-link",
    )
  }

  db.invitations.remove(member.id)
}
