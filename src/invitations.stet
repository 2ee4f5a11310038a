// An invitation's links. The accounts give up on one after a week, whoever it's for. A reader may
// ask for a new link at any time, so this keeps track of the week for those who'd be authors.
import error
import server/backend { Staff, Tx }
import server/members { Member }
import server/password_reset
import ./roles
import ./roles { Role }
import ./state { database, Invited, State }

// How long a link works, and how long after their invitation someone can come in as an author.
pub const lifetime = 168h

// This keeps a stranger from filling someone's inbox.
pub const time_between_links = 10m

// Adds a reader, or invites someone again who hasn't accepted, and mails them a link.
pub fn send(staff: Staff, edit db: State, edit tx: Tx, email: Str) -> Member {
  member = password_reset.invite(edit tx, email, members.as_staff(staff), database)
  db.invitations.put(member.id, Invited { at: some(tx.now), last_link_at: tx.now })
  member
}

// Whether it's for `renew` to answer this person, and not for the accounts. An author who was
// invited before the times were saved is left to the accounts, which know when their week ends.
pub fn is_pending(db: State, member: Member) -> Bool {
  member.invited and (db.invitations.has(member.id) or roles.with_rank(member.role) is :reader)
}

// Mails a new link to someone who hasn't accepted, if they may have one. It ends their last.
pub fn renew(edit db: State, edit tx: Tx, member: Member) {
  row = db.invitations.get(member.id)
  if not member.invited or member.disabled or not lets_in(row?.at, member.role, tx.now) { return }
  if row is some(earlier) and tx.now - earlier.last_link_at < time_between_links { return }
  password_reset.queue_code(edit tx, member.id, database)
  db.invitations.put(member.id, Invited { at: row?.at, last_link_at: tx.now })
}

// This runs as any link is used. One that was mailed to a reader still works if they've been made
// an author since, and one that was renewed outlasts the week, so both are stopped here.
pub fn accept(edit db: State, member: Member, now: Moment) {
  claim if (old db).invitations.row(member.id) is some(invited) {
    succeeds == (member.role < Role.author.rank() or (invited.at is some(at) and now - at < 168h))
  }

  row = db.invitations.get(member.id) else return
  if not lets_in(row.at, member.role, now) {
    fail error.bad_request(
      "Your invitation has expired. To be an author, ask to be invited again.",
      code: "bad-link",
    )
  }

  db.invitations.remove(member.id)
}

fn lets_in(invited_at: Moment?, rank: Int, now: Moment) -> Bool {
  roles.with_rank(rank) is :reader or (invited_at is some(at) and now - at < lifetime)
}
