// What an author does to other people's accounts. Authors can demote or disable each other, but
// nobody can change their own account, so an author is always left.
//
// Nothing here sets a password or an address, since whoever can do that can sign in as anyone, and
// read what's private to them. People choose their own passwords, by a link that's mailed to them.
import fields
import time
import server/backend { After, Now, Staff, Tx }
import server/members
import ./account
import ./account { UserName }
import ./account_mail
import ./invitations
import ./roles
import ./roles { Role }
import ./state { database, State }
import ./support { Support }

// If the role went to whoever joined first, a stranger could take over a new server. If no author
// can sign in, a new ADMIN_EMAIL adds another, who can then disable the old ones.
pub fn add_first_author() {
  members.add_admin_from_env_with(
    "ADMIN_EMAIL",
    "ADMIN_PASSWORD",
    database,
    Role.author.rank(),
    (draft, author) => { draft.state.names.insert(author.id, "Author") },
  )
}

pub data Person {
  key id: Text,
  name: Text,
  email: Text,
  role: Role,
  support: Support,
  old_tier_name: Text?,  // if their last day has passed
  is_invited: Bool,
  is_disabled: Bool,
  may_change: Bool,
}

pub Person is fields.Fields

export query list(staff: Staff, now: Now) -> List<Person> {
  database.members().list().items.map(member => person(database.state(), member, staff, now))
}

// The supporters whose last day is today or in the next six days.
export query ending_soon(staff: Staff, now: Now) -> List<Person> {
  today = database.state().schedule.plan.calendar.date_at(now)
  list(staff, now).filter(it => {
    Support { tier_id, last_day, .. } = it.support
    tier_id is not none and last_day is some(day) and time.days_between(today, day) <= 6
  })
}

fn person(db: State, member: members.Member, staff: Staff, now: Moment) -> Person {
  membership = db.membership_at(member.id, now)
  Person {
    id: member.id,
    name: account.name_of(db, member.id),
    email: member.name,
    role: roles.with_rank(member.role),
    support: Support(db.schedule, membership, now),
    old_tier_name: membership.lapse?.tier_name,
    is_invited: member.invited,
    is_disabled: member.disabled,
    may_change: member.id != staff.id,
  }
}

// Adds a member, and mails them a link. Until they've used it, inviting them again sends a new one.
// Checking the mail settings needs a port, which a transaction can't use. So this returns `After`,
// and Invitation's `save` is the transaction.
export mutation invite(_: Staff, name: UserName, email: Text, role: Role) -> After<Invitation, ()> {
  account_mail.check_can_send()
  After(Invitation { name, email, role })
}

data Invitation { name: UserName, email: Text, role: Role }

Invitation is backend.Change {
  fn save(self, staff: Staff, edit db: State, edit tx: Tx) {
    member = invitations.send(staff, edit db, edit tx, @email)
    members.set_role(edit tx, member.id, @role.rank(), members.as_staff(staff), database)
    db.names.put(member.id, @name)
  }
}

// Removes someone who hasn't accepted, which ends their link and frees their address.
export mutation withdraw(staff: Staff, edit db: State, edit tx: Tx, id: Text) {
  members.withdraw_invitation(edit tx, id, members.as_staff(staff), database)
  db.forget_reader(id)
}

export mutation set_role(staff: Staff, edit _db: State, edit tx: Tx, id: Text, role: Role) {
  members.set_role(edit tx, id, role.rank(), members.as_staff(staff), database)
}

// For someone who has left. They're signed out and can't sign in, and their rows stay.
export mutation set_disabled(
  staff: Staff,
  edit _db: State,
  edit tx: Tx,
  id: Text,
  is_disabled: Bool,
) {
  if is_disabled {
    members.disable(edit tx, id, members.as_staff(staff), database)
  } else {
    members.enable(edit tx, id, members.as_staff(staff), database)
  }
}
