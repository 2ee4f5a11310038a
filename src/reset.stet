// Choosing a password by a mailed link, for someone who has forgotten theirs or has been invited.
import calls
import server/backend { Password, Session }
import server/backend_password_reset
import server/rules
import ./account_mail
import ./invitations
import ./state { database }

// This succeeds whether or not the address has an account, so it can't be used to look for members.
export mutation send_link(edit session: Session, email: Text) by anyone {
  account_mail.check_can_send()
  member = database.members().by_name(email)
  if member is some(invitee) and invitations.is_renewed_here(database.state(), invitee) {
    count_toward_hourly_limit(session)
    database.change(rules.no_caller(), (db, tx) => {
      if tx.members.get(invitee.id) is some(latest) { invitations.renew(edit db, edit tx, latest) }
    })
  } else {
    backend_password_reset.request(
      session,
      email,
      database,
      min_interval: invitations.time_between_links,
    )
  }
}

// A request that didn't count would show that its address is an invitee's. The accounts only count
// their own requests, so this makes one for a name that nobody has.
fn count_toward_hourly_limit(session: Session) {
  backend_password_reset.request(session, "", database)
}

// A link works once. This signs the member out everywhere, and doesn't sign them in.
export mutation set_password(edit session: Session, code: Text, password: Password) by anyone {
  backend_password_reset.finish(session, code, password, database, (draft, member) => {
    invitations.accept(edit draft.state, member, draft.tx.now)
  }) catch calls.CallError(refusal) {
    if refusal.code != "bad-link" { fail refusal }
    fail calls.CallError {
      ..refusal,
      message: "This link has been used or has expired. For a new one, use “Forgot your password?”.",
    }
  }
}
