// Joining, signing in, and a user's own account.
import calls
import server/backend { Password, Session, User }
import ./access
import ./account_mail
import ./state { database, State }

pub type UserName = state.UserName

pub fn name_of(db: State, user_id: Str) -> Text { db.names.get(user_id) else "" }

pub data Me { name: Text, is_author: Bool }

// Returns none to a visitor.
export query me(user: User?, db: State) -> Me? by anyone {
  Me { name: name_of(db, (try user).id), is_author: access.is_author(user) }
}

export query my_name(user: User, db: State) -> Text { name_of(db, user.id) }

// The page calls this twice: the first call mails a code, and the second brings it. Without that, a
// stranger could take someone's address, and be given their tier by an author who goes by it.
export mutation join(
  edit session: Session,
  name: UserName,
  email: Text,
  password: Password,
  code: Text?,
) by anyone {
  safe to repeat

  account_mail.check_can_send()
  backend.sign_up_with_code(edit session, email, password, code, database, (draft, user) => {
    draft.state.names.insert(user.id, name)
  }) catch calls.CallError(refusal) {
    if refusal.code != "invited" { fail refusal }
    fail calls.CallError {
      ..refusal,
      message: "You've already been invited. To choose a password, open the link in your invitation. If that's lost or has expired, use “Forgot your password?”.",
    }
  }
}

export mutation sign_in(edit session: Session, email: Text, password: Password) by anyone {
  safe to repeat

  backend.sign_in(edit session, email, password, database)
}

export mutation change_password(
  edit session: Session,
  user: User,
  old_password: Password,
  new_password: Password,
) {
  backend.change_password(edit session, user, old_password, new_password, database, (_, _) => {})
}
