// Joining, signing in, and a user's own account.
import calls
import server/backend { Password, Session, User }
import server/email_codes
import ./account_mail
import ./roles { Role }
import ./state { database, State }

pub type UserName = state.UserName

// A name is never removed, since a record may still refer to it.
pub fn name_of(db: State, user_id: Str) -> UserName { db.names.get(user_id) else "Someone" }

pub data Me { id: Text, name: Text, role: Role }

// This and their own address are all that someone may read while they wait to be let in.
export query me(user: User, db: State) -> Me {
  Me { id: user.id, name: name_of(db, user.id), role: roles.with_rank(user.role) }
}

export query own_email(user: User) -> Text {
  (database.members().get(user.id) else fail calls.not_found()).name
}

// The page calls this twice: the first call mails a code, and the second brings it. Without that, a
// stranger could take someone's address, and be let in by a clerk who goes by it. The
// function that's passed last runs in the transaction that adds the user. It can refuse them or
// save rows.
export mutation join(
  edit session: Session,
  name: UserName,
  email: Text,
  password: Password,
  code: Text?,
) by anyone {
  safe to repeat

  account_mail.check_can_send()
  backend.sign_up_with_code(edit session, email, password, code, database, (draft, user) => {
    draft.state.names.insert(user.id, name)
  })
}

export mutation sign_in(edit session: Session, email: Text, password: Password) by anyone {
  safe to repeat

  backend.sign_in(edit session, email, password, database)
}

export mutation change_password(
  edit session: Session,
  user: User,
  old_password: Password,
  new_password: Password,
) {
  backend.change_password(edit session, user, old_password, new_password, database, (_, _) => {})
}

// The page calls this twice, as it does `join`. The account keeps its id, and so its seat and its
// meetings. Nobody learns that an address has an account until they've brought its code.
export mutation change_email(
  edit session: Session,
  user: User,
  new_email: Text,
  password: Password,
  code: Text?,
) {
  account_mail.check_can_send()
  typed = code else {
    backend.confirm_password(session.request, user, password, database)
    return email_codes.request(session.request, new_email, database)
  }

  if not email_codes.is_valid(new_email, typed, database) {
    fail calls.invalid("That code is wrong or has expired.", field: "code")
  }

  backend.change_name(session, user, new_email, password, database, (draft, member, old_email) => {
    email_codes.confirm(edit draft.tx, user.owner(), typed, database)
    if member.name != old_email {
      account_mail.tell_old_address(edit draft.tx, user.id, old_email)
    }
  })
}
