// Joining, signing in, and a user's own account.
import server/backend { Password, Session, User }
import ./access
import ./account_mail
import ./names
import ./state { database, State }

pub type UserName = state.UserName

export query my_name(user: User, db: State) -> Text { names.name_of(db, user.id) }

// The page calls this twice: the first call mails a code, and the second brings it. Without that, a
// stranger could take someone's address. The function that's passed last runs in the transaction
// that adds the user.
export mutation join(
  edit session: Session,
  name: UserName,
  email: Text,
  password: Password,
  code: Text?,
) by anyone {
  safe to repeat

  account_mail.check_can_send()
  backend.sign_up_with_code(edit session, email, password, code, database, (draft, user) => {
    draft.state.names.insert(user.id, name)
  })
}

export mutation sign_in(edit session: Session, email: Text, password: Password) by anyone {
  safe to repeat

  backend.sign_in(edit session, email, password, database)
}

// A party knows its members by their ids, so no party has to change. This doesn't take a
// calls.Edit, since that would refuse the same request a second time.
export mutation change_name(user: User, edit db: State, name: UserName) {
  spec is_same = (old db).names.row(user.id) == some(name)
  claim succeeds == (is_same or not access.is_exploring(old db, user))

  // They have the name that they asked for, and nothing else changes but their original name.
  claim if succeeds { db.names.row(user.id) == some(name) }
  claim every id: Text { id == user.id or db.names.row(id) == (old db).names.row(id) }
  claim db.original_names.differs_only_at(old db.original_names, user.id)
  claim identical(db, State { ..old db, names: db.names, original_names: db.original_names })

  if db.names.get(user.id) == some(name) { return }
  access.check_may_change_name(db, user)
  names.keep_original(edit db, user.id)
  db.names.put(user.id, name)
}

export mutation change_password(
  edit session: Session,
  user: User,
  old_password: Password,
  new_password: Password,
) {
  backend.change_password(edit session, user, old_password, new_password, database, (_, _) => {})
}
