// Signing up, signing in, and a player's own account. An account is just a nickname and a password,
// so a friend can be in the line within seconds, and the server needs no mail.
import unicode
import server/backend { Password, Session, User }
import ./state { database, State }

pub type Nickname = state.Nickname

export query my_name(user: User, db: State) -> Text { db.name_of(user.id) }

// A phone's keyboard often adds a space to a word, so names are trimmed.
export mutation sign_up(edit session: Session, name: Nickname, password: Password) by anyone {
  trimmed = Nickname.of(unicode.trim(name)) else name
  backend.sign_up(edit session, trimmed, password, database, (draft, user) => {
    draft.state.names.insert(user.id, trimmed)
  })
}

export mutation sign_in(edit session: Session, name: Text, password: Password) by anyone {
  safe to repeat

  backend.sign_in(edit session, unicode.trim(name), password, database)
}

export mutation change_password(
  edit session: Session,
  user: User,
  old_password: Password,
  new_password: Password,
) {
  backend.change_password(edit session, user, old_password, new_password, database, (_, _) => {})
}
