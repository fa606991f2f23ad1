// Signing up, signing in, and a player's own account. An account is just a nickname and a password,
// so a friend can be in the line within seconds, and the server needs no mail.
import calls
import unicode
import server/backend { Password, Session, User }
import ./gig { roadie_names }
import ./state { database, Nickname, State }

export query my_name(user: User, db: State) -> Text { db.name_of(user.id) }

export mutation sign_up(edit session: Session, name: Text, password: Password) by anyone {
  nickname = new_nickname(name)
  backend.sign_up(edit session, nickname, password, database, (draft, user) => {
    draft.state.names.insert(user.id, nickname)
  })
}

// A phone's keyboard often adds a space to a word, so names are trimmed. The type Nickname allows
// the game's own names, since an older account may have one.
fn new_nickname(typed: Text) -> Nickname {
  trimmed = unicode.trim(typed)
  if (roadie_names + ["You"]).any(it => unicode.equals_no_case(it, trimmed)) {
    fail calls.invalid("The game uses that name. Pick another.", field: "name")
  }

  nickname = Nickname.of(typed)
    else fail calls.invalid("Enter a nickname of up to 16 characters.", field: "name")
  Nickname.of(trimmed) else nickname
}

export mutation sign_in(edit session: Session, name: Text, password: Password) by anyone {
  safe to repeat

  backend.sign_in(edit session, unicode.trim(name), password, database)
}

export mutation change_password(
  edit session: Session,
  user: User,
  old_password: Password,
  new_password: Password,
) {
  backend.change_password(edit session, user, old_password, new_password, database, (_, _) => {})
}
