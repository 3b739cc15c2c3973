// Joining, signing in, and a user's own account.
import calls { Edit }
import server/backend { Password, Session, Tx, User }
import ../share/joining { anyone_may_join }
import ./access
import ./account_mail
import ./roles
import ./roles { Role }
import ./state { database, State }

pub type UserName = state.UserName

pub fn name_of(db: State, user_id: Str) -> Text { db.names.get(user_id) else "" }

pub data Me { id: Text, name: UserName, is_starter: Bool, is_admin: Bool }

export query me(user: User, db: State) -> Me {
  Me {
    id: user.id,
    name: db.names.get(user.id) else panic("every account is given a name"),
    is_starter: roles.is_starter(user.role),
    is_admin: user.role >= Role.admin.rank(),
  }
}

// The starter can put anyone's name right, since a guest has no way to.
export mutation rename(edit db: State, edit tx: Tx, id: Text, name: Edit<UserName>) -> UserName {
  access.check_self_or_starter(tx, id, "change someone else's name")
  changed = name.over(access.paddler_name(db, id))
  access.check_name_is_free(db, id, changed)
  db.names.put(id, changed)
  changed
}

// The page calls this twice: the first call mails a code, and the second brings it. Without that, a
// stranger could take someone's address, and be given their records by staff who go by it. The
// function that's passed last runs in the transaction that adds the user. It can refuse them or
// save rows.
export mutation join(
  edit session: Session,
  name: UserName,
  email: Text,
  password: Password,
  code: Text?,
) by anyone {
  safe to repeat

  if not anyone_may_join { fail calls.forbidden("You need an invitation to join.") }
  account_mail.check_can_send()
  backend.sign_up_with_code(edit session, email, password, code, database, (draft, user) => {
    // This only runs with a right code, so a stranger can't use it to look for people.
    access.check_name_is_free(draft.state, user.id, name)
    draft.state.names.insert(user.id, name)
  })
}

export mutation sign_in(edit session: Session, email: Text, password: Password) by anyone {
  safe to repeat

  backend.sign_in(edit session, email, password, database)
}

export mutation change_password(
  edit session: Session,
  user: User,
  old_password: Password,
  new_password: Password,
) {
  backend.change_password(edit session, user, old_password, new_password, database, (_, _) => {})
}
