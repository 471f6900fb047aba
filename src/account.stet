// Signing in, and a user's own account.
import calls { Edit }
import server/backend { Password, Session, User }
import ./roles { Role }
import ./state { database, State }
import ./visible_text

pub type UserName = state.UserName

pub fn name_of(db: State, user_id: Str) -> Text { db.names.get(user_id) else "" }

fn own_name(db: State, user: User) -> UserName {
  db.names.get(user.id) else panic("every account has a name")
}

export query my_name(user: User, db: State) -> UserName { own_name(db, user) }

export mutation rename(user: User, edit db: State, change: Edit<UserName>) -> UserName {
  name = change.over(own_name(db, user))
  visible_text.check_shows(name, "name")
  db.names.put(user.id, name)
  name
}

export query is_preparer(user: User) -> Bool { user.role >= Role.preparer.rank() }
export query is_admin(user: User) -> Bool { user.role >= Role.admin.rank() }

// An account takes an invitation, so the page never calls this. It's kept, with the parameters that
// it had, to tell anyone who does why they're refused.
export mutation join(
  edit _session: Session,
  name: UserName,
  email: Text,
  password: Password,
  code: Text?,
) by anyone {
  safe to repeat

  claim fails

  _ = (name, email, password, code)
  fail calls.forbidden("You need an invitation to join.")
}

export mutation sign_in(edit session: Session, email: Text, password: Password) by anyone {
  safe to repeat

  backend.sign_in(edit session, email, password, database)
}

export mutation change_password(
  edit session: Session,
  user: User,
  old_password: Password,
  new_password: Password,
) {
  backend.change_password(edit session, user, old_password, new_password, database, (_, _) => {})
}
