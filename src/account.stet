// Signing in, and a user's own account. People join by an invitation, from people.stet.
import calls
import server/backend { Password, Session, User }
import ./access
import ./roles { Role }
import ./state { database, State }

pub type UserName = state.UserName

pub fn name_of(db: State, user_id: Str) -> Text { db.names.get(user_id) else "" }

pub data Me { name: Text, role: Role, is_planner: Bool, is_admin: Bool }

export query me(user: User, db: State) -> Me {
  viewer = access.viewer(user)
  Me {
    name: name_of(db, user.id),
    role: roles.with_rank(user.role),
    is_planner: viewer.is_planner(),
    is_admin: viewer.is_admin(),
  }
}

// The page never calls this. It's here to tell anyone who asks to join why they can't.
// allow(unread): A request that names a field that isn't here would be refused as malformed.
export mutation join(name: UserName, email: Text, password: Password, code: Text?) by anyone {
  claim fails

  fail calls.forbidden("You need an invitation to join.")
}

export mutation sign_in(edit session: Session, email: Text, password: Password) by anyone {
  safe to repeat

  backend.sign_in(edit session, email, password, database)
}

export mutation change_password(
  edit session: Session,
  user: User,
  old_password: Password,
  new_password: Password,
) {
  backend.change_password(edit session, user, old_password, new_password, database, (_, _) => {})
}
