// Signing in, and a user's own account. The book says where groups will be, so nobody joins by
// themselves. A head guide invites them, in people.stet.
import calls { Edit }
import server/backend { Password, Session, Tx, User }
import ./roles
import ./state { database, State }

pub type UserName = state.UserName

pub data Me { id: Text, name: UserName, is_head_guide: Bool }

pub fn name_of(db: State, user_id: Str) -> UserName { db.names.get(user_id) else "Someone" }

export query me(user: User, db: State) -> Me {
  Me { id: user.id, name: name_of(db, user.id), is_head_guide: roles.is_head_guide(user.role) }
}

export mutation rename(edit db: State, edit tx: Tx, name: Edit<UserName>) -> UserName {
  new_name = name.over(name_of(db, tx.user_id))
  db.names.put(tx.user_id, new_name)
  new_name
}

export mutation sign_in(edit session: Session, email: Text, password: Password) by anyone {
  safe to repeat

  backend.sign_in(edit session, email, password, database)
}

export mutation change_password(
  edit session: Session,
  user: User,
  old_password: Password,
  new_password: Password,
) {
  backend.change_password(edit session, user, old_password, new_password, database, (_, _) => {})
}
