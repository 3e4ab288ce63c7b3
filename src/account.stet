// Signing in, and a user's own account. The book says where groups will be, so nobody joins by
// themselves. A head guide invites them, in people.stet.
import calls { Edit }
import server/backend { Password, Session, Tx, User }
import ./naming { read_the_same }
import ./roles
import ./saved_names
import ./state { database, State }

pub type UserName = state.UserName

pub data Me { id: Text, name: UserName, is_head_guide: Bool }

pub fn name_of(db: State, user_id: Str) -> UserName { db.names.get(user_id) else "Someone" }

export query me(user: User, db: State) -> Me {
  Me { id: user.id, name: name_of(db, user.id), is_head_guide: roles.is_head_guide(user.role) }
}

export mutation rename(edit db: State, edit tx: Tx, name: Edit<UserName>) -> UserName {
  new_name = name.over(name_of(db, tx.user_id))
  set_name(edit db, tx.user_id, new_name)
  new_name
}

// The board says whose booking is in the way by name, so nobody may take someone else's.
pub fn set_name(edit db: State, user_id: Text, name: UserName) {
  claim succeeds == may_have_name(old db, user_id, name)
  claim if succeeds { db.names.row(user_id) == name }

  earlier = db.names.get(user_id)
  saved_names.check_is_legible_or_kept(earlier, name, "name")
  if db.is_new_name_clash(user_id, earlier, name) {
    fail calls.invalid("Someone else already has that name.", field: "name")
  }

  db.names.put(user_id, name)
}

// Whether it's their own name or a legible one, and anyone else who has it already shares theirs.
spec fn may_have_name(db: State, user_id: Text, name: Text) -> Bool {
  (db.names.row(user_id) == name or naming.illegibility(name) is none) and every id: Text {
    if id != user_id and has_name(db, id, name) {
      db.names.row(user_id) is some(own) and has_name(db, id, own)
    }
  }
}

spec fn has_name(db: State, user_id: Text, name: Text) -> Bool {
  db.names.row(user_id) is some(saved) and read_the_same(name, saved)
}

export mutation sign_in(edit session: Session, email: Text, password: Password) by anyone {
  safe to repeat

  backend.sign_in(edit session, email, password, database)
}

export mutation change_password(
  edit session: Session,
  user: User,
  old_password: Password,
  new_password: Password,
) {
  backend.change_password(edit session, user, old_password, new_password, database, (_, _) => {})
}
