// Signing in, and a person's own account.
import calls { Edit }
import server/backend { Password, Session, User }
import ../share/naming { UserName }
import ./roles
import ./state { database, State }
import ./team

pub data Me { id: Text, name: UserName, is_owner: Bool, open_count: Int }

pub fn name_of(db: State, user_id: Str) -> Text { db.names.get(user_id) else "" }

fn own_name(db: State, user: User) -> UserName {
  db.names.get(user.id) else panic("every account is saved with a name")
}

// How many open follow-ups they have.
pub fn open_count(db: State, user_id: Str) -> Int {
  db.open_follow_ups.all().values().count(follow_up => follow_up.seller_id == user_id)
}

export query me(user: User, db: State) -> Me {
  name = own_name(db, user)
  Me { id: user.id, name, is_owner: roles.is_owner(user.role), open_count: open_count(db, user.id) }
}

export mutation rename(user: User, edit db: State, change: Edit<UserName>) -> UserName {
  name = change.over(own_name(db, user))
  team.set_name(edit db, user.id, name)
  name
}

export mutation sign_in(edit session: Session, email: Text, password: Password) by anyone {
  safe to repeat

  backend.sign_in(edit session, email, password, database)
}

export mutation change_password(
  edit session: Session,
  user: User,
  old_password: Password,
  new_password: Password,
) {
  backend.change_password(edit session, user, old_password, new_password, database, (_, _) => {})
}
