// Signing in, and a user's own account.
import calls { Edit }
import server/backend { Password, Session, User }
import ./names
import ./roles
import ./roles { Role }
import ./state { database, State }

pub type UserName = state.UserName

// A colleague, as the page shows them.
pub data Named { key id: Text, name: Text }

pub fn named(db: State, id: Str) -> Named { Named { id, name: db.name_of(id) } }

pub fn Named.sort_key(self) -> Text { names.key(@name) }

pub data Me { name: UserName, role: Role }

export query me(user: User, db: State) -> Me {
  Me { name: own_name(db, user), role: roles.with_rank(user.role) }
}

fn own_name(db: State, user: User) -> UserName {
  db.names.get(user.id) else panic("every account has a name")
}

export mutation rename(user: User, edit db: State, change: Edit<UserName>) -> UserName {
  name = change.over(own_name(db, user))
  set_name(edit db, user.id, name)
  name
}

// Sketches are saved by id, but a coordinator pins them by name. With two names alike, one artist's
// sketch and its points could go to the other.
pub fn set_name(edit db: State, user_id: Str, name: UserName) {
  if db.name_of(user_id) != name { names.check_readable(name, "name") }
  if holder_of(db, name) is some(id) and id != user_id {
    fail calls.invalid("Someone here already has that name.", field: "name")
  }

  db.names.put(user_id, name)
}

fn holder_of(db: State, name: Str) -> Text? {
  key = names.key(name)
  db.names.all().to_list().first_where(((_, other)) => names.key(other) == key)?.0
}

export mutation sign_in(edit session: Session, email: Text, password: Password) by anyone {
  safe to repeat

  backend.sign_in(edit session, email, password, database)
}

export mutation change_password(
  edit session: Session,
  user: User,
  old_password: Password,
  new_password: Password,
) {
  backend.change_password(edit session, user, old_password, new_password, database, (_, _) => {})
}
