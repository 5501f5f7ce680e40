// Signing in, and a user's own account.
import calls { Edit }
import server/backend { Password, Session, User }
import ../share/names { Name }
import ./access { Action }
import ./roles
import ./roles { Role }
import ./state { database, State }

pub fn name_of(db: State, user_id: Str) -> Name { db.names.get(user_id) else "Someone" }

// The page offers only what's in `may`, and doesn't test roles itself.
pub data Me { name: Name, role: Role, may: List<Action> }

export query me(user: User, db: State) -> Me {
  Me {
    name: name_of(db, user.id),
    role: roles.with_rank(user.role),
    may: Action.all.filter(action => access.may(user.role, action)),
  }
}

export mutation rename(user: User, edit db: State, name: Edit<Name>) -> Name {
  new_name = name.over(name_of(db, user.id))
  names.check_not_blank(new_name)
  db.names.put(user.id, new_name)
  new_name
}

// The only way in is an invitation, so the page never calls this. It's here to tell anyone who
// does why they can't join.
export mutation join(
  edit _: Session,
  name: Name,
  email: Text,
  password: Password,
  code: Text?,
) by anyone {
  safe to repeat

  _ = (name, email, password, code)  // They have names only because the request does.
  fail calls.forbidden("You need an invitation to join.")
}

export mutation sign_in(edit session: Session, email: Text, password: Password) by anyone {
  safe to repeat

  backend.sign_in(edit session, email, password, database)
}

export mutation change_password(
  edit session: Session,
  user: User,
  old_password: Password,
  new_password: Password,
) {
  backend.change_password(edit session, user, old_password, new_password, database, (_, _) => {})
}
