// Signing in, and a user's own account.
import calls
import time
import server/backend { Now, Password, Session, User }
import ./naming { Named }
import ./roles { Role }
import ./state { database, Name, State }

pub fn name_of(db: State, user_id: Str) -> Text { db.names.get(user_id) else "" }

// Who is signed in, and what the page should offer them. The page goes by the server's date, so
// that the two agree on what has ended.
pub data Me {
  name: Text,
  role: Role,
  department: Named?,
  may_plan: Bool,
  is_admin: Bool,
  today: time.Date,
}

export query me(user: User, now: Now, db: State) -> Me {
  role = roles.with_rank(user.role)
  Me {
    name: name_of(db, user.id),
    role,
    department: own_department(db, user),
    may_plan: roles.may_plan(user.role),
    is_admin: role is :admin,
    today: time.date(now),
  }
}

fn own_department(db: State, user: User) -> Named? {
  id = try db.department_of(user.id, user.role)
  Named { id, name: try db.departments.get(id) }
}

// People join only by invitation, which is in people.stet. This tells a caller so.
export mutation join(
  edit _session: Session,
  name: Name,
  email: Text,
  password: Password,
  code: Text?,
) by anyone {
  safe to repeat

  _ = (name, email, password, code)  // These stay, since their names are part of the call.
  fail calls.forbidden("You need an invitation to join.")
}

export mutation sign_in(edit session: Session, email: Text, password: Password) by anyone {
  safe to repeat

  backend.sign_in(edit session, email, password, database)
}

export mutation change_password(
  edit session: Session,
  user: User,
  old_password: Password,
  new_password: Password,
) {
  backend.change_password(edit session, user, old_password, new_password, database, (_, _) => {})
}
