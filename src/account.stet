// Joining, signing in, and a user's own account.
import calls
import time
import server/backend { Now, Password, Session, User }
import ../share/joining { anyone_may_join }
import ./account_mail
import ./naming { Named }
import ./roles { Role }
import ./state { database, State }

pub type Name = state.Name

pub fn name_of(db: State, user_id: Str) -> Text { db.names.get(user_id) else "" }

// Who is signed in, and what the page should offer them. The page goes by the server's date, so
// that the two agree on what has ended.
pub data Me {
  name: Text,
  role: Role,
  department: Named?,
  may_plan: Bool,
  is_admin: Bool,
  today: time.Date,
}

export query me(user: User, now: Now, db: State) -> Me {
  role = roles.with_rank(user.role)
  Me {
    name: name_of(db, user.id),
    role,
    department: own_department(db, user),
    may_plan: roles.may_plan(user.role),
    is_admin: role is :admin,
    today: time.date(now),
  }
}

fn own_department(db: State, user: User) -> Named? {
  id = try db.department_of(user.id, user.role)
  Named { id, name: try db.departments.get(id) }
}

// The page calls this twice: the first call mails a code, and the second brings it. Without that, a
// stranger could take someone's address, and be given their records by staff who go by it. The
// function that's passed last runs in the transaction that adds the user. It can refuse them or
// save rows.
export mutation join(
  edit session: Session,
  name: Name,
  email: Text,
  password: Password,
  code: Text?,
) by anyone {
  safe to repeat

  if not anyone_may_join { fail calls.forbidden("You need an invitation to join.") }
  account_mail.check_can_send()
  backend.sign_up_with_code(edit session, email, password, code, database, (draft, user) => {
    draft.state.names.insert(user.id, name)
  })
}

export mutation sign_in(edit session: Session, email: Text, password: Password) by anyone {
  safe to repeat

  backend.sign_in(edit session, email, password, database)
}

export mutation change_password(
  edit session: Session,
  user: User,
  old_password: Password,
  new_password: Password,
) {
  backend.change_password(edit session, user, old_password, new_password, database, (_, _) => {})
}
