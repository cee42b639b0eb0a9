// Who may see and do what. Queries and mutations ask here, and don't test the caller themselves.
import calls
import server/backend { Tx, User }
import ./roles { Role }
import ./state { Name, State }

// Someone who may see the contracts and plans. Only this module can make one, so a query can't skip
// the check.
pub check Viewer { role: Role, pub readonly department_id: Text? }

pub fn viewer_for(db: State, user: User) -> Viewer {
  role = roles.with_rank(user.role)
  department_id = db.department_of(user.id, user.role)
  if role is :buyer and department_id is none {
    fail calls.forbidden("Ask an admin to say which department you buy for.")
  }

  Viewer { role, department_id }
}

pub fn departments(db: State, _viewer: Viewer) -> List<(Text, Name)> {
  db.departments.all().to_list()
}

pub fn categories(db: State, _viewer: Viewer) -> List<(Text, Name)> {
  db.categories.all().to_list()
}

// ## Changing things

pub fn check_may_plan(tx: Tx) {
  if not roles.may_plan(tx.role) {
    fail calls.forbidden("Only the agency's planners can do that.")
  }
}
