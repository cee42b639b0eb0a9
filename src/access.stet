// Who may see and do what. Queries and mutations ask here, and don't test the caller themselves.
import server/backend { User }
import ./roles { Role }
import ./state { Name, State }

// Someone who may see the contracts and plans. Only this module can make one, so a query can't skip
// the check.
pub check Viewer { role: Role }

pub fn viewer_for(_db: State, user: User) -> Viewer { Viewer { role: roles.with_rank(user.role) } }

pub fn departments(db: State, _viewer: Viewer) -> List<(Text, Name)> {
  db.departments.all().to_list()
}
