// The people whom most scenes need.
import server/scenarios { TestClient }
import ./account { signed_in }
import ./categories
import ./departments
import ./people { invited }

// Pat is the planner. Ann buys for Health, and Bo for Justice.
pub data Agency {
  admin: TestClient,
  pat: TestClient,
  ann: TestClient,
  bo: TestClient,
  health: Text,
  justice: Text,
  paper: Text,
}

pub fn open_agency() -> Agency {
  admin = signed_in("admin")
  health = admin.send(Server.departments.add("Health"))
  justice = admin.send(Server.departments.add("Justice"))
  (pat, _) = invited("pat", :planner)
  (ann, _) = invited("ann", department_id: health)
  (bo, _) = invited("bo", department_id: justice)
  paper = pat.send(Server.categories.add("Paper"))
  Agency { admin, pat, ann, bo, health, justice, paper }
}
