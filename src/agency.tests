// The people whom most scenes need.
import calls { Seen }
import server/scenarios { TestClient }
import ../share/calendar { date }
import ../share/spending { Terms }
import ../share/term { Extensions, Term }
import ./account { signed_in }
import ./categories
import ./contracts { Details }
import ./departments
import ./people { invited }

// Pat is the planner. Ann buys for Health, and Bo for Justice.
pub data Agency {
  admin: TestClient,
  pat: TestClient,
  ann: TestClient,
  bo: TestClient,
  health: Text,
  justice: Text,
  paper: Text,
}

pub fn open_agency() -> Agency {
  admin = signed_in("admin")
  health = admin.send(Server.departments.add("Health"))
  justice = admin.send(Server.departments.add("Justice"))
  (pat, _) = invited("pat", :planner)
  (ann, _) = invited("ann", department_id: health)
  (bo, _) = invited("bo", department_id: justice)
  paper = pat.send(Server.categories.add("Paper"))
  Agency { admin, pat, ann, bo, health, justice, paper }
}

pub fn Agency.paper_contract(
  self,
  title: Str,
  yearly_value: Int,
  ends_on: Str,
  extensions: Extensions,
) -> Details {
  Details {
    title,
    supplier: "Northmill",
    category_id: @paper,
    yearly_value,
    term: Term { ends_on: date(ends_on), extensions },
  }
}

pub fn terms_seen(person: TestClient, contract_id: Str) -> Seen<Terms> {
  Seen.of(person.send(Server.contracts.one(contract_id)).terms)
}
