// The extensions that plans are waiting for. Buyers get their own department's, and planners and
// admins get everyone's.
import fields
import time { Date }
import unicode
import server/backend { Now, User }
import ../share/spending { Terms }
import ./access { Viewer }
import ./contracts
import ./naming { Named }
import ./state { Contract, Plan, State }

// The menu counts the rows that have at most this many days left.
const warning_days = 30

// A contract, and its next extension's deadline.
pub data Row {
  terms: Terms,
  title: Text,
  department: Text,
  deadline: Date,
  is_committed: Bool,
  plans: List<Named>,  // its own plan, or each one that it can join by extending
}

pub Row is fields.Fields

pub data Due { rows: List<Row>, today: Date }

export query list(user: User, now: Now, db: State) -> Due {
  (viewer, today) = (access.viewer_for(db, user), time.date(now))
  plans = plans_by_start(db, viewer)
  rows = access.contracts_to_watch(db, viewer)
    .filter_map(((id, contract)) => row_for(db, plans, id, contract, today))
  Due {
    rows: rows.sorted_by(it => (it.deadline, -it.terms.yearly_value, unicode.name_key(it.title))),
    today,
  }
}

// Every screen asks for this, so it looks for plans only if a contract's deadline is near.
export query count_pressing(user: User, now: Now, db: State) -> Int {
  (viewer, today) = (access.viewer_for(db, user), time.date(now))
  plans = plans_by_start(db, viewer)
  access.contracts_to_watch(db, viewer).count(((id, contract)) => {
    not contract.term.extensions.is_empty()
      and time.days_between(today, contract.term.deadline(0)) <= warning_days
      and row_for(db, plans, id, contract, today) is not none
  })
}

fn plans_by_start(db: State, viewer: Viewer) -> List<(Text, Plan)> {
  access.plans(db, viewer).sorted_by(((_, plan)) => plan.start)
}

// Returns none if no plan is waiting for the contract to be extended.
fn row_for(db: State, plans: [(Text, Plan)], id: Str, contract: Contract, today: Date) -> Row? {
  (terms, own_plan) = (contracts.terms_of(id, contract), db.plan_id_of(id))
  waiting = plans.filter(((plan_id, plan)) => {
    is_joining = if own_plan is none {
      plan.category_id == contract.category_id and terms.can_join(plan.start, today)
    } else {
      own_plan == plan_id
    }

    is_joining and terms.term.needs_extending(plan.start)
  })

  if waiting.is_empty() { return none }
  Row {
    terms,
    title: contract.title,
    department: db.departments.get(contract.department_id) else "",
    deadline: contract.term.deadline(0),
    is_committed: own_plan is not none,
    plans: waiting.map(((plan_id, plan)) => Named { id: plan_id, name: plan.title }),
  }
}
