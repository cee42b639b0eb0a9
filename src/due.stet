// The extensions that plans are waiting for. Buyers get their own department's, and planners and
// admins get everyone's.
import fields
import time { Date }
import unicode
import server/backend { Now, User }
import ../share/spending { Terms }
import ./access { Viewer }
import ./contracts
import ./naming { Named }
import ./state { Contract, Plan, State }

// The menu counts the rows that have at most this many days left.
const warning_days = 30

// A contract, and its next extension's deadline.
pub data Row {
  terms: Terms,
  title: Text,
  department: Text,
  deadline: Date,
  is_committed: Bool,
  plans: List<Named>,  // its own plan, or each one that it can join by extending
}

pub Row is fields.Fields

pub data Due { rows: List<Row>, today: Date }

export query list(user: User, now: Now, db: State) -> Due {
  today = time.date(now)
  found = rows(db, access.viewer_for(db, user), today)
  Due {
    rows: found.sorted_by(it => (it.deadline, -it.terms.yearly_value, unicode.name_key(it.title))),
    today,
  }
}

export query count_pressing(user: User, now: Now, db: State) -> Int {
  today = time.date(now)
  found = rows(db, access.viewer_for(db, user), today)
  found.count(it => time.days_between(today, it.deadline) <= warning_days)
}

fn rows(db: State, viewer: Viewer, today: Date) -> List<Row> {
  plans = access.plans(db, viewer).sorted_by(((_, plan)) => plan.start)
  access.contracts_to_watch(db, viewer)
    .filter_map(((id, contract)) => row_for(db, plans, id, contract, today))
}

fn row_for(db: State, plans: [(Text, Plan)], id: Str, contract: Contract, today: Date) -> Row? {
  (terms, own_plan) = (contracts.terms_of(id, contract), db.plan_id_of(id))
  waiting = plans.filter(((plan_id, plan)) => {
    plan.category_id == contract.category_id
      and terms.term.needs_extending(plan.start)
      and if own_plan is none { terms.can_join(plan.start, today) } else { own_plan == plan_id }
  })

  if waiting.is_empty() { return none }
  Row {
    terms,
    title: contract.title,
    department: db.departments.get(contract.department_id) else "",
    deadline: contract.term.deadline(0),
    is_committed: own_plan is not none,
    plans: waiting.map(((plan_id, plan)) => Named { id: plan_id, name: plan.title }),
  }
}
