// The extensions that plans are waiting for. Buyers get their own department's, and planners and
// admins get everyone's.
import fields
import time { Date }
import unicode
import server/backend { Now, User }
import ../share/spending { Terms }
import ./access { Viewer }
import ./contracts
import ./naming { Named }
import ./roles { Role }
import ./state { Contract, Plan, State }

// The menu counts the rows that have at most this many days left.
const warning_days = 30

// A contract, and its next extension's deadline.
pub data Row {
  terms: Terms,
  title: Text,
  department: Text,
  deadline: Date,
  is_committed: Bool,
  plans: List<Named>,  // its own plan, or each one that it can join by extending
}

pub Row is fields.Fields

pub data Due { rows: List<Row>, today: Date }

export query list(user: User, now: Now, db: State) -> Due {
  // No contract is left out if a plan is waiting for it, and nor is that plan.
  claim if succeeds {
    every id: Text {
      every plan_id: Text {
        if is_for(user, db, id) and is_waiting(db, plan_id, id, time.date(now)) {
          has_link(result.rows, id, plan_id)
        }
      }
    }
  }

  // Nothing else is listed, and a buyer gets no other department's rows.
  claim if succeeds {
    every row in result.rows {
      is_for(user, db, row.terms.id) and is_as_saved(db, row, time.date(now))
    }
  }

  claim if succeeds { is_in_order(result.rows) and result.today == time.date(now) }

  // These are the rows that the menu counts from.
  claim if succeeds {
    is_permutation(result.rows, rows_for(db, access.viewer_for(db, user), time.date(now)))
  }

  // Everyone who may see the contracts gets a list.
  claim if user.role > Role.buyer.rank()
      or (user.role == Role.buyer.rank() and db.buyers.row(user.id) is not none) {
    succeeds
  }

  today = time.date(now)
  Due { rows: in_order(rows_for(db, access.viewer_for(db, user), today)), today }
}

export query count_pressing(user: User, now: Now, db: State) -> Int {
  claim if succeeds {
    spec rows = rows_for(db, access.viewer_for(db, user), time.date(now))
    result == rows.count(it => time.days_between(time.date(now), it.deadline) <= 30)
  }

  count_for(db, access.viewer_for(db, user), time.date(now))
}

fn count_for(db: State, viewer: Viewer, today: Date) -> Int {
  plans = plans_by_start(db, viewer)
  access.contracts_to_watch(db, viewer)
    .count(((id, contract)) => is_pressing(db, plans, id, contract, today))
}

// Every screen asks for the count, so this looks for plans only if the deadline is near.
fn is_pressing(db: State, plans: [(Text, Plan)], id: Str, contract: Contract, today: Date) -> Bool {
  not contract.term.extensions.is_empty()
    and time.days_between(today, contract.term.deadline(0)) <= warning_days
    and row_for(db, plans, id, contract, today) is not none
}

fn in_order(rows: [Row]) -> List<Row> {
  claim is_permutation(result, rows)
  claim is_in_order(result)

  rows.sorted_by(it => (it.deadline, -it.terms.yearly_value, unicode.name_key(it.title)))
}

fn rows_for(db: State, viewer: Viewer, today: Date) -> List<Row> {
  claim every row in result {
    is_watched(db, viewer, row.terms.id) and is_as_saved(db, row, today)
  }

  claim every id: Text {
    every plan_id: Text {
      if is_watched(db, viewer, id) and is_waiting(db, plan_id, id, today) {
        has_link(result, id, plan_id)
      }
    }
  }

  claim result.count(it => time.days_between(today, it.deadline) <= 30)
    == count_for(db, viewer, today)

  (plans, watched) = (plans_by_start(db, viewer), access.contracts_to_watch(db, viewer))
  var rows = List<Row>()
  for done, (id, contract) in watched {
    invariant every row in rows {
      is_watched(db, viewer, row.terms.id) and is_as_saved(db, row, today)
    }

    invariant every i in 0..done {
      every plan_id: Text {
        if is_waiting(db, plan_id, watched[i].0, today) { has_link(rows, watched[i].0, plan_id) }
      }
    }

    invariant rows.count(it => time.days_between(today, it.deadline) <= 30)
      == watched[..done].count(((i, c)) => is_pressing(db, plans, i, c, today))

    if row_for(db, plans, id, contract, today) is some(row) { rows.push(row) }
  }

  rows
}

fn plans_by_start(db: State, viewer: Viewer) -> List<(Text, Plan)> {
  claim are_all_plans(db, result)

  access.plans(db, viewer).sorted_by(((_, plan)) => plan.start)
}

// Returns none if no plan is waiting for the contract to be extended.
fn row_for(db: State, plans: [(Text, Plan)], id: Str, contract: Contract, today: Date) -> Row? {
  spec is_from_db = are_all_plans(db, plans) and db.contracts.row(id) == contract
  claim if is_from_db and result is some(row) { row.terms.id == id and is_as_saved(db, row, today) }
  claim every plan_id: Text {
    if is_from_db and is_waiting(db, plan_id, id, today) {
      result is some(row) and any plan in row.plans { plan.id == plan_id }
    }
  }

  (terms, own_plan) = (contracts.terms_of(id, contract), db.plan_id_of(id))
  waiting = plans.filter(((plan_id, plan)) => {
    is_joining = if own_plan is none {
      plan.category_id == contract.category_id and terms.can_join(plan.start, today)
    } else {
      own_plan == plan_id
    }

    is_joining and terms.term.needs_extending(plan.start)
  })

  if waiting.is_empty() { return none }
  Row {
    terms,
    title: contract.title,
    department: db.departments.get(contract.department_id) else "",
    deadline: contract.term.deadline(0),
    is_committed: own_plan is not none,
    plans: waiting.map(((plan_id, plan)) => Named { id: plan_id, name: plan.title }),
  }
}

// This doesn't ask access.stet, or a mistake there would change the rule along with the code.
spec fn is_for(user: User, db: State, id: Str) -> Bool {
  db.contracts.row(id) is some(contract)
    and (user.role > Role.buyer.rank() or db.buyers.row(user.id) == contract.department_id)
}

// Whether the plan needs the contract extended, and either has it or still could.
spec fn is_waiting(db: State, plan_id: Str, id: Str, today: Date) -> Bool {
  db.plans.row(plan_id) is some(plan)
    and db.contracts.row(id) is some(contract)
    and contract.term.needs_extending(plan.start)
    and (db.commitments.row((plan_id, id)) is not none
      or (db.plan_id_of(id) is none
        and contract.category_id == plan.category_id
        and time.days_between(today, contract.term.ends_on) >= contract.term.notice_days))
}

spec fn is_as_saved(db: State, row: Row, today: Date) -> Bool {
  id = row.terms.id
  db.contracts.row(id) is some(saved)
    and row.terms.yearly_value == saved.yearly_value
    and row.terms.term == saved.term
    and time.days_between(row.deadline, saved.term.ends_on) == saved.term.notice_days
    and row.is_committed == (db.plan_id_of(id) is not none)
    and not row.plans.is_empty()
    and every plan in row.plans { is_waiting(db, plan.id, id, today) }
}

spec fn are_all_plans(db: State, plans: [(Text, Plan)]) -> Bool {
  every found in plans { db.plans.row(found.0) == found.1 } and every id: Text {
    db.plans.row(id) is none or any found in plans { found.0 == id }
  }
}

spec fn is_watched(db: State, viewer: Viewer, id: Str) -> Bool {
  db.contracts.row(id) is some(contract) and viewer.watches(contract.department_id)
}

spec fn has_link(rows: [Row], id: Str, plan_id: Str) -> Bool {
  any row in rows {
    row.terms.id == id and any plan in row.plans { plan.id == plan_id }
  }
}

// The earliest deadline comes first, and then the larger value.
spec fn is_in_order(rows: [Row]) -> Bool {
  every i in 1..rows.size {
    (above, below) = (rows[i - 1], rows[i])
    above.deadline < below.deadline
      or (above.deadline == below.deadline and above.terms.yearly_value >= below.terms.yearly_value)
  }
}
