// Who may see and do what. Queries and mutations ask here, and don't test the caller themselves.
import calls
import server/backend { Tx, User }
import server/private_rows
import ./roles { Role }
import ./state { Contract, Mark, Name, Note, Plan, State }

// Someone who may see the contracts and plans. Only this module can make one, so a query that gets
// its rows here can't skip the check. access.tests catches one that reads the tables without it.
pub check Viewer { department_id: Text? }

pub fn viewer_for(db: State, user: User) -> Viewer {
  // Only a buyer who has no department is refused, and nobody but its own buyers acts for one.
  spec is_buyer = user.role == Role.buyer.rank()
  claim if is_buyer { succeeds == (db.buyers.row(user.id) is not none) }
  claim if user.role > Role.buyer.rank() { succeeds }
  claim if user.role < Role.buyer.rank() { fails }
  claim if succeeds {
    result.department_id == if is_buyer { db.buyers.row(user.id) } else { none }
  }

  role = roles.with_rank(user.role)
  department_id = db.department_of(user.id, user.role)
  if role is :buyer and department_id is none {
    fail calls.forbidden("Ask an admin to say which department you buy for.")
  }

  Viewer { department_id }
}

pub fn Viewer.buys_for(self, department_id: Str) -> Bool { @department_id == department_id }

// ## Seeing things

pub fn departments(db: State, _viewer: Viewer) -> List<(Text, Name)> {
  db.departments.all().to_list()
}

pub fn categories(db: State, _viewer: Viewer) -> List<(Text, Name)> {
  db.categories.all().to_list()
}

pub fn contracts(db: State, _viewer: Viewer) -> List<(Text, Contract)> {
  db.contracts.all().to_list()
}

pub fn contracts_in(db: State, _viewer: Viewer, category_id: Str) -> List<(Text, Contract)> {
  db.contracts.all_with_key(it => it.category, category_id).to_list()
}

// Whether a department's contracts may be on this person's Due screen. Only planners and admins
// have no department of their own.
pub spec fn Viewer.watches(self, department_id: Str) -> Bool {
  @department_id is none or @department_id == department_id
}

pub fn contracts_to_watch(db: State, viewer: Viewer) -> List<(Text, Contract)> {
  claim every found in result {
    db.contracts.row(found.0) == found.1 and viewer.watches(found.1.department_id)
  }

  claim every id: Text {
    if db.contracts.row(id) is some(saved) and viewer.watches(saved.department_id) {
      any found in result { found.0 == id }
    }
  }

  department_id = viewer.department_id else return contracts(db, viewer)
  db.contracts.all_with_key(it => it.department, department_id).to_list()
}

pub fn contract(db: State, _viewer: Viewer, id: Str) -> Contract { saved_contract(db, id) }

fn saved_contract(db: State, id: Str) -> Contract {
  db.contracts.get(id) else fail calls.not_found("That contract has been removed.")
}

// Returns none if the note is another department's.
pub fn note(db: State, viewer: Viewer, contract_id: Str) -> Note? {
  claim if result is not none {
    db.notes.row(contract_id) is some(row) and row.owner == viewer.department_id
  }

  stored = try db.notes.get(contract_id)
  stored.read(private_rows.read_as(try viewer.department_id))
}

// Returns none if the contract is another department's.
pub fn mark(db: State, viewer: Viewer, id: Str, contract: Contract) -> Mark? {
  if viewer.buys_for(contract.department_id) { db.marks.get(id) } else { none }
}

pub fn plans(db: State, _viewer: Viewer) -> List<(Text, Plan)> { db.plans.all().to_list() }

pub fn plan(db: State, _viewer: Viewer, id: Str) -> Plan { saved_plan(db, id) }

fn saved_plan(db: State, id: Str) -> Plan {
  db.plans.get(id) else fail calls.not_found("That plan has been deleted.")
}

// ## Changing things

pub fn check_may_plan(tx: Tx) {
  if not roles.may_plan(tx.role) {
    fail calls.forbidden("Only the agency's planners can do that.")
  }
}

fn own_department(db: State, tx: Tx) -> Text {
  db.department_of(tx.user_id, tx.role)
    else fail calls.forbidden("Only a department's own buyer can do that.")
}

pub fn check_still_buys_for(db: State, tx: Tx, department_id: Str) {
  if db.department_of(tx.user_id, tx.role) != department_id {
    fail calls.forbidden(
      "You no longer buy for the department that this contract was begun for, so it wasn't added."
    )
  }
}

pub fn own_contract(db: State, tx: Tx, id: Str) -> Contract {
  department_id = own_department(db, tx)
  saved = saved_contract(db, id)
  if saved.department_id != department_id {
    fail calls.forbidden("That's another department's contract.")
  }

  saved
}

pub fn plan_to_change(db: State, tx: Tx, id: Str) -> Plan {
  check_may_plan(tx)
  saved_plan(db, id)
}

pub fn plan_to_join(db: State, tx: Tx, id: Str) -> Plan {
  _ = own_department(db, tx)
  saved_plan(db, id)
}
