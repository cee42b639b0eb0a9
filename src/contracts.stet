// The departments' current contracts. Everyone sees them, and each department's buyers keep its
// own.
import calls { Edit, Seen }
import time
import server/backend { Tx, User }
import server/private_rows { Private }
import ../share/calendar { Month }
import ../share/spending { Terms, YearlyValue }
import ../share/term { Term }
import ./access { Viewer }
import ./categories
import ./naming { Named }
import ./state { Contract, Mark, Name, Note, State }

// What a buyer enters. Only the department's own buyers are sent its `note`.
pub data Details {
  title: Name,
  supplier: Name,
  category_id: Text,
  yearly_value: YearlyValue,
  term: Term,
  note: Note = "",
}

// `department_id` is the one that the form was begun for, which its buyer may since have left.
pub data NewContract { department_id: Text, details: Details }

// All that's lost when a contract is removed.
pub data Entry { key id: Text, details: Details }

// A contract's latest mark, which took it on from the last day `ended_on`.
pub data Marked { key contract_id: Text, mark_id: Text, ended_on: time.Date }

pub data Listed {
  terms: Terms,
  details: Details,
  department: Text,
  category: Text,
  is_own: Bool,
  committed_to: Named?,
  joint_start: Month?,  // of the plan that it's committed to
  marked: Marked?,      // Only the department's own buyers are sent this.
}

pub fn terms_of(id: Str, contract: Contract) -> Terms {
  Terms { id, yearly_value: contract.yearly_value, term: contract.term }
}

pub fn committed_to(db: State, contract_id: Str) -> Named? {
  id = try db.plan_id_of(contract_id)
  Named { id, name: (try db.plans.get(id)).title }
}

fn joint_start(db: State, contract_id: Str) -> Month? {
  (try db.plans.get(try db.plan_id_of(contract_id))).start
}

fn details_of(contract: Contract, note: Note) -> Details {
  Contract { title, supplier, category_id, yearly_value, .. } = contract
  Details { title, supplier, category_id, yearly_value, term: contract.term, note }
}

fn marked_of(contract_id: Str, mark: Mark) -> Marked {
  Marked { contract_id, mark_id: mark.id, ended_on: mark.ends_on }
}

fn listed(db: State, viewer: Viewer, id: Str, contract: Contract) -> Listed {
  Listed {
    terms: terms_of(id, contract),
    details: details_of(contract, access.note(db, viewer, id) else ""),
    department: db.departments.get(contract.department_id) else "",
    category: db.categories.get(contract.category_id) else "",
    is_own: viewer.buys_for(contract.department_id),
    committed_to: committed_to(db, id),
    joint_start: joint_start(db, id),
    marked: access.mark(db, viewer, id, contract).map(mark => marked_of(id, mark)),
  }
}

export query list(user: User, db: State) -> List<Listed> {
  viewer = access.viewer_for(db, user)
  access.contracts(db, viewer).map(((id, contract)) => listed(db, viewer, id, contract))
}

export query one(user: User, db: State, id: Text) -> Listed {
  viewer = access.viewer_for(db, user)
  listed(db, viewer, id, access.contract(db, viewer, id))
}

export mutation add(edit db: State, edit tx: Tx, entered: NewContract) -> Text {
  // A contract and its note are saved only for the department that they were written for.
  claim if succeeds {
    db.contracts.row(result)?.department_id == entered.department_id
      and db.notes.row(result)?.owner == entered.department_id
      and db.contracts.differs_only_at(old db.contracts, result)
      and db.notes.differs_only_at(old db.notes, result)
  }

  NewContract { department_id, details } = entered
  access.check_still_buys_for(db, tx, department_id)
  check_entered(details.term)
  id = tx.new_id()
  db.contracts.insert(id, contract_from(db, department_id, details))
  db.notes.insert(id, Private(department_id, details.note))
  id
}

export mutation update(
  user: User,
  edit db: State,
  edit tx: Tx,
  id: Text,
  change: Edit<Details>,
) -> Details {
  // Editing a contract never drops its commitment, or touches any other.
  claim identical(db.commitments, old db.commitments)

  // Nor does it give the contract, or its note, to another department.
  claim if succeeds and (old db.contracts).row(id) is some(was) {
    db.contracts.row(id)?.department_id == was.department_id
      and db.notes.row(id)?.owner == was.department_id
  }

  // It ends the contract's mark just when it changes the dates.
  claim if succeeds and (old db.contracts).row(id) is some(was) {
    db.marks.row(id)
      == if result.term.has_dates_of(was.term) { (old db.marks).row(id) } else { none }
  }

  saved = access.own_contract(db, tx, id)
  note = access.note(db, access.viewer_for(db, user), id) else ""
  details = change.over(details_of(saved, note))
  has_new_dates = not details.term.has_dates_of(saved.term)
  if has_new_dates { check_entered(details.term) }
  edited = contract_from(db, saved.department_id, details)
  if has_new_dates
      or edited.yearly_value != saved.yearly_value
      or edited.category_id != saved.category_id {
    check_is_free(db, id, tx.now)
  }

  if edited.term.notice_days != saved.term.notice_days { check_not_handed_over(db, id, tx.now) }

  if has_new_dates { db.marks.remove(id) }
  db.contracts.put(id, edited)
  db.notes.put(id, Private(saved.department_id, details.note))
  details
}

// Records that the department has taken the contract's next extension.
export mutation extend(edit db: State, edit tx: Tx, seen: Seen<Terms>) {
  claim if succeeds {
    db.marks.row(seen.value.id) is some(mark)
      and db.contracts.row(seen.value.id) is some(extended)
      and mark.undone(extended) == (old db.contracts).row(seen.value.id)
  }

  id = seen.value.id
  var contract = access.own_contract(db, tx, id)
  seen.check_unchanged(terms_of(id, contract))
  if contract.term.extensions.is_empty() {
    fail calls.invalid("That contract has no extensions left.")
  }

  check_not_handed_over(db, id, tx.now)
  Term { ends_on, extensions, .. } = contract.term
  db.marks.put(id, Mark { id: tx.new_id(), ends_on, extensions })
  contract.term =
    contract.term.extended() else fail calls.invalid("A contract can't run past 2199.")
  if db.plan_id_of(id) is some(plan_id)
      and db.plans.get(plan_id) is some(plan)
      and not contract.term.fits(plan.start) {
    fail calls.invalid("That extension would overlap “{plan.title}”. Withdraw the contract first.")
  }

  db.contracts.put(id, contract)
}

// Any change to the dates ends a mark or replaces it, so it's enough to have seen the same mark.
export mutation undo_mark(edit db: State, edit tx: Tx, seen: Seen<Marked>) {
  // It undoes the mark that was seen, which is then used up.
  spec asked = seen.value.contract_id
  claim if succeeds {
    (old db.marks).row(asked) is some(latest)
      and latest.id == seen.value.mark_id
      and (old db.contracts).row(asked) is some(was)
      and db.contracts.row(asked) == latest.undone(was)
      and db.contracts.row(asked)?.term.ends_on == seen.value.ended_on
      and db.marks.row(asked) is none
  }

  // Nobody loses a commitment, a note, or anything of another contract's.
  claim identical(db.commitments, old db.commitments) and identical(db.notes, old db.notes)
  claim db.contracts.differs_only_at(old db.contracts, asked)
  claim db.marks.differs_only_at(old db.marks, asked)

  id = seen.value.contract_id
  contract = access.own_contract(db, tx, id)

  // This comes first, since taking another look wouldn't help.
  check_not_handed_over(db, id, tx.now)
  changed = "The contract's dates have changed since you saw them. Take another look."
  mark = db.marks.get(id) else fail calls.invalid(changed)
  seen.check_unchanged(marked_of(id, mark), message: changed)
  db.contracts.put(id, mark.undone(contract))
  db.marks.remove(id)
}

export mutation remove(user: User, edit db: State, edit tx: Tx, seen: Seen<Entry>) {
  id = seen.value.id
  saved = access.own_contract(db, tx, id)
  note = access.note(db, access.viewer_for(db, user), id) else ""
  seen.check_unchanged(Entry { id, details: details_of(saved, note) })
  check_is_free(db, id, tx.now)
  db.contracts.remove(id)
  db.notes.remove(id)
  db.marks.remove(id)
}

fn check_entered(entered: Term) {
  // So each of its extensions can be marked as taken, and a plan can start in any month that it
  // fits.
  claim if succeeds { entered.latest_end().year <= 2199 }

  if entered.ends_on.year > term.last_year_entered {
    fail calls.invalid("Choose a date from 2000 to 2099.", field: "term.ends_on")
  }
}

// The other refusals advise withdrawing, which can't be done after a handover.
fn check_not_handed_over(db: State, id: Str, now: Moment) {
  if committed_to(db, id) is some(plan) and db.has_handed_over(plan.id, id, time.date(now)) {
    fail calls.invalid(
      "This contract has handed over to “{plan.name}”, so it can't be removed, extended or given other terms."
    )
  }
}

fn check_is_free(db: State, id: Str, now: Moment) {
  check_not_handed_over(db, id, now)
  if committed_to(db, id) is some(plan) {
    fail calls.invalid("This contract is committed to “{plan.name}”. Withdraw it first.")
  }
}

fn contract_from(db: State, department_id: Str, details: Details) -> Contract {
  Details { title, supplier, category_id, yearly_value, .. } = details
  categories.check_exists(db, category_id)
  Contract { department_id, category_id, title, supplier, yearly_value, term: details.term }
}
