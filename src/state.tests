// These tests break each rule in rules.stet on purpose. The mutations never do, so nothing else
// would notice if a rule were weakened or removed.

import bytes
import ../share/calendar { date, month }

const now = time.Date { year: 2027, month: 3, day: 1 }.start_of_day()

// This fits a start in July 2027, or with its extension, July 2028.
fn paper_for(department_id: Str) -> Contract {
  Contract {
    department_id,
    category_id: "paper",
    title: "Copier paper",
    supplier: "Northmill",
    yearly_value: 1_000,
    term: Term { ends_on: date("2027-06-30"), extensions: [12] },
  }
}

fn with_notice(contract: Contract, notice_days: Int) -> Contract {
  Contract { ..contract, term: Term { ..contract.term, notice_days } }
}

fn plan_from(start: Str) -> Plan {
  Plan { title: "Joint paper", category_id: "paper", start: month(start) }
}

fn commit(edit db: State, buyer_id: Str, contract_id: Str) {
  db.commitments.put(("joint", contract_id), Commitment { buyer_id, at: now })
}

// Ann has committed her contract to the plan, and Bo hasn't committed his.
fn sample() -> State {
  var db = State {}
  db.departments.put("health", "Health")
  db.departments.put("justice", "Justice")
  db.buyers.put("ann", "health")
  db.buyers.put("bo", "justice")
  db.categories.put("paper", "Paper")
  db.contracts.put("anns", paper_for("health"))
  db.contracts.put("bos", paper_for("justice"))
  db.plans.put("joint", plan_from("2028-07"))
  commit(edit db, "ann", "anns")
  db
}

table role_of(user_id: Str) -> Role {
  "admin" => :admin
  "pat"   => :planner
  else    => :buyer
}

// Returns the name of the rule that stops `user_id` from making this edit, if any does.
fn broken_by(user_id: Str, before: State = sample(), make_edit: fn(edit State)) -> Text? {
  var after = copy before
  var tx = saved_state.fake_tx(user_id, now, role_of(user_id).rank())
  make_edit(edit after)
  saved_state.run_rules(before, after, edit tx)
  tx.broken_rule.map(rule => "{rule.text()}")
}

test "only an admin sets someone else's name" {
  expect broken_by(each("ann", "admin"), db => db.names.put("ann", "Ann")) is none
  expect broken_by(each("bo", "pat"), db => db.names.put("ann", "Ann"))
    == "only an admin sets someone else's name"
}

test "only an admin keeps the departments and their buyers" {
  rule = "only an admin keeps the departments and their buyers"
  expect broken_by("admin", db => db.departments.put("parks", "Parks")) is none
  expect broken_by("admin", db => db.buyers.put("ann", "justice")) is none

  user_id = each("ann", "pat")
  expect broken_by(user_id, db => db.departments.put("parks", "Parks")) == rule
  expect broken_by(user_id, db => db.buyers.put(user_id, "justice")) == rule
}

test "only a planner keeps the categories and plans" {
  rule = "only a planner keeps the categories and plans"
  expect broken_by(each("pat", "admin"), db => db.categories.put("fuel", "Fuel")) is none
  expect broken_by("ann", db => db.categories.put("fuel", "Fuel")) == rule
  expect broken_by("ann", db => db.plans.put("new", plan_from("2028-07"))) == rule
}

test "only a department's buyer changes its contracts" {
  rule = "only a department's buyer changes its contracts"
  expect broken_by("bo", db => db.contracts.put("new", paper_for("justice"))) is none
  expect broken_by("bo", db => db.contracts.put("bos", paper_for("health"))) == rule

  other = each("ann", "pat", "admin")
  expect broken_by(other, db => db.contracts.put("new", paper_for("justice"))) == rule
  expect broken_by(other, db => db.contracts.remove("bos")) == rule
  expect broken_by(other, db => db.notes.put("bos", Private("justice", "Cheap"))) == rule
}

test "a contract's department and category exist" {
  rule = "a contract's department and category exist"
  misfiled = Contract { ..paper_for("health"), category_id: "gone" }
  expect broken_by("ann", db => db.contracts.put("new", misfiled)) == rule
  expect broken_by("admin", db => db.departments.remove("health")) == rule
  expect broken_by("pat", db => db.categories.remove("paper")) == rule
}

test "a plan's category exists" {
  rule = "a plan's category exists"
  for_fuel = Plan { ..plan_from("2028-07"), category_id: "fuel" }
  expect broken_by("pat", db => db.plans.put("new", for_fuel)) == rule

  var with_fuel = sample()
  with_fuel.categories.put("fuel", "Fuel")
  expect broken_by("pat", before: with_fuel, db => db.categories.remove("fuel")) is none
  expect broken_by("pat", before: with_fuel, db => db.plans.put("new", for_fuel)) is none
  with_fuel.plans.put("new", for_fuel)
  expect broken_by("pat", before: with_fuel, db => db.categories.remove("fuel")) == rule
}

test "a buyer's department exists" {
  rule = "a buyer's department exists"
  expect broken_by("admin", db => db.buyers.put(each("ann", "cy"), "parks")) == rule

  var with_parks = sample()
  with_parks.departments.put("parks", "Parks")
  expect broken_by("admin", before: with_parks, db => db.departments.remove("parks")) is none
  with_parks.buyers.put("cy", "parks")
  expect broken_by("admin", before: with_parks, db => db.departments.remove("parks")) == rule
}

test "a note belongs to its contract's department" {
  rule = "a note belongs to its contract's department"
  expect broken_by("bo", db => db.notes.put("bos", Private("justice", "Cheap"))) is none
  expect broken_by("bo", db => db.notes.put("bos", Private("health", "Cheap"))) == rule

  var with_note = sample()
  with_note.notes.put("bos", Private("justice", "Cheap"))
  expect broken_by("bo", before: with_note, db => db.contracts.remove("bos")) == rule
}

test "only a department's buyer commits or withdraws it" {
  rule = "only a department's buyer commits or withdraws it"
  expect broken_by("bo", db => commit(edit db, "bo", "bos")) is none
  expect broken_by("bo", db => commit(edit db, "ann", "bos")) == rule
  for other in ["ann", "pat", "admin"] {
    expect broken_by(other, db => commit(edit db, other, "bos")) == rule
  }

  expect broken_by(each("bo", "pat"), db => db.commitments.remove(("joint", "anns"))) == rule
}

test "only an extension takes a contract past 2099" {
  rule = "only an extension takes a contract past 2099"
  last = Contract {
    ..paper_for("justice"),
    term: Term { ends_on: date("2099-12-31"), extensions: [1] },
  }

  later = Contract { ..last, term: Term { ends_on: date("2100-01-31") } }
  expect broken_by("bo", db => db.contracts.put("new", last)) is none
  expect broken_by("bo", db => db.contracts.put(each("new", "bos"), later)) == rule

  var with_last = sample()
  with_last.contracts.put("bos", last)
  expect broken_by("bo", before: with_last, db => db.contracts.put("bos", later)) is none
}

test "a committed contract's terms aren't edited, whether or not it would still fit" {
  saved = paper_for("health")
  edited = each(
    Contract { ..saved, yearly_value: 999 },
    Contract { ..saved, category_id: "fuel" },
    Contract { ..saved, term: Term { ends_on: date("2027-06-30") } },
    Contract { ..saved, term: Term { ends_on: date("2027-12-31"), extensions: [6] } },
    Contract { ..saved, term: Term { ends_on: date("2027-06-30"), extensions: [6, 6] } },
    Contract { ..saved, term: Term { ends_on: date("2027-06-30"), extensions: [12, 1] } },
    Contract { ..saved, term: Term { ends_on: date("2028-06-30"), extensions: [12] } },
  )

  var with_fuel = sample()
  with_fuel.categories.put("fuel", "Fuel")
  expect broken_by("ann", before: with_fuel, db => db.contracts.put("anns", edited))
    == "a committed contract's terms aren't edited"

  with_fuel.commitments.remove(("joint", "anns"))
  expect broken_by("ann", before: with_fuel, db => db.contracts.put("anns", edited)) is none
}

test "a change to a committed contract can't drop its commitment on the way" {
  edited: Contract? = each(
    none,
    some(Contract { ..paper_for("health"), yearly_value: 999 }),
    some(Contract { ..paper_for("health"), title: "A4" }),
  )
  broken = broken_by("ann", db => {
    db.commitments.remove(("joint", "anns"))
    if edited is some(contract) {
      db.contracts.put("anns", contract)
    } else {
      db.contracts.remove("anns")
    }
  })

  expect broken == "a committed contract's terms aren't edited"
}

test "a committed contract may be renamed, have its notice corrected, or take its next extension" {
  edited = each(
    Contract { ..paper_for("health"), title: "A4", supplier: "Southmill" },
    with_notice(paper_for("health"), 365),
    Contract { ..paper_for("health"), term: Term { ends_on: date("2028-06-30") } },
  )
  expect broken_by("ann", db => db.contracts.put("anns", edited)) is none
}

fn mark_of(ends_on: Str, extensions: Extensions) -> Mark {
  Mark { id: "first", ends_on: date(ends_on), extensions }
}

fn mark_anns(edit db: State, mark: Mark = mark_of("2027-06-30", [12])) {
  db.contracts.put("anns", Contract {
    ..paper_for("health"),
    term: Term { ends_on: date("2028-06-30") },
  })

  db.marks.put("anns", mark)
}

fn marked_sample() -> State {
  var db = sample()
  mark_anns(edit db)
  db
}

test "only a department's buyer makes or undoes its marks" {
  expect broken_by("ann", before: marked_sample(), db => db.marks.remove("anns")) is none
  expect broken_by(
    each("bo", "pat", "admin"),
    before: marked_sample(),
    db => db.marks.remove("anns"),
  ) == "only a department's buyer makes or undoes its marks"
}

test "a mark has the dates from just before its extension" {
  rule = "a mark has the dates from just before its extension"
  expect broken_by("ann", db => mark_anns(edit db)) is none
  expect broken_by("ann", db => db.marks.put("anns", mark_of("2027-06-30", [12]))) == rule

  // Its extension leads to the same day, but the contract never had these dates.
  made_up = mark_of("2027-12-31", [6])
  expect broken_by("ann", db => mark_anns(edit db, made_up)) == rule
  expect broken_by("ann", before: marked_sample(), db => db.marks.put("anns", made_up)) == rule
}

test "a mark is one extension behind its contract" {
  rule = "a mark is one extension behind its contract"
  var free = marked_sample()
  free.commitments.remove(("joint", "anns"))
  saved = free.contracts.get("anns") else panic("it's in the sample")
  edited = Contract { ..saved, term: Term { ..saved.term, extensions: [3] } }
  expect broken_by("ann", before: free, db => db.contracts.put("anns", with_notice(saved, 9)))
    is none
  expect broken_by(
    "ann",
    before: free,
    db => db.contracts.put("anns", each(edited, paper_for("health"))),
  ) == rule
  expect broken_by("ann", before: free, db => db.contracts.remove("anns")) == rule
}

fn undo_anns(edit db: State, restored: Contract) {
  db.contracts.put("anns", restored)
  db.marks.remove("anns")
}

test "a committed contract may go back to its mark's dates, and to no others" {
  rule = "a committed contract's terms aren't edited"
  saved = paper_for("health")
  expect broken_by("ann", before: marked_sample(), db => undo_anns(edit db, saved)) is none

  other = each(
    Contract { ..saved, yearly_value: 999 },
    Contract { ..saved, term: Term { ends_on: date("2027-12-31"), extensions: [6] } },
  )
  expect broken_by("ann", before: marked_sample(), db => undo_anns(edit db, other)) == rule

  var without_mark = marked_sample()
  without_mark.marks.remove("anns")
  expect broken_by("ann", before: without_mark, db => undo_anns(edit db, saved)) == rule
}

test "a mark isn't undone after a handover" {
  var begun = begun_after("2027-02-28")
  mark = mark_of("2027-01-31", [1, 1])
  begun.marks.put("anns", mark)
  restored = mark.undone(paper_for("health"))
  expect broken_by("ann", before: begun, db => undo_anns(edit db, restored))
    == "dates and notice aren't changed after a handover"
}

test "moving the start clears every commitment" {
  expect broken_by("pat", db => db.plans.put("joint", plan_from("2027-07")))
    == "moving the start clears every commitment"
}

test "nobody chooses or commits to a month that has begun" {
  rule = "nobody chooses or commits to a month that has begun"
  expect broken_by("pat", db => db.plans.put("new", plan_from("2027-03"))) == rule

  var begun = sample()
  begun.plans.put("joint", plan_from("2027-03"))
  expect broken_by("bo", before: begun, db => commit(edit db, "bo", "bos")) == rule
}

// Bo's contract ends in 121 days.
test "no new commitment relies on a lapsed extension" {
  (notice_days, start, rule): (Int, Str, Text?) = each(
    (121, "2028-07", none),
    (122, "2027-07", none),
    (122, "2028-07", some("no new commitment relies on a lapsed extension")),
  )
  var db = sample()
  db.plans.put("joint", plan_from(start))
  db.contracts.put("bos", with_notice(paper_for("justice"), notice_days))
  expect broken_by("bo", before: db, it => commit(edit it, "bo", "bos")) == rule
}

// The plan began today, and Ann's contract has an extension of a month.
fn begun_after(ends_on: Str) -> State {
  var db = sample()
  db.plans.put("joint", plan_from("2027-03"))
  db.contracts.put("anns", Contract {
    ..paper_for("health"),
    term: Term { ends_on: date(ends_on), extensions: [1] },
  })

  db
}

test "a handover stands until its plan is deleted, and an overdue contract isn't one" {
  (ends_on, rule): (Str, Text?) =
    each(("2027-02-28", some("a handover stands until its plan is deleted")), ("2027-01-31", none))
  begun = begun_after(ends_on)
  expect broken_by("ann", before: begun, db => db.commitments.remove(("joint", "anns"))) == rule

  moving = broken_by("pat", before: begun, db => {
    db.commitments.remove(("joint", "anns"))
    db.plans.put("joint", plan_from("2028-01"))
  })

  deleting = broken_by("pat", before: begun, db => {
    db.commitments.remove(("joint", "anns"))
    db.plans.remove("joint")
  })

  expect moving == rule and deleting is none
}

test "a notice isn't changed after a handover, though an overdue contract's may be" {
  (ends_on, rule): (Str, Text?) = each(
    ("2027-02-28", some("dates and notice aren't changed after a handover")),
    ("2027-01-31", none),
  )
  begun = begun_after(ends_on)
  saved = begun.contracts.get("anns") else panic("it's in the sample")
  expect broken_by("ann", before: begun, db => db.contracts.put("anns", with_notice(saved, 1)))
    == rule
}

test "a committed contract fits its plan" {
  rule = "a committed contract fits its plan"
  shortened = Contract { ..paper_for("health"), term: Term { ends_on: date("2027-06-30") } }
  var on_last_lap = sample()
  on_last_lap.plans.put("joint", plan_from("2027-07"))
  overlapping = Contract { ..paper_for("health"), term: Term { ends_on: date("2028-06-30") } }
  expect broken_by("ann", before: on_last_lap, db => db.contracts.put("anns", overlapping)) == rule
  expect broken_by("ann", db => db.contracts.remove("anns")) == rule

  var with_fuel = sample()
  with_fuel.categories.put("fuel", "Fuel")
  for_fuel = Plan { ..plan_from("2028-07"), category_id: "fuel" }
  expect broken_by("pat", before: with_fuel, db => db.plans.put("joint", for_fuel)) == rule

  var with_short = sample()
  with_short.contracts.put("short", shortened)
  expect broken_by("ann", before: with_short, db => commit(edit db, "ann", "short")) == rule
}

// A contract as the releases before notice periods saved it.
data EarlierTerm { ends_on: time.Date, extensions: List<Int> }

data EarlierContract {
  department_id: Text,
  category_id: Text,
  title: Text,
  supplier: Text,
  yearly_value: Int,
  term: EarlierTerm,
}

test "a contract that was saved before there were notices has a notice of 0" {
  Contract { department_id, category_id, title, supplier, yearly_value, .. } = paper_for("health")
  earlier = EarlierContract {
    department_id,
    category_id,
    title,
    supplier,
    yearly_value,
    term: EarlierTerm { ends_on: date("2027-06-30"), extensions: [12] },
  }

  var cell = List<u8>()
  bytes.write_row(earlier, edit cell)
  expect bytes.read_row<Contract>(cell) == with_notice(paper_for("health"), 0)
}
