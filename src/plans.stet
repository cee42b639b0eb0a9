// Plans for joint contracts. Everyone sees them, and planners make and move them.
import calls { Edit, Seen }
import time
import server/backend { Now, Tx, User }
import ../share/calendar { Month, StartMonth }
import ../share/candidates { Candidate, OtherPlan, Signature, Standing, available }
import ../share/spending
import ./access { Viewer }
import ./account
import ./categories
import ./contracts
import ./roles { Role }
import ./state { Contract, Name, Plan, State }

// What a planner's decision rests on, so that nobody clears a commitment or undoes a handover which
// they haven't seen.
pub data Status {
  key id: Text,
  start: Month,
  committed: List<Text>,       // the contracts' ids
  handovers: Int,              // how many of those have handed over
  last_committed_at: Moment?,  // This changes if a contract is committed afresh.
}

// A plan as it's sent to the page, with all that the page needs to try any month by itself.
pub data ShownPlan {
  status: Status,
  title: Name,
  category: Text,
  candidates: List<Candidate>,
  today: time.Date,
}

export query list(user: User, now: Now, db: State) -> List<ShownPlan> {
  viewer = access.viewer_for(db, user)
  all = access.plans(db, viewer).map(((id, saved)) => shown(db, viewer, now, id, saved))
  all.sorted_by(plan => plan.status.start)
}

export query one(user: User, now: Now, db: State, id: Text) -> ShownPlan {
  viewer = access.viewer_for(db, user)
  shown(db, viewer, now, id, access.plan(db, viewer, id))
}

export mutation add(
  edit db: State,
  edit tx: Tx,
  title: Name,
  category_id: Text,
  start: StartMonth,
) -> Text {
  access.check_may_plan(tx)
  categories.check_exists(db, category_id)
  check_is_ahead(start, tx.now)
  id = tx.new_id()
  db.plans.insert(id, Plan { title, category_id, start })
  id
}

export mutation rename(edit db: State, edit tx: Tx, id: Text, title: Edit<Name>) -> Name {
  var plan = access.plan_to_change(db, tx, id)
  plan.title = title.over(plan.title)
  db.plans.put(id, plan)
  plan.title
}

// `amount` is the yearly spending that the planner was shown for `start`.
export mutation move_start(
  user: User,
  edit db: State,
  edit tx: Tx,
  seen: Seen<Status>,
  start: StartMonth,
  amount: Int,
) {
  // A plan moves only to a month that brings the amount that the planner saw.
  spec asked = seen.value.id
  claim if succeeds and (old db.plans).row(asked) is some(was) and db.plans.row(asked) != was {
    db.plans.row(asked)?.start == start
      and amount == brings(one(user, old tx.now, old db, asked), start)
  }

  claim db.plans.differs_only_at(old db.plans, asked)

  // This and `remove` may clear commitments, and the rules would let a buyer clear their own.
  claim if succeeds { old tx.role >= Role.planner.rank() }

  id = seen.value.id
  plan = access.plan_to_change(db, tx, id)
  status = status_of(db, id, plan, time.date(tx.now))

  // This comes first, since taking another look wouldn't help.
  if start != plan.start and status.handovers > 0 {
    fail calls.invalid("A contract has handed over to this plan, so its start can't be moved.")
  }

  seen.check_unchanged(status)
  if start == plan.start { return }
  check_is_ahead(start, tx.now)
  check_brings(one(user, tx.now, db, id), start, amount)
  db.clear_commitments(id)
  db.plans.put(id, Plan { ..plan, start })
}

export mutation remove(edit db: State, edit tx: Tx, seen: Seen<Status>) {
  claim if succeeds { old tx.role >= Role.planner.rank() }

  id = seen.value.id
  plan = access.plan_to_change(db, tx, id)
  seen.check_unchanged(status_of(db, id, plan, time.date(tx.now)))
  db.clear_commitments(id)
  db.plans.remove(id)
}

// What a plan's screen shows for any month but the planned one, as figures.joiners proves. It
// picks the contracts by itself, or a slip in `available` would change the rule along with the
// code.
spec fn brings(plan: ShownPlan, start: Month) -> Int {
  plan.candidates.sum(it => {
    counts = it.standing is not :elsewhere(_) and it.terms.can_join(start, plan.today)
    if counts { Int(it.terms.yearly_value) } else { 0 }
  })
}

fn check_brings(plan: ShownPlan, start: Month, amount: Int) {
  // So a change that leaves the amount alone doesn't stop a move.
  claim succeeds == (amount == brings(plan, start))

  if amount != spending.joined_at(available(plan.candidates), start, plan.today) {
    fail calls.invalid(
      "That month no longer brings the amount that you saw, so the start wasn't moved. Take another look."
    )
  }
}

fn check_is_ahead(start: Month, now: Moment) {
  if calendar.has_begun(start, time.date(now)) {
    fail calls.invalid("Choose a month that hasn't begun yet.")
  }
}

fn status_of(db: State, id: Str, plan: Plan, today: time.Date) -> Status {
  claim every contract_id: Text {
    result.committed.has(contract_id) == (db.commitments.row((id, contract_id)) is not none)
  }

  claim (result.handovers > 0)
    == any contract_id: Text { db.has_handed_over(id, contract_id, today) }

  committed = db.commitments.all().under(id).keys().map(((_, contract_id)) => contract_id)
  handovers = committed.count(contract_id => db.has_handed_over(id, contract_id, today))
  last_committed_at = db.commitments.all().under(id).values().map(it => it.at).max()
  Status { id, start: plan.start, committed, handovers, last_committed_at }
}

fn shown(db: State, viewer: Viewer, now: Moment, id: Str, plan: Plan) -> ShownPlan {
  // The page's figures are proved for whatever it's sent, so these say that it's sent what's saved.
  claim result.status.start == plan.start and result.today == time.date(now)
  claim every found in result.candidates { is_as_saved(db, id, plan, found) }

  // No contract in the category is left out, and none is counted twice.
  claim every contract_id: Text {
    if db.contracts.row(contract_id)?.category_id == plan.category_id {
      any found in result.candidates { found.terms.id == contract_id }
    }
  }

  claim result.candidates.size == db.contracts.rows_with(it => it.category, plan.category_id).size()

  in_category = access.contracts_in(db, viewer, plan.category_id)
  unsorted =
    in_category.map(((contract_id, contract)) => candidate(db, viewer, id, contract_id, contract))
  ShownPlan {
    status: status_of(db, id, plan, time.date(now)),
    title: plan.title,
    category: db.categories.get(plan.category_id) else "",
    candidates: unsorted.sorted_by(it => -it.terms.yearly_value),
    today: time.date(now),
  }
}

spec fn is_as_saved(db: State, plan_id: Str, plan: Plan, found: Candidate) -> Bool {
  id = found.terms.id
  db.contracts.row(id) is some(saved)
    and saved.category_id == plan.category_id
    and saved.yearly_value == found.terms.yearly_value
    and saved.term == found.terms.term
    and match found.standing {
      :committed(_) => db.commitments.row((plan_id, id)) is not none
      :elsewhere(other) => other.id != plan_id and db.commitments.row((other.id, id)) is not none
      :free => db.commitments.row((plan_id, id)) is none and every other_id: Text {
        db.plans.row(other_id) is none or db.commitments.row((other_id, id)) is none
      }
    }
}

fn candidate(db: State, viewer: Viewer, plan_id: Str, id: Str, contract: Contract) -> Candidate {
  Candidate {
    terms: contracts.terms_of(id, contract),
    title: contract.title,
    department: db.departments.get(contract.department_id) else "",
    is_own: viewer.buys_for(contract.department_id),
    standing: standing(db, plan_id, id),
  }
}

fn standing(db: State, plan_id: Str, contract_id: Str) -> Standing {
  if db.commitments.get((plan_id, contract_id)) is some(commitment) {
    return :committed(Signature {
      buyer: account.name_of(db, commitment.buyer_id),
      at: commitment.at,
    })
  }

  other = contracts.committed_to(db, contract_id) else return :free
  :elsewhere(OtherPlan { id: other.id, name: other.name })
}
