// The rules that every change has to pass, whichever mutation made it. If one is broken, nothing is
// saved. The mutations check first, so that they can say why they refuse, and each `proved require`
// has the prover show that no mutation can get as far as breaking its rule.
part of state

pub State is saved_state.Stored {
  keeps_members = true
  keeps_jobs = true
  staff_role = Role.admin.rank()  // The lowest rank for an export that takes `Staff`.

  fn rules(before: State, after: State, edit tx: saved_state.Tx) {
    // A new table won't compile until it's listed here.
    State { names, departments, buyers, categories, contracts, notes, marks, plans, commitments } =
      after

    // ## Who may change what

    is_admin = tx.role >= Role.admin.rank()
    only_own_name = names.all_changes(before.names, (id, _, _) => id == tx.user_id)
    tx.guard_rule("only an admin sets someone else's name", is_admin or only_own_name)

    same_directory = departments.all_changes(before.departments, (_, _, _) => false)
      and buyers.all_changes(before.buyers, (_, _, _) => false)
    kept_directory = tx.keeps_rule(
      "only an admin keeps the departments and their buyers",
      is_admin or same_directory,
    )
    proved require kept_directory

    is_planner = tx.role >= Role.planner.rank()
    same_plans = categories.all_changes(before.categories, (_, _, _) => false)
      and plans.all_changes(before.plans, (_, _, _) => false)
    kept_planning =
      tx.keeps_rule("only a planner keeps the categories and plans", is_planner or same_plans)
    proved require kept_planning

    own_department = before.department_of(tx.user_id, tx.role)
    only_own_contracts = contracts.all_old_rows(
      before.contracts,
      it => it.department_id == own_department,
    )
      and contracts.all_new_values(
        before.contracts,
        it => it.department_id,
        id => id == own_department,
      )
      and notes.all_changes(
        before.notes,
        (id, _, _) => before.is_buyers(id, tx) or after.is_buyers(id, tx),
      )
    kept_own_contracts =
      tx.keeps_rule("only a department's buyer changes its contracts", only_own_contracts)
    proved require kept_own_contracts

    only_own_marks = marks.all_changes(before.marks, (id, _, _) => before.is_buyers(id, tx))
    kept_own_marks =
      tx.keeps_rule("only a department's buyer makes or undoes its marks", only_own_marks)
    proved require kept_own_marks

    only_own_commitments = commitments.all_changes(before.commitments, (key, _, commitment) => {
      (plan_id, contract_id) = key
      if commitment is some(made) {
        return made.buyer_id == tx.user_id and before.is_buyers(contract_id, tx)
      }

      before.is_buyers(contract_id, tx)
        or plans.get(plan_id)?.start != before.plans.get(plan_id)?.start
    })

    kept_own_commitments =
      tx.keeps_rule("only a department's buyer commits or withdraws it", only_own_commitments)
    proved require kept_own_commitments

    // ## How a contract may change

    end_in_range = contracts.all_changes(before.contracts, (id, old_contract, new_contract) => {
      edited = new_contract else return true
      edited.term.ends_on.year <= term.last_year_entered
        or (old_contract is some(was) and before.may_follow(id, was, edited))
    })

    kept_in_range = tx.keeps_rule("only an extension takes a contract past 2099", end_in_range)
    proved require kept_in_range

    // A change can't get round this by dropping the commitment too. Removing a contract that stays
    // committed breaks an invariant below.
    terms_stand = contracts.all_changes(before.contracts, (id, old_contract, new_contract) => {
      plan_id = before.plan_id_of(id) else return true
      if after.plan_id_of(id) != plan_id { return false }
      (some(was), some(edited)) = (old_contract, new_contract) else return true
      before.keeps_terms(id, was, edited)
    })

    tx.guard_rule("a committed contract's terms aren't edited", terms_stand)

    today = time.date(tx.now)
    ends_stand = contracts.all_changes(before.contracts, (id, old_contract, new_contract) => {
      plan_id = before.plan_id_of(id) else return true
      old_contract?.term == new_contract?.term or not before.has_handed_over(plan_id, id, today)
    })

    kept_ends = tx.keeps_rule("dates and notice aren't changed after a handover", ends_stand)
    proved require kept_ends

    marks_are_true = marks.all_changes(before.marks, (id, _, new_mark) => {
      mark = new_mark else return true
      before.contracts.get(id) is some(was)
        and mark.ends_on == was.term.ends_on
        and mark.extensions == was.term.extensions
        and contracts.get(id)?.term == was.term.extended()
    })

    kept_marks_true =
      tx.keeps_rule("a mark has the dates from just before its extension", marks_are_true)
    proved require kept_marks_true

    // ## How a plan may change

    moves_clear = plans.all_changes(before.plans, (id, old_plan, new_plan) => {
      old_plan is none or old_plan?.start == new_plan?.start or commitments.count_under(id) == 0
    })

    kept_moves_clear = tx.keeps_rule("moving the start clears every commitment", moves_clear)
    proved require kept_moves_clear

    this_month = calendar.month_of(today)
    are_ahead = plans.all_new_values(before.plans, plan => plan.start, start => start > this_month)
      and commitments.all_changes(before.commitments, (key, _, commitment) => {
        commitment is none or (plans.get(key.0) is some(plan) and plan.start > this_month)
      })

    kept_ahead = tx.keeps_rule("nobody chooses or commits to a month that has begun", are_ahead)
    proved require kept_ahead

    are_in_time = commitments.all_changes(before.commitments, (key, _, commitment) => {
      commitment is none or not after.needs_lapsed_extension(key.0, key.1, today)
    })

    kept_in_time = tx.keeps_rule("no new commitment relies on a lapsed extension", are_in_time)
    proved require kept_in_time

    // A move has to clear the commitments, so this stops that too.
    handovers_stand = commitments.all_changes(before.commitments, (key, _, _) => {
      not before.has_handed_over(key.0, key.1, today) or not plans.has(key.0)
    })

    kept_handovers = tx.keeps_rule("a handover stands until its plan is deleted", handovers_stand)
    proved require kept_handovers

    // These proofs rest on the rows being valid, so they can't be written with `keeps_rule`. The
    // last says that no mutation gets as far as breaking an invariant.
    if not tx.skips_proof {
      proved require if before.is_valid() { terms_stand }
      proved require if before.is_valid() { keeps_handovers(before, after, today) }
      proved require if before.is_valid() { after.is_valid() }
    }
  }

  // A new release also tests these on all the rows that it starts with.
  fn invariants(before: State, after: State, edit checks: saved_state.Checks) {
    State { departments, buyers, categories, contracts, notes, marks, plans, commitments, .. } =
      after

    are_filed = contracts.all_new_values(
      before.contracts,
      it => it.department_id,
      id => departments.has(id),
    )
      and contracts.all_new_values(before.contracts, it => it.category_id, id => categories.has(id))
      and departments.all_changes(
        before.departments,
        (id, _, name) => name is not none or contracts.count_by(it => it.department, id) == 0,
      )
      and categories.all_changes(
        before.categories,
        (id, _, name) => name is not none or contracts.count_by(it => it.category, id) == 0,
      )
    checks.guard_rule("a contract's department and category exist", are_filed)

    // These two walk a short table, and only when a category or a department is removed.
    plans_are_filed = plans.all_new_values(
      before.plans,
      it => it.category_id,
      id => categories.has(id),
    )
      and categories.all_changes(
        before.categories,
        (id, _, name) => name is not none or plans.all().values().all(it => it.category_id != id),
      )
    kept_plans_are_filed = checks.keeps_rule("a plan's category exists", plans_are_filed)
    proved require kept_plans_are_filed

    buyers_are_placed = buyers.all_new_values(before.buyers, id => id, id => departments.has(id))
      and departments.all_changes(
        before.departments,
        (id, _, name) => name is not none or not buyers.all().values().has(id),
      )
    kept_buyers_are_placed = checks.keeps_rule("a buyer's department exists", buyers_are_placed)
    proved require kept_buyers_are_placed

    // A note's owner decides who reads it.
    notes_are_owned = notes.all_changes(before.notes, (id, _, _) => after.is_note_owned(id))
      and contracts.all_changes(
        before.contracts,
        (id, _, _) => after.is_note_owned(id) or not before.is_note_owned(id),
      )
    kept_notes_are_owned =
      checks.keeps_rule("a note belongs to its contract's department", notes_are_owned)
    proved require kept_notes_are_owned

    // So no mark outlasts its undo, an edit of the dates, a later mark or its contract.
    marks_are_latest = marks.all_changes(before.marks, (id, _, _) => after.is_mark_latest(id))
      and contracts.all_changes(
        before.contracts,
        (id, _, _) => after.is_mark_latest(id) or not before.is_mark_latest(id),
      )
    kept_marks_are_latest =
      checks.keeps_rule("a mark is one extension behind its contract", marks_are_latest)
    proved require kept_marks_are_latest

    // A change to any of the three tables could break this.
    all_fit = commitments.all_changes(
      before.commitments,
      (key, _, commitment) => commitment is none or after.fits(key.0, key.1),
    )
      and contracts.all_changes(before.contracts, (id, _, _) => {
        plan_id = after.plan_id_of(id) else return true
        after.fits(plan_id, id) or not before.fits(plan_id, id)
      })
      and plans.all_changes(before.plans, (id, old_plan, new_plan) => {
        is_same =
          old_plan?.start == new_plan?.start and old_plan?.category_id == new_plan?.category_id
        old_plan is none or is_same or commitments.count_under(id) == 0
      })

    // An undo keeps this only because its mark is valid, so it's proved as part of `is_valid`.
    checks.guard_rule("a committed contract fits its plan", all_fit)

    // A start tests the saved rows against an empty `before`. The proof can follow these plain
    // walks, but not the closures above.
    saved_fit = before.plans.size() > 0 or after.all_commitments_fit()
    checks.guard_rule("each saved commitment fits", saved_fit)
    saved_are_latest = before.contracts.size() > 0 or after.all_marks_are_latest()
    checks.guard_rule("each saved mark is its contract's latest", saved_are_latest)

    proved require if before.is_valid() and checks.have_passed() { after.is_valid() }
  }
}

// Nothing undoes a handover, or changes its start, while its plan exists. That takes several of the
// rules above, since a change to any of three tables could.
spec fn keeps_handovers(before: State, after: State, today: time.Date) -> Bool {
  every key: (Text, Text) {
    if before.has_handed_over(key.0, key.1, today) and after.plans.row(key.0) is some(plan) {
      after.has_handed_over(key.0, key.1, today) and plan.start == before.plans.row(key.0)?.start
    }
  }
}

fn State.is_note_owned(self, id: Str) -> Bool {
  note = @notes.get(id) else return true
  @contracts.get(id)?.department_id == note.owner
}

fn State.is_mark_latest(self, id: Str) -> Bool {
  mark = @marks.get(id) else return true
  @contracts.get(id) is some(contract) and mark.undone(contract).term.extended() == contract.term
}

// Whether this contract belongs to the department that the caller buys for.
fn State.is_buyers(self, contract_id: Str, tx: saved_state.Tx) -> Bool {
  @contracts.get(contract_id) is some(contract)
    and contract.department_id == @department_of(tx.user_id, tx.role)
}

// Its title, supplier and notice may change, and it may take its next extension or undo its mark.
fn State.keeps_terms(self, id: Str, was: Contract, edited: Contract) -> Bool {
  edited.category_id == was.category_id
    and edited.yearly_value == was.yearly_value
    and @may_follow(id, was, edited)
}

fn State.may_follow(self, id: Str, was: Contract, edited: Contract) -> Bool {
  edited.term.has_dates_of(was.term)
    or edited.term == was.term.extended()
    or (@marks.get(id) is some(mark) and edited == mark.undone(was))
}

fn State.fits(self, plan_id: Str, contract_id: Str) -> Bool {
  @plans.get(plan_id) is some(plan)
    and @contracts.get(contract_id) is some(contract)
    and contract.category_id == plan.category_id
    and contract.term.fits(plan.start)
}

fn State.needs_lapsed_extension(self, plan_id: Str, contract_id: Str, today: time.Date) -> Bool {
  @plans.get(plan_id) is some(plan)
    and @contracts.get(contract_id) is some(contract)
    and contract.term.needs_lapsed_extension(plan.start, today)
}
