// The rules that every change has to pass, whichever mutation made it. If one is broken, nothing is
// saved. The mutations check first, so that they can say why they refuse, and each `proved require`
// has the prover show that no mutation can get as far as breaking its rule.
part of state

pub State is saved_state.Stored {
  keeps_members = true
  keeps_jobs = true
  staff_role = Role.admin.rank()  // The lowest rank for an export that takes `Staff`.

  fn rules(before: State, after: State, edit tx: saved_state.Tx) {
    // A new table won't compile until it's listed here.
    State { names, departments, buyers, categories, contracts, notes } = after

    // ## Who may change what

    is_admin = tx.role >= Role.admin.rank()
    only_own_name = names.all_changes(before.names, (id, _, _) => id == tx.user_id)
    tx.guard_rule("only an admin sets someone else's name", is_admin or only_own_name)

    same_directory = departments.all_changes(before.departments, (_, _, _) => false)
      and buyers.all_changes(before.buyers, (_, _, _) => false)
    kept_directory = tx.keeps_rule(
      "only an admin keeps the departments and their buyers",
      is_admin or same_directory,
    )
    proved require kept_directory

    is_planner = tx.role >= Role.planner.rank()
    same_plans = categories.all_changes(before.categories, (_, _, _) => false)
    kept_planning =
      tx.keeps_rule("only a planner keeps the categories and plans", is_planner or same_plans)
    proved require kept_planning

    own_department = before.department_of(tx.user_id, tx.role)
    only_own_contracts = contracts.all_old_rows(
      before.contracts,
      it => it.department_id == own_department,
    )
      and contracts.all_new_values(
        before.contracts,
        it => it.department_id,
        id => id == own_department,
      )
      and notes.all_changes(
        before.notes,
        (id, _, _) => before.is_buyers(id, tx) or after.is_buyers(id, tx),
      )
    kept_own_contracts =
      tx.keeps_rule("only a department's buyer changes its contracts", only_own_contracts)
    proved require kept_own_contracts
  }

  // A new release also tests these on all the rows that it starts with.
  fn invariants(before: State, after: State, edit checks: saved_state.Checks) {
    State { departments, categories, contracts, .. } = after

    are_filed = contracts.all_new_values(
      before.contracts,
      it => it.department_id,
      id => departments.has(id),
    )
      and contracts.all_new_values(before.contracts, it => it.category_id, id => categories.has(id))
      and departments.all_changes(
        before.departments,
        (id, _, name) => name is not none or contracts.count_by(it => it.department, id) == 0,
      )
      and categories.all_changes(
        before.categories,
        (id, _, name) => name is not none or contracts.count_by(it => it.category, id) == 0,
      )
    checks.guard_rule("a contract's department and category exist", are_filed)
  }
}

// Whether this contract belongs to the department that the caller buys for.
fn State.is_buyers(self, contract_id: Str, tx: saved_state.Tx) -> Bool {
  @contracts.get(contract_id) is some(contract)
    and contract.department_id == @department_of(tx.user_id, tx.role)
}
