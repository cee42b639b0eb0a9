// The rules that every change has to pass, whichever mutation made it. If one is broken, nothing is
// saved. The mutations check first, so that they can say why they refuse, and each `proved require`
// has the prover show that no mutation can get as far as breaking its rule.
part of state

pub State is saved_state.Stored {
  keeps_members = true
  keeps_jobs = true
  staff_role = Role.admin.rank()  // The lowest rank for an export that takes `Staff`.

  fn rules(before: State, after: State, edit tx: saved_state.Tx) {
    // A new table won't compile until it's listed here.
    State { names, departments, buyers, categories } = after

    // ## Who may change what

    is_admin = tx.role >= Role.admin.rank()
    only_own_name = names.all_changes(before.names, (id, _, _) => id == tx.user_id)
    tx.guard_rule("only an admin sets someone else's name", is_admin or only_own_name)

    same_directory = departments.all_changes(before.departments, (_, _, _) => false)
      and buyers.all_changes(before.buyers, (_, _, _) => false)
    kept_directory = tx.keeps_rule(
      "only an admin keeps the departments and their buyers",
      is_admin or same_directory,
    )
    proved require kept_directory

    is_planner = tx.role >= Role.planner.rank()
    same_plans = categories.all_changes(before.categories, (_, _, _) => false)
    kept_planning =
      tx.keeps_rule("only a planner keeps the categories and plans", is_planner or same_plans)
    proved require kept_planning
  }
}
