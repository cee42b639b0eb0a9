// The rules that every change has to pass, whichever mutation made it. If one is broken, nothing is
// saved. The mutations check first, so that they can say why they refuse.
part of state

pub State is saved_state.Stored {
  keeps_members = true
  keeps_jobs = true
  staff_role = Role.admin.rank()  // The lowest rank for an export that takes `Staff`.

  fn rules(before: State, after: State, edit tx: saved_state.Tx) {
    // A new table won't compile until it's listed here.
    State { names: _, departments: _, buyers: _ } = after

    directory_rules(before, after, edit tx)
  }
}

fn directory_rules(before: State, after: State, edit tx: saved_state.Tx) {
  is_admin = tx.role >= Role.admin.rank()

  only_own_name = after.names.all_changes(before.names, (id, _, _) => id == tx.user_id)
  tx.guard_rule("only an admin sets someone else's name", is_admin or only_own_name)

  same_departments = after.departments.all_changes(before.departments, (_, _, _) => false)
    and after.buyers.all_changes(before.buyers, (_, _, _) => false)
  kept_departments = tx.keeps_rule(
    "only an admin keeps the departments and their buyers",
    is_admin or same_departments,
  )
  proved require kept_departments
}
