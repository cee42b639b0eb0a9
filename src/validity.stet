// What's true of all the saved rows, and not just of those that have changed. rules.stet proves
// that every change keeps it true, and that the server doesn't start on rows of which it's false.
part of state

spec fn State.is_valid(self) -> Bool {
  @contracts_are_filed()
    and @plans_are_filed()
    and @buyers_are_placed()
    and @notes_are_owned()
    and @marks_are_latest()
    and @commitments_fit()
}

pub proof fn new_state_is_valid() { claim State {}.is_valid() }

spec fn State.contracts_are_filed(self) -> Bool {
  every id: Text {
    if @contracts.row(id) is some(contract) {
      @departments.row(contract.department_id) is not none
        and @categories.row(contract.category_id) is not none
    }
  }
}

spec fn State.plans_are_filed(self) -> Bool {
  every id: Text {
    if @plans.row(id) is some(plan) { @categories.row(plan.category_id) is not none }
  }
}

spec fn State.buyers_are_placed(self) -> Bool {
  every id: Text {
    if @buyers.row(id) is some(department_id) { @departments.row(department_id) is not none }
  }
}

spec fn State.notes_are_owned(self) -> Bool {
  every id: Text {
    if @notes.row(id) is some(note) { @contracts.row(id)?.department_id == note.owner }
  }
}

spec fn State.marks_are_latest(self) -> Bool {
  every id: Text {
    if @marks.row(id) is some(mark) {
      @contracts.row(id) is some(contract)
        and mark.undone(contract).term.extended() == contract.term
    }
  }
}

spec fn State.commitments_fit(self) -> Bool {
  every key: (Text, Text) {
    if @commitments.row(key) is not none {
      @plans.row(key.0) is some(plan)
        and @contracts.row(key.1) is some(contract)
        and contract.category_id == plan.category_id
        and contract.term.fits(plan.start)
    }
  }
}

fn State.all_commitments_fit(self) -> Bool {
  claim result == @commitments_fit()

  keys = @commitments.all().keys()
  for done, key in keys {
    invariant every i in 0..done { @fits(keys[i].0, keys[i].1) }

    if not @fits(key.0, key.1) { return false }
  }

  true
}

fn State.all_marks_are_latest(self) -> Bool {
  claim result == @marks_are_latest()

  ids = @marks.all().keys()
  for done, id in ids {
    invariant every i in 0..done { @is_mark_latest(ids[i]) }

    if not @is_mark_latest(id) { return false }
  }

  true
}
