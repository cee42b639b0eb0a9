// The things that departments buy, such as paper or cleaning. Planners keep the list, so that
// contracts for the same thing are filed under the same name.
import calls { Edit, Seen }
import server/backend { Tx, User }
import ./access
import ./naming { Named }
import ./state { Name, State }

export query list(user: User, db: State) -> List<Named> {
  naming.in_order(access.categories(db, access.viewer_for(db, user)))
}

export mutation add(edit db: State, edit tx: Tx, name: Name) -> Text {
  access.check_may_plan(tx)
  id = tx.new_id()
  naming.save(edit db.categories, id, name)
  id
}

export mutation rename(edit db: State, edit tx: Tx, id: Text, name: Edit<Name>) -> Name {
  access.check_may_plan(tx)
  new_name = name.over(saved_name(db, id))
  naming.save(edit db.categories, id, new_name)
  new_name
}

export mutation remove(edit db: State, edit tx: Tx, seen: Seen<Named>) {
  access.check_may_plan(tx)
  id = seen.value.id
  seen.check_unchanged(Named { id, name: saved_name(db, id) })
  if db.contracts.count_by(it => it.category, id) > 0 {
    fail calls.invalid("That category still has contracts.")
  }

  if db.plans.all().values().any(plan => plan.category_id == id) {
    fail calls.invalid("That category still has a plan.")
  }

  db.categories.remove(id)
}

pub fn check_exists(db: State, id: Str) {
  if not db.categories.has(id) {
    fail calls.invalid("Choose a category from the list.", field: "category_id")
  }
}

fn saved_name(db: State, id: Str) -> Name {
  db.categories.get(id) else fail calls.not_found("That category has been removed.")
}
