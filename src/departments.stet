// The departments that the agency buys for. An admin keeps the list.
import calls { Edit, Seen }
import server/backend { Staff, Tx, User }
import ./access
import ./naming { Named }
import ./state { Name, State }

export query list(user: User, db: State) -> List<Named> {
  naming.in_order(access.departments(db, access.viewer_for(db, user)))
}

export mutation add(_: Staff, edit db: State, edit tx: Tx, name: Name) -> Text {
  id = tx.new_id()
  naming.save(edit db.departments, id, name)
  id
}

export mutation rename(_: Staff, edit db: State, id: Text, name: Edit<Name>) -> Name {
  new_name = name.over(saved_name(db, id))
  naming.save(edit db.departments, id, new_name)
  new_name
}

export mutation remove(_: Staff, edit db: State, seen: Seen<Named>) {
  id = seen.value.id
  seen.check_unchanged(Named { id, name: saved_name(db, id) })
  if db.buyers.all().values().has(id) {
    fail calls.invalid("That department still has buyers. Move them to another first.")
  }

  if db.contracts.count_by(it => it.department, id) > 0 {
    fail calls.invalid("That department still has contracts.")
  }

  db.departments.remove(id)
}

fn saved_name(db: State, id: Str) -> Name {
  db.departments.get(id) else fail calls.not_found("That department has been removed.")
}
