// What admins do to other people's accounts. They can demote or disable each other, but nobody can
// change their own account, so an admin is always left.
//
// Nothing here sets a password or an address, since whoever can do that can sign in as anyone, and
// read what's private to them. People choose their own passwords, by a link that's mailed to them.
import calls { Edit }
import fields
import server/backend { After, Staff, Tx }
import server/members
import server/password_reset
import ./account
import ./account_mail
import ./roles { Role }
import ./state { database, Name, State }

// If the role went to whoever joined first, a stranger could take over a new server. If no admin
// can sign in, a new ADMIN_EMAIL adds another, who can then disable the old ones.
pub fn add_first_admin() {
  members.add_admin_from_env_with(
    "ADMIN_EMAIL",
    "ADMIN_PASSWORD",
    database,
    Role.admin.rank(),
    (draft, admin) => { draft.state.names.insert(admin.id, "Admin") },
  )
}

// Only a buyer has a department.
pub data Position { role: Role = :buyer, department_id: Text? = none }

pub data Person {
  key id: Text,
  name: Text,
  email: Text,
  position: Position,
  is_invited: Bool,
  is_disabled: Bool,
  may_change: Bool,
}

pub Person is fields.Fields

export query list(staff: Staff) -> List<Person> {
  database.members().list().items.map(member => Person {
    id: member.id,
    name: account.name_of(database.state(), member.id),
    email: member.name,
    position: position_of(database.state(), member.id, member.role),
    is_invited: member.invited,
    is_disabled: member.disabled,
    may_change: member.id != staff.id,
  })
}

// Adds a member, and mails them a link. Until they've used it, inviting them again sends a new one.
// Checking the mail settings needs a port, which a transaction can't use. So this returns `After`,
// and Invitation's `save` is the transaction.
export mutation invite(_: Staff, invitation: Invitation) -> After<Invitation, ()> {
  account_mail.check_can_send()
  After(invitation)
}

pub data Invitation { name: Name, email: Text, position: Position = Position {} }

pub Invitation is backend.Change {
  fn save(self, staff: Staff, edit db: State, edit tx: Tx) {
    member = password_reset.invite(edit tx, @email, members.as_staff(staff), database)
    appoint(staff, edit db, edit tx, member.id, @position)
    db.names.put(member.id, @name)
  }
}

// Removes someone who hasn't accepted, which ends their link and frees their address.
export mutation withdraw(staff: Staff, edit db: State, edit tx: Tx, id: Text) {
  members.withdraw_invitation(edit tx, id, members.as_staff(staff), database)
  db.names.remove(id)
  db.buyers.remove(id)
}

export mutation set_position(
  staff: Staff,
  edit db: State,
  edit tx: Tx,
  id: Text,
  change: Edit<Position>,
) -> Position {
  member = tx.members.get(id) else fail calls.not_found("That account has been removed.")
  position = change.over(position_of(db, id, member.role))
  appoint(staff, edit db, edit tx, id, position)
  position_of(db, id, position.role.rank())
}

fn position_of(db: State, id: Str, rank: Int) -> Position {
  Position { role: roles.with_rank(rank), department_id: db.department_of(id, rank) }
}

fn appoint(staff: Staff, edit db: State, edit tx: Tx, id: Str, position: Position) {
  members.set_role(edit tx, id, position.role.rank(), members.as_staff(staff), database)
  if position.role is :buyer and position.department_id is some(department_id) {
    if not db.departments.has(department_id) {
      fail calls.invalid("That department has been removed.")
    }

    db.buyers.put(id, department_id)
  } else {
    db.buyers.remove(id)
  }
}

// For someone who has left. They're signed out and can't sign in, and their rows stay.
export mutation set_disabled(
  staff: Staff,
  edit _db: State,
  edit tx: Tx,
  id: Text,
  is_disabled: Bool,
) {
  if is_disabled {
    members.disable(edit tx, id, members.as_staff(staff), database)
  } else {
    members.enable(edit tx, id, members.as_staff(staff), database)
  }
}
