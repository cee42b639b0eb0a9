// The admin's list of accounts. For anyone else the query is refused, and they get the error page.
import fields
import icons { Icon }
import extra/data_table { DataTable }
import widgets/menus
import ../../src/departments
import ../../src/naming { Named }
import ../../src/people { Person }
import ./layout { Shell }
import ./people_forms { InviteDialog, PositionDialog }

data PersonRow { person: Person, role: Text, department: Text, status: Text }

PersonRow is fields.Fields

fn row_for(person: Person, all_departments: [Named]) -> PersonRow {
  department = all_departments.first_where(it => it.id == person.position.department_id)
  PersonRow {
    person,
    role: person.position.role.label,
    department: department?.name else "",
    status: if person.is_disabled {
      "Disabled"
    } else if person.is_invited {
      "Invited"
    } else {
      "Active"
    },
  }
}

view PeopleScreen() at "/people" in Shell {
  live everyone = await Server.people.list()
  live choices = await Server.departments.list()
  live columns = [
    data_table.column("person.name", "Name", cell_class: "wrap"),
    data_table.column("person.email", "Email", cell_class: "wrap"),
    data_table.column("role", "Role", filter: true),
    data_table.column("department", "Buys for", cell_class: "wrap"),
    data_table.column("status", "Status"),
    data_table.actions_column("Actions"),
  ]
  live rows = @everyone.map(person => row_for(person, @choices))
  live table = data_table.table(@rows, row => row.person.id, @columns, default_sort: "person.name")
  var is_inviting = false
  var editing_id: Text? = none

  <title>"People"</title>
  <header>
    <hgroup>
      <h1>"People"</h1>
      <p>
        "Buyers enter and commit their department's contracts. Planners choose when joint contracts start."
      </p>
    </hgroup>
    <button class="primary" on.click={@is_inviting = true}>
      <Icon name={icons.user_plus}/>"Invite someone"
    </button>
  </header>
  <DataTable table={@table} label="People">
    view cell(row, field) {
      match field {
        "actions" => if row.person.may_change {
          <PersonMenu person={row.person} on.reassign={@editing_id = row.person.id}/>
        }
        else => "{@table.cell_text(row, field)}"
      }
    }
  </DataTable>
  if @is_inviting {
    <InviteDialog choices={@choices} on.close={@is_inviting = false}/>
  }
  if @everyone.first_where(it => it.id == @editing_id) is some(person) {
    <PositionDialog person={person} choices={@choices} on.close={@editing_id = none}/>
  }
}

view PersonMenu(person: Person, on.reassign) {
  <menus.Menu class="ghost icon small" aria-label="Manage {person.email}">
    view label() { <Icon name={icons.ellipsis}/> }
    <menus.MenuItem on.click={on.reassign()}>"Change role or department"</menus.MenuItem>
    <menus.MenuItem on.click={await Server.people.set_disabled(person.id, not person.is_disabled)}>
      if person.is_disabled { "Enable" } else { "Disable" }
    </menus.MenuItem>
    if person.is_invited {
      <menus.MenuItem on.click={await Server.people.withdraw(person.id)}>
        "Withdraw invitation"
      </menus.MenuItem>
    }
  </menus.Menu>
}
