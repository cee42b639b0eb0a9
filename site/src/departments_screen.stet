// The admin's list of departments.
import ../../src/account
import ../../src/departments
import ./layout { Shell }
import ./name_controls { NameButtons, NewNameForm }

view DepartmentsScreen() at "/departments" in Shell {
  live me = await Server.account.me()
  live listed = await Server.departments.list()

  <title>"Departments"</title>
  <header>
    <hgroup>
      <h1>"Departments"</h1><p>"Each has its own contracts, and its own buyers to commit them."</p>
    </hgroup>
    if @me.is_admin {
      <NewNameForm
        noun="department"
        example="Health"
        on.add={_ = await Server.departments.add(value)}
      />
    }
  </header>
  if @listed.is_empty() {
    <p class="empty">
      "Add the departments that the agency buys for, and then invite their buyers."
    </p>
  }
  <ul class="list">
    for department in @listed {
      <li>
        <div><strong>{department.name}</strong></div>
        if @me.is_admin {
          <NameButtons
            named={department}
            on.rename={_ = await Server.departments.rename(department.id, value)}
            on.remove={await Server.departments.remove(value)}
          />
        }
      </li>
    }
  </ul>
}
