// The admin's list of departments.
import ../../src/account
import ../../src/departments
import ./layout { Shell }
import ./name_controls { NameButtons }

view DepartmentsScreen() at "/departments" in Shell {
  live me = await Server.account.me()
  live listed = await Server.departments.list()

  <title>"Departments"</title>
  <header>
    <hgroup>
      <h1>"Departments"</h1><p>"Each has its own contracts, and its own buyers to commit them."</p>
    </hgroup>
  </header>
  if @me.is_admin { <NewDepartmentForm/> }
  if @listed.is_empty() {
    <p class="empty">
      "Add the departments that the agency buys for, and then invite their buyers."
    </p>
  }
  <ul class="list">
    for department in @listed {
      <li>
        <div><strong>{department.name}</strong></div>
        if @me.is_admin {
          <NameButtons
            named={department}
            on.rename={_ = await Server.departments.rename(department.id, value)}
            on.remove={await Server.departments.remove(value)}
          />
        }
      </li>
    }
  </ul>
}

view NewDepartmentForm() {
  <form
    class="row"
    on.submit={
      _ = await Server.departments.add(form)
      form.reset()
    }
  >
    <div>
      <input name="name" aria-label="New department" placeholder="Such as Health" required/>
    </div>
    <button class="primary">"Add department"</button>
  </form>
}
