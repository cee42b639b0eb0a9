import test_tabs { css }
import server/scenarios
import ./main { play }
import ./users { invited, signed_in }

with scenarios

test "an admin adds, renames and removes departments" with test_tabs {
  play(() => {
    tab = signed_in("admin").open_tab("/departments")
    for name in ["Transport", "health", "Justice"] {
      tab.type("New department", name)
      tab.click("Add department")
    }

    expect tab.texts(css("li strong")) == ["health", "Justice", "Transport"]
    tab.click("Rename health")
    tab.type("Name", "Health")
    tab.click("Save")
    tab.click("Remove Justice")
    tab.click("Remove")
    expect tab.texts(css("li strong")) == ["Health", "Transport"]
  })
}

test "two departments can't share a name" {
  play(() => {
    admin = signed_in("admin")
    _ = admin.send(Server.departments.add("Health"))
    justice = admin.send(Server.departments.add("Justice"))
    expect admin.send(Server.departments.add(" HEALTH ")) fails e
      and e.message == "“Health” is already on the list."
    expect admin.send(Server.departments.rename(justice, Edit.of("Justice", "health"))) fails e
      and e.message == "“Health” is already on the list."
  })
}

test "nobody but an admin adds a department" {
  play(() => {
    ann = invited("ann", each(:buyer, :planner))
    expect ann.send(Server.departments.add("Health")) fails e and e.kind is :forbidden
  })
}
