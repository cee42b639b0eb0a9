import test_tabs { css }
import server/scenarios
import ./agency { open_agency }
import ./main { play }
import ./people { Position }
import ./users { invited, person_named, reassign, signed_in }

with scenarios

test "an admin adds, renames and removes departments" with test_tabs {
  play(() => {
    tab = signed_in("admin").open_tab("/departments")
    for name in ["Transport", "health", "Justice"] {
      tab.type("New department", name)
      tab.click("Add department")
    }

    expect tab.texts(css("li strong")) == ["health", "Justice", "Transport"]
    tab.click("Rename health")
    tab.type("Name", "Health")
    tab.click("Save")
    tab.click("Remove Justice")
    tab.click("Remove")
    expect tab.texts(css("li strong")) == ["Health", "Transport"]
  })
}

test "two departments can't share a name" {
  play(() => {
    admin = signed_in("admin")
    _ = admin.send(Server.departments.add("Health"))
    justice = admin.send(Server.departments.add("Justice"))
    expect admin.send(Server.departments.add(" HEALTH ")) fails e
      and e.message == "“Health” is already on the list."
    expect admin.send(Server.departments.rename(justice, Edit.of("Justice", "health"))) fails e
      and e.message == "“Health” is already on the list."
  })
}

test "nobody but an admin adds a department" {
  play(() => {
    ann = invited("ann", each(:buyer, :planner))
    expect ann.send(Server.departments.add("Health")) fails e and e.kind is :forbidden
  })
}

test "a department that has contracts stays, even with no buyer" {
  play(() => {
    us = open_agency()
    _ = us.add_anns(us.paper_contract("Copier paper", 1, "2027-06-30", []))
    reassign(us.admin, "ann", Position { department_id: us.justice })
    removal = Server.departments.remove(Seen.of(Named { id: us.health, name: "Health" }))
    expect us.admin.send(removal) fails e and e.message == "That department still has contracts."
  })
}

test "a department stays until its last buyer has left it" {
  play(() => {
    us = open_agency()
    removal = Server.departments.remove(Seen.of(Named { id: us.health, name: "Health" }))
    expect us.admin.send(removal) fails e and e.message.contains("still has buyers")

    as_buyer = Position { department_id: us.health }
    promotion = Edit.of(as_buyer, Position { ..as_buyer, role: :planner })
    saved = us.admin.send(Server.people.set_position(person_named(us.admin, "ann").id, promotion))
    expect saved == Position { role: :planner }
    us.admin.send(removal)
  })
}
