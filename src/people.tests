import calls { Seen }
import test_tabs { css }
import server/scenarios { TestClient, anonymous, checkpoint }
import ./account { mailed_code, signed_in }
import ./agency { open_agency }
import ./departments { Named }
import ./main { play }
import ./people
import ./reset
import ./roles { Role }

// Returns someone whom the admin has invited, and their account's id.
pub fn invited(
  name: Str,
  role: Role = :buyer,
  department_id: Text? = none,
  shown_as: Text? = none,
) -> (TestClient, Text) {
  (admin, since) = (signed_in("admin"), checkpoint())
  position = Position { role, department_id }
  admin.send(Server.people.invite(Invitation {
    name: shown_as else name,
    email: "{name}@example.com",
    position,
  }))

  anonymous().send(Server.reset.set_password(mailed_code(name, since), "a-password"))
  (signed_in(name), id_of(admin, name))
}

// Has the admin change someone's role or department.
pub fn reassign(admin: TestClient, name: Str, position: Position) {
  id = id_of(admin, name)
  person = admin.send(Server.people.list()).first_where(it => it.id == id) else panic("not listed")
  _ = admin.send(Server.people.set_position(id, Edit.of(person.position, position)))
}

fn id_of(staff: TestClient, name: Str) -> Text {
  everyone = staff.send(Server.people.list())
  copy (everyone.first_where(it => it.email == "{name}@example.com") else panic("not listed")).id
}

test "an admin invites another, demotes them, and disables them" with scenarios, test_tabs {
  play(() => {
    (office, since) = (signed_in("admin").open_tab("/account"), checkpoint())
    office.click("People")
    office.click("Invite someone")
    office.type("Their name", "ann")
    office.type("Their email", "ann@example.com")
    office.type("Their role", "admin")
    office.click("Invite")
    anonymous().send(Server.reset.set_password(mailed_code("ann", since), "a-password"))

    ann = signed_in("ann")
    expect ann.send(Server.people.list()).size == 2
    office.click("Manage ann@example.com")
    office.click("Change role or department")
    office.type("Their role", "buyer")
    office.click("Save")
    expect ann.send(Server.people.list()) fails e and e.kind is :forbidden
    office.click("Manage ann@example.com")
    office.click("Disable")
    expect ann.send(Server.people.list()) fails e and e.kind is :signed_out
  })
}

test "a planner can't invite anyone, or change an account" with scenarios {
  play(() => {
    ((pat, _), (_, bo_id)) = (invited("pat", :planner), invited("bo"))
    inviting = Server.people.invite(Invitation { name: "cy", email: "cy@example.com" })
    promotion = Edit.of(Position {}, Position { role: :planner })
    expect pat.send(inviting) fails e and e.kind is :forbidden
    expect pat.send(Server.people.set_position(bo_id, promotion)) fails e and e.kind is :forbidden
    expect pat.send(Server.people.set_disabled(bo_id, true)) fails e and e.kind is :forbidden
  })
}

test "an admin can disable another, even the first, but not themselves" with scenarios {
  play(() => {
    ((ann, ann_id), first) = (invited("ann", :admin), signed_in("admin"))
    ann.send(Server.people.set_disabled(id_of(ann, "admin"), true))
    expect first.send(Server.people.list()) fails e and e.kind is :signed_out
    expect ann.send(Server.people.set_disabled(ann_id, true)) fails e and e.kind is :forbidden
  })
}

test "a buyer sees nothing until an admin gives them a department" with scenarios, test_tabs {
  play(() => {
    office = open_agency().admin.open_tab("/people")
    (cy, _) = invited("cy")
    expect cy.send(Server.departments.list()) fails e and e.message.contains("Ask an admin")

    office.reload()
    office.click("Manage cy@example.com")
    office.click("Change role or department")
    office.type("Their department", "Justice")
    office.click("Save")
    expect office.texts(css("tbody td:nth-child(4)")) == ["", "Health", "Justice", "Justice", ""]
    expect cy.open_tab("/").is_visible("Buyer for Justice")
  })
}

test "nobody is made a buyer for a department that has been removed" with scenarios {
  play(() => {
    us = open_agency()
    position = Position { department_id: "gone" }
    inviting = Server.people.invite(Invitation { name: "cy", email: "cy@example.com", position })
    transfer = Edit.of(Position { department_id: us.health }, position)
    refusal = "That department has been removed."
    expect us.admin.send(inviting) fails e and e.message == refusal
    expect us.admin.send(Server.people.set_position(id_of(us.admin, "ann"), transfer)) fails e
      and e.message == refusal
  })
}

test "a department that has contracts stays, even with no buyer" with scenarios {
  play(() => {
    us = open_agency()
    _ = us.add_anns(us.paper_contract("Copier paper", 1, "2027-06-30", []))
    transfer =
      Edit.of(Position { department_id: us.health }, Position { department_id: us.justice })
    _ = us.admin.send(Server.people.set_position(id_of(us.admin, "ann"), transfer))
    removal = Server.departments.remove(Seen.of(Named { id: us.health, name: "Health" }))
    expect us.admin.send(removal) fails e and e.message == "That department still has contracts."
  })
}

test "a department stays until its last buyer has left it" with scenarios {
  play(() => {
    us = open_agency()
    removal = Server.departments.remove(Seen.of(Named { id: us.health, name: "Health" }))
    expect us.admin.send(removal) fails e and e.message.contains("still has buyers")

    as_buyer = Position { department_id: us.health }
    promotion = Edit.of(as_buyer, Position { ..as_buyer, role: :planner })
    saved = us.admin.send(Server.people.set_position(id_of(us.admin, "ann"), promotion))
    expect saved == Position { role: :planner }
    us.admin.send(removal)
  })
}
