import test_tabs { css, open_tab }
import server/scenarios { anonymous, checkpoint }
import ./agency { notice_plan, open_agency }
import ./departments
import ./main { play }
import ./people
import ./reset
import ./screens { column, invite_by_form, stats }
import ./users { invited, mailed_code, person_named, sign_in_by_form, signed_in }

test "an admin invites another, demotes them, and disables them" with scenarios, test_tabs {
  play(() => {
    (office, since) = (signed_in("admin").open_tab("/account"), checkpoint())
    office.click("People")
    office.click("Invite someone")
    office.type("Their name", "ann")
    office.type("Their email", "ann@example.com")
    office.type("Their role", "admin")
    office.click("Invite")
    anonymous().send(Server.reset.set_password(mailed_code("ann", since), "a-password"))

    ann = signed_in("ann")
    expect ann.send(Server.people.list()).size == 2
    office.click("Manage ann@example.com")
    office.click("Change role or department")
    office.type("Their role", "buyer")
    office.click("Save")
    expect ann.send(Server.people.list()) fails e and e.kind is :forbidden
    office.click("Manage ann@example.com")
    office.click("Disable")
    expect ann.send(Server.people.list()) fails e and e.kind is :signed_out
  })
}

test "a planner can't invite anyone, or change an account" with scenarios {
  play(() => {
    (pat, _) = (invited("pat", :planner), invited("bo"))
    bo_id = person_named(signed_in("admin"), "bo").id
    inviting = Server.people.invite(Invitation { name: "cy", email: "cy@example.com" })
    promotion = Edit.of(Position {}, Position { role: :planner })
    expect pat.send(inviting) fails e and e.kind is :forbidden
    expect pat.send(Server.people.set_position(bo_id, promotion)) fails e and e.kind is :forbidden
    expect pat.send(Server.people.set_disabled(bo_id, true)) fails e and e.kind is :forbidden
  })
}

test "an admin can disable another, even the first, but not themselves" with scenarios {
  play(() => {
    (ann, first) = (invited("ann", :admin), signed_in("admin"))
    ann_id = person_named(ann, "ann").id
    ann.send(Server.people.set_disabled(person_named(ann, "admin").id, true))
    expect first.send(Server.people.list()) fails e and e.kind is :signed_out
    expect ann.send(Server.people.set_disabled(ann_id, true)) fails e and e.kind is :forbidden
  })
}

test "a buyer sees nothing until an admin gives them a department" with scenarios, test_tabs {
  play(() => {
    office = open_agency().admin.open_tab("/people")
    cy = invited("cy")
    expect cy.send(Server.departments.list()) fails e and e.message.contains("Ask an admin")

    office.reload()
    office.click("Manage cy@example.com")
    office.click("Change role or department")
    office.type("Their department", "Justice")
    office.click("Save")
    expect office.texts(css("tbody td:nth-child(4)")) == ["", "Health", "Justice", "Justice", ""]
    expect cy.open_tab("/").is_visible("Buyer for Justice")
  })
}

test "nobody is made a buyer for a department that has been removed" with scenarios {
  play(() => {
    us = open_agency()
    position = Position { department_id: "gone" }
    inviting = Server.people.invite(Invitation { name: "cy", email: "cy@example.com", position })
    transfer = Edit.of(Position { department_id: us.health }, position)
    refusal = "That department has been removed."
    expect us.admin.send(inviting) fails e and e.message == refusal
    expect us.admin.send(
      Server.people.set_position(person_named(us.admin, "ann").id, transfer)
    ) fails e and e.message == refusal
  })
}

test "a withdrawn invitation's link is refused, and a new one gives its own department"
    with scenarios, test_tabs {
  play(() => {
    office = notice_plan().0.admin.open_tab("/people")
    withdrawn = invite_by_form(office, "cy", "Health")
    expect column(office, "Name").has("cy")
    office.click("Manage cy@example.com")
    office.click("Withdraw invitation")
    expect column(office, "Name") == ["Admin", "ann", "bo", "eve", "pat"]
    expect anonymous().post_call(Server.reset.set_password(withdrawn, "a-password")).status() == 400

    anonymous()
      .send(Server.reset.set_password(invite_by_form(office, "cy", "Justice"), "a-password"))
    expect signed_in("cy").open_tab("/").is_visible("Buyer for Justice")
  })
}

test "a buyer who's disabled can't sign in until she's enabled, and her commitment stays"
    with scenarios, test_tabs {
  play(() => {
    (us, ids) = notice_plan()
    us.commit_anns(ids)
    office = us.admin.open_tab("/people")
    office.click("Manage ann@example.com")
    office.click("Disable")
    tab = open_tab("/plans/{ids.plan}", browser: "anns")
    sign_in_by_form(tab, "ann")
    expect tab.texts(css(".form-error")) == ["That account has been disabled."]
    expect stats(us.pat.open_tab("/plans/{ids.plan}"))[2] == "$400,000"

    office.click("Manage ann@example.com")
    office.click("Enable")
    sign_in_by_form(tab, "ann")
    expect tab.is_visible("$400,000 a year · Extend by 12 months · Committed by ann")
  })
}
