import test_tabs { css }
import server/scenarios
import ./agency { open_agency }
import ./main { play }

with scenarios

test "a planner adds, renames and removes categories" with test_tabs {
  play(() => {
    tab = open_agency().pat.open_tab("/categories")
    for name in ["Fuel", "Claening", "paper"] {
      tab.type("New category", name)
      tab.click("Add category")
    }

    expect tab.is_visible("“Paper” is already on the list.")
    tab.click("Rename Claening")
    tab.type("Name", "Cleaning")
    tab.click("Save")
    tab.click("Remove Fuel")
    tab.click("Remove")
    expect tab.texts(css("tbody strong")) == ["Cleaning", "Paper"]
  })
}

test "a category stays until its last plan is deleted" {
  play(() => {
    us = open_agency()
    plan_id = us.add_plan("Joint paper", "2028-07")
    removal = Server.categories.remove(Seen.of(Named { id: us.paper, name: "Paper" }))
    expect us.pat.send(removal) fails e and e.message == "That category still has a plan."

    us.delete_plan(plan_id)
    us.pat.send(removal)
    expect us.add_plan("Joint paper", "2028-07") fails e
      and e.message == "Choose a category from the list."
  })
}

test "a buyer can't change the categories" {
  play(() => {
    us = open_agency()
    seen = Seen.of(Named { id: us.paper, name: "Paper" })
    expect us.ann.send(Server.categories.add("Fuel")) fails e and e.kind is :forbidden
    expect us.ann.send(Server.categories.remove(seen)) fails e and e.kind is :forbidden
    expect us.ann.send(Server.categories.rename(us.paper, Edit.of("Paper", "Pens"))) fails e
      and e.kind is :forbidden
  })
}

test "a stray space doesn't make a second category" {
  play(() => {
    us = open_agency()
    _ = us.pat.send(Server.categories.add("Office cleaning"))
    expect us.pat.send(Server.categories.add("Office  cleaning")) fails e
      and e.message == "“Office cleaning” is already on the list."
  })
}
