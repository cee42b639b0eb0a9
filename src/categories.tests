import test_tabs { css }
import server/scenarios
import ./agency { open_agency }
import ./main { play }

with scenarios

test "a planner adds, renames and removes categories" with test_tabs {
  play(() => {
    tab = open_agency().pat.open_tab("/categories")
    for name in ["Fuel", "Claening", "paper"] {
      tab.type("New category", name)
      tab.click("Add category")
    }

    expect tab.is_visible("“Paper” is already on the list.")
    tab.click("Rename Claening")
    tab.type("Name", "Cleaning")
    tab.click("Save")
    tab.click("Remove Fuel")
    tab.click("Remove")
    expect tab.texts(css("tbody strong")) == ["Cleaning", "Paper"]
  })
}

test "a buyer can't change the categories" {
  play(() => {
    us = open_agency()
    seen = Seen.of(Named { id: us.paper, name: "Paper" })
    expect us.ann.send(Server.categories.add("Fuel")) fails e and e.kind is :forbidden
    expect us.ann.send(Server.categories.remove(seen)) fails e and e.kind is :forbidden
    expect us.ann.send(Server.categories.rename(us.paper, Edit.of("Paper", "Pens"))) fails e
      and e.kind is :forbidden
  })
}
