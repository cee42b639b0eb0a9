import test_tabs { css }
import server/scenarios
import ./agency { april_plan, offer_seen, open_agency, paper_plan }
import ./commitments
import ./contracts
import ./main { play }

with scenarios, test_tabs

test "a plan's card has its totals, and says if another month is better" {
  play(() => {
    (us, ids) = paper_plan()
    _ = us.ann.send(Server.contracts.add(us.paper_contract("Pads", 10_000, "2027-12-31", [])))
    us.move(ids.plan, "2028-01")
    us.bo.send(Server.commitments.commit(offer_seen(us.bo, ids.plan, ids.bos)))
    tab = us.pat.open_tab("/")
    expect tab.texts(css(".plan-card dd")) == ["$90,000", "$100,000", "$500,000"]
    expect tab.attribute(css(".share-bar .committed"), "style")?.contains("width: 18%") == true
    expect tab.attribute(css(".share-bar .can-join"), "style")?.contains("width: 20%") == true
    expect tab.is_visible("July 2028 would bring $390,000 more.")
  })
}

test "a new plan is offered the best month for the contracts that are still free" {
  play(() => {
    (us, ids) = paper_plan()
    us.ann.send(Server.commitments.commit(offer_seen(us.ann, ids.plan, ids.anns)))
    tab = us.pat.open_tab("/categories")
    expect tab.texts(css("tbody td"))[..5] == ["Paper", "2", "$490,000", "January 2028", "$90,000"]
    tab.click("Plan Paper")
    expect tab.is_visible("January 2028 brings together the most: $90,000 a year.")
    tab.click("Create plan")
    expect tab.texts(css("h1")) == ["Paper joint contract"]
    expect tab.texts(css(".stats dd"))[0] == "January 2028"
  })
}

test "a new plan isn't offered the month in which another plan has started" {
  play(() => {
    (us, ids) = april_plan()
    us.ann.send(Server.commitments.commit(offer_seen(us.ann, ids.plan, ids.anns)))
    tab = us.on_day("2027-04-01").pat.open_tab("/plans/new?category={us.paper}")
    expect tab.is_visible("January 2028 brings together the most: $90,000 a year.")
  })
}

test "a planner makes, renames and deletes a plan that has no contracts" {
  play(() => {
    tab = open_agency().pat.open_tab("/")
    tab.click("New plan")
    tab.type("Category", "Paper")
    tab.click("Create plan")
    expect tab.is_visible("No department has entered a contract for Paper yet.")
    tab.click("More actions")
    tab.click("Rename")
    tab.type("Name", "Paper for all")
    tab.click("Save")
    expect tab.texts(css("h1")) == ["Paper for all"]
    tab.click("More actions")
    tab.click("Delete")
    tab.click("Delete it")
    expect tab.is_visible("There are no plans yet")
  })
}
