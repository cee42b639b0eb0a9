// The form for a new plan, and the month that it suggests.
import test_tabs { css }
import server/scenarios { becomes_true }
import ./agency { april_plan, notice_plan, open_agency, paper_plan }
import ./categories
import ./contracts { Details }
import ./main { play }
import ./plans

with scenarios, test_tabs

test "a new plan is offered the best month for the contracts that are still free" {
  play(() => {
    (us, ids) = paper_plan()
    us.commit_anns(ids)
    tab = us.pat.open_tab("/categories")
    expect tab.texts(css("tbody td"))[..5] == ["Paper", "2", "$490,000", "January 2028", "$90,000"]
    tab.click("Plan Paper")
    expect tab.is_visible("January 2028 brings together the most: $90,000 a year.")
    tab.click("Create plan")
    expect tab.texts(css("h1")) == ["Paper joint contract"]
    expect tab.texts(css(".stats dd"))[0] == "January 2028"
  })
}

test "a new plan's suggestions follow its category, and it replaces no other plan" {
  play(() => {
    (us, ids) = paper_plan()
    category_id = us.pat.send(Server.categories.add("Fuel"))
    diesel = Details { ..us.paper_contract("Diesel", 1_000, "2029-06-30", []), category_id }

    _ = us.add_bos(diesel)
    first = us.pat.send(Server.plans.one(ids.plan))

    tab = us.pat.open_tab("/plans/new?category={us.paper}")
    expect tab.is_visible("July 2028 brings together the most: $490,000 a year.")
    tab.type("Category", "Fuel")
    expect tab.is_visible("July 2029 brings together the most: $1,000 a year.")
    tab.click("Create plan")
    expect tab.texts(css("h1, hgroup p, .stats dd"))[..3]
      == ["Fuel joint contract", "Fuel · 1 contract worth $1,000 a year", "July 2029"]
    expect us.pat.send(Server.plans.one(ids.plan)) == first
  })
}

test "a new plan keeps the name and month that were chosen, though the best month then changes" {
  play(() => {
    (us, _) = paper_plan()
    tab = us.pat.open_tab("/plans/new?category={us.paper}")
    tab.type("Name", "Paper for all")
    tab.type("Starting month", "January 2029")
    _ = us.add_bos(us.paper_contract("Card", 900_000, "2035-06-30", []))
    expect becomes_true(15s, () => tab.has_text(css("form"), "July 2035 brings together the most"))
    tab.click("Create plan")
    expect tab.texts(css("h1")) == ["Paper for all"]
    expect tab.texts(css(".stats dd"))[0] == "January 2029"
  })
}

test "a chosen month that the next category doesn't offer is asked for again" {
  play(() => {
    (us, _) = paper_plan()
    _ = us.pat.send(Server.categories.add("Fuel"))
    _ = us.add_bos(us.paper_contract("Card", 9, "2035-06-30", []))
    tab = us.pat.open_tab("/plans/new?category={us.paper}")
    tab.type("Starting month", "July 2035")
    tab.type("Category", "Fuel")
    tab.click("Create plan")
    expect tab.is_visible("Choose one of the options.")
    expect us.pat.send(Server.plans.list()).size == 1
  })
}

test "a new plan isn't offered the month in which another plan has started" {
  play(() => {
    (us, ids) = april_plan()
    us.commit_anns(ids)
    tab = us.on_day("2027-04-01").pat.open_tab("/plans/new?category={us.paper}")
    expect tab.is_visible("January 2028 brings together the most: $90,000 a year.")
  })
}

test "a planner makes, renames and deletes a plan that has no contracts" {
  play(() => {
    tab = open_agency().pat.open_tab("/")
    tab.click("New plan")
    tab.type("Category", "Paper")
    tab.click("Create plan")
    expect tab.is_visible("No department has entered a contract for Paper yet.")
    tab.click("More actions")
    tab.click("Rename")
    tab.type("Name", "Paper for all")
    tab.click("Save")
    expect tab.texts(css("h1")) == ["Paper for all"]
    tab.click("More actions")
    tab.click("Delete")
    tab.click("Delete it")
    expect tab.is_visible("There are no plans yet")
  })
}

test "a category that has no contracts is offered a start in a year, and has no best month" {
  play(() => {
    (us, _) = notice_plan()
    tab = us.pat.open_tab("/categories")
    tab.type("New category", "Fuel")
    tab.click("Add category")
    tab.visit("/plans/new")
    tab.type("Category", "Fuel")
    expect tab.is_visible("No contract could join yet. You can move the start later.")
    tab.click("Create plan")
    expect tab.texts(css("h1")) == ["Fuel joint contract"]
    expect tab.texts(css(".stats dd"))[..2] == ["March 2028", "in 12 months"]
    expect tab.texts(css(".stats dt")) == ["Planned start", "Could join", "Committed"]
    expect us.ann.open_tab(tab.address()).texts(css(".own-contracts p"))
      == ["Your department has no contract for Fuel. Add one"]
  })
}
