// The example in README.md, step by step.
import test_tabs { BrowserTab, css, open_tab }
import server/scenarios
import ./agency { ending }
import ./main { play }
import ./screens {
  amount_tried, copier_row, enter_contract, enter_dates, invite_by_form, mark_button, stats,
}
import ./users { sign_in_by_form }

with scenarios, test_tabs

fn change_to(tab: BrowserTab, name: Str) {
  tab.click("Your account")
  tab.click("Sign out")
  sign_in_by_form(tab, name)
}

test "the README's example goes from an empty start to a committed contract" {
  set_time_limit(120s)
  play(() => {
    tab = open_tab("/")
    sign_in_by_form(tab, "admin")
    tab.click("Departments")
    for name in ["Health", "Justice"] {
      tab.type("New department", name)
      tab.click("Add department")
    }

    tab.click("Categories")
    tab.type("New category", "Paper")
    tab.click("Add category")
    tab.click("People")
    codes = [invite_by_form(tab, "Ann", "Health"), invite_by_form(tab, "Bo", "Justice")]

    for i, (buyer, name, yearly_value, dates) in [
      ("ann", "Copier paper", "400000", ending("2090-06-30", [12])),
      ("bo", "Court forms", "90000", ending("2090-12-31", [6])),
    ] {
      tab.visit("/reset#{codes[i]}")
      tab.type("Password", "a-password")
      tab.click("Set password")
      tab.click("Sign in with it")
      sign_in_by_form(tab, buyer)
      tab.click("Contracts")
      tab.click("Add a contract")
      enter_contract(tab, name: name, yearly_value: yearly_value)
      enter_dates(tab, dates)
      tab.click("Add contract")
    }

    change_to(tab, "admin")
    tab.click("New plan")
    tab.type("Category", "Paper")
    expect tab.is_visible("July 2091 brings together the most: $490,000 a year.")
    tab.click("Create plan")
    expect stats(tab) == ["July 2091", "$490,000", "$0", "July 2091"]
    tab.click("Earlier month")
    expect tab.has_text(css(".outcome"), "January 2091") and amount_tried(tab) == "$90,000 a year"
    expect copier_row(tab) == ["Doesn't fit", "6-month gap or 6-month overlap"]

    change_to(tab, "ann")
    tab.click("Paper joint contract")
    tab.click("Commit Copier paper")
    expect stats(tab) == ["July 2091", "$490,000", "$400,000", "July 2091"]
    expect tab.is_visible("$400,000 a year · Extend by 12 months · Committed by Ann")
    tab.click("Due")
    expect tab.is_visible(mark_button)
  })
}
