// Whose a new contract is, when something changes while its form is being filled in.
import calls { Edit }
import test_tabs { BrowserTab, css }
import server/scenarios { wait }
import ./agency { notice_plan }
import ./contracts
import ./departments
import ./main { play }
import ./people { Position, reassign }

with scenarios, test_tabs

const note = "Health will pay at most $6,000"

fn enter_toner(tab: BrowserTab, private_note: Str) {
  tab.type("Name", "Toner")
  tab.type("Supplier", "Northmill")
  tab.type("Category", "Paper")
  tab.type("Yearly value, in dollars", "5000")
  tab.type("Last day, as it stands", "2027-06-30")
  tab.type("Private note", private_note)
}

test "a contract that was begun for Health is refused once its buyer has moved to Justice" {
  has_page_heard = each(true, false)
  play(() => {
    (us, _) = notice_plan()
    (tab, bos_tab) = (us.ann.open_tab("/contracts/new"), us.bo.open_tab("/contracts"))
    enter_toner(tab, note)
    named_first = tab.texts(css("form hgroup p"))
    reassign(us.admin, "ann", Position { department_id: us.justice })
    if has_page_heard { wait(20s) }

    for _ in 0..2 {
      tab.click("Add contract")
      wait(20s)
      expect not bos_tab.received_text().contains(note)
      expect us.bo.send(Server.contracts.list()).size == 3
      expect tab.has_text(css(".form-error"), "You no longer buy for")
      expect tab.value("Name") == "Toner" and tab.value("Private note") == note
      expect named_first == ["For Health"] and tab.texts(css("form hgroup p")) == named_first
      tab.reload()
    }

    tab.click("Cancel")
    tab.click("Add a contract")
    expect tab.value("Name") == "" and tab.value("Private note") == ""
    expect tab.texts(css("form hgroup p")) == ["For Justice"]
    enter_toner(tab, "")
    tab.click("Add contract")
    expect tab.is_visible("Justice · Paper · Northmill")
  })
}

test "a contract is still added if its department has only been renamed" {
  has_page_heard = each(true, false)
  play(() => {
    (us, _) = notice_plan()
    tab = us.ann.open_tab("/contracts/new")
    enter_toner(tab, note)
    _ = us.admin.send(Server.departments.rename(us.health, Edit.of("Health", "Public Health")))
    if has_page_heard { wait(20s) }
    tab.click("Add contract")
    expect tab.is_visible("Public Health · Paper · Northmill") and tab.is_visible(note)
  })
}
