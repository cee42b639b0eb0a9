// “Add a contract”, and whose the contract is if something changes while it's being filled in.
import calls { Edit }
import test_tabs { BrowserTab, TabStorageArea, css, open_tab }
import server/scenarios { wait }
import ./agency { Agency, notice_plan, open_agency }
import ./contracts
import ./departments
import ./main { play }
import ./people { Position }
import ./screens { enter_contract, note_field, notice_field, stats, value_field }
import ./users { reassign, sign_in_by_form }

with scenarios, test_tabs

const note = "Health will pay at most $6,000"

fn enter_toner(tab: BrowserTab, private_note: Str) {
  enter_contract(tab, name: "Toner", yearly_value: "5000")
  tab.type(note_field, private_note)
}

test "a contract that was begun for Health is refused once its buyer has moved to Justice" {
  has_page_heard = each(true, false)
  play(() => {
    (us, _) = notice_plan()
    (tab, bos_tab) = (us.ann.open_tab("/contracts/new"), us.bo.open_tab("/contracts"))
    enter_toner(tab, note)
    named_first = tab.texts(css("form hgroup p"))
    reassign(us.admin, "ann", Position { department_id: us.justice })
    if has_page_heard { wait(20s) }

    for _ in 0..2 {
      tab.click("Add contract")
      wait(20s)
      expect not bos_tab.received_text().contains(note)
      expect us.bo.send(Server.contracts.list()).size == 3
      expect tab.has_text(css(".form-error"), "You no longer buy for")
      expect tab.value("Name") == "Toner" and tab.value(note_field) == note
      expect named_first == ["For Health"] and tab.texts(css("form hgroup p")) == named_first
      tab.reload()
    }

    tab.click("Cancel")
    tab.click("Add a contract")
    expect tab.value("Name") == "" and tab.value(note_field) == ""
    expect tab.texts(css("form hgroup p")) == ["For Justice"]
    enter_toner(tab, "")
    tab.click("Add contract")
    expect tab.is_visible("Justice · Paper · Northmill")
  })
}

test "a contract is still added if its department has only been renamed" {
  has_page_heard = each(true, false)
  play(() => {
    (us, _) = notice_plan()
    tab = us.ann.open_tab("/contracts/new")
    enter_toner(tab, note)
    _ = us.admin.send(Server.departments.rename(us.health, Edit.of("Health", "Public Health")))
    if has_page_heard { wait(20s) }
    tab.click("Add contract")
    expect tab.is_visible("Public Health · Paper · Northmill") and tab.is_visible(note)
  })
}

type Post = health | justice | no_department | planner

fn position_for(us: Agency, post: Post) -> Position {
  match post {
    :health => Position { department_id: us.health }
    :justice => Position { department_id: us.justice }
    :no_department => Position {}
    :planner => Position { role: :planner }
  }
}

type Step =
  | reassign(Post, has_page_heard: Bool)
  | type_more
  | add_extension
  | reload
  | leave_and_go_back
  | leave_and_open_again
  | close_and_open_again

fn expect_only_health_gets_it(steps: [Step]) {
  us = open_agency()
  var tab = us.ann.open_tab("/contracts/new"), post = Post.health, extensions = 0
  enter_toner(tab, note)
  for step in steps {
    match step {
      :reassign(next, has_page_heard) => {
        reassign(us.admin, "ann", position_for(us, next))
        post = next
        if has_page_heard { wait(20s) }
      }
      :type_more => tab.type("Supplier", "Southmill")
      :add_extension => {
        tab.click("Add an extension")
        extensions += 1
      }
      :reload => tab.reload()
      :leave_and_go_back => {
        tab.click("Contracts")
        tab.back()
      }
      :leave_and_open_again => {
        tab.click("Contracts")
        tab.visit("/contracts/new")
      }
      :close_and_open_again => {
        tab.close()
        tab = us.ann.open_tab("/contracts/new")
      }
    }
  }

  tab.click("Add contract")
  saved = us.pat.send(Server.contracts.list())
  expect saved.map(it => copy it.department) == if post is :health { ["Health"] } else { [] }
  if post is :health {
    expect tab.is_visible(note) and saved[0].terms.term.extensions.size == extensions
  } else {
    expect tab.has_text(css(".form-error"), "You no longer buy for")
    expect tab.value(note_field) == note and tab.count(css(".extension")) == extensions
  }
}

test "whatever happens before the press, a contract goes to the department that it was written for, or stays in its form" (
  steps: [Step; 5],
) {
  set_time_limit(120s)
  play(() => expect_only_health_gets_it(steps))
}

test "a form that has an extension is kept whole through a reload, wherever its buyer has gone" {
  post = Post.all[each(0..Post.all.size)]
  play(() => expect_only_health_gets_it([
    :add_extension,
    :reassign(post, true),
    :reload,
    :type_more,
  ]))
}

test "a form that's still blank when its buyer is moved doesn't change department under her" {
  play(() => {
    us = open_agency()
    tab = us.ann.open_tab("/contracts/new")
    reassign(us.admin, "ann", Position { department_id: us.justice })
    wait(20s)
    enter_toner(tab, note)
    expect tab.texts(css("form hgroup p")) == ["For Health"]
    expect tab.has_text(css(".alert"), "You no longer buy for Health")
    tab.click("Add contract")
    expect us.pat.send(Server.contracts.list()).is_empty()
  })
}

test "a form's draft is gone once its contract is added, even if the reply is lost" {
  play(() => {
    us = open_agency()
    tab = us.ann.open_tab("/contracts/new")
    enter_toner(tab, note)
    tab.set_network(each(:ok, :lost_reply(1)))
    tab.click("Add contract")
    tab.visit("/contracts/new")
    wait(20s)
    expect us.pat.send(Server.contracts.list()).size == 1 and tab.value(note_field) == ""
  })
}

fn is_stored(tab: BrowserTab, text: Str) -> Bool {
  TabStorageArea.all.any(area => {
    tab.stored_keys(area).any(key => tab.stored(area, key)?.contains(text) == true)
  })
}

test "a note that was never saved doesn't stay on the device after a sign-out" {
  play(() => {
    tab = open_agency().ann.open_tab("/contracts/new")
    enter_toner(tab, note)
    wait(5s)
    expect is_stored(tab, note)
    tab.click("Your account")
    tab.click("Sign out")
    expect not is_stored(tab, note)
  })
}

test "a buyer enters a contract, and is told of each mistake" {
  play(() => {
    tab = open_agency().ann.open_tab("/contracts/new")
    enter_contract(tab, yearly_value: "0")
    for _ in 0..3 { tab.click("Add an extension") }
    tab.click("Remove the last")
    tab.type("Extension 2, in months", "0")
    tab.type(note_field, "Often late")
    tab.click("Add contract")
    expect tab.is_visible("Enter a whole amount from 1 to 100 billion.")
    expect tab.is_visible("An extension is 1 to 120 whole months.")

    tab.type(value_field, "400000")
    tab.type("Extension 2, in months", "6")
    expect tab.texts(css("output")) == ["to Jun 30, 2028", "to Dec 31, 2028"]
    tab.click("Add contract")
    expect tab.texts(css(".stats dd")) == ["$400,000", "Jun 30, 2027", "Dec 31, 2028", "0 days"]
    expect tab.texts(css("li .badge"))
      == ["Fits a start in July 2027", "Fits a start in July 2028", "Fits a start in January 2029"]
    expect tab.is_visible("Often late")
  })
}

test "a new contract has the notice that was typed, and blank means 0" {
  (typed, shown) = each(("", "0 days"), ("1", "1 day"), ("365", "365 days"))
  play(() => {
    tab = open_agency().ann.open_tab("/contracts/new")
    enter_contract(tab)
    tab.type(notice_field, typed)
    tab.click("Add an extension")
    expect tab.texts(css("output")) == ["to Jun 30, 2028"]
    tab.click("Add contract")
    expect stats(tab)[3] == shown
  })
}

fn type_name_and_note(tab: BrowserTab) {
  tab.type("Name", "Toner")
  tab.type(note_field, note)
}

fn name_and_note(tab: BrowserTab) -> List<Text> { [tab.value("Name"), tab.value(note_field)] }

test "typing comes back after a reload, until it's discarded" {
  play(() => {
    tab = notice_plan().0.ann.open_tab("/contracts/new")
    type_name_and_note(tab)
    tab.reload()
    expect name_and_note(tab) == ["Toner", note]
    tab.click("Discard")
    expect name_and_note(tab) == ["", ""]
    tab.reload()
    expect name_and_note(tab) == ["", ""]
  })
}

test "discarding what was begun for Health leaves a form for the buyer's new department" {
  play(() => {
    us = open_agency()
    tab = us.ann.open_tab("/contracts/new")
    type_name_and_note(tab)
    reassign(us.admin, "ann", Position { department_id: us.justice })
    tab.reload()
    expect tab.texts(css("form hgroup p")) == ["For Health"]
    tab.click("Discard")
    enter_toner(tab, "")
    tab.click("Add contract")
    expect tab.is_visible("Justice · Paper · Northmill")
  })
}

test "the next buyer on a browser gets a blank form for their own department" {
  play(() => {
    (us, _) = notice_plan()
    anns_tab = open_tab("/contracts/new", browser: "shared")
    sign_in_by_form(anns_tab, "ann")
    type_name_and_note(anns_tab)
    wait(5s)
    expect is_stored(anns_tab, note)
    anns_tab.close()

    _ = us.on_day("2027-04-15")
    tab = open_tab("/contracts/new", browser: "shared")
    sign_in_by_form(tab, "bo")
    expect name_and_note(tab) == ["", ""] and not tab.screen().contains(note)
    expect tab.texts(css("form hgroup p")) == ["For Justice"]
  })
}
