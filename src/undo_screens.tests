// Undoing a mark from a contract's screen. A plan's table has Copier paper first.
import test_tabs { BrowserTab, css }
import server/scenarios { wait }
import ./agency { Agency, notice_plan, overdue_plan }
import ./categories
import ./main { play }
import ./screens {
  amount_tried, copier_row, due_count, last_day_field, note_field, notice_field, press_mark, stats,
  value_field,
}
import ./users { invited, signed_in }

with scenarios, test_tabs

const first_mark = "Marked as extended from Jun 30, 2027"
const second_mark = "Marked as extended from Jun 30, 2028"

fn offer(tab: BrowserTab) -> List<Text> { tab.texts(css(".marked > *")) }

fn undo(tab: BrowserTab) {
  tab.click("Undo")
  tab.click("Put it back")
}

fn ends(tab: BrowserTab) -> List<Text> { tab.texts(css(".possible-ends strong")) }

fn july_2027(tab: BrowserTab, plan_id: Str) -> Text {
  tab.visit("/plans/{plan_id}")
  tab.type("Month to try", "July 2027")
  amount_tried(tab)
}

test "a mark from the Due screen is undone after a question, and every figure follows" {
  play(() => {
    (us, ids) = notice_plan()
    tab = us.ann.open_tab("/due")
    press_mark(tab)
    expect tab.is_visible("Nothing is due.") and july_2027(tab, ids.plan) == "$0 a year"

    tab.visit("/contracts/{ids.anns}")
    tab.click("Undo")
    expect tab.is_visible("Put Copier paper's last day back to Jun 30, 2027?")
    tab.click("Cancel")
    tab.reload()
    expect offer(tab) == [first_mark, "Undo"] and stats(tab)[1] == "Jun 30, 2028"

    undo(tab)
    expect offer(tab).is_empty() and ends(tab) == ["Jun 30, 2027", "Jun 30, 2028", "Dec 31, 2028"]
    expect july_2027(tab, ids.plan) == "$400,000 a year"
    tab.visit("/due")
    expect tab.is_visible("Copier paper") and tab.is_visible("31 days left")
  })
}

test "a colleague undoes a mark after a restart, and the commitment stays as it was" {
  play(() => {
    (agency, ids) = notice_plan()
    _ = invited("cy", department_id: agency.health)
    agency.commit_anns(ids)
    agency.mark(ids.anns)
    pat = agency.pat.open_tab("/plans/{ids.plan}")
    expect pat.is_visible("First deadline: Dec 31, 2027, for $90,000 a year.")
    pat.close()

    _ = agency.on_day("2027-03-15")
    tab = signed_in("cy").open_tab("/contracts/{ids.anns}")
    undo(tab)
    expect due_count(tab) == ["1"]
    tab.click("Joint paper")
    expect copier_row(tab)[0] == "Committed" and stats(tab)[2] == "$400,000"
    expect tab.is_visible("$400,000 a year · Extend by 12 months · Committed by ann")
    expect tab.is_visible("First deadline: Apr 1, 2027, for $400,000 a year.")
    tab.visit("/due")
    expect tab.is_visible("17 days left")
  })
}

test "an undo after the deadline leaves a commitment overdue, until it's marked again" {
  play(() => {
    (agency, ids) = notice_plan()
    agency.commit_anns(ids)
    agency.mark(ids.anns)
    tab = agency.on_day("2027-04-02").ann.open_tab("/contracts/{ids.anns}")
    undo(tab)
    tab.click("Joint paper")
    expect copier_row(tab)[0] == "Extension overdue" and stats(tab)[2] == "$0"
    tab.visit("/due")
    expect tab.is_visible("1 day late")

    press_mark(tab)
    tab.visit("/plans/{ids.plan}")
    expect copier_row(tab)[0] == "Committed" and stats(tab)[2] == "$400,000"
    tab.visit("/contracts/{ids.anns}")
    expect offer(tab) == [first_mark, "Undo"]
  })
}

type Timing = before_question | during_question | during_request

fn mark_elsewhere(us: Agency, id: Str) {
  us.mark(id)
  wait(20s)
}

test "an Undo from between two marks is refused, and a fresh screen's undoes only the second" {
  timing = Timing.all[each(0..Timing.all.size)]
  play(() => {
    (us, ids) = notice_plan()
    us.mark(ids.anns)
    tab = us.ann.open_tab("/contracts/{ids.anns}")
    if timing is :before_question { mark_elsewhere(us, ids.anns) }
    tab.click("Undo")
    if timing is :during_question { mark_elsewhere(us, ids.anns) }
    if timing is :during_request { tab.set_network(:late_request(5s)) }
    tab.click("Put it back")
    if timing is :during_request { mark_elsewhere(us, ids.anns) }
    tab.set_network(:ok)
    expect tab.has_text(css("body"), "changed")
    tab.reload()
    expect offer(tab) == [second_mark, "Undo"] and ends(tab) == ["Dec 31, 2028"]

    undo(tab)
    expect offer(tab).is_empty() and ends(tab) == ["Jun 30, 2028", "Dec 31, 2028"]
  })
}

test "an open question doesn't undo a mark that a colleague has undone and made again" {
  pause = each(0s, 20s)
  play(() => {
    (us, ids) = notice_plan()
    us.mark(ids.anns)
    tab = us.ann.open_tab("/contracts/{ids.anns}")
    tab.click("Undo")
    us.undo(ids.anns)
    wait(pause)
    us.mark(ids.anns)
    wait(20s)
    if tab.is_visible("Put it back") { tab.click("Put it back") }
    expect offer(tab) == [first_mark, "Undo"] and stats(tab)[1] == "Jun 30, 2028"
  })
}

test "an undo keeps all that has been edited since the mark, and the deadline follows the notice" {
  play(() => {
    (us, ids) = notice_plan()
    _ = us.pat.send(Server.categories.add("Office"))
    tab = us.ann.open_tab("/contracts/{ids.anns}")
    press_mark(tab)
    tab.click("Edit")
    tab.type("Name", "A4")
    tab.type("Supplier", "Southmill")
    tab.type("Category", "Office")
    tab.type(value_field, "450000")
    tab.type(notice_field, "60")
    tab.type(note_field, "Ask about recycled")
    tab.click("Save")
    undo(tab)
    expect tab.texts(css("hgroup > *")) == ["A4", "Health · Office · Southmill"]
    expect stats(tab) == ["$450,000", "Jun 30, 2027", "Dec 31, 2028", "60 days"]
    expect tab.is_visible("Ask about recycled")
    expect tab.is_visible("Extended by 12 months · Deadline: May 1, 2027")
  })
}

test "editing the last day or an extension ends the offer" {
  (field, typed) = each((last_day_field, "2028-07-31"), ("Extension 1, in months", "9"))
  play(() => {
    (us, ids) = notice_plan()
    us.mark(ids.anns)
    tab = us.ann.open_tab("/contracts/{ids.anns}/edit")
    tab.type(field, typed)
    tab.click("Save")
    expect tab.texts(css("h1")) == ["Copier paper"] and offer(tab).is_empty()
  })
}

test "nobody else gets the line or the button, and nor does a contract that was never marked" {
  play(() => {
    (us, ids) = notice_plan()
    us.mark(ids.anns)
    for (person, id) in [
      (us.pat, ids.anns),
      (us.admin, ids.anns),
      (us.bo, ids.anns),
      (us.bo, ids.bos),
    ] {
      tab = person.open_tab("/contracts/{id}")
      expect stats(tab).size == 4 and offer(tab).is_empty()
    }
  })
}

test "after a handover the screen says why there's no Undo, until the plan is deleted" {
  play(() => {
    (us, ids) = overdue_plan()
    tab = us.ann.open_tab("/contracts/{ids.anns}")
    press_mark(tab)
    line = "Marked as extended from Mar 31, 2027"
    expect offer(tab) == [line, "That can't be undone after a handover."]
    us.delete_plan(ids.plan)
    tab.reload()
    expect offer(tab) == [line, "Undo"]
  })
}
