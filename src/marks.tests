// What a "Mark as extended" keeps, and when it can be undone.
import calls { Seen }
import tasks
import test_tabs { BrowserTab, css }
import server/scenarios { wait }
import ../share/calendar { date }
import ../share/term { Extensions }
import ./agency {
  Agency, ending, mark_seen, marked, marking, notice_plan, open_agency, overdue_plan, removing,
  status_seen, undoing,
}
import ./categories
import ./contracts { Marked }
import ./main { play }
import ./screens {
  amount_tried, copier_row, due_count, last_day_field, note_field, notice_field, press_mark, stats,
  value_field,
}
import ./users { invited, signed_in }

with scenarios

// ## On the server

test "a contract's latest mark outlasts a restart, and is sent only to its department's buyers" {
  play(() => {
    (agency, ids) = notice_plan()
    _ = invited("cy", department_id: agency.health)
    expect marked(agency.ann, ids.anns) is none
    agency.mark(ids.anns)
    expect marked(agency.ann, ids.anns)?.ended_on == date("2027-06-30")
    agency.mark(ids.anns)

    us = agency.on_day("2027-03-15")
    expect marked(signed_in("cy"), ids.anns)?.ended_on == date("2028-06-30")
    for other in [us.bo, us.pat, us.admin] {
      expect marked(other, ids.anns) is none
      expect other.send(Server.contracts.list()).all(it => it.marked is none)
    }

    us.ann.send(removing(us.ann, ids.anns))
  })
}

test "editing the last day or the extensions ends a mark, even if they're edited back" {
  edited =
    each(ending("2028-07-31", [6], notice_days: 90), ending("2028-06-30", [9], notice_days: 90))
  play(() => {
    (us, ids) = notice_plan()
    us.mark(ids.anns)
    old_undo = undoing(us.ann, ids.anns)
    for dates in [edited, us.term_of(ids.anns)] {
      us.change(ids.anns, it => { it.term = dates })
      expect marked(us.ann, ids.anns) is none and us.ann.post_call(old_undo).status() == 400
    }
  })
}

// A short month moves the day, and two marks can take a contract past the years that can be typed.
test "an undo gives back exactly the dates from before the latest mark, once" {
  (ends_on, extensions, marks, marked_end): (Str, Extensions, Int, Str) = each(
    ("2028-01-30", [1, 1], 1, "2028-02-29"),
    ("2027-06-30", [12, 6], 2, "2028-12-31"),
    ("2099-12-31", [12, 6], 2, "2101-06-30"),
    ("2000-01-01", [120], 1, "2010-01-01"),
  )
  play(() => {
    us = open_agency()
    id = us.add_anns(us.paper_contract("Pads", 1, ends_on, extensions))
    for _ in 1..marks { us.mark(id) }
    before = us.term_of(id)
    us.mark(id)
    expect us.term_of(id).ends_on == date(marked_end)

    undo = undoing(us.ann, id)
    us.ann.send(undo)
    expect us.ann.post_call(undo).status() == 400
    expect us.term_of(id) == before and marked(us.ann, id) is none
  })
}

test "nobody else undoes a mark, and a contract that has none can't be given one to undo" {
  play(() => {
    (us, ids) = notice_plan()
    us.mark(ids.anns)
    seen = mark_seen(us.ann, ids.anns)
    for other in [us.bo, us.pat, us.admin] {
      expect other.send(Server.contracts.undo_mark(seen)) fails e and e.kind is :forbidden
    }

    borrowed = Seen.of(Marked { ..seen.value, contract_id: ids.bos })
    expect us.bo.post_call(Server.contracts.undo_mark(borrowed)).status() == 400
    expect [ids.anns, ids.bos].map(id => us.term_of(id).ends_on)
      == [date("2028-06-30"), date("2027-12-31")]
  })
}

test "an Undo for one mark is refused for a later one, even if that has the same dates" {
  was_undone = each(true, false)
  play(() => {
    (us, ids) = notice_plan()
    us.mark(ids.anns)
    undo = undoing(us.ann, ids.anns)
    if was_undone { us.ann.send(undo) }
    us.mark(ids.anns)
    expect us.ann.send(undo) fails e and e.message.contains("dates have changed")
    expect us.term_of(ids.anns).ends_on
      == date(if was_undone { "2028-06-30" } else { "2028-12-31" })
  })
}

test "a notice and a commitment that came since an Undo was shown don't stop it, and are kept" {
  play(() => {
    (us, ids) = notice_plan()
    us.mark(ids.anns)
    undo = undoing(us.ann, ids.anns)
    us.set_notice(ids.anns, 365)
    us.commit_anns(ids)
    status = status_seen(us.pat, ids.plan).value
    us.ann.send(undo)
    expect us.term_of(ids.anns) == ending("2027-06-30", [12, 6], notice_days: 365)
    expect status_seen(us.pat, ids.plan).value == status and status.committed == [ids.anns]
  })
}

test "a mark that hands a contract over isn't undone until its plan is deleted" {
  play(() => {
    (us, ids) = overdue_plan()
    us.mark(ids.anns)
    undo = undoing(us.ann, ids.anns)
    expect us.ann.send(undo) fails e and e.message.contains("has handed over to “Joint paper”")
    expect status_seen(us.pat, ids.plan).value.handovers == 1

    us.delete_plan(ids.plan)
    us.ann.send(undo)
    expect us.term_of(ids.anns).ends_on == date("2027-03-31")
  })
}

test "of two undos and a second mark at once, just one is saved" {
  play(() => {
    (us, ids) = notice_plan()
    cy = invited("cy", department_id: us.health)
    us.mark(ids.anns)
    (undo, next_mark) = (undoing(us.ann, ids.anns), marking(us.ann, ids.anns))
    statuses = simulate(only: [], () => tasks.map_index(3, i => match i {
      0 => us.ann.post_call(next_mark).status()
      1 => us.ann.post_call(undo).status()
      else => cy.post_call(undo).status()
    }))

    expect statuses.count(it => it == 200) == 1 and statuses.all(it => it < 500)
    expect us.term_of(ids.anns).ends_on
      == date(if statuses[0] == 200 { "2028-12-31" } else { "2027-06-30" })
  })
}

// ## On a contract's screen

const first_mark = "Marked as extended from Jun 30, 2027"
const second_mark = "Marked as extended from Jun 30, 2028"

fn offer(tab: BrowserTab) -> List<Text> { tab.texts(css(".marked > *")) }

fn undo(tab: BrowserTab) {
  tab.click("Undo")
  tab.click("Put it back")
}

fn ends(tab: BrowserTab) -> List<Text> { tab.texts(css(".possible-ends strong")) }

fn july_2027(tab: BrowserTab, plan_id: Str) -> Text {
  tab.visit("/plans/{plan_id}")
  tab.type("Month to try", "July 2027")
  amount_tried(tab)
}

test "a mark from the Due screen is undone after a question, and every figure follows"
    with test_tabs {
  play(() => {
    (us, ids) = notice_plan()
    tab = us.ann.open_tab("/due")
    press_mark(tab)
    expect tab.is_visible("Nothing is due.") and july_2027(tab, ids.plan) == "$0 a year"

    tab.visit("/contracts/{ids.anns}")
    tab.click("Undo")
    expect tab.is_visible("Put Copier paper's last day back to Jun 30, 2027?")
    tab.click("Cancel")
    tab.reload()
    expect offer(tab) == [first_mark, "Undo"] and stats(tab)[1] == "Jun 30, 2028"

    undo(tab)
    expect offer(tab).is_empty() and ends(tab) == ["Jun 30, 2027", "Jun 30, 2028", "Dec 31, 2028"]
    expect july_2027(tab, ids.plan) == "$400,000 a year"
    tab.visit("/due")
    expect tab.is_visible("Copier paper") and tab.is_visible("31 days left")
  })
}

test "a colleague undoes a mark after a restart, and the commitment stays as it was"
    with test_tabs {
  play(() => {
    (agency, ids) = notice_plan()
    _ = invited("cy", department_id: agency.health)
    agency.commit_anns(ids)
    agency.mark(ids.anns)
    pat = agency.pat.open_tab("/plans/{ids.plan}")
    expect pat.is_visible("First deadline: Dec 31, 2027, for $90,000 a year.")
    pat.close()

    _ = agency.on_day("2027-03-15")
    tab = signed_in("cy").open_tab("/contracts/{ids.anns}")
    undo(tab)
    expect due_count(tab) == ["1"]
    tab.click("Joint paper")
    expect copier_row(tab)[0] == "Committed" and stats(tab)[2] == "$400,000"
    expect tab.is_visible("$400,000 a year · Extend by 12 months · Committed by ann")
    expect tab.is_visible("First deadline: Apr 1, 2027, for $400,000 a year.")
    tab.visit("/due")
    expect tab.is_visible("17 days left")
  })
}

test "an undo after the deadline leaves a commitment overdue, until it's marked again"
    with test_tabs {
  play(() => {
    (agency, ids) = notice_plan()
    agency.commit_anns(ids)
    agency.mark(ids.anns)
    tab = agency.on_day("2027-04-02").ann.open_tab("/contracts/{ids.anns}")
    undo(tab)
    tab.click("Joint paper")
    expect copier_row(tab)[0] == "Extension overdue" and stats(tab)[2] == "$0"
    tab.visit("/due")
    expect tab.is_visible("1 day late")

    press_mark(tab)
    tab.visit("/plans/{ids.plan}")
    expect copier_row(tab)[0] == "Committed" and stats(tab)[2] == "$400,000"
    tab.visit("/contracts/{ids.anns}")
    expect offer(tab) == [first_mark, "Undo"]
  })
}

type Timing = before_question | during_question | during_request

fn mark_elsewhere(us: Agency, id: Str) {
  us.mark(id)
  wait(20s)
}

test "an Undo from between two marks is refused, and a fresh screen's undoes only the second"
    with test_tabs {
  timing = Timing.all[each(0..Timing.all.size)]
  play(() => {
    (us, ids) = notice_plan()
    us.mark(ids.anns)
    tab = us.ann.open_tab("/contracts/{ids.anns}")
    if timing is :before_question { mark_elsewhere(us, ids.anns) }
    tab.click("Undo")
    if timing is :during_question { mark_elsewhere(us, ids.anns) }
    if timing is :during_request { tab.set_network(:late_request(5s)) }
    tab.click("Put it back")
    if timing is :during_request { mark_elsewhere(us, ids.anns) }
    tab.set_network(:ok)
    expect tab.has_text(css("body"), "changed")
    tab.reload()
    expect offer(tab) == [second_mark, "Undo"] and ends(tab) == ["Dec 31, 2028"]

    undo(tab)
    expect offer(tab).is_empty() and ends(tab) == ["Jun 30, 2028", "Dec 31, 2028"]
  })
}

test "an open question doesn't undo a mark that a colleague has undone and made again"
    with test_tabs {
  pause = each(0s, 20s)
  play(() => {
    (us, ids) = notice_plan()
    us.mark(ids.anns)
    tab = us.ann.open_tab("/contracts/{ids.anns}")
    tab.click("Undo")
    us.undo(ids.anns)
    wait(pause)
    us.mark(ids.anns)
    wait(20s)
    if tab.is_visible("Put it back") { tab.click("Put it back") }
    expect offer(tab) == [first_mark, "Undo"] and stats(tab)[1] == "Jun 30, 2028"
  })
}

test "an undo keeps all that has been edited since the mark, and the deadline follows the notice"
    with test_tabs {
  play(() => {
    (us, ids) = notice_plan()
    _ = us.pat.send(Server.categories.add("Office"))
    tab = us.ann.open_tab("/contracts/{ids.anns}")
    press_mark(tab)
    tab.click("Edit")
    tab.type("Name", "A4")
    tab.type("Supplier", "Southmill")
    tab.type("Category", "Office")
    tab.type(value_field, "450000")
    tab.type(notice_field, "60")
    tab.type(note_field, "Ask about recycled")
    tab.click("Save")
    undo(tab)
    expect tab.texts(css("hgroup > *")) == ["A4", "Health · Office · Southmill"]
    expect stats(tab) == ["$450,000", "Jun 30, 2027", "Dec 31, 2028", "60 days"]
    expect tab.is_visible("Ask about recycled")
    expect tab.is_visible("Extended by 12 months · Deadline: May 1, 2027")
  })
}

test "editing the last day or an extension ends the offer" with test_tabs {
  (field, typed) = each((last_day_field, "2028-07-31"), ("Extension 1, in months", "9"))
  play(() => {
    (us, ids) = notice_plan()
    us.mark(ids.anns)
    tab = us.ann.open_tab("/contracts/{ids.anns}/edit")
    tab.type(field, typed)
    tab.click("Save")
    expect tab.texts(css("h1")) == ["Copier paper"] and offer(tab).is_empty()
  })
}

test "nobody else gets the line or the button, and nor does a contract that was never marked"
    with test_tabs {
  play(() => {
    (us, ids) = notice_plan()
    us.mark(ids.anns)
    for (person, id) in [
      (us.pat, ids.anns),
      (us.admin, ids.anns),
      (us.bo, ids.anns),
      (us.bo, ids.bos),
    ] {
      tab = person.open_tab("/contracts/{id}")
      expect stats(tab).size == 4 and offer(tab).is_empty()
    }
  })
}

test "after a handover the screen says why there's no Undo, until the plan is deleted"
    with test_tabs {
  play(() => {
    (us, ids) = overdue_plan()
    tab = us.ann.open_tab("/contracts/{ids.anns}")
    press_mark(tab)
    line = "Marked as extended from Mar 31, 2027"
    expect offer(tab) == [line, "That can't be undone after a handover."]
    us.delete_plan(ids.plan)
    tab.reload()
    expect offer(tab) == [line, "Undo"]
  })
}
