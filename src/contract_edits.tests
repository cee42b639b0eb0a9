// What the edit form saves, above all when two buyers change one contract at once.
import calls { Edit }
import test_tabs { BrowserTab, css }
import server/scenarios { wait }
import ../share/calendar { date }
import ../share/term { Term }
import ./agency { handover_plan, mark_seen, notice_plan, offer_seen, paper_plan, terms_seen }
import ./contracts { Details }
import ./account { signed_in }
import ./main { play }
import ./people { invited }
import ./plan_screen { column, stats }

with scenarios, test_tabs

test "an edit of the extensions doesn't bring back one that a colleague has just taken" {
  play(() => {
    (us, ids) = paper_plan()
    tab = us.ann.open_tab("/contracts/{ids.anns}/edit")
    tab.type("Extension 2, in months", "9")
    us.ann.send(Server.contracts.extend(terms_seen(us.ann, ids.anns)))
    wait(20s)
    tab.click("Save")
    expect tab.has_text(css("form"), "This changed while you were editing.")
    if tab.is_visible("Keep mine") { tab.click("Keep mine") }
    tab.click("Save")
    expect terms_seen(us.ann, ids.anns).value.term
      == Term { ends_on: date("2028-06-30"), extensions: [6] }
  })
}

const last_day = "Last day, as it stands"

test "dates that were typed before a colleague's mark and undo aren't dropped without a word" {
  (field, typed, wanted) = each(
    (last_day, "2027-07-31", Term { ends_on: date("2027-07-31"), extensions: [12, 6] }),
    ("Extension 2, in months", "9", Term { ends_on: date("2027-06-30"), extensions: [12, 9] }),
  )
  play(() => {
    (us, ids) = notice_plan()
    (cy, _) = invited("cy", department_id: us.health)
    tab = us.ann.open_tab("/contracts/{ids.anns}/edit")
    tab.type(field, typed)
    cy.send(Server.contracts.extend(terms_seen(cy, ids.anns)))
    wait(20s)
    cy.send(Server.contracts.undo_mark(mark_seen(cy, ids.anns)))
    wait(20s)

    tab.click("Save")
    expect tab.address() == "/contracts/{ids.anns}/edit"
    expect tab.has_text(css("form"), "The dates changed while you were editing")
    tab.type(field, typed)
    tab.click("Save")
    expect terms_seen(us.ann, ids.anns).value.term == Term { ..wanted, notice_days: 90 }
    if field == last_day {
      tab.visit("/plans/{ids.plan}")
      expect column(tab, "Details")[0] == "11-month gap or 1-month overlap"
      expect stats(tab)[1] == "$90,000"
    }
  })
}

type Change =
  | move_last_day
  | lengthen_extension
  | add_extension
  | drop_extension
  | take_extension
  | nothing

// Returns what the change makes of Ann's contract, which ends on 2027-06-30 with 12 + 6 months.
fn term_after(change: Change) -> Term {
  match change {
    :move_last_day => Term { ends_on: date("2027-07-31"), extensions: [12, 6] }
    :lengthen_extension => Term { ends_on: date("2027-06-30"), extensions: [12, 9] }
    :add_extension => Term { ends_on: date("2027-06-30"), extensions: [12, 6, 12] }
    :drop_extension => Term { ends_on: date("2027-06-30"), extensions: [12] }
    :take_extension => Term { ends_on: date("2028-06-30"), extensions: [6] }
    :nothing => Term { ends_on: date("2027-06-30"), extensions: [12, 6] }
  }
}

fn enter(tab: BrowserTab, entered: Term) {
  tab.type(last_day, "{entered.ends_on}")
  while tab.count(css(".extension")) > entered.extensions.size { tab.click("Remove the last") }
  while tab.count(css(".extension")) < entered.extensions.size { tab.click("Add an extension") }
  for i, months in entered.extensions { tab.type("Extension {i + 1}, in months", "{months}") }
}

// An extension is counted from the last day, so one person's list means nothing with another's day.
test "the dates that are saved are all one person's, and the rest of both edits is kept" {
  set_time_limit(120s)
  (mine, theirs) = (Change.all[each(0..Change.all.size)], Change.all[each(0..Change.all.size)])
  has_page_heard = each(true, false)
  play(() => {
    (us, ids) = paper_plan()
    tab = us.ann.open_tab("/contracts/{ids.anns}/edit")
    tab.type("Private note", "Often late")
    enter(tab, term_after(mine))

    was = us.ann.send(Server.contracts.one(ids.anns)).details
    their_edit = Details { ..was, supplier: "Southmill", term: term_after(theirs) }
    _ = us.ann.send(Server.contracts.update(ids.anns, Edit.of(was, their_edit)))
    if has_page_heard { wait(20s) }

    tab.click("Save")
    expect tab.has_text(css("form"), "while you were editing.")
    while tab.is_visible("Keep mine") { tab.click("Keep mine") }
    tab.click("Save")
    expect us.ann.send(Server.contracts.one(ids.anns)).details == Details {
      ..their_edit,
      note: "Often late",
      term: term_after(if theirs is :nothing { mine } else { theirs }),
    }
  })
}

// Cy saves the form, so a commitment that was dropped and made again would have the wrong name.
test "saving only a note, or no change at all, leaves the commitment as it was" {
  day = each("2027-03-01", "2027-04-01")
  note = each("Often late", "")
  play(() => {
    (agency, ids) = handover_plan()
    _ = invited("cy", department_id: agency.health)
    promise = offer_seen(agency.ann, ids.plan, ids.anns).value
    us = agency.on_day(day)
    tab = signed_in("cy").open_tab("/contracts/{ids.anns}/edit")
    tab.type("Private note", note)
    tab.click("Save")
    expect tab.address() == "/contracts/{ids.anns}"
    details = us.ann.send(Server.contracts.one(ids.anns)).details
    expect details.note == note

    // The page needn't send a form that hasn't changed, but a caller can.
    _ = us.ann.send(Server.contracts.update(ids.anns, Edit.of(details, details)))
    tab.visit("/plans/{ids.plan}")
    expect tab.is_visible("$400,000 a year · No extension needed · Committed by ann")
    expect stats(tab)[2] == "$400,000" and offer_seen(us.ann, ids.plan, ids.anns).value == promise
  })
}
