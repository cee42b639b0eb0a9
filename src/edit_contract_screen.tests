// What the edit form saves, above all when two buyers change one contract at once.
import test_tabs { BrowserTab, css }
import server/scenarios { becomes_true, wait }
import ../share/term { Term }
import ./agency {
  changing, details_seen, ending, handover_plan, marked, marking, notice_plan, offer_seen,
  paper_plan, undoing,
}
import ./contracts { Details }
import ./main { play }
import ./screens {
  column, enter_dates, last_day_field, note_field, notice_field, shown_dates, stats,
}
import ./users { invited, signed_in }

with scenarios, test_tabs

test "an edit of the extensions doesn't bring back one that a colleague has just taken" {
  play(() => {
    (us, ids) = paper_plan()
    tab = us.ann.open_tab("/contracts/{ids.anns}/edit")
    tab.type("Extension 2, in months", "9")
    us.mark(ids.anns)
    wait(20s)
    tab.click("Save")
    expect tab.has_text(css("form"), "This changed while you were editing.")
    if tab.is_visible("Keep mine") { tab.click("Keep mine") }
    tab.click("Save")
    expect us.term_of(ids.anns) == ending("2028-06-30", [6])
  })
}

test "dates that were typed before a colleague's mark and undo aren't dropped without a word" {
  (field, typed, wanted) = each(
    (last_day_field, "2027-07-31", ending("2027-07-31", [12, 6])),
    ("Extension 2, in months", "9", ending("2027-06-30", [12, 9])),
  )
  play(() => {
    (us, ids) = notice_plan()
    cy = invited("cy", department_id: us.health)
    tab = us.ann.open_tab("/contracts/{ids.anns}/edit")
    tab.type(field, typed)
    cy.send(marking(cy, ids.anns))
    wait(20s)
    cy.send(undoing(cy, ids.anns))
    wait(20s)

    tab.click("Save")
    expect tab.address() == "/contracts/{ids.anns}/edit"
    expect tab.has_text(css("form"), "The dates changed while you were editing")
    tab.type(field, typed)
    tab.click("Save")
    expect us.term_of(ids.anns) == Term { ..wanted, notice_days: 90 }
    if field == last_day_field {
      tab.visit("/plans/{ids.plan}")
      expect column(tab, "Details")[0] == "11-month gap or 1-month overlap"
      expect stats(tab)[1] == "$90,000"
    }
  })
}

type Change =
  | move_last_day
  | lengthen_extension
  | add_extension
  | drop_extension
  | take_extension
  | nothing

// Returns what the change makes of Ann's contract, which ends on 2027-06-30 with 12 + 6 months.
fn term_after(change: Change) -> Term {
  match change {
    :move_last_day => ending("2027-07-31", [12, 6])
    :lengthen_extension => ending("2027-06-30", [12, 9])
    :add_extension => ending("2027-06-30", [12, 6, 12])
    :drop_extension => ending("2027-06-30", [12])
    :take_extension => ending("2028-06-30", [6])
    :nothing => ending("2027-06-30", [12, 6])
  }
}

// An extension is counted from the last day, so one person's list means nothing with another's day.
test "the dates that are saved are all one person's, and the rest of both edits is kept" {
  set_time_limit(120s)
  (mine, theirs) = (Change.all[each(0..Change.all.size)], Change.all[each(0..Change.all.size)])
  has_page_heard = each(true, false)
  play(() => {
    (us, ids) = paper_plan()
    tab = us.ann.open_tab("/contracts/{ids.anns}/edit")
    tab.type(note_field, "Often late")
    enter_dates(tab, term_after(mine))

    was = details_seen(us.ann, ids.anns)
    their_edit = Details { ..was, supplier: "Southmill", term: term_after(theirs) }
    us.change(ids.anns, it => { it = their_edit })
    if has_page_heard { wait(20s) }

    tab.click("Save")
    expect tab.has_text(css("form"), "while you were editing.")
    while tab.is_visible("Keep mine") { tab.click("Keep mine") }
    tab.click("Save")
    expect details_seen(us.ann, ids.anns) == Details {
      ..their_edit,
      note: "Often late",
      term: term_after(if theirs is :nothing { mine } else { theirs }),
    }
  })
}

type Step = type_dates(Change) | save_theirs(Change) | mark | undo | hear

fn hear(tab: BrowserTab) {
  tab.set_network(:ok)
  wait(20s)
}

// A colleague's step that's refused does nothing.
fn expect_no_dates_are_dropped_unsaid(steps: [Step]) {
  (us, ids) = paper_plan()
  address = "/contracts/{ids.anns}/edit"
  tab = us.ann.open_tab(address)
  var typed: Term? = none, untouched = shown_dates(tab)

  // The page hears only when a step says so, since `type` can't go on in a field that's replaced.
  tab.set_network(:offline)
  for step in steps {
    match step {
      :type_dates(change) => {
        if typed is none { untouched = shown_dates(tab) }
        enter_dates(tab, term_after(change))
        tab.type(last_day_field, "{term_after(change).ends_on}")  // The cursor is left there.
        typed = if term_after(change) == untouched { none } else { term_after(change) }
      }
      :save_theirs(change) => us.change(ids.anns, it => { it.term = term_after(change) })
      :mark => _ = us.ann.post_call(marking(us.ann, ids.anns))
      :undo => if marked(us.ann, ids.anns) is not none { us.undo(ids.anns) }
      :hear => {
        hear(tab)
        tab.set_network(:offline)
      }
    }
  }

  hear(tab)
  tab.press_in("Supplier", "enter")
  if tab.address() != address {
    expect typed is none or typed == us.term_of(ids.anns)
    return
  }

  // It's stopped only once, and then saves what it shows.
  expect tab.has_text(css("body"), "That wasn't saved")
  if tab.count("Keep mine") > 1 { tab.click(css(".field-pairs button", text: "Keep mine")) }
  if tab.is_visible("Keep mine") { tab.click("Keep mine") }
  shown = shown_dates(tab)
  expect typed is none or typed == shown or tab.has_text(css("form"), "The dates changed")
  tab.click("Save")
  expect tab.address() != address and us.term_of(ids.anns) == shown
}

test "whatever a colleague does, Save saves the dates that were typed, or stops once and says why" (
  steps: [Step; 8],
) {
  set_time_limit(120s)
  play(() => expect_no_dates_are_dropped_unsaid(steps))
}

test "no dates are dropped unsaid when the saved ones change and change back" {
  set_time_limit(120s)
  mine = Step.type_dates(Change.all[each(0..Change.all.size)])
  (away, back) =
    each((Step.mark, Step.undo), (Step.save_theirs(:move_last_day), Step.save_theirs(:nothing)))
  steps: List<Step> = each([mine, away, :hear, back], [away, :hear, mine, back])
  play(() => expect_no_dates_are_dropped_unsaid(steps))
}

test "a last day that has been replaced doesn't stay on show under the cursor" {
  play(() => {
    (us, ids) = paper_plan()
    tab = us.ann.open_tab("/contracts/{ids.anns}/edit")
    tab.type(last_day_field, "2027-07-31")
    if each(false, true) { tab.type(last_day_field, "2027-06-30") }
    us.mark(ids.anns)
    wait(20s)
    expect shown_dates(tab) == ending("2028-06-30", [6])
  })
}

test "a typed last day that has been replaced is quoted, so that it can be typed again" {
  play(() => {
    (us, ids) = paper_plan()
    tab = us.ann.open_tab("/contracts/{ids.anns}/edit")
    tab.type(last_day_field, "2027-07-31")
    us.mark(ids.anns)
    wait(20s)
    expect tab.has_text(css("#notices"), "You had typed: “2027-07-31”")
  })
}

test "a buyer who types on as her dates are replaced is told, and her Save is stopped" {
  play(() => {
    (us, ids) = paper_plan()
    tab = us.ann.open_tab("/contracts/{ids.anns}/edit")
    tab.type("Extension 1, in months", "2")
    us.mark(ids.anns)
    expect becomes_true(20s, () => tab.has_text(css("form"), "The dates changed"))
    tab.press("4")
    tab.click("Save")
    expect tab.has_text(css("body"), "That wasn't saved")
    expect shown_dates(tab) == us.term_of(ids.anns)
  })
}

test "a mark and its undo don't stop a Save that leaves the dates alone" {
  play(() => {
    (us, ids) = paper_plan()
    tab = us.ann.open_tab("/contracts/{ids.anns}/edit")
    tab.type(note_field, "Often late")
    us.mark(ids.anns)
    wait(20s)
    us.undo(ids.anns)
    wait(20s)
    tab.click("Save")
    expect tab.address() == "/contracts/{ids.anns}" and tab.is_visible("Often late")
  })
}

// Cy saves the form, so a commitment that was dropped and made again would have the wrong name.
test "saving only a note, or no change at all, leaves the commitment as it was" {
  day = each("2027-03-01", "2027-04-01")
  note = each("Often late", "")
  play(() => {
    (agency, ids) = handover_plan()
    _ = invited("cy", department_id: agency.health)
    promise = offer_seen(agency.ann, ids.plan, ids.anns).value
    us = agency.on_day(day)
    tab = signed_in("cy").open_tab("/contracts/{ids.anns}/edit")
    tab.type(note_field, note)
    tab.click("Save")
    expect tab.address() == "/contracts/{ids.anns}"
    expect details_seen(us.ann, ids.anns).note == note

    // The page needn't send a form that hasn't changed, but a caller can.
    us.change(ids.anns, _ => {})
    tab.visit("/plans/{ids.plan}")
    expect tab.is_visible("$400,000 a year · No extension needed · Committed by ann")
    expect stats(tab)[2] == "$400,000" and offer_seen(us.ann, ids.plan, ids.anns).value == promise
  })
}

test "a last day after 2099 is refused at its field, in a new contract or an edit" {
  play(() => {
    (us, ids) = paper_plan()
    too_late = us.paper_contract("Pads", 1, "2100-01-01", [])
    refusal = "Choose a date from 2000 to 2099."
    expect us.add_anns(too_late) fails e and e.message == refusal

    tab = us.ann.open_tab("/contracts/{ids.anns}/edit")
    tab.type(last_day_field, each("2100-01-01", "2200-01-01"))
    tab.click("Save")
    expect tab.is_visible(refusal)
    expect tab.attribute(last_day_field, "aria-invalid") == "true"
  })
}

test "a notice that isn't 0 to 365 whole days is refused at its field" {
  play(() => {
    (us, ids) = notice_plan()
    tab = us.ann.open_tab("/contracts/{ids.anns}/edit")
    tab.type(notice_field, each("-1", "366", "1.5", "soon"))
    tab.click("Save")
    expect tab.attribute(notice_field, "aria-invalid") == "true"
    expect us.term_of(ids.anns).notice_days == 90
  })
}

test "only its own buyers correct a committed contract's notice, and the commitment stays" {
  (typed, saved) = each(("121", 121), ("", 0))
  play(() => {
    (us, ids) = notice_plan()
    us.commit_anns(ids)
    committed_at = offer_seen(us.ann, ids.plan, ids.anns).value.committed_at
    change = changing(us.ann, ids.anns, it => { it.term.notice_days = 30 })
    for other in [us.bo, us.pat, us.admin] {
      expect other.send(change) fails e and e.kind is :forbidden
    }

    tab = us.ann.open_tab("/contracts/{ids.anns}/edit")
    tab.type(notice_field, typed)
    tab.click("Save")
    offer = offer_seen(us.ann, ids.plan, ids.anns).value
    expect offer.terms.term.notice_days == saved and offer.committed_at == committed_at
  })
}

test "one buyer's notice and another's dates are both kept" {
  is_notice_mine = each(true, false)
  has_page_heard = each(true, false)
  play(() => {
    (us, ids) = notice_plan()
    tab = us.ann.open_tab("/contracts/{ids.anns}/edit")
    if is_notice_mine {
      tab.type(notice_field, "60")
      us.change(ids.anns, it => { it.term.extensions = [12, 9] })
    } else {
      tab.type("Extension 2, in months", "9")
      us.set_notice(ids.anns, 60)
    }

    if has_page_heard { wait(20s) }
    tab.click("Save")
    expect tab.address() == "/contracts/{ids.anns}/edit" and tab.count(css(".form-error")) == 1
    tab.click("Save")
    expect us.term_of(ids.anns) == ending("2027-06-30", [12, 9], notice_days: 60)
  })
}

test "a contract can have 10 extensions, a name of 100 characters and a note of 2,000, and no more" {
  set_time_limit(120s)
  play(() => {
    (us, ids) = notice_plan()
    tab = us.ann.open_tab("/contracts/{ids.anns}/edit")
    for _ in 0..8 { tab.click("Add an extension") }
    expect tab.is_disabled("Add an extension")
    tab.type("Name", "n".repeat(101))
    tab.type(note_field, "n".repeat(2_001))
    tab.click("Save")
    expect tab.texts(css(".field-error"))
      == ["Enter a name of up to 100 characters.", "Keep the note to 2,000 characters."]

    tab.type("Name", "n".repeat(100))
    tab.type(note_field, "n".repeat(2_000))
    tab.click("Save")
    expect tab.texts(css("h1, .note")) == ["n".repeat(100), "n".repeat(2_000)]
    expect stats(tab)[2] == "Dec 31, 2036"
  })
}
