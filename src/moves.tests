// What happens to a move when its month's amount changes while the question is open.
import test_tabs { BrowserTab, css }
import server/scenarios { wait }
import ../share/calendar { month }
import ./agency { Agency, PaperIds, committing, marking, notice_plan, status_seen, try_change }
import ./categories
import ./main { play }
import ./screens { amount_tried, stats }
import ./users { signed_in }

with scenarios, test_tabs

fn was_told(tab: BrowserTab) -> Bool {
  tab.has_text(css("body"), "no longer brings the amount that you saw")
}

test "a move is refused if a mark has emptied its month, and goes through when it's pressed afresh" {
  has_page_heard = each(true, false)
  play(() => {
    (us, ids) = notice_plan()
    us.commit_anns(ids)
    tab = us.pat.open_tab("/plans/{ids.plan}?month=2027-07")
    expect amount_tried(tab) == "$400,000 a year"
    tab.click("Move the start to July 2027")
    us.mark(ids.anns)
    if has_page_heard { wait(20s) }
    tab.click("Move it")
    expect stats(tab)[0] == "July 2028" and stats(tab)[2] == "$400,000"
    expect was_told(tab) and amount_tried(tab) == "$0 a year"

    tab.click("Move the start to July 2027")
    tab.click("Move it")
    expect stats(tab)[0] == "July 2027" and us.committed_to(ids.plan).is_empty()
  })
}

// Court forms is committed, and the planner has been asked whether to move to January 2029.
fn ask_to_move(us: Agency, ids: PaperIds) -> BrowserTab {
  us.commit_bos(ids)
  tab = us.pat.open_tab("/plans/{ids.plan}?month=2029-01")
  expect amount_tried(tab) == "$600,000 a year"
  tab.click("Move the start to January 2029")
  tab
}

fn expect_answer(us: Agency, ids: PaperIds, tab: BrowserTab, is_accepted: Bool) {
  tab.click("Move it")
  status = status_seen(us.pat, ids.plan).value
  expect status.start == month(if is_accepted { "2029-01" } else { "2028-07" })
  expect status.committed.is_empty() == is_accepted and was_told(tab) != is_accepted
}

test "a move is refused whether its month now brings less or more" {
  yearly_value = each(150_000, 250_000)
  play(() => {
    (us, ids) = notice_plan()
    tab = ask_to_move(us, ids)
    try_change(signed_in("eve"), it => { it.yearly_value = yearly_value })
    expect_answer(us, ids, tab, false)
  })
}

test "a move is refused if an extension lapses at midnight, while the question is open" {
  play(() => {
    (agency, ids) = notice_plan()
    us = agency.on_last_night("2027-04-01")
    tab = ask_to_move(us, ids)
    wait(90s)
    expect_answer(us, ids, tab, false)
    expect amount_tried(tab) == "$200,000 a year"
  })
}

test "a mark or a rewording that leaves the amount alone doesn't stop a move" {
  (change, has_page_heard) = (each("mark", "name", "note"), each(true, false))
  play(() => {
    (us, ids) = notice_plan()
    tab = ask_to_move(us, ids)
    match change {
      "mark" => us.mark(ids.anns)
      "name" => try_change(us.bo, it => { it.title = "Forms" })
      else => try_change(us.bo, it => { it.note = "Often late" })
    }

    if has_page_heard { wait(20s) }
    expect_answer(us, ids, tab, true)
  })
}

type Change =
  | mark
  | add_contract(fits: Bool)
  | revalue(is_raised: Bool)
  | miss_notice
  | refile
  | commit_elsewhere
  | rename
  | hear

// Each of these is Ann's or Eve's, and does nothing if it's refused.
fn make_change(us: Agency, ids: PaperIds, change: Change) {
  match change {
    :mark => _ = us.ann.post_call(marking(us.ann, ids.anns))
    :add_contract(fits) => _ = us.add_anns(
      us.paper_contract("Pads", 50_000, if fits { "2028-12-31" } else { "2028-11-30" }, [])
    )
    :revalue(is_raised) => try_change(signed_in("eve"), it => {
      it.yearly_value = if is_raised { 250_000 } else { 150_000 }
    })
    :miss_notice => try_change(us.ann, it => { it.term.notice_days = 365 })
    :refile => {
      category_id = us.pat.send(Server.categories.add("Made at {Clock.now()}"))
      try_change(signed_in("eve"), it => { it.category_id = category_id })
    }
    :commit_elsewhere => {
      other = us.add_plan("Second lot", "2029-01")
      _ = us.ann.post_call(committing(us.ann, other, ids.anns))
    }
    :rename => try_change(signed_in("eve"), it => { it.title = "{it.title} II" })
    :hear => wait(20s)
  }
}

test "a move goes through just when a fresh screen shows the amount that was seen" (
  changes: [Change; 2],
) {
  set_time_limit(120s)
  play(() => {
    (us, ids) = notice_plan()
    tab = ask_to_move(us, ids)
    for change in changes { make_change(us, ids, change) }
    fresh = amount_tried(us.admin.open_tab("/plans/{ids.plan}?month=2029-01"))
    expect_answer(us, ids, tab, fresh == "$600,000 a year")
  })
}
