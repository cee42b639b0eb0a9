// What's accepted, said and offered once a plan has begun.
import tasks
import test_tabs { BrowserTab, css }
import server/scenarios { wait }
import ../share/calendar { month }
import ./agency {
  april_plan, committing, handover_plan, marking, overdue_plan, removing, status_seen, withdrawing,
}
import ./main { play }
import ./plans
import ./screens { amount_tried, column, mark_button, own_badges, press_mark, stats }

with scenarios

// ## On the server

const no_withdrawal = "That contract has handed over to “Joint paper”, so it can't be withdrawn."
const no_move = "A contract has handed over to this plan, so its start can't be moved."

test "a withdrawal and a move are refused with the reason, whether the screen is old or new" {
  play(() => {
    (agency, ids) = handover_plan()
    day_before = agency.on_day("2027-03-31")
    (old_withdrawal, old_status) =
      (withdrawing(day_before.ann, ids.plan, ids.anns), status_seen(day_before.pat, ids.plan))

    us = day_before.on_day("2027-04-01")
    for withdrawal in [old_withdrawal, withdrawing(us.ann, ids.plan, ids.anns)] {
      expect us.ann.send(withdrawal) fails e and e.message == no_withdrawal
    }

    for status in [old_status, status_seen(us.pat, ids.plan)] {
      expect us.pat.send(Server.plans.move_start(status, month("2028-01"), 0)) fails e
        and e.message == no_move
    }

    expect us.committed_to(ids.plan) == [ids.anns]
  })
}

test "marking an overdue contract as extended hands it over, even for a screen that missed it" {
  play(() => {
    (us, ids) = overdue_plan()
    (withdrawal, status) = (withdrawing(us.ann, ids.plan, ids.anns), status_seen(us.pat, ids.plan))
    us.mark(ids.anns)
    expect us.ann.send(withdrawal) fails e and e.message == no_withdrawal
    expect us.pat.send(Server.plans.move_start(status, month("2028-01"), 0)) fails e
      and e.message == no_move
    expect us.pat.send(Server.plans.remove(status)) fails e and e.code == "changed_elsewhere"
    expect us.committed_to(ids.plan) == [ids.anns]
  })
}

test "no refusal advises withdrawing a contract that has handed over" {
  play(() => {
    (agency, ids) = handover_plan()
    us = agency.on_day("2027-04-01")
    refusal = "This contract has handed over to “Joint paper”, so it can't be removed, extended or given other terms."
    expect us.change(ids.anns, it => { it.yearly_value = 1 }) fails e and e.message == refusal
    expect us.mark(ids.anns) fails e and e.message == refusal
    expect us.ann.send(removing(us.ann, ids.anns)) fails e and e.message == refusal
  })
}

test "a deletion is refused if a second contract has handed over since its screen was drawn" {
  play(() => {
    (agency, ids) = april_plan(anns_extensions: [1])
    agency.move(ids.plan, "2027-05")
    pads = agency.add_anns(agency.paper_contract("Pads", 1, "2027-04-30", []))
    for id in [ids.anns, pads] { agency.commit(ids.plan, id) }

    us = agency.on_day("2027-05-01")
    status = status_seen(us.pat, ids.plan)
    us.mark(ids.anns)
    expect us.pat.send(Server.plans.remove(status)) fails e and e.code == "changed_elsewhere"
    us.delete_plan(ids.plan)
  })
}

test "a plan that has begun with no handover can be moved, even from a screen that's older" {
  play(() => {
    (agency, ids) = handover_plan()
    agency.withdraw_anns(ids)
    status = status_seen(agency.pat, ids.plan)
    us = agency.on_day("2027-04-01")
    us.pat.send(Server.plans.move_start(status, month("2028-01"), 500_000))
    expect status_seen(us.pat, ids.plan).value.start == month("2028-01")
  })
}

test "when a late extension, a withdrawal and a move arrive together, a handover is never lost" {
  play(() => {
    (us, ids) = overdue_plan()
    (mark, withdrawal) = (marking(us.ann, ids.anns), withdrawing(us.ann, ids.plan, ids.anns))
    move = us.moving(ids.plan, month("2028-01"))
    replies = simulate(only: [], () => tasks.map_index(3, i => match i {
      0 => us.ann.post_call(mark)
      1 => us.ann.post_call(withdrawal)
      else => us.pat.post_call(move)
    }))

    // Whichever comes first stops the other two, except that nothing stops the extension.
    (has_withdrawn, has_moved) = (replies[1].status() == 200, replies[2].status() == 200)
    expect replies[0].status() == 200 and replies.all(reply => reply.status() < 500)
    expect not (has_withdrawn and has_moved)

    status = status_seen(us.pat, ids.plan).value
    expect status.start == month(if has_moved { "2028-01" } else { "2027-05" })
    expect status.handovers == if has_withdrawn or has_moved { 0 } else { 1 }
    expect status.committed.size == status.handovers
  })
}

test "a notice can be corrected up to a handover, and not after" {
  play(() => {
    (agency, ids) = handover_plan()
    day_before = agency.on_day("2027-03-31")
    day_before.set_notice(ids.anns, 30)
    us = day_before.on_day("2027-04-01")
    expect us.set_notice(ids.anns, 0) fails e
      and e.message.contains("has handed over to “Joint paper”")
  })
}

// ## On the screens

test "on the day before the start, a contract is still committed, and can be withdrawn"
    with test_tabs {
  play(() => {
    (us, ids) = handover_plan()
    tab = us.on_last_night().ann.open_tab("/plans/{ids.plan}")
    expect own_badges(tab) == ["Committed"]
      and column(tab, "Status") == ["Doesn't fit", "Committed"]
    tab.click("Withdraw Copier paper")
    expect stats(tab)[2] == "$0"
  })
}

test "a contract that has handed over still counts, and offers no way out" with test_tabs {
  play(() => {
    (us, ids) = handover_plan()
    tab = us.on_day("2027-04-01").ann.open_tab("/plans/{ids.plan}")
    expect own_badges(tab) == ["Handed over"] and not tab.is_visible("Withdraw Copier paper")
    expect column(tab, "Status") == ["Doesn't fit", "Handed over"]
    expect stats(tab)[1..3] == ["$400,000", "$400,000"]

    tab.visit("/contracts/{ids.anns}")
    expect tab.is_visible("Handed over to Joint paper")
      and not tab.has_text(css("main"), "withdraw")
    expect not tab.is_visible("Remove") and not tab.is_visible(mark_button)
    tab.click("Joint paper")
    expect tab.address() == "/plans/{ids.plan}"
  })
}

test "a Withdraw that was drawn before midnight is refused after it" with test_tabs {
  play(() => {
    (us, ids) = handover_plan()
    tab = us.on_last_night().ann.open_tab("/plans/{ids.plan}")
    wait(1m)
    tab.click("Withdraw Copier paper")
    expect tab.has_text(css("body"), "has handed over to “Joint paper”, so it can't be withdrawn.")
    expect own_badges(tab) == ["Handed over"] and stats(tab)[2] == "$400,000"
  })
}

test "an overdue contract can be withdrawn once the plan has begun" with test_tabs {
  play(() => {
    (us, ids) = overdue_plan()
    tab = us.ann.open_tab("/plans/{ids.plan}")
    expect own_badges(tab) == ["Extension overdue"]
    tab.click("Withdraw Copier paper")
    expect own_badges(tab) == ["Ended"]
  })
}

test "an overdue contract hands over when it's marked as extended" with test_tabs {
  play(() => {
    (us, ids) = overdue_plan()
    tab = us.ann.open_tab("/contracts/{ids.anns}")
    expect tab.is_visible("Committed to Joint paper")
    press_mark(tab)
    expect tab.is_visible("Handed over to Joint paper")
    tab.click("Joint paper")
    expect own_badges(tab) == ["Handed over"] and stats(tab)[2] == "$400,000"
    expect not tab.is_visible("Withdraw Copier paper")
  })
}

test "a plan's card suggests a move, and its screen makes one, as long as nothing has handed over"
    with test_tabs {
  (is_overdue, hint) = each(
    (false, "January 2028 would bring $100,000 more."),
    (true, "January 2028 would bring $500,000 more."),
  )
  play(() => {
    (us, ids) = if is_overdue { overdue_plan() } else { handover_plan() }
    tab = (if is_overdue { us } else { us.on_last_night() }).pat.open_tab("/")
    expect tab.texts(css(".hint")) == [hint]

    tab.visit("/plans/{ids.plan}?month=2028-01")
    expect not tab.is_visible(no_move)
    tab.click("Move the start to January 2028")
    tab.click("Move it")
    expect stats(tab) == ["January 2028", "$500,000", "$0", "January 2028"]
  })
}

test "after a handover, months can still be tried, but no move is offered or suggested"
    with test_tabs {
  play(() => {
    (us, ids) = handover_plan()
    tab = us.on_day("2027-04-01").pat.open_tab("/")
    expect tab.texts(css(".plan-card h2")) == ["Joint paper"] and tab.count(css(".hint")) == 0

    tab.visit("/plans/{ids.plan}")
    tab.type("Month to try", "January 2028")
    expect amount_tried(tab) == "$500,000 a year"
    expect stats(tab) == ["April 2027", "$400,000", "$400,000", "January 2028"]
    expect tab.is_visible(no_move) and not tab.has_text(css("main"), "Move the start")
  })
}

test "a move that was offered before midnight is refused after it" with test_tabs {
  play(() => {
    (us, ids) = handover_plan()
    tab = us.on_last_night().pat.open_tab("/plans/{ids.plan}?month=2028-01")
    tab.click("Move the start to January 2028")
    wait(1m)
    tab.click("Move it")
    expect stats(tab)[..3] == ["April 2027", "$400,000", "$400,000"]
    expect tab.is_visible(no_move) and not tab.has_text(css("main"), "Move the start")
  })
}

// Returns what the question says below its title.
fn press_delete(tab: BrowserTab) -> List<Text> {
  tab.click("More actions")
  tab.click("Delete")
  tab.texts(css("dialog[open] p"))
}

const one_handover = "This plan has begun, and 1 contract worth $400,000 a year has handed over to it. Deleting it can't be undone. It has 1 commitment. The departments' contracts stay as they are."

test "deleting a plan undoes a handover, once the planner has been told what that means"
    with test_tabs {
  play(() => {
    (agency, ids) = handover_plan()
    us = agency.on_day("2027-04-01")
    pat = us.pat.open_tab("/plans/{ids.plan}")
    expect press_delete(pat) == [one_handover]
    pat.click("Cancel")
    pat.reload()
    expect column(pat, "Status") == ["Doesn't fit", "Handed over"] and stats(pat)[2] == "$400,000"

    _ = press_delete(pat)
    pat.click("Delete it")
    ann = us.ann.open_tab("/contracts/{ids.anns}")
    expect ann.has_text(css("main"), "This contract has ended")
    press_mark(ann)
    expect stats(ann)[1] == "Mar 31, 2028"
  })
}

test "a question that was asked before midnight doesn't delete a handover after it" with test_tabs {
  play(() => {
    (agency, ids) = handover_plan()
    us = agency.on_last_night()
    tab = us.pat.open_tab("/plans/{ids.plan}")
    expect press_delete(tab)
      == ["It has 1 commitment. The departments' contracts stay as they are."]
    wait(1m)
    tab.click("Delete it")
    expect us.committed_to(ids.plan) == [ids.anns]

    expect press_delete(tab) == [one_handover]
    tab.click("Delete it")
    expect tab.is_visible("There are no plans yet")
  })
}

test "the question counts each handover, and no contract that's overdue or wasn't committed"
    with test_tabs {
  play(() => {
    (us, ids) = handover_plan()
    us.move(ids.plan, "2027-05")
    _ = us.add_bos(us.paper_contract("Labels", 100, "2027-04-30", []))
    for (value, ends_on) in [(7_000, "2027-04-30"), (50_000, "2027-04-30"), (900, "2027-03-31")] {
      id = us.add_bos(us.paper_contract("Pads", value, ends_on, [1]))
      us.bo.send(committing(us.bo, ids.plan, id))
    }

    expect press_delete(us.on_day("2027-05-01").pat.open_tab("/plans/{ids.plan}")) == [
      "This plan has begun, and 2 contracts worth $57,000 a year have handed over to it. Deleting it can't be undone. It has 3 commitments. The departments' contracts stay as they are.",
    ]
  })
}

test "the question says that a plan has begun, even if nothing has handed over" with test_tabs {
  play(() => {
    (us, ids) = overdue_plan()
    expect press_delete(us.pat.open_tab("/plans/{ids.plan}")) == [
      "This plan has begun, and no contract has handed over to it. Deleting it can't be undone. It has 1 commitment. The departments' contracts stay as they are.",
    ]
  })
}
