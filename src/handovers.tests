// What the server accepts once a plan has begun.
import tasks
import server/scenarios
import ../share/calendar { month }
import ./agency {
  april_plan, handover_plan, marking, overdue_plan, removing, status_seen, withdrawing,
}
import ./main { play }
import ./plans

with scenarios

const no_withdrawal = "That contract has handed over to “Joint paper”, so it can't be withdrawn."
const no_move = "A contract has handed over to this plan, so its start can't be moved."

test "a withdrawal and a move are refused with the reason, whether the screen is old or new" {
  play(() => {
    (agency, ids) = handover_plan()
    eve = agency.on_day("2027-03-31")
    (old_withdrawal, old_status) =
      (withdrawing(eve.ann, ids.plan, ids.anns), status_seen(eve.pat, ids.plan))

    us = eve.on_day("2027-04-01")
    for withdrawal in [old_withdrawal, withdrawing(us.ann, ids.plan, ids.anns)] {
      expect us.ann.send(withdrawal) fails e and e.message == no_withdrawal
    }

    for status in [old_status, status_seen(us.pat, ids.plan)] {
      expect us.pat.send(Server.plans.move_start(status, month("2028-01"), 0)) fails e
        and e.message == no_move
    }

    expect us.committed_to(ids.plan) == [ids.anns]
  })
}

test "marking an overdue contract as extended hands it over, even for a screen that missed it" {
  play(() => {
    (us, ids) = overdue_plan()
    (withdrawal, status) = (withdrawing(us.ann, ids.plan, ids.anns), status_seen(us.pat, ids.plan))
    us.mark(ids.anns)
    expect us.ann.send(withdrawal) fails e and e.message == no_withdrawal
    expect us.pat.send(Server.plans.move_start(status, month("2028-01"), 0)) fails e
      and e.message == no_move
    expect us.pat.send(Server.plans.remove(status)) fails e and e.code == "changed_elsewhere"
    expect us.committed_to(ids.plan) == [ids.anns]
  })
}

test "no refusal advises withdrawing a contract that has handed over" {
  play(() => {
    (agency, ids) = handover_plan()
    us = agency.on_day("2027-04-01")
    refusal = "This contract has handed over to “Joint paper”, so it can't be removed, extended or given other terms."
    expect us.change(ids.anns, it => { it.yearly_value = 1 }) fails e and e.message == refusal
    expect us.mark(ids.anns) fails e and e.message == refusal
    expect us.ann.send(removing(us.ann, ids.anns)) fails e and e.message == refusal
  })
}

test "a deletion is refused if a second contract has handed over since its screen was drawn" {
  play(() => {
    (agency, ids) = april_plan(anns_extensions: [1])
    agency.move(ids.plan, "2027-05")
    pads = agency.add_anns(agency.paper_contract("Pads", 1, "2027-04-30", []))
    for id in [ids.anns, pads] { agency.commit(ids.plan, id) }

    us = agency.on_day("2027-05-01")
    status = status_seen(us.pat, ids.plan)
    us.mark(ids.anns)
    expect us.pat.send(Server.plans.remove(status)) fails e and e.code == "changed_elsewhere"
    us.delete_plan(ids.plan)
  })
}

test "a plan that has begun with no handover can be moved, even from a screen that's older" {
  play(() => {
    (agency, ids) = handover_plan()
    agency.withdraw_anns(ids)
    status = status_seen(agency.pat, ids.plan)
    us = agency.on_day("2027-04-01")
    us.pat.send(Server.plans.move_start(status, month("2028-01"), 500_000))
    expect status_seen(us.pat, ids.plan).value.start == month("2028-01")
  })
}

test "when a late extension, a withdrawal and a move arrive together, a handover is never lost" {
  play(() => {
    (us, ids) = overdue_plan()
    (mark, withdrawal) = (marking(us.ann, ids.anns), withdrawing(us.ann, ids.plan, ids.anns))
    move = us.moving(ids.plan, month("2028-01"))
    replies = simulate(only: [], () => tasks.map_index(3, i => match i {
      0 => us.ann.post_call(mark)
      1 => us.ann.post_call(withdrawal)
      else => us.pat.post_call(move)
    }))

    // Whichever comes first stops the other two, except that nothing stops the extension.
    (has_withdrawn, has_moved) = (replies[1].status() == 200, replies[2].status() == 200)
    expect replies[0].status() == 200 and replies.all(reply => reply.status() < 500)
    expect not (has_withdrawn and has_moved)

    status = status_seen(us.pat, ids.plan).value
    expect status.start == month(if has_moved { "2028-01" } else { "2027-05" })
    expect status.handovers == if has_withdrawn or has_moved { 0 } else { 1 }
    expect status.committed.size == status.handovers
  })
}

test "a notice can be corrected up to a handover, and not after" {
  play(() => {
    (agency, ids) = handover_plan()
    eve = agency.on_day("2027-03-31")
    eve.set_notice(ids.anns, 30)
    us = eve.on_day("2027-04-01")
    expect us.set_notice(ids.anns, 0) fails e
      and e.message.contains("has handed over to “Joint paper”")
  })
}
