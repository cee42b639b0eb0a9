import server/scenarios
import ../share/calendar { month }
import ./agency { paper_plan, status_seen }
import ./main { play }
import ./users { invited }

with scenarios

test "a buyer can't make or change a plan, and a stranger can't see one" {
  play(() => {
    (us, ids) = paper_plan()
    (seen, start) = (status_seen(us.ann, ids.plan), month("2029-01"))
    expect us.ann.send(Server.plans.add("Mine", us.paper, start)) fails e and e.kind is :forbidden
    expect us.ann.send(Server.plans.move_start(seen, start, 400_000)) fails e
      and e.kind is :forbidden
    expect us.ann.send(Server.plans.remove(seen)) fails e and e.kind is :forbidden
    expect us.ann.send(Server.plans.rename(ids.plan, Edit.of("Joint paper", "Mine"))) fails e
      and e.kind is :forbidden

    stranger = invited("cy")
    expect stranger.send(Server.plans.list()) fails e and e.kind is :forbidden
    expect stranger.send(Server.plans.one(ids.plan)) fails e and e.kind is :forbidden
  })
}

test "a plan can start next month, but not this one" {
  play(() => {
    (us, ids) = paper_plan()
    refusal = "Choose a month that hasn't begun yet."
    expect us.add_plan("Now", "2027-03") fails e and e.message == refusal
    expect us.move(ids.plan, "2027-03") fails e and e.message == refusal
    us.move(ids.plan, "2027-04")
  })
}

test "deleting a plan frees its contracts, once the planner has seen what's committed" {
  play(() => {
    (us, ids) = paper_plan()
    behind = status_seen(us.pat, ids.plan)
    us.commit_anns(ids)
    expect us.pat.send(Server.plans.remove(behind)) fails e and e.code == "changed_elsewhere"
    us.delete_plan(ids.plan)
    expect us.ann.send(Server.contracts.one(ids.anns)).committed_to is none
  })
}
