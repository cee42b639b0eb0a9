import tasks
import server/scenarios { kill, start, wait }
import ../share/calendar { date, month }
import ../share/term { Term }
import ./agency {
  changing, committing, details_seen, ending, notice_plan, paper_plan, removing, status_seen,
  withdrawing,
}
import ./categories
import ./contracts { Details }
import ./main { play }
import ./plans
import ./users { signed_in }

with scenarios

test "only a department's own buyer commits its contract, or withdraws it" {
  play(() => {
    (us, ids) = paper_plan()
    commitment = committing(us.ann, ids.plan, ids.anns)
    for other in [us.bo, us.pat, us.admin] {
      expect other.send(commitment) fails e and e.kind is :forbidden
    }

    us.ann.send(commitment)
    withdrawal = withdrawing(us.ann, ids.plan, ids.anns)
    for other in [us.bo, us.pat, us.admin] {
      expect other.send(withdrawal) fails e and e.kind is :forbidden
    }

    expect us.committed_to(ids.plan) == [ids.anns]
    us.ann.send(withdrawal)
    expect us.committed_to(ids.plan).is_empty()
  })
}

test "moving the start clears that plan's commitments for good, even those that still fit" {
  play(() => {
    (us, ids) = paper_plan()
    other_plan = us.add_plan("Second lot", "2028-07")
    us.commit_anns(ids)
    us.bo.send(committing(us.bo, other_plan, ids.bos))

    us.move(ids.plan, "2028-07")
    expect us.committed_to(ids.plan) == [ids.anns]
    us.move(ids.plan, "2029-01")
    expect us.committed_to(ids.plan).is_empty()
    us.move(ids.plan, "2028-07")
    kill()
    start([])
    expect us.committed_to(ids.plan).is_empty() and us.committed_to(other_plan) == [ids.bos]
  })
}

test "a contract is refused if it doesn't fit, is for something else, or is in another plan" {
  play(() => {
    (us, ids) = paper_plan()
    fuel = us.pat.send(Server.categories.add("Fuel"))
    fuel_plan = us.pat.send(Server.plans.add("Joint fuel", fuel, month("2028-07")))
    early_plan = us.add_plan("Early paper", "2028-01")
    expect us.commit(early_plan, ids.anns) fails e
      and e.message.contains("can't end on the day before")
    expect us.commit(fuel_plan, ids.anns) fails e and e.message.contains("different category")

    us.bo.send(committing(us.bo, early_plan, ids.bos))
    expect us.commit_bos(ids) fails e
      and e.message == "That contract is already committed to “Early paper”."
  })
}

test "when a buyer commits just as the planner moves the start, exactly one of them succeeds" {
  play(() => {
    (us, ids) = paper_plan()
    anns_call = committing(us.ann, ids.plan, ids.anns)
    pats_call = us.moving(ids.plan, month("2029-01"))
    replies = simulate(only: [], () => tasks.map_index(2, i => {
      if i == 0 { us.ann.post_call(anns_call) } else { us.pat.post_call(pats_call) }
    }))

    status = status_seen(us.pat, ids.plan).value
    expect replies.count(reply => reply.status() == 200) == 1
    expect (status.start, status.committed.size)
      == if replies[0].status() == 200 { (month("2028-07"), 1) } else { (month("2029-01"), 0) }
  })
}

test "when a contract is committed to two plans and edited, all at once, just one of those succeeds" {
  play(() => {
    (us, ids) = paper_plan()
    plan_ids = [ids.plan, us.add_plan("Second lot", "2029-01")]
    commits = plan_ids.map(plan_id => committing(us.ann, plan_id, ids.anns))
    cheaper = changing(us.ann, ids.anns, it => { it.yearly_value = 1 })
    replies = simulate(only: [], () => tasks.map_index(3, i => {
      if i == 2 { us.ann.post_call(cheaper) } else { us.ann.post_call(commits[i]) }
    }))

    saved = us.ann.send(Server.contracts.one(ids.anns))
    won = replies.map(reply => reply.status() == 200)
    expect won.count(it => it) == 1 and replies.all(reply => reply.status() < 500)
    expect plan_ids.map(plan_id => us.committed_to(plan_id) == [ids.anns]) == won[..2]
    expect saved.terms.yearly_value == if won[2] { 1 } else { 400_000 }
  })
}

test "a committed contract can be renamed and extended as planned, and nothing else" {
  play(() => {
    (us, ids) = paper_plan()
    us.commit_anns(ids)
    details = details_seen(us.ann, ids.anns)

    // Each of the new terms would still fit the plan's start.
    edits = [
      Details { ..details, yearly_value: 1 },
      Details { ..details, category_id: us.pat.send(Server.categories.add("Fuel")) },
      Details { ..details, term: Term { ..details.term, ends_on: date("2028-06-30") } },
      Details { ..details, term: Term { ..details.term, extensions: [6, 6, 6] } },
      Details { ..details, term: Term { ..details.term, extensions: [12] } },
    ]
    for edited in edits {
      expect us.change(ids.anns, it => { it = edited }) fails e
        and e.message.contains("is committed to “Joint paper”")
    }

    expect us.ann.send(removing(us.ann, ids.anns)) fails e
      and e.message.contains("is committed to “Joint paper”")

    us.change(ids.anns, it => { it.title = "A4" })
    us.mark(ids.anns)
    expect us.mark(ids.anns) fails e and e.message.contains("would overlap")
    expect us.committed_to(ids.plan) == [ids.anns]
  })
}

test "nobody commits to a start that has passed, or commits a contract that has ended" {
  play(() => {
    (us, ids) = paper_plan()
    ended = us.add_anns(us.paper_contract("Pads", 1, "2027-02-28", [16]))
    expect us.commit(ids.plan, ended) fails e and e.message.contains("has ended")

    card = us.add_anns(us.paper_contract("Card", 1, "2027-03-31", []))
    us.move(ids.plan, "2027-04")
    commitment = committing(us.ann, ids.plan, card)
    kill()
    wait(24h * 31)
    start([])
    expect signed_in("ann").send(commitment) fails e
      and e.message == "That plan's start has already passed."
  })
}

test "the latest contract that can be entered can take every extension that it needs" {
  play(() => {
    (us, ids) = paper_plan()
    longest = us.paper_contract("Pads", 1, "2099-12-31", List.filled(10, 120))
    id = us.add_anns(longest)
    us.move(ids.plan, "2200-01")
    us.commit(ids.plan, id)
    for _ in 0..10 { us.mark(id) }

    expect us.term_of(id) == ending("2199-12-31", [])
    us.change(id, it => { it.title = "A4" })
  })
}

test "when a contract is committed just as its notice is lengthened, neither undoes the other" {
  play(() => {
    (us, ids) = notice_plan()
    commitment = committing(us.ann, ids.plan, ids.anns)
    lengthening = changing(us.ann, ids.anns, it => { it.term.notice_days = 122 })
    replies = simulate(only: [], () => tasks.map_index(2, i => {
      if i == 0 { us.ann.post_call(commitment) } else { us.ann.post_call(lengthening) }
    }))

    expect replies[1].status() == 200 and replies[0].status() < 500
    expect us.term_of(ids.anns).notice_days == 122
    expect us.committed_to(ids.plan).size == if replies[0].status() == 200 { 1 } else { 0 }
  })
}
