// What the server keeps of a "Mark as extended", and when it undoes one.
import calls { Seen }
import tasks
import server/scenarios
import ../share/calendar { date }
import ../share/term { Extensions }
import ./agency {
  ending, mark_seen, marked, marking, notice_plan, open_agency, overdue_plan, removing, status_seen,
  undoing,
}
import ./contracts { Marked }
import ./main { play }
import ./users { invited, signed_in }

with scenarios

test "a contract's latest mark outlasts a restart, and is sent only to its department's buyers" {
  play(() => {
    (agency, ids) = notice_plan()
    _ = invited("cy", department_id: agency.health)
    expect marked(agency.ann, ids.anns) is none
    agency.mark(ids.anns)
    expect marked(agency.ann, ids.anns)?.ended_on == date("2027-06-30")
    agency.mark(ids.anns)

    us = agency.on_day("2027-03-15")
    expect marked(signed_in("cy"), ids.anns)?.ended_on == date("2028-06-30")
    for other in [us.bo, us.pat, us.admin] {
      expect marked(other, ids.anns) is none
      expect other.send(Server.contracts.list()).all(it => it.marked is none)
    }

    us.ann.send(removing(us.ann, ids.anns))
  })
}

test "editing the last day or the extensions ends a mark, even if they're edited back" {
  edited =
    each(ending("2028-07-31", [6], notice_days: 90), ending("2028-06-30", [9], notice_days: 90))
  play(() => {
    (us, ids) = notice_plan()
    us.mark(ids.anns)
    old_undo = undoing(us.ann, ids.anns)
    for dates in [edited, us.term_of(ids.anns)] {
      us.change(ids.anns, it => { it.term = dates })
      expect marked(us.ann, ids.anns) is none and us.ann.post_call(old_undo).status() == 400
    }
  })
}

// A short month moves the day, and two marks can take a contract past the years that can be typed.
test "an undo gives back exactly the dates from before the latest mark, once" {
  (ends_on, extensions, marks, marked_end): (Str, Extensions, Int, Str) = each(
    ("2028-01-30", [1, 1], 1, "2028-02-29"),
    ("2027-06-30", [12, 6], 2, "2028-12-31"),
    ("2099-12-31", [12, 6], 2, "2101-06-30"),
    ("2000-01-01", [120], 1, "2010-01-01"),
  )
  play(() => {
    us = open_agency()
    id = us.add_anns(us.paper_contract("Pads", 1, ends_on, extensions))
    for _ in 1..marks { us.mark(id) }
    before = us.term_of(id)
    us.mark(id)
    expect us.term_of(id).ends_on == date(marked_end)

    undo = undoing(us.ann, id)
    us.ann.send(undo)
    expect us.ann.post_call(undo).status() == 400
    expect us.term_of(id) == before and marked(us.ann, id) is none
  })
}

test "nobody else undoes a mark, and a contract that has none can't be given one to undo" {
  play(() => {
    (us, ids) = notice_plan()
    us.mark(ids.anns)
    seen = mark_seen(us.ann, ids.anns)
    for other in [us.bo, us.pat, us.admin] {
      expect other.send(Server.contracts.undo_mark(seen)) fails e and e.kind is :forbidden
    }

    borrowed = Seen.of(Marked { ..seen.value, contract_id: ids.bos })
    expect us.bo.post_call(Server.contracts.undo_mark(borrowed)).status() == 400
    expect [ids.anns, ids.bos].map(id => us.term_of(id).ends_on)
      == [date("2028-06-30"), date("2027-12-31")]
  })
}

test "an Undo for one mark is refused for a later one, even if that has the same dates" {
  was_undone = each(true, false)
  play(() => {
    (us, ids) = notice_plan()
    us.mark(ids.anns)
    undo = undoing(us.ann, ids.anns)
    if was_undone { us.ann.send(undo) }
    us.mark(ids.anns)
    expect us.ann.send(undo) fails e and e.message.contains("dates have changed")
    expect us.term_of(ids.anns).ends_on
      == date(if was_undone { "2028-06-30" } else { "2028-12-31" })
  })
}

test "a notice and a commitment that came since an Undo was shown don't stop it, and are kept" {
  play(() => {
    (us, ids) = notice_plan()
    us.mark(ids.anns)
    undo = undoing(us.ann, ids.anns)
    us.set_notice(ids.anns, 365)
    us.commit_anns(ids)
    status = status_seen(us.pat, ids.plan).value
    us.ann.send(undo)
    expect us.term_of(ids.anns) == ending("2027-06-30", [12, 6], notice_days: 365)
    expect status_seen(us.pat, ids.plan).value == status and status.committed == [ids.anns]
  })
}

test "a mark that hands a contract over isn't undone until its plan is deleted" {
  play(() => {
    (us, ids) = overdue_plan()
    us.mark(ids.anns)
    undo = undoing(us.ann, ids.anns)
    expect us.ann.send(undo) fails e and e.message.contains("has handed over to “Joint paper”")
    expect status_seen(us.pat, ids.plan).value.handovers == 1

    us.delete_plan(ids.plan)
    us.ann.send(undo)
    expect us.term_of(ids.anns).ends_on == date("2027-03-31")
  })
}

test "of two undos and a second mark at once, just one is saved" {
  play(() => {
    (us, ids) = notice_plan()
    cy = invited("cy", department_id: us.health)
    us.mark(ids.anns)
    (undo, second_mark) = (undoing(us.ann, ids.anns), marking(us.ann, ids.anns))
    statuses = simulate(only: [], () => tasks.map_index(3, i => match i {
      0 => us.ann.post_call(second_mark).status()
      1 => us.ann.post_call(undo).status()
      else => cy.post_call(undo).status()
    }))

    expect statuses.count(it => it == 200) == 1 and statuses.all(it => it < 500)
    expect us.term_of(ids.anns).ends_on
      == date(if statuses[0] == 200 { "2028-12-31" } else { "2027-06-30" })
  })
}
