// Which rows each person gets, and in what order.
import server/scenarios { TestClient, anonymous }
import ../share/calendar { month }
import ./agency { notice_plan, open_agency, overdue_plan }
import ./categories
import ./main { play }
import ./plans
import ./users { invited, signed_in }

with scenarios

fn lines(person: TestClient) -> List<Text> {
  person.send(Server.due.list()).rows
    .map(row => "{row.deadline} {row.title}: {row.plans.map(it => copy it.name).join(", ")}")
}

test "a buyer gets their own department's rows, planners and admins get all, and strangers none" {
  play(() => {
    (us, _) = notice_plan(bos_notice: 280)
    (anns, bos) = ("2027-04-01 Copier paper: Joint paper", "2027-03-26 Court forms: Joint paper")
    expect lines(us.ann) == [anns] and lines(us.bo) == [bos] and lines(signed_in("eve")).is_empty()
    expect lines(us.pat) == [bos, anns] and lines(us.admin) == [bos, anns]
    expect [us.ann, us.bo, us.pat, us.admin].map(it => it.send(Server.due.count_pressing()))
      == [0, 1, 1, 1]

    newcomer = invited("cy")
    expect anonymous().send(Server.due.list()) fails e and e.kind is :signed_out
    expect anonymous().send(Server.due.count_pressing()) fails e and e.kind is :signed_out
    expect newcomer.send(Server.due.list()) fails e and e.kind is :forbidden
    expect newcomer.send(Server.due.count_pressing()) fails e and e.kind is :forbidden
  })
}

test "a contract is listed once, with each plan that it can join, or just the one that has it" {
  play(() => {
    (us, ids) = notice_plan(bos_notice: 274)
    second = us.add_plan("Second lot", "2029-01")
    fuel = us.pat.send(Server.categories.add("Fuel"))
    _ = us.pat.send(Server.plans.add("Joint fuel", fuel, month("2028-07")))
    bos = "2027-04-01 Court forms: Joint paper"
    expect lines(us.pat) == ["2027-04-01 Copier paper: Joint paper, Second lot", bos]

    us.commit(second, ids.anns)
    expect lines(us.pat) == ["2027-04-01 Copier paper: Second lot", bos]

    us.delete_plan(second)
    us.move(ids.plan, "2027-07")
    expect lines(us.pat).is_empty()
  })
}

test "the earliest deadline comes first, then the larger value, then the name" {
  play(() => {
    us = open_agency()
    _ = us.add_plan("Joint paper", "2028-07")
    for (title, value, notice_days) in [
      ("Pads", 9, 0), ("Card", 5, 1), ("boxes", 5, 1), ("Toner", 6, 1), ("Wipes", 1, 2),
    ] {
      _ = us.add_anns(us.paper_contract(title, value, "2027-06-30", [12], notice_days: notice_days))
    }

    expect us.ann.send(Server.due.list()).rows.map(it => copy it.title)
      == ["Wipes", "Toner", "boxes", "Card", "Pads"]
  })
}

test "a commitment stays on the list after its contract has ended and its plan has begun" {
  play(() => {
    (us, ids) = overdue_plan()
    expect lines(us.ann) == ["2027-03-31 Copier paper: Joint paper"]
    us.mark(ids.anns)
    expect lines(us.ann).is_empty()
  })
}
