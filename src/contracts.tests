import server/scenarios { anonymous, kill, start }
import ./agency { adding, changing, ending, marking, open_agency, removing }
import ./main { play }
import ./naming { Named }
import ./users { invited }

with scenarios

test "a contract is added once, even if it's sent again after a crash" {
  play(() => {
    us = open_agency()
    same_call = us.ann.with_header("idempotency-key", "k1")
    details = us.paper_contract("Copier paper", 400_000, "2027-06-30", [12, 6])
    _ = same_call.send(adding(us.health, details))
    kill()
    start([])
    _ = same_call.send(adding(us.health, details))
    expect us.ann.send(Server.contracts.list()).map(it => it.details) == [details]
  })
}

test "only a department's own buyers change its contracts" {
  play(() => {
    us = open_agency()
    details = us.paper_contract("Copier paper", 400_000, "2027-06-30", [12])
    id = us.add_anns(details)
    change = changing(us.ann, id, it => { it.yearly_value = 1 })
    (mark, removal) = (marking(us.ann, id), removing(us.ann, id))
    for other in [us.bo, us.pat, us.admin] {
      expect other.send(adding(us.health, details)) fails e and e.kind is :forbidden
      expect other.send(change) fails e and e.kind is :forbidden
      expect other.send(mark) fails e and e.kind is :forbidden
      expect other.send(removal) fails e and e.kind is :forbidden
    }

    colleague = invited("cy", department_id: us.health)
    colleague.send(removal)
  })
}

test "a stranger sees no contracts" {
  play(() => {
    us = open_agency()
    id = us.add_anns(us.paper_contract("Copier paper", 1, "2027-06-30", []))
    newcomer = invited("cy")
    expect anonymous().send(Server.contracts.list()) fails e and e.kind is :signed_out
    expect newcomer.send(Server.contracts.list()) fails e and e.kind is :forbidden
    expect newcomer.send(Server.contracts.one(id)) fails e and e.kind is :forbidden
  })
}

test "extensions are recorded in order, and a screen that's behind can't take a second" {
  play(() => {
    us = open_agency()
    id = us.add_anns(us.paper_contract("Copier paper", 1, "2027-06-30", [12, 6]))
    first_mark = marking(us.ann, id)
    us.ann.send(first_mark)
    expect us.ann.send(first_mark) fails e and e.code == "changed_elsewhere"
    expect us.term_of(id) == ending("2028-06-30", [6])

    us.mark(id)
    expect us.mark(id) fails e and e.message == "That contract has no extensions left."
  })
}

test "a contract needs a category, which then can't be removed" {
  play(() => {
    us = open_agency()
    details = us.paper_contract("Copier paper", 1, "2027-06-30", [])
    expect us.add_anns(Details { ..details, category_id: "gone" }) fails e
      and e.message == "Choose a category from the list."
    _ = us.add_anns(details)
    removal = Server.categories.remove(Seen.of(Named { id: us.paper, name: "Paper" }))
    expect us.pat.send(removal) fails e and e.message.contains("still has contracts")
  })
}
