import server/scenarios { anonymous, kill, start }
import ./agency { adding, changing, ending, marking, open_agency, removing }
import ./main { play }
import ./naming { Named }
import ./users { invited }

with scenarios

test "a contract is added once, even if it's sent again after a crash" {
  play(() => {
    us = open_agency()
    same_call = us.ann.with_header("idempotency-key", "k1")
    details = us.paper_contract("Copier paper", 400_000, "2027-06-30", [12, 6])
    _ = same_call.send(adding(us.health, details))
    kill()
    start([])
    _ = same_call.send(adding(us.health, details))
    expect us.ann.send(Server.contracts.list()).map(it => it.details) == [details]
  })
}

test "only a department's own buyers change its contracts" {
  play(() => {
    us = open_agency()
    details = us.paper_contract("Copier paper", 400_000, "2027-06-30", [12])
    id = us.add_anns(details)
    change = changing(us.ann, id, it => { it.yearly_value = 1 })
    (mark, removal) = (marking(us.ann, id), removing(us.ann, id))
    for other in [us.bo, us.pat, us.admin] {
      expect other.send(adding(us.health, details)) fails e and e.kind is :forbidden
      expect other.send(change) fails e and e.kind is :forbidden
      expect other.send(mark) fails e and e.kind is :forbidden
      expect other.send(removal) fails e and e.kind is :forbidden
    }

    colleague = invited("cy", department_id: us.health)
    colleague.send(removal)
  })
}

test "a stranger sees no contracts" {
  play(() => {
    us = open_agency()
    id = us.add_anns(us.paper_contract("Copier paper", 1, "2027-06-30", []))
    newcomer = invited("cy")
    expect anonymous().send(Server.contracts.list()) fails e and e.kind is :signed_out
    expect newcomer.send(Server.contracts.list()) fails e and e.kind is :forbidden
    expect newcomer.send(Server.contracts.one(id)) fails e and e.kind is :forbidden
  })
}

test "extensions are recorded in order, and a screen that's behind can't take a second" {
  play(() => {
    us = open_agency()
    id = us.add_anns(us.paper_contract("Copier paper", 1, "2027-06-30", [12, 6]))
    first_mark = marking(us.ann, id)
    us.ann.send(first_mark)
    expect us.ann.send(first_mark) fails e and e.code == "changed_elsewhere"
    expect us.term_of(id) == ending("2028-06-30", [6])

    us.mark(id)
    expect us.mark(id) fails e and e.message == "That contract has no extensions left."
  })
}

test "a contract needs a category, which then can't be removed" {
  play(() => {
    us = open_agency()
    details = us.paper_contract("Copier paper", 1, "2027-06-30", [])
    expect us.add_anns(Details { ..details, category_id: "gone" }) fails e
      and e.message == "Choose a category from the list."
    _ = us.add_anns(details)
    removal = Server.categories.remove(Seen.of(Named { id: us.paper, name: "Paper" }))
    expect us.pat.send(removal) fails e and e.message.contains("still has contracts")
  })
}

test "the server refuses a notice that isn't 0 to 365 whole days" {
  (notice, status) = each(("-1", 400), ("366", 400), ("1.5", 400), ("365", 200))
  play(() => {
    us = open_agency()
    template = `{"entered":{"department_id":"OWNER","details":{"title":"Pads","supplier":"Northmill","category_id":"ID","yearly_value":1,"term":{"ends_on":"2027-06-30","notice_days":DAYS}}}}`
    body = template.replace("OWNER", us.health).replace("ID", us.paper).replace("DAYS", notice)
    expect us.ann.post("/_calls/contracts/add", body).status() == status
  })
}

test "an extension keeps the notice, which can be corrected even past 2099" {
  play(() => {
    us = open_agency()
    id = us.add_anns(us.paper_contract("Pads", 1, "2099-12-31", [12, 6], notice_days: 90))
    us.mark(id)
    expect us.term_of(id).notice_days == 90
    us.set_notice(id, 30)
    expect us.term_of(id) == ending("2100-12-31", [6], notice_days: 30)
  })
}
