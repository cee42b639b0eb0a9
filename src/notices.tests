// Entering a contract's notice, and correcting it.
import tasks
import test_tabs { css }
import server/scenarios { wait }
import ./agency {
  changing, committing, ending, handover_plan, notice_plan, offer_seen, open_agency,
}
import ./main { play }
import ./screens { enter_contract, notice_field, stats }

with scenarios, test_tabs

test "a new contract has the notice that was typed, and blank means 0" {
  (typed, shown) = each(("", "0 days"), ("1", "1 day"), ("365", "365 days"))
  play(() => {
    tab = open_agency().ann.open_tab("/contracts/new")
    enter_contract(tab)
    tab.type(notice_field, typed)
    tab.click("Add an extension")
    expect tab.texts(css("output")) == ["to Jun 30, 2028"]
    tab.click("Add contract")
    expect stats(tab)[3] == shown
  })
}

test "a notice that isn't 0 to 365 whole days is refused at its field" {
  play(() => {
    (us, ids) = notice_plan()
    tab = us.ann.open_tab("/contracts/{ids.anns}/edit")
    tab.type(notice_field, each("-1", "366", "1.5", "soon"))
    tab.click("Save")
    expect tab.attribute(notice_field, "aria-invalid") == "true"
    expect us.term_of(ids.anns).notice_days == 90
  })
}

test "the server refuses such a notice too" {
  (notice, status) = each(("-1", 400), ("366", 400), ("1.5", 400), ("365", 200))
  play(() => {
    us = open_agency()
    template = `{"entered":{"department_id":"OWNER","details":{"title":"Pads","supplier":"Northmill","category_id":"ID","yearly_value":1,"term":{"ends_on":"2027-06-30","notice_days":DAYS}}}}`
    body = template.replace("OWNER", us.health).replace("ID", us.paper).replace("DAYS", notice)
    expect us.ann.post("/_calls/contracts/add", body).status() == status
  })
}

test "only its own buyers correct a committed contract's notice, and the commitment stays" {
  (typed, saved) = each(("121", 121), ("", 0))
  play(() => {
    (us, ids) = notice_plan()
    us.commit_anns(ids)
    committed_at = offer_seen(us.ann, ids.plan, ids.anns).value.committed_at
    change = changing(us.ann, ids.anns, it => { it.term.notice_days = 30 })
    for other in [us.bo, us.pat, us.admin] {
      expect other.send(change) fails e and e.kind is :forbidden
    }

    tab = us.ann.open_tab("/contracts/{ids.anns}/edit")
    tab.type(notice_field, typed)
    tab.click("Save")
    offer = offer_seen(us.ann, ids.plan, ids.anns).value
    expect offer.terms.term.notice_days == saved and offer.committed_at == committed_at
  })
}

test "a notice can be corrected up to a handover, and not after" {
  play(() => {
    (agency, ids) = handover_plan()
    eve = agency.on_day("2027-03-31")
    eve.set_notice(ids.anns, 30)
    us = eve.on_day("2027-04-01")
    expect us.set_notice(ids.anns, 0) fails e
      and e.message.contains("has handed over to “Joint paper”")
  })
}

test "a Commit is refused if a colleague has changed the notice since its screen was drawn" {
  play(() => {
    (us, ids) = notice_plan()
    tab = us.ann.open_tab("/plans/{ids.plan}")
    tab.set_network(:late_request(5s))
    tab.click("Commit Copier paper")
    us.set_notice(ids.anns, 60)
    wait(20s)
    expect tab.has_text(css("body"), "has changed since you saw it")
    expect us.committed_to(ids.plan).is_empty()
  })
}

test "one buyer's notice and another's dates are both kept" {
  is_notice_mine = each(true, false)
  has_page_heard = each(true, false)
  play(() => {
    (us, ids) = notice_plan()
    tab = us.ann.open_tab("/contracts/{ids.anns}/edit")
    if is_notice_mine {
      tab.type(notice_field, "60")
      us.change(ids.anns, it => { it.term.extensions = [12, 9] })
    } else {
      tab.type("Extension 2, in months", "9")
      us.set_notice(ids.anns, 60)
    }

    if has_page_heard { wait(20s) }
    tab.click("Save")
    expect tab.address() == "/contracts/{ids.anns}/edit" and tab.count(css(".form-error")) == 1
    tab.click("Save")
    expect us.term_of(ids.anns) == ending("2027-06-30", [12, 9], notice_days: 60)
  })
}

test "an extension keeps the notice, which can be corrected even past 2099" {
  play(() => {
    us = open_agency()
    id = us.add_anns(us.paper_contract("Pads", 1, "2099-12-31", [12, 6], notice_days: 90))
    us.mark(id)
    expect us.term_of(id).notice_days == 90
    us.set_notice(id, 30)
    expect us.term_of(id) == ending("2100-12-31", [6], notice_days: 30)
  })
}

test "when a contract is committed just as its notice is lengthened, neither undoes the other" {
  play(() => {
    (us, ids) = notice_plan()
    commitment = committing(us.ann, ids.plan, ids.anns)
    lengthening = changing(us.ann, ids.anns, it => { it.term.notice_days = 122 })
    replies = simulate(only: [], () => tasks.map_index(2, i => {
      if i == 0 { us.ann.post_call(commitment) } else { us.ann.post_call(lengthening) }
    }))

    expect replies[1].status() == 200 and replies[0].status() < 500
    expect us.term_of(ids.anns).notice_days == 122
    expect us.committed_to(ids.plan).size == if replies[0].status() == 200 { 1 } else { 0 }
  })
}
