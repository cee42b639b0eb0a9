// What happens to a press that arrives after someone else has changed what it was about.
import test_tabs { css }
import server/scenarios { wait }
import ./agency { offer_seen, paper_plan }
import ./commitments
import ./main { play }
import ./people { invited }

with scenarios, test_tabs

test "a withdrawal that arrives late doesn't undo a colleague's newer commitment" {
  play(() => {
    (us, ids) = paper_plan()
    (cy, _) = invited("cy", department_id: us.health)
    us.ann.send(Server.commitments.commit(offer_seen(us.ann, ids.plan, ids.anns)))
    tab = us.ann.open_tab("/plans/{ids.plan}")
    tab.set_network(:late_request(5s))
    tab.click("Withdraw Copier paper")
    cy.send(Server.commitments.withdraw(offer_seen(cy, ids.plan, ids.anns)))
    cy.send(Server.commitments.commit(offer_seen(cy, ids.plan, ids.anns)))
    wait(20s)
    expect us.committed_to(ids.plan) == [ids.anns]
    expect tab.has_text(css("body"), "has changed since you saw it")
  })
}
