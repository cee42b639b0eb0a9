// What happens to a press that arrives after someone else has changed what it was about.
import test_tabs { BrowserTab, css }
import server/scenarios { becomes_true, wait }
import ../share/candidates { Standing }
import ./agency { Agency, PaperIds, committing, notice_plan, paper_plan, try_change, withdrawing }
import ./categories
import ./contracts { Details }
import ./main { play }
import ./plans
import ./users { invited }

with scenarios, test_tabs

test "a withdrawal that arrives late doesn't undo a colleague's newer commitment" {
  play(() => {
    (us, ids) = paper_plan()
    cy = invited("cy", department_id: us.health)
    us.commit_anns(ids)
    tab = us.ann.open_tab("/plans/{ids.plan}")
    tab.set_network(:late_request(5s))
    tab.click("Withdraw Copier paper")
    cy.send(withdrawing(cy, ids.plan, ids.anns))
    cy.send(committing(cy, ids.plan, ids.anns))
    wait(20s)
    expect us.committed_to(ids.plan) == [ids.anns]
    expect tab.has_text(css("body"), "has changed since you saw it")
  })
}

// Each of these destroys Ann's contract, or its commitment.
type Decision = withdraw | move_start | delete_plan | remove_contract

// Returns the tab in which it was pressed. The request is still on its way.
fn press_late(us: Agency, ids: PaperIds, decision: Decision) -> BrowserTab {
  (tab, buttons): (BrowserTab, List<Text>) = match decision {
    :withdraw => (us.ann.open_tab("/plans/{ids.plan}"), ["Withdraw Copier paper"])
    :move_start => (
      us.pat.open_tab("/plans/{ids.plan}?month=2029-01"),
      ["Move the start to January 2029", "Move it"],
    )
    :delete_plan => (us.pat.open_tab("/plans/{ids.plan}"), ["More actions", "Delete", "Delete it"])
    :remove_contract => (us.ann.open_tab("/contracts/{ids.anns}"), ["Remove", "Remove it"])
  }

  tab.set_network(:late_request(5s))
  for button in buttons { tab.click(button) }
  tab
}

type Change = rename | write_note | raise_value | refile | commit | withdraw

// A change that's refused does nothing.
fn make_change(us: Agency, ids: PaperIds, change: Change) {
  match change {
    :commit => _ = us.ann.post_call(committing(us.ann, ids.plan, ids.anns))
    :withdraw => us.withdraw_anns(ids)
    :rename => try_change(us.ann, it => { it.title = "{it.title} II" })
    :write_note => try_change(us.ann, it => { it.note = "{it.note} Often late." })
    :raise_value => try_change(us.ann, it => { it.yearly_value += 1 })
    :refile => {
      category_id = us.pat.send(Server.categories.add("Made at {Clock.now()}"))
      try_change(us.ann, it => { it.category_id = category_id })
    }
  }
}

type Stake = contract(Details, is_committed: Bool) | commitment(Standing)

// Returns all that can be seen of what the decision would destroy, or none if that's gone.
fn at_stake(us: Agency, ids: PaperIds, decision: Decision) -> Stake? {
  listed = try us.ann.send(Server.contracts.list()).first_where(it => it.terms.id == ids.anns)
  if decision is :remove_contract {
    return :contract(listed.details, listed.committed_to is not none)
  }

  plan = us.ann.send(Server.plans.one((try listed.committed_to).id))
  :commitment((try plan.candidates.first_where(it => it.terms.id == ids.anns)).standing)
}

fn expect_only_what_was_shown_goes(decision: Decision, changes: [Change]) {
  (us, ids) = paper_plan()
  if decision is not :remove_contract { make_change(us, ids, :commit) }
  shown = at_stake(us, ids, decision)
  _ = press_late(us, ids, decision)
  for change in changes { make_change(us, ids, change) }
  found = at_stake(us, ids, decision)
  wait(20s)
  expect at_stake(us, ids, decision) == if found == shown { none } else { found }
}

test "a late press destroys just what its screen showed, whatever has happened since" (
  decision: Decision,
  changes: [Change; 3],
) {
  set_time_limit(120s)
  play(() => expect_only_what_was_shown_goes(decision, changes))
}

test "a late press spares a commitment that was made again, or a contract that was rewritten" {
  set_time_limit(120s)
  play(
    () => expect_only_what_was_shown_goes(
      each(Decision.withdraw, Decision.move_start, Decision.delete_plan, Decision.remove_contract),
      [:withdraw, :write_note, :commit],
    )
  )
}

test "a Commit is refused if a colleague has changed the notice since its screen was drawn" {
  play(() => {
    (us, ids) = notice_plan()
    tab = us.ann.open_tab("/plans/{ids.plan}")
    tab.set_network(:late_request(5s))
    tab.click("Commit Copier paper")
    us.set_notice(ids.anns, 60)
    wait(20s)
    expect tab.has_text(css("body"), "has changed since you saw it")
    expect us.committed_to(ids.plan).is_empty()
  })
}

test "a commitment that arrives after a move is refused, though the contract fits both months" {
  play(() => {
    (us, ids) = paper_plan()
    tab = us.ann.open_tab("/plans/{ids.plan}")
    tab.set_network(:late_request(2s))
    tab.click("Commit Copier paper")
    us.move(ids.plan, "2029-01")
    expect becomes_true(15s, () => tab.has_text(css("body"), "has changed since you saw it"))
    expect us.committed_to(ids.plan).is_empty()
  })
}
