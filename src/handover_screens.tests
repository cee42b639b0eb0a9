// What the screens say and offer as a plan begins.
import test_tabs { BrowserTab, css }
import server/scenarios { wait }
import ./agency { handover_plan, overdue_plan }
import ./main { play }
import ./plan_screen { column, stats }

with scenarios, test_tabs

fn own_badges(tab: BrowserTab) -> List<Text> { tab.texts(css(".own-contracts .badge")) }

test "on the day before the start, a contract is still committed, and can be withdrawn" {
  play(() => {
    (us, ids) = handover_plan()
    tab = us.on_last_night().ann.open_tab("/plans/{ids.plan}")
    expect own_badges(tab) == ["Committed"]
      and column(tab, "Status") == ["Doesn't fit", "Committed"]
    tab.click("Withdraw Copier paper")
    expect stats(tab)[2] == "$0"
  })
}

test "a contract that has handed over still counts, and offers no way out" {
  play(() => {
    (us, ids) = handover_plan()
    tab = us.on_day("2027-04-01").ann.open_tab("/plans/{ids.plan}")
    expect own_badges(tab) == ["Handed over"] and not tab.is_visible("Withdraw Copier paper")
    expect column(tab, "Status") == ["Doesn't fit", "Handed over"]
    expect stats(tab)[1..3] == ["$400,000", "$400,000"]

    tab.visit("/contracts/{ids.anns}")
    expect tab.is_visible("Handed over to Joint paper")
      and not tab.has_text(css("main"), "withdraw")
    expect not tab.is_visible("Remove") and not tab.is_visible("Mark as extended: Copier paper")
    tab.click("Joint paper")
    expect tab.address() == "/plans/{ids.plan}"
  })
}

test "a Withdraw that was drawn before midnight is refused after it" {
  play(() => {
    (us, ids) = handover_plan()
    tab = us.on_last_night().ann.open_tab("/plans/{ids.plan}")
    wait(1m)
    tab.click("Withdraw Copier paper")
    expect tab.has_text(css("body"), "has handed over to “Joint paper”, so it can't be withdrawn.")
    expect own_badges(tab) == ["Handed over"] and stats(tab)[2] == "$400,000"
  })
}

test "an overdue contract can be withdrawn once the plan has begun" {
  play(() => {
    (us, ids) = overdue_plan()
    tab = us.ann.open_tab("/plans/{ids.plan}")
    expect own_badges(tab) == ["Extension overdue"]
    tab.click("Withdraw Copier paper")
    expect own_badges(tab) == ["Ended"]
  })
}

test "an overdue contract hands over when it's marked as extended" {
  play(() => {
    (us, ids) = overdue_plan()
    tab = us.ann.open_tab("/contracts/{ids.anns}")
    expect tab.is_visible("Committed to Joint paper")
    tab.click("Mark as extended: Copier paper")
    tab.click("Yes, it's extended")
    expect tab.is_visible("Handed over to Joint paper")
    tab.click("Joint paper")
    expect own_badges(tab) == ["Handed over"] and stats(tab)[2] == "$400,000"
    expect not tab.is_visible("Withdraw Copier paper")
  })
}
