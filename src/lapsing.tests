// What counts, and what can be committed, once a deadline has passed. A plan's table has Copier
// paper, School paper and Court forms, in that order.
import test_tabs { css }
import server/scenarios { wait }
import ./agency { notice_plan, offer_seen }
import ./main { play }
import ./screens { amount_tried, best_month, column, copier_row, own_badges, stats }

with scenarios, test_tabs

test "on its deadline, a contract still counts and can be committed" {
  play(() => {
    (us, ids) = notice_plan()
    tab = us.on_last_night("2027-04-01").ann.open_tab("/plans/{ids.plan}")
    expect best_month(tab) == ["January 2029", "$600,000 a year"]
    tab.click("Commit Copier paper")
    expect stats(tab)[..3] == ["July 2028", "$490,000", "$400,000"]
  })
}

test "the next day, it counts only toward the start that follows its last day" {
  play(() => {
    (agency, ids) = notice_plan()
    us = agency.on_day("2027-04-02")
    tab = us.ann.open_tab("/plans/{ids.plan}")
    expect stats(tab)[1] == "$90,000" and best_month(tab) == ["July 2027", "$400,000 a year"]
    expect own_badges(tab) == ["Notice missed"]
    expect not tab.is_visible("Commit Copier paper")
    for (start, row, total) in [
      ("July 2028", ["Notice missed", "Notice was due Apr 1, 2027"], "$90,000 a year"),
      ("January 2029", ["Notice missed", "Notice was due Apr 1, 2027"], "$200,000 a year"),
      ("October 2027", ["Doesn't fit", "3-month gap or 9-month overlap"], "$0 a year"),
      ("July 2027", ["Can join", "No extension needed"], "$400,000 a year"),
    ] {
      tab.type("Month to try", start)
      expect copier_row(tab) == row.map(it => Text(it)) and amount_tried(tab) == total
    }

    tab.visit("/")
    expect tab.texts(css(".plan-card dd")) == ["$0", "$90,000", "$690,000"]
    expect tab.texts(css(".hint")) == ["July 2027 would bring $310,000 more."]
  })
}

test "a new plan is offered no month that needs a lapsed extension, and can have the contract" {
  play(() => {
    (agency, ids) = notice_plan()
    us = agency.on_day("2027-04-02")
    pat = us.pat.open_tab("/categories")
    expect pat.texts(css("tbody td"))[..5] == ["Paper", "3", "$690,000", "July 2027", "$400,000"]
    pat.click("Plan Paper")
    expect pat.is_visible("July 2027 brings together the most: $400,000 a year.")
    pat.click("Create plan")

    ann = us.ann.open_tab(pat.address())
    ann.click("Commit Copier paper")
    expect stats(ann)[..3] == ["July 2027", "$400,000", "$400,000"]
    ann.visit("/plans/{ids.plan}")
    expect copier_row(ann) == ["In another plan", "Paper joint contract"]
  })
}

test "a Commit that was drawn on the deadline is refused after it" {
  play(() => {
    (agency, ids) = notice_plan()
    us = agency.on_last_night("2027-04-01")
    tab = us.ann.open_tab("/plans/{ids.plan}")
    wait(1m)
    tab.click("Commit Copier paper")
    expect tab.has_text(css("body"), "needs an extension whose notice was missed")
    expect us.committed_to(ids.plan).is_empty() and copier_row(tab)[0] == "Notice missed"
  })
}

test "a contract that has run out is said to have ended, whatever its notice" {
  (day, statuses) = each(
    ("2027-06-30", ["Notice missed", "Doesn't fit", "Can join"]),
    ("2027-07-01", ["Ended", "Doesn't fit", "Can join"]),
    ("2027-12-31", ["Ended", "Doesn't fit", "Can join"]),
    ("2028-01-01", ["Ended", "Doesn't fit", "Ended"]),
  )
  play(() => {
    (us, ids) = notice_plan()
    expect column(us.on_day(day).pat.open_tab("/plans/{ids.plan}"), "Status")
      == statuses.map(it => Text(it))
  })
}

test "a commitment that needs a lapsed extension stays, but is overdue and isn't counted" {
  (day, reason) = each(
    ("2027-04-02", "Notice was due Apr 1, 2027"),
    ("2027-06-30", "Notice was due Apr 1, 2027"),
    ("2027-07-01", "Ran out on Jun 30, 2027"),
  )
  play(() => {
    (us, ids) = notice_plan()
    us.commit_anns(ids)
    tab = us.on_day(day).ann.open_tab("/plans/{ids.plan}")
    expect stats(tab)[1..3] == ["$90,000", "$0"]
      and copier_row(tab) == ["Extension overdue", reason]
    expect tab.is_visible("$400,000 a year · {reason} · Committed by ann")
    expect tab.is_visible("Withdraw Copier paper")
  })
}

test "once it's marked, it counts again, and an extension that it doesn't need may lapse" {
  (day, status) =
    each(("2027-04-02", "Committed"), ("2028-04-02", "Committed"), ("2028-07-01", "Handed over"))
  play(() => {
    (agency, ids) = notice_plan()
    agency.commit_anns(ids)
    us = agency.on_day("2027-04-02")
    us.mark(ids.anns)
    tab = us.on_day(day).pat.open_tab("/plans/{ids.plan}")
    expect stats(tab)[2] == "$400,000" and copier_row(tab) == [status, "No extension needed"]
  })
}

test "a corrected notice decides whether a commitment is overdue" {
  play(() => {
    (us, ids) = notice_plan()
    us.commit_anns(ids)
    committed_at = offer_seen(us.ann, ids.plan, ids.anns).value.committed_at
    tab = us.pat.open_tab("/plans/{ids.plan}")
    for (notice_days, status, reason, total) in [
      (121, "Committed", "Extend by 12 months", "$400,000"),
      (122, "Extension overdue", "Notice was due Feb 28, 2027", "$0"),
      (0, "Committed", "Extend by 12 months", "$400,000"),
    ] {
      us.set_notice(ids.anns, notice_days)
      tab.reload()
      expect copier_row(tab) == [status, reason] and stats(tab)[2] == total
      expect offer_seen(us.ann, ids.plan, ids.anns).value.committed_at == committed_at
    }
  })
}
