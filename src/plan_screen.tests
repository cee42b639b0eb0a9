// A plan's screen: its figures, the months that can be tried, and which buttons it offers.
import test_tabs { BrowserTab, css }
import server/scenarios { becomes_true, wait }
import ../share/calendar { first_day, month }
import ./agency { april_plan, committing, notice_plan, paper_plan, status_seen }
import ./categories
import ./contracts { Details }
import ./main { play }
import ./screens { amount_tried, best_month, column, stats }

with scenarios, test_tabs

test "trying months shows who could join and how, and changes nothing" {
  play(() => {
    (us, ids) = paper_plan()
    us.commit_anns(ids)
    tab = us.pat.open_tab("/plans/{ids.plan}")
    expect stats(tab) == ["July 2028", "$490,000", "$400,000", "July 2028"]
    expect column(tab, "Status") == ["Committed", "Can join"]
    expect column(tab, "Details") == ["Extend by 12 months", "Extend by 6 months"]

    tab.click("Earlier month")
    expect column(tab, "Details")
      == ["11-month gap or 1-month overlap", "5-month gap or 1-month overlap"]
    tab.type("Month to try", "January 2029")
    expect column(tab, "Status") == ["Can join", "Doesn't fit"]
    expect column(tab, "Details") == ["Extend by 12 + 6 months", "6-month gap"]
    expect outcome(tab) == [
      "A start in January 2029 brings together $400,000 a year from 1 of 2 contracts. That's $90,000 less than planned.",
    ]

    tab.click("Try the best month")
    expect column(tab, "Status") == ["Committed", "Can join"]
  })
}

fn outcome(tab: BrowserTab) -> List<Text> { tab.texts(css(".outcome")) }

const as_planned = "A start in July 2028 brings together $490,000 a year from 2 of 3 contracts."

test "the buttons try the next month, the best and the planned one, and a reload keeps the month" {
  play(() => {
    (us, ids) = notice_plan()
    tab = us.pat.open_tab("/plans/{ids.plan}")
    tab.click("Later month")
    expect outcome(tab) == [
      "A start in August 2028 brings together $0 a year from 0 of 3 contracts. That's $490,000 less than planned.",
    ]

    tab.click("Try the best month")
    for _ in 0..2 {
      expect outcome(tab) == [
        "A start in January 2029 brings together $600,000 a year from 2 of 3 contracts. That's $110,000 more than planned.",
      ]
      tab.reload()
    }

    tab.click("Back to the planned start")
    expect outcome(tab) == [as_planned]
  })
}

test "a link tries any month up to January 2200, and otherwise shows the planned one" {
  play(() => {
    (us, ids) = notice_plan()
    tab = us.pat.open_tab("/plans/{ids.plan}?month=2200-01")
    expect outcome(tab) == [
      "A start in January 2200 brings together $0 a year from 0 of 3 contracts. That's $490,000 less than planned.",
    ]
    for asked in ["1999-12", "2200-02", "soon"] {
      tab.visit("/plans/{ids.plan}?month={asked}")
      expect outcome(tab) == [as_planned]
    }
  })
}

test "the figures leave out contracts that are ended, mid-month, taken or for something else" {
  play(() => {
    (us, ids) = paper_plan()
    other_plan = us.add_plan("Second lot", "2029-01")
    us.commit(other_plan, ids.anns)
    _ = us.add_bos(us.paper_contract("Pads", 3_000, "2027-02-28", [16]))
    _ = us.add_bos(us.paper_contract("Card", 2_000, "2028-06-14", [1]))
    category_id = us.pat.send(Server.categories.add("Fuel"))
    diesel = Details { ..us.paper_contract("Diesel", 1_000, "2028-06-30", []), category_id }
    _ = us.add_bos(diesel)

    tab = us.pat.open_tab("/plans/{ids.plan}")
    expect stats(tab) == ["July 2028", "$90,000", "$0", "January 2028"]
    expect column(tab, "Status") == ["In another plan", "Can join", "Ended", "Doesn't fit"]
    expect column(tab, "Details")[3] == "16-day gap or 14-day overlap"
  })
}

test "the planned month is still the best once it has begun" {
  play(() => {
    (us, ids) = april_plan()
    us.commit_anns(ids)
    tab = us.on_day(each("2027-03-31", "2027-04-01")).pat.open_tab("/plans/{ids.plan}")
    expect best_month(tab) == ["April 2027", "$400,000 a year"]

    tab.type("Month to try", "January 2028")
    expect amount_tried(tab) == "$90,000 a year"
    tab.click("Try the best month")
    expect tab.value("Month to try") == "{month("2027-04")}"
    expect outcome(tab)
      == ["A start in April 2027 brings together $400,000 a year from 1 of 2 contracts."]
  })
}

test "a planned month that has begun wins a tie, and loses to a month that brings more" {
  (bos_value, start, total) =
    each((400_000, "April 2027", "$400,000 a year"), (500_000, "January 2028", "$500,000 a year"))
  play(() => {
    (us, ids) = april_plan(bos_value: bos_value)
    us.commit_anns(ids)
    expect best_month(us.on_day("2027-04-01").pat.open_tab("/plans/{ids.plan}")) == [start, total]
  })
}

test "a planned month that has begun brings nothing that wasn't committed" {
  play(() => {
    (us, ids) = april_plan()
    tab = us.on_day("2027-04-01").pat.open_tab("/plans/{ids.plan}")
    expect amount_tried(tab) == "$0 a year"
    expect best_month(tab) == ["January 2028", "$90,000 a year"]
  })
}

test "a committed contract that runs out unextended is overdue, and isn't counted until it's marked" {
  play(() => {
    (agency, ids) = paper_plan()
    agency.commit_anns(ids)
    agency.commit_bos(ids)
    on_last_day = agency.on_day("2027-06-30").pat.open_tab("/plans/{ids.plan}")
    expect stats(on_last_day)[1..3] == ["$490,000", "$490,000"]
    on_last_day.close()

    us = agency.on_day("2027-07-01")
    tab = us.pat.open_tab("/plans/{ids.plan}")
    expect stats(tab)[1..3] == ["$90,000", "$90,000"]
    expect column(tab, "Status") == ["Extension overdue", "Committed"]
    expect column(tab, "Details") == ["Ran out on Jun 30, 2027", "Extend by 6 months"]

    us.mark(ids.anns)
    tab.reload()
    expect stats(tab)[1..3] == ["$490,000", "$490,000"]
    expect column(tab, "Details") == ["No extension needed", "Extend by 6 months"]
  })
}

test "the planner is told what a move will clear, and a buyer isn't offered one" {
  play(() => {
    (us, ids) = paper_plan()
    us.commit_anns(ids)
    expect not us.ann.open_tab("/plans/{ids.plan}?month=2028-01")
      .is_visible("Move the start to January 2028")

    tab = us.pat.open_tab("/plans/{ids.plan}?month=2028-01")
    tab.click("Move the start to January 2028")
    expect tab.is_visible("This clears 1 commitment. Buyers will have to commit again.")
    tab.click("Move it")
    expect stats(tab) == ["January 2028", "$90,000", "$0", "July 2028"]
  })
}

test "a buyer commits once, whatever the network does, and the planner's screen follows" {
  play(() => {
    (us, ids) = paper_plan()
    (ann, pat) = (us.ann.open_tab("/plans/{ids.plan}"), us.pat.open_tab("/plans/{ids.plan}"))
    expect not ann.is_visible("Commit Court forms") and not pat.is_visible("Commit Copier paper")
    ann.set_network(each(:ok, :lost_reply(1), :repeat(5s)))
    ann.click("Commit Copier paper")
    wait(45s)
    expect stats(pat)[2] == "$400,000"
    expect ann.is_visible("$400,000 a year · Extend by 12 months · Committed by ann")

    ann.click("Withdraw Copier paper")
    expect becomes_true(15s, () => stats(pat)[2] == "$0")
  })
}

test "an old link to a month that has begun says so, and offers no move" {
  play(() => {
    (us, ids) = paper_plan()
    us.commit_anns(ids)
    tab = us.on_day("2027-04-01").pat.open_tab("/plans/{ids.plan}?month=2027-04")
    expect not tab.is_visible("Move the start to April 2027")
    expect tab.is_visible("April 2027 has begun, so the start can't be moved there.")

    tab.visit("/plans/{ids.plan}?month=2027-05")
    expect tab.is_visible("Move the start to May 2027")
      and not tab.has_text(css("main"), "has begun")
  })
}

// These run from April 2027 until after the plan's start and both contracts' last ends.
type MonthsOn = Int where 0 <= it <= 24

test "a move or a commitment is offered exactly when the server would accept it" (
  months_on: MonthsOn,
  is_last_day: Bool,
) {
  set_time_limit(120s)
  this_month = month("2027-04") + months_on
  last_day = first_day(this_month + 1).plus_days(-1) else panic("that's in range")
  play(() => {
    (agency, ids) = paper_plan()
    us = agency.on_day("{if is_last_day { last_day } else { first_day(this_month) }}")
    may_commit = us.bo.open_tab("/plans/{ids.plan}").is_visible("Commit Court forms")
    expect may_commit == (us.bo.post_call(committing(us.bo, ids.plan, ids.bos)).status() == 200)

    tab = us.pat.open_tab("/")
    for start in [this_month - 12, this_month - 1, this_month, this_month + 1, this_month + 12] {
      tab.visit("/plans/{ids.plan}?month={first_day(start).year_month()}")
      may_move = tab.has_text(css("main"), "Move the start to")
      says_begun = tab.has_text(css("main"), "has begun")
      seen = status_seen(us.pat, ids.plan)
      is_accepted = us.pat.post_call(us.moving(ids.plan, start)).status() == 200
      expect may_move == (is_accepted and start != seen.value.start)
      expect says_begun != is_accepted
    }
  })
}

fn first_deadline(tab: BrowserTab) -> List<Text> { tab.texts(css(".first-deadline")) }

// A plan's table has Copier paper, School paper and Court forms, in that order.
test "a month gives the deadline of each contract that it needs extended, and the first of those" {
  play(() => {
    (us, ids) = notice_plan()
    tab = us.on_day(each("2027-03-01", "2027-04-01")).ann.open_tab("/plans/{ids.plan}")
    expect column(tab, "Deadline") == ["Apr 1, 2027", "", "Dec 31, 2027"]
    expect first_deadline(tab) == ["First deadline: Apr 1, 2027, for $400,000 a year."]

    tab.type("Month to try", "January 2029")
    expect column(tab, "Deadline") == ["Apr 1, 2027", "", ""]
    expect first_deadline(tab) == ["First deadline: Apr 1, 2027, for $400,000 a year."]

    tab.type("Month to try", "July 2027")
    expect amount_tried(tab) == "$400,000 a year"
    expect column(tab, "Deadline") == ["", "", ""] and first_deadline(tab).is_empty()

    // A buyer's own list goes by the planned start.
    expect tab.texts(css(".own-contracts .deadline")) == ["Deadline: Apr 1, 2027"]
  })
}

test "a contract that has stopped counting gives no deadline, whether or not it's committed" {
  play(() => {
    (us, ids) = notice_plan()
    if each(true, false) { us.commit_anns(ids) }
    tab = us.on_day("2027-04-02").ann.open_tab("/plans/{ids.plan}")
    expect column(tab, "Deadline") == ["", "", "Dec 31, 2027"] and tab.count(css(".deadline")) == 0
    expect first_deadline(tab) == ["First deadline: Dec 31, 2027, for $90,000 a year."]
  })
}

test "the first deadline has the value of just the contracts that share it" {
  (bos_notice, line) = each(
    (273, "First deadline: Apr 1, 2027, for $400,000 a year."),
    (274, "First deadline: Apr 1, 2027, for $490,000 a year."),
    (275, "First deadline: Mar 31, 2027, for $90,000 a year."),
  )
  play(() => {
    (us, ids) = notice_plan(bos_notice: bos_notice)
    us.commit_anns(ids)
    expect first_deadline(us.pat.open_tab("/plans/{ids.plan}")) == [line]
  })
}

test "a plan's screen that's left open past a deadline catches up by itself" {
  play(() => {
    (us, ids) = notice_plan()
    tab = us.on_last_night("2027-04-01").ann.open_tab("/plans/{ids.plan}")
    expect stats(tab) == ["July 2028", "$490,000", "$0", "January 2029"]
    wait(2m)
    expect stats(tab) == ["July 2028", "$90,000", "$0", "July 2027"]
  })
}

test "an old link to a plan that has been deleted says so, and leads back to the plans" {
  play(() => {
    (us, ids) = notice_plan()
    us.delete_plan(ids.plan)
    tab = us.bo.open_tab("/plans/{ids.plan}")
    expect tab.texts(css("h1")) == ["That plan has been deleted."]
    tab.click("Go to the plans")
    expect tab.is_visible("There are no plans yet")
  })
}
