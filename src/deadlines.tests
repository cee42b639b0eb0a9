// Where the screens give deadlines.
import test_tabs { BrowserTab, css }
import server/scenarios
import ./agency { notice_plan, open_agency }
import ./main { play }
import ./screens { amount_tried, column, mark_button }

with scenarios, test_tabs

// Returns the ends that are listed on a contract's screen, and have this in their row.
fn ends_with(tab: BrowserTab, mark: Str) -> List<Text> {
  tab.texts(css("ol li:has({mark}) strong"))
}

test "a contract's screen gives each extension's deadline, and says when they've all lapsed" {
  (day, lapsed): (Str, List<Text>) =
    each(("2027-04-01", []), ("2027-04-02", ["Jun 30, 2028", "Dec 31, 2028"]))
  play(() => {
    (us, ids) = notice_plan()
    tab = us.on_day(day).bo.open_tab("/contracts/{ids.anns}")
    expect tab.texts(css("li small")) == [
      "With no extension",
      "Extended by 12 months · Deadline: Apr 1, 2027",
      "Extended by 12 + 6 months · Deadline: Apr 1, 2028",
    ]
    expect ends_with(tab, ".warning") == lapsed
      and tab.count(css("li .badge", text: "Lapsed")) == lapsed.size
    expect tab.has_text(css("main"), "Notice was due Apr 1, 2027") == (lapsed.size > 0)
  })
}

test "a deadline can be a leap day" {
  play(() => {
    us = open_agency()
    id = us.add_anns(us.paper_contract("Pads", 1, "2028-03-31", [1], notice_days: 31))
    expect us.ann.open_tab("/contracts/{id}")
      .is_visible("Extended by 1 month · Deadline: Feb 29, 2028")
  })
}

test "a committed contract's screen marks the end that its plan needs" {
  (start, end) =
    each(("2027-07", "Jun 30, 2027"), ("2028-07", "Jun 30, 2028"), ("2029-01", "Dec 31, 2028"))
  play(() => {
    (us, ids) = notice_plan()
    us.move(ids.plan, start)
    us.commit_anns(ids)
    tab = us.pat.open_tab("/contracts/{ids.anns}")
    expect ends_with(tab, ".needed") == [end] and tab.is_visible("Joint paper needs this end")
  })
}

test "a lapsed extension is marked after a question that says so, and the next deadline applies" {
  (day, detail) = each(
    ("2027-04-01", "Mark this once it's agreed with the supplier."),
    ("2027-04-02", "Notice was due Apr 1, 2027. Mark this only if the supplier has agreed to it."),
  )
  play(() => {
    (us, ids) = notice_plan()
    us.commit_anns(ids)
    tab = us.on_day(day).ann.open_tab("/contracts/{ids.anns}")
    tab.click(mark_button)
    expect tab.texts(css("dialog[open] p")) == [detail]
    tab.click("Yes, it's extended")
    expect tab.is_visible("Extended by 6 months · Deadline: Apr 1, 2028")
      and not tab.is_visible("Lapsed")
    expect ends_with(tab, ".needed") == ["Jun 30, 2028"]
  })
}

fn first_deadline(tab: BrowserTab) -> List<Text> { tab.texts(css(".first-deadline")) }

// A plan's table has Copier paper, School paper and Court forms, in that order.
test "a month gives the deadline of each contract that it needs extended, and the first of those" {
  play(() => {
    (us, ids) = notice_plan()
    tab = us.on_day(each("2027-03-01", "2027-04-01")).ann.open_tab("/plans/{ids.plan}")
    expect column(tab, "Deadline") == ["Apr 1, 2027", "", "Dec 31, 2027"]
    expect first_deadline(tab) == ["First deadline: Apr 1, 2027, for $400,000 a year."]

    tab.type("Month to try", "January 2029")
    expect column(tab, "Deadline") == ["Apr 1, 2027", "", ""]
    expect first_deadline(tab) == ["First deadline: Apr 1, 2027, for $400,000 a year."]

    tab.type("Month to try", "July 2027")
    expect amount_tried(tab) == "$400,000 a year"
    expect column(tab, "Deadline") == ["", "", ""] and first_deadline(tab).is_empty()

    // A buyer's own list goes by the planned start.
    expect tab.texts(css(".own-contracts .deadline")) == ["Deadline: Apr 1, 2027"]
  })
}

test "a contract that has stopped counting gives no deadline, whether or not it's committed" {
  play(() => {
    (us, ids) = notice_plan()
    if each(true, false) { us.commit_anns(ids) }
    tab = us.on_day("2027-04-02").ann.open_tab("/plans/{ids.plan}")
    expect column(tab, "Deadline") == ["", "", "Dec 31, 2027"] and tab.count(css(".deadline")) == 0
    expect first_deadline(tab) == ["First deadline: Dec 31, 2027, for $90,000 a year."]
  })
}

test "the first deadline has the value of just the contracts that share it" {
  (bos_notice, line) = each(
    (273, "First deadline: Apr 1, 2027, for $400,000 a year."),
    (274, "First deadline: Apr 1, 2027, for $490,000 a year."),
    (275, "First deadline: Mar 31, 2027, for $90,000 a year."),
  )
  play(() => {
    (us, ids) = notice_plan(bos_notice: bos_notice)
    us.commit_anns(ids)
    expect first_deadline(us.pat.open_tab("/plans/{ids.plan}")) == [line]
  })
}
