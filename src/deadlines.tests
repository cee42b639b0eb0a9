// Where the screens give deadlines.
import test_tabs { BrowserTab, css }
import server/scenarios
import ./agency { notice_plan, open_agency }
import ./contracts
import ./main { play }

with scenarios, test_tabs

// Returns the ends that are listed on a contract's screen, and have this in their row.
fn ends_with(tab: BrowserTab, mark: Str) -> List<Text> {
  tab.texts(css("ol li:has({mark}) strong"))
}

test "a contract's screen gives each extension's deadline, and says when they've all lapsed" {
  (day, lapsed): (Str, List<Text>) =
    each(("2027-04-01", []), ("2027-04-02", ["Jun 30, 2028", "Dec 31, 2028"]))
  play(() => {
    (us, ids) = notice_plan()
    tab = us.on_day(day).bo.open_tab("/contracts/{ids.anns}")
    expect tab.texts(css("li small")) == [
      "With no extension",
      "Extended by 12 months · Deadline: Apr 1, 2027",
      "Extended by 12 + 6 months · Deadline: Apr 1, 2028",
    ]
    expect ends_with(tab, ".warning") == lapsed
      and tab.count(css("li .badge", text: "Lapsed")) == lapsed.size
    expect tab.has_text(css("main"), "Notice was due Apr 1, 2027") == (lapsed.size > 0)
  })
}

test "a deadline can be a leap day" {
  play(() => {
    us = open_agency()
    id = us.ann.send(
      Server.contracts.add(us.paper_contract("Pads", 1, "2028-03-31", [1], notice_days: 31))
    )
    expect us.ann.open_tab("/contracts/{id}")
      .is_visible("Extended by 1 month · Deadline: Feb 29, 2028")
  })
}

test "a committed contract's screen marks the end that its plan needs" {
  (start, end) =
    each(("2027-07", "Jun 30, 2027"), ("2028-07", "Jun 30, 2028"), ("2029-01", "Dec 31, 2028"))
  play(() => {
    (us, ids) = notice_plan()
    us.move(ids.plan, start)
    us.commit_anns(ids)
    tab = us.pat.open_tab("/contracts/{ids.anns}")
    expect ends_with(tab, ".needed") == [end] and tab.is_visible("Joint paper needs this end")
  })
}

test "a lapsed extension is marked after a question that says so, and the next deadline applies" {
  (day, detail) = each(
    ("2027-04-01", "Mark this once it's agreed with the supplier."),
    ("2027-04-02", "Notice was due Apr 1, 2027. Mark this only if the supplier has agreed to it."),
  )
  play(() => {
    (us, ids) = notice_plan()
    us.commit_anns(ids)
    tab = us.on_day(day).ann.open_tab("/contracts/{ids.anns}")
    tab.click("Mark as extended: Copier paper")
    expect tab.texts(css("dialog[open] p")) == [detail]
    tab.click("Yes, it's extended")
    expect tab.is_visible("Extended by 6 months · Deadline: Apr 1, 2028")
      and not tab.is_visible("Lapsed")
    expect ends_with(tab, ".needed") == ["Jun 30, 2028"]
  })
}
