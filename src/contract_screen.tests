// A contract's screen: what it says, and which buttons it offers.
import calls { Edit }
import test_tabs { BrowserTab, css }
import server/scenarios
import ../share/calendar { first_day, month }
import ./agency {
  april_plan, committing, ending, marking, notice_plan, open_agency, paper_plan, removing,
  withdrawing,
}
import ./main { play }
import ./plans
import ./screens {
  column, enter_contract, enter_dates, mark_button, press_mark, stats, value_field,
}

with scenarios, test_tabs

test "a buyer extends, edits and removes a contract, which others can only read" {
  play(() => {
    us = open_agency()
    id = us.add_anns(us.paper_contract("Copier paper", 400_000, "2027-06-30", [12, 6]))
    expect us.bo.open_tab("/contracts/{id}").count(css("main button, main .button")) == 0

    tab = us.ann.open_tab("/contracts/{id}")
    press_mark(tab)
    tab.click("Edit")
    tab.type(value_field, "450000")
    tab.click("Save")
    expect tab.texts(css(".stats dd")) == ["$450,000", "Jun 30, 2028", "Dec 31, 2028", "0 days"]
    tab.click("Remove")
    tab.click("Remove it")
    expect tab.is_visible("No contracts have been entered yet.")
  })
}

test "a committed contract names its plan and links to it, until it's withdrawn or the start moves" {
  play(() => {
    (us, ids) = paper_plan()
    us.commit_anns(ids)
    tab = [us.ann, us.pat][each(0, 1)].open_tab("/contracts/{ids.anns}")
    expect tab.is_visible("Committed to Joint paper")
    tab.click("Joint paper")
    expect tab.address() == "/plans/{ids.plan}"

    if each(true, false) { us.withdraw_anns(ids) } else { us.move(ids.plan, "2029-01") }

    tab.visit("/contracts/{ids.anns}")
    expect tab.texts(css("h1")) == ["Copier paper"]
      and not tab.has_text(css("main"), "Committed to")
  })
}

test "a contract that ended just before its plan's start isn't said to be left out" {
  play(() => {
    (us, ids) = april_plan(anns_extensions: [12])
    us.commit_anns(ids)
    tab = us.on_day("2027-04-01").ann.open_tab("/contracts/{ids.anns}")
    expect tab.texts(css("h1")) == ["Copier paper"]
      and not tab.has_text(css("main"), "no plan counts it")
  })
}

type Step = commit | withdraw | extend | move | rename | next_month
type Steps = List<Step> where it.size <= 5

// The contract ends on March 31, and each extension is a month. A step that's refused does nothing.
test "a contract's screen agrees with its plan's" (needs_extension: Bool, steps: Steps) {
  set_time_limit(120s)
  play(() => {
    (agency, ids) = april_plan(anns_extensions: [1, 1, 1])
    var us = agency, this_month = month("2027-03")
    if needs_extension { us.move(ids.plan, "2027-05") }
    us.commit_anns(ids)
    for step in steps {
      match step {
        :commit => _ = us.ann.post_call(committing(us.ann, ids.plan, ids.anns))
        :withdraw => _ = us.ann.post_call(withdrawing(us.ann, ids.plan, ids.anns))
        :extend => _ = us.ann.post_call(marking(us.ann, ids.anns))
        :move => _ = us.pat.post_call(us.moving(ids.plan, this_month + 1))
        :rename => {
          title = us.pat.send(Server.plans.one(ids.plan)).title
          _ = us.pat.send(Server.plans.rename(ids.plan, Edit.of(title, "{title} II")))
        }
        :next_month => {
          this_month += 1
          us = us.on_day("{first_day(this_month)}")
        }
      }
    }

    tab = us.ann.open_tab("/plans/{ids.plan}")
    title = tab.texts(css("h1"))[0]
    is_committed = tab.is_visible("Withdraw Copier paper")
    has_handed_over = tab.has_text(css(".own-contracts"), "Handed over")
    has_run_out = tab.has_text(css(".own-contracts"), "Ran out on")
    tab.visit("/contracts/{ids.anns}")
    expect tab.has_text(css("main"), "Committed to") == is_committed
    expect tab.is_visible("Committed to {title}") == is_committed
    expect tab.has_text(css("main"), "withdraw it") == is_committed
    expect tab.is_visible("Handed over to {title}") == has_handed_over
    expect tab.has_text(css("main"), "no plan counts it")
      == (has_run_out and tab.is_visible(mark_button))
  })
}

test "a committed contract offers no Remove, nor an extension that would overlap its plan" {
  play(() => {
    (us, ids) = april_plan(anns_extensions: [12])
    us.commit_anns(ids)
    tab = us.ann.open_tab("/contracts/{ids.anns}")
    expect tab.is_visible("Edit")
    expect not tab.is_visible("Remove")
    expect not tab.is_visible(mark_button)
    expect tab.has_text(css("main"), "withdraw it from that plan first")
  })
}

// The contract ends on March 31 and has two extensions of a month, so each of these starts fits it.
test "a contract offers Remove or an extension exactly when the server would accept it" {
  set_time_limit(120s)
  start = each("2027-04", "2027-05", "2027-06")
  is_committed = each(true, false)
  has_ended = each(true, false)
  play(() => {
    (agency, ids) = april_plan(anns_extensions: [1, 1])
    agency.move(ids.plan, start)
    if is_committed { agency.commit_anns(ids) }

    us = if has_ended { agency.on_day("2027-07-01") } else { agency }
    for person in [us.bo, us.pat, us.ann] {
      tab = person.open_tab("/contracts/{ids.anns}")
      for _ in 0..3 {
        tab.reload()
        may_extend = tab.is_visible(mark_button)
        expect may_extend == (person.post_call(marking(person, ids.anns)).status() == 200)
      }

      may_remove = tab.is_visible("Remove")
      expect may_remove == (person.post_call(removing(person, ids.anns)).status() == 200)
    }
  })
}

test "Mark as extended is the one primary button on a contract's screen, unlike a gray badge" {
  play(() => {
    (us, ids) = paper_plan()
    tab = us.ann.open_tab("/contracts/{ids.anns}")
    expect tab.texts(css("main button.primary")) == ["Mark as extended"]

    // Due has one on every row, and no badge beside it.
    tab.visit("/due")
    expect tab.is_visible(mark_button)
    expect tab.count(css("main button.primary")) == 0
  })
}

// Returns the ends that are listed on a contract's screen, and have this in their row.
fn ends_with(tab: BrowserTab, mark: Str) -> List<Text> {
  tab.texts(css("ol li:has({mark}) strong"))
}

test "a contract's screen gives each extension's deadline, and says when they've all lapsed" {
  (day, lapsed): (Str, List<Text>) =
    each(("2027-04-01", []), ("2027-04-02", ["Jun 30, 2028", "Dec 31, 2028"]))
  play(() => {
    (us, ids) = notice_plan()
    tab = us.on_day(day).bo.open_tab("/contracts/{ids.anns}")
    expect tab.texts(css("li small")) == [
      "With no extension",
      "Extended by 12 months · Deadline: Apr 1, 2027",
      "Extended by 12 + 6 months · Deadline: Apr 1, 2028",
    ]
    expect ends_with(tab, ".warning") == lapsed
      and tab.count(css("li .badge", text: "Lapsed")) == lapsed.size
    expect tab.has_text(css("main"), "Notice was due Apr 1, 2027") == (lapsed.size > 0)
  })
}

test "a deadline can be a leap day" {
  play(() => {
    us = open_agency()
    id = us.add_anns(us.paper_contract("Pads", 1, "2028-03-31", [1], notice_days: 31))
    expect us.ann.open_tab("/contracts/{id}")
      .is_visible("Extended by 1 month · Deadline: Feb 29, 2028")
  })
}

test "a committed contract's screen marks the end that its plan needs" {
  (start, end) =
    each(("2027-07", "Jun 30, 2027"), ("2028-07", "Jun 30, 2028"), ("2029-01", "Dec 31, 2028"))
  play(() => {
    (us, ids) = notice_plan()
    us.move(ids.plan, start)
    us.commit_anns(ids)
    tab = us.pat.open_tab("/contracts/{ids.anns}")
    expect ends_with(tab, ".needed") == [end] and tab.is_visible("Joint paper needs this end")
  })
}

test "a lapsed extension is marked after a question that says so, and the next deadline applies" {
  (day, detail) = each(
    ("2027-04-01", "Mark this once it's agreed with the supplier."),
    ("2027-04-02", "Notice was due Apr 1, 2027. Mark this only if the supplier has agreed to it."),
  )
  play(() => {
    (us, ids) = notice_plan()
    us.commit_anns(ids)
    tab = us.on_day(day).ann.open_tab("/contracts/{ids.anns}")
    tab.click(mark_button)
    expect tab.texts(css("dialog[open] p")) == [detail]
    tab.click("Yes, it's extended")
    expect tab.is_visible("Extended by 6 months · Deadline: Apr 1, 2028")
      and not tab.is_visible("Lapsed")
    expect ends_with(tab, ".needed") == ["Jun 30, 2028"]
  })
}

test "a contract that ends mid-month fits once an extension takes it to a short month's end" {
  play(() => {
    (us, ids) = notice_plan()
    tab = us.ann.open_tab("/contracts/new")
    enter_contract(tab, name: "Labels", yearly_value: "12000")
    enter_dates(tab, ending("2028-01-30", [1, 4]))
    tab.click("Add contract")
    expect tab.texts(css("ol li :is(strong, .badge)")) == [
      "Jan 30, 2028",
      "Mid-month, so it fits no start",
      "Feb 29, 2028",
      "Fits a start in March 2028",
      "Jun 30, 2028",
      "Fits a start in July 2028",
    ]

    tab.visit("/plans/{ids.plan}")
    expect stats(tab)[1] == "$502,000" and column(tab, "Contract")[3] == "Labels"
    expect column(tab, "Details")[3] == "Extend by 1 + 4 months"
    tab.type("Month to try", "February 2028")
    expect column(tab, "Details")[3] == "1-day gap or 1-month overlap"
  })
}

test "an old link to a contract that has been removed says so, and leads back to the plans" {
  play(() => {
    (us, ids) = notice_plan()
    us.ann.send(removing(us.ann, ids.anns))
    tab = us.bo.open_tab("/contracts/{ids.anns}")
    expect tab.texts(css("h1")) == ["That contract has been removed."]
    tab.click("Go to the plans")
    expect tab.texts(css(".plan-card h2")) == ["Joint paper"]
  })
}
