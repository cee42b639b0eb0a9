import calls { Edit }
import test_tabs { css }
import server/scenarios
import ../share/calendar { first_day, month }
import ./agency { april_plan, committing, marking, open_agency, paper_plan, removing, withdrawing }
import ./main { play }
import ./plans
import ./screens {
  enter_contract, last_day_field, mark_button, note_field, press_mark, value_field,
}

with scenarios, test_tabs

test "a buyer enters a contract, and is told of each mistake" {
  play(() => {
    tab = open_agency().ann.open_tab("/contracts/new")
    enter_contract(tab, yearly_value: "0")
    for _ in 0..3 { tab.click("Add an extension") }
    tab.click("Remove the last")
    tab.type("Extension 2, in months", "0")
    tab.type(note_field, "Often late")
    tab.click("Add contract")
    expect tab.is_visible("Enter a whole amount from 1 to 100 billion.")
    expect tab.is_visible("An extension is 1 to 120 whole months.")

    tab.type(value_field, "400000")
    tab.type("Extension 2, in months", "6")
    expect tab.texts(css("output")) == ["to Jun 30, 2028", "to Dec 31, 2028"]
    tab.click("Add contract")
    expect tab.texts(css(".stats dd")) == ["$400,000", "Jun 30, 2027", "Dec 31, 2028", "0 days"]
    expect tab.texts(css("li .badge"))
      == ["Fits a start in July 2027", "Fits a start in July 2028", "Fits a start in January 2029"]
    expect tab.is_visible("Often late")
  })
}

test "a last day after 2099 is refused at its field, in a new contract or an edit" {
  play(() => {
    (us, ids) = paper_plan()
    too_late = us.paper_contract("Pads", 1, "2100-01-01", [])
    refusal = "Choose a date from 2000 to 2099."
    expect us.add_anns(too_late) fails e and e.message == refusal

    tab = us.ann.open_tab("/contracts/{ids.anns}/edit")
    tab.type(last_day_field, each("2100-01-01", "2200-01-01"))
    tab.click("Save")
    expect tab.is_visible(refusal)
    expect tab.attribute(last_day_field, "aria-invalid") == "true"
  })
}

test "a buyer extends, edits and removes a contract, which others can only read" {
  play(() => {
    us = open_agency()
    id = us.add_anns(us.paper_contract("Copier paper", 400_000, "2027-06-30", [12, 6]))
    expect us.bo.open_tab("/contracts/{id}").count(css("main button, main .button")) == 0

    tab = us.ann.open_tab("/contracts/{id}")
    press_mark(tab)
    tab.click("Edit")
    tab.type(value_field, "450000")
    tab.click("Save")
    expect tab.texts(css(".stats dd")) == ["$450,000", "Jun 30, 2028", "Dec 31, 2028", "0 days"]
    tab.click("Remove")
    tab.click("Remove it")
    expect tab.is_visible("No contracts have been entered yet.")
  })
}

test "a buyer's table has their own contracts, until they ask for everyone's" {
  play(() => {
    us = open_agency()
    _ = us.add_anns(us.paper_contract("Copier paper", 400_000, "2027-06-30", [12, 6]))
    _ = us.add_bos(us.paper_contract("Court forms", 90_000, "2027-02-28", []))
    tab = us.ann.open_tab("/contracts")
    expect tab.texts(css("tbody td"))[1..]
      == ["Health", "Paper", "$400,000", "Jun 30, 2027", "12 + 6 months", "Dec 31, 2028"]
    tab.click("All departments")
    expect tab.texts(css("tbody a")) == ["Court forms", "Copier paper"]
    expect tab.is_visible("Ended Feb 28, 2027")
  })
}

test "a committed contract names its plan and links to it, until it's withdrawn or the start moves" {
  play(() => {
    (us, ids) = paper_plan()
    us.commit_anns(ids)
    tab = [us.ann, us.pat][each(0, 1)].open_tab("/contracts/{ids.anns}")
    expect tab.is_visible("Committed to Joint paper")
    tab.click("Joint paper")
    expect tab.address() == "/plans/{ids.plan}"

    if each(true, false) { us.withdraw_anns(ids) } else { us.move(ids.plan, "2029-01") }

    tab.visit("/contracts/{ids.anns}")
    expect tab.texts(css("h1")) == ["Copier paper"]
      and not tab.has_text(css("main"), "Committed to")
  })
}

test "a contract that ended just before its plan's start isn't said to be left out" {
  play(() => {
    (us, ids) = april_plan(anns_extensions: [12])
    us.commit_anns(ids)
    tab = us.on_day("2027-04-01").ann.open_tab("/contracts/{ids.anns}")
    expect tab.texts(css("h1")) == ["Copier paper"]
      and not tab.has_text(css("main"), "no plan counts it")
  })
}

type Step = commit | withdraw | extend | move | rename | next_month
type Steps = List<Step> where it.size <= 5

// The contract ends on March 31, and each extension is a month. A step that's refused does nothing.
test "a contract's screen agrees with its plan's" (needs_extension: Bool, steps: Steps) {
  set_time_limit(120s)
  play(() => {
    (agency, ids) = april_plan(anns_extensions: [1, 1, 1])
    var us = agency, this_month = month("2027-03")
    if needs_extension { us.move(ids.plan, "2027-05") }
    us.commit_anns(ids)
    for step in steps {
      match step {
        :commit => _ = us.ann.post_call(committing(us.ann, ids.plan, ids.anns))
        :withdraw => _ = us.ann.post_call(withdrawing(us.ann, ids.plan, ids.anns))
        :extend => _ = us.ann.post_call(marking(us.ann, ids.anns))
        :move => _ = us.pat.post_call(us.moving(ids.plan, this_month + 1))
        :rename => {
          title = us.pat.send(Server.plans.one(ids.plan)).title
          _ = us.pat.send(Server.plans.rename(ids.plan, Edit.of(title, "{title} II")))
        }
        :next_month => {
          this_month += 1
          us = us.on_day("{first_day(this_month)}")
        }
      }
    }

    tab = us.ann.open_tab("/plans/{ids.plan}")
    title = tab.texts(css("h1"))[0]
    is_committed = tab.is_visible("Withdraw Copier paper")
    has_handed_over = tab.has_text(css(".own-contracts"), "Handed over")
    has_run_out = tab.has_text(css(".own-contracts"), "Ran out on")
    tab.visit("/contracts/{ids.anns}")
    expect tab.has_text(css("main"), "Committed to") == is_committed
    expect tab.is_visible("Committed to {title}") == is_committed
    expect tab.has_text(css("main"), "withdraw it") == is_committed
    expect tab.is_visible("Handed over to {title}") == has_handed_over
    expect tab.has_text(css("main"), "no plan counts it")
      == (has_run_out and tab.is_visible(mark_button))
  })
}

test "a committed contract offers no Remove, nor an extension that would overlap its plan" {
  play(() => {
    (us, ids) = april_plan(anns_extensions: [12])
    us.commit_anns(ids)
    tab = us.ann.open_tab("/contracts/{ids.anns}")
    expect tab.is_visible("Edit")
    expect not tab.is_visible("Remove")
    expect not tab.is_visible(mark_button)
    expect tab.has_text(css("main"), "withdraw it from that plan first")
  })
}

// The contract ends on March 31 and has two extensions of a month, so each of these starts fits it.
test "a contract offers Remove or an extension exactly when the server would accept it" {
  set_time_limit(120s)
  start = each("2027-04", "2027-05", "2027-06")
  is_committed = each(true, false)
  has_ended = each(true, false)
  play(() => {
    (agency, ids) = april_plan(anns_extensions: [1, 1])
    agency.move(ids.plan, start)
    if is_committed { agency.commit_anns(ids) }

    us = if has_ended { agency.on_day("2027-07-01") } else { agency }
    for person in [us.bo, us.pat, us.ann] {
      tab = person.open_tab("/contracts/{ids.anns}")
      for _ in 0..3 {
        tab.reload()
        may_extend = tab.is_visible(mark_button)
        expect may_extend == (person.post_call(marking(person, ids.anns)).status() == 200)
      }

      may_remove = tab.is_visible("Remove")
      expect may_remove == (person.post_call(removing(person, ids.anns)).status() == 200)
    }
  })
}

test "Mark as extended is the one primary button on a contract's screen, unlike a gray badge" {
  play(() => {
    (us, ids) = paper_plan()
    tab = us.ann.open_tab("/contracts/{ids.anns}")
    expect tab.texts(css("main button.primary")) == ["Mark as extended"]

    // Due has one on every row, and no badge beside it.
    tab.visit("/due")
    expect tab.is_visible(mark_button)
    expect tab.count(css("main button.primary")) == 0
  })
}
