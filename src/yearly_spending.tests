// Which contracts count as spending, on a plan's card, under its name and in the Categories table.
import test_tabs { css }
import server/scenarios { TestClient }
import ../share/calendar { date }
import ./agency { handover_plan, open_agency }
import ./main { play }

with scenarios, test_tabs

// Returns each plan's "Spent a year", in the order of their starts.
fn on_cards(person: TestClient) -> List<Text> {
  person.open_tab("/").texts(css(".plan-card dl > :last-child dd"))
}

fn line_under(person: TestClient, plan_id: Str) -> Text {
  copy person.open_tab("/plans/{plan_id}").texts(css("hgroup p"))[0]
}

// Returns the first category's number of contracts, and its "Spent a year".
fn in_table(person: TestClient) -> List<Text> {
  person.open_tab("/categories").texts(css("tbody td"))[1..3]
}

test "a contract that has ended isn't spending, except for the plan that it handed over to" {
  (day, category_total, second_line) = each(
    ("2027-03-31", "$900,000", "Paper · 2 contracts worth $900,000 a year · 1 ended"),
    ("2027-04-01", "$500,000", "Paper · 1 contract worth $500,000 a year · 2 ended"),
  )
  play(() => {
    (agency, ids) = handover_plan()
    old_paper = agency.paper_contract("Old paper", 350_000, "2026-12-31", [12])
    _ = agency.add_anns(old_paper)
    us = agency.on_day(day)
    second = us.add_plan("Second lot", "2028-01")
    expect on_cards(us.pat) == ["$900,000", category_total]
    expect line_under(us.pat, ids.plan) == "Paper · 2 contracts worth $900,000 a year · 1 ended"
    expect line_under(us.pat, second) == second_line
    expect in_table(us.pat) == ["3", category_total]
    expect us.pat.open_tab("/plans/{ids.plan}").count(css("tbody tr")) == 3
  })
}

test "a contract that has ended is spending again once it's marked as extended" {
  play(() => {
    (agency, ids) = handover_plan()
    us = agency.on_day("2027-03-31")
    id = us.add_anns(us.paper_contract("Old paper", 350_000, "2026-12-31", [12]))
    us.mark(id)
    expect on_cards(us.pat) == ["$1,250,000"] and in_table(us.pat) == ["3", "$1,250,000"]
    expect line_under(us.pat, ids.plan) == "Paper · 3 contracts worth $1,250,000 a year"
  })
}

// The plan starts in May, and each contract has an extension of a month.
table Day  | text: Str {
  march_31 | "2027-03-31"
  april_1  | "2027-04-01"
  april_30 | "2027-04-30"
  may_1    | "2027-05-01"
}

type Promise = nothing | this_plan | other_plan

test "every screen counts just the contracts that are running, or that handed over to its plan" (
  drawn: [(Day, Promise); 3],
  today: Day,
) {
  set_time_limit(120s)
  play(() => {
    agency = open_agency()
    this_plan = agency.add_plan("Joint paper", "2027-05")
    other_plan = agency.add_plan("Second lot", "2027-05")
    var running = 0, counted = List<Int>()
    for i, (last_day, promise) in drawn {
      value = [1, 20, 300][i]
      id = agency.add_anns(agency.paper_contract("Pads", value, last_day.text, [1]))
      if promise is not :nothing and last_day is :march_31 | :april_30 {
        plan_id = if promise is :this_plan { this_plan } else { other_plan }
        agency.commit(plan_id, id)
      }

      is_running = date(last_day.text) >= date(today.text)
      if is_running { running += value }
      if is_running or (promise is :this_plan and last_day is :april_30) { counted.push(value) }
    }

    pat = agency.on_day(today.text).pat
    ended = if counted.size < 3 { " · {3 - counted.size} ended" } else { "" }
    expect on_cards(pat)[0] == "${counted.sum()}" and in_table(pat) == ["3", "${running}"]
    expect line_under(pat, this_plan)
      == "Paper · {counted.size.with_noun("contract", "contracts")} worth ${counted.sum()} a year{ended}"
  })
}
