// What the screens show when they're narrow.
import test_tabs { css }
import server/scenarios
import ../share/calendar { month_of }
import ../share/term
import ./agency { notice_plan, open_agency, paper_plan }
import ./departments
import ./main { play }
import ./plans

with scenarios, test_tabs

test "on a phone, a buyer can read all that they're promising, and who committed it" {
  play(() => {
    (us, ids) = paper_plan()
    tab = us.ann.open_tab("/plans/{ids.plan}")
    tab.resize(390, 800)
    line = css(".own-contracts small")
    expect tab.texts(line) == ["$400,000 a year · Extend by 12 months", "Deadline: Jun 30, 2027"]
    expect not tab.overflows_horizontally(line)

    tab.click("Commit Copier paper")
    expect tab.texts(line)
      == ["$400,000 a year · Extend by 12 months · Committed by ann", "Deadline: Jun 30, 2027"]
    expect not tab.overflows_horizontally(line)
  })
}

test "no list or notice is cut off, however narrow the window and however long its text" {
  set_time_limit(120s)
  name = "W".repeat(each(1, 100))
  (yearly_value, count) = each((1, 1), (100_000_000_000, term.max_extensions))
  play(() => {
    us = open_agency()
    _ = us.admin.send(Server.departments.add(name))
    details = us.paper_contract(name, yearly_value, "2027-06-30", List.filled(count, 120))
    start = month_of(details.term.latest_end()) + 1
    plan = us.pat.send(Server.plans.add(name, us.paper, start))
    other_plan = us.pat.send(Server.plans.add("Second lot", us.paper, start))
    committed = us.add_anns(details)
    _ = us.add_anns(details)
    us.commit(plan, committed)

    tab = us.ann.open_tab("/")
    for address in [
      "/plans/{plan}",
      "/plans/{other_plan}",
      "/contracts/{committed}",
      "/departments",
    ] {
      tab.visit(address)
      for width in [320, 390, 600, 800, 1280] {
        tab.resize(width, 800)
        expect not tab.overflows_horizontally(css(".list, .list *, .alert"))
      }
    }
  })
}

test "no deadline or button on Due is cut off, however long the names" {
  set_time_limit(120s)
  name = "W".repeat(each(1, 100))
  play(() => {
    us = open_agency()
    _ = us.add_plan(name, "2037-07")
    _ = us.add_anns(us.paper_contract(name, 100_000_000_000, "2027-06-30", [120]))
    tab = us.ann.open_tab("/due")
    for width in [320, 390, 600, 800, 1280] {
      tab.resize(width, 800)
      parts = css("tbody :is(.two-lines, button)")
      expect tab.count(parts) == 4 and not tab.overflows_horizontally(parts)
      expect tab.bounding_boxes(parts).all(it => 0.0 <= it.x and it.x + it.width <= F64(width))
    }
  })
}

test "neither a mark's line, its Undo nor the question is cut off, however long the name" {
  set_time_limit(120s)
  play(() => {
    us = open_agency()
    id = us.add_anns(us.paper_contract("W".repeat(100), 1, "2027-06-30", [12]))
    us.mark(id)
    tab = us.ann.open_tab("/contracts/{id}")
    tab.click("Undo")
    for width in [320, 390, 1280] {
      tab.resize(width, 800)
      parts = css(".marked > *, dialog[open] h2")
      expect tab.count(parts) == 3 and not tab.overflows_horizontally(parts)
      expect tab.bounding_boxes(parts).all(it => 0.0 <= it.x and it.x + it.width <= F64(width))
    }
  })
}

test "an admin's menu, which is the longest, stays in the window" {
  set_time_limit(120s)
  play(() => {
    (us, _) = notice_plan(bos_notice: 280)
    tab = us.admin.open_tab("/due")
    for width in [320, 390, 768, 769, 800, 959, 960, 1280] {
      tab.resize(width, 800)
      expect tab.bounding_boxes(css("nav a, .account-menu"))
        .all(it => it.x + it.width <= F64(width))
    }
  })
}
