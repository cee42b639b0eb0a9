// Whether long names and large figures stay in view.
import calls { Edit }
import test_tabs { BrowserTab, css }
import server/scenarios
import ./agency { Agency, PaperIds, notice_plan, offer_seen }
import ./commitments
import ./departments
import ./main { play }
import ./plan_screen { column, stats }

with scenarios, test_tabs

const long_department = "Department of Health and Human Services"

fn is_in_view(tab: BrowserTab, target: Str, width: Int) -> Bool {
  tab.bounding_boxes(target).all(box => {
    0.0 <= box.x
      and box.x + box.width <= F64(width)
      and 0.0 <= box.y
      and box.y + box.height <= 800.0
  })
}

// Health has its long name, and has committed a contract that's worth `value`.
fn large_plan(value: Int) -> (Agency, PaperIds, Text) {
  (us, ids) = notice_plan()
  _ = us.admin.send(Server.departments.rename(us.health, Edit.of("Health", long_department)))
  id = us.add_anns(
    us.paper_contract("Recycled copier paper, regional offices", value, "2028-06-30", [])
  )
  us.ann.send(Server.commitments.commit(offer_seen(us.ann, ids.plan, id)))
  (us, ids, id)
}

test "on a phone, a department's long name leaves the menu and Mark's question in view" {
  set_time_limit(120s)
  play(() => {
    (us, _, _) = large_plan(1)
    tab = us.ann.open_tab("/")
    for width in [390, 320] {
      tab.resize(width, 800)
      for address in ["/", "/contracts", "/due"] {
        tab.visit(address)
        expect not tab.overflows_horizontally(css("html"))
        expect is_in_view(tab, css("nav a"), width) and tab.bounding_box("Plans").y > 700.0
      }

      tab.click("Mark as extended: Copier paper")
      expect is_in_view(tab, css("dialog[open] :is(h2, button)"), width)
      tab.press("escape")
    }
  })
}

fn expect_whole_stats(tab: BrowserTab) {
  expect not tab.overflows_horizontally(css("html, .stats, .stats *"))

  // Each is on one line, and clear of the others.
  boxes = tab.bounding_boxes(css(".stats dt + dd"))
  for i, box in boxes {
    expect box.height == boxes[0].height and not boxes[..i].any(other => other.overlaps(box))
  }
}

test "on a phone, billions are whole, and clear of their neighbors" {
  set_time_limit(120s)
  play(() => {
    (us, ids, _) = large_plan(1_250_000_000)
    tab = us.ann.open_tab("/plans/{ids.plan}")
    tab.resize(390, 800)
    expect stats(tab)[1..3] == ["$1,250,490,000", "$1,250,000,000"]
    expect_whole_stats(tab)

    largest = us.add_anns(us.paper_contract("Pads", 100_000_000_000, "2028-06-30", []))
    tab.visit("/contracts/{largest}")
    expect stats(tab)[0] == "$100,000,000,000"
    expect_whole_stats(tab)
  })
}

test "on a wide screen, a plan's deadlines are in view beside long names" {
  set_time_limit(120s)
  play(() => {
    (us, ids, _) = large_plan(1_250_000_000)
    tab = us.ann.open_tab("/plans/{ids.plan}")
    for width in [1280, 1920] {
      tab.resize(width, 800)
      expect column(tab, "Deadline").has("Apr 1, 2027")
      expect not tab.overflows_horizontally(css("html, :has(> table)"))
    }
  })
}
