// Where things are drawn, and above all whether long names and large figures stay in view.
import calls { Edit }
import test_tabs { BrowserTab, css, open_blank_tab }
import server/scenarios { TestClient, wait }
import ../share/calendar { month_of }
import ../share/term
import ./agency { Agency, PaperIds, committing, notice_plan, open_agency, paper_plan }
import ./categories
import ./contracts { Details }
import ./departments
import ./main { play }
import ./people { Position }
import ./plans
import ./screens { column, mark_button, own_badges, stats, value_field }
import ./users { invited, reassign }

with scenarios, test_tabs

// ## Checks

fn is_within_width(tab: BrowserTab, target: Str, width: Int) -> Bool {
  tab.bounding_boxes(target).all(box => 0.0 <= box.x and box.x + box.width <= F64(width))
}

// Whether it can all be seen without scrolling, in a window that's 800 pixels high.
fn is_in_view(tab: BrowserTab, target: Str, width: Int) -> Bool {
  is_within_width(tab, target, width)
    and tab.bounding_boxes(target).all(box => 0.0 <= box.y and box.y + box.height <= 800.0)
}

fn expect_whole_stats(tab: BrowserTab) {
  expect not tab.overflows_horizontally(css("html, .stats, .stats *"))

  // Each is clear of the others, and an amount is on one line.
  (figures, boxes) = (stats(tab), tab.bounding_boxes(css(".stats dt + dd")))
  for i, box in boxes {
    expect not boxes[..i].any(other => other.overlaps(box))
    expect box.height < 48.0 or not figures[i].starts_with("$")
  }
}

// Whatever holds text, apart from the top bar, which may shorten a name.
const text_holders = """
  :is(main, dialog, #notices) :is(h1, h2, p, a, button, small, strong, span, dt, dd, li, td, label)
  """

// None of these has a name or a figure. On a card, an icon's button is meant to overhang its cell.
const exempt = ".sr-only, th *, td:has(> .icon)"

fn expect_nothing_cut_off(tab: BrowserTab) {
  for width in [320, 390, 600, 769, 1000, 1280, 1920] {
    tab.resize(width, 800)
    expect not tab.overflows_horizontally(css("html"))
    expect not tab.overflows_horizontally(css("{text_holders}:not({exempt})"))
    expect is_in_view(tab, css(".brand, nav a, .account-menu, dialog[open] :is(h2, button)"), width)

    // A figure that's split over two lines could be read as two.
    if tab.count(css(".stats")) > 0 { expect_whole_stats(tab) }
    if width >= 1280 and tab.count(css("table")) > 0 {
      expect not tab.overflows_horizontally(css(":has(> table)"))
    }
  }
}

fn expect_level(tab: BrowserTab, badges: Str, lines: Str) {
  beside = tab.bounding_boxes(lines)
  for i, badge in tab.bounding_boxes(badges) {
    expect (badge.y + badge.height / 2.0 - (beside[i].y + beside[i].height / 2.0)).abs() < 1.0
  }
}

// ## Names and figures that a real agency could have

const long_department = "Department of Health and Human Services"

// Health has its long name, and has committed a contract that's worth `value`.
fn large_plan(value: Int) -> (Agency, PaperIds, Text) {
  (us, ids) = notice_plan()
  _ = us.admin.send(Server.departments.rename(us.health, Edit.of("Health", long_department)))
  id = us.add_anns(
    us.paper_contract("Recycled copier paper, regional offices", value, "2028-06-30", [])
  )
  us.commit(ids.plan, id)
  (us, ids, id)
}

test "on a phone, a department's long name leaves the menu and Mark's question in view" {
  set_time_limit(120s)
  play(() => {
    (us, _, _) = large_plan(1)
    tab = us.ann.open_tab("/")
    for width in [390, 320] {
      tab.resize(width, 800)
      for address in ["/", "/contracts", "/due"] {
        tab.visit(address)
        expect not tab.overflows_horizontally(css("html"))
        expect is_in_view(tab, css("nav a"), width) and tab.bounding_box("Plans").y > 700.0
      }

      tab.click(mark_button)
      expect is_in_view(tab, css("dialog[open] :is(h2, button)"), width)
      tab.press("escape")
    }
  })
}

test "on a phone, billions are whole, and clear of their neighbors" {
  set_time_limit(120s)
  play(() => {
    (us, ids, _) = large_plan(1_250_000_000)
    tab = us.ann.open_tab("/plans/{ids.plan}")
    tab.resize(390, 800)
    expect stats(tab)[1..3] == ["$1,250,490,000", "$1,250,000,000"]
    expect_whole_stats(tab)

    largest = us.add_anns(us.paper_contract("Pads", 100_000_000_000, "2028-06-30", []))
    tab.visit("/contracts/{largest}")
    expect stats(tab)[0] == "$100,000,000,000"
    expect_whole_stats(tab)
  })
}

test "on a wide screen, a plan's deadlines are in view beside long names" {
  set_time_limit(120s)
  play(() => {
    (us, ids, _) = large_plan(1_250_000_000)
    tab = us.ann.open_tab("/plans/{ids.plan}")
    for width in [1280, 1920] {
      tab.resize(width, 800)
      expect column(tab, "Deadline").has("Apr 1, 2027")
      expect not tab.overflows_horizontally(css("html, :has(> table)"))
    }
  })
}

test "on a phone, a buyer can read all that they're promising, and who committed it" {
  play(() => {
    (us, ids) = paper_plan()
    tab = us.ann.open_tab("/plans/{ids.plan}")
    tab.resize(390, 800)
    line = css(".own-contracts small")
    expect tab.texts(line) == ["$400,000 a year · Extend by 12 months", "Deadline: Jun 30, 2027"]
    expect not tab.overflows_horizontally(line)

    tab.click("Commit Copier paper")
    expect tab.texts(line)
      == ["$400,000 a year · Extend by 12 months · Committed by ann", "Deadline: Jun 30, 2027"]
    expect not tab.overflows_horizontally(line)
  })
}

test "an admin's menu, which is the longest, stays in the window" {
  set_time_limit(120s)
  play(() => {
    (us, _) = notice_plan(bos_notice: 280)
    tab = us.admin.open_tab("/due")
    for width in [320, 390, 768, 769, 800, 959, 960, 1280] {
      tab.resize(width, 800)
      expect is_in_view(tab, css("nav a, .account-menu"), width)
    }
  })
}

// ## The longest names and the largest figures

data Extremes {
  us: Agency,
  buyer: TestClient,
  admin: TestClient,
  plan: Text,
  other_plan: Text,
  committed: Text,
  free: Text,
}

// Everything in this agency has one name, and by default each contract is as large as one can be.
// `committed` is committed to `plan`, and `free` has been marked.
fn open_extremes(
  name: Str,
  yearly_value: Int = 100_000_000_000,
  extension_count: Size = term.max_extensions,
) -> Extremes {
  us = open_agency()
  _ = us.admin.send(Server.departments.rename(us.health, Edit.of("Health", name)))
  _ = us.pat.send(Server.categories.rename(us.paper, Edit.of("Paper", name)))
  buyer = invited("cy", department_id: us.health, shown_as: name)
  admin = invited("w".repeat(60), :admin, shown_as: name)
  longest: term.Extensions = List.filled(extension_count, 120)
  details = Details {
    ..us.paper_contract(name, yearly_value, "2027-06-30", longest, notice_days: 100),
    supplier: name,
    note: name.repeat(20),
  }

  start = month_of(details.term.latest_end()) + 1
  plan = us.pat.send(Server.plans.add(name, us.paper, start))
  other_plan = us.pat.send(Server.plans.add(name, us.paper, start))

  // At their largest, these come to over a trillion.
  ids = List.filled_by(12, _ => us.add_anns(details))
  buyer.send(committing(buyer, plan, ids[0]))
  us.mark(ids[1])
  Extremes { us, buyer, admin, plan, other_plan, committed: ids[0], free: ids[1] }
}

// Returns a name, and whether to use a touch screen, on which the controls are larger.
fn hard_case() -> (Text, Bool) {
  each(
    ("W".repeat(100), true),
    ("W".repeat(100), false),
    ("Wide words ".repeat(9), true),
    ("漢".repeat(100), false),
  )
}

fn open_on_device(person: TestClient, has_touch: Bool) -> BrowserTab {
  if has_touch { open_blank_tab(browser: "device").add_touch_screen() }
  person.open_tab("/", browser: "device")
}

test "no name or value widens a buyer's screen, or is cut off on it" {
  set_time_limit(120s)
  (name, has_touch) = hard_case()
  play(() => {
    world = open_extremes(name)
    tab = open_on_device(world.buyer, has_touch)
    for address in [
      "/",
      "/contracts",
      "/due",
      "/plans/{world.plan}",
      "/plans/{world.other_plan}",
      "/contracts/{world.committed}",
      "/contracts/{world.committed}/edit",
      "/contracts/{world.free}",
      "/contracts/new",
    ] {
      tab.visit(address)
      expect_nothing_cut_off(tab)
    }

    reassign(world.us.admin, "cy", Position { department_id: world.us.justice })
    wait(20s)
    expect tab.has_text(css(".alert"), "You no longer buy for")
    expect_nothing_cut_off(tab)
  })
}

test "no name or value widens a planner's or an admin's screen, or is cut off on it" {
  set_time_limit(120s)
  (name, has_touch) = hard_case()
  play(() => {
    world = open_extremes(name)
    tab = open_on_device(world.admin, has_touch)
    for address in [
      "/",
      "/contracts",
      "/due",
      "/plans/{world.plan}?month=2027-09",
      "/plans/new?category={world.us.paper}",
      "/categories",
      "/departments",
      "/people",
    ] {
      tab.visit(address)
      expect_nothing_cut_off(tab)
    }
  })
}

test "no name pushes a question, its buttons or a refusal out of view" {
  set_time_limit(120s)
  name = "W".repeat(100)
  play(() => {
    world = open_extremes(name)
    (buyer, admin) = (world.buyer.open_tab("/"), world.admin.open_tab("/"))
    (contract, plan) = ("/contracts/{world.free}", "/plans/{world.plan}?month=2027-09")
    filter = css("button:not(th *)", text: "Department")
    openings: List<(BrowserTab, Text, List<Text>)> = [
      (buyer, contract, ["Mark as extended: {name}"]),
      (buyer, contract, ["Remove"]),
      (admin, plan, ["Move the start to September 2027"]),
      (admin, plan, ["More actions", "Rename"]),
      (admin, plan, ["More actions", "Delete"]),
      (admin, "/departments", ["Remove {name}", "Remove"]),
      (admin, "/contracts", [filter, css(":popover-open label", showing: name)]),
      (admin, plan, [filter, css(":popover-open label", showing: name)]),
      (admin, "/people", ["Invite someone"]),
      (admin, "/people", ["Manage cy@example.com", "Change role or department"]),
    ]
    for (tab, address, buttons) in openings {
      tab.visit(address)
      for button in buttons { tab.click(button) }
      expect_nothing_cut_off(tab)
    }

    buyer.visit("/contracts/{world.committed}/edit")
    buyer.type(value_field, "1")
    buyer.click("Save")
    expect buyer.has_text(css(".form-error"), name)
    expect_nothing_cut_off(buyer)
  })
}

test "no list or notice is cut off, however narrow the window and however long its text" {
  set_time_limit(120s)
  name = "W".repeat(each(1, 100))
  (yearly_value, count) = each((1, 1), (100_000_000_000, term.max_extensions))
  play(() => {
    world = open_extremes(name, yearly_value: yearly_value, extension_count: count)
    tab = world.buyer.open_tab("/")
    for address in [
      "/plans/{world.plan}",
      "/plans/{world.other_plan}",
      "/contracts/{world.committed}",
      "/departments",
    ] {
      tab.visit(address)
      for width in [320, 390, 600, 800, 1280] {
        tab.resize(width, 800)
        expect not tab.overflows_horizontally(css(".list, .list *, .alert"))
      }
    }
  })
}

test "no deadline or button on Due is cut off, however long the names" {
  set_time_limit(120s)
  name = "W".repeat(each(1, 100))
  play(() => {
    tab = open_extremes(name).buyer.open_tab("/due")
    for width in [320, 390, 600, 800, 1280] {
      tab.resize(width, 800)
      parts = css("tbody :is(.two-lines, button)")
      expect tab.count(parts) == 12 * 4 and not tab.overflows_horizontally(parts)
      expect is_within_width(tab, parts, width)
    }
  })
}

test "neither a mark's line, its Undo nor the question is cut off, however long the name" {
  set_time_limit(120s)
  play(() => {
    world = open_extremes("W".repeat(100))
    tab = world.buyer.open_tab("/contracts/{world.free}")
    tab.click("Undo")
    for width in [320, 390, 1280] {
      tab.resize(width, 800)
      parts = css(".marked > *, dialog[open] h2")
      expect tab.count(parts) == 3 and not tab.overflows_horizontally(parts)
      expect is_within_width(tab, parts, width)
    }
  })
}

// ## Alignment

test "an extension's unit is clear of its box's edge" {
  play(() => {
    (us, ids) = paper_plan()
    tab = us.ann.open_tab("/contracts/{ids.bos}/edit")
    (box, unit) =
      (tab.bounding_box(css(".extension .input")), tab.bounding_box(css(".extension .input span")))
    expect box.x + box.width - (unit.x + unit.width) >= 8.0
  })
}

test "each end's badge is level with the middle of its words, with or without a button beside it" {
  play(() => {
    (us, ids) = paper_plan()
    us.commit_anns(ids)
    tab = us.ann.open_tab("/contracts/{ids.anns}")
    expect tab.count(css("ol .badge")) == 3
    expect_level(tab, css("ol .badge"), css("ol li > :first-child"))
  })
}

test "each of a buyer's own badges is in the middle of its row, with or without a button" {
  play(() => {
    (us, ids) = paper_plan()
    _ = us.add_anns(us.paper_contract("Pads", 1, "2027-06-15", []))
    tab = us.ann.open_tab("/plans/{ids.plan}")
    expect own_badges(tab).size == 2 and tab.count(css(".own-contracts button")) == 1
    expect_level(tab, css(".own-contracts .badge"), css(".own-contracts li > :first-child"))
  })
}
