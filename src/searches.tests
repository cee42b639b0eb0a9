// What the tables' searches find.
import test_tabs { BrowserTab, css, open_blank_tab }
import server/scenarios { wait }
import ./agency { notice_plan }
import ./main { play }
import ./screens { column }

with scenarios, test_tabs

// Returns the names of the contracts that are found.
fn found(tab: BrowserTab, words: Str) -> List<Text> {
  tab.type("Search", words)
  wait(1s)
  tab.texts(css(`tbody a[href^="/contracts/"]`))
}

test "Due finds a row by the name of any of its plans" {
  play(() => {
    (us, _) = notice_plan()
    _ = us.add_plan("Second lot", "2029-01")
    tab = us.pat.open_tab("/due")
    expect found(tab, "Joint paper") == ["Copier paper", "Court forms"]
    expect found(tab, "Second lot") == ["Copier paper"]
  })
}

test "each table finds a row by its value, with or without the dollar sign" {
  play(() => {
    (us, ids) = notice_plan()
    tab = us.pat.open_tab("/")
    for address in ["/contracts", "/plans/{ids.plan}", "/due"] {
      tab.visit(address)
      for words in ["$400,000", "400,000", "400000"] {
        expect found(tab, words) == ["Copier paper"]
      }
    }
  })
}

test "values sort as numbers" {
  play(() => {
    (us, ids) = notice_plan()
    tab = us.pat.open_tab("/contracts")
    tab.click("Yearly value")
    expect column(tab, "Yearly value") == ["$90,000", "$200,000", "$400,000"]
    tab.visit("/plans/{ids.plan}")
    expect column(tab, "Yearly value") == ["$400,000", "$200,000", "$90,000"]
  })
}

// This reads the rows from the screen, so it covers any column or wording that's added later.
test "whatever a row shows, searching for it finds that row" {
  set_time_limit(120s)
  language = each("en-US", "de-DE")
  play(() => {
    (us, ids) = notice_plan()
    us.commit_anns(ids)
    _ = us.add_bos(us.paper_contract("Old forms", 1_250_000_000, "2027-02-28", []))
    _ = us.add_plan("Second lot", "2029-01")
    open_blank_tab(browser: "abroad").set_language(language)
    tab = us.admin.open_tab("/", browser: "abroad")
    for address in ["/contracts", "/plans/{ids.plan}", "/due"] {
      tab.visit(address)
      for i, title in found(tab, "") {
        _ = found(tab, "")
        pieces = tab.texts(css("tbody tr:nth-child({i + 1}) :is(td:not(:has(a, small)), a, small)"))
        expect pieces.size >= 5
        for piece in pieces { expect found(tab, piece.replace(" · ", " ")).has(title) }
      }
    }
  })
}
