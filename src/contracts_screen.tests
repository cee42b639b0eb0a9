// The table of contracts.
import test_tabs { css }
import server/scenarios
import ./agency { open_agency }
import ./main { play }

with scenarios, test_tabs

test "a buyer's table has their own contracts, until they ask for everyone's" {
  play(() => {
    us = open_agency()
    _ = us.add_anns(us.paper_contract("Copier paper", 400_000, "2027-06-30", [12, 6]))
    _ = us.add_bos(us.paper_contract("Court forms", 90_000, "2027-02-28", []))
    tab = us.ann.open_tab("/contracts")
    expect tab.texts(css("tbody td"))[1..]
      == ["Health", "Paper", "$400,000", "Jun 30, 2027", "12 + 6 months", "Dec 31, 2028"]
    tab.click("All departments")
    expect tab.texts(css("tbody a")) == ["Court forms", "Copier paper"]
    expect tab.is_visible("Ended Feb 28, 2027")
  })
}
