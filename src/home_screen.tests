// The plans' cards.
import test_tabs { css }
import server/scenarios
import ./agency { paper_plan }
import ./main { play }

with scenarios, test_tabs

test "a plan's card has its totals, and says if another month is better" {
  play(() => {
    (us, ids) = paper_plan()
    _ = us.add_anns(us.paper_contract("Pads", 10_000, "2027-12-31", []))
    us.move(ids.plan, "2028-01")
    us.commit_bos(ids)
    tab = us.pat.open_tab("/")
    expect tab.texts(css(".plan-card dd")) == ["$90,000", "$100,000", "$500,000"]
    expect tab.attribute(css(".share-bar .committed"), "style")?.contains("width: 18%") == true
    expect tab.attribute(css(".share-bar .can-join"), "style")?.contains("width: 20%") == true
    expect tab.is_visible("July 2028 would bring $390,000 more.")
  })
}
