// What the screens show when they're narrow.
import test_tabs { css }
import server/scenarios
import ./agency { paper_plan }
import ./main { play }

with scenarios, test_tabs

test "on a phone, a buyer can read all that they're promising, and who committed it" {
  play(() => {
    (us, ids) = paper_plan()
    tab = us.ann.open_tab("/plans/{ids.plan}")
    tab.resize(390, 800)
    line = css(".own-contracts small")
    expect tab.texts(line) == ["$400,000 a year · Extend by 12 months"]
    expect not tab.overflows_horizontally(line)

    tab.click("Commit Copier paper")
    expect tab.texts(line) == ["$400,000 a year · Extend by 12 months · Committed by ann"]
    expect not tab.overflows_horizontally(line)
  })
}
