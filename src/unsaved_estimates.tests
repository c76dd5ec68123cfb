// What becomes of an estimate that has been typed and not saved.
import test_tabs { BrowserTab, css }
import server/scenarios
import ./main { play }
import ./stages { Team, opened }

with scenarios, test_tabs

fn begin(team: Team) -> BrowserTab {
  tab = team.ann.open_tab(team.address())
  tab.type("Chance of Power", "1 in 100")
  tab.type("Reasoning for Power", "Old cable")
  tab
}

fn fields(tab: BrowserTab) -> (Text, Text) {
  tab.click("My estimates")
  (tab.value("Chance of Power"), tab.value("Reasoning for Power"))
}

test "typing is put back after leaving or reloading from another tab" {
  play(() => {
    tab = begin(opened())
    tab.click(each("Explore the tree", "Progress"))
    if each(true, false) {
      tab.click("Assessments")
      tab.click("Storm season")
    } else {
      tab.reload()
    }

    expect fields(tab) == ("1 in 100", "Old cable")
    expect tab.texts(css(".done")) == ["You've estimated 0 of 3."]
  })
}
