// What a click outside, Escape and Cancel do to a dialog that has a form.
import test_tabs { BrowserTab, css }
import server/scenarios
import ./main { play }
import ./stages { drafted }
import ./trees { tree_of }

with scenarios, test_tabs

const question = "Discard what you've entered?"

fn click_outside(tab: BrowserTab) {
  tab.point_at(css("dialog"), -40.0, 40.0)
  tab.pointer_down()
  tab.pointer_up()
}

test "a stray click or Escape asks before it erases a new failure" {
  play(() => {
    team = drafted()
    tab = team.chair.open_tab(team.address())
    tab.click("Add a failure")
    tab.type("What fails", "Debris")
    click_outside(tab)
    expect tab.is_visible(question)
    tab.click("Keep editing")
    expect tab.value("What fails") == "Debris"

    tab.press("escape")
    tab.click("Discard")
    expect tab.count(css("dialog")) == 0 and tree_of(team.chair, team.id).failures.size == 3

    tab.click("Add a failure")
    expect tab.value("What fails") == ""
    tab.press("escape")
    expect tab.count(css("dialog")) == 0
  })
}
