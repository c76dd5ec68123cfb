// What a yes counts for, when what it's about changes before or after the page asks.
import calls { Edit, Seen }
import test_tabs { BrowserTab, css }
import server/scenarios { wait }
import ../share/details { Details }
import ./account { signed_in }
import ./assessments
import ./estimates { give }
import ./main { play }
import ./stages { Team, drafted }

with scenarios, test_tabs

fn set_title(team: Team, title: details.Title) {
  was = team.seen().value.details
  change = Edit.of(was, Details { ..was, title })
  _ = signed_in("admin").send(Server.assessments.set_details(team.id, change))
}

fn withdraw_power(team: Team) {
  seen = Seen.of(team.cy.send(Server.estimates.mine(team.id))[0].estimate)
  team.cy.send(Server.estimates.withdraw(team.id, 0, seen))
}

// The chair has had it on screen all along, and has just been asked "Close for good?".
fn watched_until_asked() -> (Team, BrowserTab) {
  team = drafted()
  tab = team.chair.open_tab(team.address())
  set_title(team, "Winter storms")
  wait(15s)
  expect tab.texts(css("h1")) == ["Winter storms"]
  for button in ["Open for estimates", "Open it"] { tab.click(button) }
  expect team.seen().value.stage is :open

  for engineer in [copy team.ann, copy team.bo, copy team.cy] {
    give(engineer, team.id, ["1 in 100", "1 in 10", "1 in 10"])
  }

  wait(15s)
  tab.click("Close and reveal")
  expect tab.is_visible("Close for good?")
  (team, tab)
}

test "a chair who has watched the changes come in opens and closes at the first yes" {
  play(() => {
    (_, tab) = watched_until_asked()
    tab.click("Close it")
    expect tab.texts(css(".figure")) == ["1 in 50.3"]
    expect tab.texts(css(".verdict dd"))[0] == "1 in 5 Met"
  })
}

test "a withdrawal after the question refuses the closing, and the next question warns of it" {
  set_time_limit(2m)
  play(() => {
    (team, tab) = watched_until_asked()
    withdraw_power(team)
    wait(each(0s, 15s, 30m))
    tab.click("Close it")
    expect team.seen().value.stage is :open
    expect tab.has_text(css("body"), "this has changed since you opened it")

    tab.click("Close and reveal")
    expect tab.is_visible("Close without a final figure?")
    expect tab.has_text(css("dialog"), "Too few so far: Power.")
    tab.click("Close it")
    expect team.seen().value.stage is :closed
  })
}
