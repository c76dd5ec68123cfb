// What a yes counts for, when what it's about changes before or after the page asks.
import calls { Edit, Seen }
import test_tabs { BrowserTab, css }
import server/scenarios { wait }
import ../share/details { Details }
import ../share/estimate { Estimate }
import ../share/measure { Measure }
import ./assessments
import ./estimates
import ./main { play }
import ./measures
import ./scenes {
  Team, add_measure, add_named, drafted, flood_door, fully_estimated, give, measures_tab,
  missed_target, outlook_of, signed_in, tree_of,
}
import ./trees

with scenarios, test_tabs

fn set_title(team: Team, title: details.Title) {
  was = team.seen().value.details
  change = Edit.of(was, Details { ..was, title })
  _ = signed_in("admin").send(Server.assessments.set_details(team.id, change))
}

fn withdraw_power(team: Team) {
  seen = Seen.of(team.cy.send(Server.estimates.mine(team.id))[0].estimate)
  team.cy.send(Server.estimates.withdraw(team.id, 0, seen))
}

// The chair has had it on screen all along, and has just been asked "Close for good?".
fn watched_until_asked() -> (Team, BrowserTab) {
  team = drafted()
  tab = team.chair.open_tab(team.address())
  set_title(team, "Winter storms")
  wait(15s)
  expect tab.texts(css("h1")) == ["Winter storms"]
  for button in ["Open for estimates", "Open it"] { tab.click(button) }
  expect team.seen().value.stage is :open

  team.all_give(["1 in 100", "1 in 10", "1 in 10"])
  wait(15s)
  tab.click("Close and reveal")
  expect tab.is_visible("Close for good?")
  (team, tab)
}

test "a chair who has watched the changes come in opens and closes at the first yes" {
  play(() => {
    (_, tab) = watched_until_asked()
    tab.click("Close it")
    expect tab.texts(css(".figure")) == ["1 in 50.3"]
    expect tab.texts(css(".verdict dd"))[0] == "1 in 5 Met"
  })
}

test "a withdrawal after the question refuses the closing, and the next question warns of it" {
  set_time_limit(2m)
  play(() => {
    (team, tab) = watched_until_asked()
    withdraw_power(team)
    wait(each(0s, 15s, 30m))
    tab.click("Close it")
    expect team.seen().value.stage is :open
    expect tab.has_text(css("body"), "because this has changed since you")

    tab.click("Close and reveal")
    expect tab.is_visible("Close without a final figure?")
    expect tab.has_text(css("dialog"), "Too few so far: Power.")
    tab.click("Close it")
    expect team.seen().value.stage is :closed
  })
}

// Each question that comes before a call, with the button that asks it and the one that says yes.
table Question   | button: Str          | yes: Str {
  open           | "Open for estimates" | "Open it"
  delete         | "Delete draft"       | "Delete"
  remove_node    | "Remove"             | "Remove it"
  close          | "Close and reveal"   | "Close it"
  withdraw       | "Withdraw Power"     | "Withdraw it"
  remove_measure | "Remove Flood door"  | "Remove it"
}

fn Question.screen(self) -> (Team, BrowserTab) {
  team = match self {
    :open | :delete | :remove_node => drafted()
    :close | :withdraw => fully_estimated()
    :remove_measure => missed_target()
  }

  if self is :remove_measure { _ = add_measure(team, flood_door()) }
  tab = match self {
    :open | :remove_node | :close => team.chair.open_tab(team.address())
    :delete => team.chair.open_tab("{team.address()}?tab=setup")
    :withdraw => team.cy.open_tab(team.address())
    :remove_measure => measures_tab(team.chair, team)
  }

  if self is :remove_node { tab.click("Main drive in the diagram") }
  (team, tab)
}

// Changes what it's about from another screen, or changes that back.
fn Question.change(self, team: Team, is_back: Bool) {
  (chair, id) = (team.chair, team.id)
  match self {
    :open | :delete => set_title(team, if is_back { "Storm season" } else { "Winter storms" })
    :remove_node => if is_back {
      chair.send(Server.trees.remove(id, Seen.of(tree_of(chair, id).top.gates()[1].inputs[2])))
    } else {
      _ = add_named(chair, id, 1, "Debris")
    }
    :close => if is_back { give(team.cy, id, ["12%"]) } else { withdraw_power(team) }
    :withdraw => {
      was = copy team.cy.send(Server.estimates.mine(id))[0].estimate
      now = Estimate { chance: if is_back { "12%" } else { "5%" }, reasoning: "The cable is old." }
      _ = team.cy.send(Server.estimates.save(id, 0, Edit.of(was, some(now))))
    }
    :remove_measure => {
      listed = copy outlook_of(team).measures[0]
      now = Measure { ..listed.measure, cost: if is_back { 60 } else { 70 } }
      _ = chair.send(Server.measures.update(id, listed.id, Edit.of(listed.measure, now)))
    }
  }
}

fn Question.is_done(self, team: Team) -> Bool {
  match self {
    :open => team.seen().value.stage is :open
    :delete => team.chair.send(Server.assessments.list()).is_empty()
    :remove_node => tree_of(team.chair, team.id).node(1) is none
    :close => team.seen().value.stage is :closed
    :withdraw => team.cy.send(Server.estimates.mine(team.id))[0].estimate is none
    :remove_measure => outlook_of(team).measures.is_empty()
  }
}

type Timing = shown_before | after_a_no | unheard_after | shown_after | undone_after

test "every yes is carried out exactly when nothing has changed since its question" {
  set_time_limit(5m)
  play(() => {
    (question, timing) = (each(Question.all), each(Timing.all))
    (team, tab) = question.screen()
    if timing is not :shown_before { tab.click(question.button) }
    if timing is :unheard_after { tab.set_network(:offline) }
    question.change(team, is_back: false)
    wait(15s)
    match timing {
      :shown_before => tab.click(question.button)
      :after_a_no => for button in ["Cancel", question.button] { tab.click(button) }
      :unheard_after | :shown_after => {}
      :undone_after => {
        question.change(team, is_back: true)
        wait(15s)
      }
    }

    tab.click(question.yes)
    if timing is :unheard_after { tab.set_network(:ok) }
    wait(15s)
    if timing is not :shown_before | :after_a_no {
      expect not question.is_done(team)
      expect tab.has_text(css("body"), "because this has changed since you")
      for button in [question.button, question.yes] { tab.click(button) }
    }

    expect question.is_done(team)
  })
}
