import test_tabs { css }
import server/scenarios { TestClient, anonymous, kill }
import ./main { play }
import ./rounds
import ./scenes { first_estimate, invited, joined, one_estimate_short, signed_in, storm_season }

with scenarios

test "a chair starts an assessment, and finds it in their list" with test_tabs {
  play(() => {
    tab = invited("chair", :chair).0.open_tab("/")
    expect tab.is_visible("No assessments yet")
    tab.click("New assessment")
    tab.type("Title", "Storm season")
    tab.type("Estimates needed for each failure", "1")
    tab.click("Create draft")
    expect tab.is_visible("Choose a number from 2 to 30.")
    tab.type("Estimates needed for each failure", "4")
    tab.click("Create draft")
    expect tab.texts(css("h1")) == ["Storm season"]
    tab.click("Assessments")
    expect tab.texts(css(".assessments h3")) == ["Storm season"]
  })
}

test "an engineer can't start an assessment" with test_tabs {
  play(() => {
    ann = joined("ann")
    expect not ann.open_tab("/").is_visible("New assessment")
    expect ann.send(Server.assessments.start(storm_season)) fails e
      and e.message == "Only a chair can start an assessment."
  })
}

test "a draft is seen by its chair and by admins, and by nobody else" {
  play(() => {
    id = invited("chair", :chair).0.send(Server.assessments.start(storm_season))
    expect signed_in("admin").send(Server.assessments.overview(id)).may_chair
    for stranger in [joined("ann"), invited("other", :chair).0] {
      expect stranger.send(Server.assessments.list()).is_empty()
      expect stranger.send(Server.assessments.overview(id)) fails e and e.kind is :not_found
    }

    expect anonymous().send(Server.assessments.list()) fails e and e.kind is :signed_out
  })
}

test "an assessment is started once, even if it's sent again after a restart" {
  play(() => {
    chair = signed_in("admin")
    same_call = chair.with_header("idempotency-key", "k1")
    id = same_call.send(Server.assessments.start(storm_season))
    kill()
    scenarios.start([])
    expect same_call.send(Server.assessments.start(storm_season)) == id
    expect chair.send(Server.assessments.list()).size == 1
  })
}

test "a chair changes a draft's details, and then deletes it" with test_tabs {
  play(() => {
    chair = signed_in("admin")
    id = chair.send(Server.assessments.start(storm_season))
    tab = chair.open_tab("/assessments/{id}?tab=setup")
    tab.type("Target (optional)", "rarely")
    tab.click("Save details")
    expect tab.has_text(css("form"), "Write a chance such as 1 in 500")
    tab.type("Target (optional)", "1 in 100")
    tab.click("Save details")
    expect chair.send(Server.assessments.overview(id)).details.target == "1 in 100"

    tab.click("Delete draft")
    tab.click("Delete")
    expect tab.is_visible("No assessments yet")
  })
}

test "a target is refused if its comma could be a decimal point" {
  play(() => {
    (chair, unclear) = (signed_in("admin"), Details { ..storm_season, target: "1 in 3333,333" })
    id = chair.send(Server.assessments.start(storm_season))
    expect chair.send(Server.assessments.start(unclear)) fails e and e.field == "target"
    expect chair.send(Server.assessments.set_details(id, Edit.of(storm_season, unclear))) fails e
      and e.field == "target"
  })
}

fn standings(person: TestClient) -> List<Text> { person.open_tab("/").texts(css(".standing")) }

test "the list says where each assessment stands" with test_tabs {
  play(() => {
    team = one_estimate_short()
    expect standings(team.ann) == ["You're done 8 of 9 estimates are in"]
    expect standings(team.cy) == ["1 left for you 8 of 9 estimates are in"]
    expect standings(team.chair) == ["8 of 9 estimates are in"]

    is_complete = each(true, false)
    if is_complete { _ = team.cy.send(first_estimate(team.id, 2, "50%")) }
    team.close()
    _ = team.chair.send(Server.rounds.start_next(team.id))
    outcome = if is_complete { "1 in 5.26" } else { "No final figure" }
    expect standings(team.chair) == ["3 failures, 3 engineers", outcome]
    expect standings(team.ann) == [outcome]
  })
}
