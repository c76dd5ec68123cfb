import calls { Edit, Seen }
import server/access_test { Customer }
import server/scenarios { TestClient, anonymous }
import server/two_worlds
import ../share/details { Details }
import ../share/estimate { Estimate }
import ../share/fault_tree { Heading, Wording, a }
import ./assessments
import ./estimates
import ./main { play }
import ./measures
import ./panels
import ./people
import ./planning
import ./rounds
import ./scenes {
  Team, first_estimate, fully_estimated, give, invited, joined, measure_of, opened, signed_in,
  tree_of, with_results,
}
import ./stages
import ./trees

// This fails if one chair's team can see or change what's another's. It finds each export by
// itself. Chairs share the list of people, which is where they pick their panels from.
test "each route keeps teams apart" with scenarios {
  set_time_limit(5m)
  access_test.run(play, set_up_team, [
    :shared("/_calls/account/join"),
    :shared("/_calls/reset/*"),
    :shared("/_calls/people/*"),
  ])
}

// The test above lets a `:shared` route send anything. This one plays a scene twice, changing only
// a secret, and fails if any route then sends an outsider something different.
test "an engineer can't tell what someone's email address is" with scenarios {
  set_time_limit(5m)
  two_worlds.run(play, worlds => {
    (admin, (bo, _)) = (signed_in("admin"), invited("bo"))
    _ = worlds.secretly_either(
      owner: admin,
      outsiders: [bo, anonymous()],
      () => admin.post_call(Server.people.invite("Ann", "ann@example.com", :engineer)),
      () => admin.post_call(Server.people.invite("Ann", "amy@example.com", :engineer)),
    )
    try_the_other_writes([bo, anonymous()], "none")
  })
}

test "until closing, nobody can tell what another engineer has estimated, or why" with scenarios {
  set_time_limit(5m)
  two_worlds.run(play, worlds => {
    team = opened()
    give(team.bo, team.id, ["1%", "2%", "3%"])
    give(team.cy, team.id, ["4%", "5%", "6%"])
    give(team.ann, team.id, ["7%", "8%"])
    outsiders = outsiders_of(team)
    _ = worlds.secretly_either(
      owner: team.ann,
      outsiders: outsiders,
      () => team.ann.post_call(first_estimate(team.id, 2, "1 in 1,000", "It's new.")),
      () => team.ann.post_call(first_estimate(team.id, 2, "90%", "It's rusted through.")),
    )
    try_the_other_writes(outsiders, team.id)
  })
}

test "until closing, nobody can tell whether another engineer has changed their mind"
    with scenarios {
  set_time_limit(5m)
  two_worlds.run(play, worlds => {
    team = fully_estimated()
    outsiders = outsiders_of(team)
    _ = worlds.secretly_either(
      owner: team.ann,
      outsiders: outsiders,
      () => team.ann.post_call(changed_estimate(team, Estimate { chance: "40%" })),
      () => team.ann.post_call(changed_estimate(team, Estimate {
        chance: "90%",
        reasoning: "Rust.",
      })),
    )
    try_the_other_writes(outsiders, team.id)
  })
}

// Everyone knows Ann's estimate from the first round, so to learn that she kept it is to learn it.
test "until closing, nobody can tell whether another engineer has kept last round's estimate"
    with scenarios {
  set_time_limit(5m)
  two_worlds.run(play, worlds => {
    team = with_results().next_round()
    give(team.cy, team.id, ["4%", "5%", "6%"])
    outsiders = outsiders_of(team)
    _ = worlds.secretly_either(
      owner: team.ann,
      outsiders: outsiders,
      () => team.ann.post_call(Server.rounds.keep_estimate(team.id, 2)),
      () => team.ann.post_call(first_estimate(team.id, 2, "90%", "It's rusted through.")),
    )
    for outsider in outsiders {
      _ = outsider.post_call(Server.rounds.last(team.id))
      _ = outsider.post_call(Server.rounds.keep_estimate(team.id, 2))
    }

    try_the_other_writes(outsiders, team.id)
  })
}

test "an estimate that was changed or withdrawn stays secret after closing" with scenarios {
  set_time_limit(5m)
  is_withdrawn = each(true, false)
  two_worlds.run(play, worlds => {
    team = fully_estimated()
    outsiders = outsiders_of(team)
    _ = worlds.secretly_either(
      owner: team.ann,
      outsiders: outsiders,
      () => team.ann.post_call(changed_estimate(team, Estimate {
        chance: "1%",
        reasoning: "New.",
      })),
      () => team.ann.post_call(changed_estimate(team, Estimate {
        chance: "90%",
        reasoning: "Rust.",
      })),
    )
    if is_withdrawn {
      team.ann.send(Server.estimates.withdraw(team.id, 2, Seen.of(anns_last_estimate(team))))
    } else {
      _ = team.ann.send(changed_estimate(team, Estimate { chance: "45%" }))
    }

    for outsider in outsiders { _ = outsider.post_call(Server.estimates.progress(team.id)) }
    team.close()
    try_the_other_writes(outsiders, team.next_round().id)
  })
}

fn outsiders_of(team: Team) -> List<TestClient> {
  [copy team.bo, copy team.chair, signed_in("admin"), anonymous()]
}

// Her estimate of the last failure.
fn anns_last_estimate(team: Team) -> Estimate? {
  copy team.ann.send(Server.estimates.mine(team.id))[2].estimate
}

fn changed_estimate(team: Team, estimate: Estimate) -> calls.ExportCall<Estimate?> {
  Server.estimates.save(team.id, 2, Edit.of(anns_last_estimate(team), some(estimate)))
}

// two_worlds can't make up a node or a chance, so the scenes make these calls for it.
fn try_the_other_writes(outsiders: [TestClient], id: Str) {
  for outsider in outsiders {
    _ = outsider.post_call(Server.trees.remove(id, Seen.of(a)))
    _ = outsider.post_call(first_estimate(id, 2, "90%"))
  }
}

// List what a lower role may use after `except`, so that a route that's added later is refused too.
const only_for_admins = "/_calls/people/* except /_calls/people/list /_calls/people/invite"

const only_for_chairs = """
  /_calls/people/* /_calls/trees/* /_calls/panels/* /_calls/stages/* /_calls/rounds/start_next
  /_calls/measures/*
  /_calls/assessments/* except /_calls/assessments/list
  /_calls/assessments/overview
  """

// This is called for each of two teams, on one server. If the test can't make an export work, it
// prints a line to add here, and a release waits for that.
fn set_up_team(name: Str) -> Customer {
  ((engineer, engineer_id), signed_out, admin) =
    (invited("engineer-{name}"), joined("old-{name}"), signed_in("admin"))
  expect signed_out.post("/_calls/sign_out", "").status() == 204
  ((chair, chair_id), (leaver, leaver_id)) =
    (invited("chair-{name}", :chair), invited("left-{name}", :chair))
  panel: List<Text> = [engineer_id, leaver_id, chair_id]  // It's large enough without the leaver.

  id = opened_for(chair, name, panel)
  estimate = engineer.send(first_estimate(id, 0, "1%", "{name}'s first thought"))
  engineer.send(Server.estimates.withdraw(id, 0, Seen.of(estimate)))
  _ = engineer.send(first_estimate(id, 0, "2%", "{name}'s second thought"))

  // A round only closes once, so the test has the others try that first. It leaves out anyone whom
  // a later call names, so neither the engineer nor the leaver is on this panel.
  (partner, partner_id) = invited("partner-{name}")
  first_id = opened_for(chair, name, [chair_id, partner_id])
  _ = chair.send(first_estimate(first_id, 0, "3%", "{name}'s last word"))
  chair.send(Server.stages.close(first_id, Seen.of([0])))
  second_id = chair.send(Server.rounds.start_next(first_id))
  chair.send(Server.stages.open(Seen.of(chair.send(Server.assessments.overview(second_id)))))
  chair.send(Server.rounds.keep_estimate(second_id, 0))
  _ = chair.send(Server.rounds.last(second_id))

  figured_id = opened_for(chair, name, [chair_id, partner_id])
  for person in [copy chair, partner] { give(person, figured_id, ["3%"]) }
  chair.send(Server.stages.close(figured_id, Seen.of([])))
  use_measures(chair, figured_id, name)

  _ = draft_with_every_edit(chair, name)

  Customer {
    people: [copy chair, copy engineer],
    staff: [copy admin],  // An admin can stand in for any chair.
    refused: [
      (signed_out, "/_calls/account/my_name"),
      (engineer, only_for_chairs),
      (chair, only_for_admins),
    ],
    leavers: [(leaver, admin.new_call(Server.people.set_disabled(leaver_id, true)))],
  }
}

// The test can't make up a node's id, so it copies these calls.
fn draft_with_every_edit(chair: TestClient, name: Str) -> Text {
  terms = Details { title: "{name}'s barrier", quorum: 2, target: "1 in 100" }
  id = chair.send(Server.assessments.start(terms))
  _ = chair.send(Server.assessments.set_details(id, Edit.of(terms, terms)))
  chair.send(Server.trees.use_example(id))
  (heading, wording) = (Heading { name: "{name}'s drives" }, Wording { name: "{name}'s pump" })
  gate_id = chair.send(Server.trees.add_gate(id, 0, heading))
  _ = chair.send(Server.trees.add_failure(id, gate_id, wording))
  _ = chair.send(Server.trees.set_heading(id, gate_id, Edit.of(heading, heading)))
  _ = chair.send(Server.trees.set_wording(id, 8, Edit.of(wording, wording)))
  tree = tree_of(chair, id)
  _ = chair.send(Server.trees.repeat_failure(id, gate_id, Seen.of(tree.failures[0])))
  chair.send(Server.trees.move(id, tree.top.inputs[0].id(), 0, none))
  chair.send(Server.trees.remove(id, Seen.of(tree.top.inputs[1])))
  id
}

fn use_measures(chair: TestClient, id: Str, name: Str) {
  grease = measure_of("{name}'s grease", 5, [(0, "1%")])
  removed_id = chair.send(Server.measures.add(id, grease))
  chair.send(Server.measures.remove(id, removed_id, Seen.of(grease)))
  measure_id = chair.send(Server.measures.add(id, grease))
  _ = chair.send(Server.measures.update(id, measure_id, Edit.of(grease, grease)))
  _ = chair.send(Server.measures.add(id, measure_of("{name}'s spare", 9, [(0, "2%")])))
  _ = chair.send(Server.planning.of(id))
  _ = chair.send(Server.planning.try_out(id, [measure_id]))
}

fn opened_for(chair: TestClient, name: Str, engineer_ids: [Text]) -> Text {
  id = chair.send(Server.assessments.start(Details { title: "{name}'s gates", quorum: 2 }))
  _ = chair.send(Server.trees.add_failure(id, 0, Wording { name: "{name}'s hinge" }))
  for engineer_id in engineer_ids { chair.send(Server.panels.add(id, engineer_id)) }
  chair.send(Server.stages.open(Seen.of(chair.send(Server.assessments.overview(id)))))
  id
}
