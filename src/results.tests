import calls { Edit, Seen }
import tasks
import server/scenarios { TestClient, kill, start }
import ../share/estimate { Estimate }
import ./account { joined }
import ./estimates { first_estimate, give }
import ./main { play }
import ./panels
import ./risk { is_close }
import ./stages { Team, opened }

with scenarios

// The medians are 10%, 20% and 50%, each from a different engineer, so the risk is
// 10% + 90% × 20% × 50% = 19%. This leaves out Cy's estimate of the last failure, which is 50%.
pub fn one_estimate_short() -> Team {
  team = opened()
  give(team.ann, team.id, ["10%", "80%", "40%"])
  give(team.bo, team.id, ["4%", "20%", "55%"])
  _ = team.cy.send(first_estimate(team.id, 0, "12%", "The cable is old."))
  _ = team.cy.send(first_estimate(team.id, 1, "10%"))
  team
}

pub fn fully_estimated() -> Team {
  team = one_estimate_short()
  _ = team.cy.send(first_estimate(team.id, 2, "50%"))
  team
}

pub fn close(team: Team) {
  short = team.chair.send(Server.estimates.progress(team.id)).short
  team.chair.send(Server.stages.close(team.id, Seen.of(short)))
}

fn results_for(person: TestClient, id: Str) -> Results {
  person.send(Server.results.of(id)) else panic("it hasn't closed")
}

test "there are no results until the chair closes, and then only for the team" {
  play(() => {
    team = fully_estimated()
    for person in [copy team.chair, copy team.ann] {
      expect person.send(Server.results.of(team.id)) is none
    }

    expect team.ann.send(Server.stages.close(team.id, Seen.of([]))) fails e and e.kind is :forbidden
    close(team)
    kill()
    start([])
    results = results_for(team.ann, team.id)
    expect is_close(results.figures?.risk else 0.0, 0.19)
    expect results.failures[0].opinions.map(it => it.engineer) == ["bo", "ann", "cy"]
    expect results == results_for(team.chair, team.id)
    expect joined("mal").send(Server.results.of(team.id)) fails e and e.kind is :not_found
  })
}

test "a failure with too few estimates blocks every overall figure" {
  play(() => {
    team = one_estimate_short()
    close(team)
    results = results_for(team.ann, team.id)
    expect results.figures is none
    expect results.failures.map(it => it.spread is none) == [false, false, true]
    expect results.combinations.map(it => it.chance) == [none, none]
  })
}

test "closing is refused if an estimate that it needs has just been withdrawn" {
  play(() => {
    team = fully_estimated()
    team.cy.send(Server.estimates.withdraw(team.id, 2, Seen.of(some(Estimate { chance: "50%" }))))
    expect team.chair.send(Server.stages.close(team.id, Seen.of([]))) fails e
      and e.code == "changed_elsewhere"
  })
}

test "nothing can be changed after closing" {
  play(() => {
    team = one_estimate_short()
    close(team)
    anns = some(Estimate { chance: "10%" })
    changed = Edit.of(anns, some(Estimate { chance: "1%" }))
    for reply in [
      team.cy.post_call(first_estimate(team.id, 2, "50%")),
      team.ann.post_call(Server.estimates.save(team.id, 0, changed)),
      team.ann.post_call(Server.estimates.withdraw(team.id, 0, Seen.of(anns))),
      team.chair.post_call(Server.panels.remove(team.id, team.engineer_ids[0])),
      team.chair.post_call(Server.stages.open(team.seen())),
    ] {
      expect reply.contains("This assessment has closed")
    }
  })
}

test "an estimate that races the closing either counts or is refused" {
  play(() => {
    simulate(only: [], () => {
      team = fully_estimated()
      change = Edit.of(some(Estimate { chance: "50%" }), some(Estimate { chance: "45%" }))
      replies = tasks.map_index(2, i => if i == 0 {
        team.cy.post_call(Server.estimates.save(team.id, 2, change))
      } else {
        team.chair.post_call(Server.stages.close(team.id, Seen.of([])))
      })

      expected = if replies[0].status() == 200 { 0.181 } else { 0.19 }
      expect is_close(results_for(team.bo, team.id).figures?.risk else 0.0, expected)
    })
  })
}
