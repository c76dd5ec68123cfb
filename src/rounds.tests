import calls { Seen }
import tasks
import test_tabs { css }
import server/backend
import server/saved_state
import server/scenarios
import ../share/details { Details }
import ../share/fault_tree { Failure, FaultTree, Heading, Wording, a, any_of }
import ./assessments
import ./estimates
import ./main { play }
import ./panels
import ./people
import ./results
import ./scenes {
  Team, add_named, after_the_surge, change_top, first_estimate, give, invited, make_top_all_of,
  opened, signed_in, tree_of, with_results,
}
import ./stages
import ./trees

with scenarios

test "only the chair starts another round, only after closing, and only once" {
  play(() => {
    simulate(only: [], () => {
      team = opened()
      call = Server.rounds.start_next(team.id)
      expect team.chair.send(call) fails e and e.message == "Close this round first."
      team.close()
      expect team.ann.send(call) fails e and e.kind is :forbidden
      ids = tasks.map_index(3, _ => team.chair.send(call))
      expect Set.of(ids).size == 1 and team.chair.send(Server.assessments.list()).size == 2
      expect team.ann.send(Server.assessments.overview(team.id)).next is none
    })
  })
}

test "the last round isn't shown to a newcomer, or for a failure that's been reworded" {
  play(() => {
    (team, (di, di_id)) = (with_results().next_draft(), invited("di"))
    team.chair.send(Server.panels.add(team.id, di_id))
    team.reword(0, Wording { name: "Power, for over an hour" })
    team.open()

    expect di.send(Server.rounds.last(team.id)) is none
    expect di.send(Server.assessments.overview(team.id)).previous is none
    anns_view = team.ann.send(Server.rounds.last(team.id)) else panic("she took part")
    expect anns_view.failures.map(it => it.slot) == [1, 2]
    expect team.ann.send(Server.rounds.keep_estimate(team.id, 0)) fails e and e.kind is :not_found
    expect di.send(Server.rounds.keep_estimate(team.id, 1)) fails e and e.kind is :not_found
  })
}

test "a failure that's worded the same is recognized under a new letter" {
  play(() => {
    team = with_results().next_draft()
    (chair, id) = (team.chair, team.id)
    drives = copy tree_of(chair, id).top.inputs
    for drive in drives { chair.send(Server.trees.remove(id, Seen.of(drive))) }
    for name in ["Reserve pump", "Debris", "Power"] { _ = add_named(chair, id, 0, name) }
    team.open()

    anns_view = team.ann.send(Server.rounds.last(id)) else panic("she took part")
    expect anns_view.failures == [
      EarlierFailure { slot: 0, median: chance.of("50%"), own: Estimate { chance: "40%" } },
      EarlierFailure { slot: 2, median: chance.of("10%"), own: Estimate { chance: "10%" } },
    ]
    team.ann.send(Server.rounds.keep_estimate(id, 0))
    expect team.ann.send(Server.estimates.mine(id))[0].estimate?.chance == "40%"
  })
}

test "a round doesn't open while it counts on an engineer who has left" {
  play(() => {
    team = with_results().next_draft()
    signed_in("admin").send(Server.people.set_disabled(team.engineer_ids[0], true))
    expect team.open() fails e
      and e.message == "It can't open yet. Too few of the panel can still sign in. Replace ann."

    team.chair.send(Server.panels.add(team.id, invited("di").1))
    team.open()
  })
}

test "another team's chair can't close a round, or look back from it" {
  play(() => {
    (team, (other, _)) = (with_results().next_draft(), invited("other", :chair))
    team.open()
    expect other.send(Server.rounds.last(team.id)) fails e and e.kind is :not_found
    expect other.send(Server.stages.close(team.id, Seen.of([0, 1, 2]))) fails e
      and e.kind is :not_found
  })
}

test "keeping the last round's estimate doesn't replace a newer one" {
  play(() => {
    team = with_results().next_round()
    give(team.ann, team.id, ["1%"])
    expect team.ann.send(Server.rounds.keep_estimate(team.id, 0)) fails e
      and e.message == "You've already estimated that in this round."
  })
}

// No call can save such a chance now, so this builds the rows that an older release left.
fn with_old_estimate(written: chance.WrittenChance) -> State {
  first = Assessment {
    details: Details { title: "Surge", briefing: "A 3 m surge", quorum: 2 },
    chair_id: "cas",
    stage: :closed,
    since: Moment.epoch(),
    tree: FaultTree {
      top: any_of([a]),
      failures: [Failure { slot: 0, wording: Wording { name: "Pump" } }],
    },
    panel: ["ann", "bo"],
  }

  var db = State {}
  db.assessments.insert("first", first)
  db.assessments.insert("second", Assessment { ..first, stage: :open, round: 2, previous: "first" })
  db.estimates.insert(("first", "ann", 0), Private("ann", Submission {
    estimate: Estimate { chance: written },
  }))

  db
}

test "an old chance with an unclear comma keeps its value, but can't be kept for another round" {
  ann = backend.fake_user("ann")
  var db = with_old_estimate("1 in 3333,333"), tx = saved_state.fake_tx("ann", Moment.epoch())
  found = results.of(ann, db, "first") else panic("it has closed")
  expect found.failures[0].opinions.map(it => it.chance) == [chance.of("1 in 3,333,333")]
  expect keep_estimate(ann, edit db, edit tx, "second", 0) fails calls.CallError(e)
    and e.message.contains("“1 in 3333,333” could be misread")
  expect db.estimate_count("second", "ann") == 0

  db = with_old_estimate("1 in 3,333,333")
  keep_estimate(ann, edit db, edit tx, "second", 0)
  expect db.estimate_count("second", "ann") == 1
}

test "a second round starts empty, and is compared with the first" with test_tabs {
  play(() => {
    first = with_results()
    chair_tab = first.chair.open_tab(first.address())
    chair_tab.click("Start round 2")
    chair_tab.click("Open for estimates")
    chair_tab.click("Open it")
    team = Team { ..first, id: first.ann.send(Server.assessments.list())[0].id }

    tab = team.ann.open_tab(first.address())
    tab.click("Round 2")
    expect tab.texts(css(".done")) == ["You've estimated 0 of 3."]
    expect tab.texts(css(".last-round"))[1] == "Last round the median was 1 in 5. You said 80%."
    for name in ["Power", "Main pump", "Reserve pump"] { tab.click("Keep my estimate of {name}") }
    give(team.bo, team.id, ["1%", "10%", "10%"])
    give(team.cy, team.id, ["1%", "10%", "10%"])
    team.close()

    tab.reload()
    expect tab.texts(css(".figure")) == ["1 in 50.3"]
    expect tab.texts(css(".verdict dd")) == ["1 in 5 Met", "1 in 5.26", "1 in 50.3 to 1 in 2.58"]
  })
}

// ## When the question changes

fn keep_everything(team: Team) {
  for engineer in team.engineers() {
    tab = engineer.open_tab(team.address())
    expect not tab.screen().contains("briefing has changed")
    for name in ["Pump", "Gate"] { tab.click("Keep my estimate of {name}") }
  }
}

test "an estimate for one storm can't be kept for another" with test_tabs {
  play(() => {
    team = after_the_surge()
    team.change_details(it => { it.briefing = "A 5 m surge" })
    team.open()

    tab = team.ann.open_tab(team.address())
    expect not tab.screen().contains("Keep my estimate")
    expect tab.texts(css(".last-round"))[0]
      == "Last round the median was 1 in 100. You said 1 in 100. The briefing has changed since then."
    expect tab.texts(css(".alert.warning"))
      == ["The briefing has changed since last round, so estimate each failure afresh."]
    expect team.ann.send(Server.rounds.keep_estimate(team.id, 0)) fails e and e.kind is :forbidden
    expect team.ann.send(Server.estimates.mine(team.id)).all(row => row.estimate is none)

    team.all_give(["1 in 100", "1 in 20"])
    team.close()
    tab.reload()
    expect tab.texts(css(".figure")) == ["1 in 16.8"]
    expect tab.texts(css(".verdict dt"))[0] == "Last round, on a different question"
    expect tab.texts(css(".verdict dd"))[0] == "1 in 66.9"
  })
}

test "estimates can be kept for another tree, whose risk answers a different question"
    with test_tabs {
  play(() => {
    team = after_the_surge()
    make_top_all_of(team.chair, team.id)
    team.open()
    keep_everything(team)
    team.close()

    tab = team.ann.open_tab(team.address())
    expect tab.texts(css(".figure")) == ["1 in 20,000"]
    expect tab.texts(css(".verdict dt"))[0] == "Last round, on a different question"
    expect tab.texts(css(".verdict dd"))[0] == "1 in 66.9"
  })
}

test "a new title, target or panel, or a briefing that's put back, is the same question"
    with test_tabs {
  play(() => {
    team = after_the_surge()
    team.change_details(it => {
      (it.title, it.target, it.briefing) = ("Second look", "1 in 50", "A 5 m surge")
    })

    team.change_details(it => { it.briefing = "A 3 m surge" })
    team.chair.send(Server.panels.add(team.id, invited("di").1))
    team.open()
    keep_everything(team)
    team.close()

    tab = team.ann.open_tab(team.address())
    expect tab.texts(css(".figure")) == ["1 in 66.9"]
    expect tab.texts(css(".verdict dt"))[..2] == ["Target", "Last round"]
    expect tab.texts(css(".verdict dd"))[..2] == ["1 in 50 Met", "1 in 66.9"]
  })
}

// What a chair may do to a second round's draft, whether Pump's estimate can then be kept, and
// whether the round still asks the same question.
table Revision           | may_keep: Bool | is_same: Bool {
  title                  | true           | true
  target                 | true           | true
  number_needed          | true           | true
  panel                  | true           | true
  briefing_spaced        | false          | false
  briefing_in_capitals   | false          | false
  briefing_cleared       | false          | false
  top_renamed            | true           | false
  pump_reworded          | false          | false
  gate_reworded          | true           | false
  failure_added          | true           | false
  failure_removed        | true           | false
  failures_reordered     | true           | false
  failures_relettered    | true           | false
  condition_added        | true           | false
  failure_added_and_gone | true           | true
  failure_gone_and_back  | true           | true
}

fn Revision.make(self, team: Team) {
  (chair, id) = (team.chair, team.id)
  match self {
    :title => team.change_details(it => { it.title = "Second look" })
    :target => team.change_details(it => { it.target = "1 in 50" })
    :number_needed => team.change_details(it => { it.quorum = 2 })
    :panel => chair.send(Server.panels.add(id, invited("di").1))
    :briefing_spaced => team.change_details(it => { it.briefing = "A 3 m surge " })
    :briefing_in_capitals => team.change_details(it => { it.briefing = "A 3 M SURGE" })
    :briefing_cleared => team.change_details(it => { it.briefing = "" })
    :top_renamed => change_top(chair, id, it => { it.name = "It closes late" })
    :pump_reworded => team.reword(0, Wording { name: "Pump", note: "Or slow" })
    :gate_reworded => team.reword(1, Wording { name: "Gate", note: "Or slow" })
    :failure_added => _ = add_named(chair, id, 0, "Debris")
    :failure_removed => remove_last(team)
    :failures_reordered => chair.send(Server.trees.move(id, 1, 0, none))
    :failures_relettered => {
      for _ in 0..2 { remove_last(team) }
      gate_id = add_named(chair, id, 0, "Gate")
      chair.send(Server.trees.move(id, add_named(chair, id, 0, "Pump"), 0, gate_id))
    }
    :condition_added => {
      inner_id = chair.send(Server.trees.add_gate(id, 0, Heading { name: "Steelwork" }))
      chair.send(Server.trees.move(id, 2, inner_id, none))
    }
    :failure_added_and_gone => {
      _ = add_named(chair, id, 0, "Debris")
      remove_last(team)
    }
    :failure_gone_and_back => {
      remove_last(team)
      _ = add_named(chair, id, 0, "Gate")
    }
  }
}

fn remove_last(team: Team) {
  node = copy tree_of(team.chair, team.id).top.inputs.last() else panic("the tree is empty")
  team.chair.send(Server.trees.remove(team.id, Seen.of(node)))
}

test "whatever a chair revises, last round is offered and labeled for what it is" with test_tabs {
  set_time_limit(5m)
  play(() => {
    (team, revision) = (after_the_surge(), each(Revision.all))
    revision.make(team)
    team.open()
    failures = copy tree_of(team.chair, team.id).failures
    pump = failures.first_where(it => it.wording.name == "Pump") else panic("it's never removed")

    tab = team.ann.open_tab(team.address())
    expect tab.is_visible("Keep my estimate of Pump") == revision.may_keep
    expect tab.screen().contains("briefing has changed") == revision.name.starts_with("briefing")
    reply = team.ann.post_call(Server.rounds.keep_estimate(team.id, pump.slot))
    expect (reply.status() == 200) == revision.may_keep

    for engineer in team.engineers() {
      for row in engineer.send(Server.estimates.mine(team.id)) {
        if row.estimate is none { _ = engineer.send(first_estimate(team.id, row.slot, "1%")) }
      }
    }

    team.close()
    tab.reload()
    expect tab.texts(css(".verdict dt")).filter(it => it.starts_with("Last round"))
      == [if revision.is_same { "Last round" } else { "Last round, on a different question" }]
  })
}
