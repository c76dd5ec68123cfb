import tasks
import test_tabs { BrowserTab, css }
import server/backend
import server/private_rows { Private }
import server/saved_state
import server/scenarios { TestClient, kill, start, wait }
import ../share/details { Details }
import ../share/estimate { Estimate }
import ../share/fault_tree { Failure, FaultTree, Name, Wording, a, all_of, b }
import ../share/figures
import ../share/measure { Cost }
import ./assessments
import ./main { play }
import ./names { Spelling, plain_names }
import ./people
import ./planning
import ./results
import ./roles { Role }
import ./rounds
import ./scenes {
  Team, add_four, add_measure, debris, flood, flood_door, id_of, invited, measure_of, measures_tab,
  missed_target, outlook_of, plan_on, reserve_pump, saved_measures, signed_in, without_figure,
}
import ./spreadsheet
import ./tree_edits

with scenarios

test "measures stay in the order added, through an edit, a removal and a restart" {
  play(() => {
    team = missed_target()
    ids = add_four(team)
    renamed = measure_of("FLOOD door", 1_000_000_000, [(flood, "0.2499%"), (debris, "1e-9")])
    _ = team.chair.send(Server.measures.update(team.id, ids[0], Edit.of(flood_door(), renamed)))
    team.chair.send(Server.measures.remove(team.id, ids[1], Seen.of(saved_measures(team)[1])))
    kill()
    start([])
    expect saved_measures(team).map(it => it.name)
      == ["FLOOD door", "Overhaul pumps", "Debris boom"]
    expect saved_measures(team)[0] == renamed
  })
}

test "measures change neither the assessment, its results, the list nor the spreadsheet" {
  play(() => {
    team = missed_target()
    before = all_else(team)
    _ = add_four(team)
    expect all_else(team) == before
    kill()
    start([])
    expect all_else(team) == before
    expect figures.one_in(before.1?.figures?.risk else 1.0) == "1 in 200"
  })
}

fn all_else(
  team: Team,
) -> (assessments.Overview, results.Results?, List<assessments.Summary>, Text) {
  (
    team.ann.send(Server.assessments.overview(team.id)),
    team.ann.send(Server.results.of(team.id)),
    team.ann.send(Server.assessments.list()),
    team.ann.send(Server.spreadsheet.estimates(team.id)),
  )
}

test "a bad measure is refused with the reason, whether it's new or an edit" {
  play(() => {
    team = missed_target()
    ids = add_four(team)
    before = saved_measures(team)
    for (bad, reason) in [
      (measure_of("Wall", 5, [(flood, "1 in 400")]), "lower than the median, 1 in 400."),
      (
        measure_of("Wall", 5, [(debris, "1e-4"), (flood, "1%")]),
        "lower than the median, 1 in 400.",
      ),
      (measure_of("Wall", 5, [(flood, "0")]), "no lower than 1 in a billion"),
      (measure_of("Wall", 5, [(flood, "1 in 5000,000")]), "could be misread"),
      (measure_of("Wall", 5, []), "at least one failure"),
      (measure_of("Wall", 5, [(flood, "1e-3"), (flood, "1e-4")]), "each failure only once"),
      (measure_of("Wall", 5, [(4, "1e-9")]), "isn't in the tree"),
      (Measure { ..flood_door(), name: "flood  DOOR" }, "already a measure called “Flood door”"),
      (Measure { ..flood_door(), name: "Flood\u{a0}do\u{ad}or" }, "already a measure"),
      (Measure { ..flood_door(), name: "Flood door." }, "already a measure"),
      (Measure { ..flood_door(), name: "\u{ad}" }, "Enter a name"),
    ] {
      expect add_measure(team, bad) fails e and e.message.contains(reason)
      expect team.chair.send(
        Server.measures.update(team.id, ids[3], Edit.of(before[3], bad))
      ) fails e and e.message.contains(reason)
    }

    expect saved_measures(team) == before
  })
}

test "a measure's name is taken exactly when another's is a spelling of it" (
  first: Spelling,
  second: Spelling,
) {
  others = [SavedMeasure { id: "first", measure: Measure { ..flood_door(), name: first.name() } }]
  for of in 0..plain_names.size {
    name = Spelling { ..second, of }.name()
    if of == first.of {
      expect check_name(others, name, none) fails e and e.message.contains("already a measure")
    } else {
      check_name(others, name, none)
    }
  }
}

test "a name that's only a full stop still shows" { check_name([], ".", none) }

// No call can save such names now, so this builds the rows that an older release left.
test "older names that now read the same keep their results, and the rest can still be edited" {
  twins: List<Name> = ["Operator's error", "Operator‘s error"]
  failures = List.filled_by(2, slot => Failure { slot, wording: Wording { name: twins[slot] } })
  var tree = FaultTree { top: all_of([a, b]), failures }, db = State {}
  db.assessments.insert("old", state.Assessment {
    details: Details { title: "Surge", quorum: 2 },
    chair_id: "ann",
    stage: :closed,
    since: Moment.epoch(),
    tree,
    panel: ["ann", "bo"],
  })

  for engineer in ["ann", "bo"] {
    for slot in 0..2 {
      submission = state.Submission { estimate: Estimate { chance: "1 in 100" } }
      db.estimates.insert(("old", engineer, slot), Private(engineer, submission))
    }
  }

  ann = backend.fake_user("ann")
  expect figures.one_in(results.of(ann, db, "old")?.figures?.risk else 1.0) == "1 in 10,000"
  tree_edits.set_wording(edit tree, 1, Wording { name: twins[1], note: "At night" })
  expect tree.is_sound() and tree.failures.map(it => it.wording.name) == twins

  items = twins.map(it => SavedMeasure { id: it, measure: measure_of(it, 5, [(0, "1e-3")]) })
  db.measures.insert("old", SavedMeasures { items })
  var tx = saved_state.fake_tx("ann", Moment.epoch(), Role.chair.rank())
  dearer = Edit.of(items[1].measure, Measure { ..items[1].measure, cost: 6 })
  expect update(ann, edit db, edit tx, "old", items[1].id, dearer).cost == 6
}

test "an edit or a removal from a stale screen doesn't undo a newer edit" {
  play(() => {
    team = missed_target()
    door = add_measure(team, flood_door())
    dearer = Measure { ..flood_door(), cost: 70 }
    _ = signed_in("admin")
      .send(Server.measures.update(team.id, door, Edit.of(flood_door(), dearer)))
    stale =
      Server.measures.update(team.id, door, Edit.of(flood_door(), Measure { ..dearer, cost: 50 }))
    expect team.chair.send(stale) fails e and e.code == "changed_elsewhere"
    expect team.chair.send(Server.measures.remove(team.id, door, Seen.of(flood_door()))) fails e
      and e.code == "changed_elsewhere"
    expect saved_measures(team) == [dearer]

    team.chair.send(Server.measures.remove(team.id, door, Seen.of(dearer)))
    expect team.chair.send(stale) fails e and e.message == "That measure has been removed."
    expect saved_measures(team).is_empty()
  })
}

test "of calls that race for a name, an edit or the twelfth place, just one is saved" {
  play(() => {
    team = missed_target()
    (door, admin) = (add_measure(team, flood_door()), signed_in("admin"))
    for n in 2..=10 {
      _ = add_measure(team, Measure { ..flood_door(), name: "Door {n}" })
    }

    simulate(only: [], () => {
      for contest in ["name", "edit", "place"] {
        statuses = tasks.map_index(3, i => {
          caller = if i == 0 { admin } else { team.chair }
          typed = Measure {
            ..flood_door(),
            name: if contest == "name" { "Wall" } else { "{contest} {i}" },
          }

          if contest == "edit" {
            caller.post_call(Server.measures.update(team.id, door, Edit.of(flood_door(), typed)))
              .status()
          } else {
            caller.post_call(Server.measures.add(team.id, typed)).status()
          }
        })

        expect statuses.count(it => it == 200) == 1 and statuses.all(it => it < 500)
      }

      expect saved_measures(team).size == 12
      expect add_measure(team, flood_door()) fails e
        and e.message == "An assessment can have at most 12 measures."
    })
  })
}

// Tries to add a measure, and to edit and then remove the flood door.
fn statuses_for(person: TestClient, id: Str, door: Str) -> List<Int> {
  [
    person.post_call(Server.measures.add(id, Measure { ..flood_door(), name: "Wall" })).status(),
    person.post_call(Server.measures.update(id, door, Edit.of(flood_door(), flood_door())))
      .status(),
    person.post_call(Server.measures.remove(id, door, Seen.of(flood_door()))).status(),
  ]
}

test "the panel sees the measures, and only their chair or an admin changes them" {
  play(() => {
    (team, admin, (other, _)) = (missed_target(), signed_in("admin"), invited("other", :chair))
    door = add_measure(team, flood_door())
    expect statuses_for(team.ann, team.id, door) == [403, 403, 403]

    admin.send(Server.people.set_role(id_of(admin, "chair"), :engineer))
    for stranger in [other, copy team.chair] {
      expect statuses_for(stranger, team.id, door) == [404, 404, 404]
      expect stranger.send(Server.planning.of(team.id)) fails e and e.kind is :not_found
      expect stranger.send(Server.planning.try_out(team.id, [door])) fails e
        and e.kind is :not_found
    }

    expect saved_measures(team) == [flood_door()]
    expect admin.send(Server.planning.of(team.id)) == outlook_of(team)
    expect statuses_for(admin, team.id, door) == [200, 200, 200]
    expect saved_measures(team).map(it => it.name) == ["Wall"]
  })
}

test "a next round starts with no measures, and the earlier one's can still be changed" {
  play(() => {
    first = missed_target()
    _ = add_four(first)
    second = first.next_draft()
    _ = add_measure(first, Measure { ..flood_door(), name: "Wall" })
    second.open()
    second.all_give(["1%", "1%", "1%", "1%"])
    second.close()
    expect saved_measures(first).size == 5 and saved_measures(second).is_empty()
    expect figures.one_in(first.ann.send(Server.rounds.last(second.id))?.risk else 1.0)
      == "1 in 200"
  })
}

test "without a final figure, a measure is refused in the same words whatever its chances" {
  play(() => {
    team = without_figure(each(state.Stage.all))
    refusal = "This assessment has no final figure, so it can't have measures."
    for person in [copy team.chair, signed_in("admin")] {
      // The first failure's estimates have a median of 10%.
      for after in ["1e-9", "9%", "10%", "100%", "0", "1 in 5000,000"] {
        typed = measure_of("Cable", 5, [(0, after)])
        expect person.send(Server.measures.add(team.id, typed)) fails e and e.message == refusal
        expect person.send(Server.measures.update(team.id, "", Edit.of(typed, typed))) fails e
          and e.message == refusal
      }

      expect person.send(Server.planning.of(team.id)) fails e and e.message == refusal
      expect person.send(Server.planning.try_out(team.id, [])) fails e and e.message == refusal
    }
  })
}

// ## Through the page

const flood_field = "Chance of Flood after the work"

fn begin_flood_door(tab: BrowserTab) {
  tab.click("Add a measure")
  tab.type("Name", "Flood door")
  tab.type("Cost", "60")
  tab.click("Flood")
  tab.type(flood_field, "1 in 1,000")
}

test "the chair adds a measure once though the reply is lost, and then edits it" with test_tabs {
  play(() => {
    team = missed_target()
    tab = measures_tab(team.chair, team)
    begin_flood_door(tab)
    expect tab.is_visible("Its median is 1 in 400.")
    tab.set_network(:lost_reply(1))
    tab.click("Add measure")
    wait(10s)
    expect saved_measures(team) == [flood_door()] and tab.count(css("dialog")) == 0

    tab.click("Edit Flood door")
    for name in ["Reserve pump", "Debris"] { tab.click(name) }
    tab.type("Chance of Reserve pump after the work", "1%")
    tab.click("Flood")
    tab.type("Chance of Debris after the work", "1e-4")
    tab.type("Cost", "1,000,000,000")
    tab.click("Save changes")
    expect saved_measures(team)
      == [measure_of("Flood door", 1_000_000_000, [(reserve_pump, "1%"), (debris, "1e-4")])]
  })
}

test "a refused measure keeps its typing, and says why" with test_tabs {
  play(() => {
    team = missed_target()
    _ = add_measure(team, flood_door())
    tab = measures_tab(team.chair, team)
    begin_flood_door(tab)
    tab.type("Name", "é".repeat(100))
    for (field, bad, reason) in [
      (flood_field, "1 in 400", "lower than the median"),
      (flood_field, "0", "no lower than 1 in a billion"),
      (flood_field, "", "Write a chance"),
      (flood_field, "1 in 5000,000", "could be misread"),
      ("Cost", "0", "whole number"),
      ("Cost", "2.5", "whole number"),
      ("Cost", "2,5", "whole number"),
      ("Cost", "1.000", "whole number"),
      ("Cost", "1,000,000,001", "from 1 to 1,000,000,000"),
      ("Name", " ", "Enter a name"),
      ("Name", "x".repeat(101), "up to 100 characters"),
      ("Name", "flood  DOOR", "already a measure called “Flood door”"),
    ] {
      good = tab.value(field)
      tab.type(field, bad)
      tab.click("Add measure")
      expect tab.texts(css(".field-error")) is [shown] and shown.contains(reason)
      expect tab.value(field) == bad and tab.is_focused(field)
      expect saved_measures(team).size == 1
      tab.type(field, good)
    }

    tab.click("Flood")
    tab.click("Add measure")
    expect tab.is_visible("Choose at least one failure.")
    tab.click("Flood")
    tab.type(flood_field, "1 in 401")
    tab.click("Add measure")
    expect saved_measures(team)[1] == measure_of("é".repeat(100), 60, [(flood, "1 in 401")])
  })
}

test "a thirteenth measure is refused, and keeps its typing" with test_tabs {
  play(() => {
    team = missed_target()
    tab = measures_tab(team.chair, team)
    begin_flood_door(tab)
    for n in 1..=12 {
      _ = add_measure(team, Measure { ..flood_door(), name: "Door {n}" })
    }

    tab.click("Add measure")
    expect tab.is_visible("An assessment can have at most 12 measures.")
    expect tab.value(flood_field) == "1 in 1,000" and saved_measures(team).size == 12
  })
}

test "an edit stops to ask if someone else has saved a newer one" with test_tabs {
  play(() => {
    team = missed_target()
    door = add_measure(team, flood_door())
    tab = measures_tab(signed_in("admin"), team)
    tab.click("Edit Flood door")
    tab.type(flood_field, "1 in 2,000")
    theirs = measure_of("Flood door", 70, [(flood, "1 in 3,000")])
    _ = team.chair.send(Server.measures.update(team.id, door, Edit.of(flood_door(), theirs)))
    wait(each(0s, 15s))
    tab.click("Save changes")
    expect saved_measures(team) == [theirs] and tab.has_text(css("dialog"), "1 in 3,000")
    tab.click("Keep mine")
    tab.click("Save changes")
    expect saved_measures(team) == [measure_of("Flood door", 70, [(flood, "1 in 2,000")])]
  })
}

test "removing a measure asks first, and may leave no set that meets the target" with test_tabs {
  play(() => {
    team = missed_target()
    _ = add_four(team)
    tab = measures_tab(team.chair, team)
    tab.click("Remove Flood door")
    tab.click("Cancel")
    expect saved_measures(team).size == 4
    for name in ["Flood door", "Raise the room"] {
      tab.click("Remove {name}")
      expect tab.is_visible("Remove the measure “{name}”?")
      tab.click("Remove it")
    }

    expect tab.has_text(css(".plan"), "No set of measures meets the target of 1 in 300.")
    expect plan_on(tab)[..4] == ["Overhaul pumps", "Debris boom", "95", "1 in 282 Not met"]
  })
}

test "an engineer has no buttons to add, edit or remove" with test_tabs {
  play(() => {
    team = missed_target()
    _ = add_measure(team, flood_door())
    for (person, has_buttons) in [
      (copy team.ann, false),
      (copy team.chair, true),
      (signed_in("admin"), true),
    ] {
      tab = measures_tab(person, team)
      for label in ["Add a measure", "Edit Flood door", "Remove Flood door"] {
        expect tab.is_visible(label) == has_buttons
      }
    }
  })
}

test "a measure's typing outlasts an outage" with test_tabs {
  play(() => {
    team = missed_target()
    tab = measures_tab(team.chair, team)
    begin_flood_door(tab)
    kill()
    tab.click("Add measure")
    wait(2m)
    start([])
    wait(1m)
    expect tab.value("Name") == "Flood door" and saved_measures(team).is_empty()
    tab.click("Add measure")
    expect saved_measures(team) == [flood_door()]
  })
}

test "a measure's typing outlasts the end of a session" with test_tabs {
  play(() => {
    team = missed_target()
    tab = measures_tab(team.chair, team)
    begin_flood_door(tab)
    expect team.chair.post("/_calls/sign_out", "").status() == 204
    tab.click("Add measure")
    wait(20s)
    tab.type("Email", "chair@example.com")
    tab.type("Password", "a-password")
    tab.click("Sign in")
    wait(20s)
    tab.click("Add measure")
    expect saved_measures(team) == [flood_door()]
  })
}
