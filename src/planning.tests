import calls { Edit, Seen }
import test_tabs { BrowserTab, css }
import server/scenarios { kill, start, wait }
import ../share/chance { WrittenChance }
import ../share/details { Details }
import ./main { play }
import ./measures
import ./panels
import ./scenes {
  Team, add_four, add_measure, add_named, first_estimate, flood, give, invited, make_top_all_of,
  measure_of, measures_tab, missed_target, outlook_of, plan_on, saved_measures, signed_in,
  storm_season, with_empty_draft, without_figure,
}

with scenarios, test_tabs

// It's open, and the barrier fails if both the pump and the gate do.
fn pump_and_gate(target: WrittenChance?) -> Team {
  team = with_empty_draft(Details { ..storm_season, target, quorum: 2 })
  make_top_all_of(team.chair, team.id)
  for name in ["Pump", "Gate"] { _ = add_named(team.chair, team.id, 0, name) }
  team.open()
  team
}

// That closes at 1 in 200, with nothing from Cy.
fn closed_pump_and_gate(target: WrittenChance?) -> Team {
  team = pump_and_gate(target)
  for engineer in [copy team.ann, copy team.bo] { give(engineer, team.id, ["1 in 10", "1 in 20"]) }
  team.close()
  team
}

test "the Measures tab lists each failure's share of the risk, and its chance to reach" {
  play(() => {
    team = missed_target()
    tab = measures_tab(team.ann, team)
    expect tab.texts(css(".leads tbody tr")) == [
      "C Flood 50% 1 in 1,200",
      "B Main pump 40% 1 in 120",
      "D Reserve pump 40% 1 in 149",
      "A Debris 10% Not enough alone",
    ]
  })
}

test "a chance to reach is given only for a target that's missed" {
  play(() => {
    target: WrittenChance? = each("1 in 1,000", "1 in 200", none)
    team = closed_pump_and_gate(target)
    rows = measures_tab(team.ann, team).texts(css(".leads tbody tr"))
    if target == "1 in 1,000" {
      expect rows == ["A Pump 100% 1 in 50", "B Gate 100% 1 in 100"]
    } else {
      expect rows == ["A Pump 100%", "B Gate 100%"]
    }
  })
}

test "without a final figure there's no Measures tab, even by its address" {
  play(() => {
    team = without_figure(each(state.Stage.all))
    for person in [copy team.chair, signed_in("admin")] {
      tab = person.open_tab("{team.address()}?tab=measures")
      expect tab.is_visible("Explore the tree")
      expect not tab.is_visible("Measures") and not tab.is_visible("Where to look")
    }
  })
}

test "the cheapest plan is shown with the own answers, and is the same after a restart" {
  play(() => {
    team = missed_target()
    tab = measures_tab(team.ann, team)
    expect tab.is_visible(
      "No set of measures meets the target of 1 in 300, since there are none yet."
    )
    expect plan_on(tab).is_empty()

    _ = add_four(team)
    before = outlook_of(team)
    kill()
    start([])
    expect outlook_of(team) == before
    tab.reload()

    // Ann's is still 1 in 625, since her own Flood is lower than the measure's.
    expect plan_on(tab)
      == ["Raise the room", "100", "1 in 371 Met", "1 in 625 to 1 in 192", "1 of 3"]
    tab.click("Results")
    expect tab.texts(css(".figure")) == ["1 in 200"]
  })
}

test "a plan gives way to a cheaper one, but not to a later or a riskier one" {
  play(() => {
    team = missed_target()
    boom_id = add_four(team)[3]
    _ = add_measure(team, measure_of("Seal the room", 100, [(flood, "1 in 5,000")]))
    tab = measures_tab(team.ann, team)
    for cost in [40, 39] {
      expect plan_on(tab)[..3] == ["Raise the room", "100", "1 in 371 Met"]
      boom = saved_measures(team)[3]
      _ = team.chair.send(Server.measures.update(team.id, boom_id, Edit.of(boom, Measure {
        ..boom,
        cost,
      })))

      tab.reload()
    }

    expect plan_on(tab)[..4] == ["Flood door", "Debris boom", "99", "1 in 328 Met"]
  })
}

test "a plan may just equal the target, and there's none if that's met or missing" {
  play(() => {
    target: WrittenChance? = each("1 in 1,000", "1 in 200", none)
    team = closed_pump_and_gate(target)
    _ = add_measure(team, measure_of("New pump", 5, [(0, "1 in 50")]))
    tab = measures_tab(team.ann, team)
    if target == "1 in 1,000" {
      expect plan_on(tab) == ["New pump", "5", "1 in 1,000 Met", "1 in 1,000", "2 of 2"]
    } else if target == "1 in 200" {
      expect tab.is_visible("No measure is needed, since the target of 1 in 200 is already met.")
      expect plan_on(tab).is_empty()
    } else {
      expect tab.is_visible("Where to look") and not tab.is_visible("The cheapest plan")
    }
  })
}

test "own answers are left out if nobody estimated everything" {
  play(() => {
    team = pump_and_gate("1 in 1,000")
    (di, di_id) = invited("di")
    team.chair.send(Server.panels.add(team.id, di_id))
    for engineer in [copy team.ann, copy team.bo] { give(engineer, team.id, ["1 in 10"]) }
    for engineer in [copy team.cy, di] { _ = engineer.send(first_estimate(team.id, 1, "1 in 20")) }
    team.close()
    _ = add_measure(team, measure_of("New pump", 5, [(0, "1 in 50")]))
    expect plan_on(measures_tab(team.ann, team)) == ["New pump", "5", "1 in 1,000 Met"]
  })
}

fn ticked_on(tab: BrowserTab) -> List<Text> { tab.texts(css(".ticked dd")) }

test "each measure is listed with the risk that it alone would leave" {
  play(() => {
    team = missed_target()
    tab = measures_tab(team.ann, team)
    expect tab.is_visible("There are no measures yet.")
    _ = add_four(team)
    wait(15s)
    expect tab.is_visible("Their chances are the chair's assumptions, not the panel's estimates.")
    expect tab.texts(css(".measures tbody tr")) == [
      "Flood door C Flood: 1 in 1,000 60 1 in 286",
      "Raise the room C Flood: 1 in 5,000 100 1 in 371",
      "Overhaul pumps B Main pump: 1 in 25 D Reserve pump: 1 in 40 50 1 in 250",
      "Debris boom A Debris: 1 in 20,000 45 1 in 220",
    ]
  })
}

test "anyone can tick a set, which changes nothing for anyone else" {
  play(() => {
    team = missed_target()
    _ = add_four(team)
    (tab, chair_tab) = (measures_tab(team.ann, team), measures_tab(team.chair, team))
    (plan, untouched) = (plan_on(tab), ticked_on(tab))
    expect untouched[..2] == ["0", "1 in 200 Not met"]

    for name in ["Flood door", "Raise the room"] { tab.click("Select {name}") }
    expect ticked_on(tab)[..2] == ["160", "1 in 371 Met"]
    for name in ["Raise the room", "Overhaul pumps"] { tab.click("Select {name}") }
    expect ticked_on(tab) == ["110", "1 in 400 Met", "1 in 715 to 1 in 182", "2 of 3"]

    wait(15s)
    expect ticked_on(chair_tab) == untouched and not chair_tab.is_checked("Select Flood door")
    expect plan_on(tab) == plan and plan_on(chair_tab) == plan
    for name in ["Flood door", "Overhaul pumps"] { tab.click("Select {name}") }
    expect ticked_on(tab) == untouched
  })
}

test "one box ticks every measure, in line with theirs, and has a label on a phone" {
  play(() => {
    team = missed_target()
    for name in ["Flood door", "Raise the room"] {
      _ = add_measure(team, measure_of(name, 60, [(flood, "1 in 1,000")]))
    }

    tab = measures_tab(team.ann, team)

    // The table's rows are cards up to 768 pixels.
    for (width, is_labeled) in [(1280, false), (769, false), (768, true), (390, true)] {
      tab.resize(width, 800)
      boxes = tab.bounding_boxes(css(".measures input"))
      expect boxes.size == 3 and boxes.all(it => it.x == boxes[0].x)
      expect tab.texts(css(".select-all")) == if is_labeled { ["Select all"] } else { [] }
    }

    tab.click(css(".select-all"))
    expect tab.is_checked("Select Flood door") and tab.is_checked("Select Raise the room")
    expect ticked_on(tab)[0] == "120"
    tab.click(css(".select-all input"))
    expect ticked_on(tab)[0] == "0"
  })
}

test "a ticked set follows the chair's edits and removals" {
  play(() => {
    team = missed_target()
    (ids, saved) = (add_four(team), saved_measures(team))
    tab = measures_tab(team.ann, team)
    for name in ["Flood door", "Overhaul pumps"] { tab.click("Select {name}") }
    dearer = Edit.of(saved[2], Measure { ..saved[2], cost: 5_000 })
    _ = team.chair.send(Server.measures.update(team.id, ids[2], dearer))
    team.chair.send(Server.measures.remove(team.id, ids[0], Seen.of(saved[0])))
    wait(15s)
    expect ticked_on(tab)[..2] == ["5,000", "1 in 250 Not met"]
    expect tab.is_visible("With 1 measure ticked")
    expect team.ann.send(Server.planning.try_out(team.id, [ids[2], ids[0], ids[2]])).cost == 5_000
  })
}

test "a tick that can't be worked out doesn't keep the last set's figures" {
  play(() => {
    team = missed_target()
    _ = add_four(team)
    tab = measures_tab(team.ann, team)
    tab.set_network(:offline)
    tab.click("Select Flood door")
    wait(10s)
    expect ticked_on(tab).is_empty()
    tab.set_network(:ok)
    wait(15s)
    expect ticked_on(tab)[..2] == ["60", "1 in 286 Not met"]
  })
}

test "with no target, a ticked set is neither met nor not met" {
  play(() => {
    team = closed_pump_and_gate(none)
    _ = add_measure(team, measure_of("New pump", 5, [(0, "1 in 50")]))
    tab = measures_tab(team.ann, team)
    tab.click("Select New pump")
    expect ticked_on(tab) == ["5", "1 in 1,000", "1 in 1,000"]
    expect not tab.has_text(css("[role=tabpanel]"), "target")
  })
}
