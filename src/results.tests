import calls { Edit, Seen }
import tasks
import test_tabs { css }
import server/scenarios { TestClient, becomes_true, kill, start, wait }
import ../share/chance { WrittenChance }
import ../share/estimate { Estimate }
import ../share/fault_tree { Heading }
import ./assessments
import ./estimates
import ./main { play }
import ./panels
import ./people
import ./risk { is_close }
import ./scenes {
  Team, add_named, drafted, first_estimate, fully_estimated, give, id_of, invited, joined,
  make_top_all_of, one_estimate_short, opened, signed_in, storm_season, tree_of, with_empty_draft,
  with_results,
}
import ./spreadsheet
import ./stages
import ./trees

with scenarios

fn results_for(person: TestClient, id: Str) -> Results {
  person.send(Server.results.of(id)) else panic("it hasn't closed")
}

test "there are no results until the chair closes, and then only for the team" {
  play(() => {
    team = fully_estimated()
    for person in [copy team.chair, copy team.ann] {
      expect person.send(Server.results.of(team.id)) is none
    }

    expect team.ann.send(Server.stages.close(team.id, Seen.of([]))) fails e and e.kind is :forbidden
    team.close()
    kill()
    start([])
    results = results_for(team.ann, team.id)
    expect is_close(results.figures?.risk else 0.0, 0.19)
    expect results.failures[0].opinions.map(it => it.engineer) == ["bo", "ann", "cy"]
    expect results == results_for(team.chair, team.id)
    expect joined("mal").send(Server.results.of(team.id)) fails e and e.kind is :not_found
  })
}

test "a chair who is made an engineer loses the results, unless they're on the panel" {
  play(() => {
    (team, admin, is_on_panel) = (fully_estimated(), signed_in("admin"), each(false, true))
    chair_id = id_of(admin, "chair")
    if is_on_panel { team.chair.send(Server.panels.add(team.id, chair_id)) }
    team.close()
    admin.send(Server.people.set_role(chair_id, :engineer))

    expect team.chair.send(Server.assessments.list()).size == if is_on_panel { 1 } else { 0 }
    for reply in [
      team.chair.post_call(Server.results.of(team.id)),
      team.chair.post_call(Server.spreadsheet.estimates(team.id)),
    ] {
      expect reply.status() == if is_on_panel { 200 } else { 404 }
      expect reply.contains("The cable is old.") == is_on_panel
    }
  })
}

test "a disabled engineer's estimates still count" {
  play(() => {
    (team, is_before_closing) = (fully_estimated(), each(true, false))
    disabling = Server.people.set_disabled(team.engineer_ids[2], true)
    if is_before_closing { signed_in("admin").send(disabling) }
    expect team.chair.send(Server.estimates.progress(team.id)).short.is_empty()
    team.close()
    if not is_before_closing { signed_in("admin").send(disabling) }
    expect team.cy.send(Server.results.of(team.id)) fails e and e.kind is :signed_out

    // Without Cy, every failure would have too few.
    results = results_for(team.ann, team.id)
    expect results.failures[2].opinions.map(it => it.engineer) == ["ann", "cy", "bo"]
    expect is_close(results.figures?.risk else 0.0, 0.19)
    expect is_close(team.ann.send(Server.assessments.list())[0].risk else 0.0, 0.19)
    expect team.ann.send(Server.spreadsheet.estimates(team.id)).contains("The cable is old.")
  })
}

test "a failure with too few estimates blocks every overall figure" {
  play(() => {
    team = one_estimate_short()
    team.close()
    results = results_for(team.ann, team.id)
    expect results.figures is none
    expect results.failures.map(it => it.spread is none) == [false, false, true]
    expect results.combinations.map(it => it.chance) == [none, none]
  })
}

test "closing is refused if an estimate that it needs has just been withdrawn" {
  play(() => {
    team = fully_estimated()
    team.cy.send(Server.estimates.withdraw(team.id, 2, Seen.of(some(Estimate { chance: "50%" }))))
    expect team.chair.send(Server.stages.close(team.id, Seen.of([]))) fails e
      and e.code == "changed_elsewhere"
  })
}

test "nothing can be changed after closing" {
  play(() => {
    team = one_estimate_short()
    team.close()
    anns = some(Estimate { chance: "10%" })
    changed = Edit.of(anns, some(Estimate { chance: "1%" }))
    for reply in [
      team.cy.post_call(first_estimate(team.id, 2, "50%")),
      team.ann.post_call(Server.estimates.save(team.id, 0, changed)),
      team.ann.post_call(Server.estimates.withdraw(team.id, 0, Seen.of(anns))),
      team.chair.post_call(Server.panels.remove(team.id, team.engineer_ids[0])),
      team.chair.post_call(Server.stages.open(team.seen())),
    ] {
      expect reply.contains("This assessment has closed")
    }
  })
}

test "an estimate that races the closing either counts or is refused" {
  play(() => {
    simulate(only: [], () => {
      team = fully_estimated()
      change = Edit.of(some(Estimate { chance: "50%" }), some(Estimate { chance: "45%" }))
      replies = tasks.map_index(2, i => if i == 0 {
        team.cy.post_call(Server.estimates.save(team.id, 2, change))
      } else {
        team.chair.post_call(Server.stages.close(team.id, Seen.of([])))
      })

      expected = if replies[0].status() == 200 { 0.181 } else { 0.19 }
      expect is_close(results_for(team.bo, team.id).figures?.risk else 0.0, expected)
    })
  })
}

// ## Through the page

test "the chair closes, and the panel's screens turn to the results" with test_tabs {
  play(() => {
    team = fully_estimated()
    (chair_tab, tab) = (team.chair.open_tab(team.address()), team.ann.open_tab(team.address()))
    expect not tab.is_visible("Close and reveal")
    chair_tab.click("Close and reveal")
    chair_tab.click("Close it")
    expect becomes_true(15s, () => tab.texts(css(".figure")) == ["1 in 5.26"])
    expect tab.is_visible("19% in one closure, from the median estimates")

    // Alone, Bo gets 4% + 96% × 20% × 55% = 14.56%, and Ann 10% + 90% × 80% × 40% = 38.8%.
    expect tab.is_visible("Own answers of the 3 who estimated everything")
    expect tab.texts(css(".verdict dd")) == ["1 in 5 Met", "1 in 6.87 to 1 in 2.58"]
  })
}

test "an engineer is told beforehand just who will see their estimates" with test_tabs {
  play(() => {
    team = fully_estimated()
    notice = team.cy.open_tab(team.address()).texts(css(".alert")).join(" ")
    (_, promise) = notice.cut_text("At closing")
    team.close()
    for (reader, known_as) in [
      (copy team.ann, "panel"),
      (copy team.chair, "the chair"),
      (signed_in("admin"), "admins"),
      (invited("other", :chair).0, "chairs"),
      (joined("mal"), "engineers"),
    ] {
      sees_them = reader.post_call(Server.results.of(team.id)).contains("The cable is old.")
      expect promise?.contains(known_as) == sees_them
    }
  })
}

test "a risk that's over the target is marked" with test_tabs {
  play(() => {
    team = opened()
    team.all_give(["20%", "10%", "10%"])
    team.close()
    tab = team.ann.open_tab(team.address())
    expect tab.texts(css(".verdict dd")) == ["1 in 5 Not met", "1 in 4.81"]
    expect tab.texts(css(".still"))
      == ["Agreed on, or with no effect: Power; Main pump; Reserve pump"]
    expect tab.texts(css(".combinations tbody tr")) == [
      "A Power Just 1 1 in 5 96% Show in tree",
      "B Main pump and C Reserve pump 2 1 in 100 5% Show in tree",
    ]
  })
}

test "a small risk that equals the target meets it" with test_tabs {
  play(() => {
    team = drafted()
    team.change_details(it => { it.target = "1 in 30 million" })
    for power in tree_of(team.chair, team.id).top.leaves().filter(it => it.slot == 0) {
      team.chair.send(Server.trees.remove(team.id, Seen.of(:leaf(power))))
    }

    team.open()
    for engineer in team.engineers() {
      _ = engineer.send(first_estimate(team.id, 1, "1 in 3,000"))
      _ = engineer.send(first_estimate(team.id, 2, "1 in 10,000"))
    }

    team.close()
    tab = team.ann.open_tab(team.address())
    expect tab.texts(css(".verdict dd")) == ["1 in 30 million Met", "1 in 30 million"]
  })
}

test "a risk can read the same as its target and miss it, and 0.1 is 1 in 10" with test_tabs {
  play(() => {
    (target, verdict): (WrittenChance, Text) =
      each(("1 in 300", "1 in 300 Not met"), ("0.1", "1 in 10 Met"))
    team = drafted()
    team.change_details(it => { it.target = target })
    team.open()
    team.all_give(["1 in 299.7", "1e-9", "1e-9"])
    team.close()
    tab = team.ann.open_tab(team.address())
    expect tab.texts(css(".figure")) == ["1 in 300"] and tab.texts(css(".verdict dd"))[0] == verdict
  })
}

test "a risk that's too small for words is written as a power of ten" with test_tabs {
  play(() => {
    team = with_empty_draft(storm_season)
    make_top_all_of(team.chair, team.id)
    for name in ["Pump", "Gate", "Power"] { _ = add_named(team.chair, team.id, 0, name) }
    team.open()
    team.all_give(["1 in a billion", "1e-9", "1 in 500 million"])
    team.close()
    tab = team.ann.open_tab(team.address())
    expect tab.texts(css(".figure")) == ["1 in 5 × 10²⁶"]
    expect tab.is_visible("2 × 10⁻²⁷ in one closure, from the median estimates")
    expect tab.texts(css(".combinations tbody tr"))
      == ["A Pump and B Gate and C Power 3 1 in 5 × 10²⁶ 100% Show in tree"]
  })
}

test "the tree shows each node's chance, and lights up a combination" with test_tabs {
  play(() => {
    team = with_results()
    tab = team.bo.open_tab(team.address())
    tab.click(css("tbody tr:last-child button"))
    expect tab.texts(css(".leaf.lit .name")) == ["Main pump", "Reserve pump"]
    expect tab.texts(css(".leaf .caption")) == ["1 in 10", "1 in 5", "1 in 10", "1 in 2"]

    // The main drive is 28%, the reserve 55%, and the two together 19%.
    expect tab.texts(css(".gate .caption")) == ["1 in 3.57", "1 in 1.82", "1 in 5.26"]
  })
}

test "the disagreements are ranked and drawn by how far they move the answer" with test_tabs {
  play(() => {
    team = with_results()
    tab = team.bo.open_tab(team.address())
    expect tab.texts(css("summary .name")) == ["Main pump", "Power", "Reserve pump"]

    // By hand, those run from 14.5% to 46%, from 13.6% to 20.8%, and from 17.2% to 19.9%.
    expect tab.texts(css(".outcome"))
      == ["1 in 6.9 to 1 in 2.17", "1 in 7.35 to 1 in 4.81", "1 in 5.81 to 1 in 5.03"]
    expect tab.texts(css("summary:has(.badge) .name")) == ["Main pump", "Power"]

    // The scale ends at 46%, which puts the risk of 19% at 41.3 and the target of 20% at 43.5.
    second = "details:nth-of-type(2)"
    expect tab.attribute(css("{second} .safer"), "style") == "left: 29.6%; width: 11.7%;"
    expect tab.attribute(css("{second} .riskier"), "style") == "left: 41.3%; width: 3.9%;"
    expect tab.attribute(css("{second} .target"), "style") == "left: 43.5%;"

    tab.click(css("{second} summary"))
    expect tab.texts(css("{second} li"))
      == ["1 in 25 bo", "1 in 10 ann", "1 in 8.33 cy The cable is old."]
  })
}

test "every estimate is shown with its median, and each engineer's own answer" with test_tabs {
  play(() => {
    team = with_results()
    tab = team.bo.open_tab("{team.address()}?tab=opinions")
    expect tab.texts(css(".spread")) == [
      "Median 1 in 10. The highest is 3× the lowest.",
      "Median 1 in 5. The highest is 8× the lowest.",
      "Median 1 in 2. The highest is 1.38× the lowest.",
    ]
    expect tab.attribute(css("article:first-of-type .middle"), "style") == "left: 83.3%;"
    expect tab.attribute(css("article:first-of-type .dot[title=bo]"), "style") == "left: 76.7%;"
    expect tab.texts(css(".own-figures tbody tr"))
      == ["ann 1 in 2.58", "cy 1 in 6.1", "bo 1 in 6.87"]
  })
}

test "an engineer who skips some failures counts toward the rest, and has no own answer"
    with test_tabs {
  play(() => {
    (team, (di, di_id)) = (opened(), invited("di"))
    team.chair.send(Server.panels.add(team.id, di_id))
    give(team.ann, team.id, ["1 in 10", "1 in 10", "1 in 10"])
    give(team.bo, team.id, ["1 in 100", "1 in 10", "1 in 10"])
    give(team.cy, team.id, ["1 in 1,000", "1 in 10", "1 in 10"])
    give(di, team.id, ["1 in 10,000"])

    tab = team.chair.open_tab(team.address())
    tab.click("Close and reveal")
    expect tab.is_visible("Close for good?") and tab.has_text(css("dialog"), "Not finished: di.")
    tab.click("Close it")
    expect tab.texts(css(".figure")) == ["1 in 64.7"]
    tab.click("All estimates")
    expect tab.texts(css(".spread")) == [
      "Median 1 in 182. The highest is 1,000× the lowest.",
      "Median 1 in 10. Everyone agrees.",
      "Median 1 in 10. Everyone agrees.",
    ]
    expect tab.texts(css(".own-figures tbody tr"))
      == ["ann 1 in 9.17", "bo 1 in 50.3", "cy 1 in 91", "di Didn't estimate everything"]
  })
}

test "a single failure is listed first, and no disagreement decides a hopeless target"
    with test_tabs {
  play(() => {
    team = opened()
    give(team.ann, team.id, ["1%", "50%", "50%"])
    give(team.bo, team.id, ["2%", "50%", "50%"])
    give(team.cy, team.id, ["3%", "50%", "50%"])
    team.close()
    tab = team.ann.open_tab(team.address())
    expect tab.texts(css(".combinations .letter")) == ["A", "B", "C"]
    expect tab.texts(css("summary .name")) == ["Power"] and tab.count(css("summary .badge")) == 0
  })
}

// Five pairs of pumps, where losing one of each pair stops the barrier.
fn five_pairs() -> Team {
  team = drafted()
  (chair, id) = (team.chair, team.id)
  for input in tree_of(chair, id).top.inputs { chair.send(Server.trees.remove(id, Seen.of(input))) }
  for pair in 1..=5 {
    gate_id = chair.send(Server.trees.add_gate(id, 0, Heading { name: "Pair {pair}" }))
    for pump in 1..=2 { _ = add_named(chair, id, gate_id, "Pump {pair}.{pump}") }
  }

  team.open()
  team
}

test "ten failures can have more combinations than fit a page, likeliest first" with test_tabs {
  play(() => {
    team = five_pairs()
    team.all_give(List.filled_by(10, slot => if slot % 2 == 0 { "10%" } else { "50%" }))
    team.close()
    tab = team.ann.open_tab(team.address())
    expect tab.texts(css(".figure")) == ["1 in 19.9"]  // That's 55% to the fifth power.
    expect tab.texts(css("tbody tr:first-child .letter")) == ["B", "D", "F", "H", "J"]
    expect tab.count(css("tbody tr")) == 25
    tab.click("Next page")
    expect tab.count(css("tbody tr")) == 7
    expect tab.texts(css("tbody tr:last-child .letter")) == ["A", "C", "E", "G", "I"]
  })
}

test "a chair who closes too early is warned, and gets no figure" with test_tabs {
  play(() => {
    team = one_estimate_short()
    tab = team.chair.open_tab(team.address())
    tab.click("Close and reveal")
    expect tab.is_visible("Close without a final figure?")
    expect tab.has_text(css("dialog"), "Too few so far: Reserve pump. Not finished: cy.")
    tab.click("Close it")
    expect tab.texts(css(".blocked li")) == ["Reserve pump: 2 of 3"]
    expect not tab.has_text(css("main"), "1 in ") and tab.count(css(".combinations tbody tr")) == 2

    tab.click("Explore the tree")
    expect tab.texts(css(".leaf .caption")).last() == "Too few estimates"
    expect tab.texts(css(".gate .caption")).all(it => it.is_empty())
  })
}

test "an engineer whose estimate arrives after closing is told" with test_tabs {
  play(() => {
    team = one_estimate_short()
    tab = team.cy.open_tab(team.address())
    tab.type("Chance of Reserve pump", "50%")
    tab.set_network(:late_request(5s))
    tab.click("Save Reserve pump")
    team.close()
    expect becomes_true(20s, () => tab.has_text(css("body"), "so that estimate wasn't changed"))
    wait(1m)
    expect results_for(team.cy, team.id).figures is none
  })
}
