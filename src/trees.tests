import tasks
import test_tabs { BrowserTab, css }
import server/scenarios { TestClient, kill, start, wait }
import ../share/details { Details }
import ../share/fault_tree { Name, max_gates }
import ./assessments
import ./main { play }
import ./scenes { add_named, make_top_all_of, signed_in, storm_season, tree_of, with_empty_draft }

with scenarios

fn new_draft() -> (TestClient, Text) {
  chair = signed_in("admin")
  (copy chair, chair.send(Server.assessments.start(storm_season)))
}

test "of twelve failures that are added at once, ten get in" {
  play(() => {
    simulate(only: [], () => {
      (chair, id) = new_draft()
      replies = tasks.map_index(12, i => {
        chair.post_call(Server.trees.add_failure(id, 0, Wording { name: "Part {i}" }))
      })

      expect replies.count(reply => reply.status() == 200) == 10
      expect tree_of(chair, id).top.inputs.size == 10
    })
  })
}

test "the deepest tree is saved, and is still there after a restart" {
  play(() => {
    (chair, id) = new_draft()
    var parent_id = 0
    for _ in 1..max_gates {
      parent_id = chair.send(Server.trees.add_gate(id, parent_id, Heading { name: "Deeper" }))
    }

    expect chair.send(Server.trees.add_gate(id, 0, Heading { name: "More" })) fails e
      and e.message == "A tree can have at most 20 conditions."
    _ = add_named(chair, id, parent_id, "Pump")
    saved = tree_of(chair, id)
    kill()
    start([])
    expect tree_of(chair, id) == saved
    chair.send(Server.trees.remove(id, Seen.of(saved.top.inputs[0])))
    expect tree_of(chair, id).failures.is_empty()
  })
}

test "a screen that's out of date can't remove what it hasn't shown" {
  play(() => {
    (chair, id) = new_draft()
    gate_id = chair.send(Server.trees.add_gate(id, 0, Heading { name: "Drives" }))
    while_empty = copy tree_of(chair, id).top.inputs[0]
    _ = add_named(chair, id, gate_id, "Pump")
    expect chair.send(Server.trees.remove(id, Seen.of(while_empty))) fails e
      and e.code == "changed_elsewhere"
    expect chair.send(Server.trees.use_example(id)) fails e
      and e.message.contains("has been started")
  })
}

test "a screen that's out of date can't reuse a letter that now means something else" {
  play(() => {
    (chair, id) = new_draft()
    gate_id = chair.send(Server.trees.add_gate(id, 0, Heading { name: "Drives" }))
    _ = add_named(chair, id, 0, "Pump")
    earlier = tree_of(chair, id)
    chair.send(Server.trees.remove(id, Seen.of(earlier.top.inputs[1])))
    _ = add_named(chair, id, 0, "Power")
    expect chair.send(
      Server.trees.repeat_failure(id, gate_id, Seen.of(earlier.failures[0]))
    ) fails e and e.code == "changed_elsewhere"
  })
}

test "a failure that's pasted again with another apostrophe still counts once" with test_tabs {
  play(() => {
    team = with_empty_draft(Details { ..storm_season, target: "1 in 1,000" })
    (chair, id) = (team.chair, team.id)
    make_top_all_of(chair, id)
    _ = add_named(chair, id, 0, "'s-Gravenzande feed is lost")
    for mark in ["\u{2018}", "\u{2019}", "\u{2bc}", "\u{b4}", "\u{2032}", "`"] {
      expect add_named(chair, id, 0, "{mark}s-Gravenzande feed is lost") fails e
        and e.message.starts_with("That's already failure A")
    }

    team.open()
    team.all_give(["1 in 100"])
    team.close()
    tab = chair.open_tab(team.address())
    expect tab.texts(css(".figure")) == ["1 in 100"]
    expect tab.texts(css(".verdict dd"))[0] == "1 in 1,000 Not met"
  })
}

// ## Through the page

test "the diagram shows each condition, and marks a repeated failure" with test_tabs {
  play(() => {
    (chair, id) = new_draft()
    tab = chair.open_tab("/assessments/{id}")
    tab.resize(1280, 1800)  // A scroll down to the diagram would hide its tooltip.
    tab.click("Use the example")
    expect tab.count(css(".leaf")) == 10 and tab.texts(css(".repeats")) == ["×3", "×3", "×3"]
    expect tab.texts(css(".word")) == ["ALL", "ANY", "ALL", "ANY", "ANY", "ALL", "ANY"]
    expect tab.texts(css(".sense-check p"))
      == ["Stops the barrier by itself: Machine room floods; Debris blocks the sill"]
    tab.hover("Grid power is lost in the diagram")
    wait(1s)
    expect tab.is_visible("Grid power is lost. Both feeds are down during the closure.")
  })
}

test "a repeated failure that's tried out fails everywhere at once" with test_tabs {
  play(() => {
    (chair, id) = new_draft()
    chair.send(Server.trees.use_example(id))
    tab = chair.open_tab("/assessments/{id}?tab=tree")
    tab.click("Main pump seizes in the diagram")
    expect tab.is_visible("With these failures, the barrier still closes.")
    expect tab.texts(css(".gate.lit .name")) == ["Main drive fails"]
    tab.click("Reserve pump seizes in the diagram")
    expect tab.is_visible("With these failures, the barrier doesn't close.")

    tab.click("Clear")
    tab.click(css(".leaf:last-of-type button"))
    expect tab.texts(css(".leaf.lit .name")) == List.filled(3, "Machine room floods")
    expect tab.is_visible("With these failures, the barrier doesn't close.")
  })
}

test "a new failure isn't taken for one that was tried out under its letter" with test_tabs {
  play(() => {
    (chair, id) = new_draft()
    for name in ["Power", "Pump"] { _ = add_named(chair, id, 0, name) }
    tab = chair.open_tab("/assessments/{id}?tab=tree")
    tab.click("Pump in the diagram")
    tab.click("Draw the tree")
    tab.click("Pump in the diagram")
    tab.click("Remove")
    tab.click("Remove it")
    add_by_form(tab, "Debris")
    tab.click("Explore the tree")
    expect tab.texts(css(".leaf.lit .name")).is_empty()
  })
}

test "what's tried out lasts for as long as the tree has the same failures" with test_tabs {
  set_time_limit(2m)
  play(() => {
    (chair, id) = new_draft()
    for name in ["Power", "Pump"] { _ = add_named(chair, id, 0, name) }
    tab = chair.open_tab("/assessments/{id}?tab=tree")
    tab.click("Pump in the diagram")

    // These come from another screen.
    (tree, change) = (tree_of(chair, id), each("condition", "removal", "replacement"))
    if change == "condition" {
      make_top_all_of(chair, id)
    } else {
      chair.send(Server.trees.remove(id, Seen.of(tree.top.inputs[1])))
      if change == "replacement" { _ = add_named(chair, id, 0, "Debris") }
    }

    wait(15s)
    is_kept = change == "condition"
    expect tab.count(css(".leaf.lit")) == if is_kept { 1 } else { 0 }
    expect tab.has_text(css(".explorer-bar"), "With these failures") == is_kept
  })
}

fn add_by_form(tab: BrowserTab, name: Str) {
  tab.click("Add a failure")
  tab.type("What fails", name)
  tab.click("Add failure")
}

fn outline(tab: BrowserTab) -> List<Text> { tab.texts(css("[role=treeitem]")) }

test "a chair draws a tree, and is told to reuse a failure that they type again" with test_tabs {
  play(() => {
    (chair, id) = new_draft()
    tab = chair.open_tab("/assessments/{id}")
    add_by_form(tab, "Power")
    tab.click("Add a condition")
    tab.type("What goes wrong", "Drives")
    tab.click(css("dialog label", text: "all of its causes happen"))
    tab.click("Add condition")
    add_by_form(tab, "Pump")
    add_by_form(tab, "power")
    expect tab.is_visible("That's already failure A. Reuse it, so that it counts as one event.")
    tab.click("Reuse Power")
    expect outline(tab)
      == ["Any of The barrier fails to close", "A Power", "All of Drives", "B Pump", "A Power"]
    expect tab.is_visible("2 of 10 failures")
    expect tab.texts(css(".sense-check p"))
      == ["Stops the barrier by itself: Power", "Makes no difference in this tree: Pump"]
  })
}

test "a chair rewords, moves and removes the parts of a tree" with test_tabs {
  play(() => {
    (chair, id) = new_draft()
    gate_id = chair.send(Server.trees.add_gate(id, 0, Heading { name: "Drives" }))
    _ = add_named(chair, id, gate_id, "Pump")
    tab = chair.open_tab("/assessments/{id}")
    tab.click("all of its causes happen")
    tab.click("Save changes")
    tab.click("Pump in the diagram")
    tab.type("Name", "Main pump")
    tab.click("Save changes")
    tab.press_in(css("[role=tree]"), "alt+shift+left")
    expect tree_of(chair, id).top.inputs.size == 2

    tab.click("Drives in the diagram")
    tab.click("Remove")
    tab.click("Remove it")
    expect outline(tab) == ["All of The barrier fails to close", "A Main pump"]
  })
}

test "a change of condition isn't lost by a look at another part of the tree" with test_tabs {
  play(() => {
    (chair, id) = new_draft()
    _ = add_named(chair, id, 0, "Pump")
    tab = chair.open_tab("/assessments/{id}")
    tab.click("all of its causes happen")
    tab.click("Pump in the diagram")
    expect outline(tab) == ["Any of The barrier fails to close Not saved", "A Pump"]
    tab.click("The barrier fails to close in the diagram")
    expect tab.is_checked("all of its causes happen")
    tab.click("Save changes")
    expect tree_of(chair, id).top.heading.condition is :all_of and not tab.is_visible("Not saved")
  })
}
