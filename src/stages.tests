import calls { Edit }
import test_tabs { BrowserTab, css }
import server/scenarios { becomes_true }
import ../share/details { Details }
import ../share/fault_tree { Heading }
import ./main { play }
import ./panels
import ./people
import ./scenes { add_named, drafted, joined, opened, signed_in }
import ./trees

with scenarios

test "the panel sees an assessment once its chair opens it, and others never do" with test_tabs {
  play(() => {
    team = drafted()
    (chair_tab, ann_tab) = (team.chair.open_tab(team.address()), team.ann.open_tab("/"))
    expect team.ann.send(Server.assessments.overview(team.id)) fails e and e.kind is :not_found
    expect ann_tab.is_visible("No assessments yet")

    chair_tab.click("Open for estimates")
    chair_tab.click("Open it")
    expect becomes_true(15s, () => ann_tab.is_visible("Storm season"))
    expect joined("mal").send(Server.assessments.overview(team.id)) fails e and e.kind is :not_found
  })
}

test "a draft doesn't open with an empty condition or too small a panel" with test_tabs {
  play(() => {
    team = drafted()
    reason = each("Add a cause under “Sensors”.", "Put 1 more engineer on the panel.")
    if reason.contains("Sensors") {
      _ = team.chair.send(Server.trees.add_gate(team.id, 0, Heading { name: "Sensors" }))
    } else {
      team.chair.send(Server.panels.remove(team.id, team.engineer_ids[0]))
    }

    tab = team.chair.open_tab("{team.address()}?tab=setup")
    expect tab.is_disabled("Open for estimates")
    expect tab.is_visible("Explore the tree") != reason.contains("Sensors")
    expect tab.texts(css(".to-do")) == ["Before it can open: {reason}"]
    expect team.open() fails e and e.message.contains(reason)
  })
}

test "a draft doesn't open if it has changed since the chair saw it" {
  play(() => {
    team = drafted()
    earlier = team.seen()
    _ = add_named(team.chair, team.id, 0, "Debris")
    expect team.chair.send(Server.stages.open(earlier)) fails e and e.code == "changed_elsewhere"
  })
}

test "once it's open, the question can't be changed or deleted" {
  play(() => {
    team = opened()
    (chair, id, terms) = (team.chair, team.id, team.seen().value.details)
    easier = Edit.of(terms, Details { ..terms, quorum: 2 })
    for reply in [
      chair.post_call(Server.assessments.set_details(id, easier)),
      chair.post_call(Server.trees.move(id, 3, 0, none)),
      chair.post_call(Server.assessments.delete(team.seen())),
      chair.post_call(Server.stages.open(team.seen())),
    ] {
      expect reply.contains("This assessment has been opened")
    }

    expect chair.send(Server.panels.remove(id, team.engineer_ids[0])) fails e
      and e.message.contains("Add someone else first")
  })
}

test "an engineer on the panel can't do the chair's work" {
  play(() => {
    team = opened()
    expect team.ann.send(Server.panels.remove(team.id, team.engineer_ids[1])) fails e
      and e.message == "Only this assessment's chair can do that."
  })
}

test "an admin takes over from a chair who has been demoted" {
  play(() => {
    (team, admin) = (opened(), signed_in("admin"))
    chair = admin.send(Server.people.list()).first_where(it => it.name == "chair") else never
    admin.send(Server.people.set_role(chair.id, :engineer))
    closing = Server.stages.close(team.id, Seen.of([0, 1, 2]))
    expect team.chair.send(closing) fails e and e.kind is :not_found
    admin.send(closing)
    expect team.ann.send(Server.assessments.overview(team.id)).stage is :closed
  })
}

// Each form that edits a draft, with the clicks that bring it up, one of its fields and its button.
table DraftForm | tab: Str            | node: Str                   | field: Str                     | save: Str {
  condition     | "Draw the tree"     | "Main drive in the diagram" | "Name"                         | "Save changes"
  failure       | "Draw the tree"     | "Main pump in the diagram"  | "What counts as this failure"  | "Save changes"
  details       | "Panel and details" | ""                          | "What engineers should assume" | "Save details"
}

fn DraftForm.show(self, tab: BrowserTab) {
  tab.click(@tab)
  if not @node.is_empty() { tab.click(@node) }
}

test "a chair's unsaved change is kept wherever they go, and opening asks about it" with test_tabs {
  set_time_limit(5m)
  play(() => {
    (team, form) = (drafted(), each(DraftForm.all))
    tab = team.chair.open_tab(team.address())
    form.show(tab)
    tab.type(form.field, "In a winter storm")
    match each("node", "tab", "screen") {
      "node" => {
        tab.click("Draw the tree")
        tab.click("Reserve pump in the diagram")
      }
      "tab" => tab.click("Explore the tree")
      else => {
        tab.click("Assessments")
        tab.click("Storm season")
      }
    }

    tab.click("Open for estimates")
    expect tab.is_visible("Open without your unsaved changes?")
    tab.click("Cancel")

    form.show(tab)
    expect tab.value(form.field) == "In a winter storm"
    tab.click(form.save)
    tab.click("Open for estimates")
    expect tab.is_visible("Ask 3 engineers for their estimates?")
  })
}
