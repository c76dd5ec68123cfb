import calls { Edit }
import test_tabs { BrowserTab, css }
import server/scenarios { TestClient }
import ../share/chance { WrittenChance }
import ../share/fault_tree { Heading }
import ./account { signed_in }
import ./estimates { give }
import ./main { play }
import ./measures { missed_target, with_empty_draft, without_figure }
import ./results { close }
import ./stages { Team }
import ./trees { add_named, tree_of }

with scenarios, test_tabs

pub fn measures_tab(person: TestClient, team: Team) -> BrowserTab {
  tab = person.open_tab(team.address())
  tab.click("Measures")
  tab
}

// It's open, and the barrier fails if both the pump and the gate do.
fn pump_and_gate(target: WrittenChance?) -> Team {
  team = with_empty_draft(target, quorum: 2)
  top = tree_of(team.chair, team.id).top.heading
  both = Heading { ..top, condition: :all_of }
  _ = team.chair.send(Server.trees.set_heading(team.id, 0, Edit.of(top, both)))
  for name in ["Pump", "Gate"] { _ = add_named(team.chair, team.id, 0, name) }
  team.chair.send(Server.stages.open(team.seen()))
  team
}

// That closes at 1 in 200, with nothing from Cy.
fn closed_pump_and_gate(target: WrittenChance?) -> Team {
  team = pump_and_gate(target)
  for engineer in [copy team.ann, copy team.bo] { give(engineer, team.id, ["1 in 10", "1 in 20"]) }
  close(team)
  team
}

test "the tab says where to look" {
  play(() => {
    team = missed_target()
    tab = measures_tab(team.ann, team)
    expect tab.texts(css(".leads tbody tr")) == [
      "C Flood 50% 1 in 1,200",
      "B Main pump 40% 1 in 120",
      "D Reserve pump 40% 1 in 149",
      "A Debris 10% Not enough alone",
    ]
  })
}

test "a chance to reach is given only for a target that's missed" {
  play(() => {
    target: WrittenChance? = each("1 in 1,000", "1 in 200", none)
    team = closed_pump_and_gate(target)
    rows = measures_tab(team.ann, team).texts(css(".leads tbody tr"))
    if target == "1 in 1,000" {
      expect rows == ["A Pump 100% 1 in 50", "B Gate 100% 1 in 100"]
    } else {
      expect rows == ["A Pump 100%", "B Gate 100%"]
    }
  })
}

test "without a final figure there's no Measures tab, even by its address" {
  play(() => {
    team = without_figure(each(state.Stage.all))
    for person in [copy team.chair, signed_in("admin")] {
      tab = person.open_tab("{team.address()}?tab=measures")
      expect tab.is_visible("Explore the tree")
      expect not tab.is_visible("Measures") and not tab.is_visible("Where to look")
    }
  })
}
