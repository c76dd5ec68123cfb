import tasks
import test_tabs { css }
import server/scenarios { TestClient, becomes_true, kill, start, wait }
import ./main { play }
import ./panels
import ./scenes {
  after_the_surge, drafted, first_estimate, give, id_of, invited, joined, opened, signed_in,
}

with scenarios

fn sheet(engineer: TestClient, id: Str) -> List<Text> {
  engineer.send(Server.estimates.mine(id)).map(row => Text(row.estimate?.chance else "-"))
}

fn counts(person: TestClient, id: Str) -> List<Int> {
  person.send(Server.estimates.progress(id)).per_failure.map(it => it.count)
}

test "each engineer gets back their own estimates, and the chair gets none" {
  play(() => {
    team = opened()
    give(team.ann, team.id, ["1%", "2%"])
    give(team.bo, team.id, ["3%"])
    expect sheet(team.ann, team.id) == ["1%", "2%", "-"]
    expect sheet(team.bo, team.id) == ["3%", "-", "-"]
    expect sheet(team.chair, team.id) == ["-", "-", "-"]
    expect counts(team.chair, team.id) == [2, 1, 0]
  })
}

test "only the panel can estimate, and only a failure in an open tree" {
  play(() => {
    team = drafted()
    call = first_estimate(team.id, 0, "1%")
    expect team.ann.send(call) fails e and e.kind is :not_found

    team.open()
    expect joined("mal").send(call) fails e and e.kind is :not_found
    for outsider in [copy team.chair, signed_in("admin")] {
      expect outsider.send(call) fails e and e.message == "Only the panel can give estimates."
    }

    expect team.ann.send(first_estimate(team.id, 3, "1%")) fails e
      and e.message == "That failure isn't in the tree."
    expect counts(team.chair, team.id) == [0, 0, 0]
  })
}

test "a screen that's out of date can't replace or withdraw a newer estimate" {
  play(() => {
    team = opened()
    give(team.ann, team.id, ["1%"])
    expect team.ann.send(first_estimate(team.id, 0, "2%")) fails e and e.code == "changed_elsewhere"
    older = Seen.of(some(Estimate { chance: "5%" }))
    expect team.ann.send(Server.estimates.withdraw(team.id, 0, older)) fails e
      and e.code == "changed_elsewhere"
    expect sheet(team.ann, team.id) == ["1%", "-", "-"]
  })
}

test "an engineer who has estimated stays on the panel, and one who hasn't can be replaced" {
  play(() => {
    (team, (di, di_id)) = (opened(), invited("di"))
    team.chair.send(Server.panels.add(team.id, di_id))
    give(team.ann, team.id, ["1%"])
    expect team.chair.send(Server.panels.remove(team.id, team.engineer_ids[0])) fails e
      and e.message == "They've given estimates, so they stay on the panel."

    team.chair.send(Server.panels.remove(team.id, team.engineer_ids[1]))
    expect team.bo.send(first_estimate(team.id, 0, "1%")) fails e and e.kind is :not_found
    give(di, team.id, ["2%"])
    expect counts(team.chair, team.id) == [2, 0, 0]
  })
}

test "estimates that are sent at the same time are all kept, through a restart too" {
  play(() => {
    simulate(only: [], () => {
      team = opened()
      engineers = team.engineers()
      _ = tasks.map_index(9, i => engineers[i / 3].post_call(first_estimate(team.id, i % 3, "1%")))
      kill()
      start([])
      expect counts(team.chair, team.id) == [3, 3, 3]
    })
  })
}

test "an estimate counts once, even if the server crashes or its disk fails" {
  play(() => {
    team = opened()
    same_call = team.ann.with_header("idempotency-key", "first")
    _ = simulate(() => same_call.post_call(first_estimate(team.id, 0, "1%")))
    _ = same_call.send(first_estimate(team.id, 0, "1%"))
    expect counts(team.chair, team.id) == [1, 0, 0]
  })
}

// ## Through the page

test "an engineer gives an estimate, changes it and withdraws it" with test_tabs {
  play(() => {
    team = opened()
    tab = team.ann.open_tab(team.address())
    expect tab.texts(css(".estimate > .stack small"))
      == ["Under: Main drive · Reserve drive", "Under: Main drive", "Under: Reserve drive"]

    tab.type("Chance of Main pump", "0.2%")
    expect tab.texts(css("output")) == ["1 in 500, or 0.2%"]
    tab.type("Reasoning for Main pump", "It was rebuilt.")
    tab.click("Save Main pump")
    expect tab.is_visible("Saved") and tab.texts(css(".done")) == ["You've estimated 1 of 3."]

    tab.type("Chance of Main pump", "1 in 1,000")
    expect tab.is_visible("Changed, and not saved yet") and not tab.is_visible("Saved")
    expect tab.attribute(css(".dot"), "style") == "left: 66.7%;"
    tab.click("Save Main pump")
    tab.reload()
    expect tab.value("Reasoning for Main pump") == "It was rebuilt."
    expect sheet(team.ann, team.id) == ["-", "1 in 1,000", "-"]

    tab.click("Withdraw Main pump")
    tab.click("Withdraw it")
    expect tab.value("Chance of Main pump") == "" and counts(team.chair, team.id) == [0, 0, 0]
  })
}

test "Withdraw asks first, and declining keeps what's saved and what's typed" with test_tabs {
  play(() => {
    team = after_the_surge()
    team.open()
    tab = team.ann.open_tab(team.address())
    tab.type("Chance of Pump", "1 in 100")
    tab.type("Reasoning for Pump", "Seals are worn")
    tab.click("Save Pump")
    tab.type("Reasoning for Pump", "Seals are worn badly")

    tab.click("Withdraw Pump")
    expect tab.is_visible("Withdraw your estimate of “Pump”?")
    expect tab.is_visible("Your chance and your reasoning will be erased.")
    if each(true, false) { tab.click("Cancel") } else { tab.press("escape") }
    expect tab.value("Reasoning for Pump") == "Seals are worn badly"
    expect team.ann.send(Server.estimates.mine(team.id))[0].estimate
      == Estimate { chance: "1 in 100", reasoning: "Seals are worn" }
    expect counts(team.chair, team.id) == [1, 0]

    tab.click("Withdraw Pump")
    tab.click("Withdraw it")
    expect tab.value("Chance of Pump") == "" and tab.value("Reasoning for Pump") == ""
    expect counts(team.chair, team.id) == [0, 0]
  })
}

test "a yes doesn't erase what was saved elsewhere while Withdraw was asking" with test_tabs {
  play(() => {
    team = opened()
    give(team.ann, team.id, ["1%"])
    tab = team.ann.open_tab(team.address())
    tab.click("Withdraw Power")
    change = Edit.of(some(Estimate { chance: "1%" }), some(Estimate { chance: "2%" }))
    _ = team.ann.send(Server.estimates.save(team.id, 0, change))
    wait(each(0s, 15s))
    tab.click("Withdraw it")
    expect sheet(team.ann, team.id) == ["2%", "-", "-"]
  })
}

test "Withdraw stops asking, and keeps the typing, if that's done on another screen"
    with test_tabs {
  play(() => {
    team = opened()
    give(team.ann, team.id, ["1%"])
    tab = team.ann.open_tab(team.address())
    tab.type("Reasoning for Power", "Old cable")
    tab.click("Withdraw Power")
    team.ann.send(Server.estimates.withdraw(team.id, 0, Seen.of(some(Estimate { chance: "1%" }))))
    wait(15s)
    expect not tab.is_visible("Withdraw it") and tab.value("Reasoning for Power") == "Old cable"
  })
}

test "what's typed is still there after a look at the tree" with test_tabs {
  play(() => {
    team = opened()
    tab = team.ann.open_tab(team.address())
    tab.type("Chance of Power", "1 in 40")
    tab.type("Reasoning for Power", "The cable is old.")
    tab.click("Explore the tree")
    tab.click("My estimates")
    expect tab.value("Reasoning for Power") == "The cable is old."
    tab.click("Save Power")
    expect sheet(team.ann, team.id) == ["1 in 40", "-", "-"]
  })
}

test "what isn't a chance is explained, and isn't saved" with test_tabs {
  play(() => {
    team = opened()
    tab = team.ann.open_tab(team.address())
    (typed, message) =
      each(("", "Enter a chance first."), ("5", "Write a chance"), ("0", "Write a chance"))
    tab.type("Chance of Power", typed)
    tab.click("Save Power")
    expect tab.has_text(css("main"), message) and counts(team.chair, team.id) == [0, 0, 0]
  })
}

test "a decimal comma isn't taken for a thousands mark" with test_tabs {
  play(() => {
    team = opened()
    tab = team.ann.open_tab(team.address())
    tab.type("Chance of Power", "1 in 3333,333")
    tab.click("Save Power")
    expect counts(team.chair, team.id) == [0, 0, 0] and tab.count(css("output")) == 0
    expect tab.has_text(css("main"), "Use a point for decimals")
  })
}

test "an estimate is saved, whatever the network does" with test_tabs {
  play(() => {
    team = opened()
    tab = team.ann.open_tab(team.address())
    tab.type("Chance of Power", "1%")
    tab.set_network(each(:lost_request(1), :lost_reply(1), :repeat(5s)))
    tab.click("Save Power")
    wait(45s)
    expect tab.is_visible("Saved") and sheet(team.ann, team.id) == ["1%", "-", "-"]
  })
}

test "the chair watches the counts go up, and is sent no estimate" with test_tabs {
  play(() => {
    team = opened()
    team.chair.send(Server.panels.add(team.id, invited("di").1))
    tab = team.chair.open_tab(team.address())
    give(team.ann, team.id, ["1 in 777", "2%", "3%"])
    give(team.bo, team.id, ["1%", "2%"])
    give(team.cy, team.id, ["1%"])
    expect becomes_true(15s, () => tab.is_visible("Enough"))
    expect tab.texts(css(".coverage .number")) == ["3 of 4", "2 of 4", "1 of 4"]
    expect tab.texts(css(".coverage .badge")) == ["Enough", "Needs 1 more", "Needs 2 more"]
    expect tab.texts(css(".panel .badge"))
      == ["3 of 3 estimated", "2 of 3 estimated", "1 of 3 estimated", "0 of 3 estimated"]
    expect not tab.received_text().contains("1 in 777") and not tab.is_visible("Remove ann")
  })
}

test "a chair who joins their own panel estimates like the rest, and sees nobody else's"
    with test_tabs {
  play(() => {
    team = opened()
    team.chair.send(Server.panels.add(team.id, id_of(team.chair, "chair")))
    for it in team.engineers() {
      _ = it.send(first_estimate(team.id, 0, "1 in 100", "Old cable"))
    }

    tab = team.chair.open_tab(team.address())
    expect tab.texts(css("[role=tab][aria-selected=true]")) == ["My estimates"]
    expect tab.is_visible("Close and reveal")

    tab.type("Chance of Power", "1 in 50")
    tab.click("Save Power")
    expect tab.texts(css(".so-far :is(.risk, li)")) == ["B Main pump", "C Reserve pump"]
    tab.click("Progress")
    expect tab.texts(css(".coverage li"))[0] == "A Power 4 of 4 Enough"
    for secret in ["1 in 100", "Old cable"] { expect not tab.received_text().contains(secret) }
  })
}
