import tasks
import test_tabs { BrowserTab, css }
import server/scenarios { TestClient, kill, start }
import ./estimates
import ../share/fault_tree { Wording }
import ./main { play }
import ./panels
import ./results
import ./scenes {
  Team, debris, first_estimate, give, invited, joined, machine_room, main_pump, missed_target,
  opened, signed_in,
}
import ./spreadsheet

with scenarios, test_tabs

// The risk, if there's one, and then the failures that are named.
fn answer_on(tab: BrowserTab) -> List<Text> { tab.texts(css(".so-far :is(.risk, li)")) }

fn answer_for(engineer: TestClient, team: Team) -> List<Text> {
  answer_on(engineer.open_tab(team.address()))
}

fn save_on(tab: BrowserTab, name: Str, written: Str) {
  tab.type("Chance of {name}", written)
  tab.click("Save {name}")
}

fn withdraw_on(tab: BrowserTab, name: Str) {
  tab.click("Withdraw {name}")
  tab.click("Withdraw it")
}

test "the answer follows each save and withdrawal, but not typing, and isn't judged" {
  play(() => {
    tab = machine_room().ann.open_tab("/")
    tab.click("Machine room")
    expect tab.is_visible("Save Debris") and not tab.is_visible("Your answer so far")
    save_on(tab, "Debris", "1 in 2,000")
    save_on(tab, "Main pump", "1 in 20")
    expect tab.texts(css(".so-far")) == [
      "Your answer so far There's no overall risk until you've estimated: C Flood D Reserve pump",
    ]

    save_on(tab, "Flood", "1 in 10,000")
    save_on(tab, "Reserve pump", "1 in 50")
    expect tab.texts(css(".so-far"))
      == ["Your answer so far 1 in 625 0.16% in one closure, from your saved estimates"]
    expect not tab.is_visible("Met") and not tab.is_visible("Not met")

    tab.type("Chance of Flood", "1 in 100")
    expect answer_on(tab) == ["1 in 625"]
    tab.click("Save Flood")
    expect answer_on(tab) == ["1 in 87.1"] and not tab.is_visible("Not met")
    withdraw_on(tab, "Flood")
    expect answer_on(tab) == ["C Flood"]
    save_on(tab, "Flood", "1 in 10,000")
    expect answer_on(tab) == ["1 in 625"]

    for name in ["Debris", "Main pump", "Flood", "Reserve pump"] { withdraw_on(tab, name) }
    expect not tab.is_visible("Your answer so far")
  })
}

test "each engineer's answer so far is the own answer that closing gives them" {
  play(() => {
    team = machine_room()
    give(team.ann, team.id, ["1 in 2,000", "1 in 20", "1 in 10,000", "1 in 50"])
    give(team.bo, team.id, ["1 in 5,000", "1 in 10", "1 in 400", "1 in 25"])
    give(team.cy, team.id, ["1 in 250", "1 in 50", "1 in 100", "1 in 20"])
    engineers = team.engineers()
    expect engineers.flat_map(it => answer_for(it, team)) == ["1 in 625", "1 in 150", "1 in 66.9"]
    before = engineers.map(it => it.send(Server.so_far.of(team.id)))

    team.close()
    final = team.ann.send(Server.results.of(team.id))?.figures else panic("all have estimated")
    expect before == final.own_figures.map(own => own.risk.map(it => AnswerSoFar.found(it, [])))
    tab = team.ann.open_tab(team.address())
    expect tab.texts(css(".figure")) == ["1 in 200"] and not tab.is_visible("Your answer so far")
    tab.click("All estimates")
    expect tab.texts(css(".own-figures tbody tr"))
      == ["cy 1 in 66.9", "bo 1 in 150", "ann 1 in 625"]
    expect team.ann.send(Server.so_far.of(team.id)) is none
  })
}

test "only someone who has estimated gets an answer, and a stranger is refused" {
  play(() => {
    team = machine_room()
    give(team.ann, team.id, ["1%", "2%", "3%", "4%"])
    for person in [copy team.bo, copy team.chair, signed_in("admin")] {
      expect person.send(Server.so_far.of(team.id)) is none
    }

    expect joined("mal").send(Server.so_far.of(team.id)) fails e and e.kind is :not_found
  })
}

// ## Filling the gaps

fn all_estimate(team: Team, slot: Slot, written: chance.WrittenChance) {
  for engineer in team.engineers() { _ = engineer.send(first_estimate(team.id, slot, written)) }
}

// What the engineer is shown once they've put Flood at 1 in 1,000.
fn answer_with_flood(engineer: TestClient, team: Team) -> List<Text> {
  tab = engineer.open_tab(team.address())
  save_on(tab, "Flood", "1 in 1,000")
  answer_on(tab)
}

const from_first_round: List<Text> = ["1 in 286", "A Debris", "B Main pump", "D Reserve pump"]
const with_nothing_filled: List<Text> = ["A Debris", "B Main pump", "D Reserve pump"]

// Ann's tab in a second round, where she has given Flood and kept Reserve pump.
fn half_estimated(team: Team) -> BrowserTab {
  tab = team.ann.open_tab(team.address())
  expect not tab.is_visible("Your answer so far")
  save_on(tab, "Flood", "1 in 1,000")
  expect answer_on(tab) == from_first_round
  tab.click("Keep my estimate of Reserve pump")
  expect answer_on(tab) == ["1 in 400", "A Debris", "B Main pump"]
  tab
}

test "gaps are filled from the last round, and named, through a restart too" {
  play(() => {
    tab = half_estimated(missed_target().next_round())
    kill()
    start([])
    tab.reload()
    expect answer_on(tab) == ["1 in 400", "A Debris", "B Main pump"]
    expect tab.has_text(css(".so-far"), "each is filled in with the panel's latest median")
  })
}

test "a failure that's filled in is still not estimated" {
  play(() => {
    team = missed_target().next_round()
    tab = half_estimated(team)
    expect tab.texts(css(".done")) == ["You've estimated 2 of 4."]
    expect tab.value("Chance of Debris") == ""
    tab.click("Progress")
    expect tab.texts(css(".coverage .number")) == ["0 of 3", "0 of 3", "1 of 3", "1 of 3"]
    expect team.chair.send(Server.estimates.progress(team.id)).short == [0, 1, 2, 3]

    team.close()
    tab.reload()
    tab.click("Results")
    expect tab.is_visible("There's no final figure")
    expect tab.texts(css(".blocked li"))
      == ["Debris: 0 of 3", "Main pump: 0 of 3", "Flood: 1 of 3", "Reserve pump: 1 of 3"]
    expect team.chair.send(Server.spreadsheet.estimates(team.id)).lines()[1..]
      == ["C,Flood,ann,0.001,", "D,Reserve pump,ann,0.02,"]
  })
}

test "a median for another name or note doesn't fill a gap" {
  play(() => {
    wording =
      each(Wording { name: "Wreck on the sill" }, Wording { name: "Debris", note: "Or ice" })
    team = missed_target().next_draft()
    team.reword(debris, wording)
    team.open()
    tab = team.ann.open_tab(team.address())
    save_on(tab, "Flood", "1 in 1,000")
    expect answer_on(tab) == ["A {wording.name}"]
    save_on(tab, wording.name, "1 in 500")
    expect answer_on(tab) == ["1 in 200", "B Main pump", "D Reserve pump"]
  })
}

test "a median under another briefing doesn't fill a gap" {
  play(() => {
    team = missed_target().next_draft()
    team.change_details(it => { it.briefing = "A 5 m surge" })
    team.open()
    expect answer_with_flood(team.ann, team) == with_nothing_filled
  })
}

test "a median follows its failure to a new letter" {
  play(() => {
    team = missed_target().next_draft()
    team.reword(debris, Wording { name: "Spare" })
    team.reword(main_pump, Wording { name: "Debris" })
    team.reword(debris, Wording { name: "Main pump" })
    team.open()

    // Main pump now stops it alone, so that's 5% + 95% × (0.1% + 99.9% × 0.05% × 4%).
    expect answer_with_flood(team.ann, team)
      == ["1 in 19.6", "A Main pump", "B Debris", "D Reserve pump"]
  })
}

test "each gap gets its own latest median, even from a round with no final figure" {
  play(() => {
    second = missed_target().next_round()
    all_estimate(second, debris, "1 in 500")
    for engineer in [copy second.bo, copy second.cy] {
      _ = engineer.send(first_estimate(second.id, main_pump, "90%"))  // Two are too few.
    }

    second.close()

    // Debris is from the second round, and the pumps from the first. It's their numbers needed that
    // count, and not this round's.
    third = second.next_draft()
    third.change_details(it => { it.quorum = 2 })
    third.open()
    expect answer_with_flood(third.ann, third)
      == ["1 in 200", "A Debris", "B Main pump", "D Reserve pump"]
  })
}

test "a briefing or a wording that's put back gets its median back" {
  play(() => {
    is_briefing = each(true, false)
    second = missed_target().next_draft()
    if is_briefing {
      second.change_details(it => { it.briefing = "A 5 m surge" })
    } else {
      second.reword(debris, Wording { name: "Wreck on the sill" })
    }

    second.open()
    all_estimate(second, debris, "50%")
    second.close()
    third = second.next_draft()
    third.change_details(it => { it.briefing = "" })
    third.reword(debris, Wording { name: "Debris" })
    third.open()
    expect answer_with_flood(third.ann, third) == from_first_round
  })
}

// The first round closes with Power at 1 in 100, and each pump at 1 in 10.
fn agreed_on_the_drives() -> Team {
  team = opened()
  team.all_give(["1 in 100", "1 in 10", "1 in 10"])
  team.close()
  team
}

test "a full stop that's added to a name leaves nothing to keep, and a gap that can't be filled" {
  play(() => {
    team = agreed_on_the_drives().next_draft()
    team.reword(0, Wording { name: "Power." })
    team.open()
    tab = team.ann.open_tab(team.address())
    expect tab.texts(css(".last-round"))
      == List.filled(2, "Last round the median was 1 in 10. You said 1 in 10.")
    for name in ["Power.", "Main pump", "Reserve pump"] {
      expect tab.is_visible("Keep my estimate of {name}") == (name != "Power.")
    }

    tab.click("Keep my estimate of Main pump")
    expect answer_on(tab) == ["A Power."]
  })
}

test "an estimate is kept from last round, even where a gap is filled from the one before" {
  play(() => {
    second = agreed_on_the_drives().next_round()
    give(second.ann, second.id, ["1 in 20"])
    second.close()
    third = second.next_round()
    tab = third.ann.open_tab(third.address())
    expect tab.texts(css(".last-round"))[0]
      == "Last round this got too few estimates. You said 1 in 20."

    save_on(tab, "Main pump", "1 in 5")
    expect answer_on(tab) == ["1 in 33.6", "A Power", "C Reserve pump"]
    tab.click("Keep my estimate of Power")
    expect third.ann.send(Server.estimates.mine(third.id))[0].estimate?.chance == "1 in 20"
    expect answer_on(tab) == ["1 in 14.5", "C Reserve pump"]
  })
}

test "the open round's sealed estimates never fill a gap" {
  play(() => {
    is_first = each(true, false)
    team = if is_first { machine_room() } else { missed_target().next_round() }
    (di, di_id) = invited("di")
    team.chair.send(Server.panels.add(team.id, di_id))
    tab = team.ann.open_tab(team.address())
    save_on(tab, "Flood", "1 in 1,000")

    others = [copy team.bo, copy team.cy, di]
    _ = tasks.map_index(3, i => give(others[i], team.id, ["50%", "50%", "50%", "50%"]))
    expect team.chair.send(Server.estimates.progress(team.id)).short.is_empty()
    tab.reload()
    expect answer_on(tab) == if is_first { with_nothing_filled } else { from_first_round }
  })
}

test "a round that the engineer may not see never fills a gap" {
  play(() => {
    (first, (di, di_id)) = (missed_target(), invited("di"))
    ann_id = first.engineer_ids[0]
    second = first.next_draft()
    second.chair.send(Server.panels.add(second.id, di_id))
    second.chair.send(Server.panels.remove(second.id, ann_id))
    second.open()
    expect answer_with_flood(di, second) == with_nothing_filled
    for engineer in [copy second.bo, copy second.cy, copy di] {
      give(engineer, second.id, ["1 in 500"])
    }

    second.close()

    // Ann is back, and saw only the first round. Di saw only the second, and Bo both.
    third = second.next_draft()
    third.chair.send(Server.panels.add(third.id, ann_id))
    third.open()
    expect answer_with_flood(third.ann, third) == from_first_round
    expect answer_with_flood(di, third) == ["B Main pump", "D Reserve pump"]
    expect answer_with_flood(third.bo, third)[0] == "1 in 200"
  })
}

test "the answer and its list fit a phone, even with the longest name" {
  play(() => {
    (team, long_name) = (missed_target().next_round(), "W".repeat(60))
    tab = half_estimated(team)
    tab.resize(390, 800)
    expect not tab.overflows_horizontally(css("html"))
    expect not tab.overflows_horizontally(css(".so-far"))

    team.close()
    third = team.next_draft()
    third.reword(debris, Wording { name: long_name })
    third.open()
    tab.visit(third.address())
    save_on(tab, "Flood", "1 in 1,000")
    expect answer_on(tab) == ["A {long_name}"]
    expect not tab.overflows_horizontally(css(".so-far"))
    expect not tab.overflows_horizontally(css("html"))
  })
}
