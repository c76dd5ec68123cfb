import test_tabs { BrowserTab, css }
import server/scenarios { TestClient }
import ./account { joined, signed_in }
import ./estimates { give }
import ./main { play }
import ./measures { machine_room }
import ./results { close }
import ./stages { Team }

with scenarios, test_tabs

// The risk, if there's one, and then the failures that are named.
fn answer_on(tab: BrowserTab) -> List<Text> { tab.texts(css(".so-far :is(.risk, li)")) }

fn answer_for(engineer: TestClient, team: Team) -> List<Text> {
  answer_on(engineer.open_tab(team.address()))
}

fn save_on(tab: BrowserTab, name: Str, written: Str) {
  tab.type("Chance of {name}", written)
  tab.click("Save {name}")
}

fn withdraw_on(tab: BrowserTab, name: Str) {
  tab.click("Withdraw {name}")
  tab.click("Withdraw it")
}

test "the answer follows each save and withdrawal, but not typing, and isn't judged" {
  play(() => {
    tab = machine_room().ann.open_tab("/")
    tab.click("Machine room")
    expect tab.is_visible("Save Debris") and not tab.is_visible("Your answer so far")
    save_on(tab, "Debris", "1 in 2,000")
    save_on(tab, "Main pump", "1 in 20")
    expect tab.texts(css(".so-far")) == [
      "Your answer so far There's no overall risk until you've estimated: C Flood D Reserve pump",
    ]

    save_on(tab, "Flood", "1 in 10,000")
    save_on(tab, "Reserve pump", "1 in 50")
    expect tab.texts(css(".so-far"))
      == ["Your answer so far 1 in 625 0.16% in one closure, from your saved estimates"]
    expect not tab.is_visible("Met") and not tab.is_visible("Not met")

    tab.type("Chance of Flood", "1 in 100")
    expect answer_on(tab) == ["1 in 625"]
    tab.click("Save Flood")
    expect answer_on(tab) == ["1 in 87.1"] and not tab.is_visible("Not met")
    withdraw_on(tab, "Flood")
    expect answer_on(tab) == ["C Flood"]
    save_on(tab, "Flood", "1 in 10,000")
    expect answer_on(tab) == ["1 in 625"]

    for name in ["Debris", "Main pump", "Flood", "Reserve pump"] { withdraw_on(tab, name) }
    expect not tab.is_visible("Your answer so far")
  })
}

test "each engineer's answer so far is the own answer that closing gives them" {
  play(() => {
    team = machine_room()
    give(team.ann, team.id, ["1 in 2,000", "1 in 20", "1 in 10,000", "1 in 50"])
    give(team.bo, team.id, ["1 in 5,000", "1 in 10", "1 in 400", "1 in 25"])
    give(team.cy, team.id, ["1 in 250", "1 in 50", "1 in 100", "1 in 20"])
    engineers = [copy team.ann, copy team.bo, copy team.cy]
    expect engineers.flat_map(it => answer_for(it, team)) == ["1 in 625", "1 in 150", "1 in 66.9"]
    before = engineers.map(it => it.send(Server.so_far.of(team.id)))

    close(team)
    final = team.ann.send(Server.results.of(team.id))?.figures else panic("all have estimated")
    expect before == final.own_figures.map(own => own.risk.map(it => AnswerSoFar.found(it)))
    tab = team.ann.open_tab(team.address())
    expect tab.texts(css(".figure")) == ["1 in 200"] and not tab.is_visible("Your answer so far")
    tab.click("All estimates")
    expect tab.texts(css(".own-figures tbody tr"))
      == ["cy 1 in 66.9", "bo 1 in 150", "ann 1 in 625"]
    expect team.ann.send(Server.so_far.of(team.id)) is none
  })
}

test "only someone who has estimated gets an answer, and a stranger is refused" {
  play(() => {
    team = machine_room()
    give(team.ann, team.id, ["1%", "2%", "3%", "4%"])
    for person in [copy team.bo, copy team.chair, signed_in("admin")] {
      expect person.send(Server.so_far.of(team.id)) is none
    }

    expect joined("mal").send(Server.so_far.of(team.id)) fails e and e.kind is :not_found
  })
}
