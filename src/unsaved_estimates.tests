// What becomes of an estimate that has been typed and not saved.
import test_tabs { BrowserTab, css }
import server/scenarios { wait }
import ./estimates
import ./main { play }
import ./panels
import ./scenes { Team, give, invited, opened, sign_in_by_form, with_results }

with scenarios, test_tabs

fn begin(team: Team) -> BrowserTab {
  tab = team.ann.open_tab(team.address())
  tab.type("Chance of Power", "1 in 100")
  tab.type("Reasoning for Power", "Old cable")
  tab
}

fn fields(tab: BrowserTab) -> (Text, Text) {
  tab.click("My estimates")
  (tab.value("Chance of Power"), tab.value("Reasoning for Power"))
}

test "typing is put back after leaving or reloading from another tab" {
  play(() => {
    tab = begin(opened())
    tab.click(each("Explore the tree", "Progress"))
    if each(true, false) {
      tab.click("Assessments")
      tab.click("Storm season")
    } else {
      tab.reload()
    }

    expect fields(tab) == ("1 in 100", "Old cable")
    expect tab.texts(css(".done")) == ["You've estimated 0 of 3."]
  })
}

type Way = link | back | reload | typed_address | closed_tab

fn leave_and_return(team: Team, edit tab: BrowserTab, way: Way, meanwhile: fn()) {
  match way {
    :link | :back => tab.click("Assessments")
    :closed_tab => tab.close()
    :reload | :typed_address => {}
  }

  meanwhile()
  match way {
    :link => tab.click("Storm season")
    :back => tab.back()
    :reload => tab.reload()
    :typed_address => tab.visit(team.address())
    :closed_tab => tab = team.ann.open_tab(team.address())
  }

  wait(2s)
}

table Part | label: Str {
  estimate | "My estimates"
  tree     | "Explore the tree"
  progress | "Progress"
}

test "every way of leaving puts typing back, from every tab, even over a saved estimate" {
  set_time_limit(5m)
  play(() => {
    (team, part) = (opened(), each(Part.all))
    if each(false, true) { give(team.ann, team.id, ["5%"]) }
    var tab = begin(team)
    for way in Way.all {
      tab.type("Reasoning for Power", "Before {way.name}")
      tab.click(part.label)
      leave_and_return(team, edit tab, way, () => {})
      expect fields(tab) == ("1 in 100", "Before {way.name}")
      expect not tab.has_text(css("body"), "You had typed")
    }
  })
}

type Step = write(Bool, Bool) | save | look_at(Part) | leave(Way)
type Steps = List<Step> where it.size <= 8

test "the fields have what was last typed, whatever tabs and ways of leaving came between" (
  steps: Steps,
) {
  set_time_limit(5m)
  play(() => {
    team = opened()
    var tab = begin(team), typed: (Text, Text) = ("1 in 100", "Old cable"), saved: Text? = none
    for at, step in steps {
      match step {
        :write(has_chance, has_reasoning) => {
          expect fields(tab) == typed
          typed =
            (if has_chance { "{at + 1}%" } else { "" }, if has_reasoning { "Try {at}" } else { "" })
          tab.type("Chance of Power", typed.0)
          tab.type("Reasoning for Power", typed.1)
        }
        :save => {
          expect fields(tab) == typed
          tab.click("Save Power")
          if not typed.0.is_empty() { saved = typed.0 }
        }
        :look_at(part) => tab.click(part.label)
        :leave(way) => leave_and_return(team, edit tab, way, () => {})
      }
    }

    expect fields(tab) == typed and tab.value("Chance of Main pump") == ""
    expect not tab.has_text(css("body"), "You had typed")
    expect team.ann.send(Server.estimates.mine(team.id))[0].estimate?.chance == saved
  })
}

const quote = "Your change to “Power” may not have been saved. You had typed: “1 in 100 Old cable”"

test "typing is quoted, until that's dismissed, for someone who can no longer estimate" {
  set_time_limit(5m)
  play(() => {
    (team, has_closed) = (opened(), each(true, false))
    team.chair.send(Server.panels.add(team.id, invited("di").1))
    var tab = begin(team)
    tab.click(each(Part.estimate, Part.tree).label)
    leave_and_return(team, edit tab, each(:back, :reload, :closed_tab), () => if has_closed {
      team.close()
    } else {
      team.chair.send(Server.panels.remove(team.id, team.engineer_ids[0]))
    })

    expect tab.is_visible(quote)
    tab.click(css("main button", text: "Dismiss"))
    tab.reload()
    expect not tab.is_visible(quote)
  })
}

test "typing that comes back doesn't replace what was saved on another device meanwhile" {
  set_time_limit(5m)
  play(() => {
    (team, way) = (opened(), each(Way.all))
    var tab = begin(team)
    tab.click("Progress")
    leave_and_return(team, edit tab, way, () => give(team.ann, team.id, ["5%"]))

    // Back first shows the screen as it was left, so there the form asks which to keep.
    if way is :back {
      expect fields(tab) == ("1 in 100", "Old cable")
    } else {
      expect fields(tab) == ("5%", "") and tab.is_visible(quote)
    }

    tab.click("Save Power")
    expect tab.is_visible("Keep mine") == (way is :back)
    expect team.ann.send(Server.estimates.mine(team.id))[0].estimate?.chance == "5%"
  })
}

test "what has been saved, withdrawn or rubbed out doesn't come back" {
  set_time_limit(2m)
  play(() => {
    (team, ending) = (opened(), each("saved unheard", "withdrawn", "rubbed out"))
    var tab = begin(team)
    match ending {
      "saved unheard" => {
        tab.set_network(:lost_reply(1))
        tab.click("Save Power")
      }
      "withdrawn" => {
        tab.click("Save Power")
        tab.type("Reasoning for Power", "Very old cable")
        for button in ["Withdraw Power", "Withdraw it"] { tab.click(button) }
      }
      else => for field in ["Chance of Power", "Reasoning for Power"] { tab.type(field, "") }
    }

    leave_and_return(team, edit tab, each(:reload, :closed_tab), () => {})
    expect fields(tab).0 == if ending == "saved unheard" { "1 in 100" } else { "" }
    expect not tab.has_text(css("main"), "had typed")
  })
}

test "two browser tabs each get their own typing back, and another assessment gets none" {
  set_time_limit(2m)
  play(() => {
    team = with_results().next_round()
    (idle, other) = (team.ann.open_tab(team.address()), team.ann.open_tab(team.address()))
    tab = begin(team)
    other.type("Chance of Power", "7%")
    expect fields(idle) == ("", "")
    for it in [tab, other] { it.reload() }
    expect fields(tab) == ("1 in 100", "Old cable") and fields(other) == ("7%", "")

    tab.click("Progress")
    tab.click("Round 1")
    expect not tab.screen().contains("had typed")
    tab.click("Round 2")
    expect fields(tab) == ("1 in 100", "Old cable")
    expect tab.is_visible("What you had typed here has been put back.")
  })
}

test "typing that an earlier release left on the device is put back" {
  play(() => {
    team = opened()
    tab = team.ann.open_tab("/")
    stored = `{"failure_name":"Power","texts":{"chance":"1 in 100","reasoning":"Old cable"},`
      + `"over":{"chance":"","reasoning":""}}`
    tab.store(each(:local, :session), "estimate {team.id} 0", stored)
    tab.click("Storm season")
    expect fields(tab) == ("1 in 100", "Old cable")
  })
}

test "if the device can't keep the typing, leaving asks first" {
  play(() => {
    team = opened()
    tab = team.ann.open_tab(team.address())
    tab.set_storage_full(true)
    tab.type("Chance of Power", "1 in 100")
    tab.click("Progress")
    tab.click("Assessments")
    expect tab.browser_messages() == ["Leave without saving your estimates?"]
    expect fields(tab).0 == "1 in 100"
    tab.click("Save Power")
    tab.click("Assessments")
    expect tab.address() == "/"
  })
}

test "after signing out, typing is gone from the device, and the next person gets none" {
  set_time_limit(2m)
  play(() => {
    team = opened()
    tab = begin(team)
    tab.click(each(Part.all).label)
    expect is_on_device(tab)
    if each(true, false) {
      tab.click("Sign out")
    } else {
      expect team.ann.post("/_calls/sign_out", "").status() == 204
      tab.reload()
    }

    sign_in_by_form(tab, "bo", "a-password")
    tab.visit(team.address())
    expect fields(tab) == ("", "") and not tab.screen().contains("Old cable")

    // A test can only read the keys of the account that's signed in.
    tab.click("Sign out")
    sign_in_by_form(tab, "ann", "a-password")
    tab.click("Storm season")
    expect fields(tab) == ("", "")
    expect not is_on_device(tab)
  })
}

fn is_on_device(tab: BrowserTab) -> Bool {
  test_tabs.TabStorageArea.all.any(area => {
    tab.stored_keys(area).any(key => tab.stored(area, key)?.contains("Old cable") == true)
  })
}
