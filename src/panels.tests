import test_tabs { BrowserTab, css }
import server/scenarios { TestClient, wait }
import ./account
import ./assessments
import ./main { play }
import ./people
import ./scenes { Team, drafted, give, id_of, invited, joined, opened, signed_in, storm_season }
import ./stages

with scenarios

fn names_on_panel(person: TestClient, id: Str) -> List<Text> {
  person.send(Server.assessments.overview(id)).panel.map(it => it.name)
}

test "a chair picks a panel, and takes someone off it" with test_tabs {
  play(() => {
    (chair, _) = invited("chair", :chair)
    for name in ["ann", "bo", "cy"] { _ = joined(name) }
    id = chair.send(Server.assessments.start(storm_season))
    tab = chair.open_tab("/assessments/{id}?tab=setup")
    for name in ["cy", "ann", "bo"] {
      tab.type("Add an engineer", "{name}@example.com")
      tab.press("enter")
    }

    tab.click("Remove ann")
    expect tab.texts(css(".panel li > div")) == ["cy cy@example.com", "bo bo@example.com"]
  })
}

fn invite(name: account.UserName, email: Str) {
  signed_in("admin").send(Server.people.invite(name, email, :engineer))
}

fn enter(tab: BrowserTab, typed: Str) {
  tab.type("Add an engineer", typed)
  tab.press("enter")
}

// The addresses of those who have been added to the usual three.
fn added(team: Team) -> List<Text> {
  everyone = team.chair.send(Server.people.list())
  team.seen().value.panel[3..]
    .filter_map(engineer => everyone.first_where(it => it.id == engineer.id)?.email)
}

test "an address and Enter add the person who has just that address, or nobody" with test_tabs {
  play(() => {
    team = drafted()
    invite("Joanna", "joanna@example.com")
    tab = team.chair.open_tab("{team.address()}?tab=setup")
    enter(tab, "anna@example.com")
    expect added(team).is_empty()

    invite("Anna", "anna@example.com")
    wait(15s)
    tab.type("Add an engineer", "Anna@Example.com")
    expect tab.texts(css("[role=option]")) == ["Anna anna@example.com", "Joanna joanna@example.com"]
    tab.press("enter")
    expect added(team) == ["anna@example.com"]
    enter(tab, "Anna@Example.com")
    expect added(team) == ["anna@example.com"]

    enter(tab, "joan")
    expect added(team) == ["anna@example.com", "joanna@example.com"]
  })
}

test "a stranger can't pass for an engineer, and the chair sees who was added" with test_tabs {
  play(() => {
    team = drafted()
    invite("Di", "di@example.com.mail.example")
    invite("di@example.com", "other@example.com")
    invite("Di", "di@example.com")
    tab = team.chair.open_tab("{team.address()}?tab=setup")
    enter(tab, "di@example.com")
    expect added(team) == ["di@example.com"]

    rows: List<Text> = [
      "ann ann@example.com",
      "bo bo@example.com",
      "cy cy@example.com",
      "Di di@example.com",
    ]
    expect tab.texts(css(".panel li > div")) == rows
    team.open()
    for person in [copy team.chair, signed_in("admin")] {
      expect person.open_tab(team.address()).texts(css(".panel li > div")) == rows
    }
  })
}

// A search for kim@example.com finds each of these, and their accounts are older than Kim's.
const look_alikes: List<(Text, Text)> = [
  ("Joakim", "joakim@example.com"),
  ("Kim", "kim@example.com.mail.example"),
  ("kim@example.com", "other@example.com"),
  ("Kim", "kím@example.com"),
  ("Kim", "k\u{130}m@example.com"),
  ("Kim", "\u{212a}im@example.com"),
]

fn with_look_alikes() -> (Team, BrowserTab) {
  team = drafted()
  for (name, email) in look_alikes { invite(name, email) }
  (copy team, team.chair.open_tab("{team.address()}?tab=setup"))
}

test "whoever else matches an address, and whenever its owner comes or goes, Enter adds no other"
    with test_tabs {
  set_time_limit(5m)
  play(() => {
    ((team, tab), admin) = (with_look_alikes(), signed_in("admin"))
    (kim_is, is_while_typed) =
      (each("absent", "free", "on the panel", "disabled"), each(false, true))
    if kim_is == "on the panel" or kim_is == "disabled" { invite("Kim", "kim@example.com") }
    wait(15s)
    if is_while_typed { tab.type("Add an engineer", "kim@example.com") }
    match kim_is {
      "free" => invite("Kim", "kim@example.com")
      "on the panel" => admin.send(Server.panels.add(team.id, id_of(admin, "kim")))
      "disabled" => admin.send(Server.people.set_disabled(id_of(admin, "kim"), true))
      else => {}
    }

    wait(15s)
    if not is_while_typed { tab.type("Add an engineer", "kim@example.com") }
    tab.press("enter")
    tab.press("enter")
    is_added = kim_is == "free" or kim_is == "on the panel"
    expect added(team) == List.filled(if is_added { 1 } else { 0 }, "kim@example.com")
  })
}

test "an address is matched whole, whatever its case and the spaces around it" with test_tabs {
  set_time_limit(5m)
  play(() => {
    (team, tab) = with_look_alikes()
    invite("Kim", "Kim@example.com")
    wait(15s)
    for part in ["@", "kim@", "kim@example.co", "im@example.com", "Kim kim@example.com"] {
      enter(tab, part)
      expect added(team).is_empty()
    }

    for (typed, email) in [
      (" kIM@EXAMPLE.com\u{a0}", "Kim@example.com"),
      ("KÍM@example.com  ", "kím@example.com"),
      ("  other@example.com", "other@example.com"),
    ] {
      before = added(team)
      enter(tab, typed)
      expect added(team) == before + [email]
    }
  })
}

test "someone else who matches an address can be chosen by a click or the arrows" with test_tabs {
  play(() => {
    ((team, tab), has_account) = (with_look_alikes(), each(false, true))
    if has_account { invite("Kim", "kim@example.com") }
    wait(15s)
    tab.type("Add an engineer", "kim@example.com")
    if each(false, true) {
      tab.click(css("[role=option]", text: "Joakim joakim@example.com"))
    } else {
      for key in ["down", "enter"] { tab.press(key) }
    }

    expect added(team) == ["joakim@example.com"]
  })
}

test "the panel is sent its names and no addresses, even a member who chairs others"
    with test_tabs {
  play(() => {
    (team, (di, di_id)) = (opened(), invited("di", each(:engineer, :chair)))
    team.chair.send(Server.panels.add(team.id, di_id))
    tab = di.open_tab(team.address())
    tab.click("Progress")
    expect tab.texts(css(".panel li > div")) == ["ann", "bo", "cy", "di"]
    for other in ["ann", "bo", "cy", "chair"] {
      expect not tab.received_text().contains("{other}@")
    }
  })
}

test "the longest name and address fit on a phone's panel" with test_tabs {
  play(() => {
    (team, mailbox) = (opened(), "m".repeat(64))
    invite("W".repeat(100), "{mailbox}@example.com")
    team.chair.send(Server.panels.add(team.id, id_of(team.chair, mailbox)))
    tab = team.chair.open_tab(team.address())
    tab.resize(390, 800)
    expect tab.has_text(css(".panel"), "{mailbox}@example.com")
    expect not tab.overflows_horizontally(css("html, .panel, .panel li, .panel li small"))
  })
}

test "a pointer that strays over the list gives Enter nobody else" with test_tabs {
  set_time_limit(2m)
  play(() => {
    ((team, tab), has_account) = (with_look_alikes(), each(false, true))
    if has_account { invite("Kim", "kim@example.com") }
    wait(15s)
    tab.type("Add an engineer", "kim@example.com")
    tab.hover(css("[role=option]", text: "Joakim joakim@example.com"))
    tab.press("enter")
    expect added(team) == List.filled(if has_account { 1 } else { 0 }, "kim@example.com")
  })
}

test "someone who is added twice is on the panel once, and a made-up person is refused" {
  play(() => {
    (chair, (_, ann_id)) = (signed_in("admin"), invited("ann"))
    id = chair.send(Server.assessments.start(storm_season))
    for _ in 0..2 { chair.send(Server.panels.add(id, ann_id)) }
    expect chair.send(Server.panels.add(id, "nobody")) fails e and e.kind is :invalid
    expect names_on_panel(chair, id) == ["ann"]
  })
}

test "someone whose invitation is withdrawn is marked on the panel" {
  play(() => {
    chair = signed_in("admin")
    id = chair.send(Server.assessments.start(storm_season))
    chair.send(Server.people.invite("Ann", "ann@example.com", :engineer))
    ann_id = copy chair.send(Server.people.list())[1].id
    chair.send(Server.panels.add(id, ann_id))
    chair.send(Server.people.withdraw(ann_id))
    expect names_on_panel(chair, id) == ["(invitation withdrawn)"]
  })
}

test "a panel is full at thirty" {
  play(() => {
    chair = signed_in("admin")
    id = chair.send(Server.assessments.start(storm_season))
    for i in 0..max_panel {
      chair.send(Server.people.invite("E{i}", "e{i}@example.com", :engineer))
    }

    everyone = chair.send(Server.people.list())
    for person in everyone[1..] { chair.send(Server.panels.add(id, person.id)) }
    expect chair.send(Server.panels.add(id, everyone[0].id)) fails e
      and e.message == "A panel can have at most 30 engineers."
  })
}

// What has become of an engineer since they were put on a panel, and whether they could give all
// three estimates.
table Standing           | counts: Bool {
  active                 | true
  invited                | true
  invitation_withdrawn   | false
  disabled               | false
  disabled_partway       | false
  disabled_when_finished | true
}

// Adds Di as a fourth engineer, and returns her id.
fn add_di(team: Team, standing: Standing) -> Text {
  if standing is :invited | :invitation_withdrawn {
    team.chair.send(Server.people.invite("di", "di@example.com", :engineer))
    di_id = id_of(team.chair, "di")
    team.chair.send(Server.panels.add(team.id, di_id))
    if standing is :invitation_withdrawn { signed_in("admin").send(Server.people.withdraw(di_id)) }
    return di_id
  }

  (di, di_id) = invited("di")
  team.chair.send(Server.panels.add(team.id, di_id))
  if standing is :disabled_partway { give(di, team.id, ["1%", "2%"]) }
  if standing is :disabled_when_finished { give(di, team.id, ["1%", "2%", "3%"]) }
  if standing is not :active {
    signed_in("admin").send(Server.people.set_disabled(di_id, true))
  }

  di_id
}

test "a draft opens exactly when enough of its panel can estimate" {
  play(() => {
    team = drafted()
    standing: Standing = each(:active, :invited, :invitation_withdrawn, :disabled)
    _ = add_di(team, standing)
    team.chair.send(Server.panels.remove(team.id, team.engineer_ids[0]))
    expect team.chair.post_call(Server.stages.open(team.seen())).status()
      == if standing.counts { 200 } else { 400 }
  })
}

test "an engineer is let go from an open panel exactly when the rest can give enough" {
  play(() => {
    (team, standing) = (opened(), each(Standing.all))
    _ = add_di(team, standing)
    expect team.chair.post_call(Server.panels.remove(team.id, team.engineer_ids[0])).status()
      == if standing.counts { 200 } else { 400 }
  })
}

test "someone who has left can be taken off a panel that's already short" {
  play(() => {
    team = opened()
    di_id = add_di(team, each(:disabled, :invitation_withdrawn))
    signed_in("admin").send(Server.people.set_disabled(team.engineer_ids[0], true))
    team.chair.send(Server.panels.remove(team.id, di_id))
    expect names_on_panel(team.chair, team.id) == ["ann", "bo", "cy"]
  })
}
