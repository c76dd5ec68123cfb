import test_tabs { css }
import server/scenarios { TestClient }
import ./account { joined, signed_in }
import ./assessments { storm_season }
import ./main { play }
import ./people { invited }

with scenarios

fn names_on_panel(person: TestClient, id: Str) -> List<Text> {
  person.send(Server.assessments.overview(id)).panel.map(it => it.name)
}

test "a chair picks a panel, and takes someone off it" with test_tabs {
  play(() => {
    (chair, _) = invited("chair", :chair)
    for name in ["ann", "bo", "cy"] { _ = joined(name) }
    id = chair.send(Server.assessments.start(storm_season))
    tab = chair.open_tab("/assessments/{id}?tab=setup")
    for name in ["cy", "ann", "bo"] {
      tab.type("Add an engineer", "{name}@")
      tab.press("enter")
    }

    tab.click("Remove ann")
    expect tab.texts(css(".panel li > div")) == ["cy", "bo"]
  })
}

test "someone who is added twice is on the panel once, and a made-up person is refused" {
  play(() => {
    (chair, (_, ann_id)) = (signed_in("admin"), invited("ann"))
    id = chair.send(Server.assessments.start(storm_season))
    for _ in 0..2 { chair.send(Server.panels.add(id, ann_id)) }
    expect chair.send(Server.panels.add(id, "nobody")) fails e and e.kind is :invalid
    expect names_on_panel(chair, id) == ["ann"]
  })
}

test "someone whose invitation is withdrawn is marked on the panel" {
  play(() => {
    chair = signed_in("admin")
    id = chair.send(Server.assessments.start(storm_season))
    chair.send(Server.people.invite("Ann", "ann@example.com", :engineer))
    ann_id = copy chair.send(Server.people.list())[1].id
    chair.send(Server.panels.add(id, ann_id))
    chair.send(Server.people.withdraw(ann_id))
    expect names_on_panel(chair, id) == ["(invitation withdrawn)"]
  })
}

test "a panel is full at thirty" {
  play(() => {
    chair = signed_in("admin")
    id = chair.send(Server.assessments.start(storm_season))
    for i in 0..max_panel {
      chair.send(Server.people.invite("E{i}", "e{i}@example.com", :engineer))
    }

    everyone = chair.send(Server.people.list())
    for person in everyone[1..] { chair.send(Server.panels.add(id, person.id)) }
    expect chair.send(Server.panels.add(id, everyone[0].id)) fails e
      and e.message == "A panel can have at most 30 engineers."
  })
}
