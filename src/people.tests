import test_tabs { css }
import server/scenarios { anonymous, checkpoint }
import ./estimates
import ./main { play }
import ./panels
import ./people
import ./reset
import ./roles { Role }
import ./scenes { give, id_of, invited, mailed_code, opened, signed_in }

test "an admin invites someone as a chair, demotes them, and disables them"
    with scenarios, test_tabs {
  play(() => {
    (office, since) = (signed_in("admin").open_tab("/account"), checkpoint())
    office.click("People")
    office.type("Their name", "ann")
    office.type("Their email", "ann@example.com")
    office.type("Their role", "chair")
    office.click("Invite")
    anonymous().send(Server.reset.set_password(mailed_code("ann", since), "a-password"))

    ann = signed_in("ann")
    expect ann.send(Server.people.list()).size == 2
    office.click("Make ann@example.com engineer")
    expect ann.send(Server.people.list()) fails e and e.kind is :forbidden
    office.click("Disable ann@example.com")
    expect ann.send(Server.people.list()) fails e and e.kind is :signed_out
  })
}

test "a chair can't give a role, or change their equals or an admin" with scenarios {
  play(() => {
    ((ann, _), _) = (invited("ann", :chair), invited("bo", :chair))
    inviting = Server.people.invite("cy", "cy@example.com", :chair)
    expect ann.send(inviting) fails e and e.kind is :forbidden
    for person in ann.send(Server.people.list()) {
      expect ann.send(Server.people.set_disabled(person.id, true)) fails e and e.kind is :forbidden
    }
  })
}

test "an admin can disable another, even the first, but not themselves" with scenarios {
  play(() => {
    ((ann, ann_id), first) = (invited("ann", :admin), signed_in("admin"))
    ann.send(Server.people.set_disabled(id_of(ann, "admin"), true))
    expect first.send(Server.people.list()) fails e and e.kind is :signed_out
    expect ann.send(Server.people.set_disabled(ann_id, true)) fails e and e.kind is :forbidden
  })
}

test "no chair can disable an engineer on an open panel, or enable one" with scenarios {
  play(() => {
    (team, admin) = (opened(), signed_in("admin"))
    chairs = [copy team.chair, invited("other", :chair).0]
    disabling = Server.people.set_disabled(team.engineer_ids[2], true)
    for chair in chairs {
      expect chair.send(disabling) fails e and e.kind is :forbidden
    }

    give(team.cy, team.id, ["1%"])

    admin.send(disabling)
    enabling = Server.people.set_disabled(team.engineer_ids[2], false)
    for chair in chairs { expect chair.send(enabling) fails e and e.kind is :forbidden }
    expect team.cy.send(Server.estimates.mine(team.id)) fails e and e.kind is :signed_out

    admin.send(enabling)
    expect signed_in("cy").send(Server.estimates.mine(team.id))[0].estimate?.chance == "1%"
  })
}

test "a chair who invites someone again sends a new link, and can't rename or delete them"
    with scenarios {
  play(() => {
    (team, (other, _), at_first) = (opened(), invited("other", :chair), checkpoint())
    team.chair.send(Server.people.invite("Di", "di@example.com", :engineer))
    (first_code, di_id) = (mailed_code("di", at_first), id_of(team.chair, "di"))
    team.chair.send(Server.panels.add(team.id, di_id))

    since = checkpoint()
    other.send(Server.people.invite("Someone else", "di@example.com", :engineer))
    expect mailed_code("di", since) != first_code
    expect team.seen().value.panel[3].name == "Di"

    deleting = Server.people.withdraw(di_id)
    for chair in [copy team.chair, copy other] {
      expect chair.send(deleting) fails e and e.kind is :forbidden
    }

    signed_in("admin").send(deleting)
    expect team.seen().value.panel[3].name == "(invitation withdrawn)"
  })
}

test "a chair's People screen has the invitation form, and no other button"
    with scenarios, test_tabs {
  play(() => {
    ((chair, _), _, (_, bo_id)) = (invited("chair", :chair), invited("ann"), invited("bo"))
    admin = signed_in("admin")
    admin.send(Server.people.set_disabled(bo_id, true))
    tab = chair.open_tab("/people")
    tab.type("Their name", "Di")
    tab.type("Their email", "di@example.com")
    tab.click("Invite")
    expect tab.texts(css(".people button")) == ["Invite"]
    expect tab.texts(css(".people li small"))
      == ["admin", "chair", "engineer", "engineer, disabled", "engineer, invited"]

    office = admin.open_tab("/people")
    expect office.texts(css(".people li button")).filter(it => not it.starts_with("Make"))
      == ["Disable", "Disable", "Enable", "Disable", "Delete"]
  })
}

test "an admin who invites someone again can correct their name" with scenarios {
  play(() => {
    admin = signed_in("admin")
    for name in ["Dy", "Di"] {
      admin.send(Server.people.invite(name, "di@example.com", :engineer))
    }

    expect admin.send(Server.people.list()).map(it => it.name) == ["Admin", "Di"]
  })
}

test "however a chair invites someone again, their account stays as it was" with scenarios {
  play(() => {
    (admin, (chair, _)) = (signed_in("admin"), invited("chair", :chair))
    (role, has_accepted) = (each(Role.all), each(false, true))
    if has_accepted {
      _ = invited("di", role)
    } else {
      admin.send(Server.people.invite("di", "di@example.com", role))
    }

    if each(false, true) {
      admin.send(Server.people.set_disabled(id_of(admin, "di"), true))
    }

    before = admin.send(Server.people.list())
    address = each("di@example.com", "DI@Example.com")
    _ = chair.post_call(Server.people.invite("Someone else", address, :engineer))
    expect admin.send(Server.people.list()) == before
  })
}
