import server/access_test { Customer }
import server/scenarios { anonymous }
import server/two_worlds
import ./account { joined, signed_in }
import ./assessments { Details }
import ./main { play }
import ./people { invited }

// This fails if one chair's team can see or change what's another's. It finds each export by
// itself. Chairs share the list of people, which is where they pick their panels from.
test "each route keeps teams apart" with scenarios {
  set_time_limit(5m)
  access_test.run(play, set_up_team, [
    :shared("/_calls/account/join"),
    :shared("/_calls/reset/*"),
    :shared("/_calls/people/*"),
  ])
}

// The test above lets a `:shared` route send anything. This one plays a scene twice, changing only
// a secret, and fails if any route then sends an outsider something different.
test "an engineer can't tell what someone's email address is" with scenarios {
  set_time_limit(5m)
  two_worlds.run(play, worlds => {
    (admin, (bo, _)) = (signed_in("admin"), invited("bo"))
    _ = worlds.secretly_either(
      owner: admin,
      outsiders: [bo, anonymous()],
      () => admin.post_call(Server.people.invite("Ann", "ann@example.com", :engineer)),
      () => admin.post_call(Server.people.invite("Ann", "amy@example.com", :engineer)),
    )
  })
}

// List what a lower role may use after `except`, so that a route that's added later is refused too.
const only_for_admins = """
  /_calls/people/* except /_calls/people/list /_calls/people/invite /_calls/people/withdraw
  /_calls/people/set_disabled
  """

const only_for_chairs = """
  /_calls/people/* /_calls/assessments/* except /_calls/assessments/list
  /_calls/assessments/overview
  """

// This is called for each of two teams, on one server. If the test can't make an export work, it
// prints a line to add here, and a release waits for that.
fn set_up_team(name: Str) -> Customer {
  (engineer, signed_out, admin) = (joined(name), joined("old-{name}"), signed_in("admin"))
  expect signed_out.post("/_calls/sign_out", "").status() == 204
  ((chair, _), (leaver, leaver_id)) =
    (invited("chair-{name}", :chair), invited("left-{name}", :chair))
  _ = chair.send(Server.assessments.start(Details { title: "{name}'s barrier" }))
  Customer {
    people: [copy chair, copy engineer],
    staff: [copy admin],  // An admin can stand in for any chair.
    refused: [
      (signed_out, "/_calls/account/my_name"),
      (engineer, only_for_chairs),
      (chair, only_for_admins),
    ],
    leavers: [(leaver, admin.new_call(Server.people.set_disabled(leaver_id, true)))],
  }
}
