import server/access_test { Customer }
import server/scenarios { anonymous }
import server/two_worlds
import ./account { joined, signed_in }
import ./main { play }
import ./people { invited }
import ./scenes { march, regular, volunteer }
import ./kitchen

// This fails if a user can see or change what's another's, or use what's only for volunteers. It
// finds each export by itself. What the app is meant to share is listed here.
test "each route keeps users apart" with scenarios {
  set_time_limit(5m)
  access_test.run(play, set_up_users, [
    :shared("/_calls/account/join"),
    :shared("/_calls/door/board"),
    :shared("/_calls/reset/*"),
    :shared("/_calls/setup/church"),

    // Resting takes three days of the one kitchen, which this test changes between its set-ups. The
    // call has no arguments, orders.tests tries it, and a rule lets it change only the caller's
    // order.
    :untested("/_calls/orders/resume"),
  ])
}

// The test above lets a `:shared` route send anything. These play a scene twice, changing only a
// secret, and fail if any route then sends an outsider something different.
test "only the member and the volunteers can tell who missed a morning" with scenarios {
  set_time_limit(5m)
  two_worlds.run(play, worlds => {
    (cook, ann, bo, cy) = (volunteer(), regular("ann"), regular("bo"), regular("cy"))
    for _ in 0..2 { cook.serve([copy cy]) }
    cook.start()

    // Whichever of Ann and Bo isn't ticked off misses a third time, and rests.
    _ = worlds.secretly_either(
      owner: cook.client,
      outsiders: [copy cy.client, anonymous()],
      () => cook.client.post_call(Server.kitchen.mark(ann.id, march(3), :waiting, :collected)),
      () => cook.client.post_call(Server.kitchen.mark(bo.id, march(3), :waiting, :collected)),
    )

    cy.give_up(3)
    cy.take_back(3)
    cook.close()
    expect cy.resume() fails _
    expect cy.client.send(Server.kitchen.mark(ann.id, march(3), :waiting, :collected)) fails _
  })
}

test "only volunteers can tell what a member's email address is" with scenarios {
  set_time_limit(5m)
  two_worlds.run(play, worlds => {
    (admin, (bo, _)) = (signed_in("admin"), invited("bo"))
    _ = worlds.secretly_either(
      owner: admin,
      outsiders: [bo, anonymous()],
      () => admin.post_call(Server.people.invite("Ann", "ann@example.com", :member)),
      () => admin.post_call(Server.people.invite("Ann", "amy@example.com", :member)),
    )
  })
}

// List what a lower role may use after `except`, so that a route that's added later is refused too.
const only_for_coordinators = """
  /_calls/people/* except /_calls/people/list /_calls/people/invite /_calls/people/withdraw
  /_calls/people/set_disabled
  """

const settings_routes = "/_calls/setup/* except /_calls/setup/church"

// This is called for each of two users, on one server. If the test can't make an export work, it
// prints a line to add here, and a release waits for that.
fn set_up_users(name: Str) -> Customer {
  (member, signed_out, admin) = (regular(name), joined("old-{name}"), signed_in("admin"))
  expect signed_out.post("/_calls/sign_out", "").status() == 204
  ((clerk, _), (leaver, leaver_id)) =
    (invited("clerk-{name}", :volunteer), invited("left-{name}", :volunteer))
  member.give_up(1)
  member.take_back(1)
  Customer {
    people: [member.client],
    staff: [copy admin, copy clerk],  // They may see every user's data.
    staff_only: [
      "/_calls/kitchen/*", "/_calls/people/*", "/_calls/plan/*", "/_calls/reports/*",
      "/_calls/sheets/*", "/_calls/spares/*", "/_calls/setup/save", "/_calls/setup/time_zones",
    ],
    refused: [
      (signed_out, "/_calls/account/my_name"),
      (copy clerk, only_for_coordinators),
      (clerk, settings_routes),
    ],
    leavers: [(leaver, admin.new_call(Server.people.set_disabled(leaver_id, true)))],
  }
}
