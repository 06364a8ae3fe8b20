import server/access_test { Customer }
import server/scenarios
import ./account { joined, signed_in }
import ./main { play }
import ./people { invited }
import ./scenes { regular }

// This fails if a user can see or change what's another's, or use what's only for volunteers. It
// finds each export by itself. What the app is meant to share is listed here.
test "each route keeps users apart" with scenarios {
  set_time_limit(5m)
  access_test.run(play, set_up_users, [
    :shared("/_calls/account/join"),
    :shared("/_calls/door/board"),
    :shared("/_calls/reset/*"),
    :shared("/_calls/setup/church"),

    // Resting takes three days of the one kitchen, which this test changes between its set-ups. The
    // call has no arguments, orders.tests tries it, and a rule lets it change only the caller's
    // order.
    :untested("/_calls/orders/resume"),
  ])
}

// List what a lower role may use after `except`, so that a route that's added later is refused too.
const only_for_coordinators = """
  /_calls/people/* except /_calls/people/list /_calls/people/invite /_calls/people/withdraw
  /_calls/people/set_disabled
  """

const settings_routes = "/_calls/setup/* except /_calls/setup/church"

// This is called for each of two users, on one server. If the test can't make an export work, it
// prints a line to add here, and a release waits for that.
fn set_up_users(name: Str) -> Customer {
  (member, signed_out, admin) = (regular(name), joined("old-{name}"), signed_in("admin"))
  expect signed_out.post("/_calls/sign_out", "").status() == 204
  ((clerk, _), (leaver, leaver_id)) =
    (invited("clerk-{name}", :volunteer), invited("left-{name}", :volunteer))
  member.give_up(1)
  member.take_back(1)
  Customer {
    people: [member.client],
    staff: [copy admin, copy clerk],  // They may see every user's data.
    staff_only: [
      "/_calls/kitchen/*", "/_calls/people/*", "/_calls/plan/*", "/_calls/reports/*",
      "/_calls/sheets/*", "/_calls/spares/*", "/_calls/setup/save", "/_calls/setup/time_zones",
    ],
    refused: [
      (signed_out, "/_calls/account/my_name"),
      (copy clerk, only_for_coordinators),
      (clerk, settings_routes),
    ],
    leavers: [(leaver, admin.new_call(Server.people.set_disabled(leaver_id, true)))],
  }
}
