import calls { Edit }
import server/access_test { Customer }
import server/scenarios
import ../share/menu { Choices }
import ./account { joined, signed_in }
import ./breakfast
import ./household
import ./kitchen
import ./main { play }
import ./orders
import ./overview
import ./people { invited }
import ./scenes { Cook, march, regular }
import ./spares

// This fails if a user can see or change what's another's, or use what's only for volunteers. It
// finds each export by itself. What the app is meant to share is listed in `all_but`.
test "each route keeps users apart" with scenarios {
  set_time_limit(5m)
  access_test.run(play_with_resting_users, set_up_users, all_but("/_calls/breakfast/switch_dish"))
}

// Each of the two tests leaves one route to the other.
fn all_but(route: Str) -> List<access_test.Exception> {
  [
    :shared("/_calls/account/join"),
    :shared("/_calls/door/board"),
    :shared("/_calls/reset/*"),
    :shared("/_calls/setup/church"),
    :untested(route),
  ]
}

// Resting takes three mornings of the one kitchen, so both users miss them before either is set up.
fn play_with_resting_users(scene: fn()) {
  play(() => {
    for name in access_test.names { _ = regular(name) }
    cook = Cook { client: signed_in("admin") }
    for _ in 0..3 { cook.serve() }
    scene()
  })
}

const only_for_volunteers: List<Text> = [
  "/_calls/kitchen/*", "/_calls/people/*", "/_calls/plan/*", "/_calls/reports/*",
  "/_calls/sheets/*", "/_calls/spares/*", "/_calls/setup/save", "/_calls/setup/time_zones",
]

// List what a lower role may use after `except`, so that a route that's added later is refused too.
const only_for_coordinators = """
  /_calls/people/* except /_calls/people/list /_calls/people/invite /_calls/people/withdraw
  /_calls/people/set_disabled
  """

const settings_routes = "/_calls/setup/* except /_calls/setup/church"

// This is called for each of two users, on one server. If the test can't make an export work, it
// prints a line to add here, and a release waits for that.
fn set_up_users(name: Str) -> Customer {
  (member, signed_out, admin) = (signed_in(name), joined("old-{name}"), signed_in("admin"))
  expect signed_out.post("/_calls/sign_out", "").status() == 204
  ((clerk, _), (leaver, leaver_id)) =
    (invited("clerk-{name}", :volunteer), invited("left-{name}", :volunteer))
  admin.send(Server.spares.add(march(3), :rolls))
  admin.send(Server.spares.remove(march(3), :rolls))
  member.send(Server.orders.resume())
  member.send(Server.breakfast.give_up(march(4)))
  member.send(Server.breakfast.take_back(march(4)))
  saved = member.send(Server.orders.mine())
  _ = member.send(Server.orders.save(Edit.of(saved, Choices {
    week: List.filled(7, some(:rolls)),
    note: "For {name}",
  })))

  relative = member.send(Server.household.add("Kin of {name}"))
  _ = member.send(Server.orders.save(Edit.of(Choices {}, saved), person_id: relative))
  member.send(Server.breakfast.give_up_all(march(4)))
  member.send(Server.breakfast.take_back(march(4)))
  member.send(Server.breakfast.take_back(march(4), person_id: relative))
  member.send(Server.breakfast.give_up(march(4), person_id: relative))
  member.send(Server.breakfast.take_back(march(4), person_id: relative))

  Customer {
    people: [member],
    staff: [copy admin, copy clerk],  // They may see every user's data.
    staff_only: only_for_volunteers,
    refused: [
      (signed_out, "/_calls/account/my_name"),
      (copy clerk, only_for_coordinators),
      (clerk, settings_routes),
    ],
    leavers: [(leaver, admin.new_call(Server.people.set_disabled(leaver_id, true)))],
  }
}

// A switch needs a morning that's being served, and the test above needs one that hasn't started.
test "each route keeps users apart while a morning is being served" with scenarios {
  set_time_limit(5m)
  access_test.run(play_while_serving, set_up_switches, all_but("/_calls/orders/resume"))
}

fn play_while_serving(scene: fn()) {
  play(() => {
    for name in access_test.names { _ = regular(name).orders_for("Kin of {name}", :porridge) }
    cook = Cook { client: signed_in("admin") }
    cook.start()
    for _ in 0..4 { cook.one_more(:rolls) }
    scene()
  })
}

fn set_up_switches(name: Str) -> Customer {
  (member, admin) = (signed_in(name), signed_in("admin"))
  for person in member.send(Server.overview.household()) {
    member.send(Server.breakfast.switch_dish(march(1), :rolls, person_id: person.person_id))
    admin.send(Server.kitchen.switch_dish(person.person_id, march(1), :porridge))
  }

  Customer { people: [member], staff: [admin], staff_only: only_for_volunteers }
}
