// What a volunteer's screen does while the morning is being closed, called off or cleared.
import test_tabs { BoundingBox, BrowserTab, css }
import server/scenarios { wait }
import ./kitchen
import ./main { play }
import ./scenes { Cast, march, two_households }

with scenarios, test_tabs

// Monday is being served, and Bo alone is ticked off.
fn only_bo_ticked() -> (Cast, BrowserTab) {
  cast = two_households()
  cast.cook.start()
  cast.cook.tick(cast.bo)
  tab = cast.cook.client.open_tab("/kitchen")
  tab.resize(1024, 1200)
  (cast, tab)
}

// Taps whatever is there by now, as a finger would.
fn tap_at(tab: BrowserTab, place: BoundingBox) {
  tab.finger_down(css("html"), place.x + place.width / 2.0, place.y + place.height / 2.0)
  tab.finger_up()
}

test "a tap on a tile while the morning is being closed does nothing" {
  set_time_limit(5m)
  play(() => {
    (Cast { cook, bo, .. }, tab) = only_bo_ticked()
    bos_tile = tab.bounding_box("Bo")
    tab.click("Close the morning")
    tab.set_network(:late_request(2s))
    tab.click("Close it")
    wait(1s)
    tap_at(tab, bos_tile)
    wait(10s)
    expect cook.sheet().stage == :closed and cook.outcome(bo) == :collected
    expect cook.spare() == [2, 1]
  })
}

test "if closing is refused, the list works again" {
  play(() => {
    (Cast { cook, bo, .. }, tab) = only_bo_ticked()
    tab.click("Close the morning")
    cook.client.send(Server.kitchen.mark(bo.id, march(1), :collected, :waiting))
    wait(3s)
    tab.set_network(:late_request(2s))
    tab.click("Close it")
    wait(10s)
    expect tab.is_visible("The list has just changed. Look it over, and then close the morning.")
    tab.click("Bo")
    expect cook.sheet().stage == :serving and cook.outcome(bo) == :collected
  })
}
