import test_tabs { BrowserTab, css }
import server/scenarios
import ./account { joined }
import ./main { play }
import ./scenes { regular, set_up, volunteer }

test "a member saves a dish for some weekdays, and later drops one" with scenarios, test_tabs {
  play(() => {
    ann = joined("ann")
    tab = ann.open_tab("/order")
    expect tab.attribute("Monday: None", "aria-pressed") == "true"
    tab.click("Monday: Rice porridge")
    tab.click("Wednesday: Rice porridge")
    tab.click("Sunday: Seaweed rolls")
    tab.click("Save my order")
    expect tab.is_visible("Your order is saved.")
    expect ann.send(Server.orders.mine()).week
      == [:porridge, none, :porridge, none, none, none, :rolls]

    tab.click("My order")
    tab.click("Wednesday: None")
    tab.click("Save my order")
    expect ann.send(Server.orders.mine()).week == [:porridge, none, none, none, none, none, :rolls]
  })
}

// Presses "None" for every day that the screen has, and saves.
fn cancel_every_day(tab: BrowserTab) {
  for day_name in tab.texts(css(".day strong")) { tab.click("{day_name}: None") }
  tab.click("Save my order")
}

test "an order that's cancelled stays so when a weekday is served again" with scenarios, test_tabs {
  play(() => {
    (cook, ann) = (volunteer(), regular("ann"))
    set_up(church => church.weekdays = [2, 3])
    cancel_every_day(ann.client.open_tab("/order"))
    set_up(church => church.weekdays = [1, 2, 3])
    expect cook.cooked() == [0, 0]
  })
}

test "only resuming wakes a resting order, which then has three more chances" with scenarios {
  play(() => {
    (cook, ann) = (volunteer(), regular("ann"))
    for _ in 0..3 { cook.serve() }
    ann.order(List.filled(7, none))
    ann.order(List.filled(7, some(:rolls)))
    cook.serve()
    expect cook.cooked() == [0, 0]

    expect cook.client.send(Server.orders.resume()) fails _
    expect cook.cooked() == [0, 0]
    ann.resume()
    for _ in 0..3 {
      expect cook.cooked() == [0, 1]
      cook.serve()
    }

    expect cook.cooked() == [0, 0]
  })
}

test "two misses can't be wiped out by resuming early" with scenarios {
  play(() => {
    (cook, ann) = (volunteer(), regular("ann"))
    for _ in 0..2 { cook.serve() }
    expect ann.resume() fails e and e.message == "Your order isn't resting."
    cook.serve()
    expect cook.cooked() == [0, 0]
  })
}
