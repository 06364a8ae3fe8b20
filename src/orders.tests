import test_tabs { BrowserTab, css }
import server/scenarios
import ../share/church { Weekday }
import ../share/menu { Dish }
import ./account { joined }
import ./main { play }
import ./scenes { regular, set_up, volunteer }

test "a member saves a dish for some weekdays, and later drops one" with scenarios, test_tabs {
  play(() => {
    ann = joined("ann")
    tab = ann.open_tab("/order")
    expect tab.attribute("Monday: None", "aria-pressed") == "true"
    tab.click("Monday: Rice porridge")
    tab.click("Wednesday: Rice porridge")
    tab.click("Sunday: Seaweed rolls")
    tab.click("Save my order")
    expect tab.is_visible("Your order is saved.")
    expect ann.send(Server.orders.mine()).week
      == [:porridge, none, :porridge, none, none, none, :rolls]

    tab.click("My order")
    tab.click("Wednesday: None")
    tab.click("Save my order")
    expect ann.send(Server.orders.mine()).week == [:porridge, none, none, none, none, none, :rolls]
  })
}

// Presses "None" for every day that the screen has, and saves.
fn cancel_every_day(tab: BrowserTab) {
  for day_name in tab.texts(css(".day strong")) { tab.click("{day_name}: None") }
  tab.click("Save my order")
}

test "an order that's cancelled stays so when a weekday is served again" with scenarios, test_tabs {
  play(() => {
    (cook, ann) = (volunteer(), regular("ann"))
    set_up(church => church.weekdays = [2, 3])
    cancel_every_day(ann.client.open_tab("/order"))
    set_up(church => church.weekdays = [1, 2, 3])
    expect cook.cooked() == [0, 0]
  })
}

test "the screen shows all of an order, and can cancel all of it, whichever days are served" (
  week: [Dish?; 7],
  served: [Weekday; 3],
) with scenarios, test_tabs {
  set_time_limit(120s)
  play(() => {
    ann = regular("ann")
    ann.order(week.map(dish => dish))
    set_up(church => church.weekdays = served.map(weekday => weekday))
    tab = ann.client.open_tab("/order")
    expect tab.count(css("[aria-pressed=true] .dish")) == week.count(dish => dish is not none)
    cancel_every_day(tab)
    expect ann.client.send(Server.orders.mine()).is_empty()
  })
}

test "only resuming wakes a resting order, which then has three more chances" with scenarios {
  play(() => {
    (cook, ann) = (volunteer(), regular("ann"))
    for _ in 0..3 { cook.serve() }
    ann.order(List.filled(7, none))
    ann.order(List.filled(7, some(:rolls)))
    cook.serve()
    expect cook.cooked() == [0, 0]

    expect cook.client.send(Server.orders.resume()) fails _
    expect cook.cooked() == [0, 0]
    ann.resume()
    for _ in 0..3 {
      expect cook.cooked() == [0, 1]
      cook.serve()
    }

    expect cook.cooked() == [0, 0]
  })
}

test "two misses can't be wiped out by resuming early" with scenarios {
  play(() => {
    (cook, ann) = (volunteer(), regular("ann"))
    cook.serve_twice()
    expect ann.resume() fails e and e.message == "Your order isn't resting."
    cook.serve()
    expect cook.cooked() == [0, 0]
  })
}
