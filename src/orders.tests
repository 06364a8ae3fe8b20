import test_tabs
import server/scenarios
import ./account { joined }
import ./main { play }

test "a member saves a dish for some weekdays, and later drops one" with scenarios, test_tabs {
  play(() => {
    ann = joined("ann")
    tab = ann.open_tab("/")
    expect tab.attribute("Monday: None", "aria-pressed") == "true"
    tab.click("Monday: Rice porridge")
    tab.click("Wednesday: Rice porridge")
    tab.click("Sunday: Seaweed rolls")
    tab.click("Save my order")
    expect tab.is_visible("Your order is saved.")
    expect ann.send(Server.orders.mine()).week
      == [:porridge, none, :porridge, none, none, none, :rolls]

    tab.reload()
    tab.click("Wednesday: None")
    tab.click("Save my order")
    expect ann.send(Server.orders.mine()).week == [:porridge, none, none, none, none, none, :rolls]
  })
}
