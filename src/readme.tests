// Follows the example in README.md, so change them together.
import test_tabs { BrowserTab, css, open_tab }
import server/scenarios
import ./main { play }

with scenarios, test_tabs

fn choose_every_day(tab: BrowserTab, dish: Str) {
  for day_name in tab.texts(css(".day strong")) { tab.click("{day_name}: {dish}") }
}

test "the first coordinator orders, runs a morning and sees the door" {
  play(() => {
    tab = open_tab("/")
    tab.type("Email", "admin@example.com")
    tab.type("Password", "a-password")
    tab.click("Sign in")

    tab.click("My order")
    choose_every_day(tab, "Rice porridge")
    tab.click("Save my order")

    tab.click("Household")
    tab.type("Name of someone to add", "Mina")
    tab.click("Add this person")
    choose_every_day(tab, "Seaweed rolls")
    tab.click("Save this order")

    tab.click("Kitchen")
    expect tab.texts(css(".counter dd")) == ["1", "1"]
    tab.click("Start the morning")
    tab.click("Coordinator")
    tab.click("Close the morning")
    expect tab.has_text(css("dialog"), "Mina (with Coordinator) will be marked as missed")
    tab.click("Close it")

    tab.click("Spares")
    expect tab.is_visible("1 breakfast is spare")
  })
}
