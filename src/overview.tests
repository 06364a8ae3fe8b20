// A member's first screen.
import test_tabs { css }
import server/scenarios { becomes_true, wait }
import ./account { joined }
import ./main { play }
import ./scenes { march, next_day, regular, volunteer }
import ./spares

with scenarios, test_tabs

test "a newcomer is led to set an order, and is then in today's count" {
  play(() => {
    tab = joined("ann").open_tab("/")
    expect tab.is_visible("Your breakfasts will be listed here.")
    tab.click("Set my order")
    tab.click("Monday: Seaweed rolls")
    tab.click("Save my order")
    expect tab.address() == "/" and tab.texts(css("h1")) == ["Seaweed rolls"]
    expect tab.is_visible("You're in today's count. Breakfast is at 6:30 AM.")
    next_day()
    expect becomes_true(10s, () => tab.is_visible("You have no order for today"))
  })
}

test "a member gives up a portion, and can take it back until it's gone" {
  play(() => {
    (cook, ann) = (volunteer(), regular("ann"))
    cook.start()
    tab = ann.client.open_tab("/")
    tab.click("Give up today's portion")
    expect cook.spare() == [1, 0]
    tab.click("Take it back")
    expect tab.is_visible("It's being kept for you at the counter.") and cook.spare() == [0, 0]

    tab.click("Give up today's portion")
    tab.set_network(:late_request(2s))
    tab.click("Take it back")
    cook.client.send(Server.spares.hand_out(march(1), :porridge))
    wait(10s)
    expect tab.is_visible("That portion has already gone to someone else.")
    expect tab.is_visible("You gave up today's portion") and not tab.is_visible("Take it back")
  })
}

test "a member is warned, sees their order rest, and resumes it" {
  play(() => {
    (cook, ann) = (volunteer(), regular("ann"))
    cook.serve([ann])
    cook.serve()
    ann.give_up(3)
    cook.serve()
    cook.serve()
    tab = ann.client.open_tab("/")
    expect tab.has_text(
      css(".rest-notice"),
      "We missed you on Mar 2 and Mar 4. After one more miss",
    )
    expect tab.count(css(".marks .missed")) == 2
    expect tab.texts(css(".record .badge")) == ["Missed", "Given up", "Missed", "Collected"]
    expect tab.texts(css(".record time"))
      == ["Thursday, Mar 4", "Wednesday, Mar 3", "Tuesday, Mar 2", "Monday, Mar 1"]

    cook.serve()
    tab.reload()
    expect tab.has_text(css(".rest-notice"), "wasn't collected on Mar 2, Mar 4, and Mar 5")
    expect tab.texts(css("h1")) == ["Nothing is cooked for you today"]
    tab.click("Resume my order")
    expect tab.count(css(".rest-notice")) == 0 and tab.texts(css("h1")) == ["Rice porridge"]
    expect cook.cooked() == [1, 0]
  })
}

test "today's card follows the morning" {
  play(() => {
    (cook, ann, bo) = (volunteer(), regular("ann"), regular("bo"))
    cook.start()
    cook.tick(ann)
    cook.close()
    headlines =
      [ann, bo, regular("cy")].flat_map(member => member.client.open_tab("/").texts(css("h1")))
    expect headlines
      == ["Enjoy your breakfast", "We missed you this morning", "Nothing is cooked for you today"]
  })
}

test "a member switches to Korean, and is refused in Korean too" {
  play(() => {
    (cook, ann) = (volunteer(), regular("ann"))
    cook.start()
    tab = ann.client.open_tab("/")
    tab.click("Korean")
    expect tab.texts(css("h1")) == ["죽"]
    tab.set_network(:late_request(2s))
    tab.click("오늘 조식 양보하기")
    cook.tick(ann)
    wait(10s)
    expect tab.is_visible("이미 받아 가신 조식입니다.")
    tab.set_network(:ok)
    tab.click("English")
    expect tab.is_visible("Enjoy your breakfast")
  })
}
