// A member's first screen.
import test_tabs { BrowserTab, css, role }
import server/scenarios { becomes_true, wait }
import ../share/span { Span }
import ./account { joined }
import ./main { play }
import ./plan
import ./scenes {
  Cast, Person, march, next_day, regular, spares_at_door, two_households, volunteer,
}

with scenarios, test_tabs

test "a newcomer is led to set an order, and is then in today's count" {
  play(() => {
    tab = joined("ann").open_tab("/")
    expect tab.is_visible("Your breakfasts will be listed here.")
    tab.click("Set my order")
    tab.click("Monday: Seaweed rolls")
    tab.click("Save my order")
    expect tab.address() == "/" and tab.texts(css("h1")) == ["Seaweed rolls"]
    expect tab.is_visible("You're in today's count. Breakfast is at 6:30 AM.")
    next_day()
    expect becomes_true(10s, () => tab.is_visible("You have no order for today"))
  })
}

test "a member gives up a portion, and can take it back until it's gone" {
  play(() => {
    (cook, ann) = (volunteer(), regular("ann"))
    cook.start()
    tab = ann.client.open_tab("/")
    tab.click("Give up today's portion")
    expect cook.spare() == [1, 0]
    tab.click("Take it back")
    expect tab.is_visible("It's being kept for you at the counter.") and cook.spare() == [0, 0]

    tab.click("Give up today's portion")
    tab.set_network(:late_request(2s))
    tab.click("Take it back")
    cook.hand_out(:porridge)
    wait(10s)
    expect tab.is_visible("That portion has already gone to someone else.")
    expect tab.is_visible("You gave up today's portion") and not tab.is_visible("Take it back")
  })
}

test "a member is warned, sees their order rest, and resumes it" {
  play(() => {
    (cook, ann) = (volunteer(), regular("ann"))
    cook.serve([ann])
    cook.serve()
    ann.give_up(3)
    cook.serve()
    cook.serve()
    tab = ann.client.open_tab("/")
    expect tab.has_text(
      css(".rest-notice"),
      "We missed you on Mar 2 and Mar 4. After one more miss",
    )
    expect tab.count(css(".marks .missed")) == 2
    expect tab.texts(css(".record .badge")) == ["Missed", "Given up", "Missed", "Collected"]
    expect tab.texts(css(".record time"))
      == ["Thursday, Mar 4", "Wednesday, Mar 3", "Tuesday, Mar 2", "Monday, Mar 1"]

    cook.serve()
    tab.reload()
    expect tab.has_text(css(".rest-notice"), "wasn't collected on Mar 2, Mar 4, and Mar 5")
    expect tab.texts(css("h1")) == ["Nothing is cooked for you today"]
    tab.click("Resume my order")
    expect tab.count(css(".rest-notice")) == 0 and tab.texts(css("h1")) == ["Rice porridge"]
    expect cook.cooked() == [1, 0]
  })
}

test "today's card follows the morning" {
  play(() => {
    (cook, ann, bo) = (volunteer(), regular("ann"), regular("bo"))
    cook.start()
    cook.tick(ann)
    cook.close()
    headlines =
      [ann, bo, regular("cy")].flat_map(member => member.client.open_tab("/").texts(css("h1")))
    expect headlines
      == ["Enjoy your breakfast", "We missed you this morning", "Nothing is cooked for you today"]
  })
}

test "a member switches to Korean, and is refused in Korean too" {
  play(() => {
    (cook, ann) = (volunteer(), regular("ann"))
    cook.start()
    tab = ann.client.open_tab("/")
    tab.click("Korean")
    expect tab.texts(css("h1")) == ["죽"]
    tab.set_network(:late_request(2s))
    tab.click("오늘 조식 양보하기")
    cook.tick(ann)
    wait(10s)
    expect tab.is_visible("이미 받아 가신 조식입니다.")
    tab.set_network(:ok)
    tab.click("English")
    expect tab.is_visible("Enjoy your breakfast")
  })
}

// ## Households

fn today(tab: BrowserTab) -> List<Text> {
  tab.texts(css(".household-today li :is(b, small)")).chunks(2).map(row => row.join(": "))
}

test "the home screen shows everyone's breakfast and who is resting, and resumes one of them" {
  play(() => {
    Cast { cook, ann, bo, .. } = two_households()
    _ = (ann.add("Abe"), bo.orders_for("Eun", :rolls))
    for _ in 0..3 { cook.serve([copy ann, copy bo]) }
    tab = ann.client.open_tab("/")
    expect today(tab)
      == ["Ann: Rice porridge", "Abe: No order for today", "Dad: Resting", "Mina: Resting"]
    expect tab.texts(css(".rest-notice h2"))
      == ["Dad's order is resting", "Mina's order is resting"]
    expect not tab.screen().contains("Eun")
    expect tab.texts(css(".record .badge")) == List.filled(3, "Collected")
    tab.click(role(:tab, "Dad"))
    expect tab.texts(css(".record .badge")) == List.filled(3, "Missed")

    tab.click("Resume Mina's order")
    expect today(tab)[2..] == ["Dad: Resting", "Mina: Seaweed rolls"] and cook.cooked() == [1, 2]
    tab.click("Korean")
    expect tab.texts(css(".rest-notice h2")) == ["Dad 님의 신청이 쉬고 있습니다"]
    tab.click("신청하기: Abe")
    expect tab.texts(css("h1")) == ["Abe 님의 정기 신청"]
  })
}

test "after a miss, only a member with no household is led to the spares" {
  play(() => {
    Cast { cook, ann, bo, .. } = two_households()
    cook.start()
    cook.close()
    alone = bo.client.open_tab("/")
    expect alone.texts(css("h1")) == ["We missed you this morning"]
    alone.click("See what's spare")
    expect alone.address() == "/spare" and alone.is_visible("4 breakfasts are spare")

    tab = ann.client.open_tab("/")
    expect today(tab)
      == ["Ann: Rice porridge Missed", "Dad: Rice porridge Missed", "Mina: Seaweed rolls Missed"]
    expect tab.count(css(".household-today :is(button, a)")) == 0
  })
}

test "a member gives up and takes back one person's portion, even once they're removed" {
  play(() => {
    Cast { cook, ann, mina, dad, .. } = two_households()
    cook.start()
    mina.remove()
    tab = ann.client.open_tab("/")
    expect tab.texts(role(:tab)) == ["Ann", "Dad"]
    tab.click("Give up: Mina")
    tab.click("Give up: Dad")
    expect cook.spare() == [1, 1]
    tab.click("Take it back: Dad")
    expect today(tab) == [
      "Ann: Rice porridge Waiting",
      "Dad: Rice porridge Waiting",
      "Mina: Seaweed rolls Given up",
    ]

    cook.tick(ann)
    cook.close()
    next_day()
    tab.reload()
    expect today(tab) == ["Ann: Rice porridge", "Dad: Rice porridge"]
    expect tab.has_text(css(".rest-notice"), "We missed Dad on Mar 1. After 2 more misses")
    cook.client.send(Server.plan.close_kitchen(Span { first: march(2), last: march(2) }, "Retreat"))
    tab.reload()
    expect tab.is_visible("The kitchen is closed today") and tab.is_visible("Retreat")
    dad.remove()
    tab.reload()
    expect tab.count(css(".household-today, .rest-notice, [role=tab]")) == 0
  })
}

// ## Switching dishes

test "a member switches a relative's portion and back, and one with no household switches theirs" {
  play(() => {
    Cast { cook, ann, bo, .. } = two_households()
    cook.start()
    cook.one_more(:porridge)
    tab = ann.client.open_tab("/")
    expect tab.is_disabled("Switch to rolls: Ann") and tab.is_disabled("Switch to rolls: Dad")
    tab.click("Switch to porridge: Mina")
    expect today(tab)[2] == "Mina: Rice porridge Waiting"
    expect spares_at_door() == [0, 1] and cook.cooked() == [3, 2]
    wait(1s)
    tab.click("Switch to rolls: Mina")
    expect spares_at_door() == [1, 0] and cook.cooked() == [3, 2]

    alone = bo.client.open_tab("/")
    alone.click("Switch to porridge")
    expect alone.texts(css("h1")) == ["Rice porridge"] and spares_at_door() == [0, 1]
    cook.hand_out(:rolls)
    alone.click("Korean")
    expect becomes_true(5s, () => alone.is_disabled("김밥으로 바꾸기"))
    expect alone.is_visible("다른 메뉴에 여분이 있으면 바꾸실 수 있습니다.")
  })
}

test "a switched portion is given up, taken back and ticked off as its new dish" {
  play(() => {
    Cast { cook, ann, mina, .. } = two_households()
    cook.start()
    cook.one_more(:porridge)
    if each(false, true) { mina.remove() }
    tab = ann.client.open_tab("/")
    tab.click("Switch to porridge: Mina")
    tab.click("Give up: Mina")
    expect spares_at_door() == [1, 1]
    tab.click("Take it back: Mina")
    expect today(tab)[2] == "Mina: Rice porridge Waiting" and spares_at_door() == [0, 1]
    cook.client.open_tab("/kitchen").click("Tick all: Ann, Dad (with Ann), and Mina (with Ann)")
    expect cook.sheet().counts.map(count => count.collected) == [3, 0]
  })
}

fn switches_offered(member: Person) -> List<Text> {
  member.client.open_tab("/").texts(css("main button")).filter(it => it.starts_with("Switch"))
}

test "the home screen only offers a switch while a portion is waiting, and is being served" {
  play(() => {
    Cast { cook, ann, bo, .. } = two_households()
    bo.give_up(1)
    expect switches_offered(ann).is_empty() and switches_offered(bo).is_empty()
    cook.start()
    cook.one_more(:porridge)
    cook.tick(ann)
    expect switches_offered(ann) == ["Switch to rolls", "Switch to porridge"]
    expect switches_offered(bo).is_empty()

    bo.take_back(1)
    match each("closed", "called off", "left open") {
      "closed" => cook.close()
      "called off" => cook.call_off()
      else => next_day()
    }

    expect switches_offered(ann).is_empty() and switches_offered(bo).is_empty()
  })
}
