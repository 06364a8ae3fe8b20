// Switching a dish on the kitchen's screen.
import test_tabs { BrowserTab, css }
import server/scenarios { becomes_true, wait }
import ../share/menu { Dish }
import ./main { play }
import ./orders
import ./record { Entry }
import ./scenes { Cast, figures, march, next_day, spares_at_door, tiles, two_households, volunteer }

with scenarios, test_tabs

fn switches(tab: BrowserTab) -> List<Text> { tab.texts(css(".tiles [aria-label^=Switch]")) }

test "a volunteer switches a portion on its tile, for that morning only" {
  play(() => {
    Cast { cook, ann, dad, bo, .. } = two_households()
    cook.start()
    tab = cook.client.open_tab("/kitchen")
    expect tab.is_disabled("Switch to rolls: Dad (with Ann)")
    bo.give_up(1)
    expect becomes_true(5s, () => not tab.is_disabled("Switch to rolls: Dad (with Ann)"))
    tab.click("Switch to rolls: Dad (with Ann)")
    expect tiles(tab) == ["Ann", "Dad", "Mina", "Bo"]
    expect tab.texts(css("[data-outcome=waiting] small span"))
      == ["Rice porridge", "Seaweed rolls", "Seaweed rolls"]
    expect tab.is_disabled("Switch to rolls: Ann")
    expect not tab.is_disabled("Switch to porridge: Dad (with Ann)")
    expect cook.cooked() == [2, 2] and spares_at_door() == [1, 0]

    tab.click("Dad (with Ann)")
    expect (figures(tab, :porridge), figures(tab, :rolls))
      == (["2", "0", "0", "1"], ["2", "1", "0", "0"])
    expect dad.overview().record == [Entry { day: march(1), dish: :rolls, outcome: :collected }]
    expect ann.client.send(Server.orders.mine(person_id: dad.id)).week
      == List.filled(7, some(Dish.porridge))
    cook.close()
    next_day()
    expect cook.cooked() == [2, 2] and cook.dish(dad) == :porridge
  })
}

test "if two screens ask for the same switch, it happens once" {
  play(() => {
    Cast { cook, dad, .. } = two_households()
    cook.start()
    for dish in Dish.all {
      for _ in 0..2 { cook.one_more(dish) }
    }

    (first, second) =
      (cook.client.open_tab("/kitchen"), volunteer("wu").client.open_tab("/kitchen"))
    second.click("Korean")
    second.set_network(:late_request(2s))
    second.click("김밥으로 바꾸기: Dad (Ann 님 가족)")
    first.set_network(each(:ok, :lost_reply(1)))
    first.click("Switch to rolls: Dad (with Ann)")
    wait(20s)
    expect second.is_visible("이미 그 메뉴로 준비되어 있습니다.")
    expect cook.dish(dad) == :rolls and cook.outcome(dad) == :waiting and spares_at_door() == [3, 1]
  })
}

test "a tick is refused on a screen that still shows the old dish, so that isn't given out twice" {
  play(() => {
    Cast { cook, ann, dad, .. } = two_households()
    cook.start()
    cook.one_more(:rolls)
    tab = cook.client.open_tab("/kitchen")
    tick = each("Dad (with Ann)", "Tick all: Ann, Dad (with Ann), and Mina (with Ann)")
    tab.set_network(:late_request(2s))
    tab.click(tick)
    dad.switch_to(:rolls, 1)
    wait(10s)
    expect tab.is_visible("A dish has just been switched. Check it, and then tick again.")
    expect [ann, dad].map(it => cook.outcome(it)) == [:waiting, :waiting]

    tab.set_network(:ok)
    tab.click(tick)
    expect cook.outcome(dad) == :collected and cook.dish(dad) == :rolls
  })
}

test "if the switched portion is also collected, a tick is told that, and ticking all of the switch" {
  play(() => {
    Cast { cook, ann, mina, dad, .. } = two_households()
    cook.start()
    cook.one_more(:rolls)
    (tick, refusal) = each(
      ("Dad (with Ann)", "That portion has already been collected."),
      (
        "Tick all: Ann, Dad (with Ann), and Mina (with Ann)",
        "A dish has just been switched. Check it, and then tick again.",
      ),
    )

    tab = volunteer("wu").client.open_tab("/kitchen")
    tab.set_network(:late_request(2s))
    tab.click(tick)
    cook.switch_to(:rolls, dad)
    cook.tick(dad)
    wait(10s)
    expect tab.is_visible(refusal)
    expect [ann, mina, dad].map(it => cook.outcome(it)) == [:waiting, :waiting, :collected]
    expect cook.spare() == [1, 0]
  })
}

test "a tile only offers a switch while it's waiting, and today's morning is being served" {
  play(() => {
    Cast { cook, ann, bo, .. } = two_households()
    bo.give_up(1)
    tab = cook.client.open_tab("/kitchen")
    expect switches(tab).is_empty()
    tab.click("Start the morning")
    tab.click("One more: Rice porridge")
    tab.click("Ann")
    expect cook.outcome(ann) == :collected
    expect switches(tab) == ["Switch to rolls", "Switch to porridge"]
    expect tab.is_visible("Switch to porridge: Mina (with Ann)")

    match each("closed", "called off", "left open") {
      "closed" => cook.close()
      "called off" => cook.call_off()
      else => next_day()
    }

    tab.reload()
    if tab.is_visible("Show the list") { tab.click("Show the list") }
    expect tiles(tab).size == 4 and switches(tab).is_empty()
  })
}
