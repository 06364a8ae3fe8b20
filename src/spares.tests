import tasks
import test_tabs { css, open_tab }
import server/scenarios { anonymous, becomes_true, kill, start, wait }
import ./door
import ./kitchen
import ./main { play }
import ./overview
import ./scenes {
  Cast, Cook, Pair, Person, Trouble, door_total, figures, march, next_day, pair_on_wednesday,
  regular, spares_at_door, two_households, volunteer,
}

with scenarios

test "a visitor watches the spares come and go, and sees no names" with test_tabs {
  play(() => {
    (cook, ann, _, cy) = (volunteer(), regular("ann"), regular("bo"), regular("cy", :rolls))
    door = open_tab("/spare")
    expect door.is_visible("Breakfast is at 6:30 AM")
    cook.start()
    cook.tick(ann)
    expect becomes_true(5s, () => door.is_visible("Nothing is spare just now"))
    cy.give_up(1)
    expect becomes_true(5s, () => door.is_visible("1 breakfast is spare"))
    expect door.texts(css("li strong")) == ["0", "1"]
    expect door.texts(css("li span")) == ["Rice porridge", "Seaweed rolls"]

    // The dishes would now say what was missed.
    cook.close()
    expect becomes_true(5s, () => door.is_visible("2 breakfasts are spare"))
    expect door.count(css("li")) == 0

    kitchen = cook.client.open_tab("/kitchen")
    kitchen.click("Hand out a spare: Seaweed rolls")
    expect kitchen.is_disabled("Hand out a spare: Seaweed rolls")
    expect figures(kitchen, :rolls) == ["1", "0", "1", "0"]
    expect becomes_true(5s, () => door.is_visible("1 breakfast is spare"))

    kitchen.click("Clear the counter")
    kitchen.click("Clear it")
    expect becomes_true(5s, () => door.is_visible("Breakfast is over for today"))
    expect door.count(css("li")) == 0
  })
}

test "a volunteer adds what's extra in the pot, and corrects their mistakes" with test_tabs {
  play(() => {
    (cook, _) = (volunteer(), regular("ann"))
    cook.start()
    tab = cook.client.open_tab("/kitchen")
    expect tab.is_disabled("One fewer: Rice porridge")
    for _ in 0..3 { tab.click("One more: Rice porridge") }
    tab.click("One fewer: Rice porridge")
    tab.click("Hand out a spare: Rice porridge")
    expect figures(tab, :porridge) == ["3", "0", "1", "1"]
    tab.click("Undo: Rice porridge")
    expect figures(tab, :porridge) == ["3", "0", "0", "2"]
  })
}

test "five volunteers reach for two spares at once, and just two get one" {
  play(() => {
    simulate(only: [], () => {
      cooks = ["vi", "wu", "xi", "yu", "zo"].map(name => volunteer(name))
      cooks[0].start()
      for _ in 0..2 { cooks[0].one_more(:rolls) }
      handing_out = Server.spares.hand_out(march(1), :rolls)
      replies = tasks.map_index(cooks.size, i => cooks[i].client.post_call(handing_out))
      expect replies.count(reply => reply.status() == 200) == 2
      expect cooks[0].spare() == [0, 0]
    })
  })
}

test "one press hands out one spare, whatever the network does" with test_tabs {
  play(() => {
    (cook, _, _) = (volunteer(), regular("ann"), regular("bo"))
    cook.start()
    cook.close()
    tab = cook.client.open_tab("/kitchen")
    tab.set_network(each(:lost_request(1), :lost_reply(1), :repeat(5s)))
    tab.click("Hand out a spare: Rice porridge")
    wait(45s)
    expect cook.spare() == [1, 0]
  })
}

test "a spare is handed out once, even if the server crashes or its disk fails" {
  play(() => {
    (cook, _, _) = (volunteer(), regular("ann"), regular("bo"))
    cook.start()
    cook.close()
    same_call = cook.client.with_header("idempotency-key", "first-spare")
    _ = simulate(() => same_call.post_call(Server.spares.hand_out(march(1), :porridge)))
    same_call.send(Server.spares.hand_out(march(1), :porridge))
    kill()
    start([])
    expect cook.spare() == [1, 0]
  })
}

test "two volunteers who undo the same press only bring back one spare" {
  play(() => {
    (cook, _, _) = (volunteer(), regular("ann"), regular("bo"))
    cook.start()
    cook.close()
    for _ in 0..2 { cook.hand_out(:porridge) }

    undoing = Server.spares.undo_hand_out(march(1), :porridge, Seen.of(2))
    cook.client.send(undoing)
    expect volunteer("wu").client.send(undoing) fails e and e.code == "changed_elsewhere"
    expect cook.spare() == [1, 0]
  })
}

test "only a volunteer hands out a spare, and only on its own day" {
  play(() => {
    (cook, ann) = (volunteer(), regular("ann"))
    cook.start()
    cook.close()
    handing_out = Server.spares.hand_out(march(1), :porridge)
    expect ann.client.send(handing_out) fails e and e.kind is :forbidden
    next_day()
    expect cook.client.send(handing_out) fails e
      and e.message == "That morning's food isn't on the counter."
  })
}

test "nothing is handed out before the start, after clearing, or if it's called off" {
  play(() => {
    (cook, ann) = (volunteer(), regular("ann"))
    ann.give_up(1)
    (stage, service) = each(
      (morning.Stage.planned, door.Service.not_yet),
      (morning.Stage.cleared, door.Service.over),
      (morning.Stage.called_off, door.Service.no_breakfast),
    )

    if stage is not :planned { cook.start() }
    if stage is :called_off { cook.call_off() }
    if stage is :cleared {
      cook.close()
      cook.clear()
    }

    expect anonymous().send(Server.door.board()).service == service
    expect cook.hand_out(:porridge) fails e
      and e.message == "That morning's food isn't on the counter."
  })
}

// Ann has missed Monday and Tuesday. She came on Wednesday, but wasn't ticked off, and after
// closing the pot was found to be empty. It's still Wednesday.
fn forgotten_tick(is_cleared: Bool = true) -> (Cook, Person) {
  Pair { cook, ann, bo } = pair_on_wednesday()
  cook.start()
  cook.tick(bo)
  cook.close()
  cook.one_fewer(:porridge)
  if is_cleared { cook.clear() }
  (cook, ann)
}

test "a forgotten tick is put right on a later day, though nothing was left over" with test_tabs {
  play(() => {
    (cook, ann) = forgotten_tick(is_cleared: each(true, false))
    for _ in 0..each(1, 3) { next_day() }
    expect cook.cooked() == [0, 1]

    tab = cook.client.open_tab("/kitchen/history")
    tab.click("Wednesday, March 3, 2027")
    tab.click("Show the list")
    tab.click("Ann")
    expect tab.is_visible(
      "That portion has already gone to someone else. "
        + "If they did collect it, add one to what was cooked first."
    )

    tab.click("One more: Rice porridge")
    expect not tab.is_visible("Hand out a spare: Rice porridge")
    expect not tab.is_visible("Undo: Rice porridge")
    tab.click("Ann")
    expect figures(tab, :porridge) == ["1", "1", "0", "0"]

    mine = ann.client.send(Server.overview.mine())
    expect mine.missed.is_empty() and not mine.is_resting
    expect cook.cooked() == [1, 1]
  })
}

test "two late ticks and a hand-out reach for one added portion at once, and just one gets it" {
  play(() => {
    simulate(only: [], () => {
      (cooks, ann, bo) =
        (["vi", "wu", "xi"].map(name => volunteer(name)), regular("ann"), regular("bo"))
      cooks[0].start()
      cooks[0].close()
      for _ in 0..2 { cooks[0].one_fewer(:porridge) }

      cooks[0].one_more(:porridge)
      replies = tasks.map_index(cooks.size, i => match i {
        0 => cooks[i].client.post_call(Server.kitchen.mark(ann.id, march(1), :waiting, :collected))
        1 => cooks[i].client.post_call(Server.kitchen.mark(bo.id, march(1), :waiting, :collected))
        else => cooks[i].client.post_call(Server.spares.hand_out(march(1), :porridge))
      })

      expect replies.map(reply => reply.status()).sorted() == [200, 400, 400]
      expect (cooks[0].cooked(), cooks[0].spare()) == ([1, 0], [0, 0])
    })
  })
}

test "a correction after the counter is cleared offers nothing to anyone" with test_tabs {
  play(() => {
    (cook, _) = forgotten_tick()
    (tab, door) = (cook.client.open_tab("/kitchen"), open_tab("/spare"))
    tab.click("One more: Rice porridge")
    expect figures(tab, :porridge) == ["1", "0", "0", "1"]
    wait(5s)
    expect door.is_visible("Breakfast is over for today") and door.count(css("li")) == 0
    expect door_total() == 0
    expect not tab.is_visible("Hand out a spare: Rice porridge")
    expect cook.hand_out(:porridge) fails e
      and e.message == "That morning's food isn't on the counter."

    tab.click("One fewer: Rice porridge")
    expect figures(tab, :porridge) == ["0", "0", "0", "0"]
    expect tab.is_disabled("One fewer: Rice porridge")
    expect cook.one_fewer(:porridge) fails e
      and e.message == "There are no spares of that dish left."
  })
}

test "only a volunteer corrects what was cooked, and not on an older or called-off morning"
    with test_tabs {
  play(() => {
    (cook, ann) = forgotten_tick(is_cleared: each(true, false))
    (wednesday, thursday) = (march(3), march(4))
    expect ann.client.send(Server.spares.add(wednesday, :porridge)) fails e and e.kind is :forbidden
    next_day()
    cook.start()
    expect ann.client.send(Server.spares.add(thursday, :porridge)) fails e and e.kind is :forbidden
    expect cook.on(3).one_more(:porridge) fails e
      and e.message == "What was cooked can only be corrected until the next morning starts."
    cook.call_off()
    expect cook.one_more(:porridge) fails e
      and e.message == "That morning's food isn't on the counter."

    for day in [wednesday, thursday] {
      tab = cook.client.open_tab("/kitchen/mornings/{day}")
      expect figures(tab, :porridge) == ["0", "0", "0", "0"]
      expect not tab.is_visible("One more: Rice porridge")
    }
  })
}

// ## Quick presses

// Monday is being served, and Bo and Mina have given up their rolls.
fn two_spare_rolls() -> Cast {
  cast = two_households()
  cast.cook.start()
  for person in [copy cast.bo, copy cast.mina] { person.give_up(1) }
  cast
}

test "quick presses on a slow network each hand out a spare, or say that none is left"
    with test_tabs {
  play(() => {
    Cast { cook, dad, .. } = two_spare_rolls()
    (tab, presses) = (cook.client.open_tab("/kitchen"), each(2, 3))
    tab.set_network(:late_request(2s))
    for _ in 0..presses {
      tab.click("Hand out a spare: Seaweed rolls")
      wait(500ms)
    }

    expect tab.count(css(".spinner")) == 1 and tab.count(css("[data-dish=rolls] .spinner")) == 1
    wait(10s)
    expect tab.count(css(".spinner")) == 0
    expect figures(tab, :rolls) == ["2", "0", "2", "0"] and spares_at_door() == [0, 0]
    expect tab.is_visible("There are no spares of that dish left.") == (presses == 3)
    expect dad.switch_to(:rolls, 1) fails e
      and e.message == "There are no spares of that dish left."
  })
}

// The buttons that count portions, and how each changes what's cooked and what's handed out.
table Counting | label: Str         | cooked: Int | handed_out: Int {
  hands_out    | "Hand out a spare" | 0           | 1
  adds_one     | "One more"         | 1           | 0
  removes_one  | "One fewer"        | -1          | 0
}

table Pause | time: Duration {
  no_pause  | 0s
  short     | 200ms
  long      | 700ms
}

// A press that's made during an outage may never arrive.
type PassingTrouble = Trouble where it is not :outage

data Press { button: Counting, pause: Pause }

test "the counts follow every press in turn, however quick, on a bad network" (
  presses: [Press; 6],
  trouble: PassingTrouble,
) with test_tabs {
  set_time_limit(120s)
  play(() => {
    tab = two_spare_rolls().cook.client.open_tab("/kitchen")
    trouble.begin(tab, delay: 1.5s, replies_lost: 1)

    var cooked = 2, handed_out = 0
    for Press { button, pause } in presses {
      label = "{button.label}: Seaweed rolls"
      if tab.is_disabled(label) { continue }
      tab.click(label)
      wait(pause.time)
      if handed_out + button.handed_out <= cooked + button.cooked {
        cooked += button.cooked
        handed_out += button.handed_out
      }
    }

    wait(20s)
    expect figures(tab, :rolls) == [cooked, 0, handed_out, cooked - handed_out].map(it => "{it}")
  })
}

test "a switch doesn't get ahead of the presses before it" with test_tabs {
  play(() => {
    Cast { cook, dad, .. } = two_spare_rolls()
    tab = cook.client.open_tab("/kitchen")
    tab.set_network(:late_request(1.5s))
    for _ in 0..2 { tab.click("Hand out a spare: Seaweed rolls") }
    tab.click("Switch to rolls: Dad (with Ann)")
    wait(10s)
    expect figures(tab, :rolls) == ["2", "0", "2", "0"] and cook.dish(dad) == :porridge
  })
}

test "the button stays under the finger when its press folds the list" with test_tabs {
  set_time_limit(5m)
  play(() => {
    cook = two_spare_rolls().cook
    cook.close()
    (tab, button) = (cook.client.open_tab("/kitchen"), "Hand out a spare: Seaweed rolls")
    tab.resize(390, 800)
    tab.click("Show the list")
    tab.scroll_by(css(".heading"), 0.0, tab.bounding_box(button).y - 300.0)
    wait(1s)
    place = tab.bounding_box(button)
    tab.click(button)
    expect tab.is_visible("Show the list") and tab.bounding_box(button) == place
  })
}
