import tasks
import test_tabs
import server/scenarios { anonymous }
import ./main { play }
import ./scenes {
  Cast, door_total, households_on_wednesday, march, next_day, regular, spares_at_door,
  two_households, volunteer,
}
import ./spares
import ./kitchen

with scenarios

test "a portion that's given up is cooked and spare, before the start or after it" {
  play(() => {
    (cook, ann, bo) = (volunteer(), regular("ann"), regular("bo", :rolls))
    ann.give_up(1)
    expect ann.give_up(1) fails e and e.message == "You have no portion to give up today."
    expect cook.cooked() == [1, 1] and cook.spare() == [1, 0]
    cook.start()
    bo.give_up(1)
    expect bo.give_up(1) fails e and e.message == "That portion has already been given up."
    expect cook.cooked() == [1, 1] and cook.spare() == [1, 1]
  })
}

test "a day that's given up is neither a miss nor a fresh start" {
  play(() => {
    (cook, ann) = (volunteer(), regular("ann"))
    cook.serve_twice()
    ann.give_up(3)
    cook.serve()
    expect cook.cooked() == [1, 0]
    cook.serve()
    expect cook.cooked() == [0, 0]
  })
}

test "a portion can be taken back until it's gone to someone else" {
  play(() => {
    (cook, ann) = (volunteer(), regular("ann"))
    ann.give_up(1)
    ann.take_back(1)
    expect cook.cooked() == [1, 0] and cook.spare() == [0, 0]
    cook.start()
    ann.give_up(1)
    ann.take_back(1)
    expect cook.outcome(ann) == :waiting
    ann.give_up(1)
    cook.hand_out(:porridge)
    expect ann.take_back(1) fails e
      and e.message == "That portion has already gone to someone else."
    expect cook.outcome(ann) == :given_up
  })
}

test "if its owner and a volunteer reach for a spare at once, just one gets it" {
  play(() => {
    simulate(only: [], () => {
      (cook, ann) = (volunteer(), regular("ann"))
      cook.start()
      ann.give_up(1)
      attempts = [
        ann.client.new_call(Server.breakfast.take_back(march(1))),
        cook.client.new_call(Server.spares.hand_out(march(1), :porridge)),
      ]

      replies = tasks.map_index(attempts.size, i => attempts[i].send())
      expect replies.count(reply => reply.status() == 200) == 1
      expect cook.spare() == [0, 0]
    })
  })
}

test "a portion that's given up just as the morning closes is either given up or missed" {
  play(() => {
    (cook, ann) = (volunteer(), regular("ann"))
    cook.start()
    attempts = [
      ann.client.new_call(Server.breakfast.give_up(march(1))),
      cook.client.new_call(Server.kitchen.close(march(1), [copy ann.id])),
    ]

    replies = simulate(only: [], () => tasks.map_index(attempts.size, i => attempts[i].send()))
    expect replies[1].status() == 200 and cook.spare() == [1, 0]
    expect (replies[0].status(), cook.outcome(ann)) is (200, some(:given_up)) | (400, some(:missed))
  })
}

test "one portion is cooked if it's given up just as two volunteers start the morning" {
  play(() => {
    (cook, helper, ann) = (volunteer(), volunteer("wu"), regular("ann"))
    attempts = [
      ann.client.new_call(Server.breakfast.give_up(march(1))),
      cook.client.new_call(Server.kitchen.start(march(1))),
      helper.client.new_call(Server.kitchen.start(march(1))),
    ]

    replies = simulate(only: [], () => tasks.map_index(attempts.size, i => attempts[i].send()))
    expect replies.map(reply => reply.status()) is [200, 200, 400] | [200, 400, 200]
    expect cook.cooked() == [1, 0] and cook.spare() == [1, 0] and cook.outcome(ann) == :given_up
  })
}

test "it's too late to give up a portion that's collected, missed or yesterday's" {
  play(() => {
    (cook, ann, bo) = (volunteer(), regular("ann"), regular("bo"))
    cook.start()
    cook.tick(ann)
    expect ann.give_up(1) fails e and e.message == "That portion has already been collected."
    cook.close()
    expect bo.give_up(1) fails e and e.message.contains("it's too late")
    next_day()
    expect bo.give_up(each(1, 3)) fails e and e.message == "That isn't today's breakfast any more."
  })
}

test "an order that rests after today's portion was given up stays at rest" {
  play(() => {
    (cook, ann) = (volunteer(), regular("ann"))
    cook.serve_twice()
    cook.start()
    next_day()
    ann.give_up(4)
    cook.close()
    cook.start()
    expect ann.take_back(4) fails e and e.message.contains("resting")
    expect cook.tick(ann, from: :given_up) fails e and e.message.contains("resting")
    ann.resume()
    ann.take_back(4)
  })
}

// ## Giving up all of a household's

test "giving up all while serving leaves what's collected, and changes nobody's misses"
    with test_tabs {
  play(() => {
    Cast { cook, ann, mina, dad, bo } = households_on_wednesday(:dad)
    cook.start()
    cook.tick(ann)
    cook.tick(bo)
    tab = ann.client.open_tab("/")
    tab.click("Give up all of today's")
    expect cook.outcome(ann) == :collected and spares_at_door() == [1, 1]
    expect not tab.is_visible("Give up all of today's")
    expect ann.give_up_all(3) fails e and e.message == "You have no portion to give up today."
    cook.close()
    expect [dad, mina].map(it => it.overview().missed.size) == [2, 0]
      and not dad.overview().is_resting
  })
}

test "giving up all before the start makes spare just what was due" {
  play(() => {
    Cast { cook, ann, mina, .. } = households_on_wednesday(:dad)
    _ = ann.add("Abe")
    ann.orders_for("Eun", :rolls).remove()
    if each(false, true) { mina.give_up(3) }
    ann.give_up_all(3)
    expect cook.cooked() == [2, 2] and spares_at_door() == [2, 1]
    cook.start()
    expect cook.cooked() == [2, 2] and spares_at_door() == [2, 1]
  })
}

test "giving up all is refused after closing, or for another day" {
  play(() => {
    Cast { cook, ann, dad, .. } = households_on_wednesday(:dad)
    expect ann.give_up_all(each(2, 4)) fails e
      and e.message == "That isn't today's breakfast any more."
    cook.start()
    cook.close()
    expect ann.give_up_all(3) fails e and e.message.contains("it's too late")
    expect dad.overview().is_resting
  })
}

test "if all are given up just as all are ticked, the household's portions go one way together" {
  play(() => {
    Cast { cook, ann, mina, dad, .. } = two_households()
    cook.start()
    attempts = [
      cook.client.new_call(
        Server.kitchen.tick_all(march(1), [ann, dad, mina].map(it => copy it.id))
      ),
      ann.client.new_call(Server.breakfast.give_up_all(march(1))),
    ]

    replies = simulate(only: [], () => tasks.map_index(attempts.size, i => attempts[i].send()))
    expect replies.map(reply => reply.status()).sorted() == [200, 400]
    for person in [ann, dad, mina] {
      expect cook.outcome(person) == if replies[0].status() == 200 { :collected } else { :given_up }
    }
  })
}

// ## Switching dishes

test "a switch leaves the misses as they were, and the portion is missed as its new dish" {
  play(() => {
    Cast { cook, ann, mina, dad, bo } = households_on_wednesday(:dad)
    cook.start()
    bo.give_up(3)
    if each(false, true) { dad.switch_to(:rolls, 3) } else { cook.switch_to(:rolls, dad) }
    expect dad.overview().missed == [march(1), march(2)]
    cook.tick_all([ann, mina])
    cook.close()
    expect dad.overview().is_resting and cook.spare() == [1, 1]
    expect door_total() == 2
    cook.tick(dad)
    expect cook.spare() == [1, 0] and dad.overview().missed.is_empty()
  })
}

test "a switch is refused before the start, after closing, if it's settled, or to a stranger" {
  play(() => {
    Cast { cook, ann, dad, bo, .. } = two_households()
    bo.give_up(1)
    expect dad.switch_to(:rolls, 1) fails e and e.message == "That morning hasn't been started."
    expect cook.switch_to(:rolls, dad) fails e and e.message == "That morning hasn't been started."

    cook.start()
    cook.one_more(:porridge)
    cook.tick(ann)
    expect ann.switch_to(:rolls, 1) fails e and e.message.ends_with("already been collected.")
    expect cook.switch_to(:rolls, ann) fails e and e.message.ends_with("already been collected.")
    expect bo.switch_to(:porridge, 1) fails e and e.message.ends_with("already been given up.")
    expect cook.switch_to(:porridge, bo) fails e and e.message.ends_with("already been given up.")

    statuses = [bo.client, anonymous()].flat_map(stranger => [
      stranger.post_call(Server.breakfast.switch_dish(march(1), :rolls, person_id: dad.id))
        .status(),
      stranger.post_call(Server.kitchen.switch_dish(dad.id, march(1), :rolls)).status(),
    ])
    expect statuses == [404, 403, 401, 401]

    cook.close()
    expect dad.switch_to(:rolls, 1) fails e and e.message.contains("it's too late")
    expect cook.switch_to(:rolls, dad) fails e and e.message.contains("it's too late")
    expect cook.dish(dad) == :porridge
  })
}

test "a switch is refused once its day is over, even if the morning was left open" {
  play(() => {
    Cast { cook, dad, .. } = two_households()
    cook.start()
    cook.one_more(:rolls)
    next_day()
    expect dad.switch_to(:rolls, 1) fails e and e.message.contains("isn't today's")
    expect cook.switch_to(:rolls, dad) fails e and e.message.contains("isn't today's")
  })
}

test "a switch can't take a portion that's kept for someone else, or has been handed out" {
  play(() => {
    Cast { cook, dad, bo, .. } = two_households()
    cook.start()
    if each(false, true) {
      bo.give_up(1)
      cook.hand_out(:rolls)
    }

    expect dad.switch_to(:rolls, 1) fails e and e.message.contains("no spares of that dish")
    expect cook.switch_to(:rolls, dad) fails e and e.message.contains("no spares of that dish")
    expect cook.dish(dad) == :porridge and spares_at_door() == [0, 0]
  })
}

test "if several reach for the last spare at once, by a switch or otherwise, just one gets it" {
  play(() => {
    Cast { cook, ann, dad, bo, .. } = two_households()
    cook.start()
    bo.give_up(1)
    attempts = [
      ann.client.new_call(Server.breakfast.switch_dish(march(1), :rolls)),
      cook.client.new_call(Server.kitchen.switch_dish(dad.id, march(1), :rolls)),
      bo.client.new_call(Server.breakfast.take_back(march(1))),
      cook.client.new_call(Server.spares.hand_out(march(1), :rolls)),
    ]

    replies = simulate(only: [], () => tasks.map_index(attempts.size, i => attempts[i].send()))
    expect replies.map(reply => reply.status()).sorted() == [200, 400, 400, 400]
    switches = replies[..2].count(reply => reply.status() == 200)
    expect cook.cooked() == [2, 2] and spares_at_door() == [switches, 0]
  })
}
