import calls { Edit }
import tasks
import server/scenarios { anonymous, move_clock }
import ../share/church { Church }
import ./account { signed_in }
import ./breakfast
import ./main { play }
import ./record { Outcome }
import ./scenes { Cast, march, next_day, regular, two_households, volunteer }
import ./setup
import ./sheets

with scenarios

test "the count follows the orders until the morning starts, and is then fixed" {
  play(() => {
    (cook, ann, _) = (volunteer(), regular("ann"), regular("bo", :rolls))
    regular("cy").order([none, :porridge, none, none, none, none, none])
    expect cook.cooked() == [1, 1]
    cook.start()
    ann.order(List.filled(7, some(:rolls)))
    _ = regular("di")
    expect cook.cooked() == [1, 1]
    cook.close()
    next_day()
    expect cook.cooked() == [2, 2]
  })
}

test "an order leaves the count after its third miss in a row, and not before" {
  play(() => {
    (cook, ann, bo) = (volunteer(), regular("ann"), regular("bo", :rolls))
    cook.serve_twice()
    expect cook.cooked() == [1, 1]
    cook.serve([bo])
    expect cook.cooked() == [0, 1]
    cook.serve_twice()
    cook.start()
    expect cook.cooked() == [0, 1] and cook.outcome(ann) is none
  })
}

test "a morning that's called off or never started is ignored" {
  play(() => {
    (cook, _) = (volunteer(), regular("ann"))
    cook.serve_twice()
    cook.start()
    cook.call_off()
    for _ in 0..2 { next_day() }
    expect cook.cooked() == [1, 0]
    cook.serve()
    expect cook.cooked() == [0, 0]
  })
}

test "a forgotten tick can be put right until the next morning starts" {
  play(() => {
    (cook, ann) = (volunteer(), regular("ann"))
    for _ in 0..3 { cook.serve() }
    expect cook.cooked() == [0, 0]
    cook.on(3).tick(ann)
    expect cook.cooked() == [1, 0]
    cook.start()
    expect cook.on(3).undo_tick(ann) fails e
      and e.message == "Only the latest morning's list can be changed."
  })
}

test "a morning is started once, on its own day, after the one before is closed" {
  play(() => {
    cook = volunteer()
    expect cook.on(2).start() fails e and e.message == "Only today's morning can be started."
    expect cook.close() fails e and e.message == "That morning hasn't been started."
    cook.start()
    expect cook.start() fails e and e.message == "That morning has already been started."
    next_day()
    expect cook.sheet().day == march(1)
    expect cook.on(2).start() fails e and e.message == "Close the earlier morning first."
    cook.close()
    cook.start()
    expect cook.sheet().day == march(2)
  })
}

test "nobody is marked as missed whom the closing volunteer wasn't shown" {
  play(() => {
    (cook, ann) = (volunteer(), regular("ann"))
    cook.start()
    expect cook.client.send(Server.kitchen.close(march(1), [])) fails e
      and e.message.contains("The list has just changed")
    expect cook.outcome(ann) == :waiting
    cook.close()
    expect cook.outcome(ann) == :missed
    expect cook.mark(ann, :waiting, :given_up) fails e
      and e.message == "That can't be changed now that the morning is over."
  })
}

test "of two volunteers who tick off the same person, the second is told" {
  play(() => {
    (cook, helper, ann) = (volunteer(), volunteer("wu"), regular("ann"))
    cook.start()
    cook.tick(ann)
    expect helper.tick(ann) fails e and e.message == "That portion has already been collected."
  })
}

test "ticking all ticks nobody if one of them is no longer waiting, or the morning isn't being served" {
  play(() => {
    Cast { cook, ann, mina, dad, .. } = two_households()
    expect cook.tick_all([copy ann, copy dad]) fails e
      and e.message == "That morning hasn't been started."
    cook.start()
    was = each(Outcome.collected, Outcome.given_up)
    if was is :collected { cook.tick(mina) } else { mina.give_up(1) }
    expect cook.tick_all([copy ann, copy dad, copy mina]) fails e
      and e.message.contains("has already been")
    expect [ann, dad, mina].map(it => cook.outcome(it)) == [:waiting, :waiting, was]
    cook.close()
    expect cook.tick_all([copy ann, copy dad]) fails e
      and e.message == "That morning has already been closed."
  })
}

test "if a portion is given up just as all are ticked, one of the two is refused" {
  play(() => {
    Cast { cook, ann, mina, dad, .. } = two_households()
    cook.start()
    attempts = [
      cook.client.new_call(
        Server.kitchen.tick_all(march(1), [ann, dad, mina].map(it => copy it.id))
      ),
      ann.client.new_call(Server.breakfast.give_up(march(1), person_id: mina.id)),
    ]

    replies = simulate(only: [], () => tasks.map_index(attempts.size, i => attempts[i].send()))
    expect (
      replies.map(reply => reply.status()),
      [ann, dad, mina].filter_map(it => cook.outcome(it)),
    ) is ([200, 400], [:collected, :collected, :collected])
      | ([400, 200], [:waiting, :waiting, :given_up])
  })
}

test "a member or a visitor can't run a morning, or see its list" {
  play(() => {
    (cook, ann, day) = (volunteer(), regular("ann"), march(1))
    cook.start()
    for (caller, kind) in [
      (copy ann.client, calls.CallErrorKind.forbidden),
      (anonymous(), calls.CallErrorKind.signed_out),
    ] {
      expect caller.send(Server.sheets.sheet(none)) fails e and e.kind == kind
      expect caller.send(Server.kitchen.start(day)) fails e and e.kind == kind
      expect caller.send(Server.kitchen.mark(ann.id, day, :waiting, :collected)) fails e
        and e.kind == kind
      expect caller.send(Server.kitchen.tick_all(day, [ann.id])) fails e and e.kind == kind
      expect caller.send(Server.kitchen.close(day, [ann.id])) fails e and e.kind == kind
      expect caller.send(Server.kitchen.call_off(day)) fails e and e.kind == kind
    }
  })
}

test "a change of time zone can't put the mornings out of order" {
  play(() => {
    (cook, coordinator) = (volunteer(), signed_in("admin"))
    move_clock(12h)  // It's now dawn on Tuesday in Seoul, and still Monday in Toronto.
    cook.start()
    cook.close()
    in_toronto = Church { time_zone: "America/Toronto" }
    _ = coordinator.send(Server.setup.save(Edit.of(Church {}, in_toronto)))
    expect cook.start() fails e and e.message == "A later morning has already been started."
  })
}
