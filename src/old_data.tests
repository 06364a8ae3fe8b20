// Opens what earlier releases saved.
import test_tabs { css }
import server/scenarios { checkpoint, move_clock, wait }
import ./account { signed_in }
import ./main { play_on }
import ./overview
import ./record { Outcome }
import ./scenes { Cook, Person, march }

// This scene ran from Monday to Wednesday, in which Ann missed twice and Bo three times, and it
// stopped while Bo's mail was held up.
const before_households_0: [u8] = embed "../test/before_households/state.0"
const before_households_1: [u8] = embed "../test/before_households/state.1"

// This one stopped while Monday was being served to `two_households`. Ann had been ticked off, and
// so had Bo, after giving up his portion.
const before_undoing_0: [u8] = embed "../test/before_undoing/state.0"
const before_undoing_1: [u8] = embed "../test/before_undoing/state.1"

fn member(name: Str) -> Person {
  client = signed_in(name)
  Person { id: client.send(Server.overview.mine()).person_id, client }
}

test "orders, misses, rests and held-up mail carry on from before households"
    with scenarios, test_tabs {
  play_on([("data/state.0", before_households_0), ("data/state.1", before_households_1)], () => {
    since = checkpoint()
    move_clock(73h)
    wait(15m)
    expect since.outgoing_calls("MAIL bo@example.com").size == 1
    (cook, ann, bo) = (Cook { client: signed_in("vi") }, member("ann"), member("bo"))
    expect ann.overview().missed == [march(2), march(3)] and bo.overview().is_resting

    mina = ann.orders_for("Mina", :rolls)
    expect mina.overview().missed.is_empty() and cook.cooked() == [1, 1]
    cook.serve()
    expect ann.overview().is_resting and mina.overview().missed == [march(4)]
    expect cook.cooked() == [0, 1]

    tab = bo.client.open_tab("/")
    tab.click("Resume my order")
    expect tab.texts(css("h1")) == ["Seaweed rolls"] and cook.cooked() == [0, 2]
  })
}

test "a tick that was saved without what came before it is undone to waiting"
    with scenarios, test_tabs {
  play_on([("data/state.0", before_undoing_0), ("data/state.1", before_undoing_1)], () => {
    (cook, is_closed) = (Cook { client: signed_in("vi") }, each(false, true))
    tab = cook.client.open_tab("/kitchen")
    if is_closed {
      for label in ["Close the morning", "Close it", "Show the list"] { tab.click(label) }
    }

    for name in ["Ann", "Bo"] { tab.click(name) }
    expect cook.sheet().lines.map(line => line.outcome)
      == List.filled(4, if is_closed { Outcome.missed } else { Outcome.waiting })
  })
}
