// Opens what the last release before households saved. Its scene ran from Monday to Wednesday, in
// which Ann missed twice and Bo three times, and it stopped while Bo's mail was held up.
import test_tabs { css }
import server/scenarios { checkpoint, move_clock, wait }
import ./account { signed_in }
import ./main { play_on }
import ./overview
import ./scenes { Cook, Person, march }

const snapshot: [u8] = embed "../test/before_households/state.0"
const journal: [u8] = embed "../test/before_households/state.1"

fn member(name: Str) -> Person {
  client = signed_in(name)
  Person { id: client.send(Server.overview.mine()).person_id, client }
}

test "orders, misses, rests and held-up mail carry on from before households"
    with scenarios, test_tabs {
  play_on([("data/state.0", snapshot), ("data/state.1", journal)], () => {
    since = checkpoint()
    move_clock(73h)
    wait(15m)
    expect since.outgoing_calls("MAIL bo@example.com").size == 1
    (cook, ann, bo) = (Cook { client: signed_in("vi") }, member("ann"), member("bo"))
    expect ann.overview().missed == [march(2), march(3)] and bo.overview().is_resting

    mina = ann.orders_for("Mina", :rolls)
    expect mina.overview().missed.is_empty() and cook.cooked() == [1, 1]
    cook.serve()
    expect ann.overview().is_resting and mina.overview().missed == [march(4)]
    expect cook.cooked() == [0, 1]

    tab = bo.client.open_tab("/")
    tab.click("Resume my order")
    expect tab.texts(css("h1")) == ["Seaweed rolls"] and cook.cooked() == [0, 2]
  })
}
