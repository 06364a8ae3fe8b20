// A member's own standing order.
import calls { Edit }
import time { Date }
import server/backend { User }
import server/private_rows { Private }
import ../share/menu { Choices }
import ./access
import ./ledger
import ./state { Order, State }
import ./terms

export query mine(user: User, db: State) -> Choices { ledger.order(db, access.own(user)).choices }

export mutation save(user: User, edit db: State, change: Edit<Choices>) -> Choices {
  var order = ledger.order(db, access.own(user))
  order.choices = change.over(order.choices)
  db.orders.put(user.id, Private(user.id, order))
  order.choices
}

// Only a resting order can be resumed, or anyone could wipe out their first two misses.
export mutation resume(user: User, edit db: State) {
  claim succeeds == terms.rests(old db, user.id)
  claim if succeeds {
    every day: Date { not terms.is_miss(db, user.id, day) }
  }

  person = access.own(user)
  if not ledger.is_resting(db, person) { fail calls.invalid("Your order isn't resting.") }
  resumed = Order {
    ..ledger.order(db, person),
    resumed_after: ledger.missed_days(db, person).last(),
  }

  db.orders.put(user.id, Private(user.id, resumed))
}
