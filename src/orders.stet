// A member's own standing order.
import calls { Edit }
import server/backend { User }
import server/private_rows { Private }
import ../share/menu { Choices }
import ./access
import ./ledger
import ./state { State }

export query mine(user: User, db: State) -> Choices { ledger.order(db, access.own(user)).choices }

export mutation save(user: User, edit db: State, change: Edit<Choices>) -> Choices {
  var order = ledger.order(db, access.own(user))
  order.choices = change.over(order.choices)
  db.orders.put(user.id, Private(user.id, order))
  order.choices
}
