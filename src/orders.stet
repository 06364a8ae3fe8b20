// The standing orders of a member's household. With no `person_id`, it's the member's own.
import calls { Edit }
import time { Date }
import server/backend { User }
import server/private_rows { Private }
import ../share/menu { Choices }
import ./access
import ./household
import ./ledger
import ./state { Order, State }
import ./terms

export query mine(user: User, db: State, person_id: Text? = none) -> Choices {
  ledger.order(db, access.own(db, user, person_id)).choices
}

export mutation save(
  user: User,
  edit db: State,
  change: Edit<Choices>,
  person_id: Text? = none,
) -> Choices {
  person = access.own(db, user, person_id)
  household.check_not_removed(db, person.owner)
  var order = ledger.order(db, person)
  order.choices = change.over(order.choices)
  db.orders.put(person.owner, Private(person.owner, order))
  order.choices
}

// Only a resting order can be resumed, or anyone could wipe out their first two misses.
export mutation resume(user: User, edit db: State, person_id: Text? = none) {
  spec id = person_id else user.id
  claim succeeds
    == (terms.member_of(old db, id) == user.id
      and not terms.is_removed(old db, id)
      and terms.rests(old db, id))
  claim if succeeds {
    every day: Date { not terms.is_miss(db, id, day) }
  }

  claim if succeeds { terms.is_fresh_start(old db, db, id) }

  person = access.own(db, user, person_id)
  household.check_not_removed(db, person.owner)
  if not ledger.is_resting(db, person) { fail calls.invalid("Your order isn't resting.") }
  resumed = Order {
    ..ledger.order(db, person),
    resumed_after: ledger.missed_days(db, person).last(),
  }

  db.orders.put(person.owner, Private(person.owner, resumed))
}
