// Days that a member says ahead of time that someone won't come. Nothing is cooked for them then.
import calls
import server/backend { Now, User }
import server/private_rows { Private }
import ../share/span { Span }
import ./access
import ./calendar
import ./household
import ./ledger
import ./state { State }

// `going` has the ids of those who'll be away, and with none it's the member alone.
export mutation add(user: User, edit db: State, now: Now, span: Span, going: List<Text>? = none) {
  today = calendar.today(db, now)
  days = calendar.days_ahead(span, today)

  // The cook may be at work already, so today's portion is given up to someone else instead.
  if span.first == today {
    fail calls.invalid("Start from tomorrow. For today, give up your portion instead.")
  }

  // A change of time zone can move today back, to before a morning that has been started.
  if days.any(day => db.morning(day).stage is not :planned) {
    fail calls.invalid("That morning has already been started.")
  }

  ids = going else [copy user.id]
  if ids.is_empty() { fail calls.invalid("Choose who's going.") }
  for id in ids {
    person = access.own(db, user, id)
    household.check_not_removed(db, id)
    var order = ledger.order(db, person)
    order.away.retain(day => day >= today and not days.has(day))
    order.away = (order.away + days).sorted()
    db.orders.put(id, Private(id, order))
  }
}

export mutation cancel(user: User, edit db: State, span: Span, person_id: Text? = none) {
  person = access.own(db, user, person_id)
  household.check_not_removed(db, person.owner)
  var order = ledger.order(db, person)
  order.away.retain(day => day < span.first or day > span.last)
  db.orders.put(person.owner, Private(person.owner, order))
}
