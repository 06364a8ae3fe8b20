// Days that a member says ahead of time they won't come. Nothing is cooked for them then.
import calls
import server/backend { Now, User }
import server/private_rows { Private }
import ../share/span { Span }
import ./access
import ./calendar
import ./ledger
import ./state { State }

export mutation add(user: User, edit db: State, now: Now, span: Span) {
  today = calendar.today(db, now)
  days = calendar.days_ahead(span, today)

  // The cook may be at work already, so today's portion is given up to someone else instead.
  if span.first == today {
    fail calls.invalid("Start from tomorrow. For today, give up your portion instead.")
  }

  // A change of time zone can move today back, to before a morning that has been started.
  if days.any(day => db.morning(day).stage is not :planned) {
    fail calls.invalid("That morning has already been started.")
  }

  var order = ledger.order(db, access.own(db, user, none))
  spec was_away = order.away
  order.away.retain(day => day >= today and not days.has(day))
  order.away = (order.away + days).sorted()
  prove every day in order.away { was_away.has(day) or db.morning(day).stage is :planned }
  db.orders.put(user.id, Private(user.id, order))
}

export mutation cancel(user: User, edit db: State, span: Span) {
  var order = ledger.order(db, access.own(db, user, none))
  order.away.retain(day => day < span.first or day > span.last)
  db.orders.put(user.id, Private(user.id, order))
}
