// Days that a member says ahead of time that someone won't come. Nothing is cooked for them then.
import calls
import time { Date }
import server/backend { Now, User }
import server/private_rows { Private }
import ../share/span { Span }
import ./access
import ./calendar
import ./household
import ./ledger
import ./state { Order, State }
import ./terms

// `going` has the ids of those who'll be away, and with none it's the member alone.
export mutation add(user: User, edit db: State, now: Now, span: Span, going: List<Text>? = none) {
  today = calendar.today(db, now)
  days = calendar.days_ahead(span, today)

  // The cook may be at work already, so today's portion is given up to someone else instead.
  if span.first == today {
    fail calls.invalid("Start from tomorrow. For today, give up your portion instead.")
  }

  // A change of time zone can move today back, to before a morning that has been started.
  if days.any(day => db.morning(day).stage is not :planned) {
    fail calls.invalid("That morning has already been started.")
  }

  ids = Set.of(going else [copy user.id]).into_list()  // A caller could repeat one many times.
  if ids.is_empty() { fail calls.invalid("Choose who's going.") }
  access.check_all_own(db, user, ids)
  if ids.any(id => db.is_removed(id)) { fail household.was_removed() }
  skip_for_each(user, edit db, ids, days, today)
}

fn skip_for_each(user: User, edit db: State, ids: [Text], days: [Date], today: Date) {
  claim only_skips(old db, db, days)
  claim every id: Text {
    identical(
      db.orders.row(id),
      if ids.has(id) { row_once_away(old db, id, days, today) } else { (old db).orders.row(id) },
    )
  }

  changed =
    ids.map(id => skipping(ledger.order(db, access.in_household(db, user, id)), days, today))
  for i, id in ids {
    invariant only_skips(old db, db, days)
    invariant every it: Text {
      identical(db.orders.row(it), (old db).orders.row(it))
        or (ids.has(it) and identical(db.orders.row(it), row_once_away(old db, it, days, today)))
    }

    invariant every it in ids[..i] {
      identical(db.orders.row(it), row_once_away(old db, it, days, today))
    }

    prove identical(changed[i], skipping(terms.order(old db, id), days, today))
    db.orders.put(id, Private(id, changed[i]))
  }
}

// Whether no order has been resumed, or is away on any new day but these.
spec fn only_skips(before: State, after: State, days: [Date]) -> Bool {
  every id: Text {
    (was, now) = (terms.order(before, id), terms.order(after, id))
    now.resumed_after == was.resumed_after
      and every day in now.away { was.away.has(day) or days.has(day) }
  }
}

spec fn row_once_away(before: State, id: Str, days: [Date], today: Date) -> Private<Order>? {
  some(Private(id, skipping(terms.order(before, id), days, today)))
}

fn skipping(order: Order, days: [Date], today: Date) -> Order {
  claim result.resumed_after == order.resumed_after
  claim every day in result.away { order.away.has(day) or days.has(day) }

  kept = order.away.filter(day => day >= today and not days.has(day))
  Order { ..order, away: (kept + days).sorted() }
}

export mutation cancel(user: User, edit db: State, span: Span, person_id: Text? = none) {
  person = access.own(db, user, person_id)
  household.check_not_removed(db, person.owner)
  var order = ledger.order(db, person)
  order.away.retain(day => day < span.first or day > span.last)
  db.orders.put(person.owner, Private(person.owner, order))
}
