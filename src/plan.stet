// The mornings to come: how much to cook on each, and when the kitchen is closed.
import calls
import fields
import time { Date }
import server/backend { Now, Staff }
import ../share/span { Span }
import ./calendar
import ./kitchen
import ./state { State }

pub type Reason = state.Reason

pub data PlannedDay { day: Date, is_open: Bool, porridge: Int, rolls: Int, total: Int }

pub PlannedDay is fields.Fields

pub data Closure { span: Span, reason: Text }

pub data Plan { today: Date, days: List<PlannedDay>, closures: List<Closure> }

const days_shown = 14

export query ahead(staff: Staff, db: State, now: Now) -> Plan {
  today = calendar.today(db, now)
  days = calendar.days_from(today, days_shown).filter(day => db.church.serves_on(day))
  Plan {
    today,
    days: days.map(day => planned_day(db, staff, day)),
    closures: closures_from(db, today),
  }
}

fn planned_day(db: State, staff: Staff, day: Date) -> PlannedDay {
  if db.has_no_breakfast(day) {
    return PlannedDay { day, is_open: false, porridge: 0, rolls: 0, total: 0 }
  }

  expected = kitchen.expected_morning(db, staff, day)
  (porridge, rolls) = (expected.porridge.cooked, expected.rolls.cooked)
  PlannedDay { day, is_open: true, porridge, rolls, total: Int(porridge) + rolls }
}

// Days in a row that have the same reason are one closure.
fn closures_from(db: State, today: Date) -> List<Closure> {
  var days_by_reason = Map<Text, List<Date>>()
  for (day, reason) in db.closures.all().from(today).to_list() {
    days_by_reason.get_or_insert(reason, []).push(day)
  }

  var closures = List<Closure>()
  for reason, days in days_by_reason {
    closures.append(span.spans_of(days).map(closed => Closure { span: closed, reason }))
  }

  closures.sorted_by(closure => closure.span.first)
}

export mutation close_kitchen(_: Staff, edit db: State, now: Now, closed: Span, reason: Reason) {
  for day in calendar.days_ahead(closed, calendar.today(db, now)) {
    invariant every it: Date {
      identical(db.closures.row(it), (old db).closures.row(it)) or db.morning(it).stage is :planned
    }

    if db.morning(day).stage is not :planned {
      fail calls.invalid("Today's morning has been started. Call it off on its own screen instead.")
    }

    db.closures.put(day, reason)
  }
}

export mutation reopen(_: Staff, edit db: State, now: Now, closed: Span) {
  for day in calendar.days_ahead(closed, calendar.today(db, now)) {
    invariant every it: Date {
      identical(db.closures.row(it), (old db).closures.row(it)) or db.closures.row(it) is none
    }

    db.closures.remove(day)
  }
}
