// What a member sees of their household's breakfasts.
import time { Date, TimeOfDay }
import server/backend { Now, User }
import server/private_rows { Reader }
import ../share/menu { Dish }
import ../share/span { Span }
import ./access
import ./calendar
import ./ledger
import ./record { Entry, Outcome }
import ./state { State }
import ./terms

// Where a person stands on one day.
pub type Standing =
  | kitchen_closed(reason: Text)
  | no_order
  | resting
  | away(may_come: Bool)
  | too_late  // The morning was started before their order counted.
  | ordered(Dish)
  | cooked(Dish, Outcome)

pub data Upcoming { key day: Date, standing: Standing }

// `missed` has the days that count toward a rest, oldest first, and `record` is newest first.
pub data Overview {
  key person_id: Text,
  name: Text,
  is_relative: Bool,
  is_removed: Bool,
  today: Date,
  serves_at: TimeOfDay,
  standing: Standing,
  may_take_back: Bool,
  may_switch: Bool,
  has_order: Bool,
  is_resting: Bool,
  missed: List<Date>,
  record: List<Entry>,
  upcoming: List<Upcoming>,
  away: List<Span>,
}

pub const record_size = 7

export query mine(user: User, db: State, now: Now, person_id: Text? = none) -> Overview {
  overview_of(db, access.own(db, user, person_id), calendar.today(db, now))
}

export query household(user: User, db: State, now: Now) -> List<Overview> {
  today = calendar.today(db, now)
  people_shown(db, user, today).map(id => overview_of(db, access.in_household(db, user, id), today))
}

// Gives the member first. Someone who's removed stays for as long as they have a portion today, so
// that it can still be given up.
pub fn people_shown(db: State, user: User, today: Date) -> List<Text> {
  claim terms.are_in_order(user.id, result)
  claim every id: Text {
    result.has(id)
      == (terms.member_of(db, id) == user.id
        and (not terms.is_removed(db, id) or db.portions.row((id, today)) is not none))
  }

  db.household(user.id).filter(id => not db.is_removed(id) or db.portions.has((id, today)))
}

pub fn overview_of(db: State, person: Reader, today: Date) -> Overview {
  order = ledger.order(db, person)
  Overview {
    person_id: person.owner,
    name: db.name_of(person.owner),
    is_relative: db.relatives.has(person.owner),
    is_removed: db.is_removed(person.owner),
    today,
    serves_at: db.church.serves_at,
    standing: standing(db, person, today),
    may_take_back: may_take_back(db, person, today),
    may_switch: may_switch(db, person, today),
    has_order: not order.choices.is_empty(),
    is_resting: ledger.is_resting(db, person),
    missed: ledger.missed_days(db, person),
    record: ledger.latest_entries(db, person, record_size)
      .filter(entry => entry.outcome is not :waiting),
    upcoming: week_ahead(db, person, today),
    away: span.spans_of(order.away.filter(day => day > today)),
  }
}

// Gives only the days that the person has an order for.
fn week_ahead(db: State, person: Reader, today: Date) -> List<Upcoming> {
  choices = ledger.order(db, person).choices
  calendar.days_from(today, 8)
    .filter(day => day > today and db.church.serves_on(day) and choices.dish_on(day) is not none)
    .map(day => Upcoming { day, standing: standing(db, person, day) })
}

fn standing(db: State, person: Reader, day: Date) -> Standing {
  if db.has_no_breakfast(day) { return :kitchen_closed(db.closures.get(day) else "") }
  if ledger.portion(db, person, day) is some(portion) {
    return :cooked(portion.dish, ledger.entry(db, portion).outcome)
  }

  order = ledger.order(db, person)
  dish = order.choices.dish_on(day) else return :no_order
  if ledger.is_resting(db, person) { return :resting }

  is_counting = db.morning(day).stage is :planned
  if order.away.has(day) { return :away(may_come: is_counting) }
  if is_counting { :ordered(dish) } else { :too_late }
}

fn may_take_back(db: State, person: Reader, day: Date) -> Bool {
  portion = ledger.portion(db, person, day) else return false
  counted = db.morning(day)
  portion.status is :given_up
    and not db.has_no_breakfast(day)
    and counted.stage is :planned | :serving
    and counted.spare(portion.dish) > 0
    and not ledger.is_resting(db, person)
}

fn may_switch(db: State, person: Reader, day: Date) -> Bool {
  portion = ledger.portion(db, person, day) else return false
  counted = db.morning(day)
  portion.status is :waiting
    and counted.stage is :serving
    and counted.spare(portion.dish.other()) > 0
}
