// What volunteers look back over: every standing order, and the mornings that have been served.
import fields
import time { Date }
import server/backend { Request, Staff }
import ../share/menu { Dish, Week }
import ./access
import ./ledger
import ./morning { Morning }
import ./namesakes
import ./state { database, State }

pub type OrderState = active | missing | resting

// `email` is only given if their name is shared. `missed` has the days that count toward a rest,
// oldest first.
pub data ListedOrder {
  id: Text,
  member_id: Text,
  name: Text,
  comes_with: Text?,
  email: Text?,
  note: Text,
  week: Week,
  state: OrderState,
  missed: List<Date>,
}

pub ListedOrder is fields.Fields

export query orders(request: Request, staff: Staff) -> List<ListedOrder> {
  accounts = database.members().list().items
  database.read(request, db => {
    emails = namesakes.emails(db, staff, accounts)
    db.people_ordering().filter_map(id => listed_order(db, staff, emails, id))
  })
}

// Returns none for an order that has had every day taken off.
fn listed_order(db: State, staff: Staff, emails: Map<Text, Text>, id: Str) -> ListedOrder? {
  person = access.for_volunteer(staff, id)
  choices = ledger.order(db, person).choices
  if choices.is_empty() { return none }

  missed = ledger.missed_days(db, person)
  state: OrderState = if ledger.is_resting(db, person) {
    :resting
  } else if missed.is_empty() {
    :active
  } else {
    :missing
  }

  ListedOrder {
    id,
    member_id: db.member_of(id),
    name: db.name_of(id),
    comes_with: db.comes_with(id),
    email: emails.get(id),
    note: choices.note,
    week: choices.week,
    state,
    missed,
  }
}

// What was cooked is what was collected, handed out or left over. A missed portion is in one of the
// last two.
pub data PastMorning {
  day: Date,
  was_called_off: Bool,
  cooked: Int,
  collected: Int,
  handed_out: Int,
  left_over: Int,
  missed: Int,
}

pub PastMorning is fields.Fields

// About a year's worth, so that the work doesn't grow with the app's age.
const mornings_listed = 366

// Gives the newest first.
export query mornings(_: Staff, db: State) -> List<PastMorning> {
  latest = db.mornings.all().reversed().limit(mornings_listed).to_list()
  latest
    .filter(((_, counted)) => counted.stage is not :planned | :serving)
    .map(((day, counted)) => past_morning(day, counted))
}

fn past_morning(day: Date, counted: Morning) -> PastMorning {
  batches = [counted.porridge, counted.rolls]
  was_called_off = counted.stage is :called_off
  PastMorning {
    day,
    was_called_off,
    cooked: batches.sum(batch => batch.cooked),
    collected: batches.sum(batch => batch.collected),
    handed_out: batches.sum(batch => batch.handed_out),
    left_over: Dish.all.sum(dish => counted.spare(dish)),
    missed: if was_called_off { 0 } else { batches.sum(batch => batch.waiting) },
  }
}
