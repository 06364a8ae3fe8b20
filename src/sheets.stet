// A morning's list, as the volunteers see it.
import time { Date }
import server/backend { Now, Request, Staff }
import ../share/menu { Dish }
import ./access
import ./calendar
import ./kitchen
import ./ledger
import ./morning { Morning, Stage }
import ./namesakes
import ./record { Outcome }
import ./state { database, Portion, State }

// The numbers on one dish's card.
pub data DishFigures { key dish: Dish, cooked: Int, collected: Int, handed_out: Int, spare: Int }

// `email` is only given if their name is shared. `misses` is how many the person has missed in a
// row, as things stand now.
pub data Line {
  key person_id: Text,
  member_id: Text,
  name: Text,
  comes_with: Text?,
  email: Text?,
  note: Text,
  dish: Dish,
  outcome: Outcome,
  misses: Int,
}

// For a morning that hasn't started, this is what starting it would give. `household_names` has,
// by member, the names that find their household's lines.
pub data Sheet {
  day: Date,
  today: Date,
  stage: Stage,
  is_kitchen_open: Bool,
  is_latest: Bool,
  counts: List<DishFigures>,
  lines: List<Line>,
  household_names: Map<Text, List<Text>>,
}

// With no day, this gives the morning that needs the volunteers. That's today's, unless an earlier
// one was left open.
export query sheet(request: Request, staff: Staff, now: Now, asked: Date?) -> Sheet {
  accounts = database.members().list().items
  database.read(
    request,
    db => sheet_of(db, staff, now, asked, namesakes.emails(db, staff, accounts)),
  )
}

fn sheet_of(db: State, staff: Staff, now: Moment, asked: Date?, emails: Map<Text, Text>) -> Sheet {
  (today, latest) = (calendar.today(db, now), db.latest_started())
  left_open = if latest is some(it) and db.morning(it).stage is :serving { latest } else { none }
  day = asked else left_open else today

  due = if day < today { [] } else { kitchen.orders_due(db, staff, day) }
  var lines =
    due.map(((id, dish)) => line(db, staff, emails, id, Portion { day, dish, status: :waiting }))
  for person_id in db.people_served(day) {
    portion = ledger.portion(db, access.for_volunteer(staff, person_id), day) else continue
    lines.push(line(db, staff, emails, person_id, portion))
  }

  Sheet {
    day,
    today,
    stage: db.morning(day).stage,
    is_kitchen_open: db.is_kitchen_open(day),
    is_latest: latest == day,
    counts: figures_of(
      if day < today { db.morning(day) } else { kitchen.expected_morning(db, staff, day) }
    ),
    household_names: household_names(db, lines),
    lines,
  }
}

// Someone who has no line may still be asked for, unless they've been removed.
fn household_names(db: State, lines: [Line]) -> Map<Text, List<Text>> {
  var names = Map<Text, List<Text>>()
  for line in lines {
    if not names.has(line.member_id) {
      names[line.member_id] = db.current_household(line.member_id).map(id => db.name_of(id))
    }

    if db.is_removed(line.person_id) { names[line.member_id].push(line.name) }
  }

  names
}

fn figures_of(counted: Morning) -> List<DishFigures> {
  Dish.all.map(dish => {
    batch = counted.batch(dish)
    DishFigures {
      dish,
      cooked: batch.cooked,
      collected: batch.collected,
      handed_out: batch.handed_out,
      spare: counted.spare(dish),
    }
  })
}

fn line(
  db: State,
  staff: Staff,
  emails: Map<Text, Text>,
  person_id: Str,
  portion: Portion,
) -> Line {
  person = access.for_volunteer(staff, person_id)
  Line {
    person_id,
    member_id: db.member_of(person_id),
    name: db.name_of(person_id),
    comes_with: db.comes_with(person_id),
    email: emails.get(person_id),
    note: ledger.order(db, person).choices.note,
    dish: portion.dish,
    outcome: ledger.entry(db, portion).outcome,
    misses: ledger.misses(db, person),
  }
}
