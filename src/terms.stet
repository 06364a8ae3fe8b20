// What the words in NOTES.md's rules mean, in terms of the saved rows. Only claims use these. They
// don't call the code that they judge, so keep them apart from it, however alike they look.
import time { Date }
import server/private_rows
import ../share/menu { Dish }
import ./state { Order, Portion, State }

// Whose household the person is in.
pub spec fn member_of(db: State, person_id: Str) -> Str {
  if db.relatives.row(person_id) is some(relative) { relative.member_id } else { person_id }
}

pub spec fn is_removed(db: State, person_id: Str) -> Bool {
  db.relatives.row(person_id) is some(relative) and relative.is_removed
}

pub spec fn has_left(db: State, person_id: Str) -> Bool {
  is_removed(db, person_id) or db.leavers.row(member_of(db, person_id)) is not none
}

pub spec fn portion(db: State, person_id: Str, day: Date) -> Portion? {
  db.portions.row((person_id, day))?.read(private_rows.read_as(person_id))
}

pub spec fn order(db: State, person_id: Str) -> Order {
  db.orders.row(person_id)?.read(private_rows.read_as(person_id)) else Order {}
}

// Whether the person has neither resumed nor collected a breakfast since that day.
pub spec fn is_in_run(db: State, person_id: Str, day: Date) -> Bool {
  not (order(db, person_id).resumed_after is some(resumed) and day <= resumed)
    and every later: Date {
      if day < later { portion(db, person_id, later)?.status != :collected }
    }
}

// Whether the person left that day's breakfast uncollected at closing, and that still counts.
pub spec fn is_miss(db: State, person_id: Str, day: Date) -> Bool {
  portion(db, person_id, day)?.status == :waiting
    and db.mornings.row(day)?.stage is some(:closed | :cleared)
    and is_in_run(db, person_id, day)
}

pub spec fn has_same_misses(before: State, after: State) -> Bool {
  every person_id: Text {
    every day: Date {
      is_miss(before, person_id, day) == is_miss(after, person_id, day)
    }
  }
}

// Whether these are all of those days, oldest first.
pub spec fn are_misses(db: State, person_id: Str, days: [Date]) -> Bool {
  (every day: Date { days.has(day) == is_miss(db, person_id, day) }) and every i in 0..days.size {
    every j in 0..i { days[j] < days[i] }
  }
}

// An order rests after three uncollected breakfasts in a row. No other kind of day is mentioned, so
// one that was given up, or when the kitchen was closed, is ignored.
pub spec fn rests(db: State, person_id: Str) -> Bool {
  opaque
  any first: Date {
    any second: Date {
      any third: Date {
        first < second < third
          and is_miss(db, person_id, first)
          and is_miss(db, person_id, second)
          and is_miss(db, person_id, third)
      }
    }
  }
}

// Whether this person's order was resting, and they now have no misses. Others keep theirs.
pub spec fn is_fresh_start(before: State, after: State, person_id: Str) -> Bool {
  rests(before, person_id) and every id: Text {
    every day: Date {
      is_miss(after, id, day) == (id != person_id and is_miss(before, id, day))
    }
  }
}

// The dish that the person's order asks for on that day, unless the kitchen is closed, they're
// away, resting or removed, or they already have a portion.
pub spec fn dish_due(db: State, person_id: Str, day: Date) -> Dish? {
  is_due = db.church.weekdays.has(day.weekday())
    and db.closures.row(day) is none
    and not order(db, person_id).away.has(day)
    and not rests(db, person_id)
    and not is_removed(db, person_id)
    and db.portions.row((person_id, day)) is none
  if is_due { order(db, person_id).choices.week[day.weekday() - 1] } else { none }
}

// Whether the person is being kept the dish that was due to them, if any was and they haven't left.
pub spec fn keeps_due(before: State, after: State, person_id: Str, day: Date) -> Bool {
  if not has_left(before, person_id) and dish_due(before, person_id, day) is some(dish) {
    portion(after, person_id, day) == Portion { day, dish, status: :waiting }
  }
}

pub spec fn keeps_all_due(before: State, after: State, day: Date) -> Bool {
  every person_id: Text { keeps_due(before, after, person_id, day) }
}

// The dish of the person's portion that day, if that's due or waiting.
pub spec fn dish_to_come(db: State, person_id: Str, day: Date) -> Dish? {
  if db.morning(day).stage is not :serving { return dish_due(db, person_id, day) }
  if portion(db, person_id, day) is some(kept) and kept.status is :waiting {
    kept.dish
  } else {
    none
  }
}

// Whether every portion that was collected or given up is just as it was.
pub spec fn keeps_settled(before: State, after: State) -> Bool {
  every person_id: Text {
    every day: Date {
      if portion(before, person_id, day)?.status is some(:collected | :given_up) {
        portion(after, person_id, day) == portion(before, person_id, day)
      }
    }
  }
}

pub spec fn others_keep_misses(before: State, after: State, person_ids: [Text]) -> Bool {
  every id: Text {
    every day: Date {
      if not person_ids.has(id) { is_miss(before, id, day) == is_miss(after, id, day) }
    }
  }
}

// A household is listed with its member first, and then by id.
pub spec fn comes_before(member_id: Str, a: Str, b: Str) -> Bool {
  b != member_id and (a == member_id or a < b)
}

pub spec fn are_in_order(member_id: Str, ids: [Text]) -> Bool {
  every i in 0..ids.size {
    every j in 0..i { comes_before(member_id, ids[j], ids[i]) }
  }
}
