// The portions that nobody is waiting for, which volunteers hand to whoever else has come.
import calls { Seen }
import time { Date }
import server/backend { Now, Staff }
import ../share/menu { Dish }
import ./calendar
import ./morning { Morning }
import ./state { State }

export mutation hand_out(_: Staff, edit db: State, now: Now, day: Date, dish: Dish) {
  claim if succeeds { day == calendar.today(old db, now) }

  var counted = on_the_counter(db, now, day)
  counted.hand_out(dish)
  db.mornings.put(day, counted)
}

// This is for a press by mistake. It takes the count that the volunteer saw, so that if two of them
// undo the same mistake, a portion that's really gone isn't offered again.
export mutation undo_hand_out(
  _: Staff,
  edit db: State,
  now: Now,
  day: Date,
  dish: Dish,
  handed_out: Seen<Int>,
) {
  claim if succeeds { day == calendar.today(old db, now) }

  var counted = on_the_counter(db, now, day)
  handed_out.check_unchanged(counted.batch(dish).handed_out)
  counted.undo_hand_out(dish)
  db.mornings.put(day, counted)
}

// For when the pot goes further than the orders, or a late tick finds nothing left over.
export mutation add(_: Staff, edit db: State, now: Now, day: Date, dish: Dish) {
  var counted = open_to_correction(db, now, day)
  counted.add_spare(dish)
  db.mornings.put(day, counted)
}

export mutation remove(_: Staff, edit db: State, now: Now, day: Date, dish: Dish) {
  var counted = open_to_correction(db, now, day)
  counted.remove_spare(dish)
  db.mornings.put(day, counted)
}

// Returns the morning if what was cooked for it may be changed. After closing, that lasts as long
// as its ticks can be corrected.
fn open_to_correction(db: State, now: Moment, day: Date) -> Morning {
  counted = db.morning(day)
  if not counted.stage.is_after_closing() { return on_the_counter(db, now, day) }
  if db.latest_started() != day {
    fail calls.invalid("What was cooked can only be corrected until the next morning starts.")
  }

  counted
}

// Returns the morning if its food is out.
fn on_the_counter(db: State, now: Moment, day: Date) -> Morning {
  counted = db.morning(day)
  if day != calendar.today(db, now) or counted.stage is not :serving | :closed {
    fail calls.invalid("That morning's food isn't on the counter.")
  }

  counted
}
