// What a member does about today's breakfasts. With no `person_id`, it's their own.
import calls
import time { Date }
import server/backend { Now, User }
import server/private_rows { Reader }
import ./access
import ./calendar
import ./ledger
import ./state { Portion, State }

// The portion is cooked all the same, and is spare. The page names the day that it's showing, so
// that one left open overnight can't give up the wrong breakfast.
export mutation give_up(user: User, edit db: State, now: Now, day: Date, person_id: Text? = none) {
  check_is_open(db, now, day)
  person = access.own(db, user, person_id)
  if db.morning(day).stage is :serving {
    return ledger.change_status(edit db, person, day, :waiting, :given_up)
  }

  dish = ledger.dish_due(db, person, day)
    else fail calls.invalid("You have no portion to give up today.")
  ledger.add_portion(edit db, person.owner, Portion { day, dish, status: :given_up })
}

// Gives up each of the household's portions that's due or waiting, and leaves the rest alone.
export mutation give_up_all(user: User, edit db: State, now: Now, day: Date) {
  check_is_open(db, now, day)
  ids = db.household(user.id).filter(id => is_to_come(db, access.own(db, user, id), day))
  if ids.is_empty() { fail calls.invalid("You have no portion to give up today.") }
  for id in ids { give_up(user, edit db, now, day, person_id: id) }
}

fn is_to_come(db: State, person: Reader, day: Date) -> Bool {
  if db.morning(day).stage is :serving {
    return ledger.portion(db, person, day)?.status == :waiting
  }

  ledger.dish_due(db, person, day) is not none
}

export mutation take_back(
  user: User,
  edit db: State,
  now: Now,
  day: Date,
  person_id: Text? = none,
) {
  check_is_open(db, now, day)
  person = access.own(db, user, person_id)
  if db.morning(day).stage is :serving {
    ledger.change_status(edit db, person, day, :given_up, :waiting)
  } else {
    // The person's order decides again what's cooked for them.
    ledger.remove_given_up(edit db, person, day)
  }
}

fn check_is_open(db: State, now: Moment, day: Date) {
  if day != calendar.today(db, now) { fail calls.invalid("That isn't today's breakfast any more.") }
  if db.morning(day).stage is not :planned | :serving {
    fail calls.invalid("This morning is over, so it's too late to change that.")
  }
}
