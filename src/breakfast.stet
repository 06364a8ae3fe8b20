// What a member does about today's breakfasts. With no `person_id`, it's their own.
import calls
import time { Date }
import server/backend { Now, User }
import ./access
import ./calendar
import ./ledger
import ./state { Portion, State }

// The portion is cooked all the same, and is spare. The page names the day that it's showing, so
// that one left open overnight can't give up the wrong breakfast.
export mutation give_up(user: User, edit db: State, now: Now, day: Date, person_id: Text? = none) {
  check_is_open(db, now, day)
  person = access.own(db, user, person_id)
  if db.morning(day).stage is :serving {
    return ledger.change_status(edit db, person, day, :waiting, :given_up)
  }

  dish = ledger.dish_due(db, person, day)
    else fail calls.invalid("You have no portion to give up today.")
  ledger.add_portion(edit db, person.owner, Portion { day, dish, status: :given_up })
}

export mutation take_back(
  user: User,
  edit db: State,
  now: Now,
  day: Date,
  person_id: Text? = none,
) {
  check_is_open(db, now, day)
  person = access.own(db, user, person_id)
  if db.morning(day).stage is :serving {
    ledger.change_status(edit db, person, day, :given_up, :waiting)
  } else {
    // The person's order decides again what's cooked for them.
    ledger.remove_given_up(edit db, person, day)
  }
}

fn check_is_open(db: State, now: Moment, day: Date) {
  if day != calendar.today(db, now) { fail calls.invalid("That isn't today's breakfast any more.") }
  if db.morning(day).stage is not :planned | :serving {
    fail calls.invalid("This morning is over, so it's too late to change that.")
  }
}
