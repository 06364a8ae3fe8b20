// What a member does about today's breakfasts. With no `person_id`, it's their own.
part breakfast_specs

import calls
import time { Date }
import server/backend { Now, User }
import server/private_rows { Private, Reader }
import ../share/menu { Dish }
import ./access
import ./calendar
import ./ledger
import ./state { Portion, State }
import ./terms

// The portion is cooked all the same, and is spare. The page names the day that it's showing, so
// that one left open overnight can't give up the wrong breakfast.
export mutation give_up(user: User, edit db: State, now: Now, day: Date, person_id: Text? = none) {
  check_is_open(db, now, day)
  person = access.own(db, user, person_id)
  if db.morning(day).stage is :serving {
    ledger.change_status(edit db, person, day, :waiting, :given_up)
  } else {
    dish = ledger.dish_due(db, person, day)
      else fail calls.invalid("You have no portion to give up today.")
    ledger.add_portion(edit db, person.owner, Portion { day, dish, status: :given_up })
  }

  proof state.following_is_counted(old db, db)
}

// Gives up each of the household's portions that's due or waiting, and leaves the rest alone.
export mutation give_up_all(user: User, edit db: State, now: Now, day: Date) {
  claim if succeeds { (old db).morning(day).stage is :planned | :serving }
  claim if succeeds { has_given_up_all(old db, db, user.id, day) }
  claim if succeeds { terms.keeps_settled(old db, db) }
  claim if succeeds { terms.has_same_misses(old db, db) }

  // The rules' proofs know only what's claimed here.
  claim if succeeds { only_gives_up(old db, db, user.id, day) }
  claim if succeeds { state.changes_only_portions(old db, db, day) }
  claim if succeeds { state.is_counted(old db, db, :porridge, :cooked) }
  claim if succeeds { state.is_counted(old db, db, :porridge, :waiting) }
  claim if succeeds { state.is_counted(old db, db, :porridge, :collected) }
  claim if succeeds { state.is_counted(old db, db, :rolls, :cooked) }
  claim if succeeds { state.is_counted(old db, db, :rolls, :waiting) }
  claim if succeeds { state.is_counted(old db, db, :rolls, :collected) }

  check_is_open(db, now, day)
  portions = portions_to_come(db, user, day)
  if portions.is_empty() { fail calls.invalid("You have no portion to give up today.") }
  if db.morning(day).stage is :serving {
    give_up_waiting(user, edit db, day, portions)
  } else {
    give_up_due(user, edit db, day, portions)
  }

  proof state.following_is_counted(old db, db)
  proof giving_up_is_no_miss(old db, db, user.id, day)
}

// Returns each person of the household whose portion is due or waiting, and their dish.
pub fn portions_to_come(db: State, user: User, day: Date) -> List<(Text, Dish)> {
  claim are_to_come(db, user.id, day, result)

  db.household(user.id).filter_map(id => {
    dish_to_come(db, access.in_household(db, user, id), day).map(dish => (copy id, dish))
  })
}

fn dish_to_come(db: State, person: Reader, day: Date) -> Dish? {
  claim result == terms.dish_to_come(db, person.owner, day)

  if db.morning(day).stage is not :serving { return ledger.dish_due(db, person, day) }
  kept = try ledger.portion(db, person, day)
  if kept.status is :waiting { kept.dish } else { none }
}

fn give_up_waiting(user: User, edit db: State, day: Date, portions: [(Text, Dish)]) {
  proved require db.morning(day).stage is :serving and are_to_come(db, user.id, day, portions)
  claim succeeds
  claim state.changes_only_portions(old db, db, day) and has_freed(old db, db, day, portions)
  claim has_given_up_all(old db, db, user.id, day)

  for done, (id, _) in portions {
    invariant state.changes_only_portions(old db, db, day)
    invariant has_freed(old db, db, day, portions[..done])
    invariant is_giving_up(old db, db, user.id, day)
    invariant every it in portions[..done] { terms.portion(db, it.0, day)?.status == :given_up }
    invariant every it in portions[done..] {
      terms.portion(db, it.0, day) == terms.portion(old db, it.0, day)
    }

    ledger.change_status(edit db, access.in_household(db, user, id), day, :waiting, :given_up)
  }
}

fn give_up_due(user: User, edit db: State, day: Date, portions: [(Text, Dish)]) {
  proved require db.morning(day).stage is :planned and are_to_come(db, user.id, day, portions)
  claim state.changes_only_portions(old db, db, day) and has_freed(old db, db, day, portions)
  claim has_given_up_all(old db, db, user.id, day)

  for done, (id, dish) in portions {
    invariant state.changes_only_portions(old db, db, day)
    invariant has_freed(old db, db, day, portions[..done])
    invariant is_giving_up(old db, db, user.id, day)
    invariant every it in portions[..done] { db.portions.row((it.0, day)) is not none }

    ledger.add_portion(edit db, id, Portion { day, dish, status: :given_up })
  }
}

export mutation take_back(
  user: User,
  edit db: State,
  now: Now,
  day: Date,
  person_id: Text? = none,
) {
  check_is_open(db, now, day)
  person = access.own(db, user, person_id)
  if db.morning(day).stage is :serving {
    ledger.change_status(edit db, person, day, :given_up, :waiting)
  } else {
    // The person's order decides again what's cooked for them.
    ledger.remove_given_up(edit db, person, day)
  }
}

export mutation switch_dish(
  user: User,
  edit db: State,
  now: Now,
  day: Date,
  dish: Dish,
  person_id: Text? = none,
) {
  spec id = person_id else user.id
  claim succeeds
    == (terms.member_of(old db, id) == user.id
      and day == calendar.today(old db, now)
      and can_switch(old db, id, day, dish))
  claim if succeeds { has_switched(old db, db, id, day, dish) }

  switch_for(edit db, now, access.own(db, user, person_id), day, dish)
}

// Volunteers use this too, for someone who asks at the counter.
pub fn switch_for(edit db: State, now: Moment, person: Reader, day: Date, dish: Dish) {
  check_is_open(db, now, day)
  if db.morning(day).stage is :planned { fail calls.invalid("That morning hasn't been started.") }
  ledger.change_dish(edit db, person, day, dish)
}

fn check_is_open(db: State, now: Moment, day: Date) {
  if day != calendar.today(db, now) { fail calls.invalid("That isn't today's breakfast any more.") }
  if db.morning(day).stage is not :planned | :serving {
    fail calls.invalid("This morning is over, so it's too late to change that.")
  }
}
