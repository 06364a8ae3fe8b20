// What giving up all of a household's portions, and switching a dish, are proved to do.
part of breakfast

// Whether these are just the household's portions that are due or waiting, in order.
pub spec fn are_to_come(db: State, member_id: Str, day: Date, portions: [(Text, Dish)]) -> Bool {
  (every (id, dish) in portions {
    terms.member_of(db, id) == member_id and terms.dish_to_come(db, id, day) == dish
  })
    and (every i in 0..portions.size {
      every j in 0..i { terms.comes_before(member_id, portions[j].0, portions[i].0) }
    })
    and every id: Text {
      if terms.member_of(db, id) == member_id and terms.dish_to_come(db, id, day) is not none {
        any it in portions { it.0 == id }
      }
    }
}

// Whether each of those is now given up, and no other portion has changed.
spec fn has_given_up_all(before: State, after: State, member_id: Str, day: Date) -> Bool {
  every key: (Text, Date) {
    identical(after.portions.row(key), row_once_given_up(before, member_id, day, key))
  }
}

spec fn is_giving_up(before: State, after: State, member_id: Str, day: Date) -> Bool {
  every key: (Text, Date) {
    identical(after.portions.row(key), before.portions.row(key))
      or identical(after.portions.row(key), row_once_given_up(before, member_id, day, key))
  }
}

spec fn row_once_given_up(
  before: State,
  member_id: Str,
  day: Date,
  key: (Text, Date),
) -> Private<Portion>? {
  if key.1 == day
      and terms.member_of(before, key.0) == member_id
      and terms.dish_to_come(before, key.0, day) is some(dish) {
    some(Private(key.0, Portion { day, dish, status: :given_up }))
  } else {
    before.portions.row(key)
  }
}

// The part of that which the rules need.
spec fn only_gives_up(before: State, after: State, member_id: Str, day: Date) -> Bool {
  every key: (Text, Date) {
    identical(after.portions.row(key), before.portions.row(key))
      or (key.1 == day
        and terms.member_of(before, key.0) == member_id
        and terms.portion(after, key.0, day) is some(now)
        and now.day == day
        and now.status is :given_up
        and if before.morning(day).stage is :serving {
          terms.portion(before, key.0, day) is some(was)
            and was.status is :waiting
            and was.dish == now.dish
        } else {
          before.portions.row(key) is none and terms.dish_due(before, key.0, day) == now.dish
        })
  }
}

// Whether the spares have gone up by just these portions.
spec fn has_freed(before: State, after: State, day: Date, portions: [(Text, Dish)]) -> Bool {
  (was, now) = (before.morning(day), after.morning(day))
  now.spare(:porridge) == was.spare(:porridge) + portions.count(it => it.1 is :porridge)
    and now.spare(:rolls) == was.spare(:rolls) + portions.count(it => it.1 is :rolls)
}

proof fn giving_up_is_no_miss(before: State, after: State, member_id: Str, day: Date) {
  require before.morning(day).stage is :planned | :serving, identical(before.orders, after.orders)
  require state.changes_only_portions(before, after, day),
    has_given_up_all(before, after, member_id, day)

  claim terms.has_same_misses(before, after)

  prove every id: Text {
    every it: Date {
      (terms.portion(before, id, it)?.status == :collected)
        == (terms.portion(after, id, it)?.status == :collected)
    }
  }
}

// ## Switching dishes

// Whether the morning is being served, the person is waiting for another dish, and this is spare.
pub spec fn can_switch(db: State, person_id: Str, day: Date, dish: Dish) -> Bool {
  db.morning(day).stage is :serving
    and terms.portion(db, person_id, day) is some(kept)
    and kept.status is :waiting
    and kept.dish != dish
    and db.morning(day).spare(dish) > 0
}

// Whether they're now waiting for this dish, and have swapped their old one for a spare of it.
pub spec fn has_switched(
  before: State,
  after: State,
  person_id: Str,
  day: Date,
  dish: Dish,
) -> Bool {
  terms.portion(after, person_id, day) == Portion { day, dish, status: :waiting }
    and after.portions.differs_only_at(before.portions, (Text(person_id), day))
    and every it: Dish {
      after.morning(day).spare(it) - before.morning(day).spare(it)
        == if it == dish { -1 } else { 1 }
    }
}
