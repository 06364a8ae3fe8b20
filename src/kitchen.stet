// How volunteers run a morning: they start it, tick people off, and close it.
import calls
import time { Date }
import server/backend { Now, Staff, Tx }
import server/private_rows { Private, Reader }
import ../share/menu { Dish }
import ./access
import ./breakfast
import ./calendar
import ./ledger
import ./morning { Morning, Stage, Status }
import ./rest_mail
import ./state { Portion, State }
import ./terms

// Returns each person whom starting a morning would add a portion for, and their dish.
pub fn orders_due(db: State, staff: Staff, day: Date) -> List<(Text, Dish)> {
  claim if db.morning(day).stage is :planned { are_orders_due(db, day, result) }

  if db.morning(day).stage is not :planned { return [] }
  db.people_ordering().filter_map(person_id => {
    due = ledger.dish_due(db, access.for_volunteer(staff, person_id), day)
    due.map(dish => (copy person_id, dish))
  })
}

spec fn are_orders_due(db: State, day: Date, due: [(Text, Dish)]) -> Bool {
  (every (person_id, dish) in due {
    not terms.has_left(db, person_id) and terms.dish_due(db, person_id, day) == dish
  })
    and every person_id: Text {
      if not terms.has_left(db, person_id) and terms.dish_due(db, person_id, day) is not none {
        any it in due { it.0 == person_id }
      }
    }
}

// Returns a morning's counts, as they would be if it were started now.
pub fn expected_morning(db: State, staff: Staff, day: Date) -> Morning {
  var expected = db.morning(day)
  for (_, dish) in orders_due(db, staff, day) { expected.add_portion(dish, :waiting) }
  expected
}

// Fixes today's cooking count, and keeps a portion for each order in it.
export mutation start(staff: Staff, edit db: State, now: Now, day: Date) {
  claim if day == calendar.today(old db, now) and is_ready(old db, day) { succeeds }
  claim if succeeds { db.morning(day).stage is :serving }

  if day != calendar.today(db, now) { fail calls.invalid("Only today's morning can be started.") }
  if db.morning(day).stage is not :planned {
    fail calls.invalid("That morning has already been started.")
  }

  if not db.is_kitchen_open(day) { fail calls.invalid("The kitchen is closed that day.") }
  check_follows_latest(db, day)
  keep_portions(edit db, day, orders_due(db, staff, day))
  advance(edit db, day, :serving)
  proof state.following_is_counted(old db, db)
}

// Whether the kitchen is open, and every morning that has been started is earlier and is over.
spec fn is_ready(db: State, day: Date) -> Bool {
  db.is_kitchen_open(day) and every other: Date {
    db.morning(other).stage is :planned or (other < day and db.morning(other).stage is not :serving)
  }
}

fn keep_portions(edit db: State, day: Date, due: [(Text, Dish)]) {
  proved require db.morning(day).stage is :planned and are_orders_due(db, day, due)
  claim state.changes_only_portions(old db, db, day)
  claim terms.keeps_all_due(old db, db, day)
  claim every key: (Text, Date) {
    identical(db.portions.row(key), (old db).portions.row(key))
      or (key.1 == day
        and (old db).portions.row(key) is none
        and terms.portion(db, key.0, day)?.status == :waiting)
  }

  claim every key: (Text, Date) {
    identical(db.portions.row(key), row_once_started(old db, day, key))
  }

  for done, (person_id, dish) in due {
    invariant state.changes_only_portions(old db, db, day)
    invariant every key: (Text, Date) {
      identical(db.portions.row(key), (old db).portions.row(key))
        or identical(db.portions.row(key), row_once_started(old db, day, key))
    }

    invariant every it in due[..done] { db.portions.row((it.0, day)) is not none }

    ledger.add_portion(edit db, person_id, Portion { day, dish, status: :waiting })
  }
}

spec fn row_once_started(before: State, day: Date, key: (Text, Date)) -> Private<Portion>? {
  if key.1 == day
      and not terms.has_left(before, key.0)
      and terms.dish_due(before, key.0, day) is some(dish) {
    some(Private(key.0, Portion { day, dish, status: :waiting }))
  } else {
    before.portions.row(key)
  }
}

fn check_follows_latest(db: State, day: Date) {
  latest = db.latest_started() else return

  // A change of time zone can move today back.
  if latest > day {
    fail calls.invalid("A later morning has already been started.")
  }

  // Closing it may rest an order, which would change today's count.
  if db.morning(latest).stage is :serving { fail calls.invalid("Close the earlier morning first.") }
}

// Every press on a tile that changes a portion's status. `from` and `shown_dish` are what the tile
// showed. The page isn't told if a ticked portion had been given up, so it asks for every undo by
// `to: :waiting`.
export mutation mark(
  staff: Staff,
  edit db: State,
  edit tx: Tx,
  person_id: Text,
  day: Date,
  from: Status,
  to: Status,
  shown_dish: Dish? = none,
) {
  claim if succeeds { terms.others_keep_misses(old db, db, [person_id]) }
  claim if succeeds { has_marked(old db, db, person_id, day, from, to) }

  if db.latest_started() != day {
    fail calls.invalid("Only the latest morning's list can be changed.")
  }

  person = access.for_volunteer(staff, person_id)
  match (from, to) {
    (_, :collected) => tick(edit db, person, day, from, shown_dish)
    (:collected, :waiting) => undo_tick(edit db, person, day)
    else => give_up_or_put_back(edit db, person, day, from, to)
  }

  if from is :collected and ledger.is_resting(db, person) {
    rest_mail.queue(db, edit tx, [person_id])
  }
}

fn tick(edit db: State, person: Reader, day: Date, from: Status, shown_dish: Dish?) {
  if not db.morning(day).stage.allows_ticks() { fail morning_is_over() }
  ledger.change_status(edit db, person, day, from, :collected)

  // This comes last, since its refusal says to tick again. If someone else has just ticked them
  // off, another press on the tile would undo that. A refusal saves nothing, however late it comes.
  if shown_dish is some(dish) { check_not_switched(db, person, day, dish) }
}

// A portion that had been given up is given up again.
fn undo_tick(edit db: State, person: Reader, day: Date) {
  if not db.morning(day).stage.allows_ticks() { fail morning_is_over() }
  ledger.change_status(edit db, person, day, :collected, status_without_tick(db, person, day))
}

// After closing, a miss can't become a day given up, and what's given up stays so. A request that
// only asks for what's already so, apart from a tick, is answered as it is while serving.
fn give_up_or_put_back(edit db: State, person: Reader, day: Date, from: Status, to: Status) {
  stage = db.morning(day).stage
  if stage is not :serving {
    is_already_so = from is not :given_up and to == status_without_tick(db, person, day)
    if not (stage.allows_ticks() and is_already_so) { fail morning_is_over() }
  }

  ledger.change_status(edit db, person, day, from, to)
}

// If there's no portion, `ledger.change_status` goes on to say so.
fn status_without_tick(db: State, person: Reader, day: Date) -> Status {
  ledger.portion(db, person, day)?.unticked() else :waiting
}

fn morning_is_over() -> calls.CallError {
  calls.invalid("That can't be changed now that the morning is over.")
}

// Whether this portion's status has changed, with its morning's counts, and no other portion,
// morning or order has. undoing.stet's proof knows only this of `mark`.
spec fn has_marked(
  before: State,
  after: State,
  id: Text,
  day: Date,
  from: Status,
  to: Status,
) -> Bool {
  was = terms.portion(before, id, day) else return false
  now = was.marked(if from is :collected and to is :waiting { was.unticked() } else { to })
  (batch, recounted) = (before.morning(day).batch(was.dish), after.morning(day).batch(was.dish))
  was.status == from
    and terms.portion(after, id, day) == now
    and identical(after.orders, before.orders)
    and after.portions.differs_only_at(before.portions, (id, day))
    and after.mornings.differs_only_at(before.mornings, day)
    and after.morning(day).stage == before.morning(day).stage
    and after.morning(day).batch(was.dish.other()) == before.morning(day).batch(was.dish.other())
    and (recounted.cooked, recounted.handed_out) == (batch.cooked, batch.handed_out)
    and recounted.waiting - batch.waiting == Int(now.status is :waiting) - Int(from is :waiting)
    and recounted.collected - batch.collected
      == Int(now.status is :collected) - Int(from is :collected)
}

// A volunteer hands over the dish that their screen shows. If the portion has just been switched,
// that dish is counted as spare, and ticking the new one off would have it given out again.
fn check_not_switched(db: State, person: Reader, day: Date, shown: Dish) {
  if ledger.portion(db, person, day)?.dish != shown {
    fail calls.invalid("A dish has just been switched. Check it, and then tick again.")
  }
}

export mutation switch_dish(
  staff: Staff,
  edit db: State,
  now: Now,
  person_id: Text,
  day: Date,
  dish: Dish,
) {
  claim succeeds
    == (day == calendar.today(old db, now) and breakfast.can_switch(old db, person_id, day, dish))
  claim if succeeds { breakfast.has_switched(old db, db, person_id, day, dish) }

  breakfast.switch_for(edit db, now, access.for_volunteer(staff, person_id), day, dish)
}

// `shown` has the ids of those in a household who the volunteer saw were waiting, and
// `shown_dishes` what for.
export mutation tick_all(
  staff: Staff,
  edit db: State,
  day: Date,
  shown: List<Text>,
  shown_dishes: Map<Text, Dish> = Map(),
) {
  claim if succeeds {
    every id in shown {
      terms.portion(old db, id, day)?.status == :waiting
        and terms.portion(db, id, day)?.status == :collected
    }
  }

  claim if succeeds { ticks_only(old db, db, shown, day) }
  claim if succeeds { terms.keeps_settled(old db, db) }
  claim if succeeds { terms.others_keep_misses(old db, db, shown) }

  if db.morning(day).stage is not :serving { fail wrong_stage(db.morning(day).stage) }

  // Unlike in `tick`, this comes first. Pressing "Tick all" again never undoes a tick, so a switch
  // is told of even if that person has been ticked off too.
  for id, dish in shown_dishes {
    check_not_switched(db, access.for_volunteer(staff, id), day, dish)
  }

  tick_each(staff, edit db, day, shown)
  proof state.following_is_counted(old db, db)
}

fn tick_each(staff: Staff, edit db: State, day: Date, ids: [Text]) {
  claim if succeeds { state.changes_only_portions(old db, db, day) }
  claim if succeeds {
    every id in ids { is_ticked(old db, db, id, day) }
  }

  claim if succeeds { ticks_only(old db, db, ids, day) }

  for done, id in ids {
    invariant state.changes_only_portions(old db, db, day)
    invariant ticks_only(old db, db, ids, day)
    invariant every it in ids[..done] { is_ticked(old db, db, it, day) }

    ledger.change_status(edit db, access.for_volunteer(staff, id), day, :waiting, :collected)
  }
}

spec fn is_ticked(before: State, after: State, id: Str, day: Date) -> Bool {
  terms.portion(before, id, day) is some(was)
    and was.status is :waiting
    and was.day == day
    and terms.portion(after, id, day) == Portion { ..was, status: :collected }
}

spec fn ticks_only(before: State, after: State, ids: [Text], day: Date) -> Bool {
  every key: (Text, Date) {
    identical(after.portions.row(key), before.portions.row(key))
      or (key.1 == day and ids.has(key.0) and is_ticked(before, after, key.0, day))
  }
}

// `agreed` has the ids of those who the volunteer was told would be marked as missed.
export mutation close(staff: Staff, edit db: State, edit tx: Tx, day: Date, agreed: List<Text>) {
  claim if succeeds {
    db.morning(day) == Morning { ..(old db).morning(day), stage: :closed }
  }

  claim identical(db, State { ..old db, mornings: db.mornings })
  claim db.mornings.differs_only_at((old db).mornings, day)

  advance(edit db, day, :closed)
  var resting = List<Text>()
  for person_id in db.people_served(day) {
    person = access.for_volunteer(staff, person_id)
    if ledger.portion(db, person, day)?.status != :waiting { continue }
    if not agreed.has(person_id) {
      fail calls.invalid("The list has just changed. Look it over, and then close the morning.")
    }

    if ledger.is_resting(db, person) { resting.push(person_id) }
  }

  rest_mail.queue(db, edit tx, resting)
}

// Ends a morning without counting a miss against anyone.
export mutation call_off(_: Staff, edit db: State, day: Date) { advance(edit db, day, :called_off) }

// Puts the leftovers away, so that the door stops offering them.
export mutation clear(_: Staff, edit db: State, day: Date) { advance(edit db, day, :cleared) }

fn advance(edit db: State, day: Date, next: Stage) {
  current = db.morning(day)
  if not current.stage.leads_to(next) { fail wrong_stage(current.stage) }
  db.mornings.put(day, Morning { ..current, stage: next })
}

fn wrong_stage(stage: Stage) -> calls.CallError {
  match stage {
    :planned => calls.invalid("That morning hasn't been started.")
    :serving => calls.invalid("That morning is still being served.")
    :closed | :cleared => calls.invalid("That morning has already been closed.")
    :called_off => calls.invalid("That morning was called off.")
  }
}
