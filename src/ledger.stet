// Reads and writes one person's private rows. Each function needs a Reader from access.stet.
part ledger_specs

import calls
import time { Date }
import server/private_rows { Private, Reader }
import ../share/menu { Dish }
import ./morning { Morning, Status }
import ./record { Entry }
import ./state { Order, Portion, State }
import ./terms

// Someone who has no saved order has an empty one.
pub fn order(db: State, person: Reader) -> Order {
  stored = db.orders.get(person.owner) else return Order {}
  open(stored, person)
}

pub fn portion(db: State, person: Reader, day: Date) -> Portion? {
  open_portion(try db.portions.get((person.owner, day)), person, day)
}

fn open_portion(stored: Private<Portion>, person: Reader, day: Date) -> Portion {
  saved = open(stored, person)
  if saved.day != day { panic("a portion is saved under its own day") }
  saved
}

fn open<T: Copy + Owned>(stored: Private<T>, person: Reader) -> T {
  stored.read(person) else panic("a row is saved under its owner's id")
}

pub fn entry(db: State, saved: Portion) -> Entry {
  outcome = record.outcome_of(saved.status, db.morning(saved.day).stage)
  Entry { day: saved.day, dish: saved.dish, outcome }
}

pub fn latest_entries(db: State, person: Reader, count: Size) -> List<Entry> {
  claim are_latest(db, person.owner, count, result)

  var latest = List<Entry>()
  for row in db.portions.all().under(person.owner).reversed() {
    invariant latest.size <= count and begins_record(db, person.owner, latest)
    invariant every day: Date {
      _rest.rows_left().has((person.owner, day))
        == is_older(db, person.owner, day, latest, latest.size)
    }

    if latest.size == count { break }
    saved = open_portion(row.value(), person, row.key().1)
    latest.push(entry(db, saved))
  }

  latest
}

// Returns the person's record, newest first, since they last collected or resumed. Nothing before
// that can count toward a rest.
fn current_run(db: State, person: Reader) -> List<Entry> {
  claim lists_misses(db, person.owner, result)

  resumed_after = order(db, person).resumed_after
  var run = List<Entry>()
  for row in db.portions.all().under(person.owner).reversed() {
    // The run has each row that's been passed, none was collected, and the rest are older.
    invariant is_newest_first(run)
    invariant every it in run {
      every day: Date {
        if _rest.rows_left().has((person.owner, day)) { day < it.day }
      }
    }

    invariant every day: Date {
      if db.portions.row((person.owner, day)) is not none
          and not _rest.rows_left().has((person.owner, day)) {
        terms.portion(db, person.owner, day)?.status != :collected
          and any it in run { it.day == day }
      }
    }

    saved = open_portion(row.value(), person, row.key().1)
    prove terms.portion(db, person.owner, saved.day) == saved
    if saved.status is :collected or (resumed_after is some(last) and saved.day <= last) {
      prove every day: Date {
        if terms.is_miss(db, person.owner, day) { saved.day < day }
      }

      prove every day: Date {
        if terms.is_miss(db, person.owner, day) {
          any it in run { it.day == day }
        }
      }

      break
    }

    prove terms.is_in_run(db, person.owner, saved.day)
    run.push(entry(db, saved))
  }

  run
}

pub fn misses(db: State, person: Reader) -> Int {
  claim result == missed_days(db, person).size

  record.misses_in_a_row(current_run(db, person).map(it => it.outcome))
}

// Returns the days that count toward a rest, oldest first.
pub fn missed_days(db: State, person: Reader) -> List<Date> {
  claim terms.are_misses(db, person.owner, result)

  current_run(db, person).filter(it => it.outcome is :missed).map(it => it.day).reversed()
}

pub fn is_resting(db: State, person: Reader) -> Bool {
  claim result == terms.rests(db, person.owner)

  run = current_run(db, person)
  proof three_misses_rest(
    db,
    person.owner,
    run.filter(it => it.outcome is :missed).map(it => it.day).reversed(),
  )
  record.rests(run.map(it => it.outcome))
}

// Returns what the person's order adds to a day's cooking count, if that hasn't been fixed yet.
pub fn dish_due(db: State, person: Reader, day: Date) -> Dish? {
  claim result == terms.dish_due(db, person.owner, day)

  if not db.is_kitchen_open(day) or db.portions.has((person.owner, day)) { return none }
  if db.is_removed(person.owner) { return none }
  standing_order = order(db, person)
  dish = try standing_order.choices.dish_on(day)
  if standing_order.away.has(day) or is_resting(db, person) { none } else { dish }
}

// ## Changing portions
// These keep each morning's counts in step with its portions.

pub fn add_portion(edit db: State, person_id: Str, added: Portion) {
  claim state.counts_follow(old db, db)
  claim if added.status is :given_up { terms.has_same_misses(old db, db) }

  if db.portions.has((person_id, added.day)) { panic("a person has one portion a day") }
  var counted = db.morning(added.day)
  counted.add_portion(added.dish, added.status)
  db.mornings.put(added.day, counted)
  db.portions.put((person_id, added.day), Private(person_id, added))
}

// `from` is the status that the person saw, so two people can't both give out the same portion.
pub fn change_status(edit db: State, person: Reader, day: Date, from: Status, to: Status) {
  claim if succeeds { state.counts_follow(old db, db) }
  claim if succeeds
      and (old db).morning(day).stage is :serving
      and from != :collected
      and to != :collected {
    terms.has_same_misses(old db, db)
  }

  saved = portion(db, person, day) else fail calls.not_found("No portion was cooked for that day.")
  if saved.status != from { fail already(saved.status) }

  // A portion can be given up while an earlier morning is open, whose closing then rests the order.
  if from is :given_up and is_resting(db, person) {
    fail calls.invalid("That order is resting, so its owner has to resume it first.")
  }

  var counted = db.morning(day)
  counted.recount(saved.dish, from, to)
  db.mornings.put(day, counted)
  db.portions.put((person.owner, day), Private(person.owner, saved.marked(to)))
}

// `dish` is the new one, so that asking twice doesn't switch it back.
pub fn change_dish(edit db: State, person: Reader, day: Date, dish: Dish) {
  saved = portion(db, person, day) else fail calls.not_found("No portion was cooked for that day.")
  if saved.status is not :waiting { fail already(saved.status) }
  if saved.dish == dish { fail calls.invalid("That portion is already that dish.") }

  var counted = db.morning(day)
  counted.switch_to(dish)
  db.mornings.put(day, counted)
  db.portions.put((person.owner, day), Private(person.owner, Portion { ..saved, dish }))
}

pub fn remove_given_up(edit db: State, person: Reader, day: Date) {
  claim if succeeds { state.counts_follow(old db, db) }

  saved = portion(db, person, day) else fail already(:waiting)
  if saved.status is not :given_up { fail already(saved.status) }

  var counted = db.morning(day)
  counted.remove_spare(saved.dish)
  db.mornings.put(day, counted)
  db.portions.remove((person.owner, day))
}

fn already(status: Status) -> calls.CallError {
  match status {
    :waiting => calls.invalid("That portion is already waiting to be collected.")
    :collected => calls.invalid("That portion has already been collected.")
    :given_up => calls.invalid("That portion has already been given up.")
  }
}
