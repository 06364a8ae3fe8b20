// Reads and writes one member's private rows. Each function needs a Reader from access.stet.
part ledger_specs

import calls
import time { Date }
import server/private_rows { Private, Reader }
import ../share/menu { Dish }
import ./morning { Morning, Status }
import ./record { Entry }
import ./state { Order, Portion, State }
import ./terms

// A member who has never saved an order has an empty one.
pub fn order(db: State, member: Reader) -> Order {
  stored = db.orders.get(member.owner) else return Order {}
  open(stored, member)
}

pub fn portion(db: State, member: Reader, day: Date) -> Portion? {
  open_portion(try db.portions.get((member.owner, day)), member, day)
}

fn open_portion(stored: Private<Portion>, member: Reader, day: Date) -> Portion {
  saved = open(stored, member)
  if saved.day != day { panic("a portion is saved under its own day") }
  saved
}

fn open<T: Copy + Owned>(stored: Private<T>, member: Reader) -> T {
  stored.read(member) else panic("a row is saved under its owner's id")
}

pub fn entry(db: State, saved: Portion) -> Entry {
  outcome = record.outcome_of(saved.status, db.morning(saved.day).stage)
  Entry { day: saved.day, dish: saved.dish, outcome }
}

pub fn latest_entries(db: State, member: Reader, count: Size) -> List<Entry> {
  claim are_latest(db, member.owner, count, result)

  var latest = List<Entry>()
  for row in db.portions.all().under(member.owner).reversed() {
    invariant latest.size <= count and begins_record(db, member.owner, latest)
    invariant every day: Date {
      _rest.rows_left().has((member.owner, day))
        == is_older(db, member.owner, day, latest, latest.size)
    }

    if latest.size == count { break }
    saved = open_portion(row.value(), member, row.key().1)
    latest.push(entry(db, saved))
  }

  latest
}

// Returns the member's record, newest first, since they last collected or resumed. Nothing before
// that can count toward a rest.
fn current_run(db: State, member: Reader) -> List<Entry> {
  claim lists_misses(db, member.owner, result)

  resumed_after = order(db, member).resumed_after
  var run = List<Entry>()
  for row in db.portions.all().under(member.owner).reversed() {
    // The run has each row that's been passed, none was collected, and the rest are older.
    invariant is_newest_first(run)
    invariant every it in run {
      every day: Date {
        if _rest.rows_left().has((member.owner, day)) { day < it.day }
      }
    }

    invariant every day: Date {
      if db.portions.row((member.owner, day)) is not none
          and not _rest.rows_left().has((member.owner, day)) {
        terms.portion(db, member.owner, day)?.status != :collected
          and any it in run { it.day == day }
      }
    }

    saved = open_portion(row.value(), member, row.key().1)
    prove terms.portion(db, member.owner, saved.day) == saved
    if saved.status is :collected or (resumed_after is some(last) and saved.day <= last) {
      prove every day: Date {
        if terms.is_miss(db, member.owner, day) { saved.day < day }
      }

      prove every day: Date {
        if terms.is_miss(db, member.owner, day) {
          any it in run { it.day == day }
        }
      }

      break
    }

    prove terms.is_in_run(db, member.owner, saved.day)
    run.push(entry(db, saved))
  }

  run
}

pub fn misses(db: State, member: Reader) -> Int {
  claim result == missed_days(db, member).size

  record.misses_in_a_row(current_run(db, member).map(it => it.outcome))
}

// Returns the days that count toward a rest, oldest first.
pub fn missed_days(db: State, member: Reader) -> List<Date> {
  claim terms.are_misses(db, member.owner, result)

  current_run(db, member).filter(it => it.outcome is :missed).map(it => it.day).reversed()
}

pub fn is_resting(db: State, member: Reader) -> Bool {
  claim result == terms.rests(db, member.owner)

  run = current_run(db, member)
  proof three_misses_rest(
    db,
    member.owner,
    run.filter(it => it.outcome is :missed).map(it => it.day).reversed(),
  )
  record.rests(run.map(it => it.outcome))
}

// Returns what the member's order adds to a day's cooking count, if that hasn't been fixed yet.
pub fn dish_due(db: State, member: Reader, day: Date) -> Dish? {
  claim result == terms.dish_due(db, member.owner, day)

  if not db.is_kitchen_open(day) or db.portions.has((member.owner, day)) { return none }
  standing_order = order(db, member)
  dish = try standing_order.choices.dish_on(day)
  if standing_order.away.has(day) or is_resting(db, member) { none } else { dish }
}

// ## Changing portions
// These keep each morning's counts in step with its portions.

pub fn add_portion(edit db: State, member_id: Str, added: Portion) {
  claim state.counts_follow(old db, db)
  claim if added.status is :given_up { terms.has_same_misses(old db, db) }

  if db.portions.has((member_id, added.day)) { panic("a member has one portion a day") }
  var counted = db.morning(added.day)
  counted.add_portion(added.dish, added.status)
  db.mornings.put(added.day, counted)
  db.portions.put((member_id, added.day), Private(member_id, added))
}

// `from` is the status that the person saw, so two people can't both give out the same portion.
pub fn change_status(edit db: State, member: Reader, day: Date, from: Status, to: Status) {
  claim if succeeds { state.counts_follow(old db, db) }
  claim if succeeds
      and (old db).morning(day).stage is :serving
      and from != :collected
      and to != :collected {
    terms.has_same_misses(old db, db)
  }

  saved = portion(db, member, day) else fail calls.not_found("No portion was cooked for that day.")
  if saved.status != from { fail already(saved.status) }

  // A portion can be given up while an earlier morning is open, whose closing then rests the order.
  if from is :given_up and is_resting(db, member) {
    fail calls.invalid("That order is resting, so its owner has to resume it first.")
  }

  var counted = db.morning(day)
  counted.recount(saved.dish, from, to)
  db.mornings.put(day, counted)
  db.portions.put((member.owner, day), Private(member.owner, Portion { ..saved, status: to }))
}

pub fn remove_given_up(edit db: State, member: Reader, day: Date) {
  claim if succeeds { state.counts_follow(old db, db) }

  saved = portion(db, member, day) else fail already(:waiting)
  if saved.status is not :given_up { fail already(saved.status) }

  var counted = db.morning(day)
  counted.remove_spare(saved.dish)
  db.mornings.put(day, counted)
  db.portions.remove((member.owner, day))
}

fn already(status: Status) -> calls.CallError {
  match status {
    :waiting => calls.invalid("That portion is already waiting to be collected.")
    :collected => calls.invalid("That portion has already been collected.")
    :given_up => calls.invalid("That portion has already been given up.")
  }
}
