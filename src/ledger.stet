// Reads and writes one member's private rows. Each function needs a Reader from access.stet.
import calls
import time { Date }
import server/private_rows { Private, Reader }
import ../share/menu { Dish }
import ./morning { Morning, Status }
import ./record { Entry }
import ./state { Order, Portion, State }
import ./terms

// A member who has never saved an order has an empty one.
pub fn order(db: State, member: Reader) -> Order {
  stored = db.orders.get(member.owner) else return Order {}
  open(stored, member)
}

pub fn portion(db: State, member: Reader, day: Date) -> Portion? {
  saved = open(try db.portions.get((member.owner, day)), member)
  if saved.day != day { panic("a portion is saved under its own day") }
  saved
}

fn open<T: Copy + Owned>(stored: Private<T>, member: Reader) -> T {
  stored.read(member) else panic("a row is saved under its owner's id")
}

pub fn entry(db: State, saved: Portion) -> Entry {
  outcome = record.outcome_of(saved.status, db.morning(saved.day).stage)
  Entry { day: saved.day, dish: saved.dish, outcome }
}

pub fn latest_entries(db: State, member: Reader, count: Size) -> List<Entry> {
  claim are_latest(db, member.owner, count, result)

  var latest = List<Entry>()
  for row in db.portions.all().under(member.owner).reversed() {
    invariant latest.size <= count and begins_record(db, member.owner, latest)
    invariant every day: Date {
      _rest.rows_left().has((member.owner, day))
        == is_older(db, member.owner, day, latest, latest.size)
    }

    if latest.size == count { break }
    saved = open(row.value(), member)
    if saved.day != row.key().1 { panic("a portion is saved under its own day") }
    latest.push(entry(db, saved))
  }

  latest
}

// Whether these are the member's `count` newest entries, or all of them if there are fewer.
pub spec fn are_latest(db: State, member_id: Str, count: Int, entries: [Entry]) -> Bool {
  entries.size <= count
    and begins_record(db, member_id, entries)
    and (entries.size == count
      or every day: Date { not is_older(db, member_id, day, entries, entries.size) })
}

// Whether each entry is for the member's newest portion that's older than the entry before it.
spec fn begins_record(db: State, member_id: Str, entries: [Entry]) -> Bool {
  every i in 0..entries.size {
    terms.portion(db, member_id, entries[i].day) is some(saved)
      and entries[i] == entry(db, saved)
      and is_older(db, member_id, entries[i].day, entries, i)
      and every day: Date {
        if is_older(db, member_id, day, entries, i) { day <= entries[i].day }
      }
  }
}

// Whether the member has a portion that day, which is older than the first `count` entries.
spec fn is_older(db: State, member_id: Str, day: Date, entries: [Entry], count: Int) -> Bool {
  db.portions.row((member_id, day)) is not none and (count == 0 or day < entries[count - 1].day)
}

// Returns the member's record, newest first, since they last collected or resumed. Nothing before
// that can count toward a rest.
fn current_run(db: State, member: Reader) -> List<Entry> {
  claim lists_misses(db, member.owner, result)

  resumed_after = order(db, member).resumed_after
  var run = List<Entry>()
  for row in db.portions.all().under(member.owner).reversed() {
    invariant is_newest_first(run)
    invariant every it in run { is_run_entry(db, member.owner, it) }
    invariant every it in run {
      every day: Date {
        if _rest.rows_left().has((member.owner, day)) { day < it.day }
      }
    }

    invariant every day: Date {
      if db.portions.row((member.owner, day)) is not none
          and not _rest.rows_left().has((member.owner, day)) {
        terms.portion(db, member.owner, day)?.status != :collected
          and any it in run { it.day == day }
      }
    }

    saved = open(row.value(), member)
    if saved.day != row.key().1 { panic("a portion is saved under its own day") }
    prove terms.portion(db, member.owner, saved.day) == saved
    if saved.status is :collected or (resumed_after is some(last) and saved.day <= last) {
      prove every day: Date {
        if terms.is_miss(db, member.owner, day) { saved.day < day }
      }

      prove every day: Date {
        if terms.is_miss(db, member.owner, day) {
          any it in run { it.day == day }
        }
      }

      break
    }

    prove terms.is_in_run(db, member.owner, saved.day)
    prove is_run_entry(db, member.owner, entry(db, saved))
    run.push(entry(db, saved))
  }

  run
}

// Whether the entries that say `missed` are just the member's misses that count, each listed once.
spec fn lists_misses(db: State, member_id: Str, run: [Entry]) -> Bool {
  is_newest_first(run)
    and (every it in run { is_run_entry(db, member_id, it) })
    and every day: Date {
      if terms.is_miss(db, member_id, day) {
        any it in run { it.day == day }
      }
    }
}

spec fn is_newest_first(run: [Entry]) -> Bool {
  every i in 0..run.size {
    every j in 0..i { run[i].day < run[j].day }
  }
}

spec fn is_run_entry(db: State, member_id: Str, it: Entry) -> Bool {
  it.outcome is not :collected and (it.outcome is :missed) == terms.is_miss(db, member_id, it.day)
}

pub fn misses(db: State, member: Reader) -> Int {
  claim result == missed_days(db, member).size

  record.misses_in_a_row(current_run(db, member).map(it => it.outcome))
}

// Returns the days that count toward a rest, oldest first.
pub fn missed_days(db: State, member: Reader) -> List<Date> {
  claim terms.are_misses(db, member.owner, result)

  current_run(db, member).filter(it => it.outcome is :missed).map(it => it.day).reversed()
}

pub fn is_resting(db: State, member: Reader) -> Bool {
  claim result == terms.rests(db, member.owner)

  run = current_run(db, member)
  proof three_misses_rest(
    db,
    member.owner,
    run.filter(it => it.outcome is :missed).map(it => it.day).reversed(),
  )
  record.rests(run.map(it => it.outcome))
}

pub proof fn three_misses_rest(db: State, member_id: Str, days: [Date]) {
  require terms.are_misses(db, member_id, days)

  claim terms.rests(db, member_id) == (days.size >= 3)

  prove if days.size >= 3 {
    terms.is_miss(db, member_id, days[0])
      and terms.is_miss(db, member_id, days[1])
      and terms.is_miss(db, member_id, days[2])
      and days[0] < days[1] < days[2]
  }
}

// Returns what the member's order adds to a day's cooking count, if that hasn't been fixed yet.
pub fn dish_due(db: State, member: Reader, day: Date) -> Dish? {
  claim result == terms.dish_due(db, member.owner, day)

  if not db.is_kitchen_open(day) or db.portions.has((member.owner, day)) { return none }
  standing_order = order(db, member)
  dish = try standing_order.choices.dish_on(day)
  if standing_order.away.has(day) or is_resting(db, member) { none } else { dish }
}

// ## Changing portions
// These keep each morning's counts in step with its portions.

pub fn add_portion(edit db: State, member_id: Str, added: Portion) {
  claim state.counts_follow(old db, db)
  claim if added.status is :given_up { terms.has_same_misses(old db, db) }

  if db.portions.has((member_id, added.day)) { panic("a member has one portion a day") }
  var counted = db.morning(added.day)
  counted.add_portion(added.dish, added.status)
  db.mornings.put(added.day, counted)
  db.portions.put((member_id, added.day), Private(member_id, added))
}

// `from` is the status that the person saw, so two people can't both give out the same portion.
pub fn change_status(edit db: State, member: Reader, day: Date, from: Status, to: Status) {
  claim if succeeds { state.counts_follow(old db, db) }

  saved = portion(db, member, day) else fail calls.not_found("No portion was cooked for that day.")
  if saved.status != from { fail already(saved.status) }

  // A portion can be given up while an earlier morning is open, whose closing then rests the order.
  if from is :given_up and is_resting(db, member) {
    fail calls.invalid("That order is resting, so its owner has to resume it first.")
  }

  var counted = db.morning(day)
  counted.recount(saved.dish, from, to)
  db.mornings.put(day, counted)
  db.portions.put((member.owner, day), Private(member.owner, Portion { ..saved, status: to }))
}

pub fn remove_given_up(edit db: State, member: Reader, day: Date) {
  claim if succeeds { state.counts_follow(old db, db) }

  saved = portion(db, member, day) else fail already(:waiting)
  if saved.status is not :given_up { fail already(saved.status) }

  var counted = db.morning(day)
  counted.remove_spare(saved.dish)
  db.mornings.put(day, counted)
  db.portions.remove((member.owner, day))
}

fn already(status: Status) -> calls.CallError {
  match status {
    :waiting => calls.invalid("That portion is already waiting to be collected.")
    :collected => calls.invalid("That portion has already been collected.")
    :given_up => calls.invalid("That portion has already been given up.")
  }
}
