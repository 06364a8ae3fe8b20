// What the walks over a person's portions are proved to return.
part of ledger

// Whether these are the person's `count` newest entries, or all of them if there are fewer.
pub spec fn are_latest(db: State, person_id: Str, count: Int, entries: [Entry]) -> Bool {
  entries.size <= count
    and begins_record(db, person_id, entries)
    and (entries.size == count
      or every day: Date { not is_older(db, person_id, day, entries, entries.size) })
}

// Whether each entry is for the person's newest portion that's older than the entry before it.
spec fn begins_record(db: State, person_id: Str, entries: [Entry]) -> Bool {
  every i in 0..entries.size {
    terms.portion(db, person_id, entries[i].day) is some(saved)
      and entries[i] == entry(db, saved)
      and is_older(db, person_id, entries[i].day, entries, i)
      and every day: Date {
        if is_older(db, person_id, day, entries, i) { day <= entries[i].day }
      }
  }
}

// Whether the person has a portion that day, which is older than the first `count` entries.
spec fn is_older(db: State, person_id: Str, day: Date, entries: [Entry], count: Int) -> Bool {
  db.portions.row((person_id, day)) is not none and (count == 0 or day < entries[count - 1].day)
}

// Whether the entries that say `missed` are just the person's misses that count, each listed once.
spec fn lists_misses(db: State, person_id: Str, run: [Entry]) -> Bool {
  is_newest_first(run)
    and (every it in run { is_run_entry(db, person_id, it) })
    and every day: Date {
      if terms.is_miss(db, person_id, day) {
        any it in run { it.day == day }
      }
    }
}

spec fn is_newest_first(run: [Entry]) -> Bool {
  every i in 0..run.size {
    every j in 0..i { run[i].day < run[j].day }
  }
}

spec fn is_run_entry(db: State, person_id: Str, it: Entry) -> Bool {
  it.outcome is not :collected and (it.outcome is :missed) == terms.is_miss(db, person_id, it.day)
}

proof fn three_misses_rest(db: State, person_id: Str, days: [Date]) {
  require terms.are_misses(db, person_id, days)

  claim terms.rests(db, person_id) == (days.size >= 3)
}
