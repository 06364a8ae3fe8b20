// What the walks over a member's portions are proved to return.
part of ledger

// Whether these are the member's `count` newest entries, or all of them if there are fewer.
pub spec fn are_latest(db: State, member_id: Str, count: Int, entries: [Entry]) -> Bool {
  entries.size <= count
    and begins_record(db, member_id, entries)
    and (entries.size == count
      or every day: Date { not is_older(db, member_id, day, entries, entries.size) })
}

// Whether each entry is for the member's newest portion that's older than the entry before it.
spec fn begins_record(db: State, member_id: Str, entries: [Entry]) -> Bool {
  every i in 0..entries.size {
    terms.portion(db, member_id, entries[i].day) is some(saved)
      and entries[i] == entry(db, saved)
      and is_older(db, member_id, entries[i].day, entries, i)
      and every day: Date {
        if is_older(db, member_id, day, entries, i) { day <= entries[i].day }
      }
  }
}

// Whether the member has a portion that day, which is older than the first `count` entries.
spec fn is_older(db: State, member_id: Str, day: Date, entries: [Entry], count: Int) -> Bool {
  db.portions.row((member_id, day)) is not none and (count == 0 or day < entries[count - 1].day)
}

// Whether the entries that say `missed` are just the member's misses that count, each listed once.
spec fn lists_misses(db: State, member_id: Str, run: [Entry]) -> Bool {
  is_newest_first(run)
    and (every it in run { is_run_entry(db, member_id, it) })
    and every day: Date {
      if terms.is_miss(db, member_id, day) {
        any it in run { it.day == day }
      }
    }
}

spec fn is_newest_first(run: [Entry]) -> Bool {
  every i in 0..run.size {
    every j in 0..i { run[i].day < run[j].day }
  }
}

spec fn is_run_entry(db: State, member_id: Str, it: Entry) -> Bool {
  it.outcome is not :collected and (it.outcome is :missed) == terms.is_miss(db, member_id, it.day)
}

proof fn three_misses_rest(db: State, member_id: Str, days: [Date]) {
  require terms.are_misses(db, member_id, days)

  claim terms.rests(db, member_id) == (days.size >= 3)
}
