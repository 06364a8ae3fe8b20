// How the rules tie a morning's counts to its people's portions.
part of state

// Whether this count has moved, on each morning, by just as much as the portions that it includes.
// A proof can't follow a closure here that may panic, or that opens the row in a helper.
pub inline fn is_counted(before: State, after: State, dish: Dish, count: Count) -> Bool {
  after.portions.totals_match(
    before.portions,
    key: row => row.read(private_rows.read_as(row.owner))?.day else no_day,
    amount: row => if row.read(private_rows.read_as(row.owner)) is some(portion)
        and portion.dish == dish
        and count.includes(portion.status) {
      1
    } else {
      0
    },
    totals: after.mornings,
    totals_before: before.mornings,
    total: it => it.count(dish, count),
  )
}

// An owner's Reader always opens their row, so nothing is ever counted under this day.
const no_day = Date { year: 1, month: 1, day: 1 }

// The same for every count, in a form that a proof can carry from one edit to the next.
pub spec fn counts_follow(before: State, after: State) -> Bool {
  every day: Date {
    every dish: Dish {
      every count: Count {
        after.portions.sum_change(
          before.portions,
          row => if row.read(private_rows.read_as(row.owner)) is some(portion)
              and portion.day == day
              and portion.dish == dish
              and count.includes(portion.status) {
            1
          } else {
            0
          },
        ) == some(counted(after, day, dish, count) - counted(before, day, dish, count))
      }
    }
  }
}

// Whether all that has changed is the portions, and this morning's counts of them.
pub spec fn changes_only_portions(before: State, after: State, day: Date) -> Bool {
  (was, now) = (before.morning(day), after.morning(day))
  now.stage == was.stage
    and (if was.has_enough() { now.has_enough() })
    and now.porridge.handed_out == was.porridge.handed_out
    and now.rolls.handed_out == was.rolls.handed_out
    and after.mornings.differs_only_at(before.mornings, day)
    and counts_follow(before, after)
}

spec fn counted(db: State, day: Date, dish: Dish, count: Count) -> Int {
  if db.mornings.row(day) is some(it) { it.count(dish, count) } else { 0 }
}

// The prover can't take this step by itself after a loop.
pub proof fn following_is_counted(before: State, after: State) {
  require counts_follow(before, after)

  claim is_counted(before, after, :porridge, :cooked)
  claim is_counted(before, after, :porridge, :waiting)
  claim is_counted(before, after, :porridge, :collected)
  claim is_counted(before, after, :rolls, :cooked)
  claim is_counted(before, after, :rolls, :waiting)
  claim is_counted(before, after, :rolls, :collected)
}
