// A person's record of breakfasts, and when it makes their order rest. Resting is never saved, but
// is worked out from the record, so correcting a tick corrects it too.
import time { Date }
import ../share/menu { Dish, misses_to_rest }
import ./morning { Stage, Status }

pub type Outcome = waiting | collected | given_up | missed | called_off

pub table outcome_of(status: Status, stage: Stage) -> Outcome {
  :collected | _                    => :collected
  :given_up  | _                    => :given_up
  :waiting   | :planned or :serving => :waiting
  :waiting   | :closed or :cleared  => :missed
  :waiting   | :called_off          => :called_off
}

// Nobody is blamed for a breakfast that they collected or gave up, or for one whose morning is
// still open or was called off.
claim every status: Status {
  every stage: Stage {
    (outcome_of(status, stage) is :missed) == (status is :waiting and stage is :closed | :cleared)
  }
}

pub data Entry { key day: Date, dish: Dish, outcome: Outcome }

// Counts the breakfasts that were missed since the last one that was collected.
pub fn misses_in_a_row(newest_first: [Outcome]) -> Int {
  claim result == since_last_collected(newest_first).count(outcome => outcome is :missed)

  var misses = 0
  for outcome in newest_first {
    if outcome is :collected { break }
    if outcome is :missed { misses += 1 }
  }

  misses
}

spec fn since_last_collected(newest_first: [Outcome]) -> [Outcome] {
  newest_first[..(newest_first.find(:collected) else newest_first.size)]
}

pub fn rests(newest_first: [Outcome]) -> Bool {
  claim result == (since_last_collected(newest_first).count(outcome => outcome is :missed) >= 3)

  // Whatever else is on their record, nobody loses their breakfast for fewer than three misses, or
  // right after they've come.
  claim if result { newest_first.count(outcome => outcome is :missed) >= 3 }
  claim if newest_first.first() == some(:collected) { not result }

  misses_in_a_row(newest_first) >= misses_to_rest
}
