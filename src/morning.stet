// One morning's food, as counts. Nothing here says whose a portion is, so visitors may be shown it.
import calls
import ../share/menu { Dish }

// A morning is saved as `planned` if a member gives up a portion before a volunteer starts it.
// It's `cleared` once the leftovers have been put away.
pub type Stage = planned | serving | closed | cleared | called_off

// Where a person's portion stands. One that's still `waiting` at closing has been missed.
pub type Status = waiting | collected | given_up

// All that's cooked of one dish. `waiting` and `collected` count people's portions that have
// that status, and `handed_out` counts the spares that went to whoever else had come.
pub data Batch { cooked: Size = 0, waiting: Size = 0, collected: Size = 0, handed_out: Size = 0 }

pub data Morning { stage: Stage = :planned, porridge: Batch = Batch {}, rolls: Batch = Batch {} }

// The counts of a dish that follow people's portions.
pub type Count = cooked | waiting | collected

// Whether a portion with this status is in the count. This is for the rules and the claims, so that
// they would notice a mistake in the code that keeps the counts.
pub table Count.includes(self, status: Status) -> Bool {
  :cooked    | _          => true
  :waiting   | :waiting   => true
  :collected | :collected => true
  _          | _          => false
}

pub table Stage.leads_to(self, next: Stage) -> Bool {
  :planned | :serving               => true
  :serving | :closed or :called_off => true
  :closed  | :cleared               => true
  _        | _                      => false
}

// A morning never goes back, so one that's over is never served again.
claim every stage: Stage {
  every next: Stage {
    if stage.leads_to(next) { Int(next) > Int(stage) }
  }
}

pub fn Stage.is_after_closing(self) -> Bool { self is :closed | :cleared }

// Whether a tick can be made or undone, as long as this is the latest morning.
pub fn Stage.allows_ticks(self) -> Bool { self is :serving or @is_after_closing() }

// Whether a portion with this status is somebody's, and so isn't spare.
table is_taken(status: Status, stage: Stage) -> Bool {
  :collected | _                    => true
  :waiting   | :planned or :serving => true
  _          | _                    => false
}

pub fn Morning.batch(self, dish: Dish) -> edit Batch {
  match dish {
    :porridge => @porridge
    :rolls => @rolls
  }
}

pub fn Morning.count(self, dish: Dish, count: Count) -> Int {
  match count {
    :cooked => @batch(dish).cooked
    :waiting => @batch(dish).waiting
    :collected => @batch(dish).collected
  }
}

pub fn Morning.spare(self, dish: Dish) -> Int {
  batch = @batch(dish)
  kept = if is_taken(:waiting, @stage) { batch.waiting } else { 0 }
  Int(batch.cooked) - batch.collected - batch.handed_out - kept
}

// Whether there's food for everyone who has had a portion or is being kept one. This doesn't call
// `spare`, so that it would notice a mistake there.
pub fn Morning.has_enough(self) -> Bool {
  is_open = @stage is :planned | :serving
  @porridge.has_enough(is_open) and @rolls.has_enough(is_open)
}

fn Batch.has_enough(self, is_open: Bool) -> Bool {
  served = Int(@collected) + @handed_out
  served <= @cooked and (not is_open or served + @waiting <= @cooked)
}

fn Batch.change_count(edit self, status: Status, change: Int) {
  match status {
    :waiting => @waiting += change
    :collected => @collected += change
    :given_up => {}
  }
}

// Cooks one more portion, for a person's order.
pub fn Morning.add_portion(edit self, dish: Dish, status: Status) {
  @batch(dish).cooked += 1
  @batch(dish).change_count(status, 1)
}

// Counts a person's portion under a new status. If it had become spare, it may be gone by now.
pub fn Morning.recount(edit self, dish: Dish, from: Status, to: Status) {
  claim if succeeds {
    every other: Dish {
      every count: Count {
        @count(other, count) - old @count(other, count)
          == if other == dish { Int(count.includes(to)) - Int(count.includes(from)) } else { 0 }
      }
    }
  }

  if is_taken(to, @stage) and not is_taken(from, @stage) and @spare(dish) <= 0 {
    if @stage.is_after_closing() {
      fail calls.invalid(
        "That portion has already gone to someone else. If they did collect it, add one to what was cooked first."
      )
    }

    fail calls.invalid("That portion has already gone to someone else.")
  }

  @batch(dish).change_count(from, -1)
  @batch(dish).change_count(to, 1)
}

// Keeps a spare of this dish for someone who's waiting, in place of their portion of the other.
pub fn Morning.switch_to(edit self, dish: Dish) {
  if @spare(dish) <= 0 { fail calls.invalid("There are no spares of that dish left.") }
  @batch(dish.other()).waiting -= 1
  @batch(dish).waiting += 1
}

pub fn Morning.hand_out(edit self, dish: Dish) {
  claim succeeds == (old @spare(dish) > 0)
  claim if succeeds { @spare(dish) == old @spare(dish) - 1 }

  if @spare(dish) <= 0 { fail calls.invalid("There are no spares of that dish left.") }
  @batch(dish).handed_out += 1
}

pub fn Morning.undo_hand_out(edit self, dish: Dish) {
  if @batch(dish).handed_out == 0 { fail calls.invalid("None of that dish has been handed out.") }
  @batch(dish).handed_out -= 1
}

pub fn Morning.add_spare(edit self, dish: Dish) { @batch(dish).cooked += 1 }

pub fn Morning.remove_spare(edit self, dish: Dish) {
  if @spare(dish) <= 0 { fail calls.invalid("There are no spares of that dish left.") }
  @batch(dish).cooked -= 1
}
