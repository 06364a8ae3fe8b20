// Proves that a forgotten tick can be put right. Nothing calls this.
import time { Date }
import server/backend { Now, Staff, Tx }
import ../share/menu { Dish }
import ./kitchen
import ./spares
import ./state { Portion, State }
import ./terms

// Whatever the date, and whatever became of the food, a volunteer can add one to what was cooked
// and then tick the person off. That leaves them no misses, and frees nothing for anyone else.
pub fn can_be_put_right(
  edit db: State,
  staff: Staff,
  edit tx: Tx,
  now: Now,
  person_id: Text,
  day: Date,
  dish: Dish,
) -> ProofOnly<Bool> fails nothing {
  proved require terms.portion(db, person_id, day) == Portion { day, dish, status: :waiting }
  proved require db.morning(day).stage is :closed | :cleared and db.morning(day).has_enough()
  proved require every later: Date {
    if day < later { db.morning(later).stage is :planned }
  }

  claim result
  claim terms.portion(db, person_id, day)?.status == :collected
  claim every other: Date { not terms.is_miss(db, person_id, other) }
  claim every it: Dish { db.morning(day).spare(it) == (old db).morning(day).spare(it) }

  {
    spares.add(staff, edit db, now, day, dish)
    kitchen.mark(staff, edit db, edit tx, person_id, day, :waiting, :collected)
  } catch _ {
    return proof_only(false)
  }

  proof_only(true)
}
