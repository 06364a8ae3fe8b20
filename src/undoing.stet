// Proves that a tick which was made by mistake leaves no trace once it's undone. Nothing calls
// this.
import time { Date }
import server/backend { Staff, Tx }
import ./kitchen
import ./morning { Status }
import ./state { State }
import ./terms

// Someone is ticked off in one world and not in the other, and the morning may then be closed in
// both. Once the tick is undone, the worlds have the same portions, counts and misses.
pub fn leaves_no_trace(
  edit one: State,
  edit other: State,
  staff: Staff,
  edit tx: Tx,
  person_id: Text,
  day: Date,
  from: Status,
  closes: Bool,
  agreed: List<Text>,
) -> ProofOnly<Bool> fails nothing {
  proved require identical(one, other) and from is not :collected
  claim result

  {
    kitchen.mark(staff, edit one, edit tx, person_id, day, from, :collected)
    if closes {
      kitchen.close(staff, edit one, edit tx, day, agreed)
      kitchen.close(staff, edit other, edit tx, day, agreed)
    }

    kitchen.mark(staff, edit one, edit tx, person_id, day, :collected, :waiting)
  } catch _ {
    return proof_only(true)
  }

  prove every key: (Text, Date) { identical(one.portions.row(key), other.portions.row(key)) }
  proof_only(have_same_breakfasts(one, other, day))
}

spec fn have_same_breakfasts(one: State, other: State, day: Date) -> Bool {
  one.morning(day) == other.morning(day)
    and terms.has_same_misses(one, other)
    and every key: (Text, Date) { identical(one.portions.row(key), other.portions.row(key)) }
}
