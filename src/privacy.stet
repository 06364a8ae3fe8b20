// Proves that nobody but the member and the volunteers can tell who missed. Nothing calls this.
//
// Each proof takes two worlds that `look_alike` to a member, and may differ in any other way. It
// calls an export in both. Add one for each new export that members or visitors may call.
import calls { Edit }
import time { Date }
import server/backend { Now, Staff, Tx, User }
import server/private_rows
import ../share/menu { Choices }
import ../share/span { Span }
import ./access
import ./away
import ./breakfast
import ./door
import ./kitchen
import ./ledger
import ./record { Entry }
import ./orders
import ./overview
import ./state { State }
import ./terms

// What everyone may know. This doesn't include what was cooked, collected or handed out, or once a
// morning is over, which dishes are spare.
pub spec fn have_same_door(one: State, other: State) -> Bool {
  identical(one.church, other.church) and every day: Date {
    (a, b) = (one.morning(day), other.morning(day))
    identical(one.closures.row(day), other.closures.row(day))
      and a.stage == b.stage
      and a.spare(:porridge) + a.spare(:rolls) == b.spare(:porridge) + b.spare(:rolls)
      and (if a.stage is :planned | :serving { a.spare(:porridge) == b.spare(:porridge) })
  }
}

// The same, and the member's own rows. This says nothing of anyone else's order or portions.
pub spec fn look_alike(one: State, other: State, member_id: Str) -> Bool {
  have_same_door(one, other)
    and identical(one.orders.row(member_id), other.orders.row(member_id))
    and every day: Date {
      identical(one.portions.row((member_id, day)), other.portions.row((member_id, day)))
    }
}

// ## Reads
// A refusal could tell too, so these also say that there's none.

pub fn door_tells_nothing(one: State, other: State, user: User?, now: Now) -> ProofOnly<Bool>
    fails nothing {
  proved require have_same_door(one, other)
  claim result

  a = door.board(user, one, now) catch _ { return proof_only(false) }
  b = door.board(user, other, now) catch _ { return proof_only(false) }
  proof_only(identical(a, b))
}

pub fn order_tells_nothing(one: State, other: State, user: User) -> ProofOnly<Bool> fails nothing {
  proved require look_alike(one, other, user.id)
  claim result

  a = orders.mine(user, one) catch _ { return proof_only(false) }
  b = orders.mine(user, other) catch _ { return proof_only(false) }
  proof_only(identical(a, b))
}

pub fn overview_tells_nothing(one: State, other: State, user: User, now: Now) -> ProofOnly<Bool>
    fails nothing {
  proved require look_alike(one, other, user.id)
  claim result

  a = overview.mine(user, one, now) catch _ { return proof_only(false) }
  b = overview.mine(user, other, now) catch _ { return proof_only(false) }
  proof same_record(one, other, user.id)
  proof same_misses(one, other, user.id, a.missed, b.missed)
  proof same_latest(
    one,
    other,
    user.id,
    overview.record_size,
    ledger.latest_entries(one, private_rows.read_as(user.id), overview.record_size),
    ledger.latest_entries(other, private_rows.read_as(user.id), overview.record_size),
  )
  prove a.today == b.today
  prove identical(a.standing, b.standing)
  prove a.may_take_back == b.may_take_back
  prove a.has_order == b.has_order
  prove a.is_resting == b.is_resting
  prove identical(a.missed, b.missed)
  prove identical(a.away, b.away)
  prove identical(a.upcoming, b.upcoming)
  prove identical(a.record, b.record)
  proof_only(identical(a, b))
}

// ## Writes

// Every write that a member may make about breakfast. Add a case for each new one.
pub type Write =
  | give_up(Date)
  | take_back(Date)
  | resume
  | save(Edit<Choices>)
  | go_away(Span)
  | cancel_away(Span)

pub fn writes_tell_nothing(
  edit one: State,
  edit other: State,
  user: User,
  now: Now,
  write: Write,
) -> ProofOnly<Bool> fails nothing {
  proved require look_alike(one, other, user.id)
  claim result

  proof same_record(one, other, user.id)
  match write {
    :give_up(day) =>
      stay_alike(edit one, edit other, user, db => breakfast.give_up(user, edit db, now, day))
    :take_back(day) =>
      stay_alike(edit one, edit other, user, db => breakfast.take_back(user, edit db, now, day))
    :resume => {
      proof same_misses(
        one,
        other,
        user.id,
        ledger.missed_days(one, private_rows.read_as(user.id)),
        ledger.missed_days(other, private_rows.read_as(user.id)),
      )
      stay_alike(edit one, edit other, user, db => orders.resume(user, edit db))
    }
    :save(change) =>
      stay_alike(edit one, edit other, user, db => orders.save(user, edit db, change))
    :go_away(span) =>
      stay_alike(edit one, edit other, user, db => away.add(user, edit db, now, span))
    :cancel_away(span) =>
      stay_alike(edit one, edit other, user, db => away.cancel(user, edit db, span))
  }
}

// Whether a write gets the same reply or refusal in both worlds. If it's saved they have to look
// alike afterward too, so that no series of writes and reads tells them apart.
inline fn stay_alike<T, E>(
  edit one: State,
  edit other: State,
  user: User,
  write: fn(edit State) -> T fails E,
) -> ProofOnly<Bool> {
  reply = write(edit one) catch refusal {
    _ = write(edit other) catch again { return proof_only(identical(refusal, again)) }
    return proof_only(false)
  }

  again = write(edit other) catch _ { return proof_only(false) }
  proof_only(identical(reply, again) and look_alike(one, other, user.id))
}

// ## That such worlds arise

// Whichever of two members is ticked off, the worlds look alike to anyone else, both then and once
// the morning is closed and the other has missed it. Their dishes needn't be the same.
pub fn either_may_have_missed(
  edit one: State,
  edit other: State,
  staff: Staff,
  edit tx: Tx,
  day: Date,
  agreed: List<Text>,
  ticked: (Text, Text),
  outsider_id: Text,
  closes: Bool,
) -> ProofOnly<Bool> fails nothing {
  proved require identical(one, other) and outsider_id != ticked.0 and outsider_id != ticked.1
  claim result

  {
    kitchen.mark(staff, edit one, edit tx, ticked.0, day, :waiting, :collected)
    kitchen.mark(staff, edit other, edit tx, ticked.1, day, :waiting, :collected)
    if closes {
      kitchen.close(staff, edit one, edit tx, day, agreed)
      kitchen.close(staff, edit other, edit tx, day, agreed)
    }
  } catch _ {
    return proof_only(true)
  }

  proof_only(look_alike(one, other, outsider_id))
}

// ## Lemmas

proof fn same_record(one: State, other: State, member_id: Str) {
  require look_alike(one, other, member_id)

  claim every day: Date {
    terms.is_miss(one, member_id, day) == terms.is_miss(other, member_id, day)
  }

  claim terms.rests(one, member_id) == terms.rests(other, member_id)
}

proof fn same_misses(one: State, other: State, member_id: Str, a: [Date], b: [Date]) {
  require look_alike(one, other, member_id),
    terms.are_misses(one, member_id, a),
    terms.are_misses(other, member_id, b)

  claim identical(a, b)

  same_members_sorted(a, b, (x, y) => x < y)
}

proof fn same_latest(one: State, other: State, member_id: Str, count: Int, a: [Entry], b: [Entry]) {
  require look_alike(one, other, member_id),
    ledger.are_latest(one, member_id, count, a),
    ledger.are_latest(other, member_id, count, b)

  claim identical(a, b)

  prove every i in 0..min(a.size, b.size) { a[i] == b[i] } by {
    same_entry(one, other, member_id, count, a, b, i)
  }
}

proof fn same_entry(
  one: State,
  other: State,
  member_id: Str,
  count: Int,
  a: [Entry],
  b: [Entry],
  i: Int,
) {
  require look_alike(one, other, member_id),
    ledger.are_latest(one, member_id, count, a),
    ledger.are_latest(other, member_id, count, b)
  require 0 <= i < a.size, i < b.size

  claim a[i] == b[i]

  if i > 0 { same_entry(one, other, member_id, count, a, b, i - 1) }
}
