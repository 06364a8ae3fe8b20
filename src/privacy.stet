// Proves that only a person's member and the volunteers can tell that they missed. Nothing calls
// this.
//
// Each proof takes two worlds that `look_alike` to a member, and may differ in any other way. It
// calls an export in both. Add one for each new export that members or visitors may call, if it
// reads an order or a portion.
import calls { Edit }
import time { Date }
import server/backend { Now, Staff, Tx, User }
import server/private_rows
import ../share/menu { Choices, Dish }
import ../share/span { Span }
import ./access
import ./away
import ./breakfast
import ./calendar
import ./door
import ./kitchen
import ./ledger
import ./record { Entry }
import ./orders
import ./overview
import ./state { State }
import ./terms

// What everyone may know. This doesn't include what was cooked, collected or handed out, or once a
// morning is over, which dishes are spare.
pub spec fn have_same_door(one: State, other: State) -> Bool {
  identical(one.church, other.church) and every day: Date {
    (a, b) = (one.morning(day), other.morning(day))
    identical(one.closures.row(day), other.closures.row(day))
      and a.stage == b.stage
      and a.spare(:porridge) + a.spare(:rolls) == b.spare(:porridge) + b.spare(:rolls)
      and (if a.stage is :planned | :serving { a.spare(:porridge) == b.spare(:porridge) })
  }
}

// The same, and the rows of a member's household. This says nothing of anyone else's.
pub spec fn look_alike(one: State, other: State, member_id: Str) -> Bool {
  have_same_door(one, other) and one.relatives.row(member_id) is none and every id: Text {
    if terms.member_of(one, id) == member_id or terms.member_of(other, id) == member_id {
      have_same_rows(one, other, id)
    }
  }
}

spec fn have_same_rows(one: State, other: State, person_id: Str) -> Bool {
  identical(one.names.row(person_id), other.names.row(person_id))
    and identical(one.relatives.row(person_id), other.relatives.row(person_id))
    and identical(one.orders.row(person_id), other.orders.row(person_id))
    and every day: Date {
      identical(one.portions.row((person_id, day)), other.portions.row((person_id, day)))
    }
}

// ## Reads
// A refusal could tell too. So there's none about the member themselves, and one about anyone else
// is the same in both worlds.

pub fn door_tells_nothing(one: State, other: State, user: User?, now: Now) -> ProofOnly<Bool>
    fails nothing {
  proved require have_same_door(one, other)
  claim result

  a = door.board(user, one, now) catch _ { return proof_only(false) }
  b = door.board(user, other, now) catch _ { return proof_only(false) }
  proof_only(identical(a, b))
}

pub fn order_tells_nothing(
  one: State,
  other: State,
  user: User,
  person_id: Text?,
) -> ProofOnly<Bool> fails nothing {
  proved require look_alike(one, other, user.id)
  claim result

  _ = orders.mine(user, one) catch _ { return proof_only(false) }
  read_alike(one, other, db => orders.mine(user, db, person_id: person_id))
}

pub fn overview_tells_nothing(
  one: State,
  other: State,
  user: User,
  now: Now,
  person_id: Text?,
) -> ProofOnly<Bool> fails nothing {
  proved require look_alike(one, other, user.id)
  claim result

  id = person_id else user.id
  if one.member_of(id) == user.id { _ = same_overview(one, other, id, calendar.today(one, now)) }
  _ = overview.mine(user, one, now) catch _ { return proof_only(false) }
  read_alike(one, other, db => overview.mine(user, db, now, person_id: person_id))
}

// This holds of any place `i` in the list, and so of all of it.
pub fn home_tells_nothing(one: State, other: State, user: User, now: Now, i: Int) -> ProofOnly<Bool>
    fails nothing {
  proved require look_alike(one, other, user.id)
  claim result

  a = overview.household(user, one, now) catch _ { return proof_only(false) }
  b = overview.household(user, other, now) catch _ { return proof_only(false) }
  today = calendar.today(one, now)
  shown = overview.people_shown(one, user, today)
  proof same_members_sorted(
    shown,
    overview.people_shown(other, user, today),
    (x, y) => terms.comes_before(user.id, x, y),
  )
  if 0 <= i < shown.size { _ = same_overview(one, other, shown[i], today) }
  proof_only(a.size == b.size and identical(a.get(i), b.get(i)))
}

// Whether a read gets the same reply or refusal in both worlds.
inline fn read_alike<T, E>(
  one: State,
  other: State,
  query: fn(State) -> T fails E,
) -> ProofOnly<Bool> {
  reply = query(one) catch refusal {
    _ = query(other) catch again { return proof_only(identical(refusal, again)) }
    return proof_only(false)
  }

  again = query(other) catch _ { return proof_only(false) }
  proof_only(identical(reply, again))
}

fn same_overview(one: State, other: State, id: Str, today: Date) -> ProofOnly<Bool> fails nothing {
  proved require have_same_door(one, other) and have_same_rows(one, other, id)
  claim identical(
    overview.overview_of(one, private_rows.read_as(id), today),
    overview.overview_of(other, private_rows.read_as(id), today),
  )

  person = private_rows.read_as(id)
  (a, b) = (overview.overview_of(one, person, today), overview.overview_of(other, person, today))
  proof same_record(one, other, id)
  proof same_misses(one, other, id, a.missed, b.missed)
  proof same_latest(
    one,
    other,
    id,
    overview.record_size,
    ledger.latest_entries(one, person, overview.record_size),
    ledger.latest_entries(other, person, overview.record_size),
  )
  prove identical(a.standing, b.standing)
  prove a.may_take_back == b.may_take_back
  prove a.has_order == b.has_order
  prove a.is_resting == b.is_resting
  prove identical(a.missed, b.missed)
  prove identical(a.away, b.away)
  prove identical(a.upcoming, b.upcoming)
  prove identical(a.record, b.record)
  proof_only(identical(a, b))
}

// ## Writes

// The writes that a member may make about one person. Give each new one a case, or its own proof.
pub type Write = give_up(Date) | take_back(Date) | resume | save(Edit<Choices>) | cancel_away(Span)

pub fn writes_tell_nothing(
  edit one: State,
  edit other: State,
  user: User,
  now: Now,
  person_id: Text?,
  write: Write,
) -> ProofOnly<Bool> fails nothing {
  proved require look_alike(one, other, user.id)
  claim result

  id = person_id else user.id
  if one.member_of(id) == user.id {
    proof same_record(one, other, id)
    proof same_misses(
      one,
      other,
      id,
      ledger.missed_days(one, private_rows.read_as(id)),
      ledger.missed_days(other, private_rows.read_as(id)),
    )
  }

  match write {
    :give_up(day) => stay_alike(
      edit one,
      edit other,
      user,
      db => breakfast.give_up(user, edit db, now, day, person_id: person_id),
    )
    :take_back(day) => stay_alike(
      edit one,
      edit other,
      user,
      db => breakfast.take_back(user, edit db, now, day, person_id: person_id),
    )
    :resume => stay_alike(
      edit one,
      edit other,
      user,
      db => orders.resume(user, edit db, person_id: person_id),
    )
    :save(change) => stay_alike(
      edit one,
      edit other,
      user,
      db => orders.save(user, edit db, change, person_id: person_id),
    )
    :cancel_away(span) => stay_alike(
      edit one,
      edit other,
      user,
      db => away.cancel(user, edit db, span, person_id: person_id),
    )
  }
}

// This has a proof of its own, since one more case makes the one above slow.
pub fn switching_tells_nothing(
  edit one: State,
  edit other: State,
  user: User,
  now: Now,
  day: Date,
  dish: Dish,
  person_id: Text?,
) -> ProofOnly<Bool> fails nothing {
  proved require look_alike(one, other, user.id)
  claim result

  stay_alike(
    edit one,
    edit other,
    user,
    db => breakfast.switch_dish(user, edit db, now, day, dish, person_id: person_id),
  )
}

pub fn going_away_tells_nothing(
  edit one: State,
  edit other: State,
  user: User,
  now: Now,
  span: Span,
  going: List<Text>?,
) -> ProofOnly<Bool> fails nothing {
  proved require look_alike(one, other, user.id)
  claim result

  stay_alike(edit one, edit other, user, db => away.add(user, edit db, now, span, going: going))
}

pub fn giving_up_all_tells_nothing(
  edit one: State,
  edit other: State,
  user: User,
  now: Now,
  day: Date,
) -> ProofOnly<Bool> fails nothing {
  proved require look_alike(one, other, user.id)
  claim result

  (a, b) =
    (breakfast.portions_to_come(one, user, day), breakfast.portions_to_come(other, user, day))
  proof same_to_come(one, other, user.id, day, a, b)
  stay_alike(edit one, edit other, user, db => breakfast.give_up_all(user, edit db, now, day))
}

// Whether a write gets the same reply or refusal in both worlds. If it's saved they have to look
// alike afterward too, so that no series of writes and reads tells them apart.
inline fn stay_alike<T, E>(
  edit one: State,
  edit other: State,
  user: User,
  write: fn(edit State) -> T fails E,
) -> ProofOnly<Bool> {
  reply = write(edit one) catch refusal {
    _ = write(edit other) catch again { return proof_only(identical(refusal, again)) }
    return proof_only(false)
  }

  again = write(edit other) catch _ { return proof_only(false) }
  proof_only(identical(reply, again) and look_alike(one, other, user.id))
}

// ## That such worlds arise

// Whichever of two people is ticked off, the worlds look alike to any other member, both then and
// once the morning is closed and the other has missed it. Their dishes needn't be the same.
pub fn either_may_have_missed(
  edit one: State,
  edit other: State,
  staff: Staff,
  edit tx: Tx,
  day: Date,
  agreed: List<Text>,
  ticked: (Text, Text),
  outsider_id: Text,
  closes: Bool,
) -> ProofOnly<Bool> fails nothing {
  proved require identical(one, other) and one.relatives.row(outsider_id) is none
  proved require terms.member_of(one, ticked.0) != outsider_id
    and terms.member_of(one, ticked.1) != outsider_id
  claim result

  {
    kitchen.mark(staff, edit one, edit tx, ticked.0, day, :waiting, :collected)
    kitchen.mark(staff, edit other, edit tx, ticked.1, day, :waiting, :collected)
    prove look_alike(one, other, outsider_id)
    if closes {
      kitchen.close(staff, edit one, edit tx, day, agreed)
      kitchen.close(staff, edit other, edit tx, day, agreed)
    }
  } catch _ {
    return proof_only(true)
  }

  proof_only(look_alike(one, other, outsider_id))
}

// ## Lemmas

proof fn same_record(one: State, other: State, person_id: Str) {
  require have_same_door(one, other), have_same_rows(one, other, person_id)

  claim every day: Date {
    terms.is_miss(one, person_id, day) == terms.is_miss(other, person_id, day)
  }

  claim terms.rests(one, person_id) == terms.rests(other, person_id)
}

proof fn same_misses(one: State, other: State, person_id: Str, a: [Date], b: [Date]) {
  require have_same_door(one, other),
    have_same_rows(one, other, person_id),
    terms.are_misses(one, person_id, a),
    terms.are_misses(other, person_id, b)

  claim identical(a, b)

  same_members_sorted(a, b, (x, y) => x < y)
}

proof fn same_latest(one: State, other: State, person_id: Str, count: Int, a: [Entry], b: [Entry]) {
  require have_same_door(one, other),
    have_same_rows(one, other, person_id),
    ledger.are_latest(one, person_id, count, a),
    ledger.are_latest(other, person_id, count, b)

  claim identical(a, b)

  prove every i in 0..min(a.size, b.size) { a[i] == b[i] } by {
    same_entry(one, other, person_id, count, a, b, i)
  }
}

proof fn same_entry(
  one: State,
  other: State,
  person_id: Str,
  count: Int,
  a: [Entry],
  b: [Entry],
  i: Int,
) {
  require have_same_door(one, other),
    have_same_rows(one, other, person_id),
    ledger.are_latest(one, person_id, count, a),
    ledger.are_latest(other, person_id, count, b)
  require 0 <= i < a.size, i < b.size

  claim a[i] == b[i]

  if i > 0 { same_entry(one, other, person_id, count, a, b, i - 1) }
}

proof fn same_to_come(
  one: State,
  other: State,
  member_id: Str,
  day: Date,
  a: [(Text, Dish)],
  b: [(Text, Dish)],
) {
  require look_alike(one, other, member_id),
    breakfast.are_to_come(one, member_id, day, a),
    breakfast.are_to_come(other, member_id, day, b)

  claim identical(a, b)

  prove every id: Text {
    if terms.member_of(one, id) == member_id {
      terms.dish_to_come(one, id, day) == terms.dish_to_come(other, id, day)
    }
  } by {
    if terms.member_of(one, id) == member_id { same_record(one, other, id) }
  }

  prove every it in a { b.has(it) }
  prove every it in b { a.has(it) }

  same_members_sorted(a, b, (x, y) => terms.comes_before(member_id, x.0, y.0))
}
