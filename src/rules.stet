// The rules that every change has to follow, whichever mutation, job or sign-up made it. If one is
// broken, nothing is saved.
//
// Each rule is a function below, and `rules` lists them. `keeps_rule` tests a rule on every change,
// and the `proved require` after it has it proved for every change too. The functions are `inline`,
// since the prover can't otherwise follow a rule back to each mutation.
part of state

pub State is saved_state.Stored {
  keeps_members = true
  keeps_jobs = true
  staff_role = Role.volunteer.rank()  // The lowest rank for an export that takes `Staff`.

  // If a change breaks several, the log names the first.
  fn rules(before: State, after: State, edit tx: Tx) {
    // A new table won't compile until it's listed here, so that it's given rules too.
    State {
      church: _,
      names: _,
      leavers: _,
      orders: _,
      closures: _,
      mornings: _,
      portions: _,
      relatives: _,
    } = after

    // Settings, accounts and households
    only_coordinators_set_up(before, after, edit tx)
    only_volunteers_name_others(before, after, edit tx)
    only_volunteers_say_who_left(before, after, edit tx)
    only_their_member_changes_relatives(before, after, edit tx)
    at_most_eight_relatives(before, after, edit tx)
    names_differ_in_a_household(before, after, edit tx)

    // Orders
    only_their_member_changes_orders(before, after, edit tx)
    only_resting_orders_resume(before, after, edit tx)
    days_are_skipped_in_time(before, after, edit tx)

    // Closures
    only_volunteers_close_the_kitchen(before, after, edit tx)
    kitchen_is_closed_in_time(before, after, edit tx)

    // Mornings
    mornings_only_move_on(before, after, edit tx)
    mornings_start_in_turn(before, after, edit tx)
    starting_leaves_nobody_out(before, after, edit tx)

    // What's cooked and handed out
    spares_go_from_the_counter(before, after, edit tx)
    cooked_follows_portions(before, after, edit tx)

    // Portions
    old_ticks_stand(before, after, edit tx)
    portions_change_fairly(before, after, edit tx)
    ticks_are_undone_exactly(before, after, edit tx)
    portions_stay_in_place(before, after, edit tx)
    only_a_switch_changes_a_dish(before, after, edit tx)
    only_due_orders_are_cooked(before, after, edit tx)

    // What follows from those. The `if` leaves out the tests that break rules on purpose.
    if not tx.skips_proof {
      // A member can't give anyone a miss, or wipe one out except by resuming one order of their
      // own household.
      proved require is_by_volunteer(tx) or terms.has_same_misses(before, after) or any id: Text {
        terms.member_of(before, id) == tx.user_id and terms.is_fresh_start(before, after, id)
      }

      // Nor can anyone, by a switch.
      proved require keeps_dishes(before, after) or terms.has_same_misses(before, after)
    }
  }

  // A release also tests these on the rows that it starts with.
  fn invariants(before: State, after: State, edit checks: saved_state.Checks) {
    State { mornings, .. } = after

    // A proof starts from any rows at all, so this says that no change causes a shortage. At a
    // start every row is new, and so has to have enough.
    enough = mornings.all_changes(before.mornings, (_, old_morning, new_morning) => {
      new_morning?.has_enough() != false or old_morning?.has_enough() == false
    })

    kept_enough = checks.keeps_rule("no portion is given out twice", enough)
    proved require kept_enough

    counts_add_up = is_counted(before, after, :porridge, :waiting)
      and is_counted(before, after, :porridge, :collected)
      and is_counted(before, after, :rolls, :waiting)
      and is_counted(before, after, :rolls, :collected)
    kept_counts = checks.keeps_rule("a morning's counts match its portions", counts_add_up)
    proved require kept_counts
  }
}

// ## Settings, accounts and households

inline fn only_coordinators_set_up(before: State, after: State, edit tx: Tx) {
  holds = after.church == before.church or tx.role >= Role.coordinator.rank()
  kept = tx.keeps_rule("only a coordinator can change the settings", holds)
  proved require kept
}

inline fn only_volunteers_name_others(before: State, after: State, edit tx: Tx) {
  holds = is_by_volunteer(tx)
    or after.names.all_changes(before.names, (member_id, _, _) => member_id == tx.user_id)
  kept = tx.keeps_rule("only a volunteer can set someone else's name", holds)
  proved require kept
}

inline fn only_volunteers_say_who_left(before: State, after: State, edit tx: Tx) {
  holds = is_by_volunteer(tx) or after.leavers.all_changes(before.leavers, (_, _, _) => false)
  kept = tx.keeps_rule("only a volunteer says who has left", holds)
  proved require kept
}

// A relative who took the id of someone who has rows would bring those into the household.
inline fn only_their_member_changes_relatives(before: State, after: State, edit tx: Tx) {
  holds = after.relatives.all_changes(before.relatives, (id, was, now) => {
    now?.member_id == tx.user_id
      and (was?.member_id == tx.user_id or (was is none and before.is_unused(id)))
  })

  kept = tx.keeps_rule("only their member adds, renames or removes a relative", holds)
  proved require kept
}

inline fn at_most_eight_relatives(before: State, after: State, edit tx: Tx) {
  holds = after.relatives.all_changes(before.relatives, (_, was, now) => {
    is_joining = now?.is_removed == false and was?.is_removed != false
    not is_joining or after.relatives.count_by(it => it.current, tx.user_id) <= 8
  })

  kept = tx.keeps_rule("a member has at most eight relatives", holds)
  proved require kept
}

// This one is only tested on every change, and isn't proved.
inline fn names_differ_in_a_household(before: State, after: State, edit tx: Tx) {
  holds = after.names.all_changes(before.names, (member_id, _, _) => {
    after.called(member_id, after.name_of(member_id)).size == 1
  })
    and after.relatives.all_changes(before.relatives, (_, was, now) => {
      was?.name == now?.name or after.called(tx.user_id, now?.name else "").size == 1
    })

  tx.guard_rule("names differ within a household", holds)
}

// ## Orders

inline fn only_their_member_changes_orders(before: State, after: State, edit tx: Tx) {
  holds = changes_only_own_orders(before, after, tx)
  kept = tx.keeps_rule("only its owner can change or resume an order", holds)
  proved require kept
}

// An earlier day would bring old misses back, and a later one would excuse misses to come.
inline fn only_resting_orders_resume(before: State, after: State, edit tx: Tx) {
  holds = changes_only_own_orders(before, after, tx)
    and after.orders.all_changes(before.orders, (person_id, _, _) => {
      person = private_rows.read_as(person_id)
      resumed_after = ledger.order(after, person).resumed_after
      resumed_after == ledger.order(before, person).resumed_after
        or (ledger.is_resting(before, person)
          and resumed_after == ledger.missed_days(before, person).last())
    })

  kept = tx.keeps_rule("only a resting order is resumed, from its last miss", holds)
  proved require kept
}

// Starting a morning keeps portions, and they'd be missed whatever was said afterward.
inline fn days_are_skipped_in_time(before: State, after: State, edit tx: Tx) {
  holds = changes_only_own_orders(before, after, tx)
    and after.orders.all_changes(before.orders, (person_id, _, _) => {
      person = private_rows.read_as(person_id)
      was_away = ledger.order(before, person).away
      ledger.order(after, person).away
        .all(day => { was_away.has(day) or before.morning(day).stage is :planned })
    })

  kept = tx.keeps_rule("a day is only skipped before its morning starts", holds)
  proved require kept
}

// A rule that opens an order asks this first, since that panics if the row has the wrong owner.
inline fn changes_only_own_orders(before: State, after: State, tx: Tx) -> Bool {
  after.orders.all_changes(before.orders, (person_id, _, order) => {
    before.member_of(person_id) == tx.user_id and order?.owner == person_id
  })
}

// ## Closures

inline fn only_volunteers_close_the_kitchen(before: State, after: State, edit tx: Tx) {
  holds = is_by_volunteer(tx) or after.closures.all_changes(before.closures, (_, _, _) => false)
  kept = tx.keeps_rule("only a volunteer closes or reopens the kitchen", holds)
  proved require kept
}

// Otherwise a day could be shown as closed, and still count as a miss.
inline fn kitchen_is_closed_in_time(before: State, after: State, edit tx: Tx) {
  holds = after.closures.all_changes(before.closures, (day, _, reason) => {
    reason is none or after.morning(day).stage is :planned
  })

  kept = tx.keeps_rule("the kitchen is only closed for a morning that hasn't started", holds)
  proved require kept
}

// ## Mornings

inline fn mornings_only_move_on(before: State, after: State, edit tx: Tx) {
  holds = after.mornings.all_changes(before.mornings, (day, _, _) => {
    (was, now) = (before.morning(day).stage, after.morning(day).stage)
    was == now or (is_by_volunteer(tx) and was.leads_to(now))
  })

  kept = tx.keeps_rule("only a volunteer moves a morning on, and never back", holds)
  proved require kept
}

// Closing a morning may rest an order, which the next morning's count has to know of.
inline fn mornings_start_in_turn(before: State, after: State, edit tx: Tx) {
  holds = after.mornings.all_changes(before.mornings, (day, _, _) => {
    not (is_starting(before, after, day)
      and before.latest_started() is some(latest)
      and (day < latest or before.morning(latest).stage is :serving))
  })

  kept = tx.keeps_rule("a morning only starts after the latest one is over", holds)
  proved require kept
}

inline fn starting_leaves_nobody_out(before: State, after: State, edit tx: Tx) {
  holds = after.mornings.all_changes(before.mornings, (day, _, _) => {
    not is_starting(before, after, day) or keeps_all_due(before, after, day)
  })

  kept = tx.keeps_rule("starting a morning keeps a portion for every order that's due", holds)
  proved require kept
}

fn is_starting(before: State, after: State, day: Date) -> Bool {
  before.morning(day).stage is :planned and after.morning(day).stage is :serving
}

// Whether each person who was due a dish that day is now being kept it.
fn keeps_all_due(before: State, after: State, day: Date) -> Bool {
  claim result == terms.keeps_all_due(before, after, day)

  people = before.people_ordering()
  for done, person_id in people {
    invariant every id in people[..done] { terms.keeps_due(before, after, id, day) }

    person = private_rows.read_as(person_id)
    dish = ledger.dish_due(before, person, day) else continue
    if ledger.portion(after, person, day) != Portion { day, dish, status: :waiting } {
      return false
    }
  }

  true
}

// ## What's cooked and handed out

inline fn spares_go_from_the_counter(before: State, after: State, edit tx: Tx) {
  no_hand_outs = after.mornings.all_changes(before.mornings, (day, _, _) => {
    (was, now) = (before.morning(day), after.morning(day))
    was.porridge.handed_out == now.porridge.handed_out
      and was.rolls.handed_out == now.rolls.handed_out
  })

  is_at_counter = after.mornings.all_changes(before.mornings, (day, _, _) => {
    before.morning(day).stage is :serving | :closed
  })

  holds = no_hand_outs or (is_only_a_recount(before, after, tx) and is_at_counter)
  kept =
    tx.keeps_rule("only a volunteer hands out a spare, while the food is on the counter", holds)
  proved require kept
}

// A switch is the one change to a portion that what's cooked doesn't follow.
inline fn cooked_follows_portions(before: State, after: State, edit tx: Tx) {
  follows =
    is_counted(before, after, :porridge, :cooked) and is_counted(before, after, :rolls, :cooked)
  is_correctable = after.mornings.all_changes(before.mornings, (day, _, _) => {
    stage = before.morning(day).stage
    stage is :serving or (stage is :closed | :cleared and before.latest_started() == day)
  })

  holds = follows
    or is_only_a_switch(before, after)
    or (is_only_a_recount(before, after, tx) and is_correctable)
  kept = tx.keeps_rule(
    "what's cooked follows the portions, unless a volunteer corrects the latest morning",
    holds,
  )
  proved require kept
}

// Whether this is a volunteer's change that leaves every portion and stage alone. A change to the
// spares has to be, so that starting, ticking and closing can't make one up, or forget one.
inline fn is_only_a_recount(before: State, after: State, tx: Tx) -> Bool {
  is_by_volunteer(tx)
    and after.portions.all_changes(before.portions, (_, _, _) => false)
    and after.mornings.all_changes(before.mornings, (day, _, _) => {
      after.morning(day).stage == before.morning(day).stage
    })
}

// ## Portions

// Otherwise a tick on an old list could wake an order that has rested for weeks.
inline fn old_ticks_stand(before: State, after: State, edit tx: Tx) {
  holds = after.portions.all_changes(before.portions, ((_, day), _, _) => {
    before.morning(day).stage is :planned | :serving or before.latest_started() == day
  })

  kept = tx.keeps_rule("a tick is only corrected until the next morning starts", holds)
  proved require kept
}

inline fn portions_change_fairly(before: State, after: State, edit tx: Tx) {
  holds = all_portion_changes(
    before,
    after,
    it => may_change(
      before.morning(it.day).stage,
      it.was,
      it.now,
      is_volunteer: is_by_volunteer(tx),
      is_owner: before.member_of(it.person_id) == tx.user_id,
    ),
  )

  kept = tx.keeps_rule("a portion only changes as its morning and the caller's role allow", holds)
  proved require kept
}

fn may_change(
  stage: Stage,
  was: Portion?,
  now: Portion?,
  is_volunteer: Bool,
  is_owner: Bool,
) -> Bool {
  match (was, now?.status) {
    (none, some(:waiting)) => stage is :planned and is_volunteer
    (none, some(:given_up)) => stage is :planned and is_owner
    (some(portion), none) => portion.status is :given_up and stage is :planned and is_owner
    (some(portion), some(to)) => {
      is_tick = portion.status is :collected or to is :collected
      may_become(portion, to, stage) and (is_volunteer or (is_owner and not is_tick))
    }
    else => false
  }
}

// After closing, only a tick can be corrected.
fn may_become(portion: Portion, to: Status, stage: Stage) -> Bool {
  // Once it's over, a miss can't be turned into a day given up, or the other way round.
  claim if result and stage is not :serving { to is :collected or to == portion.unticked() }

  match stage {
    :serving => true
    :closed | :cleared =>
      to is :collected or (to == portion.unticked() and portion.status is not :given_up)
    :planned | :called_off => false
  }
}

// Otherwise a tick and its undoing could turn a day given up into a miss, or the other way round.
inline fn ticks_are_undone_exactly(before: State, after: State, edit tx: Tx) {
  holds = all_portion_changes(before, after, it => {
    is_undoing = it.was?.status == :collected and it.now?.status == :waiting
    not (it.now?.status == :collected or is_undoing) or it.now?.unticked() == it.was?.unticked()
  })

  kept = tx.keeps_rule("undoing a tick puts the portion back as it was", holds)
  proved require kept
}

inline fn portions_stay_in_place(before: State, after: State, edit tx: Tx) {
  holds = all_portion_changes(before, after, it => it.is_removed or it.now?.day == it.day)
  kept = tx.keeps_rule("a portion keeps its owner and its day", holds)
  proved require kept
}

inline fn only_a_switch_changes_a_dish(before: State, after: State, edit tx: Tx) {
  kept = tx.keeps_rule(
    "only a waiting portion is switched, while it's being served, and that changes nothing else",
    keeps_dishes(before, after) or is_only_a_switch(before, after),
  )
  proved require kept
}

inline fn keeps_dishes(before: State, after: State) -> Bool {
  all_portion_changes(
    before,
    after,
    it => it.is_added or it.is_removed or it.now?.dish == it.was?.dish,
  )
}

// Whether each portion that changed is still waiting on a morning that's being served, and no
// order, stage or amount cooked has changed.
inline fn is_only_a_switch(before: State, after: State) -> Bool {
  after.orders.all_changes(before.orders, (_, _, _) => false)
    and all_portion_changes(before, after, it => {
      it.was?.status == :waiting
        and it.now?.status == :waiting
        and before.morning(it.day).stage is :serving
    })
    and after.mornings.all_changes(before.mornings, (day, _, _) => {
      (was, now) = (before.morning(day), after.morning(day))
      was.stage == now.stage
        and was.porridge.cooked == now.porridge.cooked
        and was.rolls.cooked == now.rolls.cooked
    })
}

inline fn only_due_orders_are_cooked(before: State, after: State, edit tx: Tx) {
  holds = all_portion_changes(before, after, it => {
    not it.is_added
      or (it.now is some(added)
        and ledger.dish_due(before, private_rows.read_as(it.person_id), it.day) == added.dish
        and (added.status is :given_up or not before.has_left(it.person_id)))
  })

  kept = tx.keeps_rule("nothing is cooked for an order that's resting, or isn't due", holds)
  proved require kept
}

// ## What the rules share

fn is_by_volunteer(tx: Tx) -> Bool { tx.role >= Role.volunteer.rank() }

// A portion's row, opened. `was` is none before it's added, and `now` after it's removed. Either is
// also none if that row has the wrong owner, which a proof has to allow for.
data PortionChange {
  person_id: Str,
  day: Date,
  was: Portion?,
  now: Portion?,
  is_added: Bool,
  is_removed: Bool,
}

inline fn all_portion_changes(
  before: State,
  after: State,
  test: fn(PortionChange) -> Bool,
) -> Bool {
  after.portions.all_changes(before.portions, ((person_id, day), old_row, new_row) => {
    person = private_rows.read_as(person_id)
    test(PortionChange {
      person_id,
      day,
      was: old_row?.read(person),
      now: new_row?.read(person),
      is_added: old_row is none,
      is_removed: new_row is none,
    })
  })
}
