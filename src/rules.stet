// The rules that every change has to follow, whichever mutation, job or sign-up made it. If one is
// broken, nothing is saved. Each that has a `proved require` is also proved for every change.
part of state

pub State is saved_state.Stored {
  keeps_members = true
  keeps_jobs = true
  staff_role = Role.volunteer.rank()  // The lowest rank for an export that takes `Staff`.

  fn rules(before: State, after: State, edit tx: saved_state.Tx) {
    State { church, names, leavers, orders, closures, mornings, portions, relatives } = after
    is_volunteer = tx.role >= Role.volunteer.rank()

    may_set_up = church == before.church or tx.role >= Role.coordinator.rank()
    kept_settings = tx.keeps_rule("only a coordinator can change the settings", may_set_up)
    proved require kept_settings

    only_own_name = names.all_changes(before.names, (member_id, _, _) => member_id == tx.user_id)
    kept_names =
      tx.keeps_rule("only a volunteer can set someone else's name", only_own_name or is_volunteer)
    proved require kept_names

    no_leavers = leavers.all_changes(before.leavers, (_, _, _) => false)
    kept_leavers = tx.keeps_rule("only a volunteer says who has left", no_leavers or is_volunteer)
    proved require kept_leavers

    // A relative who took the id of someone who has rows would bring those into the household.
    only_own_relatives = relatives.all_changes(before.relatives, (id, was, now) => {
      now?.member_id == tx.user_id
        and (was?.member_id == tx.user_id or (was is none and before.is_unused(id)))
    })

    kept_relatives =
      tx.keeps_rule("only their member adds, renames or removes a relative", only_own_relatives)
    proved require kept_relatives

    at_most_eight = relatives.all_changes(before.relatives, (_, was, now) => {
      is_joining = now?.is_removed == false and was?.is_removed != false
      not is_joining or relatives.count_by(it => it.current, tx.user_id) <= 8
    })

    kept_eight = tx.keeps_rule("a member has at most eight relatives", at_most_eight)
    proved require kept_eight

    names_differ = names.all_changes(before.names, (member_id, _, _) => {
      after.called(member_id, after.name_of(member_id)).size == 1
    })
      and relatives.all_changes(before.relatives, (_, was, now) => {
        was?.name == now?.name or after.called(tx.user_id, now?.name else "").size == 1
      })

    tx.guard_rule("names differ within a household", names_differ)

    only_own_order = orders.all_changes(before.orders, (person_id, _, order) => {
      before.member_of(person_id) == tx.user_id and order?.owner == person_id
    })

    kept_orders = tx.keeps_rule("only its owner can change or resume an order", only_own_order)
    proved require kept_orders

    // An earlier day would bring old misses back, and a later one would excuse misses to come.
    fair_resumes = only_own_order and orders.all_changes(before.orders, (person_id, _, _) => {
      person = private_rows.read_as(person_id)
      resumed_after = ledger.order(after, person).resumed_after
      resumed_after == ledger.order(before, person).resumed_after
        or (ledger.is_resting(before, person)
          and resumed_after == ledger.missed_days(before, person).last())
    })

    kept_resumes =
      tx.keeps_rule("only a resting order is resumed, from its last miss", fair_resumes)
    proved require kept_resumes

    // Starting a morning keeps portions, and they'd be missed whatever was said afterward.
    skips_in_time = only_own_order and orders.all_changes(before.orders, (person_id, _, _) => {
      person = private_rows.read_as(person_id)
      was_away = ledger.order(before, person).away
      ledger.order(after, person).away
        .all(day => { was_away.has(day) or before.morning(day).stage is :planned })
    })

    kept_skips = tx.keeps_rule("a day is only skipped before its morning starts", skips_in_time)
    proved require kept_skips

    no_closures = closures.all_changes(before.closures, (_, _, _) => false)
    kept_closures =
      tx.keeps_rule("only a volunteer closes or reopens the kitchen", no_closures or is_volunteer)
    proved require kept_closures

    // Otherwise a day could be shown as closed, and still count as a miss.
    closes_in_time = closures.all_changes(before.closures, (day, _, reason) => {
      reason is none or after.morning(day).stage is :planned
    })

    kept_closing =
      tx.keeps_rule("the kitchen is only closed for a morning that hasn't started", closes_in_time)
    proved require kept_closing

    in_order = mornings.all_changes(before.mornings, (day, _, _) => {
      (was, now) = (before.morning(day).stage, after.morning(day).stage)
      was == now or (is_volunteer and was.leads_to(now))
    })

    kept_stages = tx.keeps_rule("only a volunteer moves a morning on, and never back", in_order)
    proved require kept_stages

    // Closing a morning may rest an order, which the next morning's count has to know of.
    one_at_a_time = mornings.all_changes(before.mornings, (day, _, _) => {
      is_starting = before.morning(day).stage is :planned and after.morning(day).stage is :serving
      not (is_starting
        and before.latest_started() is some(latest)
        and (day < latest or before.morning(latest).stage is :serving))
    })

    kept_turns = tx.keeps_rule("a morning only starts after the latest one is over", one_at_a_time)
    proved require kept_turns

    // Otherwise a tick on an old list could wake an order that has rested for weeks.
    no_old_ticks = portions.all_changes(before.portions, ((_, day), _, _) => {
      before.morning(day).stage is :planned | :serving or before.latest_started() == day
    })

    kept_old_ticks =
      tx.keeps_rule("a tick is only corrected until the next morning starts", no_old_ticks)
    proved require kept_old_ticks

    // A volunteer's change to the spares does nothing else. So starting, ticking and closing can't
    // make up a spare, or forget one that has gone.
    only_counts = is_volunteer
      and portions.all_changes(before.portions, (_, _, _) => false)
      and mornings.all_changes(before.mornings, (day, _, _) => {
        after.morning(day).stage == before.morning(day).stage
      })

    is_at_counter = mornings.all_changes(before.mornings, (day, _, _) => {
      before.morning(day).stage is :serving | :closed
    })

    no_hand_outs = mornings.all_changes(before.mornings, (day, _, _) => {
      (was, now) = (before.morning(day), after.morning(day))
      was.porridge.handed_out == now.porridge.handed_out
        and was.rolls.handed_out == now.rolls.handed_out
    })

    kept_hand_outs = tx.keeps_rule(
      "only a volunteer hands out a spare, while the food is on the counter",
      no_hand_outs or (only_counts and is_at_counter),
    )
    proved require kept_hand_outs

    is_correctable = mornings.all_changes(before.mornings, (day, _, _) => {
      stage = before.morning(day).stage
      stage is :serving or (stage is :closed | :cleared and before.latest_started() == day)
    })

    // A switch does nothing else. It's the one change to a portion that what's cooked doesn't
    // follow.
    only_switches = orders.all_changes(before.orders, (_, _, _) => false)
      and portions.all_changes(before.portions, ((person_id, day), old_row, new_row) => {
        old_row?.read(private_rows.read_as(person_id))?.status == :waiting
          and new_row?.read(private_rows.read_as(person_id))?.status == :waiting
          and before.morning(day).stage is :serving
      })
      and mornings.all_changes(before.mornings, (day, _, _) => {
        (was, now) = (before.morning(day), after.morning(day))
        was.stage == now.stage
          and was.porridge.cooked == now.porridge.cooked
          and was.rolls.cooked == now.rolls.cooked
      })

    cooked_follows =
      is_counted(before, after, :porridge, :cooked) and is_counted(before, after, :rolls, :cooked)
    kept_cooked = tx.keeps_rule(
      "what's cooked follows the portions, unless a volunteer corrects the latest morning",
      cooked_follows or only_switches or (only_counts and is_correctable),
    )
    proved require kept_cooked

    fair_changes = portions.all_changes(before.portions, ((person_id, day), old_row, new_row) => {
      was = old_row?.read(private_rows.read_as(person_id))
      now = new_row?.read(private_rows.read_as(person_id))
      may_change(
        before.morning(day).stage,
        was,
        now,
        is_volunteer,
        is_owner: before.member_of(person_id) == tx.user_id,
      )
    })

    kept_portions = tx.keeps_rule(
      "a portion only changes as its morning and the caller's role allow",
      fair_changes,
    )
    proved require kept_portions

    // Otherwise a tick and its undoing could turn a day given up into a miss, or the other way
    // round.
    ticks_undo = portions.all_changes(before.portions, ((person_id, _), old_row, new_row) => {
      was = old_row?.read(private_rows.read_as(person_id))
      now = new_row?.read(private_rows.read_as(person_id))
      is_undoing = was?.status == :collected and now?.status == :waiting
      not (now?.status == :collected or is_undoing) or now?.unticked() == was?.unticked()
    })

    kept_undoing = tx.keeps_rule("undoing a tick puts the portion back as it was", ticks_undo)
    proved require kept_undoing

    same_place = portions.all_changes(before.portions, ((person_id, day), _, new_row) => {
      new_row is none or new_row?.read(private_rows.read_as(person_id))?.day == day
    })

    kept_place = tx.keeps_rule("a portion keeps its owner and its day", same_place)
    proved require kept_place

    same_dishes = portions.all_changes(before.portions, ((person_id, _), old_row, new_row) => {
      was = old_row?.read(private_rows.read_as(person_id))
      now = new_row?.read(private_rows.read_as(person_id))
      old_row is none or new_row is none or now?.dish == was?.dish
    })

    kept_dishes = tx.keeps_rule(
      "only a waiting portion is switched, while it's being served, and that changes nothing else",
      same_dishes or only_switches,
    )
    proved require kept_dishes

    only_due = portions.all_changes(before.portions, ((person_id, day), old_row, new_row) => {
      person = private_rows.read_as(person_id)
      old_row is not none
        or (new_row?.read(person) is some(added)
          and ledger.dish_due(before, person, day) == added.dish
          and (added.status is :given_up or not before.has_left(person_id)))
    })

    kept_only_due =
      tx.keeps_rule("nothing is cooked for an order that's resting, or isn't due", only_due)
    proved require kept_only_due

    none_left_out = mornings.all_changes(before.mornings, (day, _, _) => {
      is_starting = before.morning(day).stage is :planned and after.morning(day).stage is :serving
      not is_starting or keeps_all_due(before, after, day)
    })

    kept_none_left_out =
      tx.keeps_rule("starting a morning keeps a portion for every order that's due", none_left_out)
    proved require kept_none_left_out

    // Whatever the rules above allow, a member can't give anyone a miss, or wipe one out except by
    // resuming one order of their own household. The `if` leaves out the tests that break rules on
    // purpose.
    if not tx.skips_proof {
      proved require is_volunteer or terms.has_same_misses(before, after) or any id: Text {
        terms.member_of(before, id) == tx.user_id and terms.is_fresh_start(before, after, id)
      }

      // Nor can anyone, by a switch.
      proved require same_dishes or terms.has_same_misses(before, after)
    }
  }

  // A release also tests these on the rows that it starts with.
  fn invariants(before: State, after: State, edit checks: saved_state.Checks) {
    State { mornings, .. } = after

    // A proof starts from any rows at all, so this says that no change causes a shortage. At a
    // start every row is new, and so has to have enough.
    enough = mornings.all_changes(before.mornings, (_, old_morning, new_morning) => {
      new_morning?.has_enough() != false or old_morning?.has_enough() == false
    })

    kept_enough = checks.keeps_rule("no portion is given out twice", enough)
    proved require kept_enough

    counts_add_up = is_counted(before, after, :porridge, :waiting)
      and is_counted(before, after, :porridge, :collected)
      and is_counted(before, after, :rolls, :waiting)
      and is_counted(before, after, :rolls, :collected)
    kept_counts = checks.keeps_rule("a morning's counts match its portions", counts_add_up)
    proved require kept_counts
  }
}

// A portion is none before it's added, and after it's removed.
fn may_change(
  stage: Stage,
  was: Portion?,
  now: Portion?,
  is_volunteer: Bool,
  is_owner: Bool,
) -> Bool {
  match (was?.status, now?.status) {
    (none, some(:waiting)) => stage is :planned and is_volunteer
    (none, some(:given_up)) | (some(:given_up), none) => stage is :planned and is_owner
    (some(from), some(to)) => {
      is_tick = from is :collected or to is :collected
      was is some(portion)
        and may_become(portion, to, stage)
        and (is_volunteer or (is_owner and not is_tick))
    }
    else => false
  }
}

// After closing, only a tick can be corrected.
fn may_become(portion: Portion, to: Status, stage: Stage) -> Bool {
  // Once it's over, a miss can't be turned into a day given up, or the other way round.
  claim if result and stage is not :serving { to is :collected or to == portion.unticked() }

  match stage {
    :serving => true
    :closed | :cleared =>
      to is :collected or (to == portion.unticked() and portion.status is not :given_up)
    :planned | :called_off => false
  }
}

// Whether each person who was due a dish that day is now being kept it.
fn keeps_all_due(before: State, after: State, day: Date) -> Bool {
  claim result == terms.keeps_all_due(before, after, day)

  people = before.people_ordering()
  for done, person_id in people {
    invariant every id in people[..done] { terms.keeps_due(before, after, id, day) }

    person = private_rows.read_as(person_id)
    dish = ledger.dish_due(before, person, day) else continue
    if ledger.portion(after, person, day) != Portion { day, dish, status: :waiting } {
      return false
    }
  }

  true
}
