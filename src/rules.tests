// These tests break each rule on purpose. The mutations never do, so nothing else would notice if a
// rule were weakened or removed.
import ./morning { Batch }
import ./scenes { march }

// Returns the name of the rule that stops `user_id` from making this edit, or "" if none does. Vi
// is a volunteer, Co is a coordinator, and anyone else is a member.
fn broken_by(user_id: Str, before: State = State {}, make_edit: fn(edit State)) -> Text {
  role: Role = match user_id {
    "vi" => :volunteer
    "co" => :coordinator
    else => :member
  }

  var after = copy before, tx = saved_state.fake_tx(user_id, Moment.epoch(), role.rank())
  make_edit(edit after)
  saved_state.run_rules(before, after, edit tx)
  tx.broken_rule.map(error => Text(error.text())) else ""
}

const daily_porridge = Choices { week: List.filled(7, some(Dish.porridge)) }

// Ann has had her porridge cooked on each of the first `days` of March, and collected none.
fn after_mornings(days: Int, stage: Stage) -> State {
  var db = State {}
  db.orders.put("ann", Private("ann", Order { choices: daily_porridge }))
  for day in 1..=days {
    cook_for_ann(edit db, day)
    set_stage(edit db, day, stage)
  }

  db
}

fn cook_for_ann(edit db: State, day: Int) {
  ledger.add_portion(edit db, "ann", Portion { day: march(day), dish: :porridge, status: :waiting })
}

fn set_stage(edit db: State, day: Int, stage: Stage) {
  db.mornings.put(march(day), Morning { ..db.morning(march(day)), stage })
}

fn mark_ann(edit db: State, to: Status) {
  ann = private_rows.read_as("ann")
  from = ledger.portion(db, ann, march(1))?.status else panic("she has no portion")
  ledger.change_status(edit db, ann, march(1), from, to) catch e { panic("{e}") }
}

test "only a coordinator can change the settings" {
  expect broken_by("co", db => db.church.name = "Saebit") == ""
  expect broken_by("vi", db => db.church.name = "Saebit").contains("only a coordinator")
}

test "only a volunteer can set someone else's name" {
  expect broken_by(each("ann", "vi"), db => db.names.put("ann", "Ann")) == ""
  expect broken_by("bo", db => db.names.put("ann", "Ann")).contains("someone else's name")
}

test "only a volunteer says who has left" {
  expect broken_by("vi", db => db.leavers.put("ann", Moment.epoch())) == ""
  expect broken_by("bo", db => db.leavers.put("ann", Moment.epoch())).contains("who has left")
}

fn add_relative(edit db: State, id: Str, member_id: Str = "ann", is_removed: Bool = false) {
  db.relatives.put(id, Relative { member_id, name: Text(id), is_removed })
}

test "only their member adds, renames or removes a relative" {
  var before = State {}
  add_relative(edit before, "mina")
  (user_id, id) = (each("ann", "bo", "vi"), each("mina", "dad"))
  broken = broken_by(user_id, before, db => add_relative(edit db, id, is_removed: true))
  if user_id == "ann" { expect broken == "" } else { expect broken.contains("only their member") }
}

test "a relative can't be deleted or taken over, or be someone who's already there" {
  var before = after_mornings(0, :closed)
  add_relative(edit before, "mina")
  before.names.put("cy", "Cy")
  expect broken_by("ann", before, db => db.relatives.remove("mina")).contains("only their member")
  expect broken_by("bo", before, db => add_relative(edit db, each("mina", "ann", "cy"), "bo"))
    .contains("only their member")
}

test "a member has at most eight relatives, apart from those who are removed" {
  var before = State {}
  add_relative(edit before, "dad", is_removed: true)
  children = each(7, 8)
  for i in 0..children { add_relative(edit before, "child {i}") }
  broken = broken_by("ann", before, db => add_relative(edit db, each("dad", "mina")))
  if children == 7 { expect broken == "" } else { expect broken.contains("at most eight") }
}

test "names differ within a household" {
  var before = State {}
  before.names.put("ann", "Ann")
  add_relative(edit before, "dad", is_removed: each(true, false))
  expect broken_by("ann", before, db => add_relative(edit db, each("A NN", "DAD")))
    .contains("names differ")
  expect broken_by("ann", before, db => db.names.put("ann", "Dad")).contains("names differ")
  expect broken_by("bo", before, db => add_relative(edit db, "DAD", "bo")) == ""
}

test "only its owner can change or resume an order" {
  (resting, resumed) = (after_mornings(3, :closed), Order { resumed_after: march(3) })
  expect broken_by("ann", resting, db => db.orders.put("ann", Private("ann", resumed))) == ""
  user_id = each("bo", "vi", "co")
  expect broken_by(
    user_id,
    resting,
    db => db.orders.put("ann", Private(each("ann", user_id), resumed)),
  ).contains("only its owner")
}

test "only their member can change a relative's order, or give up their portion" {
  var before = after_mornings(1, :serving)
  add_relative(edit before, "ann", member_id: "bo")
  user_id = each("bo", "cy", "vi")
  changing = broken_by(user_id, before, db => db.orders.put("ann", Private("ann", Order {})))
  if user_id == "bo" { expect changing == "" } else { expect changing.contains("only its owner") }
  giving_up = broken_by(user_id, before, db => mark_ann(edit db, :given_up))
  if user_id == "cy" { expect giving_up.contains("a portion only") } else { expect giving_up == "" }
}

fn resume_ann(edit db: State, resumed_after: Date?) {
  db.orders.put("ann", Private("ann", Order { resumed_after }))
}

test "only a resting order is resumed, from its last miss" {
  (misses, day) = (each(0..4), each(1..5))
  broken = broken_by("ann", after_mornings(misses, :closed), db => resume_ann(edit db, march(day)))
  if (misses, day) == (3, 3) { expect broken == "" } else { expect broken.contains("is resumed") }
}

test "saving an order can't forget that it was resumed" {
  var before = after_mornings(3, :closed)
  resume_ann(edit before, march(3))
  expect broken_by("ann", before, db => resume_ann(edit db, none)).contains("is resumed")
}

test "a day is only skipped before its morning starts" {
  (stage, was_away) = (each(Stage.planned, Stage.serving, Stage.closed), each(true, false))
  var before = State {}
  set_stage(edit before, 1, stage)
  if was_away {
    before.orders.put("ann", Private("ann", Order { away: [march(1)] }))
  }

  broken = broken_by("ann", before, db => {
    db.orders.put("ann", Private("ann", Order { away: [march(1), march(2)] }))
  })

  if stage == :planned or was_away {
    expect broken == ""
  } else {
    expect broken.contains("skipped")
  }
}

test "only a volunteer closes or reopens the kitchen" {
  expect broken_by("vi", db => db.closures.put(march(1), "")) == ""
  expect broken_by("ann", db => db.closures.put(march(1), "")).contains("closes or reopens")
}

test "the kitchen is only closed for a morning that hasn't started" {
  stage = each(Stage.planned, Stage.serving, Stage.closed)
  broken = broken_by("vi", after_mornings(1, stage), db => db.closures.put(march(1), ""))
  if stage == :planned { expect broken == "" } else { expect broken.contains("hasn't started") }
}

test "a morning only starts after the latest one is over" {
  (stage, day) = (each(Stage.serving, Stage.closed, Stage.called_off), each(1, 3))
  var before = State {}
  set_stage(edit before, 2, stage)
  broken = broken_by("vi", before, db => set_stage(edit db, day, :serving))
  if day == 3 and stage != :serving {
    expect broken == ""
  } else {
    expect broken.contains("latest one")
  }
}

test "a tick is only corrected until the next morning starts" {
  days = each(1, 2, 3)
  broken = broken_by("vi", after_mornings(days, :closed), db => mark_ann(edit db, :collected))
  if days == 1 { expect broken == "" } else { expect broken.contains("only corrected") }
}

test "only a volunteer moves a morning on, and never back" {
  (serving, closed) = (after_mornings(1, :serving), after_mornings(1, :closed))
  expect broken_by("vi", serving, db => set_stage(edit db, 1, :closed)) == ""
  expect broken_by("ann", serving, db => set_stage(edit db, 1, :called_off))
    .contains("moves a morning")
  expect broken_by("vi", closed, db => set_stage(edit db, 1, :serving)).contains("never back")
  expect broken_by("vi", closed, db => db.mornings.remove(march(1))) != ""
}

test "only a volunteer hands out a spare" {
  user_id = each("ann", "vi")
  broken = broken_by(user_id, after_mornings(1, :closed), db => {
    _ = db.mornings.update(march(1), counted => { counted.porridge.handed_out = 1 })
  })

  expect broken.contains("hands out a spare") == (user_id == "ann")
}

fn edit_porridge(edit db: State, change: fn(edit Batch)) {
  _ = db.mornings.update(march(1), counted => { change(edit counted.porridge) })
}

test "a spare is only handed out or brought back while the food is on the counter" {
  stage = each(Stage.closed, Stage.cleared, Stage.called_off)
  var before = after_mornings(1, stage)
  edit_porridge(edit before, batch => batch.handed_out = 1)
  broken = broken_by("vi", before, db => edit_porridge(edit db, batch => batch.handed_out = 0))
  expect broken.contains("hands out a spare") == (stage != :closed)
}

test "clearing the counter or ticking someone off can't forget a spare that has gone" {
  var before = after_mornings(1, :closed)
  edit_porridge(edit before, batch => batch.handed_out = 1)
  clears = each(true, false)
  broken = broken_by("vi", before, db => {
    edit_porridge(edit db, batch => batch.handed_out = 0)
    if clears { set_stage(edit db, 1, :cleared) } else { mark_ann(edit db, :collected) }
  })

  expect broken.contains("hands out a spare")
}

test "only a volunteer corrects what's cooked, on a morning that was started and not called off" {
  (user_id, stage) = (each("ann", "vi"), each(Stage.all))
  broken = broken_by(user_id, after_mornings(1, stage), db => {
    edit_porridge(edit db, batch => batch.cooked += 1)
  })

  if user_id == "vi" and stage is :serving | :closed | :cleared {
    expect broken == ""
  } else {
    expect broken.contains("what's cooked")
  }
}

test "what's cooked is only corrected until the next morning starts" {
  (stage, next) = (each(Stage.closed, Stage.cleared), each(Stage.all))
  var before = after_mornings(1, stage)
  set_stage(edit before, 2, next)
  broken = broken_by("vi", before, db => edit_porridge(edit db, batch => batch.cooked += 1))
  if next == :planned { expect broken == "" } else { expect broken.contains("what's cooked") }
}

test "correcting what's cooked can't hand out a spare once the counter is cleared" {
  broken = broken_by("vi", after_mornings(1, :cleared), db => {
    edit_porridge(edit db, batch => batch.cooked += 1)
    edit_porridge(edit db, batch => batch.handed_out += 1)
  })

  expect broken.contains("hands out a spare")
}

test "giving up a portion can't add to what's cooked" {
  broken = broken_by(each("ann", "vi"), after_mornings(1, :serving), db => {
    mark_ann(edit db, :given_up)
    edit_porridge(edit db, batch => batch.cooked += 1)
  })

  expect broken.contains("what's cooked")
}

test "a portion only changes as its morning and the caller's role allow" {
  (serving, closed) = (after_mornings(1, :serving), after_mornings(1, :closed))
  expect broken_by("vi", closed, db => mark_ann(edit db, :collected)) == ""
  expect broken_by("ann", serving, db => mark_ann(edit db, :given_up)) == ""
  expect broken_by("ann", serving, db => mark_ann(edit db, :collected)).contains("a portion only")
  expect broken_by("bo", serving, db => mark_ann(edit db, :given_up)).contains("a portion only")
  expect broken_by(each("ann", "vi"), closed, db => mark_ann(edit db, :given_up))
    .contains("a portion only")
}

test "a tick remembers what the portion was, and undoing it goes back to that" {
  (stage, was_given_up) = (each(Stage.serving, Stage.closed), each(true, false))
  var before = after_mornings(1, :serving)
  if was_given_up { mark_ann(edit before, :given_up) }
  set_stage(edit before, 1, stage)
  var ticked = copy before
  mark_ann(edit ticked, :collected)

  remembers = each(true, false)
  ticking = broken_by("vi", before, db => {
    mark_ann(edit db, :collected)
    saved = Portion { day: march(1), dish: :porridge, status: :collected, was_given_up: remembers }
    db.portions.put(("ann", march(1)), Private("ann", saved))
  })

  expect ticking.contains("back as it was") == (remembers != was_given_up)
  expect broken_by("vi", ticked, db => mark_ann(edit db, :waiting)).is_empty() == not was_given_up
  expect broken_by("vi", ticked, db => mark_ann(edit db, :given_up)).is_empty()
    == (was_given_up or stage == :serving)
}

test "nothing is cooked for a resting order" {
  expect broken_by("vi", after_mornings(2, :closed), db => cook_for_ann(edit db, 4)) == ""
  expect broken_by("vi", after_mornings(3, :closed), db => cook_for_ann(edit db, 4))
    .contains("resting")
}

test "nothing is cooked for an order that isn't due" {
  var before = after_mornings(0, :closed)
  match each("no order", "rolls", "away", "left", "removed", "member left", "closure", "weekday") {
    "no order" => before.orders.remove("ann")
    "rolls" => before.orders.put("ann", Private("ann", Order {
      choices: Choices { week: List.filled(7, some(Dish.rolls)) },
    }))
    "away" =>
      before.orders.put("ann", Private("ann", Order { choices: daily_porridge, away: [march(1)] }))
    "left" => before.leavers.put("ann", Moment.epoch())
    "removed" => add_relative(edit before, "ann", member_id: "bo", is_removed: true)
    "member left" => {
      add_relative(edit before, "ann", member_id: "bo")
      before.leavers.put("bo", Moment.epoch())
    }
    "closure" => before.closures.put(march(1), "")
    else => before.church.weekdays = [2]
  }

  expect broken_by("vi", before, db => cook_for_ann(edit db, 1)).contains("isn't due")
}

test "a member can't make a spare by giving up what they didn't order" {
  (user_id, dish) = (each("ann", "bo"), each(Dish.porridge, Dish.rolls))
  broken = broken_by(user_id, after_mornings(0, :closed), db => {
    ledger.add_portion(edit db, user_id, Portion { day: march(1), dish, status: :given_up })
  })

  if user_id == "ann" and dish == :porridge {
    expect broken == ""
  } else {
    expect broken.contains("isn't due")
  }
}

test "starting a morning keeps a portion for every order that's due" {
  var before = after_mornings(0, :closed)
  before.orders.put("bo", Private("bo", Order { choices: daily_porridge }))
  has_bo_left = each(true, false)
  if has_bo_left { before.leavers.put("bo", Moment.epoch()) }
  broken = broken_by("vi", before, db => {
    cook_for_ann(edit db, 1)
    set_stage(edit db, 1, :serving)
  })

  if has_bo_left { expect broken == "" } else { expect broken.contains("every order that's due") }
}

test "a portion that's given up keeps its dish" {
  var before = after_mornings(1, :serving)
  mark_ann(edit before, :given_up)
  broken = broken_by("ann", before, db => {
    as_rolls = Portion { day: march(1), dish: :rolls, status: :given_up }
    db.portions.put(("ann", march(1)), Private("ann", as_rolls))
    db.mornings.put(march(1), Morning { stage: :serving, rolls: Batch { cooked: 1 } })
  })

  expect broken.contains("only a waiting portion is switched")
}

test "a portion keeps its owner and its day" {
  broken = broken_by("vi", after_mornings(1, :serving), db => {
    on_tuesday = Portion { day: march(2), dish: :porridge, status: :waiting }
    db.portions.put(("ann", march(1)), Private("ann", on_tuesday))
  })

  expect broken.contains("keeps its owner and its day")
}

// Ann is waiting for porridge, and there's one spare portion of rolls.
fn with_spare_rolls(stage: Stage) -> State {
  var db = after_mornings(1, stage)
  _ = db.mornings.update(march(1), counted => { counted.add_spare(:rolls) })
  db
}

fn switch_ann(edit db: State) {
  ledger.change_dish(edit db, private_rows.read_as("ann"), march(1), :rolls) catch e {
    panic("{e}")
  }
}

test "only their member or a volunteer switches a portion, and only while it's being served" {
  (user_id, stage) = (each("bo", "cy", "vi"), each(Stage.all))
  var before = with_spare_rolls(stage)
  add_relative(edit before, "ann", member_id: "bo")
  broken = broken_by(user_id, before, db => switch_ann(edit db))
  expect broken.is_empty() == (user_id != "cy" and stage == :serving)
}

test "a switch can't change what's cooked, an order, the portion's status or the morning's stage" {
  also = each("cooks", "orders", "ticks", "closes")
  broken = broken_by(
    if also == "orders" { "ann" } else { "vi" },
    with_spare_rolls(:serving),
    db => {
      switch_ann(edit db)
      match also {
        "cooks" => {
          _ = db.mornings.update(march(1), counted => {
            counted.porridge.cooked -= 1
            counted.rolls.cooked += 1
          })
        }
        "orders" => db.orders.put("ann", Private("ann", Order {}))
        "ticks" => mark_ann(edit db, :collected)
        else => set_stage(edit db, 1, :closed)
      }
    },
  )

  expect broken.contains(if also == "cooks" { "changes nothing else" } else { "what's cooked" })
}

test "no portion is given out twice" {
  hand_out = each((Stage.serving, 1), (Stage.closed, 2))
  broken = broken_by("vi", after_mornings(1, hand_out.0), db => {
    _ = db.mornings.update(march(1), counted => { counted.porridge.handed_out = hand_out.1 })
  })

  expect broken.contains("given out twice")
}

test "a morning's counts match its portions" {
  broken = broken_by("vi", after_mornings(1, :serving), db => {
    _ = db.mornings.update(march(1), counted => { counted.porridge.waiting = 0 })
  })

  expect broken.contains("counts match")
}
