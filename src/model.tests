// Plays generated days against the server and against a plain model of the kitchen, and compares
// them after every step. Unlike the days in ledger.tests, anyone may try anything at any time, so
// this also says what has to be refused.
import calls { Edit, Seen }
import server/scenarios { Reply, anonymous }
import ../share/menu { Choices, Dish }
import ../share/span { Span }
import ./away
import ./breakfast
import ./door
import ./household
import ./kitchen
import ./main { play }
import ./morning { Stage, Status }
import ./orders
import ./plan
import ./record { Outcome }
import ./scenes { Cook, Person, march, next_day, regular, volunteer }
import ./sheets
import ./spares

type Who = ann | bo | cy | mina | dad

// Those whom Ann has added.
table Relative | who: Who {
  mina         | :mina
  dad          | :dad
}

const anns_household: [Who] = [:ann, :mina, :dad]

type When = today | latest_morning | yesterday

type Step =
  | hands_out(Dish, When)
  | gives_up(Who)
  | takes_back(Who)
  | resumes(Who)
  | is_marked(Who, Status)
  | has_tile_pressed(Who)
  | switches(Who, Dish, Switcher, When)
  | orders(Who, odd_days: Dish, even_days: Dish?)
  | skips_tomorrow(Who)
  | corrects(Dish, Correction, When)
  | runs(Running)
  | in_household(HouseholdStep)

type HouseholdStep =
  | gives_up_all
  | ticks_all(apart_from: Relative?)
  | all_skip_tomorrow
  | removes(Relative)
  | adds(Relative)

type Switcher = their_member | a_volunteer
type Correction = undoes_hand_out | adds_spare | removes_spare
type Running = closes | starts | clears | calls_off | shuts_kitchen | reopens_kitchen

// Most mornings are started and closed, whatever else is tried.
data Day { early: [Step; 4], serving: [Step; 6], is_left_open: Bool, late: [Step; 3] }

test "the server agrees with a plain model of the kitchen" (days: [Day; 10]) with scenarios {
  set_time_limit(5m)
  play(() => {
    var world = World.new()
    for day in days {
      for step in day.early { world.try_step(step) }

      // The first is refused if yesterday's was left open, and otherwise the others are.
      world.try_step(:runs(:starts))
      if world.model.latest != world.model.today {
        world.try_step(:runs(:closes))
        world.try_step(:runs(:starts))
      }

      for step in day.serving { world.try_step(step) }
      if not day.is_left_open { world.try_step(:runs(:closes)) }
      for step in day.late { world.try_step(step) }
      world.sleep()
    }
  })
}

// ## The model
// It's written from NOTES.md, and calls none of the server's code. Days are days of March.

data Slip { dish: Dish, status: Status }

// `spare` is what's standing on the counter for anyone to have.
data Pot { cooked: Int = 0, spare: Int = 0, handed_out: Int = 0 }

data Counter {
  stage: Stage = :planned,
  is_shut: Bool = false,
  slips: [Slip?; 5] = [none, none, none, none, none],
  before_ticks: [Status?; 5] = [none, none, none, none, none],
  pots: [Pot; 2] = [Pot {}, Pot {}],
}

// `tally` is their misses before the latest morning, whose ticks can still change. `is_excused`
// says that they've resumed since missing that one.
data Regular {
  odd_days: Dish,
  even_days: Dish?,
  away: List<Int> = [],
  tally: Int = 0,
  is_excused: Bool = false,
  is_removed: Bool = false,
}

// `latest` is the last morning that was started, or 0, whose Counter is never used.
data Model {
  today: Int = 1,
  latest: Int = 0,
  regulars: List<Regular>,
  counters: List<Counter> = [Counter {}, Counter {}],
}

fn Counter.outcome(self, who: Who) -> Outcome? {
  slip = try @slips[Int(who)]
  match (slip.status, @stage) {
    (:collected, _) => :collected
    (:given_up, _) => :given_up
    (_, :closed | :cleared) => :missed
    (_, :called_off) => :called_off
    else => :waiting
  }
}

fn Model.misses(self, who: Who) -> Int {
  regular = @regulars[Int(who)]
  match @counters[@latest].outcome(who) {
    some(:collected) => 0
    some(:missed) if not regular.is_excused => regular.tally + 1
    else => regular.tally
  }
}

// March 1 is a Monday, and a week's odd days are Monday, Wednesday, Friday and Sunday.
fn Model.due(self, who: Who) -> Dish? {
  (regular, counter) = (@regulars[Int(who)], @counters[@today])
  if counter.stage is not :planned or counter.is_shut or counter.slips[Int(who)] is not none {
    return none
  }

  if regular.is_removed or regular.away.has(@today) or @misses(who) == 3 { return none }
  if (@today - 1) % 7 % 2 == 0 { regular.odd_days } else { regular.even_days }
}

// Each of these returns whether the step is accepted, and changes nothing if it isn't.
fn Model.apply(edit self, step: Step) -> Bool {
  match step {
    :hands_out(dish, when) => return @change_pot(when, dish, Pot { spare: -1, handed_out: 1 })
    :corrects(dish, :undoes_hand_out, when) =>
      return @change_pot(when, dish, Pot { spare: 1, handed_out: -1 })
    :corrects(dish, :adds_spare, when) =>
      return @change_pot(when, dish, Pot { spare: 1, cooked: 1 })
    :corrects(dish, :removes_spare, when) =>
      return @change_pot(when, dish, Pot { spare: -1, cooked: -1 })
    :gives_up(who) => return @give_up(who)
    :takes_back(who) => return @take_back(who)
    :is_marked(who, to) => return @mark(who, to)
    :has_tile_pressed(who) => return @mark(who, @asked_by_tile(who))
    :switches(who, dish, _, when) => return @day(when) == @today and @switch(who, dish)
    :runs(running) => return @run(running)
    :in_household(inner) => return @apply_to_household(inner)
    :resumes(who) | :orders(who, _, _) | :skips_tomorrow(who) if @regulars[Int(who)].is_removed =>
      return false
    :resumes(who) => {
      if @misses(who) < 3 { return false }
      @regulars[Int(who)].is_excused = @counters[@latest].outcome(who) == :missed
      @regulars[Int(who)].tally = 0
    }
    :orders(who, odd_days, even_days) => {
      @regulars[Int(who)].odd_days = odd_days
      @regulars[Int(who)].even_days = even_days
    }
    :skips_tomorrow(who) => @regulars[Int(who)].away.push(@today + 1)
  }

  true
}

fn Model.apply_to_household(edit self, step: HouseholdStep) -> Bool {
  match step {
    :gives_up_all => {
      var is_any_given_up = false
      for who in anns_household {
        if @give_up(who) { is_any_given_up = true }
      }

      return is_any_given_up
    }
    :ticks_all(apart_from) => {
      (counter, shown) = (copy @counters[@latest], household_without(apart_from))
      if not shown.all(who => counter.outcome(who) == :waiting) { return false }
      for who in shown { _ = @mark(who, :collected) }
    }
    :all_skip_tomorrow => {
      if anns_household.any(who => @regulars[Int(who)].is_removed) { return false }
      for who in anns_household { @regulars[Int(who)].away.push(@today + 1) }
    }
    :removes(relative) => @regulars[Int(relative.who)].is_removed = true
    :adds(relative) => return replace(edit @regulars[Int(relative.who)].is_removed, false)
  }

  true
}

fn household_without(relative: Relative?) -> List<Who> {
  anns_household.filter(who => who != relative?.who)
}

fn Model.day(self, when: When) -> Int {
  match when {
    :today => @today
    :latest_morning => max(@latest, 1)
    :yesterday => max(@today - 1, 1)
  }
}

fn Model.change_pot(edit self, when: When, dish: Dish, change: Pot) -> Bool {
  day = @day(when)
  is_out = day == @today and @counters[day].stage is :serving | :closed
  is_just_over = day == @latest and @counters[day].stage is :closed | :cleared
  if not (is_out or (is_just_over and change.handed_out == 0)) { return false }
  edit pot = @counters[day].pots[Int(dish)]
  if pot.spare + change.spare < 0 or pot.handed_out + change.handed_out < 0 { return false }
  pot.cooked += change.cooked
  pot.spare += change.spare
  pot.handed_out += change.handed_out
  true
}

fn Model.give_up(edit self, who: Who) -> Bool {
  if @counters[@today].stage is :serving {
    return @counters[@today].outcome(who) == :waiting and @mark(who, :given_up)
  }

  dish = @due(who) else return false
  edit counter = @counters[@today]
  counter.slips[Int(who)] = Slip { dish, status: :given_up }
  counter.pots[Int(dish)].cooked += 1
  counter.pots[Int(dish)].spare += 1
  true
}

fn Model.take_back(edit self, who: Who) -> Bool {
  if @counters[@today].outcome(who) != :given_up { return false }
  if @counters[@today].stage is not :planned { return @mark(who, :waiting) }

  edit counter = @counters[@today]
  slip = counter.slips[Int(who)].take() else never
  counter.pots[Int(slip.dish)].cooked -= 1
  counter.pots[Int(slip.dish)].spare -= 1
  true
}

fn Model.status(self, who: Who) -> Status {
  @counters[@latest].slips[Int(who)]?.status else :waiting
}

fn Model.asked_by_tile(self, who: Who) -> Status {
  if @status(who) is :collected { :waiting } else { :collected }
}

fn Model.mark(edit self, who: Who, asked: Status) -> Bool {
  is_resting = @misses(who) == 3
  edit counter = @counters[@latest]
  Slip { dish, status: from } = counter.slips[Int(who)] else return false
  is_serving = counter.stage is :serving
  if counter.stage is :called_off or (from is :given_up and is_resting) { return false }
  before_tick = if from is :collected { counter.before_ticks[Int(who)] else never } else { from }
  to = if from is :collected and asked is :waiting { before_tick } else { asked }

  // After closing there are only late ticks and undone ones, and a miss can be left as it is.
  is_tick = to is :collected or (from is :collected and to == before_tick)
  if not (is_serving or is_tick or (from is :waiting and to is :waiting)) { return false }

  theirs: List<Status> = if is_serving { [:collected, :waiting] } else { [:collected] }
  spare = counter.pots[Int(dish)].spare + Int(theirs.has(from)) - Int(theirs.has(to))
  if spare < 0 { return false }
  counter.pots[Int(dish)].spare = spare
  counter.slips[Int(who)] = Slip { dish, status: to }
  counter.before_ticks[Int(who)] = before_tick
  true
}

fn Model.switch(edit self, who: Who, dish: Dish) -> Bool {
  edit counter = @counters[@today]
  slip = copy counter.slips[Int(who)] else return false
  if counter.stage is not :serving or slip.status is not :waiting { return false }
  if slip.dish == dish or counter.pots[Int(dish)].spare == 0 { return false }
  counter.pots[Int(dish)].spare -= 1
  counter.pots[Int(slip.dish)].spare += 1
  counter.slips[Int(who)] = Slip { dish, status: :waiting }
  true
}

fn Model.run(edit self, running: Running) -> Bool {
  (today, latest) = (@counters[@today].stage, @counters[@latest].stage)
  match running {
    :starts if today is :planned and latest is not :serving and not @counters[@today].is_shut =>
      @start()
    :closes if latest is :serving => @end(:closed)
    :calls_off if latest is :serving => @end(:called_off)
    :clears if latest is :closed => @counters[@latest].stage = :cleared
    :shuts_kitchen if today is :planned => @counters[@today].is_shut = true
    :reopens_kitchen => @counters[@today].is_shut = false
    else => return false
  }

  true
}

fn Model.start(edit self) {
  (due, misses) = (Who.all.map(who => @due(who)), Who.all.map(who => @misses(who)))
  for i in 0..Who.all.size {
    @regulars[i].tally = misses[i]
    @regulars[i].is_excused = false
    dish = due[i] else continue
    @counters[@today].slips[i] = Slip { dish, status: :waiting }
    @counters[@today].pots[Int(dish)].cooked += 1
  }

  @counters[@today].stage = :serving
  @latest = @today
}

fn Model.end(edit self, stage: Stage) {
  edit counter = @counters[@latest]
  for slip in copy counter.slips {
    if slip is some(Slip { dish, status: :waiting }) { counter.pots[Int(dish)].spare += 1 }
  }

  counter.stage = stage
}

// ## The server beside it

data World { cook: Cook, people: List<Person>, model: Model }

fn World.new() -> World {
  dishes: List<Dish> = [:porridge, :porridge, :rolls, :rolls, :porridge]
  var people = Who.all[..3].map(who => regular(who.name, dishes[Int(who)]))
  for it in Relative.all {
    people.push(people[0].orders_for(it.name, dishes[Int(it.who)]))
  }

  World {
    cook: volunteer(),
    people,
    model: Model { regulars: dishes.map(dish => Regular { odd_days: dish, even_days: dish }) },
  }
}

fn World.id(self, who: Who) -> Text { @people[Int(who)].id }

fn World.sleep(edit self) {
  next_day()
  @model.today += 1
  @model.counters.push(Counter {})
  @compare()
}

fn World.try_step(edit self, step: Step) {
  status = @send(step).status()
  if @model.apply(step) { expect status == 200 } else { expect status is 400 | 404 }
  @compare()
}

fn World.send(self, step: Step) -> Reply {
  (cook, today, latest) = (@cook.client, march(@model.today), march(@model.day(:latest_morning)))
  just_today = Span { first: today, last: today }
  tomorrow = Span { first: march(@model.today + 1), last: march(@model.today + 1) }
  ann = @people[Int(Who.ann)].client
  match step {
    :hands_out(dish, when) => cook.post_call(Server.spares.hand_out(march(@model.day(when)), dish))
    :corrects(dish, correction, when) => {
      day = @model.day(when)
      seen = Seen.of(@model.counters[day].pots[Int(dish)].handed_out)
      match correction {
        :adds_spare => cook.post_call(Server.spares.add(march(day), dish))
        :removes_spare => cook.post_call(Server.spares.remove(march(day), dish))
        :undoes_hand_out => cook.post_call(Server.spares.undo_hand_out(march(day), dish, seen))
      }
    }
    :gives_up(who) =>
      @people[Int(who)].client.post_call(Server.breakfast.give_up(today, person_id: @id(who)))
    :takes_back(who) =>
      @people[Int(who)].client.post_call(Server.breakfast.take_back(today, person_id: @id(who)))
    :resumes(who) => @people[Int(who)].client.post_call(Server.orders.resume(person_id: @id(who)))
    :skips_tomorrow(who) =>
      @people[Int(who)].client.post_call(Server.away.add(tomorrow, going: [@id(who)]))
    :orders(who, odd, even) => {
      client = @people[Int(who)].client
      saved = client.send(Server.orders.mine(person_id: @id(who)))
      changed = Choices { week: [odd, even, odd, even, odd, even, odd] }
      client.post_call(Server.orders.save(Edit.of(saved, changed), person_id: @id(who)))
    }
    :is_marked(who, to) =>
      cook.post_call(Server.kitchen.mark(@id(who), latest, @model.status(who), to))
    :has_tile_pressed(who) => @send(:is_marked(who, @model.asked_by_tile(who)))
    :switches(who, dish, :their_member, when) => @people[Int(who)].client.post_call(
      Server.breakfast.switch_dish(march(@model.day(when)), dish, person_id: @id(who))
    )
    :switches(who, dish, :a_volunteer, when) =>
      cook.post_call(Server.kitchen.switch_dish(@id(who), march(@model.day(when)), dish))
    :in_household(:gives_up_all) => ann.post_call(Server.breakfast.give_up_all(today))
    :in_household(:ticks_all(apart_from)) => cook.post_call(
      Server.kitchen.tick_all(latest, household_without(apart_from).map(who => @id(who)))
    )
    :in_household(:all_skip_tomorrow) =>
      ann.post_call(Server.away.add(tomorrow, going: anns_household.map(who => @id(who))))
    :in_household(:removes(relative)) => ann.post_call(Server.household.remove(@id(relative.who)))
    :in_household(:adds(relative)) => ann.post_call(Server.household.add(Text(relative.name)))
    :runs(:starts) => cook.post_call(Server.kitchen.start(today))
    :runs(:closes) => cook.post_call(Server.kitchen.close(latest, @people.map(it => copy it.id)))
    :runs(:calls_off) => cook.post_call(Server.kitchen.call_off(latest))
    :runs(:clears) => cook.post_call(Server.kitchen.clear(latest))
    :runs(:shuts_kitchen) => cook.post_call(Server.plan.close_kitchen(just_today, ""))
    :runs(:reopens_kitchen) => cook.post_call(Server.plan.reopen(just_today))
  }
}

fn World.compare(self) {
  @compare_sheet(@model.today)
  if 0 < @model.latest < @model.today { @compare_sheet(@model.latest) }

  counter = @model.counters[@model.today]
  is_offered =
    counter.stage is :serving | :closed or (counter.stage is :planned and not counter.is_shut)
  spares = counter.pots.map(pot => pot.spare)
  board = anonymous().send(Server.door.board())
  expect board.spare == if is_offered { spares.sum() } else { 0 }
  expect board.by_dish.map(it => it.count)
    == if is_offered and counter.stage is not :closed { spares } else { [] }

  for who in Who.all {
    shown = @people[Int(who)].overview()
    expect shown.missed.size == @model.misses(who) and shown.is_resting == (@model.misses(who) == 3)
  }
}

// Until a morning starts, its sheet also has the orders that are due.
fn World.compare_sheet(self, day: Int) {
  (sheet, counter) = (@cook.client.send(Server.sheets.sheet(march(day))), @model.counters[day])
  due = Who.all.map(who => if day == @model.today { @model.due(who) } else { none })
  expect sheet.stage == counter.stage
  for i, count in sheet.counts {
    pot = counter.pots[i]
    expect count.cooked == pot.cooked + due.count(dish => dish == count.dish)
    expect count.collected
      == counter.slips.count(slip => slip == Slip { dish: count.dish, status: :collected })
    expect (count.spare, count.handed_out) == (pot.spare, pot.handed_out)
  }

  for who in Who.all {
    line = sheet.lines.first_where(it => it.person_id == @id(who))
    expect line?.dish == (counter.slips[Int(who)]?.dish else due[Int(who)])
    expect line?.outcome == if due[Int(who)] is none { counter.outcome(who) } else { :waiting }
  }
}
