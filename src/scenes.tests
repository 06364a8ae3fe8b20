// What the scenes share. Each begins on Monday, March 1, 2027, in the church's time zone too.
import calls { Edit }
import test_tabs { BoundingBox, BrowserTab, css }
import time { Date }
import server/scenarios { TestClient, anonymous, move_clock }
import ../share/church { Church }
import ../share/menu { Choices, Dish, Note, Week }
import ./account { signed_in }
import ./breakfast
import ./door
import ./household
import ./kitchen
import ./morning { Status }
import ./orders
import ./overview { Overview }
import ./people { invited }
import ./record { Outcome }
import ./setup
import ./sheets { Line, Sheet }
import ./spares

pub fn march(day: Int) -> Date { Date.of(2027, 3, day) else panic("March has no such day") }

pub fn next_day() { move_clock(24h) }

// Has the coordinator change the settings.
pub fn set_up(change: fn(edit Church)) {
  coordinator = signed_in("admin")
  saved = coordinator.send(Server.setup.church())
  var changed = copy saved
  change(edit changed)
  _ = coordinator.send(Server.setup.save(Edit.of(saved, changed)))
}

// ## Members and their relatives

// A member or one of their relatives. The client is the member's.
pub data Person { client: TestClient, id: Text }

// Adds a member who has this dish every day.
pub fn regular(name: Str, dish: Dish = :porridge) -> Person {
  (client, id) = invited(name)
  added = Person { client, id }
  added.order(List.filled(7, some(dish)))
  added
}

pub fn Person.order(self, week: Week) {
  saved = @client.send(Server.orders.mine(person_id: @id))
  _ = @client.send(Server.orders.save(Edit.of(saved, Choices { ..saved, week }), person_id: @id))
}

pub fn Person.set_note(self, note: Note) {
  saved = @client.send(Server.orders.mine(person_id: @id))
  _ = @client.send(Server.orders.save(Edit.of(saved, Choices { ..saved, note }), person_id: @id))
}

pub fn Person.rename(self, name: Str) {
  saved = @client.send(Server.account.my_name())
  _ = @client.send(Server.account.rename(Edit.of(saved, Text(name))))
}

// Returns the new relative's id.
pub fn Person.add(self, name: Str) -> Text { @client.send(Server.household.add(Text(name))) }

// Adds a relative who has this dish every day.
pub fn Person.orders_for(self, name: Str, dish: Dish) -> Person {
  added = Person { client: @client, id: @add(name) }
  added.order(List.filled(7, some(dish)))
  added
}

pub fn Person.remove(self) { @client.send(Server.household.remove(@id)) }

pub fn Person.overview(self) -> Overview { @client.send(Server.overview.mine(person_id: @id)) }

pub fn Person.relatives(self) -> List<Text> {
  @client.send(Server.household.relatives()).map(relative => Text(relative.name)).sorted()
}

pub fn Person.give_up(self, day: Int) {
  @client.send(Server.breakfast.give_up(march(day), person_id: @id))
}

pub fn Person.take_back(self, day: Int) {
  @client.send(Server.breakfast.take_back(march(day), person_id: @id))
}

pub fn Person.switch_to(self, dish: Dish, day: Int) {
  @client.send(Server.breakfast.switch_dish(march(day), dish, person_id: @id))
}

pub fn Person.give_up_all(self, day: Int) { @client.send(Server.breakfast.give_up_all(march(day))) }
pub fn Person.resume(self) { @client.send(Server.orders.resume(person_id: @id)) }

// ## Volunteers

// A volunteer. Their steps are about the morning that the kitchen's Today shows, unless `day` names
// another. Each sends what the page would.
pub data Cook { client: TestClient, day: Date? = none }

pub fn volunteer(name: Str = "vi") -> Cook { Cook { client: invited(name, :volunteer).0 } }

// The same volunteer, at the screen for that day of March.
pub fn Cook.on(self, day: Int) -> Cook { Cook { client: @client, day: march(day) } }

pub fn Cook.sheet(self) -> Sheet { @client.send(Server.sheets.sheet(@day)) }

pub fn Cook.start(self) { @client.send(Server.kitchen.start(@sheet().day)) }

// `from` is the status that the volunteer's screen shows.
pub fn Cook.mark(self, person: Person, from: Status, to: Status) {
  sheet = @sheet()
  dish = line_of(sheet, person)?.dish
  @client.send(Server.kitchen.mark(person.id, sheet.day, from, to, shown_dish: dish))
}

pub fn Cook.tick(self, person: Person, from: Status = :waiting) { @mark(person, from, :collected) }

pub fn Cook.undo_tick(self, person: Person) { @mark(person, :collected, :waiting) }

pub fn Cook.tick_all(self, people: [Person]) {
  (sheet, ids) = (@sheet(), people.map(person => copy person.id))
  shown = sheet.lines.filter(line => ids.has(line.person_id))
  dishes = Map.of(shown, line => (copy line.person_id, line.dish))
  @client.send(Server.kitchen.tick_all(sheet.day, ids, shown_dishes: dishes))
}

pub fn Cook.switch_to(self, dish: Dish, person: Person) {
  @client.send(Server.kitchen.switch_dish(person.id, @sheet().day, dish))
}

pub fn Cook.one_more(self, dish: Dish) { @client.send(Server.spares.add(@sheet().day, dish)) }
pub fn Cook.one_fewer(self, dish: Dish) { @client.send(Server.spares.remove(@sheet().day, dish)) }
pub fn Cook.hand_out(self, dish: Dish) { @client.send(Server.spares.hand_out(@sheet().day, dish)) }

pub fn Cook.close(self) {
  sheet = @sheet()
  @client.send(Server.kitchen.close(sheet.day, sheet.lines.map(line => copy line.person_id)))
}

pub fn Cook.call_off(self) { @client.send(Server.kitchen.call_off(@sheet().day)) }
pub fn Cook.clear(self) { @client.send(Server.kitchen.clear(@sheet().day)) }

// Runs a whole morning at which these people collect, and goes on to the next day.
pub fn Cook.serve(self, present: [Person] = []) {
  @start()
  for person in present { @tick(person) }
  @close()
  next_day()
}

// Whoever isn't present then has two misses, and is one short of resting.
pub fn Cook.serve_twice(self, present: [Person] = []) {
  for _ in 0..2 { @serve(present) }
}

// These give a number for porridge, and then one for rolls.
pub fn Cook.cooked(self) -> List<Int> { @sheet().counts.map(count => count.cooked) }
pub fn Cook.spare(self) -> List<Int> { @sheet().counts.map(count => count.spare) }

pub fn Cook.outcome(self, person: Person) -> Outcome? { line_of(@sheet(), person)?.outcome }
pub fn Cook.dish(self, person: Person) -> Dish? { line_of(@sheet(), person)?.dish }

fn line_of(sheet: Sheet, person: Person) -> Line? {
  sheet.lines.first_where(line => line.person_id == person.id)
}

// ## The door

pub fn spares_at_door() -> List<Int> {
  anonymous().send(Server.door.board()).by_dish.map(it => it.count)
}

pub fn door_total() -> Int { anonymous().send(Server.door.board()).spare }

// ## Where a scene begins

pub data Cast { cook: Cook, ann: Person, mina: Person, dad: Person, bo: Person }

// Ann has porridge, and has added Mina, with rolls, and Dad, with porridge. Bo has rolls.
pub fn two_households() -> Cast {
  (cook, ann, bo) = (volunteer(), regular("ann"), regular("bo", :rolls))
  ann.rename("Ann")
  bo.rename("Bo")
  Cast {
    cook,
    mina: ann.orders_for("Mina", :rolls),
    dad: ann.orders_for("Dad", :porridge),
    ann,
    bo,
  }
}

pub type Absentee = dad | bo

// The two households on Wednesday, before the start. One person has missed Monday and Tuesday.
pub fn households_on_wednesday(absent: Absentee) -> Cast {
  cast = two_households()
  other = if absent is :dad { cast.bo } else { cast.dad }
  cast.cook.serve_twice([copy cast.ann, copy cast.mina, copy other])
  cast
}

pub data Pair { cook: Cook, ann: Person, bo: Person }

// The same Wednesday with no relatives. Ann has missed her porridge, and Bo has had his rolls.
pub fn pair_on_wednesday() -> Pair {
  (cook, ann, bo) = (volunteer(), regular("ann"), regular("bo", :rolls))
  ann.rename("Ann")
  bo.rename("Bo")
  cook.serve_twice([copy bo])
  Pair { cook, ann, bo }
}

// ## The page

// A dish's numbers on the kitchen's screen, in the order that they're shown.
pub fn figures(tab: BrowserTab, dish: Dish) -> List<Text> {
  tab.texts(css("[data-dish={dish.name}] dd"))
}

// The names on the kitchen's list.
pub fn tiles(tab: BrowserTab) -> List<Text> { tab.texts(css(".tiles strong")) }

// Taps whatever is there by now, as a finger would. An open dialog has the whole window.
pub fn tap_at(tab: BrowserTab, place: BoundingBox) {
  front = css(if tab.count(css("dialog[open]")) > 0 { "dialog[open]" } else { "html" })
  corner = tab.bounding_box(front)
  (x, y) = (place.x + place.width / 2.0, place.y + place.height / 2.0)
  tab.finger_down(front, x - corner.x, y - corner.y)
  tab.finger_up()
}

// What can go wrong with a tab's requests.
pub type Trouble = slow_request | slow_reply | lost_reply | outage

pub fn Trouble.begin(self, tab: BrowserTab, delay: Duration, replies_lost: Int) {
  tab.set_network(match self {
    :slow_request => :late_request(delay)
    :slow_reply => :late_reply(delay)
    :lost_reply => :lost_reply(replies_lost)
    :outage => :offline
  })
}
