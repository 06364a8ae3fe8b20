// What the scenes share. Each begins on Monday, March 1, 2027, in the church's time zone too.
import calls { Edit }
import time { Date }
import server/scenarios { TestClient, move_clock }
import ../share/church { Church }
import ../share/menu { Choices, Dish, Week }
import ./account { signed_in }
import ./breakfast
import ./household
import ./kitchen
import ./orders
import ./people { invited }
import ./record { Outcome }
import ./setup
import ./sheets { Sheet }

pub fn march(day: Int) -> Date { Date.of(2027, 3, day) else panic("March has no such day") }

pub fn next_day() { move_clock(24h) }

// Has the coordinator change the settings.
pub fn set_up(change: fn(edit Church)) {
  coordinator = signed_in("admin")
  saved = coordinator.send(Server.setup.church())
  var changed = copy saved
  change(edit changed)
  _ = coordinator.send(Server.setup.save(Edit.of(saved, changed)))
}

pub data Member { client: TestClient, id: Text }

// Adds a member who has this dish every day.
pub fn regular(name: Str, dish: Dish = :porridge) -> Member {
  (client, id) = invited(name)
  added = Member { client, id }
  added.order(List.filled(7, some(dish)))
  added
}

pub fn Member.order(self, week: Week) {
  saved = @client.send(Server.orders.mine())
  _ = @client.send(Server.orders.save(Edit.of(saved, Choices { ..saved, week })))
}

pub fn Member.rename(self, name: Str) {
  saved = @client.send(Server.account.my_name())
  _ = @client.send(Server.account.rename(Edit.of(saved, Text(name))))
}

// Returns the new relative's id.
pub fn Member.add(self, name: Str) -> Text { @client.send(Server.household.add(Text(name))) }

pub fn Member.relatives(self) -> List<Text> {
  @client.send(Server.household.relatives()).map(relative => Text(relative.name)).sorted()
}

pub fn Member.give_up(self, day: Int) { @client.send(Server.breakfast.give_up(march(day))) }
pub fn Member.take_back(self, day: Int) { @client.send(Server.breakfast.take_back(march(day))) }
pub fn Member.resume(self) { @client.send(Server.orders.resume()) }

// A volunteer, whose steps are all about the morning that the kitchen's screen shows.
pub data Cook { client: TestClient }

pub fn volunteer(name: Str = "vi") -> Cook { Cook { client: invited(name, :volunteer).0 } }

pub fn Cook.sheet(self) -> Sheet { @client.send(Server.sheets.sheet(none)) }

pub fn Cook.start(self) { @client.send(Server.kitchen.start(@sheet().day)) }

pub fn Cook.tick(self, member: Member) {
  @client.send(Server.kitchen.mark(member.id, @sheet().day, :waiting, :collected))
}

pub fn Cook.close(self) {
  sheet = @sheet()
  @client.send(Server.kitchen.close(sheet.day, sheet.lines.map(line => copy line.person_id)))
}

// Runs a whole morning at which these members collect, and goes on to the next day.
pub fn Cook.serve(self, present: [Member] = []) {
  @start()
  for member in present { @tick(member) }
  @close()
  next_day()
}

// These give a number for porridge, and then one for rolls.
pub fn Cook.cooked(self) -> List<Int> { @sheet().counts.map(count => count.cooked) }
pub fn Cook.spare(self) -> List<Int> { @sheet().counts.map(count => count.spare) }

pub fn Cook.outcome(self, member: Member) -> Outcome? {
  @sheet().lines.first_where(line => line.person_id == member.id)?.outcome
}
