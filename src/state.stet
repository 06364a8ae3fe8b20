// What the server saves. Rows are held in memory, and each change is synced to a log on disk before
// the reply is sent. rules.stet has the rules that every change follows.
part counts
part rules

import time { Date }
import server/members
import server/private_rows { Private }
import server/saved_state { Tx }
import server/store
import ../share/church { Church }
import ../share/menu { Choices, Dish }
import ../share/names { name_key }
import ./ledger
import ./morning { Count, Morning, Stage, Status }
import ./roles { Role }
import ./terms

// A form shows the message that follows each `where`.
pub type UserName = Text
  where not it.is_blank() and it.char_count() <= 100, "Enter a name of up to 100 characters."

pub type Reason = Text where it.char_count() <= 60, "Keep the reason to 60 characters."

// Someone whom a member orders for, and who has no account. A *person* is a member or a relative,
// and a *household* is a member and their relatives. One who's removed keeps their rows.
pub data Relative { member_id: Text, name: UserName, is_removed: Bool = false }

// Both are by member. `current` leaves out those who are removed.
pub data RelativeIndexes { member: store.Index<Text>, current: store.Index<Text> }

pub RelativeIndexes is store.Indexes<Text, Relative> {
  fn add_keys(edit self, _key: Text, relative: Relative) {
    @member.add(relative.member_id)
    if not relative.is_removed { @current.add(relative.member_id) }
  }
}

// `away` is in order. Misses up to and including `resumed_after` no longer count.
pub data Order { choices: Choices = Choices {}, away: List<Date> = [], resumed_after: Date? = none }

// What's cooked for one person on one day. `was_given_up` says what undoing its tick goes back to.
pub data Portion { day: Date, dish: Dish, status: Status, was_given_up: Bool = false }
  where status is :collected or not was_given_up

// The status that it would have without its tick, if it has one.
pub fn Portion.unticked(self) -> Status {
  if @status is :given_up or @was_given_up { :given_up } else { :waiting }
}

pub fn Portion.marked(self, status: Status) -> Portion {
  Portion { ..self, status, was_given_up: status is :collected and @unticked() is :given_up }
}

pub data PortionIndexes { day: store.Index<Date> }

pub PortionIndexes is store.Indexes<(Text, Date), Private<Portion>> {
  fn add_keys(edit self, key: (Text, Date), _portion: Private<Portion>) { @day.add(key.1) }
}

// A private row is owned by the person that it's about, and access.stet says who may look inside.
pub type State {
  pub church: Church = Church {},

  // By user id. Show these to others. Only volunteers are shown email addresses.
  pub names: store.Table<Text, UserName> = store.Table(),
  pub leavers: store.Table<Text, Moment> = store.Table(),         // when each account was disabled
  pub orders: store.Table<Text, Private<Order>> = store.Table(),  // by person
  pub closures: store.Table<Date, Reason> = store.Table(),
  pub mornings: store.Table<Date, Morning> = store.Table(),

  // By person and day, so that a person's record is in order.
  pub portions: store.Table<(Text, Date), Private<Portion>, store.InMemory, PortionIndexes> =
    store.Table(),

  // By an id that's used for their order and portions, as a member's user id is for theirs.
  pub relatives: store.Table<Text, Relative, store.InMemory, RelativeIndexes> = store.Table(),
}

pub State is store.Tables

pub const database = saved_state.Database<State>.new()

// Users sign in with an email address that they've shown is theirs. Their session is in a cookie.
pub const store_options: saved_state.Options = saved_state.Options {
  members: members.Options {
    token_transport: :cookie,
    names: :confirmed_emails,
    // So that an admin who leaves can be removed by another. Any admin can then demote or disable
    // the rest, so say that in your README.
    top_role: Role.coordinator.rank(),
  },
}

pub fn State.morning(self, day: Date) -> Morning { @mornings.get(day) else Morning {} }

pub fn State.latest_started(self) -> Date? {
  claim if result is some(latest) { @morning(latest).stage is not :planned }
  claim every day: Date {
    if @morning(day).stage is not :planned { result is some(latest) and day <= latest }
  }

  for row in @mornings.all().reversed() {
    if row.value().stage is not :planned { return row.key() }
  }

  none
}

pub fn State.is_kitchen_open(self, day: Date) -> Bool {
  @church.serves_on(day) and not @closures.has(day)
}

// Whether there's no breakfast that day. Once a morning has started, only its stage says so.
pub fn State.has_no_breakfast(self, day: Date) -> Bool {
  stage = @morning(day).stage
  stage is :called_off or (stage is :planned and not @is_kitchen_open(day))
}

pub fn State.is_unused(self, id: Str) -> Bool {
  not (@names.has(id) or @relatives.has(id) or @orders.has(id))
}

// The ids of a member and then their relatives, including those who are removed.
pub fn State.household(self, member_id: Str) -> List<Text> {
  claim every id: Text { result.has(id) == (terms.member_of(self, id) == member_id) }
  claim terms.are_in_order(member_id, result)

  if @relatives.has(member_id) { panic("a member is nobody's relative") }
  [Text(member_id)] + @relatives.all_with_key(it => it.member, member_id).keys()
}

// The same, without those who are removed.
pub fn State.current_household(self, member_id: Str) -> List<Text> {
  [Text(member_id)] + @relatives.all_with_key(it => it.current, member_id).keys()
}

pub fn State.name_of(self, person_id: Str) -> Text {
  @relatives.get(person_id)?.name else @names.get(person_id) else ""
}

// The name of a relative's member, or none for a member.
pub fn State.comes_with(self, person_id: Str) -> Text? {
  @relatives.get(person_id).map(relative => @name_of(relative.member_id))
}

// The ids of those in a member's household who have this name, however it's spelled.
pub fn State.called(self, member_id: Str, name: Str) -> List<Text> {
  wanted = name_key(name)
  @household(member_id).filter(person_id => name_key(@name_of(person_id)) == wanted)
}

// The id of the member who orders for a person, which for a member is their own.
pub fn State.member_of(self, person_id: Str) -> Text {
  claim result == terms.member_of(self, person_id)

  @relatives.get(person_id)?.member_id else Text(person_id)
}

pub fn State.is_removed(self, person_id: Str) -> Bool {
  claim result == terms.is_removed(self, person_id)

  @relatives.get(person_id)?.is_removed == true
}

// Whether the person has been removed, or their member disabled.
pub fn State.has_left(self, person_id: Str) -> Bool {
  claim result == terms.has_left(self, person_id)

  @is_removed(person_id) or @leavers.has(@member_of(person_id))
}

// The ids of the people who have an order saved, and haven't left.
pub fn State.people_ordering(self) -> List<Text> {
  claim every person_id: Text {
    result.has(person_id)
      == (@orders.row(person_id) is not none and not terms.has_left(self, person_id))
  }

  @orders.all().keys().filter(person_id => not @has_left(person_id))
}

// The ids of the people who have a portion that day, whatever became of it.
pub fn State.people_served(self, day: Date) -> List<Text> {
  @portions.all_with_key(it => it.day, day).keys().map(((person_id, _)) => copy person_id)
}
