// How volunteers are told whose household someone is in.
import locale
import messages

// `comes_with` is the name of their member, unless they're the member.
pub data Place { member_id: Text, name: Text, comes_with: Text? }

// Lists households by their member's name, with the member first and the others by name.
pub fn by_household<T: Copy + Owned>(take people: List<T>, place_of: fn(T) -> Place) -> List<T> {
  // Each sort keeps the order of its ties. The ids keep two namesakes' households apart.
  locale.sort_by(edit people, person => place_of(person).name)
  people.sort_by(person => (place_of(person).member_id, place_of(person).comes_with is not none))
  locale.sort_by(edit people, person => place_of(person).comes_with else place_of(person).name)
  people
}

pub view Whose(comes_with: Text?, email: Text?) {
  if comes_with is some(member) { <span class="comes-with">{say(:comes_with(member))}</span> }
  if email is some(address) { <span class="address">{address}</span> }
}

// Says who someone is in one piece of text, which tells namesakes apart.
pub fn label(name: Str, comes_with: Text?, email: Text?) -> Text {
  details = [comes_with.map(member => say(:comes_with(member))), email].filter_map(it => it)
  if details.is_empty() { Text(name) } else { "{name} ({details.join(", ")})" }
}

table Say                  | text: Literal? {
  comes_with(member: Text) | `with {member}`
}

Say is translated
