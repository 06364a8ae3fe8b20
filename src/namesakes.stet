// People may share a name, and volunteers then tell them apart by their members' email addresses.
// Nobody else is told that a name is shared.
import server/backend { Staff }
import server/members
import ../share/names { name_key }
import ./state { State }

// `counts` is false for someone who's removed, or whose member is disabled.
data Named { id: Text, key: Text, email: Text, counts: Bool }

// Returns, by person, their member's address if their name is also that of another who counts.
pub fn emails(db: State, _: Staff, accounts: [members.Member]) -> Map<Text, Text> {
  everyone = accounts.flat_map(account => db.household(account.id).map(id => Named {
    key: name_key(db.name_of(id)),
    email: account.name,  // An account's `name` is its address.
    counts: not account.disabled and not db.is_removed(id),
    id,
  }))

  var counted = Map<Text, Int>()
  for person in everyone { counted.get_or_insert(person.key, 0) += Int(person.counts) }

  var shown = Map<Text, Text>()
  for person in everyone {
    others = counted[person.key] - Int(person.counts)
    if others > 0 { shown[person.id] = person.email }
  }

  shown
}
