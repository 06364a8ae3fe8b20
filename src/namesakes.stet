// Members may share a name, and volunteers then tell them apart by their email addresses. Nobody
// else is told that a name is shared.
import server/backend { Staff }
import server/members
import ../share/names { name_key }
import ./state { State }

// Returns, by id, the address of each member whose name is also that of another who isn't disabled.
pub fn emails(db: State, _: Staff, accounts: [members.Member]) -> Map<Text, Text> {
  keys = accounts.map(member => name_key(db.name_of(member.id)))
  var enabled = Map<Text, Int>()
  for i, member in accounts {
    enabled.get_or_insert(keys[i], 0) += Int(not member.disabled)
  }

  var shown = Map<Text, Text>()
  for i, member in accounts {
    others = enabled[keys[i]] - Int(not member.disabled)
    if others > 0 { shown[member.id] = member.name }  // An account's `name` is its address.
  }

  shown
}
