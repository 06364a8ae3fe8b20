// The people whom a member orders for.
import calls { Edit }
import server/backend { Tx, User }
import ./access
import ./state { Relative, State }

pub type Name = state.UserName

const max_relatives = 8

pub data ListedRelative { key id: Text, name: Name }

export query relatives(user: User, db: State) -> List<ListedRelative> {
  db.relatives
    .all_with_key(it => it.current, user.id)
    .keys()
    .map(id => ListedRelative { id, name: access.own_relative(db, user, id).name })
}

// The name of someone who was removed brings them back. Returns the person's id.
export mutation add(user: User, edit db: State, edit tx: Tx, name: Name) -> Text {
  returning = db.called(user.id, name).first_where(id => db.is_removed(id))
  id = if returning is some(it) { copy it } else { unused_id(db, edit tx) }
  check_name_is_free(db, user, id, name)
  if db.relatives.count_by(it => it.current, user.id) >= max_relatives {
    fail calls.invalid("You can add up to eight people.")
  }

  db.relatives.put(id, Relative { member_id: user.id, name })
  id
}

fn unused_id(db: State, edit tx: Tx) -> Text {
  id = tx.new_id()
  if not db.is_unused(id) { panic("a new id is nobody's") }
  id
}

export mutation rename(user: User, edit db: State, id: Text, name: Edit<Name>) -> Name {
  var relative = access.own_relative(db, user, id)
  check_not_removed(db, id)
  relative.name = name.over(relative.name)
  check_name_is_free(db, user, id, relative.name)
  db.relatives.put(id, relative)
  relative.name
}

// Their rows stay as they are, including any portion that's being kept for them.
export mutation remove(user: User, edit db: State, id: Text) {
  db.relatives.put(id, Relative { ..access.own_relative(db, user, id), is_removed: true })
}

// Refuses a name that someone in the user's household has, apart from this person.
pub fn check_name_is_free(db: State, user: User, person_id: Str, name: Str) {
  holder = db.called(user.id, name).first_where(id => id != person_id) else return
  if db.is_removed(holder) {
    fail calls.invalid("Someone you removed has that name. Choose another, or add them again.")
  }

  fail calls.invalid("Someone in your household already has that name.")
}

// Someone who's added again finds their order as it was, so it can't be changed meanwhile.
pub fn check_not_removed(db: State, person_id: Str) {
  if db.is_removed(person_id) { fail was_removed() }
}

pub fn was_removed() -> calls.CallError {
  calls.invalid("That person has been removed from your household.")
}
