// Who may see what. A person's rows are private, and can only be read with a Reader for that
// person. Exports get their Readers from these functions, and don't test the user themselves.
import calls
import server/backend { Staff, User }
import server/members { Member }
import server/private_rows { Reader }
import ./state { Relative, State }
import ./terms

// For someone in the user's household, or with no id, for the user. Anyone else gets the same
// refusal as someone who doesn't exist.
pub fn own(db: State, user: User, person_id: Text?) -> Reader {
  claim succeeds == (terms.member_of(db, person_id else user.id) == user.id)
  claim if succeeds { result.owner == (person_id else user.id) }

  id = person_id else user.id
  if db.member_of(id) != user.id { fail calls.not_found() }
  private_rows.read_as(id)
}

pub fn check_all_own(db: State, user: User, person_ids: [Text]) {
  if person_ids.any(id => db.member_of(id) != user.id) { fail calls.not_found() }
}

// For someone who's already known to be in the user's household.
pub fn in_household(db: State, user: User, person_id: Str) -> Reader {
  own(db, user, Text(person_id)) catch _ { panic("they're in the user's household") }
}

pub fn own_relative(db: State, user: User, id: Str) -> Relative {
  claim if succeeds {
    result.member_id == user.id and db.relatives.row(id) == result
  }

  relative = db.relatives.get(id) else fail calls.not_found()
  if relative.member_id != user.id { fail calls.not_found() }
  relative
}

// An export is only given a `Staff` if its caller is a volunteer or a coordinator.
pub fn for_volunteer(_: Staff, person_id: Str) -> Reader {
  claim result.owner == person_id

  private_rows.read_as(person_id)
}

// For a mail to the person's member. package.stet keeps this from the exports.
pub fn for_mail(db: State, addressee: Member, person_id: Str) -> Reader {
  claim result.owner == person_id and terms.member_of(db, person_id) == addressee.id

  if db.member_of(person_id) != addressee.id { panic("a mail is only about its own household") }
  private_rows.read_as(person_id)
}
