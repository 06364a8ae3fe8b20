// Who may see what. A member's rows are private, and can only be read with a Reader for that
// member. Exports get their Readers from these functions, and don't test the user themselves.
import server/backend { Staff, User }
import server/members { Member }
import server/private_rows { Reader }

pub fn own(user: User) -> Reader {
  claim result.owner == user.id

  private_rows.read_as(user.id)
}

// An export is only given a `Staff` if its caller is a volunteer or a coordinator.
pub fn for_volunteer(_: Staff, person_id: Str) -> Reader {
  claim result.owner == person_id

  private_rows.read_as(person_id)
}

// For a mail to the member themselves. package.stet keeps this from the exports.
pub fn for_mail(addressee: Member) -> Reader {
  claim result.owner == addressee.id

  private_rows.read_as(addressee.id)
}
