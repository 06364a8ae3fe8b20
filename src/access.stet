// Who may see what. A member's rows are private, and can only be read with a Reader for that
// member. Exports get their Readers from these functions, and don't test the user themselves.
import server/backend { User }
import server/private_rows { Reader }

pub fn own(user: User) -> Reader {
  claim result.owner == user.id

  private_rows.read_as(user.id)
}
