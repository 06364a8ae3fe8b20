// What the server saves, and the rules that it follows. Rows are held in memory, and each change is
// synced to a log on disk before the reply is sent.
import server/members
import server/private_rows { Private, Reader }
import server/saved_state
import server/store
import ../share/church { Church }
import ../share/menu { Choices }
import ./roles { Role }

// A form shows the message that follows each `where`.
pub type UserName = Text
  where not it.is_blank() and it.char_count() <= 100, "Enter a name of up to 100 characters."

pub data Order { choices: Choices = Choices {} }

// A private row is owned by the member that it's about, and access.stet says who may look inside.
pub type State {
  pub church: Church = Church {},

  // By user id. Show these to others, and not email addresses.
  pub names: store.Table<Text, UserName> = store.Table(),
  pub orders: store.Table<Text, Private<Order>> = store.Table(),  // by member
}

pub State is store.Tables

pub const database = saved_state.Database<State>.new()

// Users sign in with an email address that they've shown is theirs. Their session is in a cookie.
pub const store_options: saved_state.Options = saved_state.Options {
  members: members.Options {
    token_transport: :cookie,
    names: :confirmed_emails,
    // So that an admin who leaves can be removed by another. Any admin can then demote or disable
    // the rest, so say that in your README.
    top_role: Role.coordinator.rank(),
  },
}

pub State is saved_state.Stored {
  keeps_members = true
  keeps_jobs = true
  staff_role = Role.volunteer.rank()  // The lowest rank for an export that takes `Staff`.

  // This runs after every change, whichever mutation, job or sign-up made it. If a rule is broken,
  // nothing is saved.
  fn rules(before: State, after: State, edit tx: saved_state.Tx) {
    State { church, names, orders } = after

    may_set_up = church == before.church or tx.role >= Role.coordinator.rank()
    tx.guard_rule("only a coordinator can change the settings", may_set_up)

    only_own_name = names.all_changes(before.names, (member_id, _, _) => member_id == tx.user_id)
    tx.guard_rule(
      "only staff can set someone else's name",
      only_own_name or tx.role >= Role.volunteer.rank(),
    )

    only_own_order = orders.all_changes(before.orders, (member_id, _, order) => {
      member_id == tx.user_id and order?.owner == member_id
    })

    tx.guard_rule("only its owner can change or resume an order", only_own_order)
  }
}

// A member who has never saved an order has an empty one.
pub fn State.order(self, member: Reader) -> Order {
  stored = @orders.get(member.owner) else return Order {}
  stored.read(member) else panic("an order is saved under its owner's id")
}
