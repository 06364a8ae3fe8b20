// The volunteers' list of accounts.
import avatar { Avatar }
import icons { Icon }
import messages
import extra/data_table { DataTable, FilterOption }
import widgets/dialog
import widgets/menus { Menu, MenuItem }
import widgets/toasts
import ../../src/account
import ../../src/people { ListedAccount }
import ../../src/roles { Role }
import ./layout { Field, KitchenLayout }

view PeopleScreen() at "/kitchen/people" in KitchenLayout {
  live everyone = await Server.people.list()
  live is_coordinator = await Server.account.is_coordinator()
  live role_options =
    Role.all.map(role => FilterOption { value: role.name, label: role_name(role) })
  live columns = [
    data_table.column("name", say(:name)),
    data_table.column("email", say(:email)),
    data_table.column("role", say(:role), options: @role_options),
    data_table.actions_column(say(:actions)),
  ]
  live table = data_table.table(@everyone, listed => copy listed.id, @columns, default_sort: "name")
  var is_inviting = false

  <title>{say(:title)}</title>
  <header>
    <hgroup><h1>{say(:title)}</h1><p>{say(:hint)}</p></hgroup>
    <button class="primary" on.click={@is_inviting = true}>{say(:invite_someone)}</button>
  </header>
  <DataTable table={@table} label={say(:title)}>
    view cell(listed, field) {
      match field {
        "name" => <Who listed={listed}/>
        "email" => "{listed.email}"
        "role" => "{role_name(listed.role)}"
        else => if listed.may_change {
          <Actions listed={listed} may_give_roles={@is_coordinator}/>
        }
      }
    }
  </DataTable>
  if @is_inviting {
    <InviteDialog may_give_roles={@is_coordinator} on.close={@is_inviting = false}/>
  }
}

view Who(listed: ListedAccount) {
  <span class="row">
    <Avatar name={listed.name}/>
    <b>{listed.name}</b>
    if listed.is_invited { <span class="badge">{say(:invited)}</span> }
    if listed.is_disabled { <span class="badge danger">{say(:disabled)}</span> }
  </span>
}

view Actions(listed: ListedAccount, may_give_roles: Bool) {
  <Menu class="ghost icon" aria-label="{say(:actions)}: {listed.email}">
    view label() { <Icon name={icons.ellipsis}/> }
    for role in Role.all.filter(it => may_give_roles and it != listed.role) key role {
      <MenuItem on.click={await Server.people.set_role(listed.id, role)}>
        {say(:make(role))}
      </MenuItem>
    }
    <MenuItem on.click={await Server.people.set_disabled(listed.id, not listed.is_disabled)}>
      if listed.is_disabled { {say(:enable)} } else { {say(:disable)} }
    </MenuItem>
    if listed.is_invited {
      <MenuItem on.click={await Server.people.withdraw(listed.id)}>{say(:withdraw)}</MenuItem>
    }
  </Menu>
}

view InviteDialog(may_give_roles: Bool, on.close) {
  <dialog.Dialog aria-label={say(:invite_someone)} on.close={on.close()}>
    <form
      on.submit={
        await Server.people.invite(form)
        toasts.show(say(:sent), kind: :success)
        await on.close()
      }
    >
      <h2>{say(:invite_someone)}</h2>
      <Field label={say(:their_name)} name="name" required autocomplete="off"/>
      <Field label={say(:their_email)} name="email" type="email" required autocomplete="off"/>
      <label>
        {say(:their_role)}
        <select name="role">
          for role in Role.all.filter(it => may_give_roles or it is :member) key role {
            <option value={role}>{role_name(role)}</option>
          }
        </select>
      </label>
      if may_give_roles { <p class="muted">{say(:role_hint)}</p> }
      <footer>
        <button type="button" on.click={on.close()}>{say(:cancel)}</button>
        <button class="primary">{say(:invite)}</button>
      </footer>
    </form>
  </dialog.Dialog>
}

fn role_name(role: Role) -> Text { say(:role_name(role)) }

table Say               | text: Literal? {
  title                 | `People`
  hint                  | `Disable someone who has left, and their order leaves the count.`
  name                  | `Name`
  email                 | `Email`
  role                  | `Role`
  role_name(role: Role) | `{role, select, volunteer {Volunteer} coordinator {Coordinator} other {Member}}`
  invited               | `Invited`
  disabled              | `Disabled`
  actions               | `Actions`
  make(role: Role)      | `{role, select, volunteer {Make a volunteer} coordinator {Make a coordinator} other {Make a member}}`
  enable                | `Enable`
  disable               | `Disable`
  withdraw              | `Withdraw the invitation`
  invite_someone        | `Invite someone`
  their_name            | `Their name`
  their_email           | `Their email`
  their_role            | `Their role`
  role_hint             | `Volunteers see who missed a morning. A coordinator can also demote or disable any other coordinator, including you.`
  invite                | `Invite`
  sent                  | `The invitation is on its way.`
  cancel                | `Cancel`
}

Say is translated
