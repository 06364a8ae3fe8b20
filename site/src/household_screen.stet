// Where a member adds, renames and removes the people whom they order for.
import editing { Draft }
import icons { Icon }
import locale
import messages
import router
import widgets/dialog
import widgets/menus { Menu, MenuItem }
import ../../src/household { ListedRelative }
import ./layout { Field, Shell }

view HouseholdScreen() at "/household" in Shell {
  live relatives = await Server.household.relatives()

  <title>{say(:title)}</title>
  <main class="flow narrow">
    <hgroup><h1>{say(:title)}</h1><p>{say(:introduction)}</p></hgroup>
    if @relatives.is_empty() { <p class="empty">{say(:nobody)}</p> }
    <ul class="list relatives">
      for relative in by_name(@relatives) { <RelativeRow relative={relative}/> }
    </ul>
    <form
      on.submit={
        id = await Server.household.add(form)
        form.reset()
        router.push("/household/{id}")
      }
    >
      <Field label={say(:new_name)} name="name" required autocomplete="off"/>
      <div><button class="primary">{say(:add)}</button></div>
    </form>
  </main>
}

fn by_name(take relatives: List<ListedRelative>) -> List<ListedRelative> {
  locale.sort_by(edit relatives, relative => Text(relative.name))
  relatives
}

view RelativeRow(relative: ListedRelative) {
  var is_renaming = false

  <li>
    <div><b>{relative.name}</b></div>
    <a class="button" href="/household/{relative.id}" aria-label="{say(:order)}: {relative.name}">
      {say(:order)}
    </a>
    <Menu class="ghost icon" aria-label="{say(:actions)}: {relative.name}">
      view label() { <Icon name={icons.ellipsis}/> }
      <MenuItem on.click={@is_renaming = true}>{say(:rename)}</MenuItem>
      <MenuItem on.click={await remove(relative)}>{say(:remove)}</MenuItem>
    </Menu>
    if @is_renaming {
      <RenameDialog relative={relative} on.close={@is_renaming = false}/>
    }
  </li>
}

fn remove(take relative: ListedRelative) {
  if await dialog.confirm(
    say(:remove_question(relative.name)),
    detail: say(:remove_detail),
    accept: say(:remove_answer),
    is_destructive: true,
  ) {
    await Server.household.remove(relative.id)
  }
}

view RenameDialog(relative: ListedRelative, on.close) {
  var draft = Draft.of(relative.name)

  <dialog.Dialog aria-label={say(:rename)} on.close={on.close()}>
    <form
      edits={edit @draft}
      key={relative.id}
      on.submit={
        await Server.household.rename(relative.id, form)
        await on.close()
      }
    >
      <h2>{say(:rename)}</h2>
      <div>
        <label>{say(:name)} <input value={edit @draft} required autocomplete="off"/></label>
      </div>
      <footer>
        <button type="button" on.click={on.close()}>{say(:cancel)}</button>
        <button class="primary">{say(:save)}</button>
      </footer>
    </form>
  </dialog.Dialog>
}

table Say                     | text: Literal? {
  title                       | `My household`
  introduction                | `Order for up to eight people who come with you. They need no account, and each has their own order.`
  nobody                      | `You haven't added anyone.`
  new_name                    | `Name of someone to add`
  add                         | `Add this person`
  order                       | `Their order`
  actions                     | `Actions`
  rename                      | `Rename`
  name                        | `Their name`
  save                        | `Save this name`
  cancel                      | `Cancel`
  remove                      | `Remove`
  remove_question(name: Text) | `Remove {name}?`
  remove_detail               | `We'll stop cooking for them, though a portion that's already being kept stays. Add their name again to bring them back with their order.`
  remove_answer               | `Remove them`
}

Say is translated
