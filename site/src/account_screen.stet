// A user's own account.
import editing { Draft }
import messages
import widgets/toasts
import ../../src/account
import ./layout { Field, Shell }

view AccountScreen() at "/account" in Shell {
  live name = await Server.account.my_name()

  <title>{say(:title)}</title>
  <main class="flow narrow">
    <header>
      <h1>{say(:title)}</h1>
      <button class="narrow-only" on.click={Server.sign_out("/")}>{say(:sign_out)}</button>
    </header>
    <NameForm name={@name}/>
    <section><h2>{say(:password)}</h2><PasswordForm/></section>
  </main>
}

view NameForm(name: account.UserName) {
  var draft = Draft.of(name)

  <form
    edits={edit @draft}
    key={1}
    on.submit={
      await Server.account.rename(form)
      toasts.show(say(:renamed), kind: :success)
    }
  >
    <div>
      <label>
        {say(:name)}
        <input aria-label={say(:name)} value={edit @draft} required autocomplete="name"/>
        <small>{say(:name_hint)}</small>
      </label>
    </div>
    <div><button>{say(:rename)}</button></div>
  </form>
}

view PasswordForm() {
  <form
    on.submit={
      await Server.account.change_password(form)
      form.reset()
      toasts.show(say(:changed), kind: :success)
    }
  >
    <Field
      label={say(:current)}
      name="old_password"
      type="password"
      required
      autocomplete="current-password"
    />
    <Field
      label={say(:new)}
      name="new_password"
      type="password"
      required
      autocomplete="new-password"
    />
    <div><button>{say(:change)}</button></div>
  </form>
}

table Say   | text: Literal? {
  title     | `Your account`
  name      | `Your name`
  name_hint | `Volunteers look for this on their list. If someone shares your name, add your title or your small group.`
  rename    | `Save my name`
  renamed   | `Your name is saved.`
  password  | `Password`
  current   | `Current password`
  new       | `New password`
  change    | `Change password`
  changed   | `Your password has been changed.`
  sign_out  | `Sign out`
}

Say is translated
