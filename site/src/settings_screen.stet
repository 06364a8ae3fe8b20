// The coordinator's settings for the church.
import editing { Draft }
import locale
import messages
import text_search
import widgets/combobox
import widgets/toasts
import ../../src/setup
import ./layout { Field, KitchenLayout }

view SettingsScreen() at "/kitchen/settings" in KitchenLayout {
  live church = await Server.setup.church()
  live zones = await Server.setup.time_zones()
  var draft = Draft.of(@church)

  <title>{say(:title)}</title>
  <header><h1>{say(:title)}</h1></header>
  <form
    edits={edit @draft}
    key={1}
    on.submit={
      await Server.setup.save(form)
      toasts.show(say(:saved), kind: :success)
    }
  >
    <Field label={say(:name)} value={edit @draft.name} required/>
    <Field label={say(:serves_at)} type="time" value={edit @draft.serves_at} required/>
    <fieldset>
      <legend>{say(:weekdays)}</legend>
      <div class="row" style.--gap="0.5rem 1.25rem">
        for weekday in 1..=7 {
          <label>
            <input type="checkbox" value="{weekday}" checked={edit @draft.weekdays}/>
            {locale.weekday_name(weekday)}
          </label>
        }
      </div>
    </fieldset>
    <ZoneField zones={@zones} zone={edit @draft.time_zone}/>
    <footer><button class="primary">{say(:save)}</button></footer>
  </form>
}

view ZoneField(zones: List<Text>, edit zone: Draft<Text>) {
  live typed = @zone.text().replace(" ", "_")

  <label>
    {say(:zone)}
    <combobox.Combobox
      aria-label={say(:zone)}
      text={@zone.text()}
      options={zones.filter(name => text_search.contains(name, @typed))}
      on.input={@zone.set(value)}
      on.pick={@zone.set(value)}
    >
      view row(name) { {name} }
    </combobox.Combobox>
    <small>{say(:zone_hint)}</small>
  </label>
}

table Say   | text: Literal? {
  title     | `Settings`
  name      | `Church's name`
  serves_at | `Breakfast is served at`
  weekdays  | `Days with breakfast`
  zone      | `Time zone`
  zone_hint | `Type a large city near you. Each day begins at midnight there.`
  save      | `Save settings`
  saved     | `The settings are saved.`
}

Say is translated
