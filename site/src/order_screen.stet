// Where a member sets their own standing order, or a relative's.
import editing { Draft }
import locale
import messages
import router
import widgets/toasts
import ../../share/church { Church }
import ../../share/menu { Choices, Dish }
import ../../src/orders
import ../../src/overview { Overview }
import ../../src/setup
import ./dishes { DishPicture, dish_name }
import ./layout { Shell }
import ./resting { RestNotice }

view OrderScreen() at "/order" in Shell {
  live choices = await Server.orders.mine()
  live church = await Server.setup.church()
  live mine = await Server.overview.mine()

  <OrderForm person={@mine} choices={@choices} church={@church} on.save={router.push("/")}/>
}

view RelativeOrderScreen(id: Text) at "/household/{id}" in Shell {
  live choices = await Server.orders.mine(person_id: id)
  live church = await Server.setup.church()
  live theirs = await Server.overview.mine(person_id: id)

  <OrderForm
    person={@theirs}
    choices={@choices}
    church={@church}
    on.save={router.push("/household")}
  />
}

view OrderForm(person: Overview, choices: Choices, church: Church, on.save) {
  var draft = Draft.of(choices)
  live (title, introduction, save) = if person.is_relative {
    (say(:their_title(person.name)), say(:their_introduction), say(:save_theirs))
  } else {
    (say(:title), say(:introduction), say(:save))
  }

  <title>{@title}</title>
  <main class="flow narrow">
    <hgroup><h1>{@title}</h1><p>{@introduction}</p></hgroup>
    if person.is_resting { <RestNotice person={person}/> }
    <form
      edits={edit @draft}
      key={person.person_id}
      on.submit={
        await Server.orders.save(form, person_id: person.person_id)
        toasts.show(say(:saved), kind: :success)
        await on.save()
      }
    >
      <div class="week">
        for weekday in 1..=7 {
          // A saved dish counts again if its day is served again, so it has to stay in reach.
          is_served = church.weekdays.has(weekday)
          if not is_served and choices.week[weekday - 1] is none { continue }

          // allow(old-index): The weekdays never move.
          <DayChoice
            day_name={locale.weekday_name(weekday)}
            is_served={is_served}
            dish={edit @draft.week[weekday - 1]}
          />
        }
      </div>
      <div>
        <label>
          {say(:note)}
          <input value={edit @draft.note}/>
          <small>{say(:note_hint)}</small>
        </label>
      </div>
      <footer><button class="primary">{@save}</button></footer>
    </form>
  </main>
}

view DayChoice(day_name: Str, is_served: Bool, edit dish: Draft<Dish?>) {
  choices: List<Dish?> = [:porridge, :rolls, none]

  <div class="day" role="group" aria-label={day_name} form-part={edit @dish}>
    <strong>{day_name}</strong>
    for i, choice in choices key i {
      label = choice.map(dish_name) else say(:nothing)
      <button
        type="button"
        class.nothing={choice is none}
        aria-label="{day_name}: {label}"
        aria-pressed={@dish.value() == choice}
        on.click={@dish.set(choice)}
      >
        if choice is some(shown) { <DishPicture dish={shown}/> }
        {label}
      </button>
    }
    if not is_served { <small>{say(:not_served)}</small> }
  </div>
}

table Say                 | text: Literal? {
  title                   | `My standing order`
  introduction            | `Choose the mornings when you come, and we'll cook for you every week. After three uncollected breakfasts in a row, your order rests until you resume it.`
  nothing                 | `None`
  not_served              | `There's no breakfast on this day for now. Your order will count if it starts again.`
  note                    | `Note for the kitchen`
  note_hint               | `Such as “no sesame”. Only the volunteers see it.`
  save                    | `Save my order`
  saved                   | `Your order is saved.`
  their_title(name: Text) | `{name}'s standing order`
  their_introduction      | `Choose the mornings when they come, and we'll cook for them every week. After three uncollected breakfasts in a row, their order rests until you resume it.`
  save_theirs             | `Save this order`
}

Say is translated
