// Today's breakfast for each person of a household.
import icons { Icon }
import locale
import messages
import widgets/toasts
import ../../share/menu { Dish }
import ../../share/span { Span }
import ../../src/away
import ../../src/breakfast
import ../../src/overview { Overview }
import ./dishes { DishPicture, dish_name, switch_hint, switch_label }
import ./outcomes { OutcomeBadge }

// The member comes first.
pub view HouseholdCard(everyone: List<Overview>) {
  live member = everyone[0]

  <div class="dawn household-today">
    <hgroup>
      <small>{locale.date(@member.today, :full)}</small>
      if @member.standing is :kitchen_closed(reason) {
        <h1>{say(:kitchen_closed)}</h1>
        <p>
          if reason.is_blank() { {say(:never_a_miss)} } else { {reason} }
        </p>
      } else {
        <h1>{say(:title)}</h1>
        <p>{say(:hint(locale.time(@member.serves_at)))}</p>
        if everyone.any(person => person.standing is :cooked(_, :waiting)) {
          <p>{switch_hint()}</p>
        }
      }
    </hgroup>
    if @member.standing is not :kitchen_closed(_) {
      <ul class="list days">
        for person in everyone { <PersonToday person={person}/> }
      </ul>
    }
    if everyone.any(person => has_portion_to_come(person)) {
      <button
        on.click={
          await Server.breakfast.give_up_all(@member.today)
          toasts.show(say(:thanks_for_all), kind: :success)
        }
      >
        {say(:give_up_all)}
      </button>
    }
  </div>
}

view PersonToday(person: Overview) {
  <li>
    match person.standing {
      :ordered(dish) | :cooked(dish, _) => <DishPicture dish={dish}/>
      :resting => <Icon name={icons.moon}/>
      else => <Icon name={icons.calendar_off}/>
    }
    <div>
      <b>{person.name}</b>
      <small>
        match person.standing {
          :ordered(dish) | :cooked(dish, _) => "{dish_name(dish)}"
          :resting => "{say(:resting)}"
          :away(_) => "{say(:away)}"
          :too_late => "{say(:too_late)}"
          :no_order | :kitchen_closed(_) => "{say(:no_order)}"
        }
        if person.standing is :cooked(_, outcome) { " " <OutcomeBadge outcome={outcome}/> }
      </small>
    </div>
    if person.standing is :cooked(dish, :waiting) {
      <SwitchButton person={person} dish={dish.other()}/>
    }
    <NextStep person={person}/>
  </li>
}

view SwitchButton(person: Overview, dish: Dish) {
  <button
    class="switch-dish"
    aria-label="{switch_label(dish)}: {person.name}"
    disabled={not person.may_switch}
    on.click={await Server.breakfast.switch_dish(person.today, dish, person_id: person.person_id)}
  >
    {switch_label(dish)}
  </button>
}

view NextStep(person: Overview) {
  live (id, today) = (copy person.person_id, person.today)

  if has_portion_to_come(person) {
    <button
      aria-label="{say(:give_up)}: {person.name}"
      on.click={
        await Server.breakfast.give_up(@today, person_id: @id)
        toasts.show(say(:thanks), kind: :success)
      }
    >
      {say(:give_up)}
    </button>
  } else if person.may_take_back {
    <button
      aria-label="{say(:take_back)}: {person.name}"
      on.click={await Server.breakfast.take_back(@today, person_id: @id)}
    >
      {say(:take_back)}
    </button>
  } else if person.standing is :away(true) {
    <button
      aria-label="{say(:coming)}: {person.name}"
      on.click={await Server.away.cancel(Span { first: @today, last: @today }, person_id: @id)}
    >
      {say(:coming)}
    </button>
  } else if not person.has_order and not person.is_removed {
    <a
      class="button"
      aria-label="{say(:set_order)}: {person.name}"
      href={if person.is_relative { "/household/{@id}" } else { "/order" }}
    >
      {say(:set_order)}
    </a>
  }
}

fn has_portion_to_come(person: Overview) -> Bool {
  person.standing is :ordered(_) | :cooked(_, :waiting)
}

table Say        | text: Literal? {
  title          | `Your household's breakfast`
  hint(at: Text) | `Breakfast is at {at}. A portion that you give up doesn't count as a miss.`
  kitchen_closed | `The kitchen is closed today`
  never_a_miss   | `That never counts as a miss.`
  resting        | `Resting`
  away           | `Away today`
  too_late       | `The kitchen had already made its count`
  no_order       | `No order for today`
  give_up        | `Give up`
  thanks         | `Thank you. Someone else can have it.`
  give_up_all    | `Give up all of today's`
  thanks_for_all | `Thank you. Others can have them.`
  take_back      | `Take it back`
  coming         | `Coming after all`
  set_order      | `Set an order`
}

Say is translated
