// Today's breakfast for a household, with a short row for each person.
import locale
import messages
import widgets/toasts
import ../../src/breakfast
import ../../src/overview { Overview }
import ./dishes { dish_name }
import ./outcomes { OutcomeBadge }
import ./standings { StandingPicture, SwitchHint, describe_closure, has_portion_to_come }
import ./today_buttons { TodayButtons }

// The member comes first.
pub view HouseholdCard(everyone: List<Overview>) {
  live member = everyone[0]

  <div class="dawn household-today">
    <hgroup>
      <small>{locale.date(@member.today, :full)}</small>
      if @member.standing is :kitchen_closed(reason) {
        (headline, detail) = describe_closure(reason)
        <h1>{headline}</h1>
        <p>{detail}</p>
      } else {
        <h1>{say(:title)}</h1>
        <p>{say(:hint(locale.time(@member.serves_at)))}</p>
        <SwitchHint people={everyone}/>
      }
    </hgroup>
    if @member.standing is not :kitchen_closed(_) {
      <ul class="list days">
        for person in everyone { <PersonToday person={person}/> }
      </ul>
    }
    if everyone.any(person => has_portion_to_come(person)) {
      <button
        on.click={
          await Server.breakfast.give_up_all(@member.today)
          toasts.show(say(:thanks_for_all), kind: :success)
        }
      >
        {say(:give_up_all)}
      </button>
    }
  </div>
}

view PersonToday(person: Overview) {
  <li>
    <StandingPicture standing={person.standing}/>
    <div>
      <b>{person.name}</b>
      <small>
        match person.standing {
          :ordered(dish) | :cooked(dish, _) => "{dish_name(dish)}"
          :resting => "{say(:resting)}"
          :away(_) => "{say(:away)}"
          :too_late => "{say(:too_late)}"
          :no_order | :kitchen_closed(_) => "{say(:no_order)}"
        }
        if person.standing is :cooked(_, outcome) { " " <OutcomeBadge outcome={outcome}/> }
      </small>
    </div>
    <TodayButtons person={person} is_alone={false}/>
  </li>
}

table Say        | text: Literal? {
  title          | `Your household's breakfast`
  hint(at: Text) | `Breakfast is at {at}. A portion that you give up doesn't count as a miss.`
  resting        | `Resting`
  away           | `Away today`
  too_late       | `The kitchen had already made its count`
  no_order       | `No order for today`
  give_up_all    | `Give up all of today's`
  thanks_for_all | `Thank you. Others can have them.`
}

Say is translated
