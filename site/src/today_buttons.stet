// What a member can do about one person's breakfast today. today_card.stet and household_card.stet
// both draw these, and `is_alone` marks each way in which theirs differ.
import messages
import widgets/toasts
import ../../share/span { Span }
import ../../src/away
import ../../src/breakfast
import ../../src/overview { Overview }
import ./dishes { switch_label }
import ./standings { has_portion_to_come }

// `is_alone` says that this is the member, and that they have the card to themselves.
pub view TodayButtons(person: Overview, is_alone: Bool) {
  live today = person.today

  // In a household, each request and each spoken label says whom it's for.
  live person_id = if is_alone { none } else { some(copy person.person_id) }

  fn spoken(label: Str) -> Text? {
    if is_alone { none } else { "{label}: {person.name}" }
  }

  if person.standing is :cooked(dish, :waiting) {
    <button
      class="switch-dish"
      aria-label={spoken(switch_label(dish.other()))}
      disabled={not person.may_switch}
      on.click={await Server.breakfast.switch_dish(@today, dish.other(), person_id: @person_id)}
    >
      {switch_label(dish.other())}
    </button>
  }
  if has_portion_to_come(person) {
    <button
      aria-label={spoken(say(:give_up))}
      on.click={
        await Server.breakfast.give_up(@today, person_id: @person_id)
        toasts.show(say(:thanks), kind: :success)
      }
    >
      if is_alone { {say(:give_up_mine)} } else { {say(:give_up)} }
    </button>
  } else if person.may_take_back {
    <button
      aria-label={spoken(say(:take_back))}
      on.click={await Server.breakfast.take_back(@today, person_id: @person_id)}
    >
      {say(:take_back)}
    </button>
  } else if person.standing is :away(true) {
    <button
      aria-label={spoken(say(:coming))}
      on.click={
        await Server.away.cancel(Span { first: @today, last: @today }, person_id: @person_id)
      }
    >
      if is_alone { {say(:i_am_coming)} } else { {say(:coming)} }
    </button>
  } else if not person.has_order and not person.is_removed {
    <a
      class="button"
      class.primary={is_alone}
      aria-label={spoken(say(:set_order))}
      href={if person.is_relative { "/household/{person.person_id}" } else { "/order" }}
    >
      if is_alone { {say(:set_my_order)} } else { {say(:set_order)} }
    </a>
  } else if is_alone and may_want_a_spare(person) {
    <a class="button" href="/spare">{say(:see_spares)}</a>
  }
}

fn may_want_a_spare(person: Overview) -> Bool {
  person.standing is :no_order | :resting | :away(_) | :too_late | :cooked(_, :missed)
}

table Say      | text: Literal? {
  give_up      | `Give up`
  give_up_mine | `Give up today's portion`
  thanks       | `Thank you. Someone else can have it.`
  take_back    | `Take it back`
  coming       | `Coming after all`
  i_am_coming  | `I'm coming after all`
  set_order    | `Set an order`
  set_my_order | `Set my order`
  see_spares   | `See what's spare`
}

Say is translated
