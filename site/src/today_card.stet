// Today's breakfast, and what a member can do about it.
import icons { Icon }
import locale
import messages
import widgets/toasts
import ../../share/menu { Dish }
import ../../share/span { Span }
import ../../src/away
import ../../src/breakfast
import ../../src/overview { Overview }
import ../../src/record { Outcome }
import ./dishes { DishPicture, dish_name, switch_hint, switch_label }

pub view TodayCard(mine: Overview) {
  live (headline, detail) = describe(mine)

  <div class="dawn today">
    <div class="picture">
      match mine.standing {
        :ordered(dish) | :cooked(dish, _) => <DishPicture dish={dish}/>
        :resting => <Icon name={icons.moon}/>
        else => <Icon name={icons.sunrise}/>
      }
    </div>
    <div class="words">
      <small>{locale.date(mine.today, :full)}</small>
      <h1>{@headline}</h1>
      <p>{@detail}</p>
      if mine.standing is :cooked(_, :waiting) { <p>{switch_hint()}</p> }
    </div>
    if mine.standing is :cooked(dish, :waiting) {
      <button
        disabled={not mine.may_switch}
        on.click={await Server.breakfast.switch_dish(mine.today, dish.other())}
      >
        {switch_label(dish.other())}
      </button>
    }
    if mine.standing is :ordered(_) | :cooked(_, :waiting) {
      <button
        on.click={
          await Server.breakfast.give_up(mine.today)
          toasts.show(say(:thanks), kind: :success)
        }
      >
        {say(:give_up)}
      </button>
    } else if mine.may_take_back {
      <button on.click={await Server.breakfast.take_back(mine.today)}>{say(:take_back)}</button>
    } else if mine.standing is :away(true) {
      <button on.click={await Server.away.cancel(Span { first: mine.today, last: mine.today })}>
        {say(:coming)}
      </button>
    } else if not mine.has_order {
      <a class="button primary" href="/order">{say(:set_order)}</a>
    } else if mine.standing is :no_order | :resting | :away(_) | :too_late | :cooked(_, :missed) {
      <a class="button" href="/spare">{say(:see_spares)}</a>
    }
  </div>
}

// Returns a headline, and a sentence to go under it.
fn describe(mine: Overview) -> (Text, Text) {
  match mine.standing {
    :kitchen_closed(reason) if not reason.is_blank() => (say(:kitchen_closed), copy reason)
    :kitchen_closed(_) => (say(:kitchen_closed), say(:kitchen_closed_detail))
    :no_order if not mine.has_order => (say(:welcome), say(:welcome_detail))
    :no_order => (say(:no_order), say(:ask_for_spare))
    :resting => (say(:nothing_cooked), say(:ask_for_spare))
    :away(_) => (say(:away), say(:not_a_miss))
    :too_late => (say(:nothing_cooked), say(:too_late))
    :ordered(dish) => (dish_name(dish), say(:ordered(locale.time(mine.serves_at))))
    :cooked(dish, outcome) => describe_portion(dish, outcome, mine.may_take_back)
  }
}

fn describe_portion(dish: Dish, outcome: Outcome, may_take_back: Bool) -> (Text, Text) {
  match outcome {
    :waiting => (dish_name(dish), say(:waiting))
    :collected => (say(:collected), say(:collected_detail))
    :given_up => (say(:given_up), if may_take_back { say(:still_spare) } else { say(:not_a_miss) })
    :missed => (say(:missed), say(:missed_detail))
    :called_off => (say(:kitchen_closed), say(:kitchen_closed_detail))
  }
}

table Say               | text: Literal? {
  welcome               | `Welcome to the table`
  welcome_detail        | `Tell us which mornings you come, and we'll have breakfast ready after prayer.`
  set_order             | `Set my order`
  kitchen_closed        | `The kitchen is closed today`
  kitchen_closed_detail | `That never counts as a miss.`
  no_order              | `You have no order for today`
  nothing_cooked        | `Nothing is cooked for you today`
  ask_for_spare         | `If you've come anyway, there may be a spare portion.`
  too_late              | `The kitchen had already made its count, but there may be a spare portion.`
  away                  | `You're away today`
  coming                | `I'm coming after all`
  see_spares            | `See what's spare`
  ordered(at: Text)     | `You're in today's count. Breakfast is at {at}.`
  waiting               | `It's being kept for you at the counter.`
  give_up               | `Give up today's portion`
  thanks                | `Thank you. Someone else can have it.`
  given_up              | `You gave up today's portion`
  still_spare           | `It doesn't count as a miss. You can take it back while it's still spare.`
  not_a_miss            | `It doesn't count as a miss. Thank you for letting us know.`
  take_back             | `Take it back`
  collected             | `Enjoy your breakfast`
  collected_detail      | `You've collected today's portion.`
  missed                | `We missed you this morning`
  missed_detail         | `Your portion was offered to others. If you did collect it, tell a volunteer.`
}

Say is translated
