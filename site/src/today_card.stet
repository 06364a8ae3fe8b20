// Today's breakfast for a member who has no household, told in whole sentences.
import icons
import locale
import messages
import ../../share/menu { Dish }
import ../../src/overview { Overview }
import ../../src/record { Outcome }
import ./dishes { dish_name }
import ./standings { StandingPicture, SwitchHint, describe_closure }
import ./today_buttons { TodayButtons }

pub view TodayCard(mine: Overview) {
  live (headline, detail) = describe(mine)

  <div class="dawn today">
    <div class="picture">
      <StandingPicture standing={mine.standing} no_breakfast={icons.sunrise}/>
    </div>
    <div class="words">
      <small>{locale.date(mine.today, :full)}</small>
      <h1>{@headline}</h1>
      <p>{@detail}</p>
      <SwitchHint people={[mine]}/>
    </div>
    <TodayButtons person={mine} is_alone={true}/>
  </div>
}

// Returns a headline, and a sentence to go under it.
fn describe(mine: Overview) -> (Text, Text) {
  match mine.standing {
    :kitchen_closed(reason) => describe_closure(reason)
    :no_order if not mine.has_order => (say(:welcome), say(:welcome_detail))
    :no_order => (say(:no_order), say(:ask_for_spare))
    :resting => (say(:nothing_cooked), say(:ask_for_spare))
    :away(_) => (say(:away), say(:not_a_miss))
    :too_late => (say(:nothing_cooked), say(:too_late))
    :ordered(dish) => (dish_name(dish), say(:ordered(locale.time(mine.serves_at))))
    :cooked(dish, outcome) => describe_portion(dish, outcome, mine.may_take_back)
  }
}

fn describe_portion(dish: Dish, outcome: Outcome, may_take_back: Bool) -> (Text, Text) {
  match outcome {
    :waiting => (dish_name(dish), say(:waiting))
    :collected => (say(:collected), say(:collected_detail))
    :given_up => (say(:given_up), if may_take_back { say(:still_spare) } else { say(:not_a_miss) })
    :missed => (say(:missed), say(:missed_detail))
    :called_off => describe_closure("")
  }
}

table Say           | text: Literal? {
  welcome           | `Welcome to the table`
  welcome_detail    | `Tell us which mornings you come, and we'll have breakfast ready after prayer.`
  no_order          | `You have no order for today`
  nothing_cooked    | `Nothing is cooked for you today`
  ask_for_spare     | `If you've come anyway, there may be a spare portion.`
  too_late          | `The kitchen had already made its count, but there may be a spare portion.`
  away              | `You're away today`
  ordered(at: Text) | `You're in today's count. Breakfast is at {at}.`
  waiting           | `It's being kept for you at the counter.`
  given_up          | `You gave up today's portion`
  still_spare       | `It doesn't count as a miss. You can take it back while it's still spare.`
  not_a_miss        | `It doesn't count as a miss. Thank you for letting us know.`
  collected         | `Enjoy your breakfast`
  collected_detail  | `You've collected today's portion.`
  missed            | `We missed you this morning`
  missed_detail     | `Your portion was offered to others. If you did collect it, tell a volunteer.`
}

Say is translated
