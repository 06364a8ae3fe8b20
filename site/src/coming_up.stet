// A member's next breakfasts, any of which they can skip.
import icons { Icon }
import messages
import time { Date }
import widgets/dialog
import ../../share/span { Span }
import ../../src/away
import ../../src/overview { Overview, Upcoming }
import ./days { SpanFields, day_name, span_name }
import ./dishes { DishPicture, dish_name }
import ./outcomes { outcome_name }

pub view ComingUp(mine: Overview) {
  var is_asking = false

  <section class="coming-up">
    <header>
      <hgroup><h2>{say(:title)}</h2><p>{say(:hint)}</p></hgroup>
      <button on.click={@is_asking = true}><Icon name={icons.luggage}/>{say(:going_away)}</button>
    </header>
    if mine.upcoming.is_empty() { <p class="empty">{say(:nothing_ordered)}</p> }
    <ul class="list days">
      for upcoming in mine.upcoming { <UpcomingRow upcoming={upcoming}/> }
    </ul>
    for span in mine.away key span.first {
      <p class="alert away">
        <span>{say(:away_on(span_name(span)))}</span>
        <button
          class="link"
          aria-label="{say(:cancel)}: {span_name(span)}"
          on.click={await Server.away.cancel(span)}
        >
          {say(:cancel)}
        </button>
      </p>
    }
    if @is_asking {
      <AwayDialog today={mine.today} on.close={@is_asking = false}/>
    }
  </section>
}

view UpcomingRow(upcoming: Upcoming) {
  live name = day_name(upcoming.day)
  live span = Span { first: upcoming.day, last: upcoming.day }

  <li>
    match upcoming.standing {
      :ordered(dish) | :cooked(dish, _) => <DishPicture dish={dish}/>
      :resting => <Icon name={icons.moon}/>
      else => <Icon name={icons.calendar_off}/>
    }
    <div>
      <time>{@name}</time>
      <small>
        match upcoming.standing {
          :ordered(dish) => "{dish_name(dish)}"
          :resting => "{say(:resting)}"
          :away(_) => "{say(:skipped)}"
          :kitchen_closed(_) => "{say(:kitchen_closed)}"
          :cooked(_, outcome) => "{outcome_name(outcome)}"
          :no_order | :too_late => "{say(:nothing_cooked)}"
        }
      </small>
    </div>
    if upcoming.standing is :ordered(_) {
      <button aria-label="{say(:skip)}: {@name}" on.click={await Server.away.add(@span)}>
        {say(:skip)}
      </button>
    }
    if upcoming.standing is :away(_) {
      <button aria-label="{say(:coming)}: {@name}" on.click={await Server.away.cancel(@span)}>
        {say(:coming)}
      </button>
    }
  </li>
}

view AwayDialog(today: Date, on.close) {
  <dialog.Dialog aria-label={say(:going_away)} on.close={on.close()}>
    // allow(unchecked-edit): The dates are only a suggestion, and replace nothing.
    <form
      on.submit={
        await Server.away.add(form)
        await on.close()
      }
    >
      <hgroup><h2>{say(:going_away)}</h2><p>{say(:away_hint)}</p></hgroup>
      <SpanFields earliest={today.plus_days(1) else today}/>
      <footer>
        <button type="button" on.click={on.close()}>{say(:cancel)}</button>
        <button class="primary">{say(:skip_days)}</button>
      </footer>
    </form>
  </dialog.Dialog>
}

table Say             | text: Literal? {
  title               | `The week ahead`
  hint                | `Skip a day, and we won't cook it.`
  nothing_ordered     | `You have nothing ordered for the next seven days.`
  resting             | `Resting`
  skipped             | `You're away`
  kitchen_closed      | `The kitchen is closed`
  nothing_cooked      | `Nothing is cooked for you`
  skip                | `Skip`
  coming              | `I'll come`
  going_away          | `Going away?`
  away_hint           | `We won't cook for you on these days, and they won't count as misses.`
  skip_days           | `Skip these days`
  away_on(days: Text) | `Away: {days}`
  cancel              | `Cancel`
}

Say is translated
