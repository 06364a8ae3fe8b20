// A person's next breakfasts, any of which can be skipped, and when anyone in the household is
// away.
import icons { Icon }
import messages
import time { Date }
import widgets/dialog
import ../../share/span { Span }
import ../../src/away
import ../../src/overview { Overview, Upcoming }
import ./days { SpanFields, day_name, span_name }
import ./dishes { dish_name }
import ./outcomes { outcome_name }
import ./standings { StandingPicture }

pub view ComingUp(person: Overview, household: List<Overview>) {
  var is_asking = false

  <section class="coming-up">
    <header>
      <hgroup><h2>{say(:title)}</h2><p>{say(:hint)}</p></hgroup>
      <button on.click={@is_asking = true}><Icon name={icons.luggage}/>{say(:going_away)}</button>
    </header>
    if person.upcoming.is_empty() {
      <p class="empty">
        if person.is_relative { {say(:nothing_for(person.name))} } else { {say(:nothing_ordered)} }
      </p>
    }
    <ul class="list days">
      for upcoming in person.upcoming key (person.person_id, upcoming.day) {
        <UpcomingRow person={person} upcoming={upcoming}/>
      }
    </ul>
    for it in household {
      for span in it.away key span.first {
        <AwayNotice person={it} span={span} is_alone={household.size == 1}/>
      }
    }
    if @is_asking {
      <AwayDialog today={person.today} household={household} on.close={@is_asking = false}/>
    }
  </section>
}

view AwayNotice(person: Overview, span: Span, is_alone: Bool) {
  live what = if is_alone { span_name(span) } else { "{person.name}, {span_name(span)}" }

  <p class="alert away">
    <span>{say(:away_on(@what))}</span>
    <button
      class="link"
      aria-label="{say(:cancel)}: {@what}"
      on.click={await Server.away.cancel(span, person_id: person.person_id)}
    >
      {say(:cancel)}
    </button>
  </p>
}

view UpcomingRow(person: Overview, upcoming: Upcoming) {
  live name = day_name(upcoming.day)
  live label = if person.is_relative { "{person.name}, {@name}" } else { @name }
  live coming = if person.is_relative { say(:they_come) } else { say(:coming) }
  live span = Span { first: upcoming.day, last: upcoming.day }

  <li>
    <StandingPicture standing={upcoming.standing}/>
    <div>
      <time>{@name}</time>
      <small>
        match upcoming.standing {
          :ordered(dish) => "{dish_name(dish)}"
          :resting => "{say(:resting)}"
          :away(_) if person.is_relative => "{say(:they_skip)}"
          :away(_) => "{say(:skipped)}"
          :kitchen_closed(_) => "{say(:kitchen_closed)}"
          :cooked(_, outcome) => "{outcome_name(outcome)}"
          :no_order | :too_late if person.is_relative => "{say(:nothing_for_them)}"
          :no_order | :too_late => "{say(:nothing_cooked)}"
        }
      </small>
    </div>
    if upcoming.standing is :ordered(_) {
      <button
        aria-label="{say(:skip)}: {@label}"
        on.click={await Server.away.add(@span, going: [copy person.person_id])}
      >
        {say(:skip)}
      </button>
    }
    if upcoming.standing is :away(_) {
      <button
        aria-label="{@coming}: {@label}"
        on.click={await Server.away.cancel(@span, person_id: person.person_id)}
      >
        {@coming}
      </button>
    }
  </li>
}

view AwayDialog(today: Date, household: List<Overview>, on.close) {
  var staying = List<Text>()
  live going = household.map(person => copy person.person_id).filter(id => not @staying.has(id))

  <dialog.Dialog aria-label={say(:going_away)} on.close={on.close()}>
    // allow(unchecked-edit): The dates are only a suggestion, and replace nothing.
    <form
      on.submit={
        await Server.away.add(form, going: @going)
        await on.close()
      }
    >
      <hgroup>
        <h2>{say(:going_away)}</h2>
        <p>
          if household.size == 1 { {say(:away_hint)} } else { {say(:household_hint)} }
        </p>
      </hgroup>
      if household.size > 1 {
        <fieldset>
          <legend>{say(:who)}</legend>
          for person in household {
            <label>
              <input
                type="checkbox"
                checked={@going.has(person.person_id)}
                on.change={
                  @staying.retain(id => id != person.person_id)
                  if not checked { @staying.push(person.person_id) }
                }
              />
              {person.name}
            </label>
          }
        </fieldset>
      }
      <SpanFields earliest={today.plus_days(1) else today}/>
      <footer>
        <button type="button" on.click={on.close()}>{say(:cancel)}</button>
        <button class="primary">{say(:skip_days)}</button>
      </footer>
    </form>
  </dialog.Dialog>
}

table Say                 | text: Literal? {
  title                   | `The week ahead`
  hint                    | `Skip a day, and we won't cook it.`
  nothing_ordered         | `You have nothing ordered for the next seven days.`
  resting                 | `Resting`
  skipped                 | `You're away`
  kitchen_closed          | `The kitchen is closed`
  nothing_cooked          | `Nothing is cooked for you`
  skip                    | `Skip`
  coming                  | `I'll come`
  going_away              | `Going away?`
  away_hint               | `We won't cook for you on these days, and they won't count as misses.`
  skip_days               | `Skip these days`
  away_on(days: Text)     | `Away: {days}`
  cancel                  | `Cancel`
  nothing_for(name: Text) | `Nothing is ordered for {name} for the next seven days.`
  they_skip               | `Away`
  nothing_for_them        | `Nothing is cooked for them`
  they_come               | `They'll come`
  household_hint          | `We won't cook for those who are going, and these days won't count as their misses.`
  who                     | `Who's going?`
}

Say is translated
