// A member's first screen.
import messages
import ../../src/overview
import ../../src/record { Entry }
import ./coming_up { ComingUp }
import ./days { day_name }
import ./dishes { DishPicture, dish_name }
import ./layout { Shell }
import ./outcomes { OutcomeBadge }
import ./resting { RestNotice }
import ./today_card { TodayCard }

view HomeScreen() at "/" in Shell {
  live mine = await Server.overview.mine()

  <title>{say(:title)}</title>
  <main class="flow">
    <RestNotice person={@mine}/>
    <TodayCard mine={@mine}/>
    <div class="columns">
      <ComingUp mine={@mine}/>
      <Record entries={@mine.record}/>
    </div>
  </main>
}

view Record(entries: List<Entry>) {
  <section class="record">
    <hgroup><h2>{say(:record)}</h2><p>{say(:record_hint)}</p></hgroup>
    if entries.is_empty() { <p class="empty">{say(:no_record)}</p> }
    <ul class="list days">
      for entry in entries {
        <li>
          <DishPicture dish={entry.dish}/>
          <div>
            <time>{day_name(entry.day)}</time>
            <small>{dish_name(entry.dish)}</small>
          </div>
          <OutcomeBadge outcome={entry.outcome}/>
        </li>
      }
    </ul>
  </section>
}

table Say     | text: Literal? {
  title       | `My breakfast`
  record      | `Recent mornings`
  record_hint | `Only you and the volunteers can see these.`
  no_record   | `Your breakfasts will be listed here.`
}

Say is translated
