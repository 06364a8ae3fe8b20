// A member's first screen.
import locale
import messages
import widgets/tabs
import ../../src/overview { Overview }
import ./coming_up { ComingUp }
import ./days { day_name }
import ./dishes { DishPicture, dish_name }
import ./household_card { HouseholdCard }
import ./layout { Shell }
import ./outcomes { OutcomeBadge }
import ./resting { RestNotice }
import ./today_card { TodayCard }

view HomeScreen() at "/" in Shell {
  live household = await Server.overview.household()
  live everyone = member_first(@household)
  live current = @everyone.filter(person => not person.is_removed)

  <title>{say(:title)}</title>
  <main class="flow">
    for person in @current { <RestNotice person={person}/> }
    if @everyone is [alone] {
      <TodayCard mine={alone}/>
    } else {
      <HouseholdCard everyone={@everyone}/>
    }
    if @current is [alone] {
      <Days person={alone} household={@current}/>
    } else {
      <EachPersonsDays people={@current}/>
    }
  </main>
}

fn member_first(take people: List<Overview>) -> List<Overview> {
  locale.sort_by(edit people, person => copy person.name)
  people.sorted_by(person => person.is_relative)
}

view EachPersonsDays(people: List<Overview>) {
  var chosen_id = ""
  live chosen = people.first_where(person => person.person_id == @chosen_id) else people[0]

  <tabs.Tabs
    id="people"
    aria-label={say(:whose_days)}
    items={people.map(person => copy person.person_id)}
    selected={@chosen.person_id}
    on.select={@chosen_id = value}
  >
    view label(id) {
      {people.first_where(person => person.person_id == id)?.name else ""}
    }
  </tabs.Tabs>
  <tabs.Panel id="people"><Days person={@chosen} household={people}/></tabs.Panel>
}

view Days(person: Overview, household: List<Overview>) {
  <div class="columns">
    <ComingUp person={person} household={household}/>
    <Record person={person}/>
  </div>
}

view Record(person: Overview) {
  <section class="record">
    <hgroup><h2>{say(:record)}</h2><p>{say(:record_hint)}</p></hgroup>
    if person.record.is_empty() {
      <p class="empty">
        if person.is_relative { {say(:no_record_of(person.name))} } else { {say(:no_record)} }
      </p>
    }
    <ul class="list days">
      for entry in person.record {
        <li>
          <DishPicture dish={entry.dish}/>
          <div>
            <time>{day_name(entry.day)}</time>
            <small>{dish_name(entry.dish)}</small>
          </div>
          <OutcomeBadge outcome={entry.outcome}/>
        </li>
      }
    </ul>
  </section>
}

table Say                  | text: Literal? {
  title                    | `My breakfast`
  record                   | `Recent mornings`
  record_hint              | `Only you and the volunteers can see these.`
  no_record                | `Your breakfasts will be listed here.`
  no_record_of(name: Text) | `{name}'s breakfasts will be listed here.`
  whose_days               | `Whose days to show`
}

Say is translated
