// Everyone who has a portion on a morning. It stays in the order of their households, so that a
// tick never moves a tile under someone's finger.
import icons { Icon }
import messages
import time { Date }
import ../../src/kitchen
import ../../src/sheets { Sheet }
import ./allowed { may_tick_all }
import ./folding { list_fold }
import ./lines { Household, households_found, labels_of }
import ./noticing { change_pause }
import ./tile { Tile }

// What decides where the tiles are, apart from the search. A member may change it at any time.
data Layout { today: Date, words: Map<Text, List<Text?>>, household_names: Map<Text, List<Text>> }

fn layout_of(sheet: Sheet) -> Layout {
  Layout {
    today: sheet.today,
    words: Map.of(sheet.lines, it => (copy it.person_id, [it.comes_with, it.email, it.note])),
    household_names: sheet.household_names,
  }
}

pub view TickList(sheet: Sheet, fold: list_fold) {
  var search = ""
  live shown = households_found(sheet, @search)
  live waiting = sheet.lines.count(line => line.outcome is :waiting)
  live layout = layout_of(sheet)
  live pause = change_pause(@layout)

  <section class="stack" class.keeps-height={fold.keeps_height}>
    <div class="heading">
      <h2>
        if sheet.stage is :serving {
          {say(:still_waiting(@waiting))}
        } else {
          {say(:orders(sheet.lines.size))}
        }
      </h2>
      if fold.can_fold {
        <button on.click={fold.toggle()}>
          if fold.is_folded { {say(:show)} } else { {say(:hide)} }
        </button>
      }
      if not sheet.lines.is_empty() and not fold.is_folded {
        <input
          type="search"
          aria-label={say(:search)}
          placeholder={say(:search)}
          value={edit @search}
        />
      }
      if sheet.stage is :serving {
        <a href="#counter">{say(:to_counter)}</a>
      }
    </div>
    if not fold.is_folded {
      if @shown.is_empty() {
        <p class="empty">
          if sheet.lines.is_empty() { {say(:no_orders)} } else { {say(:no_match)} }
        </p>
      }
      <fieldset disabled={@pause.is_paused}>
        <ul class="tiles">
          for household in @shown {
            if household.lines is [only] {
              <Tile sheet={sheet} line={only}/>
            } else {
              <HouseholdTiles sheet={sheet} household={household}/>
            }
          }
        </ul>
      </fieldset>
    }
  </section>
}

// The heading is as high without its button, so that no tile moves when that goes.
view HouseholdTiles(sheet: Sheet, household: Household) {
  live waiting = household.lines.filter(line => line.outcome is :waiting)

  <li class="household">
    <header>
      <h3>{say(:household(household.member_name))}</h3>
      if may_tick_all(sheet) and @waiting.size >= 2 {
        <button
          aria-label="{say(:tick_all)}: {labels_of(@waiting)}"
          on.click={
            await Server.kitchen.tick_all(
              sheet.day,
              @waiting.map(line => copy line.person_id),
              shown_dishes: Map.of(@waiting, line => (copy line.person_id, line.dish)),
            )
          }
        >
          <Icon name={icons.check_check}/>
          {say(:tick_all)}
        </button>
      }
    </header>
    <ul>
      for line in household.lines { <Tile sheet={sheet} line={line}/> }
    </ul>
  </li>
}

table Say                   | text: Literal? {
  still_waiting(count: Int) | `{count, plural, =0 {Nobody is waiting} other {# still to collect}}`
  orders(count: Int)        | `{count, plural, one {# order} other {# orders}}`
  to_counter                | `Counts and spares`
  show                      | `Show the list`
  hide                      | `Hide the list`
  search                    | `Find a name`
  no_orders                 | `There are no orders for this morning.`
  no_match                  | `Nobody on the list has that name.`
  household(member: Text)   | `{member}'s household`
  tick_all                  | `Tick all`
}

Say is translated
