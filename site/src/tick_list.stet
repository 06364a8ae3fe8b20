// Everyone who has a portion on a morning. It stays in the order of their households, so that a
// tick never moves a tile under someone's finger.
import icons { Icon }
import locale
import messages
import text_search
import time { Date }
import ../../share/names { without_spaces }
import ../../src/kitchen
import ../../src/morning { Status }
import ../../src/sheets { Line, Sheet }
import ./allowed { may_give_up_or_put_back, may_switch, may_tick, may_tick_all }
import ./dishes { DishPicture, dish_name, switch_label }
import ./folding { list_fold, shows_misses }
import ./noticing { change_pause }
import ./outcomes { MissesBadge, outcome_name }
import ./whose { Place, Whose }

// What decides where the tiles are, apart from the search. A member may change it at any time.
data Layout { today: Date, words: Map<Text, List<Text?>>, household_names: Map<Text, List<Text>> }

fn layout_of(sheet: Sheet) -> Layout {
  Layout {
    today: sheet.today,
    words: Map.of(sheet.lines, it => (copy it.person_id, [it.comes_with, it.email, it.note])),
    household_names: sheet.household_names,
  }
}

pub view TickList(sheet: Sheet, fold: list_fold) {
  var search = ""
  live shown = in_order(sheet.lines.filter(line => is_found(sheet, line, @search)))
  live waiting = sheet.lines.count(line => line.outcome is :waiting)
  live layout = layout_of(sheet)
  live pause = change_pause(@layout)

  <section class="stack" class.keeps-height={fold.keeps_height}>
    <div class="heading">
      <h2>
        if sheet.stage is :serving {
          {say(:still_waiting(@waiting))}
        } else {
          {say(:orders(sheet.lines.size))}
        }
      </h2>
      if fold.can_fold {
        <button on.click={fold.toggle()}>
          if fold.is_folded { {say(:show)} } else { {say(:hide)} }
        </button>
      }
      if not sheet.lines.is_empty() and not fold.is_folded {
        <input
          type="search"
          aria-label={say(:search)}
          placeholder={say(:search)}
          value={edit @search}
        />
      }
      if sheet.stage is :serving {
        <a href="#counter">{say(:to_counter)}</a>
      }
    </div>
    if not fold.is_folded {
      if @shown.is_empty() {
        <p class="empty">
          if sheet.lines.is_empty() { {say(:no_orders)} } else { {say(:no_match)} }
        </p>
      }
      <fieldset disabled={@pause.is_paused}>
        <ul class="tiles">
          for household in households(@shown) {
            if household.lines is [only] {
              <Tile sheet={sheet} line={only}/>
            } else {
              <HouseholdTiles sheet={sheet} household={household}/>
            }
          }
        </ul>
      </fieldset>
    }
  </section>
}

data Household { key member_id: Text, member_name: Text, lines: List<Line> = [] }

// The lines have to be in order.
fn households(lines: [Line]) -> List<Household> {
  var found = List<Household>()
  for line in lines {
    if found.last()?.member_id != line.member_id {
      found.push(Household {
        member_id: line.member_id,
        member_name: line.comes_with else line.name,
      })
    }

    found[found.size - 1].lines.push(line)
  }

  found
}

// The heading is as high without its button, so that no tile moves when that goes.
view HouseholdTiles(sheet: Sheet, household: Household) {
  live waiting = household.lines.filter(line => line.outcome is :waiting)

  <li class="household">
    <header>
      <h3>{say(:household(household.member_name))}</h3>
      if may_tick_all(sheet) and @waiting.size >= 2 {
        <button
          aria-label="{say(:tick_all)}: {locale.list(@waiting.map(line => label_of(line)))}"
          on.click={
            await Server.kitchen.tick_all(
              sheet.day,
              @waiting.map(line => copy line.person_id),
              shown_dishes: Map.of(@waiting, line => (copy line.person_id, line.dish)),
            )
          }
        >
          <Icon name={icons.check_check}/>
          {say(:tick_all)}
        </button>
      }
    </header>
    <ul>
      for line in household.lines { <Tile sheet={sheet} line={line}/> }
    </ul>
  </li>
}

fn is_found(sheet: Sheet, line: Line, search: Str) -> Bool {
  wanted = without_spaces(search)
  wanted.is_empty()
    or sheet.household_names[line.member_id].any(
      name => text_search.contains(without_spaces(name), wanted)
    )
}

pub fn in_order(take lines: List<Line>) -> List<Line> {
  whose.by_household(lines, it => Place {
    member_id: it.member_id,
    name: it.name,
    comes_with: it.comes_with,
  })
}

pub fn label_of(line: Line) -> Text { whose.label(line.name, line.comes_with, line.email) }

view Tile(sheet: Sheet, line: Line) {
  live status = status_of(line)
  live is_ticked = @status is :collected
  live pause = change_pause(@is_ticked)

  fn mark(to: Status) {
    await Server.kitchen.mark(line.person_id, sheet.day, @status, to, shown_dish: line.dish)
    @pause.skip_for(to is :collected)
  }

  <li data-outcome={line.outcome.name}>
    <button
      class="plain tick"
      role="checkbox"
      aria-label={label_of(line)}
      aria-checked={@is_ticked}
      disabled={not may_tick(sheet) or @pause.is_paused}
      on.click={await mark(if @is_ticked { :waiting } else { :collected })}
    >
      if sheet.stage is not :planned { <span class="box"><Icon name={icons.check}/></span> }
      <Details line={line}/>
    </button>
    <div class="side">
      if line.outcome is :given_up | :missed { <b>{outcome_name(line.outcome)}</b> }
      if shows_misses(sheet) { <MissesBadge misses={line.misses}/> }
      if may_give_up_or_put_back(sheet) {
        <div class="requests">
          if @status is :waiting and may_switch(sheet) {
            <SwitchButton sheet={sheet} line={line}/>
          }
          if @status is :waiting {
            <button
              class="ghost small"
              aria-label="{say(:not_coming)}: {label_of(line)}"
              on.click={await mark(:given_up)}
            >
              {say(:not_coming)}
            </button>
          }
          if @status is :given_up {
            <button
              class="ghost small"
              aria-label="{say(:put_back)}: {label_of(line)}"
              on.click={await mark(:waiting)}
            >
              {say(:put_back)}
            </button>
          }
        </div>
      }
    </div>
  </li>
}

view SwitchButton(sheet: Sheet, line: Line) {
  live dish = line.dish.other()

  <button
    class="ghost small"
    aria-label="{switch_label(@dish)}: {label_of(line)}"
    disabled={not sheet.counts.any(it => it.dish == @dish and it.spare > 0)}
    on.click={await Server.kitchen.switch_dish(line.person_id, sheet.day, @dish)}
  >
    {switch_label(@dish)}
  </button>
}

// These set a tile's height, so whatever follows the portion's status goes at the tile's side.
view Details(line: Line) {
  <span class="details">
    <strong>{line.name}</strong>
    <Whose comes_with={line.comes_with} email={line.email}/>
    <small data-other-dish={dish_name(line.dish.other())}>
      <DishPicture dish={line.dish}/>
      <span>{dish_name(line.dish)}</span>
    </small>
    if not line.note.is_blank() { <em>{line.note}</em> }
  </span>
}

fn status_of(line: Line) -> Status {
  match line.outcome {
    :collected => :collected
    :given_up => :given_up
    :waiting | :missed | :called_off => :waiting
  }
}

table Say                   | text: Literal? {
  still_waiting(count: Int) | `{count, plural, =0 {Nobody is waiting} other {# still to collect}}`
  orders(count: Int)        | `{count, plural, one {# order} other {# orders}}`
  to_counter                | `Counts and spares`
  show                      | `Show the list`
  hide                      | `Hide the list`
  search                    | `Find a name`
  no_orders                 | `There are no orders for this morning.`
  no_match                  | `Nobody on the list has that name.`
  household(member: Text)   | `{member}'s household`
  tick_all                  | `Tick all`
  not_coming                | `Not coming`
  put_back                  | `Put back`
}

Say is translated
