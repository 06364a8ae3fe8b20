// One person on a morning's list. Nothing that becomes of their portion may change its size.
import icons { Icon }
import messages
import ../../src/kitchen
import ../../src/morning { Status }
import ../../src/sheets { Line, Sheet }
import ./allowed { may_give_up_or_put_back, may_switch, may_tick }
import ./dishes { DishPicture, dish_name, switch_label }
import ./folding { shows_misses }
import ./lines { label_of }
import ./noticing { change_pause }
import ./outcomes { MissesBadge, outcome_name }
import ./whose { Whose }

pub view Tile(sheet: Sheet, line: Line) {
  live status = status_of(line)
  live is_ticked = @status is :collected
  live pause = change_pause(@is_ticked)

  // Asking for a ticked portion to be waiting undoes its tick.
  fn mark(to: Status) {
    await Server.kitchen.mark(line.person_id, sheet.day, @status, to, shown_dish: line.dish)
    @pause.skip_for(to is :collected)
  }

  <li data-outcome={line.outcome.name}>
    <button
      class="plain tick"
      role="checkbox"
      aria-label={label_of(line)}
      aria-checked={@is_ticked}
      disabled={not may_tick(sheet) or @pause.is_paused}
      on.click={await mark(if @is_ticked { :waiting } else { :collected })}
    >
      if sheet.stage is not :planned { <span class="box"><Icon name={icons.check}/></span> }
      <Details line={line}/>
    </button>
    <div class="side">
      if line.outcome is :given_up | :missed { <b>{outcome_name(line.outcome)}</b> }
      if shows_misses(sheet) { <MissesBadge misses={line.misses}/> }
      if may_give_up_or_put_back(sheet) {
        <div class="requests">
          if @status is :waiting and may_switch(sheet) {
            <SwitchButton sheet={sheet} line={line}/>
          }
          if @status is :waiting {
            <button
              class="ghost small"
              aria-label="{say(:not_coming)}: {label_of(line)}"
              on.click={await mark(:given_up)}
            >
              {say(:not_coming)}
            </button>
          }
          if @status is :given_up {
            <button
              class="ghost small"
              aria-label="{say(:put_back)}: {label_of(line)}"
              on.click={await mark(:waiting)}
            >
              {say(:put_back)}
            </button>
          }
        </div>
      }
    </div>
  </li>
}

view SwitchButton(sheet: Sheet, line: Line) {
  live dish = line.dish.other()

  <button
    class="ghost small"
    aria-label="{switch_label(@dish)}: {label_of(line)}"
    disabled={not sheet.counts.any(it => it.dish == @dish and it.spare > 0)}
    on.click={await Server.kitchen.switch_dish(line.person_id, sheet.day, @dish)}
  >
    {switch_label(@dish)}
  </button>
}

// These set a tile's height, so whatever follows the portion's status goes at the tile's side.
view Details(line: Line) {
  <span class="details">
    <strong>{line.name}</strong>
    <Whose comes_with={line.comes_with} email={line.email}/>
    <small data-other-dish={dish_name(line.dish.other())}>
      <DishPicture dish={line.dish}/>
      <span>{dish_name(line.dish)}</span>
    </small>
    if not line.note.is_blank() { <em>{line.note}</em> }
  </span>
}

fn status_of(line: Line) -> Status {
  match line.outcome {
    :collected => :collected
    :given_up => :given_up
    :waiting | :missed | :called_off => :waiting
  }
}

table Say    | text: Literal? {
  not_coming | `Not coming`
  put_back   | `Put back`
}

Say is translated
