// A card for each dish, with the morning's numbers.
//
// The buttons that count portions don't await their calls, so that every press counts, in the order
// that it was made. A button drops its presses while it's waiting.
import calls
import icons { Icon }
import messages
import time { Date }
import ../../src/sheets { DishFigures, Sheet }
import ../../src/spares
import ./allowed { may_correct_cooked, may_hand_out }
import ./dishes { DishPicture, dish_name }
import ./folding { list_fold }

pub view Counter(sheet: Sheet, fold: list_fold) {
  <div class="counter" id="counter">
    for figures in sheet.counts {
      <section class="card" aria-label={dish_name(figures.dish)} data-dish={figures.dish.name}>
        <h2><DishPicture dish={figures.dish}/>{dish_name(figures.dish)}</h2>
        <Figures sheet={sheet} figures={figures}/>
        if may_hand_out(sheet) or may_correct_cooked(sheet) {
          <div class="actions">
            if may_hand_out(sheet) {
              <SpareButtons day={sheet.day} figures={figures} fold={fold}/>
            }
            if may_correct_cooked(sheet) { <PotButtons day={sheet.day} figures={figures}/> }
          </div>
        }
      </section>
    }
  </div>
}

view Figures(sheet: Sheet, figures: DishFigures) {
  <dl>
    if sheet.stage is :planned {
      <Figure label={say(:to_cook)} number={figures.cooked} class="main"/>
    } else {
      <Figure label={say(:cooked)} number={figures.cooked}/>
      <Figure label={say(:collected)} number={figures.collected}/>
      <Figure label={say(:handed_out)} number={figures.handed_out}/>
      <Figure
        label={if may_hand_out(sheet) { say(:spare) } else { say(:left_over) }}
        number={figures.spare}
        class="main"
      />
    }
  </dl>
}

view Figure(label: Str, number: Int, ...div) {<div ...><dt>{label}</dt><dd>"{number}"</dd></div>}

// The list folds at the press, without waiting for the server's answer.
view SpareButtons(day: Date, figures: DishFigures, fold: list_fold) {
  live name = dish_name(figures.dish)
  live is_sending = Server.spares.hand_out.pending.any(call => call.args.dish == figures.dish)
  live decision = calls.deciding_on(figures.handed_out)

  <div class="buttons">
    <button
      class="hand-out"
      aria-label="{say(:hand_out)}: {@name}"
      disabled={figures.spare == 0}
      on.click={
        fold.close_for_hand_out()
        Server.spares.hand_out(day, figures.dish)
      }
    >
      if @is_sending { <span class="spinner"></span> }
      {say(:hand_out)}
    </button>
    <button
      class="ghost"
      aria-label="{say(:undo)}: {@name}"
      disabled={figures.handed_out == 0}
      on.click={await Server.spares.undo_hand_out(day, figures.dish, @decision.seen)}
    >
      {say(:undo)}
    </button>
  </div>
}

view PotButtons(day: Date, figures: DishFigures) {
  live name = dish_name(figures.dish)

  <div class="pot">
    <span>{say(:pot)}</span>
    <button
      class="icon"
      aria-label="{say(:one_fewer)}: {@name}"
      disabled={figures.spare == 0}
      on.click={Server.spares.remove(day, figures.dish)}
    >
      <Icon name={icons.minus}/>
    </button>
    <button
      class="icon"
      aria-label="{say(:one_more)}: {@name}"
      on.click={Server.spares.add(day, figures.dish)}
    >
      <Icon name={icons.plus}/>
    </button>
  </div>
}

table Say    | text: Literal? {
  to_cook    | `To cook`
  cooked     | `Cooked`
  collected  | `Collected`
  spare      | `Spare`
  left_over  | `Left over`
  handed_out | `Handed out`
  hand_out   | `Hand out a spare`
  undo       | `Undo`
  pot        | `Adjust cooked`
  one_fewer  | `One fewer`
  one_more   | `One more`
}

Say is translated
