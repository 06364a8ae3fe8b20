// A card for each dish, with the morning's numbers.
//
// The buttons that count portions don't await their calls, so that every press counts, in the order
// that it was made. A button drops its presses while it's waiting.
import calls
import icons { Icon }
import messages
import time { Date }
import ../../src/sheets { Count, Sheet }
import ../../src/spares
import ./dishes { DishPicture, dish_name }

// `on.hand_out` is called at the press, without waiting for the server's answer.
pub view Counter(sheet: Sheet, on.hand_out) {
  <div class="counter" id="counter">
    for count in sheet.counts {
      <DishCard sheet={sheet} count={count} on.hand_out={on.hand_out()}/>
    }
  </div>
}

view DishCard(sheet: Sheet, count: Count, on.hand_out) {
  live is_out = sheet.day == sheet.today and sheet.stage is :serving | :closed
  live may_correct = if sheet.stage is :closed | :cleared { sheet.is_latest } else { @is_out }

  <section class="card" aria-label={dish_name(count.dish)} data-dish={count.dish.name}>
    <h2><DishPicture dish={count.dish}/>{dish_name(count.dish)}</h2>
    <dl>
      if sheet.stage is :planned {
        <Figure label={say(:to_cook)} number={count.cooked} class="main"/>
      } else {
        <Figure label={say(:cooked)} number={count.cooked}/>
        <Figure label={say(:collected)} number={count.collected}/>
        <Figure label={say(:handed_out)} number={count.handed_out}/>
        <Figure
          label={if @is_out { say(:spare) } else { say(:left_over) }}
          number={count.spare}
          class="main"
        />
      }
    </dl>
    if @is_out or @may_correct {
      <div class="actions">
        if @is_out {
          <SpareButtons day={sheet.day} count={count} on.hand_out={on.hand_out()}/>
        }
        if @may_correct { <PotButtons day={sheet.day} count={count}/> }
      </div>
    }
  </section>
}

view SpareButtons(day: Date, count: Count, on.hand_out) {
  live name = dish_name(count.dish)
  live is_sending = Server.spares.hand_out.pending.any(call => call.args.dish == count.dish)
  live decision = calls.deciding_on(count.handed_out)

  <div class="buttons">
    <button
      class="hand-out"
      aria-label="{say(:hand_out)}: {@name}"
      disabled={count.spare == 0}
      on.click={
        on.hand_out()
        Server.spares.hand_out(day, count.dish)
      }
    >
      if @is_sending { <span class="spinner"></span> }
      {say(:hand_out)}
    </button>
    <button
      class="ghost"
      aria-label="{say(:undo)}: {@name}"
      disabled={count.handed_out == 0}
      on.click={await Server.spares.undo_hand_out(day, count.dish, @decision.seen)}
    >
      {say(:undo)}
    </button>
  </div>
}

view PotButtons(day: Date, count: Count) {
  live name = dish_name(count.dish)

  <div class="pot">
    <span>{say(:pot)}</span>
    <button
      class="icon"
      aria-label="{say(:one_fewer)}: {@name}"
      disabled={count.spare == 0}
      on.click={Server.spares.remove(day, count.dish)}
    >
      <Icon name={icons.minus}/>
    </button>
    <button
      class="icon"
      aria-label="{say(:one_more)}: {@name}"
      on.click={Server.spares.add(day, count.dish)}
    >
      <Icon name={icons.plus}/>
    </button>
  </div>
}

view Figure(label: Str, number: Int, ...div) {<div ...><dt>{label}</dt><dd>"{number}"</dd></div>}

table Say    | text: Literal? {
  to_cook    | `To cook`
  cooked     | `Cooked`
  collected  | `Collected`
  spare      | `Spare`
  left_over  | `Left over`
  handed_out | `Handed out`
  hand_out   | `Hand out a spare`
  undo       | `Undo`
  pot        | `Adjust cooked`
  one_fewer  | `One fewer`
  one_more   | `One more`
}

Say is translated
