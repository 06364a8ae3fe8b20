// Where volunteers run a morning.
import locale
import messages
import time { Date }
import widgets/dialog
import ../../src/kitchen
import ../../src/sheets { Sheet }
import ./counter { Counter }
import ./folding { list_fold }
import ./layout { KitchenLayout }
import ./lines { in_order, labels_of }
import ./tick_list { TickList }

view TodayScreen() at "/kitchen" in KitchenLayout {
  live sheet = await Server.sheets.sheet(none)

  <MorningSheet sheet={@sheet} key={@sheet.day}/>
}

view DayScreen(day: Date) at "/kitchen/mornings/{day}" in KitchenLayout {
  live sheet = await Server.sheets.sheet(day)

  <MorningSheet sheet={@sheet}/>
}

view MorningSheet(sheet: Sheet) {
  live fold = list_fold(sheet)
  live is_shut = sheet.stage is :planned and (not sheet.is_kitchen_open or sheet.day < sheet.today)

  <title>{locale.date(sheet.day, :full)}</title>
  <header>
    <hgroup>
      <h1>{locale.date(sheet.day, :full)}</h1>
      <p>
        if @is_shut { {say(:kitchen_closed)} } else { {describe(sheet)} }
      </p>
    </hgroup>
    if not @is_shut { <div class="row"><NextStep sheet={sheet}/></div> }
  </header>
  if sheet.stage is :serving and sheet.day < sheet.today {
    <p class="alert warning">{say(:left_open)}</p>
  }
  if not @is_shut {
    <div class="morning" class.serving={sheet.stage is :serving}>
      <Counter sheet={sheet} fold={@fold}/>
      <TickList sheet={sheet} fold={@fold}/>
    </div>
  }
  if not Server.kitchen.close.pending.is_empty() { <Working message={say(:closing)}/> }
  if not Server.kitchen.call_off.pending.is_empty() { <Working message={say(:calling_off)}/> }
  if not Server.kitchen.clear.pending.is_empty() { <Working message={say(:clearing)}/> }
}

// This takes a question's place until the server answers, so that a second tap can't land on what
// was under it. It can't be dismissed.
view Working(message: Str) {
  <dialog.AlertDialog aria-label={message} on.close={}>
    <p class="row" role="status"><span class="spinner"></span>{message}</p>
  </dialog.AlertDialog>
}

fn describe(sheet: Sheet) -> Text {
  match sheet.stage {
    :planned if sheet.day == sheet.today => say(:start_first)
    :planned => say(:planned)
    :serving => say(:serving)
    :closed if sheet.day == sheet.today => say(:closed)
    :closed | :cleared => say(:cleared)
    :called_off => say(:called_off)
  }
}

view NextStep(sheet: Sheet) {
  if sheet.stage is :planned and sheet.day == sheet.today {
    <button class="primary" on.click={await Server.kitchen.start(sheet.day)}>{say(:start)}</button>
  }
  if sheet.stage is :serving {
    <button class="ghost asks" on.click={await call_off(sheet.day)}>{say(:call_off)}</button>
    <button class="primary asks" on.click={await close(sheet)}>{say(:close)}</button>
  }
  if sheet.stage is :closed and sheet.day == sheet.today {
    <button class="asks" on.click={await clear(sheet.day)}>{say(:clear)}</button>
  }
}

fn close(take sheet: Sheet) {
  uncollected = in_order(sheet.lines.filter(line => line.outcome is :waiting))
  detail = say(:close_detail(uncollected.size, labels_of(uncollected)))
  if await dialog.confirm(say(:close_question), detail: detail, accept: say(:close_answer)) {
    await Server.kitchen.close(sheet.day, uncollected.map(line => copy line.person_id))
  }
}

fn call_off(day: Date) {
  (question, detail) = (say(:call_off_question), say(:call_off_detail))
  if await dialog.confirm(
    question,
    detail: detail,
    accept: say(:call_off_answer),
    is_destructive: true,
  ) {
    await Server.kitchen.call_off(day)
  }
}

fn clear(day: Date) {
  if await dialog.confirm(
    say(:clear_question),
    detail: say(:clear_detail),
    accept: say(:clear_answer),
  ) {
    await Server.kitchen.clear(day)
  }
}

table Say                               | text: Literal? {
  kitchen_closed                        | `There's no breakfast on this day.`
  planned                               | `Not started. The count follows the orders until the morning starts.`
  start_first                           | `Not started. Press “Start the morning” before you cook. The count follows the orders until then.`
  serving                               | `Being served. Tick people off as they collect.`
  closed                                | `Closed. What wasn't collected is spare.`
  cleared                               | `This morning is over.`
  called_off                            | `Called off. Nobody is marked as missed.`
  left_open                             | `This morning was left open. Check its ticks and close it, and then you can start today's.`
  start                                 | `Start the morning`
  close                                 | `Close the morning`
  close_question                        | `Close this morning?`
  close_detail(count: Int, names: Text) | `{count, plural, =0 {Nobody is still waiting to collect.} one {{names} will be marked as missed, and that portion becomes spare.} other {{names} will be marked as missed, and those # portions become spare.}}`
  close_answer                          | `Close it`
  closing                               | `Closing the morning…`
  call_off                              | `Call off`
  call_off_question                     | `Call off this morning?`
  call_off_detail                       | `It counts as a day when the kitchen was closed, so nobody is marked as missed. This can't be undone.`
  call_off_answer                       | `Call it off`
  calling_off                           | `Calling the morning off…`
  clear                                 | `Clear the counter`
  clear_question                        | `Put the leftovers away?`
  clear_detail                          | `Visitors will see that breakfast is over, and no more spares can be handed out.`
  clear_answer                          | `Clear it`
  clearing                              | `Clearing the counter…`
}

Say is translated
