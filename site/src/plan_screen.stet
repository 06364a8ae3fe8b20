// The cooking counts for the next two weeks, and the days when the kitchen is closed.
import messages
import time { Date }
import extra/data_table
import widgets/dialog
import ../../src/plan { Closure, PlannedDay }
import ./days { SpanFields, day_name, span_name }
import ./dishes { dish_name }
import ./layout { Field, KitchenLayout }

view PlanScreen() at "/kitchen/plan" in KitchenLayout {
  live ahead = await Server.plan.ahead()
  var is_closing = false

  <title>{say(:title)}</title>
  <header>
    <hgroup><h1>{say(:title)}</h1><p>{say(:hint)}</p></hgroup>
    <button on.click={@is_closing = true}>{say(:close_kitchen)}</button>
  </header>
  <div class="columns">
    <div class="wide"><CountsTable days={@ahead.days}/></div>
    <section class="closures">
      <h2>{say(:closures)}</h2>
      if @ahead.closures.is_empty() { <p class="empty">{say(:no_closures)}</p> }
      <ul class="list">
        for closure in @ahead.closures key closure.span.first { <ClosureRow closure={closure}/> }
      </ul>
    </section>
  </div>
  if @is_closing {
    <ClosureDialog today={@ahead.today} on.close={@is_closing = false}/>
  }
}

view CountsTable(days: List<PlannedDay>) {
  live columns = [
    data_table.column("day", say(:day)),
    data_table.column("porridge", dish_name(:porridge)),
    data_table.column("rolls", dish_name(:rolls)),
    data_table.column("total", say(:total)),
  ]
  live table = data_table.table(days, it => "{it.day}", @columns)

  <data_table.Table table={@table} label={say(:title)}>
    view cell(planned, field) {
      if field == "day" {
        <a class="row-link" href="/kitchen/mornings/{planned.day}">{day_name(planned.day)}</a>
      } else if planned.is_open {
        "{@table.cell_text(planned, field)}"
      } else if field == "total" {
        <span class="badge">{say(:closed)}</span>
      }
    }
  </data_table.Table>
}

view ClosureRow(closure: Closure) {
  live name = span_name(closure.span)

  <li>
    <div>{@name}<small>{closure.reason}</small></div>
    <button aria-label="{say(:reopen)}: {@name}" on.click={await Server.plan.reopen(closure.span)}>
      {say(:reopen)}
    </button>
  </li>
}

view ClosureDialog(today: Date, on.close) {
  <dialog.Dialog aria-label={say(:close_kitchen)} on.close={on.close()}>
    // allow(unchecked-edit): The dates are only a suggestion, and replace nothing.
    <form
      on.submit={
        await Server.plan.close_kitchen(form)
        await on.close()
      }
    >
      <hgroup><h2>{say(:close_kitchen)}</h2><p>{say(:closing_hint)}</p></hgroup>
      <SpanFields earliest={today}/>
      <Field label={say(:reason)} name="reason"/>
      <footer>
        <button type="button" on.click={on.close()}>{say(:cancel)}</button>
        <button class="primary">{say(:close_days)}</button>
      </footer>
    </form>
  </dialog.Dialog>
}

table Say       | text: Literal? {
  title         | `The next two weeks`
  hint          | `How much to cook, leaving out resting orders and those who are away.`
  day           | `Day`
  total         | `Total`
  closed        | `Closed`
  closures      | `Closed days`
  no_closures   | `No closures are planned.`
  reopen        | `Reopen`
  close_kitchen | `Close the kitchen`
  closing_hint  | `Nothing is cooked on these days, and nobody is marked as missed.`
  reason        | `Reason, which visitors also see`
  close_days    | `Close on these days`
  cancel        | `Cancel`
}

Say is translated
