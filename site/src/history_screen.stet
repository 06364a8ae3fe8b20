// The mornings that have been served, and where their food went.
import locale
import messages
import extra/data_table
import ../../src/reports { PastMorning }
import ./layout { KitchenLayout }

const mornings_summed = 30

view HistoryScreen() at "/kitchen/history" in KitchenLayout {
  live mornings = await Server.reports.mornings()
  live latest = @mornings[..min(mornings_summed, @mornings.size)].map(it => copy it)

  <title>{say(:title)}</title>
  <hgroup><h1>{say(:title)}</h1><p>{say(:summary(@latest.size))}</p></hgroup>
  if not @mornings.is_empty() {
    <dl class="stats">
      <div><dt>{say(:cooked)}</dt><dd>"{@latest.sum(it => it.cooked)}"</dd></div>
      <div><dt>{say(:collected)}</dt><dd>"{@latest.sum(it => it.collected)}"</dd></div>
      <div><dt>{say(:handed_out)}</dt><dd>"{@latest.sum(it => it.handed_out)}"</dd></div>
      <div><dt>{say(:left_over)}</dt><dd>"{@latest.sum(it => it.left_over)}"</dd></div>
    </dl>
    <MorningsTable mornings={@mornings}/>
  }
}

view MorningsTable(mornings: List<PastMorning>) {
  live columns = [
    data_table.column("day", say(:day)),
    data_table.column("cooked", say(:cooked)),
    data_table.column("collected", say(:collected)),
    data_table.column("handed_out", say(:handed_out)),
    data_table.column("left_over", say(:left_over)),
    data_table.column("missed", say(:missed)),
  ]
  live table = data_table.table(mornings, it => "{it.day}", @columns, default_sort: "-day")

  <data_table.Table table={@table} label={say(:title)}>
    view cell(past, field) {
      match field {
        "day" => <a class="row-link" href="/kitchen/mornings/{past.day}">
          {locale.date(past.day, :full)}
        </a>
        "missed" if past.was_called_off => <span class="badge">{say(:called_off)}</span>
        else => "{@table.cell_text(past, field)}"
      }
    }
  </data_table.Table>
  <data_table.Footer table={@table}/>
}

table Say             | text: Literal? {
  title               | `Past mornings`
  summary(count: Int) | `{count, plural, =0 {Each morning is listed here once it's closed.} one {Where the food went on the last morning.} other {Where the food went on the last # mornings.}}`
  day                 | `Day`
  cooked              | `Cooked`
  collected           | `Collected`
  handed_out          | `Handed out`
  left_over           | `Left over`
  missed              | `Missed`
  called_off          | `Called off`
}

Say is translated
