// Every standing order, for the volunteers.
import locale
import messages
import extra/data_table { DataTable, FilterOption }
import ../../share/menu { Week }
import ../../src/reports { ListedOrder, OrderState }
import ./days { days_name }
import ./dishes { DishPicture, dish_name }
import ./layout { KitchenLayout }
import ./outcomes { MissesBadge }
import ./whose { Place, Whose }

view OrdersScreen() at "/kitchen/orders" in KitchenLayout {
  live orders = await Server.reports.orders()
  live states = OrderState.all.map(it => FilterOption { value: it.name, label: state_name(it) })
  live columns = [
    data_table.column("name", say(:name), also_shows: ["comes_with", "email", "note"]),
    data_table.column("days", say(:days), has_data: false),
    data_table.column("state", say(:state), options: @states),
    data_table.column("missed_on", say(:missed_on), has_data: false),
  ]
  live rows = whose.by_household(@orders, it => Place {
    member_id: it.member_id,
    name: it.name,
    comes_with: it.comes_with,
  })

  live table = data_table.table(@rows, order => copy order.id, @columns)

  <title>{say(:title)}</title>
  <hgroup>
    <h1>{say(:title)}</h1>
    <p>{say(:summary(@orders.size, @orders.count(order => order.state is :resting)))}</p>
  </hgroup>
  <DataTable table={@table} label={say(:title)} empty={say(:no_orders)}>
    view cell(order, field) { <Cell order={order} field={field}/> }
  </DataTable>
}

view Cell(order: ListedOrder, field: Str) {
  match field {
    "name" => <span class="who">
      <b>{order.name}</b>
      <Whose comes_with={order.comes_with} email={order.email}/>
      <small>{order.note}</small>
    </span>
    "days" => <WeekStrip week={order.week}/>
    "state" if order.state is :active => <span class="badge success">{say(:active)}</span>
    "state" => <MissesBadge misses={order.missed.size}/>
    else => <span class="missed-on">{days_name(order.missed)}</span>
  }
}

view WeekStrip(week: Week) {
  <span class="week">
    for i, choice in week key i {
      <span class.off={choice is none} aria-hidden={choice is none}>
        <small>{locale.weekday_name(i + 1, short: true)}</small>
        if choice is some(dish) {
          <DishPicture dish={dish}/>
          <span class="sr-only">" {dish_name(dish)}"</span>
        }
      </span>
    }
  </span>
}

fn state_name(state: OrderState) -> Text {
  match state {
    :active => say(:active)
    :missing => say(:missing)
    :resting => say(:resting)
  }
}

table Say                           | text: Literal? {
  title                             | `Standing orders`
  summary(count: Int, resting: Int) | `{count, plural, one {# order} other {# orders}}, {resting} resting. Only its owner can resume one, so a phone call may be welcome.`
  no_orders                         | `Nobody has a standing order yet.`
  name                              | `Name`
  days                              | `Days`
  state                             | `Status`
  missed_on                         | `Missed on`
  active                            | `Active`
  missing                           | `Missed lately`
  resting                           | `Resting`
}

Say is translated
