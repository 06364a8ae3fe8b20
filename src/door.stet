// What the screen at the door shows. Anyone may see it, so it reads no member's rows.
import time { Date }
import server/backend { Now, User }
import server/private_rows
import ../share/church { Church }
import ../share/menu { Dish }
import ./calendar
import ./state { State }

pub type Service = no_breakfast | not_yet | open | over

pub data Spare { key dish: Dish, count: Int }

// `spares` is empty if there's no breakfast, or it's over. `notice` is why the kitchen is closed.
pub data Board { church: Church, day: Date, service: Service, notice: Text, spares: List<Spare> }

export query board(_: User?, db: State, now: Now) -> Board by anyone {
  claim never uses private_rows.read_as

  day = calendar.today(db, now)
  counted = db.morning(day)
  service: Service = match counted.stage {
    :planned => if db.is_kitchen_open(day) { :not_yet } else { :no_breakfast }
    :serving | :closed => :open
    :cleared => :over
    :called_off => :no_breakfast
  }

  spares = Dish.all.map(dish => Spare { dish, count: counted.spare(dish) })
  Board {
    church: db.church,
    day,
    service,
    notice: db.closures.get(day) else "",
    spares: if service is :not_yet | :open { spares } else { [] },
  }
}
