// What the screen at the door shows. Anyone may see it, so it reads nobody's rows.
import time { Date }
import server/backend { Now, User }
import server/private_rows
import ../share/church { Church }
import ../share/menu { Dish }
import ./calendar
import ./state { State }

pub type Service = no_breakfast | not_yet | open | over

pub data Spare { key dish: Dish, count: Int }

// `notice` is why the kitchen is closed. `by_dish` splits `spare` up, but only until closing. After
// that it would say which dishes were missed, and so who missed, to anyone who knows what they eat.
pub data Board {
  church: Church,
  day: Date,
  service: Service,
  notice: Text,
  spare: Int,
  by_dish: List<Spare>,
}

export query board(_: User?, db: State, now: Now) -> Board by anyone {
  claim never uses private_rows.read_as

  // What was cooked can still be corrected once the food is put away, but that offers nothing.
  claim if succeeds and db.morning(calendar.today(db, now)).stage is :cleared {
    result.service is :over and result.spare == 0 and result.by_dish.is_empty()
  }

  day = calendar.today(db, now)
  counted = db.morning(day)
  service: Service = match counted.stage {
    :planned => if db.is_kitchen_open(day) { :not_yet } else { :no_breakfast }
    :serving | :closed => :open
    :cleared => :over
    :called_off => :no_breakfast
  }

  spares = Dish.all.map(dish => Spare { dish, count: counted.spare(dish) })
  is_offering = service is :not_yet | :open
  Board {
    church: db.church,
    day,
    service,
    notice: db.closures.get(day) else "",
    spare: if is_offering { spares.sum(spare => spare.count) } else { 0 },
    by_dish: if is_offering and counted.stage is :planned | :serving { spares } else { [] },
  }
}
