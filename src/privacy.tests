// These play a scene twice, changing only a secret, and fail if any route then sends an outsider
// something different. That includes the routes that access.tests lets send anything.
import calls { Edit, Seen }
import server/scenarios { Reply, anonymous }
import server/two_worlds
import ../share/menu { Dish }
import ./account { signed_in }
import ./breakfast
import ./door
import ./household
import ./kitchen
import ./main { play }
import ./orders
import ./overview
import ./people
import ./scenes { Cast, Cook, Person, march, next_day, regular, two_households, volunteer }
import ./spares

with scenarios

// two_worlds only reads at the scene's end, and can't work out every write's arguments. So this
// looks and tries those along the way. The replies are compared, whether or not they're refusals.
fn pry(outsider: Person, day: Int, about: [Person]) {
  name = outsider.client.send(Server.account.my_name())
  for client in [copy outsider.client, anonymous()] {
    _ = client.post_call(Server.door.board())
    _ = client.post_call(Server.overview.mine())
    _ = client.post_call(Server.overview.household())
    _ = client.post_call(Server.account.rename(Edit.of(name, "{name}!")))
    _ = client.post_call(Server.orders.resume())
    _ = client.post_call(Server.breakfast.give_up(march(day)))
    _ = client.post_call(Server.breakfast.take_back(march(day)))
    _ = client.post_call(Server.breakfast.switch_dish(march(day), :rolls))
    _ = client.post_call(Server.breakfast.give_up_all(march(day)))
    _ = client.post_call(Server.breakfast.take_back(march(day)))
    _ = client.post_call(Server.kitchen.tick_all(march(day), about.map(member => copy member.id)))
    _ = client.post_call(Server.kitchen.close(march(day), about.map(member => copy member.id)))
    _ = client.post_call(Server.kitchen.call_off(march(day)))
    _ = client.post_call(Server.kitchen.clear(march(day)))
    _ = client.post_call(Server.spares.undo_hand_out(march(day), :porridge, Seen.of(0)))
    for member in about {
      _ = client.post_call(Server.kitchen.mark(member.id, march(day), :waiting, :collected))
      _ = client.post_call(Server.kitchen.switch_dish(member.id, march(day), :rolls))
      _ = client.post_call(Server.breakfast.switch_dish(march(day), :rolls, person_id: member.id))
      _ = client.post_call(Server.overview.mine(person_id: member.id))
      _ = client.post_call(Server.orders.resume(person_id: member.id))
    }
  }
}

// Returns a volunteer, Ann, Bo and Cy, at the start of the third morning. So far none has come.
fn third_morning(bos_dish: Dish) -> (Cook, Person, Person, Person) {
  (cook, ann, bo, cy) = (volunteer(), regular("ann"), regular("bo", bos_dish), regular("cy"))
  cook.serve_twice()
  cook.start()
  (cook, ann, bo, cy)
}

fn Cook.ticks(self, member: Person) -> Reply {
  @client.post_call(Server.kitchen.mark(member.id, march(3), :waiting, :collected))
}

test "nobody else can tell which of two members missed, whatever their dishes" {
  set_time_limit(5m)
  bos_dish = each(Dish.porridge, Dish.rolls)
  two_worlds.run(play, worlds => {
    (cook, ann, bo, cy) = third_morning(bos_dish)

    // Whichever of Ann and Bo isn't ticked off misses a third time, and rests.
    _ = worlds.secretly_either(
      owner: cook.client,
      outsiders: [copy cy.client, anonymous()],
      () => cook.ticks(ann),
      () => cook.ticks(bo),
    )

    pry(cy, day: 3, about: [copy ann, copy bo])
    cook.close()
    pry(cy, day: 3, about: [copy ann, copy bo])
    expect cy.resume() fails _
    expect cy.client.send(Server.kitchen.mark(ann.id, march(3), :waiting, :collected)) fails _
  })
}

test "nobody else can tell who came late, or whose order is resting the next day" {
  set_time_limit(5m)
  two_worlds.run(play, worlds => {
    (cook, ann, bo, cy) = third_morning(bos_dish: :rolls)
    cook.close()
    _ = worlds.secretly_either(
      owner: cook.client,
      outsiders: [copy cy.client, anonymous()],
      () => cook.ticks(ann),
      () => cook.ticks(bo),
    )

    pry(cy, day: 3, about: [copy ann, copy bo])

    // Porridge is now cooked for Ann in one world, and rolls for Bo in the other.
    next_day()
    pry(cy, day: 4, about: [copy ann, copy bo])
    cook.start()
    pry(cy, day: 4, about: [copy ann, copy bo])
    cy.give_up(4)
  })
}

test "nobody else can tell which of a household missed, or that a relative's name is shared" {
  set_time_limit(5m)
  is_secret_a_name = each(false, true)
  two_worlds.run(play, worlds => {
    Cast { cook, ann, mina, dad, bo } = two_households()
    eun = bo.orders_for("Eun", :rolls)
    cook.serve_twice()
    cook.start()
    _ = worlds.secretly_either(
      owner: if is_secret_a_name { copy ann.client } else { copy cook.client },
      outsiders: [copy bo.client, anonymous()],
      () => if is_secret_a_name { mina.is_renamed("Eun") } else { cook.ticks(mina) },
      () => if is_secret_a_name { mina.is_renamed("Ara") } else { cook.ticks(dad) },
    )

    _ = bo.add("Ara")
    cook.close()
    pry(bo, day: 3, about: [copy mina, copy dad])
    next_day()
    eun.resume()
    pry(bo, day: 4, about: [copy mina, copy dad])
  })
}

fn Person.is_renamed(self, name: Str) -> Reply {
  @client.post_call(Server.household.rename(@id, Edit.of("Mina", Text(name))))
}

test "only volunteers can tell what a member's email address is" {
  set_time_limit(5m)
  two_worlds.run(play, worlds => {
    (admin, bo) = (signed_in("admin"), regular("bo"))
    cook = Cook { client: admin }
    for _ in 0..3 { cook.serve() }  // so that Bo has an order to resume
    _ = worlds.secretly_either(
      owner: admin,
      outsiders: [copy bo.client, anonymous()],
      () => admin.post_call(Server.people.invite("Ann", "ann@example.com", :member)),
      () => admin.post_call(Server.people.invite("Ann", "amy@example.com", :member)),
    )

    pry(bo, day: 4, about: [copy bo])
  })
}

test "only volunteers can tell that a name is shared" {
  set_time_limit(5m)
  two_worlds.run(play, worlds => {
    (admin, bo) = (signed_in("admin"), regular("bo"))
    cook = Cook { client: admin }
    for _ in 0..3 { cook.serve() }  // so that Bo has an order to resume
    _ = worlds.secretly_either(
      owner: admin,
      outsiders: [copy bo.client, anonymous()],
      () => admin.post_call(Server.people.invite("bo", "ann@example.com", :member)),
      () => admin.post_call(Server.people.invite("al", "ann@example.com", :member)),
    )

    pry(bo, day: 4, about: [copy bo])
    bo.rename("al")
    pry(bo, day: 4, about: [copy bo])
  })
}
