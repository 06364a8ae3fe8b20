// The people of a household, and their orders.
import tasks
import test_tabs { css }
import server/scenarios
import ./main { play }
import ./account { joined, signed_in }
import ./breakfast
import ./orders
import ./overview
import ./people
import ./reports
import ./scenes { Cast, march, next_day, regular, two_households, volunteer }
import ../share/menu { Choices }

with scenarios

const taken = "Someone in your household already has that name."

test "names differ within a household, including the member's and those of anyone removed" {
  play(() => {
    ann = regular("ann")
    (mina, dad) = (ann.add("Mina"), ann.add("Dad"))
    for name in ["ANN", "Mi na", "mi\u{200b}na"] {
      expect ann.add(name) fails e and e.message == taken
      expect ann.client.send(Server.household.rename(dad, Edit.of("Dad", Text(name)))) fails e
        and e.message == taken
    }

    expect ann.rename("M INA") fails e and e.message == taken
    ann.client.send(Server.household.remove(dad))
    expect ann.rename("dad") fails e and e.message.contains("Someone you removed")
    expect ann.client.send(Server.household.rename(mina, Edit.of("Mina", "Dad"))) fails e
      and e.message.contains("Someone you removed")
    expect ann.client.send(Server.household.rename(dad, Edit.of("Dad", "Pa"))) fails e
      and e.message == "That person has been removed from your household."

    // Anyone may respell their own name, and another household's don't matter.
    ann.rename("Ann")
    _ = ann.client.send(Server.household.rename(mina, Edit.of("Mina", "Mi Na")))
    _ = regular("bo").add("Mina")
    expect ann.relatives() == ["Mi Na"]
  })
}

test "a removed person's name brings them back, within the eight" {
  play(() => {
    ann = regular("ann")
    dad = ann.add("Dad")
    ann.client.send(Server.household.remove(dad))
    children = List.filled_by(8, i => ann.add("Child {i}"))
    expect not children.has(dad)
    expect ann.add(each("Dad", "Mum")) fails e and e.message == "You can add up to eight people."
    ann.client.send(Server.household.remove(children[0]))
    expect ann.add("D AD") == dad
    expect ann.relatives() == List.filled_by(7, i => "Child {i + 1}") + ["D AD"]
  })
}

test "of requests that race for one name or for the last place, just one is accepted" {
  play(() => {
    ann = regular("ann")
    (others, names) = each((0, ["Mina", "mi na"]), (7, ["Mina", "Dad"]))
    for i in 0..others { _ = ann.add("Child {i}") }
    attempts = names.map(name => ann.client.new_call(Server.household.add(Text(name))))
    replies = simulate(only: [], () => tasks.map_index(attempts.size, i => attempts[i].send()))
    expect replies.map(reply => reply.status()).sorted() == [200, 400]
    expect ann.relatives().size == others + 1
  })
}

// ## Their orders

test "each person is in the count, whether or not their member has an order" {
  play(() => {
    Cast { cook, ann, .. } = two_households()
    expect cook.cooked() == [2, 2] and cook.spare() == [0, 0]
    ann.order(List.filled(7, none))
    expect cook.cooked() == [1, 2]
    cook.start()
    expect cook.cooked() == [1, 2] and cook.spare() == [0, 0]
  })
}

test "each order rests on its own misses, and is resumed alone" {
  play(() => {
    Cast { cook, ann, mina, dad, bo } = two_households()
    for _ in 0..3 { cook.serve([copy ann, copy bo]) }
    expect [ann, mina, dad].map(it => it.overview().missed.size) == [0, 3, 3]
    expect cook.cooked() == [1, 1]
    expect ann.resume() fails _
    mina.resume()
    expect cook.cooked() == [1, 2]
    expect [ann, mina, dad].map(it => it.overview().is_resting) == [false, false, true]
  })
}

test "disabling a member leaves their household out of the counts that aren't fixed" {
  play(() => {
    Cast { cook, ann, .. } = two_households()
    cook.start()
    cook.client.send(Server.people.set_disabled(ann.id, true))
    expect cook.sheet().lines.size == 4 and cook.cooked() == [2, 2]
    cook.close()
    next_day()
    expect cook.cooked() == [0, 1]
    cook.client.send(Server.people.set_disabled(ann.id, false))
    expect cook.cooked() == [2, 2]
  })
}

test "a removed person leaves the past as it was, and comes back as they were" {
  play(() => {
    Cast { cook, ann, mina, dad, bo } = two_households()
    for _ in 0..3 { cook.serve([copy ann, copy mina, copy bo]) }
    wednesday = cook.on(3).sheet()
    dad.remove()
    expect cook.client.send(Server.reports.orders()).map(it => copy it.name).sorted()
      == ["Ann", "Bo", "Mina"]
    expect cook.on(3).sheet() == wednesday
    expect dad.resume() fails e and e.message.contains("has been removed")
    expect dad.order(List.filled(7, none)) fails e and e.message.contains("has been removed")

    expect ann.add("Dad") == dad.id
    expect dad.overview().is_resting and dad.overview().missed == [march(1), march(2), march(3)]
    expect ann.client.send(Server.orders.mine(person_id: dad.id)).week
      == List.filled(7, some(:porridge))
    for i in 0..6 { _ = ann.add("Child {i}") }
    expect ann.add("Child 6") fails e and e.message == "You can add up to eight people."

    cook.start()
    mina.remove()
    cook.tick(mina)
    cook.close()
    next_day()
    expect cook.cooked() == [1, 1]
  })
}

test "a removed person has nothing to give up, and what they gave up before is still spare" {
  play(() => {
    Cast { cook, mina, dad, .. } = two_households()
    mina.give_up(1)
    mina.remove()
    dad.remove()
    expect dad.give_up(1) fails e and e.message == "You have no portion to give up today."
    expect cook.cooked() == [1, 2] and cook.spare() == [0, 1]
  })
}

test "a member who has no order adds someone, orders for her, renames her and removes her"
    with test_tabs {
  play(() => {
    (cook, tab) = (volunteer(), joined("ann").open_tab("/"))
    tab.click("Household")
    expect tab.is_visible("You haven't added anyone.")
    tab.type("Name of someone to add", "ANN")
    tab.click("Add this person")
    expect tab.is_visible(taken)
    tab.type("Name of someone to add", "Mina")
    tab.click("Add this person")
    expect tab.texts(css("h1")) == ["Mina's standing order"]
    tab.click("Monday: Seaweed rolls")
    tab.type(css("form input"), "No sesame")
    tab.click("Save this order")
    expect cook.sheet().lines.map(it => "{it.name} {it.dish.name} {it.note}")
      == ["Mina rolls No sesame"]

    tab.click("Actions: Mina")
    tab.click("Rename")
    tab.type("Their name", "Minah")
    tab.click("Save this name")
    expect tab.texts(css(".relatives b")) == ["Minah"]
    tab.click("My order")
    expect tab.attribute("Monday: None", "aria-pressed") == "true"
    tab.click("Household")
    tab.click("Their order: Minah")
    expect tab.attribute("Monday: Seaweed rolls", "aria-pressed") == "true"
    tab.back()
    tab.click("Actions: Minah")
    tab.click("Remove")
    tab.click("Remove them")
    expect tab.is_visible("You haven't added anyone.") and cook.cooked() == [0, 0]
  })
}

test "nobody else can see or change a relative, or tell them from someone who doesn't exist"
    with test_tabs {
  play(() => {
    Cast { cook, ann, bo, .. } = two_households()
    mina = bo.orders_for("Mina", :porridge)
    for _ in 0..3 { cook.serve([copy ann, copy bo]) }
    (client, id) =
      (each(copy ann.client, copy cook.client), each(copy mina.id, copy bo.id, "nobody"))
    saved = bo.client.send(Server.orders.mine(person_id: mina.id))
    replies = [
      client.post_call(Server.overview.mine(person_id: id)),
      client.post_call(Server.orders.mine(person_id: id)),
      client.post_call(Server.orders.save(Edit.of(saved, Choices {}), person_id: id)),
      client.post_call(Server.orders.resume(person_id: id)),
      client.post_call(Server.breakfast.give_up(march(4), person_id: id)),
      client.post_call(Server.breakfast.take_back(march(4), person_id: id)),
      client.post_call(Server.breakfast.switch_dish(march(4), :porridge, person_id: id)),
      client.post_call(Server.household.rename(id, Edit.of("Mina", "Mi"))),
      client.post_call(Server.household.remove(id)),
    ]

    for reply in replies { expect reply.status() == 404 }
    expect client.open_tab("/household/{id}").is_visible("There's nothing here.")
    expect mina.overview().is_resting and bo.relatives() == ["Mina"]
  })
}

test "the link to the household leaves room for the others, at any width" with test_tabs {
  set_time_limit(5m)
  play(() => {
    tab = signed_in("admin").open_tab("/household")
    for width in [390, 760, 780, 1024, 1240, 1260] {
      tab.resize(width, 800)
      boxes = tab.bounding_boxes(css(".shell > header a"))
      for i, box in boxes {
        expect box.x + box.width <= F64(width) and not boxes[..i].any(it => it.overlaps(box))
      }

      expect not tab.overflows_horizontally(css(".shell > header"))
    }
  })
}
