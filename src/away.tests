import test_tabs { css, role }
import time
import server/scenarios { becomes_true, move_clock }
import ./main { play }
import ./people
import ./plan
import ./scenes { Cast, Cook, march, next_day, regular, set_up, two_households, volunteer }

with scenarios

test "a skipped day isn't cooked, and is neither a miss nor a fresh start" {
  play(() => {
    (cook, ann) = (volunteer(), regular("ann"))
    ann.client.send(Server.away.add(Span { first: march(3), last: march(4) }))
    var cooked = List<Int>()
    for _ in 1..=6 {
      cooked.push(cook.cooked()[0])
      cook.serve()
    }

    expect cooked == [1, 1, 0, 0, 1, 0]
  })
}

test "days away have to be after today, in order, and within a year" {
  play(() => {
    ann = regular("ann")
    next_day()
    (first, last, refusal) = each(
      (march(1), march(5), "That day has already passed."),
      (march(2), march(5), "Start from tomorrow. For today, give up your portion instead."),
      (march(5), march(4), "The last day can't be before the first."),
      (
        march(5),
        time.Date { year: 9999, month: 12, day: 31 },
        "Choose days within the coming year.",
      ),
    )

    expect ann.client.send(Server.away.add(Span { first, last })) fails e and e.message == refusal
  })
}

test "a day can't be skipped once its morning has started, even if it's tomorrow's" {
  play(() => {
    (cook, ann) = (volunteer(), regular("ann"))
    move_clock(12h)  // It's now dawn on Tuesday in Seoul, and still Monday in Toronto.
    cook.start()
    set_up(church => church.time_zone = "America/Toronto")
    expect ann.client.send(Server.away.add(Span { first: march(2), last: march(5) })) fails e
      and e.message == "That morning has already been started."
    ann.client.send(Server.away.add(Span { first: march(3), last: march(5) }))
  })
}

test "the week ahead doesn't call a morning closed because it has begun" with test_tabs {
  play(() => {
    (cook, ann, bo) = (volunteer(), regular("ann"), regular("bo"))
    move_clock(12h)
    bo.give_up(2)
    cook.start()
    cy = regular("cy")
    set_up(church => church.time_zone = "America/Toronto")
    tomorrow =
      [ann, bo, cy].map(it => copy it.client.open_tab("/").texts(css(".coming-up li small"))[0])
    expect tomorrow == ["Waiting", "Given up", "Nothing is cooked for you"]
  })
}

test "a member skips a day, goes away for longer, and comes after all" with test_tabs {
  play(() => {
    (cook, ann) = (volunteer(), regular("ann"))
    ann.order([:porridge, :rolls, none, :porridge, none, none, none])
    tab = ann.client.open_tab("/")
    expect tab.texts(css(".coming-up time"))
      == ["Tuesday, Mar 2", "Thursday, Mar 4", "Monday, Mar 8"]
    tab.click("Skip: Tuesday, Mar 2")
    tab.click("Going away?")
    expect tab.count(css("input[type=checkbox]")) == 0
    tab.type("First day", "2027-03-06")
    tab.type("Last day", "2027-03-20")
    tab.click("Skip these days")
    expect tab.texts(css(".coming-up li small")) == ["You're away", "Rice porridge", "You're away"]
    expect tab.texts(css(".away span")) == ["Away: Mar 2", "Away: Mar 6 to Mar 20"]

    tab.click("I'll come: Monday, Mar 8")
    tab.click("Cancel: Mar 9 to Mar 20")
    expect tab.texts(css(".away span")) == ["Away: Mar 2", "Away: Mar 6 to Mar 7"]

    next_day()
    expect becomes_true(10s, () => tab.is_visible("You're away today")) and cook.cooked() == [0, 0]
    tab.click("I'm coming after all")
    expect cook.cooked() == [0, 1]
  })
}

// Gives the porridge and the rolls for Tuesday, Wednesday and Thursday.
fn Cook.next_counts(self) -> List<(Int, Int)> {
  @client.send(Server.plan.ahead()).days[1..4].map(day => (day.porridge, day.rolls))
}

test "a member chooses who's going, and can skip or cancel for each person alone" with test_tabs {
  play(() => {
    Cast { cook, ann, .. } = two_households()
    tab = ann.client.open_tab("/")
    tab.click("Going away?")
    boxes = ["Ann", "Dad", "Mina"].map(name => role(:checkbox, name))
    expect boxes.all(box => tab.is_checked(box))
    for box in boxes { tab.click(box) }
    tab.type("Last day", "2027-03-03")
    tab.click("Skip these days")
    expect tab.is_visible("Choose who's going.")
    for i in [0, 2] { tab.click(boxes[i]) }
    tab.click("Skip these days")
    expect cook.next_counts() == [(1, 1), (1, 1), (2, 2)]
    expect tab.texts(css(".away span"))
      == ["Away: Ann, Mar 2 to Mar 3", "Away: Mina, Mar 2 to Mar 3"]

    tab.click("Cancel: Ann, Mar 2 to Mar 3")
    tab.click(role(:tab, "Mina"))
    tab.click("They'll come: Mina, Wednesday, Mar 3")
    tab.click(role(:tab, "Dad"))
    tab.click("Skip: Dad, Thursday, Mar 4")
    expect cook.next_counts() == [(2, 1), (2, 2), (1, 2)]

    next_day()
    expect becomes_true(10s, () => tab.is_visible("Away today"))
    tab.click("Coming after all: Mina")
    expect cook.cooked() == [2, 2]
  })
}

test "nobody goes away if one of those chosen is removed, or is someone else's" {
  play(() => {
    Cast { cook, ann, mina, dad, bo } = two_households()
    dad.remove()
    (other, tuesday) = (each(copy dad.id, copy bo.id), Span { first: march(2), last: march(2) })
    expect ann.client.send(Server.away.add(tuesday, going: [copy mina.id, copy other])) fails _
    expect ann.client.send(Server.away.cancel(tuesday, person_id: other)) fails _
    expect cook.next_counts()[0] == (1, 2)
  })
}

test "nothing is planned for a disabled member's household, whether or not they're away" {
  play(() => {
    Cast { cook, ann, mina, .. } = two_households()
    span = Span { first: march(2), last: march(3) }
    ann.client.send(Server.away.add(span, going: [copy ann.id, copy mina.id]))
    cook.start()
    cook.client.send(Server.people.set_disabled(ann.id, true))
    expect cook.sheet().lines.size == 4 and cook.next_counts() == [(0, 1), (0, 1), (0, 1)]
  })
}

test "naming someone many times is the same as naming them once" {
  play(() => {
    Cast { cook, ann, mina, .. } = two_households()
    tuesday = Span { first: march(2), last: march(2) }
    ann.client.send(Server.away.add(tuesday, going: List.filled(1000, mina.id)))
    expect mina.overview().away == [tuesday] and cook.next_counts() == [(2, 1), (2, 2), (2, 2)]
  })
}
