import test_tabs { css }
import time
import server/scenarios { becomes_true, move_clock }
import ./main { play }
import ./scenes { march, next_day, regular, set_up, volunteer }

with scenarios

test "a skipped day isn't cooked, and is neither a miss nor a fresh start" {
  play(() => {
    (cook, ann) = (volunteer(), regular("ann"))
    ann.client.send(Server.away.add(Span { first: march(3), last: march(4) }))
    var cooked = List<Int>()
    for _ in 1..=6 {
      cooked.push(cook.cooked()[0])
      cook.serve()
    }

    expect cooked == [1, 1, 0, 0, 1, 0]
  })
}

test "days away have to be after today, in order, and within a year" {
  play(() => {
    ann = regular("ann")
    next_day()
    (first, last, refusal) = each(
      (march(1), march(5), "That day has already passed."),
      (march(2), march(5), "Start from tomorrow. For today, give up your portion instead."),
      (march(5), march(4), "The last day can't be before the first."),
      (
        march(5),
        time.Date { year: 9999, month: 12, day: 31 },
        "Choose days within the coming year.",
      ),
    )

    expect ann.client.send(Server.away.add(Span { first, last })) fails e and e.message == refusal
  })
}

test "a day can't be skipped once its morning has started, even if it's tomorrow's" {
  play(() => {
    (cook, ann) = (volunteer(), regular("ann"))
    move_clock(12h)  // It's now dawn on Tuesday in Seoul, and still Monday in Toronto.
    cook.start()
    set_up(church => church.time_zone = "America/Toronto")
    expect ann.client.send(Server.away.add(Span { first: march(2), last: march(5) })) fails e
      and e.message == "That morning has already been started."
    ann.client.send(Server.away.add(Span { first: march(3), last: march(5) }))
  })
}

test "the week ahead doesn't call a morning closed because it has begun" with test_tabs {
  play(() => {
    (cook, ann, bo) = (volunteer(), regular("ann"), regular("bo"))
    move_clock(12h)
    bo.give_up(2)
    cook.start()
    cy = regular("cy")
    set_up(church => church.time_zone = "America/Toronto")
    tomorrow =
      [ann, bo, cy].map(it => copy it.client.open_tab("/").texts(css(".coming-up li small"))[0])
    expect tomorrow == ["Waiting", "Given up", "Nothing is cooked for you"]
  })
}

test "a member skips a day, goes away for longer, and comes after all" with test_tabs {
  play(() => {
    (cook, ann) = (volunteer(), regular("ann"))
    ann.order([:porridge, :rolls, none, :porridge, none, none, none])
    tab = ann.client.open_tab("/")
    expect tab.texts(css(".coming-up time"))
      == ["Tuesday, Mar 2", "Thursday, Mar 4", "Monday, Mar 8"]
    tab.click("Skip: Tuesday, Mar 2")
    tab.click("Going away?")
    tab.type("First day", "2027-03-06")
    tab.type("Last day", "2027-03-20")
    tab.click("Skip these days")
    expect tab.texts(css(".coming-up li small")) == ["You're away", "Rice porridge", "You're away"]
    expect tab.texts(css(".away span")) == ["Away: Mar 2", "Away: Mar 6 to Mar 20"]

    tab.click("I'll come: Monday, Mar 8")
    tab.click("Cancel: Mar 9 to Mar 20")
    expect tab.texts(css(".away span")) == ["Away: Mar 2", "Away: Mar 6 to Mar 7"]

    next_day()
    expect becomes_true(10s, () => tab.is_visible("You're away today")) and cook.cooked() == [0, 0]
    tab.click("I'm coming after all")
    expect cook.cooked() == [0, 1]
  })
}
