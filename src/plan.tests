import test_tabs { css, open_tab }
import server/scenarios
import ./away
import ./main { play }
import ./scenes { march, next_day, regular, two_households, volunteer }

with scenarios

fn days(first: Int, last: Int) -> Span { Span { first: march(first), last: march(last) } }

test "the plan counts each day's orders, but not those resting or away" with test_tabs {
  play(() => {
    (cook, ann, bo, _) = (volunteer(), regular("ann"), regular("bo", :rolls), regular("cy"))
    for _ in 0..3 { cook.serve([copy ann, copy bo]) }
    regular("di").order([none, none, none, none, :rolls, :porridge, none])
    ann.client.send(Server.away.add(days(5, 5)))
    bo.give_up(4)
    tab = cook.client.open_tab("/kitchen/plan")
    expect tab.count(css("tbody tr")) == 14
    expect tab.texts(css("tbody td"))[..12].chunks(4).map(row => row.join(" | "))
      == ["Thursday, Mar 4 | 1 | 1 | 2", "Friday, Mar 5 | 0 | 2 | 2", "Saturday, Mar 6 | 2 | 1 | 3"]

    tab.click("Friday, Mar 5")
    expect tab.texts(css(".tiles strong")) == ["bo", "di"]
      and not tab.is_visible("Start the morning")
  })
}

test "a volunteer closes the kitchen, everyone is told why, and it reopens" with test_tabs {
  play(() => {
    (cook, ann) = (volunteer(), regular("ann"))
    tab = cook.client.open_tab("/kitchen/plan")
    tab.click("Close the kitchen")
    tab.type("Last day", "2027-03-03")
    tab.type("Reason, which visitors also see", "Spring retreat")
    tab.click("Close on these days")
    expect tab.texts(css("tbody .badge")) == ["Closed", "Closed", "Closed"]
    expect tab.has_text(css(".closures li"), "Spring retreat")
    expect cook.start() fails e and e.message == "The kitchen is closed that day."
    expect ann.give_up(1) fails _

    home = ann.client.open_tab("/")
    expect home.is_visible("The kitchen is closed today") and home.is_visible("Spring retreat")
    door = open_tab("/spare")
    expect door.is_visible("No breakfast today") and door.is_visible("Spring retreat")

    tab.click("Reopen: Mar 1 to Mar 3")
    expect tab.is_visible("No closures are planned.") and cook.cooked() == [1, 0]
  })
}

test "a closure inside another splits it, and reopening that opens its days" with test_tabs {
  play(() => {
    cook = two_households().cook
    cook.client.send(Server.plan.close_kitchen(days(2, 6), "Retreat"))
    cook.client.send(Server.plan.close_kitchen(days(3, 4), "Repairs"))
    tab = cook.client.open_tab("/kitchen/plan")
    closures = css(".closures li div")
    expect tab.texts(closures)
      == ["Mar 2 Retreat", "Mar 3 to Mar 4 Repairs", "Mar 5 to Mar 6 Retreat"]

    tab.click("Reopen: Mar 3 to Mar 4")
    expect tab.texts(closures) == ["Mar 2 Retreat", "Mar 5 to Mar 6 Retreat"]
    expect cook.client.send(Server.plan.ahead()).days[1..6].map(day => (day.is_open, day.total))
      == [(false, 0), (true, 4), (true, 4), (false, 0), (false, 0)]
  })
}

test "a closed day is neither a miss nor a fresh start" {
  play(() => {
    (cook, _) = (volunteer(), regular("ann"))
    cook.client.send(Server.plan.close_kitchen(days(3, 4), ""))
    cook.serve_twice()
    for _ in 0..2 { next_day() }
    expect cook.cooked() == [1, 0]
    cook.serve()
    expect cook.cooked() == [0, 0]
  })
}

test "only a volunteer closes the kitchen, and not for a day that's past or started" {
  play(() => {
    (cook, ann) = (volunteer(), regular("ann"))
    cook.serve()
    cook.start()
    expect ann.client.send(Server.plan.close_kitchen(days(5, 5), "")) fails e
      and e.kind is :forbidden
    expect cook.client.send(Server.plan.close_kitchen(days(1, 1), "")) fails e
      and e.message == "That day has already passed."
    expect cook.client.send(Server.plan.close_kitchen(days(2, 5), "")) fails e
      and e.message.contains("has been started")
    expect cook.client.send(Server.plan.ahead()).closures.is_empty()
  })
}
