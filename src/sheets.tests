// The volunteers' screen for a morning.
import test_tabs { BrowserTab, css }
import server/scenarios { becomes_true, move_clock, wait }
import ./account { signed_in }
import ./main { play }
import ./morning { Stage }
import ./orders
import ./record { Entry }
import ./scenes {
  Cast, Cook, Pair, figures, march, next_day, pair_on_wednesday, regular, set_up, spares_at_door,
  tiles, two_households, volunteer,
}
import ./spares

with scenarios, test_tabs

test "a volunteer starts a morning, ticks people off and closes it" {
  play(() => {
    _ = (regular("cy"), regular("ann"), regular("di"), regular("bo", :rolls))
    tab = volunteer().client.open_tab("/kitchen")
    expect tab.is_visible("Monday, March 1, 2027")
    expect (figures(tab, :porridge), figures(tab, :rolls)) == (["3"], ["1"])
    expect tab.texts(css(".tiles strong")) == ["ann", "bo", "cy", "di"]
    expect tab.is_disabled("ann")

    tab.click("Start the morning")
    tab.click("ann")
    tab.click("Not coming: di")
    expect tab.is_visible("2 still to collect")
    expect figures(tab, :porridge) == ["3", "1", "0", "1"]

    tab.click("Close the morning")
    expect tab.is_visible("bo and cy will be marked as missed, and those 2 portions become spare.")
    tab.click("Close it")
    expect (figures(tab, :porridge), figures(tab, :rolls))
      == (["3", "1", "0", "2"], ["1", "0", "0", "1"])
    tab.click("Show the list")
    expect tab.texts(css("[data-outcome=missed] strong")) == ["bo", "cy"]
  })
}

test "the cooks are told to start the morning before they cook, in both languages" {
  play(() => {
    tab = volunteer().client.open_tab("/kitchen")
    tab.click("Korean")
    expect tab.texts(css("main header button")) == ["수량 확정하고 시작"]
    expect tab.has_text(css("hgroup p"), "조리하기 전에 “수량 확정하고 시작” 버튼을 눌러 주세요.")
    tab.click("English")
    expect tab.texts(css("main header button")) == ["Start the morning"]
    expect tab.has_text(css("hgroup p"), "Press “Start the morning” before you cook.")
  })
}

test "wherever a morning can be started, the line under the date names that button" {
  play(() => {
    tab = volunteer().client.open_tab("/kitchen")
    if each(true, false) { tab.click("Korean") }
    start_button = tab.texts(css("main header button")).join("")
    tab.visit(each("/kitchen", "/kitchen/mornings/2027-03-01", "/kitchen/mornings/2027-03-02"))
    expect tab.has_text(css("hgroup p"), start_button)
      == (tab.count(css("main header button")) == 1)
  })
}

test "a volunteer finds a name, and undoes a wrong tick" {
  play(() => {
    (cook, ann, _) = (volunteer(), regular("ann"), regular("bo"))
    cook.start()
    tab = cook.client.open_tab("/kitchen")
    tab.type("Find a name", "AN")
    expect tab.texts(css(".tiles strong")) == ["ann"]
    tab.click("ann")
    expect cook.outcome(ann) == :collected
    wait(1s)
    tab.click("ann")
    expect cook.outcome(ann) == :waiting
    tab.type("Find a name", "zed")
    expect tab.is_visible("Nobody on the list has that name.")
  })
}

test "the list shows another volunteer's ticks, and who is close to resting" {
  play(() => {
    (cook, ann, bo) = (volunteer(), regular("ann"), regular("bo"))
    cook.serve([bo])
    cook.serve()
    tab = volunteer("wu").client.open_tab("/kitchen/mornings/2027-03-04")
    expect tab.texts(css(".tiles .badge")) == ["Missed 2 in a row", "Missed last time"]
    tab.click("Today")
    cook.start()
    cook.tick(bo)
    expect becomes_true(5s, () => tab.is_visible("1 still to collect"))
    expect tab.count(css(".tiles .badge")) == 0
    cook.close()
    expect becomes_true(5s, () => tab.is_visible("Show the list"))
    tab.click("Show the list")
    expect tab.texts(css(".tiles .badge")) == ["Resting"]
    expect cook.outcome(ann) == :missed
  })
}

test "a morning that was left open comes first, and can be called off" {
  play(() => {
    cook = volunteer()
    cook.start()
    next_day()
    tab = cook.client.open_tab("/kitchen")
    expect tab.has_text(css(".alert"), "This morning was left open.")
    expect tab.is_visible("There are no orders for this morning.")
    tab.click("Call off")
    tab.click("Call it off")
    expect tab.is_visible("Tuesday, March 2, 2027") and tab.is_visible("Start the morning")
  })
}

// ## Households

test "a household is listed together, with its member first, and says whose it is" {
  play(() => {
    Cast { cook, ann, .. } = two_households()
    tab = cook.client.open_tab("/kitchen")
    expect (figures(tab, :porridge), figures(tab, :rolls)) == (["2"], ["2"])
    expect tiles(tab) == ["Ann", "Dad", "Mina", "Bo"] and not tab.screen().contains("@")
    expect tab.texts(css(".comes-with")) == ["with Ann", "with Ann"]

    _ = ann.orders_for("Abe", :rolls)
    tab.click("Orders")
    expect tab.texts(css(".who :is(b, .comes-with)"))
      == ["Ann", "Abe", "with Ann", "Dad", "with Ann", "Mina", "with Ann", "Bo"]
    ann.order(List.filled(7, none))
    tab.click("Today")
    expect tiles(tab) == ["Abe", "Dad", "Mina", "Bo"]
    tab.click("Korean")
    expect tab.texts(css(".comes-with")) == List.filled(3, "Ann 님 가족")
  })
}

test "the households of two members who have the same name aren't mixed" {
  play(() => {
    Cast { cook, bo, .. } = two_households()
    bo.rename("Ann")
    _ = bo.orders_for("Eun", :rolls)
    listed = tiles(cook.client.open_tab("/kitchen")).join(" ")
    expect listed is "Ann Dad Mina Ann Eun" | "Ann Eun Ann Dad Mina"
  })
}

test "any of a household's names finds all of it, whatever the spaces" {
  play(() => {
    Cast { cook, ann, mina, bo, .. } = two_households()
    _ = bo.add("김 영희")
    bo.orders_for("Eun", :rolls).remove()
    cook.start()
    mina.remove()
    ann.rename("Ann Lee")
    tab = cook.client.open_tab("/kitchen")
    for (typed, found) in [
      ("mi na", "Ann Lee, Dad, Mina"),
      ("annlee", "Ann Lee, Dad, Mina"),
      ("김\u{200b}영\u{3000}희", "Bo"),
      ("Eun", ""),
      ("dadmina", ""),
      (" ", "Ann Lee, Dad, Mina, Bo"),
    ] {
      tab.type("Find a name", typed)
      expect tiles(tab).join(", ") == found
    }
  })
}

test "one press ticks off those of a household who are waiting, and each can be undone" {
  play(() => {
    Cast { cook, ann, mina, dad, bo } = two_households()
    tab = cook.client.open_tab("/kitchen")
    expect not tab.screen().contains("Tick all")
    mina.give_up(1)
    tab.click("Start the morning")
    tab.click("Tick all: Ann and Dad (with Ann)")
    expect [ann, dad, mina, bo].map(it => cook.outcome(it))
      == [:collected, :collected, :given_up, :waiting]
    expect spares_at_door() == [0, 1]
    tab.click("Dad (with Ann)")
    expect [ann, dad].map(it => cook.outcome(it)) == [:collected, :waiting]
    expect not tab.screen().contains("Tick all")
  })
}

test "ticking all is refused on a screen that's out of date" {
  play(() => {
    Cast { cook, ann, mina, dad, .. } = two_households()
    cook.start()
    tab = cook.client.open_tab("/kitchen")
    tab.set_network(:late_request(2s))
    tab.click("Tick all: Ann, Dad (with Ann), and Mina (with Ann)")
    mina.give_up(1)
    wait(10s)
    expect tab.is_visible("That portion has already been given up.")
    expect [ann, dad, mina].map(it => cook.outcome(it)) == [:waiting, :waiting, :given_up]
  })
}

test "while serving, a phone shows the search and the first tile, and a tick moves no tile" {
  set_time_limit(5m)
  play(() => {
    Cast { cook, ann, .. } = two_households()
    for i in 0..6 { _ = ann.orders_for("Yun {i}", :rolls) }
    cook.start()
    if each(false, true) { next_day() }  // A morning that's left open has a warning too.

    // A coordinator who hasn't chosen the settings is told so, above everything else.
    tab = signed_in("admin").open_tab("/kitchen")
    is_korean = each(false, true)
    if is_korean { tab.click("Korean") }
    tab.resize(390, 800)
    fold = tab.bounding_box(css(".shell > header nav")).y  // The links are along the bottom.
    places = tab.bounding_boxes(css(".tiles [data-outcome]"))
    for box in [tab.bounding_box(css("input[type=search]")), places[0]] {
      expect 0 < box.y and box.y + box.height <= fold < 800
    }

    tab.click(css(".household header button"))
    expect tab.count(css("[data-outcome=collected]")) == 9
    expect tab.bounding_boxes(css(".tiles [data-outcome]")) == places

    tab.click(if is_korean { "수량과 여분" } else { "Counts and spares" })
    expect becomes_true(5s, () => 0 <= tab.bounding_box(css("[data-dish=porridge]")).y < 400)
  })
}

// ## Who missed

fn is_folded(tab: BrowserTab) -> Bool {
  screen = tab.screen()
  tab.is_visible("Show the list")
    and not ["Ann", "Bo", "Missed", "Resting"].any(word => screen.contains(word))
}

test "closing folds the list on every screen, and it opens only where it's asked for" {
  play(() => {
    Pair { cook, bo, .. } = pair_on_wednesday()
    cook.start()
    cook.tick(bo)
    (first, second) =
      (cook.client.open_tab("/kitchen"), volunteer("wu").client.open_tab("/kitchen"))
    first.click("Close the morning")
    expect first.is_visible("Ann will be marked as missed, and that portion becomes spare.")
    first.click("Close it")
    wait(5s)
    for tab in [copy first, copy second] {
      expect is_folded(tab) and figures(tab, :porridge) == ["1", "0", "0", "1"]
    }

    first.click("Show the list")
    expect first.texts(css("[data-outcome=missed] :is(strong, b, .badge)"))
      == ["Ann", "Missed", "Resting"]
    wait(5s)
    expect is_folded(second)

    first.click("Hand out a spare: Rice porridge")
    expect is_folded(first) and figures(first, :porridge) == ["1", "0", "1", "0"]
    first.click("Clear the counter")
    first.click("Clear it")
    wait(5s)
    expect second.is_visible("This morning is over.") and is_folded(first) and is_folded(second)
  })
}

test "a tick is corrected on the opened list, which has to be asked for on a later day too" {
  play(() => {
    Pair { cook, bo, .. } = pair_on_wednesday()
    cook.start()
    cook.close()
    tab = cook.client.open_tab("/kitchen/mornings/2027-03-03")
    tab.click("Show the list")
    tab.type("Find a name", "Bo")
    tab.click("Bo")
    expect cook.outcome(bo) == :collected and tab.is_visible("Hide the list")
    tab.reload()
    expect is_folded(tab)

    next_day()
    later = cook.client.open_tab("/kitchen/mornings/2027-03-03")
    expect is_folded(later)
    later.click("Show the list")
    expect later.texts(css("[data-outcome=missed] strong")) == ["Ann"]
  })
}

test "a closed morning's list stays folded overnight, and begins folded whenever it's come back to" {
  play(() => {
    Cast { cook, ann, mina, dad, bo } = two_households()
    tab = cook.client.open_tab("/kitchen/mornings/2027-03-01")
    cook.serve([ann, mina, dad])
    wait(5s)
    expect is_folded(tab)
    tab.reload()
    expect is_folded(tab)

    tab.click("Show the list")
    expect tab.texts(css("[data-outcome=missed] :is(strong, b)")) == ["Bo", "Missed"]
    tab.click("Bo")
    expect bo.overview().missed.is_empty()
    tab.click("History")
    tab.click("Monday, March 1, 2027")
    expect is_folded(tab)

    tab.click("Show the list")
    tab.click("Today")
    tab.back()
    expect tab.is_visible("Monday, March 1, 2027") and is_folded(tab)
  })
}

test "a called-off morning's list isn't folded, and shows no earlier misses on any day" {
  play(() => {
    Cast { cook, ann, mina, dad, .. } = two_households()
    cook.serve([ann, mina, dad])
    tab = cook.client.open_tab("/kitchen/mornings/2027-03-02")
    cook.start()
    cook.call_off()
    for _ in 0..2 {
      wait(5s)
      expect tiles(tab) == ["Ann", "Dad", "Mina", "Bo"] and not tab.screen().contains("Missed")
      next_day()
    }
  })
}

test "the list folds as soon as a spare is asked for, even if the server can't be reached" {
  play(() => {
    cook = pair_on_wednesday().cook
    cook.start()
    cook.close()
    tab = cook.client.open_tab("/kitchen")
    tab.click("Show the list")
    tab.set_network(:offline)
    tab.click("Hand out a spare: Rice porridge")
    expect is_folded(tab)
  })
}

test "the question at closing goes away if another volunteer closes first" {
  play(() => {
    cook = pair_on_wednesday().cook
    cook.start()
    tab = volunteer("wu").client.open_tab("/kitchen")
    tab.click("Close the morning")
    cook.close()
    expect becomes_true(5s, () => is_folded(tab))
  })
}

test "if the time zone moves today back, the later list stays folded, and only it is corrected" {
  play(() => {
    cook = pair_on_wednesday().cook
    cook.start()
    cook.close()
    move_clock(12h)  // It's now dawn on Thursday in Seoul, and still Wednesday in Toronto.
    cook.start()
    cook.close()
    set_up(church => church.time_zone = "America/Toronto")

    tab = cook.client.open_tab("/kitchen")
    expect is_folded(tab) and not tab.is_visible("One more: Rice porridge")
    tab.click("Hand out a spare: Rice porridge")
    expect figures(tab, :porridge) == ["1", "0", "1", "0"]
    tab.visit("/kitchen/mornings/2027-03-04")
    expect is_folded(tab) and not tab.is_visible("Hand out a spare: Rice porridge")
    tab.click("One more: Rice porridge")
    expect figures(tab, :porridge) == ["1", "0", "0", "1"]
  })
}

test "before the start, today's list shows no misses, though other screens do" {
  play(() => {
    tab = pair_on_wednesday().cook.client.open_tab("/kitchen")
    expect tab.texts(css(".tiles strong")) == ["Ann", "Bo"] and not tab.screen().contains("Missed")
    tab.visit("/kitchen/orders")
    expect tab.texts(css("tbody .badge")) == ["Missed 2 in a row", "Active"]
    tab.visit("/kitchen/mornings/2027-03-02")
    tab.click("Show the list")
    expect tab.texts(css("[data-outcome=missed] :is(strong, b, .badge)"))
      == ["Ann", "Missed", "Missed 2 in a row"]
    tab.visit("/kitchen/mornings/2027-03-04")
    expect tab.texts(css(".tiles .badge")) == ["Missed 2 in a row"]
  })
}

// What may be done on the screen that's watched, or by a volunteer at another.
type Deed = shows | hides | hands_out | reloads | adds_one | ticks_bo | other_hands_out

// Some are done before the start, some while serving, and some after each step of the ending.
data Wednesday { has_date_in_address: Bool, is_called_off: Bool, deeds: [[Deed; 4]; 4] }

// Does the deed if the screen offers it.
fn attempt(deed: Deed, tab: BrowserTab, other: Cook, edit is_asked_for: Bool) {
  label = match deed {
    :shows => "Show the list"
    :hides => "Hide the list"
    :hands_out => "Hand out a spare: Rice porridge"
    :adds_one => "One more: Rice porridge"
    :ticks_bo => "Bo"
    :reloads => {
      is_asked_for = false
      return tab.reload()
    }
    :other_hands_out => {
      _ = other.client.post_call(Server.spares.hand_out(march(3), :porridge))
      return
    }
  }

  if not tab.is_visible(label) or tab.is_disabled(label) { return }
  tab.click(label)
  if deed is :shows { is_asked_for = true }
  if deed is :hides | :hands_out { is_asked_for = false }
}

test "today's screen shows who missed just when a volunteer has asked it to" (day: Wednesday) {
  set_time_limit(5m)
  play(() => {
    cook = pair_on_wednesday().cook
    address = if day.has_date_in_address { "/kitchen/mornings/2027-03-03" } else { "/kitchen" }
    tab = volunteer("wu").client.open_tab(address)
    var is_asked_for = false
    for step, deeds in day.deeds {
      match (step, day.is_called_off) {
        (1, _) => cook.start()
        (2, true) => cook.call_off()
        (2, false) => cook.close()
        (3, false) => cook.clear()
        else => {}
      }

      wait(3s)
      for deed in deeds {
        attempt(deed, tab, cook, edit is_asked_for)
        wait(3s)
        screen = tab.screen()
        expect (screen.contains("Missed") or screen.contains("Resting")) == is_asked_for

        // After closing, a name that has no tick is a miss too.
        is_closed = step >= 2 and not day.is_called_off
        expect screen.contains("Ann") == (is_asked_for or not is_closed)
        expect screen.contains("Bo") == screen.contains("Ann")
        expect figures(tab, :porridge).size == if step == 0 { 1 } else { 4 }
      }
    }
  })
}

// On a closed morning's list, an empty box is a miss too.
fn shows_a_miss(tab: BrowserTab) -> Bool {
  tab.count(css("[data-outcome=missed], .tiles .badge")) > 0
}

test "no list begins to show misses because time has passed, whatever its stage and address" {
  set_time_limit(120s)
  play(() => {
    cook = pair_on_wednesday().cook
    stage = each(Stage.all)
    if stage is not :planned { cook.start() }
    if stage is :called_off { cook.call_off() }
    if stage is :closed | :cleared { cook.close() }
    if stage is :cleared { cook.clear() }
    day = each(none, some(2), some(3), some(4), some(5))
    tab = cook.client.open_tab(
      if day is some(it) { "/kitchen/mornings/{march(it)}" } else { "/kitchen" }
    )

    // Only the list for a day to come shows them without being asked.
    var was_showing = shows_a_miss(tab)
    expect not was_showing or day is some(4 | 5)
    for _ in 0..3 {
      next_day()
      wait(5s)
      expect was_showing or not shows_a_miss(tab)
      was_showing = shows_a_miss(tab)
    }
  })
}

// ## Switching dishes

fn switches(tab: BrowserTab) -> List<Text> { tab.texts(css(".tiles [aria-label^=Switch]")) }

test "a volunteer switches a portion on its tile, for that morning only" {
  play(() => {
    Cast { cook, ann, dad, bo, .. } = two_households()
    cook.start()
    tab = cook.client.open_tab("/kitchen")
    expect tab.is_disabled("Switch to rolls: Dad (with Ann)")
    bo.give_up(1)
    expect becomes_true(5s, () => not tab.is_disabled("Switch to rolls: Dad (with Ann)"))
    tab.click("Switch to rolls: Dad (with Ann)")
    expect tiles(tab) == ["Ann", "Dad", "Mina", "Bo"]
    expect tab.texts(css("[data-outcome=waiting] small span"))
      == ["Rice porridge", "Seaweed rolls", "Seaweed rolls"]
    expect tab.is_disabled("Switch to rolls: Ann")
    expect not tab.is_disabled("Switch to porridge: Dad (with Ann)")
    expect cook.cooked() == [2, 2] and spares_at_door() == [1, 0]

    tab.click("Dad (with Ann)")
    expect (figures(tab, :porridge), figures(tab, :rolls))
      == (["2", "0", "0", "1"], ["2", "1", "0", "0"])
    expect dad.overview().record == [Entry { day: march(1), dish: :rolls, outcome: :collected }]
    expect ann.client.send(Server.orders.mine(person_id: dad.id)).week
      == List.filled(7, some(Dish.porridge))
    cook.close()
    next_day()
    expect cook.cooked() == [2, 2] and cook.dish(dad) == :porridge
  })
}

test "if two screens ask for the same switch, it happens once" {
  play(() => {
    Cast { cook, dad, .. } = two_households()
    cook.start()
    for dish in Dish.all {
      for _ in 0..2 { cook.one_more(dish) }
    }

    (first, second) =
      (cook.client.open_tab("/kitchen"), volunteer("wu").client.open_tab("/kitchen"))
    second.click("Korean")
    second.set_network(:late_request(2s))
    second.click("김밥으로 바꾸기: Dad (Ann 님 가족)")
    first.set_network(each(:ok, :lost_reply(1)))
    first.click("Switch to rolls: Dad (with Ann)")
    wait(20s)
    expect second.is_visible("이미 그 메뉴로 준비되어 있습니다.")
    expect cook.dish(dad) == :rolls and cook.outcome(dad) == :waiting and spares_at_door() == [3, 1]
  })
}

test "a tick is refused on a screen that still shows the old dish, so that isn't given out twice" {
  play(() => {
    Cast { cook, ann, dad, .. } = two_households()
    cook.start()
    cook.one_more(:rolls)
    tab = cook.client.open_tab("/kitchen")
    tick = each("Dad (with Ann)", "Tick all: Ann, Dad (with Ann), and Mina (with Ann)")
    tab.set_network(:late_request(2s))
    tab.click(tick)
    dad.switch_to(:rolls, 1)
    wait(10s)
    expect tab.is_visible("A dish has just been switched. Check it, and then tick again.")
    expect [ann, dad].map(it => cook.outcome(it)) == [:waiting, :waiting]

    tab.set_network(:ok)
    tab.click(tick)
    expect cook.outcome(dad) == :collected and cook.dish(dad) == :rolls
  })
}

test "a tile only offers a switch while it's waiting, and today's morning is being served" {
  play(() => {
    Cast { cook, ann, bo, .. } = two_households()
    bo.give_up(1)
    tab = cook.client.open_tab("/kitchen")
    expect switches(tab).is_empty()
    tab.click("Start the morning")
    tab.click("One more: Rice porridge")
    tab.click("Ann")
    expect cook.outcome(ann) == :collected
    expect switches(tab) == ["Switch to rolls", "Switch to porridge"]
    expect tab.is_visible("Switch to porridge: Mina (with Ann)")

    match each("closed", "called off", "left open") {
      "closed" => cook.close()
      "called off" => cook.call_off()
      else => next_day()
    }

    tab.reload()
    if tab.is_visible("Show the list") { tab.click("Show the list") }
    expect tiles(tab).size == 4 and switches(tab).is_empty()
  })
}

test "on a phone, the tick is the largest thing on a tile, and a switch moves no tile" {
  set_time_limit(5m)
  play(() => {
    Cast { cook, bo, .. } = two_households()
    bo.rename("Ann")  // Namesakes' tiles have an address too.
    cook.start()
    cook.one_more(:rolls)
    tab = cook.client.open_tab("/kitchen")
    if each(false, true) { tab.click("Korean") }
    for width in [320, 360, 390] {
      tab.resize(width, 800)
      others = tab.bounding_boxes(css(".requests button"))
      expect others.size == 8 and not tab.overflows_horizontally(css(".tiles"))
      for tick in tab.bounding_boxes(css(".tick")) {
        expect others.all(it => it.width < tick.width and it.height < tick.height)
      }

      places = tab.bounding_boxes(css(".tiles [data-outcome]"))
      spares = cook.spare()
      tab.click(css(".requests [aria-label*=Dad]:first-child"))
      expect cook.spare() == spares.reversed()
      expect tab.bounding_boxes(css(".tiles [data-outcome]")) == places
      wait(1s)
    }
  })
}
