// When the kitchen's screen shows who missed, and when it folds its list away.
import test_tabs { BrowserTab, css }
import server/scenarios { becomes_true, move_clock, wait }
import ./main { play }
import ./morning { Stage }
import ./scenes {
  Cast, Cook, Pair, figures, march, next_day, pair_on_wednesday, set_up, tiles, two_households,
  volunteer,
}
import ./spares

with scenarios, test_tabs

fn is_folded(tab: BrowserTab) -> Bool {
  screen = tab.screen()
  tab.is_visible("Show the list")
    and not ["Ann", "Bo", "Missed", "Resting"].any(word => screen.contains(word))
}

test "closing folds the list on every screen, and it opens only where it's asked for" {
  play(() => {
    Pair { cook, bo, .. } = pair_on_wednesday()
    cook.start()
    cook.tick(bo)
    (first, second) =
      (cook.client.open_tab("/kitchen"), volunteer("wu").client.open_tab("/kitchen"))
    first.click("Close the morning")
    expect first.is_visible("Ann will be marked as missed, and that portion becomes spare.")
    first.click("Close it")
    wait(5s)
    for tab in [copy first, copy second] {
      expect is_folded(tab) and figures(tab, :porridge) == ["1", "0", "0", "1"]
    }

    first.click("Show the list")
    expect first.texts(css("[data-outcome=missed] :is(strong, b, .badge)"))
      == ["Ann", "Missed", "Resting"]
    wait(5s)
    expect is_folded(second)

    first.click("Hand out a spare: Rice porridge")
    expect is_folded(first) and figures(first, :porridge) == ["1", "0", "1", "0"]
    first.click("Clear the counter")
    first.click("Clear it")
    wait(5s)
    expect second.is_visible("This morning is over.") and is_folded(first) and is_folded(second)
  })
}

test "a tick is corrected on the opened list, which has to be asked for on a later day too" {
  play(() => {
    Pair { cook, bo, .. } = pair_on_wednesday()
    cook.start()
    cook.close()
    tab = cook.client.open_tab("/kitchen/mornings/2027-03-03")
    tab.click("Show the list")
    tab.type("Find a name", "Bo")
    tab.click("Bo")
    expect cook.outcome(bo) == :collected and tab.is_visible("Hide the list")
    tab.reload()
    expect is_folded(tab)

    next_day()
    later = cook.client.open_tab("/kitchen/mornings/2027-03-03")
    expect is_folded(later)
    later.click("Show the list")
    expect later.texts(css("[data-outcome=missed] strong")) == ["Ann"]
  })
}

test "a closed morning's list stays folded overnight, and begins folded whenever it's come back to" {
  play(() => {
    Cast { cook, ann, mina, dad, bo } = two_households()
    tab = cook.client.open_tab("/kitchen/mornings/2027-03-01")
    cook.serve([ann, mina, dad])
    wait(5s)
    expect is_folded(tab)
    tab.reload()
    expect is_folded(tab)

    tab.click("Show the list")
    expect tab.texts(css("[data-outcome=missed] :is(strong, b)")) == ["Bo", "Missed"]
    tab.click("Bo")
    expect bo.overview().missed.is_empty()
    tab.click("History")
    tab.click("Monday, March 1, 2027")
    expect is_folded(tab)

    tab.click("Show the list")
    tab.click("Today")
    tab.back()
    expect tab.is_visible("Monday, March 1, 2027") and is_folded(tab)
  })
}

test "an opened list stays open at its dated address, and Today's next list begins folded" {
  play(() => {
    Cast { cook, ann, mina, dad, .. } = two_households()
    cook.start()
    cook.tick_all([ann, mina, dad])
    cook.close()
    (dated, today) =
      (cook.client.open_tab("/kitchen/mornings/2027-03-01"), cook.client.open_tab("/kitchen"))
    for tab in [copy dated, copy today] { tab.click("Show the list") }

    next_day()
    wait(5s)
    missed = css("[data-outcome=missed] :is(strong, b)")
    expect dated.texts(missed) == ["Bo", "Missed"] and dated.is_enabled("Bo")
    expect today.is_visible("Tuesday, March 2, 2027") and not shows_a_miss(today)

    cook.start()
    cook.close()
    wait(5s)
    expect is_folded(today)
    expect dated.texts(missed) == ["Bo", "Missed"] and dated.is_disabled("Bo")
  })
}

test "a called-off morning's list isn't folded, and shows no earlier misses on any day" {
  play(() => {
    Cast { cook, ann, mina, dad, .. } = two_households()
    cook.serve([ann, mina, dad])
    tab = cook.client.open_tab("/kitchen/mornings/2027-03-02")
    cook.start()
    cook.call_off()
    for _ in 0..2 {
      wait(5s)
      expect tiles(tab) == ["Ann", "Dad", "Mina", "Bo"] and not tab.screen().contains("Missed")
      next_day()
    }
  })
}

test "the list folds as soon as a spare is asked for, even if the server can't be reached" {
  play(() => {
    cook = pair_on_wednesday().cook
    cook.start()
    cook.close()
    tab = cook.client.open_tab("/kitchen")
    tab.click("Show the list")
    tab.set_network(:offline)
    tab.click("Hand out a spare: Rice porridge")
    expect is_folded(tab)
  })
}

test "the question at closing goes away if another volunteer closes first" {
  play(() => {
    cook = pair_on_wednesday().cook
    cook.start()
    tab = volunteer("wu").client.open_tab("/kitchen")
    tab.click("Close the morning")
    cook.close()
    expect becomes_true(5s, () => is_folded(tab))
  })
}

test "if the time zone moves today back, the later list stays folded, and only it is corrected" {
  play(() => {
    cook = pair_on_wednesday().cook
    cook.start()
    cook.close()
    move_clock(12h)  // It's now dawn on Thursday in Seoul, and still Wednesday in Toronto.
    cook.start()
    cook.close()
    set_up(church => church.time_zone = "America/Toronto")

    tab = cook.client.open_tab("/kitchen")
    expect is_folded(tab) and not tab.is_visible("One more: Rice porridge")
    tab.click("Hand out a spare: Rice porridge")
    expect figures(tab, :porridge) == ["1", "0", "1", "0"]
    tab.visit("/kitchen/mornings/2027-03-04")
    expect is_folded(tab) and not tab.is_visible("Hand out a spare: Rice porridge")
    tab.click("One more: Rice porridge")
    expect figures(tab, :porridge) == ["1", "0", "0", "1"]
  })
}

test "before the start, today's list shows no misses, though other screens do" {
  play(() => {
    tab = pair_on_wednesday().cook.client.open_tab("/kitchen")
    expect tab.texts(css(".tiles strong")) == ["Ann", "Bo"] and not tab.screen().contains("Missed")
    tab.visit("/kitchen/orders")
    expect tab.texts(css("tbody .badge")) == ["Missed 2 in a row", "Active"]
    tab.visit("/kitchen/mornings/2027-03-02")
    tab.click("Show the list")
    expect tab.texts(css("[data-outcome=missed] :is(strong, b, .badge)"))
      == ["Ann", "Missed", "Missed 2 in a row"]
    tab.visit("/kitchen/mornings/2027-03-04")
    expect tab.texts(css(".tiles .badge")) == ["Missed 2 in a row"]
  })
}

// What may be done on the screen that's watched, or by a volunteer at another.
type Deed = shows | hides | hands_out | reloads | adds_one | ticks_bo | other_hands_out

// Some are done before the start, some while serving, and some after each step of the ending.
data Wednesday { has_date_in_address: Bool, is_called_off: Bool, deeds: [[Deed; 4]; 4] }

// Does the deed if the screen offers it.
fn attempt(deed: Deed, tab: BrowserTab, other: Cook, edit is_asked_for: Bool) {
  label = match deed {
    :shows => "Show the list"
    :hides => "Hide the list"
    :hands_out => "Hand out a spare: Rice porridge"
    :adds_one => "One more: Rice porridge"
    :ticks_bo => "Bo"
    :reloads => {
      is_asked_for = false
      return tab.reload()
    }
    :other_hands_out => {
      _ = other.client.post_call(Server.spares.hand_out(march(3), :porridge))
      return
    }
  }

  if not tab.is_visible(label) or tab.is_disabled(label) { return }
  tab.click(label)
  if deed is :shows { is_asked_for = true }
  if deed is :hides | :hands_out { is_asked_for = false }
}

test "today's screen shows who missed just when a volunteer has asked it to" (day: Wednesday) {
  set_time_limit(5m)
  play(() => {
    cook = pair_on_wednesday().cook
    address = if day.has_date_in_address { "/kitchen/mornings/2027-03-03" } else { "/kitchen" }
    tab = volunteer("wu").client.open_tab(address)
    var is_asked_for = false
    for step, deeds in day.deeds {
      match (step, day.is_called_off) {
        (1, _) => cook.start()
        (2, true) => cook.call_off()
        (2, false) => cook.close()
        (3, false) => cook.clear()
        else => {}
      }

      wait(3s)
      for deed in deeds {
        attempt(deed, tab, cook, edit is_asked_for)
        wait(3s)
        screen = tab.screen()
        expect (screen.contains("Missed") or screen.contains("Resting")) == is_asked_for

        // After closing, a name that has no tick is a miss too.
        is_closed = step >= 2 and not day.is_called_off
        expect screen.contains("Ann") == (is_asked_for or not is_closed)
        expect screen.contains("Bo") == screen.contains("Ann")
        expect figures(tab, :porridge).size == if step == 0 { 1 } else { 4 }
      }
    }
  })
}

// On a closed morning's list, an empty box is a miss too.
fn shows_a_miss(tab: BrowserTab) -> Bool {
  tab.count(css("[data-outcome=missed], .tiles .badge")) > 0
}

test "no list begins to show misses because time has passed, whatever its stage and address" {
  set_time_limit(120s)
  play(() => {
    cook = pair_on_wednesday().cook
    stage = each(Stage.all)
    if stage is not :planned { cook.start() }
    if stage is :called_off { cook.call_off() }
    if stage is :closed | :cleared { cook.close() }
    if stage is :cleared { cook.clear() }
    day = each(none, some(2), some(3), some(4), some(5))
    tab = cook.client.open_tab(
      if day is some(it) { "/kitchen/mornings/{march(it)}" } else { "/kitchen" }
    )

    // Only the list for a day to come shows them without being asked.
    var was_showing = shows_a_miss(tab)
    expect not was_showing or day is some(4 | 5)
    for _ in 0..3 {
      next_day()
      wait(5s)
      expect was_showing or not shows_a_miss(tab)
      was_showing = shows_a_miss(tab)
    }
  })
}
