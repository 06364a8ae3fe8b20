// The list's tiles stay where they are, so that a tap lands on whom it was aimed at.
import test_tabs { BoundingBox, BrowserTab, css }
import server/scenarios { becomes_true, wait }
import ../share/menu { Dish }
import ./account { signed_in }
import ./kitchen
import ./main { play }
import ./morning { Status }
import ./scenes { Cast, Cook, Person, march, next_day, regular, tap_at, two_households, volunteer }

with scenarios, test_tabs

// Where each tile is on the page, however far that's scrolled, at each width.
fn places(tab: BrowserTab, widths: [Int]) -> List<(Int, List<BoundingBox>)> {
  widths.map(width => {
    tab.resize(width, 800)
    boxes = tab.bounding_boxes(css("html, [data-outcome]"))
    (width, boxes[1..].map(box => BoundingBox { ..box, y: box.y - boxes[0].y }))
  })
}

test "no tile moves as a household with notes is switched, given up, put back and ticked" {
  set_time_limit(5m)
  play(() => {
    Cast { cook, ann, mina, dad, .. } = two_households()
    mum = ann.orders_for("Mum", :porridge)
    for person in [copy ann, copy mina, copy dad, copy mum] {
      person.set_note("No sesame, small bowl please")
    }

    regular("cy", :rolls).rename("Cy")
    cook.start()
    for dish in Dish.all { cook.one_more(dish) }
    tab = cook.client.open_tab("/kitchen")
    if each(false, true) { tab.click("Korean") }
    widths = [320, 332, 360, 375, 390, 768, 1024]
    for width in widths {
      tab.resize(width, 800)
      expect is_shown_whole(tab)
      expect tab.bounding_box(css(".tiles")).width == tab.bounding_box(css(".morning")).width
    }

    before = places(tab, widths)

    tab.click(css("[aria-label*=Dad]:not(.tick):first-child"))
    expect cook.dish(dad) == :rolls and places(tab, widths) == before
    mina.give_up(1)
    wait(3s)
    expect tab.count(css("[data-outcome=given_up]")) == 1 and places(tab, widths) == before
    tab.click(css("[data-outcome=given_up] button:not(.tick)"))
    expect cook.outcome(mina) == :waiting and places(tab, widths) == before
    tab.click(css(".household header button"))
    expect tab.count(css("[data-outcome=collected]")) == 4 and places(tab, widths) == before
    tab.click("Ann")
    expect cook.outcome(ann) == :waiting and places(tab, widths) == before
  })
}

test "nor does one move while a press is on its way" {
  set_time_limit(5m)
  play(() => {
    Cast { cook, dad, .. } = two_households()
    dad.set_note("No sesame, small bowl please")
    cook.start()
    cook.one_more(:rolls)
    cook.hand_out(:rolls)
    (tab, widths) =
      (cook.client.open_tab("/kitchen"), List.filled_by(23, i => 320 + 32 * i) + [332])
    before = places(tab, widths)
    for label in ["Undo: Seaweed rolls", "Switch to rolls: Dad (with Ann)", "Dad (with Ann)"] {
      tab.set_network(:late_request(1.5s))
      tab.click(label)
      wait(1s)
      expect tab.count(css("main [aria-busy=true]")) == 1 and places(tab, widths) == before
      wait(3s)
    }

    // The list works again as soon as this is declined or refused.
    tab.click("Close the morning")
    expect places(tab, widths) == before
  })
}

// ## On a phone

test "while serving, a phone shows the search and the first tile, and a tick moves no tile" {
  set_time_limit(5m)
  play(() => {
    Cast { cook, ann, .. } = two_households()
    for i in 0..6 { _ = ann.orders_for("Yun {i}", :rolls) }
    cook.start()
    if each(false, true) { next_day() }  // A morning that's left open has a warning too.

    // A coordinator who hasn't chosen the settings is told so, above everything else.
    tab = signed_in("admin").open_tab("/kitchen")
    is_korean = each(false, true)
    if is_korean { tab.click("Korean") }
    tab.resize(390, 800)
    fold = tab.bounding_box(css(".shell > header nav")).y  // The links are along the bottom.
    places = tab.bounding_boxes(css(".tiles [data-outcome]"))
    for box in [tab.bounding_box(css("input[type=search]")), places[0]] {
      expect 0 < box.y and box.y + box.height <= fold < 800
    }

    tab.click(css(".household header button"))
    expect tab.count(css("[data-outcome=collected]")) == 9
    expect tab.bounding_boxes(css(".tiles [data-outcome]")) == places

    tab.click(if is_korean { "수량과 여분" } else { "Counts and spares" })
    expect becomes_true(5s, () => 0 <= tab.bounding_box(css("[data-dish=porridge]")).y < 400)
  })
}

test "on a phone, the tick is the largest thing on a tile, and a switch moves no tile" {
  set_time_limit(5m)
  play(() => {
    Cast { cook, bo, .. } = two_households()
    bo.rename("Ann")  // Namesakes' tiles have an address too.
    cook.start()
    cook.one_more(:rolls)
    tab = cook.client.open_tab("/kitchen")
    if each(false, true) { tab.click("Korean") }
    for width in [320, 360, 390] {
      tab.resize(width, 800)
      others = tab.bounding_boxes(css(".requests button"))
      expect others.size == 8 and not tab.overflows_horizontally(css(".tiles"))
      for tick in tab.bounding_boxes(css(".tick")) {
        expect others.all(it => it.width < tick.width and it.height < tick.height)
      }

      places = tab.bounding_boxes(css(".tiles [data-outcome]"))
      spares = cook.spare()
      tab.click(css(".requests [aria-label*=Dad]:first-child"))
      expect cook.spare() == spares.reversed()
      expect tab.bounding_boxes(css(".tiles [data-outcome]")) == places
      wait(1s)
    }
  })
}

// ## Any text, width and change

type Width = Int where 320 <= it <= 1024
type Seat = Int where 0 <= it < 4

table Word | text: Str {
  short    | "so "
  long     | "sesame "
  unbroken | "WWWWW"
  hangul   | "깨는 빼고 "
}

data Words { word: Word, letters: u8 }

fn Words.up_to(self, limit: Int) -> Text {
  @word.text.repeat(limit).chars.list()[..@letters % (limit + 1)].map(it => "{it}").join("")
}

// Each is made by another volunteer, and may be refused.
type Change = presses_tile(Seat) | gives_up_or_puts_back(Seat) | switches(Seat) | ticks_all

fn Change.make(self, cook: Cook, people: [Person]) {
  (client, day) = (cook.client, march(3))
  _ = match self {
    :presses_tile(seat) | :gives_up_or_puts_back(seat) => {
      from: Status = match cook.outcome(people[seat]) {
        some(:collected) => :collected
        some(:given_up) => :given_up
        else => :waiting
      }

      to: Status = if self is :presses_tile(_) { :collected } else { :given_up }
      client.post_call(
        Server.kitchen.mark(people[seat].id, day, from, if from == to { :waiting } else { to })
      )
    }
    :switches(seat) => {
      dish = cook.dish(people[seat]) else panic("everyone has a portion")
      client.post_call(Server.kitchen.switch_dish(people[seat].id, day, dish.other()))
    }
    :ticks_all => client.post_call(Server.kitchen.tick_all(day, people[..3].map(it => copy it.id)))
  }
}

fn is_shown_whole(tab: BrowserTab) -> Bool {
  tiles = tab.bounding_boxes(css("[data-outcome]"))
  parts = css("[data-outcome] :is(strong, em, small, b, button, .address, .comes-with, .badge)")
  not tab.overflows_horizontally(css("html, [data-outcome]"))
    and not tab.overflows_horizontally(parts)
    and tab.bounding_boxes(parts).all(part => tiles.any(tile => {
      tile.y <= part.y and part.y + part.height <= tile.y + tile.height
    }))
}

data Wednesday {
  name: Words,
  notes: [Words; 4],
  is_korean: Bool,
  serving: [Change; 5],
  closed: [Seat; 3],
}

test "no change to a portion moves a tile, while serving or on a list that's being corrected" (
  day: Wednesday,
  width: Width,
) {
  set_time_limit(5m)
  play(() => {
    Cast { cook, ann, mina, dad, bo } = two_households()

    // Namesakes have addresses.
    for member in [copy ann, copy bo] { member.rename("A{day.name.up_to(99)}") }
    people = [ann, mina, dad, bo]
    for seat, person in people { person.set_note(day.notes[seat].up_to(80)) }
    cook.serve([copy people[0]])
    cook.serve([copy people[0], copy people[1]])
    cook.start()
    for dish in Dish.all { cook.one_more(dish) }
    tab = volunteer("wu").client.open_tab("/kitchen")
    if day.is_korean { tab.click("Korean") }

    expect_still(tab, width, cook, people, day.serving)
    cook.close()
    wait(3s)
    tab.click(css(".heading button"))
    expect_still(tab, width, cook, people, day.closed.map(seat => Change.presses_tile(seat)))
  })
}

fn expect_still(tab: BrowserTab, width: Width, cook: Cook, people: [Person], changes: [Change]) {
  before = places(tab, [width])
  for change in changes {
    change.make(cook, people)
    wait(3s)
    expect places(tab, [width]) == before and is_shown_whole(tab)
  }
}

// ## Changes that can't be hidden

test "of two volunteers who reach for the same tile, the second doesn't undo the first's tick" {
  set_time_limit(5m)
  play(() => {
    Cast { cook, bo, .. } = two_households()
    cook.start()
    tab = volunteer("wu").client.open_tab("/kitchen")
    tab.resize(390, 900)
    bos_tile = tab.bounding_box("Bo")
    cook.tick(bo)
    expect becomes_true(5s, () => tab.is_checked("Bo"))
    wait(200ms)
    tap_at(tab, bos_tile)
    expect cook.outcome(bo) == :collected
  })
}

type Surprise = tick | undone_tick | longer_note | new_name | namesake | midnight

test "a tap does nothing just after something else has changed what's under it, and then works" {
  set_time_limit(5m)
  play(() => {
    Cast { cook, ann, bo, .. } = two_households()
    (cy, surprise) = (regular("cy"), each(Surprise.all))
    cook.start()
    if surprise is :undone_tick { cook.tick(bo) }
    tab = volunteer("wu").client.open_tab("/kitchen")
    tab.resize(390, 1200)
    (bos_tile, shown) = (tab.bounding_box("Bo"), tab.texts(css("main")))
    match surprise {
      :tick => cook.tick(bo)
      :undone_tick => cook.undo_tick(bo)
      :longer_note => ann.set_note("No sesame, and a small bowl with a lid to take home, please")
      :new_name => cy.rename("Abe")
      :namesake => _ = cy.add("Ann")
      :midnight => next_day()
    }

    outcomes = cook.sheet().lines.map(line => line.outcome)
    expect becomes_true(5s, () => tab.texts(css("main")) != shown)
    wait(200ms)
    tap_at(tab, bos_tile)
    expect cook.sheet().lines.map(line => line.outcome) == outcomes

    wait(1s)
    tap_at(tab, tab.bounding_box("Bo"))
    expect (cook.outcome(bo) == :collected) == (surprise is not :tick)
  })
}

test "a volunteer's own tick leaves the tile ready, with the keyboard still on it" {
  set_time_limit(5m)
  play(() => {
    cook = two_households().cook
    cook.start()
    tab = cook.client.open_tab("/kitchen")
    tab.resize(390, 900)
    tab.press_in("Bo", "space")
    expect tab.is_checked("Bo") and tab.is_enabled("Bo") and tab.is_focused("Bo")
  })
}
