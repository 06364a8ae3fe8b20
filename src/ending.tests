// What a volunteer's screen does while the morning is being closed, called off or cleared.
import test_server
import test_tabs { BrowserTab, css }
import server/scenarios { wait }
import ../share/menu { Dish }
import ./main { play }
import ./morning { Stage }
import ./scenes { Cast, Cook, Trouble, tap_at, two_households }

with scenarios, test_tabs

// Monday is being served, and Bo alone is ticked off.
fn only_bo_ticked() -> (Cast, BrowserTab) {
  cast = two_households()
  cast.cook.start()
  cast.cook.tick(cast.bo)
  tab = cast.cook.client.open_tab("/kitchen")
  tab.resize(1024, 1200)
  (cast, tab)
}

test "a tap on a tile while the morning is being closed does nothing" {
  set_time_limit(5m)
  play(() => {
    (Cast { cook, bo, .. }, tab) = only_bo_ticked()
    bos_tile = tab.bounding_box("Bo")
    tab.click("Close the morning")
    tab.set_network(:late_request(2s))
    tab.click("Close it")
    wait(1s)
    tap_at(tab, bos_tile)
    wait(10s)
    expect cook.sheet().stage == :closed and cook.outcome(bo) == :collected
    expect cook.spare() == [2, 1]
  })
}

test "if closing is refused, the list works again" {
  play(() => {
    (Cast { cook, bo, .. }, tab) = only_bo_ticked()
    tab.click("Close the morning")
    cook.undo_tick(bo)
    wait(3s)
    tab.set_network(:late_request(2s))
    tab.click("Close it")
    wait(10s)
    expect tab.is_visible("The list has just changed. Look it over, and then close the morning.")
    tab.click("Bo")
    expect cook.sheet().stage == :serving and cook.outcome(bo) == :collected
  })
}

table Ending  | button: Str         | answer: Str   | message: Str               | stage: Stage {
  closing     | "Close the morning" | "Close it"    | "Closing the morning…"     | :closed
  calling_off | "Call off"          | "Call it off" | "Calling the morning off…" | :called_off
  clearing    | "Clear the counter" | "Clear it"    | "Clearing the counter…"    | :cleared
}

// All that a tap could change.
fn Cook.served(self) -> (List<Bool>, List<(Int, Int)>) {
  sheet = @sheet()
  (
    sheet.lines.flat_map(it => [
      it.outcome is :collected,
      it.outcome is :given_up,
      it.dish is :rolls,
    ]),
    sheet.counts.map(it => (it.cooked, it.handed_out)),
  )
}

test "until the answer comes, the screen says that it's working, and no tap or key changes anything" {
  set_time_limit(5m)
  (ending, trouble) = (each(Ending.all), each(Trouble.all))
  play(() => {
    (Cast { cook, bo, .. }, tab) = only_bo_ticked()
    for dish in Dish.all { cook.one_more(dish) }
    if ending is :clearing { cook.close() }
    wait(3s)
    if ending is :clearing { tab.click("Show the list") }
    (before, buttons) = (cook.served(), tab.bounding_boxes(css(".tiles button, .counter button")))

    tab.click(ending.button)
    trouble.begin(tab, delay: 2s, replies_lost: test_server.every_time)
    tab.click(ending.answer)
    wait(1s)
    for key in ["escape", "escape", "escape", "tab", "enter", "tab", "space"] { tab.press(key) }
    for button in buttons { tap_at(tab, button) }
    statuses = tab.texts(css("[role=status]"))
    if trouble is :outage { wait(1m) }
    tab.set_network(:ok)
    wait(20s)
    expect cook.served() == before and statuses.has(ending.message)
    expect (cook.sheet().stage == ending.stage) == (trouble is not :outage)
    if trouble is :outage {
      tab.click("Bo")
      expect cook.outcome(bo) != :collected
    }
  })
}
