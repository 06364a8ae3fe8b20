// Running a morning on the kitchen's screen.
import test_tabs { css }
import server/scenarios { becomes_true, wait }
import ./main { play }
import ./scenes { Cast, figures, march, next_day, regular, two_households, volunteer }

with scenarios, test_tabs

test "a volunteer starts a morning, ticks people off and closes it" {
  play(() => {
    _ = (regular("cy"), regular("ann"), regular("di"), regular("bo", :rolls))
    tab = volunteer().client.open_tab("/kitchen")
    expect tab.is_visible("Monday, March 1, 2027")
    expect (figures(tab, :porridge), figures(tab, :rolls)) == (["3"], ["1"])
    expect tab.texts(css(".tiles strong")) == ["ann", "bo", "cy", "di"]
    expect tab.is_disabled("ann")

    tab.click("Start the morning")
    tab.click("ann")
    tab.click("Not coming: di")
    expect tab.is_visible("2 still to collect")
    expect figures(tab, :porridge) == ["3", "1", "0", "1"]

    tab.click("Close the morning")
    expect tab.is_visible("bo and cy will be marked as missed, and those 2 portions become spare.")
    tab.click("Close it")
    expect (figures(tab, :porridge), figures(tab, :rolls))
      == (["3", "1", "0", "2"], ["1", "0", "0", "1"])
    tab.click("Show the list")
    expect tab.texts(css("[data-outcome=missed] strong")) == ["bo", "cy"]
  })
}

test "the cooks are told to start the morning before they cook, in both languages" {
  play(() => {
    tab = volunteer().client.open_tab("/kitchen")
    tab.click("Korean")
    expect tab.texts(css("main header button")) == ["수량 확정하고 시작"]
    expect tab.has_text(css("hgroup p"), "조리하기 전에 “수량 확정하고 시작” 버튼을 눌러 주세요.")
    tab.click("English")
    expect tab.texts(css("main header button")) == ["Start the morning"]
    expect tab.has_text(css("hgroup p"), "Press “Start the morning” before you cook.")
  })
}

test "wherever a morning can be started, the line under the date names that button" {
  play(() => {
    tab = volunteer().client.open_tab("/kitchen")
    if each(true, false) { tab.click("Korean") }
    start_button = tab.texts(css("main header button")).join("")
    tab.visit(each("/kitchen", "/kitchen/mornings/2027-03-01", "/kitchen/mornings/2027-03-02"))
    expect tab.has_text(css("hgroup p"), start_button)
      == (tab.count(css("main header button")) == 1)
  })
}

test "a volunteer finds a name, and undoes a wrong tick" {
  play(() => {
    (cook, ann, _) = (volunteer(), regular("ann"), regular("bo"))
    cook.start()
    tab = cook.client.open_tab("/kitchen")
    tab.type("Find a name", "AN")
    expect tab.texts(css(".tiles strong")) == ["ann"]
    tab.click("ann")
    expect cook.outcome(ann) == :collected
    wait(1s)
    tab.click("ann")
    expect cook.outcome(ann) == :waiting
    tab.type("Find a name", "zed")
    expect tab.is_visible("Nobody on the list has that name.")
  })
}

test "the list shows another volunteer's ticks, and who is close to resting" {
  play(() => {
    (cook, ann, bo) = (volunteer(), regular("ann"), regular("bo"))
    cook.serve([bo])
    cook.serve()
    tab = volunteer("wu").client.open_tab("/kitchen/mornings/2027-03-04")
    expect tab.texts(css(".tiles .badge")) == ["Missed 2 in a row", "Missed last time"]
    tab.click("Today")
    cook.start()
    cook.tick(bo)
    expect becomes_true(5s, () => tab.is_visible("1 still to collect"))
    expect tab.count(css(".tiles .badge")) == 0
    cook.close()
    expect becomes_true(5s, () => tab.is_visible("Show the list"))
    tab.click("Show the list")
    expect tab.texts(css(".tiles .badge")) == ["Resting"]
    expect cook.outcome(ann) == :missed
  })
}

test "a morning that was left open comes first, and can be called off" {
  play(() => {
    cook = volunteer()
    cook.start()
    next_day()
    tab = cook.client.open_tab("/kitchen")
    expect tab.has_text(css(".alert"), "This morning was left open.")
    expect tab.is_visible("There are no orders for this morning.")
    tab.click("Call off")
    tab.click("Call it off")
    expect tab.is_visible("Tuesday, March 2, 2027") and tab.is_visible("Start the morning")
  })
}

test "a morning that was left open is ticked and closed, but its food is no longer on the counter" {
  play(() => {
    Cast { cook, dad, bo, .. } = two_households()
    cook.start()
    bo.give_up(1)
    next_day()
    tab = cook.client.open_tab("/kitchen")
    expect tab.is_visible("Monday, March 1, 2027")
    expect tab.texts(css("[data-dish=rolls] .main :is(dt, dd)")) == ["Left over", "1"]
    expect tab.count(css(".counter button, [aria-label^=Switch]")) == 0

    tab.click("Put back: Bo")
    tab.click("Not coming: Dad (with Ann)")
    tab.click("Tick all: Ann and Mina (with Ann)")
    tab.click("Close the morning")
    expect tab.is_visible("Bo will be marked as missed, and that portion becomes spare.")
    tab.click("Close it")
    expect tab.is_visible("Tuesday, March 2, 2027")
    expect bo.overview().missed == [march(1)] and dad.overview().missed.is_empty()
  })
}
