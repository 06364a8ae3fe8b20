// Undoing a tick that was made by mistake.
import test_tabs { BrowserTab, css }
import server/scenarios { checkpoint, kill, start, wait }
import ./main { play }
import ./scenes {
  Cast, door_total, households_on_wednesday, march, next_day, spares_at_door, two_households,
  volunteer,
}

with scenarios, test_tabs

type GivingUp = before_the_start | from_home | by_phone

// Bo alone has missed Monday and Tuesday. It's Wednesday, Ann's household is ticked off, and Bo has
// given up his rolls.
fn given_up_wednesday(how: GivingUp = :from_home) -> Cast {
  cast = households_on_wednesday(:bo)
  cook = cast.cook
  if how is :before_the_start { cast.bo.give_up(3) }
  cook.start()
  cook.tick_all([copy cast.ann, copy cast.mina, copy cast.dad])
  if how is :from_home { cast.bo.give_up(3) }
  if how is :by_phone { cook.client.open_tab("/kitchen").click("Not coming: Bo") }
  cast
}

// It waits first, so that this isn't taken for half of a double press.
fn press_bo(tab: BrowserTab) {
  wait(3s)
  tab.click("Bo")
}

test "undoing a wrong tick gives the portion up again" {
  play(() => {
    Cast { cook, bo, .. } = given_up_wednesday(each(GivingUp.all))
    since = checkpoint()
    (first, second) =
      (cook.client.open_tab("/kitchen"), volunteer("wu").client.open_tab("/kitchen"))
    expect spares_at_door() == [0, 1]
    press_bo(first)
    expect spares_at_door() == [0, 0]
    press_bo(second)
    expect second.texts(css("[data-outcome=given_up] :is(strong, b)")) == ["Bo", "Given up"]
    expect spares_at_door() == [0, 1]

    second.click("Close the morning")
    expect second.is_visible("Nobody is still waiting to collect.")
    second.click("Close it")
    wait(1m)
    expect bo.overview().missed == [march(1), march(2)] and not bo.overview().is_resting
    expect since.outgoing_calls("MAIL bo@example.com").is_empty()
    next_day()
    expect cook.cooked() == [2, 2]
  })
}

test "so does undoing it after closing and a restart, and a late tick can put that right" {
  play(() => {
    Cast { cook, bo, .. } = given_up_wednesday()
    cook.tick(bo, from: :given_up)
    cook.close()
    kill()
    start([])
    since = checkpoint()
    tab = cook.client.open_tab("/kitchen")
    tab.click("Show the list")
    press_bo(tab)
    expect cook.outcome(bo) == :given_up and bo.overview().missed.size == 2 and door_total() == 1
    press_bo(tab)
    expect bo.overview().missed.is_empty() and door_total() == 0
    press_bo(tab)
    expect cook.outcome(bo) == :given_up and bo.overview().missed.size == 2

    cook.hand_out(:rolls)
    press_bo(tab)
    expect tab.has_text(css("body"), "That portion has already gone to someone else.")
    wait(1m)
    expect cook.outcome(bo) == :given_up and since.outgoing_calls("MAIL").is_empty()
  })
}

test "a portion that was taken back before its tick is a miss once that's undone" {
  play(() => {
    Cast { cook, bo, .. } = given_up_wednesday()
    bo.take_back(3)
    cook.tick(bo)
    cook.close()
    since = checkpoint()
    tab = cook.client.open_tab("/kitchen")
    tab.click("Show the list")
    press_bo(tab)
    wait(1m)
    expect cook.outcome(bo) == :missed and bo.overview().is_resting
    expect since.outgoing_calls("MAIL bo@example.com").size == 1

    expect cook.mark(bo, :waiting, :given_up) fails e
      and e.message == "That can't be changed now that the morning is over."
    press_bo(tab)
    expect cook.mark(bo, :collected, :given_up) fails e
      and e.message == "That can't be changed now that the morning is over."
    expect cook.outcome(bo) == :collected
  })
}

test "after closing, a screen that still offers to give up or put back is told what became of it" {
  play(() => {
    Cast { cook, ann, bo, .. } = given_up_wednesday()
    cook.close()
    too_late = "That can't be changed now that the morning is over."
    expect cook.mark(bo, :given_up, :waiting) fails e and e.message == too_late
    expect cook.mark(ann, :waiting, :given_up) fails e and e.message == too_late
    expect cook.mark(bo, :waiting, :given_up) fails e
      and e.message == "That portion has already been given up."
    cook.tick(bo, from: :given_up)
    expect cook.mark(bo, :waiting, :given_up) fails e
      and e.message == "That portion has already been collected."
  })
}

test "a portion that was switched and then given up goes back to that, with its new dish" {
  play(() => {
    Cast { cook, dad, .. } = two_households()
    cook.start()
    cook.one_more(:rolls)
    cook.switch_to(:rolls, dad)
    dad.give_up(1)
    expect spares_at_door() == [1, 1]
    tab = cook.client.open_tab("/kitchen")
    tab.click("Dad (with Ann)")
    expect spares_at_door() == [1, 0]
    wait(3s)
    tab.click("Dad (with Ann)")
    expect tab.texts(css("[data-outcome=given_up] :is(strong, small span, b)"))
      == ["Dad", "Seaweed rolls", "Given up"]
    expect spares_at_door() == [1, 1] and cook.cooked() == [2, 3]
  })
}

test "a given-up portion is only ticked late once its order is resumed, and that can be undone" {
  play(() => {
    Cast { cook, ann, mina, dad, bo } = households_on_wednesday(:bo)
    household = [ann, mina, dad]
    cook.start()
    cook.tick_all(household)
    next_day()
    bo.give_up(4)
    cook.close()
    expect bo.overview().is_resting
    cook.start()
    cook.tick_all(household)
    cook.close()

    tab = cook.client.open_tab("/kitchen")
    tab.click("Show the list")
    press_bo(tab)
    expect tab.is_visible("That order is resting, so its owner has to resume it first.")
    expect cook.outcome(bo) == :given_up
    bo.resume()
    press_bo(tab)
    expect cook.outcome(bo) == :collected and cook.spare() == [0, 0]
    press_bo(tab)
    expect cook.on(4).outcome(bo) == :given_up and cook.spare() == [0, 1]
    expect bo.overview().missed.is_empty()
  })
}
