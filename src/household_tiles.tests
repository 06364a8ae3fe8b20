// How the kitchen's screen lists a household, finds it and ticks it off.
import test_tabs { css }
import server/scenarios { wait }
import ./main { play }
import ./scenes { Cast, figures, spares_at_door, tiles, two_households }

with scenarios, test_tabs

test "a household is listed together, with its member first, and says whose it is" {
  play(() => {
    Cast { cook, ann, .. } = two_households()
    tab = cook.client.open_tab("/kitchen")
    expect (figures(tab, :porridge), figures(tab, :rolls)) == (["2"], ["2"])
    expect tiles(tab) == ["Ann", "Dad", "Mina", "Bo"] and not tab.screen().contains("@")
    expect tab.texts(css(".comes-with")) == ["with Ann", "with Ann"]

    _ = ann.orders_for("Abe", :rolls)
    tab.click("Orders")
    expect tab.texts(css(".who :is(b, .comes-with)"))
      == ["Ann", "Abe", "with Ann", "Dad", "with Ann", "Mina", "with Ann", "Bo"]
    ann.order(List.filled(7, none))
    tab.click("Today")
    expect tiles(tab) == ["Abe", "Dad", "Mina", "Bo"]
    tab.click("Korean")
    expect tab.texts(css(".comes-with")) == List.filled(3, "Ann 님 가족")
  })
}

test "the households of two members who have the same name aren't mixed" {
  play(() => {
    Cast { cook, bo, .. } = two_households()
    bo.rename("Ann")
    _ = bo.orders_for("Eun", :rolls)
    listed = tiles(cook.client.open_tab("/kitchen")).join(" ")
    expect listed is "Ann Dad Mina Ann Eun" | "Ann Eun Ann Dad Mina"
  })
}

test "any of a household's names finds all of it, whatever the spaces" {
  play(() => {
    Cast { cook, ann, mina, bo, .. } = two_households()
    _ = bo.add("김 영희")
    bo.orders_for("Eun", :rolls).remove()
    cook.start()
    mina.remove()
    ann.rename("Ann Lee")
    tab = cook.client.open_tab("/kitchen")
    for (typed, found) in [
      ("mi na", "Ann Lee, Dad, Mina"),
      ("annlee", "Ann Lee, Dad, Mina"),
      ("김\u{200b}영\u{3000}희", "Bo"),
      ("Eun", ""),
      ("dadmina", ""),
      (" ", "Ann Lee, Dad, Mina, Bo"),
    ] {
      tab.type("Find a name", typed)
      expect tiles(tab).join(", ") == found
    }
  })
}

test "one press ticks off those of a household who are waiting, and each can be undone" {
  play(() => {
    Cast { cook, ann, mina, dad, bo } = two_households()
    tab = cook.client.open_tab("/kitchen")
    expect not tab.screen().contains("Tick all")
    mina.give_up(1)
    tab.click("Start the morning")
    tab.click("Tick all: Ann and Dad (with Ann)")
    expect [ann, dad, mina, bo].map(it => cook.outcome(it))
      == [:collected, :collected, :given_up, :waiting]
    expect spares_at_door() == [0, 1]
    tab.click("Dad (with Ann)")
    expect [ann, dad].map(it => cook.outcome(it)) == [:collected, :waiting]
    expect not tab.screen().contains("Tick all")
  })
}

test "ticking all is refused on a screen that's out of date" {
  play(() => {
    Cast { cook, ann, mina, dad, .. } = two_households()
    cook.start()
    tab = cook.client.open_tab("/kitchen")
    tab.set_network(:late_request(2s))
    tab.click("Tick all: Ann, Dad (with Ann), and Mina (with Ann)")
    mina.give_up(1)
    wait(10s)
    expect tab.is_visible("That portion has already been given up.")
    expect [ann, dad, mina].map(it => cook.outcome(it)) == [:waiting, :waiting, :given_up]
  })
}
