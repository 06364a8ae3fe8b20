import test_tabs { css }
import server/scenarios
import ./main { play }
import ./scenes { next_day, regular, volunteer }

with scenarios, test_tabs

test "volunteers see each order's days, and who is missing or resting" {
  play(() => {
    (cook, _, bo, ann) = (volunteer(), regular("cy"), regular("bo"), regular("ann", :rolls))
    regular("di").order(List.filled(7, none))
    cook.serve([copy ann, copy bo])
    cook.serve_twice([copy ann])
    ann.order([none, :rolls, none, none, none, none, :porridge])

    tab = cook.client.open_tab("/kitchen/orders")
    expect tab.has_text(css("hgroup"), "3 orders, 1 resting.")
    expect tab.texts(css(".who b")) == ["ann", "bo", "cy"]
    expect tab.texts(css("tbody .badge")) == ["Active", "Missed 2 in a row", "Resting"]
    expect tab.texts(css(".missed-on")) == ["", "Mar 2 and Mar 3", "Mar 1, Mar 2, and Mar 3"]
    expect tab.texts(css(".week > :not(.off)"))[..2] == ["Tue Seaweed rolls", "Sun Rice porridge"]
  })
}

test "the history says where each morning's food went" {
  play(() => {
    (cook, ann, bo, _) = (volunteer(), regular("ann"), regular("bo", :rolls), regular("cy"))
    _ = regular("di")
    tab = cook.client.open_tab("/kitchen/history")
    expect tab.is_visible("Each morning is listed here once it's closed.")

    bo.give_up(1)
    cook.start()
    cook.tick(ann)
    for _ in 0..2 { cook.one_more(:porridge) }
    cook.close()
    for _ in 0..3 { cook.hand_out(:porridge) }

    next_day()
    cook.start()
    cook.call_off()
    next_day()
    cook.start()

    tab.reload()
    expect tab.texts(css(".stats dd")) == ["10", "1", "3", "6"]
    expect tab.texts(css("tbody td")).chunks(6).map(row => row.join(" | ")) == [
      "Tuesday, March 2, 2027 | 4 | 0 | 0 | 4 | Called off",
      "Monday, March 1, 2027 | 6 | 1 | 3 | 2 | 2",
    ]

    tab.click("Monday, March 1, 2027")
    tab.click("Show the list")
    expect tab.texts(css("[data-outcome=missed] strong")) == ["cy", "di"] and tab.is_disabled("cy")
  })
}
