// The list's tiles stay where they are, so that a tap lands on whom it was aimed at.
import calls { Edit }
import test_tabs { BoundingBox, BrowserTab, css }
import server/scenarios { wait }
import ../share/menu { Choices, Dish, Note }
import ./main { play }
import ./orders
import ./scenes { Cast, Person, regular, two_households }

with scenarios, test_tabs

// Where each tile is on the page, however far that's scrolled, at each width.
fn places(tab: BrowserTab, widths: [Int]) -> List<(Int, List<BoundingBox>)> {
  widths.map(width => {
    tab.resize(width, 800)
    boxes = tab.bounding_boxes(css("html, [data-outcome]"))
    (width, boxes[1..].map(box => BoundingBox { ..box, y: box.y - boxes[0].y }))
  })
}

fn Person.set_note(self, note: Note) {
  saved = @client.send(Server.orders.mine(person_id: @id))
  _ = @client.send(Server.orders.save(Edit.of(saved, Choices { ..saved, note }), person_id: @id))
}

test "no tile moves as a household with notes is switched, given up, put back and ticked" {
  set_time_limit(5m)
  play(() => {
    Cast { cook, ann, mina, dad, .. } = two_households()
    mum = ann.orders_for("Mum", :porridge)
    for person in [copy ann, copy mina, copy dad, copy mum] {
      person.set_note("No sesame, small bowl please")
    }

    regular("cy", :rolls).rename("Cy")
    cook.start()
    for dish in Dish.all { cook.one_more(dish) }
    tab = cook.client.open_tab("/kitchen")
    if each(false, true) { tab.click("Korean") }
    widths = [320, 332, 360, 375, 390, 768, 1024]
    before = places(tab, widths)

    tab.click(css("[aria-label*=Dad]:not(.tick):first-child"))
    expect cook.dish(dad) == :rolls and places(tab, widths) == before
    mina.give_up(1)
    wait(3s)
    expect tab.count(css("[data-outcome=given_up]")) == 1 and places(tab, widths) == before
    tab.click(css("[data-outcome=given_up] button:not(.tick)"))
    expect cook.outcome(mina) == :waiting and places(tab, widths) == before
    tab.click(css(".household header button"))
    expect tab.count(css("[data-outcome=collected]")) == 4 and places(tab, widths) == before
    tab.click("Ann")
    expect cook.outcome(ann) == :waiting and places(tab, widths) == before
  })
}
