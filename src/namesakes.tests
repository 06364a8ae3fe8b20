// How volunteers tell apart members who have the same name.
import test_tabs { BrowserTab, css }
import server/scenarios { becomes_true }
import ./main { play }
import ./people { invited }
import ./scenes { Member, regular, volunteer }

with scenarios, test_tabs

// Their address is `{login}@example.com`.
fn regular_called(name: Str, login: Str) -> Member {
  member = regular(login)
  member.rename(name)
  member
}

fn addresses(tab: BrowserTab) -> List<Text> { tab.texts(css(".address")).sorted() }

test "two members who have the same name are told apart by their addresses" {
  play(() => {
    (first, second) = (regular_called("김영희", "yh1"), regular_called("김 영희", "yh2"))
    (cook, bo) = (volunteer(), regular("bo", :rolls))
    tab = cook.client.open_tab("/kitchen")
    tab.click("Start the morning")
    expect addresses(tab) == ["yh1@example.com", "yh2@example.com"]
    expect tab.has_text(css(".tiles li", text: "김영희"), "yh1@example.com")
    tab.click("bo")
    tab.click("Not coming: 김영희 (yh1@example.com)")
    tab.click("Put back: 김영희 (yh1@example.com)")
    tab.click("김영희 (yh1@example.com)")

    tab.click("Close the morning")
    expect tab.is_visible(
      "김 영희 (yh2@example.com) will be marked as missed, and that portion becomes spare."
    )

    tab.click("Close it")
    expect [first, second, bo].map(it => cook.outcome(it)) == [:collected, :missed, :collected]
    tab.click("Orders")
    expect addresses(tab) == ["yh1@example.com", "yh2@example.com"]
    expect tab.has_text(css("tbody tr", text: "yh2@example.com"), "Missed last time")

    for (member, other_name, other_login) in [
      (first, "김 영희", "yh2"),
      (second, "김영희", "yh1"),
    ] {
      for path in ["/", "/order", "/account", "/spare"] {
        screen = member.client.open_tab(path).screen()
        expect not screen.contains(other_name) and not screen.contains(other_login)
      }
    }
  })
}

test "a namesake who has no order counts, until she's disabled or changes her name" {
  play(() => {
    (cook, _) = (volunteer(), regular_called("Grace Kim", "gk1"))
    (client, id) = invited("gk2")
    second = Member { client, id }
    second.rename("grace kim")
    tab = cook.client.open_tab("/kitchen")
    expect tab.texts(css(".tiles strong")) == ["Grace Kim"]
      and addresses(tab) == ["gk1@example.com"]

    if each(true, false) {
      cook.client.send(Server.people.set_disabled(second.id, true))
    } else {
      second.rename("Grace Lee")
    }

    expect becomes_true(5s, () => not tab.screen().contains("@"))
    expect tab.texts(css(".tiles strong")) == ["Grace Kim"]
  })
}
