// How volunteers tell apart people who have the same name.
import test_tabs { BrowserTab, css }
import server/scenarios { becomes_true }
import ./main { play }
import ./people { invited }
import ./scenes { Cast, Person, regular, two_households, volunteer }

with scenarios, test_tabs

// Their address is `{login}@example.com`.
fn regular_called(name: Str, login: Str) -> Person {
  member = regular(login)
  member.rename(name)
  member
}

fn addresses(tab: BrowserTab) -> List<Text> { tab.texts(css(".address")).sorted() }

test "two members who have the same name are told apart by their addresses" {
  play(() => {
    (first, second) = (regular_called("김영희", "yh1"), regular_called("김 영희", "yh2"))
    (cook, bo) = (volunteer(), regular("bo", :rolls))
    tab = cook.client.open_tab("/kitchen")
    tab.click("Start the morning")
    expect addresses(tab) == ["yh1@example.com", "yh2@example.com"]
    expect tab.has_text(css(".tiles li", showing: "김영희"), "yh1@example.com")
    tab.click("bo")
    tab.click("Not coming: 김영희 (yh1@example.com)")
    tab.click("Put back: 김영희 (yh1@example.com)")
    tab.click("김영희 (yh1@example.com)")

    tab.click("Close the morning")
    expect tab.is_visible(
      "김 영희 (yh2@example.com) will be marked as missed, and that portion becomes spare."
    )

    tab.click("Close it")
    expect [first, second, bo].map(it => cook.outcome(it)) == [:collected, :missed, :collected]
    tab.click("Orders")
    expect addresses(tab) == ["yh1@example.com", "yh2@example.com"]
    expect tab.has_text(css("tbody tr", showing: "yh2@example.com"), "Missed last time")
    tab.type("Search", "yh2")
    expect becomes_true(5s, () => tab.texts(css(".who b")) == ["김 영희"])

    for (member, other_name, other_login) in [
      (first, "김 영희", "yh2"),
      (second, "김영희", "yh1"),
    ] {
      for path in ["/", "/order", "/account", "/spare"] {
        screen = member.client.open_tab(path).screen()
        expect not screen.contains(other_name) and not screen.contains(other_login)
      }
    }
  })
}

test "a namesake who has no order counts, until she's disabled or changes her name" {
  play(() => {
    (cook, _) = (volunteer(), regular_called("Grace Kim", "gk1"))
    (client, id) = invited("gk2")
    second = Person { client, id }
    second.rename("grace kim")
    tab = cook.client.open_tab("/kitchen")
    expect tab.texts(css(".tiles strong")) == ["Grace Kim"]
      and addresses(tab) == ["gk1@example.com"]

    if each(true, false) {
      cook.client.send(Server.people.set_disabled(second.id, true))
    } else {
      second.rename("Grace Lee")
    }

    expect becomes_true(5s, () => not tab.screen().contains("@"))
    expect tab.texts(css(".tiles strong")) == ["Grace Kim"]
  })
}

test "two relatives who have the same name are told apart by their members" {
  play(() => {
    Cast { cook, ann, mina, dad, bo } = two_households()
    bos_mina = bo.orders_for("Mina", :porridge)
    cook.start()
    tab = cook.client.open_tab("/kitchen")
    expect tab.texts(css(".tiles :is(strong, .comes-with, .address)")) == [
      "Ann", "Dad", "with Ann", "Mina", "with Ann", "ann@example.com", "Bo", "Mina", "with Bo",
      "bo@example.com",
    ]

    tab.click("Not coming: Mina (with Ann, ann@example.com)")
    tab.click("Put back: Mina (with Ann, ann@example.com)")
    for label in ["Ann", "Dad (with Ann)", "Mina (with Ann, ann@example.com)", "Bo"] {
      tab.click(label)
    }

    tab.click("Close the morning")
    expect tab.has_text(css("dialog"), "Mina (with Bo, bo@example.com) will be marked as missed,")
    tab.click("Close it")
    expect [ann, mina, dad, bo, bos_mina].map(it => it.overview().missed.size) == [0, 0, 0, 0, 1]
    tab.click("Orders")
    expect addresses(tab) == ["ann@example.com", "bo@example.com"]
    expect tab.has_text(css("tbody tr", showing: "bo@example.com"), "Missed last time")
  })
}

test "a relative counts as a namesake, until she's removed or her member is disabled" {
  play(() => {
    Cast { cook, ann, mina, .. } = two_households()
    _ = regular_called("mi na", "cy")
    cook.start()
    expect addresses(cook.client.open_tab("/kitchen")) == ["ann@example.com", "cy@example.com"]
    if each(true, false) {
      mina.remove()
    } else {
      cook.client.send(Server.people.set_disabled(ann.id, true))
    }

    // Her own tile stays, and its name is still someone else's too.
    expect addresses(cook.client.open_tab("/kitchen")) == ["ann@example.com"]
  })
}

// Spellings that have the same `name_number` are the same name.
table Spelling        | text: Str                      | name_number: Int {
  plain               | "Grace Kim"                    | 1
  lower_case          | "grace kim"                    | 1
  run_together        | " GRACEKIM "                   | 1
  no_break_space      | "Grace\u{a0}Kim"               | 1
  longer              | "Grace Kimm"                   | 2
  korean              | "김영희"                       | 3
  wide_space          | "김\u{3000}영 희"              | 3
  zero_width_space    | "김\u{200b}영희"               | 3
  letter_by_letter    | "\u{1100}\u{1175}\u{11b7}영희" | 3
  accented            | "Émile"                        | 4
  accented_lower_case | "émile"                        | 4
  unaccented          | "Emile"                        | 5
}

type Account = ordering | no_order | only_invited | disabled | disabled_after_start
data Churchgoer { spelling: Spelling, account: Account }

test "an address is shown just where another member who isn't disabled has that name" (
  church: [Churchgoer; 5],
) {
  set_time_limit(5m)
  play(() => {
    cook = volunteer()
    var disabled_later = List<Text>()
    for i, Churchgoer { spelling, account } in church {
      if account is :only_invited {
        cook.client.send(Server.people.invite(Text(spelling.text), "m{i}@example.com", :member))
        continue
      }

      member = regular_called(spelling.text, "m{i}")
      match account {
        :no_order => member.order(List.filled(7, none))
        :disabled => cook.client.send(Server.people.set_disabled(member.id, true))
        :disabled_after_start => disabled_later.push(member.id)
        else => {}
      }
    }

    cook.start()
    for id in disabled_later { cook.client.send(Server.people.set_disabled(id, true)) }

    var on_tiles = List<Text>(), in_orders = List<Text>()
    for i, one in church {
      has_namesake = church.count(
        other => other.spelling.name_number == one.spelling.name_number and other.is_enabled()
      ) > Int(one.is_enabled())
      if not has_namesake { continue }
      if one.account is :ordering | :disabled_after_start { on_tiles.push("m{i}@example.com") }
      if one.account is :ordering { in_orders.push("m{i}@example.com") }
    }

    tab = cook.client.open_tab("/kitchen/orders")
    expect addresses(tab) == in_orders
    tab.click("Today")
    expect addresses(tab) == on_tiles
    expect tab.count(css(".tiles button[aria-label*='@']")) == 3 * on_tiles.size
    tab.click("Close the morning")
    question = tab.texts(css("dialog")).join("")
    for i in 0..church.size {
      expect question.contains("m{i}@") == on_tiles.has("m{i}@example.com")
    }
  })
}

fn Churchgoer.is_enabled(self) -> Bool { @account is not :disabled | :disabled_after_start }
