import test_tabs { css }
import server/scenarios { anonymous }
import ./account { signed_in }
import ./main { play }
import ./people { invited }

test "a coordinator changes the settings, but not to an unknown zone" with scenarios, test_tabs {
  play(() => {
    tab = signed_in("admin").open_tab("/kitchen/settings")
    expect tab.has_text(css(".alert"), "each day begins at midnight in Asia/Seoul")
    tab.type("Church's name", "Saebit Church")
    tab.click("Sunday")
    tab.type("Time zone", "Toronto")
    tab.press("escape")
    tab.click("Save settings")
    expect tab.is_visible("Choose a time zone from the list.")

    tab.type("Time zone", "toro")
    tab.click("America/Toronto")
    tab.click("Save settings")
    saved = anonymous().send(Server.setup.church())
    expect (saved.name, saved.time_zone) == ("Saebit Church", "America/Toronto")
    expect saved.weekdays == [1, 2, 3, 4, 5, 6]
    expect tab.count(css(".alert")) == 0
    tab.click("My order")
    expect tab.is_visible("Saturday") and not tab.is_visible("Sunday")
  })
}

test "a volunteer can't change the settings" with scenarios {
  play(() => {
    saving = Server.setup.save(Edit.of(Church {}, Church { name: "Mine" }))
    expect invited("vi", :volunteer).0.send(saving) fails e and e.kind is :forbidden
  })
}
