import test_tabs { css, role }
import server/scenarios
import ./main { play }
import ./helpers/accounts { invited, secretary }
import ./helpers/lists { set_bylaws }

test "the secretary sets the quorum, but not to nobody, and chooses the year"
    with scenarios, test_tabs {
  play(() => {
    tab = secretary().open_tab("/board")
    expect tab.texts(css(".stats dd")) == ["3 members", "January", "December", "Not chosen"]
    tab.click("Change the rules")
    tab.type("Quorum", "0")
    tab.click("Save")
    expect tab.is_visible("Enter a whole number, 1 or more.")

    tab.type("Quorum", "4")
    tab.type("The board's year begins in", "April")
    tab.click("Save")
    expect tab.texts(css(".stats dd")) == ["4 members", "April", "March", "Not chosen"]
  })
}

test "a secretary's first screen asks for a time zone until there is one"
    with scenarios, test_tabs {
  play(() => {
    expect not invited("Ann").open_tab("/").is_visible("Choose a time zone")
    tab = secretary().open_tab("/")
    tab.click("Choose a time zone")
    tab.click("Change the rules")
    tab.type("Time zone", "Europe/Londn")
    tab.click("Save")
    expect tab.is_visible(terms.unknown_zone)

    tab.type("Time zone", "new york")
    tab.click(role(:option, "America/New_York"))
    tab.click("Save")
    expect tab.texts(css(".stats dd"))[3] == "America/New_York"

    tab.click("Change the rules")
    expect tab.value("Time zone") == "America/New_York"
    (typed, shown) = each(("Europe/London", "Europe/London"), ("", "Not chosen"))
    tab.type("Time zone", typed)
    tab.click("Save")
    expect tab.texts(css(".stats dd"))[3] == shown
    tab.click("Meetings")
    expect tab.is_visible("Choose a time zone") == typed.is_empty()
  })
}

test "the server refuses an unknown time zone, and whatever is saved with it" with scenarios {
  play(() => {
    for name in ["Europe/Londn", "", "Europe", "../UTC", "GMT+1"] {
      expect set_bylaws(Bylaws { quorum: 4, first_month: 1, time_zone: name }) fails e
        and e.message == terms.unknown_zone
    }

    expect secretary().send(Server.bylaws.current()) == Bylaws { quorum: 3, first_month: 1 }
  })
}
