import test_tabs { css, role }
import server/scenarios { kill, start }
import ./account
import ./main { play }
import ./reminders
import ./helpers/accounts { account_of, invited, secretary, signed_in }
import ./helpers/agendas { meeting_about, outcome, verdicts }
import ./helpers/answers { has_no_tie }
import ./helpers/boards { meeting_with_all_cleared }
import ./helpers/clock { skip_to }
import ./helpers/lists { set_bylaws, start_year_in }

test "the secretary sets the quorum, but not to nobody, and chooses the year"
    with scenarios, test_tabs {
  play(() => {
    tab = secretary().open_tab("/board")
    expect tab.texts(css(".stats dd")) == ["3 members", "January", "December", "Not chosen"]
    tab.click("Change the rules")
    tab.type("Quorum", "0")
    tab.click("Save")
    expect tab.is_visible("Enter a whole number, 1 or more.")

    tab.type("Quorum", "4")
    tab.type("The board's year begins in", "April")
    tab.click("Save")
    expect tab.texts(css(".stats dd")) == ["4 members", "April", "March", "Not chosen"]
  })
}

test "a secretary's first screen asks for a time zone until there is one"
    with scenarios, test_tabs {
  play(() => {
    expect not invited("Ann").open_tab("/").is_visible("Choose a time zone")
    tab = secretary().open_tab("/")
    tab.click("Choose a time zone")
    tab.click("Change the rules")
    tab.type("Time zone", "Europe/Londn")
    tab.click("Save")
    expect tab.is_visible(terms.unknown_zone)

    tab.type("Time zone", "new york")
    tab.click(role(:option, "America/New_York"))
    tab.click("Save")
    expect tab.texts(css(".stats dd"))[3] == "America/New_York"

    tab.click("Change the rules")
    expect tab.value("Time zone") == "America/New_York"
    (typed, shown) = each(("Europe/London", "Europe/London"), ("", "Not chosen"))
    tab.type("Time zone", typed)
    tab.click("Save")
    expect tab.texts(css(".stats dd"))[3] == shown
    tab.click("Meetings")
    expect tab.is_visible("Choose a time zone") == typed.is_empty()
  })
}

test "the server refuses an unknown time zone, and whatever is saved with it" with scenarios {
  play(() => {
    for name in ["Europe/Londn", "", "Europe", "../UTC", "GMT+1"] {
      expect set_bylaws(Bylaws { quorum: 4, first_month: 1, time_zone: name }) fails e
        and e.message == terms.unknown_zone
    }

    expect secretary().send(Server.bylaws.current()) == Bylaws { quorum: 3, first_month: 1 }
  })
}

// ## Moving the year's first month

fn left_to_answer(name: Str) -> Int { signed_in(name).send(Server.account.me()).unanswered }

test "moving the first month doesn't bring back answers that have lapsed"
    with scenarios, test_tabs {
  play(() => {
    _ = meeting_with_all_cleared()
    skip_to("2028-02-01T09:00:00Z")
    id = meeting_about("Bank", "2028-02-10")
    start_year_in(4)
    if each(false, true) {
      kill()
      start([])
    }

    expect outcome(id, "Loan") == "waiting: /Ann Bo Cy/Di"
    expect signed_in("Ann").open_tab("/declaration").texts(css(".due .answer"))
      == List.filled(2, Text("To renew from Mar 1, 2027 · No tie"))
    expect secretary().open_tab("/register").screen().contains("0 of 4 declarations complete")
    expect secretary().send(Server.reminders.send([account_of("Ann").id])) == ["Ann"]

    for name in ["Ann", "Bo", "Cy"] { has_no_tie(signed_in(name), ["Bank"]) }
    expect outcome(id, "Loan") == "cleared: Ann Bo Cy//Di"
  })
}

test "an answer that won't last the form's year is asked for again, but counts until it lapses"
    with scenarios {
  play(() => {
    _ = meeting_with_all_cleared()
    skip_to("2027-06-01T09:00:00Z")
    ids = ["2027-12-15", "2028-02-10"].map(day => meeting_about("Bank", day))
    start_year_in(4)
    expect ids.flat_map(id => verdicts(id)) == [:cleared, :waiting] and left_to_answer("Ann") == 2
    start_year_in(1)
    expect ids.flat_map(id => verdicts(id)) == [:cleared, :waiting] and left_to_answer("Ann") == 0
    start_year_in(7)
    expect ids.flat_map(id => verdicts(id)) == [:waiting, :waiting] and left_to_answer("Ann") == 2
  })
}

test "moving the first month back undoes a shortening, but not for a meeting that's over"
    with scenarios {
  play(() => {
    _ = meeting_with_all_cleared()
    skip_to("2027-06-01T09:00:00Z")
    december = meeting_about("Bank", "2027-12-15")
    start_year_in(7)
    expect verdicts(december) == [:waiting]

    skip_to("2027-08-02T09:00:00Z")
    july = meeting_about("Bank", "2027-07-15")
    start_year_in(1)
    expect verdicts(december) == [:cleared] and left_to_answer("Ann") == 0
    expect outcome(july, "Loan") == "waiting: /Ann Bo Cy/Di"
  })
}

test "an answer keeps the year that it was given for, even if the clock is set back"
    with scenarios {
  play(() => {
    _ = meeting_with_all_cleared()
    id = meeting_about("Bank", "2028-02-10")
    skip_to("2027-02-20T09:00:00Z")
    start_year_in(3)
    skip_to("2027-03-02T09:00:00Z")
    expect verdicts(id) == [:waiting] and left_to_answer("Ann") == 2

    // Nor is a member asked for ever after a change that's dated ahead.
    skip_to("2027-09-01T09:00:00Z")
    start_year_in(4)
    skip_to("2027-03-03T09:00:00Z")
    has_no_tie(signed_in("Ann"), ["Bank", "Cafe"])
    expect outcome(id, "Loan") == "waiting: Ann/Bo Cy/Di" and left_to_answer("Ann") == 0
  })
}
