// Moving the year's first month. clearance.tests compares that with a plain model.
import test_tabs { css }
import server/scenarios { kill, start }
import ./account
import ./main { play }
import ./reminders
import ./helpers/accounts { account_of, secretary, signed_in }
import ./helpers/agendas { meeting_about, outcome, verdicts }
import ./helpers/answers { has_no_tie }
import ./helpers/boards { meeting_with_all_cleared }
import ./helpers/clock { skip_to }
import ./helpers/lists { start_year_in }

fn left_to_answer(name: Str) -> Int { signed_in(name).send(Server.account.me()).unanswered }

test "moving the first month doesn't bring back answers that have lapsed"
    with scenarios, test_tabs {
  play(() => {
    _ = meeting_with_all_cleared()
    skip_to("2028-02-01T09:00:00Z")
    id = meeting_about("Bank", "2028-02-10")
    start_year_in(4)
    if each(false, true) {
      kill()
      start([])
    }

    expect outcome(id, "Loan") == "waiting: /Ann Bo Cy/Di"
    expect signed_in("Ann").open_tab("/declaration").texts(css(".due .answer"))
      == List.filled(2, Text("To renew from Mar 1, 2027 · No tie"))
    expect secretary().open_tab("/register").screen().contains("0 of 4 declarations complete")
    expect secretary().send(Server.reminders.send([account_of("Ann").id])) == ["Ann"]

    for name in ["Ann", "Bo", "Cy"] { has_no_tie(signed_in(name), ["Bank"]) }
    expect outcome(id, "Loan") == "cleared: Ann Bo Cy//Di"
  })
}

test "an answer that won't last the form's year is asked for again, but counts until it lapses"
    with scenarios {
  play(() => {
    _ = meeting_with_all_cleared()
    skip_to("2027-06-01T09:00:00Z")
    ids = ["2027-12-15", "2028-02-10"].map(day => meeting_about("Bank", day))
    start_year_in(4)
    expect ids.flat_map(id => verdicts(id)) == [:cleared, :waiting] and left_to_answer("Ann") == 2
    start_year_in(1)
    expect ids.flat_map(id => verdicts(id)) == [:cleared, :waiting] and left_to_answer("Ann") == 0
    start_year_in(7)
    expect ids.flat_map(id => verdicts(id)) == [:waiting, :waiting] and left_to_answer("Ann") == 2
  })
}

test "moving the first month back undoes a shortening, but not for a meeting that's over"
    with scenarios {
  play(() => {
    _ = meeting_with_all_cleared()
    skip_to("2027-06-01T09:00:00Z")
    december = meeting_about("Bank", "2027-12-15")
    start_year_in(7)
    expect verdicts(december) == [:waiting]

    skip_to("2027-08-02T09:00:00Z")
    july = meeting_about("Bank", "2027-07-15")
    start_year_in(1)
    expect verdicts(december) == [:cleared] and left_to_answer("Ann") == 0
    expect outcome(july, "Loan") == "waiting: /Ann Bo Cy/Di"
  })
}

test "an answer keeps the year that it was given for, even if the clock is set back"
    with scenarios {
  play(() => {
    _ = meeting_with_all_cleared()
    id = meeting_about("Bank", "2028-02-10")
    skip_to("2027-02-20T09:00:00Z")
    start_year_in(3)
    skip_to("2027-03-02T09:00:00Z")
    expect verdicts(id) == [:waiting] and left_to_answer("Ann") == 2

    // Nor is a member asked for ever after a change that's dated ahead.
    skip_to("2027-09-01T09:00:00Z")
    start_year_in(4)
    skip_to("2027-03-03T09:00:00Z")
    has_no_tie(signed_in("Ann"), ["Bank", "Cafe"])
    expect outcome(id, "Loan") == "waiting: Ann/Bo Cy/Di" and left_to_answer("Ann") == 0
  })
}
