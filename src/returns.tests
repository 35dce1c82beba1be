import test_tabs { css }
import server/scenarios { kill, start }
import ./main { play }
import ./people { Appointment }
import ./helpers/accounts { bring_back, leaving, reappoint, secretary, signed_in }
import ./helpers/agendas { agenda_of, meeting_about, outcome, record_now, verdicts }
import ./helpers/answers { asked_of, has_no_tie, reminder_to }
import ./helpers/boards { london, meeting_with_lunch_waiting }
import ./helpers/clock { skip_to }
import ./helpers/lists { archive, restore }

test "everyone is asked again about an organization that's restored" with scenarios, test_tabs {
  play(() => {
    id = meeting_with_lunch_waiting(zone: london).id
    record_now(id)
    recorded = agenda_of(id)
    skip_to("2027-04-01T09:00:00Z")
    archive("Bank")
    skip_to("2027-10-01T09:00:00Z")
    restore("Bank")
    kill()
    start([])
    expect agenda_of(id) == recorded
    for day in ["2027-03-20", "2027-09-30"] {
      expect verdicts(meeting_about("Bank", day)) == [:cleared]
    }

    next = meeting_about("Bank", "2027-10-10")
    expect outcome(next, "Loan") == "waiting: /Ann Bo Cy/Di"
    for name in ["Ann", "Bo", "Cy", "Di"] { expect asked_of(name).has("Bank") }
    expect reminder_to("Ann").lines().filter(line => line.starts_with("- ")) == ["- Bank"]
    expect signed_in("Ann").open_tab("/declaration").texts(css(".due .answer"))
      == ["To confirm, since it was declared on Mar 1, 2027, before Bank was restored · No tie"]

    register = secretary().open_tab("/register?part=organizations")
    expect register.texts(css("tbody tr:first-child > *")) == ["Bank", "Di", "Ann, Bo, Cy", "0"]
    expect secretary().get("/register.csv").body.contains("Di,Bank,To renew,Relative")

    for name in ["Ann", "Bo", "Cy"] { has_no_tie(signed_in(name), ["Bank"]) }
    expect verdicts(next) == [:cleared] and asked_of("Ann").is_empty()
  })
}

test "a member who regains a seat is asked again, but not one who kept it"
    with scenarios, test_tabs {
  play(() => {
    id = meeting_with_lunch_waiting(zone: london).id
    skip_to("2027-03-04T09:00:00Z")
    secretary().send(leaving("Cy"))
    reappoint("Bo", Appointment { name: "Bo", position: :secretary })
    skip_to("2027-03-05T09:00:00Z")
    bring_back("Cy")
    reappoint("Bo", Appointment { name: "Bo", position: :member })
    reappoint("Ann", Appointment { name: "Ann", position: :secretary_and_member })
    expect verdicts(id)[0] is :cleared
    next = meeting_about("Bank", "2027-03-10")
    expect outcome(next, "Loan") == "waiting: Ann/Bo Cy/Di"
    expect asked_of("Ann").is_empty() and asked_of("Bo") == ["Bank", "Cafe"]

    tab = signed_in("Bo").open_tab("/declaration")
    expect tab.texts(css(".answer"))[0]
      == "To confirm, since it was declared on Mar 1, 2027, before rejoining the board · No tie"
    tab.click("No tie to Bank")
    expect outcome(next, "Loan") == "waiting: Ann Bo/Cy/Di"
  })
}

test "after a return that a fast clock dated, a new answer counts and an old one doesn't"
    with scenarios {
  play(() => {
    id = meeting_with_lunch_waiting(day: "2027-03-10", zone: london).id
    secretary().send(leaving("Cy"))
    skip_to("2028-03-01T09:00:00Z")
    bring_back("Cy")

    skip_to("2027-03-02T09:00:00Z")
    reappoint("Cy", Appointment { name: "Cy", position: :member })
    expect outcome(id, "Loan") == "waiting: Ann Bo/Cy/Di" and asked_of("Cy") == ["Bank", "Cafe"]
    has_no_tie(signed_in("Cy"), ["Bank"])
    expect outcome(id, "Loan") == "cleared: Ann Bo Cy//Di" and asked_of("Cy") == ["Cafe"]

    secretary().send(leaving("Cy"))
    bring_back("Cy")
    expect outcome(id, "Loan") == "waiting: Ann Bo/Cy/Di"
  })
}
