import test_tabs { css, role }
import server/scenarios
import ./main { play }
import ./helpers/accounts { secretary }
import ./helpers/agendas {
  agenda_of, excuse, excusing, names, outcome, put_on_agenda, reschedule, scheduled, ticking,
  verdicts,
}
import ./helpers/answers { has_tie }
import ./helpers/boards { meeting_with_all_cleared, meeting_with_each_verdict, Sample }
import ./helpers/clock { skip_to }

test "apologies take a member out of the count, at that meeting only" with scenarios, test_tabs {
  play(() => {
    (Sample { id, bo, .. }, later) = (meeting_with_each_verdict(), scheduled("AGM", "2027-06-01"))
    put_on_agenda(later, "Loan", ["Bank"])
    tab = bo.open_tab("/meetings/{id}")
    tab.click(role(:checkbox, "Bo"))
    expect tab.is_visible("3 of 4 attending")
    expect tab.texts(css(".tally p"))[0] == "2 can decide, and it takes 3."
    expect tab.texts(css(".group.must_leave li")) == ["Di tie to Bank", "Cy tie to Dairy"]
    expect verdicts(id) == [:too_few, :waiting, :too_few] and verdicts(later) == [:cleared]

    secretary().open_tab("/meetings/{id}").click(role(:checkbox, "Bo"))
    expect verdicts(id)[0] is :cleared
  })
}

test "apologies stay with a meeting whose day is changed" with scenarios, test_tabs {
  play(() => {
    id = meeting_with_all_cleared().id
    excuse("Cy", id)
    reschedule(id, "2027-03-10")
    expect not secretary().open_tab("/meetings/{id}").is_checked(role(:checkbox, "Cy"))
    expect outcome(id, "Loan") == "too_few: Ann Bo//Di"
    expect outcome(id, "Lunch") == "cleared: Ann Bo Di//"
  })
}

test "a member can't give someone else's apologies" with scenarios, test_tabs {
  play(() => {
    Sample { id, bo, .. } = meeting_with_each_verdict()
    expect bo.open_tab("/meetings/{id}").is_disabled(role(:checkbox, "Ann"))
    expect bo.send(excusing("Ann", id)) fails e
      and e.message == "Only a secretary can give someone else's apologies."
  })
}

const too_late = "This meeting is over, so only a secretary can correct who attended."

test "a member who was away can't clear an item by ticking themselves afterwards"
    with scenarios, test_tabs {
  play(() => {
    Sample { id, cy, .. } = meeting_with_each_verdict()
    skip_to("2027-03-02T11:59:00Z")
    cy.send(excusing("Cy", id))
    skip_to("2027-03-02T12:00:01Z")
    expect cy.send(ticking("Cy", id, true)) fails e and e.message == too_late
    expect verdicts(id)[0] is :too_few

    tab = cy.open_tab("/meetings/{id}")
    expect tab.is_disabled(role(:checkbox, "Cy")) and tab.is_visible("3 of 4 attended")
    expect not tab.is_visible("Untick yourself to send apologies.")
  })
}

test "a member can't keep their late tie out of the minutes by unticking themselves"
    with scenarios {
  play(() => {
    Sample { id, ann, .. } = meeting_with_each_verdict()
    skip_to("2027-03-04T09:00:00Z")
    has_tie(ann, "Bank")
    expect ann.send(excusing("Ann", id)) fails e and e.message == too_late
    expect names(agenda_of(id).items[0], :tied_late) == ["Ann"]
  })
}
