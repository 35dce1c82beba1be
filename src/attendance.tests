import test_tabs { css, role }
import server/scenarios
import ./account { secretary }
import ./agenda { put_on_agenda, Sample, sample_meeting, scheduled, verdicts }
import ./main { play }
import ./people { account_of }

test "apologies take a member out of the count, at that meeting only" with scenarios, test_tabs {
  play(() => {
    (Sample { id, bo, .. }, later) = (sample_meeting(), scheduled("AGM", "2027-06-01"))
    put_on_agenda(later, "Loan", ["Bank"])
    tab = bo.open_tab("/meetings/{id}")
    tab.click(role(:checkbox, "Bo"))
    expect tab.is_visible("3 of 4 attending")
    expect tab.texts(css(".tally p"))[0] == "2 can decide, and it takes 3."
    expect tab.texts(css(".group.must_leave li")) == ["Di", "Cy"]
    expect verdicts(id) == [:too_few, :waiting, :too_few] and verdicts(later) == [:cleared]

    secretary().open_tab("/meetings/{id}").click(role(:checkbox, "Bo"))
    expect verdicts(id)[0] is :cleared
  })
}

test "a member can't give someone else's apologies" with scenarios, test_tabs {
  play(() => {
    Sample { id, bo, .. } = sample_meeting()
    expect bo.open_tab("/meetings/{id}").is_disabled(role(:checkbox, "Ann"))
    expect bo.send(Server.attendance.set_coming(account_of("Ann").id, id, false)) fails e
      and e.message == "Only a secretary can give someone else's apologies."
  })
}
