// Recording a meeting. past_meetings.tests and late_ties.tests have one that's recorded late.
import test_tabs { css, role }
import server/scenarios { becomes_true, kill, start, wait }
import ./bylaws { Bylaws }
import ./main { play }
import ./helpers/accounts { leaving, secretary }
import ./helpers/agendas {
  agenda_of, delete_meeting, excusing, put_on_agenda, record_now, recording, scheduled,
}
import ./helpers/answers { has_no_tie, has_tie }
import ./helpers/boards { meeting_with_each_verdict, Sample }
import ./helpers/lists { archive, rename, set_bylaws }

with scenarios

test "a secretary records a meeting, and copies its wording for the minutes" with test_tabs {
  play(() => {
    tab = secretary().open_tab("/meetings/{meeting_with_each_verdict().id}")
    tab.click("Record for the minutes")
    tab.click("Record it")
    expect tab.texts(css(".verdict")) == ["Cleared", "Not cleared", "Not cleared"]
    expect not tab.is_visible("Add item") and tab.is_disabled(role(:checkbox, "Ann"))

    tab.click("Copy")
    expect tab.copied() == """
      Loan: Di had declared a tie to Bank, and had to leave. 3 members could decide, which met the 3 needed.

      Lunch: Not counted, for want of a declaration: Cy and Di. 2 members could decide, short of the 3 needed.

      Milk: Bo had declared a tie to Dairy, and had to leave. Cy had declared a tie to Dairy, and had to leave. Not counted, for want of a declaration: Di. 1 member could decide, short of the 3 needed.
      """

    tab.click("Meetings")
    expect tab.texts(css(".earlier .badge")) == ["Recorded · 1 of 3 cleared"]
  })
}

test "nothing that happens later changes a record" {
  play(() => {
    Sample { id, ann, di, .. } = meeting_with_each_verdict()
    record_now(id)
    recorded = agenda_of(id)
    has_tie(ann, "Bank")
    has_no_tie(di, ["Cafe"])
    rename("Bank", "Casino")
    archive("Dairy")
    set_bylaws(Bylaws { quorum: 1, first_month: 6 })
    secretary().send(leaving("Bo"))

    expect delete_meeting(id) fails e and is_too_late(e)
    expect ann.send(excusing("Ann", id)) fails e and is_too_late(e)
    expect put_on_agenda(id, "Afterthought", []) fails e and is_too_late(e)
    expect record_now(id) fails e and is_too_late(e)

    kill()
    start([])
    expect agenda_of(id) == recorded
  })
}

fn is_too_late(refusal: calls.CallError) -> Bool {
  refusal.message == "This meeting has been recorded, and can't be changed."
}

test "a meeting isn't recorded from a screen that has missed a new tie" {
  play(() => {
    Sample { id, ann, .. } = meeting_with_each_verdict()
    stale = recording(id)
    has_tie(ann, "Bank")
    expect secretary().send(stale) fails e and e.code == "changed_elsewhere"
  })
}

test "a tie that's declared while the secretary is confirming stops the record" with test_tabs {
  play(() => {
    Sample { id, ann, .. } = meeting_with_each_verdict()
    tab = secretary().open_tab("/meetings/{id}")
    tab.click("Record for the minutes")
    has_tie(ann, "Bank")
    expect becomes_true(15s, () => tab.screen().contains("0 of 3 items cleared"))
    tab.click("Record it")
    expect tab.screen().contains("has changed since") and agenda_of(id).recorded is none
  })
}

test "a meeting can't be recorded until its day has begun somewhere" {
  play(() => {
    id = scheduled("Tomorrow", "2027-03-02")
    expect record_now(id) fails e and e.message.contains("before its day")
    wait(1h)  // It's now 10:00 in UTC, and midnight in Kiribati.
    record_now(id)
  })
}
