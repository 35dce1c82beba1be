import test_tabs { css, role }
import server/scenarios { kill, start, wait }
import ./account { secretary }
import ./agenda { agenda_of, put_on_agenda, Sample, sample_meeting, scheduled }
import ./bylaws { Bylaws, set_bylaws }
import ./declarations { has_no_tie, has_tie }
import ./main { play }
import ./meetings { Outline }
import ./organizations { archive, rename }
import ./people { account_of, leaving }
import ./attendance

with scenarios

fn record_now(id: Str) {
  secretary().send(Server.minutes.record(Seen.of(agenda_of(id))))
}

test "a secretary records a meeting, and copies its wording for the minutes" with test_tabs {
  play(() => {
    tab = secretary().open_tab("/meetings/{sample_meeting().id}")
    tab.click("Record for the minutes")
    tab.click("Record it")
    expect tab.texts(css(".verdict")) == ["Cleared", "Not cleared", "Not cleared"]
    expect not tab.is_visible("Add item") and tab.is_disabled(role(:checkbox, "Ann"))

    tab.click("Copy")
    expect tab.copied() == """
      Loan: Di had declared a tie to Bank, and had to leave. 3 members could decide, which met the 3 needed.

      Lunch: Not counted, for want of a declaration: Cy and Di. 2 members could decide, short of the 3 needed.

      Milk: Bo had declared a tie to Dairy, and had to leave. Cy had declared a tie to Dairy, and had to leave. Not counted, for want of a declaration: Di. 1 member could decide, short of the 3 needed.
      """

    tab.click("Meetings")
    expect tab.texts(css(".earlier .badge")) == ["Recorded · 1 of 3 cleared"]
  })
}

test "nothing that happens later changes a record" {
  play(() => {
    Sample { id, ann, di, .. } = sample_meeting()
    record_now(id)
    recorded = agenda_of(id)
    has_tie(ann, "Bank")
    has_no_tie(di, ["Cafe"])
    rename("Bank", "Casino")
    archive("Dairy")
    set_bylaws(Bylaws { quorum: 1, first_month: 6 })
    secretary().send(leaving("Bo"))

    outline = Outline { id, occasion: recorded.occasion, item_ids: recorded.items.map(it => it.id) }
    expect secretary().send(Server.meetings.delete(Seen.of(outline))) fails e and is_too_late(e)
    expect ann.send(Server.attendance.set_coming(account_of("Ann").id, id, false)) fails e
      and is_too_late(e)
    expect put_on_agenda(id, "Afterthought", []) fails e and is_too_late(e)
    expect record_now(id) fails e and is_too_late(e)

    kill()
    start([])
    expect agenda_of(id) == recorded
  })
}

fn is_too_late(refusal: calls.CallError) -> Bool {
  refusal.message == "This meeting has been recorded, and can't be changed."
}

test "a meeting isn't recorded from a screen that has missed a new tie" {
  play(() => {
    Sample { id, ann, .. } = sample_meeting()
    shown = agenda_of(id)
    has_tie(ann, "Bank")
    expect secretary().send(Server.minutes.record(Seen.of(shown))) fails e
      and e.code == "changed_elsewhere"
  })
}

test "a meeting can't be recorded until its day has begun somewhere" {
  play(() => {
    id = scheduled("Tomorrow", "2027-03-02")
    expect record_now(id) fails e and e.message.contains("before its day")
    wait(1h)  // It's now 10:00 in UTC, and midnight in Kiribati.
    record_now(id)
  })
}
