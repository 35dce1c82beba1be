import test_tabs
import server/scenarios { wait }
import ./bylaws { Bylaws }
import ./declarations
import ./main { play }
import ./people { Appointment }
import ./helpers/accounts { account_of, bring_back, invited, leaving, reappoint, secretary }
import ./helpers/agendas {
  agenda_of, deleting, edit_item, name_on, names, outcome, put_on_agenda, reschedule, scheduled,
  verdicts,
}
import ./helpers/answers { has_no_tie, has_tie }
import ./helpers/boards { meeting_with_all_cleared, meeting_with_each_verdict, Sample }
import ./helpers/clock { skip_to }
import ./helpers/lists { archive, listed, rename, set_bylaws }
import ./helpers/screens { wording_once_recorded }

with scenarios

test "a verdict follows each new answer" {
  play(() => {
    Sample { id, ann, cy, .. } = meeting_with_each_verdict()
    expect verdicts(id) == [:cleared, :waiting, :too_few]
    has_no_tie(cy, ["Cafe", "Dairy"])
    has_tie(ann, "Bank")
    expect verdicts(id) == [:too_few, :cleared, :waiting]
  })
}

test "an item stops being cleared when it gains an organization that nobody was asked about" {
  play(() => {
    id = meeting_with_each_verdict().id
    edit_item(id, "Loan", topic => topic.organization_ids.push(listed("Broker")))
    expect verdicts(id)[0] is :waiting
    expect names(agenda_of(id).items[0], :to_ask) == ["Ann", "Bo", "Cy"]
    expect names(agenda_of(id).items[0], :must_leave) == ["Di"]
  })
}

test "an item stops being cleared after a renaming, a resignation or a higher quorum" {
  play(() => {
    id = meeting_with_each_verdict().id
    rename("Bank", "Casino")
    expect verdicts(id)[0] is :waiting
    rename("Casino", "Bank")
    expect verdicts(id)[0] is :cleared
    if each(true, false) {
      secretary().send(leaving("Cy"))
    } else {
      set_bylaws(Bylaws { quorum: 4, first_month: 1 })
    }

    expect verdicts(id)[0] is :too_few
  })
}

test "a change that's saved by a fast clock reaches any meeting whose day it hadn't passed" {
  play(() => {
    id = meeting_with_each_verdict().id
    reschedule(id, "2027-03-10")
    skip_to("2027-03-11T11:59:00Z")
    secretary().send(leaving("Cy"))
    skip_to("2027-03-02T09:00:00Z")
    set_bylaws(Bylaws { quorum: 4, first_month: 1 })
    loan = copy agenda_of(id).items[0]
    expect names(loan, :may_stay) == ["Ann", "Bo"] and loan.ruling.needed == 4
  })
}

test "once a fast clock is put right, a change isn't held up behind one that it dated" {
  play(() => {
    id = meeting_with_each_verdict().id
    reschedule(id, "2027-03-10")
    skip_to("2028-03-01T09:00:00Z")
    reappoint("Cy", Appointment { name: "Cyril", position: :member })
    set_bylaws(Bylaws { quorum: 2, first_month: 1 })
    rename("Cafe", "Caterer")

    skip_to("2027-03-02T09:00:00Z")
    secretary().send(leaving("Cyril"))
    set_bylaws(Bylaws { quorum: 4, first_month: 1 })
    rename("Caterer", "Casino")
    for clock in ["2027-03-03T09:00:00Z", "2027-03-12T09:00:00Z"] {
      skip_to(clock)
      items = agenda_of(id).items
      expect names(items[0], :may_stay) == ["Ann", "Bo"]
      expect items[0].ruling.needed == 4 and items[1].organizations == ["Casino"]
    }
  })
}

test "this year's answers don't clear an item that's put off until next year" {
  play(() => {
    id = meeting_with_each_verdict().id
    reschedule(id, "2028-01-01")
    expect verdicts(id)[0] is :waiting and agenda_of(id).unopened_year == "2028"
    expect names(agenda_of(id).items[0], :must_leave) == ["Di"]
  })
}

test "once a meeting's day is over, an answer can reveal a tie but can't clear anyone" {
  play(() => {
    Sample { id, ann, cy, .. } = meeting_with_each_verdict()
    wait(48h)
    has_no_tie(cy, ["Bank", "Cafe", "Dairy"])
    expect verdicts(id) == [:cleared, :waiting, :too_few]
    expect names(agenda_of(id).items[2], :must_leave) == ["Bo", "Cy"]

    has_tie(ann, "Bank")
    expect verdicts(id)[0] is :too_few
  })
}

test "an agenda involves only organizations that members are asked about" {
  play(() => {
    (id, _) = (meeting_with_each_verdict().id, listed("Printer"))
    expect archive("Bank") fails e and e.message.contains("on the agenda of “Spring meeting”")
    archive("Printer")
    expect put_on_agenda(id, "Posters", ["Printer"]) fails e and e.message.contains("is archived")
    expect put_on_agenda(id, "Loans", ["Bank", "Bank"]) fails e and e.message.contains("once")
    made_up = Topic { title: "Posters", organization_ids: ["nothing"] }
    expect secretary().send(Server.agenda.add_item(id, made_up)) fails e
      and e.message.contains("to the list")
  })
}

test "a meeting isn't deleted from a screen that hasn't shown its newest item" {
  play(() => {
    id = scheduled("AGM", "2027-05-01")
    stale = deleting(id)
    put_on_agenda(id, "Minutes", [])
    expect secretary().send(stale) fails e and e.code == "changed_elsewhere"
  })
}

// ## Naming the members whom an item concerns

test "a member who's named must leave that item alone, until it's corrected" with test_tabs {
  play(() => {
    Sample { id, ann, .. } = meeting_with_all_cleared()
    declared = ann.send(Server.declarations.mine())
    name_on(id, "Expenses", ["Cy", "Bo"])
    expect outcome(id, "Expenses") == "too_few: Ann Di//Bo Cy"

    skip_to("2027-03-02T09:00:00Z")
    name_on(id, "Expenses", ["Ann"])
    expect outcome(id, "Expenses") == "cleared: Bo Cy Di//Ann"
    expect outcome(id, "Loan") == "cleared: Ann Bo Cy//Di"
    expect outcome(id, "Lunch") == "cleared: Ann Bo Cy Di//"
    expect ann.send(Server.declarations.mine()) == declared
    expect wording_once_recorded(id)[2]
      == "Expenses: The item concerned Ann, who had to leave. 3 members could decide, which met the 3 needed."
    expect name_on(id, "Expenses", []) fails e and e.message.contains("has been recorded")
  })
}

test "a named member who has lost their seat is ignored, and a newcomer can't be named"
    with test_tabs {
  play(() => {
    id = meeting_with_all_cleared().id
    name_on(id, "Expenses", ["Ann"])
    skip_to("2027-03-01T10:00:00Z")
    secretary().send(leaving("Ann"))
    edit_item(id, "Expenses", topic => { topic.title = "Travel" })

    skip_to("2027-03-02T09:00:00Z")
    _ = invited("Ed")
    for name in ["Ann", "Ed", "Secretary"] {
      refusal = "“{name}” has no seat at this meeting, so can't be named."
      expect name_on(id, "Lunch", [name]) fails e and e.message == refusal
      added = Topic { title: "Gifts", named_ids: [account_of(name).id] }
      expect secretary().send(Server.agenda.add_item(id, added)) fails e and e.message == refusal
    }

    expect name_on(id, "Lunch", ["Bo", "Bo"]) fails e and e.message == "Name each member once."
    expect wording_once_recorded(id)[2] == "Travel: 3 members could decide, which met the 3 needed."
  })
}

test "a named member who regains their seat must leave again" {
  play(() => {
    id = meeting_with_all_cleared().id
    name_on(id, "Expenses", ["Ann"])
    secretary().send(leaving("Ann"))
    edit_item(id, "Expenses", topic => { topic.title = "Travel" })
    bring_back("Ann")
    expect outcome(id, "Travel") == "cleared: Bo Cy Di//Ann"
  })
}
