import tasks
import test_tabs { css }
import server/scenarios { becomes_true, kill, start }
import ./main { play }
import ./people { Appointment }
import ./helpers/accounts {
  account_of, bring_back, invited, leaving, reappoint, secretary, signed_in,
}
import ./helpers/agendas {
  edit_item, edit_occasion, item_called, name_on, names, outcome, put_on_agenda, record_now,
  recording, reschedule, take_off, ticking,
}
import ./helpers/answers {
  declares, has_tie, interest_rows, question_about, reminder_to, seen_by, steps_of, withdraws,
}
import ./helpers/boards { meeting_with_all_cleared, Sample }
import ./helpers/clock { skip_to }
import ./helpers/lists { listed, rename }
import ./helpers/screens { group, wording_once_recorded }

with scenarios

test "a reason isn't blank, and has up to 500 characters" {
  expect Reason.of(each("", " \n\u{a0}", "a".repeat(501))) is none
  expect Reason.of("é".repeat(500)) is not none
}

test "each step stays in its member's history, as it was shown" {
  play(() => {
    Sample { id, ann, bo, .. } = meeting_with_all_cleared()
    declares(bo, id, "Lunch", "My niece is the cook")
    declares(bo, id, "Loan", "I'd guarantee it")
    edit_item(id, "Lunch", topic => { topic.title = "Catering" })
    reschedule(id, "2027-03-10")
    skip_to("2027-03-02T09:00:00Z")
    declares(bo, id, "Catering", "My niece owns it")
    withdraws(bo, id, "Catering")
    expect withdraws(bo, id, "Catering") fails e and e.message.contains("no interest")
    expect steps_of(ann).is_empty()
    expect steps_of(bo) == [
      "2027-03-02: Spring meeting, 2027-03-10, Catering, withdrawn",
      "2027-03-02: Spring meeting, 2027-03-10, Catering, My niece owns it",
      "2027-03-01: Spring meeting, 2027-03-01, Loan, I'd guarantee it",
      "2027-03-01: Spring meeting, 2027-03-01, Lunch, My niece is the cook",
    ]
  })
}

test "a step needs a seat now and on the day, and a meeting that isn't recorded" {
  play(() => {
    Sample { id, ann, bo, .. } = meeting_with_all_cleared()
    for member in [ann, bo] { declares(member, id, "Lunch") }
    skip_to("2027-03-02T09:00:00Z")
    reappoint("Ann", Appointment { name: "Ann", position: :secretary })
    (ed, bos_screen) = (invited("Ed"), seen_by(bo, id, "Lunch"))
    for outsider in [secretary(), signed_in("Ann"), ed] {
      expect declares(outsider, id, "Lunch") fails e and e.kind is :forbidden
      expect withdraws(outsider, id, "Lunch") fails e and e.kind is :forbidden
      expect outsider.send(Server.interests.withdraw(bos_screen)) fails e and e.kind is :forbidden
    }

    record_now(id)
    expect withdraws(bo, id, "Lunch") fails e and e.message.contains("has been recorded")
    expect declares(bo, id, "Loan") fails e and e.message.contains("has been recorded")
    expect steps_of(bo).size == 1
  })
}

type Meanwhile = meeting_title | day | item_title | organizations | their_names | own_step

test "a step is refused from a screen that's out of date" {
  meanwhile = each(Meanwhile.all)
  play(() => {
    Sample { id, bo, .. } = meeting_with_all_cleared()
    declares(bo, id, "Lunch")
    seen = seen_by(bo, id, "Lunch")
    match meanwhile {
      :meeting_title => edit_occasion(id, occasion => { occasion.title = "AGM" })
      :day => reschedule(id, "2027-03-10")
      :item_title => edit_item(id, "Lunch", topic => { topic.title = "Catering" })
      :organizations => edit_item(id, "Lunch", topic => topic.organization_ids.clear())
      :their_names => rename("Cafe", "Casino")
      :own_step => declares(bo, id, "Lunch", "On second thoughts")
    }

    for call in [Server.interests.declare(seen, "Another"), Server.interests.withdraw(seen)] {
      expect bo.send(call) fails e and e.code == "changed_elsewhere"
    }
  })
}

test "other changes to an item, and other members' steps, don't stop one" {
  play(() => {
    Sample { id, ann, bo, .. } = meeting_with_all_cleared()
    seen = seen_by(bo, id, "Lunch")
    edit_item(id, "Lunch", topic => { topic.needs = 4 })
    name_on(id, "Lunch", ["Bo"])
    declares(ann, id, "Lunch")
    bo.send(Server.interests.declare(seen, "My niece is the cook"))
  })
}

test "of steps that are sent at once, one is taken from each member" {
  play(() => {
    Sample { id, ann, bo, .. } = meeting_with_all_cleared()
    (senders, seen) = ([ann, ann, bo], seen_by(ann, id, "Lunch"))
    call = Server.interests.declare(seen, "It's personal")
    replies = tasks.map_index(3, i => senders[i].post_call(call))
    expect replies.count(reply => reply.status() == 200) == 2
    expect steps_of(ann).size == 1 and steps_of(bo).size == 1
  })
}

test "steps on one item stop at ten a day, but a new interest is never turned away" {
  play(() => {
    Sample { id, ann, .. } = meeting_with_all_cleared()
    for _ in 0..5 {
      declares(ann, id, "Lunch")
      withdraws(ann, id, "Lunch")
    }

    declares(ann, id, "Lunch")
    refusal = "You've changed your interest in this item too often today. Try again tomorrow."
    expect declares(ann, id, "Lunch", "Another") fails e and e.message == refusal
    expect withdraws(ann, id, "Lunch") fails e and e.message == refusal
    declares(ann, id, "Expenses")

    skip_to("2027-03-02T00:01:00Z")
    withdraws(ann, id, "Lunch")
    expect steps_of(ann).count(step => step.contains("Lunch")) == 12
    expect outcome(id, "Lunch") == "cleared: Bo Cy Di//Ann"
    expect interest_rows().filter(row => row.contains("Lunch"))
      == ["Ann,Spring meeting,2027-03-01,Lunch,It's personal,2027-03-01,Withdrawn"]
  })
}

// ## Verdicts and minutes

test "one member who's named and one with an interest leave too few" with test_tabs {
  play(() => {
    Sample { id, bo, .. } = meeting_with_all_cleared()
    name_on(id, "Expenses", ["Ann"])
    declares(bo, id, "Expenses")
    expect outcome(id, "Expenses") == "too_few: Cy Di//Ann Bo"
    expect outcome(id, "Lunch") == "cleared: Ann Bo Cy Di//"
    expect wording_once_recorded(id)[2]
      == "Expenses: The item concerned Ann, who had to leave. Bo had declared a personal interest, and had to leave. 2 members could decide, short of the 3 needed."
  })
}

fn declared_around_midnight() -> Sample {
  sample = meeting_with_all_cleared()
  skip_to("2027-03-01T23:59:00Z")
  declares(sample.ann, sample.id, "Lunch")
  skip_to("2027-03-02T00:01:00Z")
  declares(sample.bo, sample.id, "Lunch")
  skip_to("2027-03-02T09:00:00Z")
  withdraws(sample.ann, sample.id, "Lunch")
  sample
}

test "an interest counts as it stood at midnight, and a later one is late" with test_tabs {
  play(() => {
    expect wording_once_recorded(declared_around_midnight().id)[1]
      == "Lunch: Ann had declared a personal interest, and had to leave. Bo declared a personal interest after the meeting, and isn't counted. 2 members could decide, short of the 3 needed."
  })
}

test "a member who withdraws a late interest is counted again" with test_tabs {
  play(() => {
    Sample { id, bo, .. } = declared_around_midnight()
    withdraws(bo, id, "Lunch")
    expect wording_once_recorded(id)[1]
      == "Lunch: Ann had declared a personal interest, and had to leave. 3 members could decide, which met the 3 needed."
  })
}

test "a meeting that's moved goes by the interests of its new day" {
  play(() => {
    id = declared_around_midnight().id
    reschedule(id, "2027-03-10")
    expect outcome(id, "Lunch") == "cleared: Ann Cy Di//Bo"
  })
}

test "a member who attended gets every sentence that's true of them, and one who didn't gets none"
    with test_tabs {
  has_di_come = each(true, false)
  play(() => {
    Sample { id, ann, cy, di, .. } = meeting_with_all_cleared()
    name_on(id, "Loan", ["Di"])
    declares(di, id, "Loan")
    expect names(item_called(id, "Loan"), :must_leave) == ["Di"]

    skip_to("2027-03-02T09:00:00Z")
    declares(ann, id, "Loan")
    has_tie(cy, "Bank")
    secretary().send(ticking("Di", id, has_di_come))
    tab = ann.open_tab("/meetings/{id}")
    expect group(tab, 1, :tied_late) == [
      "Ann personal interest declared after the meeting",
      "Cy tie to Bank declared after the meeting",
    ]
    if has_di_come {
      expect group(tab, 1, :must_leave)
        == ["Di tie to Bank the item concerns them personal interest"]
    }

    about_di = " Di had declared a tie to Bank, and had to leave. The item concerned Di, who had to leave. Di had declared a personal interest, and had to leave."
    the_rest = " Cy declared a tie to Bank after the meeting, and isn't counted. Ann declared a personal interest after the meeting, and isn't counted. 1 member could decide, short of the 3 needed."
    expect wording_once_recorded(id)[0]
      == "Loan:{if has_di_come { about_di } else { "" }}{the_rest}"
  })
}

test "an interest is no answer about an organization, and nor is withdrawing it" {
  play(() => {
    Sample { id, ann, bo, .. } = meeting_with_all_cleared()
    _ = listed("Dairy")
    put_on_agenda(id, "Milk", ["Dairy"])
    declares(ann, id, "Milk", "My herd")
    expect outcome(id, "Milk") == "waiting: /Bo Cy Di/Ann"
    expect question_about(ann, "Dairy").status is :never_answered
    letter = reminder_to("Ann")
    expect letter.contains("- Dairy") and not letter.contains("My herd")

    declares(bo, id, "Milk")
    expect outcome(id, "Milk") == "too_few: /Cy Di/Ann Bo"
    for member in [ann, bo] { withdraws(member, id, "Milk") }
    expect outcome(id, "Milk") == "waiting: /Ann Bo Cy Di/"
  })
}

test "an interest stands through edits, a move, a return and a restart, but goes with its item" {
  play(() => {
    Sample { id, bo, cy, .. } = meeting_with_all_cleared()
    declares(bo, id, "Lunch", "My niece is the cook")
    cys_screen = seen_by(cy, id, "Lunch")
    edit_item(id, "Lunch", topic => {
      topic.title = "Catering"
      topic.organization_ids.clear()
    })

    item = item_called(id, "Catering")
    secretary().send(Server.agenda.reorder(id, item.id, item_called(id, "Loan").id))
    reschedule(id, "2028-02-01")
    secretary().send(leaving("Bo"))
    bring_back("Bo")
    kill()
    start([])
    expect outcome(id, "Catering") == "cleared: Ann Cy Di//Bo"
    late_call = Server.interests.declare(cys_screen, "It's personal")
    expect cy.send(late_call) fails e and e.code == "changed_elsewhere"

    take_off(id, "Catering")
    put_on_agenda(id, "Lunch", [])
    expect cy.send(late_call) fails e and e.message == "That item has been taken off the agenda."
    expect steps_of(signed_in("Bo"))
      == ["2027-03-01: Spring meeting, 2027-03-01, Lunch, My niece is the cook"]
    expect interest_rows()
      == ["Bo,Spring meeting,2027-03-01,Lunch,My niece is the cook,2027-03-01,Item removed"]
    expect outcome(id, "Lunch") == "cleared: Ann Bo Cy Di//"
  })
}

test "a meeting isn't recorded from a screen that has missed an interest" {
  play(() => {
    Sample { id, di, .. } = meeting_with_all_cleared()
    stale = recording(id)
    declares(di, id, "Loan")  // She had to leave it anyway, so only the wording changes.
    expect secretary().send(stale) fails e and e.code == "changed_elsewhere"
  })
}

// ## Screens

test "a member declares an interest, changes its reason and withdraws it" with test_tabs {
  play(() => {
    Sample { id, bo, .. } = meeting_with_all_cleared()
    tab = bo.open_tab("/meetings/{id}")
    tab.click("Declare a personal interest in Lunch")
    for refused in [" ", "a".repeat(501)] {
      tab.type("Reason", refused)
      tab.click("Declare this interest")
      expect tab.is_visible("Enter a reason of up to 500 characters.") and steps_of(bo).is_empty()
    }

    tab.type("Reason", "My niece is the cook")
    tab.click("Declare this interest")
    expect outcome(id, "Lunch") == "cleared: Ann Cy Di//Bo"
    expect group(tab, 2, :must_leave) == ["Bo personal interest"]
    expect tab.texts(css(".alert")) == ["You must leave the room for item 2."]
    expect tab.texts(css(".own-interest p")) == ["Your personal interest: My niece is the cook"]
    expect bo.open_tab("/").texts(css(".meeting li > div"))
      == ["1. Loan", "2. Lunch You step out", "3. Expenses"]

    tab.click("Change reason for Lunch")
    expect tab.value("Reason") == "My niece is the cook"
    tab.type("Reason", "My niece owns it")
    tab.click("Declare this interest")
    tab.click("Withdraw your interest in Lunch")
    tab.click("Withdraw it")
    expect outcome(id, "Lunch") == "cleared: Ann Bo Cy Di//"

    tab.click("Declaration")
    tab.click("History of personal interests")
    expect tab.texts(css(".interests li > div small"))
      == ["Withdrawn", "Declared: My niece owns it", "Declared: My niece is the cook"]
  })
}

test "only its member and a secretary read a reason, before the record and after" with test_tabs {
  is_recorded = each(false, true)
  play(() => {
    Sample { id, bo, cy, .. } = meeting_with_all_cleared()
    declares(bo, id, "Lunch", "My niece is the cook")
    if is_recorded { record_now(id) }
    expect not secretary().open_tab("/meetings/{id}").received_text().contains("niece")

    bos_page = "/register/{account_of("Bo").id}"
    for tab in [bo.open_tab("/declaration"), secretary().open_tab(bos_page)] {
      tab.click("History of personal interests")
      expect tab.has_text(css(".interests li"), "Lunch · Spring meeting, Mar 1, 2027")
      expect tab.is_visible("Declared: My niece is the cook")
    }

    cys_tab = cy.open_tab("/meetings/{id}")
    expect group(cys_tab, 2, :must_leave) == ["Bo personal interest"]
    for address in ["/", "/declaration", "/register", bos_page] {
      expect not cys_tab.received_text().contains("niece")
      cys_tab.visit(address)
    }

    expect not cys_tab.received_text().contains("niece")
  })
}

test "a member's own printout of an agenda leaves their reason out" with test_tabs {
  play(() => {
    Sample { id, bo, .. } = meeting_with_all_cleared()
    declares(bo, id, "Lunch", "My niece is the cook")
    tab = bo.open_tab("/meetings/{id}")
    expect tab.screen().contains("niece")
    tab.set_printing(true)
    expect tab.is_visible("personal interest") and not tab.screen().contains("niece")

    tab.set_printing(false)
    tab.click("Change reason for Lunch")
    expect tab.is_visible(css("textarea"))
    tab.set_printing(true)
    expect not tab.is_visible(css("textarea"))
  })
}

test "only those who may declare are offered to, and being named can't be withdrawn"
    with test_tabs {
  play(() => {
    Sample { id, ann, .. } = meeting_with_all_cleared()
    name_on(id, "Expenses", ["Ann"])
    skip_to("2027-03-02T09:00:00Z")
    reappoint("Bo", Appointment { name: "Bo", position: :secretary })
    for outsider in [secretary(), signed_in("Bo"), invited("Ed")] {
      expect outsider.open_tab("/meetings/{id}").count(css(".own-interest")) == 0
    }

    expect ann.open_tab("/meetings/{id}").texts(css(".own-interest"))
      == List.filled(3, Text("Declare a personal interest"))
    record_now(id)
    expect ann.open_tab("/meetings/{id}").count(css(".own-interest")) == 0
  })
}

test "an item that's renamed while a member types stops their first press" with test_tabs {
  play(() => {
    Sample { id, cy, .. } = meeting_with_all_cleared()
    tab = cy.open_tab("/meetings/{id}")
    tab.click("Declare a personal interest in Lunch")
    tab.type("Reason", "I own the van")
    edit_item(id, "Lunch", topic => { topic.title = "Catering" })
    expect becomes_true(15s, () => tab.is_visible("Your interest in Catering"))
    tab.click("Declare this interest")
    expect tab.screen().contains("has changed since") and steps_of(cy).is_empty()
    tab.click("Declare this interest")
    expect steps_of(cy) == ["2027-03-01: Spring meeting, 2027-03-01, Catering, I own the van"]
  })
}
