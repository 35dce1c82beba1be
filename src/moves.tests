import tasks
import test_tabs { BrowserTab, css }
import server/scenarios { becomes_true, checkpoint, kill, start, wait }
import ../share/agenda_types { Agenda }
import ./interests
import ./main { play }
import ./meetings
import ./helpers/accounts { account_of, invited, leaving, secretary, signed_in }
import ./helpers/agendas {
  agenda_of, delete_meeting, edit_item, edit_occasion, excuse, item_called, move_to, moving,
  name_on, names, outcome, put_on_agenda, record_now, recording, reschedule, scheduled, take_off,
  taking_off,
}
import ./helpers/answers { declares, has_tie, interest_rows, seen_by, steps_of, withdraws }
import ./helpers/boards { meeting_with_all_cleared, Sample, two_meetings }
import ./helpers/clock { skip_to }
import ./helpers/screens { wording_once_recorded }

with scenarios

fn titles(id: Str) -> List<Text> { agenda_of(id).items.map(item => Text(item.topic.title)) }

fn offered(id: Str) -> List<Text> {
  secretary()
    .send(Server.moves.destinations())
    .filter(it => it.id != id)
    .map(it => Text(it.occasion.title))
}

test "a moved item goes last, stays there through a restart, and can be moved back" with test_tabs {
  play(() => {
    (Sample { id, di, .. }, april) = two_meetings()
    (spring_items, april_items) = (agenda_of(id).items, agenda_of(april).items)
    expect offered(id) == ["April meeting"]
    move_to(id, "Loan", april)
    if each(false, true) {
      kill()
      start([])
    }

    expect agenda_of(id).items == spring_items[1..]
    expect agenda_of(april).items == april_items + spring_items[..1]
    expect outcome(april, "Loan") == "cleared: Ann Bo Cy//Di"
    expect di.open_tab("/").texts(css(".meeting li > div"))
      == ["1. Lunch", "2. Expenses", "1. Budget", "2. Loan You step out"]

    move_to(april, "Loan", id)
    expect titles(id) == ["Lunch", "Expenses", "Loan"] and titles(april) == ["Budget"]
  })
}

test "a move sends no mail" {
  play(() => {
    (Sample { id, .. }, april) = two_meetings()
    since = checkpoint()
    move_to(id, "Loan", april)
    wait(1m)
    for name in ["secretary", "ann", "bo", "cy", "di"] {
      expect since.outgoing_calls("MAIL {name}@example.com").is_empty()
    }
  })
}

test "a moved item goes by its new meeting's apologies" {
  play(() => {
    (Sample { id, .. }, april) = two_meetings()
    excuse("Cy", id)
    expect outcome(id, "Loan") == "too_few: Ann Bo//Di"
    move_to(id, "Loan", april)
    expect outcome(april, "Loan") == "cleared: Ann Bo Cy//Di"
    expect names(item_called(id, "Lunch"), :absent) == ["Cy"]
    excuse("Bo", april)
    expect outcome(april, "Loan") == "too_few: Ann Cy//Di"
  })
}

test "a moved item keeps whom it names and the number that it needs, and goes by the new board" {
  play(() => {
    (Sample { id, .. }, april) = two_meetings()
    name_on(id, "Expenses", ["Ann"])
    edit_item(id, "Expenses", topic => { topic.needs = 4 })
    expect outcome(id, "Expenses") == "too_few: Bo Cy Di//Ann"
    skip_to("2027-03-02T09:00:00Z")
    _ = invited("Ed")
    move_to(id, "Expenses", april)
    expect outcome(april, "Expenses") == "cleared: Bo Cy Di Ed//Ann"
    expect item_called(april, "Expenses").ruling.needed == 4
  })
}

test "an item can be moved to a meeting at which someone whom it names has no seat" {
  play(() => {
    (Sample { id, .. }, april) = two_meetings()
    name_on(id, "Expenses", ["Ann"])
    skip_to("2027-03-02T09:00:00Z")
    secretary().send(leaving("Ann"))
    move_to(id, "Expenses", april)
    expect outcome(april, "Expenses") == "cleared: Bo Cy Di//"
    expect item_called(april, "Expenses").topic.named_ids == [account_of("Ann").id]
  })
}

test "a record leaves out an item that was moved, and nothing moves onto or off it" with test_tabs {
  play(() => {
    (Sample { id, .. }, april) = two_meetings()
    skip_to(each("2027-03-02T09:00:00Z", "2027-03-01T10:00:00Z"))
    move_to(id, "Lunch", april)
    expect wording_once_recorded(id) == [
      "Loan: Di had declared a tie to Bank, and had to leave. 3 members could decide, which met the 3 needed.",
      "Expenses: 4 members could decide, which met the 3 needed.",
    ]

    expect offered(april).is_empty()
    expect move_to(id, "Loan", april) fails e
      and e.message == "This meeting has been recorded, and can't be changed."
    expect move_to(april, "Lunch", id) fails e
      and e.message == "“Spring meeting” has been recorded, so nothing can be moved there."
    expect titles(id) == ["Loan", "Expenses"] and titles(april) == ["Budget", "Lunch"]
  })
}

test "a tie that was late is in time for the new meeting, and the item can't go back" {
  play(() => {
    (Sample { id, ann, .. }, april) = two_meetings()
    skip_to("2027-03-02T09:00:00Z")
    has_tie(ann, "Bank")
    expect names(item_called(id, "Loan"), :tied_late) == ["Ann"]
    move_to(id, "Loan", april)
    expect outcome(april, "Loan") == "too_few: Bo Cy//Ann Di"
    expect item_called(april, "Loan").ruling.seats.all(seat => seat.late_ties.is_empty())
    expect offered(april).is_empty()
    expect move_to(april, "Loan", id) fails e
      and e.message == "The day of “Spring meeting” is over, so nothing can be moved there."
  })
}

test "a meeting is on offer until the board's midnight" {
  play(() => {
    (Sample { id, .. }, april) = two_meetings()
    skip_to("2027-04-05T22:59:00Z")
    expect offered(id) == ["April meeting"]
    move_to(id, "Loan", april)
    skip_to("2027-04-05T23:00:00Z")
    expect offered(id).is_empty()
    expect move_to(id, "Lunch", april) fails e and e.message.contains("is over")
  })
}

test "the earliest meeting is offered first, and next year's needs new answers" {
  play(() => {
    id = two_meetings().0.id
    winter = scheduled("Winter meeting", "2028-01-10")
    _ = scheduled("March extra", "2027-03-15")
    expect offered(id) == ["March extra", "April meeting", "Winter meeting"]
    move_to(id, "Lunch", winter)
    expect outcome(winter, "Lunch") == "waiting: /Ann Bo Cy Di/"
    _ = scheduled("AGM", "2027-04-05")
    expect offered(winter) == ["Spring meeting", "March extra", "April meeting", "AGM"]
  })
}

table Fault     | refusal: Str {
  by_a_member   | "You don't have permission to do that."
  to_itself     | "That item is already on this meeting's agenda."
  item_edited   | "That item has been edited or moved since it was shown, so check it first."
  edit_undone   | "That item has been edited or moved since it was shown, so check it first."
  move_undone   | "That item has been edited or moved since it was shown, so check it first."
  item_removed  | "That item has already been moved or removed."
  item_moved    | "That item has already been moved or removed."
  new_day       | "“April meeting” has a new title or day, so the item wasn't moved."
  new_title     | "“April meeting” has a new title or day, so the item wasn't moved."
  april_deleted | "“April meeting” has been deleted."
}

test "a move that's refused says why, and changes no agenda" {
  fault = each(Fault.all)
  play(() => {
    (Sample { id, ann, .. }, april) = two_meetings()
    call = moving(id, "Loan", if fault is :to_itself { id } else { april })
    match fault {
      :by_a_member | :to_itself => {}
      :item_edited => edit_item(id, "Loan", topic => { topic.title = "Mortgage" })
      :edit_undone => {
        edit_item(id, "Loan", topic => { topic.needs = 4 })
        edit_item(id, "Loan", topic => { topic.needs = none })
      }
      :move_undone => {
        move_to(id, "Loan", april)
        move_to(april, "Loan", id)
      }
      :item_removed => take_off(id, "Loan")
      :item_moved => move_to(id, "Loan", april)
      :new_day => reschedule(april, "2027-04-12")
      :new_title => edit_occasion(april, occasion => { occasion.title = "AGM" })
      :april_deleted => delete_meeting(april)
    }

    before = all_agendas()
    sender = if fault is :by_a_member { copy ann } else { secretary() }
    expect sender.send(call) fails e and e.message == fault.refusal
    expect all_agendas() == before
  })
}

fn all_agendas() -> List<Agenda> {
  secretary().send(Server.meetings.list()).map(meeting => agenda_of(meeting.id))
}

test "a move isn't stopped by a new order, a save that changes nothing, or any other item" {
  play(() => {
    (Sample { id, ann, .. }, april) = two_meetings()
    call = moving(id, "Loan", april)
    secretary().send(Server.agenda.reorder(id, item_called(id, "Loan").id, none))
    edit_item(id, "Loan", topic => { topic.title = "Loan" })
    has_tie(ann, "Bank")
    move_to(id, "Lunch", april)
    secretary().send(call)
    expect titles(id) == ["Expenses"] and titles(april) == ["Budget", "Lunch", "Loan"]
  })
}

test "an edit that has been undone doesn't stop a removal or a record" {
  play(() => {
    id = meeting_with_all_cleared().id
    stale = if each(true, false) { taking_off(id, "Loan") } else { recording(id) }
    edit_item(id, "Loan", topic => { topic.needs = 4 })
    edit_item(id, "Loan", topic => { topic.needs = none })
    secretary().send(stale)
  })
}

test "an edit that stands stops both" {
  play(() => {
    id = meeting_with_all_cleared().id
    stale = if each(true, false) { taking_off(id, "Loan") } else { recording(id) }
    edit_item(id, "Loan", topic => { topic.needs = 2 })  // The ruling is the same.
    expect secretary().send(stale) fails e and e.code == "changed_elsewhere"
  })
}

test "an undone edit that the screen receives during the confirmation stops just the first try"
    with test_tabs {
  is_removal = each(true, false)
  start_it: List<Text> = if is_removal {
    ["Actions for Loan", "Remove"]
  } else {
    ["Record for the minutes"]
  }

  confirm_it = if is_removal { "Remove it" } else { "Record it" }
  play(() => {
    id = meeting_with_all_cleared().id
    (tab, untouched) = (secretary().open_tab("/meetings/{id}"), agenda_of(id).items)
    for button in start_it { tab.click(button) }
    for needs in [some(4), none] {
      edit_item(id, "Loan", topic => { topic.needs = needs })
      expect becomes_true(15s, () => tab.screen().contains("it takes 4") == (needs is not none))
    }

    tab.click(confirm_it)
    expect tab.screen().contains("this has changed since you opened it")
    expect agenda_of(id).items == untouched and agenda_of(id).recorded is none

    for button in start_it { tab.click(button) }
    tab.click(confirm_it)
    expect titles(id).has("Loan") == not is_removal
    expect (agenda_of(id).recorded is none) == is_removal
  })
}

test "of two moves of one item at once, just one is accepted" {
  play(() => {
    (Sample { id, .. }, april) = two_meetings()
    (offices, targets) =
      ([secretary(), invited("Sam", :secretary)], [april, scheduled("May meeting", "2027-05-03")])
    sent = targets.map(to => moving(id, "Loan", to))
    replies = simulate(only: [], () => tasks.map_index(2, i => offices[i].post_call(sent[i])))
    accepted = replies.map(reply => if reply.status() == 200 { 1 } else { 0 })
    expect accepted.sum() == 1 and titles(id) == ["Lunch", "Expenses"]
    expect targets.map(to => titles(to).count(title => title == "Loan")) == accepted
  })
}

test "an item is moved once, even if the server crashes or its disk fails" {
  set_time_limit(5m)
  play(() => {
    (id, april) =
      (scheduled("Spring meeting", "2027-03-01"), scheduled("April meeting", "2027-04-05"))
    put_on_agenda(id, "Loan", [])
    (office, call) = (secretary().with_header("idempotency-key", "move"), moving(id, "Loan", april))
    _ = simulate(() => office.post_call(call))
    expect titles(id) + titles(april) == ["Loan"]
    office.send(call)
    expect titles(id).is_empty() and titles(april) == ["Loan"]
  })
}

// ## Personal interests

test "an interest goes with its item, even once the meeting that it left is gone" with test_tabs {
  play(() => {
    (Sample { id, bo, .. }, april) = two_meetings()
    declares(bo, id, "Lunch", "My niece is the cook")
    move_to(id, "Lunch", april)
    expect bo.send(Server.interests.mine(id)).size == 0
    if each(true, false) { record_now(id) } else { delete_meeting(id) }
    expect outcome(april, "Lunch") == "cleared: Ann Cy Di//Bo"
    expect outcome(april, "Budget") == "cleared: Ann Bo Cy Di//"
    expect bo.open_tab("/meetings/{april}").texts(css(".own-interest p"))
      == ["Your personal interest: My niece is the cook"]

    skip_to("2027-04-05T09:00:00Z")
    expect wording_once_recorded(april)[1]
      == "Lunch: Bo had declared a personal interest, and had to leave. 3 members could decide, which met the 3 needed."
    expect steps_of(signed_in("Bo"))
      == ["2027-03-01: Spring meeting, 2027-03-01, Lunch, My niece is the cook"]
    expect interest_rows()
      == ["Bo,Spring meeting,2027-03-01,Lunch,My niece is the cook,2027-03-01,Declared"]
  })
}

test "an interest is changed and withdrawn at the new meeting, and a move back doesn't revive it" {
  play(() => {
    (Sample { id, bo, .. }, april) = two_meetings()
    declares(bo, id, "Lunch", "My niece is the cook")
    old_screen = seen_by(bo, id, "Lunch")
    move_to(id, "Lunch", april)
    expect bo.send(Server.interests.withdraw(old_screen)) fails e and e.kind is :not_found
    declares(bo, april, "Lunch", "My niece owns it")
    withdraws(bo, april, "Lunch")
    move_to(april, "Lunch", id)
    expect outcome(id, "Lunch") == "cleared: Ann Bo Cy Di//"
    expect interest_rows()
      == ["Bo,April meeting,2027-04-05,Lunch,My niece owns it,2027-03-01,Withdrawn"]
    expect steps_of(bo) == [
      "2027-03-01: April meeting, 2027-04-05, Lunch, withdrawn",
      "2027-03-01: April meeting, 2027-04-05, Lunch, My niece owns it",
      "2027-03-01: Spring meeting, 2027-03-01, Lunch, My niece is the cook",
    ]
  })
}

test "a moved item goes by the interests of its new day, and a newcomer can declare one there" {
  play(() => {
    (Sample { id, ann, bo, .. }, april) = two_meetings()
    declares(ann, id, "Expenses")
    skip_to("2027-03-02T09:00:00Z")
    withdraws(ann, id, "Expenses")
    declares(bo, id, "Expenses")
    ed = invited("Ed")
    expect outcome(id, "Expenses") == "too_few: Cy Di//Ann"
    move_to(id, "Expenses", april)
    declares(ed, april, "Expenses")
    expect outcome(april, "Expenses") == "cleared: Ann Cy Di//Bo Ed"
  })
}

test "a move doesn't start a member's ten steps for the day again" {
  play(() => {
    (Sample { id, bo, .. }, april) = two_meetings()
    for _ in 0..10 { declares(bo, id, "Lunch") }
    move_to(id, "Lunch", april)
    expect declares(bo, april, "Lunch") fails e and e.message.contains("too often today")
  })
}

test "an interest that's declared as its item is moved either goes with it or is refused" {
  play(() => {
    (Sample { id, bo, .. }, april) = two_meetings()
    senders = [bo, secretary()]
    sent = [
      Server.interests.declare(seen_by(bo, id, "Lunch"), "It's personal"),
      moving(id, "Lunch", april),
    ]

    replies = simulate(only: [], () => tasks.map_index(2, i => senders[i].post_call(sent[i])))
    leaving_room = names(item_called(april, "Lunch"), :must_leave)
    expect leaving_room.size == steps_of(bo).size
    expect (leaving_room == ["Bo"]) == (replies[0].status() == 200)
  })
}

// ## Screens

// Opens an item's menu, and gives what it offers.
fn open_offers(tab: BrowserTab, title: Str) -> List<Text> {
  tab.click("Actions for {title}")
  tab.click("Move to another meeting")
  tab.texts(css(".destinations [role=menuitem]"))
}

test "a secretary moves an item from its menu, stays put, and is told where it went"
    with test_tabs {
  play(() => {
    (Sample { id, .. }, april) = two_meetings()
    tab = secretary().open_tab("/meetings/{id}")
    expect open_offers(tab, "Loan") == ["April meeting, April 5, 2027"]
    tab.click("April meeting, April 5, 2027")
    expect tab.is_visible("“Loan” was moved to April meeting, April 5, 2027.")
    expect tab.address() == "/meetings/{id}"
    expect tab.texts(css(".item h2")) == ["1. Lunch", "2. Expenses"]

    tab.visit("/meetings/{april}")
    expect tab.texts(css(".item h2")) == ["1. Budget", "2. Loan"]
    tab.click("Actions for Loan")
    tab.click("Edit")
    tab.type("What's to be decided", "Mortgage")
    tab.click("Save")
    expect open_offers(tab, "Mortgage") == ["Spring meeting, March 1, 2027"]
    tab.click("Spring meeting, March 1, 2027")
    expect titles(id) == ["Lunch", "Expenses", "Mortgage"]
  })
}

test "the menu lists the meetings by day, or says to add one, and is only for a secretary"
    with test_tabs {
  play(() => {
    (Sample { id, ann, .. }, april) = two_meetings()
    skip_to("2027-03-02T09:00:00Z")
    expect open_offers(secretary().open_tab("/meetings/{april}"), "Budget")
      == ["Add a meeting first."]

    _ = (scheduled("Winter meeting", "2028-01-10"), scheduled("March extra", "2027-03-15"))
    expect open_offers(secretary().open_tab("/meetings/{id}"), "Lunch") == [
      "March extra, March 15, 2027",
      "April meeting, April 5, 2027",
      "Winter meeting, January 10, 2028",
    ]

    expect not ann.open_tab("/meetings/{id}").is_visible("Actions for Lunch")
    expect ann.send(Server.moves.destinations()) fails e and e.kind is :forbidden
    record_now(id)
    expect not secretary().open_tab("/meetings/{id}").is_visible("Actions for Lunch")
  })
}

test "a secretary is told why a move was refused, even if the item's menu has gone" with test_tabs {
  is_recorded = each(false, true)
  play(() => {
    (Sample { id, .. }, april) = two_meetings()
    may = scheduled("May meeting", "2027-05-03")
    tab = secretary().open_tab("/meetings/{id}")
    _ = open_offers(tab, "Loan")
    tab.set_network(:late_request(5s))
    tab.click("April meeting, April 5, 2027")
    if is_recorded { record_now(id) } else { move_to(id, "Loan", may) }
    reason = if is_recorded { "has been recorded" } else { "has already been moved or removed" }
    expect becomes_true(20s, () => tab.screen().contains(reason))
    wait(10s)  // for the first copy of the request, which is still on its way
    expect not tab.screen().contains("was moved to") and titles(april) == ["Budget"]
  })
}

test "a change that arrives while the menu is open stops the first press" with test_tabs {
  is_item_edited = each(false, true)
  play(() => {
    (Sample { id, .. }, april) = two_meetings()
    tab = secretary().open_tab("/meetings/{id}")
    _ = open_offers(tab, "Loan")
    if is_item_edited {
      edit_item(id, "Loan", topic => { topic.needs = 4 })
    } else {
      reschedule(april, "2027-04-12")
    }

    wait(15s)
    offer = "April meeting, April {if is_item_edited { 5 } else { 12 }}, 2027"
    tab.click(offer)
    expect tab.screen().contains("has changed since") and titles(april) == ["Budget"]
    expect open_offers(tab, "Loan") == [offer]
    tab.click(offer)
    expect titles(april) == ["Budget", "Loan"]
  })
}
