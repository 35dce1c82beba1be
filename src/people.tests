import tasks
import test_tabs { css }
import server/scenarios { anonymous, checkpoint, start, TestClient, wait }
import ../share/agenda_types { Topic }
import ./account
import ./agenda
import ./main { play }
import ./reset
import ./helpers/accounts {
  account_of, invite_ed, invited, inviting, leaving, mailed_code, reappoint, secretary, signed_in,
  withdrawing,
}
import ./helpers/agendas {
  delete_meeting, edit_item, item_called, move_to, name_on, outcome, put_on_agenda, reschedule,
  scheduled,
}
import ./helpers/boards { meeting_with_all_cleared, Sample, two_meetings }
import ./helpers/clock { skip_to }
import ./helpers/screens { wording_once_recorded }

test "a secretary invites someone, promotes them, and marks them as having left"
    with scenarios, test_tabs {
  play(() => {
    (office, since) = (secretary().open_tab("/board"), checkpoint())
    office.click("Invite someone")
    office.type("Name", "Ann")
    office.type("Email", "ann@example.com")
    office.click("Send invitation")
    expect office.is_visible("Invited") and office.is_visible("1 member sits on the board.")
    anonymous().send(Server.reset.set_password(mailed_code("Ann", since), "a-password"))
    ann = signed_in("Ann")
    expect ann.send(Server.people.list()) fails e and e.kind is :forbidden

    office.reload()
    office.click("Actions for Ann")
    office.click("Edit")
    office.type("Position", "secretary")
    office.click("Save")
    expect ann.send(Server.people.list()).size == 2
    expect office.is_visible("0 members sit on the board.")

    office.click("Actions for Ann")
    office.click("Mark as having left")
    office.click("They've left")
    expect ann.send(Server.people.list()) fails e and e.kind is :signed_out
    expect office.texts(css("tbody .badge")) == ["Left"]

    office.click("Actions for Ann")
    office.click("Bring back")
    expect signed_in("Ann").send(Server.account.me()).is_secretary
  })
}

test "a secretary can take a seat, but only another can demote or remove them" with scenarios {
  play(() => {
    (first, ann, own) = (secretary(), invited("Ann", :secretary), account_of("Secretary"))
    demoted = Edit.of(own.appointment, Appointment { name: "Sam", position: :member })
    expect first.send(Server.people.update(own.id, demoted)) fails e
      and e.message.contains("To step down")
    expect first.send(leaving("Secretary")) fails e and e.message.contains("To step down")

    seated = Edit.of(own.appointment, Appointment { name: "Sam", position: :secretary_and_member })
    _ = first.send(Server.people.update(own.id, seated))
    expect first.send(Server.account.me()).is_on_board

    ann.send(leaving("Sam"))
    expect first.send(Server.people.list()) fails e and e.kind is :signed_out
  })
}

test "an invitation can be withdrawn until it's accepted, and can't take over an account"
    with scenarios {
  play(() => {
    (office, _) = (secretary(), invited("Ann"))
    office.send(inviting("Bo", "bo@example.com"))
    office.send(withdrawing("Bo"))
    expect office.send(withdrawing("Ann")) fails e and e.message.contains("already accepted")
    expect office.send(inviting("Bo", "ann@example.com")) fails e and e.code == "taken"
    expect office.send(Server.people.list()).map(it => it.appointment.name) == ["Ann", "Secretary"]
  })
}

test "someone who has left isn't counted, even after their name is corrected"
    with scenarios, test_tabs {
  play(() => {
    for name in ["Ann", "Bo", "Cy"] { _ = invited(name) }
    tab = secretary().open_tab("/board")
    expect tab.is_visible("3 members sit on the board.") and tab.count(css(".alert")) == 0

    secretary().send(leaving("Cy"))
    tab.click("Actions for Cy")
    tab.click("Edit")
    tab.type("Name", "Cyril")
    tab.click("Save")
    expect tab.is_visible("2 members sit on the board.") and account_of("Cyril").has_left
    expect tab.has_text(css(".alert"), "The board is smaller than its quorum")
  })
}

// ## Someone who has yet to accept

test "a new link replaces the old one" with scenarios, test_tabs {
  play(() => {
    first = invite_ed(each(:member, :secretary))
    (tab, since) = (secretary().open_tab("/board"), checkpoint())
    tab.click("Actions for Ed")
    tab.click("Send a new link")
    second = mailed_code("Ed", since)
    expect anonymous().send(Server.reset.set_password(first, "a-password")) fails e
      and e.code == "bad-link"
    anonymous().send(Server.reset.set_password(second, "a-password"))
    expect secretary().send(Server.people.send_new_link(account_of("Ed").id)) fails e
      and e.message == "They've already accepted."
  })
}

test "a new link from an out-of-date screen doesn't undo a demotion or a withdrawal"
    with scenarios, test_tabs {
  play(() => {
    (_, office) = (invite_ed(:secretary_and_member), secretary())
    tab = secretary().open_tab("/board")
    tab.click("Actions for Ed")
    if each(true, false) {
      reappoint("Ed", Appointment { name: "Ed", position: :member })
    } else {
      office.send(withdrawing("Ed"))
    }

    corrected = office.send(Server.people.list())
    tab.click("Send a new link")
    expect office.send(Server.people.list()) == corrected
  })
}

test "inviting someone else at their address doesn't take them off the board" with scenarios {
  play(() => {
    code = invite_ed(:member)
    expect secretary().send(inviting("Flo", "ED@example.com", position: :secretary)) fails e
      and e.message == "Ed has already been invited at that address."
    anonymous().send(Server.reset.set_password(code, "a-password"))
    me = signed_in("Ed").send(Server.account.me())
    expect me.name == "Ed" and me.is_on_board and not me.is_secretary
  })
}

// ## Two people with one name

const ann_is_listed = "Ann is already on the list."

test "nobody is given the name of someone else, even one who has left" with scenarios {
  play(() => {
    (office, _, _) = (secretary(), invited("Ann"), invited("Di"))
    if each(false, true) { office.send(leaving("Ann")) }
    since = checkpoint()
    for name in ["ANN", "ann", " A\u{200b}nn\u{a0}"] {
      expect reappoint("Di", Appointment { name, position: :member }) fails e
        and e.message == ann_is_listed
      expect office.send(inviting(name, "new@example.com")) fails e and e.message == ann_is_listed
    }

    wait(1m)
    expect since.outgoing_calls("MAIL").is_empty()
    office.send(inviting("Flo", "new@example.com"))
    reappoint("Ann", Appointment { name: "ANN", position: :member })
    expect office.send(Server.people.list()).map(it => it.appointment.name)
      == ["ANN", "Di", "Flo", "Secretary"]
  })
}

test "an invitation holds its name until it's withdrawn" with scenarios {
  play(() => {
    (office, _) = (secretary(), invite_ed(:member))
    expect office.send(inviting("Ed", "other@example.com")) fails e
      and e.message == "Ed is already on the list."
    office.send(withdrawing("Ed"))
    office.send(inviting("Ed", "other@example.com"))
  })
}

test "both forms say that a name is taken" with scenarios, test_tabs {
  play(() => {
    _ = (invited("Ann"), invited("Di"))
    tab = secretary().open_tab("/board")
    tab.click("Invite someone")
    tab.type("Name", "ann")
    tab.type("Email", "new@example.com")
    tab.click("Send invitation")
    expect tab.is_visible(ann_is_listed)

    tab.click("Cancel")
    tab.click("Actions for Di")
    tab.click("Edit")
    tab.type("Name", "ANN")
    tab.click("Save")
    expect tab.is_visible(ann_is_listed)
  })
}

test "of two invitations with one name that are sent at once, just one is taken" with scenarios {
  play(() => {
    office = secretary()
    replies = tasks.map_index(2, i => office.post_call(inviting("Ed", "ed{i}@example.com")))
    expect replies.count(reply => reply.status() == 200) == 1
  })
}

test "a secretary who's added at the start may be a namesake, and be edited or brought back"
    with scenarios {
  play(() => {
    start(["ADMIN_EMAIL=second@example.com"])
    office = signed_in("second")
    expect office.send(Server.people.list()).map(it => it.appointment.name)
      == ["Secretary", "Secretary"]

    for has_left in [true, false] {
      office.send(Server.people.set_left(Seen.of(first_secretary(office)), has_left))
    }

    Account { id, appointment, .. } = first_secretary(office)
    edited = Appointment { name: each("Secretary", "SECRETARY", "Sam"), position: :member }
    expect office.send(Server.people.update(id, Edit.of(appointment, edited))) == edited
  })
}

fn first_secretary(office: TestClient) -> Account {
  accounts = office.send(Server.people.list())
  accounts.first_where(it => it.email == "secretary@example.com") else panic("not listed")
}

// ## Withdrawing the invitation of someone whom an item names

test "an invitation isn't withdrawn until its invitee's name is taken off every item"
    with scenarios, test_tabs {
  play(() => {
    (spring, april) = (meeting_with_all_cleared().id, scheduled("April meeting", "2027-04-05"))
    put_on_agenda(april, "Budget", [])
    secretary().send(inviting("Ed", "edd@example.com"))
    name_on(april, "Budget", ["Ed"])
    name_on(spring, "Lunch", ["Ann", "Ed"])
    tab = secretary().open_tab("/board")
    tab.click("Actions for Ed")
    tab.click("Withdraw invitation")
    expect tab.screen().contains(
      "Ed is named on “Lunch” at “Spring meeting” (2027-03-01) and on “Budget” at “April meeting” (2027-04-05). Take the name off before you withdraw this invitation, and put it back after any new one."
    )
    expect outcome(april, "Budget") == "cleared: Ann Bo Cy Di//Ed"

    name_on(spring, "Lunch", ["Ann"])
    expect secretary().send(withdrawing("Ed")) fails e and not e.message.contains("Lunch")
    name_on(april, "Budget", [])
    secretary().send(withdrawing("Ed"))
    secretary().send(inviting("Ed", "ed@example.com"))
    name_on(april, "Budget", ["Ed"])
    expect outcome(april, "Budget") == "cleared: Ann Bo Cy Di//Ed"
  })
}

test "a moved item holds up a withdrawal at its new meeting, until that's deleted" with scenarios {
  play(() => {
    (Sample { id, .. }, april) = two_meetings()
    _ = invite_ed(:member)
    name_on(id, "Expenses", ["Ed"])
    move_to(id, "Expenses", april)
    expect secretary().send(withdrawing("Ed")) fails e
      and e.message
        == "Ed is named on “Expenses” at “April meeting” (2027-04-05). Take the name off before you withdraw this invitation, and put it back after any new one."
    delete_meeting(april)
    secretary().send(withdrawing("Ed"))
  })
}

test "a meeting that's over holds up a withdrawal until it's recorded" with scenarios, test_tabs {
  play(() => {
    (id, _) = (meeting_with_all_cleared().id, invite_ed(:member))
    name_on(id, "Expenses", ["Ed"])
    skip_to("2027-03-02T09:00:00Z")
    expect secretary().send(withdrawing("Ed")) fails e and e.message.contains("“Expenses”")
    wording = wording_once_recorded(id)
    secretary().send(withdrawing("Ed"))
    expect wording[2]
      == "Expenses: The item concerned Ed, who had to leave. 4 members could decide, which met the 3 needed."
    expect secretary().open_tab("/meetings/{id}").is_visible(wording[2])
  })
}

test "an item that already names a withdrawn invitee keeps them, and can be edited" with scenarios {
  play(() => {
    (id, _) = (meeting_with_all_cleared().id, invite_ed(:member))
    first_ed = account_of("Ed").id
    skip_to("2027-03-02T09:00:00Z")
    secretary().send(withdrawing("Ed"))
    edit_item(id, "Expenses", topic => { topic.named_ids = [first_ed] })  // He had a seat that day.
    reschedule(id, "2027-04-05")

    _ = invite_ed(:member)
    edit_item(id, "Expenses", topic => { topic.title = "Travel" })
    expect item_called(id, "Travel").topic.named_ids == [first_ed]
    secretary().send(withdrawing("Ed"))
  })
}

test "of a naming and a withdrawal that are sent at once, just one is taken" with scenarios {
  play(() => {
    (office, id, _) = (secretary(), scheduled("AGM", "2027-06-01"), invite_ed(:member))
    topic = Topic { title: "Budget", named_ids: [account_of("Ed").id] }
    sent = [Server.agenda.add_item(id, topic), withdrawing("Ed")]
    replies = simulate(only: [], () => tasks.map_index(2, i => office.post_call(sent[i])))
    expect replies.count(reply => reply.status() == 200) == 1
  })
}
