// A meeting that's recorded after its day goes by the board, the rules and the names of that day.
import calls { Seen }
import test_tabs { css, role }
import server/scenarios { kill, start }
import ../share/agenda_types { Agenda }
import ../share/rulings { Verdict }
import ./bylaws { Bylaws }
import ./main { play }
import ./organizations
import ./people { Appointment }
import ./helpers/accounts {
  account_of, invited, inviting, leaving, reappoint, secretary, withdrawing,
}
import ./helpers/agendas { agenda_of, meeting_about, names, reschedule, ticking, verdicts }
import ./helpers/boards { meeting_with_lunch_waiting, usual_wording }
import ./helpers/clock { march_4, skip_to }
import ./helpers/lists { rename, set_bylaws }
import ./helpers/screens { wording_once_recorded }

with scenarios

fn attendees(id: Str) -> List<Text> { agenda_of(id).attendees.map(it => it.name) }

test "a past meeting keeps a member who has left, and doesn't gain a new one" with test_tabs {
  play(() => {
    id = meeting_with_lunch_waiting().id
    skip_to(march_4)
    secretary().send(leaving("Cy"))
    _ = invited("Ed")
    kill()
    start([])
    expect attendees(id) == ["Ann", "Bo", "Cy", "Di"]
    expect wording_once_recorded(id) == usual_wording

    next = meeting_about("Bank", "2027-03-10")
    expect attendees(next) == ["Ann", "Bo", "Di", "Ed"]
    expect verdicts(next) == [:waiting] and names(agenda_of(next).items[0], :to_ask) == ["Ed"]
  })
}

test "a past meeting keeps its quorum and its organizations' names" with test_tabs {
  play(() => {
    id = meeting_with_lunch_waiting().id
    skip_to(march_4)
    rename("Bank", "Bank plc")
    set_bylaws(Bylaws { quorum: 2, first_month: 1 })
    expect wording_once_recorded(id) == usual_wording
    expect agenda_of(id).items[0].organizations == ["Bank"]

    next = copy agenda_of(meeting_about("Bank plc", "2027-03-10")).items[0]
    expect next.ruling.needed == 2 and next.organizations == ["Bank plc"]
    expect names(next, :must_leave) == ["Di"] and names(next, :to_ask) == ["Ann", "Bo", "Cy"]
  })
}

test "a past meeting keeps its year" with test_tabs {
  play(() => {
    id = meeting_with_lunch_waiting(day: "2027-06-01").id
    skip_to("2027-06-04T09:00:00Z")
    set_bylaws(Bylaws { quorum: 3, first_month: 5 })
    expect wording_once_recorded(id) == usual_wording
  })
}

test "attendance is corrected for someone who has since left, but not for someone who joined later"
    with test_tabs {
  play(() => {
    id = meeting_with_lunch_waiting().id
    skip_to(march_4)
    secretary().send(leaving("Cy"))
    ed = invited("Ed")
    tab = secretary().open_tab("/meetings/{id}")
    tab.click(role(:checkbox, "Cy"))
    expect tab.texts(css(".verdict"))[0] == "Not cleared"
    tab.click(role(:checkbox, "Cy"))
    expect tab.texts(css(".verdict"))[0] == "Cleared"

    for is_coming in [false, true] {
      for sender in [secretary(), ed] {
        expect sender.send(ticking("Ed", id, is_coming)) fails e
          and e.message == "They weren't on the board that day."
      }
    }

    expect not ed.open_tab("/meetings/{id}").is_visible("Untick yourself to send apologies.")
  })
}

test "a meeting that's entered or moved afterwards goes by its day" {
  play(() => {
    _ = meeting_with_lunch_waiting()
    skip_to(march_4)
    set_bylaws(Bylaws { quorum: 4, first_month: 1 })
    secretary().send(leaving("Cy"))
    skip_to("2027-03-05T09:00:00Z")
    id = meeting_about("Bank", "2027-03-02")
    entered = copy agenda_of(id).items[0]
    expect entered.ruling.verdict is :cleared and entered.ruling.needed == 3
    expect names(entered, :may_stay) == ["Ann", "Bo", "Cy"]

    reschedule(id, "2027-03-10")
    moved = copy agenda_of(id).items[0]
    expect moved.ruling.verdict is :too_few and moved.ruling.needed == 4
    expect names(moved, :may_stay) == ["Ann", "Bo"]

    reschedule(id, "2027-03-02")
    expect agenda_of(id).items == [entered]
  })
}

test "a change applies to a meeting until the minute that its day ends" {
  (clock, verdict, needed) = each(("11:59", Verdict.cleared, 2), ("12:01", Verdict.waiting, 3))
  play(() => {
    id = meeting_with_lunch_waiting().id
    skip_to("2027-03-02T{clock}:00Z")
    set_bylaws(Bylaws { quorum: 2, first_month: 1 })
    skip_to(march_4)
    lunch = copy agenda_of(id).items[1].ruling
    expect lunch.verdict == verdict and lunch.needed == needed
  })
}

test "a past meeting shows corrected names, even once a seat or an invitation is taken away" {
  play(() => {
    id = meeting_with_lunch_waiting().id
    secretary().send(inviting("Ed", "ed@example.com"))
    skip_to(march_4)
    reappoint("Cy", Appointment { name: "Cyril", position: :secretary })
    reappoint("Ed", Appointment { name: "Edwin", position: :member })
    secretary().send(withdrawing("Edwin"))
    expect attendees(id) == ["Ann", "Bo", "Cyril", "Di", "Edwin"]
    loan = copy agenda_of(id).items[0]
    expect names(loan, :may_stay) == ["Ann", "Bo", "Cyril"] and names(loan, :to_ask) == ["Edwin"]
  })
}

test "a past meeting's items are corrected under the names of its day" with test_tabs {
  play(() => {
    id = meeting_with_lunch_waiting().id
    skip_to(march_4)
    rename("Bank", "Trust")
    rename("Cafe", "Bistro")
    tab = secretary().open_tab("/meetings/{id}")
    tab.click("Actions for Loan")
    tab.click("Edit")
    expect tab.has_text(css(".picker"), "Bank") and not tab.screen().contains("Trust")

    tab.type("Organizations involved", each("Cafe", "Bistro"))
    expect tab.texts(role(:option)) == ["Cafe now Bistro"]
    if each(true, false) { tab.click(role(:option)) } else { tab.focus("Members needed") }
    tab.click("Save")
    expect tab.is_visible("Involves Bank and Cafe")
  })
}

table Member | label: Str {
  ann        | "Ann"
  di         | "Di"
}

type Few = Int where 1 <= it <= 4

// Each of the first four is undone by doing it again.
type Step =
  | leave(Member)
  | give_up_seat(Member)
  | invite_ed
  | rename_bank
  | set_rules(quorum: Few, starts_in_may: Bool)

type Day = List<Step> where it.size <= 3
type Days = List<Day> where it.size <= 4

fn take_step(step: Step) {
  office = secretary()
  match step {
    :leave(member) => {
      account = account_of(member.label)
      office.send(Server.people.set_left(Seen.of(account), not account.has_left))
    }
    :give_up_seat(member) => {
      Appointment { name, position } = account_of(member.label).appointment
      reappoint(name, Appointment {
        name,
        position: if position.has_seat { :secretary } else { :member },
      })
    }
    :invite_ed => if present_board().has("Ed") {
      office.send(withdrawing("Ed"))
    } else {
      office.send(inviting("Ed", "ed@example.com"))
    }
    :rename_bank => if bank_name() == "Bank" {
      rename("Bank", "Bank plc")
    } else {
      rename("Bank plc", "Bank")
    }
    :set_rules(quorum, starts_in_may) =>
      set_bylaws(Bylaws { quorum, first_month: if starts_in_may { 5 } else { 1 } })
  }
}

fn present_board() -> List<Text> {
  accounts = secretary().send(Server.people.list())
  seated = accounts.filter(it => it.appointment.position.has_seat and not it.has_left)
  seated.map(it => Text(it.appointment.name))
}

fn bank_name() -> Text {
  secretary().send(Server.organizations.list())[0].profile.name
}

test "a meeting follows any changes until its day ends, and none after that" (days: Days) {
  set_time_limit(5m)
  play(() => {
    id = meeting_with_lunch_waiting().id
    var as_they_ended = List<Agenda>()
    for i, steps in days {
      day = "2027-06-0{i + 1}"
      skip_to("{day}T12:00:01Z")  // The day before has just ended.
      reschedule(id, day)
      for step in steps { take_step(step) }

      (shown, rules) = (agenda_of(id), secretary().send(Server.bylaws.current()))
      loan = shown.items[0]
      expect attendees(id) == present_board()
      expect loan.ruling.needed == rules.quorum and loan.organizations == [bank_name()]
      expect names(loan, :may_stay).has("Bo") == (bank_name() == "Bank" and rules.first_month == 1)
      as_they_ended.push(shown)
    }

    for ended in as_they_ended {
      reschedule(id, "{ended.occasion.day}")
      expect agenda_of(id).attendees == ended.attendees and agenda_of(id).items == ended.items
    }
  })
}
