import test_tabs { css }
import server/scenarios { kill, start, wait }
import ./main { play }
import ./helpers/accounts { signed_in }
import ./helpers/agendas { agenda_of, excusing, meeting_about, names, record_now, verdicts }
import ./helpers/answers { has_no_tie, has_tie, question_about }
import ./helpers/boards { london, meeting_with_lunch_waiting, Sample }
import ./helpers/clock { skip_to }
import ./helpers/lists { set_bylaws, set_zone }
import ./helpers/screens { wording_once_recorded }

test "with no zone, a day begins in Kiribati, and ends on Baker Island" {
  day = Date { year: 2027, month: 3, day: 2 }
  (begins, ends) = (day.start_of_day() - 14h, day.start_of_day() + 36h)
  expect [begins - 1s, begins, ends - 1s, ends].map(now => timing_of(State {}, day, now))
    == [:ahead, :today, :today, :over]
}

table Place   | time_zone: Str?       | hours_ahead: Int {
  nowhere     | none                  | 0
  london      | "Europe/London"       | 1
  los_angeles | "America/Los_Angeles" | -7
  kiritimati  | "Pacific/Kiritimati"  | 14
  pago_pago   | "Pacific/Pago_Pago"   | -11
}

type Hours = Int where 0 <= it <= 30
data Stay { place: Place, hours: Hours }
type Stays = List<Stay> where it.size <= 6

// This looks at the wall clock each hour from the start of June, and crosses off the days.
test "however the zone changes, a day is over from when the board's clock first passes it" (
  stays: Stays,
) {
  june = Date { year: 2027, month: 6, day: 1 }
  var db = State {}, hour = 0, crossed_off = 0
  for Stay { place, hours } in stays {
    rules = Bylaws { quorum: 3, first_month: 1, time_zone: place.time_zone.map(it => Text(it)) }
    db.set_bylaws(rules, june.start_of_day() + 1h * hour)
    (slowest, fastest) = if place is :nowhere {
      (-12, 14)
    } else {
      (place.hours_ahead, place.hours_ahead)
    }

    for at in hour..=hour + hours {
      crossed_off = max(crossed_off, (at + slowest).floor_div(24))
      begun = (at + fastest).floor_div(24) + 1
      for day in 1..=9 {
        expect timing_of(db, june.with_day(day), june.start_of_day() + 1h * at)
          == if day <= crossed_off { :over } else if day <= begun { :today } else { :ahead }
      }
    }

    hour += hours
  }
}

test "once a fast clock is put right, saving the zone again has it reach the days between" {
  day = Date { year: 2027, month: 3, day: 10 }
  rules = Bylaws { quorum: 3, first_month: 1, time_zone: "Europe/London" }
  var db = State {}
  db.set_bylaws(rules, day.start_of_day() + 24h * 365)
  db.set_bylaws(rules, day.start_of_day())
  expect of(db, day).ends == day.start_of_day() + 24h
}

// ## A board with a time zone

test "the morning after a meeting is too late for a tie, and for no tie" with scenarios, test_tabs {
  play(() => {
    Sample { id, ann, cy, .. } = meeting_with_lunch_waiting(zone: london)
    skip_to("2027-03-02T09:00:00Z")
    has_tie(ann, "Bank")
    has_no_tie(cy, ["Cafe"])
    expect wording_once_recorded(id) == [
      "Loan: Di had declared a tie to Bank, and had to leave. Ann declared a tie to Bank after the meeting, and isn't counted. 2 members could decide, short of the 3 needed.",
      "Lunch: Not counted, for want of a declaration: Cy and Di. 2 members could decide, short of the 3 needed.",
    ]
  })
}

test "a meeting can be recorded from midnight, by summer time" with scenarios {
  play(() => {
    id = meeting_with_lunch_waiting(day: "2027-06-01", zone: london).id
    skip_to("2027-05-31T22:59:00Z")
    expect record_now(id) fails e and e.message == "A meeting can't be recorded before its day."
    skip_to("2027-05-31T23:01:00Z")
    record_now(id)
  })
}

test "an answer counts until midnight, by summer time" with scenarios {
  clock = each("22:59", "23:01")
  play(() => {
    id = meeting_with_lunch_waiting(day: "2027-06-01", zone: london).id
    skip_to("2027-06-01T{clock}:00Z")
    has_no_tie(signed_in("Cy"), ["Cafe"])
    expect verdicts(id)[1] == if clock == "22:59" { :cleared } else { :waiting }
  })
}

test "a zone where it's still the meeting's day doesn't reopen it" with scenarios {
  play(() => {
    Sample { id, bo, cy, di, .. } = meeting_with_lunch_waiting(zone: london)
    skip_to("2027-03-02T01:00:00Z")
    has_no_tie(cy, ["Cafe"])
    skip_to("2027-03-02T02:00:00Z")
    expect set_zone("Europe/Londn") fails e and e.message.contains("no such time zone")
    set_zone("America/Los_Angeles")
    kill()
    start([])
    skip_to("2027-03-02T03:00:00Z")
    has_no_tie(di, ["Cafe"])
    expect names(agenda_of(id).items[1], :may_stay) == ["Ann", "Bo"]
    expect bo.send(excusing("Bo", id)) fails e and e.message.contains("This meeting is over")

    second = meeting_about("Cafe", "2027-03-01")
    expect names(agenda_of(second).items[0], :may_stay) == ["Ann", "Bo"]
  })
}

test "a zone where the day has ended ends it at once, without the quorum that's saved with it"
    with scenarios {
  play(() => {
    Sample { id, cy, di, .. } = meeting_with_lunch_waiting()
    skip_to("2027-03-02T08:00:00Z")
    has_no_tie(cy, ["Cafe"])
    expect verdicts(id)[1] is :cleared
    skip_to("2027-03-02T09:00:00Z")
    set_bylaws(Bylaws { quorum: 4, first_month: 1, time_zone: "Europe/London" })
    skip_to("2027-03-02T10:00:00Z")
    has_no_tie(di, ["Cafe"])
    lunch = copy agenda_of(id).items[1]
    expect names(lunch, :may_stay) == ["Ann", "Bo", "Cy"]
    expect lunch.ruling.verdict is :cleared and lunch.ruling.needed == 3
  })
}

test "the first screen lists a meeting as coming until midnight where the board is"
    with scenarios, test_tabs {
  (time_zone, hours_left) = each(("Asia/Tokyo", 6), ("America/Los_Angeles", 23))
  play(() => {
    ann = meeting_with_lunch_waiting(zone: time_zone).ann
    wait(1h * hours_left - 1m)
    expect ann.open_tab("/").texts(css(".meeting h2")) == ["Board meeting"]
    wait(2m)
    expect ann.open_tab("/").texts(css(".earlier a")) == ["Board meeting"]
  })
}

test "an answer is asked for again if the clock is set back past the board's midnight"
    with scenarios {
  play(() => {
    cy = meeting_with_lunch_waiting(zone: london).cy
    skip_to("2027-03-02T01:00:00Z")
    has_no_tie(cy, ["Cafe"])
    skip_to("2027-03-02T00:10:00Z")
    expect question_about(cy, "Cafe").status is :answered
    skip_to("2027-03-01T23:50:00Z")
    expect question_about(cy, "Cafe").status is :dated_ahead
  })
}
