import time { Date }
import server/private_rows { Private }
import ../share/agenda_types { Occasion }
import ./state { Answer, Bylaws, Name, Organization, Person, Profile, Reason, Tie }

const june_1 = Date { year: 2027, month: 6, day: 1 }

type Reply =
  | silent
  | no_tie
  | tie
  | no_tie_last_year
  | tie_last_year
  | no_tie_to_old_name
  | tie_to_old_name

pub type Presence = present | apologized | left_board | no_seat

// The item involves the bank and the cafe, and not the dairy.
data Member { bank: Reply, cafe: Reply, dairy: Reply = :silent, presence: Presence = :present }

pub type Few = Int where 1 <= it <= 4

fn ruling_for(board: [Member], quorum: Few, needs: Few? = none) -> Ruling {
  var db = State { quorum }
  for name in ["Bank", "Cafe", "Dairy"] {
    db.organizations.put(name, Organization { profile: Profile { name } })
  }

  for i, member in board { add_member(edit db, i.zero_pad(6), member) }
  topic = Topic { title: "Loan", organization_ids: ["Bank", "Cafe"], needs }
  rule_on(db, Case { meeting_id: "June", day: days.of(db, june_1), item_id: "loan", topic })
}

fn add_member(edit db: State, id: Str, member: Member) {
  Member { bank, cafe, dairy, presence } = member
  add_person(edit db, id, "Someone", presence)
  for (name, reply) in [("Bank", bank), ("Cafe", cafe), ("Dairy", dairy)] {
    if reply is not :silent { db.answers.put((id, name), [answer_for(id, name, reply)]) }
  }
}

fn add_person(edit db: State, id: Str, name: Name, presence: Presence) {
  db.people.put(id, Person {
    name,
    has_seat: presence is not :no_seat,
    has_left: presence is :left_board,
  })

  db.apologies.put((if presence is :apologized { "June" } else { "May" }, id), Moment.epoch())
}

fn answer_for(member_id: Str, name: Str, reply: Reply) -> Answer {
  month = if reply is :no_tie_last_year | :tie_last_year { 11 } else { 12 }
  Answer {
    id: "",
    organization_name: if reply is :no_tie_to_old_name | :tie_to_old_name { "Old" } else { name },
    tie: if is_tie(reply) { Private(member_id, Tie { kind: :job, details: "" }) } else { none },
    given_at: Date { year: 2026, month, day: 15 }.start_of_day(),
  }
}

fn is_tie(reply: Reply) -> Bool { reply is :tie | :tie_last_year | :tie_to_old_name }

test "a member who is free of one organization isn't free of both" {
  board = [
    Member { bank: :no_tie, cafe: :no_tie, dairy: :tie },
    Member { bank: :no_tie, cafe: :silent },
    Member { bank: :no_tie_last_year, cafe: :no_tie },
    Member { bank: :silent, cafe: :tie_last_year },
    Member { bank: :no_tie, cafe: :no_tie, presence: :apologized },
  ]

  expect ruling_for(board, 1).seats.map(it => "{it.standing.label} {it.reasons.join("+")}")
    == ["Can decide ", "Still to ask Cafe", "Still to ask Bank", "Must leave Cafe", "Apologies "]
  expect [1, 2, 3, 4].map(quorum => ruling_for(board, quorum).verdict)
    == [:cleared, :waiting, :waiting, :too_few]
}

test "an item can need more than the quorum, but not fewer" {
  board = List.filled(2, Member { bank: :no_tie, cafe: :no_tie })
  expect ruling_for(board, 2).verdict is :cleared
  expect ruling_for(board, 2, needs: 3).verdict is :too_few
  expect ruling_for(board, 3, needs: 2).verdict is :too_few
}

expect ruling_for([], 1).verdict is :too_few

test "any board gets the verdict that counting heads gives" (board: List<Member>, quorum: Few) {
  in_room =
    board.filter(it => it.presence is :present and not is_tie(it.bank) and not is_tie(it.cafe))
  sure = in_room.count(it => it.bank is :no_tie and it.cafe is :no_tie)
  ruling = ruling_for(board, quorum)
  expect (ruling.verdict is :cleared) == (sure >= quorum)
  expect (ruling.verdict is :too_few) == (in_room.size < quorum)
  expect ruling.who(:to_ask).size == in_room.size - sure
}

// ## Members who answer many times, before the meeting and after it

// The meeting is on 2027-06-01, so these are on both sides of its form's opening and its day's end.
pub table When | at: Str                    | is_late: Bool {
  form_opens   | "2026-12-01T00:00:00.000Z" | false
  day_ends     | "2027-06-02T11:59:59.999Z" | false
  just_late    | "2027-06-02T12:00:00.000Z" | true
  year_before  | "2026-11-30T23:59:59.999Z" | false
  year_after   | "2028-02-01T00:00:00.000Z" | true
}

pub table About | label: Str {
  bank          | "Bank"
  cafe          | "Cafe"
}

pub data Said { about: About, when: When, is_tie: Bool, is_to_old_name: Bool }

// A step on a personal interest, in the item that's ruled on or in another.
pub data Stepped { when: When, is_withdrawal: Bool, is_elsewhere: Bool = false }

// When a member or the bank came back. The first is before the form opens, and the second after.
pub table Return | at: Str {
  in_november    | "2026-11-15T00:00:00.000Z"
  in_may         | "2027-05-01T00:00:00.000Z"
  too_late       | "2027-06-02T12:00:00.000Z"
}

fn moment(text: Str) -> Moment { time.parse(text) else panic("that's a time") }

// Answers are saved in this order whatever their times, since a clock can be set back.
pub data Declarer {
  answers: List<Said>,
  presence: Presence = :present,
  back: List<Return> = [],
  is_named: Bool = false,
  steps: List<Stepped> = [],
}

// The item always involves the bank. Its members are called M0, M1 and so on.
pub data World {
  board: List<Declarer>,
  quorum: Few,
  needs: Few?,
  involves_cafe: Bool,
  bank_back: List<Return> = [],
}

fn World.involved(self) -> List<About> {
  if @involves_cafe { [:cafe, :bank] } else { [:bank] }
}

pub fn World.ruling(self) -> Ruling {
  var db = State { quorum: @quorum }
  for about in About.all {
    db.organizations.put(about.name, Organization { profile: Profile { name: about.label } })
  }

  for back in @bank_back.sorted_by(it => Int(it)) {
    for is_archived in [true, false] {
      db.set_organization(
        "bank",
        Organization { profile: Profile { name: "Bank" }, is_archived },
        moment(back.at),
      )
    }
  }

  var named_ids = List<Text>()
  for i, member in @board {
    id = i.zero_pad(6)
    if member.is_named { named_ids.push(id) }
    add_person(edit db, id, "M{i}", member.presence)
    person = db.people.get(id) else panic("they were just added")
    for back in member.back.sorted_by(it => Int(it)) {
      db.set_person(id, Person { ..person, has_left: true }, moment(back.at))
      db.set_person(id, person, moment(back.at))
    }

    for said in member.answers {
      given = db.answers_about(id, said.about.name) + [said.as_saved(id)]
      db.answers.put((id, said.about.name), given)
    }

    for step in member.steps {
      item_id = if step.is_elsewhere { "lunch" } else { "loan" }
      db.interests.put((id, item_id), db.steps_on(id, item_id) + [step.as_saved(id)])
    }
  }

  topic = Topic {
    title: "Loan",
    organization_ids: @involved().map(it => Text(it.name)),
    needs: @needs,
    named_ids,
  }

  rule_on(db, Case { meeting_id: "June", day: days.of(db, june_1), item_id: "loan", topic })
}

fn Said.as_saved(self, member_id: Str) -> Answer {
  Answer {
    id: "",
    organization_name: if @is_to_old_name { "Old" } else { @about.label },
    tie: if @is_tie { Private(member_id, Tie { kind: :job, details: "" }) } else { none },
    given_at: moment(@when.at),
  }
}

fn Stepped.as_saved(self, member_id: Str) -> InterestStep {
  InterestStep {
    id: "",
    occasion: Occasion { title: "Before it was moved", day: june_1.with_day(20) },
    item_title: "Before it was renamed",
    reason: if @is_withdrawal { none } else { Private<Reason>(member_id, "It's personal") },
    taken_at: moment(@when.at),
  }
}

// The ruling that NOTES.md calls for. This uses none of the code that it checks.
pub fn World.expected(self) -> Ruling {
  var seats = List<Seat>(), free = 0, unasked = 0
  for i, member in @board {
    if member.presence is :left_board | :no_seat { continue }
    var seat = Seat { member_id: i.zero_pad(6), name: "M{i}", standing: :absent, reasons: [] }
    if member.presence is :present { @fill_in(edit seat, member) }
    if seat.standing is :may_stay { free += 1 }
    if seat.standing is :to_ask { unasked += 1 }
    seats.push(seat)
  }

  needed = if @needs is some(more) and more > @quorum { more } else { @quorum }
  verdict: Verdict = if free + unasked < needed {
    :too_few
  } else if free < needed {
    :waiting
  } else {
    :cleared
  }

  Ruling { needed, seats, verdict }
}

// Plays a member's answers forward, where the real code looks back from the last.
fn World.fill_in(self, edit seat: Seat, member: Declarer) {
  var ties = List<Text>(), missing = List<Text>()
  for about in @involved() {
    is_back_in_may = member.back.has(:in_may) or (about is :bank and @bank_back.has(:in_may))
    var was_tied = false, was_free = false, is_tied = false
    for said in member.answers.filter(it => it.about == about) {
      is_tied = said.is_tie
      if said.when.is_late { continue }
      was_tied = said.is_tie
      was_free = not said.is_tie and not said.is_to_old_name and said.when is not :year_before
      if is_back_in_may and said.when is :form_opens { was_free = false }
    }

    if was_tied { ties.push(about.label) } else if is_tied { seat.late_ties.push(about.label) }
    if not was_free { missing.push(about.label) }
  }

  var stood = false, stands = false
  for step in member.steps.filter(it => not it.is_elsewhere) {
    stands = not step.is_withdrawal
    if not step.when.is_late { stood = stands }
  }

  if stood { seat.interest = :in_time } else if stands { seat.interest = :late }
  seat.is_named = member.is_named
  if stood or member.is_named or not ties.is_empty() {
    seat.standing = :must_leave
    seat.reasons = ties
  } else if stands or not seat.late_ties.is_empty() {
    seat.standing = :tied_late
  } else {
    seat.standing = if missing.is_empty() { :may_stay } else { :to_ask }
    seat.reasons = missing
  }
}

test "any history of answers gets the ruling that replaying them gives" (world: World) {
  expect world.ruling() == world.expected()
}

test "so does every pair of answers, from a member who was silent or free until then" {
  var choices = List<Said>()
  for about in About.all {
    for when in When.all {
      for (is_tie, is_to_old_name) in [(false, false), (false, true), (true, false), (true, true)] {
        choices.push(Said { about, when, is_tie, is_to_old_name })
      }
    }
  }

  free = choices.filter(it => it.when is :form_opens and not it.is_tie and not it.is_to_old_name)
  earlier = if each(true, false) { free } else { [] }
  back = List.filled(each(0, 1), each(Return.in_november, Return.in_may, Return.too_late))
  (own_back, bank_back) = each((back, List<Return>()), (List<Return>(), back))
  for first in choices {
    for second in choices {
      member = Declarer { answers: earlier + [first, second], back: own_back }
      world = World { board: [member], quorum: 1, needs: none, involves_cafe: true, bank_back }
      expect world.ruling() == world.expected()
    }
  }
}

test "so do any three steps on an interest, whatever the member has answered" {
  var choices = List<Stepped>()
  for when in [When.day_ends, When.just_late] {
    for is_withdrawal in [false, true] { choices.push(Stepped { when, is_withdrawal }) }
  }

  said = Said {
    about: :bank,
    when: each(When.day_ends, When.just_late),
    is_tie: each(false, true),
    is_to_old_name: false,
  }

  is_named = each(false, true)
  for first in choices {
    for second in choices {
      for third in choices {
        member = Declarer { answers: [said], is_named, steps: [first, second, third] }
        world = World { board: [member], quorum: 1, needs: none, involves_cafe: false }
        expect world.ruling() == world.expected()
      }
    }
  }
}

// ## A year that's moved

// An answer that `is_old` is saved as an earlier version did, without its first month.
type Event = wait_a_month | wait_five_months | move_year(time.Month) | answer(is_old: Bool)

// Months are counted from January 2027.
fn day_in(month: Int) -> Date {
  Date { year: 2027 + month / 12, month: month % 12 + 1, day: 15 }
}

// The month after the end of the year that the form is headed with.
fn next_year_after(month: Int, first_month: Int) -> Int {
  var next = month + 2
  while day_in(next).month != first_month { next += 1 }
  next
}

test "however the year is moved, an answer counts and is renewed as a plain model says" (
  events: List<Event>,
) {
  var db = State { quorum: 1 }, month = 0, given_in = 0, given_until = 0
  db.organizations.put("bank", Organization { profile: Profile { name: "Bank" } })
  add_person(edit db, "ann", "Ann", :present)
  topic = Topic { title: "Loan", organization_ids: ["bank"] }
  for i, event in events {
    now = day_in(month).start_of_day() + Duration.from_ms(i)
    match event {
      :wait_a_month => month += 1
      :wait_five_months => month += 5
      :move_year(first_month) => db.set_bylaws(Bylaws { quorum: 1, first_month }, now)
      :answer(is_old) => {
        first_month = if is_old { none } else { db.first_month }
        answer = Answer { id: "", organization_name: "Bank", tie: none, given_at: now, first_month }
        db.answers.put(("ann", "bank"), [answer])
        (given_in, given_until) = (month, next_year_after(month, db.first_month))
      }
    }

    lapses = min(given_until, next_year_after(given_in, db.first_month))
    is_due = not questions.unanswered_names(db, "ann", day_in(month).start_of_day() + 1h).is_empty()
    expect is_due == (lapses < next_year_after(month, db.first_month))
    for meets_in in month..month + 14 {
      case = Case { meeting_id: "AGM", day: days.of(db, day_in(meets_in)), item_id: "loan", topic }
      expect (rule_on(db, case).verdict is :cleared) == (meets_in < lapses)
    }
  }
}
