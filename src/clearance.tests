import server/private_rows { Private }
import ./state { Answer, Organization, Person, Profile, Tie }

type Reply =
  | silent
  | no_tie
  | tie
  | no_tie_last_year
  | tie_last_year
  | no_tie_to_old_name
  | tie_to_old_name

type Presence = present | apologized | left_board | no_seat

// The item involves the bank and the cafe, and not the dairy.
data Member { bank: Reply, cafe: Reply, dairy: Reply = :silent, presence: Presence = :present }

type Few = Int where 1 <= it <= 4

fn ruling_for(board: [Member], quorum: Few, needs: Few? = none) -> Ruling {
  var db = State { quorum }
  for name in ["Bank", "Cafe", "Dairy"] {
    db.organizations.put(name, Organization { profile: Profile { name } })
  }

  for i, member in board { add_member(edit db, i.zero_pad(6), member) }
  topic = Topic { title: "Loan", organization_ids: ["Bank", "Cafe"], needs }
  rule_on(db, Case { meeting_id: "June", day: Date { year: 2027, month: 6, day: 1 }, topic })
}

fn add_member(edit db: State, id: Str, member: Member) {
  Member { bank, cafe, dairy, presence } = member
  db.people.put(id, Person {
    name: "Someone",
    has_seat: presence is not :no_seat,
    has_left: presence is :left_board,
  })

  db.apologies.put((if presence is :apologized { "June" } else { "May" }, id), Moment.epoch())
  for (name, reply) in [("Bank", bank), ("Cafe", cafe), ("Dairy", dairy)] {
    if reply is not :silent { db.answers.put((id, name), [answer_for(id, name, reply)]) }
  }
}

fn answer_for(member_id: Str, name: Str, reply: Reply) -> Answer {
  month = if reply is :no_tie_last_year | :tie_last_year { 11 } else { 12 }
  Answer {
    id: "",
    organization_name: if reply is :no_tie_to_old_name | :tie_to_old_name { "Old" } else { name },
    tie: if is_tie(reply) { Private(member_id, Tie { kind: :job, details: "" }) } else { none },
    given_at: Date { year: 2026, month, day: 15 }.start_of_day(),
  }
}

fn is_tie(reply: Reply) -> Bool { reply is :tie | :tie_last_year | :tie_to_old_name }

test "a member who is free of one organization isn't free of both" {
  board = [
    Member { bank: :no_tie, cafe: :no_tie, dairy: :tie },
    Member { bank: :no_tie, cafe: :silent },
    Member { bank: :no_tie_last_year, cafe: :no_tie },
    Member { bank: :silent, cafe: :tie_last_year },
    Member { bank: :no_tie, cafe: :no_tie, presence: :apologized },
  ]

  expect ruling_for(board, 1).seats.map(it => "{it.standing.label} {it.reasons.join("+")}")
    == ["Can decide ", "Still to ask Cafe", "Still to ask Bank", "Must leave Cafe", "Apologies "]
  expect [1, 2, 3, 4].map(quorum => ruling_for(board, quorum).verdict)
    == [:cleared, :waiting, :waiting, :too_few]
}

test "an item can need more than the quorum, but not fewer" {
  board = List.filled(2, Member { bank: :no_tie, cafe: :no_tie })
  expect ruling_for(board, 2).verdict is :cleared
  expect ruling_for(board, 2, needs: 3).verdict is :too_few
  expect ruling_for(board, 3, needs: 2).verdict is :too_few
}

expect ruling_for([], 1).verdict is :too_few

test "any board gets the verdict that counting heads gives" (board: List<Member>, quorum: Few) {
  in_room =
    board.filter(it => it.presence is :present and not is_tie(it.bank) and not is_tie(it.cafe))
  sure = in_room.count(it => it.bank is :no_tie and it.cafe is :no_tie)
  ruling = ruling_for(board, quorum)
  expect (ruling.verdict is :cleared) == (sure >= quorum)
  expect (ruling.verdict is :too_few) == (in_room.size < quorum)
  expect ruling.who(:to_ask).size == in_room.size - sure
}
