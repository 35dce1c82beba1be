// These tests break each rule in `State.rules` on purpose. The mutations never do, so nothing else
// would notice if a rule were weakened or removed.
import ../../share/agenda_types { Topic }

const now = Moment.epoch() + 1h

// Ann and Bo are on the board, Cy has left it, and Sam has no seat. Ann has answered about the
// bank. One meeting has been recorded, and another is today.
fn sample_state() -> State {
  var db = State {}
  for id in ["ann", "bo", "cy", "sam"] {
    db.people.put(id, Person { name: "Someone", has_seat: id != "sam", has_left: id == "cy" })
  }

  db.organizations.put("bank", Organization { profile: Profile { name: "Bank" } })
  force_answer(edit db, "ann", Answer { ..no_tie(), id: "old", given_at: Moment.epoch() })
  db.records.put("last", empty_record("AGM"))
  db.meetings.put("today", Meeting { occasion: empty_record("AGM").occasion })
  db
}

fn empty_record(title: Title) -> Record {
  Record {
    occasion: Occasion { title, day: time.date(now) },
    attendees: [],
    items: [],
    stamp: Stamp { secretary_name: "Sam", at: now },
  }
}

fn no_tie() -> Answer {
  Answer { id: "new", organization_name: "Bank", tie: none, given_at: now, first_month: 1 }
}

// Saves an answer without any of the mutations' checks.
fn force_answer(edit db: State, member_id: Str, answer: Answer) {
  db.answers.put((member_id, "bank"), db.answers_about(member_id, "bank") + [answer])
}

fn force_record(edit db: State, id: Str, record: Record) {
  db.records.put(id, record)
  db.remove_meeting(id)
}

fn is_allowed(user_id: Str, role: Int = 0, make_edit: fn(edit State)) -> Bool {
  keeps_rules(sample_state(), saved_state.fake_tx(user_id, now, role), make_edit)
}

fn keeps_rules(before: State, take tx: saved_state.Tx, make_edit: fn(edit State)) -> Bool {
  var after = copy before
  make_edit(edit after)
  saved_state.run_rules(before, after, edit tx)
  tx.broken_rule is none  // It's an Error, whose text() is the rule's message, or else its name.
}

test "only a secretary changes the board's lists and rules" {
  rank = each(roles.member_rank, roles.secretary_rank)
  may = rank == roles.secretary_rank
  expect is_allowed("bo", rank, db => { db.quorum = 1 }) == may
  expect is_allowed("bo", rank, db => { db.first_month = 4 }) == may
  expect is_allowed("bo", rank, db => { db.time_zone = "Europe/London" }) == may
  expect is_allowed("bo", rank, db => db.set_bylaws(db.bylaws(), now)) == may
  expect is_allowed("bo", rank, db => db.former_people.put("bo", [])) == may
  expect is_allowed("bo", rank, db => db.former_organizations.put("bank", [])) == may
  meeting = Meeting { occasion: Occasion { title: "AGM", day: time.date(now) } }
  expect is_allowed("bo", rank, db => db.meetings.put("agm", meeting)) == may
  expect is_allowed("bo", rank, db => force_record(edit db, "today", empty_record("AGM"))) == may
  expect is_allowed("bo", rank, db => db.reminders.put("ann", now)) == may
  bank = Organization { profile: Profile { name: "Oak Bank" } }
  expect is_allowed("bo", rank, db => db.organizations.put("bank", bank)) == may
  expect is_allowed("bo", rank, db => db.people.put("bo", Person { name: "Bob", has_seat: true }))
    == may
}

test "the board's time zone is a known one" {
  expect not is_allowed("sam", roles.secretary_rank, db => { db.time_zone = "Europe/Londn" })
}

test "only a member makes or changes their declaration" {
  expect is_allowed("ann", db => force_answer(edit db, "ann", no_tie()))
  expect not is_allowed("bo", db => force_answer(edit db, "ann", no_tie()))
  expect not is_allowed("cy", db => force_answer(edit db, "cy", no_tie()))
  for id in ["ann", "bo", "sam"] {
    expect not is_allowed("sam", roles.secretary_rank, db => force_answer(edit db, id, no_tie()))
  }

  bos_tie = Answer { ..no_tie(), tie: Private("bo", Tie { kind: :job, details: "" }) }
  expect is_allowed("bo", db => force_answer(edit db, "bo", bos_tie))
  expect not is_allowed("ann", db => force_answer(edit db, "ann", bos_tie))
}

test "an answer has its true date, year and organization's name" {
  wrong = each(
    Answer { ..no_tie(), given_at: now - 1s },
    Answer { ..no_tie(), given_at: now + 1s },
    Answer { ..no_tie(), organization_name: "Cafe" },
    Answer { ..no_tie(), follows_returns: [now + 1s] },
    Answer { ..no_tie(), first_month: 4 },
    Answer { ..no_tie(), first_month: none },
  )
  expect not is_allowed("ann", db => force_answer(edit db, "ann", wrong))
}

test "every answer stays in its member's history" {
  expect not is_allowed("ann", db => db.answers.remove(("ann", "bank")))
  expect not is_allowed(
    "ann",
    db => db.answers.put(("ann", "bank"), List.filled(each(0, 1, 2), no_tie())),
  )
}

test "past a day's limit, only a new tie is saved" {
  var db = sample_state()
  tie = Answer { ..no_tie(), tie: Private("bo", Tie { kind: :job, details: "" }) }
  (count, last, next) = (each(9, 10), each(no_tie(), tie), each(no_tie(), tie))
  db.answers.put(("bo", "bank"), List.filled(count, last))
  expect keeps_rules(db, saved_state.fake_tx("bo", now, 0), it => force_answer(edit it, "bo", next))
    == (count == 9 or (last != tie and next == tie))
}

// Today's meeting has the loan on it, and Di joined the board after its day.
fn state_with_loan() -> State {
  var db = sample_state()
  force_item(edit db, "bank")
  db.set_person("di", Person { name: "Di", has_seat: true }, now + 48h)
  db
}

fn interest_of(member_id: Str) -> InterestStep {
  InterestStep {
    id: "new",
    occasion: empty_record("AGM").occasion,
    item_title: "Loan",
    reason: Private<Reason>(member_id, "It's personal"),
    taken_at: now,
  }
}

fn may_save(before: State, by: Str, key: (Text, Text), steps: List<InterestStep>) -> Bool {
  tx = saved_state.fake_tx(by, now, roles.secretary_rank)
  keeps_rules(before, tx, db => db.interests.put(key, steps))
}

test "only a member with a seat at an open meeting changes their interests in it" {
  var db = state_with_loan()
  db.set_person("bo", Person { name: "Bo", has_seat: false }, now + 48h)
  for id in ["ann", "bo", "cy", "di", "sam"] {
    expect may_save(db, id, (id, "loan"), [interest_of(id)]) == (id == "ann")
    expect may_save(db, id, ("ann", "loan"), [interest_of("ann")]) == (id == "ann")
  }

  expect not may_save(db, "ann", ("ann", "loan"), [interest_of("bo")])
  db.records.put("today", empty_record("AGM"))
  db.remove_meeting("today")
  expect not may_save(db, "ann", ("ann", "loan"), [interest_of("ann")])
}

test "an interest that an earlier version saved keeps its member and its item" {
  expect without_meeting(("ann", "today", "loan")) == some(("ann", "loan"))
}

test "a step has its true date, meeting and item" {
  step = interest_of("ann")
  wrong = each(
    InterestStep { ..step, taken_at: now - 1s },
    InterestStep { ..step, taken_at: now + 1s },
    InterestStep { ..step, occasion: empty_record("Picnic").occasion },
    InterestStep { ..step, item_title: "Lunch" },
  )
  expect not may_save(state_with_loan(), "ann", ("ann", "loan"), [wrong])
  expect not may_save(state_with_loan(), "ann", ("ann", "made up"), [step])
}

test "every step stays in its member's history" {
  var db = state_with_loan()
  key: (Text, Text) = ("ann", "loan")
  db.interests.put(key, [InterestStep { ..interest_of("ann"), id: "old" }])
  expect not keeps_rules(db, saved_state.fake_tx("ann", now, 0), it => it.interests.remove(key))
  expect not may_save(db, "ann", key, List.filled(each(0, 1, 2), interest_of("ann")))
}

test "past a day's limit, only a new interest is saved" {
  var db = state_with_loan()
  key: (Text, Text) = ("ann", "loan")
  (declared, withdrawn) = (interest_of("ann"), InterestStep { ..interest_of("ann"), reason: none })
  (count, last, next) = (each(9, 10), each(declared, withdrawn), each(declared, withdrawn))
  db.interests.put(key, List.filled(count, last))
  expect may_save(db, "ann", key, List.filled(count, last) + [next])
    == (count == 9 or (last == withdrawn and next == declared))
}

test "only a secretary gives someone else's apologies" {
  expect is_allowed("ann", db => db.apologies.put(("today", "ann"), now))
  expect is_allowed("sam", roles.secretary_rank, db => db.apologies.put(("today", "ann"), now))
  expect not is_allowed("bo", db => db.apologies.put(("today", "ann"), now))
}

test "only a secretary corrects who attended" {
  ends = Moment.epoch() + 36h
  (rank, at) = (each(roles.member_rank, roles.secretary_rank), each(ends - 1ms, ends))
  may = rank == roles.secretary_rank or at < ends
  var db = sample_state()
  giving = saved_state.fake_tx("ann", at, rank)
  expect keeps_rules(db, giving, after => after.apologies.put(("today", "ann"), at)) == may

  db.apologies.put(("today", "ann"), now)
  taking_back = saved_state.fake_tx("ann", at, rank)
  expect keeps_rules(db, taking_back, after => after.apologies.remove(("today", "ann"))) == may
}

test "a meeting's record never changes" {
  rank = roles.secretary_rank
  expect not is_allowed("sam", rank, db => db.records.put("last", empty_record("Picnic")))
  expect not is_allowed("sam", rank, db => db.records.remove("last"))
}

fn may_record(id: Str, record: Record, at: Moment = now) -> Bool {
  tx = saved_state.fake_tx("sam", at, roles.secretary_rank)
  keeps_rules(sample_state(), tx, db => force_record(edit db, id, record))
}

test "a record replaces a meeting whose day has come" {
  record = empty_record("AGM")
  expect may_record("today", record)
  expect not may_record("made up", record) and not may_record("today", empty_record("Picnic"))
  expect not is_allowed("sam", roles.secretary_rank, db => db.records.put("today", record))

  early = Record { ..record, stamp: Stamp { secretary_name: "Sam", at: now - 24h } }
  expect not may_record("today", early, at: each(now, now - 24h))
}

test "an organization is never deleted" {
  expect not is_allowed("sam", roles.secretary_rank, db => db.organizations.remove("bank"))
  expect may_list(sample_state(), "bank", "Bank", is_archived: true)
}

fn may_list(before: State, id: Str, name: Name, is_archived: Bool = false) -> Bool {
  organization = Organization { profile: Profile { name }, is_archived }
  tx = saved_state.fake_tx("sam", now, roles.secretary_rank)
  keeps_rules(before, tx, db => db.set_organization(id, organization, now))
}

test "no organization is given another's name" {
  var db = sample_state()
  cafe = Organization { profile: Profile { name: "Oak Café" }, is_archived: each(false, true) }
  db.organizations.put("cafe", cafe)
  for id in ["bank", "new"] {
    expect may_list(db, id, "Oak Cafés")
    expect not may_list(db, id, "Oak Café") and not may_list(db, id, " OAK\u{a0} CAFÉ")
  }

  expect may_list(db, "cafe", "OAK CAFÉ")
}

test "two organizations aren't given one name in the same change" {
  cafe = Organization { profile: Profile { name: "Cafe" } }
  expect not is_allowed("sam", roles.secretary_rank, db => {
    for id in ["one", "other"] { db.set_organization(id, cafe, now) }
  })
}

test "namesakes that an earlier version saved can still be archived or renamed" {
  var db = sample_state()
  db.organizations.put("typed", Organization { profile: Profile { name: "Oak Bank" } })
  db.organizations.put("pasted", Organization { profile: Profile { name: "Oak\u{a0}Bank" } })
  expect may_list(db, "typed", "Oak Bank", is_archived: true) and may_list(db, "typed", "Elm Bank")
}

fn may_name(before: State, id: Str, name: Name, by: Str = "sam") -> Bool {
  tx = saved_state.fake_tx(by, now, roles.secretary_rank)
  keeps_rules(before, tx, db => db.set_person(id, Person { name, has_seat: true }, now))
}

test "nobody is given another person's name" {
  var db = sample_state()
  (has_seat, has_left) = (each(true, false), each(true, false))
  db.people.put("ann", Person { name: "Ann", has_seat, has_left })
  for id in ["bo", "sam", "new"] {
    expect may_name(db, id, "Anna") and not may_name(db, id, " ANN")
  }

  expect may_name(db, "ann", "ANN") and may_name(db, "new", "Ann", by: "new")

  // Bo and Cy were saved with one name.
  expect may_name(db, "cy", "Someone") and may_name(db, "cy", "SOMEONE")
}

fn force_item(edit db: State, organization_id: Text) {
  item = Item { id: "loan", topic: Topic { title: "Loan", organization_ids: [organization_id] } }

  db.meetings.put("today", Meeting { occasion: empty_record("AGM").occasion, items: [item] })
}

test "what an open meeting involves is on the form" {
  var db = sample_state()
  db.organizations.put("cafe", Organization {
    profile: Profile { name: "Cafe" },
    is_archived: true,
  })

  for id in ["bank", "cafe", "made up"] {
    tx = saved_state.fake_tx("sam", now, roles.secretary_rank)
    expect keeps_rules(db, tx, after => force_item(edit after, id)) == (id == "bank")
  }

  force_item(edit db, "bank")
  expect may_list(db, "bank", "Oak Bank") and not may_list(db, "bank", "Bank", is_archived: true)
}

test "nobody is removed while an open meeting names them" {
  var db = sample_state()
  item = Item { id: "pay", topic: Topic { title: "Pay", named_ids: ["ann", "cy", "sam"] } }

  db.meetings.put("today", Meeting { occasion: empty_record("AGM").occasion, items: [item] })
  for id in ["ann", "bo", "cy", "sam"] {
    tx = saved_state.fake_tx("sam", now, roles.secretary_rank)
    expect keeps_rules(db, tx, after => after.set_person(id, none, now)) == (id == "bo")
  }
}
