// Works out who must leave for an agenda item, and whether the rest can decide it.
import time
import ../share/agenda_types { Topic }
import ../share/rulings { Declared, Ruling, Seat, Standing, Verdict }
import ../share/timing { Day }
import ../share/wording
import ../share/years
import ./days
import ./labels
import ./lapses
import ./name_match
import ./questions
import ./returns
import ./state { Answer, InterestStep, State }

// An item, with the meeting that it comes before.
pub data Case { meeting_id: Text, day: Day, item_id: Text, topic: Topic }

pub fn rule_on(db: State, case: Case) -> Ruling {
  spec quorum = db.bylaws_on(case.day).quorum
  spec free = db.board_on(case.day).count(id => may_decide(db, case, id))
  spec in_room = db.board_on(case.day).count(
    id => attends(db, case, id)
      and not must_leave(db, case, id)
      and not only_declared_late(db, case, id)
  )
  claim (result.verdict is :cleared) == (free >= quorum and free >= (case.topic.needs else 1))
  claim (result.verdict is :too_few) == (in_room < quorum or in_room < (case.topic.needs else 1))
  claim result.seats.map(seat => seat.member_id) == db.board_on(case.day)
  claim every seat in result.seats { seat.name == db.name_of(seat.member_id) }
  claim every seat in result.seats {
    (seat.standing is :may_stay) == may_decide(db, case, seat.member_id)
      and (seat.standing is :must_leave) == must_leave(db, case, seat.member_id)
      and (seat.standing is :tied_late) == only_declared_late(db, case, seat.member_id)
      and (seat.standing is :absent) == not attends(db, case, seat.member_id)
  }

  // The minutes say that whoever had to leave "had declared a tie to" each of their reasons, which
  // mustn't be said of a tie that was only declared afterwards. Nor may such a tie be left out.
  claim every seat in result.seats {
    if seat.standing is :must_leave {
      seat.reasons == ties_on_the_day(db, case, seat.member_id)
        and (not seat.reasons.is_empty() or seat.is_named or seat.interest is some(:in_time))
    }
  }

  // The same goes for a personal interest, and for being named.
  claim every seat in result.seats {
    seat.is_named == is_concerned(db, case, seat.member_id)
      and (seat.interest is some(:in_time)) == had_interest(db, case, seat.member_id)
      and (seat.interest is some(:late)) == has_late_interest(db, case, seat.member_id)
  }

  claim every seat in result.seats {
    seat.late_ties == ties_since_the_day(db, case, seat.member_id)
  }

  // Whoever is still to be asked is asked about just what keeps them from being counted.
  claim every seat in result.seats {
    if seat.standing is :to_ask {
      not seat.reasons.is_empty() and seat.reasons == left_to_ask(db, case, seat.member_id)
    } else {
      seat.standing is :must_leave or seat.reasons.is_empty()
    }
  }

  // The screen and the minutes give these two numbers as the reason for the verdict.
  claim result.needed == max(quorum, case.topic.needs else 1)
  claim (result.verdict is :cleared) == (result.who(:may_stay).size >= result.needed)

  seats = db.board_on(case.day).map(member_id => seat_of(db, case, member_id))
  prove seats.count(seat => seat.standing is :may_stay) == free  // These two quicken the proof.
  prove seats.count(seat => seat.standing is :may_stay | :to_ask) == in_room
  needed = max(db.bylaws_on(case.day).quorum, case.topic.needs else 1)
  Ruling { needed, verdict: verdict_on(seats, needed), seats }
}

fn verdict_on(seats: [Seat], needed: Int) -> Verdict {
  staying = seats.count(seat => seat.standing is :may_stay)
  at_best = seats.count(seat => seat.standing is :may_stay | :to_ask)
  if staying >= needed { :cleared } else if at_best >= needed { :waiting } else { :too_few }
}

fn seat_of(db: State, case: Case, member_id: Str) -> Seat {
  proved require db.has_seat_on(member_id, case.day)
  claim result.member_id == member_id and result.name == db.name_of(member_id)
  claim (result.standing is :may_stay) == may_decide(db, case, member_id)
  claim (result.standing is :must_leave) == must_leave(db, case, member_id)
  claim (result.standing is :tied_late) == only_declared_late(db, case, member_id)
  claim (result.standing is :absent) == not attends(db, case, member_id)
  claim if result.standing is :must_leave {
    result.reasons == ties_on_the_day(db, case, member_id)
      and (not result.reasons.is_empty() or result.is_named or result.interest is some(:in_time))
  }

  claim if result.standing is :to_ask {
    not result.reasons.is_empty() and result.reasons == left_to_ask(db, case, member_id)
  } else {
    result.standing is :must_leave or result.reasons.is_empty()
  }

  claim result.late_ties == ties_since_the_day(db, case, member_id)
  claim result.is_named == is_concerned(db, case, member_id)
  claim (result.interest is some(:in_time)) == had_interest(db, case, member_id)
  claim (result.interest is some(:late)) == has_late_interest(db, case, member_id)

  name = db.name_of(member_id)
  if db.apologies.has((case.meeting_id, member_id)) {
    return Seat { member_id, name, standing: :absent, reasons: [] }
  }

  involved = case.topic.organization_ids
  var tied = List<Text>(), unanswered = List<Text>()
  for at, id in involved {
    invariant tied
      == involved[..at].filter(it => standing_with(db, case, member_id, it) is :must_leave)
    invariant unanswered
      == involved[..at].filter(it => standing_with(db, case, member_id, it) is :to_ask)

    match standing_with(db, case, member_id, id) {
      :must_leave => tied.push(id)
      :to_ask => unanswered.push(id)
      else => {}
    }
  }

  late = involved.filter(id => has_late_tie(db, case, member_id, id))
  is_named = case.topic.named_ids.has(member_id)
  interest = interest_of(db, case, member_id)
  (standing, organization_ids) = if not tied.is_empty() or is_named or interest is some(:in_time) {
    (Standing.must_leave, tied)
  } else if not late.is_empty() or interest is some(:late) {
    (Standing.tied_late, List<Text>())
  } else if not unanswered.is_empty() {
    (Standing.to_ask, unanswered)
  } else {
    (Standing.may_stay, List<Text>())
  }

  Seat {
    member_id,
    name,
    standing,
    reasons: labels.of_organizations(db, organization_ids, case.day),
    late_ties: labels.of_organizations(db, late, case.day),
    is_named,
    interest,
  }
}

// Where a member would stand, by the end of the day, if an item involved just this organization.
fn standing_with(db: State, case: Case, member_id: Str, organization_id: Str) -> Standing {
  claim result is :must_leave | :may_stay | :to_ask
  claim (result is :may_stay) == said_no_tie(db, case, member_id, organization_id)
  claim (result is :must_leave)
    == (on_the_day(db, case, member_id, organization_id)?.tie is not none)

  day = case.day
  given = db.answers_about(member_id, organization_id)

  // Nobody is cleared in hindsight, so "no tie" has to have been said by the meeting's day.
  answer = given.last_where(it => not timing.is_over(day, it.given_at)) else return :to_ask

  // A tie holds until the member ends it, even through a new year, a new name or a return.
  if answer.tie is not none { return :must_leave }

  has_exact_name = db.organization_name_on(organization_id, day) == answer.organization_name
  has_lapsed = lapses.by_meeting(db, answer, day)
  is_outdated = returns.outdate(returns.of_member(db, member_id, by: day), answer)
    or returns.outdate(returns.of_organization(db, organization_id, by: day), answer)
  if has_exact_name and not has_lapsed and not is_outdated { :may_stay } else { :to_ask }
}

// Nobody knows when such a tie began, so its member isn't counted.
fn has_late_tie(db: State, case: Case, member_id: Str, organization_id: Str) -> Bool {
  db.answers_about(member_id, organization_id).last()?.tie is not none
    and standing_with(db, case, member_id, organization_id) is not :must_leave
}

fn interest_of(db: State, case: Case, member_id: Str) -> Declared? {
  steps = db.steps_on(member_id, case.item_id)
  by_the_day = steps.last_where(step => not timing.is_over(case.day, step.taken_at))
  if by_the_day?.reason is not none { return :in_time }
  if steps.last()?.reason is not none { :late } else { none }
}

// ## The rules that the code above is proved to follow

spec fn attends(db: State, case: Case, member_id: Str) -> Bool {
  db.has_seat_on(member_id, case.day) and db.apologies.row((case.meeting_id, member_id)) is none
}

spec fn latest(db: State, member_id: Str, id: Str) -> Answer? {
  (db.answers.row((member_id, id)) else []).last()
}

spec fn on_the_day(db: State, case: Case, member_id: Str, id: Str) -> Answer? {
  (db.answers.row((member_id, id)) else []).last_where(
    it => not timing.is_over(case.day, it.given_at)
  )
}

spec fn must_leave(db: State, case: Case, member_id: Str) -> Bool {
  was_tied(db, case, member_id)
    or is_concerned(db, case, member_id)
    or had_interest(db, case, member_id)
}

spec fn steps_taken(db: State, case: Case, member_id: Str) -> [InterestStep] {
  db.interests.row((member_id, case.item_id)) else []
}

spec fn had_interest(db: State, case: Case, member_id: Str) -> Bool {
  on_time =
    steps_taken(db, case, member_id).last_where(it => not timing.is_over(case.day, it.taken_at))
  attends(db, case, member_id) and on_time?.reason is not none
}

spec fn has_late_interest(db: State, case: Case, member_id: Str) -> Bool {
  attends(db, case, member_id)
    and not had_interest(db, case, member_id)
    and steps_taken(db, case, member_id).last()?.reason is not none
}

spec fn is_concerned(db: State, case: Case, member_id: Str) -> Bool {
  attends(db, case, member_id) and any id in case.topic.named_ids { id == member_id }
}

spec fn was_tied(db: State, case: Case, member_id: Str) -> Bool {
  attends(db, case, member_id) and any id in case.topic.organization_ids {
    on_the_day(db, case, member_id, id)?.tie is not none
  }
}

// They have a late tie or a late interest, and nothing that they had to leave for.
spec fn only_declared_late(db: State, case: Case, member_id: Str) -> Bool {
  attends(db, case, member_id)
    and not must_leave(db, case, member_id)
    and (has_late_interest(db, case, member_id)
      or any id in case.topic.organization_ids { latest(db, member_id, id)?.tie is not none })
}

spec fn may_decide(db: State, case: Case, member_id: Str) -> Bool {
  attends(db, case, member_id)
    and not is_concerned(db, case, member_id)
    and not had_interest(db, case, member_id)
    and not has_late_interest(db, case, member_id)
    and every id in case.topic.organization_ids {
      latest(db, member_id, id)?.tie is none and said_no_tie(db, case, member_id, id)
    }
}

spec fn said_no_tie(db: State, case: Case, member_id: Str, id: Str) -> Bool {
  on_the_day(db, case, member_id, id) is some(answer)
    and answer.tie is none
    and db.organization_name_on(id, case.day) == answer.organization_name
    and returns.follows_all(db, member_id, id, answer, case.day)
    and years.covers(time.date(answer.given_at), case.day.date, db.bylaws_on(case.day).first_month)
    and years.covers(time.date(answer.given_at), case.day.date, lapses.first_month_for(db, answer))
}

spec fn left_to_ask(db: State, case: Case, member_id: Str) -> [Text] {
  ids = case.topic.organization_ids.filter(id => not said_no_tie(db, case, member_id, id))
  labels.of_organizations(db, ids, case.day)
}

spec fn ties_on_the_day(db: State, case: Case, member_id: Str) -> [Text] {
  ids = case.topic.organization_ids.filter(
    id => on_the_day(db, case, member_id, id)?.tie is not none
  )
  labels.of_organizations(db, ids, case.day)
}

spec fn ties_since_the_day(db: State, case: Case, member_id: Str) -> [Text] {
  if not attends(db, case, member_id) { return [] }

  ids = case.topic.organization_ids.filter(id => {
    latest(db, member_id, id)?.tie is not none and on_the_day(db, case, member_id, id)?.tie is none
  })

  labels.of_organizations(db, ids, case.day)
}

// The harm that all of this is for: a decision taken by someone who has a tie, or was never asked.
pub proof fn nobody_tied_or_silent_decides(db: State, case: Case) {
  claim every seat in rule_on(db, case).seats {
    every id in case.topic.organization_ids {
      if seat.standing is :may_stay {
        latest(db, seat.member_id, id) is some(answer) and answer.tie is none
      }
    }
  }
}

// Nor by someone whom the item names, or who has an interest in it, or had one as the day ended.
pub proof fn nobody_named_or_interested_decides(db: State, case: Case, member_id: Text) {
  require any seat in rule_on(db, case).seats {
    seat.member_id == member_id and seat.standing is :may_stay
  }

  spec steps = db.interests.row((member_id, case.item_id)) else []
  claim not case.topic.named_ids.has(member_id)
  claim steps.last()?.reason is none
  claim every i, step in steps {
    if step.reason is not none and step.taken_at < case.day.ends {
      any later in i + 1..steps.size {
        steps[later].reason is none and steps[later].taken_at < case.day.ends
      }
    }
  }
}

// Nor by someone whose "no tie" has been through a time when they couldn't have corrected it.
pub proof fn nobody_decides_on_an_answer_from_before_a_return(
  db: State,
  case: Case,
  member_id: Text,
  id: Text,
) {
  require any seat in rule_on(db, case).seats {
    seat.member_id == member_id and seat.standing is :may_stay
  }

  require case.topic.organization_ids.has(id)

  spec said = on_the_day(db, case, member_id, id)
  claim every i, change in db.former_people.row(member_id) else [] {
    if returns.regains_seat(db, member_id, i) and change.until < case.day.ends {
      said is some(answer) and returns.follows(answer, change.until)
    }
  }

  claim every i, change in db.former_organizations.row(id) else [] {
    if returns.is_restored(db, id, i) and change.until < case.day.ends {
      said is some(answer) and returns.follows(answer, change.until)
    }
  }

  prove said_no_tie(db, case, member_id, id)
  if on_the_day(db, case, member_id, id) is some(answer) {
    unfold returns.follows_all(db, member_id, id, answer, case.day)
  }
}

// Nor by someone whose "no tie" was for a year that has ended, whatever the board's year is now.
pub proof fn nobody_decides_beyond_the_year_declared_for(
  db: State,
  case: Case,
  member_id: Text,
  id: Text,
) {
  require any seat in rule_on(db, case).seats {
    seat.member_id == member_id and seat.standing is :may_stay
  }

  require case.topic.organization_ids.has(id)

  claim on_the_day(db, case, member_id, id) is some(answer)
    and years.year_of(case.day.date, lapses.first_month_for(db, answer))
      <= years.form_year(time.date(answer.given_at), lapses.first_month_for(db, answer))
}

// Nor may a decision that's still to be taken rest on someone who has left, on a quorum that has
// been raised, or on an answer about a former name or year.
pub proof fn a_meeting_to_come_goes_by_the_present(db: State, case: Case, now: Moment) {
  require db.has_no_change_after(now)
  require not timing.is_over(case.day, now)

  spec ruling = rule_on(db, case)
  claim every id: Text {
    ruling.seats.any(seat => seat.member_id == id) == db.is_on_board(id)
  }

  claim ruling.needed == max(db.quorum, case.topic.needs else 1)
  claim every seat in ruling.seats {
    every id in case.topic.organization_ids {
      if seat.standing is :may_stay {
        on_the_day(db, case, seat.member_id, id) is some(answer)
          and db.organizations.row(id)?.profile.name == answer.organization_name
          and years.covers(time.date(answer.given_at), case.day.date, db.first_month)
      }
    }
  }

  state.a_day_to_come_goes_by_the_present(db, case.day, now)
}

// Nor may it wait for an answer, or call one late, that the member's form says they've given.
pub proof fn a_meeting_to_come_agrees_with_the_form(db: State, case: Case, now: Moment) {
  require db.has_no_change_after(now)
  require not timing.is_over(case.day, now)
  require case.day.ends == days.end_of(db, case.day.date)

  // Its year's form has opened.
  require years.covers(time.date(now), case.day.date, db.first_month)

  claim every seat in rule_on(db, case).seats {
    if every id in case.topic.organization_ids {
      db.organizations.row(id) is some(listed)
        and questions.has_answered(db, seat.member_id, id, listed.profile.name, now)
    } {
      seat.standing is :may_stay | :must_leave | :absent
        or (seat.standing is :tied_late
          and seat.late_ties.is_empty()
          and seat.interest is some(:late))
    }
  }

  state.a_day_to_come_goes_by_the_present(db, case.day, now)
  prove every member_id: Text, id: Text, answer: Answer {
    if returns.follows_all(db, member_id, id, answer, none) {
      returns.follows_all(db, member_id, id, answer, case.day)
    }
  } by {
    returns.a_day_has_no_other_returns(db, member_id, id, answer, case.day)
  }

  prove every answered: time.Date, month_then: time.Month {
    if years.lasts_the_year(answered, month_then, time.date(now), db.first_month) {
      years.covers(answered, case.day.date, month_then)
    }
  }

  prove every member_id: Text, id: Text {
    if latest(db, member_id, id) is some(answer) and not timing.is_over(case.day, answer.given_at) {
      on_the_day(db, case, member_id, id) == answer
    }
  }
}

// Nor may the minutes say that someone had declared a tie that they only declared afterwards.
pub proof fn the_minutes_backdate_no_tie(db: State, case: Case, shown: Ruling) {
  // `agenda.describes` says this of each item on an open agenda or in a new record.
  require is_permutation(shown.seats, rule_on(db, case).seats)

  claim every sentence in wording.sentences(shown) {
    if sentence is :had_to_leave(member, ties) {
      any seat in shown.seats {
        member == db.name_of(seat.member_id) and had_declared(db, case, seat.member_id, ties)
      }
    }
  }

  prove every seat in shown.seats {
    if seat.standing is :must_leave {
      seat.name == db.name_of(seat.member_id)
        and had_declared(db, case, seat.member_id, seat.reasons)
    }
  } by {
    ties_were_declared(db, case, seat.member_id, seat.reasons)
  }
}

// Or an interest.
pub proof fn the_minutes_backdate_no_interest(db: State, case: Case, shown: Ruling) {
  require is_permutation(shown.seats, rule_on(db, case).seats)

  claim every sentence in wording.sentences(shown) {
    if sentence is :had_interest(member) {
      any seat in shown.seats {
        member == db.name_of(seat.member_id) and any step in steps_taken(db, case, seat.member_id) {
          step.reason is not none and step.taken_at < case.day.ends
        }
      }
    }
  }
}

// Whether each name is that of a tie among the saved answers, from before the day ended.
spec fn had_declared(db: State, case: Case, member_id: Str, names: [Text]) -> Bool {
  opaque

  every name in names {
    any id in case.topic.organization_ids {
      name == label_on(db, case.day, id) and any answer in db.answers.row((member_id, id)) else [] {
        answer.tie is not none and not timing.is_over(case.day, answer.given_at)
      }
    }
  }
}

spec fn label_on(db: State, day: Day, id: Str) -> Text {
  if db.organization_name_on(id, day) is some(name) { return name }
  present = db.organizations.row(id)?.profile.name else return ""
  was_taken = any other_id: Text {
    db.organization_name_on(other_id, day) is some(other) and name_match.are_alike(other, present)
  }

  if was_taken { "{present} (added later)" } else { present }
}

proof fn ties_were_declared(db: State, case: Case, member_id: Str, ties: [Text]) {
  require ties == ties_on_the_day(db, case, member_id)

  claim had_declared(db, case, member_id, ties)
}
