// A member who regains a seat, or an organization that's restored. Until then an answer couldn't be
// corrected, so any from before is asked for again.
import ../share/timing { Day }
import ./state { Answer, Former, State }

// When they regained a seat. With a day, this leaves out what was saved once that was over.
pub fn of_member(db: State, id: Str, by: Day? = none) -> List<Moment> {
  // The verdicts, the form and their claims all call this.
  spec history = db.former_people.row(id) else []
  claim every at: Moment {
    result.has(at)
      == any i in 0..counted(history, by) { history[i].until == at and regains_seat(db, id, i) }
  }

  times_of_return(
    db.former_people.get(id) else [],
    db.people.get(id),
    by,
    person => person.has_left or not person.has_seat,
  )
}

// When it was restored, in the same way.
pub fn of_organization(db: State, id: Str, by: Day? = none) -> List<Moment> {
  spec history = db.former_organizations.row(id) else []
  claim every at: Moment {
    result.has(at)
      == any i in 0..counted(history, by) { history[i].until == at and is_restored(db, id, i) }
  }

  times_of_return(
    db.former_organizations.get(id) else [],
    db.organizations.get(id),
    by,
    organization => organization.is_archived,
  )
}

fn counted<T>(history: [Former<T>], by: Day?) -> Int {
  if by is some(day) { state.changes_before(day.ends, history) } else { history.size }
}

fn times_of_return<T: Copy>(
  history: [Former<T?>],
  present: T?,
  by: Day?,
  is_away: fn(T) -> Bool,
) -> List<Moment> {
  var times = List<Moment>()
  for i in 0..counted(history, by) {
    invariant times.size <= i

    after = if history.get(i + 1) is some(next) { next.value } else { present }
    if history[i].value is some(was) and is_away(was) and after is some(row) and not is_away(row) {
      times.push(history[i].until)
    }
  }

  times
}

pub fn outdate(times: [Moment], answer: Answer) -> Bool {
  claim result == not every at in times { follows(answer, at) }

  times.any(at => answer.given_at <= at and not answer.follows_returns.has(at))
}

// The returns that an answer given now follows, though its date wouldn't show it.
pub fn not_before(db: State, member_id: Str, organization_id: Str, now: Moment) -> List<Moment> {
  claim every at: Moment {
    result.has(at)
      == (now <= at
        and (of_member(db, member_id).has(at) or of_organization(db, organization_id).has(at)))
  }

  (of_member(db, member_id) + of_organization(db, organization_id)).filter(at => at >= now)
}

// ## The rules that the code above is proved to follow

pub spec fn regains_seat(db: State, id: Str, change: Int) -> Bool {
  history = db.former_people.row(id) else []
  after = if history.get(change + 1) is some(next) { next.value } else { db.people.row(id) }
  history.get(change)?.value is some(was)
    and (was.has_left or not was.has_seat)
    and after is some(person)
    and person.has_seat
    and not person.has_left
}

pub spec fn is_restored(db: State, id: Str, change: Int) -> Bool {
  history = db.former_organizations.row(id) else []
  after = if history.get(change + 1) is some(next) { next.value } else { db.organizations.row(id) }
  history.get(change)?.value?.is_archived == true and after?.is_archived == false
}

pub spec fn follows(answer: Answer, returned_at: Moment) -> Bool {
  returned_at < answer.given_at or answer.follows_returns.has(returned_at)
}

pub spec fn follows_all(db: State, member_id: Str, id: Str, answer: Answer, by: Day?) -> Bool {
  opaque

  (every at in of_member(db, member_id, by: by) { follows(answer, at) })
    and (every at in of_organization(db, id, by: by) { follows(answer, at) })
}

pub proof fn a_day_has_no_other_returns(
  db: State,
  member_id: Str,
  id: Str,
  answer: Answer,
  day: Day,
) {
  claim if follows_all(db, member_id, id, answer, none) {
    follows_all(db, member_id, id, answer, day)
  }

  unfold follows_all(db, member_id, id, answer, none)
  unfold follows_all(db, member_id, id, answer, day)
}

// ## A return reaches just the days that aren't over, and is never lost
// `State.rules` has every change meet these two's conditions.

pub proof fn a_regained_seat_is_kept(
  before: State,
  after: State,
  id: Text,
  day: Day,
  now: Moment,
  at: Moment,
) {
  require state.keeps_former_person(before, after, id, now)

  spec was_known = of_member(before, id, by: day).has(at)
  spec is_known = of_member(after, id, by: day).has(at)
  spec is_back = before.people.has(id) and not before.is_on_board(id) and after.is_on_board(id)
  claim if timing.is_over(day, now) { is_known == was_known }
  claim if was_known { is_known }
  claim if is_back and at == now and not timing.is_over(day, now) { is_known }

  prove every i in 0..(before.former_people.row(id) else []).size {
    regains_seat(after, id, i) == regains_seat(before, id, i)
  }
}

pub proof fn a_restoration_is_kept(
  before: State,
  after: State,
  id: Text,
  day: Day,
  now: Moment,
  at: Moment,
) {
  require state.keeps_former_organization(before, after, id, now)

  spec was_known = of_organization(before, id, by: day).has(at)
  spec is_known = of_organization(after, id, by: day).has(at)
  spec is_back = before.organizations.row(id)?.is_archived == true
    and after.organizations.row(id)?.is_archived == false
  claim if timing.is_over(day, now) { is_known == was_known }
  claim if was_known { is_known }
  claim if is_back and at == now and not timing.is_over(day, now) { is_known }

  prove every i in 0..(before.former_organizations.row(id) else []).size {
    is_restored(after, id, i) == is_restored(before, id, i)
  }
}
