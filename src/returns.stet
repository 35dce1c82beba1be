// A member who regains a seat, or an organization that's restored. Until then an answer couldn't be
// corrected, so any from before is asked for again.
import ../share/timing { Day }
import ./state { Answer, Former, State }

// When they regained a seat. With a day, this leaves out what was saved once that was over.
pub fn of_member(db: State, id: Str, by: Day? = none) -> List<Moment> {
  // The verdicts, the form and their claims all call this.
  spec history = db.former_people.row(id) else []
  claim every at: Moment {
    result.has(at) == any i in 0..counted(history, by) {
      history[i].until == at and regains_seat(db, id, i)
    }
  }

  changes = db.former_people.get(id) else []
  are_away = (changes.map(it => it.value) + [db.people.get(id)])
    .map(row => row.map(person => person.has_left or not person.has_seat))
  times_of_return(changes[..counted(changes, by)], are_away)
}

// When it was restored, in the same way.
pub fn of_organization(db: State, id: Str, by: Day? = none) -> List<Moment> {
  spec history = db.former_organizations.row(id) else []
  claim every at: Moment {
    result.has(at) == any i in 0..counted(history, by) {
      history[i].until == at and is_restored(db, id, i)
    }
  }

  changes = db.former_organizations.get(id) else []
  are_away = (changes.map(it => it.value) + [db.organizations.get(id)]).map(row => row?.is_archived)
  times_of_return(changes[..counted(changes, by)], are_away)
}

fn counted<T>(history: [Former<T>], by: Day?) -> Int {
  if by is some(day) { state.changes_by(day, history) } else { history.size }
}

// `are_away` has the state before each change, and then after the last. It's none while unlisted.
fn times_of_return<T>(changes: [Former<T>], are_away: [Bool?]) -> List<Moment> {
  require are_away.size > changes.size
  claim every at: Moment {
    result.has(at) == any i, change in changes {
      change.until == at and are_away[i] == true and are_away[i + 1] == false
    }
  }

  var times = List<Moment>()
  for i, change in changes {
    if are_away[i] == true and are_away[i + 1] == false { times.push(change.until) }
  }

  times
}

// The returns that an answer given now follows, though its date wouldn't show it.
pub fn not_before(db: State, member_id: Str, organization_id: Str, now: Moment) -> List<Moment> {
  claim every at: Moment {
    result.has(at) == (now <= at and (of_member(db, member_id).has(at) or of_organization(db, organization_id).has(at)))
  }

  (of_member(db, member_id) + of_organization(db, organization_id)).filter(at => at >= now)
}

// ## The rules that the code above is proved to follow

pub spec fn regains_seat(db: State, id: Str, change: Int) -> Bool {
  history = db.former_people.row(id) else []
  after = if history.get(change + 1) is some(next) { next.value } else { db.people.row(id) }
  history.get(change)?.value is some(was)
    and (was.has_left or not was.has_seat)
    and after is some(person)
    and person.has_seat
    and not person.has_left
}

pub spec fn is_restored(db: State, id: Str, change: Int) -> Bool {
  history = db.former_organizations.row(id) else []
  after = if history.get(change + 1) is some(next) { next.value } else { db.organizations.row(id) }
  history.get(change)?.value?.is_archived == true and after?.is_archived == false
}

pub spec fn follows(answer: Answer, returned_at: Moment) -> Bool {
  returned_at < answer.given_at or answer.follows_returns.has(returned_at)
}

pub spec fn follows_all(db: State, member_id: Str, id: Str, answer: Answer, by: Day?) -> Bool {
  (every at in of_member(db, member_id, by: by) { follows(answer, at) })
    and (every at in of_organization(db, id, by: by) { follows(answer, at) })
}
