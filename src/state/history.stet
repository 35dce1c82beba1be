// The board, its rules and its organizations keep what each change replaced. So a change leaves
// the days that are over as they were, and a meeting can go by its own day.
part of state

// ## Making a change

pub fn State.set_bylaws(edit self, bylaws: Bylaws, at: Moment) {
  @former_bylaws.push(Former { value: @bylaws(), until: at })
  @quorum = bylaws.quorum
  @first_month = bylaws.first_month
  @time_zone = bylaws.time_zone
}

// Passing none removes them.
pub fn State.set_person(edit self, id: Str, person: Person?, at: Moment) {
  former = Former { value: @people.get(id), until: at }
  @former_people.put(id, (@former_people.get(id) else []) + [former])
  if person is some(row) { @people.put(id, row) } else { @people.remove(id) }
}

pub fn State.set_organization(edit self, id: Str, organization: Organization, at: Moment) {
  former = Former { value: @organizations.get(id), until: at }
  @former_organizations.put(id, (@former_organizations.get(id) else []) + [former])
  @organizations.put(id, organization)
}

// ## What a meeting on a given day goes by
// The verdicts and their claims both call these, so each has a claim of its own.

// How many changes had been saved when a day ended. The times are out of order if the clock has
// been set back, so this doesn't stop at the first that's later.
pub fn changes_by<T>(day: Day, history: [Former<T>]) -> Int {
  claim 0 <= result <= history.size
  claim result == 0 or history[result - 1].until < day.ends
  claim every i in result..history.size { day.ends <= history[i].until }

  (history.find_last_where(it => not timing.is_over(day, it.until)) else -1) + 1
}

// How something stood when a day ended, which is how the last change before then left it.
fn as_of<T: Copy>(day: Day, history: [Former<T>], present: T) -> T {
  former = history.get(changes_by(day, history)) else return present
  former.value
}

spec fn is_unchanged_since<T>(day: Day, history: [Former<T>]) -> Bool {
  every former in history { not timing.is_over(day, former.until) }
}

pub fn State.bylaws_on(self, day: Day) -> Bylaws {
  claim if is_unchanged_since(day, @former_bylaws) {
    result.quorum == @quorum and result.first_month == @first_month
  }

  as_of(day, @former_bylaws, @bylaws())
}

pub fn State.has_seat_on(self, id: Str, day: Day) -> Bool {
  claim if is_unchanged_since(day, @former_people.row(id) else []) { result == @is_on_board(id) }

  listed = as_of(day, @former_people.get(id) else [], @people.get(id))
  listed is some(person) and person.has_seat and not person.has_left
}

pub fn State.board_on(self, day: Day) -> List<Text> {
  claim every id: Text { result.has(id) == @has_seat_on(id, day) }
  claim result.all_distinct(id => id)

  @ever_listed().filter(id => @has_seat_on(id, day))
}

pub fn State.ever_listed(self) -> List<Text> {
  claim every id: Text {
    result.has(id) == (@people.has(id) or @former_people.has(id))
  }

  claim result.all_distinct(id => id)

  @people.all().keys() + @former_people.all().keys().filter(id => not @people.has(id))
}

// This is none if the organization isn't on that day's list.
pub fn State.organization_name_on(self, id: Str, day: Day) -> Name? {
  claim if is_unchanged_since(day, @former_organizations.row(id) else []) {
    result == @organizations.row(id)?.profile.name
  }

  as_of(day, @former_organizations.get(id) else [], @organizations.get(id))?.profile.name
}

// ## The year that an answer was given for

// The board's first month when an answer was given.
pub fn State.first_month_for(self, answer: Answer) -> time.Month {
  // The verdicts, the form and their claims all call this.
  claim if answer.first_month is some(month) { result == month }

  answer.first_month
    else @bylaws_on(Day { date: time.date(answer.given_at), ends: answer.given_at }).first_month
}

pub proof fn an_answer_keeps_its_year(before: State, after: State, now: Moment, answer: Answer) {
  require keeps_former_bylaws(before, after, now)  // `State.rules` says so of every change.
  require answer.first_month is not none or answer.given_at <= now

  claim after.first_month_for(answer) == before.first_month_for(answer)
}
