// The board, its rules and its organizations keep what each change replaced. So a change leaves
// the days that are over as they were, and a meeting can go by its own day.
part of state

// ## Making a change

pub fn State.set_bylaws(edit self, bylaws: Bylaws, at: Moment) {
  @former_bylaws.push(Former { value: @bylaws(), until: at })
  @quorum = bylaws.quorum
  @first_month = bylaws.first_month
  @time_zone = bylaws.time_zone
}

// Passing none removes them.
pub fn State.set_person(edit self, id: Str, person: Person?, at: Moment) {
  former = Former { value: @people.get(id), until: at }
  @former_people.put(id, (@former_people.get(id) else []) + [former])
  if person is some(row) { @people.put(id, row) } else { @people.remove(id) }
}

pub fn State.set_organization(edit self, id: Str, organization: Organization, at: Moment) {
  former = Former { value: @organizations.get(id), until: at }
  @former_organizations.put(id, (@former_organizations.get(id) else []) + [former])
  @organizations.put(id, organization)
}

// ## What a meeting on a given day goes by
// The verdicts and their claims both call these, so each has a claim of its own.

// How many changes had been saved before a moment. The times are out of order if the clock has been
// set back, so this doesn't stop at the first that's later.
pub fn changes_before<T>(moment: Moment, history: [Former<T>]) -> Int {
  claim 0 <= result <= history.size
  claim result == 0 or history[result - 1].until < moment
  claim every i in result..history.size { moment <= history[i].until }

  (history.find_last_where(it => it.until < moment) else -1) + 1
}

// How something stood at a moment, which is how the last change before then left it.
fn as_of<T: Copy>(moment: Moment, history: [Former<T>], present: T) -> T {
  former = history.get(changes_before(moment, history)) else return present
  former.value
}

spec fn is_unchanged_since<T>(day: Day, history: [Former<T>]) -> Bool {
  every former in history { not timing.is_over(day, former.until) }
}

pub fn State.bylaws_on(self, day: Day) -> Bylaws {
  claim if is_unchanged_since(day, @former_bylaws) {
    result.quorum == @quorum and result.first_month == @first_month
  }

  @bylaws_as_of(day.ends)
}

pub fn State.bylaws_as_of(self, moment: Moment) -> Bylaws {
  as_of(moment, @former_bylaws, @bylaws())
}

pub fn State.has_seat_on(self, id: Str, day: Day) -> Bool {
  claim if is_unchanged_since(day, @former_people.row(id) else []) { result == @is_on_board(id) }

  listed = as_of(day.ends, @former_people.get(id) else [], @people.get(id))
  listed is some(person) and person.has_seat and not person.has_left
}

pub fn State.board_on(self, day: Day) -> List<Text> {
  claim every id: Text { result.has(id) == @has_seat_on(id, day) }
  claim result.all_distinct(id => id)

  @ever_listed().filter(id => @has_seat_on(id, day))
}

pub fn State.ever_listed(self) -> List<Text> {
  claim every id: Text {
    result.has(id) == (@people.has(id) or @former_people.has(id))
  }

  claim result.all_distinct(id => id)

  @people.all().keys() + @former_people.all().keys().filter(id => not @people.has(id))
}

// This is none if the organization isn't on that day's list. labels.stet has what to show for it.
pub fn State.organization_name_on(self, id: Str, day: Day) -> Name? {
  claim if is_unchanged_since(day, @former_organizations.row(id) else []) {
    result == @organizations.row(id)?.profile.name
  }

  as_of(day.ends, @former_organizations.get(id) else [], @organizations.get(id))?.profile.name
}
