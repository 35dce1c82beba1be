// What `State.rules` proves of the histories at every change, and what follows from that.
part of state

// ## A change reaches just the days that aren't over

// Whether a meeting on this day goes by the same board, rules and names in both.
spec fn agree_about(day: Day, before: State, after: State) -> Bool {
  before.bylaws_on(day) == after.bylaws_on(day) and every id: Text {
    before.has_seat_on(id, day) == after.has_seat_on(id, day)
      and before.organization_name_on(id, day) == after.organization_name_on(id, day)
  }
}

// Whether a meeting on this day goes by the present state of whatever was just saved.
spec fn gets_change(day: Day, before: State, after: State) -> Bool {
  gets_rules = if are_rules_saved(before, after) { after.bylaws_on(day) == after.bylaws() }
  gets_board = every id: Text {
    if before.is_on_board(id) != after.is_on_board(id)
        or before.former_people.row(id) != after.former_people.row(id) {
      after.has_seat_on(id, day) == after.is_on_board(id)
    }
  }

  gets_names = every id: Text {
    if before.organizations.row(id) != after.organizations.row(id)
        or before.former_organizations.row(id) != after.former_organizations.row(id) {
      after.organization_name_on(id, day) == after.organizations.row(id)?.profile.name
    }
  }

  gets_rules and gets_board and gets_names
}

pub spec fn are_rules_saved(before: State, after: State) -> Bool {
  before.bylaws() != after.bylaws() or before.former_bylaws != after.former_bylaws
}

// Whether any rules that were replaced have been added to the history, with the time.
pub spec fn keeps_former_bylaws(before: State, after: State, now: Moment) -> Bool {
  if are_rules_saved(before, after) {
    after.former_bylaws == before.former_bylaws + [Former { value: before.bylaws(), until: now }]
  }
}

pub spec fn keeps_former_person(before: State, after: State, id: Str, now: Moment) -> Bool {
  earlier = before.former_people.row(id) else []
  later = after.former_people.row(id) else []
  later == earlier + [Former { value: before.people.row(id), until: now }]
    or (later == earlier and after.is_on_board(id) == before.is_on_board(id))
}

pub spec fn keeps_former_organization(before: State, after: State, id: Str, now: Moment) -> Bool {
  earlier = before.former_organizations.row(id) else []
  later = after.former_organizations.row(id) else []
  later == earlier + [Former { value: before.organizations.row(id), until: now }]
    or (later == earlier and after.organizations.row(id) == before.organizations.row(id))
}

// ## A meeting whose day isn't over goes by the present

pub spec fn State.has_no_change_after(self, moment: Moment) -> Bool {
  ends_by(moment, @former_bylaws) and every id: Text {
    ends_by(moment, @former_people.row(id) else [])
      and ends_by(moment, @former_organizations.row(id) else [])
  }
}

spec fn ends_by<T>(moment: Moment, history: [Former<T>]) -> Bool {
  every former in history { former.until <= moment }
}

pub proof fn a_new_server_has_no_changes(moment: Moment) {
  claim State {}.has_no_change_after(moment)
}

// `State.rules` keeps the first condition true, unless the clock is set back behind a change.
pub proof fn a_day_to_come_goes_by_the_present(db: State, day: Day, now: Moment) {
  require db.has_no_change_after(now)
  require not timing.is_over(day, now)

  claim db.bylaws_on(day).quorum == db.quorum and db.bylaws_on(day).first_month == db.first_month
  claim every id: Text { db.has_seat_on(id, day) == db.is_on_board(id) }
  claim every id: Text {
    db.organization_name_on(id, day) == db.organizations.row(id)?.profile.name
  }
}
