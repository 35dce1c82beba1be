// The rules that every change to the saved data has to pass, grouped by what they're about.
part of state

pub State is saved_state.Stored {
  keeps_members = true
  keeps_jobs = true
  staff_role = roles.secretary_rank  // The lowest rank for an export that takes `Staff`.

  // This runs after every change, whatever made it. If a rule is broken, nothing is saved. Each
  // `proved require` also has `stet prove` show that no mutation can break its rule.
  fn rules(before: State, after: State, edit tx: saved_state.Tx) {
    guard_lists(before, after, edit tx)
    guard_organizations(before, after, edit tx)
    guard_people(before, after, edit tx)
    guard_answers(before, after, edit tx)
    guard_interests(before, after, edit tx)
    guard_apologies(before, after, edit tx)
    guard_records(before, after, edit tx)

    // These are proved and never run. The tests that break the rules on purpose skip them.
    if not tx.skips_proof {
      // A new record holds its meeting's attendance and rulings, as they stood.
      proved require every id: Text {
        if after.records.row(id) is some(record) and before.records.row(id) is none {
          agenda.describes(before, id, record.occasion, record.attendees, record.items)
        }
      }

      // From this, `days.only_a_day_to_come_follows_a_new_zone` shows that no past end moves.
      proved require keeps_former_bylaws(before, after, tx.now)

      // A day that's over stays as it was.
      proved require every day: Day {
        if timing.is_over(day, tx.now) { agree_about(day, before, after) }
      }

      // Every other day gets the change, however the earlier ones were dated.
      proved require every day: Day {
        if not timing.is_over(day, tx.now) { gets_change(day, before, after) }
      }

      // From this, returns.stet shows that a return reaches just the days that aren't over.
      proved require every id: Text {
        keeps_former_person(before, after, id, tx.now)
          and keeps_former_organization(before, after, id, tx.now)
      }

      // No change is dated ahead of the clock. A new server has none that's dated after any moment,
      // so that stays true of each moment until the clock has passed it.
      proved require every moment: Moment {
        if tx.now <= moment and before.has_no_change_after(moment) {
          after.has_no_change_after(moment)
        }
      }
    }
  }
}

// ## The board's lists and rules

fn guard_lists(before: State, after: State, edit tx: saved_state.Tx) {
  // A new table won't compile until it's listed here. Members may change only those with `_`.
  State {
    quorum,
    first_month,
    time_zone,
    people,
    organizations,
    former_bylaws,
    former_people,
    former_organizations,
    answers: _,
    interests: _,
    meetings,
    records,
    apologies: _,
    reminders,
  } = after

  are_lists_unchanged = (quorum, first_month) == (before.quorum, before.first_month)
    and time_zone == before.time_zone
    and people.all_changes(before.people, (_, _, _) => false)
    and organizations.all_changes(before.organizations, (_, _, _) => false)
    and former_bylaws == before.former_bylaws
    and former_people.all_changes(before.former_people, (_, _, _) => false)
    and former_organizations.all_changes(before.former_organizations, (_, _, _) => false)
    and meetings.all_changes(before.meetings, (_, _, _) => false)
    and records.all_changes(before.records, (_, _, _) => false)
    and reminders.all_changes(before.reminders, (_, _, _) => false)
  kept_lists = tx.keeps_rule(
    "only a secretary changes the board's lists and rules",
    are_lists_unchanged or roles.is_secretary(tx.role),
  )
  proved require kept_lists

  is_zone_known = time_zone == before.time_zone or timing.is_known(time_zone)
  kept_zone = tx.keeps_rule("the board's time zone is a known one", is_zone_known)
  proved require kept_zone
}

// ## Organizations

fn guard_organizations(before: State, after: State, edit tx: saved_state.Tx) {
  are_all_kept =
    after.organizations.all_changes(before.organizations, (_, _, row) => row is not none)
  kept_organizations = tx.keeps_rule("an organization is never deleted", are_all_kept)
  proved require kept_organizations

  // An earlier version let some alike names through. If this were one of the store's invariants,
  // those would keep the server from starting.
  are_names_free = after.organizations.all_changes(before.organizations, (id, earlier, row) => {
    name = row?.profile.name else return true
    earlier?.profile.name == name or after.namesake_of(id, name) is none
  })

  kept_names = tx.keeps_rule("no organization is given another's name", are_names_free)
  proved require kept_names

  // Otherwise a member could be waited on for an answer that their form doesn't ask for.
  are_archived_unused = after.organizations.all_changes(before.organizations, (id, _, _) => {
    not before.is_on_form(id) or after.is_on_form(id) or after.meeting_about(id) is none
  })

  are_added_from_form = after.meetings.all_changes(before.meetings, (_, earlier, row) => {
    meeting = row else return true
    meeting.items.all(item => item.topic.organization_ids.all(id => {
      after.is_on_form(id) or earlier?.involves(id) == true
    }))
  })

  kept_on_form = tx.keeps_rule(
    "what an open meeting involves is on the form",
    are_archived_unused and are_added_from_form,
  )
  proved require kept_on_form
}

// ## People

fn guard_people(before: State, after: State, edit tx: saved_state.Tx) {
  // The only person who adds themselves is a secretary whom the server adds as it starts.
  are_people_distinct = after.people.all_changes(before.people, (id, earlier, row) => {
    name = row?.name else return true
    is_exempt = if earlier is some(person) {
      name_match.are_alike(person.name, name)
    } else {
      id == tx.user_id
    }

    is_exempt or after.someone_else_called(id, name) is none
  })

  kept_distinct = tx.keeps_rule("nobody is given another person's name", are_people_distinct)
  proved require kept_distinct

  // Someone who's added again is a new person, and would be counted on an item about them.
  are_removed_unnamed = after.people.all_changes(before.people, (id, _, row) => {
    row is not none or before.meetings.all()
      .values()
      .all(meeting => { meeting.items.all(item => not item.topic.named_ids.has(id)) })
  })

  kept_named =
    tx.keeps_rule("nobody is removed while an open meeting names them", are_removed_unnamed)
  proved require kept_named
}

// ## Answers and personal interests
// Each has the same four rules, in the same order. An entry is its member's own, is only ever
// added, is truly stamped, and is within the day's limit.

fn guard_answers(before: State, after: State, edit tx: saved_state.Tx) {
  are_own = after.answers.all_changes(before.answers, (key, _, given) => {
    key.0 == tx.user_id
      and before.is_on_board(key.0)
      and (given?.last()?.tie?.owner else key.0) == key.0
  })

  kept_own = tx.keeps_rule("only a member makes or changes their declaration", are_own)
  proved require kept_own

  are_only_added = after.answers.all_changes(before.answers, (_, earlier, given) => {
    adds_just_one(earlier else [], given else [])
  })

  kept_history = tx.keeps_rule("every answer stays in its member's history", are_only_added)
  proved require kept_history

  are_stamped = after.answers.all_changes(before.answers, (key, _, given) => {
    given?.last() is some(answer)
      and answer.given_at == tx.now
      and answer.first_month == before.first_month
      and answer.follows_returns == returns.not_before(before, key.0, key.1, tx.now)
      and after.organizations.get(key.1)?.profile.name == answer.organization_name
  })

  kept_stamps =
    tx.keeps_rule("an answer has its true date, year and organization's name", are_stamped)
  proved require kept_stamps

  are_few = after.answers.all_changes(before.answers, (key, earlier, given) => {
    is_new_tie = earlier?.last()?.tie is none and given?.last()?.tie is not none
    is_new_tie or before.answers_given_on(key.0, key.1, time.date(tx.now)) < max_daily_answers
  })

  kept_few = tx.keeps_rule("past a day's limit, only a new tie is saved", are_few)
  proved require kept_few
}

fn guard_interests(before: State, after: State, edit tx: saved_state.Tx) {
  are_own = after.interests.all_changes(before.interests, (key, _, steps) => {
    key.0 == tx.user_id
      and before.is_on_board(key.0)
      and before.meetings.all().values().any(meeting => {
        meeting.item(key.1) is not none
          and before.has_seat_on(key.0, days.of(before, meeting.occasion.day))
      })
      and (steps?.last()?.reason?.owner else key.0) == key.0
  })

  kept_own = tx.keeps_rule(
    "only a member with a seat at an open meeting changes their interests in it",
    are_own,
  )
  proved require kept_own

  are_only_added = after.interests.all_changes(before.interests, (_, earlier, steps) => {
    adds_just_one(earlier else [], steps else [])
  })

  kept_history = tx.keeps_rule("every step stays in its member's history", are_only_added)
  proved require kept_history

  are_stamped = after.interests.all_changes(before.interests, (key, _, steps) => {
    steps?.last() is some(step)
      and step.taken_at == tx.now
      and before.meetings.all().values().any(meeting => {
        meeting.occasion == step.occasion and meeting.item(key.1)?.topic.title == step.item_title
      })
  })

  kept_stamps = tx.keeps_rule("a step has its true date, meeting and item", are_stamped)
  proved require kept_stamps

  are_few = after.interests.all_changes(before.interests, (_, earlier, steps) => {
    is_new = earlier?.last()?.reason is none and steps?.last()?.reason is not none
    is_new or count_taken_on(earlier else [], time.date(tx.now)) < max_daily_steps
  })

  kept_few = tx.keeps_rule("past a day's limit, only a new interest is saved", are_few)
  proved require kept_few
}

// Whether a history has gained one entry at its end, and is otherwise as it was.
fn adds_just_one<T: Equal>(earlier: [T], later: [T]) -> Bool {
  not later.is_empty() and later[..later.size - 1] == earlier
}

// ## Apologies

fn guard_apologies(before: State, after: State, edit tx: saved_state.Tx) {
  are_own_apologies = after.apologies.all_changes(before.apologies, (key, _, _) => {
    key.1 == tx.user_id or roles.is_secretary(tx.role)
  })

  kept_apologies =
    tx.keeps_rule("only a secretary gives someone else's apologies", are_own_apologies)
  proved require kept_apologies

  are_apologies_in_time = after.apologies.all_changes(before.apologies, (key, _, _) => {
    before.meetings.get(key.0) is some(meeting)
      and not timing.is_over(days.of(before, meeting.occasion.day), tx.now)
  })

  kept_attendance = tx.keeps_rule(
    "only a secretary corrects who attended",
    are_apologies_in_time or roles.is_secretary(tx.role),
  )
  proved require kept_attendance
}

// ## Records

fn guard_records(before: State, after: State, edit tx: saved_state.Tx) {
  are_final = after.records.all_old_rows(before.records, _ => false)
  kept_records = tx.keeps_rule("a meeting's record never changes", are_final)
  proved require kept_records

  are_timely = after.records.all_changes(before.records, (id, _, saved) => {
    saved is some(record)
      and before.meetings.get(id)?.occasion == record.occasion
      and not after.meetings.has(id)
      and days.timing_of(before, record.occasion.day, tx.now) is not :ahead
      and record.stamp.at == tx.now
  })

  kept_timing = tx.keeps_rule("a record replaces a meeting whose day has come", are_timely)
  proved require kept_timing
}
