// When each of the board's days begins and ends.
import time { Date }
import ../share/timing { Day, Timing }
import ./state { Bylaws, Former, State }

pub fn of(db: State, date: Date) -> Day {
  claim result.date == date and result.ends == end_of(db, date)

  history = db.former_bylaws
  var midnight = timing.end_in(zone_after(db, 0), date), ends = midnight
  for at, former in history {
    invariant midnight == end_after([], zone_after(db, at), date)
    invariant ends == end_after(history[..at], zone_after(db, at), date)

    // Reading a zone is slow, and most saves keep the one that they found.
    time_zone = zone_after(db, at + 1)
    if time_zone != former.value.time_zone { midnight = timing.end_in(time_zone, date) }

    // A save may be in time after one that was too late, if the clock has been set back.
    if former.until < ends { ends = max(former.until, midnight) }
  }

  Day { date, ends }
}

// The board's zone once its rules had been saved this many times.
fn zone_after(db: State, saves: Int) -> Text? {
  former = db.former_bylaws.get(saves) else return db.time_zone
  former.value.time_zone
}

pub spec fn end_of(db: State, date: Date) -> Moment {
  end_after(db.former_bylaws, db.time_zone, date)
}

spec fn end_after(history: [Former<Bylaws>], time_zone: Text?, date: Date) -> Moment {
  claim date.start_of_day() < result < date.start_of_day() + 48h
  claim if time_zone is none and every former in history { former.value.time_zone is none } {
    result == date.start_of_day() + 36h
  }

  last = history.last() else return timing.end_in(time_zone, date)
  earlier = end_after(history[..history.size - 1], last.value.time_zone, date)
  if earlier <= last.until { earlier } else { max(last.until, timing.end_in(time_zone, date)) }
}

pub fn timing_of(db: State, date: Date, now: Moment) -> Timing {
  claim (result is :over) == (now >= end_of(db, date))
  claim (result is :ahead) == (now < end_of(db, date) and now < timing.start_in(db.time_zone, date))

  if timing.is_over(of(db, date), now) { return :over }
  if now < timing.start_in(db.time_zone, date) { :ahead } else { :today }
}

// Whether a saved time falls after a day that isn't over yet, so the clock must have been set back.
pub fn is_dated_ahead(db: State, saved_at: Moment, now: Moment) -> Bool {
  claim result == one_ends_between(db, now, saved_at)

  if saved_at <= now { return false }

  // The next day to end is always one of these.
  today = time.date(now)
  for n in -1..=2 {
    invariant every date: Date {
      if time.days_between(today, date) < n { not (now < end_of(db, date) <= saved_at) }
    }

    if today.plus_days(n) is some(date) and now < of(db, date).ends <= saved_at { return true }
  }

  prove if today.plus_days(1) is some(tomorrow) { saved_at < end_of(db, tomorrow) }
  false
}

pub spec fn one_ends_between(db: State, now: Moment, later: Moment) -> Bool {
  any date: Date { now < end_of(db, date) <= later }
}

// An end that has passed never moves. Saving the rules has any other day end at midnight in their
// zone, or at once if that has gone by, and nothing else moves it.
pub proof fn only_a_day_to_come_follows_a_new_zone(
  before: State,
  after: State,
  now: Moment,
  date: Date,
) {
  require state.keeps_former_bylaws(before, after, now)  // `State.rules` says so of every change.

  claim if end_of(before, date) <= now or not state.are_rules_saved(before, after) {
    end_of(after, date) == end_of(before, date)
  } else if timing.end_in(after.time_zone, date) returns midnight {
    end_of(after, date) == max(now, midnight)
  }

  kept = after.former_bylaws[..before.former_bylaws.size]
  equal_histories_agree(before.former_bylaws, kept, before.time_zone, date)
}

proof fn equal_histories_agree(
  one: [Former<Bylaws>],
  other: [Former<Bylaws>],
  time_zone: Text?,
  date: Date,
) {
  require one == other

  claim end_after(one, time_zone, date) == end_after(other, time_zone, date)

  if one.last() is some(last) {
    equal_histories_agree(one[..one.size - 1], other[..one.size - 1], last.value.time_zone, date)
  }
}
