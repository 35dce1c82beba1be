// When each of the board's days begins and ends.
import time { Date }
import ../share/timing { Day, Timing }
import ./state { State }

pub fn of(_db: State, date: Date) -> Day {
  claim result.date == date and result.ends == date.start_of_day() + 36h

  Day { date, ends: date.start_of_day() + 36h }
}

pub fn timing_of(db: State, date: Date, now: Moment) -> Timing {
  claim (result is :over) == (now >= of(db, date).ends)
  claim (result is :ahead)
    == (now < of(db, date).ends and now < timing.start_in(db.time_zone, date))

  if timing.is_over(of(db, date), now) { return :over }
  if now < date.start_of_day() - 14h { :ahead } else { :today }
}

// Whether a saved time falls after a day that isn't over yet, so the clock must have been set back.
pub fn is_dated_ahead(db: State, saved_at: Moment, now: Moment) -> Bool {
  // The form and its claims both call this.
  claim result == any date: Date { now < of(db, date).ends <= saved_at }

  if saved_at <= now { return false }

  // The next day to end is always one of these.
  today = time.date(now)
  [-1, 0, 1, 2].any(n => today.plus_days(n) is some(date) and now < of(db, date).ends <= saved_at)
}
