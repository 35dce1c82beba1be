// Whether a meeting's day has come or gone. The server doesn't know where the board meets, so a day
// lasts for as long as it's that day anywhere, from 14 hours ahead of UTC to 12 behind.
import time { Date }
import tzdata

pub type Timing = ahead | today | over

pub fn is_known(time_zone: Text?) -> Bool {
  name = time_zone else return true
  tzdata.load(name) is not none
}

pub fn of(day: Date, now: Moment) -> Timing {
  claim if is_in_calendar(now) {
    (result is :ahead) == (now < day.start_of_day() - 14h)
      and (result is :over) == (now >= day.start_of_day() + 36h)
  }

  if is_over(day, now) { :over } else if time.date(now + 14h) < day { :ahead } else { :today }
}

pub fn is_over(day: Date, now: Moment) -> Bool {
  // The verdicts and their claims both call this. A day ends at 12:00 UTC on the next.
  claim if is_in_calendar(now) { result == (now >= day.start_of_day() + 36h) }

  time.date(now - 12h) > day
}

// Whether a saved time falls after a day that isn't over yet, so the clock must have been set back.
pub fn is_dated_ahead(saved_at: Moment, now: Moment) -> Bool {
  // The form and its claims both call this.
  claim result == any day: Date { is_over(day, saved_at) and not is_over(day, now) }

  is_over(time.date(now - 12h), saved_at)
}

// Dates stop at the years 0 and 9999, and a Moment doesn't.
spec fn is_in_calendar(now: Moment) -> Bool { time.min_millis <= now.ms() <= time.max_millis }

test "a day begins in Kiribati, and ends on Baker Island" {
  day = Date { year: 2027, month: 3, day: 2 }
  (begins, ends) = (day.start_of_day() - 14h, day.start_of_day() + 36h)
  expect [begins - 1s, begins, ends - 1s, ends].map(now => of(day, now))
    == [:ahead, :today, :today, :over]
}
