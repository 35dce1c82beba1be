// Whether a meeting's day has come or gone. The server doesn't know where the board meets, so a day
// lasts for as long as it's that day anywhere, from 14 hours ahead of UTC to 12 behind.
import time { Date }

pub type Timing = ahead | today | over

pub fn of(day: Date, now: Moment) -> Timing {
  if is_over(day, now) { :over } else if time.date(now + 14h) < day { :ahead } else { :today }
}

pub fn is_over(day: Date, now: Moment) -> Bool { time.date(now - 12h) > day }

test "a day begins in Kiribati, and ends on Baker Island" {
  day = Date { year: 2027, month: 3, day: 2 }
  (begins, ends) = (day.start_of_day() - 14h, day.start_of_day() + 36h)
  expect [begins - 1s, begins, ends - 1s, ends].map(now => of(day, now))
    == [:ahead, :today, :today, :over]
}
