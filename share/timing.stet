// Whether a meeting's day has come or gone. The server doesn't know where the board meets, so a day
// lasts for as long as it's that day anywhere, from 14 hours ahead of UTC to 12 behind.
import time { Date }
import tzdata

pub type Timing = ahead | today | over

// A date in the board's calendar. src/days.stet works out when it ends.
pub data Day { date: Date, ends: Moment }

pub fn is_known(time_zone: Text?) -> Bool {
  name = time_zone else return true
  tzdata.load(name) is not none
}

pub fn is_over(day: Day, now: Moment) -> Bool {
  // The verdicts and their claims both call this.
  claim result == not (now < day.ends)

  now >= day.ends
}
