// Whether a meeting's day has come or gone. It runs from midnight to midnight in a time zone. With
// no zone, it lasts for as long as it's that day anywhere, from 14 hours ahead of UTC to 12 behind.
import time { Date }
import tzdata

pub type Timing = ahead | today | over

// A date in the board's calendar. src/days.stet works out when it ends.
pub data Day { date: Date, ends: Moment }

pub fn is_known(time_zone: Text?) -> Bool {
  name = time_zone else return true
  tzdata.load(name) is not none
}

pub fn is_over(day: Day, now: Moment) -> Bool {
  // The verdicts and their claims both call this.
  claim result == not (now < day.ends)

  now >= day.ends
}

pub fn start_in(time_zone: Text?, date: Date) -> Moment {
  claim if time_zone is none { result == date.start_of_day() - 14h }

  midnight_in(time_zone, date) else (date.start_of_day() - 14h)
}

pub fn end_in(time_zone: Text?, date: Date) -> Moment {
  claim if time_zone is none {
    result == date.start_of_day() + 36h
  } else if date.plus_days(1) is some(next) {
    result == start_in(time_zone, next)
  }

  claim date.start_of_day() < result < date.start_of_day() + 48h

  midnight = match date.plus_days(1) {
    some(next) => midnight_in(time_zone, next)
    none => midnight_in(time_zone, date).map(it => it + 24h)  // The calendar stops in 9999.
  }

  midnight else (date.start_of_day() + 36h)
}

fn midnight_in(time_zone: Text?, date: Date) -> Moment? {
  name = try time_zone
  zone = tzdata.load(name) else panic("only a known time zone is saved")
  midnight = zone.start_of_day(date)
  if not (date.start_of_day() - 24h < midnight < date.start_of_day() + 24h) {
    panic("no time zone is a whole day from UTC")
  }

  midnight
}
