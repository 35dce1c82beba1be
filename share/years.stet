// The board's years, which may begin in any month. One is numbered by the calendar year that it
// begins in.
import time { Date, Month }

pub fn year_of(day: Date, first_month: Month) -> Int {
  claim 0 <= month_number(day) - start_of(result, first_month) < 12

  if day.month >= first_month { day.year } else { day.year - 1 }
}

// The year that members are declaring for on this day. Each year's form opens a month early, so
// that the year's first meeting can be cleared in time.
pub fn form_year(day: Date, first_month: Month) -> Int {
  claim -1 <= month_number(day) - start_of(result, first_month) < 11

  year = year_of(day, first_month)
  if day.month == opening_month(first_month) { year + 1 } else { year }
}

pub fn opening_month(first_month: Month) -> Month {
  if first_month == 1 { 12 } else { first_month - 1 }
}

// Whether an answer is recent enough for a meeting, going by just this first month.
pub fn covers(answered: Date, meeting: Date, first_month: Month) -> Bool {
  // The verdicts' claims rest on this. An answer lapses when a year begins, unless that's in the
  // month after it was given, when that year's form was already open.
  claim result == not any year: Int {
    month_number(answered) + 1 < start_of(year, first_month) <= month_number(meeting)
  }

  // However the year is set, no meeting relies on an answer that's thirteen months old or more.
  claim if result { months_between(answered, meeting) <= 12 }

  // Answering in the month of the meeting, or the one before, is always enough.
  claim if months_between(answered, meeting) <= 1 { result }

  form_year(answered, first_month) >= year_of(meeting, first_month)
}

// A month of some year, counted from January of the year 0. That lets years be compared even if
// they begin in different months.
pub type MonthNumber = Int

pub fn month_of(day: Date) -> MonthNumber {
  claim result == month_number(day)

  day.year * 12 + day.month - 1
}

// The month after the last one of the year that members are declaring for on this day.
pub fn end_of_form_year(day: Date, first_month: Month) -> MonthNumber {
  claim result == start_of(form_year(day, first_month) + 1, first_month)

  (form_year(day, first_month) + 1) * 12 + first_month - 1
}

pub fn label(year: Int, first_month: Month) -> Text {
  if first_month == 1 { "{year}" } else { "{year}–{((year + 1) % 100).zero_pad(2)}" }
}

// ## For the claims

// Whether an answer that was given while years began in one month lasts as long as one that's given
// today, when they may begin in another.
pub spec fn lasts_the_year(
  answered: Date,
  month_then: Month,
  today: Date,
  month_now: Month,
) -> Bool {
  start_of(form_year(answered, month_then) + 1, month_then)
    >= start_of(form_year(today, month_now) + 1, month_now)
}

// These two count months from January of the year 0.
spec fn month_number(day: Date) -> Int { day.year * 12 + day.month - 1 }
spec fn start_of(year: Int, first_month: Month) -> Int { year * 12 + first_month - 1 }

spec fn months_between(earlier: Date, later: Date) -> Int {
  (later.year - earlier.year) * 12 + later.month - earlier.month
}
