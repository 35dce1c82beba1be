// When an answer lapses. The verdicts and the yearly form both go by this.
import time { Month }
import ../share/timing { Day }
import ../share/years { MonthNumber }
import ./state { Answer, State }

// An answer lapses at the earlier of two years' ends. One is of the year that it was given for, and
// the other is of the year that it would have been for, had years always begun in `first_month`. So
// moving the first month can shorten an answer's life, but can't take it past its own year.
fn month_of_lapse(db: State, answer: Answer, first_month: Month) -> MonthNumber {
  given_on = time.date(answer.given_at)
  min(
    years.end_of_form_year(given_on, first_month_for(db, answer)),
    years.end_of_form_year(given_on, first_month),
  )
}

// Whether it has lapsed by this day, going by the first month that the day has.
pub fn by_meeting(db: State, answer: Answer, day: Day) -> Bool {
  month_of_lapse(db, answer, db.bylaws_on(day).first_month) <= years.month_of(day.date)
}

// Whether it lapses before the end of the year that members are declaring for now.
pub fn before_year_ends(db: State, answer: Answer, now: Moment) -> Bool {
  month_of_lapse(db, answer, db.first_month)
    < years.end_of_form_year(time.date(now), db.first_month)
}

// The board's first month when an answer was given. One that an earlier version saved doesn't have
// it, so it's looked up in the history of the rules.
pub fn first_month_for(db: State, answer: Answer) -> Month {
  // The verdicts, the form and their claims all call this.
  claim if answer.first_month is some(month) { result == month }

  answer.first_month else db.bylaws_as_of(answer.given_at).first_month
}

pub proof fn an_answer_keeps_its_year(before: State, after: State, now: Moment, answer: Answer) {
  require state.keeps_former_bylaws(before, after, now)  // `State.rules` says so of every change.
  require answer.first_month is not none or answer.given_at <= now

  claim first_month_for(after, answer) == first_month_for(before, answer)
}
