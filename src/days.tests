test "with no zone, a day begins in Kiribati, and ends on Baker Island" {
  day = Date { year: 2027, month: 3, day: 2 }
  (begins, ends) = (day.start_of_day() - 14h, day.start_of_day() + 36h)
  expect [begins - 1s, begins, ends - 1s, ends].map(now => timing_of(State {}, day, now))
    == [:ahead, :today, :today, :over]
}
