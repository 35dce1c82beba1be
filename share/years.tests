fn day(text: Str) -> Date { Date.parse(text) else panic("that's a date") }

test "with calendar years, an answer lasts until December, or from December for all the next year" {
  expect covers(day("2027-11-30"), day("2027-12-31"), 1)
  expect not covers(day("2027-11-30"), day("2028-01-01"), 1)
  expect covers(day("2027-12-01"), day("2028-12-31"), 1)
  expect not covers(day("2027-12-01"), day(each("2029-01-01", "9999-12-31")), 1)
}

test "a year that begins in April runs over the new year, and its form opens in March" {
  expect covers(day("2027-03-01"), day("2028-03-31"), 4)
  expect not covers(day("2027-02-28"), day("2027-04-01"), 4)
  expect not covers(day("2028-02-29"), day("2028-04-01"), 4)
}

expect label(2027, 1) == "2027" and label(2027, 4) == "2027–28" and label(2099, 12) == "2099–00"
