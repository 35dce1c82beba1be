fn span(time_zone: Text, day: Str) -> Text {
  date = Date.parse(day) else panic("that's a date")
  "{start_in(time_zone, date)} to {end_in(time_zone, date)}".replace(":00.000Z", "")
}

test "a day is shorter or longer when the clocks change, even if they change at midnight" {
  expect span("Europe/London", "2027-03-28") == "2027-03-28T00:00 to 2027-03-28T23:00"
  expect span("Europe/London", "2027-10-31") == "2027-10-30T23:00 to 2027-11-01T00:00"
  expect span("America/Havana", "2021-03-14") == "2021-03-14T05:00 to 2021-03-15T04:00"
  expect span("America/Havana", "2021-11-07") == "2021-11-07T04:00 to 2021-11-08T05:00"
}

test "in every zone, a day ends just as its clocks stop showing that date" {
  for name in tzdata.names() {
    zone = tzdata.load(name) else panic("it's listed")
    for month in 1..=12 {
      date = Date { year: 2027, month, day: 28 }
      ends = end_in(name, date)
      expect zone.to_local(ends - 1ms).date == date and zone.to_local(ends).date > date
    }
  }
}

test "every zone has the calendar's first day and its last" {
  date = each(Date { year: 0, month: 1, day: 1 }, Date { year: 9999, month: 12, day: 31 })
  for name in tzdata.names() { expect end_in(name, date) - start_in(name, date) == 24h }
}
