import ./samples { spring, utc }

test "a moment is in the month that it begins or falls in, by the carrier's clock" {
  calendar = spring("").calendar
  times: List<Text> = [
    "02-01 00:00:00",
    "02-28 23:59:59.999999",
    "03-01 00:00:00",
    "03-31 22:59:59",
    "03-31 23:00:00",
  ]
  expect times.map(text => calendar.place_of(utc("2026-{text}"))) == [0, 0, 1, 1, 2]
  expect not calendar.has(utc(each("2026-01-31 23:59:59.999999", "2026-04-30 23:00:00")))
}

test "a day is in one month, or in none" {
  calendar = spring("").calendar
  days: List<Text> = ["01-31", "02-01", "02-28", "03-01", "04-30", "05-01"]
  expect days.map(
    text => calendar.find_day(time.Date.parse("2026-{text}") else panic("it's a day"))
  ) == [none, 0, 0, 1, 2, none]
}
