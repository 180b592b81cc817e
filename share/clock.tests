import ./fixtures { march, span }

test "spans that only touch, or are on different days, don't overlap" {
  morning = span(3, "09:00", "10:00")
  expect morning.overlaps(span(3, "09:59", "11:00")) and morning.overlaps(span(3, "09:10", "09:20"))
  expect not morning.overlaps(span(3, "10:00", "11:00"))
  expect not morning.overlaps(span(3, "08:00", "09:00"))
  expect not morning.overlaps(span(4, "09:00", "10:00"))
}

test "a span is over from its last minute on" {
  morning = span(3, "09:00", "10:00")
  expect not morning.is_over(LocalTime { day: march(2), minute: 1_000 })
  expect not morning.is_over(LocalTime { day: march(3), minute: 599 })
  expect morning.is_over(LocalTime { day: march(3), minute: 600 })
  expect morning.is_over(LocalTime { day: march(4), minute: 0 })
}

test "a day is a year away once today's date has come round again" {
  days = each(-1, 0, 305, 365, 366, 731)  // 2028 is a leap year.
  expect is_a_year_away(march(1).plus_days(days) else panic("no such day"), march(1))
    == (days >= 366)
}

expect span(3, "07:05", "13:00").day_and_hours() == "Wed 3 Mar, 07:05–13:00"
expect long_day(march(7)) == "Sunday 7 March"
expect [45, 120, 150].map(length_of_time) == ["45 min", "2 h", "2 h 30 min"]
