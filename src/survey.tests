test "a day begins when it does furthest east, and ends when it does furthest west" {
  day = Date.read("2027-03-01") else panic("that's a date")
  expect not has_begun(day, day.start_of_day() - 14h - 1s)
  expect has_begun(day, day.start_of_day() - 14h)
  expect not has_ended(day, day.start_of_day() + 36h - 1s)
  expect has_ended(day, day.start_of_day() + 36h)
}
