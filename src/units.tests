test "a time reads back as it was written" (minute: Minute) {
  expect parse_minute(minute_text(minute)) == minute
}

expect parse_minute("0000-01-02 01:05") == 1505
expect parse_minute("9999-12-31 23:59") is not none

test "only a whole minute of a real day is a time" {
  text = each("", "2027-01-07", "2027-02-30 01:00", "2027-01-07 24:00", "2027-01-07 01:00:30")
  expect parse_minute(text) is none
}
