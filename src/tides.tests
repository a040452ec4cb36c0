fn refusal(lines: Str) -> Text {
  _ = parse("time,height\n{lines}") catch e { return e.message }
  "accepted"
}

test "a table is read with its times and heights" {
  tides = parse("time,height\r\n0000-01-01 00:10, -0.2\r\n0000-01-01 06:22,4.15\r\n")
  expect tides == [Tide { at: 10, height: -0.2 }, Tide { at: 382, height: 4.15 }]
}

test "tides that are out of order, tied or far apart are refused" {
  second = each("2027-01-07 05:59", "2027-01-07 06:00", "2027-01-08 06:01")
  expect refusal("2027-01-07 06:00,1\n{second},2")
    == "line 3: a tide has to come after the one above it, and within a day"
}

expect refusal("2027-01-07 06:00,1") == "a tide table needs at least two rows"
expect refusal("noon,1") == "line 2: \"noon\" isn't a time like 2027-01-07 06:30"

expect refusal("2027-01-07 06:00,high")
  == "height: must be a number with at most 2 decimal places, on line 2"

expect refusal("2027-01-07 06:00,1001") == "height: must be -1000 to 1000, on line 2"

expect refusal("2027-01-07 06:00,1.234")
  == "height: must be a number with at most 2 decimal places, on line 2"
