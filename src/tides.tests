fn refusal(lines: Str, max_gap: Span = 540) -> Text {
  _ = parse("time,height\n{lines}", max_gap) catch e { return e.message }
  "accepted"
}

test "a table is read with its times and heights" {
  tides = parse("time,height\r\n0000-01-01 00:10, -0.2\r\n0000-01-01 06:22,4.15\r\n", 540)
  expect tides == [Tide { at: 10, height: -0.2 }, Tide { at: 382, height: 4.15 }]
}

test "two high waters in a row are kept, and so are two low waters" {
  text = """
    time,height
    2027-01-07 00:00,4.1
    2027-01-07 02:00,4
    2027-01-07 07:00,0.6
    2027-01-07 09:00,0.5
    """
  expect parse(text, each(300, 1440)).map(tide => tide.height) == [4.1, 4, 0.6, 0.5]
}

test "tides that are out of order or tied are refused" {
  second = each("2027-01-07 05:59", "2027-01-07 06:00")
  expect refusal("2027-01-07 06:00,1\n{second},2")
    == "line 3: a tide has to come after the one above it, and within a day"
}

test "a gap of over a day is a missing tide too, whatever the limit" {
  max_gap: Span = each(1, 540, 1440)
  expect refusal("2027-01-07 06:00,1\n2027-01-08 06:01,2", max_gap)
    == "line 3: a tide may be missing: this one is 1441 minutes after the one above it, and --tide-gap is {max_gap}"
  expect refusal("0000-01-01 00:00,1\n9999-12-31 23:59,2", max_gap)
    .starts_with("line 3: a tide may be missing")
}

test "a gap's line is the later row's in the file, counting blank lines" {
  expect refusal("\n2027-01-07 06:00,1\n\n2027-01-07 15:01,2")
    .starts_with("line 5: a tide may be missing")
}

test "ditto marks can't swallow a tide" {
  text = """
    time,height,note
    2027-01-07 00:00,0.5,"
    2027-01-07 06:00,4.1,"
    2027-01-07 12:00,0.6,
    """
  expect parse(text, 1440) fails BadInput {
    message: "line 2: a cell has a line break in it, and a stray quote may be the cause",
  }
}

expect refusal("2027-01-07 06:00,1\n2027-01-07 06:01,2", 1) == "accepted"
expect refusal("2027-01-07 06:00,1\n2027-01-08 06:00,2", 1440) == "accepted"
expect refusal("2027-01-07 06:00,1") == "a tide table needs at least two rows"
expect refusal("noon,1") == "line 2: \"noon\" isn't a time like 2027-01-07 06:30"

expect refusal("2027-01-07 06:00,high")
  == "height: must be a number with at most 2 decimal places, on line 2"

expect refusal("2027-01-07 06:00,1001") == "height: must be -1000 to 1000, on line 2"

expect refusal("2027-01-07 06:00,1.234")
  == "height: must be a number with at most 2 decimal places, on line 2"
