// Each @ stands for the first day of the year 0, so that a time is its own number of minutes.
fn read(lines: Str) -> Logbook {
  parse(
    "time,event,name,end,draft,minutes,ready,surge\n{lines.replace("@", "0000-01-01 ")}",
    0,
    600,
  )
}

test "each kind of event is read, and those of one minute are grouped" {
  logbook = read("""
    @00:00,pilot,Ada,harbor,,,,
    @00:00,arrive,Sea Lark,sea,9.5,40,@01:00,
    @00:10,arrive,Tern,harbor,6,30,,
    @00:20,delay,Sea Lark,,,,@02:00,
    @00:20,off,Ada,,,,,
    @00:30,on,Ada,,,,,
    @00:30,surge,,,,,,-0.4
    """)
  lark = Ship { id: 0, from: :sea, draft: 9.5, minutes: 40 }
  tern = Ship { id: 1, from: :harbor, draft: 6, minutes: 30 }
  expect logbook.pilots == [Posting { name: "Ada", since: 0, end: :harbor }]
  expect logbook.calls == [
    Call { name: "Sea Lark", ship: lark, announced: 0, ready: 60 },
    Call { name: "Tern", ship: tern, announced: 10, ready: 10 },
  ]
  expect logbook.bulletins == [
    Bulletin { at: 0, news: [:duty(0, true), :arrival(lark, 60)] },
    Bulletin { at: 10, news: [:arrival(tern, 10)] },
    Bulletin { at: 20, news: [:delay(0, 120), :duty(0, false)] },
    Bulletin { at: 30, news: [:duty(0, true), :surge(-0.4)] },
  ]
}

expect read("") == Logbook {}

test "a mistake is refused with its line" {
  (line, message) = each(
    ("@00:59,off,Ada,,,,,", "this is earlier than the line above"),
    ("@10:01,off,Ada,,,,,", "the tide table doesn't cover 0000-01-01 10:01"),
    ("@01:00,off,Ben,,,,,", "there's no pilot named Ben"),
    ("@01:00,on,Ada,harbor,,,,", "end has to be empty for \"on\""),
    ("@01:00,pilot,Ada,sea,,,,", "there's already a pilot named Ada"),
    ("@01:00,pilot, ,sea,,,,", "name is missing"),
    (
      "@01:00,arrive,Tern,sea,6,30,,",
      "Tern has already arrived, and each passage needs its own name",
    ),
    ("@01:00,arrive,Gull,sea,,30,,", "draft is missing"),
    ("@01:00,arrive,Gull,sea,6,30,@00:59,", "Gull can't be ready before it's announced"),
    ("@01:00,delay,Gull,,,,@03:00,", "no ship named Gull has arrived"),
    ("@01:00,delay,Tern,,,,@01:59,", "a delay can't end in the past, or make a ship earlier"),
    ("@03:00,delay,Tern,,,,@02:30,", "a delay can't end in the past, or make a ship earlier"),
    ("@01:00,surge,,,,,,", "surge is missing"),
  )
  expect read(
    "@01:00,pilot,Ada,sea,,,,\n@01:00,arrive,Tern,sea,6,30,@02:00,\n{line}"
  ) fails rows.BadInput { message: "line 4: {message}" }
}

test "a file without the log's header is refused, even if it has no other lines" {
  text =
    each("", "export failed\n", "time,height\n", "0000-01-01 00:10,arrive,Tern,harbor,6,30,,\n")
  expect parse(text, 0, 600) fails rows.BadInput { .. }
}
