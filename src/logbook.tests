// Each @ stands for the first day of the year 0, so that a time is its own number of minutes.
fn read(lines: Str) -> Logbook {
  parse(
    "time,event,name,end,draft,minutes,ready,surge\n{lines.replace("@", "0000-01-01 ")}",
    0,
    600,
  )
}

test "each kind of event is read, and those of one minute are grouped" {
  logbook = read("""
    @00:00,pilot,Ada,harbor,,,,
    @00:00,arrive,Sea Lark,sea,9.5,40,@01:00,
    @00:10,arrive,Tern,harbor,6,30,,
    @00:20,delay,Sea Lark,,,,@02:00,
    @00:20,priority,Tern,,,,,
    @00:20,off,Ada,,,,,
    @00:30,on,Ada,,,,,
    @00:30,surge,,,,,,-0.4
    """)
  lark = Ship { id: 0, from: :sea, draft: 9.5, minutes: 40 }
  tern = Ship { id: 1, from: :harbor, draft: 6, minutes: 30 }
  expect logbook.pilots == [Posting { name: "Ada", since: 0, end: :harbor }]
  expect logbook.calls == [
    Call { name: "Sea Lark", ship: lark, announced: 0, ready: 60 },
    Call { name: "Tern", ship: tern, announced: 10, ready: 10 },
  ]
  expect logbook.bulletins == [
    Bulletin { at: 0, news: [:duty(0, true), :arrival(lark, 60)] },
    Bulletin { at: 10, news: [:arrival(tern, 10)] },
    Bulletin { at: 20, news: [:delay(0, 120), :priority(1), :duty(0, false)] },
    Bulletin { at: 30, news: [:duty(0, true), :surge(-0.4)] },
  ]
}

expect read("") == Logbook {}

test "a mistake is refused with its line" {
  (line, message) = each(
    ("@00:59,off,Ada,,,,,", "this is earlier than the line above"),
    ("@10:01,off,Ada,,,,,", "the tide table doesn't cover 0000-01-01 10:01"),
    ("@01:00,off,Ben,,,,,", "there's no pilot named Ben"),
    ("@01:00,on,Ada,harbor,,,,", "end has to be empty for \"on\""),
    ("@01:00,pilot,Ada,sea,,,,", "there's already a pilot named Ada"),
    ("@01:00,pilot, ,sea,,,,", "name is missing"),
    (
      "@01:00,arrive,Tern,sea,6,30,,",
      "Tern has already arrived, and each passage needs its own name",
    ),
    ("@01:00,arrive,Gull,sea,,30,,", "draft is missing"),
    ("@01:00,arrive,Gull,sea,6,30,@00:59,", "Gull can't be ready before it's announced"),
    ("@01:00,delay,Gull,,,,@03:00,", "no ship named Gull has arrived"),
    ("@01:00,delay,Tern,,,,@01:59,", "a delay can't end in the past, or make a ship earlier"),
    ("@03:00,delay,Tern,,,,@02:30,", "a delay can't end in the past, or make a ship earlier"),
    ("@01:00,priority,Gull,,,,,", "no ship named Gull has arrived"),
    ("@01:00,priority,Ada,,,,,", "no ship named Ada has arrived"),
    ("@01:00,priority,,,,,,", "name is missing"),
    ("@01:00,priority,Tern,,,,@03:00,", "ready has to be empty for \"priority\""),
    ("@01:00,surge,,,,,,", "surge is missing"),
  )
  expect read(
    "@01:00,pilot,Ada,sea,,,,\n@01:00,arrive,Tern,sea,6,30,@02:00,\n{line}"
  ) fails rows.BadInput { message: "line 4: {message}" }
}

test "a file without the log's header is refused, even if it has no other lines" {
  text =
    each("", "export failed\n", "time,height\n", "0000-01-01 00:10,arrive,Tern,harbor,6,30,,\n")
  expect parse(text, 0, 600) fails rows.BadInput { .. }
}

// These lines have the cells time, event, name, end, closes and reopens.
fn read_closures(lines: Str) -> Logbook {
  padded = lines.replace("@", "0000-01-01 ").lines().map(line => "{line},,,,\n")
  parse("time,event,name,end,closes,reopens,draft,minutes,ready,surge\n" + padded.join(""), 0, 600)
}

test "closures may overlap, run past the table, and share a name with a pilot" {
  logbook = read_closures("""
    @00:10,pilot,Fog,sea,,
    @00:10,close,Fog,,,
    @00:10,close,Swell,sea,@00:10,@23:00
    @00:20,close,Divers,harbor,@20:00,
    @00:30,open,Fog,,,
    """)
  fog = Closure { id: 0, end: none, closes: 10, reopens: none }
  swell = Closure { id: 1, end: :sea, closes: 10, reopens: 1380 }
  divers = Closure { id: 2, end: :harbor, closes: 1200, reopens: none }
  expect logbook.bulletins == [
    Bulletin { at: 10, news: [:duty(0, true), :close(fog), :close(swell)] },
    Bulletin { at: 20, news: [:close(divers)] },
    Bulletin { at: 30, news: [:open(0)] },
  ]
  expect logbook.stoppages == [
    Stoppage { name: "Fog", closure: Closure { ..fog, reopens: 30 } },
    Stoppage { name: "Swell", closure: swell },
    Stoppage { name: "Divers", closure: divers },
  ]
}

test "an open calls off a closure that starts now or later, and ends one that has started" {
  (time, closure): (Str, Closure?) = each(
    ("00:00", none),
    ("01:00", none),
    ("01:01", Closure { id: 0, end: none, closes: 60, reopens: 61 }),
    ("01:59", Closure { id: 0, end: none, closes: 60, reopens: 119 }),
  )
  expect read_closures("@00:00,close,Fog,,@01:00,@02:00\n@{time},open,Fog,,,").stoppages
    == [Stoppage { name: "Fog", closure }]
}

test "a closure's name is free from the minute that it ends or is called off" {
  logbook = read_closures("""
    @00:00,close,Fog,,,@00:10
    @00:10,close,Fog,,,
    @00:20,open,Fog,,,
    @00:20,close,Fog,,@05:00,
    @00:30,open,Fog,,,
    @00:30,close,Fog,,,@00:40
    """)
  expect logbook.stoppages.map(stoppage => stoppage.closure?.reopens) == [10, 20, none, 40]
}

test "a mistake about a closure is refused with its line" {
  (line, message) = each(
    ("@01:00,close,Swell,,@00:59,", "a closure can't start in the past"),
    ("@01:00,close,Swell,,,@01:00", "a closure has to end after it starts"),
    ("@01:00,close,Swell,,@03:00,@03:00", "a closure has to end after it starts"),
    ("@01:00,close,Swell,,@03:00,@02:00", "a closure has to end after it starts"),
    ("@01:00,close,Swell,,,noon", "\"noon\" isn't a time like 2027-01-07 06:30"),
    ("@01:00,close,Fog,,@05:00,", "there's already a closure named Fog, which hasn't ended"),
    ("@02:59,close,Fog,sea,,", "there's already a closure named Fog, which hasn't ended"),
    ("@03:00,open,Fog,,,", "there's no closure named Fog, or it has already ended"),
    ("@01:00,open,Swell,,,", "there's no closure named Swell, or it has already ended"),
    ("@01:00,close,,,,", "name is missing"),
    ("@01:00,open,,,,", "name is missing"),
    ("@01:00,open,Fog,sea,,", "end has to be empty for \"open\""),
    ("@01:00,open,Fog,,,@02:30", "reopens has to be empty for \"open\""),
    ("@01:00,pilot,Ada,sea,@02:00,", "closes has to be empty for \"pilot\""),
  )
  expect read_closures("@01:00,close,Fog,,@02:00,@03:00\n{line}") fails rows.BadInput {
    message: "line 3: {message}",
  }
}

test "a log may have either of the closures' columns, or neither" {
  expect read("@00:10,close,Fog,,,,,").stoppages[0].closure
    == Closure { id: 0, end: none, closes: 10, reopens: none }

  (column, closes, reopens): (Str, Minute, Minute?) =
    each(("closes", 20, none), ("reopens", 10, 20))
  text = """
    time,event,name,end,draft,minutes,ready,surge,{column}
    0000-01-01 00:10,close,Fog,,,,,,0000-01-01 00:20
    """
  expect parse(text, 0, 600).stoppages[0].closure == Closure { id: 0, end: none, closes, reopens }
}

type Spelling = right | padded | capitals | cut_short | unnamed

fn Spelling.of(self, column: Str) -> Text {
  match self {
    :right => column
    :padded => " {column}\t"
    :capitals => column.upper_ascii()
    :cut_short => column.trim_suffix("s")
    :unnamed => ""
  }
}

test "however the header is spelled, a closure has the times in its row or is refused" {
  spellings = [each(Spelling.all), each(Spelling.all)]
  (start, closes): (Str, Minute) = each(("", 10), (" \t", 10), ("0000-01-01 00:20", 20))
  (end, reopens): (Str, Minute?) = each(("", none), (`" "`, none), ("0000-01-01 00:30", 30))
  text = """
    {spellings[0].of("closes")},time, event,name,end,draft,minutes,ready,surge,{spellings[1].of("reopens")}
    {start},0000-01-01 00:10,close,Fog,,,,,,{end}
    """
  logbook = parse(text, 0, 600) catch _ {
    expect (closes == 20 and spellings[0] is not :right | :padded)
      or (reopens == 30 and spellings[1] is not :right | :padded)
    return
  }

  expect logbook.stoppages[0].closure == Closure { id: 0, end: none, closes, reopens }
}

test "a closure with a note is refused with the columns that are missing, but an open isn't" {
  (columns, lacked) =
    each(("closes,", "reopens"), (",reopens", "closes"), ("Closes,Reopens", "closes and reopens"))
  text = """
    time,event,name,end,draft,minutes,ready,surge,{columns},note
    0000-01-01 00:10,close,Fog,,,,,,,,
    0000-01-01 00:20,open,Fog,,,,,,,,by radio
    """
  expect parse(text, 0, 600) succeeds
  expect parse("{text}\n0000-01-01 00:30,close,Fog,,,,,,,,by radio", 0, 600) fails rows.BadInput {
    message: "line 4: the header lacks {lacked}, and this closure has a value in a column that would be ignored",
  }
}
