// These tests run the real main, with the real C code, on a simulated machine.
import server/scenarios { CommandResult, read_file, run_command, write_file }
import ./samples { arrive, log_text, pilot, gaps_in, random_port_and_lines, table_text }

pub const example_tides: Str = embed "../example/tides.csv"
const example_log: Str = embed "../example/log.csv"
pub const example_closures: Str = embed "../example/closures.csv"
pub const example_report: Str = embed "../example/report.txt"
pub const log_header = "time,event,name,end,draft,minutes,ready,surge\n"

// High water is at 06:00 and 18:00 on 2027-01-01.
pub const new_years_tides = """
  time,height
  2027-01-01 00:00,0.40
  2027-01-01 06:00,4.00
  2027-01-01 12:00,0.40
  2027-01-01 18:00,4.00
  2027-01-02 00:00,0.40
  """

pub fn with_example(scene: fn()) {
  scenarios.run(
    main,
    autostart: false,
    files: [("tides", example_tides), ("log", example_log)],
    scene,
  )
}

// Replays a log in a channel that's charted at 9.5 m, and lists every ship.
pub fn run_log(log: Str, tide_table: Str = example_tides, options: Str = "") -> CommandResult {
  var ended: CommandResult? = none
  with_example(() => {
    write_file("tides", tide_table)
    write_file("log", "{log}\n")
    ended = run_command("tides log --depth 9.5 --all {options}")
  })

  ended else panic("the scene has run")
}

test "the example gives its report" with scenarios {
  with_example(() => {
    expect run_command("tides log --depth 9.5") == CommandResult { stdout: example_report }
    expect not example_report.contains("Kittiwake")
    expect run_command("tides log --depth 9.5 --all").stdout.contains("Kittiwake")
  })
}

// The depth rises from 10 m at 00:00 through 11.8 m at 03:00 and 12.7 m at 04:00, and is 13.6 m at
// 06:00. Returns the clock times at which the last ship enters, under the old queue and the new.
fn last_entries(lines: [Text], options: Str) -> Text {
  write_file("tides", "time,height\n0000-01-01 00:00,0\n0000-01-01 06:00,3.6\n")
  write_file(
    "log",
    log_text(["Ada", "Ben", "Cy", "Di", "Eve"].map(name => pilot(0, name, "sea")) + lines),
  )
  printed = run_command("tides log --depth 10 --all {options}").stdout
  row = printed.lines().last_where(line => line.contains("bound")) else panic("no ship is listed")
  cells = row.words().list()
  "{cells[5]} {cells[8]}"
}

test "--under-keel holds a ship back until it has that much to spare" with scenarios {
  with_example(() => {
    lines = [arrive(0, "Deep", "sea", draft: 10.8)]
    expect last_entries(lines, "") == "03:00 03:00"
    expect last_entries(lines, "--under-keel 1.9") == "04:00 04:00"
    expect last_entries(lines, "--under-keel 0.1") == "02:00 02:00"
  })
}

test "--headway sets the gap in a convoy, and before traffic turns around" with scenarios {
  with_example(() => {
    convoy = [arrive(0, "A", "sea"), arrive(0, "B", "sea")]
    expect last_entries(convoy, "") == "00:10 00:10"
    expect last_entries(convoy, "--headway 25") == "00:25 00:25"
    expect last_entries([arrive(0, "A", "sea"), arrive(0, "X", "harbor")], "--headway 25")
      == "00:55 00:55"
  })
}

test "--convoy sets how many ships go before the other end's turn" with scenarios {
  with_example(() => {
    lines = ["A", "X", "B", "C", "D", "E"].map(
      name => arrive(0, name, if name == "X" { "harbor" } else { "sea" })
    )
    expect last_entries(lines, "") == "01:50 01:50"
    expect last_entries(lines, "--convoy 5") == "00:40 00:40"
  })
}

test "--launch sets how long the new queue waits for a pilot to cross" with scenarios {
  with_example(() => {
    expect last_entries([arrive(0, "X", "harbor")], "") == "00:00 00:45"
    expect last_entries([arrive(0, "X", "harbor")], "--launch 70") == "00:00 01:10"
  })
}

test "--notice sets when a turn is given, and so whether a latecomer can go first" with scenarios {
  with_example(() => {
    (heard, options, entries) = each(
      (40, "", "01:35 01:35"),
      (41, "", "01:35 01:50"),
      (20, "--notice 80", "01:35 01:35"),
      (21, "--notice 80", "01:35 01:50"),
    )
    expect last_entries([arrive(0, "A", "sea", 100), arrive(heard, "B", "sea", 95)], options)
      == entries
  })
}

test "the command reports on the very port that its files and options describe" (seed: u64)
    with scenarios {
  (scenario, lines) =
    random_port_and_lines(seed, has_closures: each(false, true), has_priority: each(false, true))
  Rules { under_keel, headway, convoy, launch, notice } = scenario.rules
  tide_gap = each(gaps_in(scenario.tides).max() else panic("a table has two tides"), 1440)
  with_example(() => {
    write_file("tides", table_text(scenario.tides))
    write_file("log", log_text(lines))
    expect run_command(
      "tides log --all --depth {scenario.charted} --under-keel {under_keel} --headway {headway} --convoy {convoy} --launch {launch} --notice {notice} --tide-gap {tide_gap}"
    ) == CommandResult { stdout: report.text(comparison.compare(scenario), true) }
  })
}

test "hazards and ships left waiting are listed" with scenarios {
  with_example(() => {
    write_file(
      "log",
      log_header
        + "2027-01-08 06:30,pilot,Ada,sea,,,,\n2027-01-08 06:30,arrive,Tern,harbor,5,30,,\n",
    )
    expect run_command("tides log --depth 9.5").stdout.ends_with("""
      Tern  outbound  2027-01-08 06:30  2027-01-08 06:30 Ada  still waiting     only in old

      Hazards
      Ship  In   Entry, pilot          Hazard
      Tern  Old  2027-01-08 06:30 Ada  Pilot at the wrong end

      """)
    expect run_command("tides log --depth 9.5 --launch 19").stdout.contains("0h19 later")
  })
}

test "each kind of mistake has its message and exit code" with scenarios {
  with_example(() => {
    expect run_command("tides log").exit_code == 2
    expect run_command("tides log --depth 9.5 --headway 0").exit_code == 2
    expect run_command("tides lost --depth 9.5")
      == CommandResult { exit_code: 2, stderr: "turns: \"lost\": no such file or folder\n" }
    write_file("log", log_header + "2027-01-07 03:00,off,Ada,,,,,\n")
    expect run_command("tides log --depth 9.5")
      == CommandResult { exit_code: 1, stderr: "turns: log: line 2: there's no pilot named Ada\n" }
  })
}

test "a damaged file is either refused or replayed" (position: u16, digit: u8) {
  var files = [copy example_tides.bytes, copy each(example_log, example_closures).bytes]
  edit damaged = files[each(0, 1)]
  damaged[Int(position) % damaged.size] = "0123456789,\n\"-"[Int(digit) % 14]
  tide_table = tides.parse(files[0].utf8_lossy(), 1440) catch _ { return }
  last = tide_table[tide_table.size - 1]
  log = logbook.parse(files[1].utf8_lossy(), tide_table[0].at, last.at) catch _ { return }
  compared = comparison.compare(Scenario {
    tides: tide_table,
    charted: 9.5,
    rules: samples.usual_rules,
    log,
  })

  expect report.text(compared, true).contains("of {log.calls.size}\n")
}

test "the chart is saved, but never over an input" with scenarios {
  with_example(() => {
    expect run_command("tides log --depth 9.5 --chart out.svg")
      == CommandResult { stdout: example_report }
    expect read_file("out.svg") is some(picture) and picture.contains("Iron Duchess")
    expect run_command("tides log --depth 9.5 --chart ./log")
      == CommandResult { exit_code: 1, stderr: "turns: ./log: the chart would replace an input\n" }
    expect run_command("tides log --depth 9.5 --chart tides").exit_code == 1
    expect read_file("log") == example_log and read_file("tides") == example_tides
  })
}

test "a closure that has run out can't be opened" with scenarios {
  log = """
    time,event,name,end,draft,minutes,ready,surge,closes,reopens
    2027-01-07 05:00,pilot,Ada,sea,,,,,,
    2027-01-07 05:00,close,Dredging,,,,,,2027-01-07 06:00,2027-01-07 08:00
    2027-01-07 05:30,arrive,Osprey,sea,6.00,40,,,,
    2027-01-07 08:30,open,Dredging,,,,,,,
    """
  stderr = "turns: log: line 5: there's no closure named Dredging, or it has already ended\n"
  expect run_log(log) == CommandResult { exit_code: 1, stderr }
}

test "a ship can't be given priority above its arrival" with scenarios {
  log = """
    time,event,name,end,draft,minutes,ready,surge
    2027-01-01 00:00,pilot,Ada,sea,,,,
    2027-01-01 00:00,pilot,Bo,harbor,,,,
    2027-01-01 03:00,arrive,Tern,sea,6.00,40,2027-01-01 06:00,
    2027-01-01 03:00,priority,Tern,,,,,
    2027-01-01 04:00,priority,Ferry,,,,,
    2027-01-01 04:00,arrive,Ferry,harbor,5.00,30,2027-01-01 06:20,
    """
  stderr = "turns: log: line 6: no ship named Ferry has arrived\n"
  expect run_log(log, new_years_tides) == CommandResult { exit_code: 1, stderr }
}

test "a log whose ditto marks would swallow a surge is refused" with scenarios {
  log = """
    time,event,name,end,draft,minutes,ready,surge,note
    2027-01-07 03:00,pilot,Ada,sea,,,,,by radio
    2027-01-07 03:00,arrive,Atlas,sea,12.2,50,2027-01-07 06:00,,"
    2027-01-07 05:00,surge,,,,,,-1.0,"
    """
  stderr = "turns: log: line 3: a cell has a line break in it, and a stray quote may be the cause\n"
  expect run_log(log) == CommandResult { exit_code: 1, stderr }
}

test "a log whose misspelled header would make a closure endless is refused" with scenarios {
  log = """
    time,event,name,end,draft,minutes,ready,surge,closes,reopen
    2027-01-07 05:00,pilot,Ada,sea,,,,,,
    2027-01-07 05:00,close,Dredging,harbor,,,,,2027-01-07 09:00,2027-01-07 12:00
    2027-01-07 09:30,arrive,Maren,harbor,6,40,,,,
    """
  stderr = "turns: log: line 3: the header lacks reopens, and this closure has a value in a column that would be ignored\n"
  expect run_log(log) == CommandResult { exit_code: 1, stderr }
}

test "with both of its columns, a closure may have a note" with scenarios {
  log = """
    time,event,name,end,draft,minutes,ready,surge,closes,reopens,note
    2027-01-07 05:00,pilot,Ada,sea,,,,,,,
    2027-01-07 05:00,close,Dredging,harbor,,,,,2027-01-07 09:00,2027-01-07 12:00,"berth 4, by ""Mudlark"""
    2027-01-07 09:30,arrive,Maren,harbor,6,40,,,,,
    """
  stdout = """
                            Old  New
    Ships through             1    1
    Still waiting             0    0
    Minutes waited          150  150
    Tides missed              0    0
    Pilot at the wrong end    0    0
    Caught by a surge         0    0
    Caught by a closure       0    0

    Passages that differ: 0 of 1
    Ship   Heading   Due               Old entry, pilot      New entry, pilot      Change
    Maren  outbound  2027-01-07 09:30  2027-01-07 12:00 Ada  2027-01-07 12:00 Ada  same

    """
  expect run_log(log) == CommandResult { stdout }
}
