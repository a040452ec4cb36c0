// What the command does with a mistake in a file. A gap in the tide table is in tide_gap.tests.
import server/scenarios { CommandResult, run_command, write_file }
import ../comparison
import ../logbook
import ../main {
  example_closures, example_log, example_tides, log_header, new_years_tides, run_log, with_example,
}
import ../report
import ../samples
import ../scenario { Scenario }
import ../tides

test "each kind of mistake has its message and exit code" with scenarios {
  with_example(() => {
    expect run_command("tides log").exit_code == 2
    expect run_command("tides log --depth 9.5 --headway 0").exit_code == 2
    expect run_command("tides lost --depth 9.5")
      == CommandResult { exit_code: 2, stderr: "turns: \"lost\": no such file or folder\n" }
    write_file("log", log_header + "2027-01-07 03:00,off,Ada,,,,,\n")
    expect run_command("tides log --depth 9.5")
      == CommandResult { exit_code: 1, stderr: "turns: log: line 2: there's no pilot named Ada\n" }
  })
}

test "a closure that has run out can't be opened" with scenarios {
  log = """
    time,event,name,end,draft,minutes,ready,surge,closes,reopens
    2027-01-07 05:00,pilot,Ada,sea,,,,,,
    2027-01-07 05:00,close,Dredging,,,,,,2027-01-07 06:00,2027-01-07 08:00
    2027-01-07 05:30,arrive,Osprey,sea,6.00,40,,,,
    2027-01-07 08:30,open,Dredging,,,,,,,
    """
  stderr = "turns: log: line 5: there's no closure named Dredging, or it has already ended\n"
  expect run_log(log) == CommandResult { exit_code: 1, stderr }
}

test "a ship can't be given priority above its arrival" with scenarios {
  log = """
    time,event,name,end,draft,minutes,ready,surge
    2027-01-01 00:00,pilot,Ada,sea,,,,
    2027-01-01 00:00,pilot,Bo,harbor,,,,
    2027-01-01 03:00,arrive,Tern,sea,6.00,40,2027-01-01 06:00,
    2027-01-01 03:00,priority,Tern,,,,,
    2027-01-01 04:00,priority,Ferry,,,,,
    2027-01-01 04:00,arrive,Ferry,harbor,5.00,30,2027-01-01 06:20,
    """
  stderr = "turns: log: line 6: no ship named Ferry has arrived\n"
  expect run_log(log, new_years_tides) == CommandResult { exit_code: 1, stderr }
}

test "a log whose ditto marks would swallow a surge is refused" with scenarios {
  log = """
    time,event,name,end,draft,minutes,ready,surge,note
    2027-01-07 03:00,pilot,Ada,sea,,,,,by radio
    2027-01-07 03:00,arrive,Atlas,sea,12.2,50,2027-01-07 06:00,,"
    2027-01-07 05:00,surge,,,,,,-1.0,"
    """
  stderr = "turns: log: line 3: a cell has a line break in it, and a stray quote may be the cause\n"
  expect run_log(log) == CommandResult { exit_code: 1, stderr }
}

test "a table whose ditto marks would swallow a tide is refused, whatever --tide-gap allows"
    with scenarios {
  tide_table = """
    time,height,source
    2027-01-01 00:00,0.40,predicted
    2027-01-01 06:00,4.00,"
    2027-01-01 12:00,0.40,"
    2027-01-01 18:00,4.00,
    2027-01-02 00:00,0.40,
    """
  log = """
    time,event,name,end,draft,minutes,ready,surge
    2027-01-01 00:00,pilot,Ada,sea,,,,
    2027-01-01 03:00,arrive,Tern,sea,6.00,40,2027-01-01 06:00,
    """
  stderr =
    "turns: tides: line 3: a cell has a line break in it, and a stray quote may be the cause\n"
  expect run_log(log, tide_table, "--tide-gap 1440") == CommandResult { exit_code: 1, stderr }
}

test "a log whose misspelled header would make a closure endless is refused" with scenarios {
  log = """
    time,event,name,end,draft,minutes,ready,surge,closes,reopen
    2027-01-07 05:00,pilot,Ada,sea,,,,,,
    2027-01-07 05:00,close,Dredging,harbor,,,,,2027-01-07 09:00,2027-01-07 12:00
    2027-01-07 09:30,arrive,Maren,harbor,6,40,,,,
    """
  stderr = "turns: log: line 3: the header lacks reopens, and this closure has a value in a column that would be ignored\n"
  expect run_log(log) == CommandResult { exit_code: 1, stderr }
}

test "a closure may have a note if the header has both closes and reopens" with scenarios {
  log = """
    time,event,name,end,draft,minutes,ready,surge,closes,reopens,note
    2027-01-07 05:00,pilot,Ada,sea,,,,,,,
    2027-01-07 05:00,close,Dredging,harbor,,,,,2027-01-07 09:00,2027-01-07 12:00,"berth 4, by ""Mudlark"""
    2027-01-07 09:30,arrive,Maren,harbor,6,40,,,,,
    """
  stdout = """
                            Old  New
    Ships through             1    1
    Still waiting             0    0
    Minutes waited          150  150
    Tides missed              0    0
    Pilot at the wrong end    0    0
    Caught by a surge         0    0
    Caught by a closure       0    0

    Passages that differ: 0 of 1
    Ship   Heading   Due               Old entry, pilot      New entry, pilot      Change
    Maren  outbound  2027-01-07 09:30  2027-01-07 12:00 Ada  2027-01-07 12:00 Ada  same

    """
  expect run_log(log) == CommandResult { stdout }
}

test "a damaged file is either refused or replayed" (position: u16, digit: u8) {
  var files = [copy example_tides.bytes, copy each(example_log, example_closures).bytes]
  edit damaged = files[each(0, 1)]
  damaged[Int(position) % damaged.size] = "0123456789,\n\"-"[Int(digit) % 14]
  tide_table = tides.parse(files[0].utf8_lossy(), 1440) catch _ { return }
  last = tide_table[tide_table.size - 1]
  log = logbook.parse(files[1].utf8_lossy(), tide_table[0].at, last.at) catch _ { return }
  compared = comparison.compare(Scenario {
    tides: tide_table,
    charted: 9.5,
    rules: samples.usual_rules,
    log,
  })

  expect report.text(compared, true).contains("of {log.calls.size}\n")
}
