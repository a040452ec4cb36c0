// The options that set the port's rules reach both schedulers.
import server/scenarios { CommandResult, run_command, write_file }
import ../comparison
import ../main { new_years_tides, with_example }
import ../report
import ../samples { arrive, gaps_in, log_text, pilot, random_port_and_lines, table_text }
import ../traffic { Rules }

// The depth rises from 10 m at 00:00 through 11.8 m at 03:00 and 12.7 m at 04:00, and is 13.6 m at
// 06:00. Returns the clock times at which the last ship enters, under the old queue and the new.
fn last_entries(lines: [Text], options: Str) -> Text {
  write_file("tides", "time,height\n0000-01-01 00:00,0\n0000-01-01 06:00,3.6\n")
  write_file(
    "log",
    log_text(["Ada", "Ben", "Cy", "Di", "Eve"].map(name => pilot(0, name, "sea")) + lines),
  )
  printed = run_command("tides log --depth 10 --all {options}").stdout
  row = printed.lines().last_where(line => line.contains("bound")) else panic("no ship is listed")
  cells = row.words().list()
  "{cells[5]} {cells[8]}"
}

test "--under-keel holds a ship back until it has that much to spare" with scenarios {
  with_example(() => {
    lines = [arrive(0, "Deep", "sea", draft: 10.8)]
    expect last_entries(lines, "") == "03:00 03:00"
    expect last_entries(lines, "--under-keel 1.9") == "04:00 04:00"
    expect last_entries(lines, "--under-keel 0.1") == "02:00 02:00"
  })
}

test "--headway sets the gap in a convoy, and before traffic turns around" with scenarios {
  with_example(() => {
    convoy = [arrive(0, "A", "sea"), arrive(0, "B", "sea")]
    expect last_entries(convoy, "") == "00:10 00:10"
    expect last_entries(convoy, "--headway 25") == "00:25 00:25"
    expect last_entries([arrive(0, "A", "sea"), arrive(0, "X", "harbor")], "--headway 25")
      == "00:55 00:55"
  })
}

test "--convoy sets how many ships go before the other end's turn" with scenarios {
  with_example(() => {
    lines = ["A", "X", "B", "C", "D", "E"].map(
      name => arrive(0, name, if name == "X" { "harbor" } else { "sea" })
    )
    expect last_entries(lines, "") == "01:50 01:50"
    expect last_entries(lines, "--convoy 5") == "00:40 00:40"
  })
}

test "--launch sets how long the new queue waits for a pilot to cross" with scenarios {
  with_example(() => {
    expect last_entries([arrive(0, "X", "harbor")], "") == "00:00 00:45"
    expect last_entries([arrive(0, "X", "harbor")], "--launch 70") == "00:00 01:10"
  })
}

test "--notice sets when a turn is given, and so whether a latecomer can go first" with scenarios {
  with_example(() => {
    (heard, options, entries) = each(
      (40, "", "01:35 01:35"),
      (41, "", "01:35 01:50"),
      (20, "--notice 80", "01:35 01:35"),
      (21, "--notice 80", "01:35 01:50"),
    )
    expect last_entries([arrive(0, "A", "sea", 100), arrive(heard, "B", "sea", 95)], options)
      == entries
  })
}

test "--headway, --convoy and --under-keel apply together" with scenarios {
  log = """
    time,event,name,end,draft,minutes,ready,surge
    2027-01-01 00:00,pilot,Ada,sea,,,,
    2027-01-01 00:00,pilot,Bo,sea,,,,
    2027-01-01 00:00,pilot,Cy,sea,,,,
    2027-01-01 00:00,pilot,Di,harbor,,,,
    2027-01-01 01:00,arrive,Atlas,sea,11.60,40,,
    2027-01-01 03:00,arrive,Tern,sea,6.00,40,2027-01-01 06:00,
    2027-01-01 03:00,arrive,Gull,sea,6.00,40,2027-01-01 06:00,
    2027-01-01 03:00,arrive,Auk,sea,6.00,40,2027-01-01 06:00,
    2027-01-01 03:00,arrive,Maren,harbor,6.00,40,2027-01-01 06:05,
    """
  stdout = """
                            Old  New
    Ships through             5    5
    Still waiting             0    0
    Minutes waited          355  435
    Tides missed              0    0
    Pilot at the wrong end    0    0
    Caught by a surge         0    0

    Passages that differ: 3 of 5
    Ship   Heading   Due               Old entry, pilot      New entry, pilot      Change
    Gull   inbound   2027-01-01 06:00  2027-01-01 06:15 Cy   2027-01-01 07:50 Cy   1h35 later
    Auk    inbound   2027-01-01 06:00  2027-01-01 07:10 Di   2027-01-01 08:05 Ada  0h55 later
    Maren  outbound  2027-01-01 06:05  2027-01-01 08:05 Ada  2027-01-01 06:55 Ada  1h10 earlier

    """
  with_example(() => {
    write_file("tides", new_years_tides)
    write_file("log", log)
    expect run_command("tides log --depth 9.50 --headway 15 --convoy 2 --under-keel 0.55")
      == CommandResult { stdout }
  })
}

test "the command reports on the very port that its files and options describe" (seed: u64)
    with scenarios {
  (scenario, lines) =
    random_port_and_lines(seed, has_closures: each(false, true), has_priority: each(false, true))
  Rules { under_keel, headway, convoy, launch, notice } = scenario.rules
  tide_gap = each(gaps_in(scenario.tides).max() else panic("a table has two tides"), 1440)
  with_example(() => {
    write_file("tides", table_text(scenario.tides))
    write_file("log", log_text(lines))
    expect run_command(
      "tides log --all --depth {scenario.charted} --under-keel {under_keel} --headway {headway} --convoy {convoy} --launch {launch} --notice {notice} --tide-gap {tide_gap}"
    ) == CommandResult { stdout: report.text(comparison.compare(scenario), true) }
  })
}
