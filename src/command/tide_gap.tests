// The command refuses a tide table with a gap that's longer than --tide-gap.
import random
import server/scenarios { CommandResult, read_file, run_command, write_file }
import ../main { example_report, example_tides, log_header, run_log, with_example }
import ../samples { gaps_in, random_tides, table_text }

// One ship that needs 13 m, and is ready just before the example's low water of 12:46.
const midday_log = """
  time,event,name,end,draft,minutes,ready,surge
  2027-01-07 11:00,pilot,Ada,sea,,,,
  2027-01-07 12:30,arrive,Deep,sea,12.0,40,,
  """

fn gap_refusal(line: Int, gap: Int, limit: Int = 540) -> CommandResult {
  CommandResult {
    exit_code: 1,
    stderr: "turns: tides: line {line}: a tide may be missing: this one is {gap} minutes after the one above it, and --tide-gap is {limit}\n",
  }
}

test "a table with a low water left out is refused, and no chart is written or replaced"
    with scenarios {
  with_example(() => {
    write_file("log", midday_log)
    expect run_command("tides log --depth 9.5 --all").stdout
      .ends_with("2027-01-07 17:06 Ada  2027-01-07 17:06 Ada  same\n")

    write_file("tides", example_tides.replace("2027-01-07 12:46,0.6\n", ""))
    write_file("old.svg", "an earlier chart")
    option = each("--all", "--chart new.svg", "--chart old.svg")
    expect run_command("tides log --depth 9.5 {option}") == gap_refusal(line: 4, gap: 745)
    expect read_file("new.svg") is none and read_file("old.svg") == "an earlier chart"
  })
}

test "a table is refused at its first gap over --tide-gap, though no ship needs it" (seed: u64)
    with scenarios {
  var rng = random.new(seed)
  tide_table = random_tides(edit rng)
  gaps = gaps_in(tide_table)
  limit = max(gaps[rng.below(gaps.size)] - rng.below(2), 1)
  with_example(() => {
    write_file("tides", table_text(tide_table))
    write_file("log", log_header)
    ended = run_command("tides log --depth 9.5 --chart out.svg --tide-gap {limit}")
    if gaps.find_where(gap => gap > limit) is some(first) {
      expect ended == gap_refusal(line: first + 3, gap: gaps[first], limit: limit)
      expect read_file("out.svg") is none
    } else {
      expect ended.exit_code == 0 and read_file("out.svg") is not none
    }
  })
}

test "of two gaps after the last ship has gone, the first is given" with scenarios {
  later_tides = "2027-01-09 01:58,0.7\n2027-01-09 08:09,4.4\n2027-01-09 20:33,4.3\n"
  expect run_log(midday_log, example_tides + later_tides) == gap_refusal(line: 8, gap: 1119)
}

const morning_log = """
  time,event,name,end,draft,minutes,ready,surge
  2027-01-07 05:00,pilot,Ada,sea,,,,
  2027-01-07 06:00,arrive,Deep,sea,12.0,40,,
  """

fn morning_report(enters: Str, wait: Int) -> CommandResult {
  waited = "{wait}".pad_start(3)
  stdout = """
                            Old  New
    Ships through             1    1
    Still waiting             0    0
    Minutes waited          {waited}  {waited}
    Tides missed              0    0
    Pilot at the wrong end    0    0
    Caught by a surge         0    0

    Passages that differ: 0 of 1
    Ship  Heading  Due               Old entry, pilot      New entry, pilot      Change
    Deep  inbound  2027-01-07 06:00  2027-01-07 {enters} Ada  2027-01-07 {enters} Ada  same

    """
  CommandResult { stdout }
}

test "a gap of nine hours and a double high water are accepted, but not a minute more"
    with scenarios {
  tide_table = """
    time,height
    2027-01-07 00:00,0.5
    2027-01-07 09:00,4.1
    2027-01-07 11:00,4.0
    2027-01-07 15:00,0.6
    """
  expect run_log(morning_log, tide_table) == morning_report("06:45", wait: 45)
  expect run_log(morning_log, tide_table.replace("09:00", "09:01"))
    == gap_refusal(line: 3, gap: 541)
}

test "a port with one tide a day needs a larger --tide-gap" with scenarios {
  tide_table = "time,height\n2027-01-07 00:00,0.5\n2027-01-07 12:00,4.1\n2027-01-08 01:00,0.5\n"
  expect run_log(morning_log, tide_table) == gap_refusal(line: 3, gap: 720)
  expect run_log(morning_log, tide_table, "--tide-gap 780") == morning_report("09:00", wait: 180)
}

test "--tide-gap can be lowered as far as the table's longest gap" with scenarios {
  with_example(() => {
    expect run_command("tides log --depth 9.5 --tide-gap 374")
      == CommandResult { stdout: example_report }
    write_file("log", midday_log)
    expect run_command("tides log --depth 9.5 --all --tide-gap 373")
      == gap_refusal(line: 4, gap: 374, limit: 373)
  })
}

test "--tide-gap is a whole number from 1 to 1440, as --help says" with scenarios {
  with_example(() => {
    (value, problem) = each(
      ("0", "must be 1 to 1440"),
      ("-540", "must be 1 to 1440"),
      ("1441", "must be 1 to 1440"),
      ("540.5", "has to be an integer"),
      ("9h", "has to be an integer"),
    )
    expect run_command("tides log --depth 9.5 --all --tide-gap {value}")
      == CommandResult { exit_code: 2, stderr: "turns: --tide-gap {problem} (see --help)\n" }
    help = run_command("--help").stdout
    expect help.lines().any(
      line => line.contains("--tide-gap MINUTES") and line.ends_with("(1 to 1440) (540 by default)")
    )
  })
}
