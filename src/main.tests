// These tests run the real main, with the real C code, on a simulated machine. So do those in
// command/, which has a file for each subject, and shares the helpers here.
import server/scenarios { CommandResult, read_file, run_command, write_file }

pub const example_tides: Str = embed "../example/tides.csv"
pub const example_log: Str = embed "../example/log.csv"
pub const example_closures: Str = embed "../example/closures.csv"
pub const example_report: Str = embed "../example/report.txt"
pub const log_header = "time,event,name,end,draft,minutes,ready,surge\n"

// High water is at 06:00 and 18:00 on 2027-01-01.
pub const new_years_tides = """
  time,height
  2027-01-01 00:00,0.40
  2027-01-01 06:00,4.00
  2027-01-01 12:00,0.40
  2027-01-01 18:00,4.00
  2027-01-02 00:00,0.40
  """

pub fn with_example(scene: fn()) {
  scenarios.run(
    main,
    autostart: false,
    files: [("tides", example_tides), ("log", example_log)],
    scene,
  )
}

// Replays a log in a channel that's charted at 9.5 m, and lists every ship.
pub fn run_log(log: Str, tide_table: Str = example_tides, options: Str = "") -> CommandResult {
  var ended: CommandResult? = none
  with_example(() => {
    write_file("tides", tide_table)
    write_file("log", "{log}\n")
    ended = run_command("tides log --depth 9.5 --all {options}")
  })

  ended else panic("the scene has run")
}

test "the example gives its report" with scenarios {
  with_example(() => {
    expect run_command("tides log --depth 9.5") == CommandResult { stdout: example_report }
    expect not example_report.contains("Kittiwake")
    expect run_command("tides log --depth 9.5 --all").stdout.contains("Kittiwake")
  })
}

test "hazards and ships left waiting are listed" with scenarios {
  with_example(() => {
    write_file(
      "log",
      log_header
        + "2027-01-08 06:30,pilot,Ada,sea,,,,\n2027-01-08 06:30,arrive,Tern,harbor,5,30,,\n",
    )
    expect run_command("tides log --depth 9.5").stdout.ends_with("""
      Tern  outbound  2027-01-08 06:30  2027-01-08 06:30 Ada  still waiting     only in old

      Hazards
      Ship  In   Entry, pilot          Hazard
      Tern  Old  2027-01-08 06:30 Ada  Pilot at the wrong end

      """)
    expect run_command("tides log --depth 9.5 --launch 19").stdout.contains("0h19 later")
  })
}

test "the chart is saved, but never over an input" with scenarios {
  with_example(() => {
    expect run_command("tides log --depth 9.5 --chart out.svg")
      == CommandResult { stdout: example_report }
    expect read_file("out.svg") is some(picture) and picture.contains("Iron Duchess")
    expect run_command("tides log --depth 9.5 --chart ./log")
      == CommandResult { exit_code: 1, stderr: "turns: ./log: the chart would replace an input\n" }
    expect run_command("tides log --depth 9.5 --chart tides").exit_code == 1
    expect read_file("log") == example_log and read_file("tides") == example_tides
  })
}
