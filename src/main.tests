// These tests run the real main, with the real C code, on a simulated machine.
import server/scenarios { CommandResult, read_file, run_command, write_file }
import ./samples

const example_tides: Str = embed "../example/tides.csv"
const example_log: Str = embed "../example/log.csv"
const example_report: Str = embed "../example/report.txt"
const header = "time,event,name,end,draft,minutes,ready,surge\n"

fn with_example(scene: fn()) {
  scenarios.run(
    main,
    autostart: false,
    files: [("tides", example_tides), ("log", example_log)],
    scene,
  )
}

test "the example gives its report" with scenarios {
  with_example(() => {
    expect run_command("tides log --depth 9.5") == CommandResult { stdout: example_report }
    expect not example_report.contains("Kittiwake")
    expect run_command("tides log --depth 9.5 --all").stdout.contains("Kittiwake")
  })
}

test "hazards and ships left waiting are listed" with scenarios {
  with_example(() => {
    write_file(
      "log",
      header + "2027-01-08 06:30,pilot,Ada,sea,,,,\n2027-01-08 06:30,arrive,Tern,harbor,5,30,,\n",
    )
    expect run_command("tides log --depth 9.5").stdout.ends_with("""
      Tern  outbound  2027-01-08 06:30  2027-01-08 06:30 Ada  still waiting     only in old

      Hazards
      Ship  In   Entry, pilot          Hazard
      Tern  Old  2027-01-08 06:30 Ada  Pilot at the wrong end

      """)
    expect run_command("tides log --depth 9.5 --launch 19").stdout.contains("0h19 later")
  })
}

test "each kind of mistake has its message and exit code" with scenarios {
  with_example(() => {
    expect run_command("tides log").exit_code == 2
    expect run_command("tides log --depth 9.5 --headway 0").exit_code == 2
    expect run_command("tides lost --depth 9.5")
      == CommandResult { exit_code: 2, stderr: "turns: \"lost\": no such file or folder\n" }
    write_file("log", header + "2027-01-07 03:00,off,Ada,,,,,\n")
    expect run_command("tides log --depth 9.5")
      == CommandResult { exit_code: 1, stderr: "turns: log: line 2: there's no pilot named Ada\n" }
  })
}

test "a damaged file is either refused or replayed" (position: u16, digit: u8) {
  var files = [copy example_tides.bytes, copy example_log.bytes]
  edit damaged = files[each(0, 1)]
  damaged[Int(position) % damaged.size] = "0123456789,\n\"-"[Int(digit) % 14]
  tide_table = tides.parse(files[0].utf8_lossy()) catch _ { return }
  last = tide_table[tide_table.size - 1]
  log = logbook.parse(files[1].utf8_lossy(), tide_table[0].at, last.at) catch _ { return }
  compared = comparison.compare(Scenario {
    tides: tide_table,
    charted: 9.5,
    rules: samples.usual_rules,
    log,
  })

  expect report.text(compared, true).contains("of {log.calls.size}\n")
}

test "the chart is saved, but never over an input" with scenarios {
  with_example(() => {
    expect run_command("tides log --depth 9.5 --chart out.svg")
      == CommandResult { stdout: example_report }
    expect read_file("out.svg") is some(picture) and picture.contains("Iron Duchess")
    expect run_command("tides log --depth 9.5 --chart ./log")
      == CommandResult { exit_code: 1, stderr: "turns: ./log: the chart would replace an input\n" }
    expect read_file("log") == example_log
  })
}
