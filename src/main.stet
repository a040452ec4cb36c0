// turns TIDES LOG --depth METERS [--chart FILE]
import cli
import io
import system
import ./chart
import ./comparison
import ./logbook
import ./report
import ./rows { BadInput }
import ./scenario { Scenario }
import ./tides
import ./traffic { ConvoySize, Rules }
import ./units { Depth, Span }

// Replays a harbor's log through its old queue and the new one, and shows where they differ.
data Options {
  tides: cli.File,         // a CSV file of high and low waters
  log: cli.File,           // a CSV of arrivals, delays, priorities, shifts, surges and closures
  depth: Depth,            // the charted depth at the channel's shallowest point
  under_keel: Depth = 1,   // the water that a ship needs beyond its draft
  headway: Span = 10,      // the gap between ships
  convoy: ConvoySize = 4,  // how many ships go one way before the other end gets a turn
  launch: Span = 45,       // how long a pilot takes to change ends without a ship
  notice: Span = 60,       // how long before its turn the new queue clears a ship
  tide_gap: Span = 540,    // the longest time allowed from one row of the tide table to the next
  all: Bool,               // list every ship, and not just those that differ
  chart: cli.File?,        // also draw the comparison, as an SVG file
}

Options is cli.Cli {
  tides as "TIDES",
  log as "LOG",
  depth as "--depth METERS",
  under_keel as "--under-keel METERS",
  headway as "--headway MINUTES",
  convoy as "--convoy SHIPS",
  launch as "--launch MINUTES",
  notice as "--notice MINUTES",
  tide_gap as "--tide-gap MINUTES",
  chart as "--chart FILE"
}

// No report or chart is made from a tide table with neighboring rows more than --tide-gap apart.
claim before report.text(compared, _) { keeps_tide_gap(compared) }
claim before chart.svg(compared) { keeps_tide_gap(compared) }

spec fn keeps_tide_gap(compared: comparison.Comparison) -> Bool {
  any cli.read<Options> returned options {
    any comparison.compare(scenario) returned made {
      made == compared and tides.has_gaps_within(scenario.tides, options.tide_gap)
    }
  }
}

fn read_input<T: Owned>(file: cli.File, parse: fn(Str) -> T fails BadInput) -> T {
  text = io.read_text(file.path())
  parse(text) catch e { fail BadInput { message: "{file}: {e.message}" } }
}

fn read_scenario(options: Options) -> Scenario {
  claim if succeeds { result.log.is_consistent() }

  // The tides are the file's, and the rest is as the options give it, whatever --tide-gap is.
  claim if succeeds {
    any io.read_text(path) returned text {
      path == options.tides.path() and tides.is_as_written(result.tides, text)
    }
  }

  claim if succeeds {
    result.charted == options.depth
      and result.rules == Rules {
        under_keel: options.under_keel,
        headway: options.headway,
        convoy: options.convoy,
        launch: options.launch,
        notice: options.notice,
      }
  }

  Options { under_keel, headway, convoy, launch, notice, .. } = options
  tide_table = read_input(options.tides, text => tides.parse(text, options.tide_gap))
  last = tide_table[tide_table.size - 1]
  Scenario {
    tides: tide_table,
    charted: options.depth,
    rules: Rules { under_keel, headway, convoy, launch, notice },
    log: read_input(options.log, text => logbook.parse(text, tide_table[0].at, last.at)),
  }
}

fn run(options: Options) {
  compared = comparison.compare(read_scenario(options))
  if options.chart is some(file) {
    if io.is_same_file(file.path(), options.tides.path())
        or io.is_same_file(file.path(), options.log.path()) {
      fail BadInput { message: "{file}: the chart would replace an input" }
    }

    io.save_or_print(file.path(), add => add(chart.svg(compared)))
  }

  io.with_stdout(add => add(report.text(compared, options.all)))
}

fn main() -> u8 {
  options = cli.read<Options>("turns") catch e { return cli.report(e) }
  run(options) catch failure {
    return match failure {
      BadInput(e) => io.report(1, "turns: {system.unquoted_line(e.message)}")
      io.Error(e) => io.report(2, "turns: {e}")
    }
  }

  0
}
