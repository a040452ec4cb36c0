// The supplied tide table, which lists high and low waters.
import csv
import ./rows { BadInput, bad_line }
import ./units { Height, Minute, Span }

pub data Tide { at: Minute, height: Height }

pub type TideTable = List<Tide>
  where it.size >= 2 and every i in 1..it.size { is_next(it[i - 1], it[i]) }

// The C code needs its tides in order, and no more than a day apart. Whether a row is missing is
// for check_gap to say, by --tide-gap.
fn is_next(earlier: Tide, later: Tide) -> Bool { Span.of(later.at - earlier.at) is not none }

pub spec fn has_gaps_within(tides: [Tide], max_gap: Int) -> Bool {
  every i in 1..tides.size { tides[i].at - tides[i - 1].at <= max_gap }
}

data Row { time: Text, height: Height }
Row is csv.Csv

// There's a tide for each row of the text, in order, with that row's time and height.
pub spec fn is_as_written(tides: [Tide], text: Str) -> Bool {
  written = rows.decode<Row>(text) catch _ { return false }
  tides.size == written.size and every i, tide in tides {
    (_, row) = written[i]
    tide.at == units.parse_minute(row.time) and tide.height == row.height
  }
}

fn check_gap(line: Int, gap: Int, max_gap: Span) {
  claim succeeds == (0 < gap <= max_gap)

  if gap <= 0 {
    fail bad_line(line, "a tide has to come after the one above it, and within a day")
  }

  if gap > max_gap {
    fail bad_line(
      line,
      "a tide may be missing: this one is {gap} minutes after the one above it, and --tide-gap is {max_gap}",
    )
  }
}

// Heights can't tell a missing tide from a double one, so only the time between rows is checked.
pub fn parse(text: Str, max_gap: Span) -> TideTable {
  claim if succeeds { has_gaps_within(result, max_gap) }
  claim if succeeds { is_as_written(result, text) }

  var tides = List<Tide>()
  for (line, row) in rows.decode<Row>(text) {
    tide = Tide { at: rows.read_time(line, row.time), height: row.height }
    if tides.last() is some(earlier) { check_gap(line, tide.at - earlier.at, max_gap) }
    tides.push(tide)
  }

  if tides.size < 2 {
    fail BadInput { message: "a tide table needs at least two rows" }
  }

  tides
}
