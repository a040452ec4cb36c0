// The supplied tide table, which lists high and low waters.
import csv
import ./rows { BadInput, bad_line }
import ./units { Height, Minute, Span }

pub data Tide { at: Minute, height: Height }

pub type TideTable = List<Tide>
  where it.size >= 2 and every i in 1..it.size { is_next(it[i - 1], it[i]) }

// A gap of more than a day means that rows are missing, and any depth in it would be made up.
fn is_next(earlier: Tide, later: Tide) -> Bool { Span.of(later.at - earlier.at) is not none }

pub spec fn has_gaps_within(tides: [Tide], max_gap: Int) -> Bool {
  every i in 1..tides.size { tides[i].at - tides[i - 1].at <= max_gap }
}

data Row { time: Text, height: Height }
Row is csv.Csv

pub fn parse(text: Str) -> TideTable {
  var tides = List<Tide>()
  for (line, row) in rows.decode<Row>(text) {
    tide = Tide { at: rows.read_time(line, row.time), height: row.height }
    if tides.last() is some(earlier) and not is_next(earlier, tide) {
      fail bad_line(line, "a tide has to come after the one above it, and within a day")
    }

    tides.push(tide)
  }

  if tides.size < 2 {
    fail BadInput { message: "a tide table needs at least two rows" }
  }

  tides
}
