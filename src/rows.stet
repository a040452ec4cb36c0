// What the two input files share: CSV rows, and mistakes that name their line.
import csv
import ./units { Minute }

pub data BadInput { message: Text }

pub fn bad_line(line: Int, message: Str) -> BadInput {
  BadInput { message: "line {line}: {message}" }
}

// Returns each row after the header, with the number of its line.
pub fn decode<T: csv.Csv + Owned>(text: Str, optional_columns: [Str] = []) -> List<(Int, T)> {
  var rows = List<(Int, T)>()
  options = csv.RecordOptions { trim_cells: true, allow_missing: optional_columns }
  {
    var reader = csv.named_reader(text, ',')
    while reader.next() { rows.push((reader.line, reader.decode<T>(options))) }

    // A Reader only checks the header as it decodes a row, but csv.decode always does.
    if rows.is_empty() { _ = csv.decode<T>(text, ',', options) }
  } catch e {
    fail BadInput { message: "{e}" }
  }

  rows
}

pub fn read_time(line: Int, cell: Str) -> Minute {
  units.parse_minute(cell) else fail bad_line(line, "\"{cell}\" isn't a time like 2027-01-07 06:30")
}
