// What the two input files share: CSV rows, and mistakes that name their line.
import csv
import ./units { Minute }

pub data BadInput { message: Text }

pub fn bad_line(line: Int, message: Str) -> BadInput {
  BadInput { message: "line {line}: {message}" }
}

// Returns each row after the header, with the number of its line.
pub fn decode<T: csv.Csv + Owned>(text: Str, optional_columns: [Str] = []) -> List<(Int, T)> {
  var rows = List<(Int, T)>()
  options = csv.RecordOptions { trim_cells: true, allow_missing: optional_columns }
  {
    // A named reader takes its header unchecked.
    var header = csv.reader(text, ',')
    _ = next_line(edit header)

    var reader = csv.named_reader(text, ',')
    while next_line(edit reader) { rows.push((reader.line, reader.decode<T>(options))) }

    // A Reader only checks the header as it decodes a row, but csv.decode always does.
    if rows.is_empty() { _ = csv.decode<T>(text, ',', options) }
  } catch e {
    fail match e {
      BadInput(mistake) => mistake
      else => BadInput { message: "{e}" }
    }
  }

  rows
}

// Reads a row, which has to be on one line. CSV would let two stray quotes make one cell of all the
// lines between them. That can also leave the row malformed, and is then the mistake to report.
fn next_line(edit reader: csv.Reader) -> Bool {
  has_row = reader.next() catch e {
    check_line_breaks(reader)
    fail e
  }

  check_line_breaks(reader)
  has_row
}

fn check_line_breaks(reader: csv.Reader) {
  if reader.row.any(cell => cell.has('\n') or cell.has('\r')) {
    fail bad_line(reader.line, "a cell has a line break in it, and a stray quote may be the cause")
  }
}

pub fn read_time(line: Int, cell: Str) -> Minute {
  units.parse_minute(cell) else fail bad_line(line, "\"{cell}\" isn't a time like 2027-01-07 06:30")
}
