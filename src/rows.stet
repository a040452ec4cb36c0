// What the two input files share: CSV rows, and mistakes that name their line.
import csv
import ./units { Minute }

const padding = ascii_set(" \t")  // What trim_cells removes from a column's name.

pub data BadInput { message: Text }

pub fn bad_line(line: Int, message: Str) -> BadInput {
  BadInput { message: "line {line}: {message}" }
}

pub data Sheet<T> {
  rows: List<(Int, T)> = [],         // Each row after the header, with the number of its line.
  missing_columns: List<Text> = [],  // The optional columns that the header lacks.
  partly_read: Set<Int> = Set(),     // The lines that have a value in an ignored column.
}

pub fn decode<T: csv.Csv + Owned>(text: Str, optional_columns: [Str] = []) -> Sheet<T> {
  var sheet = Sheet<T> {}
  options = csv.RecordOptions { trim_cells: true, allow_missing: optional_columns }
  {
    // A named reader takes its header unchecked.
    var header = csv.reader(text, ',')
    _ = next_line(edit header)

    var reader = csv.named_reader(text, ',')
    names = reader.names.map(name => "{name.trim_chars(padding)}")
    for column in optional_columns {
      if not names.has(column) { sheet.missing_columns.push(column) }
    }

    columns = csv.column_names<T>()
    is_ignored = names.map(name => not columns.has(name))
    while next_line(edit reader) {
      sheet.rows.push((reader.line, reader.decode<T>(options)))
      if any at, cell in reader.row { is_ignored[at] and not cell.is_blank() } {
        sheet.partly_read.add(reader.line)
      }
    }

    // A Reader only checks the header as it decodes a row, but csv.decode always does.
    if sheet.rows.is_empty() { _ = csv.decode<T>(text, ',', options) }
  } catch e {
    fail match e {
      BadInput(mistake) => mistake
      else => BadInput { message: "{e}" }
    }
  }

  sheet
}

// Reads a row, which has to be on one line. CSV would let two stray quotes make one cell of all the
// lines between them. That can also leave the row malformed, and is then the mistake to report.
fn next_line(edit reader: csv.Reader) -> Bool {
  has_row = reader.next() catch e {
    check_line_breaks(reader)
    fail e
  }

  check_line_breaks(reader)
  has_row
}

fn check_line_breaks(reader: csv.Reader) {
  if reader.row.any(cell => cell.has('\n') or cell.has('\r')) {
    fail bad_line(reader.line, "a cell has a line break in it, and a stray quote may be the cause")
  }
}

pub fn read_time(line: Int, cell: Str) -> Minute {
  units.parse_minute(cell) else fail bad_line(line, "\"{cell}\" isn't a time like 2027-01-07 06:30")
}
