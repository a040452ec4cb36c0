// What the two input files share: CSV rows, and mistakes that name their line.
import csv
import ./units { Minute }

const padding = ascii_set(" \t")  // What trim_cells removes from a column's name.

pub data BadInput { message: Text }

pub fn bad_line(line: Int, message: Str) -> BadInput {
  BadInput { message: "line {line}: {message}" }
}

fn bad_csv<E: Shown>(mistake: E) -> BadInput { BadInput { message: "{mistake}" } }

// Each row after the header, with the number of its line.
pub fn decode<T: csv.Csv + Owned>(text: Str, optional_columns: [Str] = []) -> List<(Int, T)> {
  options = csv.RecordOptions { trim_cells: true, allow_missing: optional_columns }
  check_header<T>(text, options)

  var reader = named_reader(text), rows = List<(Int, T)>()
  while next_line(edit reader) {
    row = reader.decode<T>(options) catch e { fail bad_csv(e) }
    rows.push((reader.line, row))
  }

  rows
}

// Makes the two checks that a named reader wouldn't. It accepts a line break in the header, and it
// only looks for T's columns as it decodes a row.
fn check_header<T: csv.Csv + Owned>(text: Str, options: csv.RecordOptions) {
  var reader = csv.reader(text, ',')
  _ = next_line(edit reader)

  has_rows = reader.next() catch _ { true }  // `decode` will report a row that's malformed.
  if not has_rows {
    _ = csv.decode<T>(text, ',', options) catch e { fail bad_csv(e) }
  }
}

pub fn column_names(text: Str) -> List<Text> {
  named_reader(text).names.map(name => "{name.trim_chars(padding)}")
}

// The lines that have a value in a column that T doesn't read.
pub fn partly_read_lines<T: csv.Csv>(text: Str) -> Set<Int> {
  read_columns = csv.column_names<T>()
  is_ignored = column_names(text).map(name => not read_columns.has(name))
  if not is_ignored.has(true) { return Set() }

  var reader = named_reader(text), lines = Set<Int>()
  while next_line(edit reader) {
    if any at, cell in reader.row { is_ignored[at] and not cell.is_blank() } {
      lines.add(reader.line)
    }
  }

  lines
}

fn named_reader(text: Str) -> csv.Reader {
  csv.named_reader(text, ',') catch e { fail bad_csv(e) }
}

// Reads a row, which has to be on one line. CSV would let two stray quotes make one cell of all the
// lines between them. That can also leave the row malformed, and is then the mistake to report.
fn next_line(edit reader: csv.Reader) -> Bool {
  has_row = reader.next() catch e {
    check_line_breaks(reader)
    fail bad_csv(e)
  }

  check_line_breaks(reader)
  has_row
}

fn check_line_breaks(reader: csv.Reader) {
  if reader.row.any(cell => cell.has('\n') or cell.has('\r')) {
    fail bad_line(reader.line, "a cell has a line break in it, and a stray quote may be the cause")
  }
}

pub fn read_time(line: Int, cell: Str) -> Minute {
  units.parse_minute(cell) else fail bad_line(line, "\"{cell}\" isn't a time like 2027-01-07 06:30")
}
