data Row { id: Int }
Row is csv.Csv

table Note | text: Str {
  empty    | ""
  plain    | "by radio"
  quoted   | `"berth 4, by ""Mudlark"""`
  ditto    | `"`
  opening  | `"as`
  closing  | `above"`
}

test "each line of a file is a row of its own, unless the file is refused" (notes: [Note; 4]) {
  (is_note_first, line_end) = (each(false, true), each("\n", "\r\n"))
  var text = ""
  for id, note in notes {
    cell = if id == 0 { "id" } else { "{id}" }
    text.add(if is_note_first { "{note.text},{cell}" } else { "{cell},{note.text}" })
    text.add(line_end)
  }

  read = decode<Row>(text) catch _ {
    expect notes.any(note => note is :ditto | :opening | :closing)
    return
  }

  expect read.map(((line, row)) => (line, row.id)) == [(2, 1), (3, 2), (4, 3)]
}
