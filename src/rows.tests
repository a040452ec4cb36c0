data Row { id: Int }
Row is csv.Csv

table Note | text: Str {
  empty    | ""
  plain    | "by radio"
  quoted   | `"berth 4, by ""Mudlark"""`
  ditto    | `"`
  opening  | `"as`
  closing  | `above"`
}

test "each line of a file is a row of its own, unless the file is refused" (notes: [Note; 4]) {
  (is_note_first, line_end) = (each(false, true), each("\n", "\r\n"))
  var text = ""
  for id, note in notes {
    cell = if id == 0 { "id" } else { "{id}" }
    text.add(if is_note_first { "{note.text},{cell}" } else { "{cell},{note.text}" })
    text.add(line_end)
  }

  read = decode<Row>(text) catch _ {
    expect notes.any(note => note is :ditto | :opening | :closing)
    return
  }

  expect read.map(((line, row)) => (line, row.id)) == [(2, 1), (3, 2), (4, 3)]
}

// Each ' stands for a double quote.
test "a line break in any cell is refused at the line where its row starts" {
  (text, line) = each(
    ("id,note\n1,\n\n2,'a real note\nof two lines'\n", 4),
    ("id,note\n1,'a\rb'\n", 2),
    ("id,note\n'1\n',\n", 2),
    ("\nid,'\n1,'\n", 2),
    ("id,note\n1,'\n',2\n", 2),           // The row has too many cells.
    ("id,note\n1,'\n2,'by radio'\n", 2),  // It has text after its closing quote.
  )
  expect decode<Row>(text.replace("'", `"`)) fails BadInput {
    message: "line {line}: a cell has a line break in it, and a stray quote may be the cause",
  }
}

expect decode<Row>("id,note\n1,\"\n2,\n") fails BadInput {
  message: "a quote isn't closed, on line 2",
}
