table Piece | text: Str {
  plain     | "1,2\n"
  crlf      | "3,4\r\n"
  empty     | "\n"
  spaces    | " \n"
  quoted    | "\"a,\"\"\",5\n"
  run_on    | "\"a\n\n\"\"b\",\"\n\"\n"
}

test "the rows as written are the csv reader's rows" (pieces: List<Piece>) {
  text = each("", "\u{feff}") + pieces.map(piece => piece.text).join("") + each("", "6")
  lines = text.lines()
  var reader = csv.reader(text, ','), first_lines = List<Str>()
  while reader.next() { first_lines.push(lines[reader.line - 1]) }

  expect written_rows(text) == first_lines
}
