import ./helpers { Tenths, written }

test "another separator doesn't displace the comma unless it's inside every line" {
  text = each("day,t,a|b\n1,2,c|d\n2,2,\n", "day,t,note;\n1,2,;\n2,2,;\n")
  expect contents(text, Layout { column: "t" }) == [:number(2), :number(2)]
}

test "a table is refused for its decimal commas if over half of its rows have them" {
  rows = each("a;1,2", "a;1,2\n\n\nb|\u{2212}3,4\nc,5.0", "a\t12,199999809", "a;1,2\nb;3,4\nc")
  expect contents("day,t\n{rows}") fails Problem.would_split_table
  expect contents("day,t\na;1,2\nb,3.0\n") == [:number(2), :number(3)]
}

test "a row that runs over several lines counts once toward that half" {
  expect contents("day,t\na;1,2\nb;3,4\n\"c\nd\ne\",5.0\n") fails Problem.would_split_table
  expect contents("day,t\n\"a\nb;1,2\nc;3,4\nd;5,6\ne\",7.0\n") == [:number(7)]
}

test "another separator in the rows is harmless if it leaves no number with a decimal comma" {
  row = each("a;1,2.0", "a;b,2", "1;1871-01-01,2", "\"a;1\",2", "a;1, 2", "1,\t2")
  parsed = parse("day,t\n{row}\n{row}\n", Layout {})
  expect parsed.entries.map(entry => entry.content) == [:number(2), :number(2)]
  expect not parsed.has_doubtful_commas
}

test "naming a column lets commas separate columns, whatever is in the rows" {
  layout = each(Layout { column: "t" }, Layout { labels: ["day"] })
  expect contents("day,t\nJan;1,2\n", layout) == [:number(2)]
}

test "a list with decimal commas isn't mistaken for two columns" {
  expect contents("12,2\n12,8\n") fails Problem.misshapen_list(:no_header)
  expect contents("temp\n12,2\n12,8\n") fails Problem.misshapen_list(:ragged_row(2))
}

test "whole degrees beside whole labels are read, and doubted unless a column is named" {
  text = "year,temp\n1871,54\n1872,55\n"
  expect contents(text) == [:number(54), :number(55)] and parse(text, Layout {}).has_doubtful_commas
  expect not parse(text.replace("temp", " temp"), Layout { column: "temp" }).has_doubtful_commas
  expect not parse(
    "day, temp\n{each("1871-01-01,54", "18710101070000,54", "1,12.2", "1, 54", "1, 54 ", ",54")}",
    Layout {},
  ).has_doubtful_commas
}

test "neither many decimal places nor a mix of layouts hides decimal commas" {
  rows = each(" 0,000000191", "1871-01-01;12,2\n1871-01-02 -3,3")
  expect contents("Temp, °C\n{rows}") fails Problem.would_split_list
}

type SomeTenths = List<Tenths> where 3 <= it.size <= 6

// The parts of a transcribed table. A semicolon stands for its separator, and # for a value.
table TopLine | text: Str {
  header      | "Datum;Temperatur, °C"
  tight       | "Datum;Temp,°C"
  unnamed     | ";Temperatur, °C"
  title       | "Wien, Hohe Warte"
  tight_title | "\u{feff}\nWien,Stadt"
}

table RowShape | text: Str {
  dated        | "1871-01-01;#"
  undated      | ";#"
  closed       | ";Jan 1;#;"
  value_first  | "#;1871"
}

table OddLine | text: Str {
  empty       | ""
  source      | "Quelle: Jahrbuch, Wien"
  mistyped    | "1871-01-02:-3,3"
  gap         | "1871-01-02;NA"
}

test "a table with decimal commas is read whole or refused, whatever else is in it" (
  values: SomeTenths,
  top: TopLine,
  shape: RowShape,
  odd: OddLine,
  place: u8,
) {
  padding = each("", " ")
  cells = written(values, ",").map(cell => "{padding}{cell}{padding}")

  // The separator is guessed from the first 20 rows, so a long table may fare differently.
  var rows = List.filled(each(1, 10), cells).join([]).map(cell => shape.text.replace("#", cell))
  rows.insert(Int(place) % (rows.size + 1), odd.text)
  text = "{top.text}\n{rows.join("\n")}\n".replace(";", each(";", "\t", "|"))

  parsed = parse(text.replace("\n", each("\n", "\r\n")), Layout {}) catch _ { return }
  for entry in parsed.entries {
    expect entry.archived == "NA"
      or cells.any(cell => entry.archived == cell or entry.label == cell.trim())
  }
}

table Padding | text: Str {
  bare        | ""
  space       | " "
  spaces      | "   "
  no_break    | "\u{a0}"
}

// What comes before the value on a line of a list.
table Lead  | text: Str {
  nothing   | ""
  date      | "1871-01-01 "
  semicolon | "1871-01-01;"
}

// What an export may write after the tenths.
table Tail | text: Str {
  nothing  | ""
  noise    | "00000191"
  exponent | "0E+00"
}

type Listed { lead: Lead, left: Padding, value: Tenths, tail: Tail, right: Padding }
type SomeListed = List<Listed> where 1 <= it.size <= 5

test "a list with decimal commas is refused or doubted, however its lines are written" (
  listed: SomeListed,
) {
  rows = listed.map(row => {
    number = "{written([row.value], ",")[0]}{row.tail.text}"
    "{row.lead.text}{row.left.text}{number}{row.right.text}\n"
  })

  is_table = listed.count(row => row.lead is :semicolon) * 2 > listed.size
  (spaced, tight) = ("Temp, °C\n{rows.join("")}", "Temp,°C\n{rows.join("")}")
  if is_table {
    expect contents(each(spaced, tight)) fails
  } else {
    expect contents(spaced) fails Problem.would_split_list
    expect parse(tight, Layout {}).has_doubtful_commas
  }
}

table Piece | text: Str {
  plain     | "1,2\n"
  crlf      | "3,4\r\n"
  empty     | "\n"
  spaces    | " \n"
  quoted    | "\"a,\"\"\",5\n"
  run_on    | "\"a\n\n\"\"b\",\"\n\"\n"
}

test "the rows as written are the csv reader's rows" (pieces: List<Piece>) {
  text = each("", "\u{feff}") + pieces.map(piece => piece.text).join("") + each("", "6")
  lines = text.lines()
  var reader = csv.reader(text, ','), first_lines = List<Str>()
  while reader.next() { first_lines.push(lines[reader.line - 1]) }

  expect written_rows(text) == first_lines
}
