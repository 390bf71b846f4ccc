import ./helpers { Tenths, written }

fn contents(text: Str, layout: Layout = Layout {}) -> List<Content> {
  parse(text, layout).entries.map(entry => entry.content)
}

test "with two columns, the first is the label, and the value is kept as it's written" {
  expect parse("date,temp\r\n\r\n1850-01-01, 12.20\r\n", Layout {}).entries
    == [Entry { line: 3, label: "1850-01-01", archived: " 12.20", content: :number(12.2) }]
}

test "a single column needs no header, and never loses its first value" {
  expect contents(each("1.5\n-2\n", "temp\n1.5\n-2", "\u{feff}1.5\n-2"))
    == [:number(1.5), :number(-2)]
  expect contents("NA\n1") == [:missing, :number(1)]
  expect contents("-1.5?\n1") == [:flawed(:not_a_number), :number(1)]
  expect contents(each("", "temp\n")).is_empty()
}

fn damaged_value() -> Text {
  each("l2.2", "[12.2]", "?", "\u{2013}1.1", "ca. 12.2", "-", "\u{2014}", "\u{ff11}\u{ff12}")
}

test "a damaged value at the top of a list is kept, as it is on any other line" {
  value = damaged_value()
  expect parse("{value}\n12.2\n{value}\n", Layout {}).entries == [
    Entry { line: 1, label: "", archived: value, content: :flawed(:not_a_number) },
    Entry { line: 2, label: "", archived: "12.2", content: :number(12.2) },
    Entry { line: 3, label: "", archived: value, content: :flawed(:not_a_number) },
  ]
}

test "a table that begins with a damaged value is refused" {
  expect contents("Jan,{damaged_value()}\nFeb,12.2\n") fails Problem.no_header
}

test "a name may have digits in a table, but in a list only if --column gives it" {
  expect contents("day,{each("t2m", "Temp (0.1C)", "\u{6e29}\u{5ea6}")}\n1,2\n") == [:number(2)]
  expect contents("t2m\n2\n") == [:flawed(:not_a_number), :number(2)]
  expect contents(each("T1\n2\n", "day,T1\n1,2\n"), Layout { column: "T1" }) == [:number(2)]
}

test "a header over dates isn't doubted" {
  expect parse("date,temp\n{each("1871-01-01", "Jan 1")},12.2\n", Layout {}).doubtful_header is none
}

test "columns are chosen by name" {
  layout = Layout { column: "min", labels: ["year", "month"] }
  expect parse("year\tmonth\tmin\tmax\n1850\t1\t-3\t4\n", layout).entries
    == [Entry { line: 2, label: "1850 1", archived: "-3", content: :number(-3) }]
}

test "of two columns, the one that isn't the label has the values" {
  expect parse("temp,year\n12.2,1871\n", Layout { labels: ["year"] }).entries
    == [Entry { line: 2, label: "1871", archived: "12.2", content: :number(12.2) }]
}

test "a decimal comma and a printer's minus sign are understood" {
  expect contents("Tag;Temp\n1;12,2\n2;\u{2212}0,6\n") == [:number(12.2), :number(-0.6)]
}

test "a list with decimal commas isn't mistaken for two columns" {
  expect contents("12,2\n12,8\n") fails Problem.misshapen_list(:no_header)
  expect contents("temp\n12,2\n12,8\n") fails Problem.misshapen_list(:ragged_row(2))
}

test "whole degrees beside whole labels are read, and doubted unless a column is named" {
  text = "year,temp\n1871,54\n1872,55\n"
  expect contents(text) == [:number(54), :number(55)] and parse(text, Layout {}).has_doubtful_commas
  expect not parse(text.replace("temp", " temp"), Layout { column: "temp" }).has_doubtful_commas
  expect not parse(
    "day, temp\n{each("1871-01-01,54", "18710101070000,54", "1,12.2", "1, 54", "1, 54 ", ",54")}",
    Layout {},
  ).has_doubtful_commas
}

test "another separator doesn't displace the comma unless it's inside every line" {
  text = each("day,t,a|b\n1,2,c|d\n2,2,\n", "day,t,note;\n1,2,;\n2,2,;\n")
  expect contents(text, Layout { column: "t" }) == [:number(2), :number(2)]
}

type SomeTenths = List<Tenths> where 3 <= it.size <= 6

// The parts of a transcribed table. A semicolon stands for its separator, and # for a value.
table TopLine | text: Str {
  header      | "Datum;Temperatur, °C"
  tight       | "Datum;Temp,°C"
  unnamed     | ";Temperatur, °C"
  title       | "Wien, Hohe Warte"
  tight_title | "\u{feff}\nWien,Stadt"
}

table RowShape | text: Str {
  dated        | "1871-01-01;#"
  undated      | ";#"
  closed       | ";Jan 1;#;"
  value_first  | "#;1871"
}

table OddLine | text: Str {
  empty       | ""
  source      | "Quelle: Jahrbuch, Wien"
  mistyped    | "1871-01-02:-3,3"
  gap         | "1871-01-02;NA"
}

test "a table with decimal commas is read whole or refused, whatever else is in it" (
  values: SomeTenths,
  top: TopLine,
  shape: RowShape,
  odd: OddLine,
  place: u8,
) {
  padding = each("", " ")
  cells = written(values, ",").map(cell => "{padding}{cell}{padding}")

  // The separator is guessed from the first 20 rows, so a long table may fare differently.
  var rows = List.filled(each(1, 10), cells).join([]).map(cell => shape.text.replace("#", cell))
  rows.insert(Int(place) % (rows.size + 1), odd.text)
  text = "{top.text}\n{rows.join("\n")}\n".replace(";", each(";", "\t", "|"))

  parsed = parse(text.replace("\n", each("\n", "\r\n")), Layout {}) catch _ { return }
  for entry in parsed.entries {
    expect entry.archived == "NA"
      or cells.any(cell => entry.archived == cell or entry.label == cell.trim())
  }
}

test "a table is refused for its decimal commas if over half of its rows have them" {
  rows = each("a;1,2", "a;1,2\n\n\nb|\u{2212}3,4\nc,5.0", "a\t12,199999809", "a;1,2\nb;3,4\nc")
  expect contents("day,t\n{rows}") fails Problem.would_split_table
  expect contents("day,t\na;1,2\nb,3.0\n") == [:number(2), :number(3)]
}

test "a row that runs over several lines counts once toward that half" {
  expect contents("day,t\na;1,2\nb;3,4\n\"c\nd\ne\",5.0\n") fails Problem.would_split_table
  expect contents("day,t\n\"a\nb;1,2\nc;3,4\nd;5,6\ne\",7.0\n") == [:number(7)]
}

test "another separator in the rows is harmless if it leaves no number with a decimal comma" {
  row = each("a;1,2.0", "a;b,2", "1;1871-01-01,2", "\"a;1\",2", "a;1, 2", "1,\t2")
  parsed = parse("day,t\n{row}\n{row}\n", Layout {})
  expect parsed.entries.map(entry => entry.content) == [:number(2), :number(2)]
  expect not parsed.has_doubtful_commas
}

test "naming a column lets commas separate columns, whatever is in the rows" {
  layout = each(Layout { column: "t" }, Layout { labels: ["day"] })
  expect contents("day,t\nJan;1,2\n", layout) == [:number(2)]
}

table Padding | text: Str {
  bare        | ""
  space       | " "
  spaces      | "   "
  no_break    | "\u{a0}"
}

// What comes before the value on a line of a list.
table Lead  | text: Str {
  nothing   | ""
  date      | "1871-01-01 "
  semicolon | "1871-01-01;"
}

// What an export may write after the tenths.
table Tail | text: Str {
  nothing  | ""
  noise    | "00000191"
  exponent | "0E+00"
}

type Listed { lead: Lead, left: Padding, value: Tenths, tail: Tail, right: Padding }
type SomeListed = List<Listed> where 1 <= it.size <= 5

test "a list with decimal commas is refused or doubted, however its lines are written" (
  listed: SomeListed,
) {
  rows = listed.map(row => {
    number = "{written([row.value], ",")[0]}{row.tail.text}"
    "{row.lead.text}{row.left.text}{number}{row.right.text}\n"
  })

  is_table = listed.count(row => row.lead is :semicolon) * 2 > listed.size
  (spaced, tight) = ("Temp, °C\n{rows.join("")}", "Temp,°C\n{rows.join("")}")
  if is_table {
    expect contents(each(spaced, tight)) fails
  } else {
    expect contents(spaced) fails Problem.would_split_list
    expect parse(tight, Layout {}).has_doubtful_commas
  }
}

test "neither many decimal places nor a mix of layouts hides decimal commas" {
  rows = each(" 0,000000191", "1871-01-01;12,2\n1871-01-02 -3,3")
  expect contents("Temp, °C\n{rows}") fails Problem.would_split_list
}

test "a remark may run over several lines, and its row is flagged" {
  parsed = parse("t,sky\n1,fog\n2,\"fog,\nthen rain\"\n3,\"\"\"\"\n", Layout { column: "t" })
  expect parsed.entries.map(entry => entry.line) == [2, 3, 5] and parsed.joined_lines == [3]
}

test "a ditto mark is refused in any column, with either line ending" {
  row = each("\";1", "a;\"", "a;\" ") + each("\n", "\r\n")
  expect contents("day;t\n{row}b;2\n{row.replace(" ", "")}") fails Problem.ditto_mark(2)
}

test "blanks and markers are missing values" {
  layout = Layout { missing: ["-99.9", "M"] }
  expect contents("day,t\n1,{each("", " ", "NA", "NaN", "-99.90", "M")}", layout) == [:missing]
}

test "what can't be held exactly is flagged, and not rounded" {
  expect contents(each("12.199999999", "1000001", "1e30")) == [:flawed(:too_many_digits)]
  expect contents("t\n{each("12.2*", "inf", "-", "1.2.3")}") == [:flawed(:not_a_number)]
  expect contents("12.200000000") == [:number(12.2)]
}

test "a file whose values can't be found for sure is refused" {
  expect contents("1850-01-01,illegible\n") fails Problem.no_header
  expect contents("a,b,c\n") fails Problem.which_column
  expect contents("a,b\n", Layout { labels: ["a", "b"] }) fails Problem.only_labels
  expect contents("a,b\n", Layout { column: "c" }) fails Problem.unknown_column("c")
  expect contents("a,a\n", Layout { column: "a" }) fails Problem.repeated_column("a")
  expect contents("a,b\n1,2\n3\n") fails Problem.ragged_row(3)
}

test "no text makes the reader panic" (text: Text, layout: Layout) {
  _ = parse(text, layout) catch _ { return }
}
