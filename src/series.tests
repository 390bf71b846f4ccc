fn contents(text: Str, layout: Layout = Layout {}) -> List<Content> {
  parse(text, layout).entries.map(entry => entry.content)
}

test "with two columns, the first is the label, and the value is kept as it's written" {
  expect parse("date,temp\r\n\r\n1850-01-01, 12.20\r\n", Layout {}).entries
    == [Entry { line: 3, label: "1850-01-01", archived: " 12.20", content: :number(12.2) }]
}

test "a single column needs no header, and never loses its first value" {
  expect contents(each("1.5\n-2\n", "temp\n1.5\n-2", "\u{feff}1.5\n-2"))
    == [:number(1.5), :number(-2)]
  expect contents("NA\n1") == [:missing, :number(1)]
  expect contents("-1.5?\n1") == [:flawed(:not_a_number), :number(1)]
  expect contents(each("", "temp\n")).is_empty()
}

fn damaged_value() -> Text {
  each("l2.2", "[12.2]", "?", "\u{2013}1.1", "ca. 12.2", "-", "\u{2014}", "\u{ff11}\u{ff12}")
}

test "a damaged value at the top of a list is kept, as it is on any other line" {
  value = damaged_value()
  expect parse("{value}\n12.2\n{value}\n", Layout {}).entries == [
    Entry { line: 1, label: "", archived: value, content: :flawed(:not_a_number) },
    Entry { line: 2, label: "", archived: "12.2", content: :number(12.2) },
    Entry { line: 3, label: "", archived: value, content: :flawed(:not_a_number) },
  ]
}

test "a table that begins with a damaged value is refused" {
  expect contents("Jan,{damaged_value()}\nFeb,12.2\n") fails Problem.no_header
}

test "a name may have digits in a table, but in a list only if --column gives it" {
  expect contents("day,{each("t2m", "Temp (0.1C)", "\u{6e29}\u{5ea6}")}\n1,2\n") == [:number(2)]
  expect contents("t2m\n2\n") == [:flawed(:not_a_number), :number(2)]
  expect contents(each("T1\n2\n", "day,T1\n1,2\n"), Layout { column: "T1" }) == [:number(2)]
}

test "a header over dates isn't doubted" {
  expect parse("date,temp\n{each("1871-01-01", "Jan 1")},12.2\n", Layout {}).doubtful_header is none
}

test "columns are chosen by name" {
  layout = Layout { column: "min", labels: ["year", "month"] }
  expect parse("year\tmonth\tmin\tmax\n1850\t1\t-3\t4\n", layout).entries
    == [Entry { line: 2, label: "1850 1", archived: "-3", content: :number(-3) }]
}

test "of two columns, the one that isn't the label has the values" {
  expect parse("temp,year\n12.2,1871\n", Layout { labels: ["year"] }).entries
    == [Entry { line: 2, label: "1871", archived: "12.2", content: :number(12.2) }]
}

test "a decimal comma and a printer's minus sign are understood" {
  expect contents("Tag;Temp\n1;12,2\n2;\u{2212}0,6\n") == [:number(12.2), :number(-0.6)]
}

test "a remark may run over several lines, and its row is flagged" {
  parsed = parse("t,sky\n1,fog\n2,\"fog,\nthen rain\"\n3,\"\"\"\"\n", Layout { column: "t" })
  expect parsed.entries.map(entry => entry.line) == [2, 3, 5] and parsed.joined_lines == [3]
}

test "a ditto mark is refused in any column, with either line ending" {
  row = each("\";1", "a;\"", "a;\" ") + each("\n", "\r\n")
  expect contents("day;t\n{row}b;2\n{row.replace(" ", "")}") fails Problem.ditto_mark(2)
}

test "blanks and markers are missing values" {
  layout = Layout { missing: ["-99.9", "M"] }
  expect contents("day,t\n1,{each("", " ", "NA", "NaN", "-99.90", "M")}", layout) == [:missing]
}

test "what can't be held exactly is flagged, and not rounded" {
  expect contents(each("12.199999999", "1000001", "1e30")) == [:flawed(:too_many_digits)]
  expect contents("t\n{each("12.2*", "inf", "-", "1.2.3")}") == [:flawed(:not_a_number)]
  expect contents("12.200000000") == [:number(12.2)]
}

test "a file whose values can't be found for sure is refused" {
  expect contents("1850-01-01,illegible\n") fails Problem.no_header
  expect contents("a,b,c\n") fails Problem.which_column
  expect contents("a,b\n", Layout { labels: ["a", "b"] }) fails Problem.only_labels
  expect contents("a,b\n", Layout { column: "c" }) fails Problem.unknown_column("c")
  expect contents("a,a\n", Layout { column: "a" }) fails Problem.repeated_column("a")
  expect contents("a,b\n1,2\n3\n") fails Problem.ragged_row(3)
}

test "no text makes the reader panic" (text: Text, layout: Layout) {
  _ = parse(text, layout) catch _ { return }
}
