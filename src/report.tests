import ./helpers { candidates_of, usual_odds }
import ./series

fn report_on(values: Str, histories: Str) -> Text {
  given = candidates_of(histories)
  entries = series.parse(values, series.Layout {}).entries
  text(findings.investigate(entries, given, usual_odds), given)
}

test "ties and near ties are named as such" {
  report = report_on("1\n2\n3\n", "1C:floor 1C 0.5C 0.1C")
  expect report.contains("""
      1C        tied for best    can produce 3 of the values
      1C:floor  tied for best    can produce 3 of the values
      0.5C      8.0 to 1 behind  can produce 3 of the values
      Final digit
    """)
}

test "a history that's exactly 100 to 1 behind is reported" {
  expect report_on("10\n12\n", "2R 0.2R").contains("0.2R  100.0 to 1 behind")
}

test "a digit that no candidate gives is still counted, and many unfit values bring a warning" {
  report = report_on("0.0\n0.5\n0.55\n0.6\n", "1F/0.1C")
  expect report.contains("Never seen: 1 2 3 4 7 8 9 (leaving out 1 value with more decimal places)")
  expect report.contains("Warning: this stretch also has 2 values that no history fits")
}

test "values are listed even if none fits" {
  expect report_on("0.5\n", "1C") == """
    Values that fit their period: 0. Strays: 0. Fit no history: 1. Missing: 0.

    Values that fit no history:
      line 1  0.5  no history produces it

    """
}

test "a file can't send escapes to the terminal" {
  expect not report_on("day,t\n\u{1b}[2J,1\nb,\u{1b}[2J\n", "1C").contains("\u{1b}")
}
