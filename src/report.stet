// The `periods` command: a report for a person to read.

import printf
import unicode
import ./candidates { Candidates }
import ./findings { Explained, Findings, Unfit }
import ./notation { absent_digits, history_text }
import ./odds { odds_of }
import ./periods { Fit, Period }
import ./scales { places_of }
import ./series { Entry }

// If more of a period's values than this fit nothing, they're hardly slips of the pen.
const suspicious_percent = 10

pub fn text(findings: Findings, candidates: Candidates) -> Text {
  strays = findings.explained.filter_map(value => if value.is_stray { value.entry } else { none })
  var report =
    "Values that fit their period: {(findings.explained.size - strays.size).with_commas()}. "
  report.add("Strays: {strays.size.with_commas()}. ")
  report.add("Fit no history: {findings.unfit.size.with_commas()}. ")
  report.add("Missing: {findings.missing.size.with_commas()}.\n")

  for at, period in findings.periods {
    report.add("\nPeriod {at + 1}: {period_text(period, findings, candidates)}")
  }

  if not strays.is_empty() {
    report.add("\nStrays, which fit some history but none of their period's:\n")
    report.add(indented_table(strays.map(entry => entry_cells(entry, ""))))
  }

  if not findings.unfit.is_empty() {
    report.add("\nValues that fit no history:\n")
    report.add(
      indented_table(findings.unfit.map(each => entry_cells(each.entry, each.flaw.reason)))
    )
  }

  report
}

fn period_text(period: Period, findings: Findings, candidates: Candidates) -> Text {
  values = findings.explained[period.start..period.end]
  (first, last) = (values[0].entry, values[values.size - 1].entry)
  var report = "{place(first)} to {place(last)}, {values.size.with_noun("value", "values")}\n"
  if period.earliest_start < period.latest_start {
    earliest = findings.explained[period.earliest_start].entry
    latest = findings.explained[period.latest_start].entry
    report.add("  It may have begun anywhere from {place(earliest)} to {place(latest)}.\n")
  }

  // How many of the period's values each history is offered for.
  var offered = List.filled(candidates.histories.size, 0)
  for value in values {
    for proposal in value.offer.proposals { offered[proposal.history] += 1 }
  }

  report.add(histories_text(period, offered, candidates))

  unfit = unfit_between(findings.unfit, first.line, last.line)
  report.add(digits_text(values, unfit, candidates))
  if unfit.size * 100 > (values.size + unfit.size) * suspicious_percent {
    report.add(
      "  Warning: this stretch also has {unfit.size.with_noun("value", "values")} that no history fits, "
    )
    report.add("so the true history may not be a candidate.\n")
  }

  report
}

fn unfit_between(unfit: [Unfit], first_line: Int, last_line: Int) -> [Unfit] {
  start = unfit.partition_point(each => each.entry.line < first_line)
  unfit[start..unfit.partition_point(each => each.entry.line < last_line)]
}

fn histories_text(period: Period, offered: [Int], candidates: Candidates) -> Text {
  is_tie = period.fits.count(fit => fit.shortfall == 0) > 1
  var rows = List<List<Text>>()
  for fit in period.fits {
    rows.push([
      history_text(candidates.histories[fit.history]),
      standing(fit, is_tie),
      "can produce {offered[fit.history].with_commas()} of the values",
    ])
  }

  var report = indented_table(rows), others = List<Text>()
  for history, count in offered {
    if count > 0 and not period.fits.any(fit => fit.history == history) {
      others.push("{history_text(candidates.histories[history])} ({count.with_commas()})")
    }
  }

  if not others.is_empty() {
    report.add("  Also possible for some values: {others.join(", ")}\n")
  }

  report
}

fn standing(fit: Fit, is_tie: Bool) -> Text {
  if fit.shortfall > 0 { return "{odds_of(fit.shortfall).to_fixed(1)} to 1 behind" }

  if is_tie { "tied for best" } else { "best" }
}

// Values that fit nothing are counted too, or a digit that no candidate gives would seem absent.
fn digits_text(values: [Explained], unfit: [Unfit], candidates: Candidates) -> Text {
  var counts = [0; 10], too_fine = 0
  for value in values { counts[candidates.final_digit(value.value)] += 1 }
  for each in unfit {
    if each.flaw is not :unreachable { continue }
    :number(value) = each.entry.content else panic("only a number can be unreachable")
    if places_of(value) > candidates.places {
      too_fine += 1
    } else {
      counts[candidates.final_digit(value)] += 1
    }
  }

  var digits: List<Text> = ["Final digit"], seen: List<Text> = ["Times seen"]
  for digit, count in counts {
    digits.push("{digit}")
    seen.push("{count}")
  }

  var alignments = List.filled(digits.size, unicode.Align.right)
  alignments[0] = :left
  var report = indented_table([digits, seen], alignments)
  report.add("  Never seen: {absent_digits(counts)}")
  if too_fine > 0 {
    report.add(" (leaving out {too_fine.with_noun("value", "values")} with more decimal places)")
  }

  report + "\n"
}

fn place(entry: Entry) -> Text {
  if entry.label.is_empty() { return "line {entry.line}" }

  "{printf.replace_control_chars(entry.label)} (line {entry.line})"
}

fn entry_cells(entry: Entry, reason: Str) -> List<Text> { [place(entry), entry.archived, reason] }

fn indented_table(rows: [List<Text>], alignments: [unicode.Align] = []) -> Text {
  var indented = ""
  for line in unicode.format_table(rows, alignments).lines() {
    indented.add("  {line.trim_end()}\n")
  }

  indented
}
