// The `readings` command: a CSV row for each row of the series.

import csv
import io
import ./candidates { Candidates }
import ./findings { Explained, Findings }
import ./histories { Span, may_archive }
import ./notation { history_text, readings_text }
import ./proposals { is_honest }
import ./scales { Degrees, Scale, with_places }
import ./series { Entry }
import ./steps { Step }

fn headings(has_margins: Bool) -> List<Text> {
  var names: List<Text> = [
    "line", "label", "archived", "status", "period", "low", "high", "outer_low", "outer_high",
  ]
  if has_margins { names.append(["plus_minus", "outer_plus_minus"]) }
  names.push("readings")
  names
}

// A span's ends in thousandths of a degree, rounded outward.
fn bounds(span: Span, scale: Scale) -> (Degrees, Degrees) {
  spec thousandth = 1000 * scale.ticks_per_millionth
  claim 0 <= span.low - (scale.zero + result.0.units * scale.ticks_per_millionth) < thousandth
  claim 0 <= scale.zero + result.1.units * scale.ticks_per_millionth - span.high < thousandth

  down = Step { scale, size: 0.001, rounding: :floor }
  up = Step { scale, size: 0.001, rounding: :ceiling }
  (down.reading(down.round(span.low)), up.reading(up.round(span.high)))
}

// The value, plus or minus this many millionths, holds both ends.
spec fn reaches(value: Degrees, millionths: Int, ends: (Degrees, Degrees)) -> Bool {
  value.units - millionths <= ends.0.units and ends.1.units <= value.units + millionths
}

// The distance from a value to the farther end of its printed range, rounded up to thousandths.
// Half the width would fall short, since a value is seldom in the middle of its range.
fn margin(value: Degrees, span: Span, scale: Scale) -> Degrees {
  claim result.units % 1000 == 0
  claim reaches(value, result.units, bounds(span, scale))
  claim not reaches(value, result.units - 1000, bounds(span, scale))

  (low, high) = bounds(span, scale)
  Degrees.units(max(value - low, high - value).units.ceil_div(1000) * 1000)
}

// No temperature that could have been archived as a value lies outside its margin, and its outer
// margin is never the smaller. `findings.investigate` claims that every offer is honest.
pub proof fn margins_are_honest(value: Explained, candidates: Candidates, temperature: Int) {
  spec (histories, scale) = (candidates.histories, candidates.scale)
  spec archived = scale.ticks(value.value)

  require is_honest(value.offer, histories, archived)

  spec inner = margin(value.value, value.offer.range, scale).units * scale.ticks_per_millionth
  spec outer = margin(value.value, value.offer.outer_range, scale).units * scale.ticks_per_millionth
  claim 0 <= inner <= outer
  claim every at, history in histories {
    if may_archive(history, temperature, archived) {
      archived - outer <= temperature <= archived + outer
        and if value.offer.includes(at) { archived - inner <= temperature <= archived + inner }
    }
  }
}

fn first_cells(entry: Entry, status: Str) -> List<Text> {
  ["{entry.line}", entry.label, entry.archived, status]
}

fn explained_cells(value: Explained, candidates: Candidates, has_margins: Bool) -> List<Text> {
  var cells = first_cells(value.entry, if value.is_stray { "stray" } else { "fits" })
  cells.push("{value.period + 1}")
  spans = [value.offer.range, value.offer.outer_range]
  for span in spans {
    (low, high) = bounds(span, candidates.scale)
    cells.push(with_places(low, 3))
    cells.push(with_places(high, 3))
  }

  if has_margins {
    for span in spans {
      cells.push(with_places(margin(value.value, span, candidates.scale), 3))
    }
  }

  readings = value.offer.proposals.map(proposal => {
    history = candidates.histories[proposal.history]
    "{readings_text(history, proposal.origin)} by {history_text(history)}"
  })

  cells.push(readings.join(" | "))
  cells
}

// A position in one of the findings' lists.
type Place = explained(Int) | unfit(Int) | missing(Int)

fn in_file_order(findings: Findings) -> List<(Int, Place)> {
  // Every entry has its place, and there are no more places than entries.
  claim result.size == findings.explained.size + findings.unfit.size + findings.missing.size
  claim every at, value in findings.explained { result.has((value.entry.line, :explained(at))) }
  claim every at, value in findings.unfit { result.has((value.entry.line, :unfit(at))) }
  claim every at, entry in findings.missing { result.has((entry.line, :missing(at))) }

  var places = List<(Int, Place)>()
  for at, value in findings.explained { places.push((value.entry.line, :explained(at))) }
  for at, value in findings.unfit { places.push((value.entry.line, :unfit(at))) }
  for at, entry in findings.missing { places.push((entry.line, :missing(at))) }
  places.sort_by_int(((line, _)) => line)
  places
}

pub fn write(
  findings: Findings,
  candidates: Candidates,
  has_margins: Bool,
  add: fn([u8]) fails io.Error,
) {
  header = headings(has_margins)

  // A writer for spreadsheets would put a quote mark before some archived values.
  var writer = csv.Writer.for_programs(',', line_ending: :lf)
  writer.write_row(header)
  add(writer.take_text())
  for (_, place) in in_file_order(findings) {
    var cells = match place {
      :explained(at) => explained_cells(findings.explained[at], candidates, has_margins)
      :unfit(at) => first_cells(findings.unfit[at].entry, "unfit: {findings.unfit[at].flaw.reason}")
      :missing(at) => first_cells(findings.missing[at], "missing")
    }

    cells.grow_to(header.size, "")
    writer.write_row(cells)
    add(writer.take_text())
  }
}
