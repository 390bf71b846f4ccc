// The command line. This is the only module that reads files or prints.

import cli
import io
import ./candidates { Candidates }
import ./catalog
import ./findings { Caution, Findings }
import ./histories { History }
import ./notation
import ./odds { Odds }
import ./readings
import ./report
import ./scales { Temperature, is_beyond_weather }
import ./series

// Works out the scale and rounding step behind converted temperature records.
// A history is written as its steps: 1F/0.1C is whole Fahrenheit degrees, later printed in Celsius
// tenths. The scales are C, F, R (Reaumur) and K. A step rounds to the nearest, with halves away
// from zero, unless it ends in :half-up, :half-down, :half-even, :truncate, :floor or :ceiling.
// A mean of 2 to 24 readings goes straight after the first step: 1F/mean3/0.1C. That step can't be
// :truncate, and you're offered the readings' sum.
// A step that begins with + or - is a correction, which is added exactly: 1F/+0.5F/0.1C.
// A history has to begin and end with a step that rounds.
data Options {
  history: List<Text>,        // a candidate history
  histories: List<cli.File>,  // a file of candidate histories, one on each line
  command: Command,
}

type Command =
  // report the likely periods, and what fits nothing
  | periods(series: cli.FileOrDash, Inquiry)
  // print each value's readings and ranges, as CSV
  | readings(series: cli.FileOrDash, Inquiry, Extras)
  // list the values that each history can produce
  | values(Window)

data Inquiry {
  column: Text?,               // the column of values, if there are more than two columns
  label: List<Text>,           // a column that names each row, if not the first
  missing: List<Text>,         // a marker for no value, besides a blank, NA and NaN
  change_odds: Odds = 10_000,  // the odds against a change of practice at any one value
  stray_odds: Odds = 1000,     // the odds against a value that its period's history can't produce
  close_odds: Odds = 100,      // report every explanation that the best beats by at most these odds
}

data Extras {
  plus_minus: Bool,  // add each range's margin, from the archived value to its farther end
}

data Window {
  from: Temperature = 0,  // the lowest value to list
  to: Temperature = 10,   // the highest value to list
} where from <= to, "--from is above --to"

Options is cli.Cli {
  history as "-H --history HISTORY", histories as "--histories FILE", command as "COMMAND"
}

Inquiry is cli.Cli {
  column as "--column NAME", label as "--label NAME", missing as "--missing MARKER"
}

Window is cli.Cli { from as "--from DEGREES", to as "--to DEGREES" }

type Failure = bad_input(LogLine) | read_failed(LogLine) | write_failed(LogLine)

table exit_code(failure: Failure) -> u8 {
  :bad_input(_)    => 1
  :read_failed(_)  => 2
  :write_failed(_) => 3
}

fn parse_history(text: Str, source: LogLine) -> History {
  notation.parse_history(text) catch mistake {
    fail Failure.bad_input("{source}: {text}: {mistake.message}")
  }
}

fn read_candidates(options: Options) -> Candidates {
  var given = options.history.map(text => parse_history(text, "--history"))
  for file in options.histories {
    contents = io.read_text(file.path()) catch e { fail Failure.read_failed("{e}") }
    lines = contents.trim_prefix("\u{feff}").lines()

    // A comment would run on past a lone CR, and hide the histories after it.
    if lines.find_where(line => line.has('\r')) is some(index) {
      fail Failure.bad_input(
        "{file}: line {index + 1}: a line has to end in LF or CRLF, and not in a lone CR"
      )
    }

    for index, line in lines {
      (text, _comment) = line.cut('#')
      if not text.is_blank() {
        given.push(parse_history(text.trim(), "{file}: line {index + 1}"))
      }
    }
  }

  Candidates(given) catch unusable { fail Failure.bad_input(unusable.message) }
}

fn warn_of_doubts(parsed: series.Series) {
  if parsed.doubtful_header is some(row) {
    Log.line("detective: line {row.line} was taken for a header, and not a value: {row.archived}")
  }

  if parsed.has_doubtful_commas {
    Log.line("detective: the commas were taken to separate columns, and not for decimal commas")
  }

  for line in parsed.joined_lines {
    Log.line("detective: quotation marks join line {line} to later lines, as one row")
  }
}

fn warn_of_extremes(extremes: [series.Entry]) {
  first = extremes.first() else return
  count: LogLine = "explained values below -90 °C or above 60 °C: {extremes.size}"
  place: LogLine = "first on line {first.line} ({first.archived})"
  Log.line("detective: {count}, {place}. Declare any gap marker with --missing")
}

// Findings come from one place, which gives the warnings.
claim never uses findings.investigate except [findings_for]

fn findings_for(file: cli.FileOrDash, inquiry: Inquiry, candidates: Candidates) -> Findings {
  // No value beyond the weather's limits is explained without a warning. It's given before the
  // findings are returned, since a closed pipe may end the program while they're being printed.
  claim after findings.investigate(_, given, _) returned found {
    Log.line.calls.size
      == if found.explained.any(each => is_beyond_weather(each.value, given.scale)) { 1 } else { 0 }
  }

  bytes = io.reader_or_stdin(file.path()).read_all() catch e { fail Failure.read_failed("{e}") }
  text = bytes.utf8() else fail Failure.bad_input("{file}: the text isn't UTF-8")
  layout = series.Layout { column: inquiry.column, labels: inquiry.label, missing: inquiry.missing }
  parsed = series.parse(text, layout) catch e { fail Failure.bad_input("{file}: {e}") }
  warn_of_doubts(parsed)

  caution = Caution {
    change_odds: inquiry.change_odds,
    stray_odds: inquiry.stray_odds,
    close_odds: inquiry.close_odds,
  }

  found = findings.investigate(parsed.entries, candidates, caution)
  warn_of_extremes(found.extremes(candidates.scale))
  found
}

fn print(write: fn(fn([u8]) fails io.Error) fails io.Error) {
  io.with_stdout(write) catch e { fail Failure.write_failed("the output is incomplete: {e}") }
}

fn run(options: Options) {
  candidates = read_candidates(options)
  match options.command {
    :periods(file, inquiry) => {
      found = findings_for(file, inquiry, candidates)
      print(add => add(report.text(found, candidates)))
    }
    :readings(file, inquiry, extras) => {
      found = findings_for(file, inquiry, candidates)
      print(add => readings.write(found, candidates, extras.plus_minus, add))

      // The table usually goes to a file, where these would be easy to miss.
      if not found.unfit.is_empty() {
        Log.line("detective: values that fit no history, and are marked unfit: {found.unfit.size}")
      }
    }
    :values(window) => print(add => catalog.write(candidates, window.from, window.to, add))
  }
}

fn main() -> u8 {
  options = cli.read<Options>("detective") catch e { return cli.report(e) }
  run(options) catch failure {
    (:bad_input(message) | :read_failed(message) | :write_failed(message)) = failure
    return io.report(exit_code(failure), "detective: {message}")
  }

  0
}
