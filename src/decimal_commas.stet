// The rule about decimal commas. A comma may separate two columns, or be the decimal mark in 12,2,
// and taking one for the other would turn -3,3 into a label of -3 and a value of 3.

part of series

const other_separators: [csv.Separator; 3] = [';', '\t', '|']
const other_separator_set = ascii_set_where(byte => is_other_separator(byte))
const line_padding = ascii_set_where(byte => byte is ' ' | '\r' or is_other_separator(byte))

fn is_other_separator(byte: u8) -> Bool { other_separators.any(other => other == byte) }

// The csv package can be misled by commas in headings and values. So a comma gives way to another
// separator that's inside the first line, and on all the rest.
fn separator_of(text: Str) -> csv.Separator {
  guess = csv.guess_separator(text)
  if guess != ',' { return guess }

  (first_line, _) = text.trim_start().cut('\n')
  other_separators.first_where(other => {
    first_line.trim_chars(line_padding).has(other)
      and text.split('\n').all(line => line.is_blank() or line.has(other))
  }) else guess
}

// Does what `read_series` does, but never splits most rows at their decimal commas in silence.
fn read_checking_commas(text: Str, edit reader: RowReader, layout: Layout) -> Series {
  may_split_numbers = reader.separator == ',' and not layout.names_a_column()
  first_row = reader.csv.row
  written = written_rows(text)
  body = if layout.is_header(first_row) { written[1..] } else { written[..] }

  // A title, a footer or a slip can hide a table's true separator.
  if may_split_numbers and most_rows(body, at => has_comma_cell(body[at])) {
    fail Problem.would_split_table
  }

  // A list may be refused for the shape that its commas give it, which doesn't say what to mend.
  var series = read_series(edit reader, layout) catch Problem(problem) {
    is_misshapen = problem is :no_header | :which_column | :ragged_row(_)
    if is_misshapen and most_rows(body, at => is_comma_number(body[at])) {
      fail Problem.misshapen_list(problem)
    }

    fail problem
  }

  // Under a heading with a comma, a list passes for a table, as 1871,54 may really be. A file may
  // mix such rows with those of a table that has another separator, so both kinds count. The
  // whole text has been read by now, so the entries line up with `body`, as `written_rows`
  // explains.
  series.has_doubtful_commas = may_split_numbers
    and most_rows(body, at => may_be_split_number(series.entries[at]) or has_comma_cell(body[at]))

  // A space after the header's comma alone shows that it's one heading, as in "Temp, °C".
  if series.has_doubtful_commas and first_row[first_row.size - 1].starts_with(" ") {
    fail Problem.would_split_list
  }

  series
}

// The first line of each row, as it was written. The csv reader can't supply these, since it takes
// out the quotation marks and stops at the first fault, and the rule counts the rows after that
// too.
//
// If the reader accepts the text, it finds the same rows in the same order. Both skip a byte-order
// mark and empty lines, and in valid CSV, a row runs on just when it has an odd number of quotation
// marks so far.
fn written_rows(text: Str) -> List<Str> {
  var rows = List<Str>(), quotes = 0
  for line in text.lines() {
    if quotes % 2 == 0 and not line.is_empty() { rows.push(line) }
    quotes += line.bytes.count(byte => byte == '"')
  }

  rows
}

// Whether over half of the rows pass a test, which takes a row's position.
fn most_rows(rows: [Str], passes: fn(Int) -> Bool) -> Bool {
  var passed = 0
  for at in 0..rows.size {
    if passes(at) { passed += 1 }
  }

  passed > rows.size / 2
}

// Whether the text is one number with a decimal comma, such as 12,2, whatever spaces are around it.
fn is_comma_number(text: Str) -> Bool {
  (_, some(fraction)) = text.cut(',') else return false
  has_digit(fraction) and plain_spelling(unicode.trim(text)).to_float() is not none
}

// Whether cutting the line at another separator would leave such a number, as in 1871-01-01;12,2.
fn has_comma_cell(line: Str) -> Bool {
  line.find_in(other_separator_set) is not none
    and line.split_in(other_separator_set).any(cell => is_comma_number(cell))
}

// Whether the label and the value could be the two halves of such a number.
fn may_be_split_number(entry: Entry) -> Bool {
  if entry.archived.has('.') { return false }  // This settles most rows quickly.

  whole = unicode.words(entry.label).last() else return false

  // The second test leaves out a timestamp such as 18710101070000.
  is_comma_number("{whole},{entry.archived}")
    and Degrees.read(plain_spelling("{whole},0")) is not none
}
