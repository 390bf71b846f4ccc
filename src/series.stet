// Reads a series from CSV. Every row becomes an entry, which keeps its value as it was written.

part decimal_commas

import csv
import unicode
import ./scales { Degrees, Temperature }

pub data Entry {
  line: Int,
  label: Text,     // usually a date
  archived: Text,  // the cell, untouched
  content: Content,
}

pub data Series {
  entries: List<Entry> = [],
  doubtful_header: Entry? = none,     // a first row that was taken for a header, but may be a value
  has_doubtful_commas: Bool = false,  // they were taken for separators, but may be decimal commas
  joined_lines: List<Int> = [],       // where a row begins that runs on, and so may hide other rows
}

pub type Content = missing | number(Temperature) | flawed(Flaw)

// Why a value fits no history.
pub table Flaw        | reason: Str {
  not_a_number        | "not a number"
  too_many_digits     | "more digits than a history can give"
  below_absolute_zero | "below absolute zero"
  unreachable         | "no history produces it"
}

pub data Layout {
  column: Text? = none,      // the column of values
  labels: List<Text> = [],   // the columns that name a row
  missing: List<Text> = [],  // what the archive writes where it has no value
}

pub type Problem =
  | no_header
  | which_column
  | only_labels
  | unknown_column(Text)
  | repeated_column(Text)
  | ragged_row(line: Int)
  | ditto_mark(line: Int)
  | would_split_table        // most rows have another separator, and a cell with a decimal comma
  | would_split_list         // most rows end in a number with a decimal comma, under one heading
  | misshapen_list(Problem)  // a fault in the header or a row's length that decimal commas explain

Problem is Shown {
  fn text(self) -> LogLine {
    match self {
      :no_header => "the first line has to name the columns. If it does, give --column"
      :which_column => "there are more than two columns, so name the values' with --column"
      :only_labels => "every column is a label, so name the values' with --column"
      :unknown_column(name) => "no column is called {name}"
      :repeated_column(name) => "more than one column is called {name}"
      :ragged_row(line) => "line {line} doesn't have as many cells as the first line"
      :ditto_mark(line) =>
        "line {line} has a lone quotation mark, which would join it to later lines"
      :would_split_table => "the commas look like decimal commas, so name each column on the first line, and use one separator on every line. If the commas separate columns, give --column"
      :would_split_list => "the commas look like decimal commas, so write points. If they separate columns, give --column"
      :misshapen_list(problem) => "{problem}. If the commas are decimal commas, write points"
    }
  }
}

// A user who names a column has seen the header, so there's no doubt about the layout.
fn Layout.names_a_column(self) -> Bool { @column is not none or not @labels.is_empty() }

// Transcriptions often have a decimal comma, or a printer's minus sign.
fn plain_spelling(cell: Str) -> Text { cell.trim().replace(",", ".").replace("\u{2212}", "-") }

fn Layout.means_missing(self, cell: Str) -> Bool {
  text = plain_spelling(cell)
  number = Degrees.read(text)
  text.lower_ascii() is "" | "na" | "nan" or @missing.any(marker => {
    plain = plain_spelling(marker)
    plain == text or (number is not none and Degrees.read(plain) == number)
  })
}

fn Layout.content_of(self, cell: Str) -> Content {
  // A number is read exactly, and only a blank or a marker counts as missing.
  claim if result is :number(value) { Degrees.read(plain_spelling(cell)) == value }
  claim (result is :missing) == @means_missing(cell)

  if @means_missing(cell) { return :missing }

  text = plain_spelling(cell)
  if Degrees.read(text) is some(degrees) and Temperature.of(degrees) is some(value) {
    return :number(value)
  }

  is_numeral = has_digit(text) and text.to_float() is not none
  :flawed(if is_numeral { :too_many_digits } else { :not_a_number })
}

fn has_digit(cell: [u8]) -> Bool { cell.any(byte => byte.is_digit()) }

fn digits_in(cell: Str) -> Int { cell.bytes.count(byte => byte.is_digit()) }

fn letters_in(cell: Str) -> Int { cell.char_list().count(char => unicode.is_letter(char)) }

// A first row that looks like data is never taken for a header, which would lose its value. A
// damaged value such as l2.2 or ? looks like no number, so a header has to look like a name.
fn Layout.is_header(self, row: [Text]) -> Bool {
  if @column is not none { return true }

  name = row[row.size - 1]
  if @means_missing(name) or row.any(cell => begins_as_number(cell)) { return false }

  // A table has to have a header, so it gets the benefit of the doubt for a name such as t2m.
  letters_in(name) > digits_in(name) and (row.size > 1 or digits_in(name) == 0)
}

// Nothing tells a heading from a value such as "illegible", or t2m from a misread lO.2. But a row
// with no digits is unlike the dated rows below it.
fn is_plainly_header(row: [Text], below: [Entry]) -> Bool {
  row.size > 1
    and not has_digit(row[0])
    and not has_digit(row[row.size - 1])
    and below.size > 0
    and has_digit(below[0].label)
}

fn begins_as_number(cell: Str) -> Bool {
  plain_spelling(cell).trim_chars(ascii_set("+-.")).get(0) is some(byte) and byte.is_digit()
}

fn find_column(header: [Text], name: Str) -> Int {
  if header.count(cell => cell.trim() == name) > 1 { fail Problem.repeated_column(name) }

  header.find_where(cell => cell.trim() == name) else fail Problem.unknown_column(name)
}

type Columns { count: Int, value: Int, labels: List<Int> }

fn Layout.columns(self, first_row: [Text]) -> Columns {
  count = first_row.size
  if count > 1 and not @is_header(first_row) { fail Problem.no_header }
  if count > 2 and @column is none { fail Problem.which_column }

  value = if @column is some(name) {
    find_column(first_row, name)
  } else {
    first_row.find_last_where(cell => not @labels.any(name => cell.trim() == name))
      else fail Problem.only_labels
  }

  var labels = @labels.map(name => find_column(first_row, name))
  if labels.is_empty() and value != 0 { labels.push(0) }

  Columns { count, value, labels }
}

fn Layout.entry(self, columns: Columns, row: [Text], line: Int) -> Entry {
  if row.size != columns.count { fail Problem.ragged_row(line) }

  label = columns.labels.map(at => row[at].trim()).join(" ")
  Entry { line, label, archived: row[columns.value], content: @content_of(row[columns.value]) }
}

// A csv reader that looks out for rows that run over several lines.
type RowReader { csv: csv.Reader, separator: csv.Separator, joined_lines: List<Int> = [] }
  claim not @csv.is_exact()  // So it skips empty lines.

// A quoted cell may have line breaks, but so does all that lies between two stray quotation marks.
// If the first mark is a cell by itself, it's a ditto mark.
fn RowReader.next(edit self) -> Bool {
  if not @csv.next() { return false }

  line = @csv.line
  for cell in @csv.row {
    if not cell.has('\n') { continue }

    start = cell.trim_chars(" ")[0]
    if start == @separator or start is '\r' | '\n' { fail Problem.ditto_mark(line) }
    if @joined_lines.last() != line { @joined_lines.push(line) }
  }

  true
}

// A file's rows, as the csv package defines them. A cell is its bytes.
spec fn rows_of(text: Str) -> List<List<List<u8>>> {
  csv.table_of(csv.without_bom(text, true), separator_of(text))
}

spec fn RowReader.rows_left(self) -> List<List<List<u8>>> {
  csv.table_of(@csv.remaining(), @csv.separator_byte())
}

spec fn is_label(heading: [u8], layout: Layout) -> Bool {
  any name in layout.labels { heading.trim() == name.bytes }
}

// It's the one that the user named, or else the last that they didn't call a label.
spec fn is_value_column(column: Int, first_row: [List<u8>], layout: Layout) -> Bool {
  0 <= column < first_row.size
    and if layout.column is some(name) {
      first_row[column].trim() == name.bytes
    } else {
      not is_label(first_row[column], layout)
        and every later in column + 1..first_row.size { is_label(first_row[later], layout) }
    }
}

// There's an entry for each row, in order, which has that row's cell in this column.
spec fn are_copied(entries: [Entry], rows: [List<List<u8>>], column: Int) -> Bool {
  entries.size == rows.size and every at, entry in entries {
    0 <= column < rows[at].size and entry.archived.bytes == rows[at][column]
  }
}

pub fn parse(text: Str, layout: Layout) -> Series {
  spec rows = rows_of(text)

  // Every row becomes an entry with its value untouched, except that the first may be a header.
  claim if succeeds { rows.size - 1 <= result.entries.size <= rows.size }
  claim if succeeds and rows.size > 0 {
    any column in 0..rows[0].size {
      is_value_column(column, rows[0], layout)
        and are_copied(result.entries, rows[rows.size - result.entries.size..], column)
    }
  }

  claim if succeeds {
    every entry in result.entries { entry.content == layout.content_of(entry.archived) }
  }

  // Unless the user named a column, a list's first line is a value if it has a digit. And a header
  // is reported, unless it's a table's and has no digit, though the label below it has.
  claim if succeeds
      and result.entries.size < rows.size
      and layout.column is none
      and layout.labels.is_empty() {
    heading = rows[0][rows[0].size - 1]
    is_reported = result.doubtful_header is some(row) and row.archived.bytes == heading
    if rows[0].size == 1 {
      not has_digit(heading) and is_reported
    } else {
      is_reported
        or (not has_digit(rows[0][0])
          and not has_digit(heading)
          and result.entries.size > 0
          and has_digit(result.entries[0].label))
    }
  }

  separator = separator_of(text)
  var reader = RowReader { csv: csv.reader(text, separator), separator }
  if not reader.next() { return Series {} }

  read_checking_commas(text, edit reader, layout)
}

// Takes a reader that's on the first row, and reads that and all the rest.
fn read_series(edit reader: RowReader, layout: Layout) -> Series {
  spec rows = [reader.csv.row.map(cell => copy cell.bytes)] + reader.rows_left()
  first_row = reader.csv.row
  has_header = layout.is_header(first_row)
  columns = layout.columns(first_row)
  first = layout.entry(columns, first_row, reader.csv.line)
  var series = Series {}
  if not has_header { series.entries.push(first) }

  spec skipped = 1 - series.entries.size
  while reader.next() {
    invariant 1 <= skipped + series.entries.size <= rows.size
    invariant rows[skipped + series.entries.size..] == reader.rows_left()
    invariant are_copied(
      series.entries,
      rows[skipped..skipped + series.entries.size],
      columns.value,
    )

    series.entries.push(layout.entry(columns, reader.csv.row, reader.csv.line))
  }

  if has_header
      and not layout.names_a_column()
      and not is_plainly_header(first_row, series.entries) {
    series.doubtful_header = first
  }

  series.joined_lines = reader.joined_lines
  series
}
