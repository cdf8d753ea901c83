// Tells the three forms of a file of measurements apart. Two are sheets, which have headings and
// are saved as CSV, and this takes out their rows.
import csv
import unicode
import ./field { Plot }
import ./typed { Mistake }

// A numbered sheet has a `plot` heading. It may be a logger's, or the book filled in.
pub type Form = plain_list | unnumbered_book(List<Entry>) | numbered_sheet(List<NumberedEntry>)

// One row of a sheet. No cell has been parsed, and one is none if the sheet has no such column.
pub data Entry { line: Int, row: Text?, column: Text?, variety: Text?, measurement: Text }

// `plot` is the row's cell under that heading.
pub data NumberedEntry { plot: Text, entry: Entry }

// Which of a row's cells is under each heading.
data Columns { plot: Int?, row: Int?, column: Int?, variety: Int?, measurement: Int }

const known_headings: List<Text> = ["plot", "row", "column", "variety", "measurement"]
const separators: List<csv.Separator> = [',', ';', '\t', '|']

pub fn form_of(text: Str) -> Form {
  // Only a sheet can be refused for its CSV, and no sheet is taken for a list.
  claim (succeeds and result is :plain_list) == not is_sheet(text, separator_of(text))

  separator = separator_of(text)
  if not is_sheet(text, separator) { return :plain_list }
  read_sheet(text, separator) catch csv.ParseError(e) {
    fail Mistake { line: e.line, message: "{e.kind.message()}" }
  }
}

// A book with no `plot` heading has "variety" among its headings, and no list has it anywhere.
fn is_sheet(text: Str, separator: csv.Separator) -> Bool {
  headings_with(text, separator).has("plot") or text.lower_ascii().contains("variety")
}

fn read_sheet(text: Str, separator: csv.Separator) -> Form {
  var reader = csv.reader(text, separator)
  headings = read_headings(edit reader)
  columns = find_columns(headings)
  if columns.plot is some(plot) {
    :numbered_sheet(read_rows(edit reader, headings.size, (line, cells) => NumberedEntry {
      plot: unicode.trim(cells[plot]),
      entry: columns.entry(line, cells),
    }))
  } else {
    :unnumbered_book(
      read_rows(edit reader, headings.size, (line, cells) => columns.entry(line, cells))
    )
  }
}

fn read_rows<T: Owned>(
  edit reader: csv.Reader,
  width: Int,
  read_row: fn(Int, [Text]) -> T,
) -> List<T> {
  var rows = List<T>()
  while next_filled_row(edit reader) {
    // A cell too many may be half of a number with a decimal comma.
    if reader.row.size != width {
      fail csv.ParseError { line: reader.line, kind: :wrong_cell_count }
    }

    rows.push(read_row(reader.line, reader.row))
  }

  rows
}

fn Columns.entry(self, line: Int, cells: [Text]) -> Entry {
  Entry {
    line,
    row: cell_at(@row, cells),
    column: cell_at(@column, cells),
    variety: cell_at(@variety, cells),
    measurement: unicode.trim(cells[@measurement]),
  }
}

fn cell_at(index: Int?, cells: [Text]) -> Text? { unicode.trim(cells[try index]) }

fn needed_headings(headings: [Text]) -> List<Text> {
  if headings.has("plot") { return ["plot", "measurement"] }
  ["row", "column", "variety", "measurement"]
}

// Goes by the known headings alone, so that nothing in an extra column can mislead it.
fn separator_of(text: Str) -> csv.Separator {
  separators.max_by(separator => {
    headings = headings_with(text, separator)
    has_all_needed = needed_headings(headings).all(needed => headings.has(needed))
    (has_all_needed, known_headings.count(known => headings.has(known)))
  }) else panic("there are separators")
}

// There are none if the first row can't be read with this separator.
fn headings_with(text: Str, separator: csv.Separator) -> List<Text> {
  var reader = csv.reader(text, separator)
  read_headings(edit reader) catch _ { [] }
}

fn read_headings(edit reader: csv.Reader) -> List<Text> {
  if not next_filled_row(edit reader) { return [] }
  reader.row.map(heading => unicode.trim(heading).lower_ascii())
}

// Passes over blank rows, since spreadsheets often save a few. Returns false at the end.
fn next_filled_row(edit reader: csv.Reader) -> Bool {
  while reader.next() {
    if not reader.row.all(cell => cell.is_blank()) { return true }
  }

  false
}

fn find_columns(headings: [Text]) -> Columns {
  Columns {
    plot: index_of("plot", headings),
    row: index_of("row", headings),
    column: index_of("column", headings),
    variety: index_of("variety", headings),
    measurement: index_of("measurement", headings) else panic("every sheet needs it"),
  }
}

// Returns none if the sheet lacks this column, and doesn't need it.
fn index_of(heading: Str, headings: [Text]) -> Int? {
  if headings.count(other => other == heading) > 1 {
    fail Mistake { line: none, message: "more than one column is headed \"{heading}\"" }
  }

  index = headings.find_where(other => other == heading)
  if index is none and needed_headings(headings).any(needed => needed == heading) {
    fail Mistake { line: none, message: "no column is headed \"{heading}\"" }
  }

  index
}

// A number is digits, however many, perhaps with a point and one or more zeros after them.
spec fn number_in(cell: Text?) -> Int? {
  (digits, decimals) = (try cell).cut('.')
  if digits.is_empty() or any byte in digits.bytes { not byte.is_digit() } { return none }
  if decimals is some(zeros) and (zeros.is_empty() or any byte in zeros.bytes { byte != '0' }) {
    return none
  }

  value_of_digits(digits, 10)
}

// A row or a column may also be digits with a sign.
pub spec fn Entry.is_for(self, plot: Plot) -> Bool {
  (@row is some(row) and (number_in(@row) else parsed_int(row)) == plot.at.row)
    and (@column is some(column) and (number_in(@column) else parsed_int(column)) == plot.at.column)
    and number_in(@variety) == plot.variety
}

// This catches a book that was made from another corner or another map, or was sorted without its
// plot numbers.
pub fn Entry.check_is_for(self, plot: Plot) {
  claim succeeds == @is_for(plot)

  if (digits_in(@row) else @row)?.to_int() == plot.at.row
      and (digits_in(@column) else @column)?.to_int() == plot.at.column
      and digits_in(@variety)?.to_u64() == plot.variety {
    return
  }

  fail @mismatch(plot)
}

// A numbered sheet may have anything in these cells, such as a variety's name, apart from a number
// that isn't the plot's.
pub spec fn Entry.agrees_with(self, plot: Plot) -> Bool {
  (if number_in(@row) is some(row) { row == plot.at.row })
    and (if number_in(@column) is some(column) { column == plot.at.column })
    and (if number_in(@variety) is some(variety) { variety == plot.variety })
}

// A row's number may lead to the wrong plot, and its other cells are all that can show it.
pub fn Entry.check_agrees_with(self, plot: Plot) {
  claim succeeds == @agrees_with(plot)

  if is_other_number(@row, plot.at.row)
      or is_other_number(@column, plot.at.column)
      or is_other_number(@variety, plot.variety) {
    fail @mismatch(plot)
  }
}

// Digits that are too many for a u64 are no plot's.
fn is_other_number(cell: Text?, expected: i128) -> Bool {
  digits_in(cell) is some(digits) and not (digits.to_u64() is some(number) and number == expected)
}

// Returns none unless the cell is a whole number. A script may have saved 9 as 9.0.
fn digits_in(cell: Text?) -> Text? {
  (digits, decimals) = (try cell).cut('.')
  zeros = decimals else "0"
  is_whole = digits.bytes.all(byte => byte.is_digit()) and zeros.bytes.all(byte => byte == '0')
  if is_whole and not digits.is_empty() and not zeros.is_empty() { digits } else { none }
}

fn Entry.mismatch(self, plot: Plot) -> Mistake {
  position = [@row.map(row => "row {row}"), @column.map(column => "column {column}")]
    .filter_map(part => part)
    .join(" ")
  variety = @variety.map(variety => "variety {variety}") else ""
  written = [position, variety].filter(part => not part.is_empty()).join(", ")
  Mistake {
    line: @line,
    message: "the walk is at {plot.at}, variety {plot.variety}, but the book has {written}. "
      + "Check its order, the map, --from and --along",
  }
}
