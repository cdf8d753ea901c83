// Takes the measurements out of a field book that has been filled in, and saved as CSV. A book is
// numbered if it has a `plot` heading, and then it may be any sheet, such as a logger's.
import csv
import unicode
import ./field { Plot }
import ./typed { Mistake }

// One row of the book. No cell has been parsed, and one is none if the book has no such column.
pub data Entry {
  line: Int,
  plot: Text?,
  row: Text?,
  column: Text?,
  variety: Text?,
  measurement: Text,
}

const known_headings: List<Text> = ["plot", "row", "column", "variety", "measurement"]
const separators: List<csv.Separator> = [',', ';', '\t', '|']

// A book that isn't numbered has this word among its headings, and no list has it anywhere.
pub fn is_book(text: Str) -> Bool { is_numbered(text) or text.lower_ascii().contains("variety") }

pub fn is_numbered(text: Str) -> Bool { headings_with(text, separator_of(text)).has("plot") }

pub fn entries(text: Str) -> List<Entry> {
  read_entries(text) catch csv.ParseError(e) {
    fail Mistake { line: e.line, message: "{e.kind.message()}" }
  }
}

fn read_entries(text: Str) -> List<Entry> {
  var reader = csv.reader(text, separator_of(text))
  headings = read_headings(edit reader)
  plot = index_of("plot", headings)
  row = index_of("row", headings)
  column = index_of("column", headings)
  variety = index_of("variety", headings)
  measurement = index_of("measurement", headings) else panic("every book needs it")

  var entries = List<Entry>()
  while next_filled_row(edit reader) {
    // A cell too many may be half of a number with a decimal comma.
    if reader.row.size != headings.size {
      fail csv.ParseError { line: reader.line, kind: :wrong_cell_count }
    }

    entries.push(Entry {
      line: reader.line,
      plot: cell_at(plot, reader.row),
      row: cell_at(row, reader.row),
      column: cell_at(column, reader.row),
      variety: cell_at(variety, reader.row),
      measurement: unicode.trim(reader.row[measurement]),
    })
  }

  entries
}

fn cell_at(index: Int?, cells: [Text]) -> Text? { unicode.trim(cells[try index]) }

fn needed_headings(headings: [Text]) -> List<Text> {
  if headings.has("plot") { return ["plot", "measurement"] }
  ["row", "column", "variety", "measurement"]
}

// Goes by the known headings alone, so that nothing in an extra column can mislead it.
fn separator_of(text: Str) -> csv.Separator {
  separators.max_by(separator => {
    headings = headings_with(text, separator)
    has_all_needed = needed_headings(headings).all(needed => headings.has(needed))
    (has_all_needed, known_headings.count(known => headings.has(known)))
  }) else panic("there are separators")
}

// There are none if the first row can't be read with this separator.
fn headings_with(text: Str, separator: csv.Separator) -> List<Text> {
  var reader = csv.reader(text, separator)
  read_headings(edit reader) catch _ { [] }
}

fn read_headings(edit reader: csv.Reader) -> List<Text> {
  if not next_filled_row(edit reader) { return [] }
  reader.row.map(heading => unicode.trim(heading).lower_ascii())
}

// Passes over blank rows, since spreadsheets often save a few. Returns false at the end.
fn next_filled_row(edit reader: csv.Reader) -> Bool {
  while reader.next() {
    if not reader.row.all(cell => cell.is_blank()) { return true }
  }

  false
}

// Returns none if the book lacks this column, and doesn't need it.
fn index_of(heading: Str, headings: [Text]) -> Int? {
  if headings.count(other => other == heading) > 1 {
    fail Mistake { line: none, message: "more than one column is headed \"{heading}\"" }
  }

  index = headings.find_where(other => other == heading)
  if index is none and needed_headings(headings).any(needed => needed == heading) {
    fail Mistake { line: none, message: "no column is headed \"{heading}\"" }
  }

  index
}

// A number is digits, however many, perhaps with a point and one or more zeros after them.
spec fn number_in(cell: Text?) -> Int? {
  (digits, decimals) = (try cell).cut('.')
  if digits.is_empty() or any byte in digits.bytes { not byte.is_digit() } { return none }
  if decimals is some(zeros) and (zeros.is_empty() or any byte in zeros.bytes { byte != '0' }) {
    return none
  }

  value_of_digits(digits, 10)
}

// A row or a column may also be digits with a sign.
pub spec fn Entry.is_for(self, plot: Plot) -> Bool {
  (@row is some(row) and (number_in(@row) else parsed_int(row)) == plot.at.row)
    and (@column is some(column) and (number_in(@column) else parsed_int(column)) == plot.at.column)
    and number_in(@variety) == plot.variety
}

// This catches a book that was made from another corner or another map, or was sorted without its
// plot numbers.
pub fn Entry.check_is_for(self, plot: Plot) {
  claim succeeds == @is_for(plot)

  if (digits_in(@row) else @row)?.to_int() == plot.at.row
      and (digits_in(@column) else @column)?.to_int() == plot.at.column
      and digits_in(@variety)?.to_u64() == plot.variety {
    return
  }

  fail @mismatch(plot)
}

// A numbered sheet may have anything in these cells, such as a variety's name, apart from a number
// that isn't the plot's.
pub spec fn Entry.agrees_with(self, plot: Plot) -> Bool {
  (if number_in(@row) is some(row) { row == plot.at.row })
    and (if number_in(@column) is some(column) { column == plot.at.column })
    and (if number_in(@variety) is some(variety) { variety == plot.variety })
}

// A row's number may lead to the wrong plot, and its other cells are all that can show it.
pub fn Entry.check_agrees_with(self, plot: Plot) {
  claim succeeds == @agrees_with(plot)

  if is_other_number(@row, plot.at.row)
      or is_other_number(@column, plot.at.column)
      or is_other_number(@variety, plot.variety) {
    fail @mismatch(plot)
  }
}

// Digits that are too many for a u64 are no plot's.
fn is_other_number(cell: Text?, expected: i128) -> Bool {
  digits_in(cell) is some(digits) and not (digits.to_u64() is some(number) and number == expected)
}

// Returns none unless the cell is a whole number. A script may have saved 9 as 9.0.
fn digits_in(cell: Text?) -> Text? {
  (digits, decimals) = (try cell).cut('.')
  zeros = decimals else "0"
  is_whole = digits.bytes.all(byte => byte.is_digit()) and zeros.bytes.all(byte => byte == '0')
  if is_whole and not digits.is_empty() and not zeros.is_empty() { digits } else { none }
}

fn Entry.mismatch(self, plot: Plot) -> Mistake {
  position = [@row.map(row => "row {row}"), @column.map(column => "column {column}")]
    .filter_map(part => part)
    .join(" ")
  variety = @variety.map(variety => "variety {variety}") else ""
  written = [position, variety].filter(part => not part.is_empty()).join(", ")
  Mistake {
    line: @line,
    message: "the walk is at {plot.at}, variety {plot.variety}, but the book has {written}. "
      + "Check its order, the map, --from and --along",
  }
}
