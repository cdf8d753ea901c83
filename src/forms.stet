// Tells the three forms of a file of measurements apart. Two are sheets, which have headings and
// are saved as CSV, and this takes out their rows.
import csv
import unicode
import ./entry { Entry, NumberedEntry }
import ./typed { Mistake }

// A numbered sheet has a `plot` heading. It may be a logger's, or the book filled in.
pub type Form = plain_list | unnumbered_book(List<Entry>) | numbered_sheet(List<NumberedEntry>)

// Which of a row's cells is under each heading.
data Columns { plot: Int?, row: Int?, column: Int?, variety: Int?, measurement: Int }

const known_headings: List<Text> = ["plot", "row", "column", "variety", "measurement"]
const separators: List<csv.Separator> = [',', ';', '\t', '|']

pub fn form_of(text: Str) -> Form {
  // Only a sheet can be refused for its CSV, and no sheet is taken for a list.
  claim (succeeds and result is :plain_list) == not is_sheet(text, separator_of(text))

  separator = separator_of(text)
  if not is_sheet(text, separator) { return :plain_list }
  read_sheet(text, separator) catch csv.ParseError(e) {
    fail Mistake { line: e.line, message: "{e.kind.message()}" }
  }
}

// A book with no `plot` heading has "variety" among its headings, and no list has it anywhere.
fn is_sheet(text: Str, separator: csv.Separator) -> Bool {
  headings_with(text, separator).has("plot") or text.lower_ascii().contains("variety")
}

fn read_sheet(text: Str, separator: csv.Separator) -> Form {
  var reader = csv.reader(text, separator)
  headings = read_headings(edit reader)
  columns = find_columns(headings)
  if columns.plot is some(plot) {
    :numbered_sheet(read_rows(edit reader, headings.size, (line, cells) => NumberedEntry {
      plot: unicode.trim(cells[plot]),
      entry: columns.entry(line, cells),
    }))
  } else {
    :unnumbered_book(
      read_rows(edit reader, headings.size, (line, cells) => columns.entry(line, cells))
    )
  }
}

fn read_rows<T: Owned>(
  edit reader: csv.Reader,
  width: Int,
  read_row: fn(Int, [Text]) -> T,
) -> List<T> {
  var rows = List<T>()
  while next_filled_row(edit reader) {
    // A cell too many may be half of a number with a decimal comma.
    if reader.row.size != width {
      fail csv.ParseError { line: reader.line, kind: :wrong_cell_count }
    }

    rows.push(read_row(reader.line, reader.row))
  }

  rows
}

fn Columns.entry(self, line: Int, cells: [Text]) -> Entry {
  Entry {
    line,
    row: cell_at(@row, cells),
    column: cell_at(@column, cells),
    variety: cell_at(@variety, cells),
    measurement: unicode.trim(cells[@measurement]),
  }
}

fn cell_at(index: Int?, cells: [Text]) -> Text? { unicode.trim(cells[try index]) }

fn needed_headings(headings: [Text]) -> List<Text> {
  if headings.has("plot") { return ["plot", "measurement"] }
  ["row", "column", "variety", "measurement"]
}

// Goes by the known headings alone, so that nothing in an extra column can mislead it.
fn separator_of(text: Str) -> csv.Separator {
  separators.max_by(separator => {
    headings = headings_with(text, separator)
    has_all_needed = needed_headings(headings).all(needed => headings.has(needed))
    (has_all_needed, known_headings.count(known => headings.has(known)))
  }) else panic("there are separators")
}

// There are none if the first row can't be read with this separator.
fn headings_with(text: Str, separator: csv.Separator) -> List<Text> {
  var reader = csv.reader(text, separator)
  read_headings(edit reader) catch _ { [] }
}

fn read_headings(edit reader: csv.Reader) -> List<Text> {
  if not next_filled_row(edit reader) { return [] }
  reader.row.map(heading => unicode.trim(heading).lower_ascii())
}

// Passes over blank rows, since spreadsheets often save a few. Returns false at the end.
fn next_filled_row(edit reader: csv.Reader) -> Bool {
  while reader.next() {
    if not reader.row.all(cell => cell.is_blank()) { return true }
  }

  false
}

fn find_columns(headings: [Text]) -> Columns {
  Columns {
    plot: index_of("plot", headings),
    row: index_of("row", headings),
    column: index_of("column", headings),
    variety: index_of("variety", headings),
    measurement: index_of("measurement", headings) else panic("every sheet needs it"),
  }
}

// Returns none if the sheet lacks this column, and doesn't need it.
fn index_of(heading: Str, headings: [Text]) -> Int? {
  if headings.count(other => other == heading) > 1 {
    fail Mistake { line: none, message: "more than one column is headed \"{heading}\"" }
  }

  index = headings.find_where(other => other == heading)
  if index is none and needed_headings(headings).any(needed => needed == heading) {
    fail Mistake { line: none, message: "no column is headed \"{heading}\"" }
  }

  index
}
