// Takes the measurements out of a field book that has been filled in, and saved as CSV.
import csv
import unicode
import ./field { Plot }
import ./typed { Mistake }

// One row of the book. The measurement hasn't been parsed.
pub data Entry { line: Int, row: Text, column: Text, variety: Text, measurement: Text }

const needed_headings: List<Text> = ["row", "column", "variety", "measurement"]
const separators: List<csv.Separator> = [',', ';', '\t', '|']

// A book has this word among its headings, and no list of numbers has it anywhere.
pub fn is_book(text: Str) -> Bool { text.lower_ascii().contains("variety") }

pub fn entries(text: Str) -> List<Entry> {
  read_entries(text) catch csv.ParseError(e) {
    fail Mistake { line: e.line, message: "{e.kind.message()}" }
  }
}

fn read_entries(text: Str) -> List<Entry> {
  var reader = csv.reader(text, separator_of(text))
  headings = read_headings(edit reader)
  row = index_of("row", headings)
  column = index_of("column", headings)
  variety = index_of("variety", headings)
  measurement = index_of("measurement", headings)

  var entries = List<Entry>()
  while next_filled_row(edit reader) {
    // A cell too many may be half of a number with a decimal comma.
    if reader.row.size != headings.size {
      fail csv.ParseError { line: reader.line, kind: :wrong_cell_count }
    }

    entries.push(Entry {
      line: reader.line,
      row: unicode.trim(reader.row[row]),
      column: unicode.trim(reader.row[column]),
      variety: unicode.trim(reader.row[variety]),
      measurement: unicode.trim(reader.row[measurement]),
    })
  }

  entries
}

// Goes by the needed headings alone, so that nothing in an extra column can mislead it.
fn separator_of(text: Str) -> csv.Separator {
  separators.max_by(separator => {
    var reader = csv.reader(text, separator)
    headings = read_headings(edit reader) catch _ { return 0 }
    needed_headings.count(needed => headings.has(needed))
  }) else panic("there are separators")
}

fn read_headings(edit reader: csv.Reader) -> List<Text> {
  if not next_filled_row(edit reader) { return [] }
  reader.row.map(heading => heading.trim().lower_ascii())
}

// Passes over blank rows, since spreadsheets often save a few. Returns false at the end.
fn next_filled_row(edit reader: csv.Reader) -> Bool {
  while reader.next() {
    if not reader.row.all(cell => cell.is_blank()) { return true }
  }

  false
}

fn index_of(heading: Str, headings: [Text]) -> Int {
  if headings.count(other => other == heading) > 1 {
    fail Mistake { line: none, message: "more than one column is headed \"{heading}\"" }
  }

  headings.find_where(other => other == heading)
    else fail Mistake { line: none, message: "no column is headed \"{heading}\"" }
}

pub spec fn Entry.is_for(self, plot: Plot) -> Bool {
  parsed_int(@row) == plot.at.row
    and parsed_int(@column) == plot.at.column
    and @variety.to_u64() == plot.variety
}

// This catches a book that was sorted, or was made from another corner or another map.
pub fn Entry.check_is_for(self, plot: Plot) {
  claim succeeds == @is_for(plot)

  if @row.to_int() == plot.at.row
      and @column.to_int() == plot.at.column
      and @variety.to_u64() == plot.variety {
    return
  }

  fail Mistake {
    line: @line,
    message: "the walk is at {plot.at}, variety {plot.variety}, but the book has row {@row} "
      + "column {@column}, variety {@variety}. Check its order, the map, --from and --along",
  }
}
