// Takes the measurements out of a field book that has been filled in, and saved as CSV.
import csv
import unicode
import ./field { Plot }
import ./typed { Mistake }

// One row of the book. The measurement hasn't been parsed.
pub data Entry { line: Int, row: Text, column: Text, variety: Text, measurement: Text }

// A book starts with its headings, and no list of numbers has this word in it.
pub fn is_book(text: Str) -> Bool { text.trim().cut('\n').0.lower_ascii().contains("variety") }

pub fn entries(text: Str) -> List<Entry> {
  read_entries(text) catch csv.ParseError(e) {
    fail Mistake { line: e.line, message: "{e.kind.message()}" }
  }
}

fn read_entries(text: Str) -> List<Entry> {
  var reader = csv.named_reader(text, csv.guess_separator(text))
  reader.rename_columns(name => name.trim().lower_ascii())

  var entries = List<Entry>()
  while reader.next() {
    if reader.row.all(cell => cell.is_blank()) { continue }  // Spreadsheets often save a few.
    entries.push(Entry {
      line: reader.line,
      row: cell_under(reader, "row"),
      column: cell_under(reader, "column"),
      variety: cell_under(reader, "variety"),
      measurement: cell_under(reader, "measurement"),
    })
  }

  entries
}

fn cell_under(reader: csv.Reader, heading: Str) -> Text {
  cell = reader.get(heading)
    else fail Mistake { line: none, message: "no column is headed \"{heading}\"" }
  unicode.trim(cell)
}

pub spec fn Entry.is_for(self, plot: Plot) -> Bool {
  parsed_int(@row) == plot.at.row
    and parsed_int(@column) == plot.at.column
    and @variety.to_u64() == plot.variety
}

// This catches a book that was sorted, or was made from another corner or another map.
pub fn Entry.check_is_for(self, plot: Plot) {
  claim succeeds == @is_for(plot)

  if @row.to_int() == plot.at.row
      and @column.to_int() == plot.at.column
      and @variety.to_u64() == plot.variety {
    return
  }

  fail Mistake {
    line: @line,
    message: "the walk is at {plot.at}, variety {plot.variety}, but the book has row {@row} "
      + "column {@column}, variety {@variety}. Check its order, the map, --from and --along",
  }
}
