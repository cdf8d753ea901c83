// A row of a sheet, and whether its cells under `row`, `column` and `variety` match a plot.
import ./field { Plot }
import ./typed { Mistake }

// No cell has been parsed, and one is none if the sheet has no such column.
pub data Entry { line: Int, row: Text?, column: Text?, variety: Text?, measurement: Text }

// `plot` is the row's cell under that heading.
pub data NumberedEntry { plot: Text, entry: Entry }

// A number is digits, however many, perhaps with a point and one or more zeros after them.
spec fn number_in(cell: Text?) -> Int? {
  (digits, decimals) = (try cell).cut('.')
  if digits.is_empty() or any byte in digits.bytes { not byte.is_digit() } { return none }
  if decimals is some(zeros) and (zeros.is_empty() or any byte in zeros.bytes { byte != '0' }) {
    return none
  }

  value_of_digits(digits, 10)
}

// Each cell is the plot's number. A row or a column may also be digits with a sign.
pub spec fn Entry.is_strict_match(self, plot: Plot) -> Bool {
  (@row is some(row) and (number_in(@row) else parsed_int(row)) == plot.at.row)
    and (@column is some(column) and (number_in(@column) else parsed_int(column)) == plot.at.column)
    and number_in(@variety) == plot.variety
}

// A cell may hold anything, such as a variety's name, apart from a number that isn't the plot's.
pub spec fn Entry.is_lenient_match(self, plot: Plot) -> Bool {
  (if number_in(@row) is some(row) { row == plot.at.row })
    and (if number_in(@column) is some(column) { column == plot.at.column })
    and (if number_in(@variety) is some(variety) { variety == plot.variety })
}

// This is for a book with no plot numbers. It catches one that was sorted, or was made from another
// corner or another map.
pub fn Entry.check_strict_match(self, plot: Plot) {
  claim succeeds == @is_strict_match(plot)

  if @compare_cells(plot) is not [:same | :same_but_signed, :same | :same_but_signed, :same] {
    fail @mismatch(plot)
  }
}

// This is for a numbered sheet. A row's number may lead to the wrong plot, and its other cells are
// all that can show it.
pub fn Entry.check_lenient_match(self, plot: Plot) {
  claim succeeds == @is_lenient_match(plot)

  if @compare_cells(plot).has(:other_number) { fail @mismatch(plot) }
}

// How a cell compares with the number that its plot has.
type Verdict = same | same_but_signed | other_number | no_number

fn Entry.compare_cells(self, plot: Plot) -> [Verdict; 3] {
  [
    compare_cell(@row, plot.at.row),
    compare_cell(@column, plot.at.column),
    compare_cell(@variety, plot.variety),
  ]
}

fn compare_cell(cell: Text?, expected: i128) -> Verdict {
  if digits_in(cell) is some(digits) {
    // Digits that are too many for a u64 are no plot's.
    if digits.to_u64() is some(number) and number == expected { :same } else { :other_number }
  } else if cell?.to_int() is some(signed) and signed == expected {
    :same_but_signed
  } else {
    :no_number
  }
}

// Returns none unless the cell is a whole number. A script may have saved 9 as 9.0.
fn digits_in(cell: Text?) -> Text? {
  (digits, decimals) = (try cell).cut('.')
  zeros = decimals else "0"
  is_whole = digits.bytes.all(byte => byte.is_digit()) and zeros.bytes.all(byte => byte == '0')
  if is_whole and not digits.is_empty() and not zeros.is_empty() { digits } else { none }
}

fn Entry.mismatch(self, plot: Plot) -> Mistake {
  position = [@row.map(row => "row {row}"), @column.map(column => "column {column}")]
    .filter_map(part => part)
    .join(" ")
  variety = @variety.map(variety => "variety {variety}") else ""
  written = [position, variety].filter(part => not part.is_empty()).join(", ")
  Mistake {
    line: @line,
    message: "the walk is at {plot.at}, variety {plot.variety}, but the book has {written}. "
      + "Check its order, the map, --from and --along",
  }
}
