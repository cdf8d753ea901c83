import ./field_map

const three_plots = "7 | 8 9"

// Lists each reading as VARIETY=VALUE, or gives the reason for a refusal.
fn outcome(text: Str) -> Text {
  readings = parse(text, field_map.parse(three_plots).field.plots()) catch mistake {
    return "{mistake}"
  }

  readings
    .map(reading => {
      value = reading.value.map(value => value.text().without_trailing_zeros()) else "lost"
      "{reading.plot.variety}={value}"
    })
    .join(" ")
}

test "a path takes no measurement, and a lost plot takes an NA" {
  expect outcome("4.5\n\n-2\t0\n") == "7=4.5 8=-2 9=0"
  expect outcome("NA 1.5e3 na") == "7=lost 8=1500 9=lost"
}

test "too few or too many are refused" {
  advice = "Each plot needs one, or NA if it was lost"
  expect outcome("") == "0 measurements for 3 plots. {advice}"
  expect outcome("1\n\n3") == "2 measurements for 3 plots. {advice}"
  expect outcome("1 NA 2 3") == "4 measurements for 3 plots. {advice}"
}

test "a typo is refused, and not skipped" {
  word = each("4,5", "4.5.1", "12kg", "#N/A", "-", ".", "1000000000", "0.1234567891")
  expect outcome("1\n{word}\n3")
    == "line 2: \"{word}\" isn't NA, or a number with at most 9 digits on each side of its point"
}

const book = """
  plot,row,column,repeat,variety,check,measurement
  1,1,1,,7,no,4.5
  2,1,3,,8,no,NA
  3,1,4,,9,no, 6
  """

test "a filled-in book is read, however a spreadsheet saved it" {
  expect outcome(book.replace(",", each(",", ";", "\t", "|"))) == "7=4.5 8=lost 9=6"
  expect outcome("\n{book}\n,,,,,,\n\n") == "7=4.5 8=lost 9=6"
}

test "a book's columns are found by their headings" {
  expect outcome(
    "Notes,\"Measurement\",Variety,Row,Column\n\"wet, late\",1,7,1,1\n,2,8,1,3\n,3,9,1,4"
  ) == "7=1 8=2 9=3"
  expect outcome(book.replace("measurement", "yield")) == `no column is headed "measurement"`
}

// The book with more columns in front, which have these headings and the same cells in every row.
fn with_extra_columns(headings: Str, cells: Str) -> Text {
  "{headings}," + book.replace("\n", "\n{cells},")
}

test "an extra column may have any heading" {
  headings = each("notes,notes", "Check,Plot", "\"date\nsown\",notes")
  expect outcome(with_extra_columns(headings, "a,b")) == "7=4.5 8=lost 9=6"
}

test "a needed heading can't be on two columns" {
  heading = each("row", "column", "variety", "measurement")
  expect outcome(with_extra_columns(" {heading.upper_ascii()}", "1"))
    == "more than one column is headed \"{heading}\""
}

test "a row has to have a cell for each heading" {
  text = "\n,,\n" + book.replace("no,NA", each("no", "no,4,5", "no,4,"))
  expect outcome(text) == "line 5: a row has a different number of cells than the header"
}

test "commas in a heading don't hide that a book has tabs" {
  headings = "row\tcolumn\tvariety\tmeasurement\trust, smut, bunt, mildew, scab, blight"
  expect outcome("{headings}\n1\t1\t7\t1\t0, 1\n1\t3\t8\t2\t0, 1\n1\t4\t9\t3\t0, 1")
    == "7=1 8=2 9=3"
}

test "a blank row is passed over, above the headings too" {
  blank = each(",,,,,,", ",,", " ")
  expect outcome(each("{blank}\n{book}", "{book}\n{blank}\n")) == "7=4.5 8=lost 9=6"
}

test "a book with a row too few or too many is refused" {
  expect outcome(book.replace("2,1,3,,8,no,NA\n", "")).starts_with("2 measurements for 3 plots")
  expect outcome("{book}\n4,1,5,,9,no,1").starts_with("4 measurements for 3 plots")
}

test "an empty cell or a decimal comma is refused" {
  expect outcome(book.replace("NA", ""))
    == "line 3: the measurement is empty. Write NA if the plot was lost"
  expect outcome(book.replace("4.5", "4,5")).starts_with("line 2: ")
  expect outcome(book.replace("4.5", `"4,5"`)).starts_with(`line 2: "4,5" isn't NA`)
}

test "a book for another walk or another map is refused" {
  (row, column, variety) = each((2, 3, 8), (1, 2, 8), (1, 3, 9))
  expect outcome(book.replace("2,1,3,,8", "2,{row},{column},,{variety}"))
    == "line 3: the walk is at row 1 column 3, variety 8, but the book has row {row} "
      + "column {column}, variety {variety}. Check its order, the map, --from and --along"
}

// Some of these plots differ only in their row, and some only in their column.
const similar_plots = "7 7 8\n7 | 8"

type FewRows = Int where 0 <= it <= 4
type Slip = swap(FewRows, FewRows) | drop(FewRows) | add(FewRows) | overwrite(FewRows, FewRows)
type FewSlips = List<Slip> where it.size <= 3

// Which of the five plots each row of a book is for, after these slips in a spreadsheet.
fn order_after(slips: [Slip]) -> List<Int> {
  var order: List<Int> = [0, 1, 2, 3, 4]
  for slip in slips {
    size = order.size
    match slip {
      :swap(a, b) => order.swap(a % size, b % size)
      :drop(row) => _ = order.remove(row % size)
      :add(plot) => order.push(plot)
      :overwrite(row, plot) => order[row % size] = plot
    }
  }

  order
}

table Separator | text: Str {
  comma         | ","
  semicolon     | ";"
  tab           | "\t"
}

// How a spreadsheet saved the book. Its columns are rotated to start at `first_column`.
data Saving { separator: Separator, first_column: FewRows, blank_before: FewRows? }

fn Saving.line(self, cells: [Text]) -> Text {
  (cells[@first_column..] + cells[..@first_column]).join(@separator.text) + "\n"
}

test "a book is accepted only while its rows are the walk's" (
  slips: FewSlips,
  values: [Measurement?; 5],
  saving: Saving,
) {
  walk = field_map.parse(similar_plots).field.plots()
  order = order_after(slips)
  var text = saving.line(["row", "column", "variety", "measurement", "notes"])
  for row, turn in order {
    if saving.blank_before is some(blank) and blank == row {
      text += saving.line(["", "", "", "", ""])
    }

    plot = walk[turn]
    value = values[turn].map(value => value.text()) else "NA"
    text += saving.line(["{plot.at.row}", "{plot.at.column}", "{plot.variety}", value, `"a, b; c"`])
  }

  if order == [0, 1, 2, 3, 4] {
    expect parse(text, walk) == List.filled_by(5, i => Reading { plot: walk[i], value: values[i] })
  } else {
    reason = if order.size == 5 { "the walk is at" } else { "{order.size} measurements for 5" }
    expect refusal(text, walk).starts_with(reason)
  }
}

fn refusal(text: Str, walk: [Plot]) -> Text {
  _ = parse(text, walk) catch mistake { return mistake.message }
  "accepted"
}

test "a row that's only partly filled in isn't passed over" {
  expect outcome("{book}\n,,,,,,5").starts_with("4 measurements for 3 plots")
  expect outcome("{book}\n,,,,,,\n4,1,5,,9,no,1").starts_with("4 measurements for 3 plots")
  expect outcome("{book}\n4,1,5,,9,no,").starts_with("line 5: the measurement is empty")
}

// What a person might type in an extra column, as its heading or in a row.
table Remark | text: Str {
  nothing    | ""
  notes      | "notes"
  capitals   | "Notes"
  number     | "5"
  variety    | "variety name"
  commas     | "a,b,c,d,e,f,g,h,i,variety"
  semicolons | "a;b;c;d;e;f;g;h;i;row"
  bars       | "a|b|c|d|e|f|g|h|i|j"
  two_lines  | "date\nsown"
  soft_break | "wet\u{2028}late"
  inches     | "6\" tall"
}

type FewCells = Int where 1 <= it <= 9

// Rows count from the headings, which are row 0.
data ExtraColumn { at: FewRows, cells: [Remark; 4] }
data BlankRow { at: FewRows, width: FewCells, has_spaces: Bool }

// Like a spreadsheet, this quotes only the cells that need it.
fn saved(rows: [List<Text>], separator: Separator) -> Text {
  var text = ""
  for row in rows {
    cells = row.map(cell => {
      needs_quotes = cell.contains(separator.text) or cell.has('\n') or cell.has('"')
      if needs_quotes { `"` + cell.replace(`"`, `""`) + `"` } else { "{cell}" }
    })

    text += cells.join(separator.text) + "\n"
  }

  text
}

test "extra columns and blank rows change nothing, wherever they are" (
  extras: [ExtraColumn?; 3],
  blanks: [BlankRow?; 2],
  separator: Separator,
) {
  var rows: List<List<Text>> = [
    ["row", "column", "variety", "measurement"],
    ["1", "1", "7", "4.5"],
    ["1", "3", "8", "NA"],
    ["1", "4", "9", "6"],
  ]

  for extra in extras.filter_map(extra => extra) {
    for index, remark in extra.cells { rows[index].insert(extra.at, remark.text) }
  }

  for blank in blanks.filter_map(blank => blank) {
    rows.insert(blank.at, List.filled(blank.width, if blank.has_spaces { " " } else { "" }))
  }

  expect outcome(saved(rows, separator)) == "7=4.5 8=lost 9=6"
}
