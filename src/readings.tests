import ./field_map
import ./typed { LineBreak, Padding }

const three_plots = "7 | 8 9"

// Lists each reading as VARIETY=VALUE, or gives the reason for a refusal.
fn outcome(text: Str, map: Str = three_plots) -> Text {
  readings = parse(text, field_map.parse(map).field.plots()) catch mistake { return "{mistake}" }

  readings
    .map(reading => {
      value = reading.value.map(value => value.text().without_trailing_zeros()) else "lost"
      "{reading.plot.variety}={value}"
    })
    .join(" ")
}

test "a path takes no measurement, and a lost plot takes an NA" {
  expect outcome("4.5\n\n-2\t0\n") == "7=4.5 8=-2 9=0"
  expect outcome("NA 1.5e3 na") == "7=lost 8=1500 9=lost"
}

test "too few or too many are refused" {
  advice = "Each plot needs one, or NA if it was lost"
  expect outcome("") == "0 measurements for 3 plots. {advice}"
  expect outcome("1\n3\n\n") == "2 measurements for 3 plots. {advice}"
  expect outcome("1 NA 2 3") == "4 measurements for 3 plots. {advice}"
}

test "a column's first mistake is given, whether it's a blank or a typo, before its count" {
  expect outcome(each("1\n\n3", "1\n\n\n3\n4", "1\n\n3\nx"))
    == "line 2: the measurement is empty. Write NA if the plot was lost"
  expect outcome("x\n\n3\n4").starts_with(`line 1: "x" isn't NA`)
}

test "a typo is refused, and not skipped" {
  word = each("4,5", "4.5.1", "12kg", "#N/A", "-", ".", "1000000000", "0.1234567891")
  expect outcome("1\n{word}\n3")
    == "line 2: \"{word}\" isn't NA, or a number with at most 9 digits on each side of its point"
}

// A line of a plain list, which is blank if it has no values.
data ListLine { values: FewValues, padding: Padding, end: LineBreak }
type FewValues = List<u8> where it.size <= 2
type FewLines = List<ListLine> where it.size <= 6

test "a column is refused at its first blank above a value, and other lists skip their blanks" (
  lines: FewLines,
  is_cut_to_a_column: Bool,
) {
  var text = "", rows = List<List<u8>>()
  for line in lines {
    row = copy line.values.first_items(if is_cut_to_a_column { 1 } else { 2 })
    typed_line = line.padding.text + row.map(value => "{value}").join(" ") + line.end.text

    // A CR that met the next line's LF would make one break of the two.
    if text.ends_with("\r") and typed_line.starts_with("\n") { text += " " }
    text += typed_line
    rows.push(row)
  }

  text = typed.decode(text)

  // The map has a plot for each value, so the count can't give a blank away.
  values = rows.flat_map(row => row)
  if values.is_empty() { return }
  map = "7 ".repeat(values.size)
  if rows.all(row => row.size <= 1)
      and rows.find_where(row => row.is_empty()) is some(blank)
      and rows[blank..].any(row => not row.is_empty()) {
    expect outcome(text, map)
      == "line {blank + 1}: the measurement is empty. Write NA if the plot was lost"
  } else {
    expect outcome(text, map) == values.map(value => "7={value}").join(" ")
  }
}

const book = """
  plot,row,column,repeat,variety,check,measurement
  1,1,1,,7,no,4.5
  2,1,3,,8,no,NA
  3,1,4,,9,no, 6
  """

// With no `plot` heading, its rows have to be in walking order.
const unnumbered = book.replace("plot", "turn")

test "a filled-in book is read, however a spreadsheet saved it" {
  text = each(book, unnumbered)
  expect outcome(text.replace(",", each(",", ";", "\t", "|"))) == "7=4.5 8=lost 9=6"
  expect outcome("\n{text}\n,,,,,,\n\n") == "7=4.5 8=lost 9=6"
}

test "a book's columns are found by their headings" {
  expect outcome(
    "Notes,\"Measurement\",Variety,Row,Column\n\"wet, late\",1,7,1,1\n,2,8,1,3\n,3,9,1,4"
  ) == "7=1 8=2 9=3"
  expect outcome(book.replace("measurement", "yield")) == `no column is headed "measurement"`
  expect outcome(unnumbered.replace("row", "range")) == `no column is headed "row"`
}

test "what's ignored around a cell is ignored around a heading" {
  space = each(" ", "\u{a0}", "\u{85}", "\u{2007}", "\u{202f}", "\u{3000}")
  separator = each(",", ";", "\t", "|")
  rows =
    each(book, unnumbered).lines().map(line => line.split(',').map(cell => "{space}{cell}{space}"))
  text = rows.map(cells => cells.join(separator)).join("\n")
  expect outcome(text) == "7=4.5 8=lost 9=6"
  expect outcome(text.replace("8", "9")).starts_with("line 3: the walk is at")
}

// The book with more columns in front, which have these headings and the same cells in every row.
fn with_extra_columns(headings: Str, cells: Str) -> Text {
  "{headings}," + book.replace("\n", "\n{cells},")
}

test "an extra column may have any heading" {
  headings = each("notes,notes", "Check,Repeat", "\"date\nsown\",notes")
  expect outcome(with_extra_columns(headings, "a,b")) == "7=4.5 8=lost 9=6"
}

test "a needed heading can't be on two columns" {
  heading = each("plot", "row", "column", "variety", "measurement")
  expect outcome(with_extra_columns("{each(" ", "\u{a0}")}{heading.upper_ascii()}", "1"))
    == "more than one column is headed \"{heading}\""
}

test "a row has to have a cell for each heading" {
  text = "\n,,\n" + book.replace("no,NA", each("no", "no,4,5", "no,4,"))
  expect outcome(text) == "line 5: a row has a different number of cells than the header"
}

test "commas in a heading don't hide that a book has tabs" {
  headings = "row\tcolumn\tvariety\tmeasurement\trust, smut, bunt, mildew, scab, blight"
  expect outcome("{headings}\n1\t1\t7\t1\t0, 1\n1\t3\t8\t2\t0, 1\n1\t4\t9\t3\t0, 1")
    == "7=1 8=2 9=3"
}

test "a blank row is passed over, above the headings too" {
  blank = each(",,,,,,", ",,", " ")
  expect outcome(each("{blank}\n{book}", "{book}\n{blank}\n")) == "7=4.5 8=lost 9=6"
}

test "a book with a row too few or too many is refused" {
  short = each(book, unnumbered).replace("2,1,3,,8,no,NA\n", "")
  expect outcome(short).starts_with("2 measurements for 3 plots")
  expect outcome("{unnumbered}\n4,1,5,,9,no,1").starts_with("4 measurements for 3 plots")
  expect outcome("{book}\n4,1,5,,9,no,1") == `line 5: "4" isn't a plot in the walk`
}

test "an empty cell or a decimal comma is refused" {
  expect outcome(book.replace("NA", ""))
    == "line 3: the measurement is empty. Write NA if the plot was lost"
  expect outcome(book.replace("4.5", "4,5")).starts_with("line 2: ")
  expect outcome(book.replace("4.5", `"4,5"`)).starts_with(`line 2: "4,5" isn't NA`)
}

test "a book for another walk or another map is refused" {
  (row, column, variety) = each((2, 3, 8), (1, 2, 8), (1, 3, 9))
  expect outcome(each(book, unnumbered).replace("2,1,3,,8", "2,{row},{column},,{variety}"))
    == "line 3: the walk is at row 1 column 3, variety 8, but the book has row {row} "
      + "column {column}, variety {variety}. Check its order, the map, --from and --along"
}

// Some of these plots differ only in their row, and some only in their column.
const similar_plots = "7 7 8\n7 | 8"

// A row or a column of a small sheet, and a turn in the walk of those five plots. All count from 0.
type RowIndex = Int where 0 <= it <= 4
type ColumnIndex = Int where 0 <= it <= 4
type Turn = Int where 0 <= it <= 4

type RowEdit = swap(RowIndex, RowIndex) | drop(RowIndex) | add(Turn) | overwrite(RowIndex, Turn)
type FewEdits = List<RowEdit> where it.size <= 3

// Which of the five plots each row of a book is for, after these edits in a spreadsheet.
fn order_after(edits: [RowEdit]) -> List<Int> {
  var order: List<Int> = [0, 1, 2, 3, 4]
  for row_edit in edits {
    size = order.size
    match row_edit {
      :swap(a, b) => order.swap(a % size, b % size)
      :drop(row) => _ = order.remove(row % size)
      :add(turn) => order.push(turn)
      :overwrite(row, turn) => order[row % size] = turn
    }
  }

  order
}

table Separator | text: Str {
  comma         | ","
  semicolon     | ";"
  tab           | "\t"
}

// How a spreadsheet saved a sheet. Its columns are rotated to start at `first_column`, and
// `blank_before` counts the rows below the headings.
data Saving { separator: Separator, first_column: ColumnIndex = 0, blank_before: RowIndex? = none }

// The first row has the headings. Like a spreadsheet, this quotes only the cells that need it.
fn Saving.text(self, rows: [List<Text>]) -> Text {
  separator = @separator.text
  var text = ""
  for index, row in rows {
    if @blank_before is some(blank) and blank + 1 == index {
      text += separator.repeat(row.size - 1) + "\n"
    }

    cells = (row[@first_column..] + row[..@first_column]).map(cell => {
      needs_quotes = cell.contains(separator) or cell.has('\n') or cell.has('"')
      if needs_quotes { `"` + cell.replace(`"`, `""`) + `"` } else { "{cell}" }
    })

    text += cells.join(separator) + "\n"
  }

  text
}

test "a book is accepted only while its rows are the walk's" (
  edits: FewEdits,
  values: [Measurement?; 5],
  saving: Saving,
) {
  walk = field_map.parse(similar_plots).field.plots()
  order = order_after(edits)
  var rows: List<List<Text>> = [["row", "column", "variety", "measurement", "notes"]]
  for turn in order {
    plot = walk[turn]
    value = values[turn].map(value => value.text()) else "NA"
    note = "a, b; c\td"  // It has every separator, so it's always quoted.
    rows.push(["{plot.at.row}", "{plot.at.column}", "{plot.variety}", value, note])
  }

  text = saving.text(rows)
  if order == [0, 1, 2, 3, 4] {
    expect parse(text, walk) == List.filled_by(5, i => Reading { plot: walk[i], value: values[i] })
  } else {
    reason = if order.size == 5 { "the walk is at" } else { "{order.size} measurements for 5" }
    expect refusal(text, walk).starts_with(reason)
  }
}

test "a numbered sheet is accepted only while it has each plot once, in any order" (
  edits: FewEdits,
  keys: [u8; 8],
  values: [Measurement?; 5],
  saving: Saving,
  is_whole_book: Bool,
) {
  walk = field_map.parse(similar_plots).field.plots()
  order = order_after(edits)
  shuffled = List.filled_by(order.size, i => (keys[i], order[i])).sorted().map(pair => pair.1)
  last_heading = if is_whole_book { "variety" } else { "notes" }
  var rows: List<List<Text>> = [["plot", "measurement", "row", "column", last_heading]]
  for turn in shuffled {
    plot = walk[turn]
    value = values[turn].map(value => value.text()) else "NA"
    rows.push(["{turn + 1}", value, "{plot.at.row}", "{plot.at.column}", "{plot.variety}"])
  }

  text = saving.text(rows)
  if order.sorted() == [0, 1, 2, 3, 4] {
    expect parse(text, walk) == List.filled_by(5, i => Reading { plot: walk[i], value: values[i] })
  } else if Set.of(order).size < order.size {
    expect refusal(text, walk).ends_with("is listed twice")
  } else {
    expect refusal(text, walk).starts_with("{order.size} measurements for 5")
  }
}

fn refusal(text: Str, walk: [Plot]) -> Text {
  _ = parse(text, walk) catch mistake { return mistake.message }
  "accepted"
}

test "a row that's only partly filled in isn't passed over" {
  expect outcome("{unnumbered}\n,,,,,,5").starts_with("4 measurements for 3 plots")
  expect outcome("{unnumbered}\n,,,,,,\n4,1,5,,9,no,1").starts_with("4 measurements for 3 plots")
  expect outcome("{unnumbered}\n4,1,5,,9,no,").starts_with("line 5: the measurement is empty")
  expect outcome("{book}\n,,,,,,5") == `line 5: "" isn't a plot in the walk`
}

// What a person might type in an extra column, as its heading or in a row.
table Remark | text: Str {
  nothing    | ""
  notes      | "notes"
  capitals   | "Notes"
  number     | "5"
  variety    | "variety name"
  commas     | "a,b,c,d,e,f,g,h,i,variety"
  semicolons | "a;b;c;d;e;f;g;h;i;row"
  bars       | "a|b|c|d|e|f|g|h|i|j"
  two_lines  | "date\nsown"
  soft_break | "wet\u{2028}late"
  inches     | "6\" tall"
}

type FewCells = Int where 1 <= it <= 9

// Rows count from the headings, which are row 0.
data ExtraColumn { at: ColumnIndex, cells: [Remark; 4] }
data BlankRow { at: RowIndex, width: FewCells, has_spaces: Bool }

test "extra columns and blank rows change nothing, wherever they are" (
  extras: [ExtraColumn?; 3],
  blanks: [BlankRow?; 2],
  separator: Separator,
) {
  var rows: List<List<Text>> = [
    ["row", "column", "variety", "measurement"],
    ["1", "1", "7", "4.5"],
    ["1", "3", "8", "NA"],
    ["1", "4", "9", "6"],
  ]

  for extra in extras.filter_map(extra => extra) {
    for index, remark in extra.cells { rows[index].insert(extra.at, remark.text) }
  }

  for blank in blanks.filter_map(blank => blank) {
    rows.insert(blank.at, List.filled(blank.width, if blank.has_spaces { " " } else { "" }))
  }

  expect outcome(Saving { separator }.text(rows)) == "7=4.5 8=lost 9=6"
}

const logged = "plot,measurement\n3,6\n1,4.5\n2,NA"

test "a sheet's measurements go by its plot numbers, however it was saved" {
  text = each(logged, " MEASUREMENT ,time,\"Plot\"\n na ,9:10, 002 \n,,\n\"6\",,\"3\"\n4.5,,1\n")
  expect outcome(text.replace(",", each(",", ";", "\t", "|"))) == "7=4.5 8=lost 9=6"
}

test "a sorted book is read only if it has its plot numbers" {
  sorted = "plot,row,column,variety,measurement\n3,1,4,9,6\n2,1,3,8,NA\n1,1,1,7,4.5"
  expect outcome(sorted) == "7=4.5 8=lost 9=6"
  expect outcome(sorted.replace("plot", "plot no"))
    .starts_with("line 2: the walk is at row 1 column 1")
}

test "a plot number has to be digits, and in the walk" {
  cell = each("0", "4", "", "+1", "-1", "1.0", "1e0", "1 1", "NA", "18446744073709551617")
  expect outcome(logged.replace("1,", "{cell},")) == "line 3: \"{cell}\" isn't a plot in the walk"
  expect outcome(logged.replace("1,", "{"0".repeat(30)}1,")) == "7=4.5 8=lost 9=6"
}

test "a plot can't be listed twice, even with the same measurement or as lost" {
  expect outcome("{logged}\n{each("2,NA", "02,5")}") == "line 5: plot 2 is listed twice"
  expect outcome(logged.replace("2,NA", "3,6")) == "line 4: plot 3 is listed twice"
}

test "a plot that a sheet leaves out or leaves empty isn't taken for lost" {
  expect outcome(logged.replace("\n2,NA", "")).starts_with("2 measurements for 3 plots")
  expect outcome("plot,measurement").starts_with("0 measurements for 3 plots")
  expect outcome(logged.replace("NA", ""))
    == "line 4: the measurement is empty. Write NA if the plot was lost"
}

test "a sheet needs its two headings once each, and a cell for each" {
  expect outcome(logged.replace("measurement", "weight")) == `no column is headed "measurement"`
  heading = each("plot", "measurement")
  expect outcome("plot,measurement,{heading}\n1,1,1\n2,2,2\n3,3,3")
    == "more than one column is headed \"{heading}\""
  expect outcome(logged.replace("4.5", "4,5"))
    == "line 3: a row has a different number of cells than the header"
}

test "headings that are named within an extra heading don't change the separator" {
  expect outcome("plot;measurement;by,row,column,variety,date\n3;3;\n2;2;\n1;1;") == "7=1 8=2 9=3"
  expect outcome("row;column;variety;measurement;by,plot,measurement\n1;1;7;1;\n1;3;8;2;\n1;4;9;3;")
    == "7=1 8=2 9=3"
}

test "a word in a list doesn't make it a sheet" {
  expect outcome("plot measurement\n1 2").starts_with(`line 1: "plot" isn't NA`)
  expect outcome("measurement\n1\n2\n3").starts_with(`line 1: "measurement" isn't NA`)
}

test "a sheet with only some of a book's columns is refused if a number in them is another plot's" {
  (headings, right, wrong, written) = each(
    ("variety", "008", "9", "variety 9"),
    ("row", "1", "2", "row 2"),
    ("column", "3", "2", "column 2"),
    ("row,column", "1,3", "1,4", "row 1 column 4"),
    ("column,variety", "3,8", "3,7", "column 3, variety 7"),
  )
  blank = ",".repeat(headings.count(","))
  start = "plot,measurement,{headings}\n3,3,{blank}\n1,1,{blank}\n2,2"
  expect outcome("{start},{right}") == "7=1 8=2 9=3"
  expect outcome("{start},{wrong}")
    == "line 4: the walk is at row 1 column 3, variety 8, but the book has {written}. "
      + "Check its order, the map, --from and --along"
}

test "a sheet may name its varieties, but a book with no plot numbers has to keep theirs" {
  expect outcome("plot,variety,measurement\n2,Apache,2\n1,,1\n3,9,3") == "7=1 8=2 9=3"
  cell = each(",Apache,", ",,")
  expect outcome(book.replace(",8,", cell)) == "7=4.5 8=lost 9=6"
  expect outcome(unnumbered.replace(",8,", cell)).starts_with("line 3: the walk is at")
}

test "a number that's too large for any plot contradicts its own" {
  heading = each("row", "column", "variety")
  expect outcome("plot,measurement,{heading}\n1,1,18446744073709551617\n2,2,\n3,3,")
    .starts_with("line 2: the walk is at")
}

test "a cell that's nearly a number is never taken for its plot's, or for another's" {
  cell = each("3.", "3.5", "3.01", "3.0.0", "3e0", "+3.0", "3. 0", ".0")
  expect outcome(unnumbered.replace("2,1,3", "2,1,{cell}")).starts_with("line 3: the walk is at")
  expect outcome("plot,measurement,column\n1,1,{cell}\n2,2,\n3,3,") == "7=1 8=2 9=3"
}

test "a book with no plot numbers may sign its rows and columns" {
  expect outcome(unnumbered.replace("2,1,3", "2,+1,+3")) == "7=4.5 8=lost 9=6"
}

// How a number was saved. With no zeros after it, it has no point.
data Spelling { zeros_before: FewZeros, zeros_after: FewZeros }
type FewZeros = Int where 0 <= it <= 2

fn Spelling.text(self, number: i128) -> Text {
  point = if @zeros_after > 0 { "." } else { "" }
  "{"0".repeat(@zeros_before)}{number}{point}{"0".repeat(@zeros_after)}"
}

// Another number, which may look like the right one if a zero or a high bit is lost.
type Miss = next | tenfold | wrapped

fn Miss.instead_of(self, number: i128) -> i128 {
  match self {
    :next => number + 1
    :tenfold => number * 10
    :wrapped => number + (1 << 64)
  }
}

type OneOfThree = Int where 0 <= it <= 2
data WrongCell { turn: OneOfThree, heading: OneOfThree, miss: Miss }

test "a sheet is refused just when a number in it isn't its plot's, however it's written" (
  is_numbered: Bool,
  is_left_out: [Bool; 3],
  cells: [[Spelling; 3]; 3],
  wrong: WrongCell?,
) {
  // A heading is left out by renaming it, which only a numbered sheet can afford.
  is_read = is_left_out.map(is_out => not (is_numbered and is_out))
  var text = if is_numbered { "plot,measurement" } else { "turn,measurement" }
  for index, heading in ["row", "column", "variety"] {
    text += if is_read[index] { ",{heading}" } else { ",notes" }
  }

  map = "10 | 1 18446744073709551615"
  for turn, plot in field_map.parse(map).field.plots() {
    text += "\n{turn + 1},{turn + 4}"
    for index, right in [i128(plot.at.row), plot.at.column, plot.variety] {
      number = if wrong is some(cell) and (cell.turn, cell.heading) == (turn, index) {
        cell.miss.instead_of(right)
      } else {
        right
      }

      text += ",{cells[turn][index].text(number)}"
    }
  }

  if wrong is some(cell) and is_read[cell.heading] {
    expect outcome(text, map).starts_with("line {cell.turn + 2}: the walk is at")
  } else {
    expect outcome(text, map) == "10=4 1=5 18446744073709551615=6"
  }
}

// What a cell under `row`, `column` or `variety` holds.
type Written = right(Spelling) | wrong(Miss, Spelling) | name | blank

fn Written.text(self, number: i128) -> Text {
  match self {
    :right(spelling) => spelling.text(number)
    :wrong(miss, spelling) => spelling.text(miss.instead_of(number))
    :name => "Chinook {number}"
    :blank => ""
  }
}

test "each cell is judged by itself, and only plot numbers excuse a name or a blank" (
  cells: [Written; 3],
) {
  row = "1,4,{cells[0].text(1)},{cells[1].text(2)},{cells[2].text(7)}"
  numbered = outcome("plot,measurement,row,column,variety\n{row}", ". 7")
  in_order = outcome("turn,measurement,row,column,variety\n{row}", ". 7")
  for (result, is_accepted) in [
    (numbered, not cells.any(cell => cell is :wrong(_, _))),
    (in_order, cells.all(cell => cell is :right(_))),
  ] {
    expect if is_accepted { result == "7=4" } else { result.starts_with("line 2: the walk is at") }
  }
}
