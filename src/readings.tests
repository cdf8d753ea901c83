import ./field_map

const three_plots = "7 | 8 9"

// Lists each reading as VARIETY=VALUE, or gives the reason for a refusal.
fn outcome(text: Str) -> Text {
  readings = parse(text, field_map.parse(three_plots).plots()) catch mistake { return "{mistake}" }
  readings
    .map(reading => {
      value = reading.value.map(value => value.text().without_trailing_zeros()) else "lost"
      "{reading.plot.variety}={value}"
    })
    .join(" ")
}

test "a path takes no measurement, and a lost plot takes an NA" {
  expect outcome("4.5\n\n-2\t0\n") == "7=4.5 8=-2 9=0"
  expect outcome("NA 1.5e3 na") == "7=lost 8=1500 9=lost"
}

test "too few or too many are refused" {
  advice = "Each plot needs one, or NA if it was lost"
  expect outcome("") == "0 measurements for 3 plots. {advice}"
  expect outcome("1\n\n3") == "2 measurements for 3 plots. {advice}"
  expect outcome("1 NA 2 3") == "4 measurements for 3 plots. {advice}"
}

test "a typo is refused, and not skipped" {
  word = each("4,5", "4.5.1", "12kg", "#N/A", "-", ".", "1000000000", "0.1234567891")
  expect outcome("1\n{word}\n3")
    == "line 2: \"{word}\" isn't NA, or a number with at most 9 digits on each side of its point"
}

const book = """
  plot,row,column,repeat,variety,check,measurement
  1,1,1,,7,no,4.5
  2,1,3,,8,no,NA
  3,1,4,,9,no, 6
  """

test "a filled-in book is read, however a spreadsheet saved it" {
  expect outcome(book.replace(",", each(",", ";", "\t"))) == "7=4.5 8=lost 9=6"
  expect outcome("\n{book}\n,,,,,,\n\n") == "7=4.5 8=lost 9=6"
}

test "a book's columns are found by their headings" {
  expect outcome(
    "Notes,\"Measurement\",Variety,Row,Column\n\"wet, late\",1,7,1,1\n,2,8,1,3\n,3,9,1,4"
  ) == "7=1 8=2 9=3"
  expect outcome(book.replace("measurement", "yield")) == `no column is headed "measurement"`
}

test "a book with a row too few or too many is refused" {
  expect outcome(book.replace("2,1,3,,8,no,NA\n", "")).starts_with("2 measurements for 3 plots")
  expect outcome("{book}\n4,1,5,,9,no,1").starts_with("4 measurements for 3 plots")
}

test "an empty cell or a decimal comma is refused" {
  expect outcome(book.replace("NA", ""))
    == "line 3: the measurement is empty. Write NA if the plot was lost"
  expect outcome(book.replace("4.5", "4,5")).starts_with("line 2: ")
  expect outcome(book.replace("4.5", `"4,5"`)).starts_with(`line 2: "4,5" isn't NA`)
}

test "a book for another walk or another map is refused" {
  (row, column, variety) = each((2, 3, 8), (1, 2, 8), (1, 3, 9))
  expect outcome(book.replace("2,1,3,,8", "2,{row},{column},,{variety}"))
    == "line 3: the walk is at row 1 column 3, variety 8, but the book has row {row} "
      + "column {column}, variety {variety}. Check its order, the map, --from and --along"
}
