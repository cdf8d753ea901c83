// Reads measurements that were taken in walking order, and gives each to its plot.
import unicode
import ./amounts { Measurement }
import ./field { Plot }
import ./filled_book
import ./typed { Mistake }

// The value is none if the plot was lost, or couldn't be measured.
pub data Reading { plot: Plot, value: Measurement? }

// The text is a plain list of measurements, or the field book with them filled in.
pub fn parse(text: Str, walk: [Plot]) -> List<Reading> {
  if not filled_book.is_book(text) { return pair_up(walk, parse_list(text)) }

  entries = filled_book.entries(text)
  readings = pair_up(walk, entries.map(entry => parse_value(entry.measurement, entry.line)))
  for index, entry in entries { entry.check_is_for(readings[index].plot) }
  readings
}

fn pair_up(walk: [Plot], values: [Measurement?]) -> List<Reading> {
  // Measurements are refused if, and only if, there isn't exactly one for each plot.
  claim fails == (values.size != walk.size)

  // Each plot gets the measurement that was taken at its turn in the walk.
  claim if succeeds {
    result.size == walk.size
      and every i, reading in result { reading.plot == walk[i] and reading.value == values[i] }
  }

  if values.size != walk.size { fail wrong_count(values.size, walk.size) }
  List.filled_by(walk.size, i => Reading { plot: walk[i], value: values[i] })
}

fn wrong_count(value_count: Int, plot_count: Int) -> Mistake {
  values = value_count.with_noun("measurement", "measurements")
  plots = plot_count.with_noun("plot", "plots")
  Mistake { line: none, message: "{values} for {plots}. Each plot needs one, or NA if it was lost" }
}

fn parse_list(text: Str) -> List<Measurement?> {
  var values = List<Measurement?>()
  for index, line in text.lines() {
    for word in unicode.words(line) { values.push(parse_value(word, index + 1)) }
  }

  values
}

fn parse_value(word: Str, line: Int) -> Measurement? {
  // An empty cell may have been overlooked, so it isn't taken for a lost plot.
  if word.is_empty() {
    fail Mistake { line, message: "the measurement is empty. Write NA if the plot was lost" }
  }

  if word.equals_no_case_ascii("NA") { return none }
  value = amounts.parse_measurement(word) else fail Mistake {
    line,
    message: "\"{word}\" isn't NA, or a number with at most 9 digits on each side of its point",
  }

  value
}
