// Reads measurements that were taken in walking order, and gives each to its plot.
import unicode
import ./amounts { Measurement }
import ./field { Plot }
import ./filled_book
import ./typed { Mistake }

// The value is none if the plot was lost, or couldn't be measured.
pub data Reading { plot: Plot, value: Measurement? }

// NA stands for a lost plot, and anything else has to be a number.
spec fn is_value(word: Str) -> Bool {
  word.equals_no_case_ascii("NA") or amounts.parse_measurement(word) is not none
}

spec fn value_of(word: Str) -> Measurement? {
  if word.equals_no_case_ascii("NA") { none } else { amounts.parse_measurement(word) }
}

// The text is a plain list of measurements, or the field book with them filled in.
pub fn parse(text: Str, walk: [Plot]) -> List<Reading> {
  claim if succeeds { result.map(reading => reading.plot) == walk }

  // A list is accepted if, and only if, it has one number or NA for each plot, and nothing else.
  // Each plot gets the one that was written at its turn.
  claim if not filled_book.is_book(text) {
    words = text.lines().flat_map(line => unicode.words(line))
    succeeds == (words.size == walk.size and every word in words { is_value(word) })
      and if succeeds {
        every i, word in words { result[i].value == value_of(word) }
      }
  }

  // A book is accepted if, and only if, its rows are the walk's plots in order, each with a number
  // or NA. Each plot gets the one that was written on its own row.
  claim if filled_book.is_book(text) and filled_book.entries(text) returns entries {
    succeeds
        == (entries.size == walk.size
          and every i, entry in entries { entry.is_for(walk[i]) and is_value(entry.measurement) })
      and if succeeds {
        every i, entry in entries { result[i].value == value_of(entry.measurement) }
      }
  }

  claim if filled_book.is_book(text) and succeeds { filled_book.entries(text) succeeds }

  if not filled_book.is_book(text) { return pair_up(walk, parse_list(text)) }

  entries = filled_book.entries(text)
  readings = pair_up(walk, entries.map(entry => parse_value(entry.measurement, entry.line)))
  for index, entry in entries { entry.check_is_for(readings[index].plot) }
  readings
}

fn pair_up(walk: [Plot], values: [Measurement?]) -> List<Reading> {
  // Measurements are refused if, and only if, there isn't exactly one for each plot.
  claim fails == (values.size != walk.size)

  // Each plot gets the measurement that was taken at its turn in the walk.
  claim if succeeds {
    result.size == walk.size
      and every i, reading in result { reading.plot == walk[i] and reading.value == values[i] }
  }

  if values.size != walk.size { fail wrong_count(values.size, walk.size) }
  List.filled_by(walk.size, i => Reading { plot: walk[i], value: values[i] })
}

fn wrong_count(value_count: Int, plot_count: Int) -> Mistake {
  values = value_count.with_noun("measurement", "measurements")
  plots = plot_count.with_noun("plot", "plots")
  Mistake { line: none, message: "{values} for {plots}. Each plot needs one, or NA if it was lost" }
}

fn parse_list(text: Str) -> List<Measurement?> {
  spec words = text.lines().flat_map(line => unicode.words(line))
  claim succeeds == every word in words { is_value(word) }
  claim if succeeds { result == words.map(word => value_of(word)) }

  var values = List<Measurement?>()
  for index, line in text.lines() {
    spec above = text.lines()[..index].flat_map(earlier => unicode.words(earlier))

    invariant values == above.map(word => value_of(word))
    invariant every word in above { is_value(word) }

    for count, word in unicode.words(line) {
      spec done = above + unicode.words(line)[..count]

      invariant values == done.map(earlier => value_of(earlier))
      invariant every earlier in done { is_value(earlier) }

      values.push(parse_value(word, index + 1))
    }
  }

  values
}

fn parse_value(word: Str, line: Int) -> Measurement? {
  claim succeeds == is_value(word)
  claim if succeeds { result == value_of(word) }

  // An empty cell may have been overlooked, so it isn't taken for a lost plot.
  if word.is_empty() {
    fail Mistake { line, message: "the measurement is empty. Write NA if the plot was lost" }
  }

  if word.equals_no_case_ascii("NA") { return none }
  value = amounts.parse_measurement(word) else fail Mistake {
    line,
    message: "\"{word}\" isn't NA, or a number with at most 9 digits on each side of its point",
  }

  value
}
