// Reads one measurement, and words the mistakes that every form of file can have.
import ./amounts { Measurement }
import ./typed { Mistake }

// NA stands for a lost plot, and anything else has to be a number.
pub spec fn is_value(word: Str) -> Bool {
  word.equals_no_case_ascii("NA") or amounts.parse_measurement(word) is not none
}

pub spec fn value_of(word: Str) -> Measurement? {
  if word.equals_no_case_ascii("NA") { none } else { amounts.parse_measurement(word) }
}

pub fn parse_value(word: Str, line: Int) -> Measurement? {
  claim succeeds == is_value(word)
  claim if succeeds { result == value_of(word) }

  if word.is_empty() { fail empty_measurement(line) }
  if word.equals_no_case_ascii("NA") { return none }
  value = amounts.parse_measurement(word) else fail Mistake {
    line,
    message: "\"{word}\" isn't NA, or a number with at most 9 digits on each side of its point",
  }

  value
}

// A blank may have been overlooked, so it isn't taken for a lost plot.
pub fn empty_measurement(line: Int) -> Mistake {
  Mistake { line, message: "the measurement is empty. Write NA if the plot was lost" }
}

pub fn wrong_count(value_count: Int, plot_count: Int) -> Mistake {
  values = value_count.with_noun("measurement", "measurements")
  plots = plot_count.with_noun("plot", "plots")
  Mistake { line: none, message: "{values} for {plots}. Each plot needs one, or NA if it was lost" }
}
