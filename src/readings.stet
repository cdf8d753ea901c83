// Reads measurements, in walking order or by plot number, and gives each to its plot.
part proofs/readings

import unicode
import ./amounts { Measurement }
import ./entry { Entry, NumberedEntry }
import ./field { Plot }
import ./forms { form_of }
import ./typed { Mistake, lines_of }

// The value is none if the plot was lost, or couldn't be measured.
pub data Reading { plot: Plot, value: Measurement? }

// NA stands for a lost plot, and anything else has to be a number.
spec fn is_value(word: Str) -> Bool {
  word.equals_no_case_ascii("NA") or amounts.parse_measurement(word) is not none
}

spec fn value_of(word: Str) -> Measurement? {
  if word.equals_no_case_ascii("NA") { none } else { amounts.parse_measurement(word) }
}

spec fn is_column(lines: [Text]) -> Bool {
  every line in lines { unicode.words(line).size <= 1 }
}

spec fn is_blank_above_a_value(lines: [Text], index: Int) -> Bool {
  0 <= index < lines.size
    and unicode.words(lines[index]).is_empty()
    and any below in index..lines.size { not unicode.words(lines[below]).is_empty() }
}

spec fn is_column_with_a_hole(lines: [Text]) -> Bool {
  is_column(lines) and any index in 0..lines.size { is_blank_above_a_value(lines, index) }
}

// Plot numbers count from 1, and turns in the walk from 0. It's -1 if the row has no number.
spec fn turn_of(row: NumberedEntry) -> Int {
  if row.plot.to_u64() is some(number) { number - 1 } else { -1 }
}

spec fn is_usable(row: NumberedEntry, walk: [Plot]) -> Bool {
  0 <= turn_of(row) < walk.size
    and row.entry.is_lenient_match(walk[turn_of(row)])
    and is_value(row.entry.measurement)
}

spec fn has_each_plot_once(rows: [NumberedEntry], walk: [Plot]) -> Bool {
  rows.size == walk.size
    and rows.all_distinct(row => turn_of(row))
    and every row in rows { is_usable(row, walk) }
}

// Each row's measurement is at the plot with its number, and no plot went without a row.
spec fn is_by_number(readings: [Reading], rows: [NumberedEntry]) -> Bool {
  (every row in rows {
    0 <= turn_of(row) < readings.size
      and readings[turn_of(row)].value == value_of(row.entry.measurement)
  }) and every turn in 0..readings.size { rows.map(row => turn_of(row)).has(turn) }
}

// The text is a plain list of measurements, the field book with them filled in, or a sheet of them
// with their plot numbers.
pub fn parse(text: Str, walk: [Plot]) -> List<Reading> {
  claim if succeeds { result.map(reading => reading.plot) == walk }

  // A list is accepted if, and only if, it has one number or NA for each plot, and nothing else,
  // and isn't a column with a hole. Each plot gets the one that was written at its turn.
  claim if form_of(text) returns :plain_list {
    words = lines_of(text).flat_map(line => unicode.words(line))
    succeeds
        == (words.size == walk.size
          and not is_column_with_a_hole(lines_of(text))
          and every word in words { is_value(word) })
      and if succeeds {
        every i, word in words { result[i].value == value_of(word) }
      }
  }

  // A blank line in a column never moves a value: what's on the nth line goes to the nth plot.
  claim if form_of(text) returns :plain_list and is_column(lines_of(text)) and succeeds {
    every i, line in lines_of(text) {
      every word in unicode.words(line) { i < result.size and result[i].value == value_of(word) }
    }
  }

  // A book with no plot numbers is accepted if, and only if, its rows are the walk's plots in
  // order, each with a number or NA. Each plot gets the one that was written on its own row.
  claim if form_of(text) returns :unnumbered_book(entries) {
    succeeds
        == (entries.size == walk.size and every i, entry in entries {
          entry.is_strict_match(walk[i]) and is_value(entry.measurement)
        })
      and if succeeds {
        every i, entry in entries { result[i].value == value_of(entry.measurement) }
      }
  }

  // A numbered sheet is accepted if, and only if, it has each plot's number once and no other, on a
  // row that agrees with that plot and has a number or NA. That plot gets it.
  claim if form_of(text) returns :numbered_sheet(rows) {
    succeeds == has_each_plot_once(rows, walk) and if succeeds { is_by_number(result, rows) }
  }

  claim if succeeds { form_of(text) succeeds }

  match form_of(text) {
    :plain_list => pair_up(walk, parse_list(lines_of(text)))
    :unnumbered_book(entries) => pair_in_order(walk, entries)
    :numbered_sheet(rows) => pair_by_number(walk, rows)
  }
}

fn pair_in_order(walk: [Plot], entries: [Entry]) -> List<Reading> {
  readings = pair_up(walk, entries.map(entry => parse_value(entry.measurement, entry.line)))
  for index, entry in entries { entry.check_strict_match(readings[index].plot) }
  readings
}

// The same rows, whatever lines they're on.
spec fn is_shuffled(before: [NumberedEntry], after: [NumberedEntry]) -> Bool {
  is_permutation(before.map(row => cells_of(row)), after.map(row => cells_of(row)))
}

spec fn cells_of(row: NumberedEntry) -> NumberedEntry {
  NumberedEntry { ..row, entry: Entry { ..row.entry, line: 0 } }
}

// Shuffling the rows of a numbered sheet changes neither whether it's accepted nor any reading.
pub proof fn the_order_of_rows_is_ignored(
  before: [NumberedEntry],
  after: [NumberedEntry],
  walk: [Plot],
) {
  require is_shuffled(before, after)

  // This is just when `parse` accepts them.
  claim has_each_plot_once(before, walk) == has_each_plot_once(after, walk)

  claim if pair_by_number(walk, before) returns was and pair_by_number(walk, after) returns now {
    was == now
  }

  shuffling_keeps_each_plot_once(before, after, walk)
  if pair_by_number(walk, before) returns was and pair_by_number(walk, after) returns now {
    shuffling_moves_no_value(before, after, was, now)
  }
}

fn pair_by_number(walk: [Plot], rows: [NumberedEntry]) -> List<Reading> {
  claim succeeds == has_each_plot_once(rows, walk)
  claim if succeeds { result.map(reading => reading.plot) == walk }
  claim if succeeds { is_by_number(result, rows) }

  var values = List<Measurement?>.filled(walk.size, none)
  var is_listed = List.filled(walk.size, false)
  for index, row in rows {
    spec done = rows[..index]

    invariant is_listed.count(listed => listed) == index
    invariant every at, listed in is_listed {
      listed == done.map(earlier => turn_of(earlier)).has(at)
    }

    invariant done.all_distinct(earlier => turn_of(earlier))
    invariant every earlier in done {
      is_usable(earlier, walk) and values[turn_of(earlier)] == value_of(earlier.entry.measurement)
    }

    turn = parse_turn(row, walk.size)
    if is_listed[turn] {
      fail Mistake { line: row.entry.line, message: "plot {turn + 1} is listed twice" }
    }

    row.entry.check_lenient_match(walk[turn])
    values[turn] = parse_value(row.entry.measurement, row.entry.line)
    is_listed[turn] = true
  }

  if rows.size != walk.size { fail wrong_count(rows.size, walk.size) }
  pair_up(walk, values)
}

fn parse_turn(row: NumberedEntry, plot_count: Int) -> Int {
  claim succeeds == (0 <= turn_of(row) < plot_count)
  claim if succeeds { result == turn_of(row) }

  if row.plot.to_u64() is some(number) and 1 <= number <= plot_count { return Int(number) - 1 }
  fail Mistake { line: row.entry.line, message: "\"{row.plot}\" isn't a plot in the walk" }
}

fn pair_up(walk: [Plot], values: [Measurement?]) -> List<Reading> {
  // Measurements are refused if, and only if, there isn't exactly one for each plot.
  claim fails == (values.size != walk.size)

  // Each plot gets the measurement that was taken at its turn in the walk.
  claim if succeeds {
    result.size == walk.size
      and every i, reading in result { reading.plot == walk[i] and reading.value == values[i] }
  }

  if values.size != walk.size { fail wrong_count(values.size, walk.size) }
  List.filled_by(walk.size, i => Reading { plot: walk[i], value: values[i] })
}

fn wrong_count(value_count: Int, plot_count: Int) -> Mistake {
  values = value_count.with_noun("measurement", "measurements")
  plots = plot_count.with_noun("plot", "plots")
  Mistake { line: none, message: "{values} for {plots}. Each plot needs one, or NA if it was lost" }
}

spec fn is_line_for_line(values: [Measurement?], lines: [Text]) -> Bool {
  every i, line in lines {
    every word in unicode.words(line) { i < values.size and values[i] == value_of(word) }
  }
}

fn parse_list(lines: [Text]) -> List<Measurement?> {
  spec words = lines.flat_map(line => unicode.words(line))
  claim succeeds == (not is_column_with_a_hole(lines) and every word in words { is_value(word) })
  claim if succeeds { result == words.map(word => value_of(word)) }
  claim if succeeds and is_column(lines) { is_line_for_line(result, lines) }

  hole = first_hole(lines)
  var values = List<Measurement?>()
  for index, line in lines {
    spec above = lines[..index].flat_map(earlier => unicode.words(earlier))

    invariant values == above.map(word => value_of(word))
    invariant every word in above { is_value(word) }
    invariant if hole is some(at) { index <= at }
    invariant if is_column(lines) and hole is none {
      is_line_for_line(values, lines[..index])
        and (values.size == index
          or any blank in 0..index { unicode.words(lines[blank]).is_empty() })
    }

    if hole == index { fail empty_measurement(index + 1) }
    for count, word in unicode.words(line) {
      spec done = above + unicode.words(line)[..count]

      invariant values == done.map(earlier => value_of(earlier))
      invariant every earlier in done { is_value(earlier) }

      values.push(parse_value(word, index + 1))
    }
  }

  values
}

// In a column, a blank line above a value stands where a plot's measurement should be.
fn first_hole(lines: [Text]) -> Int? {
  claim (result is not none) == is_column_with_a_hole(lines)
  claim if result is some(index) { is_blank_above_a_value(lines, index) }

  counts = lines.map(line => unicode.words(line).size)
  if counts.any(count => count > 1) { return none }
  last_value = try counts.find_last_where(count => count > 0)
  counts[..last_value].find(0)
}

fn parse_value(word: Str, line: Int) -> Measurement? {
  claim succeeds == is_value(word)
  claim if succeeds { result == value_of(word) }

  if word.is_empty() { fail empty_measurement(line) }
  if word.equals_no_case_ascii("NA") { return none }
  value = amounts.parse_measurement(word) else fail Mistake {
    line,
    message: "\"{word}\" isn't NA, or a number with at most 9 digits on each side of its point",
  }

  value
}

// A blank may have been overlooked, so it isn't taken for a lost plot.
fn empty_measurement(line: Int) -> Mistake {
  Mistake { line, message: "the measurement is empty. Write NA if the plot was lost" }
}
