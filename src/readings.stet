// Reads a file of measurements, in any of its forms, and gives each to its plot.
import unicode
import ./amounts { Measurement }
import ./entry { Entry }
import ./field { Plot }
import ./forms { form_of }
import ./numbered_sheet { has_each_plot_once, is_by_number }
import ./plain_list { is_column, is_column_with_a_hole }
import ./typed { lines_of }
import ./values { is_value, parse_value, value_of, wrong_count }

// The value is none if the plot was lost, or couldn't be measured.
pub data Reading { plot: Plot, value: Measurement? }

pub fn parse(text: Str, walk: [Plot]) -> List<Reading> {
  claim if succeeds { result.map(reading => reading.plot) == walk }

  // A list is accepted if, and only if, it has one number or NA for each plot, and nothing else,
  // and isn't a column with a hole. Each plot gets the one that was written at its turn.
  claim if form_of(text) returns :plain_list {
    words = lines_of(text).flat_map(line => unicode.words(line))
    succeeds
        == (words.size == walk.size
          and not is_column_with_a_hole(lines_of(text))
          and every word in words { is_value(word) })
      and if succeeds {
        every i, word in words { result[i].value == value_of(word) }
      }
  }

  // A blank line in a column never moves a value: what's on the nth line goes to the nth plot.
  claim if form_of(text) returns :plain_list and is_column(lines_of(text)) and succeeds {
    every i, line in lines_of(text) {
      every word in unicode.words(line) { i < result.size and result[i].value == value_of(word) }
    }
  }

  // A book with no plot numbers is accepted if, and only if, its rows are the walk's plots in
  // order, each with a number or NA. Each plot gets the one that was written on its own row.
  claim if form_of(text) returns :unnumbered_book(entries) {
    succeeds
        == (entries.size == walk.size and every i, entry in entries {
          entry.is_strict_match(walk[i]) and is_value(entry.measurement)
        })
      and if succeeds {
        every i, entry in entries { result[i].value == value_of(entry.measurement) }
      }
  }

  // A numbered sheet is accepted if, and only if, it has each plot's number once and no other, on a
  // row that agrees with that plot and has a number or NA. That plot gets it.
  claim if form_of(text) returns :numbered_sheet(rows) {
    succeeds == has_each_plot_once(rows, walk)
      and if succeeds { is_by_number(result.map(reading => reading.value), rows) }
  }

  claim if succeeds { form_of(text) succeeds }

  match form_of(text) {
    :plain_list => pair_up(walk, plain_list.parse(lines_of(text)))
    :unnumbered_book(entries) => pair_and_check(walk, entries)
    :numbered_sheet(rows) => pair_up(walk, numbered_sheet.parse(rows, walk))
  }
}

fn pair_and_check(walk: [Plot], entries: [Entry]) -> List<Reading> {
  readings = pair_up(walk, entries.map(entry => parse_value(entry.measurement, entry.line)))
  for index, entry in entries { entry.check_strict_match(readings[index].plot) }
  readings
}

fn pair_up(walk: [Plot], values: [Measurement?]) -> List<Reading> {
  // Measurements are refused if, and only if, there isn't exactly one for each plot.
  claim fails == (values.size != walk.size)

  // Each plot gets the measurement that was taken at its turn in the walk.
  claim if succeeds {
    result.size == walk.size
      and every i, reading in result { reading.plot == walk[i] and reading.value == values[i] }
  }

  if values.size != walk.size { fail wrong_count(values.size, walk.size) }
  List.filled_by(walk.size, i => Reading { plot: walk[i], value: values[i] })
}
