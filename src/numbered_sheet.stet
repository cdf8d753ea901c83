// Puts the measurements of a sheet in walking order, by the numbers under its `plot` heading.
part proofs/numbered_sheet

import ./amounts { Measurement }
import ./entry { Entry, NumberedEntry }
import ./field { Plot }
import ./typed { Mistake }
import ./values { is_value, parse_value, value_of, wrong_count }

// Plot numbers count from 1, and turns in the walk from 0. It's -1 if the row has no number.
spec fn turn_of(row: NumberedEntry) -> Int {
  if row.plot.to_u64() is some(number) { number - 1 } else { -1 }
}

spec fn is_usable(row: NumberedEntry, walk: [Plot]) -> Bool {
  0 <= turn_of(row) < walk.size
    and row.entry.is_lenient_match(walk[turn_of(row)])
    and is_value(row.entry.measurement)
}

pub spec fn has_each_plot_once(rows: [NumberedEntry], walk: [Plot]) -> Bool {
  rows.size == walk.size
    and rows.all_distinct(row => turn_of(row))
    and every row in rows { is_usable(row, walk) }
}

// Each row's measurement is at the plot with its number, and no plot went without a row.
pub spec fn is_by_number(values: [Measurement?], rows: [NumberedEntry]) -> Bool {
  (every row in rows {
    0 <= turn_of(row) < values.size and values[turn_of(row)] == value_of(row.entry.measurement)
  }) and every turn in 0..values.size { rows.map(row => turn_of(row)).has(turn) }
}

// Returns the measurements in walking order.
pub fn parse(rows: [NumberedEntry], walk: [Plot]) -> List<Measurement?> {
  claim succeeds == has_each_plot_once(rows, walk)
  claim if succeeds { result.size == walk.size and is_by_number(result, rows) }

  var values = List<Measurement?>.filled(walk.size, none)
  var is_listed = List.filled(walk.size, false)
  for index, row in rows {
    spec done = rows[..index]

    invariant is_listed.count(listed => listed) == index
    invariant every at, listed in is_listed {
      listed == done.map(earlier => turn_of(earlier)).has(at)
    }

    invariant done.all_distinct(earlier => turn_of(earlier))
    invariant every earlier in done {
      is_usable(earlier, walk) and values[turn_of(earlier)] == value_of(earlier.entry.measurement)
    }

    turn = parse_turn(row, walk.size)
    if is_listed[turn] {
      fail Mistake { line: row.entry.line, message: "plot {turn + 1} is listed twice" }
    }

    row.entry.check_lenient_match(walk[turn])
    values[turn] = parse_value(row.entry.measurement, row.entry.line)
    is_listed[turn] = true
  }

  if rows.size != walk.size { fail wrong_count(rows.size, walk.size) }
  values
}

fn parse_turn(row: NumberedEntry, plot_count: Int) -> Int {
  claim succeeds == (0 <= turn_of(row) < plot_count)
  claim if succeeds { result == turn_of(row) }

  if row.plot.to_u64() is some(number) and 1 <= number <= plot_count { return Int(number) - 1 }
  fail Mistake { line: row.entry.line, message: "\"{row.plot}\" isn't a plot in the walk" }
}
