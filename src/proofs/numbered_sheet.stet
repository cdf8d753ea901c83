// Why the order of a numbered sheet's rows doesn't matter.
part of numbered_sheet

// The same rows, whatever lines they're on.
spec fn is_shuffled(before: [NumberedEntry], after: [NumberedEntry]) -> Bool {
  is_permutation(before.map(row => cells_of(row)), after.map(row => cells_of(row)))
}

spec fn cells_of(row: NumberedEntry) -> NumberedEntry {
  NumberedEntry { ..row, entry: Entry { ..row.entry, line: 0 } }
}

// Shuffling the rows of a numbered sheet changes neither whether it's accepted nor any plot's
// value.
pub proof fn the_order_of_rows_is_ignored(
  before: [NumberedEntry],
  after: [NumberedEntry],
  walk: [Plot],
) {
  require is_shuffled(before, after)

  // This is just when `readings.parse` accepts them.
  claim has_each_plot_once(before, walk) == has_each_plot_once(after, walk)

  claim if parse(before, walk) returns was and parse(after, walk) returns now { was == now }

  shuffling_keeps_each_plot_once(before, after, walk)
  if parse(before, walk) returns was and parse(after, walk) returns now {
    shuffling_moves_no_value(before, after, was, now)
  }
}

proof fn shuffling_keeps_each_plot_once(
  before: [NumberedEntry],
  after: [NumberedEntry],
  walk: [Plot],
) {
  require is_shuffled(before, after)
  claim has_each_plot_once(before, walk) == has_each_plot_once(after, walk)

  were = before.map(row => cells_of(row))
  are = after.map(row => cells_of(row))

  // Without their line numbers, the two sheets have the very same rows.
  prove has_each_plot_once(were, walk) == has_each_plot_once(are, walk)
  lines_are_ignored(before, walk)
  lines_are_ignored(after, walk)  // So it holds with the line numbers put back on both sides.
}

proof fn lines_are_ignored(rows: [NumberedEntry], walk: [Plot]) {
  claim has_each_plot_once(rows, walk) == has_each_plot_once(rows.map(row => cells_of(row)), walk)
}

proof fn shuffling_moves_no_value(
  before: [NumberedEntry],
  after: [NumberedEntry],
  was: [Measurement?],
  now: [Measurement?],
) {
  require is_shuffled(before, after), is_by_number(was, before), is_by_number(now, after)
  require was.size == now.size
  claim was == now

  permutation_has_same_items(before.map(row => cells_of(row)), after.map(row => cells_of(row)))
}
