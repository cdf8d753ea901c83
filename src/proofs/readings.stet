// Why the order of a numbered sheet's rows doesn't matter.
part of readings

proof fn shuffling_keeps_each_plot_once(
  before: [NumberedEntry],
  after: [NumberedEntry],
  walk: [Plot],
) {
  require is_shuffled(before, after)
  claim has_each_plot_once(before, walk) == has_each_plot_once(after, walk)

  were = before.map(row => cells_of(row))
  are = after.map(row => cells_of(row))
  prove has_each_plot_once(were, walk) == has_each_plot_once(are, walk)
  lines_are_ignored(before, walk)
  lines_are_ignored(after, walk)  // So it holds with the line numbers put back on both sides.
}

proof fn lines_are_ignored(rows: [NumberedEntry], walk: [Plot]) {
  claim has_each_plot_once(rows, walk) == has_each_plot_once(rows.map(row => cells_of(row)), walk)
}

proof fn shuffling_moves_no_value(
  before: [NumberedEntry],
  after: [NumberedEntry],
  was: [Reading],
  now: [Reading],
) {
  require is_shuffled(before, after), is_by_number(was, before), is_by_number(now, after)
  require was.map(reading => reading.plot) == now.map(reading => reading.plot)
  claim was == now

  permutation_has_same_items(before.map(row => cells_of(row)), after.map(row => cells_of(row)))
}
