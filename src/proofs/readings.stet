// Why the order of a numbered sheet's rows doesn't matter.
part of readings

proof fn shuffling_keeps_each_plot_once(before: [Entry], after: [Entry], walk: [Plot]) {
  require is_shuffled(before, after)
  claim has_each_plot_once(before, walk) == has_each_plot_once(after, walk)

  were = before.map(entry => cells_of(entry))
  are = after.map(entry => cells_of(entry))
  prove has_each_plot_once(were, walk) == has_each_plot_once(are, walk)
  lines_are_ignored(before, walk)
  lines_are_ignored(after, walk)  // So it holds with the line numbers put back on both sides.
}

proof fn lines_are_ignored(entries: [Entry], walk: [Plot]) {
  claim has_each_plot_once(entries, walk)
    == has_each_plot_once(entries.map(entry => cells_of(entry)), walk)
}

proof fn shuffling_moves_no_value(before: [Entry], after: [Entry], was: [Reading], now: [Reading]) {
  require is_shuffled(before, after), is_by_number(was, before), is_by_number(now, after)
  require was.map(reading => reading.plot) == now.map(reading => reading.plot)
  claim was == now

  permutation_has_same_items(
    before.map(entry => cells_of(entry)),
    after.map(entry => cells_of(entry)),
  )
}
