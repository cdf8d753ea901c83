// Why a place in the sorted list counts the better varieties, and why that count is a fair rank.
part of ranking

proof fn better_ones_come_first(ordered: [Tally], tally: Tally, best: Best, count: Int) {
  require 0 <= count <= ordered.size
  require every i, other in ordered { is_better(other, tally, best) == (i < count) }
  claim count_better(ordered, tally, best) == count

  if ordered.size > 0 {
    better_ones_come_first(ordered[..ordered.size - 1], tally, best, min(count, ordered.size - 1))
  }
}

// Whatever beats the better one beats the worse one too, and so does the better one itself.
proof fn fewer_beat_the_better(tallies: [Tally], better: Tally, worse: Tally, best: Best) {
  claim if is_better(better, worse, best) {
    count_better(tallies, better, best) + Int(tallies.has(better))
      <= count_better(tallies, worse, best)
  }

  if tallies.size > 0 {
    fewer_beat_the_better(tallies[..tallies.size - 1], better, worse, best)
  }
}

proof fn own_plots_stay(before: [AdjustedPlot], after: [AdjustedPlot], variety: Variety) {
  require after.size == before.size
  require every i, plot in before {
    after[i] == plot
      or (plot.reading.plot.variety != variety and after[i].reading.plot.variety != variety)
  }

  claim after.filter(plot => plot.reading.plot.variety == variety)
    == before.filter(plot => plot.reading.plot.variety == variety)

  if before.size > 0 {
    own_plots_stay(before[..before.size - 1], after[..before.size - 1], variety)
  }
}
