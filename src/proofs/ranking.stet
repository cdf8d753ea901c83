// Why counting the better varieties gives a fair rank, and why a mean needs only its own plots.
part of ranking

// Whatever beats the better one beats the worse one too, and so does the better one itself.
proof fn fewer_beat_the_better(tallies: [Tally], better: Tally, worse: Tally, best: Best) {
  claim if is_better(better, worse, best) {
    count_better(tallies, better, best) + Int(tallies.has(better))
      <= count_better(tallies, worse, best)
  }

  if tallies.size > 0 {
    fewer_beat_the_better(tallies[..tallies.size - 1], better, worse, best)
  }
}

proof fn own_plots_stay(before: [AdjustedPlot], after: [AdjustedPlot], variety: Variety) {
  require after.size == before.size
  require every i, plot in before {
    after[i] == plot
      or (plot.reading.plot.variety != variety and after[i].reading.plot.variety != variety)
  }

  claim after.filter(plot => plot.reading.plot.variety == variety)
    == before.filter(plot => plot.reading.plot.variety == variety)

  if before.size > 0 {
    own_plots_stay(before[..before.size - 1], after[..before.size - 1], variety)
  }
}
