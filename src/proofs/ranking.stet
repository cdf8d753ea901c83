// Why a place in the sorted list counts the better varieties, and why that count is a fair rank.
part of ranking

proof fn better_ones_come_first(ordered: [Tally], tally: Tally, best: Best, count: Int) {
  require 0 <= count <= ordered.size
  require every i, other in ordered { is_better(other, tally, best) == (i < count) }
  claim count_better(ordered, tally, best) == count

  if ordered.size > 0 {
    better_ones_come_first(ordered[..ordered.size - 1], tally, best, min(count, ordered.size - 1))
  }
}

// Whatever beats the better one beats the worse one too, and so does the better one itself.
proof fn fewer_beat_the_better(tallies: [Tally], better: Tally, worse: Tally, best: Best) {
  claim if is_better(better, worse, best) {
    count_better(tallies, better, best) + Int(tallies.has(better))
      <= count_better(tallies, worse, best)
  }

  if tallies.size > 0 {
    fewer_beat_the_better(tallies[..tallies.size - 1], better, worse, best)
  }
}
