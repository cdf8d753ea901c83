// Ranks the varieties by the means of their adjusted measurements.
part proofs/ranking

import ./amounts { Amount, Places }
import ./field { Field, Variety }
import ./ground { AdjustedPlot, Adjustment }
import ./nearest { Wanted }
import ./readings { Reading }

pub type Best = high | low

// How many of a variety's plots were measured and lost. The means are none if none was measured.
pub data Tally { variety: Variety, measured: Int, lost: Int, mean: Amount?, adjusted: Amount? }

// A variety with no measured plot has neither a rank nor a `vs_checks`.
pub data Standing { rank: Int?, tally: Tally, vs_checks: Amount? }

spec fn is_mean_of(mean: Amount?, values: [Amount], places: Places) -> Bool {
  known = mean else return values.size == 0
  values.size > 0
    and known.units == amounts.rounded_share(values.sum(value => value.units), values.size, places)
}

spec fn plots_of(adjustment: Adjustment, variety: Variety) -> [AdjustedPlot] {
  adjustment.plots.filter(plot => plot.reading.plot.variety == variety)
}

spec fn is_tally_of(tally: Tally, plots: [AdjustedPlot], places: Places) -> Bool {
  tally.measured == plots.count(plot => plot.reading.value is not none)
    and tally.measured + tally.lost == plots.size
    and is_mean_of(tally.mean, plots.filter_map(plot => plot.reading.value), places)
    and is_mean_of(tally.adjusted, plots.filter_map(plot => plot.adjusted), places)
}

// Any `adjusted` is better than none.
spec fn is_better(a: Tally, b: Tally, best: Best) -> Bool {
  first = a.adjusted else return false
  second = b.adjusted else return true
  if best is :high { first > second } else { first < second }
}

spec fn count_better(tallies: [Tally], tally: Tally, best: Best) -> Int {
  tallies.count(other => is_better(other, tally, best))
}

pub fn rank(field: Field, adjustment: Adjustment, best: Best) -> List<Standing> {
  spec listed = result.map(line => line.tally)

  // Every variety that has a plot is listed exactly once, and no other is.
  claim every plot in adjustment.plots {
    result.any(line => line.tally.variety == plot.reading.plot.variety)
  }

  claim every line in result { plots_of(adjustment, line.tally.variety).size > 0 }
  claim result.all_distinct(line => line.tally.variety)

  // Its counts and means are of all its own plots, and no others.
  claim every line in result {
    is_tally_of(line.tally, plots_of(adjustment, line.tally.variety), adjustment.places)
  }

  // The better of two varieties is listed first, and if they tie, the one with the lower number.
  claim every j, later in result {
    every earlier in result[..j] {
      is_better(earlier.tally, later.tally, best)
        or (earlier.tally.adjusted == later.tally.adjusted
          and earlier.tally.variety < later.tally.variety)
    }
  }

  // A rank is one more than the number of better varieties.
  claim every line in result {
    if line.rank is some(rank) {
      line.tally.adjusted is not none and rank == 1 + count_better(listed, line.tally, best)
    } else {
      line.tally.adjusted is none
    }
  }

  // No variety ranks ahead of a better one, or level with it.
  claim every line in result {
    every other in result {
      if is_better(other.tally, line.tally, best) and line.rank is some(rank) {
        other.rank is some(ahead) and ahead < rank
      }
    }
  }

  // `vs_checks` is taken from the mean of the checks that are listed.
  claim every line in result {
    line.vs_checks == line.tally.lead_over(mean_of_checks(field, listed, adjustment.places))
  }

  ordered = tally_varieties(adjustment).sorted_by(tally => (tally.order(best), tally.variety))
  checks_mean = mean_of_checks(field, ordered, adjustment.places)
  standings = ordered.map(tally => Standing {
    rank: rank_among(tally, ordered, best),
    tally,
    vs_checks: tally.lead_over(checks_mean),
  })

  prove standings.map(line => line.tally) == ordered
  prove every worse in ordered {
    every better in ordered {
      if is_better(better, worse, best) {
        count_better(ordered, better, best) < count_better(ordered, worse, best)
      }
    }
  } by {
    fewer_beat_the_better(ordered, better, worse, best)
  }

  standings
}

// How good a check is never favours its neighbours or harms them.
pub proof fn a_better_check_moves_no_other_variety(
  field: Field,
  before: [Reading],
  after: [Reading],
  check: Variety,
  whole: Int,
  wanted: Wanted,
  best: Best,
) {
  require ground.is_shifted(before, after, check, whole)
  claim every was in rank(field, ground.adjust(field, before, wanted), best) {
    every now in rank(field, ground.adjust(field, after, wanted), best) {
      if now.tally.variety == was.tally.variety and was.tally.variety != check {
        now.tally.adjusted == was.tally.adjusted
      }
    }
  } by {
    ground.other_plots_stay(field, before, after, check, whole, wanted)
    if was.tally.variety != check {
      own_plots_stay(
        ground.adjust(field, before, wanted).plots,
        ground.adjust(field, after, wanted).plots,
        was.tally.variety,
      )
    }
  }
}

fn tally_varieties(adjustment: Adjustment) -> List<Tally> {
  claim every plot in adjustment.plots {
    result.any(tally => tally.variety == plot.reading.plot.variety)
  }

  claim result.all_distinct(tally => tally.variety)
  claim every tally in result {
    plots_of(adjustment, tally.variety).size > 0
      and is_tally_of(tally, plots_of(adjustment, tally.variety), adjustment.places)
  }

  adjustment.plots
    .group_by(plot => plot.reading.plot.variety)
    .map((variety, plots) => tally_plots(variety, plots, adjustment.places))
}

fn tally_plots(variety: Variety, plots: [AdjustedPlot], places: Places) -> Tally {
  claim result.variety == variety and is_tally_of(result, plots, places)

  Tally {
    variety,
    measured: plots.count(plot => plot.reading.value is not none),
    lost: plots.count(plot => plot.reading.value is none),
    mean: mean_if_any(plots.filter_map(plot => plot.reading.value), places),
    adjusted: mean_if_any(plots.filter_map(plot => plot.adjusted), places),
  }
}

// Each check variety counts once, however many plots it has.
fn mean_of_checks(field: Field, tallies: [Tally], places: Places) -> Amount? {
  spec of_checks = tallies.filter(tally => field.checks.has(tally.variety))
  claim is_mean_of(result, of_checks.filter_map(tally => tally.adjusted), places)

  checks = tallies.filter(tally => field.checks.has(tally.variety))
  prove identical(checks, of_checks)
  prove identical(
    checks.filter_map(tally => tally.adjusted),
    of_checks.filter_map(tally => tally.adjusted),
  )
  mean_if_any(checks.filter_map(tally => tally.adjusted), places)
}

fn mean_if_any(values: [Amount], places: Places) -> Amount? {
  claim is_mean_of(result, values, places)

  if values.is_empty() { none } else { amounts.rounded_mean(values, places) }
}

// A better variety has a smaller key, and one with no measured plot has the largest.
fn Tally.order(self, best: Best) -> (Bool, Amount) {
  adjusted = @adjusted else return (true, 0)
  match best {
    :high => (false, -adjusted)
    :low => (false, adjusted)
  }
}

// Varieties that tie all get the rank of the first of them.
fn rank_among(tally: Tally, ordered: [Tally], best: Best) -> Int? {
  proved require every j, later in ordered {
    every earlier in ordered[..j] { not is_better(later, earlier, best) }
  }

  claim (result is none) == (tally.adjusted is none)
  claim if result is some(rank) { rank == 1 + count_better(ordered, tally, best) }

  if tally.adjusted is none { return none }
  ahead = ordered.partition_point(other => other.order(best) < tally.order(best))
  prove every i in 0..ahead { is_better(ordered[i], tally, best) }
  prove every i in ahead..ordered.size { not is_better(ordered[i], tally, best) }
  1 + ahead
}

fn Tally.lead_over(self, checks_mean: Amount?) -> Amount? {
  claim if @adjusted is some(adjusted) and checks_mean is some(mean) {
    result is some(lead) and mean + lead == adjusted
  } else {
    result is none
  }

  (try @adjusted) - (try checks_mean)
}
