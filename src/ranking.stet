// Ranks the varieties by the means of their adjusted measurements.
import ./amounts { Amount, Places }
import ./field { Field, Variety }
import ./ground { AdjustedPlot, Adjustment }

pub type Best = high | low

// How many of a variety's plots were measured and lost. The means are none if none was measured.
pub data Tally { variety: Variety, measured: Int, lost: Int, mean: Amount?, adjusted: Amount? }

// A variety with no measured plot has neither a rank nor a `vs_checks`.
pub data Standing { rank: Int?, tally: Tally, vs_checks: Amount? }

pub fn rank(field: Field, adjustment: Adjustment, best: Best) -> List<Standing> {
  tallies = tally_varieties(adjustment)
  checks_mean = mean_of_checks(field, tallies, adjustment.places)
  ordered = tallies.sorted_by(tally => (tally.order(best), tally.variety))
  ordered.map(tally => Standing {
    rank: rank_among(tally, ordered, best),
    tally,
    vs_checks: tally.lead_over(checks_mean),
  })
}

fn tally_varieties(adjustment: Adjustment) -> List<Tally> {
  adjustment.plots
    .group_by(plot => plot.reading.plot.variety)
    .map((variety, plots) => tally_plots(variety, plots, adjustment.places))
}

fn tally_plots(variety: Variety, plots: [AdjustedPlot], places: Places) -> Tally {
  Tally {
    variety,
    measured: plots.count(plot => plot.reading.value is not none),
    lost: plots.count(plot => plot.reading.value is none),
    mean: mean_if_any(plots.filter_map(plot => plot.reading.value), places),
    adjusted: mean_if_any(plots.filter_map(plot => plot.adjusted), places),
  }
}

// Each check variety counts once, however many plots it has.
fn mean_of_checks(field: Field, tallies: [Tally], places: Places) -> Amount? {
  checks = tallies.filter(tally => field.checks.has(tally.variety))
  mean_if_any(checks.filter_map(tally => tally.adjusted), places)
}

fn mean_if_any(values: [Amount], places: Places) -> Amount? {
  if values.is_empty() { none } else { amounts.rounded_mean(values, places) }
}

// A better variety has a smaller key, and one with no measured plot has the largest.
fn Tally.order(self, best: Best) -> (Bool, Amount) {
  adjusted = @adjusted else return (true, 0)
  match best {
    :high => (false, -adjusted)
    :low => (false, adjusted)
  }
}

// Varieties that tie all get the rank of the first of them.
fn rank_among(tally: Tally, ordered: [Tally], best: Best) -> Int? {
  if tally.adjusted is none { return none }
  1 + ordered.partition_point(other => other.order(best) < tally.order(best))
}

fn Tally.lead_over(self, checks_mean: Amount?) -> Amount? { (try @adjusted) - (try checks_mean) }
