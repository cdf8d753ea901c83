// Allows for the ground, which is judged by how the checks near a plot did against their own means.
import ./amounts { Amount, Measurement, Places }
import ./field { Field, Variety }
import ./nearest { Check, Wanted }
import ./readings { Reading }

// A check variety with fewer measured plots than this says nothing of the ground.
const plots_needed = 2

// `adjusted` is none if the plot was lost.
pub data AdjustedPlot { reading: Reading, ground: Amount, adjusted: Amount? }

// The plots are in walking order. The places are those that every mean is rounded to.
pub data Adjustment { plots: List<AdjustedPlot>, places: Places }

// Why the ground is judged by fewer checks than the map has, or by none.
pub type Shortfall = too_few_plots(Variety) | no_checks

pub Shortfall is Shown {
  fn text(self) -> Text {
    match self {
      :too_few_plots(variety) =>
        "check {variety} has fewer than two measured plots, so it adjusts nothing"
      :no_checks => "no checks to adjust by, so plain means are ranked"
    }
  }
}

pub fn adjust(field: Field, readings: [Reading], wanted: Wanted) -> Adjustment {
  places = amounts.mean_places(amounts.most_places(readings.filter_map(reading => reading.value)))
  checks = surpluses(field, readings, places)
  plots = readings.map(reading => adjust_plot(reading, checks, wanted, places))
  Adjustment { plots, places }
}

fn adjust_plot(reading: Reading, checks: [Check], wanted: Wanted, places: Places) -> AdjustedPlot {
  near = nearest.checks_near(reading.plot.at, checks, wanted).map(check => check.value)
  ground: Amount = if near.is_empty() { 0 } else { amounts.rounded_mean(near, places) }
  AdjustedPlot { reading, ground, adjusted: reading.value.map(value => value - ground) }
}

// Lists the plots that have a surplus, in walking order, each with that surplus as its value.
fn surpluses(field: Field, readings: [Reading], places: Places) -> List<Check> {
  measured = check_measurements(field, readings)
  var checks = List<Check>()
  for index, reading in readings {
    own = measured.get(reading.plot.variety) else continue
    if own.size >= plots_needed and reading.value is some(value) {
      surplus = surplus_over(value, own, places)
      checks.push(Check { number: index + 1, at: reading.plot.at, value: surplus })
    }
  }

  checks
}

// A value less an exact mean is the mean of its differences, so this rounds only once.
fn surplus_over(value: Measurement, own: [Measurement], places: Places) -> Amount {
  require own.size > 0

  amounts.rounded_mean(own.map(other => value - other), places)
}

pub fn find_shortfalls(field: Field, readings: [Reading]) -> List<Shortfall> {
  measured = check_measurements(field, readings)
  unused = measured.keys().filter(variety => measured[variety].size < plots_needed).sorted()
  var shortfalls = unused.map(variety => Shortfall.too_few_plots(variety))
  if unused.size == measured.size { shortfalls.push(:no_checks) }
  shortfalls
}

// Has every check variety that's on the map, even if all of its plots were lost.
fn check_measurements(field: Field, readings: [Reading]) -> Map<Variety, List<Measurement>> {
  var measured = Map<Variety, List<Measurement>>()
  for reading in readings {
    if not field.is_check(reading.plot) { continue }
    edit own = measured.get_or_insert(reading.plot.variety, [])
    if reading.value is some(value) { own.push(value) }
  }

  measured
}
