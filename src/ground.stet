// Allows for the ground, which is judged by how the checks near a plot did against their own means.
part proofs/ground

import ./amounts { Amount, Measurement, Places }
import ./field { Field, Variety }
import ./nearest { Check, Wanted, is_in_walking_order }
import ./readings { Reading }

// A check variety with fewer measured plots than this says nothing of the ground.
const plots_needed = 2

// `adjusted` is none if the plot was lost.
pub data AdjustedPlot { reading: Reading, ground: Amount, adjusted: Amount? }

// The plots are in walking order. The places are those that every mean is rounded to.
pub data Adjustment { plots: List<AdjustedPlot>, places: Places }

// Why the ground is judged by fewer checks than the map has, by none, or by too few plots to vary.
pub type Shortfall =
  | check_not_measured_twice(Variety)
  | nothing_to_adjust_by
  | nearest_takes_every_plot(count: Int)

pub Shortfall is Shown {
  fn text(self) -> Text {
    match self {
      :check_not_measured_twice(variety) =>
        "check {variety} has fewer than two measured plots, so it adjusts nothing"
      :nothing_to_adjust_by => "no checks to adjust by, so plain means are ranked"
      :nearest_takes_every_plot(count) =>
        "only {count.with_noun("check plot", "check plots")} to adjust by, "
          + "so new varieties are ranked on plain means. Try a smaller --nearest"
    }
  }
}

spec fn measurements_of(readings: [Reading], variety: Variety) -> [Measurement] {
  readings.filter(reading => reading.plot.variety == variety).filter_map(reading => reading.value)
}

spec fn has_surplus(field: Field, readings: [Reading], reading: Reading) -> Bool {
  field.checks.has(reading.plot.variety)
    and reading.value is not none
    and measurements_of(readings, reading.plot.variety).size >= 2
}

pub spec fn count_surpluses(field: Field, readings: [Reading]) -> Int {
  readings.count(reading => has_surplus(field, readings, reading))
}

// Whether this is the value less the exact mean of `own`, rounded once.
spec fn is_surplus(
  surplus: Amount,
  value: Measurement,
  own: [Measurement],
  places: Places,
) -> Bool {
  excess = value.units * own.size - own.sum(other => other.units)
  surplus.units == amounts.rounded_share(excess, own.size, places)
}

pub fn adjust(field: Field, readings: [Reading], wanted: Wanted) -> Adjustment {
  // Every plot keeps its own measurement, and is adjusted by the surpluses of this same field.
  claim result.plots.map(plot => plot.reading) == readings
  claim every i, plot in result.plots {
    plot
      == adjust_plot(readings[i], surpluses(field, readings, result.places), wanted, result.places)
  }

  // Means get one more place than the finest measurement needs, up to 9.
  claim result.places
    == min(amounts.most_places(readings.filter_map(reading => reading.value)) + 1, 9)

  places = amounts.mean_places(amounts.most_places(readings.filter_map(reading => reading.value)))
  checks = surpluses(field, readings, places)
  plots = readings.map(reading => adjust_plot(reading, checks, wanted, places))
  Adjustment { plots, places }
}

fn adjust_plot(reading: Reading, checks: [Check], wanted: Wanted, places: Places) -> AdjustedPlot {
  claim result.reading == reading

  // The ground is the mean of the nearest surpluses, or 0 if there are none.
  spec used =
    checks.filter(check => nearest.is_among_nearest(check, checks, reading.plot.at, wanted))
  claim result.ground.units
    == amounts.rounded_share(used.sum(check => check.value.units), used.size, places)

  claim if reading.value is some(value) {
    result.adjusted is some(adjusted) and adjusted + result.ground == value
  } else {
    result.adjusted is none
  }

  near = nearest.checks_near(reading.plot.at, checks, wanted).map(check => check.value)
  ground: Amount = if near.is_empty() { 0 } else { amounts.rounded_mean(near, places) }
  AdjustedPlot { reading, ground, adjusted: reading.value.map(value => value - ground) }
}

// Lists the plots that have a surplus, in walking order, each with that surplus as its value.
fn surpluses(field: Field, readings: [Reading], places: Places) -> List<Check> {
  // Each is a measured plot of a check variety that has two, set against that variety's own mean.
  claim every check in result {
    1 <= check.number <= readings.size
      and is_surplus_for(field, readings, check, readings[check.number - 1], places)
  }

  // None is overlooked, or listed twice.
  claim every i, reading in readings {
    if has_surplus(field, readings, reading) { result.any(check => check.number == i + 1) }
  }

  claim is_in_walking_order(result)

  usable = split_checks(field, readings).usable
  var checks = List<Check>()
  for index, reading in readings {
    if usable.get(reading.plot.variety) is some(own) and reading.value is some(value) {
      surplus = surplus_over(value, own, places)
      checks.push(Check { number: index + 1, at: reading.plot.at, value: surplus })
    }
  }

  checks
}

spec fn is_surplus_for(
  field: Field,
  readings: [Reading],
  check: Check,
  reading: Reading,
  places: Places,
) -> Bool {
  has_surplus(field, readings, reading)
    and check.at == reading.plot.at
    and reading.value is some(value)
    and is_surplus(check.value, value, measurements_of(readings, reading.plot.variety), places)
}

// A value less an exact mean is the mean of its differences, so this rounds only once.
fn surplus_over(value: Measurement, own: [Measurement], places: Places) -> Amount {
  require own.size > 0
  claim is_surplus(result, value, own, places)

  amounts.rounded_mean(own.map(other => value - other), places)
}

pub fn find_shortfalls(field: Field, readings: [Reading], wanted: Wanted) -> List<Shortfall> {
  // Just those check varieties on the map are reported that have fewer than two measured plots.
  claim every variety: Variety {
    result.has(:check_not_measured_twice(variety))
      == (is_check_on_map(field, readings, variety) and measurements_of(readings, variety).size < 2)
  }

  // There are said to be no checks to adjust by if, and only if, no plot has a surplus.
  claim result.has(:nothing_to_adjust_by)
    == every reading in readings { not has_surplus(field, readings, reading) }

  // If some plots have one, but no more than are wanted, their count is reported, and comes last.
  spec total = count_surpluses(field, readings)
  claim every count: Int {
    result.has(:nearest_takes_every_plot(count)) == (count == total and 0 < total <= wanted)
  }

  claim if 0 < total <= wanted { result.last() is some(:nearest_takes_every_plot(_)) }

  checks = split_checks(field, readings)
  var shortfalls = checks.unusable.map(variety => Shortfall.check_not_measured_twice(variety))
  prove every variety: Variety {
    shortfalls.has(:check_not_measured_twice(variety)) == checks.unusable.has(variety)
  }

  surplus_count =
    readings.count(reading => reading.value is not none and checks.usable.has(reading.plot.variety))
  if surplus_count == 0 {
    shortfalls.push(:nothing_to_adjust_by)
  } else if surplus_count <= wanted {
    shortfalls.push(:nearest_takes_every_plot(surplus_count))
  }

  shortfalls
}

// The check varieties on the map. Those with enough measured plots have their measurements.
data CheckVarieties { usable: Map<Variety, List<Measurement>>, unusable: List<Variety> }

fn split_checks(field: Field, readings: [Reading]) -> CheckVarieties {
  claim every variety: Variety {
    if field.checks.has(variety) and measurements_of(readings, variety).size >= 2 {
      result.usable.get(variety) is some(own) and own == measurements_of(readings, variety)
    } else {
      not result.usable.has(variety)
    }
  }

  // The rest are listed once each, in rising order.
  claim every variety: Variety {
    result.unusable.has(variety)
      == (is_check_on_map(field, readings, variety) and measurements_of(readings, variety).size < 2)
  }

  claim every i in 1..result.unusable.size { result.unusable[i - 1] < result.unusable[i] }

  measured = check_measurements(field, readings)
  usable = measured.filter((_, own) => own.size >= plots_needed)
  unusable = measured.keys().filter(variety => not usable.has(variety)).sorted()
  CheckVarieties { usable, unusable }
}

spec fn is_check_on_map(field: Field, readings: [Reading], variety: Variety) -> Bool {
  field.checks.has(variety) and readings.any(reading => reading.plot.variety == variety)
}

// Has every check variety that's on the map, even if all of its plots were lost.
fn check_measurements(field: Field, readings: [Reading]) -> Map<Variety, List<Measurement>> {
  claim every variety: Variety {
    result.has(variety) == is_check_on_map(field, readings, variety)
  }

  claim every variety: Variety {
    if field.checks.has(variety) {
      (result.get(variety) else []) == measurements_of(readings, variety)
    }
  }

  var measured = Map<Variety, List<Measurement>>()
  for index, reading in readings {
    invariant every variety: Variety {
      measured.has(variety) == is_check_on_map(field, readings[..index], variety)
    }

    invariant every variety: Variety {
      if field.checks.has(variety) {
        (measured.get(variety) else []) == measurements_of(readings[..index], variety)
      }
    }

    if not field.is_check(reading.plot) { continue }
    edit own = measured.get_or_insert(reading.plot.variety, [])
    if reading.value is some(value) { own.push(value) }
  }

  measured
}
