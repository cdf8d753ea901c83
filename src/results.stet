// Compares each plot's measurement with the mean of its nearest checks.
import ./amounts { Amount, Places }
import ./field { Field }
import ./nearest { Check, Wanted, is_in_walking_order }
import ./readings { Reading }

// `check_mean` is none if there are no checks to use, and `difference` also if the plot was lost.
pub data Comparison {
  reading: Reading,
  checks: List<Check>,
  check_mean: Amount?,
  difference: Amount?,
}

// The comparisons are in walking order. The places are how many decimals to show.
pub data Results { comparisons: List<Comparison>, measured_places: Places, mean_places: Places }

// How many plots were measured, but had no check to be compared with.
pub data Uncompared { count: Int }

pub Uncompared is Shown {
  fn text(self) -> Text {
    "{@count.with_noun("plot has", "plots have")} no measured check to be compared with"
  }
}

pub fn compare(field: Field, readings: [Reading], wanted: Wanted) -> Results {
  // Every plot keeps its own measurement, and is compared with its own nearest checks.
  claim result.comparisons.map(comparison => comparison.reading) == readings
  claim every comparison in result.comparisons {
    comparison.checks
      == nearest.checks_near(comparison.reading.plot.at, measured_checks(field, readings), wanted)
  }

  claim every comparison in result.comparisons {
    comparison == compare_plot(comparison.reading, comparison.checks, result.mean_places)
  }

  // No plot is judged against itself, a new variety, a lost plot or the same check twice.
  claim every comparison in result.comparisons {
    is_in_walking_order(comparison.checks) and every check in comparison.checks {
      check.at != comparison.reading.plot.at
        and 1 <= check.number <= readings.size
        and is_check_for(field, check, readings[check.number - 1])
    }
  }

  // Measurements get the places that the finest of them needs, and means one more, up to 9.
  claim result.measured_places == amounts.most_places(readings.filter_map(reading => reading.value))
  claim result.mean_places == min(result.measured_places + 1, 9)

  measured_places = amounts.most_places(readings.filter_map(reading => reading.value))
  mean_places = amounts.mean_places(measured_places)
  checks = measured_checks(field, readings)
  comparisons = readings.map(reading => {
    compare_plot(reading, nearest.checks_near(reading.plot.at, checks, wanted), mean_places)
  })

  Results { comparisons, measured_places, mean_places }
}

fn measured_checks(field: Field, readings: [Reading]) -> List<Check> {
  // A new variety is never used as a check, and nor is a lost plot.
  claim every check in result {
    1 <= check.number <= readings.size and is_check_for(field, check, readings[check.number - 1])
  }

  // No measured check is overlooked.
  claim every i, reading in readings {
    if field.checks.has(reading.plot.variety) and reading.value is not none {
      result.any(check => check.number == i + 1)
    }
  }

  // They're in walking order, so none is listed twice.
  claim is_in_walking_order(result)

  var checks = List<Check>()
  for index, reading in readings {
    if field.is_check(reading.plot) and reading.value is some(value) {
      checks.push(Check { number: index + 1, at: reading.plot.at, value })
    }
  }

  checks
}

spec fn is_check_for(field: Field, check: Check, reading: Reading) -> Bool {
  field.checks.has(reading.plot.variety)
    and check.at == reading.plot.at
    and reading.value == check.value
}

fn compare_plot(reading: Reading, take checks: List<Check>, places: Places) -> Comparison {
  claim result.reading == reading and result.checks == old checks

  // The mean is that of the checks that are listed.
  claim (result.check_mean is none) == result.checks.is_empty()
  claim if result.check_mean is some(mean) {
    mean == amounts.rounded_mean(result.checks.map(check => check.value), places)
  }

  // The printed columns add up: the difference is the measurement less the rounded mean.
  claim if result.check_mean is some(mean) and reading.value is some(value) {
    result.difference is some(difference) and mean + difference == value
  } else {
    result.difference is none
  }

  if checks.is_empty() {
    return Comparison { reading, checks, check_mean: none, difference: none }
  }

  mean = amounts.rounded_mean(checks.map(check => check.value), places)
  difference = reading.value.map(value => value - mean)
  Comparison { reading, checks, check_mean: mean, difference }
}

// There's one report for all such plots, or none if there aren't any.
pub fn Results.shortfalls(self) -> List<Uncompared> {
  count = @comparisons.count(each => each.reading.value is not none and each.checks.is_empty())
  if count > 0 { [Uncompared { count }] } else { [] }
}
