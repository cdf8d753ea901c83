import ./field_map
import ./readings as reading_text

// The measurements are given in reading order.
fn results_of(map: Str, measurements: Str, wanted: Wanted) -> Results {
  field = field_map.parse(map).field
  compare(field, reading_text.parse(measurements, field.plots()), wanted)
}

fn differences(map: Str, measurements: Str, wanted: Wanted) -> Text {
  results = results_of(map, measurements, wanted)
  results.comparisons
    .map(each => each.difference.map(amount => amounts.show(amount, results.mean_places)) else "NA")
    .join(" ")
}

test "a plot is compared with the checks beside it, and a check with the other checks" {
  map = "checks: 8 9\n8 1 2 3 9"
  expect differences(map, "10 11 16 19 20", 1) == "-10.0 1.0 1.0 -1.0 10.0"
  expect differences(map, "10 11 16 19 20", 2) == "-10.0 -4.0 1.0 4.0 10.0"
}

test "a path puts a check further away" {
  expect differences("checks: 9\n9 | 1 9", "10 25 20", 1) == "-10.0 5.0 10.0"
}

test "a lost check is passed over, and a lost plot has no difference" {
  expect differences("checks: 9\n1 9 2 9 9", "5 NA NA 4 1", 1) == "1.0 NA NA 3.0 -3.0"
}

test "the mean has one more place than the measurements" {
  expect differences("checks: 9\n1 9 9 9", "5 4.1 4.1 4.2", 3) == "0.87 -0.05 -0.05 0.10"
}

test "the largest measurements don't overflow" {
  top = "999999999.999999999"
  expect differences("checks: 9\n1{" 9".repeat(20)}", "-{top}{" {top}".repeat(20)}", 20)
    == "-1999999999.999999998{" 0.000000000".repeat(20)}"
}

test "plots with no check to use are counted" {
  expect results_of("1 2 3", "1 NA 3", 3).shortfalls() == [Uncompared { count: 2 }]
  expect results_of("checks: 3\n1 2 3", "1 2 3", 3).shortfalls() == [Uncompared { count: 1 }]
  expect results_of("checks: 2 3\n1 2 3", "1 2 3", 3).shortfalls().is_empty()
}

test "a check counts as one of the nearest, and no more" {
  results = results_of("checks: 9\n1 9 9 9", "0 10 20 60", 2)
  expect results.comparisons[0].checks.map(check => check.number) == [2, 3]
  expect results.comparisons[0].check_mean == 15
}
