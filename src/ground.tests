import ./field_map
import ./readings as reading_text

// The measurements are given in reading order.
fn plots_of(map: Str, measurements: Str, wanted: Wanted) -> List<AdjustedPlot> {
  field = field_map.parse(map).field
  adjust(field, reading_text.parse(measurements, field.plots()), wanted).plots
}

fn grounds(map: Str, measurements: Str, wanted: Wanted) -> List<Amount> {
  plots_of(map, measurements, wanted).map(plot => plot.ground)
}

fn adjusted(map: Str, measurements: Str, wanted: Wanted) -> List<Amount?> {
  plots_of(map, measurements, wanted).map(plot => plot.adjusted)
}

test "every plot is adjusted by the surpluses near it, and never by its own" {
  map = "checks: 90 91\n90 1 91 | 90 2 91"
  expect grounds(map, "4 7 8 6 8 10", 2) == [0, -1, 0, 0, 1, 0]
  expect grounds(map, "4 7 8 6 8 10", 1) == [-1, -1, 0, 0, 1, 1]
  expect adjusted(map, "4 7 8 6 8 10", 1) == [5, 8, 8, 6, 7, 9]
}

test "a good check and a poor one say the same of even ground" {
  expect grounds("checks: 8 9\n8 1 8 9 2 9", "1 5 1 70 5 70", each(1, 2, 3)) == [0, 0, 0, 0, 0, 0]
}

test "a check with one measured plot is passed over, but is adjusted itself" {
  expect adjusted("checks: 90 92\n90 1 92 2 92 3 90", "4 5 9 6 NA 8 6", 1)
    == [3, 6, 10, 6, none, 7, 7]
}

test "a lost plot has a ground" {
  expect grounds("checks: 9\n9 1 9 9", "4 NA NA 6", 1) == [1, -1, 1, -1]
}

test "with no surplus, every ground is 0" {
  expect grounds(each("1 1 2", "checks: 2\n1 1 2", "checks: 1 2\n1 2 2"), "4 NA 6", 3) == [0, 0, 0]
}

test "a surplus is taken from the exact mean, and its half is rounded away from zero" {
  // The mean is 1.25. If it were rounded first, the last surplus would be 0.7.
  map = "checks: 9\n1 9 9 9 9 2"
  expect grounds(map, "0 1 1 1 2 0", 1) == [-0.3, -0.3, -0.3, 0.3, -0.3, 0.8]
  expect grounds(map, "0 -1 -1 -1 -2 0", 1) == [0.3, 0.3, 0.3, -0.3, 0.3, -0.8]
}

test "a ground is the mean of surpluses that were already rounded" {
  // The surpluses beside variety 1 are -0.3 and 0. Unrounded, -0.25 and 0 would give -0.1.
  expect grounds("checks: 8 9\n8 1 9 9 8 8 8", "1 0 5 5 1 1 2", 1)[1] == -0.2
}
