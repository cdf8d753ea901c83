import ./field_map
import ./readings

// The measurements are given in reading order, and each ground is from the one nearest check.
fn standings(map: Str, measurements: Str, best: Best = :high) -> List<Standing> {
  field = field_map.parse(map).field
  rank(field, ground.adjust(field, readings.parse(measurements, field.plots()), 1), best)
}

fn ranks(map: Str, measurements: Str, best: Best) -> Text {
  standings(map, measurements, best)
    .map(line => "{line.rank.map(rank => "{rank}") else "NA"}:{line.tally.variety}")
    .join(" ")
}

fn leads(map: Str, measurements: Str) -> List<Amount?> {
  standings(map, measurements).map(line => line.vs_checks)
}

test "ties share a rank, and are listed by rising number whichever end is best" {
  expect ranks("7 10 9 8", "1 2 2 3", :high) == "1:8 2:9 2:10 4:7"
  expect ranks("7 10 9 8", "1 2 2 3", :low) == "1:7 2:9 2:10 4:8"
  expect ranks("3 2 1", "5 5 5", each(Best.all)) == "1:1 1:2 1:3"
}

test "means that are equal once they're rounded share a rank" {
  expect ranks("2 2 2 1 1 1 1", "0 0 1 0 0 0 1", each(Best.all)) == "1:1 1:2"
}

test "varieties with no measured plot come last, even behind a zero or a negative mean" {
  expect ranks("2 1 3 4 5", "NA NA 0 -1 1", :high) == "1:5 2:3 3:4 NA:1 NA:2"
  expect ranks("2 1 3 4 5", "NA NA 0 -1 1", :low) == "1:4 2:3 3:5 NA:1 NA:2"
}

test "every plot counts alike, even if it's doubled or outside the brackets" {
  expect standings("[1 1] [1] 1", "1 2 NA 6").map(line => line.tally)
    == [Tally { variety: 1, measured: 3, lost: 1, mean: 3, adjusted: 3 }]
}

test "each check variety that has a mean counts once in vs_checks, and their mean is rounded" {
  expect leads("checks: 7 8 9\n1 7 8 9 9 9", "10 NA 6 2 2 2") == [6, 2, -2, none]
  expect leads("checks: 7 8 9\n1 7 8 9", "2 1 0 0") == [1.7, 0.7, -0.3, -0.3]
}

test "there's no vs_checks unless a check was measured" {
  expect leads(each("1 9", "checks: 9\n1 9"), "5 NA") == [none, none]
}

test "the largest measurements don't overflow" {
  top = "999999999.999999999"
  lines = standings("checks: 9\n1 9 9 9 9 2", "{top} -{top} {top} {top} {top} -{top}")
  expect lines.map(line => line.tally.adjusted)
    == [2499999999.999999998, 250000000, -1499999999.999999999]
}
