fn numbers_near(row: Int, column: Int, places: [(Int, Int)], wanted: Wanted) -> List<Int> {
  var checks = List<Check>()
  for index, place in places {
    checks.push(Check {
      number: index + 1,
      at: Position { row: place.0, column: place.1 },
      value: 0,
    })
  }

  checks_near(Position { row, column }, checks, wanted).map(check => check.number)
}

test "distance is a straight line" {
  expect numbers_near(1, 1, [(1, 4), (3, 3)], 1) == [2]
  expect numbers_near(1, 1, [(1, 5), (4, 4)], 1) == [1]
}

test "every check that ties with the last one counts" {
  around: List<(Int, Int)> = [(1, 2), (1, 1), (2, 1), (2, 3), (3, 3), (9, 9)]
  expect numbers_near(2, 2, around, each(1, 2, 3)) == [1, 3, 4]
  expect numbers_near(2, 2, around, each(4, 5)) == [1, 2, 3, 4, 5]
}

test "a check isn't its own neighbor" {
  expect numbers_near(1, 1, [(1, 1), (1, 9), (1, 5)], 1) == [3]
  expect numbers_near(1, 1, [(1, 1)], 1).is_empty()
}

test "all the checks are used if there are too few" {
  expect numbers_near(1, 1, [(5, 5), (900, 900)], each(2, 3, Int.max_value())) == [1, 2]
  expect numbers_near(1, 1, [], 3).is_empty()
}
