// Finds the check plots that are nearest to a plot.
import ./amounts { Amount }
import ./field { Position }

pub type Wanted = Int where it >= 1

// A check plot, with the value that it gives to a mean. Its number is its turn in the walk.
pub data Check { number: Int, at: Position, value: Amount }

pub spec fn is_in_walking_order(checks: [Check]) -> Bool {
  every j in 0..checks.size {
    every i in 0..j { checks[i].number < checks[j].number }
  }
}

spec fn exact_square_distance(a: Position, b: Position) -> Int {
  (a.row - b.row) * (a.row - b.row) + (a.column - b.column) * (a.column - b.column)
}

// How many checks, apart from the plot itself, are nearer to it than this square distance.
spec fn count_nearer(checks: [Check], at: Position, distance: Int) -> Int {
  checks.count(check => check.at != at and exact_square_distance(check.at, at) < distance)
}

// A check is among a plot's nearest if fewer than `wanted` others are nearer, so ties all count.
pub spec fn is_among_nearest(check: Check, checks: [Check], at: Position, wanted: Int) -> Bool {
  check.at != at and count_nearer(checks, at, exact_square_distance(check.at, at)) < wanted
}

pub fn checks_near(at: Position, checks: [Check], wanted: Wanted) -> List<Check> {
  claim result == checks.filter(check => is_among_nearest(check, checks, at, wanted))
  claim if is_in_walking_order(checks) { is_in_walking_order(result) }

  reach = reach_of(at, checks, wanted) else return []
  checks.filter(check => check.at != at and square_distance(check.at, at) <= reach)
}

// The square distance to the furthest of a plot's nearest checks, or none if it has none.
fn reach_of(at: Position, checks: [Check], wanted: Wanted) -> Int? {
  claim every check in checks {
    is_among_nearest(check, checks, at, wanted)
      == (check.at != at and result is some(reach) and exact_square_distance(check.at, at) <= reach)
  }

  others = checks.filter(check => check.at != at)
  if others.is_empty() { return none }
  distances = others.map(check => square_distance(check.at, at))
  reach = nth_smallest(distances, min(wanted, others.size))

  // Too few checks lie short of the reach, and enough lie within it. So it's the cutoff.
  prove count_nearer(checks, at, reach) < wanted
  prove distances.count(distance => distance <= reach)
    == others.count(check => exact_square_distance(check.at, at) <= reach)
  prove others.count(check => exact_square_distance(check.at, at) <= reach)
    == count_nearer(checks, at, reach + 1)
  prove count_nearer(checks, at, reach + 1) >= min(wanted, others.size)

  // If there are too few checks, the reach takes in them all.
  prove if wanted > others.size {
    every check in others { exact_square_distance(check.at, at) <= reach }
  } by {
    all_lie_within(others, at, reach)
  }

  prove every check in checks {
    is_among_nearest(check, checks, at, wanted)
      == (check.at != at and exact_square_distance(check.at, at) <= reach)
  } by {
    more_lie_further_out(checks, at, exact_square_distance(check.at, at), reach)
    more_lie_further_out(checks, at, reach + 1, exact_square_distance(check.at, at))
  }

  reach
}

proof fn all_lie_within(checks: [Check], at: Position, reach: Int) {
  claim if checks.count(check => exact_square_distance(check.at, at) <= reach) >= checks.size {
    every check in checks { exact_square_distance(check.at, at) <= reach }
  }
}

proof fn more_lie_further_out(checks: [Check], at: Position, near: Int, far: Int) {
  claim if near <= far {
    count_nearer(checks, at, near) <= count_nearer(checks, at, far)
  }
}

fn square_distance(a: Position, b: Position) -> Int {
  claim result == exact_square_distance(a, b)

  rows = a.row - b.row
  columns = a.column - b.column
  rows * rows + columns * columns
}

// Searches outward from zero. The answer is usually small, so this is much quicker than a sort.
fn nth_smallest(distances: [Int], n: Int) -> Int {
  proved require 1 <= n <= distances.size, every distance in distances { distance >= 0 }
  claim distances.count(distance => distance < result) < n
  claim distances.count(distance => distance <= result) >= n

  var low = 0, high = 1
  while distances.count(distance => distance <= high) < n {
    low = high + 1
    high *= 2
  }

  while low < high {
    middle = low + (high - low) / 2
    if distances.count(distance => distance <= middle) < n {
      low = middle + 1
    } else {
      high = middle
    }
  }

  high
}
