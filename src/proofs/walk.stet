// Why counting the lanes before a plot's own tells which way the walker faces there.
part of walk

spec fn lane_of(route: Route, at: Position) -> Int {
  match route.along {
    :rows => if route.start.is_top { at.row } else { -at.row }
    :columns => if route.start.is_left { at.column } else { -at.column }
  }
}

spec fn is_rising(lanes: [Int]) -> Bool {
  every j in 0..lanes.size {
    every i in 0..j { lanes[i] < lanes[j] }
  }
}

// Whether these are just the lanes that the walk visits, in its order.
spec fn are_lanes_of(route: Route, walk: [Plot], lanes: [Int]) -> Bool {
  is_rising(lanes)
    and (every j in 0..walk.size {
      every i in 0..j { lane_of(route, walk[i].at) <= lane_of(route, walk[j].at) }
    })
    and (every plot in walk { lanes.has(lane_of(route, plot.at)) })
    and (every lane in lanes {
      any plot in walk { lane_of(route, plot.at) == lane }
    })
}

proof fn odd_lanes_return(route: Route, walk: [Plot], lanes: [Int], index: Int, turns: Int) {
  require are_lanes_of(route, walk, lanes)
  require 0 <= index < walk.size, 0 <= turns < lanes.size
  require lanes[turns] == lane_of(route, walk[index].at)
  claim is_returning(route, walk, index) == (turns % 2 == 1)

  if index == 0 { return }
  if is_same_lane(route, walk[index - 1].at, walk[index].at) {
    odd_lanes_return(route, walk, lanes, index - 1, turns)
  } else {
    // No planted lane is skipped, so the walker came from the one just before.
    prove turns > 0 and lanes[turns - 1] == lane_of(route, walk[index - 1].at)
    odd_lanes_return(route, walk, lanes, index - 1, turns - 1)
  }
}
