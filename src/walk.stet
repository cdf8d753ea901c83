// The back-and-forth order in which a field's plots are visited.
part proofs/walk

import ./field { Field, Plot, Position }

pub table Corner | is_top: Bool | is_left: Bool {
  top_left       | true         | true
  top_right      | true         | false
  bottom_left    | false        | true
  bottom_right   | false        | false
}

pub type Along = rows | columns

// A lane is a row or a column, whichever the route goes along.
pub data Route { start: Corner, along: Along }

// Returns (lane, place in that lane). Both grow with the distance from the starting corner.
fn Route.locate(self, at: Position) -> (Int, Int) {
  row = if @start.is_top { at.row } else { -at.row }
  column = if @start.is_left { at.column } else { -at.column }
  match @along {
    :rows => (row, column)
    :columns => (column, row)
  }
}

spec fn is_no_further(route: Route, a: Position, b: Position) -> Bool {
  match (route.along, route.start) {
    (:rows, :top_left | :top_right) => a.row <= b.row
    (:rows, :bottom_left | :bottom_right) => a.row >= b.row
    (:columns, :top_left | :bottom_left) => a.column <= b.column
    (:columns, :top_right | :bottom_right) => a.column >= b.column
  }
}

spec fn is_same_lane(route: Route, a: Position, b: Position) -> Bool {
  if route.along is :rows { a.row == b.row } else { a.column == b.column }
}

// Whether a step along a lane leads away from the side of the field where the walk started.
spec fn is_outward(route: Route, from: Position, to: Position) -> Bool {
  match (route.along, route.start) {
    (:rows, :top_left | :bottom_left) => from.column < to.column
    (:rows, :top_right | :bottom_right) => from.column > to.column
    (:columns, :top_left | :top_right) => from.row < to.row
    (:columns, :bottom_left | :bottom_right) => from.row > to.row
  }
}

// Whether the walker is facing the starting side, at the plot with this index. They set out with
// their back to it, and turn round whenever they change lanes.
spec fn is_returning(route: Route, walk: [Plot], index: Int) -> Bool {
  if not (1 <= index < walk.size) { return false }
  was_returning = is_returning(route, walk, index - 1)
  if is_same_lane(route, walk[index - 1].at, walk[index].at) {
    was_returning
  } else {
    not was_returning
  }
}

pub fn plots_in_order(field: Field, route: Route) -> List<Plot> {
  // Every planted plot is visited exactly once, and no path is.
  claim every at: Position {
    result.count(plot => plot.at == at) == Int(field.is_planted(at))
  }

  claim every plot in result { field.plot_at(plot.at) == plot }

  // It moves away from the starting corner, and never comes back to a lane that it has left.
  claim every i in 1..result.size { is_no_further(route, result[i - 1].at, result[i].at) }

  // It goes out along the first planted lane, back along the next, and so on.
  claim every i in 1..result.size {
    if is_same_lane(route, result[i - 1].at, result[i].at) {
      is_outward(route, result[i - 1].at, result[i].at) != is_returning(route, result, i)
    }
  }

  plots = field.plots()

  // Only lanes that have a plot are walked, so a path between two of them isn't an extra turn.
  lanes = Set.of(plots.map(plot => route.locate(plot.at).0)).keys().sorted()
  prove every lane in lanes {
    any plot in plots { lane_of(route, plot.at) == lane }
  }

  prove is_rising(lanes)
  walk = plots.sorted_by(plot => {
    (lane, place) = route.locate(plot.at)
    (lane, if turns_before(lane, lanes) % 2 == 0 { place } else { -place })
  })

  // The walker has turned once for each planted lane before this one.
  prove are_lanes_of(route, walk, lanes)
  prove every i, plot in walk {
    is_returning(route, walk, i) == (turns_before(lane_of(route, plot.at), lanes) % 2 == 1)
  } by {
    odd_lanes_return(route, walk, lanes, i, turns_before(lane_of(route, plot.at), lanes))
  }

  prove every i in 1..walk.size { walk[i - 1].at != walk[i].at }
  walk
}

fn turns_before(lane: Int, lanes: [Int]) -> Int {
  claim if is_rising(lanes) and lanes.has(lane) { lanes.get(result) == lane }

  lanes.partition_point(earlier => earlier < lane)
}
