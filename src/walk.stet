// The back-and-forth order in which a field's plots are visited.
import ./field { Field, Plot, Position }

pub table Corner | is_top: Bool | is_left: Bool {
  top_left       | true         | true
  top_right      | true         | false
  bottom_left    | false        | true
  bottom_right   | false        | false
}

pub type Along = rows | columns

// A lane is a row or a column, whichever the route goes along.
pub data Route { start: Corner, along: Along }

// Returns (lane, place in that lane). Both grow with the distance from the starting corner.
fn Route.locate(self, at: Position) -> (Int, Int) {
  row = if @start.is_top { at.row } else { -at.row }
  column = if @start.is_left { at.column } else { -at.column }
  match @along {
    :rows => (row, column)
    :columns => (column, row)
  }
}

spec fn is_no_further(route: Route, a: Position, b: Position) -> Bool {
  match (route.along, route.start) {
    (:rows, :top_left | :top_right) => a.row <= b.row
    (:rows, :bottom_left | :bottom_right) => a.row >= b.row
    (:columns, :top_left | :bottom_left) => a.column <= b.column
    (:columns, :top_right | :bottom_right) => a.column >= b.column
  }
}

pub fn plots_in_order(field: Field, route: Route) -> List<Plot> {
  // Every planted plot is visited exactly once, and no path is.
  claim every at: Position {
    result.count(plot => plot.at == at) == Int(field.is_planted(at))
  }

  claim every plot in result { field.plot_at(plot.at) == plot }

  // It moves away from the starting corner, and never comes back to a lane that it has left.
  claim every i in 1..result.size { is_no_further(route, result[i - 1].at, result[i].at) }

  plots = field.plots()

  // Only lanes that have a plot are walked, so a path between two of them isn't an extra turn.
  lanes = Set.of(plots.map(plot => route.locate(plot.at).0)).keys().sorted()
  plots.sorted_by(plot => {
    (lane, place) = route.locate(plot.at)
    turns = lanes.partition_point(earlier => earlier < lane)
    (lane, if turns % 2 == 0 { place } else { -place })
  })
}
