// A slow model of the walk.
import ./field { Field, Plot, Position }
import ./walk { Along, Corner, Route }

// Steps through the grid cell by cell, as a person would.
pub fn walk_on_foot(grid: [[u8?; 4]], start: Corner, along: Along) -> List<Plot> {
  var rows = List.filled_by(grid.size, index => index + 1), columns: List<Int> = [1, 2, 3, 4]
  if start is :bottom_left | :bottom_right { rows.reverse() }
  if start is :top_right | :bottom_right { columns.reverse() }

  lanes = if along is :rows { rows } else { columns }
  var steps = copy if along is :rows { columns } else { rows }
  var visited = List<Plot>()
  for lane in lanes {
    visited_before = visited.size
    for step in steps {
      (row, column) = if along is :rows { (lane, step) } else { (step, lane) }
      if grid[row - 1][column - 1] is some(variety) {
        visited.push(Plot { at: Position { row, column }, variety })
      }
    }

    if visited.size > visited_before { steps.reverse() }
  }

  visited
}

// The plots of a sketch's field in walking order, each with its repeat.
pub fn expected_walk(field: Field, route: Route) -> List<Plot> {
  var grid = List<[u8?; 4]>(), repeat_at = Map<(Int, Int), Text>()
  for row_index, row in field.rows {
    grid.push([none; 4])
    for column_index, cell in row {
      :planted(variety, repeat) = cell else continue
      grid[row_index][column_index] = u8(variety)
      if repeat is some(name) { repeat_at[(row_index + 1, column_index + 1)] = name }
    }
  }

  walk_on_foot(grid, route.start, route.along)
    .map(plot => Plot { ..plot, repeat: repeat_at.get((plot.at.row, plot.at.column)) })
}
