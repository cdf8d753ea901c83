// A slow model of the walk.
import ./field { Plot, Position }
import ./walk { Along, Corner }

// Steps through the grid cell by cell, as a person would.
pub fn walk_on_foot(grid: [[u8?; 4]], start: Corner, along: Along) -> List<Plot> {
  var rows = List.filled_by(grid.size, index => index + 1), columns: List<Int> = [1, 2, 3, 4]
  if start is :bottom_left | :bottom_right { rows.reverse() }
  if start is :top_right | :bottom_right { columns.reverse() }

  lanes = if along is :rows { rows } else { columns }
  var steps = copy if along is :rows { columns } else { rows }
  var visited = List<Plot>()
  for lane in lanes {
    visited_before = visited.size
    for step in steps {
      (row, column) = if along is :rows { (lane, step) } else { (step, lane) }
      if grid[row - 1][column - 1] is some(variety) {
        visited.push(Plot { at: Position { row, column }, variety })
      }
    }

    if visited.size > visited_before { steps.reverse() }
  }

  visited
}
