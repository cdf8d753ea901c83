import ./field_map

fn varieties_walked(map: Str, start: Corner, along: Along) -> Text {
  plots = plots_in_order(field_map.parse(map), Route { start, along })
  plots.map(plot => "{plot.variety}").join(" ")
}

test "the walk snakes away from each corner" {
  map = "1 2 3\n4 5 6"
  expect varieties_walked(map, :top_left, :rows) == "1 2 3 6 5 4"
  expect varieties_walked(map, :top_right, :rows) == "3 2 1 4 5 6"
  expect varieties_walked(map, :bottom_left, :rows) == "4 5 6 3 2 1"
  expect varieties_walked(map, :bottom_right, :rows) == "6 5 4 1 2 3"
  expect varieties_walked(map, :top_left, :columns) == "1 4 5 2 3 6"
  expect varieties_walked(map, :top_right, :columns) == "3 6 5 2 1 4"
  expect varieties_walked(map, :bottom_left, :columns) == "4 1 2 5 6 3"
  expect varieties_walked(map, :bottom_right, :columns) == "6 3 2 5 4 1"
}

test "crossing a path isn't a turn" {
  map = "~~~~~\n1 | 2\n-----\n3 | 4"
  expect varieties_walked(map, :top_left, :rows) == "1 2 4 3"
  expect varieties_walked(map, :top_left, :columns) == "1 3 4 2"
}

test "a corner with no plot still sets the direction" {
  expect varieties_walked(". . 1\n2 3 4\n5 . .", :top_left, :rows) == "1 4 3 2 5"
}

// Steps through the grid cell by cell, as a person would.
fn walk_on_foot(grid: [[u8?; 4]], start: Corner, along: Along) -> List<Plot> {
  var rows = List.filled_by(grid.size, index => index + 1), columns: List<Int> = [1, 2, 3, 4]
  if start is :bottom_left | :bottom_right { rows.reverse() }
  if start is :top_right | :bottom_right { columns.reverse() }

  lanes = if along is :rows { rows } else { columns }
  var steps = copy if along is :rows { columns } else { rows }
  var visited = List<Plot>()
  for lane in lanes {
    visited_before = visited.size
    for step in steps {
      (row, column) = if along is :rows { (lane, step) } else { (step, lane) }
      if grid[row - 1][column - 1] is some(variety) {
        visited.push(Plot { at: Position { row, column }, variety })
      }
    }

    if visited.size > visited_before { steps.reverse() }
  }

  visited
}

test "the walk matches one made on foot" (grid: List<[u8?; 4]>, route: Route) {
  var field = Field {}
  for row in grid {
    field.rows.push(row.map(cell => if cell is some(n) { :planted(n, none) } else { :gap(".") }))
  }

  expect plots_in_order(field, route) == walk_on_foot(grid, route.start, route.along)
}
