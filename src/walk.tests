import ./field_map
import ./on_foot { walk_on_foot }

fn varieties_walked(map: Str, start: Corner, along: Along) -> Text {
  plots = plots_in_order(field_map.parse(map).field, Route { start, along })
  plots.map(plot => "{plot.variety}").join(" ")
}

test "the walk snakes away from each corner" {
  map = "1 2 3\n4 5 6"
  expect varieties_walked(map, :top_left, :rows) == "1 2 3 6 5 4"
  expect varieties_walked(map, :top_right, :rows) == "3 2 1 4 5 6"
  expect varieties_walked(map, :bottom_left, :rows) == "4 5 6 3 2 1"
  expect varieties_walked(map, :bottom_right, :rows) == "6 5 4 1 2 3"
  expect varieties_walked(map, :top_left, :columns) == "1 4 5 2 3 6"
  expect varieties_walked(map, :top_right, :columns) == "3 6 5 2 1 4"
  expect varieties_walked(map, :bottom_left, :columns) == "4 1 2 5 6 3"
  expect varieties_walked(map, :bottom_right, :columns) == "6 3 2 5 4 1"
}

test "crossing a path isn't a turn" {
  map = "~~~~~\n1 | 2\n-----\n3 | 4"
  expect varieties_walked(map, :top_left, :rows) == "1 2 4 3"
  expect varieties_walked(map, :top_left, :columns) == "1 3 4 2"
}

test "a corner with no plot still sets the direction" {
  expect varieties_walked(". . 1\n2 3 4\n5 . .", :top_left, :rows) == "1 4 3 2 5"
}

test "the walk matches one made on foot" (grid: List<[u8?; 4]>, route: Route) {
  var field = Field {}
  for row in grid {
    field.rows.push(row.map(cell => if cell is some(n) { :planted(n, none) } else { :gap(".") }))
  }

  expect plots_in_order(field, route) == walk_on_foot(grid, route.start, route.along)
}
