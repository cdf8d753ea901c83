// A field as it was sown: a grid of cells, each of which is a plot or bare ground.

pub type Variety = u64

// A gap is a path, a ditch or other unplanted ground. It keeps the mark that it was drawn with.
pub type Cell = planted(Variety) | gap(Text)

// Rows and columns count from 1 at the top left of the map, and gaps count too.
pub data Position { row: Int, column: Int }

pub Position is Shown {
  fn text(self) -> Text { "row {@row} column {@column}" }
}

pub data Plot { at: Position, variety: Variety }

pub data Field { rows: List<List<Cell>>, checks: Set<Variety> }

// What the map shows at a position, if that's a plot.
pub spec fn Field.variety_at(self, at: Position) -> Variety? {
  if not (1 <= at.row <= @rows.size and 1 <= at.column <= @rows[at.row - 1].size) { return none }
  if @rows[at.row - 1][at.column - 1] is :planted(variety) { variety } else { none }
}

pub spec fn Field.is_planted(self, at: Position) -> Bool { @variety_at(at) is not none }

// Lists the plots in reading order.
pub fn Field.plots(self) -> List<Plot> {
  // Each planted cell is listed once, with its own variety, and nothing else is listed.
  claim every plot in result { @variety_at(plot.at) == plot.variety }
  claim every at: Position { result.count(plot => plot.at == at) == Int(@is_planted(at)) }

  var plots = List<Plot>()
  for row_index, row in @rows {
    invariant every at: Position {
      plots.count(plot => plot.at == at) == Int(at.row <= row_index and @is_planted(at))
    }

    for column_index, cell in row {
      invariant every at: Position {
        plots.count(plot => plot.at == at)
          == Int((at.row, at.column) <= (row_index + 1, column_index) and @is_planted(at))
      }

      if cell is :planted(variety) {
        plots.push(Plot { at: Position { row: row_index + 1, column: column_index + 1 }, variety })
      }
    }
  }

  plots
}

pub fn Field.is_check(self, plot: Plot) -> Bool { @checks.has(plot.variety) }
