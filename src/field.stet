// A field as it was sown: a grid of cells, each of which is a plot or bare ground.

pub type Variety = u64
pub type RepeatName = Text

// A gap is a path, a ditch or other unplanted ground. It keeps the mark that it was drawn with.
pub type Cell = planted(Variety, RepeatName?) | gap(Text)

pub fn has_plot(row: [Cell]) -> Bool { row.any(cell => cell is :planted(_, _)) }

// Rows and columns count from 1 at the top left of the map, and gaps count too.
pub data Position { row: Int, column: Int }

pub Position is Shown {
  fn text(self) -> Text { "row {@row} column {@column}" }
}

// A plot that's outside all brackets has no repeat.
pub data Plot { at: Position, variety: Variety, repeat: RepeatName? = none }

pub data Field {
  rows: List<List<Cell>> = [],
  checks: Set<Variety> = Set(),
  repeats: Set<RepeatName> = Set(),
}

// The plot that the map shows at a position, if there is one.
pub spec fn Field.plot_at(self, at: Position) -> Plot? {
  if not (1 <= at.row <= @rows.size and 1 <= at.column <= @rows[at.row - 1].size) { return none }
  :planted(variety, repeat) = @rows[at.row - 1][at.column - 1] else return none
  Plot { at, variety, repeat }
}

pub spec fn Field.is_planted(self, at: Position) -> Bool { @plot_at(at) is not none }

pub spec fn is_in_reading_order(plots: [Plot]) -> Bool {
  every j, later in plots {
    every earlier in plots[..j] {
      (earlier.at.row, earlier.at.column) < (later.at.row, later.at.column)
    }
  }
}

// Lists the plots in reading order.
pub fn Field.plots(self) -> List<Plot> {
  // Each planted cell is listed once, with its own variety and repeat, and nothing else is listed.
  claim every plot in result { @plot_at(plot.at) == plot }
  claim every at: Position { result.count(plot => plot.at == at) == Int(@is_planted(at)) }

  claim is_in_reading_order(result)

  var plots = List<Plot>()
  for row_index, row in @rows {
    for column_index, cell in row {
      invariant every at: Position {
        plots.count(plot => plot.at == at)
          == Int((at.row, at.column) <= (row_index + 1, column_index) and @is_planted(at))
      }

      if cell is :planted(variety, repeat) {
        at = Position { row: row_index + 1, column: column_index + 1 }
        plots.push(Plot { at, variety, repeat })
      }
    }
  }

  plots
}

pub fn Field.is_check(self, plot: Plot) -> Bool { @checks.has(plot.variety) }
