// Lays out what the commands print.
import csv
import unicode
import ./amounts { Amount, Places }
import ./drawing
import ./field { Field, Plot, Position, Variety }
import ./ground { Adjustment }
import ./ranking { Standing }
import ./results { Results }

pub type Format = csv | table | grid

const plot_headings: List<Text> = ["plot", "row", "column", "repeat", "variety", "check"]
const result_headings: List<Text> = ["measurement", "check_mean", "difference", "check_plots"]
const tally_headings: List<Text> = ["rank", "variety", "check", "measured", "lost"]
const mean_headings: List<Text> = ["mean", "adjusted", "vs_checks"]

pub fn book(field: Field, walk: [Plot], format: Format) -> Text {
  lay_out(format, () => book_rows(field, walk), () => book_grid(field, walk))
}

pub fn comparisons(field: Field, results: Results, format: Format) -> Text {
  lay_out(
    format,
    () => comparison_rows(field, results),
    () => {
      titles = ("Measurements", "Differences from the nearest checks")
      two_grids(field, titles, results.comparisons, comparison => Labels {
        at: comparison.reading.plot.at,
        upper: amount_cell(comparison.reading.value, results.measured_places),
        lower: amount_cell(comparison.difference, results.mean_places),
      })
    },
  )
}

// A grid shows the workings in place of the standings.
pub fn ranks(field: Field, adjustment: Adjustment, standings: [Standing], format: Format) -> Text {
  lay_out(
    format,
    () => standing_rows(field, standings, adjustment.places),
    () => {
      two_grids(field, ("Ground", "Adjusted measurements"), adjustment.plots, plot => Labels {
        at: plot.reading.plot.at,
        upper: amount_cell(plot.ground, adjustment.places),
        lower: amount_cell(plot.adjusted, adjustment.places),
      })
    },
  )
}

// Only the rows or the grid is worked out, whichever the format needs.
fn lay_out(format: Format, rows: fn() -> List<List<Text>>, grid: fn() -> Text) -> Text {
  match format {
    :csv => as_csv(rows())
    :table => as_table(rows())
    :grid => grid()
  }
}

// The measurement column is left empty, to be filled in.
fn book_rows(field: Field, walk: [Plot]) -> List<List<Text>> {
  var rows: List<List<Text>> = [plot_headings + ["measurement"]]
  for index, plot in walk { rows.push(plot_cells(field, index, plot) + [""]) }
  rows
}

fn comparison_rows(field: Field, results: Results) -> List<List<Text>> {
  var rows: List<List<Text>> = [plot_headings + result_headings]
  for index, comparison in results.comparisons {
    rows.push(
      plot_cells(field, index, comparison.reading.plot) + [
        amount_cell(comparison.reading.value, results.measured_places),
        amount_cell(comparison.check_mean, results.mean_places),
        amount_cell(comparison.difference, results.mean_places),
        comparison.checks.map(check => "{check.number}").join(" "),
      ]
    )
  }

  rows
}

fn standing_rows(field: Field, standings: [Standing], places: Places) -> List<List<Text>> {
  var rows: List<List<Text>> = [tally_headings + mean_headings]
  for standing in standings {
    tally = standing.tally
    rows.push([
      if standing.rank is some(rank) { "{rank}" } else { "NA" },
      "{tally.variety}",
      check_cell(field, tally.variety),
      "{tally.measured}",
      "{tally.lost}",
      amount_cell(tally.mean, places),
      amount_cell(tally.adjusted, places),
      amount_cell(standing.vs_checks, places),
    ])
  }

  rows
}

fn book_grid(field: Field, walk: [Plot]) -> Text {
  var numbers = Map<Position, Text>()
  for index, plot in walk { numbers[plot.at] = "{index + 1}" }
  drawing.draw(field, "Plot numbers", numbers)
}

// What a plot shows in each of two grids, which are drawn one above the other.
data Labels { at: Position, upper: Text, lower: Text }

fn two_grids<T>(field: Field, titles: (Str, Str), plots: [T], labels_of: fn(T) -> Labels) -> Text {
  var upper = Map<Position, Text>(), lower = Map<Position, Text>()
  for plot in plots {
    labels = labels_of(plot)
    upper[labels.at] = labels.upper
    lower[labels.at] = labels.lower
  }

  drawing.draw(field, titles.0, upper) + "\n" + drawing.draw(field, titles.1, lower)
}

fn check_cell(field: Field, variety: Variety) -> Text {
  if field.checks.has(variety) { "yes" } else { "no" }
}

fn amount_cell(amount: Amount?, places: Places) -> Text {
  if amount is some(known) { amounts.show(known, places) } else { "NA" }
}

fn plot_cells(field: Field, index: Int, plot: Plot) -> List<Text> {
  check = check_cell(field, plot.variety)
  ["{index + 1}", "{plot.at.row}", "{plot.at.column}", plot.repeat else "", "{plot.variety}", check]
}

// Cells hold only numbers and plain words, so none can run as a formula. The writer for
// spreadsheets would quote every row that has a negative difference.
fn as_csv(rows: [List<Text>]) -> Text {
  var writer = csv.Writer.for_programs(',', line_ending: :lf)
  for row in rows { writer.write_row(row) }
  writer.take_text()
}

fn as_table(rows: [List<Text>]) -> Text {
  unicode.format_table(rows, List.filled(rows[0].size, unicode.Align.right))
}
