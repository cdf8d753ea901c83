// Lays out what the commands print.
import csv
import unicode
import ./amounts { Amount, Places }
import ./field { Field, Plot }
import ./results { Results }

pub type Format = csv | table

const plot_headings: List<Text> = ["plot", "row", "column", "repeat", "variety", "check"]
const result_headings: List<Text> = ["measurement", "check_mean", "difference", "check_plots"]

// The measurement column is left empty, to be filled in.
pub fn book(field: Field, walk: [Plot], format: Format) -> Text {
  var rows: List<List<Text>> = [plot_headings + ["measurement"]]
  for index, plot in walk { rows.push(plot_cells(field, index, plot) + [""]) }
  lay_out(rows, format)
}

pub fn comparisons(field: Field, results: Results, format: Format) -> Text {
  var rows: List<List<Text>> = [plot_headings + result_headings]
  for index, comparison in results.comparisons {
    rows.push(
      plot_cells(field, index, comparison.reading.plot) + [
        amount_cell(comparison.reading.value, results.measured_places),
        amount_cell(comparison.check_mean, results.mean_places),
        amount_cell(comparison.difference, results.mean_places),
        comparison.checks.map(check => "{check.number}").join(" "),
      ]
    )
  }

  lay_out(rows, format)
}

fn amount_cell(amount: Amount?, places: Places) -> Text {
  if amount is some(known) { amounts.show(known, places) } else { "NA" }
}

fn plot_cells(field: Field, index: Int, plot: Plot) -> List<Text> {
  check = if field.is_check(plot) { "yes" } else { "no" }
  ["{index + 1}", "{plot.at.row}", "{plot.at.column}", plot.repeat else "", "{plot.variety}", check]
}

fn lay_out(rows: [List<Text>], format: Format) -> Text {
  match format {
    :csv => as_csv(rows)
    :table => as_table(rows)
  }
}

// Cells hold only numbers and plain words, so none can run as a formula. The writer for
// spreadsheets would quote every row that has a negative difference.
fn as_csv(rows: [List<Text>]) -> Text {
  var writer = csv.Writer.for_programs(',', line_ending: :lf)
  for row in rows { writer.write_row(row) }
  writer.take_text()
}

fn as_table(rows: [List<Text>]) -> Text {
  unicode.format_table(rows, List.filled(rows[0].size, unicode.Align.right))
}
