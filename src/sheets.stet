// Lays out what the commands print.
import csv
import unicode
import ./amounts { Amount, Places }
import ./field { Field, Plot }
import ./readings { Reading }

pub type Format = csv | table

const plot_headings: List<Text> = ["plot", "row", "column", "repeat", "variety", "check"]

// The measurement column is left empty, to be filled in.
pub fn book(field: Field, walk: [Plot], format: Format) -> Text {
  var rows: List<List<Text>> = [plot_headings + ["measurement"]]
  for index, plot in walk { rows.push(plot_cells(field, index, plot) + [""]) }
  lay_out(rows, format)
}

pub fn results(field: Field, readings: [Reading], format: Format) -> Text {
  places = readings.filter_map(reading => reading.value.map(amounts.places_needed)).max() else 0
  var rows: List<List<Text>> = [plot_headings + ["measurement"]]
  for index, reading in readings {
    rows.push(plot_cells(field, index, reading.plot) + [amount_cell(reading.value, places)])
  }

  lay_out(rows, format)
}

fn amount_cell(amount: Amount?, places: Places) -> Text {
  if amount is some(known) { amounts.show(known, places) } else { "NA" }
}

fn plot_cells(field: Field, index: Int, plot: Plot) -> List<Text> {
  check = if field.is_check(plot) { "yes" } else { "no" }
  ["{index + 1}", "{plot.at.row}", "{plot.at.column}", plot.repeat else "", "{plot.variety}", check]
}

fn lay_out(rows: [List<Text>], format: Format) -> Text {
  match format {
    :csv => as_csv(rows)
    :table => as_table(rows)
  }
}

fn as_csv(rows: [List<Text>]) -> Text {
  var writer = csv.Writer.for_people(',', line_ending: :lf)
  for row in rows { writer.write_row(row) }
  writer.take_text()
}

fn as_table(rows: [List<Text>]) -> Text {
  unicode.format_table(rows, List.filled(rows[0].size, unicode.Align.right))
}
