// Draws values in the shape of the field.
import unicode
import ./field { Field, Position, has_plot }

// `labels` has the text for every plot. A check's is followed by a star.
pub fn draw(field: Field, title: Str, labels: Map<Position, Text>) -> Text {
  planted_row = field.rows.first_where(row => has_plot(row)) else panic("a map has a plot")
  width = planted_row.size

  var lines: List<List<Text>> = [["row"] + List.filled_by(width, index => "c{index + 1} ")]
  for row_index, row in field.rows {
    var line: List<Text> = ["{row_index + 1}"]
    for column_index in 0..width {
      // A path across the field may have been typed with any number of marks.
      cell = if row.size == width { row[column_index] } else { row[0] }
      line.push(match cell {
        :gap(mark) => "{mark.first_bytes(1)} "
        :planted(variety, _) => {
          at = Position { row: row_index + 1, column: column_index + 1 }
          label = labels.get(at) else panic("every plot is in the walk")
          if field.checks.has(variety) { "{label}*" } else { "{label} " }
        }
      })
    }

    lines.push(line)
  }

  table = unicode.format_table(lines, List.filled(width + 1, unicode.Align.right))
  "{title} (* is a check)\n" + table.replace(" \n", "\n")
}
