// A slow model of what every command reports about a sketch's map.
import ./field { Field, Plot }
import ./sketches { Drawn }

pub fn expected_reports(drawn: Drawn, walked: [Plot]) -> Text {
  expected_slips(drawn, walked) + expected_faults(drawn.field, walked)
}

fn expected_slips(drawn: Drawn, walked: [Plot]) -> Text {
  var report = ""
  for line in drawn.commented_rows {
    report += "fieldbook: line {line} starts with #, so its plots were left out\n"
  }

  if drawn.first_empty_cell is some(line) {
    report += "fieldbook: line {line} has an empty cell. Mark bare ground with a dot\n"
  }

  for variety in [u64(0), 1, 2, 3] {
    if drawn.field.checks.has(variety) and walked.all(plot => plot.variety != variety) {
      report += "fieldbook: check {variety} is declared but isn't on the map\n"
    }
  }

  outside = walked
    .filter(plot => plot.repeat is none and not drawn.field.checks.has(plot.variety))
    .map(plot => (plot.at.row, plot.at.column))
  if not drawn.field.repeats.is_empty() and outside.min() is some((row, column)) {
    place = "row {row} column {column}"
    report += "fieldbook: plots outside the brackets: {outside.size}, the first at {place}\n"
  }

  report
}

fn expected_faults(field: Field, walked: [Plot]) -> Text {
  plots = walked.sorted_by(plot => (plot.at.row, plot.at.column))
  var report = ""
  for repeat in field.repeats {
    for variety in [u64(0), 1, 2, 3] {
      sown = plots.filter(plot => plot.variety == variety)
      if sown.is_empty() or field.checks.has(variety) { continue }
      places = sown
        .filter(plot => plot.repeat == repeat)
        .map(plot => "row {plot.at.row} column {plot.at.column}")
      start = "fieldbook: variety {variety} is"
      if places.is_empty() { report += "{start} missing from repeat {repeat}\n" }
      if places.size > 1 {
        report += "{start} in repeat {repeat} more than once: {places.join(", ")}\n"
      }
    }
  }

  report
}
