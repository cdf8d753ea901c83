// Finds the slips in a map that don't stop it from being read, but may spoil the book.
import ./field { Field, Variety }
import ./field_map { FieldMap }

pub type Slip = commented_row(line: Int) | empty_cell(line: Int) | unplanted_check(Variety)

pub Slip is Shown {
  fn text(self) -> Text {
    match self {
      :commented_row(line) => "line {line} starts with #, so its plots were left out"
      :empty_cell(line) => "line {line} has an empty cell. Mark bare ground with a dot"
      :unplanted_check(variety) => "check {variety} is declared but isn't on the map"
    }
  }
}

pub fn find_slips(map: FieldMap) -> List<Slip> {
  var slips = map.commented_rows.map(line => Slip.commented_row(line))
  if map.first_empty_cell is some(line) { slips.push(:empty_cell(line)) }
  slips.append(unplanted_checks(map.field).map(variety => Slip.unplanted_check(variety)))
  slips
}

fn unplanted_checks(field: Field) -> List<Variety> {
  planted = Set.of(field.plots().map(plot => plot.variety))
  field.checks.difference(planted).keys().sorted()
}
