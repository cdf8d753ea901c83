// Finds the slips in a map that don't stop it from being read, but may spoil the book.
import ./field { Field, Plot, Position, Variety }
import ./field_map { FieldMap }

pub type Slip =
  | commented_row(line: Int)
  | empty_cell(line: Int)
  | unplanted_check(Variety)
  | outside_brackets(count: Int, first: Position)

pub Slip is Shown {
  fn text(self) -> Text {
    match self {
      :commented_row(line) => "line {line} starts with #, so its plots were left out"
      :empty_cell(line) => "line {line} has an empty cell. Mark bare ground with a dot"
      :unplanted_check(variety) => "check {variety} is declared but isn't on the map"
      :outside_brackets(count, first) => "plots outside the brackets: {count}, the first at {first}"
    }
  }
}

pub fn find_slips(map: FieldMap) -> List<Slip> {
  var slips = map.commented_rows.map(line => Slip.commented_row(line))
  if map.first_empty_cell is some(line) { slips.push(:empty_cell(line)) }
  slips.append(unplanted_checks(map.field).map(variety => Slip.unplanted_check(variety)))
  outside = outside_brackets(map.field)
  if outside.first() is some(first) { slips.push(:outside_brackets(outside.size, first.at)) }
  slips
}

fn unplanted_checks(field: Field) -> List<Variety> {
  planted = Set.of(field.plots().map(plot => plot.variety))
  field.checks.difference(planted).keys().sorted()
}

// A map with no brackets has no repeats to be outside of, and a check may stand anywhere.
fn outside_brackets(field: Field) -> List<Plot> {
  if field.repeats.is_empty() { return [] }
  field.plots().filter(plot => plot.repeat is none and not field.is_check(plot))
}
