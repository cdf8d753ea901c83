// Finds the slips in a map that don't stop it from being read, but may spoil the book.
import ./field { Field, Plot, Position, Variety, is_in_reading_order }
import ./field_map { FieldMap }

pub type Slip =
  | commented_row(line: Int)
  | empty_cell(line: Int)
  | unplanted_check(Variety)
  | outside_brackets(count: Int, first: Position)

pub Slip is Shown {
  fn text(self) -> Text {
    match self {
      :commented_row(line) => "line {line} starts with #, so its plots were left out"
      :empty_cell(line) => "line {line} has an empty cell. Mark bare ground with a dot"
      :unplanted_check(variety) => "check {variety} is declared but isn't on the map"
      :outside_brackets(count, first) => "plots outside the brackets: {count}, the first at {first}"
    }
  }
}

pub fn find_slips(map: FieldMap) -> List<Slip> {
  // Each line that the reader noted is reported, and no other.
  claim every line: Int {
    result.has(:commented_row(line)) == map.commented_rows.has(line)
  }

  claim every line: Int {
    result.has(:empty_cell(line)) == (map.first_empty_cell == line)
  }

  // So is each check that has no plot.
  claim every variety: Variety {
    result.has(:unplanted_check(variety)) == unplanted_checks(map.field).has(variety)
  }

  // Plots outside the brackets are reported if there are any, with their true count and first.
  claim every count: Int, first: Position {
    result.has(:outside_brackets(count, first))
      == (outside_brackets(map.field).size == count
        and outside_brackets(map.field).first()?.at == first)
  }

  var slips = map.commented_rows.map(line => Slip.commented_row(line))
  if map.first_empty_cell is some(line) { slips.push(:empty_cell(line)) }
  slips.append(unplanted_checks(map.field).map(variety => Slip.unplanted_check(variety)))
  outside = outside_brackets(map.field)
  if outside.first() is some(first) { slips.push(:outside_brackets(outside.size, first.at)) }
  slips
}

fn unplanted_checks(field: Field) -> List<Variety> {
  // They're just the declared checks that have no plot, once each and in rising order.
  claim every variety: Variety {
    result.has(variety)
      == (field.checks.has(variety) and field.plots().all(plot => plot.variety != variety))
  }

  claim every i in 1..result.size { result[i - 1] < result[i] }

  planted = Set.of(field.plots().map(plot => plot.variety))
  field.checks.difference(planted).keys().sorted()
}

// A map with no brackets has no repeats to be outside of, and a check may stand anywhere.
fn outside_brackets(field: Field) -> List<Plot> {
  // If there are brackets, no plot of a new variety escapes both them and this list.
  claim every plot in field.plots() {
    result.has(plot)
      == not (field.repeats.is_empty() or plot.repeat is not none or field.checks.has(plot.variety))
  }

  // Each is a plot on the map, and they're in reading order, so none is counted twice.
  claim every plot in result { field.plot_at(plot.at) == plot }
  claim is_in_reading_order(result)

  if field.repeats.is_empty() { return [] }
  field.plots().filter(plot => plot.repeat is none and not field.is_check(plot))
}
