// Reads a plain list of measurements, which is in walking order.
import unicode
import ./amounts { Measurement }
import ./values { empty_measurement, is_value, parse_value, value_of }

pub spec fn is_column(lines: [Text]) -> Bool {
  every line in lines { unicode.words(line).size <= 1 }
}

spec fn is_blank_above_a_value(lines: [Text], index: Int) -> Bool {
  0 <= index < lines.size
    and unicode.words(lines[index]).is_empty()
    and any below in index..lines.size { not unicode.words(lines[below]).is_empty() }
}

pub spec fn is_column_with_a_hole(lines: [Text]) -> Bool {
  is_column(lines) and any index in 0..lines.size { is_blank_above_a_value(lines, index) }
}

spec fn is_line_for_line(values: [Measurement?], lines: [Text]) -> Bool {
  every i, line in lines {
    every word in unicode.words(line) { i < values.size and values[i] == value_of(word) }
  }
}

pub fn parse(lines: [Text]) -> List<Measurement?> {
  spec words = lines.flat_map(line => unicode.words(line))
  claim succeeds == (not is_column_with_a_hole(lines) and every word in words { is_value(word) })
  claim if succeeds { result == words.map(word => value_of(word)) }
  claim if succeeds and is_column(lines) { is_line_for_line(result, lines) }

  hole = first_hole(lines)
  var values = List<Measurement?>()
  for index, line in lines {
    spec above = lines[..index].flat_map(earlier => unicode.words(earlier))

    invariant values == above.map(word => value_of(word))
    invariant every word in above { is_value(word) }
    invariant if hole is some(at) { index <= at }
    invariant if is_column(lines) and hole is none {
      is_line_for_line(values, lines[..index])
        and (values.size == index
          or any blank in 0..index { unicode.words(lines[blank]).is_empty() })
    }

    if hole == index { fail empty_measurement(index + 1) }
    for count, word in unicode.words(line) {
      spec done = above + unicode.words(line)[..count]

      invariant values == done.map(earlier => value_of(earlier))
      invariant every earlier in done { is_value(earlier) }

      values.push(parse_value(word, index + 1))
    }
  }

  values
}

// In a column, a blank line above a value stands where a plot's measurement should be.
fn first_hole(lines: [Text]) -> Int? {
  claim (result is not none) == is_column_with_a_hole(lines)
  claim if result is some(index) { is_blank_above_a_value(lines, index) }

  counts = lines.map(line => unicode.words(line).size)
  if counts.any(count => count > 1) { return none }
  last_value = try counts.find_last_where(count => count > 0)
  counts[..last_value].find(0)
}
