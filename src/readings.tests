import ./field_map

const three_plots = "7 | 8 9"

// Lists each reading as VARIETY=VALUE, or gives the reason for a refusal.
fn outcome(text: Str) -> Text {
  readings = parse(text, field_map.parse(three_plots).plots()) catch mistake { return "{mistake}" }
  readings
    .map(reading => {
      value = reading.value.map(value => value.text().without_trailing_zeros()) else "lost"
      "{reading.plot.variety}={value}"
    })
    .join(" ")
}

test "a path takes no measurement, and a lost plot takes an NA" {
  expect outcome("4.5\n\n-2\t0\n") == "7=4.5 8=-2 9=0"
  expect outcome("NA 1.5e3 na") == "7=lost 8=1500 9=lost"
}

test "too few or too many are refused" {
  advice = "Each plot needs one, or NA if it was lost"
  expect outcome("") == "0 measurements for 3 plots. {advice}"
  expect outcome("1\n\n3") == "2 measurements for 3 plots. {advice}"
  expect outcome("1 NA 2 3") == "4 measurements for 3 plots. {advice}"
}

test "a typo is refused, and not skipped" {
  word = each("4,5", "4.5.1", "12kg", "#N/A", "-", ".", "1000000000", "0.1234567891")
  expect outcome("1\n{word}\n3")
    == "line 2: \"{word}\" isn't NA, or a number with at most 9 digits on each side of its point"
}
