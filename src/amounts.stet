// Exact decimal numbers, for what's measured and what's worked out from it.

pub type Amount = Decimal(9)
pub type Places = Int where 0 <= it <= 9

// The range keeps the difference of two measurements within an Amount.
pub type Measurement = Amount where -1_000_000_000 < it < 1_000_000_000

pub fn parse_measurement(word: Str) -> Measurement? { Measurement.of(try Amount.read(word)) }

// The fewest decimal places that show the amount exactly.
pub fn places_needed(amount: Amount) -> Places {
  var places: Places = 0
  while amount.units % last_place(places) != 0 { places += 1 }
  places
}

// The value of the last of this many decimal places, in an Amount's units.
fn last_place(places: Places) -> Int { Int(10).pow(Amount.places - places) }

// Drops only zeros, so what's shown is exact.
pub fn show(amount: Amount, places: Places) -> Text {
  require places >= places_needed(amount)

  text = amount.text()
  text[..text.size - (Amount.places - places)].trim_suffix(".")
}

expect places_needed(1200) == 0 and places_needed(-0.25) == 2 and places_needed(0.000000001) == 9
expect show(1200, 0) == "1200" and show(-0.25, 3) == "-0.250" and show(0, 1) == "0.0"
expect parse_measurement(each("1e9", "-1e9", "0.0000000001", "4,5", "nan", ".", "-", "")) is none

test "what's shown reads back the same" (value: Measurement) {
  expect parse_measurement(show(value, places_needed(value))) == value
}
