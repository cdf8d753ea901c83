// Exact decimal numbers, for what's measured and what's worked out from it.

pub type Amount = Decimal(9)
pub type Places = Int where 0 <= it <= 9

// The range keeps the difference of two measurements within an Amount.
pub type Measurement = Amount where -1_000_000_000 < it < 1_000_000_000

pub fn parse_measurement(word: Str) -> Measurement? {
  // The number is taken as it's written, and is never rounded or cut to fit.
  claim if Amount.read(word) is some(amount) and -1_000_000_000 < amount < 1_000_000_000 {
    result is some(value) and value == amount
  } else {
    result is none
  }

  Measurement.of(try Amount.read(word))
}

// Whether this many decimal places show the amount with nothing lost.
pub spec fn is_exact_to(amount: Amount, places: Places) -> Bool {
  amount.units % last_place(places) == 0
}

pub fn most_places(values: [Measurement]) -> Places {
  // They're enough for every value, and one fewer wouldn't be.
  claim every value in values { is_exact_to(value, result) }
  claim result == 0 or any value in values { not is_exact_to(value, result - 1) }
  claim every places: Places {
    (every value in values { is_exact_to(value, places) }) == (places >= result)
  }

  values.map(value => places_needed(value)).max() else 0
}

// What's worked out from measurements gets one more place than they need, if there's room.
pub fn mean_places(measured_places: Places) -> Places { min(measured_places + 1, Amount.places) }

// The fewest decimal places that show the amount exactly.
fn places_needed(amount: Amount) -> Places {
  claim every places: Places { is_exact_to(amount, places) == (places >= result) }

  var places: Places = 0
  while amount.units % last_place(places) != 0 { places += 1 }

  prove every more: Places { more < places or is_exact_to(amount, more) } by {
    more_places_lose_nothing(amount, places, more)
  }

  places
}

proof fn more_places_lose_nothing(amount: Amount, places: Places, more: Places) {
  claim if places <= more and is_exact_to(amount, places) { is_exact_to(amount, more) }

  if places < more {
    more_places_lose_nothing(amount, places, more - 1)
    prove if is_exact_to(amount, more - 1) { is_exact_to(amount, more) } by { cases more }
  }
}

// The value of the last of this many decimal places, in an Amount's units.
fn last_place(places: Places) -> Int {
  claim result * Int(10).power(places) == Amount(1).units

  Int(10).pow(Amount.places - places)
}

// An exact share of a total, rounded as a mean is. The total and the result are in units.
pub spec fn rounded_share(total: Int, count: Int, places: Places) -> Int {
  if count <= 0 { return 0 }
  step = last_place(places)
  steps = (2 * total.abs() + step * count) / (2 * (step * count))
  if total < 0 { -steps * step } else { steps * step }
}

// A mean that's halfway between two choices is rounded away from zero, as a spreadsheet would.
pub fn rounded_mean(values: [Amount], places: Places) -> Amount {
  require values.size > 0

  // It's never more than half of its last place from the true mean.
  claim 2 * (result.units * values.size - values.sum(value => value.units)).abs()
    <= last_place(places) * values.size

  claim is_exact_to(result, places)

  // A tie goes away from zero.
  spec sum = values.sum(value => value.units)
  claim if 2 * (result.units * values.size - sum).abs() == last_place(places) * values.size {
    (result.units * values.size).abs() > sum.abs()
  }

  claim result.units == rounded_share(sum, values.size, places)

  step = last_place(places)
  total = values.sum(value => i128(value.units))
  Amount.units(Int(divide_rounding(total, i128(step) * values.size)) * step)
}

fn divide_rounding(total: i128, divisor: i128) -> i128 {
  require divisor > 0
  claim 2 * (result * divisor - total).abs() <= divisor
  claim if 2 * (result * divisor - total).abs() == divisor {
    (result * divisor).abs() > total.abs()
  }

  half = if total < 0 { -divisor } else { divisor }
  (2 * total + half) / (2 * divisor)
}

// Drops only zeros, so what's shown is exact.
pub fn show(amount: Amount, places: Places) -> Text {
  require places >= places_needed(amount)

  text = amount.text()
  text[..text.size - (Amount.places - places)].trim_suffix(".")
}

expect places_needed(1200) == 0 and places_needed(-0.25) == 2 and places_needed(0.000000001) == 9
expect mean_places(0) == 1 and mean_places(8) == 9 and mean_places(9) == 9
expect show(1200, 0) == "1200" and show(-0.25, 3) == "-0.250" and show(0, 1) == "0.0"
expect rounded_mean([1, 1, 1, 2], 1) == 1.3 and rounded_mean([-1, -1, -1, -2], 1) == -1.3
expect rounded_mean([0, 0, 1], 1) == 0.3 and rounded_mean([0, 1, 1], 1) == 0.7
expect rounded_mean([3_000_000_000; 4], 9) == 3_000_000_000
expect parse_measurement(each("1e9", "-1e9", "0.0000000001", "4,5", "nan", ".", "-", "")) is none

test "what's shown reads back the same" (value: Measurement) {
  expect parse_measurement(show(value, places_needed(value))) == value
}
