// A slow model of a comparison, worked from README.md's words.

type Tenths = Decimal(1)

// Variety 0 is the check, and a value of none is a lost plot.
pub data Sown { is_check: Bool, value: i8? }

pub fn varieties_of(row: [Sown?; 4]) -> [u8?; 4] {
  var varieties: [u8?; 4] = [none; 4]
  for index, cell in row {
    if cell is some(sown) {
      varieties[index] = if sown.is_check { 0 } else { 1 }
    }
  }

  varieties
}

// A plot's check mean, difference and checks, as they're printed. Each plot has its row and column.
pub fn expected_comparison(walked: [(Int, Int, Sown)], index: Int, wanted: Int) -> Text {
  (row, column, sown) = walked[index]
  var checks = List<(Int, Int, Int)>()  // Square distance, plot number and value.
  for other_index, (other_row, other_column, other) in walked {
    if other_index != index and other.is_check and other.value is some(value) {
      distance = (row - other_row).pow(2) + (column - other_column).pow(2)
      checks.push((distance, other_index + 1, value))
    }
  }

  checks.sort()
  furthest = checks.first_items(wanted).last() else return "NA,NA,"
  used = checks.filter(check => check.0 <= furthest.0)
  mean = Tenths.from_ratio(used.sum(check => check.2), used.size, :half_up) else panic("it's small")
  difference = sown.value.map(value => (Tenths(value) - mean).text()) else "NA"
  numbers = used.map(check => check.1).sorted().map(number => "{number}").join(" ")
  "{mean},{difference},{numbers}"
}
