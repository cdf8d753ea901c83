// Finds the slips in a map that don't stop it from being read, but may spoil the book.
import ./field_map { FieldMap }

pub type Slip = commented_row(line: Int)

pub Slip is Shown {
  fn text(self) -> Text {
    match self {
      :commented_row(line) => "line {line} starts with #, so its plots were left out"
    }
  }
}

pub fn find_slips(map: FieldMap) -> List<Slip> {
  map.commented_rows.map(line => Slip.commented_row(line))
}
