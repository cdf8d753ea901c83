// What a map's text stands for, in the terms that the reader's claims use.
part of field_map

// A row's varieties, with none for each gap.
spec fn varieties_in(row: [Cell]) -> List<Variety?> { row.map(cell => variety_in(cell)) }

spec fn variety_in(cell: Cell) -> Variety? {
  if cell is :planted(variety, _) { variety } else { none }
}

// Every word is a cell, apart from brackets and their names, and every number is a plot.
spec fn varieties_among(words: [Str]) -> List<Variety?> {
  words
    .filter(word => word != "[" and word != "]" and not word.ends_with(":"))
    .map(word => word.to_u64())
}

// The row that a line draws, as a list of one, or an empty list if it draws none.
spec fn rows_on(line: Str) -> List<List<Variety?>> {
  trimmed = unicode.trim(line)
  if trimmed.starts_with("#") or after_checks_label(trimmed) is not none { return [] }
  row = varieties_among(unicode.words(space_out_brackets(line)))
  if row.is_empty() { [] } else { [row] }
}

spec fn grid_of(field: Field) -> List<List<Variety?>> { field.rows.map(row => varieties_in(row)) }

spec fn declares_check(line: Str, variety: Variety) -> Bool {
  trimmed = unicode.trim(line)
  not trimmed.starts_with("#")
    and after_checks_label(trimmed) is some(numbers)
    and has_number(unicode.words(numbers.replace(",", " ")), variety)
}

spec fn has_number(words: [Str], variety: Variety) -> Bool {
  words.any(word => word.to_u64() == variety)
}

spec fn is_commented_row(line: Str) -> Bool {
  unicode.trim(line).starts_with("#") and could_be_row(line)
}

spec fn commented_rows_in(lines: [Text]) -> [Int] {
  last = lines.last() else return []
  commented_rows_in(lines[..lines.size - 1])
    + if is_commented_row(last) { [lines.size] } else { [] }
}

spec fn is_row_with_empty_cell(line: Str) -> Bool {
  rows_on(line).any(row => row.any(variety => variety is not none)) and has_empty_cell(line)
}

spec fn first_empty_cell_in(lines: [Text]) -> Int? {
  index = try lines.find_where(line => is_row_with_empty_cell(line))
  index + 1
}

spec fn are_listed(row: [Cell], repeats: Set<RepeatName>) -> Bool {
  every cell in row {
    if cell is :planted(_, some(repeat)) { repeats.has(repeat) }
  }
}

spec fn Reader.lists_its_repeats(self) -> Bool {
  (every row in @field.rows { are_listed(row, @field.repeats) })
    and if @open_bracket is some(bracket) { @field.repeats.has(bracket.repeat) }
}
