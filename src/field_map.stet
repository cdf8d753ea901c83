// Reads a typed field map. README.md describes the format.
import unicode
import ./field { Cell, Field, Variety }
import ./typed { Mistake }

// The first row that has a plot, whose width the others have to match.
data FirstRow { line: Int, width: Int }

type Reader {
  field: Field = Field { rows: [], checks: Set() },
  line: Int = 0,
  first_row: FirstRow? = none,
}

pub fn parse(text: Str) -> Field {
  var reader = Reader {}
  for index, line in text.lines() {
    reader.line = index + 1
    reader.read_line(unicode.trim(line))
  }

  if reader.first_row is none { fail Mistake { line: none, message: "the map has no plots" } }
  reader.field
}

fn Reader.mistake(self, message: Str) -> Mistake { Mistake { line: @line, message } }

fn Reader.read_line(edit self, line: Str) {
  // Only a whole line can be a comment, so that a ditch drawn with # can't hide the plots beyond
  // it.
  if line.starts_with("#") { return }

  (label, rest) = line.cut(':')
  if rest is some(numbers) and label.trim().equals_no_case_ascii("checks") {
    @read_checks(numbers)
  } else {
    @read_row(line)
  }
}

fn Reader.read_checks(edit self, numbers: Str) {
  spaced = numbers.replace(",", " ")
  for word in unicode.words(spaced) {
    variety = parse_variety(word) else fail @mistake("the check \"{word}\" isn't a variety number")
    @field.checks.add(variety)
  }
}

fn Reader.read_row(edit self, line: Str) {
  var cells = List<Cell>()
  for word in unicode.words(line) {
    cell = parse_cell(word)
      else fail @mistake("\"{word}\" isn't a variety number, or a path drawn with . | - = + or ~")
    cells.push(cell)
  }

  if cells.is_empty() { return }
  if cells.any(cell => cell is :planted(_)) { @check_width(cells.size) }
  @field.rows.push(cells)
}

// A cell that was left out would move the rest of its row, so short rows aren't padded.
fn Reader.check_width(edit self, width: Int) {
  first = @first_row else FirstRow { line: @line, width }
  @first_row = first
  if width != first.width {
    cells = width.with_noun("cell", "cells")
    fail @mistake(
      "this row has {cells}, but line {first.line} has {first.width}. Mark bare ground with a dot"
    )
  }
}

fn parse_variety(word: Str) -> Variety? { word.to_u64() }

fn parse_cell(word: Str) -> Cell? {
  if word.bytes.all(byte => byte is '.' | '|' | '-' | '=' | '+' | '~') { return :gap(word) }
  :planted(try parse_variety(word))
}
