// Reads a typed field map. README.md describes the format.
part proofs/field_map

import unicode
import ./field { Cell, Field, RepeatName, Variety, has_plot }
import ./typed { Mistake, lines_of }

// The field that a map draws, and the numbers of the lines that may have been meant another way.
pub data FieldMap { field: Field, commented_rows: List<Int>, first_empty_cell: Int? }

// The first row that has a plot, whose width the others have to match.
data FirstRow { line: Int, width: Int }

data Bracket { line: Int, repeat: RepeatName }

type Reader {
  field: Field = Field {},
  line: Int = 0,
  first_row: FirstRow? = none,
  open_bracket: Bracket? = none,
  has_named_repeats: Bool = false,
  commented_rows: List<Int> = [],
  first_empty_cell: Int? = none,
}

pub fn parse(text: Str) -> FieldMap {
  // Each number is a plot in its own row and column, and no plot or gap is lost or made up.
  claim if succeeds {
    grid_of(result.field) == lines_of(text).flat_map(line => rows_on(line))
  }

  // The checks are just those that were declared.
  claim if succeeds {
    every variety: Variety {
      result.field.checks.has(variety) == lines_of(text).any(line => declares_check(line, variety))
    }
  }

  // No plot is in a repeat that would go unchecked.
  claim if succeeds {
    every row in result.field.rows { are_listed(row, result.field.repeats) }
  }

  // The lines that are noted are just those that have each slip.
  claim if succeeds { result.commented_rows == commented_rows_in(lines_of(text)) }
  claim if succeeds {
    result.first_empty_cell == first_empty_cell_in(lines_of(text))
  }

  lines = lines_of(text)
  var reader = Reader {}
  for index, line in lines {
    // The field so far has just the rows and the checks of the lines that have been read.
    invariant grid_of(reader.field) == lines[..index].flat_map(done => rows_on(done))
    invariant every variety: Variety {
      reader.field.checks.has(variety) == lines[..index].any(done => declares_check(done, variety))
    }

    invariant reader.commented_rows == commented_rows_in(lines[..index])
    invariant reader.first_empty_cell == first_empty_cell_in(lines[..index])

    reader.line = index + 1
    reader.read_line(line)
  }

  if reader.open_bracket is some(bracket) {
    fail Mistake { line: bracket.line, message: "this [ is never closed" }
  }

  if reader.first_row is none { fail Mistake { line: none, message: "the map has no plots" } }
  FieldMap {
    field: reader.field,
    commented_rows: reader.commented_rows,
    first_empty_cell: reader.first_empty_cell,
  }
}

fn Reader.mistake(self, message: Str) -> Mistake { Mistake { line: @line, message } }

fn Reader.read_line(edit self, line: Str) {
  claim if succeeds { grid_of(@field) == grid_of(old @field) + rows_on(line) }
  claim if succeeds {
    every variety: Variety {
      @field.checks.has(variety)
        == ((old @field).checks.has(variety) or declares_check(line, variety))
    }
  }

  claim if (old self).lists_its_repeats() { @lists_its_repeats() }
  claim @commented_rows == old @commented_rows + if is_commented_row(line) { [@line] } else { [] }
  claim if succeeds {
    @first_empty_cell
      == ((old @first_empty_cell)
        else if is_row_with_empty_cell(line) { some(@line) } else { none })
  }

  trimmed = unicode.trim(line)

  // Only a whole line can be a comment, so that a ditch drawn with # can't hide the plots beyond
  // it.
  if trimmed.starts_with("#") {
    if could_be_row(line) { @commented_rows.push(@line) }
    return
  }

  if after_checks_label(trimmed) is some(numbers) { @read_checks(numbers) } else { @read_row(line) }
}

// Whether a comment would hold a plot, and nothing but cells and brackets, if each # were a dot.
// Its brackets needn't pair up, since their partners may be on other lines.
fn could_be_row(comment: Str) -> Bool {
  spaced = space_out_brackets(comment.replace("#", "."))
  words = unicode.words(spaced)
  for index, word in words {
    is_name =
      words.get(index - 1) == "[" and word.strip_suffix(":") is some(name) and is_repeat_name(name)
    is_cell = is_gap(word) or parse_variety(word) is not none
    if not (is_cell or is_name or word is "[" | "]") { return false }
  }

  words.any(word => parse_variety(word) is not none)
}

fn after_checks_label(line: Str) -> Str? {
  (label, rest) = line.cut(':')
  if label.trim().equals_no_case_ascii("checks") { rest } else { none }
}

fn Reader.read_checks(edit self, numbers: Str) {
  claim if succeeds {
    every variety: Variety {
      @field.checks.has(variety)
        == ((old @field).checks.has(variety)
          or has_number(unicode.words(numbers.replace(",", " ")), variety))
    }
  }

  spaced = numbers.replace(",", " ")
  for index, word in unicode.words(spaced) {
    invariant every check: Variety {
      @field.checks.has(check)
        == ((old @field).checks.has(check) or has_number(unicode.words(spaced)[..index], check))
    }

    variety = parse_variety(word) else fail @mistake("the check \"{word}\" isn't a variety number")
    @field.checks.add(variety)
  }
}

// Makes each bracket and each name a word of its own.
fn space_out_brackets(line: Str) -> Text {
  line.replace("[", " [ ").replace("]", " ] ").replace(":", ": ")
}

fn Reader.read_row(edit self, line: Str) {
  spaced = space_out_brackets(line)
  cells = @read_cells(unicode.words(spaced))
  if cells.is_empty() { return }
  if has_plot(cells) {
    @check_width(cells.size)
    if @first_empty_cell is none and has_empty_cell(line) { @first_empty_cell = @line }
  }

  @field.rows.push(cells)
}

// A spreadsheet puts a tab between cells. Empty ones after the last word don't move anything.
fn has_empty_cell(row: Str) -> Bool {
  are_empty = row.split('\t').map(cell => unicode.trim(cell).is_empty())
  last_filled = are_empty.find_last_where(is_empty => not is_empty) else return false
  are_empty[..last_filled].has(true)
}

fn Reader.read_cells(edit self, words: [Str]) -> List<Cell> {
  claim if succeeds { varieties_in(result) == varieties_among(words) }
  claim @field.rows == old @field.rows
  claim if (old self).lists_its_repeats() {
    @lists_its_repeats() and if succeeds { are_listed(result, @field.repeats) }
  }

  var cells = List<Cell>(), index = 0
  while words.get(index) is some(word) {
    invariant 0 <= index <= words.size and varieties_in(cells) == varieties_among(words[..index])
    invariant if (old self).lists_its_repeats() {
      @lists_its_repeats() and are_listed(cells, @field.repeats)
    }

    index += 1
    match word {
      "[" => {
        name = words.get(index)?.strip_suffix(":")
        if name is not none { index += 1 }
        @open_repeat(name)
      }
      "]" => if @open_bracket.take() is none { fail @mistake("this ] has no [ before it") }
      else => cells.push(@read_cell(word))
    }
  }

  cells
}

fn Reader.read_cell(self, word: Str) -> Cell {
  claim if succeeds {
    variety_in(result) == word.to_u64() and not word.ends_with(":")
  }

  claim if succeeds and result is :planted(_, repeat) { repeat == @open_bracket?.repeat }

  if is_gap(word) { return :gap(word) }
  variety = parse_variety(word)
    else fail @mistake("\"{word}\" isn't a variety number, or a path drawn with . | - = + or ~")
  :planted(variety, @open_bracket?.repeat)
}

// Brackets with the same name are parts of one repeat. Those with no name are numbered in order.
fn Reader.open_repeat(edit self, name: Str?) {
  if @open_bracket is some(outer) {
    fail @mistake("a repeat starts before the [ on line {outer.line} is closed")
  }

  if name is some(given) and not is_repeat_name(given) {
    fail @mistake("a repeat's name has to be letters or digits, as in [A:")
  }

  // Otherwise a repeat's number could collide with another's name, and silently join the two.
  is_named = name is not none
  if not @field.repeats.is_empty() and is_named != @has_named_repeats {
    fail @mistake("name every repeat, as in [A:, or none of them")
  }

  repeat: RepeatName = name else "{@field.repeats.size + 1}"
  @has_named_repeats = is_named
  @field.repeats.add(repeat)
  @open_bracket = Bracket { line: @line, repeat }
}

// A cell that was left out would move the rest of its row, so short rows aren't padded.
fn Reader.check_width(edit self, width: Int) {
  first = @first_row else FirstRow { line: @line, width }
  @first_row = first
  if width != first.width {
    cells = width.with_noun("cell", "cells")
    fail @mistake(
      "this row has {cells}, but line {first.line} has {first.width}. Mark bare ground with a dot"
    )
  }
}

fn is_gap(word: Str) -> Bool {
  word.bytes.all(byte => byte is '.' | '|' | '-' | '=' | '+' | '~')
}

fn parse_variety(word: Str) -> Variety? { word.to_u64() }

fn is_repeat_name(name: Str) -> Bool {
  not name.is_empty() and name.bytes.all(byte => byte.is_letter() or byte.is_digit())
}
