// Reads a typed field map. README.md describes the format.
import unicode
import ./field { Cell, Field, RepeatName, Variety, has_plot }
import ./typed { Mistake }

// The first row that has a plot, whose width the others have to match.
data FirstRow { line: Int, width: Int }

data Bracket { line: Int, repeat: RepeatName }

type Reader {
  field: Field = Field {},
  line: Int = 0,
  first_row: FirstRow? = none,
  open_bracket: Bracket? = none,
  has_named_repeats: Bool = false,
}

pub fn parse(text: Str) -> Field {
  var reader = Reader {}
  for index, line in text.lines() {
    reader.line = index + 1
    reader.read_line(unicode.trim(line))
  }

  if reader.open_bracket is some(bracket) {
    fail Mistake { line: bracket.line, message: "this [ is never closed" }
  }

  if reader.first_row is none { fail Mistake { line: none, message: "the map has no plots" } }
  reader.field
}

fn Reader.mistake(self, message: Str) -> Mistake { Mistake { line: @line, message } }

fn Reader.read_line(edit self, line: Str) {
  // Only a whole line can be a comment, so that a ditch drawn with # can't hide the plots beyond
  // it.
  if line.starts_with("#") { return }

  (label, rest) = line.cut(':')
  if rest is some(numbers) and label.trim().equals_no_case_ascii("checks") {
    @read_checks(numbers)
  } else {
    @read_row(line)
  }
}

fn Reader.read_checks(edit self, numbers: Str) {
  spaced = numbers.replace(",", " ")
  for word in unicode.words(spaced) {
    variety = parse_variety(word) else fail @mistake("the check \"{word}\" isn't a variety number")
    @field.checks.add(variety)
  }
}

fn Reader.read_row(edit self, line: Str) {
  spaced = line.replace("[", " [ ").replace("]", " ] ").replace(":", ": ")
  words = unicode.words(spaced)
  var cells = List<Cell>(), index = 0
  while words.get(index) is some(word) {
    index += 1
    match word {
      "[" => {
        name = words.get(index)?.strip_suffix(":")
        if name is not none { index += 1 }
        @open_repeat(name)
      }
      "]" => if @open_bracket.take() is none { fail @mistake("this ] has no [ before it") }
      else => cells.push(@read_cell(word))
    }
  }

  if cells.is_empty() { return }
  if has_plot(cells) { @check_width(cells.size) }
  @field.rows.push(cells)
}

fn Reader.read_cell(self, word: Str) -> Cell {
  if word.bytes.all(byte => byte is '.' | '|' | '-' | '=' | '+' | '~') { return :gap(word) }
  variety = parse_variety(word)
    else fail @mistake("\"{word}\" isn't a variety number, or a path drawn with . | - = + or ~")
  :planted(variety, @open_bracket?.repeat)
}

// Brackets with the same name are parts of one repeat. Those with no name are numbered in order.
fn Reader.open_repeat(edit self, name: Str?) {
  if @open_bracket is some(outer) {
    fail @mistake("a repeat starts before the [ on line {outer.line} is closed")
  }

  if name is some(given) and not is_repeat_name(given) {
    fail @mistake("a repeat's name has to be letters or digits, as in [A:")
  }

  // Otherwise a repeat's number could collide with another's name, and silently join the two.
  is_named = name is not none
  if not @field.repeats.is_empty() and is_named != @has_named_repeats {
    fail @mistake("name every repeat, as in [A:, or none of them")
  }

  repeat: RepeatName = name else "{@field.repeats.size + 1}"
  @has_named_repeats = is_named
  @field.repeats.add(repeat)
  @open_bracket = Bracket { line: @line, repeat }
}

// A cell that was left out would move the rest of its row, so short rows aren't padded.
fn Reader.check_width(edit self, width: Int) {
  first = @first_row else FirstRow { line: @line, width }
  @first_row = first
  if width != first.width {
    cells = width.with_noun("cell", "cells")
    fail @mistake(
      "this row has {cells}, but line {first.line} has {first.width}. Mark bare ground with a dot"
    )
  }
}

fn parse_variety(word: Str) -> Variety? { word.to_u64() }

fn is_repeat_name(name: Str) -> Bool {
  not name.is_empty() and name.bytes.all(byte => byte.is_letter() or byte.is_digit())
}
