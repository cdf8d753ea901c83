// Generated maps that use every part of the format, each with the field that it stands for.
import ./field { Cell, Field, RepeatName, has_plot }

// With so few varieties and names, they often coincide.
pub type FewVarieties = u8 where it <= 3
pub type Name = upper | lower | digit
pub type Mark = Int where 0 <= it <= 6
pub type PathWords = Int where 1 <= it <= 5

const names: List<Text> = ["A", "a", "2"]
const marks: List<Text> = [".", "|", "-", "=", "+", "~", "-+-"]

// An open bracket is closed before the next one opens.
pub type Boundary = stay | open(Name) | close
pub data Spot { before: Boundary, variety: FewVarieties?, mark: Mark }

// What a comment is made of. `fits_a_row` says whether a row could hold it, with a dot for each #.
pub table Phrase  | text: Str              | fits_a_row: Bool | has_plot: Bool {
  number          | "007"                  | true             | true
  repeat          | "[b2:3]"               | true             | true
  unclosed_repeat | "[A: 1 2"              | true             | true
  ditch           | "#"                    | true             | false
  path            | "-#~"                  | true             | false
  opening         | "["                    | true             | false
  named_opening   | "[ 4:"                 | true             | false
  closing         | "]"                    | true             | false
  prose           | "Spring"               | false            | false
  label           | ". A:"                 | false            | false
  bad_name        | "[A#:"                 | false            | false
  numbered        | "#3"                   | false            | false
  too_large       | "18446744073709551616" | false            | false
}

// What may come between two rows.
pub type Aside =
  | path(Mark, PathWords)
  | brackets(Boundary)
  | checks(FewVarieties, FewVarieties)
  | comment([Phrase?; 3])
  | blank

pub data Row { above: [Aside?; 2], spots: [Spot; 4], after: Boundary }
pub type Rows = List<Row> where it.size <= 8
pub data Sketch { rows: Rows, has_names: Bool, is_tight: Bool }

pub data Drawn {
  text: Text = "",
  field: Field = Field {},
  open_repeat: RepeatName? = none,
  commented_rows: List<Int> = [],  // The lines of the comments that could have been rows of plots.
  first_empty_cell: Int? = none,   // The first line that's a row of plots with an empty cell.
}

pub fn Sketch.draw(self) -> Drawn {
  var drawn = Drawn {}
  for row in @rows {
    for aside in row.above {
      if aside is some(line) { drawn.add_aside(line, self) }
    }

    drawn.add_row(row, self)
  }

  drawn.cross(:close, self)
  drawn
}

pub fn Sketch.has_plot(self) -> Bool {
  @rows.any(row => row.spots.any(spot => spot.variety is not none))
}

fn Drawn.add_row(edit self, row: Row, style: Sketch) {
  var cells = List<Cell>()
  for spot in row.spots {
    size_before = @text.size
    @cross(spot.before, style)
    if @text.size == size_before { @text += " " }
    if spot.variety is some(variety) {
      @text += "{variety}"
      cells.push(:planted(variety, @open_repeat))
    } else {
      @text += marks[spot.mark]
      cells.push(:gap(marks[spot.mark]))
    }
  }

  @cross(row.after, style)
  line = @text.lines().last() else panic("a row was just drawn")
  if @first_empty_cell is none and has_plot(cells) and shows_empty_cell(line) {
    @first_empty_cell = @line_number()
  }

  @text += "\n"
  @field.rows.push(cells)
}

// A tab comes before the first word, or two tabs with at most spaces between them before the last.
fn shows_empty_cell(line: Str) -> Bool {
  squeezed = line.replace(" ", "")
  squeezed.starts_with("\t") or squeezed.trim_end().contains("\t\t")
}

fn Drawn.add_aside(edit self, aside: Aside, style: Sketch) {
  match aside {
    :path(mark, words) => {
      @text += "{marks[mark]} ".repeat(words)
      @field.rows.push(List.filled(words, Cell.gap(marks[mark])))
    }
    :brackets(boundary) => @cross(boundary, style)
    :checks(first, second) => {
      @text += if style.is_tight { "checks:{first},{second}" } else { "Checks : {first} {second}" }
      @field.checks.extend([u64(first), u64(second)])
    }
    :comment(phrases) => @add_comment(phrases.filter_map(phrase => phrase), style)
    :blank => {}
  }

  @text += "\n"
}

fn Drawn.add_comment(edit self, phrases: [Phrase], style: Sketch) {
  @text += if style.is_tight { "##" } else { " #" }
  for phrase in phrases {
    @text += if style.is_tight { " {phrase.text}" } else { "\t\t{phrase.text}" }
  }

  if phrases.all(phrase => phrase.fits_a_row) and phrases.any(phrase => phrase.has_plot) {
    @commented_rows.push(@line_number())
  }
}

fn Drawn.line_number(self) -> Int { @text.count("\n") + 1 }

fn Drawn.cross(edit self, boundary: Boundary, style: Sketch) {
  if boundary is :stay { return }
  space = if style.is_tight { "" } else { " \t" }
  if @open_repeat.take() is not none { @text += "{space}]{space}" }
  :open(name) = boundary else return

  repeat: RepeatName = if style.has_names { names[Int(name)] } else { "{@field.repeats.size + 1}" }
  @text += "{space}[{space}"
  if style.has_names { @text += "{repeat}:{space}" }
  @field.repeats.add(repeat)
  @open_repeat = repeat
}
