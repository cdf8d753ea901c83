import ./sketches { Sketch }
import ./typed { LineBreak }

// Lists each plot as ROW,COLUMN=VARIETY.
fn plots_of(map: Str) -> Text {
  parse(map).field.plots().map(plot => "{plot.at.row},{plot.at.column}={plot.variety}").join(" ")
}

fn refusal(map: Str) -> Text {
  _ = parse(map) catch mistake { return "{mistake}" }
  "accepted"
}

test "paths and ditches take up room, but aren't plots" {
  expect plots_of("1 | 2\n~~~~~~\n. 3 4\n") == "1,1=1 1,3=2 3,2=3 3,3=4"
  expect plots_of("1 {each(".", "|", "||", "---", "=", "-+-", "~~")} 2") == "1,1=1 1,3=2"
}

test "comments, blank lines and spacing take up no room" {
  expect plots_of("# 1 2\n\n  007\t8\n\n  # 3 4\n9\u{a0}10  ") == "1,1=7 1,2=8 2,1=9 2,2=10"
}

test "a word processor's line break ends a row, a comment or the checks" {
  expect plots_of("1 2\u{2028}3 4") == "1,1=1 1,2=2 2,1=3 2,2=4"
  expect plots_of("# north\u{2028}1 2\n3 4") == "1,1=1 1,2=2 2,1=3 2,2=4"
  expect parse("checks: 9\u{b}1 2\n3 9").field.checks == Set.of([u64(9)])
}

test "checks can be declared anywhere, on several lines" {
  expect parse("checks: 90, 91\n1 90\nChecks : 92 90").field.checks == Set.of([u64(90), 91, 92])
  expect parse("1 90").field.checks.is_empty()
  expect refusal("checks: Marquis\n1") == `line 1: the check "Marquis" isn't a variety number`
}

test "a typo is refused, and not taken for a path or a comment" {
  word = each("1O", "-3", "1.5", "3|4", "#", "x", "18446744073709551616")
  expect refusal("1 2 3\n4 {word} 6")
    == "line 2: \"{word}\" isn't a variety number, or a path drawn with . | - = + or ~"
}

test "rows with plots have to be equally wide" {
  expect refusal("--\n1 2 3\n4 5")
    == "line 3: this row has 2 cells, but line 2 has 3. Mark bare ground with a dot"
  expect refusal("1\n4 |")
    == "line 2: this row has 2 cells, but line 1 has 1. Mark bare ground with a dot"
}

test "a map needs a plot" {
  expect refusal(each("", "checks: 1", ". .\n---")) == "the map has no plots"
}

// Lists each plot's repeat, in reading order.
fn repeats_of(map: Str) -> Text {
  parse(map).field.plots().map(plot => plot.repeat else "-").join(" ")
}

test "a bracket runs in reading order, over any number of lines" {
  expect repeats_of("[1 2 3\n---\n4][1 2\n3 4] 9") == "1 1 1 1 2 2 2 2 -"
}

test "brackets take up no room" {
  expect plots_of("[\n1 2\n]\n[ 3 4 ]") == "1,1=1 1,2=2 2,1=3 2,2=4"
}

test "named brackets make repeats that lie side by side" {
  map = "[A: 1 2] | [II:3 4]\n[ A: 3 4] | [II: 1 2]"
  expect repeats_of(map) == "A A II II A A II II"
  expect parse(map).field.repeats.keys() == ["A", "II"]
}

test "brackets have to pair up" {
  expect refusal("1\n[2\n3") == "line 2: this [ is never closed"
  expect refusal("[1]\n2]") == "line 2: this ] has no [ before it"
  expect refusal("[1\n[2]]") == "line 2: a repeat starts before the [ on line 1 is closed"
}

test "names are plain, and on every repeat or none" {
  expect refusal(each("[1] [1: 1]", "[2: 1] [1]"))
    == "line 1: name every repeat, as in [A:, or none of them"
  expect refusal(each("[: 1]", "[=A: 1]"))
    == "line 1: a repeat's name has to be letters or digits, as in [A:"
  expect refusal("A: [1]").starts_with(`line 1: "A:" isn't a variety number`)
}

test "a drawn grid reads back" (grid: List<[u8?; 3]>) {
  var map = "0 . .\n", expected = "1,1=0"
  for row_index, row in grid {
    for column_index, cell in row {
      map += if cell is some(variety) { "{variety} " } else { "| " }
      if cell is some(variety) { expected += " {row_index + 2},{column_index + 1}={variety}" }
    }

    map += "\n"
  }

  expect plots_of(map) == expected
}

test "a map with brackets, names, paths and checks reads back" (sketch: Sketch) {
  drawn = sketch.draw()
  if sketch.has_plot() {
    map = parse(drawn.text)
    expect map.field == drawn.field
    expect map.commented_rows == drawn.commented_rows
    expect map.first_empty_cell == drawn.first_empty_cell
    expect map.field.repeats.keys() == drawn.field.repeats.keys()
  } else {
    expect refusal(drawn.text) == "the map has no plots"
  }
}

fn parse_file(text: Str) -> Field { parse(typed.decode(text)).field }

test "a map reads the same however its lines end" (sketch: Sketch, breaks: [LineBreak; 3]) {
  if not sketch.has_plot() { return }
  drawn = sketch.draw()
  var text = ""
  for index, line in drawn.text.lines() { text += line + breaks[index % 3].text }
  expect parse_file(text) == drawn.field
}

// A tab, or one of Unicode's space separators.
fn is_sideways_space(char: Char) -> Bool {
  Int(char) is 0x9 | 0x20 | 0xa0 | 0x1680 | 0x2000..=0x200a | 0x202f | 0x205f | 0x3000
}

test "white space keeps two plots in one row only if it moves sideways" {
  for code in 0..=0x10ffff {
    if Char.of(u32(code)) is some(char) and char.is_space() {
      expect parse_file("1{char}2").rows.size == if is_sideways_space(char) { 1 } else { 2 }
    }
  }
}
