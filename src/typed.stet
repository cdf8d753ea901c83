// What the readers of hand-typed files have in common.

// Why a file was refused.
pub data Mistake { line: Int?, message: Text }

pub Mistake is Shown {
  fn text(self) -> Text {
    if @line is some(line) { "line {line}: {@message}" } else { @message }
  }
}

// Returns the text with LF for each CR LF or CR, and without a byte-order mark. Other line breaks
// are left, since a spreadsheet saves them unquoted within a cell. A byte that isn't UTF-8 is
// harmless in a comment, and anywhere else its replacement is refused as a typo.
pub fn decode(bytes: [u8]) -> Text {
  bytes.utf8_lossy().trim_prefix("\u{feff}").replace("\r\n", "\n").replace("\r", "\n")
}

expect decode("\u{feff}a\r\nb\rc\n") == "a\nb\nc\n"
expect decode([0xe9]) == "\u{fffd}"

// A word processor shows each of these as a new line. They're white space too, so one that was
// left in a line would silently join two rows.
const other_line_breaks: List<Text> = ["\u{b}", "\u{c}", "\u{85}", "\u{2028}", "\u{2029}"]

pub fn lines_of(text: Str) -> List<Text> {
  var plain: Text = text
  for line_break in other_line_breaks { plain = plain.replace(line_break, "\n") }
  plain.lines().map(line => "{line}")
}
