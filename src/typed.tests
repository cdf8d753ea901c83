// The line breaks and the white space that tests draw for a typed file.

// These are all of the breaks that Unicode says have to start a new line.
pub table LineBreak   | text: Str {
  line_feed           | "\n"
  carriage_return     | "\r"
  both                | "\r\n"
  vertical_tab        | "\u{b}"
  form_feed           | "\u{c}"
  next_line           | "\u{85}"
  line_separator      | "\u{2028}"
  paragraph_separator | "\u{2029}"
}

pub table Padding | text: Str {
  nothing         | ""
  spaces          | "  "
  tab             | "\t"
  no_break_space  | "\u{a0}"
}
