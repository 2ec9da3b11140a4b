// What a person may have typed, for the tests of the readers.

// An editor may show any of these as the end of a line.
pub table LineEnd | typed: Str {
  lf              | "\n"
  cr_lf           | "\r\n"
  cr              | "\r"
  vertical_tab    | "\u{b}"
  form_feed       | "\u{c}"
  next_line       | "\u{85}"
  line            | "\u{2028}"
  paragraph       | "\u{2029}"
}
