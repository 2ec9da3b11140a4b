// What a person may have typed, for the tests of the readers.
import ./input { Source }
import ./sheets

// An editor may show any of these as the end of a line.
pub table LineEnd | typed: Str {
  lf              | "\n"
  cr_lf           | "\r\n"
  cr              | "\r"
  vertical_tab    | "\u{b}"
  form_feed       | "\u{c}"
  next_line       | "\u{85}"
  line            | "\u{2028}"
  paragraph       | "\u{2029}"
}

// The three CSV files, each with its usual header and a good row.
pub table Sheet | source: Source | header: Str                      | row: Str {
  book          | :book          | "date,recipe,batches"            | "Mon,NAME,1"
  stock         | :stock         | "item,opening,delivered,closing" | "NAME,900,,200"
  waste         | :waste         | "date,item,amount"               | "Mon,NAME,1.5 kg"
}

// Returns a file of these lines, with their commas changed to `separator`.
pub fn separated(lines: [Text], separator: Str) -> Text { lines.join("\n").replace(",", separator) }

pub fn Sheet.count_rows(self, text: Str) -> Size {
  match self {
    :book => sheets.parse_book(text).size
    :stock => sheets.parse_stock(text).size
    :waste => sheets.parse_waste(text).size
  }
}

// Returns "accepted", or the line and the reason for which this file is refused.
pub fn Sheet.complaint(self, text: Str) -> Text {
  _ = @count_rows(text) catch e {
    expect e.source == @source
    return "{e.line}: {e.message}"
  }

  "accepted"
}
