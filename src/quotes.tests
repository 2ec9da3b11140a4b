import csv

// Whether these lines of a book, which CSV reads as one row, are taken for several.
fn is_caught(typed: Str) -> Bool { joins_lines(csv.rows(typed, ',')[0], ',', amount_column: 2) }

test "each sign catches a mistake that the other three miss" {
  two_whole_rows = "Mon,Lemon,one,\"soft\nTue,Lemon,two,pan 12\""
  two_ditto_marks = "Mon,Lemon,1,\"\nTue,Lemon,\",rushed"
  one_ditto_mark = "Mon,Lemon,1,\"soft\n\",Almond,1"
  open_quotation = "Mon,Lemon,1,\"soft\nTue,Lemon,1,pan 12\",Rosa"
  expect is_caught(each(two_whole_rows, two_ditto_marks, one_ditto_mark, open_quotation))
}

test "an honest note is caught only if one of its lines looks like a row" {
  expect not is_caught("Mon,Lemon,1,\"tubs\n1, 2\"")
  expect is_caught("Mon,Lemon,1,\"tubs\n1, 2, 3\"")
  expect not is_caught("Mon,Lemon,1,\"tubs 1, 2, 3\"")
}
