// Notices a line of a CSV file that stray quotation marks have swallowed.
//
// Two of them, such as ditto marks, read as one cell that holds everything between them. An honest
// note may run over several lines too, so this looks for four signs that there was a second row.
// The examples are from a book whose header starts with date,recipe,batches.
import csv
import unicode
import ./amounts { is_bare_amount }
import ./input { is_line_break }

// A line as it was typed, split at every separator as if nothing were quoted.
type Line = List<Text>

// Whether these cells, which were read as one row, seem to have been typed as several.
// `amount_column` is where every row has a number, if the header has that column.
pub fn joins_lines(cells: [Text], separator: csv.Separator, amount_column: Size?) -> Bool {
  if not cells.any(cell => cell.chars.any(c => is_line_break(c))) { return false }
  lines = split_lines(cells.join("{Char(separator)}"), separator)
  if has_two_whole_rows(lines, cells.size) { return true }

  amounts = lines.count(line => amount_column is some(at) and has_number(line, at))
  any column, cell in cells {
    quoted = split_lines(cell, separator)
    quoted.size > 1
      and (is_between_ditto_marks(quoted)
        or joins_amounts_at_ditto_mark(quoted, amounts)
        or swallows_amount(quoted, column, amount_column))
  }
}

// The marks are in the same column of two full rows, so each line is as wide as the header. This
// catches them even if neither row has an amount that can be read.
//
//     Mon,Lemon,one,"soft
//     Tue,Lemon,two,pan 12"
fn has_two_whole_rows(lines: [Line], width: Size) -> Bool {
  lines.count(line => line.size >= width) > 1
}

// Both marks were meant as "the same as above". They may be in any columns, and their lines may
// leave off their last cells.
//
//     ",Lemon,1
//     ",Almond,1,rushed
fn is_between_ditto_marks(quoted: [Line]) -> Bool { ditto_marks_around(quoted) == 2 }

// One mark is a ditto mark, and the second row's cells have landed in columns that aren't read. A
// number in a column after an honest note can pass for a second amount, so `amounts`, the number of
// lines that have one, isn't a sign by itself.
//
//     Mon,Lemon,1,"soft
//     ",Almond,1
fn joins_amounts_at_ditto_mark(quoted: [Line], amounts: Size) -> Bool {
  ditto_marks_around(quoted) == 1 and amounts > 1
}

// A quotation was left open, and runs on over a row's amount, in a line that needn't be full.
// `column` is where the quoted cell starts.
//
//     Mon,Lemon,1,"soft
//     Tue,Lemon,1,pan 12",Rosa
fn swallows_amount(quoted: [Line], column: Size, amount_column: Size?) -> Bool {
  amount_at = amount_column else return false
  column != amount_at and any at, line in quoted {
    has_number(line, if at == 0 { amount_at - column } else { amount_at })
  }
}

// Returns how many of the two quotation marks around these lines have a cell to themselves.
fn ditto_marks_around(quoted: [Line]) -> Size {
  [quoted.first()?.first(), quoted.last()?.last()].count(beside => beside == "")
}

fn has_number(line: Line, at: Int) -> Bool { line.get(at) is some(piece) and is_bare_amount(piece) }

fn split_lines(text: Str, separator: csv.Separator) -> List<Line> {
  text.char_list().split_where(c => is_line_break(c)).map(chars => {
    var line = ""
    for c in chars { line.push_char(c) }
    line.split(separator).map(piece => Text(unicode.trim(piece)))
  })
}
