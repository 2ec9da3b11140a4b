import csv
import ./sheets { parse_book }
import ./typing { LineEnd, Sheet, separated }

// Whether these lines of a book, which CSV reads as one row, are taken for several.
fn is_caught(typed: Str) -> Bool { joins_lines(csv.rows(typed, ',')[0], ',', amount_column: 2) }

test "each sign catches a mistake that the other three miss" {
  two_whole_rows = "Mon,Lemon,one,\"soft\nTue,Lemon,two,pan 12\""
  two_ditto_marks = "Mon,Lemon,1,\"\nTue,Lemon,\",rushed"
  one_ditto_mark = "Mon,Lemon,1,\"soft\n\",Almond,1"
  open_quotation = "Mon,Lemon,1,\"soft\nTue,Lemon,1,pan 12\",Rosa"
  expect is_caught(each(two_whole_rows, two_ditto_marks, one_ditto_mark, open_quotation))
}

const joined = "a quotation mark joins this line to the next; write out any ditto marks"

test "stray quotation marks are refused at the line of the first" {
  (book, stock, waste) = (Sheet.book.header, Sheet.stock.header, Sheet.waste.header)
  (sheet, line, text) = each(
    // Two ditto marks, in any file, and even in a column that isn't read.
    (Sheet.book, 3, "{book}\nMon,Lemon,1\n\",Almond,1\n\",Lemon,2"),
    (Sheet.book, 2, "{book}\n\",Lemon,1\r\nTue,Almond,1\r\n\",Lemon,2"),
    (Sheet.book, 2, "{book}\n\",Almond,1\r\",Lemon,2\n"),
    (Sheet.book, 2, "date;recipe;batches;who\nMon;Lemon;1;\"\nMon;Almond;1;\""),
    (Sheet.book, 1, "{book},\"\nMon,Lemon,1,\"\nTue,Lemon,1,\n"),
    (Sheet.stock, 2, "{stock}\nMilk,1,\",1\nSugar,1,\",1"),
    (Sheet.waste, 2, "{waste}\n\",Milk,5\n\",Milk,5"),
    // One ditto mark and another stray mark, which may push a line into the other columns.
    (Sheet.book, 2, "{book},note\nMon,Lemon,1,\"soft, wet\nTue,Lemon,1,\"\n"),
    (Sheet.book, 2, "{book},who,why,how\nMon,Lemon,1,\"soft\n\",Almond,1"),
    (Sheet.book, 2, "{book},who,why,how\nMon,Lemon,1,\"\nTue\",Almond,1"),
  )
  expect sheet.complaint(text) == "{line}: {joined}"
}

table Scribble | typed: Str {
  blank        | ""
  ditto        | "\""
  opens        | "\"soft"
  opens_a_list | "\"soft, wet; pale"
  closes       | "pan 12\""
  ends_a_list  | "soft, wet; pan 12\""
  quoted       | "\"soft, wet; pale\""
}

// Returns each way to type `mark` in one cell of a line, and to leave off any cells after it.
fn marked_lines(line: Str, mark: Str, may_mark: fn(Str) -> Bool) -> List<Text> {
  cells = line.split(',').map(cell => Text(cell))
  var lines = List<Text>()
  for at, cell in cells {
    if not may_mark(cell) { continue }
    for width in at + 1..=cells.size {
      lines.push((cells[..at] + [Text(mark)] + cells[at + 1..width]).join(","))
    }
  }

  lines
}

test "two ditto marks are refused at the first, in any columns and however short their lines are" {
  sheet = each(Sheet.all)
  separator = each(",", ";", "\t")
  others = each(0..=2)
  header = sheet.header + ["", ",who", ",who,why"][others]
  row = sheet.row + ",x".repeat(others)
  (opening, closing, end) = each(("\"", "\"", "\n"), ("\" ", " \"", "\r\n"))
  between = each("", "{row}\n")
  for first in marked_lines(row, opening, _ => true) {
    for last in marked_lines(row, closing, _ => true) {
      lines = [header, row, "{first}{end}{between}{last}"]
      expect sheet.count_rows(separated(lines, separator)) fails input.Mistake { line: 3, .. }
    }
  }
}

test "stray quotation marks lose no line, even if lines leave off cells that aren't needed" {
  sheet = each(Sheet.all)
  separator = each(",", ";")
  (header, row) = each(
    ("{sheet.header},who,why,how", "{sheet.row},x,x,x"),
    ("who,why,{sheet.header},how", "x,x,{sheet.row},x"),
  )
  opening = each(Scribble.ditto, Scribble.opens, Scribble.quoted)
  closing = each(Scribble.ditto, Scribble.closes, Scribble.quoted)
  for first in marked_lines(row, opening.typed, cell => cell == "x") {
    for last in marked_lines(row, closing.typed, cell => cell == "x") {
      if not first.contains(sheet.row) or not last.contains(sheet.row) { continue }
      lines = [header, first, last.replace("NAME", "Other")]
      count = sheet.count_rows(separated(lines, separator)) catch _ { continue }
      expect count == 2
    }
  }
}

test "whatever is typed in the other columns, every line is counted or the book is refused" {
  column = each(0..=3)
  separator = each(",", ";")
  end = each(LineEnd.all)
  scribbles = [each(Scribble.all), each(Scribble.all), each(Scribble.all)]
  var lines = List<Text>()
  for at, scribble in scribbles {
    var cells: List<Text> = ["Mon", "Lemon", "1"]
    if at == 0 { cells = ["date", "recipe", "batches"] }
    cells.insert(column, scribble.typed)
    lines.push(cells.join(separator))
  }

  entries = parse_book("{lines[0]}\n{lines[1]}{end.typed}{lines[2]}\n") catch _ { return }
  expect entries.size == 2
}

test "a stray quotation mark in the header can't swallow the first row" {
  sheet = each(Sheet.all)
  opening = each(Scribble.ditto, Scribble.opens)
  closing = each(Scribble.ditto, Scribble.closes)
  for header in marked_lines("{sheet.header},,,", opening.typed, name => name.is_empty()) {
    for row in marked_lines("{sheet.row},x,y,z", closing.typed, cell => cell is "x" | "y" | "z") {
      expect sheet.count_rows("{header}\n{row}") fails input.Mistake { line: 1, .. }
    }
  }
}

test "a note is read, unless it can't be told from ditto marks or from a row" {
  (note, is_read) = each(
    ("soft, wet, pale, flat\nso refrozen", true),
    ("a, b, c, d, e", true),
    ("tubs 1, 2, 3", true),
    ("tubs\n1, 2", true),
    ("tubs\n1, 2, 3", false),
    ("soft\nTue,Lemon,1", false),
    ("\n", false),
    (",soft\nwet,", false),
    ("\nsoft\n", false),
  )
  book = "date,recipe,batches,note\nMon,Lemon,1,\"{note}\"\nTue,Lemon,2,"
  if is_read {
    expect parse_book(book).size == 2
  } else {
    expect Sheet.book.complaint(book) == "2: {joined}"
  }
}

test "a note over several lines is read in any column, unless it may be a row with a ditto mark" {
  sheet = each(Sheet.all)
  note = each("sour,\nthrown out", "sour\n", "\nsour", "sour,\r\n\r\nthrown out,", "tubs\n1, 2")
  (header, row) = each(
    ("{sheet.header},note", "{sheet.row},\"{note}\""),
    ("{sheet.header},note,tub,shelf,price", "{sheet.row},\"{note}\",1,2,3"),
    ("tub,shelf,note,{sheet.header}", "1,2,\"{note}\",{sheet.row}"),
  )
  separator = each(",", ";")
  if row.ends_with("\",1,2,3") and note is not "sour,\nthrown out" | "tubs\n1, 2" {
    expect sheet.count_rows(separated([header, row], separator)) fails input.Mistake { line: 2, .. }
  } else {
    expect sheet.count_rows(separated([header, row], separator)) == 1
  }
}

test "a line break in a heading changes nothing, however many columns are on either side" {
  sheet = each(Sheet.all)
  before = each(0..=4)
  after = each(0..=4)
  names = ",".repeat(before) + sheet.header + ",".repeat(after)
  cells = "x,".repeat(before) + sheet.row + ",x".repeat(after)
  heading = each("made\nby", "made\r\nby", "who\nmade\nit", "made by\n(Anna, Nino, Rosa)")
  separator = each(",", ";", "\t")
  for column in 0..=names.count(",") + 1 {
    var header = names.split(',').map(name => Text(name))
    var row = cells.split(',').map(cell => Text(cell))
    header.insert(column, "\"{heading}\",shift")
    row.insert(column, "Anna,am")
    expect sheet.count_rows(separated([header.join(","), row.join(",")], separator)) == 1
  }
}

test "a heading and the note below it may both run over several lines" {
  expect parse_book("\"note\n(if any)\",date,recipe,batches\n\"soft,\nwet\",Mon,Lemon,1").size == 1
}
