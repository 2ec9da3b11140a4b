import ./typing { LineEnd, Sheet, separated }

const joined = "a quotation mark joins this line to the next; write out any ditto marks"

test "the book's columns may be in any order, among others" {
  expect parse_book("Who, Batches ,Recipe,Date\nNino,2, Pistachio ,Mon\n,,,\n\nRosa,0.5,Lemon,\n")
    == [
      Entry { date: "Mon", recipe: "Pistachio", batches: 200, line: 2 },
      Entry { date: "", recipe: "Lemon", batches: 50, line: 5 },
    ]
  expect parse_book("date,recipe,batches\n").is_empty()
}

test "reads what an Italian spreadsheet saves" {
  stock = parse_stock("\u{feff}item;opening;delivered;closing\r\nCaffè;1,5 kg;;900\r\n")
  expect stock.values() == [Count { name: "Caffè", opening: 1500, delivered: 0, closing: 900 }]
  expect stock.values()[0].used() == 600
}

test "a file is read by the separator that gives its columns, however often the other is typed" {
  (separator, other) = each((";", ", "), (",", "; "))
  quote = each("", "\"")
  heading = "{quote}{"who{other}".repeat(each(0, 1, 4, 9))}why{quote}"
  cell = "Rosa{other}".repeat(each(0, 1, 4, 9))
  start = each("", "\u{feff}\r\n\n")
  rows = each(0..=2)
  book = "{start}Date| recipe |BATCHES|{heading}\n" + "Mon|Lemon|1|{cell}\n".repeat(rows)
  expect parse_book(book.replace("|", separator)).map(entry => Int(entry.batches))
    == List.filled(rows, 100)

  stock = "{start}{heading}|item|opening|delivered|closing\n{cell}|Milk|900||200\n"
  expect parse_stock(stock.replace("|", separator)).map((_, count) => count.used()) == [700]
}

test "a header that neither commas nor semicolons complete is read by the likeliest separator" {
  expect parse_book("date\trecipe\tbatches\nMon\tLemon\t1,5").map(entry => Int(entry.batches))
    == [150]
  expect Sheet.book.complaint("date;recipe\nMon;Lemon")
    == "1: the header has no column named batches"
}

test "a bad book is refused" {
  expect Sheet.book.complaint(each("", "date,flavour,batches\n")).starts_with("1: ")
  (rows, complaint) = each(
    ("Mon,,1", "2: the recipe is blank"),
    ("Mon,Lemon,1\nTue,Lemon,-1", `3: "-1" isn't a number of batches, such as 2 or 0.5`),
  )
  expect Sheet.book.complaint("{Sheet.book.header}\n{rows}") == complaint

  row = each("Mon,Lemon,0,5", "Mon,Lemon", "Mon,\"Lemon,1")
  expect Sheet.book.complaint("{Sheet.book.header}\n{row}").starts_with("2: ")
}

test "any complaint about a header gives the line on which it starts" {
  blank_lines = each(0, 1, 5)
  start = each("", "\u{feff}") + (each("", " ,,") + each("\n", "\r\n")).repeat(blank_lines)
  rest = each(
    "",
    ",\"note\n(if any)\"",
    ",batches,closing,who,who",
    ",batches,closing,who,WHO",
    ",batches,closing,pan 12\"",
    ",batches,closing,\"who",
    ",batches,closing,\"\nMon,Lemon,1,2,3,4,5,\"",
  )
  text = "{start}date,recipe,item,opening,delivered{rest}\n".replace(",", each(",", ";"))
  expect Sheet.book.complaint(text).starts_with("{blank_lines + 1}: ")
  expect parse_stock(text) fails input.Mistake { line, .. } and line == blank_lines + 1
}

test "lines of spaces or separators before the header are skipped, and still counted" {
  top = each(" ", ",,", ";;;;;;", "\t\t", "||", " ,\u{a0}; ") + each("\n", "\r\n")
  count = each(1, 25)
  start = each("", "\u{feff}") + top.repeat(count)
  separator = each(",", ";", "\t", "|")
  expect parse_book(start + "date,recipe,batches\nMon,Lemon,1".replace(",", separator))
    == [Entry { date: "Mon", recipe: "Lemon", batches: 100, line: count + 2 }]

  stock = start + "item,opening,delivered,closing\nMilk,1,,".replace(",", separator)
  expect parse_stock(stock) fails input.Mistake { line, .. } and line == count + 2
}

test "a line with anything else on it is the header, even if it starts with separators" {
  expect parse_book(",,\n,date,recipe,batches\n,Mon,Lemon,1").size == 1
  top = each(",Week 1,", ",\r,", ",\u{2028},")
  expect Sheet.book.complaint(",,\n{top}\ndate,recipe,batches\nMon,Lemon,1").starts_with("2: ")
}

test "a bad stock count is refused" {
  (rows, complaint) = each(
    (",1,1,1", "2: the item is blank"),
    ("Milk,1,1,1\nMILK,2,2,2", "3: MILK is counted twice"),
    ("Milk,1,1,", `2: closing: "" isn't a weight, such as 500 or 4.4 kg`),
    ("Milk,1,2 l,1", `2: delivered: "2 l" isn't a weight, such as 500 or 4.4 kg`),
  )
  expect Sheet.stock.complaint("{Sheet.stock.header}\n{rows}") == complaint
}

test "ditto marks can't swallow a line" {
  complaint = "a quotation mark joins this line to the next; write out any ditto marks"
  expect Sheet.book.complaint("{Sheet.book.header}\nMon,Lemon,1\n\",Almond,1\n\",Lemon,2")
    == "3: {complaint}"
  expect Sheet.stock.complaint("{Sheet.stock.header}\nMilk,1,\",1\nSugar,1,\",1")
    == "2: {complaint}"
  expect Sheet.book.complaint("{Sheet.book.header}\n\",Lemon,1\r\nTue,Almond,1\r\n\",Lemon,2")
    == "2: {complaint}"

  // It's the same in a column that isn't read.
  expect parse_book(
    "date;recipe;batches;who\nMon;Lemon;1;\"\nMon;Almond;1;\""
  ) fails input.Mistake { line: 2, .. }
}

test "other stray quotation marks can't swallow a line either" {
  (text, line) = each(
    ("date,recipe,batches,note\nMon,Lemon,1,\"soft, wet\nTue,Lemon,1,\"\n", 2),
    ("date,recipe,batches\n\",Almond,1\r\",Lemon,2\n", 2),
    ("date,recipe,batches,\"\nMon,Lemon,1,\"\nTue,Lemon,1,\n", 1),
  )
  expect Sheet.book.complaint(text).starts_with("{line}: a quotation mark joins this line")
}

table Scribble | typed: Str {
  blank        | ""
  ditto        | "\""
  opens        | "\"soft"
  opens_a_list | "\"soft, wet; pale"
  closes       | "pan 12\""
  ends_a_list  | "soft, wet; pan 12\""
  quoted       | "\"soft, wet; pale\""
}

test "whatever is typed in the other columns, every line is counted or the book is refused" {
  column = each(0..=3)
  separator = each(",", ";")
  end = each(LineEnd.all)
  scribbles = [each(Scribble.all), each(Scribble.all), each(Scribble.all)]
  var lines = List<Text>()
  for at, scribble in scribbles {
    var cells: List<Text> = ["Mon", "Lemon", "1"]
    if at == 0 { cells = ["date", "recipe", "batches"] }
    cells.insert(column, scribble.typed)
    lines.push(cells.join(separator))
  }

  entries = parse_book("{lines[0]}\n{lines[1]}{end.typed}{lines[2]}\n") catch _ { return }
  expect entries.size == 2
}

// Returns each way to type `mark` in one cell of a line, and to leave off any cells after it.
fn marked_lines(line: Str, mark: Str, may_mark: fn(Str) -> Bool) -> List<Text> {
  cells = line.split(',').map(cell => Text(cell))
  var lines = List<Text>()
  for at, cell in cells {
    if not may_mark(cell) { continue }
    for width in at + 1..=cells.size {
      lines.push((cells[..at] + [Text(mark)] + cells[at + 1..width]).join(","))
    }
  }

  lines
}

test "two ditto marks are refused at the first, in any columns and however short their lines are" {
  sheet = each(Sheet.all)
  separator = each(",", ";", "\t")
  others = each(0..=2)
  header = sheet.header + ["", ",who", ",who,why"][others]
  row = sheet.row + ",x".repeat(others)
  (opening, closing, end) = each(("\"", "\"", "\n"), ("\" ", " \"", "\r\n"))
  between = each("", "{row}\n")
  for first in marked_lines(row, opening, _ => true) {
    for last in marked_lines(row, closing, _ => true) {
      lines = [header, row, "{first}{end}{between}{last}"]
      expect sheet.count_rows(separated(lines, separator)) fails input.Mistake { line: 3, .. }
    }
  }
}

test "stray quotation marks lose no line, even if lines leave off cells that aren't needed" {
  sheet = each(Sheet.all)
  separator = each(",", ";")
  (header, row) = each(
    ("{sheet.header},who,why,how", "{sheet.row},x,x,x"),
    ("who,why,{sheet.header},how", "x,x,{sheet.row},x"),
  )
  opening = each(Scribble.ditto, Scribble.opens, Scribble.quoted)
  closing = each(Scribble.ditto, Scribble.closes, Scribble.quoted)
  for first in marked_lines(row, opening.typed, cell => cell == "x") {
    for last in marked_lines(row, closing.typed, cell => cell == "x") {
      if not first.contains(sheet.row) or not last.contains(sheet.row) { continue }
      lines = [header, first, last.replace("NAME", "Other")]
      count = sheet.count_rows(separated(lines, separator)) catch _ { continue }
      expect count == 2
    }
  }
}

test "one ditto mark and another stray quotation mark can't push a line into the other columns" {
  lines = each("Mon,Lemon,1,\"soft\n\",Almond,1", "Mon,Lemon,1,\"\nTue\",Almond,1")
  expect Sheet.book.complaint("date,recipe,batches,who,why,how\n{lines}") == "2: {joined}"
}

test "a note may run over several lines, or have many commas" {
  note = each("soft, wet, pale, flat\nso refrozen", "a, b, c, d, e")
  expect parse_book("date,recipe,batches,note\nMon,Lemon,1,\"{note}\"\nTue,Lemon,2,").size == 2
}

test "a note over several lines is read in any column, unless it may be a row with a ditto mark" {
  sheet = each(Sheet.all)
  note = each("sour,\nthrown out", "sour\n", "\nsour", "sour,\r\n\r\nthrown out,", "tubs\n1, 2")
  (header, row) = each(
    ("{sheet.header},note", "{sheet.row},\"{note}\""),
    ("{sheet.header},note,tub,shelf,price", "{sheet.row},\"{note}\",1,2,3"),
    ("tub,shelf,note,{sheet.header}", "1,2,\"{note}\",{sheet.row}"),
  )
  separator = each(",", ";")
  if row.ends_with("\",1,2,3") and note is not "sour,\nthrown out" | "tubs\n1, 2" {
    expect sheet.count_rows(separated([header, row], separator)) fails input.Mistake { line: 2, .. }
  } else {
    expect sheet.count_rows(separated([header, row], separator)) == 1
  }
}

test "a note that can't be told from ditto marks or from a row is refused" {
  note = each("\n", ",soft\nwet,", "\nsoft\n", "soft\nTue,Lemon,1")
  expect Sheet.book.complaint("date,recipe,batches,note\nMon,Lemon,1,\"{note}\"") == "2: {joined}"
}

test "a heading may run over several lines too, and a note may be in any column" {
  expect parse_book("\"note\n(if any)\",date,recipe,batches\n\"soft,\nwet\",Mon,Lemon,1").size == 1
}

test "a line break in a heading changes nothing, however many columns are on either side" {
  sheet = each(Sheet.all)
  before = each(0..=4)
  after = each(0..=4)
  names = ",".repeat(before) + sheet.header + ",".repeat(after)
  cells = "x,".repeat(before) + sheet.row + ",x".repeat(after)
  heading = each("made\nby", "made\r\nby", "who\nmade\nit", "made by\n(Anna, Nino, Rosa)")
  separator = each(",", ";", "\t")
  for column in 0..=names.count(",") + 1 {
    var header = names.split(',').map(name => Text(name))
    var row = cells.split(',').map(cell => Text(cell))
    header.insert(column, "\"{heading}\",shift")
    row.insert(column, "Anna,am")
    expect sheet.count_rows(separated([header.join(","), row.join(",")], separator)) == 1
  }
}

test "a stray quotation mark in the header can't swallow the first row" {
  sheet = each(Sheet.all)
  opening = each(Scribble.ditto, Scribble.opens)
  closing = each(Scribble.ditto, Scribble.closes)
  for header in marked_lines("{sheet.header},,,", opening.typed, name => name.is_empty()) {
    for row in marked_lines("{sheet.row},x,y,z", closing.typed, cell => cell is "x" | "y" | "z") {
      expect sheet.count_rows("{header}\n{row}") fails input.Mistake { line: 1, .. }
    }
  }
}

const note_headings: List<Text> = ["note", "Notes", " COMMENT ", "comments"]

type Digits = Int where 0 <= it <= 999

test "no amount is cut short at its decimal comma when a note's column follows it" (
  whole: u16,
  fraction: Digits,
) {
  heading = each(note_headings)
  (last_heading, last_cell) = each(("", ""), (",who", ",Rosa"))
  unit = each("", "g", " kg", "KG", "\u{a0}kg ")
  amount = "{whole},{fraction.zero_pad(each(1, 3))}{unit}"
  expect parse_book(
    "date,recipe,batches,{heading}{last_heading}\nMon,Lemon,{amount}{last_cell}"
  ) fails input.Mistake { line: 2, .. }
  expect parse_stock(
    "item,opening,delivered,closing,{heading}{last_heading}\nMilk,0,,{amount}{last_cell}"
  ) fails input.Mistake { line: 2, .. }

  // In an earlier column, it pushes the closing count into the note.
  expect parse_stock(
    "item,opening,delivered,closing,{heading}{last_heading}\nMilk,{amount},0,{whole}{last_cell}"
  ) fails input.Mistake { line: 2, .. }
}

test "a note that's only a number is refused, wherever its column is" {
  number = each("0", " 5 ", "2.5", ".5 g", "-5", "\"1,5 kg\"", "1.000", "99999999999999999999 Kg")
  book = each(
    "{each(note_headings)},date,recipe,batches\n{number},Mon,Lemon,1",
    "date,recipe,batches,note,comment\nMon,Lemon,1,soft,{number}",
  )
  expect Sheet.book.complaint(book).starts_with("2: ")
    and Sheet.book.complaint(book).contains("decimal comma")
}

test "a note may have more than a number, and a number may be anywhere else" {
  note = each("", "5 tubs", "tub 5", "kg", "g", "-", ".", "5 mg", "5 kg g", "4.1.2027", "2 3")
  book = each(
    "date,recipe,batches,note\nMon,Lemon,1,{note}",
    "date,recipe,batches,{each("price", "note 2", "footnote", "")}\nMon,Lemon,1,5",
    "date;recipe;batches;{each(note_headings)}\nMon;Lemon;1;5",
  )
  expect parse_book(book).map(entry => Int(entry.batches)) == [100]
}

test "the waste log has weights as the stock count does, and may have reasons" {
  expect parse_waste(" Reason ,amount,who,item,date\n sour ,6 kg,Nino,Base,Mon\n,,,,\n,0,,Milk,")
    == [
      WriteOff { date: "Mon", item: "Base", grams: 6000, reason: "sour", line: 2 },
      WriteOff { date: "", item: "Milk", grams: 0, reason: "", line: 4 },
    ]
  expect parse_waste(";;\n  \nItem;Amount;Date\nBase;4,5 kg;Mon\n")
    == [WriteOff { date: "Mon", item: "Base", grams: 4500, reason: "", line: 4 }]
}

test "a bad waste log is refused" {
  (row, message) = each(
    ("Mon,,500", "the item is blank"),
    ("Mon,Milk,", `amount: "" isn't a weight, such as 500 or 4.4 kg`),
    ("Mon,Milk,-5", `amount: "-5" isn't a weight, such as 500 or 4.4 kg`),
    ("Mon,Milk,1.500", `amount: "1.500" isn't a weight, such as 500 or 4.4 kg`),
    ("\",Milk,5\n\",Milk,5", joined),
  )
  expect Sheet.waste.complaint("date,item,amount\n{row}") == "2: {message}"
  expect Sheet.waste.complaint("item,amount\nMilk,5") == "1: the header has no column named date"
}

test "a reason is checked for a decimal comma, but only in a waste log that has commas" {
  heading = each("reason", " REASON", "note")
  complaint = Sheet.waste.complaint("date,item,amount,{heading}\nMon,Base,4,5 kg")
  expect complaint.starts_with("2: ") and complaint.contains("decimal comma")
  expect Sheet.waste.complaint("date;item;amount;{heading}\nMon;Base;4;5 kg") == "accepted"
  expect Sheet.book.complaint("date,recipe,batches,reason\nMon,Lemon,1,5") == "accepted"
}

test "a file of weights is refused at its header for a column of units, wherever that is" {
  sheet = each(Sheet.stock, Sheet.waste)
  name = each("unit", "units", " Unit ", "UNITS", "\"Units\n\"")
  lines: List<Text> = each(
    ["{sheet.header},{name}"],
    ["{sheet.header},{name}", "{sheet.row},"],
    ["{name},{sheet.header},note", "kg,{sheet.row},sour"],
    ["{name},{sheet.header},{name}", "kg,{sheet.row},g"],
  )
  top = List.filled(each(0, 2), Text(",,"))
  separator = each(",", ";", "\t")
  expect sheet.count_rows(separated(top + lines, separator)) fails input.Mistake {
    line,
    message,
    ..,
  }
    and line == top.size + 1
    and message.contains("2 kg")
}

test "the book may have a column of units, and any file a column with a longer name" {
  (sheet, name) = each(
    (Sheet.book, each("unit", "units")),
    (each(Sheet.all), each("unit price", "unità", "storage unit")),
  )
  expect sheet.count_rows("{sheet.header},{name}\n{sheet.row},kg") == 1
}

test "a row has to be as wide as its header, and a long one isn't read to its end" {
  row = each("Mon,Lemon", "Mon,Lemon,1,", "Mon,Lemon,1,x,pan 12\"", "\"Mon\nam\",Lemon,1,x")
  expect Sheet.book.complaint("{Sheet.book.header}\nMon,Lemon,1\n{row}")
    == "3: a row has a different number of cells than the header"
}

test "two columns can't have one name, but any number may have none" {
  expect Sheet.book.complaint("date,recipe,batches,who,{each("who", " WHO")}")
    == "1: two columns have the same name"
  expect Sheet.book.complaint("date,recipe,batches,,, ") == "accepted"
}
