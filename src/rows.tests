import ./sheets { Entry, parse_book, parse_stock }
import ./typing { Sheet, separated }

test "a file is read by the separator that gives its columns, however often the other is typed" {
  (separator, other) = each((";", ", "), (",", "; "))
  quote = each("", "\"")
  heading = "{quote}{"who{other}".repeat(each(0, 1, 4, 9))}why{quote}"
  cell = "Rosa{other}".repeat(each(0, 1, 4, 9))
  start = each("", "\u{feff}\r\n\n")
  rows = each(0..=2)
  book = "{start}Date| recipe |BATCHES|{heading}\n" + "Mon|Lemon|1|{cell}\n".repeat(rows)
  expect parse_book(book.replace("|", separator)).map(entry => Int(entry.batches))
    == List.filled(rows, 100)

  stock = "{start}{heading}|item|opening|delivered|closing\n{cell}|Milk|900||200\n"
  expect parse_stock(stock.replace("|", separator)).map((_, count) => count.used()) == [700]
}

test "a header that neither commas nor semicolons complete is read by the likeliest separator" {
  expect parse_book("date\trecipe\tbatches\nMon\tLemon\t1,5").map(entry => Int(entry.batches))
    == [150]
  expect Sheet.book.complaint("date;recipe\nMon;Lemon")
    == "1: the header has no column named batches"
}

test "lines of spaces or separators before the header are skipped, and still counted" {
  top = each(" ", ",,", ";;;;;;", "\t\t", "||", " ,\u{a0}; ") + each("\n", "\r\n")
  count = each(1, 25)
  start = each("", "\u{feff}") + top.repeat(count)
  separator = each(",", ";", "\t", "|")
  expect parse_book(start + "date,recipe,batches\nMon,Lemon,1".replace(",", separator))
    == [Entry { date: "Mon", recipe: "Lemon", batches: 100, line: count + 2 }]

  stock = start + "item,opening,delivered,closing\nMilk,1,,".replace(",", separator)
  expect parse_stock(stock) fails input.Mistake { line, .. } and line == count + 2
}

test "a line with anything else on it is the header, even if it starts with separators" {
  expect parse_book(",,\n,date,recipe,batches\n,Mon,Lemon,1").size == 1
  top = each(",Week 1,", ",\r,", ",\u{2028},")
  expect Sheet.book.complaint(",,\n{top}\ndate,recipe,batches\nMon,Lemon,1").starts_with("2: ")
}

test "any complaint about a header gives the line on which it starts" {
  blank_lines = each(0, 1, 5)
  start = each("", "\u{feff}") + (each("", " ,,") + each("\n", "\r\n")).repeat(blank_lines)
  rest = each(
    "",
    ",\"note\n(if any)\"",
    ",batches,closing,who,who",
    ",batches,closing,who,WHO",
    ",batches,closing,pan 12\"",
    ",batches,closing,\"who",
    ",batches,closing,\"\nMon,Lemon,1,2,3,4,5,\"",
  )
  text = "{start}date,recipe,item,opening,delivered{rest}\n".replace(",", each(",", ";"))
  expect Sheet.book.complaint(text).starts_with("{blank_lines + 1}: ")
  expect parse_stock(text) fails input.Mistake { line, .. } and line == blank_lines + 1
}

test "two columns can't have one name, but any number may have none" {
  expect Sheet.book.complaint("date,recipe,batches,who,{each("who", " WHO")}")
    == "1: two columns have the same name"
  expect Sheet.book.complaint("date,recipe,batches,,, ") == "accepted"
}

test "a row has to be as wide as its header, and a long one isn't read to its end" {
  row = each("Mon,Lemon", "Mon,Lemon,1,", "Mon,Lemon,1,x,pan 12\"", "\"Mon\nam\",Lemon,1,x")
  expect Sheet.book.complaint("{Sheet.book.header}\nMon,Lemon,1\n{row}")
    == "3: a row has a different number of cells than the header"
}

test "a file of weights is refused at its header for a column of units, wherever that is" {
  sheet = each(Sheet.stock, Sheet.waste)
  name = each("unit", "units", " Unit ", "UNITS", "\"Units\n\"")
  lines: List<Text> = each(
    ["{sheet.header},{name}"],
    ["{sheet.header},{name}", "{sheet.row},"],
    ["{name},{sheet.header},note", "kg,{sheet.row},sour"],
    ["{name},{sheet.header},{name}", "kg,{sheet.row},g"],
  )
  top = List.filled(each(0, 2), Text(",,"))
  separator = each(",", ";", "\t")
  expect sheet.count_rows(separated(top + lines, separator)) fails input.Mistake {
    line,
    message,
    ..,
  }
    and line == top.size + 1
    and message.contains("2 kg")
}

test "the book may have a column of units, and any file a column with a longer name" {
  (sheet, name) = each(
    (Sheet.book, each("unit", "units")),
    (each(Sheet.all), each("unit price", "unità", "storage unit")),
  )
  expect sheet.count_rows("{sheet.header},{name}\n{sheet.row},kg") == 1
}

const note_headings: List<Text> = ["note", "Notes", " COMMENT ", "comments"]

type Digits = Int where 0 <= it <= 999

test "no amount is cut short at its decimal comma when a note's column follows it" (
  whole: u16,
  fraction: Digits,
) {
  heading = each(note_headings)
  (last_heading, last_cell) = each(("", ""), (",who", ",Rosa"))
  unit = each("", "g", " kg", "KG", "\u{a0}kg ")
  amount = "{whole},{fraction.zero_pad(each(1, 3))}{unit}"
  expect parse_book(
    "date,recipe,batches,{heading}{last_heading}\nMon,Lemon,{amount}{last_cell}"
  ) fails input.Mistake { line: 2, .. }
  expect parse_stock(
    "item,opening,delivered,closing,{heading}{last_heading}\nMilk,0,,{amount}{last_cell}"
  ) fails input.Mistake { line: 2, .. }

  // In an earlier column, it pushes the closing count into the note.
  expect parse_stock(
    "item,opening,delivered,closing,{heading}{last_heading}\nMilk,{amount},0,{whole}{last_cell}"
  ) fails input.Mistake { line: 2, .. }
}

test "a note that's only a number is refused, wherever its column is" {
  number = each("0", " 5 ", "2.5", ".5 g", "-5", "\"1,5 kg\"", "1.000", "99999999999999999999 Kg")
  book = each(
    "{each(note_headings)},date,recipe,batches\n{number},Mon,Lemon,1",
    "date,recipe,batches,note,comment\nMon,Lemon,1,soft,{number}",
  )
  expect Sheet.book.complaint(book).starts_with("2: ")
    and Sheet.book.complaint(book).contains("decimal comma")
}

test "a note may have more than a number, and a number may be anywhere else" {
  note = each("", "5 tubs", "tub 5", "kg", "g", "-", ".", "5 mg", "5 kg g", "4.1.2027", "2 3")
  book = each(
    "date,recipe,batches,note\nMon,Lemon,1,{note}",
    "date,recipe,batches,{each("price", "note 2", "footnote", "")}\nMon,Lemon,1,5",
    "date;recipe;batches;{each(note_headings)}\nMon;Lemon;1;5",
  )
  expect parse_book(book).map(entry => Int(entry.batches)) == [100]
}

test "a reason is checked for a decimal comma, but only in a waste log that has commas" {
  heading = each("reason", " REASON", "note")
  complaint = Sheet.waste.complaint("date,item,amount,{heading}\nMon,Base,4,5 kg")
  expect complaint.starts_with("2: ") and complaint.contains("decimal comma")
  expect Sheet.waste.complaint("date;item;amount;{heading}\nMon;Base;4;5 kg") == "accepted"
  expect Sheet.book.complaint("date,recipe,batches,reason\nMon,Lemon,1,5") == "accepted"
}
