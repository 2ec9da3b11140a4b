import ./typing { Sheet }

test "the book's columns may be in any order, among others" {
  expect parse_book("Who, Batches ,Recipe,Date\nNino,2, Pistachio ,Mon\n,,,\n\nRosa,0.5,Lemon,\n")
    == [
      Entry { date: "Mon", recipe: "Pistachio", batches: 200, line: 2 },
      Entry { date: "", recipe: "Lemon", batches: 50, line: 5 },
    ]
  expect parse_book("date,recipe,batches\n").is_empty()
}

test "a bad book is refused" {
  expect Sheet.book.complaint(each("", "date,flavour,batches\n")).starts_with("1: ")
  (rows, complaint) = each(
    ("Mon,,1", "2: the recipe is blank"),
    ("Mon,Lemon,1\nTue,Lemon,-1", `3: "-1" isn't a number of batches, such as 2 or 0.5`),
  )
  expect Sheet.book.complaint("{Sheet.book.header}\n{rows}") == complaint

  row = each("Mon,Lemon,0,5", "Mon,Lemon", "Mon,\"Lemon,1")
  expect Sheet.book.complaint("{Sheet.book.header}\n{row}").starts_with("2: ")
}

test "reads what an Italian spreadsheet saves" {
  stock = parse_stock("\u{feff}item;opening;delivered;closing\r\nCaffè;1,5 kg;;900\r\n")
  expect stock.values() == [Count { name: "Caffè", opening: 1500, delivered: 0, closing: 900 }]
  expect stock.values()[0].used() == 600
}

test "a bad stock count is refused" {
  (rows, complaint) = each(
    (",1,1,1", "2: the item is blank"),
    ("Milk,1,1,1\nMILK,2,2,2", "3: MILK is counted twice"),
    ("Milk,1,1,", `2: closing: "" isn't a weight, such as 500 or 4.4 kg`),
    ("Milk,1,2 l,1", `2: delivered: "2 l" isn't a weight, such as 500 or 4.4 kg`),
  )
  expect Sheet.stock.complaint("{Sheet.stock.header}\n{rows}") == complaint
}

test "the waste log has weights as the stock count does, and may have reasons" {
  expect parse_waste(" Reason ,amount,who,item,date\n sour ,6 kg,Nino,Base,Mon\n,,,,\n,0,,Milk,")
    == [
      WriteOff { date: "Mon", item: "Base", grams: 6000, reason: "sour", line: 2 },
      WriteOff { date: "", item: "Milk", grams: 0, reason: "", line: 4 },
    ]
  expect parse_waste(";;\n  \nItem;Amount;Date\nBase;4,5 kg;Mon\n")
    == [WriteOff { date: "Mon", item: "Base", grams: 4500, reason: "", line: 4 }]
}

test "a bad waste log is refused" {
  (row, message) = each(
    ("Mon,,500", "the item is blank"),
    ("Mon,Milk,", `amount: "" isn't a weight, such as 500 or 4.4 kg`),
    ("Mon,Milk,-5", `amount: "-5" isn't a weight, such as 500 or 4.4 kg`),
    ("Mon,Milk,1.500", `amount: "1.500" isn't a weight, such as 500 or 4.4 kg`),
  )
  expect Sheet.waste.complaint("date,item,amount\n{row}") == "2: {message}"
  expect Sheet.waste.complaint("item,amount\nMilk,5") == "1: the header has no column named date"
}
