// Which files the command reads, and how it complains of the others. The tests beside each reader,
// such as src/sheets.tests, have many more cases.
import server/scenarios { CommandResult }
import ../main { Files }
import ./samples {
  book_of, example, lemon, pistachio, plain, stock_of, three_batches, waste_of, white_base,
}

test "a mistake in a file is reported with its line, and there's no report" with scenarios {
  files = Files {
    recipes: plain,
    book: book_of("Mon,Plain,1\nTue,Plane,1"),
    stock: stock_of("Base,0,,0\nMilk,0,,0"),
  }

  expect files.run()
    == CommandResult { exit_code: 1, stderr: "pistachios: book:3: there's no recipe for Plane\n" }
}

// Returns the text once for each line that says something, with that line's number and `garble` of
// it in its place.
fn garblings(text: Str, garble: fn(Str) -> Text) -> List<(Int, Text)> {
  var all = List<(Int, Text)>()
  for at, line in text.lines() {
    if line.is_blank() or line.starts_with("#") { continue }
    var lines = text.lines().map(other => Text(other))
    lines[at] = garble(line)
    all.push((at + 1, lines.join("\n")))
  }

  all
}

test "any line of the example stops the report if it's garbled" with scenarios {
  for (number, recipes) in garblings(example().recipes, line => "?{line}") {
    Files { ..example(), recipes }.expect_refusal("recipes:{number}")
  }

  for (number, book) in garblings(example().book, line => "{line}?") {
    Files { ..example(), book }.expect_refusal("book:{number}")
  }

  for (number, stock) in garblings(example().stock, line => "{line}?") {
    Files { ..example(), stock }.expect_refusal("stock:{number}")
  }
}

test "a base that goes into itself through a syrup is refused" with scenarios {
  files = Files {
    recipes: "base White base yields 10 kg\n  8 kg Milk\n  2 kg Syrup\n"
      + "syrup Syrup yields 2 kg\n  1 kg White base\n",
    book: book_of(""),
    stock: stock_of("White base,0,,0\nSyrup,0,,0\nMilk,0,,0\n"),
  }

  files.expect_refusal("recipes:1", "White base goes into Syrup goes into White base")
}

test "amounts that are too large stop the report" with scenarios {
  files = Files {
    recipes: "base Base yields 1 g\n1000 kg Milk\nflavor Plain\n500 g Base",
    book: book_of("Mon,Plain,1000000"),
    stock: stock_of("Base,0,,0\nMilk,0,,0"),
  }

  expect files.run() == CommandResult {
    exit_code: 1,
    stderr: "pistachios: the amounts are too large to work out; check the yields\n",
  }
}

// What's left after one and a half batches of Pistachio.
const stock_after_one_and_a_half = """
  White base,0,0,3250
  Milk,12000,0,4000
  Sugar,5000,0,3000
  Pistachio paste,3500,0,2750
  """

test "a missing column is reported at the header's line, after blank lines" with scenarios {
  files = Files {
    recipes: white_base + pistachio,
    book: "\n\ndate,recipe\nMon,Pistachio\n",
    stock: stock_of(stock_after_one_and_a_half),
  }

  files.expect_refusal("book:3", "the header has no column named batches")
}

test "a column of units is reported at the header's line, after empty rows" with scenarios {
  files = Files {
    recipes: lemon,
    book: book_of("Mon,Lemon,2\n"),
    stock: ",,,,\n\nitem,Units,opening,delivered,closing\nSugar,kg,5,,3\nLemon juice,kg,4,,1\n",
  }

  files.expect_refusal("stock:3", "a column of units")
}

test "files from an Italian computer are read, and half a gram goes to the even gram"
    with scenarios {
  files = Files {
    recipes: "\u{feff}# Half a gram goes to the even gram.\r\n"
      + "flavor Caffè\r\n  4503 g latte\r\n  25 g caffè\r\n",
    book: "Date\tRecipe\tBatches\r\nlun\tCAFFÈ\t0,5\r\n",
    stock: "\u{feff}item;opening;delivered;closing\r\nLatte;3 kg;;0,748 kg\r\nCaffè;100;;88\r\n",
  }

  files.expect_report("""
    Ingredient (grams)  Counted  Recorded  Gap
    Latte                 2,252     2,252    0
    Caffè                    12        12    0

    The count agrees with the book, within tolerance.
    """)
}

test "a decimal comma can't turn the end of an amount into a note" with scenarios {
  in_book = Files {
    recipes: white_base + pistachio,
    book: "date,recipe,batches,note\nMon,Pistachio,1,5\n",
    stock: stock_of(stock_after_one_and_a_half),
  }

  in_book.expect_refusal("book:2", "decimal comma")

  in_stock = Files {
    recipes: white_base + pistachio,
    book: "date,recipe,batches,note\nMon,Pistachio,1.5,5 tubs\n",
    stock: """
      item,opening,delivered,closing,Comments
      White base,0,,3250,
      Milk,12 kg,,4 kg,2 crates
      Sugar,5 kg,,3 kg,
      Pistachio paste,3500,,2,75 kg
      """,
  }

  in_stock.expect_refusal("stock:5", "decimal comma")
}

test "a semicolon file may have commas in a heading, and numbers in its notes" with scenarios {
  files = Files {
    recipes: white_base + pistachio,
    book: """
      date;recipe;batches;note;who, when, why, how, where, what for
      Mon;White base;1,5;;
      Mon;Pistachio;1,5;5;
      """,
    stock: """
      item,opening,delivered,closing,price
      White base,0,,3250,
      Milk,12 kg,,4 kg,1
      Sugar,5 kg,,3 kg,2
      Pistachio paste,3500,,2750,75
      """,
  }

  files.expect_report("""
    Base (grams)  Opening  Delivered    Made  Drawn  Closing
    White base          0          0  10,000  6,750    3,250  1.5 batches in the book

    Ingredient (grams)  Counted  Recorded  Gap
    Milk                  8,000     8,000    0
    Sugar                 2,000     2,000    0
    Pistachio paste         750       750    0

    The count agrees with the book, within tolerance.
    """)
}

test "ditto marks are refused on a line that leaves off its empty last cell" with scenarios {
  for_dates =
    "date,recipe,batches,notes\n2027-01-04,Pistachio,1,\n\",Pistachio,1\n\",Hazelnut,1,rushed\n"
  Files { ..three_batches(), book: for_dates }.expect_refusal("book:3", "ditto marks")

  for_shifts = "date,recipe,batches,shift,notes\n2027-01-02,Hazelnut,1,early,\n"
    + "2027-01-03,Hazelnut,1,\"\n2027-01-04,Pistachio,2,\",rushed\n2027-01-04,Hazelnut,1,late,\n"
  Files { ..three_batches(), book: for_shifts }.expect_refusal(
    "book:3",
    "ditto marks",
    "--from 2027-01-04",
  )

  waste =
    waste_of("2027-01-04,Pistachio paste,150,tasting\n\",Pistachio paste,300\n\",Milk,1 kg,sour\n")
  Files { ..three_batches(milk: 1000, paste: 450), waste }.expect_refusal("waste:3", "ditto marks")
}

test "a heading over two lines is read as it is without the break" with scenarios {
  book = "date,recipe,batches,\"made\nby\",shift,notes\n2027-01-04,Pistachio,2,lab,am,\n"
    + "2027-01-04,Hazelnut,1,lab,am,\n"
  Files { ..three_batches(), book }.expect_report("""
    Base (grams)  Opening  Delivered    Made   Drawn  Closing
    White base          0          0  13,500  13,500        0

    Ingredient (grams)  Counted  Recorded  Gap
    Milk                 10,800    10,800    0
    Sugar                 2,700     2,700    0
    Pistachio paste       1,000     1,000    0
    Hazelnut paste          500       500    0

    The count agrees with the book, within tolerance.
    """)
}
