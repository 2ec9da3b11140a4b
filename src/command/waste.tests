// What the command does with a waste log.
import server/scenarios
import ../main { Files }
import ./samples { book_of, pistachio, plain, stock_of, three_batches, waste_of, white_base }

fn two_pistachio_batches(stock: Text, waste: Text) -> Files {
  Files { recipes: white_base + pistachio, book: book_of("Mon,Pistachio,2\n"), stock, waste }
}

test "an honest week agrees with the book once its waste is written off" with scenarios {
  files = Files {
    recipes: white_base + pistachio + "flavor Ricotta\n  3500 g White base\n  1500 g Ricotta\n",
    book: book_of("Mon,Pistachio,2\nTue,Ricotta,1\nMon,White base,2\n"),
    stock: stock_of(
      "White base,0,0,1500\nMilk,24000,0,6000\nSugar,5000,0,1000\nPistachio paste,3500,0,2050\n"
        + "Ricotta,0,3000,700\n"
    ),
    waste: waste_of("""
      Mon,pistachio paste,300,cannoli
      Tue,White base,6 kg,sour
      Tue,Milk,2 kg,
      Wed,Pistachio paste,50 g,tasting
      Thu,Ricotta,0.8 kg,cannoli
      Fri,PISTACHIO PASTE,100,cannoli
      """),
  }

  files.expect_report("""
    Base (grams)  Opening  Delivered    Made   Drawn  Waste  Closing
    White base          0          0  20,000  12,500  6,000    1,500  2 batches in the book

    Ingredient (grams)  Counted  Recorded  Gap
    Milk                 18,000    18,000    0
    Sugar                 4,000     4,000    0
    Pistachio paste       1,450     1,450    0
    Ricotta               2,300     2,300    0

    Written off (grams)  Amount
    Pistachio paste         450  cannoli, tasting
    White base            6,000  sour
    Milk                  2,000
    Ricotta                 800  cannoli

    The count agrees with the book, within tolerance.
    """)
}

test "pouring away old or bought base charges nothing" with scenarios {
  files = Files {
    recipes: "syrup Sugar syrup yields 5000 g\n  3000 g Sugar\n"
      + white_base.replace("Sugar", "Sugar syrup")
      + pistachio,
    book: book_of("Mon,Pistachio,2\n"),
    stock: stock_of(
      "Sugar syrup,0,0,1000\nWhite base,10000,4500,1000\nSugar,5000,0,3500\nMilk,12000,0,12000\n"
        + "Pistachio paste,3500,0,2500\n"
    ),
    waste: ";;\n  \nItem;Amount;Date\nWhite base;4,5 kg;Mon\nSugar syrup;1500;Tue\n",
  }

  files.expect_report("""
    Base (grams)  Opening  Delivered   Made  Drawn  Waste  Closing
    White base     10,000      4,500      0  9,000  4,500    1,000
    Sugar syrup         0          0  2,500      0  1,500    1,000

    Ingredient (grams)  Counted  Recorded  Gap
    Sugar                 1,500     1,500    0
    Milk                      0         0    0
    Pistachio paste       1,000     1,000    0

    Written off (grams)  Amount
    White base            4,500
    Sugar syrup           1,500

    The count agrees with the book, within tolerance.
    """)
}

test "a large write-off doesn't loosen the count" with scenarios {
  files = two_pistachio_batches(
    stock_of(
      "White base,0,0,4500\nMilk,20000,0,4000\nSugar,5000,0,1000\nPistachio paste,3500,3500,1940\n"
    ),
    waste_of("Wed,Pistachio paste,3500,rancid tin\nThu,White base,2000,spilled\n"),
  )
  files.expect_report(
    """
      Base (grams)  Opening  Delivered    Made  Drawn  Waste  Closing
      White base          0          0  15,500  9,000  2,000    4,500

      Ingredient (grams)  Counted  Recorded     Gap
      Milk                 16,000    12,400  +3,600  short
      Sugar                 4,000     3,100    +900  short
      Pistachio paste       5,060     4,500    +560  short

      Written off (grams)  Amount
      Pistachio paste       3,500  rancid tin
      White base            2,000  spilled

      Best explanation
      A. 1 batch of Pistachio made but not written down
      Ingredient (grams)  Recorded       A  Remainder  Counted
      Milk                  12,400  +3,600          0   16,000
      Sugar                  3,100    +900          0    4,000
      Pistachio paste        4,500    +500        +60    5,060  short
      Still unexplained: Pistachio paste 60 g short.
      """,
    "--top 1",
  )
}

test "base that was written off twice is asked about" with scenarios {
  files = two_pistachio_batches(
    stock_of(
      "White base,0,0,0\nMilk,12000,0,2400\nSugar,5000,0,2600\nPistachio paste,3500,0,2200\n"
    ),
    waste_of(
      "Tue,White base,3000,sour\nTue,White base,3000,sour\nWed,Pistachio paste,300,cannoli\n"
    ),
  )
  files.expect_report("""
    Base (grams)  Opening  Delivered    Made  Drawn  Waste  Closing
    White base          0          0  15,000  9,000  6,000        0

    Ingredient (grams)  Counted  Recorded     Gap
    Milk                  9,600    12,000  -2,400  over
    Sugar                 2,400     3,000    -600  over
    Pistachio paste       1,300     1,300       0

    Written off (grams)  Amount
    White base            6,000  sour
    Pistachio paste         300  cannoli
    Less White base is gone than the book and the waste log say. Was too much written off?

    No likely explanation fits, so all of the gap remains unexplained.
    """)
}

test "only an item that's marked over is asked about, in the log's order" with scenarios {
  // 8,000 g of milk and 2,000 g of sugar are recorded, which allow 160 g and 40 g.
  (milk, sugar, asked) = each(
    (7840, 1960, ""),
    (7839, 1960, "Milk"),
    (7840, 1959, "Sugar"),
    (7839, 1959, "Sugar, White base, Milk"),
    (9000, 3000, ""),
  )
  printed = two_pistachio_batches(
    stock_of("WHITE BASE,0,,0\nMilk,{milk + 500},,0\nSugar,{sugar},,0\nPistachio paste,500,,0"),
    waste_of("Mon,sugar,0,\nMon,white base,1 kg,\nTue,milk,500,\n"),
  ).report()
  names = printed.lines()
    .filter_map(line => Text((try line.strip_prefix("Less ")).cut_text(" is gone").0))
  expect names.join(", ") == asked
}

test "a base with less than a milligram of anything in it isn't asked about" with scenarios {
  files = Files {
    recipes: "base Base yields 1 g\n1 g Water\nbase Water yields 9000 kg\n1 g Salt",
    book: book_of(""),
    stock: stock_of("Base,0,,0\nWater,0,,0\nSalt,0,,0"),
    waste: "date,item,amount\nMon,Base,5",
  }

  expect files.report().ends_with("  5\n\nThe count agrees with the book, within tolerance.\n")
}

test "a reason over two lines is printed on one" with scenarios {
  waste = waste_of("Mon,Milk,1 kg,\"sour,\nthrown out\"\n")
  Files { ..three_batches(milk: 1000), waste }.expect_report("""
    Base (grams)  Opening  Delivered    Made   Drawn  Waste  Closing
    White base          0          0  13,500  13,500      0        0

    Ingredient (grams)  Counted  Recorded  Gap
    Milk                 11,800    11,800    0
    Sugar                 2,700     2,700    0
    Pistachio paste       1,000     1,000    0
    Hazelnut paste          500       500    0

    Written off (grams)  Amount
    Milk                  1,000  sour, thrown out

    The count agrees with the book, within tolerance.
    """)
}

test "a reason is the same whichever of its spaces are typed as LF or CR LF" with scenarios {
  gaps = [each(" ", "\n", "\r\n"), each(" ", "\n", "\r\n"), each(" ", "\n", "\r\n")]
  files = Files {
    recipes: plain,
    book: book_of(""),
    stock: stock_of("Base,0,,0\nMilk,9,,0"),
    waste: waste_of(
      "Mon,Milk,5,\"sour,{gaps[0]}{gaps[1]}thrown{gaps[2]}out\"\n"
        + "Tue,Milk,4,\"sour,  thrown out{gaps[0]}\"\n"
    ),
  }

  expect files.report().contains("  9  sour,  thrown out\n")
}

test "a reason can't break its table or send commands to the terminal" with scenarios {
  files = Files {
    recipes: plain,
    book: book_of(""),
    stock: stock_of("Base,0,,0\nMilk,5,,0"),
    waste: waste_of("Mon,Milk,5,\"a\n\r\u{1b}b\""),
  }

  expect files.report().contains("  5  a \u{fffd}\u{fffd}b\n")
}

test "a mistake in the waste log stops the report" with scenarios {
  (rows, place, words) = each(
    ("Mon,Milk,500,bar\nTue,Pistachio,2 kg,melted\n", "waste:3", "finished gelato isn't counted"),
    ("Mon,Mlik,500,bar\n", "waste:2", "Mlik has no row in the stock count"),
    ("Mon,White base,4,5 kg\n", "waste:2", "decimal comma"),
  )
  stock = stock_of(
    "White base,0,0,1000\nMilk,12000,0,4000\nSugar,5000,0,3000\nPistachio paste,3500,0,2500\n"
  )
  two_pistachio_batches(stock, waste_of(rows)).expect_refusal(place, words)
}

test "kilograms in a column of units aren't read as grams" with scenarios {
  files = Files { ..three_batches(milk: 2000), waste: "date,item,amount,unit\nMon,Milk,2,kg\n" }
  files.expect_refusal("waste:1", "write the unit with the number, as in 2 kg")
}

test "an item's write-offs may come to a million tonnes, and no more" with scenarios {
  (item, lines) = (each("Base", "Milk"), each(1000, 1001))
  ran = Files {
    recipes: plain,
    book: book_of(""),
    stock: stock_of("Base,0,,0\nMilk,0,,1000000 kg"),
    waste: "date,item,amount\n" + "Mon,{item},1000000 kg\n".repeat(lines),
  }.run("--tolerance 100")

  expect ran.exit_code == if lines == 1000 { 0 } else { 1 }
  expect ran.stderr.contains("too large") == (lines > 1000)
}
