// What the command says about bases: those that left the refrigerator, and those that nobody made.
import server/scenarios
import ../main { Files }
import ./samples { book_of, pistachio, plain, stock_of, white_base }

const taken_off = "What was in it, including any other base, is taken off recorded use."

test "what old base leaves in the tubs doesn't make its milk short" with scenarios {
  files = Files {
    recipes: white_base + pistachio,
    book: book_of("Mon,Pistachio,10\n"),
    stock: stock_of(
      "White base,50000,0,4100\nMilk,12000,0,12000\nSugar,5000,0,5000\nPistachio paste,7500,0,2500\n"
    ),
  }

  files.expect_report("""
    Base (grams)  Opening  Delivered  Made   Drawn  Closing
    White base     50,000          0  -900  45,000    4,100
    900 g more White base left the refrigerator than the book explains. {taken_off}

    Ingredient (grams)  Counted  Recorded   Gap
    Milk                      0      -720  +720
    Sugar                     0      -180  +180
    Pistachio paste       5,000     5,000     0

    The count agrees with the book, within tolerance.
    """)
}

test "an unwritten batch from old base is found, and the tubs' share is ordinary" with scenarios {
  files = Files {
    recipes: white_base + pistachio,
    book: book_of("Mon,Pistachio,10\n"),
    stock: stock_of(
      "White base,50000,0,50\nMilk,12000,0,12000\nSugar,5000,0,5000\nPistachio paste,7500,0,2000\n"
    ),
  }

  files.expect_report(
    """
      Base (grams)  Opening  Delivered    Made   Drawn  Closing
      White base     50,000          0  -4,950  45,000       50
      4,950 g more White base left the refrigerator than the book explains. {taken_off}

      Ingredient (grams)  Counted  Recorded     Gap
      Milk                      0    -3,960  +3,960  short
      Sugar                     0      -990    +990  short
      Pistachio paste       5,500     5,000    +500  short

      Best explanation
      A. 1 batch of Pistachio made but not written down
      Ingredient (grams)  Recorded       A  Remainder  Counted
      Milk                  -3,960  +3,600       +360        0
      Sugar                   -990    +900        +90        0
      Pistachio paste        5,000    +500          0    5,500
      What remains is within tolerance.
      """,
    "--top 1",
  )
}

test "syrup isn't said to have left the refrigerator because a base did" with scenarios {
  printed = Files {
    recipes: "base Base yields 1 kg\n1 kg Syrup\nsyrup Syrup yields 1 kg\n600 g Sugar",
    book: book_of(""),
    stock: stock_of("Base,500,,0\nSyrup,0,,0\nSugar,0,,0"),
  }.report()

  expect printed.contains("500 g more Base left the refrigerator")
  expect not printed.contains("more Syrup left the refrigerator")
}

test "only the base that wasn't written off is said to have left the refrigerator" with scenarios {
  files = Files {
    recipes: plain,
    book: book_of(""),
    stock: stock_of("Base,900,,0\nMilk,0,,0"),
    waste: "date,item,amount\nMon,Base,600",
  }

  expect files.report().lines()[..3] == [
    "Base (grams)  Opening  Delivered  Made  Drawn  Waste  Closing",
    "Base              900          0  -300      0    600        0",
    "300 g more Base left the refrigerator than the book explains. {taken_off}",
  ]
}

test "the count doesn't agree with a book that has base which nobody made" with scenarios {
  files = Files {
    recipes: white_base + pistachio,
    book: book_of("Mon,White base,3\nMon,Pistachio,2\n"),
    stock: stock_of(
      "White base,9000,0,0\nMilk,12000,0,12000\nSugar,5000,0,5000\nPistachio paste,3500,0,2500\n"
    ),
  }

  files.expect_report("""
    Base (grams)  Opening  Delivered  Made  Drawn  Closing
    White base      9,000          0     0  9,000        0  3 batches in the book
    The book has 30,000 g more White base than the flavors and the refrigerator account for.

    Ingredient (grams)  Counted  Recorded  Gap
    Milk                      0         0    0
    Sugar                     0         0    0
    Pistachio paste       1,000     1,000    0

    The ingredients agree with the book, within tolerance, but its lines for bases don't.
    """)
}

test "unmade base has to be beyond half a batch, and beyond the tolerance" with scenarios {
  (batches, made, percent, unmade) = each(
    ("1", 500, 2, none),
    ("1", 499, 2, some("501")),
    ("1", 3000, 2, none),
    ("100", 98_000, 2, none),
    ("100", 97_999, 2, some("2,001")),
    ("100", 97_999, 3, none),
    ("100", 0, 100, none),
  )
  printed = Files {
    recipes: plain,
    book: book_of("Mon,Base,{batches}"),
    stock: stock_of("Base,0,,{made}\nMilk,{made},,0"),
  }.report("--tolerance {percent} --precision 9000")

  expect printed.contains("The count agrees") == (unmade is none)
  if unmade is some(grams) {
    expect printed.contains("The book has {grams} g more Base than")
  }
}

test "no amount of base in the book is too large to question" with scenarios {
  files = Files {
    recipes: "base Base yields 1000000 kg\n1 kg Milk",
    book: book_of("Mon,Base,1000000\n".repeat(10_000)),
    stock: stock_of("Base,0,,0\nMilk,0,,0"),
  }

  expect files.report().contains("The book has 10,000,000,000,000,000,000 g more Base than")
}

test "each base's lines come together, and a Made below zero counts as zero" with scenarios {
  printed = Files {
    recipes: "syrup Syrup yields 1001 g\n1 kg Sugar\nbase Base yields 1 kg\n1 kg Syrup",
    book: book_of("Mon,Syrup,0.75\nMon,Base,1"),
    stock: stock_of("Syrup,70,,0\nBase,300,,0\nSugar,0,,0"),
  }.report()

  expect printed.lines()[3..7] == [
    "300 g more Base left the refrigerator than the book explains. {taken_off}",
    "The book has 1,000 g more Base than the flavors and the refrigerator account for.",
    "70 g more Syrup left the refrigerator than the book explains. {taken_off}",
    "The book has 751 g more Syrup than the flavors and the refrigerator account for.",
  ]
  expect not printed.contains("agree")
}
