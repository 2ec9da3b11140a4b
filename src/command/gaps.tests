// The table of ingredients: which gaps it marks, and what's said below it.
import server/scenarios
import ../main { Files }
import ./samples { book_of, lemon, plain, stock_of }

// The book comes to 1,000 g of milk.
fn two_plain_batches(stock: Text) -> Files {
  Files { recipes: plain, book: book_of("Mon,Plain,2"), stock }
}

fn no_batches(stock: Text) -> Files { Files { recipes: plain, book: book_of(""), stock } }

test "the options set which gaps are ordinary" with scenarios {
  files = two_plain_batches(stock_of("Base,0,,0\nMilk,1030,,0"))
  expect files.report().contains("+30  short\n")
  expect files.report(each("--tolerance 3", "--precision 30")).contains("+30\n")
}

test "a gap is marked from one gram beyond its allowance, whichever option sets that"
    with scenarios {
  files = Files {
    recipes: lemon + "  20 g Zest\n",
    book: book_of("Mon,Lemon,2\n"),
    stock: stock_of("Sugar,2105,,0\nLemon juice,2849,,0\nZest,65,,0\nSalt,26,,0\n"),
  }

  files.expect_report(
    """
      Ingredient (grams)  Counted  Recorded   Gap
      Sugar                 2,105     2,000  +105
      Lemon juice           2,849     3,000  -151  over
      Zest                     65        40   +25
      Salt                     26         0   +26  short

      No likely explanation fits, so all of the gap remains unexplained.
      """,
    "--tolerance 5 --precision 25",
  )
}

test "says so when there's nothing to explain, or nothing that explains it" with scenarios {
  expect two_plain_batches(stock_of("Base,0,,0\nMilk,1010,,0"))
    .report()
    .ends_with("+10\n\nThe count agrees with the book, within tolerance.\n")
  expect two_plain_batches(stock_of("Base,0,,0\nMilk,1000,,0\nCones,50,,0"))
    .report()
    .ends_with("short\n\nNo likely explanation fits, so all of the gap remains unexplained.\n")
}

test "an amount below zero comes with its reason" with scenarios {
  printed = no_batches(stock_of("Base,300,,0\nMilk,0,,0\nCones,0,,50")).report()
  expect printed.contains("300 g more Base left the refrigerator than the book explains.")
  expect printed.contains("There's more Cones than there could be. Is a delivery missing?")
}

test "an ingredient that grew is marked over, and its delivery is asked about" with scenarios {
  files = Files {
    recipes: lemon,
    book: book_of("Mon,Lemon,2\n"),
    stock: stock_of("Sugar,5000,,3000\nLemon juice,1000,,4000\n"),
  }

  files.expect_report("""
    Ingredient (grams)  Counted  Recorded     Gap
    Sugar                 2,000     2,000       0
    Lemon juice          -3,000     3,000  -6,000  over
    There's more Lemon juice than there could be. Is a delivery missing?

    No likely explanation fits, so all of the gap remains unexplained.
    """)
}

test "no delivery is asked about for what the scales can't show" with scenarios {
  grams = each(10, 11)
  printed = no_batches(stock_of("Base,0,,0\nMilk,0,,{grams}")).report()
  expect printed.contains("delivery missing") == (grams > 10)
}

test "a name can't send commands to the terminal" with scenarios {
  printed = no_batches(stock_of("Base,0,,0\nMilk,0,,0\n\u{1b}[2JCones,0,,50")).report()
  expect printed.contains("Cones") and not printed.contains("\u{1b}")
}
