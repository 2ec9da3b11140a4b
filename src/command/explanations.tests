// Which explanations the command gives, and how it words them.
import server/scenarios
import ../main { Files }
import ./samples { book_of, lemon, pistachio, plain, stock_of, waste_of, white_base }

test "a batch that was never made comes with each of its dates, once" with scenarios {
  files = Files {
    recipes: plain,
    book: book_of("Mon,Plain,1\nMon,Plain,1\n,Plain,1\nTue,Plain,1"),
    stock: stock_of("Base,0,,0\nMilk,1500,,0"),
  }

  expect files.report().contains("A. 1 batch of Plain written down but never made (see Mon, Tue)\n")
}

test "a batch that was written down twice leaves its ingredients over" with scenarios {
  files = Files {
    recipes: lemon,
    book: book_of("Mon,Lemon,1\nTue,Lemon,1\nTue,Lemon,1\n"),
    stock: stock_of("Sugar,5000,,2990\nLemon juice,1 kg,4 kg,2 kg\n"),
  }

  files.expect_report("""
    Ingredient (grams)  Counted  Recorded     Gap
    Sugar                 2,010     3,000    -990  over
    Lemon juice           3,000     4,500  -1,500  over

    Best explanation
    A. 1 batch of Lemon written down but never made (see Mon, Tue)
    Ingredient (grams)  Recorded       A  Remainder  Counted
    Sugar                  3,000  -1,000        +10    2,010
    Lemon juice            4,500  -1,500          0    3,000
    What remains is within tolerance.
    """)
}

test "a substitute in a base points to the book's line for that base" with scenarios {
  files = Files {
    recipes: "base White base yields 10 kg\n  7 kg Milk\n  1 kg Cream\n  2 kg Sugar\n" + pistachio,
    book: book_of("Mon,White base,1\nTue,Pistachio,2\n"),
    stock: stock_of(
      "White base,0,,1000\nMilk,12000,,4000\nCream,2000,,2000\nSugar,5000,,3000\n"
        + "Pistachio paste,3500,,2500\n"
    ),
  }

  files.expect_report("""
    Base (grams)  Opening  Delivered    Made  Drawn  Closing
    White base          0          0  10,000  9,000    1,000  1 batch in the book

    Ingredient (grams)  Counted  Recorded     Gap
    Milk                  8,000     7,000  +1,000  short
    Cream                     0     1,000  -1,000  over
    Sugar                 2,000     2,000       0
    Pistachio paste       1,000     1,000       0

    Best explanation
    A. 1 batch of White base made with Milk in place of Cream (see Mon)
    Ingredient (grams)  Recorded       A  Remainder  Counted
    Milk                   7,000  +1,000          0    8,000
    Cream                  1,000  -1,000          0        0
    What remains is within tolerance.
    """)
}

test "one of four equal fits isn't simply called the best" with scenarios {
  flavors: List<Text> = ["Pistachio", "Hazelnut", "Almond", "Walnut"]
  recipes = flavors.map(name => "flavor {name}\n3 kg Milk\n500 g Cream\n500 g {name} paste\n")
  pastes = flavors.map(name => "{name} paste,500,,0\n")
  files = Files {
    recipes: recipes.join(""),
    book: book_of("Mon,Pistachio,1\nTue,Hazelnut,1\nWed,Almond,1\nThu,Walnut,1\n"),
    stock: stock_of("Milk,12500,,0\nCream,1500,,0\n" + pastes.join("")),
  }

  files.expect_report(
    """
      Ingredient (grams)  Counted  Recorded   Gap
      Milk                 12,500    12,000  +500  short
      Cream                 1,500     2,000  -500  over
      Pistachio paste         500       500     0
      Hazelnut paste          500       500     0
      Almond paste            500       500     0
      Walnut paste            500       500     0

      Best explanation (tied with 3 more)
      A. 1 batch of Pistachio made with Milk in place of Cream (see Mon)
      Ingredient (grams)  Recorded     A  Remainder  Counted
      Milk                  12,000  +500          0   12,500
      Cream                  2,000  -500          0    1,500
      What remains is within tolerance.

      Explanation 2 (tied with the best)
      A. 1 batch of Hazelnut made with Milk in place of Cream (see Tue)
      Ingredient (grams)  Recorded     A  Remainder  Counted
      Milk                  12,000  +500          0   12,500
      Cream                  2,000  -500          0    1,500
      What remains is within tolerance.
      """,
    "--top 2",
  )
}

// Two flavors whose flavorings weigh less than their cream. The amounts are the grams that are
// gone.
fn light_flavors(book: Text, milk: Int, cream: Int, coffee: Int, vanilla: Int) -> Files {
  Files {
    recipes: "base Base yields 1 kg\n1 kg Milk\n"
      + "flavor Coffee\n4500 g Base\n200 g Cream\n90 g Coffee\n"
      + "flavor Vanilla\n4500 g Base\n200 g Cream\n25 g Vanilla",
    book,
    stock: stock_of(
      "Base,0,,0\nMilk,{milk},,0\nCream,{cream},,0\nCoffee,{coffee},,0\nVanilla,{vanilla},,0"
    ),
  }
}

test "a slip that shows only in a light flavoring is found" with scenarios {
  quiet = book_of("Mon,Vanilla,2\nMon,Coffee,2")
  expect light_flavors(quiet, milk: 18_000, cream: 800, coffee: 270, vanilla: 25)
    .report()
    .contains("Best explanation\nA. 1 batch of Coffee written down as Vanilla")

  // In so busy a week, one batch's milk and cream are within their allowances.
  busy = book_of("Mon,Vanilla,50\nMon,Coffee,2")
  expect light_flavors(busy, milk: 238_500, cream: 10_600, coffee: 270, vanilla: 1250)
    .report()
    .contains("Best explanation\nA. 1 batch of Coffee made but not written down")
}

test "nobody is said to have made Coffee if no coffee is missing" with scenarios {
  book = book_of("Mon,Vanilla,2\nMon,Coffee,2")
  printed = light_flavors(book, milk: 22_500, cream: 1000, coffee: 180, vanilla: 75).report()
  expect printed.contains("Best explanation\nA. 1 batch of Vanilla made but not written down")
  expect not printed.contains("of Coffee made but not written down")
}

test "nor to have made Mint if none of the leaves in its syrup are missing" with scenarios {
  printed = Files {
    recipes: "syrup Syrup yields 2 kg\n1 kg Sugar\n120 g Leaves\n"
      + "flavor Mint\n4500 g Milk\n500 g Syrup\nflavor Plain\n4500 g Milk\n100 g Sugar",
    book: book_of(""),
    stock: stock_of("Syrup,0,,0\nMilk,4500,,0\nSugar,250,,0\nLeaves,0,,0"),
  }.report()

  expect printed.contains("of Plain made") and not printed.contains("of Mint made")
}

// A week in which milk and sugar are short, but no mint is. Two flavors share the Mint syrup, whose
// heading starts with `kind`.
fn shared_mint(kind: Str) -> Files {
  Files {
    recipes: white_base
      + "{kind} Mint syrup yields 2000 g\n1000 g Sugar\n100 g Mint leaves\n"
      + "flavor Mint\n4500 g White base\n500 g Mint syrup\n"
      + "flavor Mint chip\n4200 g White base\n500 g Mint syrup\n300 g Chocolate\n"
      + pistachio,
    book: book_of("Mon,Pistachio,2\n"),
    stock: stock_of(
      "White base,0,0,0\nMint syrup,0,0,0\nMilk,20000,0,9200\nSugar,5000,0,2050\n"
        + "Pistachio paste,3500,0,2500\nChocolate,1000,0,1000\nMint leaves,100,0,100\n"
    ),
  }
}

test "nor if another flavor shares that syrup" with scenarios {
  shared_mint(each("syrup", "SYRUP")).expect_report("""
    Base (grams)  Opening  Delivered   Made  Drawn  Closing
    White base          0          0  9,000  9,000        0
    Mint syrup          0          0      0      0        0

    Ingredient (grams)  Counted  Recorded     Gap
    Milk                 10,800     7,200  +3,600  short
    Sugar                 2,950     1,800  +1,150  short
    Pistachio paste       1,000     1,000       0
    Chocolate                 0         0       0
    Mint leaves               0         0       0

    Best explanation
    A. 0.45 batches of White base (4,500 g) gone, but not into any written flavor
    Ingredient (grams)  Recorded       A  Remainder  Counted
    Milk                   7,200  +3,600          0   10,800
    Sugar                  1,800    +900       +250    2,950  short
    Still unexplained: Sugar 250 g short.
    """)
}

test "a light flavoring in a shared base rules nothing out" with scenarios {
  expect shared_mint("base").report().contains("A. 1 batch of Mint made but not written down")
}

test "lost base may be any number of hundredths of a batch" with scenarios {
  files = Files {
    recipes: white_base.replace("yields 10000 g", "yields 9700 g") + pistachio,
    book: book_of("Mon,Pistachio,2\n"),
    stock: stock_of(
      "White base,0,0,700\nMilk,12000,0,2640\nSugar,5000,0,2660\nPistachio paste,3500,0,2500\n"
    ),
  }

  files.expect_report("""
    Base (grams)  Opening  Delivered   Made  Drawn  Closing
    White base          0          0  9,700  9,000      700

    Ingredient (grams)  Counted  Recorded     Gap
    Milk                  9,360     8,000  +1,360  short
    Sugar                 2,340     2,000    +340  short
    Pistachio paste       1,000     1,000       0

    Best explanation
    A. 0.17 batches of White base (1,649 g) gone, but not into any written flavor
    Ingredient (grams)  Recorded       A  Remainder  Counted
    Milk                   8,000  +1,360          0    9,360
    Sugar                  2,000    +340          0    2,340
    What remains is within tolerance.
    """)
}

test "lost base gives its weight, and is lettered after the other findings" with scenarios {
  files = Files {
    recipes: white_base + pistachio,
    book: book_of("Mon,Pistachio,2\n"),
    stock: stock_of("White base,0,,0\nMilk,90800,,0\nSugar,22700,,0\nPistachio paste,1500,,0\n"),
  }

  expect files.report("--tolerance 0").contains(
    "Best explanation\nA. 1 batch of Pistachio made but not written down\n"
      + "B. 10 batches of White base (100,000 g) gone, but not into any written flavor\n"
  )
}

test "lost base is found beside an unwritten batch, and an empty log has no section"
    with scenarios {
  files = Files {
    recipes: white_base + pistachio,
    book: book_of("Mon,Pistachio,2\n"),
    stock: stock_of(
      "White base,0,0,3500\nMilk,20000,0,4000\nSugar,5000,0,1000\nPistachio paste,3500,0,2000\n"
    ),
    waste: waste_of(""),
  }

  files.expect_report(
    """
      Base (grams)  Opening  Delivered    Made  Drawn  Waste  Closing
      White base          0          0  12,500  9,000      0    3,500

      Ingredient (grams)  Counted  Recorded     Gap
      Milk                 16,000    10,000  +6,000  short
      Sugar                 4,000     2,500  +1,500  short
      Pistachio paste       1,500     1,000    +500  short

      Best explanation
      A. 1 batch of Pistachio made but not written down
      B. 0.3 batches of White base (3,000 g) gone, but not into any written flavor
      Ingredient (grams)  Recorded       A       B  Remainder  Counted
      Milk                  10,000  +3,600  +2,400          0   16,000
      Sugar                  2,500    +900    +600          0    4,000
      Pistachio paste        1,000    +500       0          0    1,500
      What remains is within tolerance.
      """,
    "--top 1",
  )
}
