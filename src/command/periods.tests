// How --from and --to pick a period out of a book and a waste log that run on.
import server/scenarios
import ../main { Files }
import ./samples {
  book_of, example, hazelnut, lemon, pistachio, plain, stock_of, waste_of, white_base,
}

const recipes: Text = white_base + pistachio + hazelnut

const stock_after_first_week = """
  White base,4000,0,500
  Milk,30000,0,22000
  Sugar,8000,0,6000
  Pistachio paste,4000,0,3000
  Hazelnut paste,3000,0,2500
  """

test "a week is picked out of a running book, in whatever order its lines are" with scenarios {
  book = book_of("""
    2027-01-03,Pistachio,2
    2027-01-03,White base,3
    2027-01-04,White base,1
    2027-01-04,Pistachio,2
    ,,
    2027-01-11,Hazelnut,4
    2027-01-10,Hazelnut,1
    2026-01-06,Pistachio,1
    """)
  Files { recipes, book, stock: stock_of(stock_after_first_week) }.expect_report(
    """
      Lines used from 2027-01-04 to 2027-01-10: 3 of 7 in the book.

      Base (grams)  Opening  Delivered    Made   Drawn  Closing
      White base      4,000          0  10,000  13,500      500  1 batch in the book

      Ingredient (grams)  Counted  Recorded  Gap
      Milk                  8,000     8,000    0
      Sugar                 2,000     2,000    0
      Pistachio paste       1,000     1,000    0
      Hazelnut paste          500       500    0

      The count agrees with the book, within tolerance.
      """,
    "--from 2027-01-04 --to 2027-01-10",
  )
}

test "--from may be given alone, and a finding points only to the period's dates" with scenarios {
  book = book_of("""
    2026-08-14,Watermelon,3
    2026-12-29,Hazelnut,1
    2026-12-31,Hazelnut,1
    2027-01-02,Pistachio,1
    2027-01-03,Hazelnut,1
    """)
  stock = stock_of("""
    White base,0,0,0
    Milk,30000,0,19200
    Sugar,8000,0,5300
    Pistachio paste,4000,0,3000
    Hazelnut paste,3000,0,2500
    """)
  Files { recipes, book, stock }.expect_report(
    """
      Lines used from 2026-12-30: 3 of 5 in the book.

      Base (grams)  Opening  Delivered    Made   Drawn  Closing
      White base          0          0  13,500  13,500        0

      Ingredient (grams)  Counted  Recorded   Gap
      Milk                 10,800    10,800     0
      Sugar                 2,700     2,700     0
      Pistachio paste       1,000       500  +500  short
      Hazelnut paste          500     1,000  -500  over

      Best explanation (tied with 1 more)
      A. 1 batch of Pistachio written down as Hazelnut (see 2026-12-31, 2027-01-03)
      Ingredient (grams)  Recorded     A  Remainder  Counted
      Pistachio paste          500  +500          0    1,000
      Hazelnut paste         1,000  -500          0      500
      What remains is within tolerance.
      """,
    "--from 2026-12-30 --top 1",
  )
}

test "--to may be given alone, and picks from the waste log too" with scenarios {
  book = book_of("2027-01-05,Pistachio,2\n2027-01-12,Pistachio,1")
  stock = stock_of("""
    White base,6000,0,0
    Milk,30000,0,22800
    Sugar,8000,0,6200
    Pistachio paste,4000,0,2550
    Hazelnut paste,3000,0,3000
    """)
  waste = waste_of("""
    2027-01-11,White base,2000,dropped
    2027-01-05,Pistachio paste,300,cannoli
    2027-01-12,Pistachio paste,900,rancid
    2027-01-06,White base,6000,sour
    2027-02-01,Figs,700,mold
    2027-01-10,Pistachio paste,150,tasting
    """)
  Files { recipes, book, stock, waste }.expect_report(
    """
      Lines used up to 2027-01-10: 1 of 2 in the book, 3 of 6 in the waste log.

      Base (grams)  Opening  Delivered   Made  Drawn  Waste  Closing
      White base      6,000          0  9,000  9,000  6,000        0

      Ingredient (grams)  Counted  Recorded  Gap
      Milk                  7,200     7,200    0
      Sugar                 1,800     1,800    0
      Pistachio paste       1,450     1,450    0
      Hazelnut paste            0         0    0

      Written off (grams)  Amount
      Pistachio paste         450  cannoli, tasting
      White base            6,000  sour

      The count agrees with the book, within tolerance.
      """,
    "--to 2027-01-10",
  )
}

test "a period with no lines gives a report like any other" with scenarios {
  book = book_of("2028-02-28,Pistachio,2\n2028-03-01,Hazelnut,1")
  stock = stock_of("""
    White base,0,0,0
    Milk,30000,0,26400
    Sugar,8000,0,7100
    Pistachio paste,4000,0,3500
    Hazelnut paste,3000,0,3000
    """)
  Files { recipes, book, stock, waste: waste_of("2028-02-28,Milk,3600,bar") }.expect_report(
    """
      Lines used from 2028-02-29 to 2028-02-29: 0 of 2 in the book, 0 of 1 in the waste log.

      Base (grams)  Opening  Delivered  Made  Drawn  Waste  Closing
      White base          0          0     0      0      0        0

      Ingredient (grams)  Counted  Recorded     Gap
      Milk                  3,600         0  +3,600  short
      Sugar                   900         0    +900  short
      Pistachio paste         500         0    +500  short
      Hazelnut paste            0         0       0

      Best explanation
      A. 1 batch of Pistachio made but not written down
      Ingredient (grams)  Recorded       A  Remainder  Counted
      Milk                       0  +3,600          0    3,600
      Sugar                      0    +900          0      900
      Pistachio paste            0    +500          0      500
      What remains is within tolerance.
      """,
    "--from 2028-02-29 --to 2028-02-29 --top 1",
  )
}

test "the size of a batch from before the period isn't proposed" with scenarios {
  book = book_of("""
    2026-12-28,Pistachio,1.5
    2026-12-29,Hazelnut,5
    2027-01-05,Pistachio,1
    """)
  stock = stock_of("""
    White base,0,0,0
    Milk,30000,0,21000
    Sugar,8000,0,5750
    Pistachio paste,4000,0,2750
    Hazelnut paste,3000,0,3000
    """)
  Files { recipes, book, stock }.expect_report(
    """
      Lines used from 2027-01-04 to 2027-01-10: 1 of 3 in the book.

      Base (grams)  Opening  Delivered   Made  Drawn  Closing
      White base          0          0  4,500  4,500        0

      Ingredient (grams)  Counted  Recorded     Gap
      Milk                  9,000     3,600  +5,400  short
      Sugar                 2,250       900  +1,350  short
      Pistachio paste       1,250       500    +750  short
      Hazelnut paste            0         0       0

      Best explanation
      A. 1 batch of Pistachio made but not written down
      B. 0.22 batches of White base (2,200 g) gone, but not into any written flavor
      Ingredient (grams)  Recorded       A       B  Remainder  Counted
      Milk                   3,600  +3,600  +1,760        +40    9,000
      Sugar                    900    +900    +440        +10    2,250
      Pistachio paste          500    +500       0       +250    1,250  short
      Still unexplained: Pistachio paste 250 g short.
      """,
    "--from 2027-01-04 --to 2027-01-10 --top 1",
  )
}

test "the lines used are counted with commas, and an empty waste log is mentioned" with scenarios {
  files = Files {
    recipes: plain,
    book: book_of("2027-01-04,Plain,1\n".repeat(1204)),
    stock: stock_of("Base,0,,0\nMilk,602 kg,,0"),
    waste: "date,item,amount\n",
  }

  expect files.report("--to 2027-01-04").starts_with(
    "Lines used up to 2027-01-04: 1,204 of 1,204 in the book, 0 of 0 in the waste log.\n\nBase "
  )
}

test "a row with a note over two lines counts as one line, and an empty row as none"
    with scenarios {
  files = Files {
    recipes: lemon,
    book: "date,recipe,batches,notes\n2027-01-03,Lemon,1,\"too soft,\nrefrozen\"\n,,,\n"
      + "2027-01-04,Lemon,2,\"for the bar\nand the van\"\n",
    stock: stock_of("Sugar,5000,,3000\nLemon juice,4000,,1000\n"),
  }

  files.expect_report(
    """
      Lines used from 2027-01-04: 1 of 2 in the book.

      Ingredient (grams)  Counted  Recorded  Gap
      Sugar                 2,000     2,000    0
      Lemon juice           3,000     3,000    0

      The count agrees with the book, within tolerance.
      """,
    "--from 2027-01-04",
  )
}

test "a line that might be the period's is refused, by its real number" with scenarios {
  (line, words) = each(
    ("2027-01-05,Pistacchio,2", "there's no recipe for Pistacchio"),
    ("Tue,Pistachio,2", `date: "Tue" isn't a day, such as 2027-01-04`),
  )
  book = book_of("2026-08-14,Watermelon,3\n2026-12-29,Hazelnut,1\n{line}\n")
  files = Files { recipes, book, stock: stock_of(stock_after_first_week) }
  files.expect_refusal("book:4", words, "--from 2027-01-04 --to 2027-01-10")
}

test "a date that isn't a real day, or a period that runs backward, exits with 2" with scenarios {
  date = each("2027-02-29", "2027-1-4", "04-01-2027", "20270104", "2027-01-04T00:00", "Mon", "")
  (options, named, not_named) =
    each(("--from={date}", "--from", "--to"), ("--from 2027-01-04 --to={date}", "--to", "--from"))
  ran = example().run(options)
  expect ran.exit_code == 2 and ran.stdout == ""
  expect ran.stderr.contains(named) and not ran.stderr.contains(not_named)

  backward = example().run("--from 2027-01-11 --to 2027-01-10")
  expect backward.exit_code == 2 and backward.stdout == ""
  expect backward.stderr.contains("--from is after --to")
}
