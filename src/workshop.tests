import time { Date }

const book_header = "date,recipe,batches\n"
const stock_header = "item,opening,delivered,closing\n"

fn complaint(recipes_text: Str, book: Str, stock: Str) -> Text {
  _ = read(recipes_text, book_header + book, stock_header + stock) catch e {
    return "{e.source} {e.line}: {e.message}"
  }

  "accepted"
}

test "a base comes after the bases that it goes into" {
  shop = read(
    "syrup Syrup yields 1 kg\n600 g Sugar\nbase Fruit base yields 1 kg\n500 g syrup",
    book_header,
    stock_header + "Syrup,0,,0\nSugar,0,,0\nCones,0,,0\nFruit base,0,,0",
  )
  expect shop.bases.map(base => base.recipe.name) == ["Fruit base", "Syrup"]
  expect shop.ingredients.map(item => item.count.name) == ["Sugar", "Cones"]
}

test "a flavor may have the name of its ingredient" {
  shop = read(
    "flavor Ricotta\n900 g Ricotta",
    book_header + "Mon,ricotta,1\nTue,RICOTTA,0.5",
    stock_header + "Ricotta,0,,0",
  )
  expect shop.flavors.map(flavor => flavor.written()) == [150]
  expect shop.ingredients.size == 1
}

test "a name that's missing from another file is refused" {
  expect complaint("flavor A\n1 g Milk", "Mon,B,1", "Milk,0,,0")
    == "book 2: there's no recipe for B"
  expect complaint("flavor A\n1 g Mlik", "", "Milk,0,,0")
    == "recipes 2: Mlik has no row in the stock count"
  expect complaint("base B yields 1 g\n1 g Milk", "", "Milk,0,,0")
    == "recipes 1: B has no row in the stock count"
}

test "the waste log may name any row of the stock count, and its lines for one add up" {
  shop = read(
    "base B yields 1 g\n1 g Milk\nflavor Ricotta\n900 g Ricotta",
    book_header,
    stock_header + "B,0,,0\nMilk,0,,0\nRicotta,0,,0\nCones,0,,0",
    "date,item,amount\nMon,ricotta,1 kg\nMon,b,7\nTue,Cones,20\nTue,RICOTTA,5",
  )
  expect shop.bases.map(base => base.item.written_off()) == [7]
  expect shop.ingredients.map(item => item.written_off()) == [0, 1005, 20]
}

test "a base that goes into itself is refused" {
  expect complaint("base A yields 1 g\n1 g A", "", "A,0,,0") == "recipes 1: A goes into A"
  expect complaint("base A yields 1 g\n1 g B\nbase B yields 1 g\n1 g A", "", "A,0,,0\nB,0,,0")
    == "recipes 1: A goes into B goes into A"
}

test "a workshop can't list a base twice, or as an ingredient too" {
  shop = read("base B yields 1 g\n1 g Milk", book_header, stock_header + "B,0,,0\nMilk,0,,0")
  expect are_distinct(shop.bases, shop.ingredients)
  expect not are_distinct(shop.bases + shop.bases, shop.ingredients)
  expect not are_distinct(shop.bases, shop.ingredients + [shop.bases[0].item])
}

fn read_from_january(book: Str, waste: Str) -> Workshop {
  read(
    "flavor Plain\n1 g Milk",
    book_header + book,
    stock_header + "Milk,0,,0",
    "date,item,amount,reason\n{waste}",
    Period { from: Date.of(2027, 1, 1), to: none },
  )
}

test "only a period's lines are used, and the others may have names that were dropped" {
  shop = read_from_january(
    "2026-08-14,Watermelon,3\n 2027-01-05 ,Plain,2\n,,\n\n2026-12-31,Plain,7",
    "2027-01-05,Milk,30,\"sour,\nagain\"\n2026-08-14,Figs,1,\n2026-08-14,Plain,1,\n2027-01-01,Milk,5,",
  )
  expect shop.flavors[0].written() == 200 and shop.ingredients[0].written_off() == 35
  expect shop.excerpt?.book == Tally { used: 1, total: 3 }
  expect shop.excerpt?.waste == Tally { used: 2, total: 4 }
}

test "with a period, a line that can't be understood is still refused, by its real number" {
  (entry, write_off) = each(
    ("2027-01-05,Watermelon,3", "2027-01-05,Figs,1,"),
    ("Mon,Plain,1", "Mon,Milk,1,"),
    (",Plain,1", ",Milk,1,"),
    ("2026-08-15,Plain,two", "2026-08-15,Milk,some,"),
    ("2026-08-15,,1", "2026-08-15,,1,"),
    ("2026-08-15,Plain,1,5", "2026-08-15,Milk,1,5 kg"),
  )
  expect read_from_january("2026-08-14,Plain,3\n\n{entry}", "") fails input.Mistake {
    source: :book,
    line: 4,
    ..,
  }

  expect read_from_january("", "2026-08-14,Milk,3,\n\n{write_off}") fails input.Mistake {
    source: :waste,
    line: 4,
    ..,
  }
}
