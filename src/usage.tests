// The syrup boils down, and goes both into the base and straight into the sorbet.
const recipes = """
  syrup Syrup yields 800 g
    600 g Sugar
  base White base yields 9 kg
    8 kg Milk
    2 kg Syrup
  flavor Pistachio
    4500 g White base
    500 g Paste
  flavor Sorbet
    1 kg Syrup
  """

// Returns the recorded use of milk, sugar and paste. `white_base` is its opening, delivered and
// closing cells.
fn recorded(book: Str, white_base: Str, waste: Str = "") -> List<Int> {
  shop = workshop.read(
    recipes,
    "date,recipe,batches\n{book}",
    "item,opening,delivered,closing\nMilk,0,,0\nSugar,0,,0\nPaste,0,,0\nSyrup,0,,0\n"
      + "White base,{white_base}",
    "date,item,amount\n{waste}",
  )
  compare(shop).ingredients.map(use => Int(use.recorded))
}

test "flavors are expanded through their bases and syrups, allowing for yield" {
  expect recorded("Mon,Pistachio,2", "0,,0") == [8000, 1500, 1000]
  expect recorded("Mon,Pistachio,0.5\nMon,Sorbet,1", "0,,0") == [2000, 1125, 250]
}

test "base that's still in the refrigerator is charged now" {
  expect recorded("Mon,Pistachio,1", "0,,4500") == [8000, 1500, 500]
}

test "base that was made earlier, or bought, isn't charged" {
  expect recorded("Mon,Pistachio,1", each("4500,,0", "0,4500,0", "9000,,4500")) == [0, 0, 500]
}

test "a base that's in the book isn't charged again through its flavors" {
  expect recorded("Mon,Syrup,2.5\nMon,White base,1\nTue,Pistachio,2", "0,,0") == [8000, 1500, 1000]
}

test "base that vanished from the refrigerator leaves its ingredients short" {
  expect recorded("", "4500,,0") == [-4000, -750, 0]
}

test "base that's thrown away is charged only if it was made in this period" {
  waste = "Tue,White base,4500"
  expect recorded("", "0,,0", waste) == [4000, 750, 0]
  expect recorded("", each("4500,,0", "0,4500,0", "9000,,4500"), waste) == [0, 0, 0]
}

test "an ingredient's write-offs are added to its recorded use" {
  expect recorded("Mon,Pistachio,2", "0,,0", "Mon,Paste,300\nTue,Milk,2 kg\nWed,Paste,50")
    == [10_000, 1500, 1350]
}

test "what's in the flavors is rounded once, and has nothing to do with the refrigerator" {
  shop = workshop.read(
    recipes,
    "date,recipe,batches\nMon,White base,3\nMon,Pistachio,0.01\nMon,Sorbet,0.01",
    "item,opening,delivered,closing\nMilk,0,,0\nSugar,0,,0\nPaste,0,,0\nSyrup,0,,0\n"
      + "White base,{each("0,,0", "9000,,0", "0,4500,0", "0,,9000")}",
  )

  // Each of the two has 7.5 g of sugar.
  expect compare(shop).ingredients.map(use => Int(use.in_flavors)) == [40, 15, 5]
}

type Few = Int where 1 <= it <= 9

test "two weeks are charged what the fortnight is, whatever was left between them" (
  first: Few,
  second: Few,
  opening: u16,
  between: u16,
  closing: u16,
) {
  one = recorded("Mon,Pistachio,{first}", "{opening},,{between}")
  two = recorded("Mon,Pistachio,{second}", "{between},,{closing}")
  both = recorded("Mon,Pistachio,{first + second}", "{opening},,{closing}")

  // Each of the three is rounded to the gram.
  for at, grams in both { expect (one[at] + two[at] - grams).abs() <= 1 }
}

test "an amount that's too large to work out is refused" {
  shop = workshop.read(
    "base B yields 1 g\n1000000 kg Milk\nflavor F\n1000000 kg B",
    "date,recipe,batches\nMon,F,{each("0.01", "1000000")}",
    "item,opening,delivered,closing\nMilk,0,,0\nB,0,,0",
  )
  expect compare(shop) fails TooLarge {}
}
