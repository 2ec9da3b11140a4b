import ./typing { LineEnd }

fn complaint(text: Str) -> Text {
  _ = parse(text) catch e { return "{e.line}: {e.message}" }
  "accepted"
}

test "reads bases, syrups and flavors" {
  recipes = parse(
    "\u{feff}# Summer\r\nsyrup Sciroppo yields 2,9 kg\r\n  2kg Sugar\r\n\r\n"
      + "Flavor Caffè nero\n\t900 g\tsciroppo\n80 G Coffee beans\n"
  )
  expect recipes.values().map(recipe => (recipe.name, recipe.kind))
    == [("Sciroppo", :syrup(2900)), ("Caffè nero", :flavor)]
  expect recipes.get(key_of("CAFFÈ NERO")) is some(coffee)
    and coffee.parts.values() == [
      Part { name: "sciroppo", grams: 900, line: 6 },
      Part { name: "Coffee beans", grams: 80, line: 7 },
    ]
}

test "a bad heading is refused" {
  expect complaint(each("flavor", "Pistachio", "-5 g Milk"))
    == `1: expected "flavor NAME", "base NAME yields WEIGHT" or a weight`
  expect complaint(each("base White", "base yields 5 kg"))
    == `1: expected a yield, as in "base White base yields 9.7 kg"`
  expect complaint("base White yields 9 l") == `1: "9 l" isn't a weight in g or kg`
  expect complaint("base White yields 0 g") == "1: a yield has to be above zero"
  expect complaint("flavor A\n1 g Milk\nbase a yields 1 g") == "3: there are two recipes for a"
  expect complaint("flavor A\nflavor B\n1 g Milk") == "1: A has no ingredients"
}

test "a yield of 10 isn't taken for 10 g" {
  expect complaint("base White yields 10\n10 kg Milk") == `1: "10" isn't a weight in g or kg`
}

test "a bad ingredient is refused" {
  expect complaint("1 g Milk") == "1: expected a flavor or a base before its ingredients"
  expect complaint("flavor A\n" + each("3 eggs", "3 large eggs", "500 g", "2 l Milk"))
    == `2: expected a weight in g or kg and a name, as in "500 g Sugar"`
  expect complaint("flavor A\n1.500 g Milk") == `2: "1.500 g" isn't a weight in whole grams`
  expect complaint("flavor A\n0 g Milk") == "2: a weight in a recipe has to be above zero"
  expect complaint("flavor A\n1 g Milk\n2 g milk") == "3: milk is in A twice"
}

test "a comment that ends in a lone CR can't swallow the next line" {
  expect complaint("flavor A\n1 g Milk\n# Less in summer\r2 g Sugar\n")
    == "3: a line has to end in LF or CR LF"
}

test "nor can a comment that ends in a line separator, as a word processor may save it" {
  expect complaint("flavor A\n1 g Milk\n# Less in summer\u{2028}2 g Sugar\n").starts_with("3: ")
}

test "however a line ends, the next one is read or the recipes are refused" {
  before = each("# Less in summer", "1 g Salt", "flavor B", "")
  recipes = parse("flavor A\n1 g Milk\n{before}{each(LineEnd.all).typed}2 g Sugar\n") catch _ {
    return
  }

  expect recipes.any((_, recipe) => recipe.parts.has(key_of("Sugar")))
}

test "any weight in the recipes needs its unit" (number: Yield) {
  recipe = each("base B yields #\n1 g Milk", "syrup S yields #\n1 g Milk", "flavor F\n# Milk")
  expect complaint(recipe.replace("#", "{number} g")) == "accepted"
  expect complaint(recipe.replace("#", "{number}")) != "accepted"
}
