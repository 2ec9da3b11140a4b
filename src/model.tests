// A plain model of the example's workshop. It makes whole batches and moves grams off the shelves,
// as the family would, and it calls none of the program's code.

pub table Flavor | title: Str {
  pistachio      | "Pistachio"
  hazelnut       | "Hazelnut"
  almond         | "Almond"
  chocolate      | "Chocolate"
  ricotta        | "Ricotta"
  lemon          | "Lemon"
}

fn parts_of(recipe: Str) -> List<(Text, Int)> {
  match recipe {
    "Sugar syrup" => [("Sugar", 3000), ("Dextrose", 600)]
    "White base" => [
      ("Milk", 13400),
      ("Cream", 2400),
      ("Sugar syrup", 3400),
      ("Milk powder", 720),
      ("Carob flour", 80),
    ]
    "Pistachio" => [("White base", 4500), ("Pistachio paste", 500)]
    "Hazelnut" => [("White base", 4550), ("Hazelnut paste", 450)]
    "Almond" => [("White base", 4400), ("Almond paste", 600)]
    "Chocolate" => [("White base", 4300), ("Cocoa", 350), ("Sugar syrup", 350)]
    "Ricotta" => [("White base", 3200), ("Ricotta", 1500), ("Sugar", 300)]
    "Lemon" => [("Sugar syrup", 2200), ("Lemon juice", 1300), ("Carob flour", 20)]
    else => panic("not a recipe")
  }
}

fn yield_of(item: Str) -> Int? {
  match item {
    "White base" => 19400
    "Sugar syrup" => 5800
    else => none
  }
}

// These were worked out by hand, from the rule in NOTES.md.
pub fn main_ingredients_of(recipe: Str) -> List<Text> {
  match recipe {
    "Sugar syrup" => ["Sugar", "Dextrose"]
    "White base" => ["Milk", "Cream", "Sugar"]
    "Pistachio" | "Hazelnut" | "Almond" => ["Milk", "Cream", "Sugar", "{recipe} paste"]
    "Chocolate" => ["Milk", "Cream", "Sugar", "Cocoa"]
    "Ricotta" => ["Milk", "Cream", "Sugar", "Ricotta"]
    "Lemon" => ["Sugar", "Dextrose", "Lemon juice"]
    else => panic("not a recipe")
  }
}

pub data Week { opening: Map<Text, Int>, stock: Map<Text, Int>, book: List<Text> = [] }

pub fn open_week(white_base: Int, syrup: Int) -> Week {
  var stock = Map<Text, Int>()
  for recipe in ["White base", "Sugar syrup"] {
    for (item, _) in parts_of(recipe) { stock[item] = 5_000_000 }
  }

  for flavor in Flavor.all {
    for (item, _) in parts_of(flavor.title) { stock[item] = 5_000_000 }
  }

  stock["White base"] = white_base
  stock["Sugar syrup"] = syrup
  Week { opening: stock, stock }
}

// When a base runs out, another batch of it is made and written down.
pub fn Week.make(edit self, recipe: Str) {
  for (item, grams) in parts_of(recipe) {
    if yield_of(item) is some(batch_yield) and @stock[item] < grams {
      @make(item)
      @book.push(item)
      @stock[item] += batch_yield
    }

    @stock[item] -= grams
  }
}

pub fn Week.used(self, item: Str) -> Int { @opening[item] - @stock[item] }

pub fn Week.book_csv(self) -> Text {
  "date,recipe,batches\n" + @book.map(recipe => ",{recipe},1\n").join("")
}

pub fn Week.stock_csv(self) -> Text {
  "item,opening,delivered,closing\n"
    + @stock.map((item, closing) => "{item},{@opening[item]},,{closing}\n").join("")
}
