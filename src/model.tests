// A plain model of a workshop. It makes batches and moves grams off the shelves, as the family
// would, and it calls none of the program's code.
import random

// A flavor has no yield.
pub data Recipe { parts: Map<Text, Int>, batch_yield: Int? = none, is_syrup: Bool = false }

// `text` is the recipes file that the program is given.
pub data Cookbook { recipes: Map<Text, Recipe>, text: Text }

const example_text: [u8] = embed "../example/recipes.txt"

pub fn example() -> Cookbook {
  var recipes = Map<Text, Recipe>()
  recipes["Sugar syrup"] = base(5800, [("Sugar", 3000), ("Dextrose", 600)], is_syrup: true)
  recipes["White base"] = base(19400, [
    ("Milk", 13400),
    ("Cream", 2400),
    ("Sugar syrup", 3400),
    ("Milk powder", 720),
    ("Carob flour", 80),
  ])
  recipes["Pistachio"] = flavor([("White base", 4500), ("Pistachio paste", 500)])
  recipes["Hazelnut"] = flavor([("White base", 4550), ("Hazelnut paste", 450)])
  recipes["Almond"] = flavor([("White base", 4400), ("Almond paste", 600)])
  recipes["Chocolate"] = flavor([("White base", 4300), ("Cocoa", 350), ("Sugar syrup", 350)])
  recipes["Ricotta"] = flavor([("White base", 3200), ("Ricotta", 1500), ("Sugar", 300)])
  recipes["Lemon"] = flavor([("Sugar syrup", 2200), ("Lemon juice", 1300), ("Carob flour", 20)])
  Cookbook { recipes, text: example_text.utf8_lossy() }
}

fn flavor(parts: [(Text, Int)]) -> Recipe { Recipe { parts: Map.of_pairs(parts) } }

fn base(batch_yield: Int, parts: [(Text, Int)], is_syrup: Bool = false) -> Recipe {
  Recipe { parts: Map.of_pairs(parts), batch_yield, is_syrup }
}

pub const max_bases = 4

const pantry: List<Text> = ["Milk", "Cream", "Sugar", "Honey", "Cocoa", "Salt"]

// Returns one to three of the pantry's ingredients, from a pinch to kilograms, and some bases.
fn invent_parts(edit rng: random.Rng, bases: [Text]) -> List<(Text, Int)> {
  var parts = List<(Text, Int)>()
  count = rng.between(1, 3)
  for item in rng.sample(pantry, count) {
    most = if rng.chance(0.3) { 40 } else { 4000 }
    parts.push((item, rng.between(1, most)))
  }

  for name in bases {
    if rng.chance(0.5) { parts.push((name, 50 * rng.between(1, 100))) }
  }

  parts
}

pub type Flavors =
  | with_pastes   // each has a paste of its own, which is its heaviest part
  | mixed         // they may be hard to tell apart, and one may be nothing but base
  | nearly_alike  // they differ only in a little essence, which may come in a syrup

// Returns recipes whose bases go into each other, and lose or gain weight.
pub fn invent(seed: u64, flavors: Flavors) -> Cookbook {
  var rng = random.new(seed), recipes = Map<Text, Recipe>(), bases = List<Text>()
  for number in 0..rng.between(0, max_bases) {
    parts = invent_parts(edit rng, bases)
    grams = parts.sum(part => part.1) * rng.between(50, 200) / 100
    recipes["Base {number}"] = base((grams + 1).round_up(50), parts, is_syrup: rng.chance(0.5))
    bases.push("Base {number}")
  }

  var common = List<(Text, Int)>()
  for number in 0..rng.between(2, 5) {
    var parts = invent_parts(edit rng, bases)
    if flavors is :with_pastes {
      parts.push(("Paste {number}", rng.between(5000, 6000)))
    } else if flavors is :nearly_alike {
      if number == 0 { common = parts }
      essence = (Text("Essence {number}"), rng.between(5, 200))
      if bases.size + number < max_bases and rng.chance(0.5) {
        recipes["Syrup {number}"] = base(200, [essence], is_syrup: rng.chance(0.5))
        parts = common + [("Syrup {number}", 200)]
      } else {
        parts = common + [essence]
      }
    } else if not bases.is_empty() and rng.chance(0.2) {
      parts = [(bases[rng.below(bases.size)], 4500)]
    }

    recipes["Flavor {number}"] = flavor(parts)
  }

  // The file may have a base before or after those that use it.
  var paragraphs = recipes.map((name, recipe) => recipe.paragraph(name))
  rng.shuffle(edit paragraphs)
  Cookbook { recipes, text: paragraphs.join("") }
}

fn Recipe.paragraph(self, name: Str) -> Text {
  heading = if @batch_yield is some(grams) {
    "{if @is_syrup { "syrup" } else { "base" }} {name} yields {grams} g"
  } else {
    "flavor {name}"
  }

  "{heading}\n" + @parts.map((item, grams) => "  {grams} g {item}\n").join("")
}

// Returns none unless this is a base.
pub fn Cookbook.yield_of(self, name: Str) -> Int? { (try @recipes.get(name)).batch_yield }

pub fn Cookbook.flavors(self) -> List<Text> {
  @recipes.keys().filter(name => @yield_of(name) is none)
}

pub fn Cookbook.bases(self) -> List<Text> {
  @recipes.keys().filter(name => @yield_of(name) is not none)
}

pub fn Cookbook.ingredients_in(self, recipe: Str) -> List<Text> {
  @recipes[recipe].parts.keys().filter(item => @yield_of(item) is none)
}

pub fn Cookbook.ingredients(self) -> List<Text> {
  Set.of(@recipes.keys().flat_map(recipe => @ingredients_in(recipe))).keys()
}

// Returns the grams of an ingredient or a base in one batch, by going down through its bases.
pub fn Cookbook.grams_in(self, recipe: Str, item: Str) -> F64 {
  var total = 0.0
  for part, grams in @recipes[recipe].parts {
    if part == item {
      total += F64(grams)
    } else if @yield_of(part) is some(batch_yield) {
      total += @grams_in(part, item) * F64(grams) / F64(batch_yield)
    }
  }

  total
}

// Returns the ingredients that a flavor names itself, that are in a syrup which it names itself, or
// that go into no other flavor.
pub fn Cookbook.own_ingredients(self, flavor: Str) -> List<Text> {
  syrups = @bases().filter(name => @recipes[name].is_syrup and @recipes[flavor].parts.has(name))
  @ingredients().filter(item => {
    users = @flavors().filter(other => @grams_in(other, item) > 0.0)
    @ingredients_in(flavor).has(item)
      or syrups.any(syrup => @grams_in(syrup, item) > 0.0)
      or (users.size == 1 and users[0] == flavor)
  })
}

pub fn Cookbook.main_ingredients(self, recipe: Str) -> List<Text> {
  milligrams = Map.of(@ingredients(), item => (item, (@grams_in(recipe, item) * 1000.0).round()))
  var total = 0.0
  for _, amount in milligrams { total += amount }
  named = @ingredients_in(recipe)
  @ingredients().filter(item => {
    amount = milligrams[item]
    amount * 20.0 >= total
      or milligrams.all((_, other) => other <= amount)
      or (named.has(item) and named.all(other => milligrams[other] <= amount))
  })
}

// Each of these takes whole grams of a base, whose weights are multiples of 50 g. So the
// refrigerator's count is exact, and an honest week has to agree with the book to the gram.
pub table Portion | hundredths: Int | written: Str {
  whole           | 100             | "1"
  half            | 50              | "0.5"
  fifth           | 20              | "0.2"
  uneven          | 138             | "1.38"
  triple          | 300             | "3"
}

pub data Line { recipe: Text, portion: Portion }

// `taken` is in hundredths of a gram, and goes down when a base is made. `binned` is in whole
// grams, and is kept apart so that it can't change which way half a gram is rounded.
data Shelf { opening: Int, delivered: Int = 0, taken: Int = 0, binned: Int = 0 }

fn Shelf.left(self) -> Int { (@opening + @delivered - @binned) * 100 - @taken }

pub type Week {
  pub readonly cookbook: Cookbook,
  pub readonly book: List<Line> = [],
  pub readonly waste_log: List<(Text, Int)> = [],
  shelves: Map<Text, Shelf>,
}

// `refrigerator` has the grams of each base.
pub fn open_week(cookbook: Cookbook, refrigerator: [u16]) -> Week {
  var shelves = Map.of(cookbook.ingredients(), item => (item, Shelf { opening: 5_000_000 }))
  for at, name in cookbook.bases() { shelves[name] = Shelf { opening: refrigerator[at] } }
  Week { cookbook, shelves }
}

pub fn Week.items(self) -> List<Text> { @shelves.keys() }

pub fn Week.write_down(edit self, recipe: Str, portion: Portion) {
  @book.push(Line { recipe, portion })
}

pub fn Week.deliver(edit self, item: Str, grams: Int) { @shelves[item].delivered += grams }

// If `grams` is below zero, more is found than there should be.
pub fn Week.spill(edit self, item: Str, grams: Int) {
  @shelves[item].taken += min(grams, @shelves[item].left() / 100) * 100
}

// When a base runs out, another batch of it is made and written down.
fn Week.restock(edit self, item: Str, hundredths_of_gram: Int) {
  while @cookbook.yield_of(item) is not none and @shelves[item].left() < hundredths_of_gram {
    @make(item, :whole)
    @write_down(item, :whole)
  }
}

fn Week.fetch(edit self, item: Str, hundredths_of_gram: Int) {
  @restock(item, hundredths_of_gram)
  @shelves[item].taken += hundredths_of_gram
}

// This only adds a line to the waste log, and takes nothing off the shelves.
pub fn Week.write_off(edit self, item: Str, grams: Int) { @waste_log.push((item, grams)) }

pub fn Week.throw_away(edit self, item: Str, grams: Int) {
  @restock(item, grams * 100)
  @shelves[item].binned += grams
}

pub fn Week.written_off(self, item: Str) -> Int {
  @waste_log.filter(line => line.0 == item).sum(line => line.1)
}

// Returns this week with no waste log, and all that it had back on the shelves.
pub fn Week.with_waste_in_stock(self) -> Week {
  var shelves = copy @shelves
  for (item, grams) in @waste_log { shelves[item].binned -= grams }
  Week { cookbook: @cookbook, book: @book, shelves }
}

pub data StandIn { item: Text, in_place_of: Text }

// A base goes into the refrigerator.
pub fn Week.make(edit self, name: Str, portion: Portion, stand_in: StandIn? = none) {
  recipe = @cookbook.recipes[name]
  for part, grams in recipe.parts {
    item = if stand_in is some(other) and other.in_place_of == part { other.item } else { part }
    @fetch(item, grams * portion.hundredths)
  }

  if recipe.batch_yield is some(grams) { @shelves[name].taken -= grams * portion.hundredths }
}

// The scales show whole grams.
pub fn Week.used(self, item: Str) -> Int {
  shelf = @shelves[item]
  (shelf.taken.mul_div(1, 100, :half_even) else panic("it's small")) + shelf.binned
}

// Returns the batches of a recipe that there were, if the book's flavors, the waste log and the
// counts are true.
pub fn Week.recorded_batches(self, recipe: Str) -> F64 {
  if @cookbook.yield_of(recipe) is some(batch_yield) {
    return (@recorded_grams(recipe) - F64(@used(recipe))) / F64(batch_yield)
  }

  F64(@book.filter(line => line.recipe == recipe).sum(line => line.portion.hundredths)) / 100.0
}

// Returns the grams of an ingredient or a base that those batches took, or that were written off.
pub fn Week.recorded_grams(self, item: Str) -> F64 {
  var total = F64(@written_off(item))
  for name, recipe in @cookbook.recipes {
    if recipe.parts.get(item) is some(grams) { total += @recorded_batches(name) * F64(grams) }
  }

  total
}

// Returns the grams of a base that the book's own lines for it would have yielded.
pub fn Week.written_grams(self, base: Str) -> Int {
  batch_yield = @cookbook.yield_of(base) else panic("it's a base")
  hundredths = @book.filter(line => line.recipe == base).sum(line => line.portion.hundredths)
  hundredths.mul_div(batch_yield, 100, :half_even) else panic("it's small")
}

// Returns the grams of an ingredient in the book's flavors, whenever their bases were made.
pub fn Week.grams_in_flavors(self, item: Str) -> Int {
  var hundredths = 0.0
  for line in @book {
    if @cookbook.yield_of(line.recipe) is not none { continue }
    hundredths += @cookbook.grams_in(line.recipe, item) * F64(line.portion.hundredths)
  }

  (hundredths / 100.0).round_half_even().to_int() else panic("it's small")
}

// Returns the grams of a base that the book's flavors and the waste log needed, themselves or in
// the bases that had to be made for them and for the closing count.
pub fn Week.needed_grams(self, base: Str) -> F64 {
  var total = F64(@written_off(base))
  for name, recipe in @cookbook.recipes {
    grams = recipe.parts.get(base) else continue
    batches = if recipe.batch_yield is some(batch_yield) {
      max(@needed_grams(name) - F64(@used(name)), 0.0) / F64(batch_yield)
    } else {
      @recorded_batches(name)
    }

    total += batches * F64(grams)
  }

  total
}

pub const book_header = "date,recipe,batches\n"
pub const waste_header = "date,item,amount\n"

// Each row starts with a blank date.
pub fn Week.book_rows(self) -> List<Text> {
  @book.map(line => ",{line.recipe},{line.portion.written}\n")
}

pub fn Week.waste_rows(self) -> List<Text> {
  @waste_log.map(((item, grams)) => ",{item},{grams}\n")
}

pub fn Week.book_csv(self) -> Text { book_header + @book_rows().join("") }

// Returns none if nothing was written off.
pub fn Week.waste_csv(self) -> Text? {
  if @waste_log.is_empty() { return none }
  waste_header + @waste_rows().join("")
}

pub fn Week.stock_csv(self) -> Text {
  rows = @shelves.map((item, shelf) => {
    delivered = if shelf.delivered == 0 { "" } else { "{shelf.delivered}" }
    "{item},{shelf.opening},{delivered},{shelf.opening + shelf.delivered - @used(item)}\n"
  })

  "item,opening,delivered,closing\n" + rows.join("")
}

// These were worked out by hand, from the rule in README.md.
fn main_ingredients_of(recipe: Str) -> List<Text> {
  match recipe {
    "Sugar syrup" => ["Sugar", "Dextrose"]
    "White base" => ["Milk", "Cream", "Sugar"]
    "Pistachio" | "Hazelnut" | "Almond" => ["Milk", "Cream", "Sugar", "{recipe} paste"]
    "Chocolate" => ["Milk", "Cream", "Sugar", "Cocoa"]
    "Ricotta" => ["Milk", "Cream", "Sugar", "Ricotta"]
    "Lemon" => ["Sugar", "Dextrose", "Lemon juice"]
    else => panic("not a recipe")
  }
}

test "the model has the main ingredients that were worked out by hand" {
  cookbook = example()
  for recipe, _ in cookbook.recipes {
    expect cookbook.main_ingredients(recipe).sorted() == main_ingredients_of(recipe).sorted()
  }
}
