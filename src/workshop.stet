// Joins the files by name, and checks that they fit together.
import graph
import ./amounts { Weight, one_batch }
import ./input { NameKey, Source, key_of }
import ./period { Period }
import ./recipes { Yield }
import ./sheets { Count, Entry, WriteOff }

// A row of the stock count: an ingredient or a base. `write_offs` are the waste log's lines for it.
pub data Item { key: NameKey, count: Count, write_offs: List<WriteOff> }

// `parts` is what goes into one batch, and `entries` are the book's lines for this recipe.
pub data Recipe { name: Text, parts: Map<NameKey, Weight>, entries: List<Entry> }

// A syrup is a base too, and is expanded and charged like any other.
pub data Base { recipe: Recipe, batch_yield: Yield, item: Item, is_syrup: Bool }

// How many of a file's lines were used, and how many it has.
pub data Tally { used: Size, total: Size }

// What a period took from the book and the waste log.
pub data Excerpt { period: Period, book: Tally, waste: Tally }

// A base comes after all the bases that it goes into, so one pass can expand them.
pub data Workshop {
  flavors: List<Recipe>,
  bases: List<Base>,
  ingredients: List<Item>,
  has_waste_log: Bool,
  excerpt: Excerpt?,
}
  where are_distinct(bases, ingredients),
    every used in 0..bases.size {
      every user in used..bases.size { not bases[user].recipe.parts.has(bases[used].item.key) }
    }

// A base that was listed twice, or as an ingredient too, would be charged twice.
fn are_distinct(bases: [Base], ingredients: [Item]) -> Bool {
  keys = bases.map(base => base.item.key) + ingredients.map(item => item.key)
  Set.of(keys).size == keys.size
}

// Returns the hundredths of a batch that the book has.
pub fn Recipe.written(self) -> Size { @entries.sum(entry => Int(entry.batches)) }

// Returns what so many hundredths of a batch yield, to the nearest gram.
pub fn Base.weight_of(self, hundredths: Size) -> i128 {
  (i128(hundredths) * @batch_yield).div_round(one_batch, :half_even) else never
}

pub fn Item.written_off(self) -> Size { @write_offs.sum(write_off => Int(write_off.grams)) }

// Returns the grams that are gone from stock, and that the waste log doesn't account for.
pub fn Item.used_less_waste(self) -> Int { @count.used() - @written_off() }

type Cookbook = Map<NameKey, recipes.Recipe>

// A part never refers to a flavor, so the flavor Ricotta may use the ingredient Ricotta.
fn is_base(cookbook: Cookbook, key: NameKey) -> Bool {
  cookbook.get(key) is some(recipe) and recipe.kind is not :flavor
}

fn order_bases(cookbook: Cookbook) -> List<NameKey> {
  keys = cookbook.keys().filter(key => is_base(cookbook, key))
  var goes_into = List<(NameKey, NameKey)>()
  for user in keys {
    for used, _ in cookbook[user].parts {
      if is_base(cookbook, used) { goes_into.push((used, user)) }
    }
  }

  match graph.dependency_order(keys, goes_into) {
    :sorted(order) => order
    :cycle(cycle) => {
      first = cookbook[cycle[0]]
      names = cycle.map(key => cookbook[key].name).join(" goes into ")
      fail Source.recipes.mistake(first.line, "{names} goes into {first.name}")
    }
  }
}

fn check_counted(recipe: recipes.Recipe, stock: Map<NameKey, Count>) {
  for key, part in recipe.parts {
    if not stock.has(key) {
      fail Source.recipes.mistake(part.line, "{part.name} has no row in the stock count")
    }
  }
}

fn link(recipe: recipes.Recipe, entries: [Entry]) -> Recipe {
  parts = Map.of_pairs(recipe.parts.map((key, part) => (key, part.grams)))
  Recipe { name: recipe.name, parts, entries }
}

// The stock count comes first, so Ricotta is the ingredient even if there's a flavor of that name.
fn items_of(
  stock: Map<NameKey, Count>,
  waste: [WriteOff],
  cookbook: Cookbook,
) -> Map<NameKey, Item> {
  var items = Map.of_pairs(stock.map((key, count) => (key, Item { key, count, write_offs: [] })))
  for write_off in waste {
    key = key_of(write_off.item)
    edit item = items.get(key) else {
      reason = if cookbook.get(key) is some(recipe) and recipe.kind is :flavor {
        "is a flavor, and finished gelato isn't counted"
      } else {
        "has no row in the stock count"
      }

      fail Source.waste.mistake(write_off.line, "{write_off.item} {reason}")
    }

    item.write_offs.push(write_off)
  }

  items
}

// With a period, the other lines are left out before any name is looked up.
pub fn read(
  recipes_text: Str,
  book_text: Str,
  stock_text: Str,
  waste_text: Str? = none,
  period: Period? = none,
) -> Workshop {
  cookbook = recipes.parse(recipes_text)
  var book = sheets.parse_book(book_text)
  stock = sheets.parse_stock(stock_text)
  var waste = if waste_text is some(text) { sheets.parse_waste(text) } else { [] }

  var excerpt: Excerpt? = none
  if period is some(days) {
    (book_lines, waste_lines) = (book.size, waste.size)
    book = days.pick(book, :book)
    waste = days.pick(waste, :waste)
    excerpt = Excerpt {
      period: days,
      book: Tally { used: book.size, total: book_lines },
      waste: Tally { used: waste.size, total: waste_lines },
    }
  }

  var entries = Map.of(cookbook.keys(), key => (key, List<Entry>()))
  for entry in book {
    edit of_recipe = entries.get(key_of(entry.recipe))
      else fail Source.book.mistake(entry.line, "there's no recipe for {entry.recipe}")
    of_recipe.push(entry)
  }

  var flavors = List<Recipe>()
  for key, recipe in cookbook {
    check_counted(recipe, stock)
    if recipe.kind is :flavor { flavors.push(link(recipe, entries[key])) }
  }

  items = items_of(stock, waste, cookbook)
  bases = order_bases(cookbook).map(key => {
    recipe = cookbook[key]
    :base(batch_yield) | :syrup(batch_yield) = recipe.kind else panic("only bases were ordered")
    item = items.get(key)
      else fail Source.recipes.mistake(recipe.line, "{recipe.name} has no row in the stock count")
    is_syrup = recipe.kind is :syrup(_)
    Base { recipe: link(recipe, entries[key]), batch_yield, item, is_syrup }
  })

  ingredients = items.values().filter(item => not is_base(cookbook, item.key))
  Workshop { flavors, bases, ingredients, has_waste_log: waste_text is not none, excerpt }
}
