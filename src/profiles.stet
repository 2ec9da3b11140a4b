// What one batch of each recipe would do to the stock count.
import ./amounts { Weight, one_batch }
import ./usage { Milligrams, Usage, expand_batch }
import ./workshop { Recipe, Workshop }

// An ingredient is a position in the workshop's list of them.
pub type Profile {
  pub readonly recipe: Recipe,
  pub readonly is_base: Bool,
  pub readonly recorded: Size,                // the hundredths of a batch that recorded use has
  pub readonly named: Map<Size, Weight>,      // the ingredients that the recipe names itself
  pub readonly milligrams: List<Milligrams>,  // each ingredient in one batch, with bases expanded
  pub readonly main: List<Size>,
}
  // The list that the search uses has the main ingredients, and no others.
  claim lists_main(@main, @milligrams, @named.keys())

// The rule for a main ingredient. `named` has the ingredients that the recipe names itself. The
// heaviest of those is what gives a flavor its name, however little of it there is.
spec fn is_main(milligrams: [Milligrams], named: [Size], at: Int) -> Bool {
  amount = milligrams.get(at) else return false
  is_large = amount * 20 >= milligrams.sum()
  is_heaviest = every other in milligrams { other <= amount }
  is_flavoring = (any own in named { own == at })
    and every other in named { (milligrams.get(other) else 0) <= amount }
  amount > 0 and (is_large or is_heaviest or is_flavoring)
}

spec fn lists_main(main: [Size], milligrams: [Milligrams], named: [Size]) -> Bool {
  (every at in main { is_main(milligrams, named, at) }) and every at in 0..milligrams.size {
    if is_main(milligrams, named, at) { main.has(at) }
  }
}

pub spec fn Profile.is_main(self, ingredient: Int) -> Bool {
  is_main(@milligrams, @named.keys(), ingredient)
}

const main_percent = 5

fn main_ingredients(milligrams: [Milligrams], named: [Size]) -> List<Size> {
  claim lists_main(result, milligrams, named)

  require every at in named { at < milligrams.size }

  total = milligrams.sum(amount => i128(amount))
  heaviest = milligrams.max()
  heaviest_named = named.map(at => milligrams[at]).max()
  var main = List<Size>()
  for at, amount in milligrams {
    qualifies = i128(amount) * 100 >= total * main_percent
      or amount == heaviest
      or (amount == heaviest_named and named.has(at))
    if amount > 0 and qualifies { main.push(at) }
  }

  main
}

fn profile_of(shop: Workshop, recipe: Recipe, is_base: Bool, recorded: Size) -> Profile {
  var named = Map<Size, Weight>()
  for at, item in shop.ingredients {
    if recipe.parts.get(item.key) is some(grams) { named[at] = grams }
  }

  milligrams = expand_batch(shop, recipe)
  main = main_ingredients(milligrams, named.keys())
  Profile { recipe, is_base, recorded, named, milligrams, main }
}

// Returns a profile for each flavor, and then for each base.
pub fn profiles_of(shop: Workshop, usage: Usage) -> List<Profile> {
  claim if succeeds {
    every at, flavor in shop.flavors {
      result[at].recorded == flavor.entries.sum(entry => entry.batches)
    }
  }

  var profiles = shop.flavors.map(flavor => profile_of(shop, flavor, false, flavor.written()))
  for at, base in shop.bases {
    // If a base only left the refrigerator, there's no batch of it in which to find a mistake.
    made = max(usage.bases[at].made, 0)
    profiles.push(
      profile_of(shop, base.recipe, true, (made * one_batch).ceil_div(base.batch_yield))
    )
  }

  profiles
}
