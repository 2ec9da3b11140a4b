// What one batch of each recipe would do to the stock count.
import ./amounts { Weight, one_batch }
import ./usage { BaseFlow, Billionths, Milligrams, Usage, base_shares, expand_batch, is_expansion }
import ./workshop { Base, Recipe, Workshop }

// An ingredient or a base is a position in the workshop's list of them.
pub type Profile {
  pub readonly recipe: Recipe,
  pub readonly recorded_hundredths: Size,      // the hundredths of a batch that recorded use has
  pub readonly named: Map<Size, Weight>,       // the ingredients that the recipe names itself
  pub readonly milligrams: List<Milligrams>,   // each ingredient in one batch, with bases expanded
  pub readonly main: List<Size>,               // its main ingredients
  pub readonly base_shares: List<Billionths>,  // the share of a batch of each base in one batch
  pub readonly syrups: List<Size>,             // the syrups that the recipe names itself
}
  // The list that the search uses has the main ingredients, and no others.
  claim lists_main(@main, @milligrams, @named.keys())

// The rule for a main ingredient. `named` has the ingredients that the recipe names itself. The
// heaviest of those is what gives a flavor its name, however little of it there is.
spec fn is_main(milligrams: [Milligrams], named: [Size], at: Int) -> Bool {
  amount = milligrams.get(at) else return false
  is_large = amount * 20 >= milligrams.sum()
  is_heaviest = every other in milligrams { other <= amount }
  is_flavoring = (any own in named { own == at })
    and every other in named { (milligrams.get(other) else 0) <= amount }
  amount > 0 and (is_large or is_heaviest or is_flavoring)
}

spec fn lists_main(main: [Size], milligrams: [Milligrams], named: [Size]) -> Bool {
  (every at in main { is_main(milligrams, named, at) }) and every at in 0..milligrams.size {
    if is_main(milligrams, named, at) { main.has(at) }
  }
}

pub spec fn Profile.is_main(self, ingredient: Int) -> Bool {
  is_main(@milligrams, @named.keys(), ingredient)
}

const main_percent = 5

fn main_ingredients(milligrams: [Milligrams], named: [Size]) -> List<Size> {
  claim lists_main(result, milligrams, named)

  require every at in named { at < milligrams.size }

  total = milligrams.sum(amount => i128(amount))
  heaviest = milligrams.max()
  heaviest_named = named.map(at => milligrams[at]).max()
  var main = List<Size>()
  for at, amount in milligrams {
    qualifies = i128(amount) * 100 >= total * main_percent
      or amount == heaviest
      or (amount == heaviest_named and named.has(at))
    if amount > 0 and qualifies { main.push(at) }
  }

  main
}

// Whether this is the profile of that recipe, with the recipe's own weights.
spec fn Profile.is_of(self, shop: Workshop, recipe: Recipe) -> Bool {
  identical(@recipe, recipe)
    and (every at, _ in @named { at < shop.ingredients.size })
    and (every at, item in shop.ingredients { @named.get(at) == recipe.parts.get(item.key) })
    and is_expansion(@milligrams, shop, recipe)
}

fn syrups_in(shop: Workshop, recipe: Recipe) -> List<Size> {
  var syrups = List<Size>()
  for at, base in shop.bases {
    if base.is_syrup and recipe.parts.has(base.item.key) { syrups.push(at) }
  }

  syrups
}

fn profile_of(shop: Workshop, recipe: Recipe, recorded_hundredths: Size) -> Profile {
  claim if succeeds {
    result.is_of(shop, recipe) and result.recorded_hundredths == recorded_hundredths
  }

  var named = Map<Size, Weight>()
  for at, item in shop.ingredients {
    if recipe.parts.get(item.key) is some(grams) { named[at] = grams }
  }

  prove every at, item in shop.ingredients { named.get(at) == recipe.parts.get(item.key) }
  milligrams = expand_batch(shop, recipe)
  Profile {
    recipe,
    recorded_hundredths,
    named,
    milligrams,
    main: main_ingredients(milligrams, named.keys()),
    base_shares: base_shares(shop, recipe),
    syrups: syrups_in(shop, recipe),
  }
}

// Whether so many hundredths of a batch are the fewest that yield the grams that were made.
spec fn is_fewest(hundredths: Int, batch_yield: Int, made: Int) -> Bool {
  if made <= 0 { return hundredths == 0 }
  (hundredths - 1) * batch_yield < made * 100 <= hundredths * batch_yield
}

// A flavor's profile has the batches that the book has.
spec fn Profile.is_of_flavor(self, shop: Workshop, flavor: Recipe) -> Bool {
  @is_of(shop, flavor) and @recorded_hundredths == flavor.entries.sum(entry => entry.batches)
}

// A base's profile has the batches that were made, whatever the book says of it.
spec fn Profile.is_of_base(self, shop: Workshop, base: Base, flow: BaseFlow) -> Bool {
  @is_of(shop, base.recipe) and is_fewest(@recorded_hundredths, base.batch_yield, flow.made)
}

fn flavor_profile(shop: Workshop, flavor: Recipe) -> Profile {
  claim if succeeds { result.is_of_flavor(shop, flavor) }

  profile_of(shop, flavor, flavor.written())
}

fn base_profile(shop: Workshop, base: Base, flow: BaseFlow) -> Profile {
  claim if succeeds { result.is_of_base(shop, base, flow) }

  // If a base only left the refrigerator, there's no batch of it in which to find a mistake.
  made = max(flow.made, 0)
  profile_of(shop, base.recipe, (made * one_batch).ceil_div(base.batch_yield))
}

// Whether there's a profile for each flavor, in the workshop's order.
pub spec fn are_of_flavors(profiles: [Profile], shop: Workshop) -> Bool {
  profiles.size == shop.flavors.size
    and every at, flavor in shop.flavors { profiles[at].is_of_flavor(shop, flavor) }
}

// Whether there's a profile for each base, in the workshop's order.
pub spec fn are_of_bases(profiles: [Profile], shop: Workshop, usage: Usage) -> Bool {
  profiles.size == shop.bases.size
    and usage.bases.size == shop.bases.size
    and every at, base in shop.bases { profiles[at].is_of_base(shop, base, usage.bases[at]) }
}

pub fn of_flavors(shop: Workshop) -> List<Profile> {
  claim if succeeds { are_of_flavors(result, shop) }

  shop.flavors.map(flavor => flavor_profile(shop, flavor))
}

pub fn of_bases(shop: Workshop, usage: Usage) -> List<Profile> {
  claim if succeeds { are_of_bases(result, shop, usage) }

  require usage.bases.size == shop.bases.size

  List.filled_by(shop.bases.size, at => base_profile(shop, shop.bases[at], usage.bases[at]))
}
