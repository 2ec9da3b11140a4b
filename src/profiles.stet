// What one batch of each recipe would do to the stock count.
import ./usage { Milligrams, expand_batch }
import ./workshop { Recipe, Workshop }

// `milligrams` has an amount for each of the workshop's ingredients, and `main` has positions in
// it.
pub data Profile { recipe: Recipe, is_base: Bool, milligrams: List<Milligrams>, main: List<Size> }

const main_percent = 5

// `named` has the positions of the ingredients that the recipe names itself. The heaviest of those
// is what gives a flavor its name, however little of it there is.
fn main_ingredients(milligrams: [Milligrams], named: [Size]) -> List<Size> {
  claim every at in result { at < milligrams.size and milligrams[at] > 0 }
  claim every at, amount in milligrams {
    is_large = amount * 20 >= milligrams.sum()
    is_heaviest = milligrams.all(other => other <= amount)
    is_flavoring = named.has(at) and named.all(other => milligrams[other] <= amount)
    if amount > 0 and (is_large or is_heaviest or is_flavoring) { result.has(at) }
  }

  require every at in named { at < milligrams.size }

  total = milligrams.sum(amount => i128(amount))
  heaviest = milligrams.max()
  heaviest_named = named.map(at => milligrams[at]).max()
  var main = List<Size>()
  for at, amount in milligrams {
    is_main = i128(amount) * 100 >= total * main_percent
      or amount == heaviest
      or (amount == heaviest_named and named.has(at))
    if amount > 0 and is_main { main.push(at) }
  }

  main
}

fn profile_of(shop: Workshop, recipe: Recipe, is_base: Bool) -> Profile {
  var named = List<Size>()
  for at, item in shop.ingredients {
    if recipe.parts.has(item.key) { named.push(at) }
  }

  milligrams = expand_batch(shop, recipe)
  Profile { recipe, is_base, main: main_ingredients(milligrams, named), milligrams }
}

// Returns a profile for each flavor, and then for each base.
pub fn profiles_of(shop: Workshop) -> List<Profile> {
  shop.flavors.map(flavor => profile_of(shop, flavor, is_base: false))
    + shop.bases.map(base => profile_of(shop, base.recipe, is_base: true))
}
