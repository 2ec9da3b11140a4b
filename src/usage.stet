// Expands flavors through their bases, and sets the recorded use beside the counted use.
//
// Batches are counted in billionths, so that batches times grams is a whole number of nanograms.
// An ingredient's use is rounded to grams only once, at the end.
import ./amounts { Weight, one_batch }
import ./input { NameKey }
import ./workshop { Base, Recipe, Workshop }

pub const billion = 1_000_000_000

pub type Grams = Int where -1_000_000_000_000 <= it <= 1_000_000_000_000
pub type Milligrams = Int where 0 <= it <= 1_000_000_000_000_000

// The files come to more than a billion batches of something, or a million tonnes.
pub data TooLarge {}

pub type Billionths = Int where -billion * billion <= it <= billion * billion

// So many batches of a recipe, whose parts are charged.
data Charge { parts: Map<NameKey, Weight>, billionths: Billionths }

fn charge_for(recipe: Recipe, billionths: i128) -> Charge {
  in_range = Billionths.of(billionths) else fail TooLarge {}
  Charge { parts: recipe.parts, billionths: in_range }
}

spec fn exact_draw(charges: [Charge], key: NameKey) -> Int {
  charges.sum(charge => charge.billionths * (charge.parts.get(key) else 0))
}

// Returns the nanograms of an item that these charges take directly.
fn draw(charges: [Charge], key: NameKey) -> i128 {
  claim result == exact_draw(charges, key)

  charges.sum(charge => {
    if charge.billionths == 0 { return 0 }  // One batch draws on few bases, so this saves lookups.
    i128(charge.billionths) * (charge.parts.get(key) else 0)
  })
}

// Recorded use is charged with the refrigerator's counts. To find what's in a batch, or in all of
// the book's flavors, they're made from scratch.
type Refrigerator = counted | ignored

// Charges for as much of a base as was drawn, less the grams of it that came out of stock and
// weren't written off.
fn charge_base(base: Base, charges: [Charge], refrigerator: Refrigerator) -> Charge {
  from_stock = if refrigerator is :counted { base.item.used_less_waste() } else { 0 }
  nanograms = draw(charges, base.item.key) - i128(from_stock) * billion
  charge_for(base.recipe, nanograms.div_round(base.batch_yield, :half_even) else never)
}

// Whether the base that's charged for, and the base that was already there or was delivered, come
// to what was drawn, what was written off and what's left. The only slack is half a billionth of a
// batch.
spec fn is_balanced(base: Base, charged: Int, drawn: Int, refrigerator: Refrigerator) -> Bool {
  count = base.item.count
  waste = base.item.write_offs.sum(write_off => write_off.grams)
  (before, after) = match refrigerator {
    :counted => (count.opening + count.delivered, waste + count.closing)
    :ignored => (0, 0)
  }

  came_in = charged * base.batch_yield + before * billion
  went_out = drawn + after * billion
  -base.batch_yield <= 2 * (came_in - went_out) <= base.batch_yield
}

// Whether each of these bases has its charge, from position `first` on, and is balanced by it.
spec fn pays_for(charges: [Charge], first: Int, bases: [Base], refrigerator: Refrigerator) -> Bool {
  first >= 0 and charges.size == first + bases.size and every at, base in bases {
    charge = charges[first + at]
    charge.parts == base.recipe.parts
      and is_balanced(base, charge.billionths, exact_draw(charges, base.item.key), refrigerator)
  }
}

// Returns the charges in `made`, and then one for each base.
fn charge_bases(shop: Workshop, made: [Charge], refrigerator: Refrigerator) -> List<Charge> {
  claim if succeeds {
    pays_for(result, made.size, shop.bases, refrigerator)
      and every at, charge in made { identical(result[at], charge) }
  }

  var charges = copy made
  for done, base in shop.bases {
    invariant charges.size == made.size + done
    invariant every at, charge in made { identical(charges[at], charge) }
    invariant every at in 0..done {
      charge = charges[made.size + at]
      earlier = shop.bases[at]
      drawn = exact_draw(charges, earlier.item.key)
      charge.parts == earlier.recipe.parts
        and is_balanced(earlier, charge.billionths, drawn, refrigerator)
    }

    next = charge_base(base, charges, refrigerator)
    prove is_balanced(base, next.billionths, exact_draw(charges, base.item.key), refrigerator)

    // This base draws nothing of itself or of the bases before it, so they stay balanced.
    prove every at in 0..=done {
      key = shop.bases[at].item.key
      exact_draw(charges + [next], key) == exact_draw(charges, key)
    }

    charges.push(next)
  }

  charges
}

// Returns a charge for each flavor, and then one for each base. The book's lines for bases play no
// part: a base is already charged through the flavors that drew it and what's left of it.
fn charge_period(shop: Workshop, refrigerator: Refrigerator) -> List<Charge> {
  // Base made earlier is never charged twice, even if it's thrown away.
  claim if succeeds {
    pays_for(result, shop.flavors.size, shop.bases, refrigerator)
  }

  claim if succeeds {
    every at, flavor in shop.flavors {
      written = flavor.entries.sum(entry => entry.batches)
      result[at].parts == flavor.parts and result[at].billionths * 100 == written * billion
    }
  }

  var flavors = List<Charge>()
  for flavor in shop.flavors {
    flavors.push(charge_for(flavor, i128(flavor.written()) * (billion / one_batch)))
  }

  charge_bases(shop, flavors, refrigerator)
}

// Returns a charge for one batch of a recipe, and then one for its share of each base.
fn charge_batch(shop: Workshop, recipe: Recipe) -> List<Charge> {
  claim if succeeds {
    pays_for(result, 1, shop.bases, :ignored)
      and result[0].parts == recipe.parts
      and result[0].billionths == billion
  }

  charge_bases(shop, [charge_for(recipe, billion)], :ignored)
}

fn checked_grams(grams: i128) -> Grams { Grams.of(grams) else fail TooLarge {} }

fn to_grams(nanograms: i128) -> Grams {
  checked_grams(nanograms.div_round(billion, :half_even) else never)
}

// Whether these are what one batch is charged for each ingredient, to the nearest milligram.
pub spec fn is_expansion(milligrams: [Milligrams], shop: Workshop, recipe: Recipe) -> Bool {
  charge_batch(shop, recipe) returns charges
    and milligrams.size == shop.ingredients.size
    and every at, item in shop.ingredients {
      -1_000_000 <= 2 * (milligrams[at] * 1_000_000 - exact_draw(charges, item.key)) <= 1_000_000
    }
}

// Returns how much of each ingredient goes into one batch of a recipe, with its bases expanded.
pub fn expand_batch(shop: Workshop, recipe: Recipe) -> List<Milligrams> {
  claim if succeeds { is_expansion(result, shop, recipe) }

  var charges = charge_batch(shop, recipe)
  charges.retain(charge => charge.billionths != 0)
  shop.ingredients.map(item => {
    milligrams = draw(charges, item.key).div_round(1_000_000, :half_even) else never
    Milligrams.of(milligrams) else fail TooLarge {}
  })
}

// Returns the share of a batch of each base that goes into one batch of a recipe.
pub fn base_shares(shop: Workshop, recipe: Recipe) -> List<Billionths> {
  charge_batch(shop, recipe)[1..].map(charge => charge.billionths)
}

// One ingredient's use over the period. `in_flavors` is how much of it is in the book's flavors,
// whenever their bases were made or bought. Both `counted` and `recorded` include `written_off`.
pub data Use { counted: Grams, recorded: Grams, in_flavors: Grams, written_off: Grams = 0 }

// This is above zero if the ingredient is short: more of it is gone than the book explains.
pub fn Use.gap(self) -> Int { @counted - @recorded }

// Returns the grams of each base that left the refrigerator, though nothing in the book needed
// them and they weren't written off. The bases in a missing base went into it earlier, so they
// aren't missing on its account.
fn missing_bases(shop: Workshop, flavors: [Charge]) -> List<Grams> {
  var charges = copy flavors, missing = List<Grams>()
  for base in shop.bases {
    needed = to_grams(draw(charges, base.item.key))
    missing.push(max(base.item.used_less_waste() - needed, 0))
    next = charge_base(base, charges, :counted)
    if next.billionths > 0 { charges.push(next) }
  }

  missing
}

// `made` can be below zero if this base is missing, or if one that it goes into is.
pub data BaseFlow { drawn: Grams, waste: Grams, made: Grams, missing: Grams }

// These lists are in the order of the workshop's.
pub data Usage { bases: List<BaseFlow>, ingredients: List<Use> }

pub fn compare(shop: Workshop) -> Usage {
  claim if succeeds {
    result.ingredients.size == shop.ingredients.size and every at, item in shop.ingredients {
      use = result.ingredients[at]
      charged = exact_draw(charge_period(shop, :counted), item.key)
      in_flavors = exact_draw(charge_period(shop, :ignored), item.key)
      use.counted == item.count.opening + item.count.delivered - item.count.closing
        and use.written_off == item.write_offs.sum(write_off => write_off.grams)
        and -billion <= 2 * ((use.recorded - use.written_off) * billion - charged) <= billion
        and -billion <= 2 * (use.in_flavors * billion - in_flavors) <= billion
    }
  }

  claim if succeeds {
    result.bases.size == shop.bases.size and every at, base in shop.bases {
      flow = result.bases[at]
      count = base.item.count
      drawn = exact_draw(charge_period(shop, :counted), base.item.key)
      -billion <= 2 * (flow.drawn * billion - drawn) <= billion
        and flow.waste == base.item.write_offs.sum(write_off => write_off.grams)
        and count.opening + count.delivered + flow.made == flow.drawn + flow.waste + count.closing
    }
  }

  charges = charge_period(shop, :counted)
  missing = missing_bases(shop, charges[..shop.flavors.size])
  bases = List.filled_by(shop.bases.size, at => {
    item = shop.bases[at].item
    drawn = to_grams(draw(charges, item.key))
    made = checked_grams(drawn - item.used_less_waste())
    BaseFlow { drawn, waste: checked_grams(item.written_off()), made, missing: missing[at] }
  })

  from_scratch = charge_period(shop, :ignored)
  ingredients = shop.ingredients.map(item => Use {
    counted: item.count.used(),
    recorded: checked_grams(to_grams(draw(charges, item.key)) + item.written_off()),
    in_flavors: to_grams(draw(from_scratch, item.key)),
    written_off: checked_grams(item.written_off()),
  })

  Usage { bases, ingredients }
}
