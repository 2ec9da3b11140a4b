// The things that may have happened, and what each would do to the count.
part findings/specification, findings/rules, findings/sizes, findings/lost_base

import ./amounts { Batches, Weight, max_batches, one_batch }
import ./fit { Ingredient, Span, most_within }
import ./profiles { Profile }
import ./tolerance { Allowance, Standing, Tolerance, standing_of }
import ./usage { Grams, Usage, Use, billion }
import ./workshop { Workshop }

// Each of these lists is in the workshop's order, so a flavor, a base or an ingredient has the same
// position here as there. `uses` and `allowances` are the ingredients'.
pub data Evidence {
  flavors: List<Profile>,
  bases: List<Profile>,
  uses: List<Use>,
  allowances: List<Allowance>,
}

pub type RecipeId = flavor(Size) | base(Size)

pub fn Evidence.profile(self, recipe: RecipeId) -> read Profile {
  match recipe {
    :flavor(flavor) => @flavors[flavor]
    :base(base) => @bases[base]
  }
}

// Returns the flavors, and then the bases.
fn Evidence.recipes(self) -> List<RecipeId> {
  List.filled_by(@flavors.size, flavor => RecipeId.flavor(flavor))
    + List.filled_by(@bases.size, base => RecipeId.base(base))
}

pub fn Evidence.standing(self, ingredient: Size) -> Standing {
  standing_of(@uses[ingredient].gap(), @allowances[ingredient])
}

pub fn gather(shop: Workshop, usage: Usage, tolerance: Tolerance) -> Evidence {
  claim if succeeds { result.uses == usage.ingredients }
  claim if succeeds { profiles.are_of_flavors(result.flavors, shop) }
  claim if succeeds { profiles.are_of_bases(result.bases, shop, usage) }
  claim if succeeds {
    result.allowances.size == result.uses.size
      and every at, use in result.uses { tolerance.allows(use, result.allowances[at]) }
  }

  Evidence {
    flavors: profiles.of_flavors(shop),
    bases: profiles.of_bases(shop, usage),
    uses: usage.ingredients,
    allowances: usage.ingredients.map(use => tolerance.allowance(use)),
  }
}

pub type Cause =
  | unwritten(flavor: Size)
  | lost_base(base: Size)  // a base or a syrup is gone, but not into any written flavor
  | wrong_flavor(written: Size, made: Size)
  | never_made(flavor: Size)
  | substitution(Swap)

// In one recipe, `stand_in` took the place of `left_out`, gram for gram.
pub data Swap { recipe: RecipeId, left_out: Size, stand_in: Size, grams: Weight }

// Returns the recipe whose recorded batches this cause adds to or corrects.
pub fn Cause.recipe(self) -> RecipeId {
  match self {
    :unwritten(flavor) | :wrong_flavor(flavor, _) | :never_made(flavor) => :flavor(flavor)
    :lost_base(base) => :base(base)
    :substitution(swap) => swap.recipe
  }
}

// Whether this cause says that recorded batches were wrong. The others add batches.
pub fn Cause.is_correction(self) -> Bool {
  match self {
    :unwritten(_) | :lost_base(_) => false
    :wrong_flavor(_, _) | :never_made(_) | :substitution(_) => true
  }
}

// `grams` is how much of each ingredient's use this would explain.
pub data Finding { cause: Cause, batches: Batches, grams: List<Grams> }

// Any two ingredients could be swapped, so this needs one to be plainly over and one plainly short.
fn Evidence.swaps(self) -> List<Swap> {
  claim every swap in result { @is_possible(:substitution(swap)) }

  var short = List<Size>(), swaps = List<Swap>()
  for at in 0..@uses.size {
    if @standing(at) is :short { short.push(at) }
  }

  prove every at in short { at < @uses.size and @uses[at].counted > @uses[at].recorded }
  for recipe in @recipes() {
    profile = @profile(recipe)
    for left_out, grams in profile.named {
      if profile.recorded_hundredths == 0 or @standing(left_out) is not :over { continue }

      for stand_in in short { swaps.push(Swap { recipe, left_out, stand_in, grams }) }
    }
  }

  swaps
}

// Among causes that fit equally well, the one that's earlier here is printed first.
pub fn Evidence.causes(self) -> List<Cause> {
  claim every cause in result { @is_possible(cause) }

  var causes = List.filled_by(@flavors.size, flavor => Cause.unwritten(flavor))
    + List.filled_by(@bases.size, base => Cause.lost_base(base))
  for written, profile in @flavors {
    if profile.recorded_hundredths == 0 { continue }
    for made in 0..@flavors.size {
      if made != written { causes.push(:wrong_flavor(written, made)) }
    }

    causes.push(:never_made(written))
  }

  causes + @swaps().map(swap => Cause.substitution(swap))
}

// Returns the milligrams by which one batch of this cause changes an ingredient's use.
fn Evidence.change(self, cause: Cause, ingredient: Size) -> Int {
  claim if @is_possible(cause) {
    result == @really_took(cause, ingredient) - @was_charged(cause, ingredient)
  }

  match cause {
    :unwritten(flavor) => @flavors[flavor].milligrams[ingredient]
    :lost_base(base) => @bases[base].milligrams[ingredient]
    :wrong_flavor(written, made) => {
      @flavors[made].milligrams[ingredient] - @flavors[written].milligrams[ingredient]
    }
    :never_made(flavor) => -@flavors[flavor].milligrams[ingredient]
    :substitution(swap) if ingredient == swap.stand_in => swap.grams * 1000
    :substitution(swap) if ingredient == swap.left_out => -swap.grams * 1000
    :substitution(_) => 0
  }
}

// Returns none if it's more than any gap can be.
fn Evidence.grams_for(self, cause: Cause, batches: Batches, ingredient: Size) -> Grams? {
  claim if @is_possible(cause) and result is some(grams) {
    @comes_to(cause, batches, ingredient, grams)
  }

  Grams.of(try @change(cause, ingredient).mul_div(batches, one_batch * 1000, :half_even))
}

fn Evidence.finding(self, cause: Cause, batches: Batches) -> Finding? {
  claim if result is some(finding) { finding.cause == cause and finding.batches == batches }
  claim if result is some(finding) and @is_possible(cause) { @is_as_described(finding) }

  var grams = List<Grams>()
  grams.reserve(@uses.size)
  for at in 0..@uses.size { grams.push(try @grams_for(cause, batches, at)) }
  Finding { cause, batches, grams }
}

// Returns the amounts of this cause that may be added to `earlier`, which have left `remainder`.
pub fn Evidence.propose(self, cause: Cause, earlier: [Finding], remainder: [Int]) -> List<Finding> {
  claim every finding in result { @is_fair(finding.cause) }
  claim if @is_possible(cause) {
    every finding in result { @is_as_described(finding) and @is_borne_out(finding.cause) }
  }

  claim every finding in result {
    if @is_within_book(earlier) { @is_within_book(earlier + [finding]) }
  }

  sizes = if cause is :lost_base(base) {
    @lost_amounts_to_try(base, earlier.is_empty(), remainder)
  } else {
    @sizes(cause, remainder)
  }

  sizes
    .filter(batches => @has_room(cause, batches, earlier) and @supports(cause, batches, remainder))
    .filter_map(batches => @finding(cause, batches))
}
