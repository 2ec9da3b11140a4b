// The things that may have happened, and the rules for when one of them may be proposed.
part findings/specification

import ./amounts { Batches, Weight, max_batches, one_batch }
import ./fit { Part, Span, most_within }
import ./profiles { Profile, are_profiles_of, profiles_of }
import ./tolerance { Allowance, Tolerance }
import ./usage { Grams, Usage, Use, billion }
import ./workshop { Workshop }

// A recipe is a position in `profiles`, and an ingredient is a position in the next two lists.
pub data Evidence {
  profiles: List<Profile>,
  uses: List<Use>,
  allowances: List<Allowance>,
  unmade: List<i128?>,  // for each of the workshop's bases, the grams that only the book has
}

pub fn gather(shop: Workshop, usage: Usage, tolerance: Tolerance) -> Evidence {
  claim if succeeds { result.uses == usage.ingredients }
  claim if succeeds { are_profiles_of(result.profiles, shop, usage) }
  claim if succeeds {
    result.allowances.size == result.uses.size
      and every at, use in result.uses { tolerance.allows(use, result.allowances[at]) }
  }

  Evidence {
    profiles: profiles_of(shop, usage),
    uses: usage.ingredients,
    allowances: usage.ingredients.map(use => tolerance.allowance(use)),
    unmade: List.filled_by(
      shop.bases.size,
      at => tolerance.unmade(shop.bases[at], usage.bases[at]),
    ),
  }
}

pub type Cause =
  | unwritten(recipe: Size)
  | wrong_flavor(written: Size, made: Size)
  | never_made(flavor: Size)
  | substitution(Swap)

// In one recipe, `stand_in` took the place of `left_out`, gram for gram.
pub data Swap { recipe: Size, left_out: Size, stand_in: Size, grams: Weight }

// Returns the recipe whose recorded batches this cause adds to or corrects.
pub fn Cause.recipe(self) -> Size {
  match self {
    :unwritten(recipe) | :wrong_flavor(recipe, _) | :never_made(recipe) => recipe
    :substitution(swap) => swap.recipe
  }
}

// Whether this cause is that a base or a syrup is gone, but not into any written flavor.
pub fn Evidence.is_lost_base(self, cause: Cause) -> Bool {
  cause is :unwritten(recipe) and @profiles[recipe].is_base
}

// `grams` is how much of each ingredient's use this would explain.
pub data Finding { cause: Cause, batches: Batches, grams: List<Grams> }

// Any two ingredients could be swapped, so this needs one to be plainly over and one plainly short.
fn Evidence.swaps(self) -> List<Swap> {
  claim every swap in result { @is_possible(:substitution(swap)) }

  var short = List<Size>(), swaps = List<Swap>()
  for at, use in @uses {
    if use.gap() > @allowances[at] { short.push(at) }
  }

  prove every at in short { at < @uses.size and @uses[at].counted > @uses[at].recorded }
  for recipe, profile in @profiles {
    for left_out, grams in profile.named {
      if profile.recorded == 0 or @uses[left_out].gap() >= -@allowances[left_out] { continue }
      for stand_in in short { swaps.push(Swap { recipe, left_out, stand_in, grams }) }
    }
  }

  swaps
}

// Among causes that fit equally well, the one that's earlier here is printed first.
pub fn Evidence.causes(self) -> List<Cause> {
  claim every cause in result { @is_possible(cause) }

  var causes = List.filled_by(@profiles.size, recipe => Cause.unwritten(recipe))
  for written, profile in @profiles {
    if profile.is_base or profile.recorded == 0 { continue }
    for made, other in @profiles {
      if made != written and not other.is_base { causes.push(:wrong_flavor(written, made)) }
    }

    causes.push(:never_made(written))
  }

  causes + @swaps().map(swap => Cause.substitution(swap))
}

// Returns the milligrams by which one batch of this cause changes an ingredient's use.
fn Evidence.change(self, cause: Cause, ingredient: Size) -> Int {
  claim if @is_possible(cause) {
    result == @really_took(cause, ingredient) - @was_charged(cause, ingredient)
  }

  match cause {
    :unwritten(recipe) => @profiles[recipe].milligrams[ingredient]
    :wrong_flavor(written, made) => {
      @profiles[made].milligrams[ingredient] - @profiles[written].milligrams[ingredient]
    }
    :never_made(flavor) => -@profiles[flavor].milligrams[ingredient]
    :substitution(swap) if ingredient == swap.stand_in => swap.grams * 1000
    :substitution(swap) if ingredient == swap.left_out => -swap.grams * 1000
    :substitution(_) => 0
  }
}

// Returns the main ingredients that only one of two flavors has, or all of them if there's none.
// One that they share, such as sugar, is easily hidden by some other mistake in the same week.
fn telling_apart(a: Profile, b: Profile) -> List<Size> {
  main = a.main + b.main
  unshared = main.filter(at => a.milligrams[at] == 0 or b.milligrams[at] == 0)
  if unshared.is_empty() { main } else { unshared }
}

// Returns the ingredients whose gaps would give this cause away.
fn Evidence.telltales(self, cause: Cause) -> List<Size> {
  match cause {
    :unwritten(recipe) | :never_made(recipe) => @profiles[recipe].main
    :wrong_flavor(written, made) => telling_apart(@profiles[written], @profiles[made])
    :substitution(swap) => [swap.left_out, swap.stand_in]
  }
}

// Returns none if it's more than any gap can be.
fn Evidence.grams_for(self, cause: Cause, batches: Batches, ingredient: Size) -> Grams? {
  claim if @is_possible(cause) and result is some(grams) {
    @comes_to(cause, batches, ingredient, grams)
  }

  Grams.of(try @change(cause, ingredient).mul_div(batches, one_batch * 1000, :half_even))
}

// Whether a gap goes the way of a change, and is at least half of it.
fn shows(gap: Int, grams: Int) -> Bool {
  (grams > 0 and 2 * gap >= grams) or (grams < 0 and 2 * gap <= grams)
}

// Whether an ingredient's gap is beyond its allowance, both in the count and in `remainder`.
fn Evidence.is_out(self, ingredient: Size, remainder: [Int]) -> Bool {
  min(@uses[ingredient].gap().abs(), remainder[ingredient].abs()) > @allowances[ingredient]
}

// Whether any ingredient is out in a way that this much of the cause plainly accounts for. In a
// busy week, or between two similar flavors, only a light flavoring may be.
fn Evidence.is_called_for(self, cause: Cause, batches: Batches, remainder: [Int]) -> Bool {
  claim if result { @needs_explaining() }

  for at, use in @uses {
    if not @is_out(at, remainder) { continue }
    grams = @grams_for(cause, batches, at) else return false
    is_plain = grams.abs() > @allowances[at] and use.gap().sign() == grams.sign()
    if is_plain and shows(remainder[at], grams) { return true }
  }

  false
}

// Whether every telltale shows this much of the cause in `remainder`, which is what the
// explanation's other findings leave, and its gap in the count itself goes the same way. One
// ingredient has to be beyond its allowance too, or both telltales for a substitution.
pub fn Evidence.supports(self, cause: Cause, batches: Batches, remainder: [Int]) -> Bool {
  claim if result { @is_fair(cause) }
  claim if result and @is_possible(cause) { @is_borne_out(cause) }

  var is_needed = false
  telltales = @telltales(cause)
  for done, at in telltales {
    invariant if @is_possible(cause) and cause is :substitution(swap) {
      (done < 1 or (@is_over(swap.left_out) and @is_beyond_allowance(swap.left_out)))
        and (done < 2 or (@is_short(swap.stand_in) and @is_beyond_allowance(swap.stand_in)))
    }

    grams = @grams_for(cause, batches, at) else return false

    // Two flavors may take nearly the same milk, and the count can't show so small a difference.
    if cause is :wrong_flavor(_, _) and grams.abs() <= @allowances[at] { continue }

    gap = @uses[at].gap()
    if gap.sign() != grams.sign() or not shows(remainder[at], grams) { return false }
    if @is_out(at, remainder) {
      is_needed = true
    } else if cause is :substitution(_) {
      return false
    }
  }

  prove if cause is :unwritten(recipe) {
    every at in @profiles[recipe].main { @is_short(at) }
  }

  prove if cause is :never_made(flavor) {
    every at in @profiles[flavor].main { @is_over(at) }
  }

  is_needed or @is_called_for(cause, batches, remainder)
}

// Whether a flavor names this ingredient itself, or names a syrup that has it, or gets it from a
// base and no other flavor does.
fn Evidence.is_own(self, flavor: Size, ingredient: Size) -> Bool {
  @profiles[flavor].named.has(ingredient)
    or @profiles[flavor].syrups.any(syrup => @profiles[syrup].milligrams[ingredient] > 0)
    or every recipe, profile in @profiles {
      profile.is_base or (profile.milligrams[ingredient] > 0) == (recipe == flavor)
    }
}

// Whether this ingredient would tell the cause's flavor from others, be it a main one or not.
fn Evidence.is_flavoring(self, cause: Cause, ingredient: Size) -> Bool {
  match cause {
    :unwritten(recipe) if @profiles[recipe].is_base => false
    :unwritten(flavor) | :never_made(flavor) => @is_own(flavor, ingredient)
    :wrong_flavor(written, made) => {
      (@is_own(written, ingredient) and @profiles[made].milligrams[ingredient] == 0)
        or (@is_own(made, ingredient) and @profiles[written].milligrams[ingredient] == 0)
    }
    :substitution(_) => false
  }
}

// Whether a flavoring plainly didn't move as this finding says. `remainder` is what the
// explanation's other findings leave. A pinch that the count can't show refutes nothing.
pub fn Evidence.refutes(self, finding: Finding, remainder: [Int]) -> Bool {
  any at, grams in finding.grams {
    is_plain = min(grams.abs(), (remainder[at] - grams).abs()) > @allowances[at]
    is_plain and not shows(remainder[at], grams) and @is_flavoring(finding.cause, at)
  }
}

// Whether the cause has this many batches to correct, which `earlier` haven't corrected already.
fn Evidence.has_room(self, cause: Cause, batches: Batches, earlier: [Finding]) -> Bool {
  claim if result and @is_within_book(earlier) {
    every finding: Finding {
      if finding.cause == cause and finding.batches == batches {
        @is_within_book(earlier + [finding])
      }
    }
  }

  if cause is :unwritten(_) { return true }
  recipe = cause.recipe()
  taken = earlier.sum(finding => {
    if finding.cause is :unwritten(_) or finding.cause.recipe() != recipe {
      0
    } else {
      Int(finding.batches)
    }
  })

  taken + batches <= @profiles[recipe].recorded
}

// Returns the billionths of a batch of a base that have to be made for one batch of a recipe.
fn Evidence.base_in(self, recipe: Size, base: Size) -> Int {
  if recipe == base { billion } else { @profiles[recipe].bases.get(base) else 0 }
}

// Returns the billionths of a batch by which one batch of this cause changes the base that's made.
fn Evidence.base_change(self, cause: Cause, base: Size) -> Int {
  match cause {
    :unwritten(recipe) => @base_in(recipe, base)
    :wrong_flavor(written, made) => @base_in(made, base) - @base_in(written, base)
    :never_made(flavor) => -@base_in(flavor, base)
    :substitution(_) => 0
  }
}

// Whether the batches of a base that had a substitute would still have been made, if all of these
// findings were true. What they add or take away is rounded up to a hundredth of a batch.
pub fn Evidence.has_base_for(self, findings: [Finding]) -> Bool {
  substitutions = findings.filter(finding => finding.cause is :substitution(_))
  substitutions.all(finding => {
    base = finding.cause.recipe()
    if not @profiles[base].is_base { return true }
    substituted = substitutions.sum(other => {
      if other.cause.recipe() == base { Int(other.batches) } else { 0 }
    })

    change = findings.sum(other => i128(@base_change(other.cause, base)) * other.batches)
    substituted <= @profiles[base].recorded + (change.div_round(billion, :ceiling) else never)
  })
}

// Returns the numbers of batches that are worth trying: the sizes that the workshop makes, and the
// whole numbers on either side of the gap of each telltale, and of each ingredient that's out.
fn Evidence.sizes(self, cause: Cause, remainder: [Int]) -> List<Batches> {
  profile = @profiles[cause.recipe()]
  var sizes = profile.recipe.entries.map(entry => Int(entry.batches)) + [one_batch]
  if cause is not :unwritten(_) { sizes.push(profile.recorded) }
  var gauges = @telltales(cause)
  for at in 0..@uses.size {
    if @is_out(at, remainder) { gauges.push(at) }
  }

  for at in gauges {
    milligrams = @change(cause, at)
    if milligrams == 0 { continue }
    whole = remainder[at] * 1000 / milligrams
    sizes.extend([whole * one_batch, (whole + 1) * one_batch])
  }

  sizes.sort()
  sizes.dedup()
  sizes.filter_map(size => Batches.of(size))
}

// Returns the amounts of a lost base that `supports` allows. Each main ingredient has to give a
// gram and to show half, and some ingredient that's out has to call for it.
fn Evidence.lost_spans(self, base: Size, remainder: [Int]) -> List<Span> {
  profile = @profiles[base]
  var first = 1, last = max_batches
  for at in profile.main {
    if @uses[at].gap() <= 0 { return [] }
    first = max(first, most_within(0, profile.milligrams[at]) + 1)
    last = min(last, most_within(2 * remainder[at], profile.milligrams[at]))
  }

  if profile.main.any(at => @is_out(at, remainder)) { return fit.span(first, last) }
  var spans = List<Span>()
  for at, milligrams in profile.milligrams {
    if milligrams == 0 or @uses[at].gap() <= 0 or not @is_out(at, remainder) { continue }
    plain = most_within(@allowances[at], milligrams) + 1
    spans.extend(fit.span(max(first, plain), min(last, most_within(2 * remainder[at], milligrams))))
  }

  spans
}

// Returns the amount of a lost base that fits best, if any is supported.
fn Evidence.lost_size(self, base: Size, is_alone: Bool, remainder: [Int]) -> Batches? {
  spans = @lost_spans(base, remainder)
  if spans.is_empty() { return none }
  var parts = List<Part>()
  for at, milligrams in @profiles[base].milligrams {
    if milligrams == 0 { continue }
    parts.push(Part { milligrams, grams: remainder[at], allowance: @allowances[at] })
  }

  // Beside other findings it's fitted many times, so it doesn't look far for what rounding gains.
  reach = if is_alone { fit.full_reach } else { one_batch }
  fit.best(parts, spans, reach)
}

// Returns the amounts of a lost base that are worth trying.
fn Evidence.lost_sizes(self, base: Size, is_alone: Bool, remainder: [Int]) -> List<Batches> {
  best = @lost_size(base, is_alone, remainder) else return []

  // The best fit may leave another finding too little to explain, where a usual size wouldn't.
  if is_alone { [best] } else { [best] + @sizes(:unwritten(base), remainder) }
}

fn Evidence.finding(self, cause: Cause, batches: Batches) -> Finding? {
  claim if result is some(finding) { finding.cause == cause and finding.batches == batches }
  claim if result is some(finding) and @is_possible(cause) { @is_as_described(finding) }

  var grams = List<Grams>()
  for at in 0..@uses.size { grams.push(try @grams_for(cause, batches, at)) }
  Finding { cause, batches, grams }
}

// Returns the amounts of this cause that may be added to `earlier`, which have left `remainder`.
pub fn Evidence.propose(self, cause: Cause, earlier: [Finding], remainder: [Int]) -> List<Finding> {
  claim every finding in result { @is_fair(finding.cause) }
  claim if @is_possible(cause) {
    every finding in result { @is_as_described(finding) and @is_borne_out(finding.cause) }
  }

  claim every finding in result {
    if @is_within_book(earlier) { @is_within_book(earlier + [finding]) }
  }

  sizes = if @is_lost_base(cause) {
    @lost_sizes(cause.recipe(), earlier.is_empty(), remainder)
  } else {
    @sizes(cause, remainder)
  }

  sizes
    .filter(batches => @has_room(cause, batches, earlier) and @supports(cause, batches, remainder))
    .filter_map(batches => @finding(cause, batches))
}

// Returns a lost base in the amount that best fits `remainder`, which other findings have left.
pub fn Evidence.fit_lost(self, base: Size, remainder: [Int]) -> Finding? {
  claim if result is some(finding) {
    finding.cause == :unwritten(base) and @is_fair(finding.cause) and @is_as_described(finding)
  }

  batches = try @lost_size(base, false, remainder)
  if @supports(:unwritten(base), batches, remainder) {
    @finding(:unwritten(base), batches)
  } else {
    none
  }
}
