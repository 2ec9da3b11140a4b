// Finds how many hundredths of a batch leave the least of a count unexplained.
//
// If grams weren't rounded, the misfit would fall until a weighted median and then rise. Rounding
// can favor an amount beside that, so those that it could favor are all tried.
import ./amounts { Batches, one_batch }
import ./tolerance { Allowance }

// An ingredient of which a batch has `milligrams`, and of which `grams` are left to explain.
pub data Ingredient { milligrams: Int, grams: Int, allowance: Allowance } where milligrams > 0

// The amounts from `first` to `last`.
pub data Span { first: Batches, last: Batches } where first <= last

// Returns the span of the amounts between these two, if there are any.
pub fn span(first: Int, last: Int) -> List<Span> {
  if first <= last { [Span { first, last }] } else { [] }
}

// Milligrams in a batch times hundredths of a batch come to this for each gram.
const per_gram = 1000 * one_batch

// Rounding to the even gram repeats after this many hundredths, so the best amount is never
// further than that from the median.
pub const full_reach = 2 * per_gram

// Sums that differ by less than this share of themselves are equal but for floating point.
const tie = 1e-13

// Returns the most hundredths of a batch that take no more than `grams`, to the nearest gram.
pub fn most_within(grams: Int, milligrams: Int) -> Int {
  require milligrams > 0

  // Half a gram more is rounded down only to an even number.
  (grams * per_gram + per_gram / 2 - grams.floor_mod(2)).floor_div(milligrams)
}

// Returns the remainders in allowances, as the search ranks them.
fn misfit(ingredients: [Ingredient], batches: Batches) -> F64 {
  ingredients.sum(ingredient => {
    taken = ingredient.milligrams.mul_div(batches, per_gram, :half_even)
      else panic("a span fits the gaps")
    F64((ingredient.grams - taken).abs()) / F64(ingredient.allowance)
  })
}

// Returns the least that the misfit could be, if every rounding were in its favor.
fn least_misfit(ingredients: [Ingredient], batches: Batches) -> F64 {
  ingredients.sum(ingredient => {
    unrounded = (ingredient.grams * per_gram - ingredient.milligrams * batches).abs()
    F64(unrounded - per_gram / 2) / F64(ingredient.allowance * per_gram)
  })
}

fn Ingredient.weight(self) -> F64 { F64(@milligrams) / F64(@allowance) }

// Returns the fewest hundredths of a batch that take all of this ingredient's grams.
fn Ingredient.enough(self) -> Int { (@grams * per_gram).ceil_div(@milligrams) }

// Returns the fewest hundredths of a batch beyond which more would fit no better, unrounded.
fn median(ingredients: [Ingredient]) -> Int {
  half = ingredients.sum(ingredient => ingredient.weight()) / 2.0
  var passed = 0.0
  for ingredient in ingredients.sorted_by(ingredient => ingredient.enough()) {
    passed += ingredient.weight()
    if passed >= half * (1.0 - tie) { return ingredient.enough() }
  }

  panic("a batch has an ingredient, and all of them weigh more than half of them")
}

// Returns the amounts in a span that may fit best, up to `reach` on either side of the median.
fn contenders(ingredients: [Ingredient], span: Span, reach: Size) -> Span {
  start = median(ingredients).clamp(span.first, span.last)
  to_beat = misfit(ingredients, start) * (1.0 + tie)
  var first = start, last = start
  while first > max(span.first, start - reach) and least_misfit(ingredients, first - 1) <= to_beat {
    first -= 1
  }

  while last < min(span.last, start + reach) and least_misfit(ingredients, last + 1) <= to_beat {
    last += 1
  }

  Span { first, last }
}

// Returns the amount in these spans that fits best, the smaller on a tie.
pub fn best(ingredients: [Ingredient], spans: [Span], reach: Size) -> Batches? {
  var chosen: Batches? = none, least = F64.infinity()

  // An amount that's tried after a larger one has been tried before, so a tie keeps the smaller.
  for span in spans
      .map(span => contenders(ingredients, span, reach))
      .sorted_by(span => span.first) {
    for batches in span.first..=span.last {
      cost = misfit(ingredients, batches)
      if cost < least * (1.0 - tie) {
        chosen = batches
        least = cost
      }
    }
  }

  chosen
}
