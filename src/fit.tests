fn ingredient(grams_in_batch: Int, grams: Int, allowance: Allowance) -> Ingredient {
  Ingredient { milligrams: grams_in_batch * 1000, grams, allowance }
}

const any_amount = Span { first: 1, last: 100_000_000 }

test "the ingredient that a batch moves by more allowances has its way" {
  expect best([ingredient(8000, 3600, 216), ingredient(2000, 1150, 59)], [any_amount], full_reach)
    == 45
  expect best([ingredient(8000, 3600, 216), ingredient(2000, 1150, 50)], [any_amount], full_reach)
    == 57
}

test "of amounts that fit equally well, the smallest is chosen, however many there are" {
  allowance = each(1..=50)
  ingredients = [ingredient(9000, 900, 3 * allowance), ingredient(3000, 6000, allowance)]
  expect best(ingredients, [any_amount], full_reach) == 10
}

test "nor does a tie over a million batches take a million batches' work" {
  expect best([ingredient(1, 7, 10), ingredient(1, 1_000_000, 10)], [any_amount], full_reach) == 651
}

// An ingredient may be so light that a hundredth of a batch takes less than a gram of it.
type Light = Int where 1 <= it <= 300_000
type Few = Int where 1 <= it <= 6
type Amount = Int where 1 <= it <= 300
type Drawn = List<(Light, Amount, Few)> where 1 <= it.size <= 4
type Ends = List<(Amount, Amount)> where it.size <= 3

test "the amount is the one that trying them all in whole numbers finds" (
  drawn: Drawn,
  ends: Ends,
) {
  // With ingredients of one weight, many amounts tie or differ only by rounding.
  (is_even, scale) = (each(false, true), each(1, 30))
  ingredients = drawn.map(((milligrams, grams, allowance)) => Ingredient {
    milligrams: scale * if is_even { drawn[0].0 } else { milligrams },
    grams: grams - 20,
    allowance: if is_even { drawn[0].2 } else { allowance },
  })

  spans = ends.map(((a, b)) => Span { first: min(a, b), last: max(a, b) })
  allowed = List
    .filled_by(300, at => Batches(at + 1))
    .filter(batches => spans.any(span => span.first <= batches <= span.last))

  // Every allowance divides 60.
  expect best(ingredients, spans, full_reach)
    == allowed.min_by(batches => ingredients.sum(ingredient => {
      taken = ingredient.milligrams.mul_div(batches, 100_000, :half_even) else panic("it's small")
      (ingredient.grams - taken).abs() * 60 / ingredient.allowance
    }))
}

test "one hundredth more than the most takes too much" (grams: i16, drawn: Light) {
  milligrams = each(Int(drawn), 50_000)
  most = most_within(grams, milligrams)
  expect milligrams.mul_div(most, 100_000, :half_even) is some(taken) and taken <= grams
  expect milligrams.mul_div(most + 1, 100_000, :half_even) is some(more) and more > grams
}
