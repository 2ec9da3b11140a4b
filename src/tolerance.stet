// How far a count may be from the book before that needs explaining.
import ./usage { BaseFlow, Use }
import ./workshop { Base }

pub type Percent = Int where 0 <= it <= 100
pub type Allowance = Int where 1 <= it <= 2_000_000_000_000  // in grams
pub type Precision = Int where 1 <= it <= 1_000_000_000      // in grams

// `percent` covers what sticks to the tubs, and `grams` covers the scales.
pub data Tolerance { percent: Percent, grams: Precision }

// Whether a gap of this many grams is within the precision, or within the share of any amount.
spec fn Tolerance.is_ordinary(self, use: Use, gap: Int) -> Bool {
  gap <= @grams
    or gap * 100 <= (use.counted - use.written_off).abs() * @percent
    or gap * 100 <= (use.recorded - use.written_off).abs() * @percent
    or gap * 100 <= use.in_flavors * @percent
}

// Whether this is the largest gap that's ordinary.
pub spec fn Tolerance.allows(self, use: Use, allowance: Int) -> Bool {
  @is_ordinary(use, allowance) and not @is_ordinary(use, allowance + 1)
}

pub fn Tolerance.allowance(self, use: Use) -> Allowance {
  claim @allows(use, result)

  // Write-offs are taken off both, so that they can't loosen the count.
  counted = use.counted - use.written_off
  recorded = use.recorded - use.written_off
  largest = max(max(counted.abs(), recorded.abs()), use.in_flavors)
  max(@grams, largest * @percent / 100)
}

// What the count says of an ingredient: more of it is gone than expected, less, or about as much.
pub type Standing = short | over | ordinary

// `grams` is a gap, or what an explanation leaves of one.
pub fn standing_of(grams: Int, allowance: Allowance) -> Standing {
  if grams > allowance { :short } else if grams < -allowance { :over } else { :ordinary }
}

// Writing off can't loosen the count: the allowance is the same as with those grams still in stock.
pub proof fn waste_loosens_nothing(tolerance: Tolerance, logged: Use, in_stock: Use) {
  require in_stock.written_off == 0 and in_stock.in_flavors == logged.in_flavors
  require in_stock.counted + logged.written_off == logged.counted
  require in_stock.gap() == logged.gap()

  claim tolerance.allowance(logged) == tolerance.allowance(in_stock)
}

// Returns how many more grams of a base the book has than were made, or none if that's ordinary.
// The book's lines for bases charge nothing, so no limit keeps their total within an Int.
pub fn Tolerance.unmade(self, base: Base, flow: BaseFlow) -> i128? {
  in_book = base.weight_of(base.recipe.written())
  excess = in_book - max(flow.made, 0)
  if 2 * excess > base.batch_yield and excess * 100 > in_book * @percent { excess } else { none }
}

test "the allowance is a share of the largest amount, but never less than the scales can show" {
  tolerance = Tolerance { percent: 2, grams: 10 }
  expect tolerance.allowance(Use { counted: 5000, recorded: 4000, in_flavors: 4000 }) == 100
  expect tolerance.allowance(Use { counted: 0, recorded: -4000, in_flavors: 0 }) == 80
  expect tolerance.allowance(Use { counted: 0, recorded: -720, in_flavors: 36_049 }) == 720
  expect tolerance.allowance(Use { counted: 40, recorded: 40, in_flavors: 40 }) == 10
}

test "what's written off is left out of the allowance" {
  use = Use { counted: 5060, recorded: 4500, in_flavors: 1000, written_off: 3500 }
  expect Tolerance { percent: 2, grams: 10 }.allowance(use) == 31
}

test standing_of {
  11, 10  => :short
  10, 10  => :ordinary
  0, 10   => :ordinary
  -10, 10 => :ordinary
  -11, 10 => :over
}
