// Base is rarely lost by the whole batch, so its amount is fitted to the gaps, in hundredths.
part of findings

// Returns the amounts of a lost base that `supports` allows. Each main ingredient has to give a
// gram and to show half, and some ingredient that's out has to call for it.
fn Evidence.supported_lost_amounts(self, base: Size, remainder: [Int]) -> List<Span> {
  profile = @bases[base]
  var first = 1, last = max_batches
  for at in profile.main {
    if @uses[at].gap() <= 0 { return [] }
    first = max(first, most_within(0, profile.milligrams[at]) + 1)
    last = min(last, most_within(2 * remainder[at], profile.milligrams[at]))
  }

  if profile.main.any(at => @is_out(at, remainder)) { return fit.span(first, last) }
  var spans = List<Span>()
  for at, milligrams in profile.milligrams {
    if milligrams == 0 or @uses[at].gap() <= 0 or not @is_out(at, remainder) { continue }
    plain = most_within(@allowances[at], milligrams) + 1
    spans.extend(fit.span(max(first, plain), min(last, most_within(2 * remainder[at], milligrams))))
  }

  spans
}

// Returns the amount of a lost base that fits best, if any is supported.
fn Evidence.best_lost_amount(self, base: Size, is_alone: Bool, remainder: [Int]) -> Batches? {
  spans = @supported_lost_amounts(base, remainder)
  if spans.is_empty() { return none }
  var ingredients = List<Ingredient>()
  for at, milligrams in @bases[base].milligrams {
    if milligrams == 0 { continue }
    ingredients.push(Ingredient { milligrams, grams: remainder[at], allowance: @allowances[at] })
  }

  // Beside other findings it's fitted many times, so it doesn't look far for what rounding gains.
  reach = if is_alone { fit.full_reach } else { one_batch }
  fit.best(ingredients, spans, reach)
}

// Returns the amounts of a lost base that are worth trying.
fn Evidence.lost_amounts_to_try(
  self,
  base: Size,
  is_alone: Bool,
  remainder: [Int],
) -> List<Batches> {
  best = @best_lost_amount(base, is_alone, remainder) else return []

  // The best fit may leave another finding too little to explain, where a usual size wouldn't.
  if is_alone { [best] } else { [best] + @sizes(:lost_base(base), remainder) }
}

// Returns a lost base in the amount that best fits `remainder`, which other findings have left.
pub fn Evidence.refit_lost_base(self, base: Size, remainder: [Int]) -> Finding? {
  claim if result is some(finding) {
    finding.cause == :lost_base(base) and @is_fair(finding.cause) and @is_as_described(finding)
  }

  batches = try @best_lost_amount(base, false, remainder)
  if @supports(:lost_base(base), batches, remainder) {
    @finding(:lost_base(base), batches)
  } else {
    none
  }
}
