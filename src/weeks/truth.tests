// Plays generated weeks through the whole program, and tests that it finds what really happened.
import ../model { Flavors, Portion, StandIn, example, invent, open_week }
import ../report { report_for, strict, usual }
import ../tolerance { Tolerance }
import ./checks { Printed, allowance_of, check_bases_and_waste, check_table }
import ./making { Pick, Slip, Work, commit, honest_week, pick }
import ./reading { marked_in, rows_of, sentences_of }

test "an honest week has no gaps, whatever base it starts and ends with or writes off" (
  seed: u64,
  work: Work,
) {
  week = honest_week(each(example(), invent(seed, :mixed)), work)
  report = report_for(week, usual)
  check_bases_and_waste(report, week, usual)
  expect report.verdict == :agrees
  expect rows_of(report.ingredients).keys() == week.cookbook.ingredients()
  for item, numbers in rows_of(report.ingredients) {
    expect numbers == [week.used(item), week.used(item), 0]
  }
}

test "1% left in the tubs makes nothing short, whenever the base was made or bought" (
  seed: u64,
  work: Work,
) {
  cookbook = each(example(), invent(seed, :mixed))
  var week = open_week(cookbook, work.refrigerator), drawn = Map<Text, Int>()
  bought = each(0, 500_000)
  for base in cookbook.bases() { week.deliver(base, bought) }
  for (choice, portion) in work.batches {
    flavor = pick(cookbook.flavors(), choice)
    week.make(flavor, portion)
    week.write_down(flavor, portion)
    for item, grams in cookbook.recipes[flavor].parts {
      drawn.get_or_insert(item, 0) += grams * portion.hundredths / 100
    }
  }

  for item, grams in drawn { week.spill(item, grams / 100) }
  report = report_for(week, usual)
  check_bases_and_waste(report, week, usual)
  expect marked_in(report.ingredients).is_empty() and report.verdict is not none
}

test "a batch of base that nobody made is questioned, and charges nothing" (
  seed: u64,
  work: Work,
  choice: Pick,
) {
  cookbook = each(example(), invent(seed, :mixed))
  if cookbook.bases().is_empty() { return }
  var week = honest_week(cookbook, work)
  honest = report_for(week, strict)
  check_bases_and_waste(honest, week, strict)
  commit(:base_never_made(choice, each(Portion.whole, Portion.uneven, Portion.triple)), edit week)
  report = report_for(week, strict)
  check_bases_and_waste(report, week, strict)
  expect report.ingredients == honest.ingredients and report.verdict == :only_ingredients_agree
}

test "one slip is the best explanation, and leaves no more than rounding" (
  seed: u64,
  work: Work,
  a: Pick,
  b: Pick,
  portion: Portion,
) {
  (cookbook, size, tolerance) = each(
    (example(), Portion.whole, usual),
    (example(), portion, strict),
    (invent(seed, :with_pastes), portion, strict),
  )
  var week = honest_week(cookbook, work)
  first = pick(cookbook.flavors(), a)
  second = pick(cookbook.flavors(), b)
  amount = if size is :whole { "1 batch" } else { "{size.written} batches" }
  (slip, wording) = each(
    (Slip.unwritten(a, size), "{amount} of {first} made but not written down"),
    (Slip.miswritten(a, b, size), "{amount} of {first} written down as {second}"),
    (Slip.never_made(a, size), "{amount} of {first} written down but never made"),
  )
  if slip is :miswritten(_, _, _) and first == second { return }

  // A fraction of a batch is only proposed in a size that the book has.
  if slip is :unwritten(_, _) and size.hundredths % 100 != 0 {
    week.make(first, size)
    week.write_down(first, size)
  }

  commit(slip, edit week)
  report = report_for(week, tolerance)
  check_bases_and_waste(report, week, tolerance)
  best = report.best()
  expect best.starts_with("Best explanation\nA. {wording}\nIngredient")
  for _, numbers in rows_of(best) { expect numbers[2].abs() <= 1 }
}

test "in any workshop, a slip that plainly shows is explained at least as well as by the truth" (
  seed: u64,
  work: Work,
  a: Pick,
  b: Pick,
) {
  cookbook = invent(seed, each(Flavors.mixed, :nearly_alike))
  portion = each(Portion.whole, Portion.triple)
  slip = each(Slip.unwritten(a, portion), :miswritten(a, b, portion), :never_made(a, portion))
  tolerance = each(usual, strict, Tolerance { percent: 30, grams: 10 })

  // Rounding can hide a gram or two of a main ingredient, and then the rules forbid the truth.
  flavor = pick(cookbook.flavors(), a)
  if cookbook.main_ingredients(flavor).any(item => cookbook.grams_in(flavor, item) < 3.0) { return }

  var week = honest_week(cookbook, work)
  commit(slip, edit week)
  report = report_for(week, tolerance)
  check_bases_and_waste(report, week, tolerance)
  compared = rows_of(report.ingredients)
  if compared.all((item, row) => row[2].abs() <= 2 * allowance_of(item, row, week, tolerance)) {
    return
  }

  // The truth is one finding, and leaves up to a gram of each ingredient.
  expect report.best().starts_with("Best explanation")
  rows = check_table(report.best(), compared, week, tolerance)
  var truth = 1.0
  for row in rows { truth += 1.0 / F64(row.allowance) }
  expect Printed { sentences: sentences_of(report.best()), rows }.cost() <= truth + 1e-9
}

test "a substitution in a flavor or a base is the best explanation" (work: Work, portion: Portion) {
  (recipe, item, in_place_of) = each(
    ("Pistachio", "Almond paste", "Pistachio paste"),
    ("Ricotta", "Cream", "Ricotta"),
    ("White base", "Milk", "Cream"),
    ("Sugar syrup", "Sugar", "Dextrose"),
  )

  var week = honest_week(example(), work)
  week.make(recipe, portion, StandIn { item, in_place_of })
  week.write_down(recipe, portion)
  amount = if portion is :whole { "1 batch" } else { "{portion.written} batches" }
  report = report_for(week, strict)
  check_bases_and_waste(report, week, strict)
  best = report.best()
  expect best.starts_with(
    "Best explanation\nA. {amount} of {recipe} made with {item} in place of {in_place_of}\nIngr"
  )
  expect rows_of(best).map((_, numbers) => numbers[2]) == [0, 0]
}

// Another recipe may have the same ingredient in a weight that fits just as well.
test "in any workshop, one substitution is explained by one that names the same ingredients" (
  seed: u64,
  work: Work,
  choices: [Pick; 3],
  portion: Portion,
) {
  var week = honest_week(invent(seed, :with_pastes), work)
  commit(:substituted(choices[0], choices[1], choices[2], portion), edit week)
  report = report_for(week, strict)
  check_bases_and_waste(report, week, strict)
  gaps = rows_of(report.ingredients).map((item, numbers) => (item, numbers[2]))
  (item, short) = gaps.max_by(gap => gap.1) else panic("there are ingredients")
  (in_place_of, over) = gaps.min_by(gap => gap.1) else panic("there are ingredients")
  if min(short, -over) <= strict.grams { return }

  expect sentences_of(report.best()).map(sentence => sentence.story)
    == [:made_with(StandIn { item, in_place_of })]

  // The real slip leaves up to a gram of rounding in each of the two, and this fits no worse.
  expect rows_of(report.best()).values().sum(numbers => numbers[2].abs()) <= 2
}

test "base that's left in the machine is never best explained by blaming a flavor" (work: Work) {
  var week = honest_week(example(), work)
  drawn = week.recorded_grams("White base").to_int() else panic("it's small")
  week.throw_away("White base", drawn * each(3, 10, 40) / 100)
  report = report_for(week, usual)
  check_bases_and_waste(report, week, usual)
  best = report.explanations.first() else return
  expect sentences_of(best).all(sentence => sentence.story is :base_gone)
}

test "a lost base's amount allows for the findings that are added after it" {
  var week = open_week(example(), [0; model.max_bases])
  for flavor in week.cookbook.flavors() {
    week.make(flavor, :triple)
    week.write_down(flavor, :triple)
  }

  // Hazelnut takes more base than either of these, and at first that passes for lost base.
  for written in ["Lemon", "Ricotta"] {
    week.make("Hazelnut", :whole)
    week.write_down(written, :whole)
  }

  week.throw_away("White base", 194 * each(79, 179))
  report = report_for(week, usual)
  check_bases_and_waste(report, week, usual)
  best = report.best()
  expect sentences_of(best).size == 3
  for _, numbers in rows_of(best) { expect numbers[4].abs() <= 2 }
}
