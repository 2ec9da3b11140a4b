// These tests play a week in the model's workshop, and read the report as it's printed.
import random
import ./amounts { Batches, Weight }
import ./model { Flavors, Portion, StandIn, Week, example, invent, open_week }
import ./period { Period }
import ./tolerance { Tolerance }
import ./weeks/checks {
  Printed, allowance_of, check_bases_and_waste, check_batches, check_could_have_happened,
  check_finding, check_lost_base, check_not_refuted, check_ranking, check_table,
}
import ./weeks/making { Pick, Running, Slip, Slips, Work, commit, day, honest_week, pick, run_on }
import ./weeks/reading { Report, marked_in, read_report, rows_of, sentences_of, without_uses }

const usual = Tolerance { percent: 2, grams: 10 }

// With this, a small slip shows even in a busy week.
const strict = Tolerance { percent: 0, grams: 10 }

fn shop_of(week: Week) -> Workshop {
  workshop.read(week.cookbook.text, week.book_csv(), week.stock_csv(), week.waste_csv())
}

// Does all that main does, once the files have been read.
fn print_report(shop: Workshop, tolerance: Tolerance, top: Int = 5) -> Text {
  compared = usage.compare(shop)
  evidence = findings.gather(shop, compared, tolerance)
  write(shop, compared, tolerance, evidence, search.explain(evidence), top)
}

fn report_for(week: Week, tolerance: Tolerance) -> Report {
  read_report(print_report(shop_of(week), tolerance))
}

test "an honest week has no gaps, whatever base it starts and ends with or writes off" (
  seed: u64,
  work: Work,
) {
  week = honest_week(each(example(), invent(seed, :mixed)), work)
  report = report_for(week, usual)
  check_bases_and_waste(report, week, usual)
  expect report.verdict == :agrees
  expect rows_of(report.ingredients).keys() == week.cookbook.ingredients()
  for item, numbers in rows_of(report.ingredients) {
    expect numbers == [week.used(item), week.used(item), 0]
  }
}

test "a batch of base that nobody made is questioned, and charges nothing" (
  seed: u64,
  work: Work,
  choice: Pick,
) {
  cookbook = each(example(), invent(seed, :mixed))
  if cookbook.bases().is_empty() { return }
  var week = honest_week(cookbook, work)
  honest = report_for(week, strict)
  check_bases_and_waste(honest, week, strict)
  commit(:base_never_made(choice, each(Portion.whole, Portion.uneven, Portion.triple)), edit week)
  report = report_for(week, strict)
  check_bases_and_waste(report, week, strict)
  expect report.ingredients == honest.ingredients and report.verdict == :only_ingredients_agree
}

test "1% left in the tubs makes nothing short, whenever the base was made or bought" (
  seed: u64,
  work: Work,
) {
  cookbook = each(example(), invent(seed, :mixed))
  var week = open_week(cookbook, work.refrigerator), drawn = Map<Text, Int>()
  bought = each(0, 500_000)
  for base in cookbook.bases() { week.deliver(base, bought) }
  for (choice, portion) in work.batches {
    flavor = pick(cookbook.flavors(), choice)
    week.make(flavor, portion)
    week.write_down(flavor, portion)
    for item, grams in cookbook.recipes[flavor].parts {
      drawn.get_or_insert(item, 0) += grams * portion.hundredths / 100
    }
  }

  for item, grams in drawn { week.spill(item, grams / 100) }
  report = report_for(week, usual)
  check_bases_and_waste(report, week, usual)
  expect marked_in(report.ingredients).is_empty() and report.verdict is not none
}

test "one slip is the best explanation, and leaves no more than rounding" (
  seed: u64,
  work: Work,
  a: Pick,
  b: Pick,
  portion: Portion,
) {
  (cookbook, size, tolerance) = each(
    (example(), Portion.whole, usual),
    (example(), portion, strict),
    (invent(seed, :with_pastes), portion, strict),
  )
  var week = honest_week(cookbook, work)
  first = pick(cookbook.flavors(), a)
  second = pick(cookbook.flavors(), b)
  amount = if size is :whole { "1 batch" } else { "{size.written} batches" }
  (slip, wording) = each(
    (Slip.unwritten(a, size), "{amount} of {first} made but not written down"),
    (Slip.miswritten(a, b, size), "{amount} of {first} written down as {second}"),
    (Slip.never_made(a, size), "{amount} of {first} written down but never made"),
  )
  if slip is :miswritten(_, _, _) and first == second { return }

  // A fraction of a batch is only proposed in a size that the book has.
  if slip is :unwritten(_, _) and size.hundredths % 100 != 0 {
    week.make(first, size)
    week.write_down(first, size)
  }

  commit(slip, edit week)
  report = report_for(week, tolerance)
  check_bases_and_waste(report, week, tolerance)
  best = report.best()
  expect best.starts_with("Best explanation\nA. {wording}\nIngredient")
  for _, numbers in rows_of(best) { expect numbers[2].abs() <= 1 }
}

test "base that's left in the machine is never best explained by blaming a flavor" (work: Work) {
  var week = honest_week(example(), work)
  drawn = week.recorded_grams("White base").to_int() else panic("it's small")
  week.throw_away("White base", drawn * each(3, 10, 40) / 100)
  report = report_for(week, usual)
  check_bases_and_waste(report, week, usual)
  best = report.explanations.first() else return
  expect sentences_of(best).all(sentence => sentence.story is :base_gone)
}

test "a lost base's amount allows for the findings that are added after it" {
  var week = open_week(example(), [0; model.max_bases])
  for flavor in week.cookbook.flavors() {
    week.make(flavor, :triple)
    week.write_down(flavor, :triple)
  }

  // Hazelnut takes more base than either of these, and at first that passes for lost base.
  for written in ["Lemon", "Ricotta"] {
    week.make("Hazelnut", :whole)
    week.write_down(written, :whole)
  }

  week.throw_away("White base", 194 * each(79, 179))
  report = report_for(week, usual)
  check_bases_and_waste(report, week, usual)
  best = report.best()
  expect sentences_of(best).size == 3
  for _, numbers in rows_of(best) { expect numbers[4].abs() <= 2 }
}

test "a substitution in a flavor or a base is the best explanation" (work: Work, portion: Portion) {
  (recipe, item, in_place_of) = each(
    ("Pistachio", "Almond paste", "Pistachio paste"),
    ("Ricotta", "Cream", "Ricotta"),
    ("White base", "Milk", "Cream"),
    ("Sugar syrup", "Sugar", "Dextrose"),
  )

  var week = honest_week(example(), work)
  week.make(recipe, portion, StandIn { item, in_place_of })
  week.write_down(recipe, portion)
  amount = if portion is :whole { "1 batch" } else { "{portion.written} batches" }
  report = report_for(week, strict)
  check_bases_and_waste(report, week, strict)
  best = report.best()
  expect best.starts_with(
    "Best explanation\nA. {amount} of {recipe} made with {item} in place of {in_place_of}\nIngr"
  )
  expect rows_of(best).map((_, numbers) => numbers[2]) == [0, 0]
}

// Another recipe may have the same ingredient in a weight that fits just as well.
test "in any workshop, one substitution is explained by one that names the same ingredients" (
  seed: u64,
  work: Work,
  choices: [Pick; 3],
  portion: Portion,
) {
  var week = honest_week(invent(seed, :with_pastes), work)
  commit(:substituted(choices[0], choices[1], choices[2], portion), edit week)
  report = report_for(week, strict)
  check_bases_and_waste(report, week, strict)
  gaps = rows_of(report.ingredients).map((item, numbers) => (item, numbers[2]))
  (item, short) = gaps.max_by(gap => gap.1) else panic("there are ingredients")
  (in_place_of, over) = gaps.min_by(gap => gap.1) else panic("there are ingredients")
  if min(short, -over) <= strict.grams { return }

  expect sentences_of(report.best()).map(sentence => sentence.story)
    == [:made_with(StandIn { item, in_place_of })]

  // The real slip leaves up to a gram of rounding in each of the two, and this fits no worse.
  expect rows_of(report.best()).values().sum(numbers => numbers[2].abs()) <= 2
}

test "whatever went wrong, the printed explanations keep the rules" (
  seed: u64,
  work: Work,
  slips: Slips,
) {
  cookbook = each(example(), invent(seed, :mixed), invent(seed, :nearly_alike))
  var week = honest_week(cookbook, work)
  for slip in slips { commit(slip, edit week) }
  tolerance = each(usual, strict)
  report = report_for(week, tolerance)
  check_bases_and_waste(report, week, tolerance)

  compared = rows_of(report.ingredients)
  expect compared.keys() == week.cookbook.ingredients()
  for item, numbers in compared {
    expect numbers[0] == week.used(item) and numbers[2] == numbers[0] - numbers[1]
    expect (F64(numbers[1]) - week.recorded_grams(item)).abs() <= 0.501
  }

  // Just the gaps beyond their allowances are marked, and nothing is proposed if there are none.
  beyond = compared.keys().filter(item => {
    compared[item][2].abs() > allowance_of(item, compared[item], week, tolerance)
  })

  expect marked_in(report.ingredients) == beyond
  is_in_order = report.verdict is some(:agrees | :only_ingredients_agree)
  expect is_in_order == beyond.is_empty()

  var explanations = List<Printed>()
  for section in report.explanations {
    sentences = sentences_of(section)
    expect 1 <= sentences.size <= 3
    rows = check_table(section, compared, week, tolerance)
    for position, sentence in sentences {
      check_finding(sentence, position, rows, week.cookbook)
      check_not_refuted(sentence, position, rows, week.cookbook)
    }

    check_batches(sentences, week)
    check_lost_base(sentences, week.cookbook)
    check_could_have_happened(sentences, week)
    explanations.push(Printed { sentences, rows })
  }

  check_ranking(explanations)
}

test "gaps, allowances and findings are as if what's written off were still in stock" (
  seed: u64,
  work: Work,
  slips: Slips,
) {
  var week = honest_week(each(example(), invent(seed, :mixed)), work)
  for slip in slips { commit(slip, edit week) }
  logged = report_for(week, usual)
  check_bases_and_waste(logged, week, usual)
  restocked = week.with_waste_in_stock()
  in_stock = report_for(restocked, usual)
  check_bases_and_waste(in_stock, restocked, usual)

  // The questions about deliveries come after the table, and go by the count itself.
  rows = 1 + week.cookbook.ingredients().size
  expect without_uses(logged.ingredients)[..rows] == without_uses(in_stock.ingredients)[..rows]
  expect logged.explanations.map(section => without_uses(section))
    == in_stock.explanations.map(section => without_uses(section))
  expect logged.verdict == in_stock.verdict
}

test "a flavor isn't blamed if all of a batch's ingredients moved but one of its own" (
  seed: u64,
  a: Pick,
  b: Pick,
) {
  cookbook = invent(seed, :mixed)
  flavor = pick(cookbook.flavors(), a)
  slip = each(Slip.unwritten(a, :triple), :miswritten(a, b, :triple), :never_made(a, :triple))
  var week = open_week(cookbook, [0; model.max_bases])
  commit(slip, edit week)
  moved = report_for(week, strict)
  check_bases_and_waste(moved, week, strict)
  gaps = rows_of(moved.ingredients)
  for item in cookbook.own_ingredients(flavor) {
    var unmoved = copy week
    unmoved.spill(item, -gaps[item][2])
    report = report_for(unmoved, strict)
    check_bases_and_waste(report, unmoved, strict)
    for section in report.explanations {
      rows = check_table(section, rows_of(report.ingredients), unmoved, strict)
      for position, sentence in sentences_of(section) {
        check_not_refuted(sentence, position, rows, cookbook)
      }
    }
  }
}

test "in any workshop, a slip that plainly shows is explained at least as well as by the truth" (
  seed: u64,
  work: Work,
  a: Pick,
  b: Pick,
) {
  cookbook = invent(seed, each(Flavors.mixed, :nearly_alike))
  portion = each(Portion.whole, Portion.triple)
  slip = each(Slip.unwritten(a, portion), :miswritten(a, b, portion), :never_made(a, portion))
  tolerance = each(usual, strict, Tolerance { percent: 30, grams: 10 })

  // Rounding can hide a gram or two of a main ingredient, and then the rules forbid the truth.
  flavor = pick(cookbook.flavors(), a)
  if cookbook.main_ingredients(flavor).any(item => cookbook.grams_in(flavor, item) < 3.0) { return }

  var week = honest_week(cookbook, work)
  commit(slip, edit week)
  report = report_for(week, tolerance)
  check_bases_and_waste(report, week, tolerance)
  compared = rows_of(report.ingredients)
  if compared.all((item, row) => row[2].abs() <= 2 * allowance_of(item, row, week, tolerance)) {
    return
  }

  // The truth is one finding, and leaves up to a gram of each ingredient.
  expect report.best().starts_with("Best explanation")
  rows = check_table(report.best(), compared, week, tolerance)
  var truth = 1.0
  for row in rows { truth += 1.0 / F64(row.allowance) }
  expect Printed { sentences: sentences_of(report.best()), rows }.cost() <= truth + 1e-9
}

// Returns an explanation's number of findings, and its remainder for each of the ingredients in
// `compared`, the table of ingredients.
fn fit_of(section: Str, compared: Map<Text, List<Int>>) -> (Size, List<Int>) {
  printed = rows_of(section)
  findings = sentences_of(section).size
  remainders = compared.map((item, numbers) => {
    if printed.get(item) is some(row) { row[findings + 1] } else { numbers[2] }
  })

  (findings, remainders)
}

// Checks each title against the tables of all the explanations, and that a smaller --top only
// leaves off the later ones. Returns how many tie with the best.
fn check_titles(shop: Workshop, tolerance: Tolerance) -> Size {
  report = read_report(print_report(shop, tolerance, top: 1000))
  if report.explanations.is_empty() { return 0 }
  fits = report.explanations.map(section => fit_of(section, rows_of(report.ingredients)))
  ties = fits[1..].count(fit => fit == fits[0])
  for rank, section in report.explanations {
    expect section.lines()[0] == match rank {
      0 if ties == 0 => "Best explanation"
      0 => "Best explanation (tied with {ties} more)"
      _ if fits[rank] == fits[0] => "Explanation {rank + 1} (tied with the best)"
      else => "Explanation {rank + 1}"
    }
  }

  for top in 1..=2 {
    expect read_report(print_report(shop, tolerance, top))
      == Report { ..report, explanations: report.explanations.first_items(top) }
  }

  ties
}

test "whatever went wrong, the titles say just which explanations tie, whatever --top is" (
  seed: u64,
  work: Work,
  slips: Slips,
) {
  var week = honest_week(each(example(), invent(seed, :nearly_alike)), work)
  for slip in slips { commit(slip, edit week) }
  _ = check_titles(shop_of(week), usual)
}

test "explanations that rank equally tie only if they leave the same remainders" {
  // 500 g of cream is over, so each flavor's substitution is 5 g out, one way or the other.
  creams = [each(495, 505), each(495, 505), each(495, 505), each(495, 505)]
  var recipes = "", book = "date,recipe,batches\n"
  for flavor, cream in creams {
    recipes.add("flavor F{flavor}\n3 kg Milk\n{cream} g Cream\n")
    book.add(",F{flavor},1\n")
  }

  stock = "item,opening,delivered,closing\nMilk,12500,,0\nCream,{creams.sum() - 500},,0"
  expect check_titles(workshop.read(recipes, book, stock), usual)
    == creams[1..].count(cream => cream == creams[0])
}

type Extreme = Int where 1 <= it <= 1_000_000_000

test "any amounts that the files allow give a report, or are refused as too large" (
  weights: [Extreme; 6],
  counts: [Weight; 8],
  batches: Batches,
) {
  shop = workshop.read(
    "base B yields {weights[0]} g\n{weights[1]} g Milk\n{weights[2]} g Paste\n"
      + "flavor F\n{weights[3]} g B\n{weights[4]} g Paste\nflavor G\n{weights[5]} g Milk",
    "date,recipe,batches\nMon,F,{batches_text(batches).cut(' ').0}\nMon,B,1",
    "item,opening,delivered,closing\nB,{counts[0]},,{counts[1]}\n"
      + "Milk,{counts[2]},,{counts[3]}\nPaste,{counts[4]},,{counts[5]}",
    each("date,item,amount", "date,item,amount\nMon,B,{counts[6]}\nMon,Milk,{counts[7]}"),
  )
  compared = usage.compare(shop) catch usage.TooLarge(_) { return }
  tolerance = Tolerance { percent: each(0, 2), grams: 1 }
  evidence = findings.gather(shop, compared, tolerance) catch usage.TooLarge(_) { return }
  expect write(shop, compared, tolerance, evidence, search.explain(evidence), 3).contains("Paste")
}

fn tally(used: Size, file: Running) -> Text {
  "{used.with_commas()} of {file.whole.count("\n").with_commas()}"
}

test "a period's report is as if the files held only its lines, whatever else they hold" (
  seed: u64,
  work: Work,
  slips: Slips,
  other_work: Work,
) {
  (period, other_days, wording) = each(
    (Period { from: day(0), to: day(6) }, [-365, -1, 7, 365], "from 2026-12-28 to 2027-01-03"),
    (Period { from: day(0), to: none }, [-365, -30, -7, -1], "from 2026-12-28"),
    (Period { from: none, to: day(6) }, [7, 14, 31, 365], "up to 2027-01-03"),
  )
  var week = honest_week(example(), work), rng = random.new(seed)
  for slip in slips { commit(slip, edit week) }

  // The other weeks have today's recipes, and ones that have been dropped.
  others = [honest_week(example(), other_work), honest_week(invent(seed, :mixed), other_work)]
  book = run_on(edit rng, week.book_rows(), others.flat_map(other => other.book_rows()), other_days)
  waste =
    run_on(edit rng, week.waste_rows(), others.flat_map(other => other.waste_rows()), other_days)

  (recipes, stock) = (week.cookbook.text, week.stock_csv())
  picked = workshop.read(
    recipes,
    model.book_header + book.whole,
    stock,
    model.waste_header + waste.whole,
    period,
  )
  copied =
    workshop.read(recipes, model.book_header + book.cut, stock, model.waste_header + waste.cut)
  expect print_report(picked, usual)
    == "Lines used {wording}: {tally(week.book.size, book)} in the book, "
      + "{tally(week.waste_log.size, waste)} in the waste log.\n\n"
      + print_report(copied, usual)
}
