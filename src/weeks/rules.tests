// Plays generated weeks through the whole program, and tests that every report keeps the rules.
import random
import ../amounts { Batches, Weight, batches_text }
import ../model { example, invent, open_week }
import ../period { Period }
import ../report { print_report, report_for, strict, usual }
import ../tolerance { Tolerance }
import ../usage
import ../workshop
import ./checks {
  Printed, allowance_of, check_bases_and_waste, check_batches, check_could_have_happened,
  check_finding, check_lost_base, check_not_refuted, check_ranking, check_table,
}
import ./making { Pick, Running, Slip, Slips, Work, commit, day, honest_week, pick, run_on }
import ./reading { marked_in, rows_of, sentences_of, without_uses }

test "whatever went wrong, the printed explanations keep the rules" (
  seed: u64,
  work: Work,
  slips: Slips,
) {
  cookbook = each(example(), invent(seed, :mixed), invent(seed, :nearly_alike))
  var week = honest_week(cookbook, work)
  for slip in slips { commit(slip, edit week) }
  tolerance = each(usual, strict)
  report = report_for(week, tolerance)
  check_bases_and_waste(report, week, tolerance)

  compared = rows_of(report.ingredients)
  expect compared.keys() == week.cookbook.ingredients()
  for item, numbers in compared {
    expect numbers[0] == week.used(item) and numbers[2] == numbers[0] - numbers[1]
    expect (F64(numbers[1]) - week.recorded_grams(item)).abs() <= 0.501
  }

  // Just the gaps beyond their allowances are marked, and nothing is proposed if there are none.
  beyond = compared.keys().filter(item => {
    compared[item][2].abs() > allowance_of(item, compared[item], week, tolerance)
  })

  expect marked_in(report.ingredients) == beyond
  is_in_order = report.verdict is some(:agrees | :only_ingredients_agree)
  expect is_in_order == beyond.is_empty()

  var explanations = List<Printed>()
  for section in report.explanations {
    sentences = sentences_of(section)
    expect 1 <= sentences.size <= 3
    rows = check_table(section, compared, week, tolerance)
    for position, sentence in sentences {
      check_finding(sentence, position, rows, week.cookbook)
      check_not_refuted(sentence, position, rows, week.cookbook)
    }

    check_batches(sentences, week)
    check_lost_base(sentences, week.cookbook)
    check_could_have_happened(sentences, week)
    explanations.push(Printed { sentences, rows })
  }

  check_ranking(explanations)
}

test "a flavor isn't blamed if all of a batch's ingredients moved but one of its own" (
  seed: u64,
  a: Pick,
  b: Pick,
) {
  cookbook = invent(seed, :mixed)
  flavor = pick(cookbook.flavors(), a)
  slip = each(Slip.unwritten(a, :triple), :miswritten(a, b, :triple), :never_made(a, :triple))
  var week = open_week(cookbook, [0; model.max_bases])
  commit(slip, edit week)
  moved = report_for(week, strict)
  check_bases_and_waste(moved, week, strict)
  gaps = rows_of(moved.ingredients)
  for item in cookbook.own_ingredients(flavor) {
    var unmoved = copy week
    unmoved.spill(item, -gaps[item][2])
    report = report_for(unmoved, strict)
    check_bases_and_waste(report, unmoved, strict)
    for section in report.explanations {
      rows = check_table(section, rows_of(report.ingredients), unmoved, strict)
      for position, sentence in sentences_of(section) {
        check_not_refuted(sentence, position, rows, cookbook)
      }
    }
  }
}

test "gaps, allowances and findings are as if what's written off were still in stock" (
  seed: u64,
  work: Work,
  slips: Slips,
) {
  var week = honest_week(each(example(), invent(seed, :mixed)), work)
  for slip in slips { commit(slip, edit week) }
  logged = report_for(week, usual)
  check_bases_and_waste(logged, week, usual)
  restocked = week.with_waste_in_stock()
  in_stock = report_for(restocked, usual)
  check_bases_and_waste(in_stock, restocked, usual)

  // The questions about deliveries come after the table, and go by the count itself.
  rows = 1 + week.cookbook.ingredients().size
  expect without_uses(logged.ingredients)[..rows] == without_uses(in_stock.ingredients)[..rows]
  expect logged.explanations.map(section => without_uses(section))
    == in_stock.explanations.map(section => without_uses(section))
  expect logged.verdict == in_stock.verdict
}

fn tally(used: Size, file: Running) -> Text {
  "{used.with_commas()} of {file.whole.count("\n").with_commas()}"
}

test "a period's report is as if the files held only its lines, whatever else they hold" (
  seed: u64,
  work: Work,
  slips: Slips,
  other_work: Work,
) {
  (period, other_days, wording) = each(
    (Period { from: day(0), to: day(6) }, [-365, -1, 7, 365], "from 2026-12-28 to 2027-01-03"),
    (Period { from: day(0), to: none }, [-365, -30, -7, -1], "from 2026-12-28"),
    (Period { from: none, to: day(6) }, [7, 14, 31, 365], "up to 2027-01-03"),
  )
  var week = honest_week(example(), work), rng = random.new(seed)
  for slip in slips { commit(slip, edit week) }

  // The other weeks have today's recipes, and ones that have been dropped.
  others = [honest_week(example(), other_work), honest_week(invent(seed, :mixed), other_work)]
  book = run_on(edit rng, week.book_rows(), others.flat_map(other => other.book_rows()), other_days)
  waste =
    run_on(edit rng, week.waste_rows(), others.flat_map(other => other.waste_rows()), other_days)

  (recipes, stock) = (week.cookbook.text, week.stock_csv())
  picked = workshop.read(
    recipes,
    model.book_header + book.whole,
    stock,
    model.waste_header + waste.whole,
    period,
  )
  copied =
    workshop.read(recipes, model.book_header + book.cut, stock, model.waste_header + waste.cut)
  expect print_report(picked, usual)
    == "Lines used {wording}: {tally(week.book.size, book)} in the book, "
      + "{tally(week.waste_log.size, waste)} in the waste log.\n\n"
      + print_report(copied, usual)
}

type Extreme = Int where 1 <= it <= 1_000_000_000

test "any amounts that the files allow give a report, or are refused as too large" (
  weights: [Extreme; 6],
  counts: [Weight; 8],
  batches: Batches,
) {
  shop = workshop.read(
    "base B yields {weights[0]} g\n{weights[1]} g Milk\n{weights[2]} g Paste\n"
      + "flavor F\n{weights[3]} g B\n{weights[4]} g Paste\nflavor G\n{weights[5]} g Milk",
    "date,recipe,batches\nMon,F,{batches_text(batches).cut(' ').0}\nMon,B,1",
    "item,opening,delivered,closing\nB,{counts[0]},,{counts[1]}\n"
      + "Milk,{counts[2]},,{counts[3]}\nPaste,{counts[4]},,{counts[5]}",
    each("date,item,amount", "date,item,amount\nMon,B,{counts[6]}\nMon,Milk,{counts[7]}"),
  )
  tolerance = Tolerance { percent: each(0, 2), grams: 1 }
  printed = print_report(shop, tolerance, top: 3) catch usage.TooLarge(_) { return }
  expect printed.contains("Paste")
}
