// Checks a printed report against the model's week. None of this calls the program's code.
import ../model { Cookbook, Week }
import ../tolerance { Tolerance }
import ./reading {
  Report, Sentence, Verdict, doubted_in, marked_in, missing_in, rows_of, sentences_of, unmade_in,
}

// Checks the tables of bases and of write-offs, and that the verdict doesn't contradict them.
pub fn check_bases_and_waste(report: Report, week: Week, tolerance: Tolerance) {
  expect (report.waste is none) == week.waste_log.is_empty()
  if report.waste is some(waste) { check_waste(waste, report.ingredients, week) }

  expect (report.bases is none) == week.cookbook.bases().is_empty()
  bases = report.bases else return
  check_bases(bases, week, tolerance)
  is_questioned = not unmade_in(bases).is_empty()
  expect report.verdict != if is_questioned { Verdict.agrees } else { :only_ingredients_agree }
}

fn check_bases(section: Str, week: Week, tolerance: Tolerance) {
  rows = rows_of(section)
  expect rows.keys().sorted() == week.cookbook.bases().sorted()
  for name, numbers in rows {
    [opening, delivered, made, drawn, ..] = numbers else panic("a row has five or six amounts")
    (waste, closing) = if week.waste_log.is_empty() {
      (0, numbers[4])
    } else {
      (numbers[4], numbers[5])
    }

    expect opening + delivered - closing == week.used(name) and waste == week.written_off(name)
    expect opening + delivered + made == drawn + waste + closing
    expect (F64(drawn + waste) - week.recorded_grams(name)).abs() <= 0.501

    // What's reported missing really left the refrigerator, and nothing in the book needed it.
    missing = missing_in(section).get(name) else 0
    expect missing <= max(opening + delivered - waste - closing, 0)
    expect (F64(missing) - max(F64(week.used(name)) - week.needed_grams(name), 0.0)).abs() <= 0.501

    // The book's lines for a base are questioned just when they have plainly more than was made.
    written = week.written_grams(name)
    unmade = written - max(made, 0)
    is_plain = 2 * unmade > (week.cookbook.yield_of(name) else panic("it's a base"))
      and 100 * unmade > tolerance.percent * written
    expect unmade_in(section).get(name) == if is_plain { some(unmade) } else { none }
  }
}

// `ingredients` is the section before it, with the table of ingredients.
fn check_waste(section: Str, ingredients: Str, week: Week) {
  items = Set.of(week.waste_log.map(line => line.0)).keys()
  expect rows_of(section).keys() == items
  for item, numbers in rows_of(section) { expect numbers == [week.written_off(item)] }

  over = marked_in(ingredients).filter(item => rows_of(ingredients)[item][2] < 0)
  expect doubted_in(section) == items.filter(item => {
    if week.cookbook.yield_of(item) is none { return over.has(item) }
    week.cookbook.main_ingredients(item).all(main => over.has(main))
  })
}

// Returns the grams of an ingredient that one batch would account for, if this sentence were true.
fn meaning(sentence: Sentence, item: Str, cookbook: Cookbook) -> F64 {
  in_batch = cookbook.grams_in(sentence.recipe, item)
  match sentence.story {
    :unwritten | :base_gone => in_batch
    :never_made => -in_batch
    :really(made) => cookbook.grams_in(made, item) - in_batch
    :made_with(stand_in) => {
      grams = F64(cookbook.recipes[sentence.recipe].parts[stand_in.in_place_of])
      if item == stand_in.item {
        grams
      } else if item == stand_in.in_place_of {
        -grams
      } else {
        0.0
      }
    }
  }
}

// Returns the ingredients that have to be short for this to be said, and those that have to be
// over.
fn signs_of(sentence: Sentence, cookbook: Cookbook) -> (List<Text>, List<Text>) {
  main = cookbook.main_ingredients(sentence.recipe)
  match sentence.story {
    :unwritten | :base_gone => (main, [])
    :never_made => ([], main)
    :made_with(stand_in) => ([stand_in.item], [stand_in.in_place_of])
    :really(made) => (
      cookbook.main_ingredients(made)
        .filter(item => cookbook.grams_in(sentence.recipe, item) == 0.0),
      main.filter(item => cookbook.grams_in(made, item) == 0.0),
    )
  }
}

// An ingredient's row in an explanation, with its gap for the week and its allowance.
pub data Row { item: Text, columns: List<Int>, remainder: Int, gap: Int, allowance: Int }

// `numbers` is a row in the table of ingredients, which starts with counted and recorded use.
pub fn allowance_of(item: Str, numbers: [Int], week: Week, tolerance: Tolerance) -> Int {
  waste = week.written_off(item)
  uses = max((numbers[0] - waste).abs(), (numbers[1] - waste).abs())
  largest = max(uses, week.grams_in_flavors(item))
  max(tolerance.grams, largest * tolerance.percent / 100)
}

// Checks that an explanation's table adds up and agrees with `compared`, the table of ingredients.
// Returns a row for every ingredient, even one that isn't printed.
pub fn check_table(
  section: Str,
  compared: Map<Text, List<Int>>,
  week: Week,
  tolerance: Tolerance,
) -> List<Row> {
  printed = rows_of(section)
  findings = sentences_of(section).size
  compared.map((item, numbers) => {
    [counted, recorded, gap] = numbers else panic("a row has three numbers")
    allowance = allowance_of(item, numbers, week, tolerance)
    if not printed.has(item) { expect gap.abs() <= allowance }
    row = printed.get(item) else ([recorded] + List.filled(findings, 0) + [gap, counted])
    expect row.size == findings + 3 and row[0] == recorded and row.last() == counted
    expect row[..row.size - 1].sum() == counted

    remainder = row[findings + 1]
    verdict = if remainder > 0 { "short" } else { "over" }
    is_listed = section.contains(" {item} {remainder.abs().with_commas()} g {verdict}")
    expect is_listed == (remainder.abs() > allowance)
    Row { item, columns: row[1..findings + 1], remainder, gap, allowance }
  })
}

// Checks that the column at this position is what its sentence means, and that the count shows it.
pub fn check_finding(sentence: Sentence, position: Size, rows: [Row], cookbook: Cookbook) {
  (short, over) = signs_of(sentence, cookbook)
  for row in rows {
    // A batch is worked out to the milligram, and a column to the gram.
    grams = row.columns[position]
    exact = meaning(sentence, row.item, cookbook) * sentence.batches
    expect (F64(grams) - exact).abs() <= 0.5 + 0.0011 * sentence.batches

    // The gap goes the column's way, and the other findings leave at least half of the column.
    if sentence.story is :really(_) and grams.abs() <= row.allowance { continue }
    if short.has(row.item) { expect row.gap > 0 and 2 * (row.remainder + grams) >= grams }
    if over.has(row.item) { expect row.gap < 0 and 2 * (row.remainder + grams) <= grams }
  }
}

// A flavor is never blamed while the count plainly says that one of its own ingredients didn't
// move, whether that's a main ingredient or not.
pub fn check_not_refuted(sentence: Sentence, position: Size, rows: [Row], cookbook: Cookbook) {
  own = match sentence.story {
    :unwritten | :never_made => cookbook.own_ingredients(sentence.recipe)
    :really(made) => {
      cookbook.own_ingredients(made).filter(item => cookbook.grams_in(sentence.recipe, item) == 0.0)
        + cookbook.own_ingredients(sentence.recipe)
          .filter(item => cookbook.grams_in(made, item) == 0.0)
    }
    :base_gone | :made_with(_) => return
  }

  for row in rows {
    grams = row.columns[position]
    if not own.has(row.item) or grams.abs() <= row.allowance { continue }
    overshoot = -row.remainder * grams.sign()
    expect overshoot <= row.allowance or 2 * overshoot <= grams.abs()
  }
}

// No more batches are corrected than there were, which for a base is rounded up to a hundredth.
pub fn check_batches(sentences: [Sentence], week: Week) {
  var corrected = Map<Text, F64>()
  for sentence in sentences {
    is_base = week.cookbook.yield_of(sentence.recipe) is not none
    if sentence.story is not :made_with(_) { expect is_base == (sentence.story is :base_gone) }
    if sentence.story is :really(made) { expect week.cookbook.flavors().has(made) }
    if sentence.story is :unwritten | :base_gone { continue }

    edit batches = corrected.get_or_insert(sentence.recipe, 0.0)
    batches += sentence.batches
    rounding = if week.cookbook.yield_of(sentence.recipe) is some(grams) {
      0.01 + 0.5 / F64(grams)
    } else {
      0.0
    }

    expect batches <= week.recorded_batches(sentence.recipe) + rounding + 1e-9
  }
}

// If all of these sentences were true, each base with a substitute in it would have been made that
// many times. What was made, and the change to it, are each rounded up to a hundredth.
pub fn check_could_have_happened(sentences: [Sentence], week: Week) {
  for base in week.cookbook.bases() {
    batch_yield = F64(week.cookbook.yield_of(base) else panic("it's a base"))
    var made = max(week.recorded_batches(base), 0.0), substituted = 0.0
    for sentence in sentences {
      if sentence.recipe != base {
        made += meaning(sentence, base, week.cookbook) * sentence.batches / batch_yield
      } else if sentence.story is :base_gone {
        made += sentence.batches
      } else {
        substituted += sentence.batches
      }
    }

    if substituted > 0.0 { expect substituted <= made + 0.02 + 0.5 / batch_yield }
  }
}

// Lost base comes after the other findings, and weighs its batches times the yield.
pub fn check_lost_base(sentences: [Sentence], cookbook: Cookbook) {
  expect sentences.map(sentence => sentence.story is :base_gone).is_sorted()
  for sentence in sentences {
    grams = sentence.grams else continue
    batch_yield = cookbook.yield_of(sentence.recipe) else panic("it's a base")
    expect F64(grams)
      == ((sentence.batches * 100.0).round() * F64(batch_yield) / 100.0).round_half_even()
  }
}

// Returns the remainders in allowances, with the finding at `undone` taken back if there is one.
fn misfit(rows: [Row], undone: Size? = none) -> F64 {
  var total = 0.0
  for row in rows {
    grams = row.remainder + (undone.map(position => row.columns[position]) else 0)
    total += F64(grams.abs()) / F64(row.allowance)
  }

  total
}

fn tells_all_of(a: [Sentence], b: [Sentence]) -> Bool {
  b.all(told => a.any(own => own.recipe == told.recipe and own.story == told.story))
}

pub data Printed { sentences: List<Sentence>, rows: List<Row> }

pub fn Printed.cost(self) -> F64 { misfit(@rows) + F64(@sentences.size) }

// Each finding explains more than the one allowance that it costs, the cheapest explanation comes
// first, and none is just an earlier one with findings added or taken away.
pub fn check_ranking(explanations: [Printed]) {
  for rank, worse in explanations {
    for position in 0..worse.sentences.size {
      expect misfit(worse.rows, undone: position) - misfit(worse.rows) > 1.0 - 1e-9
    }

    for better in explanations[..rank] {
      expect better.cost() <= worse.cost() + 1e-9
      expect not tells_all_of(better.sentences, worse.sentences)
      expect not tells_all_of(worse.sentences, better.sentences)
    }
  }
}
