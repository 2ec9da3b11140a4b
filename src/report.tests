// These tests play a week in the model's workshop, and read the report as it's printed.
import ./amounts { Batches, Weight }
import ./model { Cookbook, Portion, StandIn, Week, example, main_ingredients_of, open_week }
import ./tolerance { Tolerance }

const usual = Tolerance { percent: 2, grams: 10 }

// With this, a small slip shows even in a busy week.
const strict = Tolerance { percent: 0, grams: 10 }

// A choice from a list of any size.
type Pick = u8

fn pick(names: [Text], choice: Pick) -> Text { names[Int(choice) % names.size] }

type Batchwork = List<(Pick, Portion)> where it.size <= 12
type Deliveries = List<(Pick, u16)> where it.size <= 4

// A batch may be of a base, and so may a delivery.
data Work { refrigerator: [u16; 2], deliveries: Deliveries, batches: Batchwork }

type Slip =
  | unwritten(Pick, Portion)
  | miswritten(made: Pick, written: Pick, Portion)
  | never_made(Pick, Portion)
  | substituted(recipe: Pick, left_out: Pick, stand_in: Pick, Portion)
  | spilled(item: Pick, grams: i16)

type Slips = List<Slip> where it.size <= 6

fn honest_week(cookbook: Cookbook, work: Work) -> Week {
  var week = open_week(cookbook, work.refrigerator)
  for (item, grams) in work.deliveries { week.deliver(pick(week.items(), item), grams) }
  for (choice, portion) in work.batches {
    recipe = pick(cookbook.recipes.keys(), choice)
    week.make(recipe, portion)
    week.write_down(recipe, portion)
  }

  week
}

fn commit(slip: Slip, edit week: Week) {
  cookbook = week.cookbook
  flavors = cookbook.flavors()
  match slip {
    :unwritten(flavor, portion) => week.make(pick(flavors, flavor), portion)
    :miswritten(made, written, portion) => {
      week.make(pick(flavors, made), portion)
      week.write_down(pick(flavors, written), portion)
    }
    :never_made(flavor, portion) => week.write_down(pick(flavors, flavor), portion)
    :substituted(choice, left_out, stand_in, portion) => {
      recipe = pick(cookbook.recipes.keys(), choice)
      in_place_of = pick(cookbook.ingredients_in(recipe), left_out)
      item = pick(cookbook.ingredients().filter(other => other != in_place_of), stand_in)
      week.make(recipe, portion, StandIn { item, in_place_of })
      week.write_down(recipe, portion)
    }
    :spilled(item, grams) => week.spill(pick(week.items(), item), grams)
  }
}

// Returns the report's sections, starting with the table of ingredients.
fn sections_for(week: Week, tolerance: Tolerance) -> List<Text> {
  shop = workshop.read(week.cookbook.text, week.book_csv(), week.stock_csv())
  compared = usage.compare(shop)
  evidence = findings.gather(shop, compared, tolerance)
  printed = write(shop, compared, evidence, search.explain(evidence, 5))
  printed.split_text("\n\n").map(section => Text(section))[1..]
}

// Returns the numbers in each row of a section's table.
fn rows_of(section: Str) -> Map<Text, List<Int>> {
  var rows = Map<Text, List<Int>>()
  for line in section.lines() {
    (name, some(cells)) = line.cut_text("  ") else continue
    numbers = cells.words().filter_map(cell => cell.replace(",", "").to_int())
    if not numbers.is_empty() { rows[name] = numbers }
  }

  rows
}

test "an honest week has no gaps, whatever base it starts and ends with" (work: Work) {
  week = honest_week(example(), work)
  sections = sections_for(week, usual)
  expect sections[1..] == ["The count agrees with the book, within tolerance.\n"]
  expect rows_of(sections[0]).size == 12
  for item, numbers in rows_of(sections[0]) {
    expect numbers == [week.used(item), week.used(item), 0]
  }
}

test "one slip is the best explanation, and leaves no more than rounding" (
  work: Work,
  a: Pick,
  b: Pick,
  portion: Portion,
) {
  (size, tolerance) = each((Portion.whole, usual), (portion, strict))
  var week = honest_week(example(), work)
  first = pick(week.cookbook.flavors(), a)
  second = pick(week.cookbook.flavors(), b)
  amount = if size is :whole { "1 batch" } else { "{size.written} batches" }
  (slip, wording) = each(
    (Slip.unwritten(a, size), "{amount} of {first} made but not written down"),
    (Slip.miswritten(a, b, size), "{amount} of {first} written down as {second}"),
    (Slip.never_made(a, size), "{amount} of {first} written down but never made"),
  )
  if slip is :miswritten(_, _, _) and first == second { return }

  // A fraction of a batch is only proposed in a size that the book has.
  if slip is :unwritten(_, _) and size.hundredths % 100 != 0 {
    week.make(first, size)
    week.write_down(first, size)
  }

  commit(slip, edit week)
  best = sections_for(week, tolerance)[1]
  expect best.starts_with("Best explanation\nA. {wording}\nIngredient")
  for _, numbers in rows_of(best) { expect numbers[2].abs() <= 1 }
}

test "a substitution in a flavor or a base is the best explanation" (work: Work, portion: Portion) {
  (recipe, item, in_place_of) = each(
    ("Pistachio", "Almond paste", "Pistachio paste"),
    ("Ricotta", "Cream", "Ricotta"),
    ("White base", "Milk", "Cream"),
    ("Sugar syrup", "Sugar", "Dextrose"),
  )

  var week = honest_week(example(), work)
  week.make(recipe, portion, StandIn { item, in_place_of })
  week.write_down(recipe, portion)
  amount = if portion is :whole { "1 batch" } else { "{portion.written} batches" }
  best = sections_for(week, strict)[1]
  expect best.starts_with(
    "Best explanation\nA. {amount} of {recipe} made with {item} in place of {in_place_of}\nIngr"
  )
  expect rows_of(best).map((_, numbers) => numbers[2]) == [0, 0]
}

test "whatever went wrong, the printed explanations keep the rules" (work: Work, slips: Slips) {
  var week = honest_week(example(), work)
  for slip in slips { commit(slip, edit week) }
  sections = sections_for(week, usual)
  compared = rows_of(sections[0])

  for section in sections[1..] {
    for item, numbers in rows_of(section) {
      expect numbers[0] == compared[item][1]
      expect numbers.last() == week.used(item)
      expect numbers[..numbers.size - 1].sum() == week.used(item)
    }

    var corrected = Map<Text, Int>()
    for line in section.lines() {
      (amount, some(what)) = line.cut_text(" of ") else continue
      if amount.get(1) != '.' { continue }
      batches = (amount.words().get(1) else "").to_float() else panic("a finding has an amount")
      recipe = what.cut_text(" made ").0.cut_text(" gone").0.cut_text(" written ").0
      if what.ends_with("not written down") or what.ends_with("any written flavor") {
        for item in main_ingredients_of(recipe) { expect compared[item][0] > compared[item][1] }
      } else {
        written = what.cut_text(" written down as ").1 else recipe
        corrected.get_or_insert(written, 0) += (batches * 100.0).round().to_int()
          else panic("it's small")
      }
    }

    for flavor in week.cookbook.flavors() {
      expect (corrected.get(flavor) else 0)
        <= week.book.filter(line => line.recipe == flavor).sum(line => line.portion.hundredths)
    }
  }
}

type Extreme = Int where 1 <= it <= 1_000_000_000

test "any amounts that the files allow give a report, or are refused as too large" (
  weights: [Extreme; 6],
  counts: [Weight; 6],
  batches: Batches,
) {
  shop = workshop.read(
    "base B yields {weights[0]}\n{weights[1]} g Milk\n{weights[2]} g Paste\n"
      + "flavor F\n{weights[3]} g B\n{weights[4]} g Paste\nflavor G\n{weights[5]} g Milk",
    "date,recipe,batches\nMon,F,{batches_text(batches).cut(' ').0}\nMon,B,1",
    "item,opening,delivered,closing\nB,{counts[0]},,{counts[1]}\n"
      + "Milk,{counts[2]},,{counts[3]}\nPaste,{counts[4]},,{counts[5]}",
  )
  compared = usage.compare(shop) catch usage.TooLarge(_) { return }
  tolerance = Tolerance { percent: each(0, 2), grams: 1 }
  evidence = findings.gather(shop, compared, tolerance) catch usage.TooLarge(_) { return }
  expect write(shop, compared, evidence, search.explain(evidence, 3)).contains("Paste")
}
