// These tests play a week in the model's workshop, and read the report as it's printed.
import ./amounts { Batches, Weight }
import ./model { Flavor, Week, main_ingredients_of, open_week }
import ./tolerance { Tolerance }

const recipes: [u8] = embed "../example/recipes.txt"

type Flavors = List<Flavor> where it.size <= 12

type Slip =
  | unwritten(Flavor)
  | miswritten(made: Flavor, written: Flavor)
  | never_made(Flavor)
  | spilled(item: u8, grams: i16)

type Slips = List<Slip> where it.size <= 6

fn honest_week(flavors: [Flavor], white_base: u16, syrup: u16) -> Week {
  var week = open_week(white_base, syrup)
  for flavor in flavors {
    week.make(flavor.title)
    week.book.push(flavor.title)
  }

  week
}

fn commit(slip: Slip, edit week: Week) {
  match slip {
    :unwritten(flavor) => week.make(flavor.title)
    :miswritten(made, written) => {
      week.make(made.title)
      week.book.push(written.title)
    }
    :never_made(flavor) => week.book.push(flavor.title)
    :spilled(item, grams) => {
      name = week.stock.keys()[Int(item) % week.stock.size]
      week.stock[name] = max(week.stock[name] - grams, 0)
    }
  }
}

// Returns the report's sections, starting with the table of ingredients.
fn sections_for(week: Week) -> List<Text> {
  shop = workshop.read(recipes.utf8_lossy(), week.book_csv(), week.stock_csv())
  compared = usage.compare(shop)
  evidence = findings.gather(shop, compared, Tolerance { percent: 2, grams: 10 })
  printed = write(shop, compared, evidence, search.explain(evidence, 5))
  printed.split_text("\n\n").map(section => Text(section))[1..]
}

// Returns the numbers in each row of a section's table.
fn rows_of(section: Str) -> Map<Text, List<Int>> {
  var rows = Map<Text, List<Int>>()
  for line in section.lines() {
    (name, some(cells)) = line.cut_text("  ") else continue
    numbers = cells.words().filter_map(cell => cell.replace(",", "").to_int())
    if not numbers.is_empty() { rows[name] = numbers }
  }

  rows
}

test "an honest week has no gaps, whatever base it starts and ends with" (
  flavors: Flavors,
  white_base: u16,
  syrup: u16,
) {
  week = honest_week(flavors, white_base, syrup)
  sections = sections_for(week)
  expect sections[1..] == ["The count agrees with the book, within tolerance.\n"]
  expect rows_of(sections[0]).size == 12
  for item, numbers in rows_of(sections[0]) {
    expect numbers == [week.used(item), week.used(item), 0]
  }
}

test "one slip is the best explanation, and leaves no more than rounding" (
  flavors: Flavors,
  white_base: u16,
  a: Flavor,
  b: Flavor,
) {
  (slip, wording) = each(
    (Slip.unwritten(a), "1 batch of {a.title} made but not written down"),
    (Slip.miswritten(a, b), "1 batch of {a.title} written down as {b.title}"),
    (Slip.never_made(a), "1 batch of {a.title} written down but never made"),
  )
  if slip is :miswritten(_, _) and a == b { return }

  var week = honest_week(flavors, white_base, 0)
  commit(slip, edit week)
  best = sections_for(week)[1]
  expect best.starts_with("Best explanation\nA. {wording}\nIngredient")
  for _, numbers in rows_of(best) { expect numbers[2].abs() <= 1 }
}

test "whatever went wrong, the printed explanations keep the rules" (
  flavors: Flavors,
  white_base: u16,
  syrup: u16,
  slips: Slips,
) {
  var week = honest_week(flavors, white_base, syrup)
  for slip in slips { commit(slip, edit week) }
  sections = sections_for(week)
  compared = rows_of(sections[0])

  for section in sections[1..] {
    for item, numbers in rows_of(section) {
      expect numbers[0] == compared[item][1]
      expect numbers.last() == week.used(item)
      expect numbers[..numbers.size - 1].sum() == week.used(item)
    }

    var corrected = Map<Text, Int>()
    for line in section.lines() {
      (amount, some(what)) = line.cut_text(" of ") else continue
      if amount.get(1) != '.' { continue }
      batches = (amount.words().get(1) else "").to_float() else panic("a finding has an amount")
      recipe = what.cut_text(" made ").0.cut_text(" gone").0.cut_text(" written ").0
      if what.ends_with("not written down") or what.ends_with("any written flavor") {
        for item in main_ingredients_of(recipe) { expect compared[item][0] > compared[item][1] }
      } else {
        written = what.cut_text(" written down as ").1 else recipe
        corrected.get_or_insert(written, 0) += (batches * 100.0).round().to_int()
          else panic("it's small")
      }
    }

    for flavor in Flavor.all {
      expect (corrected.get(flavor.title) else 0)
        <= 100 * week.book.count(recipe => recipe == flavor.title)
    }
  }
}

type Extreme = Int where 1 <= it <= 1_000_000_000

test "any amounts that the files allow give a report, or are refused as too large" (
  weights: [Extreme; 6],
  counts: [Weight; 6],
  batches: Batches,
) {
  shop = workshop.read(
    "base B yields {weights[0]}\n{weights[1]} g Milk\n{weights[2]} g Paste\n"
      + "flavor F\n{weights[3]} g B\n{weights[4]} g Paste\nflavor G\n{weights[5]} g Milk",
    "date,recipe,batches\nMon,F,{batches_text(batches).cut(' ').0}\nMon,B,1",
    "item,opening,delivered,closing\nB,{counts[0]},,{counts[1]}\n"
      + "Milk,{counts[2]},,{counts[3]}\nPaste,{counts[4]},,{counts[5]}",
  )
  compared = usage.compare(shop) catch usage.TooLarge(_) { return }
  tolerance = Tolerance { percent: each(0, 2), grams: 1 }
  evidence = findings.gather(shop, compared, tolerance) catch usage.TooLarge(_) { return }
  expect write(shop, compared, evidence, search.explain(evidence, 3)).contains("Paste")
}
