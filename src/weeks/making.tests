// Makes a week in the model's workshop out of generated values: honest work, and then slips.
import random
import time { Date }
import ../model { Cookbook, Portion, StandIn, Week, open_week }

// A choice from a list of any size.
pub type Pick = u8

pub fn pick(names: [Text], choice: Pick) -> Text { names[Int(choice) % names.size] }

type Batchwork = List<(Pick, Portion)> where it.size <= 12
type Amounts = List<(Pick, u16)> where it.size <= 4

// A batch may be of a base, and so may a delivery or what's thrown away and written off.
pub data Work {
  refrigerator: [u16; model.max_bases],
  deliveries: Amounts,
  batches: Batchwork,
  waste: Amounts,
}

pub type Slip =
  | unwritten(Pick, Portion)
  | miswritten(made: Pick, written: Pick, Portion)
  | never_made(Pick, Portion)
  | base_never_made(Pick, Portion)
  | substituted(recipe: Pick, left_out: Pick, stand_in: Pick, Portion)
  | spilled(item: Pick, grams: i16)
  | never_wasted(item: Pick, grams: u16)

pub type Slips = List<Slip> where it.size <= 6

pub fn honest_week(cookbook: Cookbook, work: Work) -> Week {
  var week = open_week(cookbook, work.refrigerator)
  for (item, grams) in work.deliveries { week.deliver(pick(week.items(), item), grams) }
  for (choice, portion) in work.batches {
    recipe = pick(cookbook.recipes.keys(), choice)
    week.make(recipe, portion)
    week.write_down(recipe, portion)
  }

  for (choice, grams) in work.waste {
    item = pick(week.items(), choice)
    week.throw_away(item, grams)
    week.write_off(item, grams)
  }

  week
}

pub fn commit(slip: Slip, edit week: Week) {
  cookbook = week.cookbook
  flavors = cookbook.flavors()
  match slip {
    :unwritten(flavor, portion) => week.make(pick(flavors, flavor), portion)
    :miswritten(made, written, portion) => {
      week.make(pick(flavors, made), portion)
      week.write_down(pick(flavors, written), portion)
    }
    :never_made(flavor, portion) => week.write_down(pick(flavors, flavor), portion)
    :base_never_made(base, portion) => {
      if not cookbook.bases().is_empty() { week.write_down(pick(cookbook.bases(), base), portion) }
    }
    :substituted(choice, left_out, stand_in, portion) => {
      recipe = pick(cookbook.recipes.keys(), choice)
      own = cookbook.ingredients_in(recipe)
      if own.is_empty() or cookbook.ingredients().size == 1 { return }
      in_place_of = pick(own, left_out)
      item = pick(cookbook.ingredients().filter(other => other != in_place_of), stand_in)
      week.make(recipe, portion, StandIn { item, in_place_of })
      week.write_down(recipe, portion)
    }
    :spilled(item, grams) => week.spill(pick(week.items(), item), grams)
    :never_wasted(item, grams) => week.write_off(pick(week.items(), item), grams)
  }
}

// The days of the week that's counted are 0 to 6, and the year turns during it.
pub fn day(number: Int) -> Date {
  Date { year: 2026, month: 12, day: 28 }.plus_days(number) else panic("it's near")
}

// A file that runs on, and the same file with only the counted week's lines.
pub data Running { whole: Text, cut: Text }

// `own` and `others` are the model's rows, which have no dates. They're dated in no order, the
// others on `other_days`, and shuffled together.
pub fn run_on(edit rng: random.Rng, own: [Text], others: [Text], other_days: [Int]) -> Running {
  var rows = List<(Int, Str)>()
  for row in own { rows.push((rng.between(0, 6), row)) }
  for row in others { rows.push((other_days[rng.below(other_days.size)], row)) }
  rng.shuffle(edit rows)

  var whole = "", cut = ""
  for (number, row) in rows {
    whole.add("{day(number)}{row}")
    if 0 <= number <= 6 { cut.add("{day(number)}{row}") }
  }

  Running { whole, cut }
}
