import tasks
import ./findings { Cause, Swap }
import ./small_shop { Gaps, base, evidence_with, hazelnut, lemon, pistachio }
import ./tolerance { Tolerance }
import ./workshop
import ./usage

fn explanations(gaps: Gaps) -> List<List<(Cause, Int)>> {
  explain(evidence_with(gaps)).first_items(3).map(explanation => {
    explanation.findings.map(finding => (finding.cause, Int(finding.batches)))
  })
}

test "the explanation that fits all the ingredients comes first" {
  found = explanations(Gaps { milk: 8100, sugar: 1950, pistachio_paste: 1010, salt: 20 })
  expect found == [[(:unwritten(pistachio), 200)], [(:lost_base(base), 101)]]
}

test "nothing is proposed for ordinary gaps" {
  expect explanations(Gaps {}).is_empty()
  expect explanations(Gaps { milk: 300, sugar: 100, pistachio_paste: 20, salt: -10 }).is_empty()
}

test "nothing is proposed for paste that's gone by itself" {
  expect explanations(Gaps { pistachio_paste: 500, milk: 50, sugar: 20 }).is_empty()
}

test "finds a wrong flavor, and offers the substitution that's nearly the same" {
  swap = Swap { recipe: :flavor(hazelnut), left_out: 3, stand_in: 2, grams: 400 }
  expect explanations(Gaps { pistachio_paste: 505, hazelnut_paste: -395, milk: 120 })
    == [[(:wrong_flavor(hazelnut, pistachio), 100)], [(:substitution(swap), 100)]]
}

test "finds a batch that was written down and never made" {
  expect explanations(Gaps { sugar: -990, lemon_juice: -1500 }) == [[(:never_made(lemon), 100)]]
}

test "finds a substitution in a flavor or in a base" {
  juice_for_paste = Swap { recipe: :flavor(pistachio), left_out: 2, stand_in: 4, grams: 500 }
  expect explanations(Gaps { pistachio_paste: -1000, lemon_juice: 1000 })
    == [[(:substitution(juice_for_paste), 200)]]

  milk_for_sugar = Swap { recipe: :base(base), left_out: 1, stand_in: 0, grams: 2000 }
  expect explanations(Gaps { sugar: -2000, milk: 2000 })[0]
    == [(:substitution(milk_for_sugar), 100)]
}

test "finds three things that went wrong in one week" {
  found = explanations(Gaps {
    milk: 4050,
    sugar: 3010,
    pistachio_paste: 1000,
    hazelnut_paste: -400,
    lemon_juice: 3000,
    salt: 20,
  })

  expect Set.of(found[0]) == Set.of([
    (Cause.unwritten(pistachio), 100),
    (Cause.unwritten(lemon), 200),
    (Cause.wrong_flavor(hazelnut, pistachio), 100),
  ])
}

test "two findings don't correct the same written batch" {
  // The book has one batch of lemon, and this would need two.
  gaps = Gaps {
    milk: 8000,
    pistachio_paste: 500,
    hazelnut_paste: 400,
    lemon_juice: -3000,
    salt: 10,
  }

  found = explanations(gaps)
  expect not found.is_empty()
  for findings in found {
    corrections = findings.filter(
      ((cause, _)) => cause is not :unwritten(_) | :lost_base(_)
        and cause.recipe() == :flavor(lemon)
    )
    expect corrections.sum(((_, batches)) => batches) <= 100
  }
}

test "a substitution isn't found in base that another finding says was never made" {
  // Without two batches of pistachio, only 1.25 batches of the base were made.
  found = explanations(Gaps {
    milk: -8000,
    sugar: -5400,
    pistachio_paste: -1000,
    lemon_juice: 4000,
    salt: -20,
  })

  juice_for_sugar =
    Cause.substitution(Swap { recipe: :base(base), left_out: 1, stand_in: 4, grams: 2000 })
  expect not found.is_empty()
  for findings in found {
    expect not (findings.has((:never_made(pistachio), 200))
      and findings.has((juice_for_sugar, 200)))
  }
}

test "milk that an unwritten batch explains isn't also taken for a substitute" {
  found = explanations(Gaps {
    milk: 4000 + each(0, 300),
    sugar: 1000,
    pistachio_paste: 500,
    hazelnut_paste: -400,
    salt: 10,
  })

  expect not found.is_empty()
  milk_for_paste =
    Cause.substitution(Swap { recipe: :flavor(hazelnut), left_out: 3, stand_in: 0, grams: 400 })
  for findings in found {
    expect not (findings.has((:unwritten(pistachio), 100)) and findings.has((milk_for_paste, 100)))
  }
}

test "a book of weighed batches, in many different sizes, is searched in little memory" {
  var recipes = "", book = "date,recipe,batches\n", stock = "item,opening,delivered,closing\n"
  for flavor in 0..20 {
    recipes.add("flavor F{flavor}\n500 g Paste {flavor}\n")
    for size in 1..100 { book.add(",F{flavor},0.{size.zero_pad(2)}\n") }

    // The book comes to 24,750 g of each paste.
    stock.add("Paste {flavor},{20_000 + 500 * flavor},,0\n")
  }

  shop = workshop.read(recipes, book, stock)
  evidence = findings.gather(shop, usage.compare(shop), Tolerance { percent: 2, grams: 10 })
  expect tasks.isolated(
    limits: tasks.Limits { memory: 40 << 20 },
    () => explain(evidence).first_items(3).size,
  ) == 3
}
