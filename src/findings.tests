import ./small_shop { Gaps, base, evidence_with, hazelnut, lemon, pistachio }

// Returns the hundredths of a batch that may be proposed.
fn proposed(cause: Cause, gaps: Gaps) -> List<Int> {
  evidence = evidence_with(gaps)
  evidence.propose(cause, [], evidence.uses.map(use => use.gap())).map(found => Int(found.batches))
}

test "an unwritten batch explains all of its ingredients, and not just the main ones" {
  expect evidence_with(Gaps {}).finding(:unwritten(pistachio), 200) is some(found)
    and found.grams == [8000, 2000, 1000, 0, 0, 20]
}

test "an unwritten batch is proposed in the sizes that the gap and the book suggest" {
  expect proposed(:unwritten(pistachio), Gaps { milk: 4000, sugar: 1000, pistachio_paste: 500 })
    == [50, 100, 200]
  expect proposed(:unwritten(lemon), Gaps { sugar: 40_000, lemon_juice: 60_000 })
    == [100, 4000, 4100]
}

test "an unwritten batch isn't proposed if one main ingredient isn't short" {
  gaps = each(
    Gaps { milk: each(0, -4000), sugar: 1000, pistachio_paste: 500 },
    Gaps { milk: 4000, pistachio_paste: 500 },
    Gaps { milk: 4000, sugar: 1000 },
  )
  expect proposed(:unwritten(pistachio), gaps).is_empty()
}

test "a main ingredient has to be short by half of what the batch takes" {
  milk = each(4000, 3999)
  evidence = evidence_with(Gaps { milk, sugar: 2000 })
  expect evidence.supports(:lost_base(base), 100, [milk, 2000, 0, 0, 0, 0]) == (milk == 4000)
}

test "a shortage has to be in the count, and can't have been explained already" {
  short = evidence_with(Gaps { sugar: 1000, lemon_juice: 1500 })
  expect short.propose(:unwritten(lemon), [], [0, 0, 0, 0, 1500, 0]).is_empty()

  not_short = evidence_with(Gaps { lemon_juice: 1500 })
  expect not_short.propose(:unwritten(lemon), [], [0, 1000, 0, 0, 1500, 0]).is_empty()
}

test "a wrong flavor needs one paste short and the other over" {
  cause = Cause.wrong_flavor(hazelnut, pistachio)
  expect proposed(cause, Gaps { pistachio_paste: 500, hazelnut_paste: -390 }) == [100]
  expect proposed(cause, each(Gaps { pistachio_paste: 500 }, Gaps { hazelnut_paste: -400 }))
    .is_empty()
}

test "a wrong flavor needn't show in an ingredient that the two take nearly the same of" {
  // One Dark was written down as Light. That's 50 g less milk, but 30 g more was counted.
  shop = workshop.read(
    "flavor Light\n4000 g Milk\n300 g Cocoa\nflavor Dark\n3950 g Milk\n700 g Cocoa",
    "date,recipe,batches\nMon,Light,1",
    "item,opening,delivered,closing\nMilk,4030,,0\nCocoa,700,,0",
  )
  percent = each(1, 2)
  evidence = gather(shop, usage.compare(shop), Tolerance { percent, grams: 10 })
  expect evidence.supports(:wrong_flavor(0, 1), 100, [30, 400]) == (percent == 2)
}

test "no more batches are corrected than the book has" {
  expect proposed(:wrong_flavor(hazelnut, pistachio), Gaps {
    pistachio_paste: 2500,
    hazelnut_paste: -2000,
  }) == [100, 200]

  expect proposed(:never_made(lemon), Gaps { sugar: -3000, lemon_juice: -4500 }) == [100]
}

test "no more batches of a base are corrected than were made" {
  // The flavors drew 2.25 batches of the base, and these gaps would need five.
  milk_for_sugar = Swap { recipe: :base(base), left_out: 1, stand_in: 0, grams: 2000 }
  expect proposed(:substitution(milk_for_sugar), Gaps { milk: 10_000, sugar: -10_000 })
    == [100, 225]
}

test "a batch that was never made leaves all its main ingredients over" {
  expect proposed(:never_made(lemon), Gaps { lemon_juice: -1500 }).is_empty()
}

test "two flavors are told apart by the main ingredients that they don't share, if any" {
  flavors = evidence_with(Gaps {}).flavors
  expect telling_apart(flavors[lemon], flavors[pistachio]) == [4, 0, 2]
  expect telling_apart(flavors[lemon], flavors[lemon]).has(1)
}

test "a flavor's own ingredients are all that's in its syrups, but not a syrup in its base" {
  shop = workshop.read(
    "flavor A\n1 kg Base\n1 kg Syrup\nflavor B\n1 kg Base\n1 kg Syrup\n"
      + "base Base yields 1 kg\n1 kg Milk\n1 g Glucose\nsyrup Glucose yields 1 g\n1 g Dextrose\n"
      + "syrup Syrup yields 1 kg\n1 kg Sugar\n1 g Infusion\nbase Infusion yields 1 g\n1 g Leaves",
    "date,recipe,batches\n",
    "item,opening,delivered,closing\nMilk,0,,0\nDextrose,0,,0\nSugar,0,,0\nLeaves,0,,0\n"
      + "Base,0,,0\nGlucose,0,,0\nSyrup,0,,0\nInfusion,0,,0",
  )
  evidence = gather(shop, usage.compare(shop), Tolerance { percent: 2, grams: 10 })
  flavor = each(0, 1)
  expect List.filled_by(4, at => evidence.is_own(flavor, at)) == [false, false, true, true]
}

test "an unwritten batch may be proposed where another finding hides most of its shortage" {
  evidence = evidence_with(Gaps { sugar: 100, lemon_juice: 1500 })
  expect evidence.supports(:unwritten(lemon), 100, [0, 1000, 0, 0, 1500, 0])
}

test "a base's substitute has to fit in what the other findings leave of it, or add to it" {
  // The flavors drew 2.25 batches of the base, and each batch of pistachio takes half of one.
  evidence = evidence_with(Gaps {})
  swap = Cause.substitution(Swap { recipe: :base(base), left_out: 1, stand_in: 0, grams: 2000 })
  case: (List<Cause>, Int) = each(
    ([], 225),
    ([Cause.never_made(pistachio)], 175),
    ([Cause.never_made(lemon)], 225),
    ([Cause.wrong_flavor(pistachio, lemon)], 175),
    ([Cause.wrong_flavor(pistachio, hazelnut)], 225),
    ([Cause.never_made(pistachio), Cause.unwritten(hazelnut)], 225),
    ([Cause.never_made(pistachio), Cause.lost_base(base)], 275),
    ([swap], 125),
  )
  (others, most) = case
  batches = each(most, most + 1)
  findings = others.map(cause => Finding { cause, batches: 100, grams: [] })
  expect evidence.has_base_for(findings + [Finding { cause: swap, batches, grams: [] }])
    == (batches == most)
}
