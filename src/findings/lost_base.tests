import ../model { example, invent, open_week }
import ../small_shop { Gaps, base }

test "lost base is proposed alone in the one amount that fits best, of those that show by half" {
  expect proposed(:lost_base(base), Gaps { milk: 1360, sugar: 340 }) == [17]
  expect proposed(:lost_base(base), Gaps { milk: 3600, sugar: 100 }) == [10]
  expect proposed(:lost_base(base), Gaps { milk: 3600, sugar: each(9, 0, -100) }).is_empty()
}

// An ingredient's gap and its allowance, in hundredths of what a batch takes.
data Skew { gap: u8, allowance: u8 }

test "lost base alone gets the amount that trying every hundredth finds" (
  seed: u64,
  skews: [Skew; 6],
) {
  week = open_week(each(example(), invent(seed, :mixed)), [0; model.max_bases])
  shop = workshop.read(week.cookbook.text, week.book_csv(), week.stock_csv())
  var evidence = gather(shop, usage.compare(shop), Tolerance { percent: 2, grams: 10 })
  is_main_ordinary = each(false, true)
  for lost in 0..evidence.bases.size {
    profile = evidence.bases[lost]
    for at, milligrams in profile.milligrams {
      skew = skews[at % skews.size]
      gap = milligrams * skew.gap / 100_000
      allowance = if is_main_ordinary and profile.main.has(at) {
        gap
      } else {
        milligrams * skew.allowance / 400_000
      }

      evidence.uses[at].counted = gap
      evidence.allowances[at] = max(allowance, 1)
    }

    // No gap is more than 2.55 batches, so seven can't show by half.
    gaps = evidence.uses.map(use => use.gap())
    var best = List<Finding>(), least = F64.infinity()
    for batches in 1..=700 {
      if not evidence.supports(:lost_base(lost), batches, gaps) { continue }
      found = evidence.finding(:lost_base(lost), batches) else panic("it's small")
      var cost = 0.0
      for at, gap in gaps {
        cost += F64((gap - found.grams[at]).abs()) / F64(evidence.allowances[at])
      }

      if cost < least - 1e-10 {
        best = [found]
        least = cost
      }
    }

    expect evidence.propose(:lost_base(lost), [], gaps) == best
  }
}
